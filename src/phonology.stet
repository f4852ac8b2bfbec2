// Hears a line as a scholar's definitions say to: as sounds, syllables and stresses.
import ./compounds { Compounds }
import ./invalid
import ./rules { Sounds }
import ./spelling { Letter }

// One sound of a line, between two byte offsets. Equivalent spellings have the same `name`.
pub data Sound { name: Text, is_vowel: Bool, start: Size, end: Size }

// By the custom of Old Norse metrics, a syllable keeps all of the consonants after its vowel, as in
// stál-i. So only the first one in a word has an onset.
pub data Syllable {
  onset: List<Sound>,
  vowel: Sound,
  coda: List<Sound> = [],
  is_stressed: Bool,
  is_second_in_word: Bool,
  is_elidable: Bool = false,  // It's an elidable word, or a word's last vowel before another.
}

pub fn Syllable.start(self) -> Size { @onset.first()?.start else @vowel.start }
pub fn Syllable.end(self) -> Size { @coda.last()?.end else @vowel.end }

// A scholar's definitions, checked and ready to look up. Spellings are held by `spelling.key`, and
// runs of sounds by `names`.
pub type Phonology {
  vowels: Set<Text> = Set(),
  consonants: Set<Text> = Set(),
  equivalents: Map<Text, Text> = Map(),  // From a spelling to the first one in its group.
  longest_spelling: Int = 1,
  clusters: Set<Text> = Set(),
  longest_cluster: Int = 1,
  long_sounds: Set<Text> = Set(),
  compounds: Compounds = Compounds(),
  unstressed_words: Set<Text> = Set(),
  elidable_words: Set<Text> = Set(),
  all_vowels_alliterate: Bool,
}

// Fails if a definition is ambiguous or could never match.
pub fn Phonology.new(given: Sounds) -> Phonology {
  if given.vowels.is_empty() {
    fail invalid.field("sounds.vowels", "needs at least one vowel")
  }

  var made = Phonology { all_vowels_alliterate: given.all_vowels_alliterate }
  for i, vowel in given.vowels { made.vowels.add(made.learn(vowel, "sounds.vowels[{i}]")) }
  for i, text in given.consonants { made.add_consonant(text, "sounds.consonants[{i}]") }
  for i, group in given.equivalents { made.add_equivalents(group, "sounds.equivalents[{i}]") }
  for i, text in given.long_sounds { made.add_long_sound(text, "sounds.long_sounds[{i}]") }
  for i, text in given.compounds { made.add_compound(i, text, "sounds.compounds[{i}]") }

  for i, cluster in given.clusters {
    path = "sounds.clusters[{i}]"
    sounds = made.sounds_of(letters_of(cluster, path))
    if sounds.any(sound => sound.is_vowel) { fail invalid.field(path, "can't have a vowel") }
    made.clusters.add(names(sounds))
    made.longest_cluster = max(made.longest_cluster, sounds.size)
  }

  for i, word in given.unstressed_words {
    sounds = made.sounds_of(letters_of(word, "sounds.unstressed_words[{i}]"))
    made.unstressed_words.add(names(sounds))
  }

  for i, word in given.elidable_words { made.add_elidable(word, "sounds.elidable_words[{i}]") }

  made
}

fn letters_of(text: Str, path: Str) -> List<Letter> {
  spelling.one_word(text) else fail invalid.field(path, "must be the letters of one word")
}

// Makes room for a spelling of one sound, and returns its key.
fn Phonology.learn(edit self, text: Str, path: Str) -> Text {
  letters = letters_of(text, path)
  @longest_spelling = max(@longest_spelling, letters.size)
  spelling.key(letters)
}

fn Phonology.add_consonant(edit self, text: Str, path: Str) {
  letter = spelling.one_letter(text) else fail invalid.field(path, "must be one letter")
  if @vowels.has(letter.key) { fail invalid.field(path, "is a listed vowel") }
  @consonants.add(letter.key)
}

fn Phonology.add_equivalents(edit self, group: [Text], path: Str) {
  if group.size < 2 { fail invalid.field(path, "needs at least two spellings") }
  first = @learn(group[0], "{path}[0]")
  for i, text in group {
    key = @learn(text, "{path}[{i}]")
    if @vowels.has(key) != @vowels.has(first) {
      fail invalid.field(path, "must be all listed vowels or all consonants")
    }

    if @equivalents.get_or_insert(key, first) != first {
      fail invalid.field("{path}[{i}]", "is already in another group")
    }
  }
}

fn Phonology.add_long_sound(edit self, text: Str, path: Str) {
  [sound] = @sounds_of(letters_of(text, path)) else fail invalid.field(path, "must be one sound")
  @long_sounds.add(sound.name)
}

fn Phonology.add_compound(edit self, entry: Int, text: Str, path: Str) {
  parts = spelling.words(text).map(letters => @sounds_of(letters))
  if parts.size < 2 { fail invalid.field(path, "needs at least two parts") }
  if not parts.all(part => part.any(sound => sound.is_vowel)) {
    fail invalid.field(path, "needs a vowel in each part")
  }

  @compounds.add(entry, parts.map(part => part.map(sound => sound.name)))
}

fn Phonology.add_elidable(edit self, word: Str, path: Str) {
  sounds = @sounds_of(letters_of(word, path))
  if sounds.count(sound => sound.is_vowel) != 1 {
    fail invalid.field(path, "must have one syllable")
  }

  if not @unstressed_words.has(names(sounds)) {
    fail invalid.field(path, "must also be among the unstressed words")
  }

  @elidable_words.add(names(sounds))
}

fn names(sounds: [Sound]) -> Text { sounds.map(sound => sound.name).join(" ") }

// Returns the letters of each word. Each part of a listed compound is a word.
fn Phonology.words(self, text: Str) -> List<List<Letter>> {
  written = spelling.words(text)
  if @compounds.is_empty() { return written }

  var words = List<List<Letter>>()
  for letters in written {
    ends = @compounds.cut(letters.size, (from, to) => {
      size = @first_sound_size(letters[from..to])
      (@name_of(spelling.key(letters[from..from + size])), size)
    })

    var start = 0
    for end in ends else [letters.size] {
      words.push(letters[start..end])
      start = end
    }
  }

  words
}

// The longest listed spelling wins, so that "ei" is one vowel and not two.
fn Phonology.first_sound_size(self, letters: [Letter]) -> Size {
  var size: Size = 1, run = ""
  for i, letter in letters.first_items(@longest_spelling) {
    run.add(letter.key)
    if @vowels.has(run) or @equivalents.has(run) { size = i + 1 }
  }

  size
}

fn Phonology.name_of(self, key: Str) -> Text { @equivalents.get(key) else key }

fn Phonology.sounds_of(self, letters: [Letter]) -> List<Sound> {
  var sounds = List<Sound>(), at = 0
  while at < letters.size {
    size = @first_sound_size(letters[at..])
    key = spelling.key(letters[at..at + size])
    sounds.push(Sound {
      name: @name_of(key),
      is_vowel: @vowels.has(key),
      start: letters[at].start,
      end: letters[at + size - 1].end,
    })

    at += size
  }

  sounds
}

// Returns the byte offsets of the first letter that the scholar hasn't listed.
pub fn Phonology.first_unknown_letter(self, text: Str) -> (Size, Size)? {
  for letters in @words(text) {
    sounds = @sounds_of(letters)
    if sounds.first_where(sound => not @lists(sound)) is some(it) { return (it.start, it.end) }
  }

  none
}

fn Phonology.lists(self, sound: Sound) -> Bool {
  sound.is_vowel or @equivalents.has(sound.name) or @consonants.has(sound.name)
}

// A word is stressed on its first syllable, unless the scholar lists it as unstressed. The
// syllables are frozen so that a line's scansions can share them.
pub fn Phonology.syllables(self, line: Str) -> List<Frozen<Syllable>> {
  words = @words(line).map(letters => @sounds_of(letters))
  var found = List<Frozen<Syllable>>()
  for at, sounds in words {
    name = names(sounds)
    var word = divide(sounds, not @unstressed_words.has(name))
    meets_vowel = word.size > 1 and words.get(at + 1) is some(next) and next[0].is_vowel
    if edit word.last() is some(last) {
      last.is_elidable = @elidable_words.has(name) or (meets_vowel and last.coda.is_empty())
    }

    for syllable in take word { found.push(Frozen.of(syllable)) }
  }

  found
}

// Divides a word into one syllable for each vowel.
fn divide(sounds: [Sound], is_stressed: Bool) -> List<Syllable> {
  claim result.map(it => it.vowel) == sounds.filter(sound => sound.is_vowel)
  claim every i, it in result {
    it.is_stressed == (is_stressed and i == 0) and (i == 0 or it.onset.is_empty())
  }

  claim every i, it in result { it.is_second_in_word == (i == 1) }

  // If the word has a vowel, its syllables have all of its sounds, once each and in order.
  claim result.is_empty() or result.flat_map(it => it.onset + [it.vowel] + it.coda) == sounds

  var syllables = List<Syllable>(), onset = List<Sound>()
  for at, sound in sounds {
    invariant syllables.is_empty() or onset.is_empty()
    invariant syllables.flat_map(it => it.onset + [it.vowel] + it.coda) + onset == sounds[..at]
    invariant syllables.map(it => it.vowel) == sounds[..at].filter(it => it.is_vowel)

    if sound.is_vowel {
      syllables.push(Syllable {
        onset: replace(edit onset, []),
        vowel: sound,
        is_stressed: is_stressed and syllables.is_empty(),
        is_second_in_word: syllables.size == 1,
      })
    } else if syllables.is_empty() {
      onset.push(sound)
    } else {
      syllables[syllables.size - 1].coda.push(sound)
    }
  }

  syllables
}

pub fn Phonology.is_long(self, syllable: Syllable) -> Bool {
  syllable.coda.size >= 2
    or @long_sounds.has(syllable.vowel.name)
    or syllable.coda.any(sound => @long_sounds.has(sound.name))
}

// What a syllable alliterates by. Two syllables alliterate if these are equal.
pub type Initial = any_vowel | sounds(Text)

// Returns a syllable's initial, and the byte offset where its letters end.
pub fn Phonology.initial(self, syllable: Syllable) -> (Initial, Size) {
  if syllable.onset.is_empty() {
    vowel = syllable.vowel
    return (if @all_vowels_alliterate { :any_vowel } else { :sounds(vowel.name) }, vowel.end)
  }

  var size = min(syllable.onset.size, @longest_cluster)
  while size > 1 and not @clusters.has(names(syllable.onset[..size])) { size -= 1 }
  (:sounds(names(syllable.onset[..size])), syllable.onset[size - 1].end)
}
