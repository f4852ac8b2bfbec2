// Compares the real judge with a plain model. The model is given each word's sounds, and the judge
// only gets their spelling, so the two share no code. Each finding is compared as a text that has
// its line, its offsets and its letters.
import random
import ./composer { Beat, Heard, Verse, pick }
import ./fit { Fit, Judge }
import ./readings { Reading }
import ./rules { AlliterationRule, LinePattern, Meter, Position, RhymeKind, RhymeRule, Sounds }
import ./spelling { Span }

fn letters(verse: Verse, start: Size, end: Size) -> Text {
  spelled = verse.text.char_list()[start..end].map(c => "{c}").join("")
  "<{verse.number}:{start}-{end} {spelled}>"
}

fn whole(verse: Verse) -> Text { letters(verse, 0, verse.text.char_count()) }

fn or_whole(verse: Verse, spans: [Text]) -> Text {
  if spans.is_empty() { whole(verse) } else { spans.join("") }
}

fn spelling_of(verse: Verse, run: [Heard]) -> Text {
  letters(verse, run[0].start, run[run.size - 1].end)
}

fn syllable(verse: Verse, beat: Beat) -> Text {
  spelling_of(verse, beat.onset + [beat.vowel] + beat.coda)
}

fn names(run: [Heard]) -> Text { run.map(sound => sound.name).join("") }

fn is_placed(verse: Verse, index: Int, positions: [Position]) -> Bool {
  positions.is_empty()
    or positions.has(Position(index + 1))
    or positions.has(Position(index - verse.beats.size))
}

fn beats_at(verse: Verse, positions: [Position]) -> List<Beat> {
  var found = List<Beat>()
  for index, beat in verse.beats {
    if is_placed(verse, index, positions) { found.push(beat) }
  }

  found
}

fn stressed_at(verse: Verse, positions: [Position]) -> List<Beat> {
  beats_at(verse, positions).filter(beat => beat.is_stressed)
}

fn rhymes(a: Beat, b: Beat, sounds: Sounds) -> Bool {
  if sounds.rhyme_needs_stress and not (a.is_stressed and b.is_stressed) { return false }
  (left, right) = (names(a.coda), names(b.coda))
  if left == "" or right == "" { return left == right }
  match sounds.rhyme_consonants {
    :first => a.coda[0].name == b.coda[0].name
    :shorter => left.starts_with(right) or right.starts_with(left)
    :all => left == right
  }
}

// The vowel of `beat`, and as many of its consonants as `other` has too.
fn rhyming_part(beat: Beat, other: Beat) -> List<Heard> {
  var coda = copy beat.coda
  while not names(other.coda).starts_with(names(coda)) { _ = coda.pop() }
  [beat.vowel] + coda
}

// The rhymes that a rule would accept.
fn rhymes_in(verse: Verse, rule: RhymeRule, sounds: Sounds) -> List<Text> {
  var found = List<Text>()
  for i, a in verse.beats {
    for j, b in verse.beats {
      kind: RhymeKind = if a.vowel.name == b.vowel.name { :full } else { :half }
      is_in_place = i < j and is_placed(verse, i, rule.first) and is_placed(verse, j, rule.second)
      if is_in_place and rule.kinds.has(kind) and rhymes(a, b, sounds) {
        spans = spelling_of(verse, rhyming_part(a, b)) + spelling_of(verse, rhyming_part(b, a))
        found.push("{kind.name} {i + 1} {j + 1} {spans}")
      }
    }
  }

  found
}

// The endings of the syllables that could have carried a rhyme.
fn missed_rhyme(verse: Verse, rule: RhymeRule, sounds: Sounds) -> Text {
  is_anywhere = rule.first.is_empty() or rule.second.is_empty()
  places: List<Position> = if is_anywhere { [] } else { rule.first + rule.second }
  beats = if sounds.rhyme_needs_stress {
    stressed_at(verse, places)
  } else {
    beats_at(verse, places)
  }

  or_whole(verse, beats.map(beat => spelling_of(verse, [beat.vowel] + beat.coda)))
}

// The sounds that a syllable alliterates by. The composer's only cluster is "sk".
fn initial(beat: Beat) -> List<Heard> {
  sounds = beat.onset + [beat.vowel]
  sounds.first_items(if names(sounds).starts_with("sk") { 2 } else { 1 })
}

fn alliterating(beats: [Beat], other: Beat, sounds: Sounds) -> List<Beat> {
  beats.filter(beat => {
    names(initial(beat)) == names(initial(other))
      or (sounds.all_vowels_alliterate and beat.onset.is_empty() and other.onset.is_empty())
  })
}

fn staves(verse: Verse, beats: [Beat]) -> Text {
  or_whole(verse, beats.map(beat => spelling_of(verse, initial(beat))))
}

fn alliterations(odd: Verse, even: Verse, sounds: Sounds) -> List<Text> {
  var found = List<Text>()
  for beat in stressed_at(odd, []) {
    in_odd = alliterating(stressed_at(odd, []), beat, sounds)
    in_even = alliterating(stressed_at(even, []), beat, sounds)
    if not in_even.is_empty() {
      _ = found.push_unique(staves(odd, in_odd) + staves(even, in_even))
    }
  }

  found
}

// Returns the letters at fault: the first head stave that has the most props, and those props.
fn missed_alliteration(odd: Verse, even: Verse, rule: AlliterationRule, sounds: Sounds) -> Text? {
  in_head_position = rule.head_positions.flat_map(position => beats_at(even, [position]))
  var at_fault = or_whole(even, in_head_position.map(beat => syllable(even, beat))), most = -1
  candidates = stressed_at(odd, rule.prop_positions)
  for head in stressed_at(even, rule.head_positions) {
    props = alliterating(candidates, head, sounds)
    if rule.props.min <= props.size <= rule.props.max { return none }
    if props.size > most {
      most = props.size
      at_fault = staves(odd, if most == 0 { candidates } else { props }) + staves(even, [head])
    }
  }

  at_fault
}

fn is_long(beat: Beat, sounds: Sounds) -> Bool {
  beat.has_absorbed
    or beat.coda.size > 1
    or ([beat.vowel] + beat.coda).any(it => sounds.long_sounds.has(it.name))
}

// The letters at each position that hasn't the syllable that it needs.
fn missed(verse: Verse, positions: [Position], is_right: fn(Beat) -> Bool) -> List<Text> {
  positions.filter_map(position => {
    [beat] = beats_at(verse, [position]) else return some(whole(verse))
    if is_right(beat) { none } else { syllable(verse, beat) }
  })
}

fn line_faults(verse: Verse, pattern: LinePattern, sounds: Sounds) -> List<Text> {
  var faults = List<Text>()
  if not pattern.syllables.min <= verse.beats.size <= pattern.syllables.max {
    faults.push("syllable_count {whole(verse)}")
  }

  for spans in missed(verse, pattern.stressed, beat => beat.is_stressed) {
    faults.push("stressed_position {spans}")
  }

  for spans in missed(verse, pattern.unstressed, beat => not beat.is_stressed) {
    faults.push("unstressed_position {spans}")
  }

  for spans in missed(verse, pattern.long, beat => is_long(beat, sounds)) {
    faults.push("long_position {spans}")
  }

  if pattern.rhyme is some(rule) and rhymes_in(verse, rule, sounds).is_empty() {
    faults.push("rhyme {missed_rhyme(verse, rule, sounds)}")
  }

  faults.map(fault => "{verse.number} {fault}")
}

fn faults_of(odd: Verse, even: Verse, meter: Meter, sounds: Sounds) -> List<Text> {
  var faults =
    line_faults(odd, meter.odd_lines, sounds) + line_faults(even, meter.even_lines, sounds)
  rule = meter.alliteration else return faults
  if missed_alliteration(odd, even, rule, sounds) is some(spans) {
    faults.push("{even.number} alliteration {spans}")
  }

  faults
}

fn may_resolve(verse: Verse, index: Int, sounds: Sounds) -> Bool {
  word = verse.beats.filter(beat => beat.word == verse.beats[index].word)
  word.size > 1 and word[1] == verse.beats[index] and not is_long(word[0], sounds)
}

fn may_elide(verse: Verse, index: Int, sounds: Sounds) -> Bool {
  beat = verse.beats[index]
  word = verse.beats.filter(other => other.word == beat.word)
  if word.size == 1 {
    return index > 0 and sounds.elidable_words.has(names(beat.onset + [beat.vowel] + beat.coda))
  }

  next = verse.beats.first_where(other => other.word == beat.word + 1) else return false
  word[word.size - 1] == beat and beat.coda.is_empty() and next.onset.is_empty()
}

// A scansion has a digit for each syllable, which is its index here.
const scanned_names: List<Text> = ["resolved", "counted", "elided"]

fn counted(verse: Verse, scansion: Str) -> Verse {
  var beats = List<Beat>()
  for i, beat in verse.beats {
    if scansion[i] == '1' { beats.push(beat) }
    if scansion[i] == '0' { beats[beats.size - 1].has_absorbed = true }
  }

  Verse { ..verse, beats }
}

// Every allowed scansion, with no shortcut.
fn scansions(verse: Verse, pattern: LinePattern, sounds: Sounds) -> List<Text> {
  var found: List<Text> = [""]
  for i in 0..verse.beats.size {
    for start in replace(edit found, []) {
      found.push("{start}1")
      if start.ends_with("0") or start.ends_with("2") { continue }
      if may_resolve(verse, i, sounds) { found.push("{start}0") }
      if pattern.elision and may_elide(verse, i, sounds) { found.push("{start}2") }
    }
  }

  found.filter(scansion => {
    seen = counted(verse, scansion)
    in_position = pattern.resolution.flat_map(position => beats_at(seen, [position]))
    seen.beats.all(beat => not beat.has_absorbed or in_position.has(beat))
  })
}

// Tries every scansion of the odd line with every one of the even line.
fn best_scansions(odd: Verse, even: Verse, meter: Meter, sounds: Sounds) -> List<Text> {
  var tried = List<(Int, Int, Text, Text)>()
  for first in scansions(odd, meter.odd_lines, sounds) {
    for second in scansions(even, meter.even_lines, sounds) {
      faults = faults_of(counted(odd, first), counted(even, second), meter, sounds)
      tried.push((faults.size, (first + second).replace("1", "").size, first, second))
    }
  }

  (_, _, first, second) = tried.min() else panic("counting every syllable is allowed")
  [first, second]
}

fn shown(spans: [Span]) -> Text {
  spans.map(span => "<{span.line}:{span.start}-{span.end} {span.letters}>").join("")
}

fn expect_findings(fit: Fit, verses: [Verse], meter: Meter, sounds: Sounds) {
  expect fit.lines.map(line => line.text) == verses.map(verse => verse.text)
  best = verses.chunks(2).list().flat_map(pair => best_scansions(pair[0], pair[1], meter, sounds))
  seen = List.filled_by(verses.size, i => counted(verses[i], best[i]))
  for i, verse in verses {
    expect fit.lines[i].syllables.size == verse.beats.size
    for at, it in fit.lines[i].syllables {
      beat = verse.beats[at]
      expect (it.stressed, shown([it.span])) == (beat.is_stressed, syllable(verse, beat))
      expect it.scanned.name == scanned_names[best[i][at] - '0']
      expect it.long == (is_long(beat, sounds) or best[i][at..].starts_with("10"))
    }

    expect fit.lines[i].rhymes.map(it => "{it.kind.name} {it.first} {it.second} {shown(it.spans)}")
      == rhymes_in(seen[i], RhymeRule { kinds: [:full, :half] }, sounds)
  }

  couplets = seen.chunks(2).list()
  expect fit.alliterations.map(it => shown(it.spans))
    == couplets.flat_map(pair => alliterations(pair[0], pair[1], sounds))
  expect fit.breaches.map(it => "{it.line} {it.rule.name} {shown(it.spans)}")
    == couplets.flat_map(pair => faults_of(pair[0], pair[1], meter, sounds))
}

// This holds whatever the model says: no finding points to nothing, or misquotes its line.
fn expect_true_spans(fit: Fit) {
  var findings = fit.breaches.map(it => it.spans) + fit.alliterations.map(it => it.spans)
  for line in fit.lines {
    findings.append(line.rhymes.map(it => it.spans))
    findings.append(line.syllables.map(it => List.filled(1, it.span)))
  }

  for spans in findings {
    expect not spans.is_empty()
    for span in spans {
      text = fit.lines[span.line - 1].text
      expect text.char_list()[span.start..span.end] == span.letters.char_list()
      expect text.is_empty() or not span.letters.is_empty()
    }
  }
}

test "the judge agrees with a plain model, and every finding points to its letters" {
  set_time_limit(120s)
  var rng = random.new(1), times_broken = Map<Text, Int>()
  for _ in 0..5_000 {
    (sounds, meter) = (composer.sounds(edit rng), composer.meter(edit rng))
    line_count = if rng.below(100) == 0 { 32 } else { pick(edit rng, [2, 4, 6, 8]) }
    verses = List.filled_by(line_count, i => composer.verse(edit rng, i + 1))
    reading = Reading { lines: verses.map(verse => verse.text), manuscripts: [] }
    fit = Judge(sounds, meter).fit(reading)
    expect_findings(fit, verses, meter, sounds)
    expect_true_spans(fit)

    in_first_couplet = fit.breaches.filter(it => it.line <= 2).map(it => "{it.line} {it.rule.name}")
    for fault in Set.of(in_first_couplet) { times_broken.increment(fault) }
  }

  // Each rule was often kept and often broken.
  expect times_broken.size == 11 and times_broken.all((_, times) => 300 < times < 4_700)
}

test "the judge agrees with the model on lines that can be scanned in many ways" {
  set_time_limit(120s)
  var rng = random.new(5), times_seen = Map<Text, Int>()
  for _ in 0..4_000 {
    (sounds, meter) = (composer.sounds(edit rng), composer.free_meter(edit rng))
    verses = List.filled_by(2, i => composer.light_verse(edit rng, i + 1))
    reading = Reading { lines: verses.map(verse => verse.text), manuscripts: [] }
    fit = Judge(sounds, meter).fit(reading)
    expect_findings(fit, verses, meter, sounds)
    expect_true_spans(fit)

    // Whatever the model says, more elidable words can only help.
    fewer = Judge(Sounds { ..sounds, elidable_words: [] }, meter).fit(reading)
    expect fit.breaches.size <= fewer.breaches.size

    for it in fit.lines.flat_map(line => line.syllables) { times_seen.increment(it.scanned.name) }
    apart = Judge(sounds, Meter { ..meter, alliteration: none }).fit(reading)
    if apart.lines != fit.lines { times_seen.increment("decided by alliteration") }
  }

  expect times_seen.size == 4
  for _, times in times_seen { expect times > 100 }
}
