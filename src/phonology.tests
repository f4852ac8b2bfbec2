import error
import ./samples { norse }

// Writes each syllable as it's spelled, with a ' before a stressed one.
fn divided(line: Str) -> Text {
  Phonology(norse())
    .syllables(line)
    .map(it => "{if it.is_stressed { "'" } else { "" }}{line[it.start()..it.end()]}")
    .join(" ")
}

test "a syllable keeps the consonants after its vowel" {
  expect divided("Þél høggr stórt fyr stáli") == "'Þél 'høggr 'stórt fyr 'stál i"
  expect divided("andærr jǫtunn vandar,") == "'and ærr 'jǫt unn 'vand ar"
}

test "a listed diphthong is one syllable, and other vowels in a row are two" {
  expect divided("EIrar búinn") == "'EIr ar 'bú inn"
}

test "a hyphen gives the second part of a compound its own stress" {
  expect divided("svalbúinn sval-búinn") == "'svalb ú inn 'sval 'bú inn"
}

test "an unstressed word is known by its sounds" {
  expect divided("Oc ok okkr a\u{301} a") == "Oc ok 'okkr a\u{301} 'a"
}

test "a word without a vowel has no syllable" { expect divided("þat 's") == "'þat" }

test "an editor's brackets stay where they were" { expect divided("st[á]l[i]") == "'st[á]l i" }

test "equivalent spellings are one sound" {
  [first, second] = Phonology(norse()).syllables("thöc þǫk") else panic("two syllables")
  expect names(first.onset + [first.vowel] + first.coda) == "þ ǫ k"
  expect names(second.onset + [second.vowel] + second.coda) == "þ ǫ k"
}

fn lengths(line: Str, long_sounds: [Text]) -> Text {
  phonology = Phonology(Sounds { ..norse(), long_sounds })
  phonology.syllables(line)
    .map(it => if phonology.is_long(it) { "long" } else { "short" })
    .join(" ")
}

test "a syllable is long by two consonants, or by a listed sound from its vowel on" {
  listed: List<Text> = ["A\u{301}", "ö", "au", "x"]
  expect lengths(each("stalli", "stáli", "hǫfi", "auga", "vaxa"), listed) == "long short"
  expect lengths(each("stali", "xali", "vatha", "val ta"), listed) == "short short"
  expect lengths("stáli stallinn", []) == "short short long long"
}

fn refused_field(given: Sounds) -> Text {
  _ = Phonology(given) catch e { return error.field_of(e) }
  "none"
}

test "definitions that are ambiguous or can't match are refused" {
  expect refused_field(Sounds { vowels: [] }) == "sounds.vowels"
  expect refused_field(Sounds { vowels: ["a", "?"] }) == "sounds.vowels[1]"
  expect refused_field(Sounds { ..norse(), equivalents: [["k"]] }) == "sounds.equivalents[0]"
  expect refused_field(Sounds { ..norse(), equivalents: [["u", "v"]] }) == "sounds.equivalents[0]"
  expect refused_field(Sounds { ..norse(), clusters: ["sa"] }) == "sounds.clusters[0]"
  expect refused_field(Sounds { ..norse(), unstressed_words: ["á í"] })
    == "sounds.unstressed_words[0]"
  expect refused_field(Sounds { ..norse(), equivalents: [["k", "c"], ["s", "C"]] })
    == "sounds.equivalents[1][1]"
  expect refused_field(Sounds { ..norse(), equivalents: [["k", "c"], ["K", "q"]] }) == "none"
}

test "a consonant is one letter, and isn't a listed vowel" {
  wrong = each("a", "A\u{301}", "st", "⁊", "", "d ", "[d]", "dʼ", "\u{301}", "d".repeat(41))
  expect Phonology(Sounds { ..norse(), consonants: ["b", wrong] }) fails error.Error {
    status: 400,
    code: "invalid",
    ..,
  }

  expect refused_field(Sounds { ..norse(), consonants: ["b", wrong] }) == "sounds.consonants[1]"
}

test "a compound has several parts, and a vowel in each" {
  wrong = each("svalbúinn", "sv-albúinn", "sval-búi-nn", "svalbúinn-", "-", "")
  expect refused_field(Sounds { ..norse(), compounds: ["a-a-a", wrong] }) == "sounds.compounds[1]"
}

test "an elidable word has one syllable, and is unstressed in some spelling" {
  sounds = Sounds { ..norse(), unstressed_words: ["ok", "fyrir", "s"] }
  wrong = each("fyrir", "mér", "s", "ok ok", "")
  expect refused_field(Sounds { ..sounds, elidable_words: ["Oc", wrong] })
    == "sounds.elidable_words[1]"
}

type Pick = Int where 0 <= it < 8

test "a word's syllables spell the word" (picks: List<Pick>) {
  letters = ["a", "u", "E", "i", "t", "h", "o\u{328}", "s"]
  word = "{picks.map(pick => letters[pick]).join("")}á"
  expect divided(word).replace("'", "").replace(" ", "") == word
}
