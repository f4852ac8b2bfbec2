import random { Rng }
import ./composer { pick }
import ./legible
import ./phonology { Phonology }
import ./rules { Sounds }
import ./samples { norse }

// Writes each syllable as it's spelled, with a ' before a stressed one.
fn divided(line: Str, compounds: [Text], sounds: Sounds = norse()) -> Text {
  Phonology(Sounds { ..sounds, compounds })
    .syllables(line)
    .map(it => "{if it.is_stressed { "'" } else { "" }}{line[it.start()..it.end()]}")
    .join(" ")
}

test "a listed compound is cut in any equivalent spelling, and no other word is" {
  listed: List<Text> = ["sval-búinn", "folk-mýgi"]
  expect divided("svalbúinn FOLCmy\u{301}gi", listed) == "'sval 'bú inn 'FOLC 'my\u{301}g i"
  expect divided("Sval[b]úinn", listed) == "'Sval 'b]ú inn"
  others = "svalbúin svalbúinna ósvalbúinn sval svalb-úinn"
  expect divided(others, listed) == divided(others, [])
}

test "each part is a word, which may be unstressed" {
  expect divided("meðferð", ["með-ferð"]) == "með 'ferð"
}

test "the first entry that matches wins, and its parts aren't cut again" {
  expect divided("balatal", ["bala-tal", "ba-latal", "ba-la"]) == "'bal a 'tal"
  expect divided("balatal", ["ba-latal", "bala-tal", "la-tal", "ba-latal"]) == "'ba 'lat al"
  expect divided("balatal", ["ba-la-tal", "bala-tal"]) == "'ba 'la 'tal"
}

test "a cut may fall inside a spelling, but not inside a letter" {
  expect divided("svaungr", ["sva-ungr"]) == "'sva 'ungr"
  expect divided("vithús viþús", ["vit-hús"]) == "'vit 'hús 'viþ ús"
}

test "a letter that a cut takes out of its spelling is unknown, as it is beside a hyphen" {
  sounds = Sounds { vowels: ["a", "u"], consonants: ["k", "v"], equivalents: [["kv", "qu"]] }
  expect legible.first_illegible("aqua", Phonology(sounds)) is none
  expect legible.first_illegible("aqua", Phonology(Sounds { ..sounds, compounds: ["aq-ua"] }))
    == "q"
}

// These make many words that can be cut in several ways.
fn ambiguous() -> Sounds {
  Sounds { vowels: ["a", "u", "au", "aua"], equivalents: [["n", "nn"], ["u", "aua"]] }
}

test "a word that can be cut in a billion ways is cut quickly, with its earlier parts longest" {
  entry = "an{"-nan".repeat(30)}"
  word = "{"annn".repeat(30)}an"
  expect divided(word, [entry], ambiguous()) == "'ann {"'nann ".repeat(29)}'nan"
  expect divided("{word}t", [entry], ambiguous()) == divided("{word}t", [], ambiguous())
}

// Every way to put hyphens in a word, with those whose earlier parts are longer first.
fn hyphenations(word: Str) -> List<Text> {
  var found: List<Text> = [word]
  for at in reverse 1..word.size {
    found.append(hyphenations(word[at..]).map(rest => "{word[..at]}-{rest}"))
  }

  found
}

fn sounds_of_parts(hyphenated: Str, phonology: Phonology) -> List<List<Text>> {
  hyphenated.split('-').map(part => {
    phonology.syllables(part)
      .flat_map(it => it.onset + [it.vowel] + it.coda)
      .map(sound => sound.name)
  })
}

fn random_entry(edit rng: Rng) -> Text {
  parts: List<Text> = ["a", "u", "au", "an", "na", "ann", "nnu", "ua"]
  List.filled_by(2 + rng.below(2), _ => pick(edit rng, parts)).join("-")
}

test "a word is heard as the first of its hyphenations that sounds like an entry" {
  phonology = Phonology(ambiguous())
  var rng = random.new(4), cut = 0
  for _ in 0..1_000 {
    entries = List.filled_by(40, _ => random_entry(edit rng))
    word = random_entry(edit rng).replace("-", "")
    ways = hyphenations(word).map(way => (way, sounds_of_parts(way, phonology)))
    matches = entries
      .map(entry => sounds_of_parts(entry, phonology))
      .flat_map(wanted => ways.filter(way => way.1 == wanted).map(way => way.0))
    expect divided(word, entries, ambiguous())
      == divided(matches.first() else word, [], ambiguous())
    cut += Int(not matches.is_empty())
  }

  expect 200 < cut < 800
}
