// A scholar's rules and some helpers, for the tests to share.
import json
import ./fit { Fit }
import ./heard_line { HeardLine }
import ./phonology { Phonology }
import ./ranking { Ranked }
import ./rules { AlliterationRule, LinePattern, Meter, Name, Range, RhymeRule, Rules, Sounds }
import ./spelling { Line, Span }
import ./stanza { Piece, Stanza, Variant }
import ./state { Revision, State }
import ./verdict { Submission, Verdict }

pub fn norse() -> Sounds {
  Sounds {
    vowels: [
      "a", "á", "e", "é", "i", "í", "o", "ó", "u", "ú", "y", "ý", "æ", "œ", "ø", "ǫ", "ö", "au",
      "ei", "ey",
    ],
    equivalents: [["ǫ", "ö"], ["k", "c"], ["þ", "th"]],
    clusters: ["sk", "sp", "st"],
    unstressed_words: ["á", "en", "fyr", "í", "með", "of", "ok"],
  }
}

pub fn drottkvaett() -> Meter {
  line = LinePattern { syllables: Range { min: 6, max: 6 }, stressed: [-2], unstressed: [-1] }
  Meter {
    name: "dróttkvætt",
    odd_lines: LinePattern { ..line, rhyme: RhymeRule { kinds: [:half], second: [-2] } },
    even_lines: LinePattern { ..line, rhyme: RhymeRule { kinds: [:full], second: [-2] } },
    alliteration: AlliterationRule { head_positions: [1], props: Range { min: 2, max: 2 } },
  }
}

pub fn rules() -> Rules {
  Rules { title: "Court meter", sounds: norse(), meters: [drottkvaett()] }
}

const example_json: [u8] = embed "../examples/rules.json"

pub fn example() -> Rules { json.decode<Rules>(example_json) }

// The example without length, compounds, resolution and elision, or the words that only those need.
pub fn basic_example() -> Rules {
  var basic = example()
  basic.sounds = Sounds { ..basic.sounds, long_sounds: [], compounds: [], elidable_words: [] }
  basic.sounds.unstressed_words.retain(word => word is not "ek" | "em" | "eru" | "es" | "fyrir")
  edit meter = basic.meters[0]
  meter.odd_lines = LinePattern { ..meter.odd_lines, long: [], resolution: [], elision: false }
  meter.even_lines = LinePattern { ..meter.even_lines, long: [], resolution: [], elision: false }
  basic
}

pub fn revision_by(owner: Str) -> Revision {
  Revision { owner, scholar: owner, published_at: Moment.epoch(), rules: rules() }
}

// Judges a stanza by those rules without a server, so they needn't pass the checks of publishing.
pub fn verdict_on(
  stanza: Stanza,
  by: Rules,
  meter: Name = "dróttkvætt",
  mix_manuscripts: Bool = false,
  best_mixtures: Int? = none,
) -> Verdict {
  var stored = State {}
  stored.revisions.put(("r", 1), Revision { ..revision_by("ann"), rules: by })
  published = stored.revision("r") else panic("it was just stored")
  submission = Submission { rule_set: "r", meter, stanza, mix_manuscripts, best_mixtures }
  verdict.judge(submission, published)
}

pub fn hear(text: Str, number: Int = 1) -> HeardLine {
  HeardLine(Line { number, text }, Phonology(norse()))
}

// Writes each span as its line, its start and its letters, as in "1:4 st".
pub fn pointed(spans: [Span]) -> Text {
  spans.map(span => "{span.line}:{span.start} {span.letters}").join(", ")
}

// Writes each breach as its line and its rule, as in "1 rhyme, 2 alliteration".
pub fn faults(fit: Fit) -> Text {
  fit.breaches.map(it => "{it.line} {it.rule.name}").join(", ")
}

// Writes each reading as its rank, its manuscripts and its faults, as in "3 B (2 alliteration)".
pub fn standings(listed: [Ranked]) -> List<Text> {
  listed.map(it => {
    manuscripts = it.reading.manuscripts.map(name => "{name} ").join("")
    "{it.rank} {manuscripts}({faults(it.reading)})"
  })
}

pub fn in_a_and_b(lines: [List<Piece>]) -> Stanza { Stanza { manuscripts: ["A", "B"], lines } }

// A place where the manuscripts A and B differ.
pub fn either(in_a: Str, in_b: Str) -> Piece {
  :variants([
    Variant { text: in_a, manuscripts: ["A"] },
    Variant { text: in_b, manuscripts: ["B"] },
  ])
}

// Two lines by Egill Skallagrímsson, with invented variants. A and C fit the meter, B loses a prop,
// and D loses that, the rhyme and a syllable.
pub const couplet_json = `{"manuscripts":["D","A","B","C"],"lines":[`
  + `[[{"text":"Þél","manuscripts":["A","B"]},{"text":"Thél","manuscripts":["C"]},{"text":"","manuscripts":["D"]}],"høggr",`
  + `[{"text":"stórt","manuscripts":["A","C"]},{"text":"hart","manuscripts":["B","D"]}],"fyr stáli"],`
  + `["stafnkvígs á veg jafnan"]]}`

pub fn couplet() -> Stanza { json.decode<Stanza>(couplet_json) }
