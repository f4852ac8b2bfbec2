import random { Rng }
import server/scenarios
import ./composer { pick }
import ./samples { either, in_a_and_b, standings, verdict_on }
import ./scenes { best, expect_refusal, mixed, with_editor }
import ./stanza { Piece, Variant }

test "readings are ranked, and each names the rules that it breaks" {
  verdict = verdict_on(samples.couplet(), samples.rules())
  expect standings(verdict.ranking) == [
    "1 A ()",
    "1 C ()",
    "3 B (2 alliteration)",
    "4 D (1 syllable_count, 1 rhyme, 2 alliteration)",
  ]
  expect verdict.stanza == samples.couplet() and verdict.meter == samples.drottkvaett()
}

test "the meter has to be in the rule set" {
  expect verdict_on(samples.couplet(), samples.rules(), "DRO\u{301}TTKVÆTT").meter.name
    == "dróttkvætt"
  expect verdict_on(samples.couplet(), samples.rules(), "hrynhent") fails error.Error {
    status: 400,
    ..,
  }
}

test "mixtures are ranked beside the manuscripts, and credited to none" {
  verdict = verdict_on(samples.couplet(), samples.rules(), mix_manuscripts: true)
  expect standings(verdict.ranking) == [
    "1 A ()",
    "1 C ()",
    "3 B (2 alliteration)",
    "3 (2 alliteration)",
    "5 (1 syllable_count, 1 rhyme)",
    "6 D (1 syllable_count, 1 rhyme, 2 alliteration)",
  ]
}

test "a stanza with several faults is refused for each in turn, as they're mended" with scenarios {
  with_editor(samples.example(), ann => {
    var stanza = in_a_and_b([
      [:shared("duga ".repeat(7))],
      [:shared("bú ".repeat(33))],
      [:shared("stꜳli")],
      List.filled(11, either("b", "d")),
      [either("", "út")],
      [either("", "út")],
    ])

    expect_refusal(
      ann.submit(stanza, [mixed, best("0")], "hrynhent"),
      400,
      "invalid",
      "best_mixtures",
    )
    expect_refusal(ann.submit(stanza, [mixed], "hrynhent"), 400, "invalid", "meter")
    expect_refusal(ann.submit(stanza, [mixed]), 400, "invalid", "stanza.lines[4]")
    stanza.lines.truncate(4)
    expect_refusal(ann.submit(stanza, [mixed]), 422, "too_large", "")
    expect_refusal(ann.submit(stanza), 400, "invalid", "stanza.lines[2][0]")
    stanza.lines.truncate(2)
    expect_refusal(ann.submit(stanza), 400, "invalid", "stanza.lines[1]")
    stanza.lines[1] = [:shared("stafnkvígs á veg jafnan")]
    expect_refusal(ann.submit(stanza), 422, "too_large", "stanza.lines[0]")
  })
}

// What the manuscripts A, B and C have in one place of a line. There are few texts, so that
// manuscripts often agree, and different choices often spell the same line.
data Place { line: Size, texts: List<Text> }

const witnesses: List<Name> = ["A", "B", "C"]
const sample_texts: List<Text> = ["", "út", "út út", " Út", "u\u{301}t,", "stórt fyr stáli"]

fn random_places(edit rng: Rng, line_count: Size) -> List<Place> {
  var places = List<Place>()
  for at in 0..line_count + rng.below(3) {
    line = if at < line_count { at } else { rng.below(line_count) }
    places.push(Place { line, texts: witnesses.map(_ => pick(edit rng, sample_texts)) })
  }

  // A stanza is malformed if a manuscript lacks a pair of lines, which omissions.tests tries.
  for pair in 0..line_count / 2 {
    for i in 0..witnesses.size {
      if places.all(place => place.line / 2 != pair or place.texts[i] == "") {
        places[2 * pair].texts[i] = "út"
      }
    }
  }

  places
}

fn stanza_of(places: [Place], line_count: Size) -> Stanza {
  var lines = List.filled(line_count, List<Piece>())
  for place in places {
    variants = List.filled_by(3, i => Variant { text: place.texts[i], manuscripts: [witnesses[i]] })
    is_shared = Set.of(place.texts).size == 1
    lines[place.line].push(if is_shared { :shared(place.texts[0]) } else { :variants(variants) })
  }

  Stanza { manuscripts: witnesses, lines }
}

// Copies out the stanza, taking each place's text from the manuscript that `source` names for it.
fn copied(places: [Place], line_count: Size, source: fn(Int) -> Int) -> List<Text> {
  var lines: List<Text> = List.filled(line_count, "")
  for at, place in places {
    text = place.texts[source(at)]
    if text != "" and lines[place.line] != "" { lines[place.line].add(" ") }
    lines[place.line].add(text)
  }

  lines
}

test "any well-formed stanza is accepted, and each of its readings is ranked once" {
  var rng = random.new(2)
  for _ in 0..300 {
    (line_count, mixes) = (pick(edit rng, [2, 4]), rng.below(2) == 0)
    places = random_places(edit rng, line_count)
    var expected = Map<List<Text>, List<Name>>()
    for i, name in witnesses {
      expected.get_or_insert(copied(places, line_count, _ => i), []).push(name)
    }

    // Each digit of a number in base 3 chooses the manuscript for one place.
    for number in 0..(if mixes { 3.pow(places.size) } else { 0 }) {
      _ = expected.get_or_insert(copied(places, line_count, at => number / 3.pow(at) % 3), [])
    }

    ranked =
      verdict_on(stanza_of(places, line_count), samples.rules(), mix_manuscripts: mixes).ranking
    expect ranked.size == expected.size
    expect Map.of(ranked, it => (it.reading.lines.map(line => line.text), it.reading.manuscripts))
      == expected
  }
}

test "a mixture is left out exactly when as many as were asked for fit better" {
  var rng = random.new(3), shortened = 0, stretched_by_a_tie = 0
  for _ in 0..300 {
    (stanza, wanted) = (stanza_of(random_places(edit rng, 2), 2), 1 + rng.below(6))
    full = verdict_on(stanza, samples.rules(), mix_manuscripts: true)
    mixtures = full.ranking.map(it => it.reading).filter(fit => fit.manuscripts.is_empty())
    var expected = Verdict { ..full, ranking: [], mixtures_left_out: 0 }
    for it in full.ranking {
      better = mixtures.count(other => other.breaches.size < it.reading.breaches.size)
      if mixtures.has(it.reading) and better >= wanted {
        expected.mixtures_left_out += 1
      } else {
        expected.ranking.push(it)
      }
    }

    expect verdict_on(stanza, samples.rules(), mix_manuscripts: true, best_mixtures: wanted)
      == expected
    shortened += Int(expected.mixtures_left_out > 0)
    stretched_by_a_tie += Int(mixtures.size - expected.mixtures_left_out > wanted)
  }

  expect shortened >= 50 and stretched_by_a_tie >= 50
}
