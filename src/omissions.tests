// A manuscript may omit a line, but isn't ranked on a pair of lines that it lacks.
import random { Rng }
import server/scenarios { Reply, checkpoint }
import ./composer { pick }
import ./rules { Name }
import ./samples { either, in_a_and_b, standings }
import ./scenes { expect_refusal, mixed, ranking_in, with_editor }
import ./stanza { Piece, Stanza, Variant }

with scenarios

// A's first two lines are faultless, and B's have five breaches. Each of the rest is one place.
fn storm(rest: [Piece]) -> Stanza {
  first = either("Þél høggr stórt fyr stáli", "Þél høggr hart fyr stalaði")
  places: List<Piece> = [first, :shared("stafnkvígs á veg jafnan")]
  in_a_and_b((places + rest).map(place => [place]))
}

const faults_in_b =
  "1 syllable_count, 1 stressed_position, 1 long_position, 1 rhyme, 2 alliteration"

const third = "út með éla meitli"
const fourth = "andærr jǫtunn vandar"

fn faults_in_empty(line: Int) -> Text {
  rules = ["syllable_count", "stressed_position", "unstressed_position", "long_position", "rhyme"]
  rules.map(rule => "{line} {rule}").join(", ")
}

fn expect_lacks(reply: Reply, manuscript: Str, line: Int) {
  expect_refusal(reply, 400, "invalid", "stanza.lines[{line}]")
  expect reply.text_at("message").contains("\"{manuscript}\"")
  expect reply.text_at("message").contains("submit the shared lines on their own")
}

test "a manuscript that quotes half a stanza is compared on that half alone" {
  var rules = samples.example()
  if each(false, true) { rules.sounds.consonants.clear() }
  with_editor(rules, ann => {
    for gap in ["", "—"] {
      expect_lacks(ann.submit(storm([either(gap, third), either(gap, fourth)])), "A", 2)
    }

    expect ann.verdict_count() == 0
    expect standings(ranking_in(ann.submit(storm([])))) == ["1 A ()", "2 B ({faults_in_b})"]
  })
}

test "one omitted line of a pair is ranked, and so is a mixture that lacks both" {
  with_editor(samples.example(), ann => {
    stanza = storm([either(third, ""), either("", fourth)])
    expect standings(ranking_in(ann.submit(stanza))) == [
      "1 A ({faults_in_empty(4)}, 4 alliteration)",
      "2 B ({faults_in_b}, {faults_in_empty(3)}, 4 alliteration)",
    ]
    expect ranking_in(ann.submit(stanza, [mixed])).size == 8
  })
}

test "the manuscript's name is quoted as it was sent, and isn't logged" {
  with_editor(samples.example(), ann => {
    name: Name = `Wormianus "W"`
    place: Piece = :variants([
      Variant { text: "", manuscripts: [name] },
      Variant { text: "út", manuscripts: ["B"] },
    ])

    since = checkpoint()
    refused = ann.submit(Stanza { manuscripts: [name, "B"], lines: [[place], [place]] })
    expect_refusal(refused, 400, "invalid", "stanza.lines[0]")
    expect refused.text_at("message")
      == "stanza.lines[0]: begins a pair of lines that a manuscript lacks, so submit the shared lines on their own. "
        + `It's missing from: "Wormianus "W""`
    expect since.places_reached("Wormianus").is_empty()
  })
}

const sources: List<Name> = ["Wormianus", "Regius", "Upsaliensis"]
const gaps: List<Text> = ["", "", " ", "—", "†", "[ … ]", "0", "ʼ", "\u{301}"]
const remains: List<Text> = ["út", "[ð]", "— Þ", "\u{efa3}"]

// Returns a stanza, and each source that has a letter in a line, with that line's index.
fn damaged_stanza(edit rng: Rng) -> (Stanza, Set<(Name, Int)>) {
  var lines = List.filled(pick(edit rng, [2, 4, 8]), List<Piece>()), quoted = Set<(Name, Int)>()
  for i in 0..lines.size {
    for _ in 0..=rng.below(2) {
      var variants = List<Variant>()
      for source in reverse sources {
        is_gap = rng.below(2) == 0
        if not is_gap { quoted.add((source, i)) }
        text = pick(edit rng, if is_gap { gaps } else { remains })
        variants.push(Variant { text, manuscripts: [source] })
      }

      lines[i].extend([:variants(variants), :shared(pick(edit rng, gaps))])
    }
  }

  (Stanza { manuscripts: sources, lines }, quoted)
}

test "a stanza is refused for the first pair that a manuscript lacks, and for no other gap" {
  set_time_limit(120s)
  with_editor(samples.rules(), ann => {
    var rng = random.new(5), saved = 0
    since = checkpoint()
    for _ in 0..300 {
      (stanza, quoted) = damaged_stanza(edit rng)
      var lacking = List<(Name, Int)>()
      for odd in 0..stanza.lines.size by 2 {
        for it in sources {
          if not quoted.has((it, odd)) and not quoted.has((it, odd + 1)) { lacking.push((it, odd)) }
        }
      }

      if lacking.first() is some((source, odd)) {
        // The longer stanzas also have too many mixtures, but being malformed comes first.
        options: List<Text> = if rng.below(2) == 0 { [mixed] } else { [] }
        expect_lacks(ann.submit(stanza, options), source, odd)
      } else {
        expect ann.submit(stanza).status() == 201
        saved += 1
      }
    }

    expect 80 < saved < 200 and ann.verdict_count() == saved
    expect sources.all(source => since.places_reached(source).is_empty())
  })
}
