import error
import json
import random { Rng }
import server/scenarios
import ./combining { combinations }
import ./composer { pick }
import ./fit { Judge }
import ./main
import ./readings { Reading }
import ./rules { AlliterationRule, Count, Range, RhymeRule, Sounds, Spelling }
import ./samples
import ./scenes { expect_refusal, publish, sign_up }

// Returns the field that's refused once the sample rules have been changed.
fn refused_field(change: fn(edit Rules)) -> Text {
  var changed = samples.rules()
  change(edit changed)
  validate(changed) catch e { return error.field_of(e) }
  "none"
}

test "a rule set needs meters with different names" {
  expect refused_field(_ => {}) == "none"
  expect refused_field(it => it.meters.clear()) == "meters"
  twin = Meter { ..samples.drottkvaett(), name: "Dro\u{301}ttkvætt" }
  expect refused_field(it => it.meters.push(twin)) == "meters[1].name"
}

test "a position is listed once, and is inside the line" {
  at_ends = LinePattern { ..samples.drottkvaett().odd_lines, stressed: [6, -6], unstressed: [] }
  expect refused_field(it => it.meters[0].odd_lines = at_ends) == "none"
  wrong: List<Position> = each([7], [-7], [1, 1])
  expect refused_field(it => it.meters[0].odd_lines.stressed = wrong)
    == "meters[0].odd_lines.stressed"
  expect refused_field(it => it.meters[0].odd_lines.long = wrong) == "meters[0].odd_lines.long"
  expect refused_field(it => it.meters[0].odd_lines.resolution = wrong)
    == "meters[0].odd_lines.resolution"
  expect refused_field(it => it.meters[0].even_lines.unstressed = [-2])
    == "meters[0].even_lines.unstressed"
}

fn refused_rhyme(rhyme: RhymeRule) -> Text {
  refused_field(it => it.meters[0].odd_lines.rhyme = rhyme)
}

test "a rhyme needs a kind, and positions inside the line" {
  path = "meters[0].odd_lines.rhyme"
  expect refused_rhyme(RhymeRule { kinds: [] }) == "{path}.kinds"
  expect refused_rhyme(RhymeRule { kinds: [:full], first: [7] }) == "{path}.first"
  expect refused_rhyme(RhymeRule { kinds: [:full], second: [7] }) == "{path}.second"
}

fn refused_alliteration(rule: AlliterationRule) -> Text {
  refused_field(it => it.meters[0].alliteration = rule)
}

test "alliteration needs a prop, and positions inside the lines" {
  path = "meters[0].alliteration"
  props = Range { min: 1, max: 2 }
  expect refused_alliteration(AlliterationRule { props: Range { min: 0, max: 2 } })
    == "{path}.props.min"
  expect refused_alliteration(AlliterationRule { props, head_positions: [7] })
    == "{path}.head_positions"
  expect refused_alliteration(AlliterationRule { props, prop_positions: [7] })
    == "{path}.prop_positions"
}

// The example, with one part of its dróttkvætt replaced. The odd lines come first in its JSON.
fn example_with(from: Str, to: Str) -> Text {
  (before, after) = json.encode(samples.example()).cut_text(from)
  before + to + (after else panic("the example has that part"))
}

test "a rule that no line has room for isn't published" with scenarios {
  (from, to, field, fits_seven) = each(
    (`"stressed":[-2]`, `"stressed":[6]`, "odd_lines.unstressed", true),
    (`"first":[],"second":[-2]`, `"first":[5],"second":[1]`, "odd_lines.rhyme", false),
    (`"first":[]`, `"first":[5]`, "odd_lines.rhyme", true),
    (`"prop_positions":[]`, `"prop_positions":[5]`, "alliteration.prop_positions", false),
    (`"prop_positions":[]`, `"prop_positions":[5,-2]`, "alliteration.prop_positions", true),
  )

  scenarios.run(main.main, () => {
    ann = sign_up("ann")
    (path, body) = ("/rule-sets/{publish(ann)}", example_with(from, to))
    var longer = json.decode<Rules>(body)
    longer.meters[0].odd_lines.syllables = Range { min: 6, max: 7 }
    two_props = example_with(`"prop_positions":[]`, `"prop_positions":[3,5]`)
    routes: List<(Text, Text, Int)> = [("POST", "/rule-sets", 201), ("PUT", path, 200)]
    for (method, address, success) in routes {
      refused = ann.call(method, address, body)
      expect_refusal(refused, 400, "invalid", "meters[0].{field}")

      status = ann.call(method, address, json.encode(longer)).status()
      expect status == if fits_seven { success } else { 400 }
      expect ann.call(method, address, two_props).status() == success
    }
  })
}

test "a slip in any meter is named before a lack of room" with scenarios {
  scenarios.run(main.main, () => {
    ann = sign_up("ann")
    var rules = samples.example()
    rules.meters[0].odd_lines.stressed = [6]
    rules.meters[1].odd_lines.stressed = [1, 1]
    refused = ann.post("/rule-sets", json.encode(rules))
    expect_refusal(refused, 400, "invalid", "meters[1].odd_lines.stressed")

    rules.meters.truncate(1)
    expect ann.post("/rule-sets", json.encode(rules)).text_at("message")
      == "meters[0].odd_lines.unstressed: doesn't fit beside the stressed positions, in any line that's allowed"

    rules.meters[0].odd_lines.stressed = [-1]
    expect ann.post("/rule-sets", json.encode(rules)).text_at("message")
      == "meters[0].odd_lines.unstressed: has a position that is also stressed"
  })
}

test "a revision that was published with such a rule is still applied" {
  rules = json.decode<Rules>(example_with(`"prop_positions":[]`, `"prop_positions":[5]`))
  expect samples.verdict_on(samples.couplet(), rules).ranking.map(it => it.rank) == [1, 1, 1, 4]
}

fn random_positions(edit rng: Rng, most: Int) -> List<Position> {
  var positions = List<Position>()
  for _ in 0..rng.below(min(most, 3) + 1) {
    positions.push_unique(Position((1 + rng.below(most)) * pick(edit rng, [1, -1])))
  }

  positions
}

// Returns a meter with short lines and one rule besides their length, and that rule's field. The
// line "bat" keeps whichever pattern the rule doesn't constrain.
fn random_meter(edit rng: Rng) -> (Meter, Text) {
  (most, side) = (Count(rng.below(5)), pick(edit rng, ["odd_lines", "even_lines"]))
  syllables = Range { min: Count(max(most - rng.below(3), 0)), max: most }
  free = LinePattern { syllables: Range { min: 1, max: 1 } }
  var meter = Meter { name: "m", odd_lines: LinePattern { syllables }, even_lines: free }
  kind = pick(edit rng, ["unstressed", "rhyme", "prop_positions"])
  (some_positions, others) = (random_positions(edit rng, most), random_positions(edit rng, most))
  if kind == "prop_positions" {
    props = Range { min: Count(1 + rng.below(3)), max: 3 }
    meter.alliteration = AlliterationRule { props, prop_positions: some_positions }
    return (meter, "alliteration.{kind}")
  }

  if kind == "rhyme" {
    meter.odd_lines.rhyme = RhymeRule { kinds: [:full], first: some_positions, second: others }
  } else {
    meter.odd_lines = LinePattern { syllables, stressed: some_positions, unstressed: others }
  }

  if side == "even_lines" { swap(edit meter.odd_lines, edit meter.even_lines) }
  (meter, "{side}.{kind}")
}

test "a rule of stress, rhyme or props is refused exactly when no pair of lines keeps it" {
  set_time_limit(120s)
  words: List<Text> = ["bat", "ok"]  // Only the first is stressed.
  var couplets = List<Reading>(), rng = random.new(6), kept = 0
  for size in 0..=4 {
    for line in combinations(List.filled(size, words)).map(chosen => chosen.join(" ")) {
      couplets.push(Reading { lines: [line, "bat"], manuscripts: [] })
      couplets.push(Reading { lines: ["bat", line], manuscripts: [] })
    }
  }

  for _ in 0..2_000 {
    (meter, field) = random_meter(edit rng)
    judge = Judge(samples.norse(), meter)
    is_kept = couplets.any(reading => judge.fit(reading).breaches.is_empty())
    expected = if is_kept { "none" } else { "meters[1].{field}" }
    expect refused_field(it => it.meters.push(meter)) == expected
    kept += Int(is_kept)
  }

  expect 600 < kept < 1_400
}

test "each rule may find its room in a different number of syllables" {
  pattern = LinePattern {
    syllables: Range { min: 6, max: 7 },
    stressed: [6],
    unstressed: [-2],
    rhyme: RhymeRule { kinds: [:full], second: [7] },
  }

  expect refused_field(it => it.meters[0].odd_lines = pattern) == "none"
}

test "a vowel with a length mark isn't taken for the short one" {
  expect refused_field(it => it.sounds.vowels = ["ǫ", "ö", "a", "aː"]) == "sounds.vowels[3]"
  expect refused_field(it => it.sounds.equivalents = [["á", "a:"]]) == "sounds.equivalents[0][1]"
}

test "a long sound is one sound, and a length mark doesn't make the short one long" {
  wrong = each("st", "ia", "", "á í", "a:", "aː")
  expect refused_field(it => it.sounds.long_sounds = ["á", wrong]) == "sounds.long_sounds[1]"
  expect refused_field(it => it.sounds.long_sounds = ["ei", "th", "X"]) == "none"
}

test "a wrong long sound, elidable word, compound or resolution is refused when it's published"
    with scenarios {
  scenarios.run(main.main, () => {
    ann = sign_up("ann")
    for (right, wrong, field) in [
      (`"long_sounds":["á","é"`, `"long_sounds":["á","st"`, "sounds.long_sounds[1]"),
      (`["at","ek","er","es"]`, `["ek","fyrir"]`, "sounds.elidable_words[1]"),
      (`["at","ek","er","es"]`, `["ek","mér"]`, "sounds.elidable_words[1]"),
      ("sval-búinn", "svalbúinn", "sounds.compounds[0]"),
      ("sval-búinn", "sv-albúinn", "sounds.compounds[0]"),
      ("[1,2,3,4]", "[7]", "meters[0].odd_lines.resolution"),
    ] {
      refused = ann.post("/rule-sets", json.encode(samples.example()).replace(right, wrong))
      expect_refusal(refused, 400, "invalid", field)
    }
  })
}

// The vowel that a scholar's published rules hear in a syllable.
fn heard(sounds: Sounds, syllable: Str) -> Text {
  Phonology(sounds).syllables(syllable)[0].vowel.name
}

test "no character in a spelling can join two vowels that the scholar kept apart" {
  var accepted = 0
  for code in 0..0x2f00 {
    mark = Char.of(u32(code)) else continue
    if unicode.is_default_ignorable(mark) { continue }
    for text in ["a{mark}", "{mark}a"] {
      other = Spelling(text)
      sounds = Sounds { vowels: ["a", "á", other], equivalents: [["á", other]] }
      if refused_field(it => it.sounds = sounds) != "none" { continue }
      expect heard(sounds, "a") != heard(sounds, "á") and heard(sounds, text) == heard(sounds, "á")
      accepted += 1
    }
  }

  expect accepted > 10_000  // Any letter or accent may be used.
}
