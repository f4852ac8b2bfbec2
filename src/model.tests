// Compares the real judge with a plain model. The model is given each word's sounds, and the judge
// only gets their spelling, so the two share no code.
import random { Rng }
import ./fit { Fit, Judge }
import ./readings { Reading }
import ./rules {
  AlliterationRule, Count, LinePattern, Meter, Position, Range, RhymeConsonants, RhymeKind,
  RhymeRule, Sounds,
}
import ./samples

// Each consonant is one ASCII letter. `initial` is what it alliterates by, and empty for a vowel.
data Beat { initial: Text = "", vowel: Text, coda: Text = "", is_stressed: Bool = false }
data Verse { text: Text = "", beats: List<Beat> = [] }

fn pick<T: Copy>(edit rng: Rng, choices: [T]) -> T { choices[rng.below(choices.size)] }

fn random_verse(edit rng: Rng) -> Verse {
  var verse = Verse {}
  for _ in 0..rng.below(5) {
    if rng.below(5) == 0 {
      verse.text.add(pick(edit rng, ["ok ", "Oc, "]))
      verse.beats.push(Beat { vowel: "o", coda: "k" })
      continue
    }

    (onset, initial) =
      pick(edit rng, [("", ""), ("s", "s"), ("Sv", "s"), ("sk", "sk"), ("[s]cr", "sk")])
    (letters, vowel) = pick(edit rng, [("au", "au"), ("Ǫ", "ǫ"), ("o\u{308}", "ǫ")])
    (consonants, coda) =
      pick(edit rng, [("", ""), ("n", "n"), ("nd", "nd"), ("nc", "nk"), ("k", "k")])
    verse.text.add("{onset}{letters}{consonants}")
    verse.beats.push(Beat { initial, vowel, coda, is_stressed: true })
    if rng.below(2) == 0 {
      verse.text.add("in")
      verse.beats.push(Beat { vowel: "i", coda: "n" })
    }

    verse.text.add(pick(edit rng, [" ", "-", " — "]))
  }

  verse
}

fn random_positions(edit rng: Rng) -> List<Position> {
  all: List<Position> = [1, 2, 3, -1, -2]
  all.filter(_ => rng.below(4) == 0)
}

fn random_range(edit rng: Rng) -> Range {
  min = 1 + rng.below(2)
  Range { min: Count(min), max: Count(min + rng.below(3)) }
}

fn random_pattern(edit rng: Rng) -> LinePattern {
  kinds: List<List<RhymeKind>> = [[:full], [:half], [:half, :full]]
  LinePattern {
    syllables: random_range(edit rng),
    stressed: random_positions(edit rng),
    unstressed: random_positions(edit rng),
    rhyme: RhymeRule {
      kinds: pick(edit rng, kinds),
      first: random_positions(edit rng),
      second: random_positions(edit rng),
    },
  }
}

fn is_placed(verse: Verse, index: Int, positions: [Position]) -> Bool {
  positions.is_empty()
    or positions.has(Position(index + 1))
    or positions.has(Position(index - verse.beats.size))
}

fn has_beat(verse: Verse, position: Position, is_stressed: Bool) -> Bool {
  for index, beat in verse.beats {
    if is_placed(verse, index, [position]) { return beat.is_stressed == is_stressed }
  }

  false
}

fn rhymes(a: Beat, b: Beat, sounds: Sounds) -> Bool {
  if sounds.rhyme_needs_stress and not (a.is_stressed and b.is_stressed) { return false }
  if a.coda == "" or b.coda == "" { return a.coda == b.coda }
  match sounds.rhyme_consonants {
    :first => a.coda[0] == b.coda[0]
    :shorter => a.coda.starts_with(b.coda) or b.coda.starts_with(a.coda)
    :all => a.coda == b.coda
  }
}

fn has_rhyme(verse: Verse, rule: RhymeRule, sounds: Sounds) -> Bool {
  for j, b in verse.beats {
    for i, a in verse.beats[..j] {
      is_wanted = rule.kinds.has(if a.vowel == b.vowel { :full } else { :half })
      is_in_place = is_placed(verse, i, rule.first) and is_placed(verse, j, rule.second)
      if rhymes(a, b, sounds) and is_wanted and is_in_place { return true }
    }
  }

  false
}

fn initials(verse: Verse, positions: [Position], sounds: Sounds) -> List<Text> {
  var found = List<Text>()
  for index, beat in verse.beats {
    if not beat.is_stressed or not is_placed(verse, index, positions) { continue }
    found.push(
      if beat.initial != "" or sounds.all_vowels_alliterate { beat.initial } else { beat.vowel }
    )
  }

  found
}

fn line_faults(verse: Verse, number: Int, pattern: LinePattern, sounds: Sounds) -> List<Text> {
  var faults = List<Text>()
  if not pattern.syllables.min <= verse.beats.size <= pattern.syllables.max {
    faults.push("{number} syllable_count")
  }

  for position in pattern.stressed {
    if not has_beat(verse, position, true) { faults.push("{number} stressed_position") }
  }

  for position in pattern.unstressed {
    if not has_beat(verse, position, false) { faults.push("{number} unstressed_position") }
  }

  if pattern.rhyme is some(rule) and not has_rhyme(verse, rule, sounds) {
    faults.push("{number} rhyme")
  }

  faults
}

fn faults_of(odd: Verse, even: Verse, meter: Meter, sounds: Sounds) -> List<Text> {
  var faults =
    line_faults(odd, 1, meter.odd_lines, sounds) + line_faults(even, 2, meter.even_lines, sounds)
  rule = meter.alliteration else return faults
  props = initials(odd, rule.prop_positions, sounds)
  counts =
    initials(even, rule.head_positions, sounds).map(head => props.count(prop => prop == head))
  if not counts.any(count => rule.props.min <= count <= rule.props.max) {
    faults.push("2 alliteration")
  }

  faults
}

fn expect_true_spans(fit: Fit) {
  var findings = fit.breaches.map(it => it.spans) + fit.alliterations.map(it => it.spans)
  for line in fit.lines {
    findings.append(line.rhymes.map(it => it.spans))
    findings.append(line.syllables.map(it => List.filled(1, it.span)))
  }

  for spans in findings {
    expect not spans.is_empty()
    for span in spans {
      text = fit.lines[span.line - 1].text
      expect text.char_list()[span.start..span.end] == span.letters.char_list()
      expect text.is_empty() or not span.letters.is_empty()
    }
  }
}

test "the judge agrees with a plain model, and every finding points to its letters" {
  var rng = random.new(1), times_broken = Map<Text, Int>()
  for _ in 0..5_000 {
    sounds = Sounds {
      ..samples.norse(),
      all_vowels_alliterate: rng.below(2) == 0,
      rhyme_consonants: pick(edit rng, [RhymeConsonants.first, :shorter, :all]),
      rhyme_needs_stress: rng.below(2) == 0,
    }

    meter = Meter {
      name: "random",
      odd_lines: random_pattern(edit rng),
      even_lines: random_pattern(edit rng),
      alliteration: AlliterationRule {
        head_positions: random_positions(edit rng),
        props: random_range(edit rng),
        prop_positions: random_positions(edit rng),
      },
    }

    (odd, even) = (random_verse(edit rng), random_verse(edit rng))
    fit = Judge(sounds, meter).fit(Reading { lines: [odd.text, even.text], manuscripts: [] })
    faults = faults_of(odd, even, meter, sounds)
    expect fit.breaches.map(it => "{it.line} {it.rule.name}") == faults
    expect fit.lines.map(line => line.text) == [odd.text, even.text]
    expect fit.lines.map(line => line.syllables.size) == [odd.beats.size, even.beats.size]
    expect_true_spans(fit)
    for fault in Set.of(faults) { times_broken.increment(fault) }
  }

  // Each rule was often kept and often broken.
  expect times_broken.size == 9 and times_broken.all((_, times) => 300 < times < 4_700)
}
