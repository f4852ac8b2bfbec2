// Refuses rules that no stanza could be judged by, so that a slip is found when they're published.
import unicode
import ./heard_line { HeardLine }
import ./invalid
import ./metrics
import ./phonology { Phonology }
import ./room
import ./rules { LinePattern, Meter, Position, Rules, Sounds }
import ./spelling

pub fn validate(given: Rules) {
  _ = Phonology(given.sounds)
  validate_spellings(given.sounds)
  if given.meters.is_empty() { fail invalid.field("meters", "needs at least one meter") }

  var names = Set<Text>()
  for i, meter in given.meters {
    name = unicode.name_key(meter.name)
    if names.has(name) {
      fail invalid.field("meters[{i}].name", "is another meter's name")
    }

    names.add(name)
    refuse_slips(meter, "meters[{i}]")
  }

  // Only one fault is named, and a slip in any meter comes before a lack of room in an earlier one.
  // That's why the meters are gone through twice.
  for i, meter in given.meters { require_room(meter, "meters[{i}]") }
}

// Only letters are heard, so a sound that's spelled "a:" would be taken for "a". This isn't left to
// `Phonology`, which has to accept every revision that was ever published.
fn validate_spellings(sounds: Sounds) {
  for i, vowel in sounds.vowels { validate_spelling(vowel, "sounds.vowels[{i}]") }
  for i, text in sounds.long_sounds { validate_spelling(text, "sounds.long_sounds[{i}]") }
  for i, group in sounds.equivalents {
    for j, text in group { validate_spelling(text, "sounds.equivalents[{i}][{j}]") }
  }
}

fn validate_spelling(text: Str, path: Str) {
  if not spelling.is_all_letters(text) {
    fail invalid.field(
      path,
      "can only have letters and their accents, since other marks are silent",
    )
  }
}

// A slip is wrong as it's written, whichever of the allowed numbers of syllables a line has.
fn refuse_slips(meter: Meter, path: Str) {
  refuse_slips_in_line(meter.odd_lines, "{path}.odd_lines")
  refuse_slips_in_line(meter.even_lines, "{path}.even_lines")

  rule = meter.alliteration else return
  validate_positions(rule.head_positions, meter.even_lines, "{path}.alliteration.head_positions")
  validate_positions(rule.prop_positions, meter.odd_lines, "{path}.alliteration.prop_positions")
  if rule.props.min == 0 {
    fail invalid.field("{path}.alliteration.props.min", "must be at least 1")
  }
}

fn refuse_slips_in_line(pattern: LinePattern, path: Str) {
  validate_positions(pattern.stressed, pattern, "{path}.stressed")
  validate_positions(pattern.unstressed, pattern, "{path}.unstressed")
  validate_positions(pattern.long, pattern, "{path}.long")
  validate_positions(pattern.resolution, pattern, "{path}.resolution")

  // This is one position in both lists. Two that name one syllable, as 6 and -1 may, depend on the
  // line's length, so they're a lack of room.
  if pattern.unstressed.any(position => pattern.stressed.has(position)) {
    fail invalid.field("{path}.unstressed", "has a position that is also stressed")
  }

  if pattern.rhyme is some(rhyme) {
    if rhyme.kinds.is_empty() {
      fail invalid.field("{path}.rhyme.kinds", "needs at least one kind")
    }

    validate_positions(rhyme.first, pattern, "{path}.rhyme.first")
    validate_positions(rhyme.second, pattern, "{path}.rhyme.second")
  }
}

fn validate_positions(positions: [Position], pattern: LinePattern, path: Str) {
  if Set.of(positions).size < positions.size { fail invalid.field(path, "repeats a position") }
  if positions.any(position => position.abs() > pattern.syllables.max) {
    fail invalid.field(path, "has a position beyond the line's most syllables")
  }
}

fn require_room(meter: Meter, path: Str) {
  require_room_in_line(meter.odd_lines, "{path}.odd_lines")
  require_room_in_line(meter.even_lines, "{path}.even_lines")
  if not room.for_props(meter) {
    fail invalid.field(
      "{path}.alliteration.prop_positions",
      "has too few syllables for the props, in any line that's allowed",
    )
  }
}

fn require_room_in_line(pattern: LinePattern, path: Str) {
  if not room.for_stresses(pattern) {
    fail invalid.field(
      "{path}.unstressed",
      "doesn't fit beside the stressed positions, in any line that's allowed",
    )
  }

  if not room.for_rhyme(pattern) {
    fail invalid.field(
      "{path}.rhyme",
      "has no first position before a second one, in any line that's allowed",
    )
  }
}

// A meter isn't refused for lack of room if any pair of lines keeps it.
pub proof fn a_kept_meter_passes(
  odd: HeardLine,
  even: HeardLine,
  meter: Meter,
  sounds: Sounds,
  path: Str,
) {
  require room.has_own_staves(odd), metrics.faults_in_couplet(odd, even, meter, sounds).is_empty()
  claim not (require_room(meter, path) fails)

  room.a_kept_meter_has_room(odd, even, meter, sounds)
}
