// The rules about a line's syllables: how many there are, and which are stressed or long.
import ./breach { Breach, Rule, faults_of }
import ./metrics
import ./rules { LinePattern, Position, Range }
import ./scansion { Scansion }

pub fn breaches(scanned: Scansion, pattern: LinePattern) -> List<Breach> {
  claim faults_of(result) == metrics.faults_in_rhythm(scanned, pattern)

  var found = List<Breach>()
  if count_breach(scanned, pattern.syllables) is some(breach) { found.push(breach) }
  found.append(pattern.stressed.filter_map(position => stress_breach(scanned, position, true)))
  found.append(pattern.unstressed.filter_map(position => stress_breach(scanned, position, false)))
  found.append(pattern.long.filter_map(position => length_breach(scanned, position)))
  found
}

fn count_breach(scanned: Scansion, wanted: Range) -> Breach? {
  count = scanned.syllables.size
  if wanted.has(count) { return none }
  Breach {
    rule: :syllable_count,
    line: scanned.line.number,
    message: "The line has {count.with_noun("syllable", "syllables")}, and needs {wanted.in_words()}.",
    spans: [scanned.whole()],
  }
}

// A position that the line lacks is a breach, or a reading could gain by leaving words out.
fn stress_breach(scanned: Scansion, position: Position, needs_stress: Bool) -> Breach? {
  claim (result is none) == metrics.has_syllable(scanned, position, needs_stress)

  syllable = scanned.index_of(position).map(index => scanned.syllables[index])
  if syllable?.is_stressed == needs_stress { return none }

  if needs_stress {
    position_breach(scanned, position, :stressed_position, "a stressed")
  } else {
    position_breach(scanned, position, :unstressed_position, "an unstressed")
  }
}

fn length_breach(scanned: Scansion, position: Position) -> Breach? {
  claim (result is none) == metrics.has_long_syllable(scanned, position)

  if scanned.index_of(position) is some(index) and scanned.long[index] { return none }
  position_breach(scanned, position, :long_position, "a long")
}

fn position_breach(scanned: Scansion, position: Position, rule: Rule, wanted: Str) -> Breach {
  span = scanned.index_of(position).map(index => scanned.span_of(scanned.syllables[index]))
  lack = if span is none { ", and the line is too short to have one" } else { "" }
  Breach {
    rule,
    line: scanned.line.number,
    message: "Position {position} needs {wanted} syllable{lack}.",
    spans: [span else scanned.whole()],
  }
}
