// The rules about a line's syllables: how many there are, and which are stressed or long.
import ./breach { Breach, Rule, faults_of }
import ./heard_line { HeardLine }
import ./metrics
import ./rules { LinePattern, Position, Range }

pub fn breaches(line: HeardLine, pattern: LinePattern) -> List<Breach> {
  claim faults_of(result) == metrics.faults_in_rhythm(line, pattern)

  var found = List<Breach>()
  if count_breach(line, pattern.syllables) is some(breach) { found.push(breach) }
  found.append(pattern.stressed.filter_map(position => stress_breach(line, position, true)))
  found.append(pattern.unstressed.filter_map(position => stress_breach(line, position, false)))
  found.append(pattern.long.filter_map(position => length_breach(line, position)))
  found
}

fn count_breach(line: HeardLine, wanted: Range) -> Breach? {
  count = line.syllables.size
  if wanted.has(count) { return none }
  Breach {
    rule: :syllable_count,
    line: line.written.number,
    message: "The line has {count.with_noun("syllable", "syllables")}, and needs {wanted.in_words()}.",
    spans: [line.whole()],
  }
}

// A position that the line lacks is a breach, or a reading could gain by leaving words out.
fn stress_breach(line: HeardLine, position: Position, needs_stress: Bool) -> Breach? {
  claim (result is none) == metrics.has_syllable(line, position, needs_stress)

  syllable = line.index_of(position).map(index => line.syllables[index])
  if syllable?.is_stressed == needs_stress { return none }

  if needs_stress {
    position_breach(line, position, :stressed_position, "a stressed")
  } else {
    position_breach(line, position, :unstressed_position, "an unstressed")
  }
}

fn length_breach(line: HeardLine, position: Position) -> Breach? {
  claim (result is none) == metrics.has_long_syllable(line, position)

  if line.index_of(position) is some(index) and line.long[index] { return none }
  position_breach(line, position, :long_position, "a long")
}

fn position_breach(line: HeardLine, position: Position, rule: Rule, wanted: Str) -> Breach {
  span = line.index_of(position).map(index => line.span_of(line.syllables[index]))
  lack = if span is none { ", and the line is too short to have one" } else { "" }
  Breach {
    rule,
    line: line.written.number,
    message: "Position {position} needs {wanted} syllable{lack}.",
    spans: [span else line.whole()],
  }
}
