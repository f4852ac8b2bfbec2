// The rules about a line's length and stresses.
import ./breach { Breach, faults_of }
import ./metrics
import ./rules { LinePattern, Position, Range }
import ./scansion { Scansion }

pub fn breaches(scanned: Scansion, pattern: LinePattern) -> List<Breach> {
  claim faults_of(result) == metrics.faults_in_rhythm(scanned, pattern)

  var found = List<Breach>()
  if count_breach(scanned, pattern.syllables) is some(breach) { found.push(breach) }
  found.append(pattern.stressed.filter_map(position => stress_breach(scanned, position, true)))
  found.append(pattern.unstressed.filter_map(position => stress_breach(scanned, position, false)))
  found
}

fn count_breach(scanned: Scansion, wanted: Range) -> Breach? {
  count = scanned.syllables.size
  if wanted.has(count) { return none }
  Breach {
    rule: :syllable_count,
    line: scanned.line.number,
    message: "The line has {count.with_noun("syllable", "syllables")}, and needs {wanted.in_words()}.",
    spans: [scanned.whole()],
  }
}

// A position that the line lacks is a breach, or a reading could gain by leaving words out.
fn stress_breach(scanned: Scansion, position: Position, needs_stress: Bool) -> Breach? {
  claim (result is none) == metrics.has_syllable(scanned, position, needs_stress)

  syllable = scanned.index_of(position).map(index => scanned.syllables[index])
  if syllable?.is_stressed == needs_stress { return none }

  wanted = if needs_stress { "a stressed" } else { "an unstressed" }
  lack = if syllable is none { ", and the line is too short to have one" } else { "" }
  Breach {
    rule: if needs_stress { :stressed_position } else { :unstressed_position },
    line: scanned.line.number,
    message: "Position {position} needs {wanted} syllable{lack}.",
    spans: [if syllable is some(found) { scanned.span_of(found) } else { scanned.whole() }],
  }
}
