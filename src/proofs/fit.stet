part of fit

proof fn freer_line(
  line: HeardLine,
  scansion: Scansion,
  pattern: LinePattern,
  freer: LinePattern,
  sounds: Sounds,
) {
  require metrics.is_freer(freer, pattern), metrics.allows(pattern, line, scansion)
  claim metrics.allows(freer, line, scansion)
  claim metrics.faults_in_line(metrics.under(line, scansion), freer, sounds)
    == metrics.faults_in_line(metrics.under(line, scansion), pattern, sounds)
}

proof fn freer_stanza(
  lines: [HeardLine],
  before: [Scansion],
  after: [Scansion],
  meter: Meter,
  freer: Meter,
  sounds: Sounds,
) {
  require metrics.is_freer_meter(freer, meter), before.size == after.size
  require metrics.is_best_throughout(lines, before, meter, sounds)
  require metrics.is_best_throughout(lines, after, freer, sounds)
  claim metrics.faults(lines, after, freer, sounds).size
    <= metrics.faults(lines, before, meter, sounds).size

  if 2 <= before.size <= lines.size {
    at = before.size - 2
    (odd, even) = (lines[at], lines[at + 1])
    freer_stanza(lines, before[..at], after[..at], meter, freer, sounds)
    freer_line(odd, before[at], meter.odd_lines, freer.odd_lines, sounds)
    freer_line(even, before[at + 1], meter.even_lines, freer.even_lines, sounds)
    prove metrics.faults_under(odd, after[at], even, after[at + 1], freer, sounds).size
      <= metrics.faults_under(odd, before[at], even, before[at + 1], freer, sounds).size
  }
}
