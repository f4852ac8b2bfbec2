// Resolution and elision, by which a pattern lets some of a line's syllables go uncounted.
part proofs/freedoms

import ./combining { combinations }
import ./heard_line { HeardLine }
import ./metrics
import ./rules { LinePattern, Sounds }
import ./scansion { Scanned, Scansion }

// The most syllables in a line that may go uncounted. Each one doubles the ways to scan it.
pub const max_free = 6

// Says of each syllable whether the pattern could leave it uncounted, positions and adjacency
// aside.
pub fn free(line: HeardLine, pattern: LinePattern) -> List<Bool> {
  List.filled_by(line.syllables.size, index => is_free(line, index, pattern))
}

fn is_free(line: HeardLine, index: Int, pattern: LinePattern) -> Bool {
  (is_resolvable(line, index) and not pattern.resolution.is_empty())
    or can_elide(line, index, pattern)
}

fn is_resolvable(line: HeardLine, index: Int) -> Bool {
  index > 0 and line.syllables[index].is_second_in_word and not line.long[index - 1]
}

fn can_elide(line: HeardLine, index: Int, pattern: LinePattern) -> Bool {
  index > 0 and line.syllables[index].is_elidable and pattern.elision
}

pub spec fn counts_of(scansion: Scansion) -> List<Bool> { scansion.map(it => it is :counted) }

// Whether two scansions are the same, except that the first may resolve what the other elides.
pub spec fn stands_for(scansion: Scansion, other: Scansion) -> Bool {
  scansion.size == other.size and every i in 0..scansion.size {
    scansion[i] == other[i] or (scansion[i] is :resolved and other[i] is :elided)
  }
}

pub proof fn resolving_fits_no_worse(
  line: HeardLine,
  scansion: Scansion,
  other: Scansion,
  pattern: LinePattern,
  sounds: Sounds,
) {
  require stands_for(scansion, other)

  spec a = metrics.under(line, scansion)
  spec b = metrics.under(line, other)
  claim a.syllables == b.syllables and a.staves == b.staves
  claim metrics.faults_in_line(a, pattern, sounds).size
    <= metrics.faults_in_line(b, pattern, sounds).size

  resolving_only_adds_length(line, scansion, other)
  length_breaks_nothing(a, b, pattern, sounds)
}

// Returns an allowed scansion for each set of syllables that can go uncounted together.
//
// A syllable that could be either resolved or elided there is only listed as resolved. That's
// preferred, and can't fit worse, since all it adds is length. So there are at most 64, and
// not 729.
pub fn choices(line: HeardLine, pattern: LinePattern) -> List<Scansion> {
  claim every scansion in result { metrics.allows(pattern, line, scansion) }
  claim every other: Scansion {
    if metrics.allows(pattern, line, other) {
      any scansion in result { stands_for(scansion, other) }
    }
  }

  options: List<List<Bool>> = free(line, pattern).map(it => counts_or_not(it))
  prove every other: Scansion {
    if metrics.allows(pattern, line, other) { combining.is_combination(counts_of(other), options) }
  }

  combinations(options).filter_map(counts => scansion_counting(line, counts, pattern))
}

fn counts_or_not(may_go: Bool) -> List<Bool> {
  if may_go { [true, false] } else { [true] }
}

// `counts` says of each syllable whether it's counted. Returns none if that isn't allowed.
fn scansion_counting(line: HeardLine, counts: [Bool], pattern: LinePattern) -> Scansion? {
  require counts.size == line.syllables.size
  claim if result is some(scansion) { metrics.allows(pattern, line, scansion) }
  claim every other: Scansion {
    if metrics.allows(pattern, line, other) and counts_of(other) == counts {
      result is some(scansion) and stands_for(scansion, other)
    }
  }

  var scansion = Scansion()
  for index in 0..counts.size { scansion.push(try scanned_at(line, counts, index, pattern)) }

  scansion
}

fn scanned_at(line: HeardLine, counts: [Bool], index: Size, pattern: LinePattern) -> Scanned? {
  if counts[index] { return :counted }
  if index == 0 or not counts[index - 1] { return none }

  // The syllable before it has these two positions.
  from_start = counts[..index].count(it => it)
  from_end = -1 - counts[index..].count(it => it)
  is_placed = pattern.resolution.any(position => position == from_start or position == from_end)
  if is_placed and is_resolvable(line, index) { return :resolved }
  if can_elide(line, index, pattern) { :elided } else { none }
}
