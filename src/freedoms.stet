// Resolution and elision, by which a pattern lets some of a line's syllables go uncounted.
import ./combining { combinations }
import ./rules { LinePattern }
import ./scansion { Scanned, Scansion }

// The most syllables in a line that may go uncounted. Each one doubles the ways to scan it.
pub const max_free = 6

// Says of each syllable whether the pattern could leave it uncounted, positions and adjacency
// aside.
pub fn free(line: Scansion, pattern: LinePattern) -> List<Bool> {
  List.filled_by(line.syllables.size, i => {
    (is_resolvable(line, i) and not pattern.resolution.is_empty()) or can_elide(line, i, pattern)
  })
}

fn is_resolvable(line: Scansion, index: Int) -> Bool {
  index > 0 and line.syllables[index].is_second_in_word and not line.long[index - 1]
}

fn can_elide(line: Scansion, index: Int, pattern: LinePattern) -> Bool {
  index > 0 and line.syllables[index].is_elidable and pattern.elision
}

// Returns an allowed scansion for each set of syllables that can go uncounted together.
//
// A syllable that could be either resolved or elided there is only listed as resolved. That's
// preferred, and can't fit worse, since all it adds is length. So there are at most 64, and
// not 729.
pub fn choices(line: Scansion, pattern: LinePattern) -> List<List<Scanned>> {
  options: List<List<Bool>> = free(line, pattern).map(is_free => counts_or_not(is_free))
  combinations(options).filter_map(counts => marked(line, counts, pattern))
}

fn counts_or_not(is_free: Bool) -> List<Bool> {
  if is_free { [true, false] } else { [true] }
}

// `counts` says of each syllable whether it's counted. Returns none if that isn't allowed.
fn marked(line: Scansion, counts: [Bool], pattern: LinePattern) -> List<Scanned>? {
  var marks = List<Scanned>()
  for index in 0..counts.size { marks.push(try mark(line, counts, index, pattern)) }

  marks
}

fn mark(line: Scansion, counts: [Bool], index: Size, pattern: LinePattern) -> Scanned? {
  if counts[index] { return :counted }
  if index == 0 or not counts[index - 1] { return none }

  // The syllable before it has these two positions.
  from_start = counts[..index].count(it => it)
  from_end = -1 - counts[index..].count(it => it)
  is_placed = pattern.resolution.any(position => position == from_start or position == from_end)
  if is_placed and is_resolvable(line, index) { return :resolved }
  if can_elide(line, index, pattern) { :elided } else { none }
}
