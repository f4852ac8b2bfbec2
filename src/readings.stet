// Puts together the readings of a stanza. Their words come from the stanza and nowhere else.
import error
import ./combining { combinations }
import ./invalid
import ./rules { Name }
import ./spelling
import ./stanza { Piece, Stanza }

const max_mixtures = 1_024

// One text of the whole stanza, and the manuscripts that have exactly that text.
pub data Reading { lines: List<Text>, manuscripts: List<Name> }

// A mixture is made of the manuscripts' variants, but is no manuscript's text.
pub spec fn Reading.is_mixture(self) -> Bool { @manuscripts.is_empty() }

// Whether each pair of lines has a letter in at least one of them.
pub spec fn has_every_pair(lines: [Text]) -> Bool {
  every pair in 0..lines.size / 2 { has_pair(lines, pair) }
}

spec fn has_pair(lines: [Text], pair: Int) -> Bool {
  spelling.has_letter(lines[2 * pair]) or spelling.has_letter(lines[2 * pair + 1])
}

// Returns each manuscript's reading, in their order. Those that agree throughout share one.
pub fn of_manuscripts(stanza: Stanza) -> List<Reading> {
  claim if succeeds {
    every reading in result {
      not reading.is_mixture() and every manuscript in reading.manuscripts {
        stanza.manuscripts.has(manuscript) and reading.lines == lines_in(stanza, manuscript)
      }
    }
  }

  // No manuscript is left out.
  claim if succeeds {
    every manuscript in stanza.manuscripts {
      any reading in result { reading.manuscripts.has(manuscript) }
    }
  }

  claim if succeeds {
    stanza.validate() succeeds and result.all_distinct(reading => reading.lines)
  }

  claim if succeeds {
    every reading in result { has_every_pair(reading.lines) }
  }

  stanza.validate()
  var found = List<Reading>()
  for manuscript in stanza.manuscripts {
    lines = lines_in(stanza, manuscript)
    match found.find_where(reading => reading.lines == lines) {
      some(at) => found[at].manuscripts.push(manuscript)
      none => found.push(Reading { lines, manuscripts: [manuscript] })
    }
  }

  refuse_missing_pairs(found, stanza.lines.size)
  found
}

// The sources often quote half a stanza, and the lines that they leave out are no fault of theirs.
fn refuse_missing_pairs(found: [Reading], line_count: Size) {
  proved require every reading in found { reading.lines.size == line_count }
  claim succeeds == every reading in found { has_every_pair(reading.lines) }

  for pair in 0..line_count / 2 {
    invariant every reading in found {
      every done in 0..pair { has_pair(reading.lines, done) }
    }

    odd = 2 * pair
    for reading in found {
      if spelling.has_letter(reading.lines[odd]) or spelling.has_letter(reading.lines[odd + 1]) {
        continue
      }

      fail invalid.quoting(
        "stanza.lines[{odd}]",
        "begins a pair of lines that a manuscript lacks, so submit the shared lines on their own. It's missing from",
        reading.manuscripts[0],
      )
    }
  }
}

// Returns the manuscripts' readings, and then every other way of taking one attested text in each
// place. Those have no manuscripts.
pub fn with_mixtures(stanza: Stanza) -> List<Reading> {
  claim if succeeds {
    every reading in result {
      of_manuscripts(stanza).has(reading)
        or (reading.is_mixture() and is_made_from(reading.lines, stanza))
    }
  }

  claim if succeeds {
    every reading in of_manuscripts(stanza) { result.has(reading) }
  }

  // No mixture is left out, and no text comes twice.
  claim if succeeds {
    every lines: List<Text> {
      if is_made_from(lines, stanza) {
        any reading in result { reading.lines == lines }
      }
    }
  }

  claim if succeeds { result.all_distinct(reading => reading.lines) }

  var found = of_manuscripts(stanza), seen = Set.of(found.map(reading => reading.lines))
  refuse_too_many_mixtures(stanza)
  for lines in mixtures(stanza) {
    invariant every text in seen {
      any reading in found { reading.lines == text }
    }

    if seen.has(lines) { continue }
    seen.add(lines)
    found.push(Reading { lines, manuscripts: [] })
  }

  found
}

// Whether the lines are made by taking one of the given texts in each place.
pub spec fn is_made_from(lines: [Text], stanza: Stanza) -> Bool {
  lines.size == stanza.lines.size
    and every i in 0..lines.size { is_mixed_line(lines[i], stanza.lines[i]) }
}

spec fn is_mixed_line(text: Str, line: [Piece]) -> Bool {
  any texts: List<Text> { is_offered(texts, line) and text == spaced(texts) }
}

spec fn is_offered(texts: [Text], line: [Piece]) -> Bool {
  texts.size == line.size and every i in 0..line.size { line[i].offers(texts[i]) }
}

fn mixtures(stanza: Stanza) -> List<List<Text>> {
  claim every lines in result { is_made_from(lines, stanza) }
  claim every lines: List<Text> {
    if is_made_from(lines, stanza) { result.has(lines) }
  }

  combinations(stanza.lines.map(line => mixed_lines(line)))
}

fn mixed_lines(line: [Piece]) -> List<Text> {
  claim every text in result { is_mixed_line(text, line) }
  claim every text: Text {
    if is_mixed_line(text, line) { result.has(text) }
  }

  combinations(line.map(piece => piece.texts())).map(texts => joined(texts))
}

// A ranking of only some of the mixtures would mislead, so this counts them before any is made.
fn refuse_too_many_mixtures(stanza: Stanza) {
  var count = 1
  for line in stanza.lines {
    for piece in line {
      count *= piece.texts().size
      if count > max_mixtures {
        fail error.new(
          422,
          "the variants mix in over 1,024 ways, so send fewer lines or don't mix them",
          code: "too_large",
        )
      }
    }
  }
}

fn lines_in(stanza: Stanza, manuscript: Name) -> List<Text> {
  claim result.size == stanza.lines.size
  claim every i in 0..result.size { result[i] == joined(texts_in(stanza.lines[i], manuscript)) }

  stanza.lines.map(line => joined(texts_in(line, manuscript)))
}

fn texts_in(line: [Piece], manuscript: Name) -> List<Text> {
  claim result.size == line.size
  claim every i in 0..line.size { line[i].attests(manuscript, result[i]) }

  line.map(
    piece => piece.text_in(manuscript) else panic("a valid stanza has every manuscript's text")
  )
}

// The space between two pieces is all that's ever added to what was submitted.
fn joined(texts: [Text]) -> Text {
  claim result == spaced(texts)

  // No word is added, lost, respelled, moved or run together with another.
  claim words_of(result) == texts.flat_map(text => words_of(text))

  proof spacing_keeps_words(texts)
  proof join_is_spaced(texts)
  texts.filter(text => not text.is_empty()).join(" ")
}

// Every byte of the texts, with one space between each two that aren't omissions.
spec fn spaced(texts: [Text]) -> [u8] {
  last = texts.last() else return []
  before = spaced(texts[..texts.size - 1])
  if before.is_empty() or last.is_empty() {
    before + last.bytes
  } else {
    before + [' '] + last.bytes
  }
}

spec fn words_of(text: [u8]) -> List<List<u8>> {
  text.parts(' ').filter(part => not part.is_empty())
}

proof fn join_is_spaced(texts: [Text]) {
  claim texts.filter(text => not text.is_empty()).join(" ") == spaced(texts)
}

proof fn spacing_keeps_words(texts: [Text]) {
  claim words_of(spaced(texts)) == texts.flat_map(text => words_of(text))

  if texts.last() is some(last) {
    spacing_keeps_words(texts[..texts.size - 1])
    parts_join(spaced(texts[..texts.size - 1]), ' ', last)
  }
}
