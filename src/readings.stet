// Puts together the readings of a stanza. Their words come from the stanza and nowhere else.
import ./stanza { Piece, Stanza }

// One text of the whole stanza, and the manuscripts that have exactly that text.
pub data Reading { lines: List<Text>, manuscripts: List<Text> }

// Returns each manuscript's reading, in their order. Those that agree throughout share one.
pub fn of_manuscripts(stanza: Stanza) -> List<Reading> {
  stanza.validate()
  var found = List<Reading>()
  for manuscript in stanza.manuscripts {
    lines = lines_in(stanza, manuscript)
    match found.find_where(reading => reading.lines == lines) {
      some(at) => found[at].manuscripts.push(manuscript)
      none => found.push(Reading { lines, manuscripts: [manuscript] })
    }
  }

  found
}

fn lines_in(stanza: Stanza, manuscript: Str) -> List<Text> {
  stanza.lines.map(line => joined(texts_in(line, manuscript)))
}

fn texts_in(line: [Piece], manuscript: Str) -> List<Text> {
  line.map(
    piece => piece.text_in(manuscript) else panic("a valid stanza has every manuscript's text")
  )
}

// The space between two pieces is all that's ever added to what was submitted.
fn joined(texts: [Text]) -> Text { texts.filter(text => not text.is_empty()).join(" ") }
