// Finds the two marks by which an editor shows that some text is lost. Each is returned as its byte
// offsets in the line.
import unicode
import ./spelling { Grapheme }

// Two or more full stops with nothing visible between them, as in "st. . .li".
pub fn first_row_of_stops(line: Str, all: [Grapheme]) -> (Size, Size)? {
  if not line.has('.') { return none }
  for it in all {
    if it.first != '.' { continue }
    (row, _) = unicode.split_prefix_where(line[it.start..], c => c == '.' or is_unseen(c))
    if row.find_last('.') is some(last) and last > 0 { return (it.start, it.start + last + 1) }
  }

  none
}

// Two brackets with no letter or accent between them, as in "st[---]li". They needn't match.
pub fn first_empty_brackets(line: Str, all: [Grapheme]) -> (Size, Size)? {
  var opened: Size? = none  // The last opening bracket, until a letter or an accent follows it.
  for it in all {
    if opened is some(start) and is_closing_bracket(it.first) { return (start, it.end) }
    if is_opening_bracket(it.first) { opened = it.start }
    if opened is not none and it.has_letter_or_accent(line) { opened = none }
  }

  none
}

// Unicode classes a few quotation marks with the brackets.
fn is_opening_bracket(c: Char) -> Bool {
  c == '<' or (unicode.category(c) is :open_punctuation and c is not '‚' | '„' | '⹂' | '\u{301d}')
}

fn is_closing_bracket(c: Char) -> Bool {
  c == '>' or (unicode.category(c) is :close_punctuation and c is not '\u{301e}' | '\u{301f}')
}

fn is_unseen(c: Char) -> Bool {
  c.is_space() or unicode.category(c) is :control or unicode.is_default_ignorable(c)
}
