// Finds the words and letters of a line, and points back into it. Nothing here rewrites the line.
import json { Json }
import unicode

// A letter with its accents. `start` and `end` are its byte offsets in the line, and `key` is the
// same for either case and for every way of encoding the accents.
pub data Letter { start: Size, end: Size, key: Text }

type Role = letter | word_break | silent

fn role_of(first: Char) -> Role {
  match unicode.category(first) {
    // Transcriptions keep many medieval letters in Unicode's private use area.
    :uppercase_letter | :lowercase_letter | :titlecase_letter | :other_letter | :private_use =>
      :letter
    :space_separator | :line_separator | :paragraph_separator | :control | :dash_punctuation =>
      :word_break
    // An editor's brackets and apostrophes may stand inside a word, as in "st[á]li".
    else => if first is ',' | ';' | ':' | '.' | '!' | '?' | '/' | '·' {
      :word_break
    } else {
      :silent
    }
  }
}

fn is_accent(c: Char) -> Bool {
  unicode.category(c) is :nonspacing_mark and not unicode.is_default_ignorable(c)
}

// Whether a character is known to stand for no sound, as brackets and quotation marks do.
fn is_editors_mark(c: Char) -> Bool {
  match unicode.category(c) {
    :open_punctuation | :close_punctuation | :initial_punctuation | :final_punctuation => true
    else => c is '<' | '>' | '"' | '\u{ff02}' | '\'' | '＇' | 'ʼ' | '*' | '†'
      or unicode.is_default_ignorable(c)
  }
}

// A character with any accents that follow it, between two byte offsets.
pub data Grapheme { first: Char, start: Size, end: Size }

pub fn graphemes(line: Str) -> List<Grapheme> {
  var found = List<Grapheme>(), start = 0
  found.reserve(line.size)
  for grapheme in unicode.graphemes(line) {
    (first, _) = grapheme.bytes.decode_char(0) else panic("a grapheme is never empty")
    found.push(Grapheme { first, start, end: start + grapheme.size })
    start += grapheme.size
  }

  found
}

pub fn Grapheme.has_letter_or_accent(self, line: Str) -> Bool {
  role_of(@first) is :letter or line[@start..@end].chars.any(c => is_accent(c))
}

// Returns the byte offsets of the first sign that `words` would pass over, though it may stand for
// some sounds. That includes an accent that has no letter.
pub fn first_unknown_sign(line: Str, all: [Grapheme]) -> (Size, Size)? {
  var is_in_word = false
  for it in all {
    role = role_of(it.first)
    if role is not :silent { is_in_word = role is :letter }
    if role is :letter { continue }

    (_, sign) = unicode.split_prefix_where(line[it.start..it.end], c => {
      role_of(c) is :word_break or is_editors_mark(c) or (is_in_word and is_accent(c))
    })

    if not sign.is_empty() { return (it.end - sign.size, it.end) }
  }

  none
}

// Returns the letters of each word. No word is empty.
pub fn words(line: Str) -> List<List<Letter>> {
  var found = List<List<Letter>>(), word = List<Letter>(), start = 0
  for grapheme in unicode.graphemes(line) {
    end = start + grapheme.size
    (first, _) = grapheme.bytes.decode_char(0) else panic("a grapheme is never empty")
    match role_of(first) {
      :letter => word.push(Letter { start, end, key: grapheme })
      :word_break => if not word.is_empty() { found.push(replace(edit word, [])) }
      :silent => if edit word.last() is some(letter) { letter.take_accents(grapheme, end) }
    }

    start = end
  }

  if not word.is_empty() { found.push(word) }

  // Only now does each letter have all of its accents.
  for edit letters in found {
    for edit letter in letters { letter.key = key_of(letter.key) }
  }

  found
}

// An accent after a silent mark belongs to the letter before that mark, which then reaches to
// `end`.
fn Letter.take_accents(edit self, silent: Str, end: Size) {
  for c in silent.chars {
    if is_accent(c) {
      @key.push_char(c)
      @end = end
    }
  }
}

fn key_of(grapheme: Str) -> Text {
  if grapheme.size == 1 { return grapheme.lower_ascii() }

  // A joiner or a variation selector only changes how the letter is drawn.
  var visible = ""
  for c in unicode.nfd(grapheme).chars {
    if not unicode.is_default_ignorable(c) { visible.push_char(c) }
  }

  unicode.nfc(unicode.fold_simple(visible))
}

// Returns the letters of a text that is exactly one word.
pub fn one_word(text: Str) -> List<Letter>? {
  [word] = words(text) else return none
  word
}

pub fn has_letter(text: Str) -> Bool { text.chars.any(c => role_of(c) is :letter) }

pub fn is_all_letters(text: Str) -> Bool {
  one_word(text) is some(letters) and letters.sum(letter => letter.end - letter.start) == text.size
}

pub fn one_letter(text: Str) -> Letter? {
  if unicode.grapheme_count(text) != 1 { return none }
  (try one_word(text))[0]
}

// Returns the same text for any two spellings that have the same letters.
pub fn key(letters: [Letter]) -> Text { letters.map(letter => letter.key).join("") }

// Some letters of a line, as they were submitted. `line` counts from 1. `start` and `end` count
// code points from 0, and `end` is just past the last one.
pub type Span {
  pub readonly line: Int,
  pub readonly start: Int,
  pub readonly end: Int,
  pub readonly letters: Text,
}

pub Span is Json

// A line of a reading, and its number in the stanza.
pub data Line { number: Int, text: Text }

// Points to the text between two byte offsets.
pub fn Line.span(self, from: Size, to: Size) -> Span {
  claim result.line == @number and result.letters == @text[from..to]
  claim 0 <= result.start <= result.end <= utf8_chars(@text).size
  claim utf8_chars(@text)[result.start..result.end] == utf8_chars(result.letters)

  letters = @text[from..to]
  start = @text[..from].char_count()
  proof utf8_chars_cut(@text, to)
  proof utf8_chars_cut(@text[..to], from)
  Span { line: @number, start, end: start + letters.char_count(), letters }
}
