// Refuses a stanza that has a letter or a sign that the scholar's rules don't know, or a mark of
// lost text. Those are called illegible, and a reading could lose its rank by them.
import ./invalid
import ./lost_text
import ./phonology { Phonology }
import ./rules { Sounds }
import ./spelling
import ./stanza { Stanza }

pub spec fn is_legible(stanza: Stanza, phonology: Phonology) -> Bool {
  every line in stanza.lines {
    every piece in line {
      every text: Text {
        if piece.offers(text) { first_illegible(text, phonology) is none }
      }
    }
  }
}

pub fn validate(stanza: Stanza, sounds: Sounds) {
  claim if sounds.consonants.is_empty() { succeeds }
  claim if not sounds.consonants.is_empty() and Phonology(sounds) returns known {
    succeeds == is_legible(stanza, known)
  }

  if sounds.consonants.is_empty() { return }
  phonology = Phonology(sounds)
  for i, line in stanza.lines {
    for j, piece in line {
      for text in piece.texts() {
        if first_illegible(text, phonology) is some(quotation) {
          fail invalid.quoting(
            "stanza.lines[{i}][{j}]",
            "has a letter or sign that the rules don't know",
            quotation,
          )
        }
      }
    }
  }
}

// Returns the first unknown letter, unknown sign or mark of lost text, as it's spelled.
pub fn first_illegible(text: Str, phonology: Phonology) -> Text? {
  graphemes = spelling.graphemes(text)
  signs = [
    spelling.first_unknown_sign(text, graphemes),
    lost_text.first_row_of_stops(text, graphemes),
    lost_text.first_empty_brackets(text, graphemes),
  ]

  // Whatever empty brackets hold ends before they do, so "[...]" is quoted as "...".
  sign = signs.filter_map(it => it).min_by(((start, end)) => (end, start))
  (from, to) = try [sign, phonology.first_unknown_letter(text)].filter_map(it => it).min()
  text[from..to]
}
