// Refuses a stanza that has a letter or a sign that the scholar's rules don't know, since a reading
// could lose its rank by it.
import ./invalid
import ./phonology { Phonology }
import ./rules { Sounds }
import ./stanza { Stanza }

pub spec fn is_all_known(stanza: Stanza, phonology: Phonology) -> Bool {
  every line in stanza.lines {
    every piece in line {
      every text: Text {
        if piece.offers(text) { phonology.first_unknown(text) is none }
      }
    }
  }
}

pub fn validate(stanza: Stanza, sounds: Sounds) {
  claim if sounds.consonants.is_empty() { succeeds }
  claim if not sounds.consonants.is_empty() and Phonology(sounds) returns known {
    succeeds == is_all_known(stanza, known)
  }

  if sounds.consonants.is_empty() { return }
  phonology = Phonology(sounds)
  for i, line in stanza.lines {
    for j, piece in line {
      for text in piece.texts() {
        if phonology.first_unknown(text) is some(letters) {
          fail invalid.quoting(
            "stanza.lines[{i}][{j}]",
            "has a letter or sign that the rules don't know",
            letters,
          )
        }
      }
    }
  }
}
