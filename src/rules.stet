// A scholar's rule set, as it's sent, stored and shown.
import json { Json }

pub type Name = Text where 1 <= it.char_count() <= 200, "must have 1 to 200 characters"

// One or more letters, such as a vowel or a word.
pub type Spelling = Text where 1 <= it.char_count() <= 40, "must have 1 to 40 characters"

// How the scholar hears the letters.
pub data Sounds is Json {
  vowels: List<Spelling>,  // Diphthongs are listed too. Any other letter is a consonant.
  equivalents: List<List<Spelling>> = [],  // The spellings in each group are one sound.
  clusters: List<Spelling> = [],  // Each of these alliterates only with itself, as "st" does.
  unstressed_words: List<Spelling> = [],
  all_vowels_alliterate: Bool = true,
}

pub data Rules is Json { title: Name, sounds: Sounds }
