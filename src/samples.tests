// A scholar's rules, for the tests to share.
import ./rules { Sounds }

pub fn norse() -> Sounds {
  Sounds {
    vowels: [
      "a", "á", "e", "é", "i", "í", "o", "ó", "u", "ú", "y", "ý", "æ", "œ", "ø", "ǫ", "ö", "au",
      "ei", "ey",
    ],
    equivalents: [["ǫ", "ö"], ["k", "c"], ["þ", "th"]],
    clusters: ["sk", "sp", "st"],
    unstressed_words: ["á", "en", "fyr", "í", "með", "of", "ok"],
  }
}
