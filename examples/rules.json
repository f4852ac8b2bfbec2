{
  "title": "Court meters",
  "sounds": {
    "vowels": ["a", "á", "e", "é", "i", "í", "o", "ó", "u", "ú", "y", "ý",
               "æ", "œ", "ø", "ǫ", "ǫ́", "ö", "au", "ei", "ey"],
    "consonants": ["b", "d", "ð", "f", "g", "h", "j", "k", "l", "m", "n", "p",
                   "r", "s", "t", "v", "x", "z", "þ"],
    "equivalents": [["ǫ", "ö"], ["k", "c"]],
    "clusters": ["sk", "sp", "st"],
    "long_sounds": ["á", "é", "í", "ó", "ú", "ý", "æ", "œ", "ǫ́", "au", "ei", "ey", "x", "z"],
    "compounds": ["sval-búinn", "folk-mýgi", "renni-rauknum", "enni-tungl"],
    "unstressed_words": ["á", "af", "at", "en", "er", "fyr", "í", "með", "of", "ok", "um", "við",
                         "ek", "em", "eru", "es", "fyrir"],
    "elidable_words": ["at", "ek", "er", "es"]
  },
  "meters": [
    {
      "name": "dróttkvætt",
      "odd_lines": {
        "syllables": {"min": 6, "max": 6},
        "stressed": [-2],
        "unstressed": [-1],
        "long": [-2],
        "resolution": [1, 2, 3, 4],
        "elision": true,
        "rhyme": {"kinds": ["half", "full"], "second": [-2]}
      },
      "even_lines": {
        "syllables": {"min": 6, "max": 6},
        "stressed": [-2],
        "unstressed": [-1],
        "long": [-2],
        "resolution": [1, 2, 3, 4],
        "elision": true,
        "rhyme": {"kinds": ["full"], "second": [-2]}
      },
      "alliteration": {"head_positions": [1], "props": {"min": 2, "max": 2}}
    },
    {
      "name": "kviðuháttr",
      "odd_lines": {"syllables": {"min": 3, "max": 3}},
      "even_lines": {"syllables": {"min": 4, "max": 4}},
      "alliteration": {"props": {"min": 1, "max": 2}}
    }
  ]
}
