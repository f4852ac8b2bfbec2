fn keys_of(line: Str) -> List<Text> { words(line).map(word => key(word)) }

test "spaces, dashes and stops divide words" {
  expect keys_of("  Þél høggr,stórt—fyr\u{a0}sval-búinn.")
    == ["þél", "høggr", "stórt", "fyr", "sval", "búinn"]
  expect keys_of("").is_empty() and keys_of(" … [ ] 3 ").is_empty()
}

test "an editor's marks inside a word are silent" {
  expect keys_of("st[á]li þat’s ⟨m⟩eð emkʼ") == ["stáli", "þats", "með", "emk"]
}

test "a bracket between a letter and its accent doesn't lose the accent" {
  expect keys_of("st[a]\u{301}li sta[\u{301}]li") == ["stáli", "stáli"]
  expect words("[a]\u{301}]") == [[Letter { start: 1, end: 5, key: "á" }]]
}

type Place = Int where 0 <= it < 32
type Mark = Int where 0 <= it < 7

test "silent marks change no word, wherever they stand" (marks: List<(Place, Mark)>) {
  plain = "Ho\u{328}\u{301}tt sta\u{301}li, o\u{308}\u{304}l-bu\u{301} ø\u{301}y"
  silent = ["[", "]", "⟨", "’", "ʼ", "|", "\u{ad}"]
  var marked = ""
  for at, c in plain.char_list() {
    marked.push_char(c)
    for (place, mark) in marks {
      if place == at { marked.add(silent[mark]) }
    }
  }

  expect keys_of(marked) == keys_of(plain)
}

test "a letter is the same in either case, however its accents are encoded" {
  expect keys_of("Ǫ\u{301} o\u{328}\u{301} ó\u{328}") == ["ǫ\u{301}", "ǫ\u{301}", "ǫ\u{301}"]
  expect keys_of("ſa\u{301}\u{200d}") == ["sá"]
  expect words("o\u{328}\u{301}\u{efa3}")[0].size == 2
}

test "only one word is one word" {
  expect one_word("fyr") is some(letters) and letters.size == 3
  expect one_word(each("", "-", "fyr stáli")) is none
}

test "a span counts code points, and keeps the spelling" {
  line = Line { number: 2, text: "Þe\u{301}l" }
  vowel = words(line.text)[0][1]
  expect line.span(vowel.start, vowel.end)
    == Span { line: 2, start: 1, end: 3, letters: "e\u{301}" }
}

test "the letters of any text are in order, and can be pointed to" (text: Text) {
  line = Line { number: 1, text }
  var reached = 0
  for word in words(text) {
    expect not word.is_empty()
    for letter in word {
      expect reached <= letter.start < letter.end
      span = line.span(letter.start, letter.end)
      expect text.char_list()[span.start..span.end] == span.letters.char_list()
      reached = letter.end
    }
  }
}
