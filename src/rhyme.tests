import ./samples { norse, pointed, hear }

fn rhymes(line: Str, sounds: Sounds = norse()) -> List<Text> {
  find(hear(line), sounds).map(it => "{it.kind.name} {it.first}-{it.second} at {pointed(it.spans)}")
}

test "a rhyme is full or half by its vowels, and points to the letters that agree" {
  expect rhymes("Þél høggr stórt fyr stáli") == ["half 1-5 at 1:1 él, 1:22 ál"]
  expect rhymes("gandr of stál fyr brandi") == ["full 1-5 at 1:1 and, 1:20 and"]
}

test "equivalent spellings rhyme, and keep their own letters" {
  expect rhymes("röc SǪKUM") == ["full 1-2 at 1:1 öc, 1:5 ǪK"]
}

test "the scholar says how many consonants have to agree" {
  for (wanted, counts) in [
    (RhymeConsonants.first, [1, 1, 1]),
    (:shorter, [0, 1, 1]),
    (:all, [0, 0, 1]),
  ] {
    sounds = Sounds { ..norse(), rhyme_consonants: wanted }
    lines = ["orð borgar", "gandr brandi", "land brandi"]
    expect lines.map(line => rhymes(line, sounds).size) == counts
    expect rhymes("bú trúa", sounds) == ["full 1-2 at 1:1 ú, 1:5 ú"]
    expect rhymes(each("bú hús", "hús bú", "hús út"), sounds).is_empty()
  }
}

test "an unstressed syllable rhymes only if the scholar allows it" {
  (line, rhyme) = each(
    ("fyr byrja", "full 1-2 at 1:1 yr, 1:5 yr"),
    ("hraðbyr fyrri", "full 2-3 at 1:5 yr, 1:9 yr"),
  )
  expect rhymes(line).is_empty()
  expect rhymes(line, Sounds { ..norse(), rhyme_needs_stress: false }) == [rhyme]
}

fn fault(line: Str, rule: RhymeRule) -> Text {
  heard = hear(line)
  broken = breach(heard, find(heard, norse()), rule, norse()) else return "none"
  pointed(broken.spans)
}

test "the rule needs the right kind of rhyme in the right positions" {
  line = "gandr of stál fyr brandi"
  expect fault(line, RhymeRule { kinds: [:full], first: [1, 2], second: [-2] }) == "none"
  expect fault(line, RhymeRule { kinds: [:half, :full] }) == "none"
  expect fault(line, RhymeRule { kinds: [:half] }) == "1:1 andr, 1:11 ál, 1:20 and"
  expect fault(line, RhymeRule { kinds: [:full], first: [3], second: [5] }) == "1:11 ál, 1:20 and"
  expect fault(line, RhymeRule { kinds: [:full], first: [1], second: [3] }) == "1:1 andr, 1:11 ál"
}

test "a syllable doesn't rhyme with itself" {
  expect fault("gandr", RhymeRule { kinds: [:full], first: [1], second: [-1] }) == "1:1 andr"
  expect fault("of", RhymeRule { kinds: [:full] }) == "1:0 of"
}
