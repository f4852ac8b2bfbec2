// A stanza is judged only if the scholar's rules know all of its letters and signs, and none of its
// text is marked as lost.
import error
import json
import random { Rng }
import unicode
import server/scenarios { checkpoint }
import ./composer { pick }
import ./rules { Rules }
import ./samples { either, example, in_a_and_b, standings, verdict_on }
import ./scenes { expect_refusal, ranking_in, with_editor }
import ./stanza { Piece, Stanza }

// A has "stáli" in the place where B has `in_b`.
fn couplet(in_b: Str, second_line: Str = "stafnkvígs á veg jafnan") -> Stanza {
  in_a_and_b([[:shared("Þél høggr stórt fyr"), either("stáli", in_b)], [:shared(second_line)]])
}

test "a stanza is refused for a letter that the scholar hasn't listed" with scenarios {
  with_editor(example(), ann => {
    since = checkpoint()
    refused = ann.submit(couplet("stꜳli"))
    expect_refusal(refused, 400, "invalid", "stanza.lines[0][1]")
    expect refused.text_at("message").contains("ꜳ")
    expect ann.verdict_count() == 0
    expect since.places_reached("ꜳ").is_empty()

    var revised = example()
    revised.sounds.vowels.push("ꜳ")
    revised.sounds.equivalents.push(["á", "ꜳ"])
    published = ann.client.put("/rule-sets/{ann.rule_set}", json.encode(revised))
    judged = ann.submit(couplet("stꜳli"))
    expect standings(ranking_in(judged)) == ["1 A ()", "1 B ()"]
    expect judged.text_at("verdict.ranking.1.reading.lines.0.text") == "Þél høggr stórt fyr stꜳli"

    consonants = json.encode("b d ð f g h j k l m n p r s t v x z þ".words().list())
    expect published.json_at("rules.sounds.consonants") == consonants
    expect ann.client.get("/rule-sets/{ann.rule_set}").json_at("rules.sounds.consonants")
      == consonants
    expect judged.json_at("verdict.sounds.consonants") == consonants
  })
}

// The field of a refusal, and what it quotes.
fn refusal(stanza: Stanza, rules: Rules = example()) -> Text {
  _ = verdict_on(stanza, rules) catch e {
    quotation = invalid.quotation_in(e) else panic("it quotes nothing")
    return "{error.field_of(e)} {quotation}"
  }

  "none"
}

test "the refusal is for the first piece, and quotes its first letter or sign as it was sent" {
  (in_b, quoted) = each(
    ("⁊ stáli", "⁊"),
    ("& stáli", "&"),
    ("st[…]li", "…"),
    ("st[...]li", "..."),
    ("st000li", "0"),
    ("W⁊", "W"),
    ("⁊W", "⁊"),
    ("stÆ\u{301}li", "Æ\u{301}"),
    ("st[æ]\u{301}li", "æ]\u{301}"),
    ("sta⁊\u{301}li", "⁊\u{301}"),
    ("\u{301}stali", "\u{301}"),
    ("sta-\u{301}li", "\u{301}"),
    ("st.\u{2060}.li", ".\u{2060}."),
  )

  second_line = each("stafnkvígs á veg jafnan", "stafnkvígs á weg jafnan")
  expect refusal(couplet(in_b, second_line)) == "stanza.lines[0][1] {quoted}"
  expect refusal(couplet("stali", "stafnkvígs á weg jafnan")) == "stanza.lines[1][0] w"
}

test "case, an editor's marks and an equivalent that isn't among the consonants cost nothing" {
  second_line = each("stafnkvígs á veg jafnan", "stafncvígs á veg jafnan.")
  verdict = verdict_on(couplet("“ST[A\u{301}]LI*,”", second_line), example())
  expect standings(verdict.ranking) == ["1 A ()", "1 B ()"]
}

test "a letter that's only listed inside a longer spelling is only known there" {
  var rules = example()
  rules.sounds.vowels.push("aw")
  rules.sounds.equivalents.push(["kv", "qu"])
  expect refusal(couplet("q[u]awli"), rules) == "none"
  expect refusal(couplet("qali"), rules) == "stanza.lines[0][1] q"
  expect refusal(couplet("a-wli"), rules) == "stanza.lines[0][1] w"
}

test "a consonant matches in either case, however its accents are encoded" {
  var rules = example()
  rules.sounds.consonants.push(each("Ṅ", "n\u{307}"))
  expect refusal(couplet(each("staṅi", "sta[N]\u{307}i")), rules) == "none"
}

test "a diphthong that isn't listed is two syllables, and isn't refused" {
  ranking = verdict_on(couplet("støyli"), example()).ranking
  expect ranking[1].rank == 2
  expect ranking[1].reading.lines[0].syllables.last_items(3).map(it => it.span.letters)
    == ["stø", "yl", "i"]
}

test "rules that list no consonants take any other letter for one, and any sign for silent" {
  var rules = samples.basic_example()
  rules.sounds.consonants.clear()
  expect standings(verdict_on(couplet("stꜳli"), rules).ranking)
    == ["1 A ()", "2 B (1 syllable_count, 1 stressed_position, 1 unstressed_position, 1 rhyme)"]
  expect standings(verdict_on(couplet("⁊ stá…0li.."), rules).ranking) == ["1 A ()", "1 B ()"]
}

test "a mark of lost text is refused, and nothing is saved" with scenarios {
  with_editor(example(), ann => {
    cases: List<(Text, Text)> = [
      ("st[.]li", "[.]"),
      ("st[. . .]li", ". . ."),
      ("st. . .li", ". . ."),
      ("st[---]li", "[---]"),
      ("st[?]li", "[?]"),
      ("stá(?)li", "(?)"),
      ("st[ ]li", "[ ]"),
      ("st<>li", "<>"),
      ("[---] stáli", "[---]"),
      ("stáli [-)", "[-)"),
      ("stáli [⁊]", "⁊"),
      ("stáli [a[]", "[]"),
    ]

    for (in_b, quoted) in cases {
      refused = ann.submit(couplet(in_b))
      expect_refusal(refused, 400, "invalid", "stanza.lines[0][1]")
      expect refused.text_at("message").contains("\"{quoted}\"")
    }

    expect ann.verdict_count() == 0
  })
}

test "brackets around a letter or an accent mark no loss, and what's in them is verse" {
  in_b = each("st[á]li", "st[á][l]i", "[(stáli)]", "[stáli?]", ".stáli.", "sta[\u{301}]li")
  expect standings(verdict_on(couplet(in_b), example()).ranking) == ["1 A ()", "1 B ()"]
  expect standings(verdict_on(couplet("stáli [sic]"), example()).ranking) == [
    "1 A ()",
    "2 B (1 syllable_count, 1 stressed_position, 1 unstressed_position, 1 long_position, 1 rhyme)",
  ]
}

test "a quotation mark, parted full stops and brackets in two pieces mark no loss" {
  var split = couplet("stáli [")
  split.lines[0].push(either("", "]"))
  for stanza in [couplet("stáli „)"), couplet("stáli .,."), split] {
    expect standings(verdict_on(stanza, example()).ranking) == ["1 A ()", "1 B ()"]
  }
}

test "rules that list no consonants refuse no mark of lost text" {
  var rules = example()
  rules.sounds.consonants.clear()
  expect standings(verdict_on(couplet("st[---]li"), rules).ranking) == [
    "1 A ()",
    "2 B (1 syllable_count, 1 stressed_position, 1 unstressed_position, 1 long_position, 1 rhyme, 2 alliteration)",
  ]
}

fn codes_with(properties: Str) -> Set<Int> {
  var codes = Set<Int>()
  for name in properties.words() {
    ranges = unicode.property_ranges(name) else panic("Unicode has that property")
    for range in ranges.chunks(2) {
      for code in range[0]..=range[1] { codes.add(code) }
    }
  }

  codes
}

// The sample lists no l with an accent, so a character is as good in any of these places, unless
// it closes an empty bracket.
test "each character is refused unless it's a listed letter, a divider or a silent mark" {
  set_time_limit(120s)
  (before, after) = each(("", "l"), ("l", "l"), ("[l]", "l"), ("l ", ""), ("l [", "l"))
  (rules, listed) = (example(), "aáeéiíoóuúyýæœøǫöcbdðfghjklmnprstvxzþ,;:.!?/·<>ʼ*†")
  marks = codes_with("Z Cc Pd Ps Pe Pi Pf Quotation_Mark")
    .union(codes_with("Default_Ignorable_Code_Point").difference(codes_with("L")))
  closing = codes_with("Pe").union(Set.of([Int('>')])).difference(Set.of([0x301e, 0x301f]))
  for code in 0..0x10000 {
    if 0x3100 <= code < 0xa700 or 0xa800 <= code < 0xf800 { continue }
    c = Char.of(u32(code)) else panic("the surrogates were skipped")
    is_known = marks.has(code) or listed.contains("{unicode.fold_char(c)}")
    (field, _) = refusal(couplet("{before}{c}{after}"), rules).cut(' ')
    is_lost = before.ends_with("[") and closing.has(code)
    expected = if is_known and not is_lost { "none" } else { "stanza.lines[0][1]" }
    expect "{code.hex(4)} {field}" == "{code.hex(4)} {expected}"
  }
}

// The kinds of character that a stanza may have, and some of each.
table Kind  | samples: Str {
  letter    | "lÞ"
  accent    | "\u{301}"
  opening   | "[(<\{⟨⟦⸢（"
  closing   | "])>}⟩⟧⸣）"
  stop      | "."
  space     | " \u{a0}\u{2009}\t\n"
  divider   | "-—?,/·"
  silent    | "„‚“”«»‹›'ʼ*†"
  invisible | "\u{ad}\u{200d}\u{2060}\u{fe00}"
}

fn marks_a_loss(run: [Kind]) -> Bool {
  if run.size < 2 { return false }
  between = run[1..run.size - 1]
  match (run[0], run[run.size - 1]) {
    (:opening, :closing) => between.all(kind => kind is not :letter | :accent)
    (:stop, :stop) => between.all(kind => kind is :space | :invisible)
    else => false
  }
}

fn strands_an_accent(run: [Kind]) -> Bool {
  run[0] is :stop | :space | :divider and run.has(:accent) and not run.has(:letter)
}

test "characters that are each allowed are refused together exactly when they mark a loss" {
  set_time_limit(120s)
  var sounds = example().sounds, rng = random.new(4)
  for letter in Kind.letter.samples.chars {
    for count in 1..=5 {
      sounds.consonants.push("{letter}" + Kind.accent.samples.repeat(count))
    }
  }

  // Each digit of a number chooses the kind of one character.
  base = Kind.all.size
  for number in 0..base.pow(5) {
    kinds = List.filled_by(5, at => Kind.all[number / base.pow(at) % base])
    var text = "l", is_refused = false
    for last, kind in kinds {
      text.push_char(pick(edit rng, kind.samples.char_list()))
      for first in 0..=last {
        run = kinds[first..last + 1]
        if marks_a_loss(run) or strands_an_accent(run) { is_refused = true }
      }
    }

    var field = "none"
    validate(couplet(text), sounds) catch e { field = error.field_of(e) }
    expect "{text} {field}" == "{text} {if is_refused { "stanza.lines[0][1]" } else { "none" }}"
  }
}

const known: List<Text> = [
  "st",
  "Þ",
  "c",
  "ſ",
  "á",
  "A\u{301}",
  "[a]\u{301}",
  "o\u{328}\u{301}",
  "ei",
  " ",
  "-",
  ". l",
  "<",
  "”",
  "ʼ",
  "†",
  "\u{ad}",
  "\u{200d}",
]

const unknown: List<Text> = [
  "ꜳ",
  "W",
  "ǽ",
  "A\u{323}",
  "n\u{304}",
  "\u{efa3}",
  "⁊",
  "&",
  "…",
  "0",
  "ː",
  "|",
  "..",
  "...",
  ". .",
  "[-]",
]

// Writes a text, and adds any unknown letters and signs that it has to `planted`.
fn random_text(edit rng: Rng, field: Str, edit planted: List<(Text, Text)>) -> Text {
  var text = ""
  for _ in 0..rng.below(8) {
    if rng.below(20) == 0 {
      letters = pick(edit rng, unknown)
      planted.push((field, letters))
      text.add("{letters}l")
    } else {
      text.add(pick(edit rng, known))
    }
  }

  text
}

// Returns a stanza, and each unknown letter or sign in it, in order and after its field.
fn random_stanza(edit rng: Rng) -> (Stanza, List<(Text, Text)>) {
  var lines = List.filled(2, List<Piece>()), planted = List<(Text, Text)>()
  for i in 0..2 {
    for j in 0..=rng.below(3) {
      field = "stanza.lines[{i}][{j}]"
      text = random_text(edit rng, field, edit planted)
      if rng.below(2) == 0 {
        lines[i].push(:shared(text))
      } else {
        lines[i].push(either(text, random_text(edit rng, field, edit planted)))
      }
    }
  }

  lines[1].push(:shared("l"))  // Every manuscript needs a letter in the pair.
  (in_a_and_b(lines), planted)
}

test "a stanza is refused for its first unknown letter or sign, and for nothing else"
    with scenarios {
  set_time_limit(120s)
  with_editor(example(), ann => {
    var rng = random.new(3), saved = 0
    for _ in 0..400 {
      (stanza, planted) = random_stanza(edit rng)
      reply = ann.submit(stanza)
      if planted.first() is some((field, letters)) {
        expect_refusal(reply, 400, "invalid", field)
        expect reply.text_at("message").contains("\"{letters}\"")
      } else {
        expect reply.status() == 201
        saved += 1
      }
    }

    expect 100 < saved < 200 and ann.verdict_count() == saved
  })
}
