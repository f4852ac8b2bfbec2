// Verses as the example's rules scan them, with length, compounds, resolution and elision.
import error
import server/scenarios
import ./fit { Fit, Judge }
import ./ranking { Ranked }
import ./readings { Reading }
import ./rules { Name, Range, Rules }
import ./samples { example, faults, pointed, standings }
import ./scenes { expect_refusal, with_editor }
import ./stanza { Stanza }

// A slash parts the lines.
fn fit_of(verse: Str, rules: Rules = example()) -> Fit {
  lines: List<Text> = verse.split('/').map(line => "{line.trim()}")
  Judge(rules.sounds, rules.meters[0]).fit(Reading { lines, manuscripts: [] })
}

// Writes each syllable as it's spelled, with a + before a resolved one and a - before an elided
// one.
fn scansion_of(fit: Fit) -> Text {
  signs = ["+", "", "-"]
  fit.lines
    .map(line => line.syllables.map(it => "{signs[Int(it.scanned)]}{it.span.letters}").join(" "))
    .join(" / ")
}

// Ranks the readings that have each of the words in place of the verse's %.
fn rank_words(verse: Str, words: [Name]) -> List<Ranked> {
  fits = words.map(word => Fit { ..fit_of(verse.replace("%", word)), manuscripts: [word] })
  ranking.rank(fits)
}

test "a cadence needs a long syllable, and isn't resolved" {
  verse = "Þél høggr stórt fyr % / stafnkvígs á veg jafnan"
  expect standings(rank_words(verse, ["stáli", "stalli", "stali", "stalaði"])) == [
    "1 stáli ()",
    "1 stalli ()",
    "3 stali (1 long_position)",
    "4 stalaði (1 syllable_count, 1 stressed_position, 1 long_position, 1 rhyme)",
  ]

  expect pointed(fit_of(verse.replace("%", "stali")).breaches[0].spans) == "1:20 stal"
  expect scansion_of(fit_of(verse.replace("%", "stalaði")))
    .starts_with("Þél høggr stórt fyr stal að i /")
}

test "a line may use several freedoms, and the earlier of two resolutions is shown" {
  verse = "Klofinn spyr ek hjálm fyrir hilmis / % egg duga seggir"
  expect standings(rank_words(verse, ["hjarar", "hjǫrs"])) == ["1 hjarar ()", "1 hjǫrs ()"]
  expect scansion_of(fit_of(verse.replace("%", "hjǫrs"))).ends_with("/ hjǫrs egg dug a segg ir")

  fit = fit_of(verse.replace("%", "hjarar"))
  expect scansion_of(fit) == "Klof +inn spyr -ek hjálm fyr +ir hilm is / hjar +ar egg dug a segg ir"
  expect fit.lines[1].syllables.map(it => it.long) == [true, false, true, false, false, true, false]
  expect fit.lines[1].rhymes
      .filter(it => it.kind is :full)
      .map(it => "{it.first} {it.second} {pointed(it.spans)}")
    == ["2 5 2:7 egg, 2:17 egg"]
}

test "a syllable is elided only if that helps, and as late as it can be" {
  (verse, expected) = each(
    (
      "týni ek trauðla rúnum / tíð er bók ok smíðir",
      "týn i -ek trauðl a rún um / tíð er bók ok smíð ir",
    ),
    (
      "týni ǫld trauðla rúnum / tíð er mér bók ok smíðir",
      "týn -i ǫld trauðl a rún um / tíð -er mér bók ok smíð ir",
    ),
  )

  expect scansion_of(fit_of(verse)) == expected and faults(fit_of(verse)) == ""
}

test "neither two syllables in a row nor a line's first are elided" {
  fit = fit_of("týni ek nú trauðla rúnum / ek tíð mér bók ok smíðir")
  expect faults(fit) == "1 syllable_count, 2 syllable_count, 2 alliteration"
  expect scansion_of(fit) == "týn i ek nú trauðl a rún um / ek tíð mér bók ok smíð ir"
}

test "a listed compound keeps its rhyme and its spelling" {
  verse = "en % selju / sverfr eirar vanr þeiri"
  words: List<Name> = ["svalbúinn", "Sval[b]úinn", "svalbúin"]
  expect standings(rank_words(verse, words))
    == ["1 svalbúinn ()", "1 Sval[b]úinn ()", "3 svalbúin (1 rhyme)"]
  for word in words {
    expect fit_of(verse.replace("%", word)).lines[0].text == "en {word} selju"
  }

  line = fit_of(verse.replace("%", "svalbúinn")).lines[0]
  expect line.syllables.map(it => it.span.letters) == ["en", "sval", "bú", "inn", "selj", "u"]
  expect line.syllables[2].stressed
  expect line.rhymes.map(it => "{it.kind.name} {pointed(it.spans)}") == ["half 1:5 al, 1:14 el"]
  expect line.rhymes[0].spans.map(span => span.end) == [7, 16]
}

test "the even line can decide how the odd one is scanned" {
  meter = Meter {
    name: "short",
    odd_lines: LinePattern { syllables: Range { min: 2, max: 3 }, resolution: [1] },
    even_lines: LinePattern { syllables: Range { min: 1, max: 1 } },
    alliteration: AlliterationRule { props: Range { min: 1, max: 1 }, prop_positions: [2] },
  }

  rules = Rules { ..example(), meters: [meter] }
  (kept, broken) = (fit_of("hjarar egg / ǫld", rules), fit_of("hjarar egg / gramr", rules))
  expect scansion_of(kept) == "hjar +ar egg / ǫld" and faults(kept) == ""
  expect scansion_of(broken) == "hjar ar egg / gramr" and faults(broken) == "2 alliteration"
}

test "rules that say nothing of these count every syllable, and cut no word" {
  (verse, expected) = each(
    ("Þél høggr stórt fyr stali / stafnkvígs á veg jafnan", ""),
    ("en svalbúinn selju / sverfr eirar vanr þeiri", "1 rhyme"),
    ("spyr nú hjálm fyr hilmis / hjarar egg duga seggir", "2 syllable_count"),
  )

  expect faults(fit_of(verse, samples.basic_example())) == expected
}

test "a line may have six syllables that could go uncounted, and no more" {
  fit = fit_of("{"duga ".repeat(6)}/ stafnkvígs á veg jafnan")
  expect scansion_of(fit).starts_with("{"dug a ".repeat(6)}/")
  expect faults(fit) == "1 syllable_count, 1 long_position, 2 alliteration"

  // The first "ek" can't be elided, and an "a" that could go either way counts once.
  (word, most) = each(("ek ", 7), ("ala ", 6))
  expect fit_of("bú / {word.repeat(most)}").lines.size == 2
  expect fit_of("bú / {word.repeat(most + 1)}") fails error.Error { status: 422, .. }
}

test "each line is limited by its own pattern, and uncounted syllables are among its 32" {
  var rules = example()
  rules.meters[0].odd_lines.resolution.clear()
  many = "duga ".repeat(7)
  expect fit_of("{many}/ bú", rules).lines.size == 2
  expect fit_of("bú / {many}", rules) fails error.Error { status: 422, .. }
  expect fit_of("{many}/ duga {"bú ".repeat(31)}") fails error.Error { status: 400, .. }
}

test "a stanza with too many freedoms is refused by its line, and isn't saved" with scenarios {
  with_editor(example(), ann => {
    stanza = Stanza {
      manuscripts: ["A"],
      lines: [[:shared("duga ".repeat(7))], [:shared("stafnkvígs á veg jafnan")]],
    }

    refused = ann.submit(stanza)
    expect_refusal(refused, 422, "too_large", "stanza.lines[0]")
    expect refused.text_at("message").contains("line 1 ")
    expect ann.verdict_count() == 0

    judged = ann.submit(stanza, meter: "kviðuháttr")
    expect judged.json_at("verdict.ranking.0.reading.lines.0.syllables.0")
      == `{"stressed":true,"long":false,"scanned":"counted",`
        + `"span":{"line":1,"start":0,"end":3,"letters":"dug"}}`
  })
}
