import error
import ./samples { drottkvaett, faults, norse, pointed }

// Egill Skallagrímsson's stanza about a storm at sea.
const storm: List<Text> = [
  "Þél høggr stórt fyr stáli",
  "stafnkvígs á veg jafnan",
  "út með éla meitli",
  "andærr jǫtunn vandar,",
  "en sval-búinn selju",
  "sverfr eirar vanr þeiri",
  "Gestils ǫlpt með gustum",
  "gandr of stál fyr brandi.",
]

fn fit_of(lines: [Text], meter: Meter = drottkvaett()) -> Fit {
  Judge(norse(), meter).fit(Reading { lines, manuscripts: ["M"] })
}

test "a classical stanza fits dróttkvætt" {
  fit = fit_of(storm)
  expect faults(fit).is_empty()
  expect fit.lines.map(line => line.text) == storm
  expect fit.lines.all(line => line.syllables.size == 6 and not line.rhymes.is_empty())
  expect fit.alliterations.map(it => pointed(it.spans)) == [
    "1:10 st, 1:20 st, 2:0 st",
    "3:0 ú, 3:7 é, 4:0 a",
    "5:3 s, 5:14 s, 6:0 s",
    "7:0 G, 7:17 g, 8:0 g",
  ]
}

test "odd and even lines each have their own pattern" {
  expect faults(fit_of([storm[1], storm[0]])) == "1 rhyme, 2 rhyme, 2 alliteration"
}

test "a rule that the meter doesn't have can't be broken" {
  line = LinePattern { syllables: drottkvaett().odd_lines.syllables }
  fit = fit_of([storm[1], storm[0]], Meter { name: "free", odd_lines: line, even_lines: line })
  expect faults(fit).is_empty() and fit.alliterations.size == 1 and fit.lines[0].rhymes.size == 1
}

test "lost lines break every rule" {
  each_line = ["syllable_count", "stressed_position", "unstressed_position", "rhyme"]
  expected = each_line.map(it => "1 {it}") + each_line.map(it => "2 {it}") + ["2 alliteration"]
  expect faults(fit_of(["", ""])) == expected.join(", ")
}

test "a line has at most 32 syllables" {
  expect fit_of(["at ".repeat(32), ""]).lines[0].rhymes.size == 32 * 31 / 2
  expect fit_of(["at ".repeat(33), ""]) fails error.Error { status: 400, .. }
}

test "a breach's message says what the meter asks for" {
  expect fit_of(["hafs brim ok hér", "borð"]).breaches.map(it => it.message) == [
    "The line has 4 syllables, and needs 6.",
    "Position -2 needs a stressed syllable.",
    "Position -1 needs an unstressed syllable.",
    "The line has no half rhyme in the positions that the meter allows.",
    "The line has 1 syllable, and needs 6.",
    "Position -2 needs a stressed syllable, and the line is too short to have one.",
    "Position -1 needs an unstressed syllable.",
    "The line has no full rhyme in the positions that the meter allows.",
    "The head stave has 1 prop in line 1, and needs 2.",
  ]
}
