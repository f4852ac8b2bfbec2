import json
import ./samples { either }

fn first_lines(found: [Reading]) -> List<Text> {
  found.map(reading => "{reading.manuscripts.join(" ")}: {reading.lines[0]}")
}

test "each manuscript gets its own words, and an omission gets none" {
  expect first_lines(of_manuscripts(samples.couplet())) == [
    "D: høggr hart fyr stáli",
    "A: Þél høggr stórt fyr stáli",
    "B: Þél høggr hart fyr stáli",
    "C: Thél høggr stórt fyr stáli",
  ]
}

test "manuscripts share a reading only if their spelling is the same" {
  stanza = json.decode<Stanza>(
    `{"manuscripts":["A","B","C"],"lines":[[" Út  [með]",[{"text":"\u00e9la","manuscripts":["A"]},`
      + `{"text":"e\u0301la","manuscripts":["B"]},{"text":"\u00e9la","manuscripts":["C"]}]],["…"]]}`
  )

  expect first_lines(of_manuscripts(stanza))
    == ["A C:  Út  [með] \u{e9}la", "B:  Út  [með] e\u{301}la"]
}

test "mixtures follow the manuscripts, and each text comes once" {
  expect first_lines(with_mixtures(samples.couplet()))[4..]
    == [": Thél høggr hart fyr stáli", ": høggr stórt fyr stáli"]
}

test "choices that spell the same line are one reading" {
  stanza = Stanza {
    manuscripts: ["A", "B"],
    lines: [[either("út", ""), either("", "út")], [either("á", "á")]],
  }

  expect first_lines(with_mixtures(stanza)) == ["A B: út", ": út út", ": "]
}

test "too many mixtures are refused, and not cut short" {
  line = List.filled(5, either("a", "b"))
  expect with_mixtures(Stanza { manuscripts: ["A", "B"], lines: [line, line] }).size == 1_024

  larger = Stanza {
    manuscripts: ["A", "B"],
    lines: [line, line + List.filled(each(1, 100), either("a", "b"))],
  }

  expect with_mixtures(larger) fails error.Error { status: 422, .. }
  expect of_manuscripts(larger).size == 2
}
