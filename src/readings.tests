import json
import ./samples

fn first_lines(found: [Reading]) -> List<Text> {
  found.map(reading => "{reading.manuscripts.join(" ")}: {reading.lines[0]}")
}

test "each manuscript gets its own words, and an omission gets none" {
  expect first_lines(of_manuscripts(samples.couplet())) == [
    "D: høggr hart fyr stáli",
    "A: Þél høggr stórt fyr stáli",
    "B: Þél høggr hart fyr stáli",
    "C: Thél høggr stórt fyr stáli",
  ]
}

test "manuscripts share a reading only if their spelling is the same" {
  stanza = json.decode<Stanza>(
    `{"manuscripts":["A","B","C"],"lines":[[" Út  [með]",[{"text":"\u00e9la","manuscripts":["A"]},`
      + `{"text":"e\u0301la","manuscripts":["B"]},{"text":"\u00e9la","manuscripts":["C"]}]],["…"]]}`
  )

  expect first_lines(of_manuscripts(stanza))
    == ["A C:  Út  [með] \u{e9}la", "B:  Út  [með] e\u{301}la"]
}
