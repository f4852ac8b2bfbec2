import ./samples { drottkvaett, pointed, hear }

fn faults(line: Str, pattern: LinePattern = drottkvaett().odd_lines) -> List<Text> {
  breaches(hear(line), pattern).map(it => "{it.rule.name} at {pointed(it.spans)}")
}

test "a regular line breaks nothing" { expect faults("Þél høggr stórt fyr stáli").is_empty() }

test "a wrong count points to the whole line" {
  expect faults("Þél stórt fyr stáli") == ["syllable_count at 1:0 Þél stórt fyr stáli"]
  [breach] =
    breaches(hear("Þél høggr stóran fyr stáli"), drottkvaett().odd_lines) else panic("one breach")
  expect breach.message == "The line has 7 syllables, and needs 6."
}

test "a wrong stress points to its syllable" {
  expect faults("Þél høggr stóran fyr stál")
    == ["stressed_position at 1:17 fyr", "unstressed_position at 1:21 stál"]
}

test "a position from the end follows a line of any allowed length" {
  pattern = LinePattern { syllables: Range { min: 3, max: 4 }, stressed: [1, -2] }
  expect faults(each("Þél stáli", "Þél fyr stáli"), pattern).is_empty()
  expect faults("fyr stáli", pattern) == ["stressed_position at 1:0 fyr"]
}

test "a line with no words breaks every rule" {
  expect faults("…")
    == ["syllable_count at 1:0 …", "stressed_position at 1:0 …", "unstressed_position at 1:0 …"]
}

test "a position that lacks a long syllable is listed after the stresses, and points as they do" {
  pattern = LinePattern { ..drottkvaett().odd_lines, long: [-2, 2] }
  expect faults("Þél høggr stórt fyr stalli", pattern).is_empty()
  expect faults("Þél høggr stórt fyr stal bú", pattern)
    == ["unstressed_position at 1:25 bú", "long_position at 1:20 stal"]
  expect faults("stórt", pattern).last_items(2)
    == ["long_position at 1:0 stórt", "long_position at 1:0 stórt"]
  expect breaches(hear("Þél høggr stórt fyr stali"), pattern).map(it => it.message)
    == ["Position -2 needs a long syllable."]
}
