import ./samples

fn verdict_on(
  stanza: Stanza,
  meter: Name = "dróttkvætt",
  mix_manuscripts: Bool = false,
) -> Verdict {
  cited = Citation { id: "r", revision: 1, scholar: "ann", title: "Court meter" }
  judge(Submission { rule_set: "r", meter, stanza, mix_manuscripts }, cited, samples.rules())
}

fn summary(ranked: Ranked) -> Text {
  manuscripts: List<Text> = ranked.reading.manuscripts.map(name => "{name}")
  broken: List<Text> = ranked.reading.breaches.map(breach => breach.rule.name)
  "{ranked.rank} {(manuscripts + broken).join(" ")}"
}

test "readings are ranked, and each names the rules that it breaks" {
  verdict = verdict_on(samples.couplet())
  expect verdict.ranking.map(it => summary(it))
    == ["1 A", "1 C", "3 B alliteration", "4 D syllable_count rhyme alliteration"]
  expect verdict.stanza == samples.couplet() and verdict.meter == samples.drottkvaett()
}

test "the meter has to be in the rule set" {
  expect verdict_on(samples.couplet(), "DRO\u{301}TTKVÆTT").meter.name == "dróttkvætt"
  expect verdict_on(samples.couplet(), "hrynhent") fails error.Error { status: 400, .. }
}

test "mixtures are ranked beside the manuscripts, and credited to none" {
  verdict = verdict_on(samples.couplet(), mix_manuscripts: true)
  expect verdict.ranking.map(it => summary(it)) == [
    "1 A",
    "1 C",
    "3 B alliteration",
    "3 alliteration",
    "5 syllable_count rhyme",
    "6 D syllable_count rhyme alliteration",
  ]
}
