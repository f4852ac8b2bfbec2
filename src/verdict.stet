// Judges a submitted stanza by one revision of a scholar's rules.
import error
import json { Json }
import unicode
import ./fit { Fit, Judge }
import ./invalid
import ./ranking { Ranked }
import ./readings { Reading }
import ./rules { Meter, Name, Rules, Sounds }
import ./stanza { Stanza }

// An eight-line reading takes about 7 KB of JSON.
const max_findings_bytes = 16 << 20

// Without a `revision`, the rule set's latest is used.
pub data Submission is Json {
  title: Name? = none,
  rule_set: Name,
  revision: Int? = none,
  meter: Name,
  stanza: Stanza,
  mix_manuscripts: Bool = false,
}

fn Submission.readings(self) -> List<Reading> {
  if @mix_manuscripts { readings.with_mixtures(@stanza) } else { readings.of_manuscripts(@stanza) }
}

pub data Citation is Json { id: Text, revision: Int, scholar: Text, title: Text }

// It has a copy of the rules that it applied, so it can be checked after they've been withdrawn.
pub data Verdict is Json {
  rule_set: Citation,
  ranking: List<Ranked>,
  stanza: Stanza,
  sounds: Sounds,
  meter: Meter,
}

pub fn judge(submission: Submission, cited: Citation, given: Rules) -> Verdict {
  claim if succeeds {
    result.stanza == submission.stanza and result.rule_set == cited
  }

  claim if succeeds {
    result.sounds == given.sounds
      and given.meters.has(result.meter)
      and unicode.name_key(result.meter.name) == unicode.name_key(submission.meter)
  }

  // Each reading's findings come from the definitions and the meter that the verdict shows.
  claim if succeeds {
    every ranked in result.ranking {
      any reading in submission.readings() {
        Judge(result.sounds, result.meter).fit(reading) returns fit and ranked.reading == fit
      }
    }
  }

  // The ranking has the stanza's readings and no others.
  claim if succeeds {
    every ranked in result.ranking {
      any reading in submission.readings() { ranked.reading.is_about(reading) }
    }
  }

  claim if succeeds {
    every reading in submission.readings() {
      any ranked in result.ranking { ranked.reading.is_about(reading) }
    }
  }

  // One reading is ahead of another exactly when it has fewer breaches, so equal fits stay tied.
  claim if succeeds {
    every a in result.ranking {
      every b in result.ranking {
        (a.rank < b.rank) == (a.reading.breaches.size < b.reading.breaches.size)
      }
    }
  }

  meter = given.meter(submission.meter) else fail invalid.field("meter", "isn't in that rule set")
  judge = Judge(given.sounds, meter)
  candidates = submission.readings()
  var fits = List<Fit>(), size = 0
  for at, reading in candidates {
    invariant fits.size == at and every i in 0..at { fits[i].is_about(candidates[i]) }
    invariant every i in 0..at { judge.fit(candidates[i]) returns found and fits[i] == found }

    fit = judge.fit(reading)
    size += json.encode(fit).size
    if size > max_findings_bytes {
      fail error.new(
        422,
        "the findings take over 16 MiB, so send fewer lines or variants",
        code: "too_large",
      )
    }

    fits.push(fit)
  }

  Verdict {
    rule_set: cited,
    ranking: ranking.rank(fits),
    stanza: submission.stanza,
    sounds: given.sounds,
    meter,
  }
}
