// Judges a submitted stanza by one revision of a scholar's rules.
import error
import json { Json }
import unicode
import ./alphabet
import ./fit { Fit, Judge }
import ./invalid
import ./phonology { Phonology }
import ./ranking { Ranked }
import ./readings { Reading }
import ./rules { Meter, Name, Sounds }
import ./shortlist { MixtureCount }
import ./stanza { Stanza }
import ./state { Citation, Published }

// An eight-line reading takes about 7 KB of JSON.
const max_findings_bytes = 16 << 20

// Without a `revision`, the rule set's latest is used. Without `best_mixtures`, all are listed.
pub data Submission is Json {
  title: Name? = none,
  rule_set: Name,
  revision: Int? = none,
  meter: Name,
  stanza: Stanza,
  mix_manuscripts: Bool = false,
  best_mixtures: Int? = none,
}

fn Submission.readings(self) -> List<Reading> {
  claim if succeeds and @mix_manuscripts { result == readings.with_mixtures(@stanza) }
  claim if succeeds and not @mix_manuscripts { result == readings.of_manuscripts(@stanza) }
  claim if succeeds {
    every reading in result {
      reading.is_mixture() or readings.has_every_pair(reading.lines)
    }
  }

  if @mix_manuscripts { readings.with_mixtures(@stanza) } else { readings.of_manuscripts(@stanza) }
}

fn Submission.wanted_mixtures(self) -> MixtureCount? {
  claim fails == (@best_mixtures is some(asked) and (asked < 1 or not @mix_manuscripts))
  claim if succeeds { result == @best_mixtures }

  count = try @best_mixtures
  if count < 1 { fail invalid.field("best_mixtures", "must be at least 1") }
  if not @mix_manuscripts {
    fail invalid.field("best_mixtures", "needs mix_manuscripts to be true")
  }

  MixtureCount(count)
}

// It has a copy of the rules that it applied, so it can be checked after they've been withdrawn.
pub data Verdict is Json {
  rule_set: Citation,
  ranking: List<Ranked>,
  mixtures_left_out: Int,
  stanza: Stanza,
  sounds: Sounds,
  meter: Meter,
}

pub fn judge(submission: Submission, published: Published) -> Verdict {
  require published.id == submission.rule_set
  require submission.revision is none or submission.revision == published.number
  claim if succeeds { result.stanza == submission.stanza }

  // The citation, the definitions and the meter all come from that one revision.
  claim if succeeds {
    result.rule_set.id == published.id
      and result.rule_set.revision == published.number
      and result.rule_set.scholar == published.revision.scholar
      and result.rule_set.title == published.revision.rules.title
  }

  claim if succeeds {
    result.sounds == published.revision.rules.sounds
      and published.revision.rules.meters.has(result.meter)
      and unicode.name_key(result.meter.name) == unicode.name_key(submission.meter)
  }

  // Each reading's findings come from the definitions and the meter that the verdict shows.
  claim if succeeds {
    every ranked in result.ranking {
      any reading in submission.readings() {
        Judge(result.sounds, result.meter).finds(ranked.reading, reading)
      }
    }
  }

  // If the scholar has listed the consonants, nothing is ranked on an unknown letter or sign.
  claim if succeeds and not result.sounds.consonants.is_empty() {
    alphabet.is_all_known(submission.stanza, Phonology(result.sounds))
  }

  // No manuscript is ranked on a pair of lines that it lacks.
  claim if succeeds {
    every ranked in result.ranking {
      ranked.is_mixture() or any reading in submission.readings() {
        ranked.reading.is_about(reading) and readings.has_every_pair(reading.lines)
      }
    }
  }

  // The ranking has only the stanza's readings.
  claim if succeeds {
    every ranked in result.ranking {
      any reading in submission.readings() { ranked.reading.is_about(reading) }
    }
  }

  // Only a mixture can be left out, and only if just the best were asked for.
  claim if succeeds {
    every reading in submission.readings() {
      if submission.best_mixtures is none or not reading.is_mixture() {
        any ranked in result.ranking { ranked.reading.is_about(reading) }
      }
    }
  }

  // If all of the mixtures were asked for, every one is ranked. No text is ever ranked twice.
  claim if succeeds and submission.mix_manuscripts and submission.best_mixtures is none {
    every lines: List<Text> {
      if readings.is_made_from(lines, submission.stanza) {
        any ranked in result.ranking { ranked.reading.texts() == lines }
      }
    }
  }

  claim if succeeds {
    result.ranking.all_distinct(ranked => ranked.reading.texts())
  }

  // One reading is ahead of another exactly when it has fewer breaches, so equal fits stay tied.
  claim if succeeds {
    every a in result.ranking {
      every b in result.ranking {
        (a.rank < b.rank) == (a.reading.breaches.size < b.reading.breaches.size)
      }
    }
  }

  // The listed readings have the order, the ranks and the findings of the full ranking.
  claim if succeeds {
    full = rank_all(submission.readings(), Judge(result.sounds, result.meter))
    result.ranking == full.filter(it => shortlist.is_wanted(it, full, submission.best_mixtures))
      and result.ranking.size + result.mixtures_left_out == full.size
  }

  // What's left out fits worse than every mixture that's listed, so no tie is cut.
  claim if succeeds {
    every ranked in rank_all(submission.readings(), Judge(result.sounds, result.meter)) {
      result.ranking.has(ranked) or every listed in result.ranking {
        not listed.is_mixture() or listed.reading.breaches.size < ranked.reading.breaches.size
      }
    }
  }

  // Nothing is left out until as many mixtures as were asked for are listed.
  claim if succeeds and result.mixtures_left_out > 0 {
    submission.best_mixtures is some(count) and shortlist.mixtures_in(result.ranking) >= count
  }

  wanted = submission.wanted_mixtures()
  given = published.revision.rules
  meter = given.meter(submission.meter) else fail invalid.field("meter", "isn't in that rule set")
  candidates = submission.readings()
  alphabet.validate(submission.stanza, given.sounds)
  ranked = rank_all(candidates, Judge(given.sounds, meter))
  listed = shortlist.of(ranked, wanted)
  mixtures_left_out = candidates.size - listed.size
  Verdict {
    rule_set: Citation.of(published),
    ranking: listed,
    mixtures_left_out,
    stanza: submission.stanza,
    sounds: given.sounds,
    meter,
  }
}

fn rank_all(candidates: [Reading], by: Judge) -> List<Ranked> {
  claim if succeeds { result.size == candidates.size }
  claim if succeeds {
    every i in 1..result.size { result[i - 1].rank <= result[i].rank }
  }

  claim if succeeds {
    every a in result {
      every b in result {
        (a.rank < b.rank) == (a.reading.breaches.size < b.reading.breaches.size)
      }
    }
  }

  claim if succeeds {
    every ranked in result {
      any reading in candidates {
        ranked.reading.is_about(reading) and by.finds(ranked.reading, reading)
      }
    }
  }

  claim if succeeds {
    every reading in candidates {
      any ranked in result { ranked.reading.is_about(reading) }
    }
  }

  claim if succeeds and candidates.all_distinct(reading => reading.lines) {
    result.all_distinct(ranked => ranked.reading.texts())
  }

  fits = fit_all(candidates, by)
  spec unranked = fits
  ranked = ranking.rank(fits)
  proof permutation_distinct(ranked.map(it => it.reading), unranked, fit => fit.texts())
  ranked
}

fn fit_all(candidates: [Reading], by: Judge) -> List<Fit> {
  claim if succeeds {
    result.size == candidates.size
      and every i, fit in result { fit.is_about(candidates[i]) and by.finds(fit, candidates[i]) }
  }

  var fits = List<Fit>(), size = 0
  for reading in candidates {
    fit = by.fit(reading)
    size += json.encode(fit).size
    if size > max_findings_bytes {
      fail error.new(
        422,
        "the findings take over 16 MiB, so send fewer lines or variants",
        code: "too_large",
      )
    }

    fits.push(fit)
  }

  fits
}
