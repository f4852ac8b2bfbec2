// Judges a submitted stanza by one revision of a scholar's rules.
part guarantees

import error
import json { Json }
import unicode
import ./fit { Fit, Judge }
import ./invalid
import ./legible
import ./phonology { Phonology }
import ./ranking { Ranked }
import ./readings { Reading }
import ./rules { Meter, Name, Sounds }
import ./shortlist { MixtureCount }
import ./stanza { Stanza }
import ./state { Citation, Published }

// An eight-line reading takes about 8 KB of JSON.
const max_findings_bytes = 16 << 20

// Without a `revision`, the rule set's latest is used. Without `best_mixtures`, all are listed.
pub data Submission is Json {
  title: Name? = none,
  rule_set: Name,
  revision: Int? = none,
  meter: Name,
  stanza: Stanza,
  mix_manuscripts: Bool = false,
  best_mixtures: Int? = none,
}

// It has a copy of the rules that it applied, so it can be checked after they've been withdrawn.
pub data Verdict is Json {
  rule_set: Citation,
  ranking: List<Ranked>,
  mixtures_left_out: Int,
  stanza: Stanza,
  sounds: Sounds,
  meter: Meter,
}

pub fn judge(submission: Submission, published: Published) -> Verdict {
  require published.id == submission.rule_set
  require submission.revision is none or submission.revision == published.number

  // guarantees.stet spells these out.
  claim if succeeds {
    result.stanza == submission.stanza
      and result.cites(published)
      and unicode.name_key(result.meter.name) == unicode.name_key(submission.meter)
  }

  claim if succeeds and not result.sounds.consonants.is_empty() {
    legible.is_legible(submission.stanza, Phonology(result.sounds))
  }

  claim if succeeds {
    result.reports(submission.readings(), Judge(result.sounds, result.meter))
  }

  claim if succeeds { result.has_no_half_stanza() }
  claim if succeeds {
    result.lists_what_was_asked(submission, submission.readings())
  }

  claim if succeeds { result.ranks_by_breaches() }
  claim if succeeds {
    full = rank_all(submission.readings(), Judge(result.sounds, result.meter))
    result.shortens(full, submission.best_mixtures)
      and result.leaves_out_only_worse(full, submission.best_mixtures)
  }

  wanted = submission.wanted_mixtures()
  given = published.revision.rules
  meter = given.meter(submission.meter) else fail invalid.field("meter", "isn't in that rule set")
  candidates = submission.readings()
  legible.validate(submission.stanza, given.sounds)
  ranked = rank_all(candidates, Judge(given.sounds, meter))
  listed = shortlist.of(ranked, wanted)
  mixtures_left_out = candidates.size - listed.size
  Verdict {
    rule_set: Citation.of(published),
    ranking: listed,
    mixtures_left_out,
    stanza: submission.stanza,
    sounds: given.sounds,
    meter,
  }
}

fn Submission.readings(self) -> List<Reading> {
  claim if succeeds and @mix_manuscripts { result == readings.with_mixtures(@stanza) }
  claim if succeeds and not @mix_manuscripts { result == readings.of_manuscripts(@stanza) }
  claim if succeeds {
    every reading in result {
      reading.is_mixture() or readings.has_every_pair(reading.lines)
    }
  }

  if @mix_manuscripts { readings.with_mixtures(@stanza) } else { readings.of_manuscripts(@stanza) }
}

fn Submission.wanted_mixtures(self) -> MixtureCount? {
  claim fails == (@best_mixtures is some(asked) and (asked < 1 or not @mix_manuscripts))
  claim if succeeds { result == @best_mixtures }

  count = try @best_mixtures
  if count < 1 { fail invalid.field("best_mixtures", "must be at least 1") }
  if not @mix_manuscripts {
    fail invalid.field("best_mixtures", "needs mix_manuscripts to be true")
  }

  MixtureCount(count)
}

fn rank_all(candidates: [Reading], by: Judge) -> List<Ranked> {
  claim if succeeds { result.size == candidates.size }
  claim if succeeds {
    every i in 1..result.size { result[i - 1].rank <= result[i].rank }
  }

  claim if succeeds {
    every a in result {
      every b in result {
        (a.rank < b.rank) == (a.reading.breaches.size < b.reading.breaches.size)
      }
    }
  }

  claim if succeeds {
    every ranked in result {
      any reading in candidates {
        ranked.reading.is_about(reading) and by.finds(ranked.reading, reading)
      }
    }
  }

  claim if succeeds {
    every reading in candidates {
      any ranked in result { ranked.reading.is_about(reading) }
    }
  }

  claim if succeeds and candidates.all_distinct(reading => reading.lines) {
    result.all_distinct(ranked => ranked.reading.texts())
  }

  fits = fit_all(candidates, by)
  spec unranked = fits
  ranked = ranking.rank(fits)
  proof permutation_distinct(ranked.map(it => it.reading), unranked, fit => fit.texts())
  ranked
}

fn fit_all(candidates: [Reading], by: Judge) -> List<Fit> {
  claim if succeeds {
    result.size == candidates.size
      and every i, fit in result { fit.is_about(candidates[i]) and by.finds(fit, candidates[i]) }
  }

  var fits = List<Fit>(), size = 0
  for reading in candidates {
    fit = by.fit(reading)
    size += json.encode(fit).size
    if size > max_findings_bytes {
      fail error.new(
        422,
        "the findings take over 16 MiB, so send fewer lines or variants",
        code: "too_large",
      )
    }

    fits.push(fit)
  }

  fits
}
