// What `judge` claims of every verdict, under the names that README.md gives those rules. None of
// this runs.
part of verdict

// Citation: the name, the definitions and the meter all come from one stored revision.
spec fn Verdict.cites(self, published: Published) -> Bool {
  given = published.revision.rules
  @rule_set.id == published.id
    and @rule_set.revision == published.number
    and @rule_set.scholar == published.revision.scholar
    and @rule_set.title == given.title
    and @sounds == given.sounds
    and given.meters.has(@meter)
}

// Breaches: only the stanza's readings are ranked, each with what the judge finds in it.
spec fn Verdict.reports(self, candidates: [Reading], by: Judge) -> Bool {
  every ranked in @ranking {
    any reading in candidates {
      ranked.reading.is_about(reading) and by.finds(ranked.reading, reading)
    }
  }
}

// Half stanzas: no manuscript is ranked on a pair of lines that it lacks.
spec fn Verdict.has_no_half_stanza(self) -> Bool {
  every ranked in @ranking {
    ranked.is_mixture() or readings.has_every_pair(ranked.reading.texts())
  }
}

// Ranking: only a mixture can be left out, and only if just the best were asked for. If all of the
// mixtures were asked for, every one is ranked.
spec fn Verdict.lists_what_was_asked(self, submission: Submission, candidates: [Reading]) -> Bool {
  wants_all = submission.best_mixtures is none
  (every reading in candidates {
    if wants_all or not reading.is_mixture() {
      any ranked in @ranking { ranked.reading.is_about(reading) }
    }
  })
    and every lines: List<Text> {
      if wants_all
          and submission.mix_manuscripts
          and readings.is_made_from(lines, submission.stanza) {
        any ranked in @ranking { ranked.reading.texts() == lines }
      }
    }
}

// Ranking: no text is ranked twice, and one reading is ahead of another exactly when it has fewer
// breaches, so equal fits stay tied.
spec fn Verdict.ranks_by_breaches(self) -> Bool {
  @ranking.all_distinct(ranked => ranked.reading.texts()) and every a in @ranking {
    every b in @ranking {
      (a.rank < b.rank) == (a.reading.breaches.size < b.reading.breaches.size)
    }
  }
}

// Best mixtures: the listed readings have the order, the ranks and the findings of the full
// ranking, and the rest are counted.
spec fn Verdict.shortens(self, full: [Ranked], best: Int?) -> Bool {
  @ranking == full.filter(it => shortlist.is_wanted(it, full, best))
    and @ranking.size + @mixtures_left_out == full.size
}

// Best mixtures: what's left out fits worse than every mixture that's listed, so no tie is cut, and
// nothing is left out until as many as were asked for are listed. This doesn't rely on `is_wanted`.
spec fn Verdict.leaves_out_only_worse(self, full: [Ranked], best: Int?) -> Bool {
  has_enough = best is some(count) and shortlist.mixtures_in(@ranking) >= count
  (@mixtures_left_out <= 0 or has_enough) and every ranked in full {
    @ranking.has(ranked) or every listed in @ranking {
      if listed.is_mixture() { listed.reading.breaches.size < ranked.reading.breaches.size }
    }
  }
}
