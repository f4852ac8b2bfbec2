// A rule that a reading breaks.
import json { Json }
import ./spelling { Span }

pub type Rule =
  | syllable_count
  | stressed_position
  | unstressed_position
  | long_position
  | rhyme
  | alliteration

// For alliteration, which joins two lines, `line` is the second.
pub data Breach is Json { rule: Rule, line: Int, message: Text, spans: List<Span> }

// Which rule is broken where, without a breach's message and letters.
pub data Fault { line: Int, rule: Rule }

pub spec fn faults_of(breaches: [Breach]) -> List<Fault> {
  breaches.map(it => Fault { line: it.line, rule: it.rule })
}
