// A rule that a reading breaks.
import json { Json }
import ./spelling { Span }

pub type Rule = syllable_count | stressed_position | unstressed_position | rhyme | alliteration

// For alliteration, which joins two lines, `line` is the second.
pub data Breach is Json { rule: Rule, line: Int, message: Text, spans: List<Span> }
