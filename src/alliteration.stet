// Alliteration, which binds an odd line to the even line after it.
import json { Json }
import ./breach { Breach }
import ./heard_line { HeardLine, Stave }
import ./metrics
import ./rules { AlliterationRule, Position }
import ./spelling { Span }

// The stressed syllables of a pair of lines that begin with one sound.
pub data Alliteration is Json { spans: List<Span> }

// Returns every initial sound that both lines have, whether or not a meter asks for it.
pub fn find(odd: HeardLine, even: HeardLine) -> List<Alliteration> {
  var found = List<Alliteration>()
  for i, stave in odd.staves {
    if not matching(odd.staves[..i], stave).is_empty() { continue }
    answers = matching(even.staves, stave)
    if not answers.is_empty() {
      found.push(Alliteration { spans: spans_of(matching(odd.staves, stave) + answers) })
    }
  }

  found
}

fn matching(staves: [Stave], other: Stave) -> List<Stave> {
  claim result.size == staves.count(stave => stave.initial == other.initial)

  staves.filter(stave => stave.initial == other.initial)
}

fn spans_of(staves: [Stave]) -> List<Span> { staves.map(stave => stave.span) }

fn staves_at(line: HeardLine, positions: [Position]) -> List<Stave> {
  claim result == line.staves.filter(stave => metrics.is_placed(line, stave.index, positions))

  line.staves.filter(stave => line.is_at(stave.index, positions))
}

// Whether an even line has a stave like that one where the head stave belongs.
pub fn has_head(even: HeardLine, head: Stave, rule: AlliterationRule) -> Bool {
  claim result == metrics.has_head_like(even, head, rule)

  even.staves.any(it => it.initial == head.initial and even.is_at(it.index, rule.head_positions))
}

// Whether an odd line has the props that such a head stave needs.
pub fn has_props(odd: HeardLine, head: Stave, rule: AlliterationRule) -> Bool {
  claim result == (rule.props.min <= metrics.prop_count(odd, head, rule) <= rule.props.max)

  count =
    odd.staves.count(it => it.initial == head.initial and odd.is_at(it.index, rule.prop_positions))
  rule.props.has(count)
}

pub fn breach(odd: HeardLine, even: HeardLine, rule: AlliterationRule) -> Breach? {
  claim (result is none) == metrics.has_alliteration(odd, even, rule)
  claim if result is some(it) { it.rule == :alliteration and it.line == even.written.number }

  heads = staves_at(even, rule.head_positions)
  props = staves_at(odd, rule.prop_positions)
  prove every head in heads {
    props.count(stave => stave.initial == head.initial) == metrics.prop_count(odd, head, rule)
  }

  if heads.any(head => rule.props.has(matching(props, head).size)) { return none }

  head = heads.max_by(head => matching(props, head).size) else return missing_head(even, rule)
  found = matching(props, head)

  // If nothing matches, the letters involved are all of those that could have.
  involved = if found.is_empty() { props } else { found }
  Breach {
    rule: :alliteration,
    line: even.written.number,
    message: "The head stave has {found.size.with_noun("prop", "props")} in line {odd.written.number}, and needs {rule.props.in_words()}.",
    spans: odd.or_whole(spans_of(involved)) + [head.span],
  }
}

fn missing_head(even: HeardLine, rule: AlliterationRule) -> Breach {
  unstressed = rule.head_positions.filter_map(position => even.index_of(position))
  Breach {
    rule: :alliteration,
    line: even.written.number,
    message: "The line has no stressed syllable where the head stave belongs.",
    spans: even.or_whole(unstressed.map(index => even.span_of(even.syllables[index]))),
  }
}
