// A stanza as a researcher submits it, with the words in which its manuscripts differ.
import json { Json }
import ./invalid
import ./rules { Name }

const max_manuscripts = 100
const max_lines = 32
const max_line_chars = 400

// What some manuscripts have in one place. The text is empty if they leave the words out.
pub data Variant { text: Text, manuscripts: List<Name> }

// Part of a line: words that all of the manuscripts share, or a place where they differ.
pub type Piece = shared(Text) | variants(List<Variant>)
pub Piece is Json { tag = :untagged }

pub data Stanza is Json { manuscripts: List<Name>, lines: List<List<Piece>> }

// Whether the researcher gave that text as what the manuscript has in this place.
pub spec fn Piece.attests(self, manuscript: Name, text: Str) -> Bool {
  match self {
    :shared(words) => words == text
    :variants(variants) => any variant in variants {
      variant.text == text and variant.manuscripts.has(manuscript)
    }
  }
}

// Whether the researcher gave that text for this place at all.
pub spec fn Piece.offers(self, text: Str) -> Bool {
  match self {
    :shared(words) => words == text
    :variants(variants) => any variant in variants { variant.text == text }
  }
}

// The different texts that are attested in this place.
pub fn Piece.texts(self) -> List<Text> {
  claim every text in result { @offers(text) }
  claim every text: Text {
    if @offers(text) { result.has(text) }
  }

  match self {
    :shared(text) => [text]
    :variants(variants) => Set.of(variants.map(variant => variant.text)).keys()
  }
}

// Returns none if the stanza doesn't say what that manuscript has here.
pub fn Piece.text_in(self, manuscript: Name) -> Text? {
  claim if result is some(text) { @attests(manuscript, text) }

  match self {
    :shared(text) => text
    :variants(variants) =>
      variants.first_where(variant => variant.manuscripts.has(manuscript))?.text
  }
}

// Whether each manuscript has exactly one of the variants, and each variant is in some manuscript.
pub spec fn account_for(variants: [Variant], manuscripts: [Name]) -> Bool {
  (every name in manuscripts {
    variants.count(variant => variant.manuscripts.has(name)) == 1
  })
    and every variant in variants {
      any name in variant.manuscripts { manuscripts.has(name) }
    }
}

// Fails unless the stanza says what each of its manuscripts has in each place.
pub fn Stanza.validate(self) {
  claim if succeeds {
    every line in @lines {
      every piece in line {
        if piece is :variants(variants) { account_for(variants, @manuscripts) }
      }
    }
  }

  if not 1 <= @manuscripts.size <= max_manuscripts {
    fail invalid.field("stanza.manuscripts", "needs 1 to 100 manuscripts")
  }

  known = Set.of(@manuscripts)
  if known.size < @manuscripts.size {
    fail invalid.field("stanza.manuscripts", "repeats a manuscript")
  }

  if not 2 <= @lines.size <= max_lines or @lines.size % 2 != 0 {
    fail invalid.field("stanza.lines", "needs an even number of lines, from 2 to 32")
  }

  for i, line in @lines { validate_line(line, known, "stanza.lines[{i}]") }
}

fn validate_line(line: [Piece], known: Set<Name>, path: Str) {
  claim if succeeds {
    every piece in line {
      if piece is :variants(variants) { account_for(variants, known.keys()) }
    }
  }

  if line.is_empty() { fail invalid.field(path, "needs some words or variants") }
  for i, piece in line {
    if piece is :variants(variants) { validate_variants(variants, known, "{path}[{i}]") }
  }

  spaces = line.size - 1
  longest = line.sum(piece => {
    piece.texts().map(text => text.char_count()).max() else panic("a valid place has a text")
  })

  if longest + spaces > max_line_chars {
    fail invalid.field(path, "can't have over 400 characters with its longest variants")
  }
}

fn validate_variants(variants: [Variant], known: Set<Name>, path: Str) {
  claim if succeeds { account_for(variants, known.keys()) }

  var seen = Set<Name>()
  for i, variant in variants {
    invariant every name in seen { known.has(name) }
    invariant every name: Name {
      variants[..i].count(it => it.manuscripts.has(name)) == Int(seen.has(name))
    }

    field = "{path}[{i}].manuscripts"
    if variant.manuscripts.is_empty() {
      fail invalid.field(field, "needs a manuscript that attests the text")
    }

    spec earlier = seen
    for at, manuscript in variant.manuscripts {
      invariant every name in seen { known.has(name) }
      invariant every name: Name {
        seen.has(name) == (earlier.has(name) or variant.manuscripts[..at].has(name))
      }

      invariant every name in variant.manuscripts[..at] { not earlier.has(name) }

      if not known.has(manuscript) {
        fail invalid.field(field, "has a manuscript that the stanza doesn't list")
      }

      if seen.has(manuscript) {
        fail invalid.field(field, "has a manuscript that is already given for this place")
      }

      seen.add(manuscript)
    }
  }

  proof pigeonhole(seen.keys(), name => name, known.keys())
  if seen.size < known.size {
    fail invalid.field(path, "needs a text for every manuscript, which is empty for an omission")
  }
}
