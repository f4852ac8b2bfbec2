// A scansion of a line is a choice of which of its syllables are resolved or elided.

// What a scansion does with one syllable. Where two scansions fit equally, an earlier case is
// preferred.
pub type Scanned = resolved | counted | elided

// It has an item for each of the line's syllables.
pub type Scansion = List<Scanned>
