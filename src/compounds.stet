// Finds where to cut a word into the parts of a listed compound.
//
// The word's own sounds can't be looked up, since a cut may change them: "svaungr" has a diphthong
// that "sva-ungr" hasn't. So the entries are kept as a tree, which is searched sound by sound.

// The entries that begin in one way. `entry` is the first that ends here.
data Node { after_sound: Map<Text, Size> = Map(), after_cut: Size? = none, entry: Int? = none }

pub type Compounds { nodes: List<Node> }

pub fn Compounds.new() -> Compounds { Compounds { nodes: [Node {}] } }

pub fn Compounds.is_empty(self) -> Bool { @nodes.size == 1 }

// Takes the names of each part's sounds. Entries have to be added in the order of their numbers.
pub fn Compounds.add(edit self, entry: Int, parts: [List<Text>]) {
  var node: Size = 0
  for i, part in parts {
    if i > 0 {
      next = @nodes[node].after_cut else @add_node()
      @nodes[node].after_cut = next
      node = next
    }

    for name in part {
      next: Size = @nodes[node].after_sound.get(name) else @add_node()
      @nodes[node].after_sound[name] = next
      node = next
    }
  }

  if @nodes[node].entry is none { @nodes[node].entry = entry }
}

fn Compounds.add_node(edit self) -> Size {
  @nodes.push(Node {})
  @nodes.size - 1
}

// `ends` has the index just past each part's last letter.
data Match { entry: Int, ends: List<Size> }

// The letters before `at` have led to `node`, and the present part has to end by `limit`.
data Place { node: Size, at: Size, limit: Size }

// Returns where each part of a word of `size` letters ends, or none if no entry fits it.
// `first_sound` gives the name and the size of the first sound between two of its letters' indexes.
pub fn Compounds.cut(self, size: Size, first_sound: fn(Size, Size) -> (Text, Size)) -> List<Size>? {
  var tried = Set<(Size, Size)>()
  @search(Place { node: 0, at: 0, limit: size }, size, edit tried, first_sound)?.ends
}

// Longer parts are tried first. Equivalent spellings can lead to one cut in very many ways, so
// `tried` has the cuts that were already followed.
// allow(may-not-terminate): each call passes a letter or a cut, and a line has 400 letters at most
fn Compounds.search(
  self,
  place: Place,
  size: Size,
  edit tried: Set<(Size, Size)>,
  first_sound: fn(Size, Size) -> (Text, Size),
) -> Match? {
  (node, at) = (@nodes[place.node], place.at)
  if at == size { return Match { entry: try node.entry, ends: [size] } }

  var best: Match? = none, limit = place.limit
  while limit > at {
    (name, length) = first_sound(at, limit)
    if node.after_sound.get(name) is some(next) {
      after = Place { node: next, at: at + length, limit }
      best = earlier(best, @search(after, size, edit tried, first_sound))
    }

    // A shorter spelling is heard here only if the part ends inside this one.
    limit = at + length - 1
  }

  if node.after_cut is some(next) and tried.add((next, at)) {
    var rest = @search(Place { node: next, at, limit: size }, size, edit tried, first_sound)
    if edit rest is some(found) { found.ends.insert(0, at) }
    best = earlier(best, rest)
  }

  best
}

fn earlier(take first: Match?, take second: Match?) -> Match? {
  if first is some(a) and not (second is some(b) and b.entry < a.entry) { first } else { second }
}
