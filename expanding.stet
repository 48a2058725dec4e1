// Visits a set's points in order. Fetching each by its position would do, but where runs
// interleave, that searches all of them again for every point.
part of blocks

pub type Points {
  tree: Frozen<Blocks>,
  is_end_due: Bool,

  // The first number of the points that are being visited, and what's left of their tails.
  number: Number,
  tails: Box<Points>?,
  later: Merge,
}

pub fn Points.new(tree: Frozen<Blocks>) -> Points {
  later = Merge(list_entries(tree.branches))
  Points { tree, is_end_due: tree.ends_here, number: 0, tails: none, later }
}

pub fn Points.next(edit self) -> List<Int>? {
  if @is_end_due {
    @is_end_due = false
    return []
  }

  // allow(may-not-terminate): the tails have one axis fewer, and a name has at most 128.
  if edit @tails is some(tails) and tails.next() is some(tail) { return [@number] + tail }
  (number, at) = try @later.next()
  var tails = Points(@tree.branches[at].rest)
  tail = tails.next() else panic("no branch has an empty rest")
  (@number, @tails) = (number, Box.of(tails))
  [number] + tail
}
