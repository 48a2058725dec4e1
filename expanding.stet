// Visits a set's points in order. Fetching each by its position would do, but where runs
// interleave, that searches all of them again for every point.
part of blocks

pub type Points {
  tree: Frozen<Blocks>,
  is_end_due: Bool,

  // The first number of the points that are being visited, and what's left of their tails.
  number: Number,
  tails: Box<Points>?,
  later: Merge,
}
  claim every n: Int {
    every at: Size {
      @later.times(n, at) == Int(
        at < @tree.branches.size
          and @tree.branches[at].numbers.has(n)
          and (@tails is none or n > @number)
      )
    }
  }

// Whether a point is still to come.
pub spec fn Points.awaits(self, point: [Int]) -> Bool {
  decreases point.size

  if point.is_empty() { return @is_end_due }
  if @tails is some(tails) and point[0] <= @number {
    point[0] == @number and tails.awaits(point[1..])
  } else {
    @tree.holds(point)
  }
}

pub fn Points.new(tree: Frozen<Blocks>) -> Points {
  claim every point: List<Int> { result.awaits(point) == tree.holds(point) }

  prove every n: Int {
    every at: Size {
      times_led(entries_of(tree.branches), n, at)
        == Int(at < tree.branches.size and tree.branches[at].numbers.has(n))
    }
  } by {
    entries_lead_once(tree.branches, n, at)
  }

  later = Merge(list_entries(tree.branches))
  Points { tree, is_end_due: tree.ends_here, number: 0, tails: none, later }
}

pub fn Points.next(edit self) -> List<Int>? {
  // It gives the least point that's still to come, and takes out just that one.
  claim if result is some(found) { (old self).awaits(found) }
  claim every point: List<Int> {
    if result is some(found) {
      @awaits(point) == ((old self).awaits(point) and point != found)
        and (is_less(found, point) or not @awaits(point))
    } else {
      not @awaits(point) and not (old self).awaits(point)
    }
  }

  if @is_end_due {
    @is_end_due = false
    return []
  }

  // allow(may-not-terminate): the tails have one axis fewer, and a name has at most 128.
  if edit @tails is some(tails) and tails.next() is some(tail) { return [@number] + tail }
  (number, at) = try @later.next()
  var tails = Points(@tree.branches[at].rest)
  tail = tails.next() else panic("no branch has an empty rest")
  (@number, @tails) = (number, Box.of(tails))
  [number] + tail
}
