part of index

proof fn is_bounded(tree: Index) {
  claim every entry in tree.entries() {
    every n: Int {
      if entry.run.has(n) { tree.reach().has(n) }
    }
  }

  if tree is :fork(fork) {
    is_bounded(fork.left)
    is_bounded(fork.right)
  }
}

pub proof fn beyond_bounds(tree: Index, n: Int) {
  require Int.min_value() <= n <= Int.max_value()
  claim tree.low() <= tree.high()
  claim if n <= tree.low() { total_below(tree.entries(), n) == 0 }
  claim if n > tree.high() { total_below(tree.entries(), n) == tree.weight() }

  if tree is :fork(fork) {
    beyond_bounds(fork.left, n)
    beyond_bounds(fork.right, n)
  }
}

proof fn position_in_run(entry: Entry, position: Int) {
  require 0 <= position < entry.weight * entry.run.size()
  claim entry.weight > 0 and position / entry.weight < entry.run.size()
  claim entry.run.has(entry.run.first + position / entry.weight * entry.run.step)
  claim entry.run.count_below(entry.run.first + position / entry.weight * entry.run.step)
    == position / entry.weight
  claim entry.run.count_below(entry.run.first + position / entry.weight * entry.run.step + 1)
    == position / entry.weight + 1
}

// Whether a search that looked for n so many times has added just the entries that have it.
pub spec fn are_found(
  found: [Entry],
  before: [Entry],
  entries: [Entry],
  n: Int,
  times: Int,
) -> Bool {
  (times > 1
      or times_in(found, n)
        == times_in(before, n) + if times > 0 { times_in(entries, n) } else { 0 })
    and every branch: Size {
      leads_to(found, n, branch)
        == (leads_to(before, n, branch) or (times > 0 and leads_to(entries, n, branch)))
    }
}

spec fn Lanes.stand_for(self, entries: [Entry]) -> Bool {
  (every entry in entries { entry.branch == @first.branch })
    and every n: Int { times_in(entries, n) == Int(@grid.has(n)) }
}
