// An interval tree over the runs of one axis. A search skips each part whose span it misses, so it
// only visits the runs that reach across the numbers that it looks for.
import ./run { Number, Run }

// `branch` says where the run came from.
pub data Entry { run: Run, branch: Size }

pub type Index = empty | leaf(Entry) | fork(Fork)

// Every run under a fork lies between its `low` and its `high`.
pub type Fork { low: Number, high: Number, left: Index, right: Index }

// No number may be in two entries.
pub fn Index.new(take entries: List<Entry>) -> Index {
  entries.sort_by_int(entry => entry.run.first)
  of_sorted(entries)
}

fn of_sorted(entries: [Entry]) -> Index {
  if entries.is_empty() { return :empty }
  if entries is [only] { return :leaf(only) }
  half = entries.size / 2
  left = of_sorted(entries[..half])
  right = of_sorted(entries[half..])
  :fork(Fork { low: entries[0].run.first, high: max(left.high(), right.high()), left, right })
}

fn Index.high(self) -> Number {
  match self {
    :empty => 0
    :leaf(entry) => entry.run.last
    :fork(fork) => fork.high
  }
}

// Returns the branch that has n, if one does.
pub fn Index.find(self, n: Int) -> Size? {
  match self {
    :leaf(entry) if entry.run.has(n) => entry.branch
    :fork(fork) if fork.low <= n <= fork.high => fork.left.find(n) else fork.right.find(n)
    else => none
  }
}

// Adds to `found` the part of each entry that's also in `run`.
pub fn Index.find_shared(self, run: Run, edit found: List<Entry>) {
  match self {
    :leaf(entry) => if entry.run.shared_with(run) is some(shared) {
      found.push(Entry { run: shared, branch: entry.branch })
    }
    :fork(fork) => if fork.low <= run.last and run.first <= fork.high {
      fork.left.find_shared(run, edit found)
      fork.right.find_shared(run, edit found)
    }
    :empty => {}
  }
}
