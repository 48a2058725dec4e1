// An interval tree over the runs of one axis. A search skips each part whose span it misses, so it
// only visits the runs that reach across the numbers that it looks for.
import ./run { Number, Run }

// A number of points. It's exact if it fits in an Int, and `too_many` stands for every larger
// number. A position is an Int, so those all compare with it alike.
pub type Tally = i128 where 0 <= it <= too_many
pub const too_many: i128 = 1 << 63

pub fn tally(points: i128) -> Tally { min(points, too_many) }

// `branch` says where the run came from, and `weight` is how many points each member leads to.
pub data Entry { run: Run, branch: Size, weight: Tally }

pub type Index = empty | leaf(Entry) | fork(Fork)

// Every run under a fork lies between its `low` and its `high`.
pub type Fork { low: Number, high: Number, weight: i128, left: Index, right: Index }

// No number may be in two entries.
pub fn Index.new(take entries: List<Entry>) -> Index {
  entries.sort_by_int(entry => entry.run.first)
  of_sorted(entries)
}

fn of_sorted(entries: [Entry]) -> Index {
  if entries.is_empty() { return :empty }
  if entries is [only] { return :leaf(only) }
  half = entries.size / 2
  left = of_sorted(entries[..half])
  right = of_sorted(entries[half..])
  low = min(left.low(), right.low())
  high = max(left.high(), right.high())
  :fork(Fork { low, high, weight: left.weight() + right.weight(), left, right })
}

fn Index.low(self) -> Number {
  match self {
    :empty => 0
    :leaf(entry) => entry.run.first
    :fork(fork) => fork.low
  }
}

fn Index.high(self) -> Number {
  match self {
    :empty => 0
    :leaf(entry) => entry.run.last
    :fork(fork) => fork.high
  }
}

// The total weight of all the numbers.
pub fn Index.weight(self) -> i128 {
  match self {
    :empty => 0
    :leaf(entry) => entry.weight * entry.run.size()
    :fork(fork) => fork.weight
  }
}

// Returns the branch that has n, if one does.
pub fn Index.find(self, n: Int) -> Size? {
  match self {
    :leaf(entry) if entry.run.has(n) => entry.branch
    :fork(fork) if fork.low <= n <= fork.high => fork.left.find(n) else fork.right.find(n)
    else => none
  }
}

// Adds to `found` the part of each entry that's also in `run`.
pub fn Index.find_shared(self, run: Run, edit found: List<Entry>) {
  match self {
    :leaf(entry) => if entry.run.shared_with(run) is some(shared) {
      found.push(Entry { ..entry, run: shared })
    }
    :fork(fork) => if fork.low <= run.last and run.first <= fork.high {
      fork.left.find_shared(run, edit found)
      fork.right.find_shared(run, edit found)
    }
    :empty => {}
  }
}

// The total weight of the numbers that are less than n.
pub fn Index.weight_below(self, n: Int) -> i128 {
  match self {
    :empty => 0
    :leaf(entry) => entry.weight * entry.run.count_below(n)
    :fork(fork) if n <= fork.low => 0
    :fork(fork) if n > fork.high => fork.weight
    :fork(fork) => fork.left.weight_below(n) + fork.right.weight_below(n)
  }
}

// Lays the numbers out in order, each as wide as its weight, and returns the one at `position`.
pub fn Index.number_at(self, position: i128) -> Number {
  require 0 <= position < @weight()

  match self {
    :leaf(entry) => entry.run.first + Int(position / entry.weight) * entry.run.step
    :fork(fork) if fork.left.high() < fork.right.low() => {
      passed = fork.left.weight()
      if position < passed {
        fork.left.number_at(position)
      } else {
        fork.right.number_at(position - passed)
      }
    }
    else => @search_for(position)
  }
}

// Where runs interleave, neither side comes first, so this bisects the numbers themselves.
fn Index.search_for(self, position: i128) -> Number {
  var low = @low(), high = @high()
  while low < high {
    middle = high - (high - low) / 2
    if @weight_below(middle) <= position { low = middle } else { high = middle - 1 }
  }

  low
}
