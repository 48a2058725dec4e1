// An interval tree over the runs of one axis. A search skips each part whose reach it misses, so it
// only visits the runs that come near the numbers that it looks for.
part proofs/index

import ./grid { Grid }
import ./reach { Reach }
import ./run { Number, Run, are_disjoint, covers, occurrences }

// A number of points. It's exact if it fits in an Int, and `too_many` stands for every larger
// number. A position is an Int, so those all compare with it alike.
pub type Tally = i128 where 0 <= it <= too_many
pub const too_many: i128 = 1 << 63

pub fn tally(points: i128) -> Tally { min(points, too_many) }

// `branch` says where the run came from, and `weight` is how many points each member leads to.
pub data Entry { run: Run, branch: Size, weight: Tally }

pub type Index = empty | leaf(Entry) | fork(Fork)

// Entries that make up one grid, and are all like the first in other ways.
type Lanes { grid: Grid, first: Entry }

pub type Fork { reach: Reach, weight: i128, lanes: Box<Lanes>?, left: Index, right: Index }
  claim @reach.low == min(@left.low(), @right.low())
  claim @reach.high == max(@left.high(), @right.high())
  claim every n: Int {
    if @left.reach().has(n) or @right.reach().has(n) { @reach.has(n) }
  }
  claim @weight == @left.weight() + @right.weight()
  claim if @lanes is some(lanes) { lanes.stand_for(@left.entries() + @right.entries()) }

pub fn Index.new(take entries: List<Entry>) -> Index {
  claim is_permutation(result.entries(), old entries)

  entries.sort_by_int(entry => entry.run.first)
  of_sorted(entries)
}

pub fn Index.of_runs(runs: [Run]) -> Index {
  claim every n: Int { times_in(result.entries(), n) == occurrences(runs, n) }

  Index(runs.map(run => Entry { run, branch: 0, weight: 1 }))
}

// No grid is looked for among this many entries or fewer, since a search can just try them all.
const few_entries = 16

// `looks_for_grids` is false inside a grid, which saves finding it again.
fn of_sorted(entries: [Entry], looks_for_grids: Bool = true) -> Index {
  claim result.entries() == entries
  claim terminates

  if entries.is_empty() { return :empty }
  if entries is [only] { return :leaf(only) }
  border = if looks_for_grids and entries.size > few_entries { find_border(entries) } else { none }
  half = border else (entries.size / 2)

  // allow(deep-input): every two levels halve the list, or come to one grid.
  left = of_sorted(entries[..half], border is not none)
  right = of_sorted(entries[half..], border is not none)
  reach = left.reach().joined_to(right.reach())
  :fork(Fork {
    reach,
    weight: left.weight() + right.weight(),
    lanes: lanes_of(left, right),
    left,
    right,
  })
}

// Returns a place to split the entries that leaves each grid whole. That's the middle, or an end of
// the grid that's there. Returns none if the entries are all one grid.
fn find_border(entries: [Entry]) -> Size? {
  require entries.size >= 2
  claim if result is some(at) { 0 < at < entries.size }

  middle = entries.size / 2
  for at in reverse 1..middle + 1 {
    if is_border(entries, at) { return at }
  }

  for at in middle..entries.size {
    if is_border(entries, at) { return at }
  }

  none
}

// Whether no grid of three lanes has both the entry at an index and the one before it.
fn is_border(entries: [Entry], at: Size) -> Bool {
  pair = Grid.of(entries[at - 1].run).joined_to(Grid.of(entries[at].run)) else return true
  not (entries.get(at - 2) is some(before) and Grid.of(before.run).joined_to(pair) is not none)
    and not (entries.get(at + 1) is some(after) and pair.joined_to(Grid.of(after.run)) is not none)
}

fn lanes_of(left: Index, right: Index) -> Box<Lanes>? {
  claim if result is some(lanes) { lanes.stand_for(left.entries() + right.entries()) }

  (a, b) = (try left.lanes(), try right.lanes())
  if a.first.branch != b.first.branch { return none }
  Box.of(Lanes { ..a, grid: try a.grid.joined_to(b.grid) })
}

fn Index.lanes(self) -> Lanes? {
  claim if result is some(lanes) { lanes.stand_for(@entries()) }

  match self {
    :empty => none
    :leaf(entry) => Lanes { grid: Grid.of(entry.run), first: entry }
    :fork(fork) => (try fork.lanes).value
  }
}

fn Index.reach(self) -> Reach {
  match self {
    :empty => Reach.of(Run.single(0))
    :leaf(entry) => Reach.of(entry.run)
    :fork(fork) => fork.reach
  }
}

fn Index.low(self) -> Number { @reach().low }

fn Index.high(self) -> Number { @reach().high }

// The total weight of all the numbers.
pub fn Index.weight(self) -> i128 {
  match self {
    :empty => 0
    :leaf(entry) => entry.weight * entry.run.size()
    :fork(fork) => fork.weight
  }
}

// Returns the branch that has n, if one does.
pub fn Index.find(self, n: Int) -> Size? {
  claim if result is some(branch) {
    leads_to(@entries(), n, branch)
  } else {
    every entry in @entries() { not entry.run.has(n) }
  }

  proof is_bounded(self)
  match self {
    :leaf(entry) if entry.run.has(n) => entry.branch
    :fork(fork) if fork.reach.has(n) => fork.left.find(n) else fork.right.find(n)
    else => none
  }
}

// Adds to `found` the part of each entry that's also in `run`. `shared_with` is built on this.
pub fn Index.find_shared(self, run: Run, edit found: List<Entry>) {
  claim every n: Int {
    every branch: Size {
      leads_to(found, n, branch)
        == (leads_to(old found, n, branch) or (run.has(n) and leads_to(@entries(), n, branch)))
    }
  }

  claim every n: Int {
    times_in(found, n)
      == times_in(old found, n) + if run.has(n) { times_in(@entries(), n) } else { 0 }
  }

  proof is_bounded(self)
  match self {
    :leaf(entry) => if entry.run.shared_with(run) is some(shared) {
      found.push(Entry { ..entry, run: shared })
    }
    :fork(fork) if not fork.reach.may_meet(run) => {}
    :fork(fork) => if fork.lanes is some(lanes) and lanes.grid.is_crossed_by(run) {
      add_parts(edit found, lanes.first, lanes.grid.rows_in(run))
    } else {
      fork.left.find_shared(run, edit found)
      fork.right.find_shared(run, edit found)
    }
    :empty => {}
  }
}

// Returns the parts of each entry that are also in the runs. A run with no step is simply looked
// up. The others may be lanes, so they get an index too, and whichever side is quicker is searched.
pub fn Index.shared_with(self, runs: [Run]) -> List<Entry> {
  claim every n: Int { are_found(result, [], @entries(), n, occurrences(runs, n)) }

  var found = List<Entry>()
  if runs is [only] {
    @find_shared(only, edit found)
    return found
  }

  (plain, stepped) = (runs.filter(run => run.step == 1), runs.filter(run => run.step != 1))
  prove every n: Int {
    occurrences(runs, n) == occurrences(plain, n) + occurrences(stepped, n)
  }

  for at, run in plain {
    invariant every n: Int {
      are_found(found, [], @entries(), n, occurrences(plain[..at], n))
    }

    @find_shared(run, edit found)
  }

  @search_self(Index.of_runs(stepped), edit found)
  found
}

// Does the same, for a caller that doesn't need to know the branches.
pub fn Index.runs_shared_with(self, runs: [Run]) -> List<Run> {
  proved require are_disjoint(runs)
  claim every n: Int {
    occurrences(result, n) == if covers(runs, n) { times_in(@entries(), n) } else { 0 }
  }

  runs_of(@shared_with(runs))
}

pub fn runs_of(entries: [Entry]) -> List<Run> {
  claim every n: Int { occurrences(result, n) == times_in(entries, n) }

  entries.map(entry => entry.run)
}

// Adds to `found` the parts of each entry that are also in the other index. It searches this index
// for each of the other's runs, until it comes to lanes that are better searched themselves.
fn Index.search_self(self, other: Index, edit found: List<Entry>) {
  claim every n: Int {
    are_found(found, old found, @entries(), n, times_in(other.entries(), n))
  }

  match other {
    :empty => {}
    :leaf(entry) => @find_shared(entry.run, edit found)
    :fork(fork) if fork.reach.passes_over(@reach()) => @search_other(other, edit found)
    :fork(fork) => {
      @search_self(fork.left, edit found)
      @search_self(fork.right, edit found)
    }
  }
}

// Does the same by searching the other index, which has lanes, for each run of this one. Each lane
// would visit all the short runs that it passes, but a short run finds its lane at once.
fn Index.search_other(self, other: Index, edit found: List<Entry>) {
  claim every n: Int {
    are_found(found, old found, @entries(), n, times_in(other.entries(), n))
  }

  proof is_bounded(self)
  proof is_bounded(other)
  if @high() < other.low() or other.high() < @low() { return }
  match self {
    :empty => {}
    :leaf(entry) => {
      var parts = List<Entry>()
      other.find_shared(entry.run, edit parts)
      add_parts(edit found, entry, runs_of(parts))
    }
    :fork(fork) => {
      // The side to search is chosen again for each half.
      fork.left.search_self(other, edit found)
      fork.right.search_self(other, edit found)
    }
  }
}

// Adds an entry like `like` for each of the runs.
fn add_parts(edit found: List<Entry>, like: Entry, runs: [Run]) {
  claim every n: Int {
    times_in(found, n) == times_in(old found, n) + occurrences(runs, n)
  }

  claim every n: Int {
    every branch: Size {
      leads_to(found, n, branch)
        == (leads_to(old found, n, branch) or (branch == like.branch and covers(runs, n)))
    }
  }

  for run in runs { found.push(Entry { ..like, run }) }
}

// Whether each entry lies inside one of the runs that have no step. The runs should be in order.
pub fn Index.lies_in(self, runs: [Run]) -> Bool {
  claim every n: Int {
    if result and times_in(@entries(), n) > 0 { covers(runs, n) }
  }

  proof is_bounded(self)
  if runs.get(runs.partition_point(run => run.first <= @low()) - 1) is some(around)
      and around.step == 1
      and around.has(@low())
      and around.has(@high()) {
    return true
  }

  self is :fork(fork) and fork.left.lies_in(runs) and fork.right.lies_in(runs)
}

// The total weight of the numbers that are less than n.
pub fn Index.weight_below(self, n: Int) -> i128 {
  claim result == total_below(@entries(), n)

  proof beyond_bounds(self, n)
  match self {
    :empty => 0
    :leaf(entry) => entry.weight * entry.run.count_below(n)
    :fork(fork) if n <= fork.reach.low => 0
    :fork(fork) if n > fork.reach.high => fork.weight
    :fork(fork) => fork.left.weight_below(n) + fork.right.weight_below(n)
  }
}

// Lays the numbers out in order, each as wide as its weight, and returns the one at `position`.
pub fn Index.number_at(self, position: i128) -> Number {
  require 0 <= position < @weight()
  claim total_below(@entries(), result) <= position < total_below(@entries(), result + 1)

  match self {
    :leaf(entry) => {
      proof position_in_run(entry, position)
      entry.run.first + Int(position / entry.weight) * entry.run.step
    }
    :fork(fork) if fork.left.high() < fork.right.low() => {
      passed = fork.left.weight()
      number = if position < passed {
        fork.left.number_at(position)
      } else {
        fork.right.number_at(position - passed)
      }

      proof beyond_bounds(fork.left, number)
      proof beyond_bounds(fork.left, number + 1)
      proof beyond_bounds(fork.right, number)
      proof beyond_bounds(fork.right, number + 1)
      number
    }
    else => @search_for(position)
  }
}

// Where runs interleave, neither side comes first, so this bisects the numbers themselves.
fn Index.search_for(self, position: i128) -> Number {
  require 0 <= position < @weight()
  claim total_below(@entries(), result) <= position < total_below(@entries(), result + 1)

  var low = @low(), high = @high()
  proof beyond_bounds(self, low)
  proof beyond_bounds(self, high + 1)
  while low < high {
    invariant low <= high
    invariant total_below(@entries(), low) <= position < total_below(@entries(), high + 1)

    middle = high - (high - low) / 2
    if @weight_below(middle) <= position { low = middle } else { high = middle - 1 }
  }

  low
}

pub spec fn Index.entries(self) -> [Entry] {
  match self {
    :empty => []
    :leaf(entry) => [entry]
    :fork(fork) => fork.left.entries() + fork.right.entries()
  }
}

pub spec fn times_in(entries: [Entry], n: Int) -> Int { entries.count(entry => entry.run.has(n)) }

pub spec fn times_led(entries: [Entry], n: Int, branch: Int) -> Int {
  entries.count(entry => entry.branch == branch and entry.run.has(n))
}

pub spec fn leads_to(entries: [Entry], n: Int, branch: Int) -> Bool {
  entries.count(entry => entry.branch == branch and entry.run.has(n)) > 0
}

pub spec fn total_below(entries: [Entry], n: Int) -> Int {
  entries.sum(entry => entry.weight * entry.run.count_below(n))
}
