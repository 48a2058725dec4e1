// A set of numbers, kept as runs. This is one axis of a block.
part proofs/numbers

import ./lanes { Group, HoleList, arrange }
import ./reach { Reach }
import ./run { Number, Run, Step, all_within, are_disjoint, covers, divides, occurrences }

// The runs are in order of their first members. They have no member in common, but they may
// interleave, as 1-9/4 and 2-10/4 do.
pub type Numbers { pub readonly runs: List<Run>, pub readonly size: Int }
  claim are_disjoint(@runs) and @size == @runs.sum(run => run.size())

pub spec fn Numbers.has(self, n: Int) -> Bool { covers(@runs, n) }

// The runs may overlap, and be in any order.
pub fn Numbers.new(take runs: List<Run>) -> Numbers {
  claim every n: Int { result.has(n) == covers(old runs, n) }

  // Cutting a fine run out of a coarse one leaves few pieces, and the reverse can leave billions.
  runs.sort_by(run => (run.step, run.first))
  Numbers.of_disjoint(without_repeats(runs))
}

pub fn Numbers.union_of(sets: [Numbers]) -> Numbers {
  claim every n: Int { result.has(n) == sets.any(set => set.has(n)) }

  if sets is [only] { return only }
  var runs = List<Run>()
  for at, set in sets {
    invariant every n: Int { covers(runs, n) == sets[..at].any(seen => seen.has(n)) }

    runs.extend(set.runs)
  }

  Numbers.new(runs)
}

// Unites sets that have no member in common. `union_of` would look for some, which among n
// interleaved runs can take n × n steps.
pub fn Numbers.union_of_apart(sets: [Numbers]) -> Numbers {
  proved require every n: Int { sets.count(set => set.has(n)) <= 1 }
  claim every n: Int { result.has(n) == sets.any(set => set.has(n)) }

  if sets is [only] { return only }
  var runs = List<Run>()
  for at, set in sets {
    invariant every n: Int {
      occurrences(runs, n) == sets[..at].count(seen => seen.has(n))
    }

    runs.extend(set.runs)
  }

  Numbers.of_disjoint(runs)
}

// Cuts from each run the members of those before it.
fn without_repeats(runs: [Run]) -> List<Run> {
  claim every n: Int { occurrences(result, n) == Int(covers(runs, n)) }
  claim terminates

  if runs.size <= 1 { return runs }
  half = runs.size / 2

  // allow(deep-input): each level halves the list.
  var earlier = without_repeats(runs[..half])
  earlier.sort_by_int(run => run.first)
  later = carve(without_repeats(runs[half..]), HoleList { runs: earlier })
  earlier + later
}

// Makes a set from runs that have no member in common, and joins those that form a longer run.
pub fn Numbers.of_disjoint(take runs: List<Run>) -> Numbers {
  proved require are_disjoint(runs)
  claim every n: Int { result.has(n) == covers(old runs, n) }

  runs.sort_by_int(run => run.first)
  var joined = List<Run>(), start = 0
  while start < runs.size {
    invariant 0 <= start <= runs.size
    invariant every n: Int { occurrences(joined, n) == occurrences(runs[..start], n) }

    end = end_of_cluster(runs, start)
    cluster = runs[start..end]
    if as_one_run(cluster) is some(whole) {
      push_joined(edit joined, whole)
    } else {
      joined.extend(cluster)
    }

    start = end
  }

  Numbers { size: joined.sum(run => run.size()), runs: joined }
}

pub fn Numbers.is_empty(self) -> Bool { @runs.is_empty() }

// Lists the members, in no particular order.
pub fn Numbers.members(self) -> List<Int> {
  claim every n: Int { result.has(n) == @has(n) }

  var members = List<Int>()
  for at, run in @runs {
    var next: Int = run.first
    while next <= run.last {
      invariant next >= run.first and divides(run.step, next - run.first)
      invariant every n: Int {
        members.has(n) == (covers(@runs[..at], n) or (run.has(n) and n < next))
      }

      members.push(next)
      next += run.step
    }
  }

  members
}

// Returns the members from `low` to `high`.
pub fn Numbers.within(self, low: Int, high: Int) -> Numbers {
  claim every n: Int { result.has(n) == (@has(n) and low <= n <= high) }

  Numbers.of_disjoint(all_within(@runs, low, high))
}

// Multiplies each member by `factor`, and then adds `distance`.
pub fn Numbers.scaled(self, factor: Step, distance: Number) -> Numbers {
  claim every n: Int {
    result.has(n)
      == (n >= distance and divides(factor, n - distance) and @has((n - distance) / factor))
  }

  var runs = List<Run>()
  for at, run in @runs {
    invariant every n: Int {
      occurrences(runs, n)
        == if n >= distance and divides(factor, n - distance) {
          occurrences(@runs[..at], (n - distance) / factor)
        } else {
          0
        }
    }

    runs.push(run.scaled(factor, distance))
  }

  Numbers.of_disjoint(runs)
}

// The holes may overlap each other.
pub fn Numbers.without(self, take holes: List<Run>) -> Numbers {
  claim every n: Int { result.has(n) == (@has(n) and not covers(old holes, n)) }

  if holes.is_empty() { return self }
  (low, high) = span(@runs) else return self
  ordered = in_cutting_order(holes, low, high)
  Numbers.of_disjoint(carve(@runs, HoleList { runs: ordered }))
}

// A sparse hole can leave a billion pieces that a larger one would then take out. So where holes
// interleave, those with the most members from `low` to `high` go first. Otherwise they stay in
// order, which `carve` needs to be quick.
fn in_cutting_order(take holes: List<Run>, low: Number, high: Number) -> List<Run> {
  claim is_permutation(result, old holes)

  holes.sort_by_int(hole => hole.first)
  var start = 0
  while start < holes.size {
    end = end_of_cluster(holes, start)
    holes[start..end].sort_by_int(hole => -(hole.within(low, high)?.size() else 0).bit_width())
    start = end
  }

  holes
}

// Halves the holes again and again, and sets aside the runs that each half can't reach. If the
// holes are in order, that saves trying every run against every hole.
fn carve(take runs: List<Run>, holes: HoleList) -> List<Run> {
  claim is_carved(result, old runs, holes.runs)
  claim terminates
  decreases (Int(not holes.were_turned), holes.runs.size, runs.size, 1)

  reach = Reach.of_all(holes.runs) else return runs
  near = runs.filter(run => reach.may_meet(run))
  if near.is_empty() { return runs }

  runs.retain(run => not reach.may_meet(run))
  if holes.runs is [hole] { return runs + cut_from_each(near, hole) }

  // allow(deep-input): holes are only turned once, and other levels split the holes or the lanes.
  runs + match arrange(near, holes) {
    :as_they_are => carve_by_halves(near, holes)
    :runs_as_rows(rows) => carve_by_halves(rows, holes)
    :holes_as_rows(rows) => {
      ordered = in_cutting_order(rows, reach.low, reach.high)
      carve(near, HoleList { runs: ordered, were_turned: true })
    }
    :in_groups(groups) => carve_groups(groups, holes)
  }
}

fn carve_by_halves(take runs: List<Run>, holes: HoleList) -> List<Run> {
  proved require holes.runs.size >= 2
  claim is_carved(result, old runs, holes.runs)
  decreases (Int(not holes.were_turned), holes.runs.size, 0, 0)

  half = holes.runs.size / 2
  left = carve(runs, HoleList { ..holes, runs: holes.runs[..half] })
  carve(left, HoleList { ..holes, runs: holes.runs[half..] })
}

fn carve_groups(groups: [Group], holes: HoleList) -> List<Run> {
  proved require every group in groups { group.has_holes_of(holes.runs) }
  claim every n: Int {
    occurrences(result, n)
      == if covers(holes.runs, n) { 0 } else { groups.sum(group => occurrences(group.runs, n)) }
  }

  decreases (Int(not holes.were_turned), holes.runs.size, most_runs_in(groups), 2)

  var left = List<Run>()
  for group in groups {
    left.append(carve(group.runs, HoleList { ..holes, runs: group.holes }))
  }

  left
}

fn cut_from_each(runs: [Run], hole: Run) -> List<Run> {
  claim every n: Int {
    occurrences(result, n) == if hole.has(n) { 0 } else { occurrences(runs, n) }
  }

  var pieces = List<Run>()
  for run in runs { pieces.append(run.without(hole)) }

  pieces
}

// Returns the smallest and largest members of the runs.
fn span(runs: [Run]) -> (Number, Number)? {
  claim (result is none) == runs.is_empty()
  claim if result is some((low, high)) {
    every run in runs { low <= run.first and run.last <= high }
  }

  (try runs.min_by(run => run.first)?.first, try runs.max_by(run => run.last)?.last)
}

// A cluster is a stretch of runs that interleave. This returns the index after the one that begins
// at `start`.
fn end_of_cluster(runs: [Run], start: Size) -> Size {
  require start < runs.size
  claim start < result <= runs.size

  var end = start + 1, last = runs[start].last
  while end < runs.size and runs[end].first < last {
    last = max(last, runs[end].last)
    end += 1
  }

  end
}

// Returns the run that a cluster adds up to, if there is one, as 1-9/2 and 2-10/2 add up to 1-10.
fn as_one_run(cluster: [Run]) -> Run? {
  proved require are_disjoint(cluster)
  claim if result is some(whole) {
    every n: Int { occurrences(cluster, n) == Int(whole.has(n)) }
  }

  if cluster is [only] { return only }
  (first, last) = try span(cluster)

  // This holds all of the cluster's members, so it holds nothing else if it's no larger.
  step = common_step(cluster, first, last)
  whole = Run(first, last, step)
  if whole.size() != cluster.sum(run => run.size()) { return none }
  prove every n: Int {
    if covers(cluster, n) { whole.has(n) }
  } by {
    members_lie_on(cluster, first, step, n)
  }

  prove every n: Int { occurrences(cluster, n) == Int(whole.has(n)) } by {
    fills(cluster, [whole], n)
  }

  whole
}

// Whether some parts of a run, which have no member in common, are all of it.
pub fn is_filled_by(whole: Run, parts: [Run]) -> Bool {
  proved require every n: Int { occurrences(parts, n) <= Int(whole.has(n)) }
  claim result == every n: Int {
    if whole.has(n) { covers(parts, n) }
  }

  proof sizes_tell(parts, whole)
  whole.size() == parts.sum(part => part.size())
}

// Whether some parts of this set, which have no member in common, are all of it.
pub fn Numbers.is_filled_by(self, parts: [Run]) -> Bool {
  proved require every n: Int { occurrences(parts, n) <= occurrences(@runs, n) }
  claim every n: Int {
    if result and @has(n) { covers(parts, n) }
  } by {
    if result { fills(parts, @runs, n) }
  }

  @size == parts.sum(part => part.size())
}

// Returns the largest step that leads from `first` to `last` through every member of the runs.
fn common_step(runs: [Run], first: Number, last: Number) -> Step {
  require first < last
  claim every run in runs { lies_on(run, first, result) }

  var step: Step = last - first
  for at, run in runs {
    invariant every seen in runs[..at] { lies_on(seen, first, step) }

    finer = step.gcd((run.first - first).gcd(if run.first < run.last { run.step } else { 0 }))

    step = finer
  }

  step
}

fn push_joined(edit runs: List<Run>, run: Run) {
  claim every n: Int {
    occurrences(runs, n) == occurrences(old runs, n) + Int(run.has(n))
  }

  if runs.last() is some(previous) and previous.joined_to(run) is some(longer) {
    runs[runs.size - 1] = longer
  } else {
    runs.push(run)
  }
}
