// A set of numbers, kept as runs. This is one axis of a block.
import ./run { Number, Run }

// The runs are in order of their first members. They have no member in common, but they may
// interleave, as 1-9/4 and 2-10/4 do.
pub type Numbers { pub readonly runs: List<Run>, pub readonly size: Int }

// The runs may overlap, and be in any order.
pub fn Numbers.new(take runs: List<Run>) -> Numbers {
  // Cutting a fine run out of a coarse one leaves few pieces, and the reverse can leave billions.
  runs.sort_by(run => (run.step, run.first))
  Numbers.of_disjoint(without_repeats(runs))
}

pub fn Numbers.union_of(sets: [Numbers]) -> Numbers {
  if sets is [only] { only } else { Numbers.new(sets.flat_map(set => set.runs)) }
}

// Cuts from each run the members of those before it.
fn without_repeats(runs: [Run]) -> List<Run> {
  if runs.size <= 1 { return runs }
  half = runs.size / 2
  var earlier = without_repeats(runs[..half])
  earlier.sort_by_int(run => run.first)
  later = carve(without_repeats(runs[half..]), earlier)
  earlier + later
}

// Makes a set from runs that have no member in common, and joins those that form a longer run.
fn Numbers.of_disjoint(take runs: List<Run>) -> Numbers {
  runs.sort_by_int(run => run.first)
  var joined = List<Run>(), start = 0
  while start < runs.size {
    (end, last) = end_of_cluster(runs, start)
    cluster = runs[start..end]
    if as_one_run(cluster, last) is some(whole) {
      push_joined(edit joined, whole)
    } else {
      joined.extend(cluster)
    }

    start = end
  }

  Numbers { size: joined.sum(run => run.size()), runs: joined }
}

pub fn Numbers.is_empty(self) -> Bool { @runs.is_empty() }

// The holes may overlap each other.
pub fn Numbers.without(self, take holes: List<Run>) -> Numbers {
  if holes.is_empty() { return self }
  holes.sort_by_int(hole => hole.first)
  Numbers.of_disjoint(carve(@runs, holes))
}

// Halves the holes again and again, and sets aside the runs that lie beyond each half. If the holes
// are in order, that saves trying every run against every hole.
fn carve(take runs: List<Run>, holes: [Run]) -> List<Run> {
  low = holes.min_by(hole => hole.first)?.first else return runs
  high = holes.max_by(hole => hole.last)?.last else return runs
  near = runs.filter(run => run.first <= high and low <= run.last)
  if near.is_empty() { return runs }

  runs.retain(run => not (run.first <= high and low <= run.last))
  if holes is [hole] { return runs + near.flat_map(run => run.without(hole)) }
  half = holes.size / 2
  runs + carve(carve(near, holes[..half]), holes[half..])
}

// A cluster is a stretch of runs that interleave. This returns the index after the one that begins
// at `start`, and its largest number.
fn end_of_cluster(runs: [Run], start: Size) -> (Size, Number) {
  var end = start + 1, last = runs[start].last
  while end < runs.size and runs[end].first < last {
    last = max(last, runs[end].last)
    end += 1
  }

  (end, last)
}

// Returns the run that a cluster adds up to, if there is one, as 1-9/2 and 2-10/2 add up to 1-10.
fn as_one_run(cluster: [Run], last: Number) -> Run? {
  if cluster is [only] { return only }
  first = cluster[0].first
  var step = last - first
  for run in cluster {
    step = step.gcd(run.first - first)
    if run.first < run.last { step = step.gcd(run.step) }
  }

  // This holds all of the cluster's members, so it holds nothing else if it's no larger.
  whole = Run(first, last, step)
  if whole.size() == cluster.sum(run => run.size()) { whole } else { none }
}

fn push_joined(edit runs: List<Run>, run: Run) {
  if runs.last() is some(previous) and previous.joined_to(run) is some(longer) {
    runs[runs.size - 1] = longer
  } else {
    runs.push(run)
  }
}
