// Finds an exclusion that has a number which its bracket includes only with other padding.
//
// Uniting or subtracting runs can cut them into billions of pieces, so this only intersects them,
// and counts.
import ./index { Entry, Index }
import ./numbers { Numbers, is_filled_by }
import ./reach { Reach }
import ./run { Number, Run }
import ./spelling { codes_between, max_digits, values_of }

// Returns the index of the first such run in `excluded`. `numbers` has the members of `included`.
pub fn find_mispadded(included: [Run], numbers: Numbers, excluded: [Run]) -> Size? {
  if excluded.is_empty() { return none }
  (values, present) = (merged(included.flat_map(values_of)), index_of(numbers.runs))
  var suspects = List<Run>()
  for width in 1..max_digits + 1 {
    suspects.append(suspects_among(values, present, excluded, 10.pow(width)))
  }

  if suspects.is_empty() { return none }
  find_first(excluded, suspects, present)
}

// Pads the included values to the width whose codes start at `limit`. Returns the runs that the
// exclusions of that width might meet, apart from those that are present in full.
fn suspects_among(values: [Run], present: Index, excluded: [Run], limit: Number) -> List<Run> {
  reach = Reach.of_all(excluded.filter_map(run => run.within(limit, 2 * limit - 1))) else return []
  values
    .filter_map(run => (try codes_between(run, 0, limit)).within(reach.low, reach.high))
    .filter(run => not has_all(present, run))
}

// Halves the list, since trying its runs one by one would check their overlaps again and again.
fn find_first(excluded: [Run], suspects: [Run], present: Index) -> Size? {
  if not share_absent(merged(excluded), suspects, present) { return none }
  if excluded.size == 1 { return 0 }
  half = excluded.size / 2
  if find_first(excluded[..half], suspects, present) is some(at) { return at }
  half + try find_first(excluded[half..], suspects, present)
}

// Whether both lists have a number that isn't present.
fn share_absent(a: [Run], b: [Run], present: Index) -> Bool {
  // A long list is mostly of short runs, which are the quickest to look up.
  (shorter, longer) = if a.size <= b.size { (a, b) } else { (b, a) }
  index = index_of(shorter)
  longer.any(run => parts_in(index, run).any(part => not has_all(present, part)))
}

fn has_all(present: Index, run: Run) -> Bool { is_filled_by(run, parts_in(present, run)) }

fn index_of(runs: [Run]) -> Index { Index(runs.map(run => Entry { run, branch: 0, weight: 1 })) }

fn parts_in(index: Index, run: Run) -> List<Run> {
  var found = List<Entry>()
  index.find_shared(run, edit found)
  found.map(entry => entry.run)
}

// Makes one run of those that overlap and have the same step. Others may still overlap.
fn merged(take runs: List<Run>) -> List<Run> {
  runs.sort_by(run => (run.step, run.first % run.step, run.first))
  var kept = List<Run>()
  for run in runs {
    if kept.last() is some(previous) and previous.step == run.step and previous.has(run.first) {
      kept[kept.size - 1] = Run(previous.first, max(previous.last, run.last), run.step)
    } else {
      kept.push(run)
    }
  }

  kept
}
