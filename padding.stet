// Finds an exclusion that has a number which its bracket includes only with other padding.
//
// Uniting or subtracting runs can cut them into billions of pieces, so this only intersects them,
// and counts.
part proofs/padding

import ./index { Index }
import ./numbers { Numbers, is_filled_by }
import ./reach { Reach }
import ./run { Number, Run, all_within, covers, is_in, occurrences }
import ./spelling { codes_between, digits_in, has_value, is_code, max_digits, value_in, values_of }

// Returns the index of the first such run in `excluded`. `numbers` has the members of `included`.
pub fn find_mispadded(included: [Run], numbers: Numbers, excluded: [Run]) -> Size? {
  proved require every n: Int { numbers.has(n) == covers(included, n) }
  claim (result is not none) == any_mispadded(included, excluded)

  if excluded.is_empty() { return none }
  (values, present) = (merged(values_of(included)), Index.of_runs(numbers.runs))
  var suspects = List<Run>()
  for width in 1..max_digits + 1 {
    invariant every code: Int {
      if covers(suspects, code) { is_code(code) and covers(values, value_in(code)) }
    }

    invariant every code: Int {
      if covers(excluded, code) and is_mispadded(included, code) and digits_in(code).size < width {
        covers(suspects, code)
      }
    }

    limit = 10.pow(width)
    proof spelling.codes_with_width(width)
    suspects.append(suspects_among(values, present, excluded, limit))
  }

  if suspects.is_empty() { return none }
  find_first(excluded, suspects, present)
}

// Pads the included values to the width whose codes start at `limit`. Returns the runs that the
// exclusions of that width might meet, apart from those that are present in full.
fn suspects_among(values: [Run], present: Index, excluded: [Run], limit: Number) -> List<Run> {
  proved require has_no_repeats(present)
  claim every code: Int {
    if covers(result, code) { limit <= code < 2 * limit and covers(values, code - limit) }
  }

  claim every code: Int {
    if limit <= code < 2 * limit and covers(values, code - limit) and covers(excluded, code) {
      covers(result, code) or times_in(present, code) > 0
    }
  }

  reach = Reach.of_all(all_within(excluded, limit, 2 * limit - 1)) else return []
  padded = values.filter_map(run => codes_between(run, 0, limit))
  prove every code: Int {
    covers(padded, code) == (limit <= code < 2 * limit and covers(values, code - limit))
  }

  near = all_within(padded, reach.low, reach.high)

  var suspects = List<Run>()
  for at, run in near {
    invariant every code: Int {
      if covers(near[..at], code) { covers(suspects, code) or times_in(present, code) > 0 }
    }

    if not has_all(present, run) { suspects.push(run) }
  }

  suspects
}

// Halves the list, since trying its runs one by one would check their overlaps again and again.
fn find_first(excluded: [Run], suspects: [Run], present: Index) -> Size? {
  proved require has_no_repeats(present)
  claim (result is not none) == any n: Int { is_absent_from(present, excluded, suspects, n) }
  claim terminates

  if not share_absent(merged(excluded), suspects, present) { return none }
  if excluded.size == 1 { return 0 }
  half = excluded.size / 2

  // allow(deep-input): each level halves the list.
  if find_first(excluded[..half], suspects, present) is some(at) { return at }
  half + try find_first(excluded[half..], suspects, present)
}

// Whether both lists have a number that isn't present.
fn share_absent(a: [Run], b: [Run], present: Index) -> Bool {
  proved require has_no_repeats(present)
  claim result == any n: Int { is_absent_from(present, a, b, n) }

  // A long list is mostly of short runs, which are the quickest to look up.
  (shorter, longer) = if a.size <= b.size { (a, b) } else { (b, a) }
  tree = Index.of_runs(shorter)
  for at, run in longer {
    invariant every n: Int { not is_absent_from(present, longer[..at], shorter, n) }

    parts = tree.runs_shared_with([run])
    if parts.any(part => not has_all(present, part)) {
      prove any n: Int { covers(parts, n) and times_in(present, n) == 0 }
      prove any n: Int { is_absent_from(present, longer, shorter, n) }
      return true
    }
  }

  false
}

fn has_all(present: Index, run: Run) -> Bool {
  proved require has_no_repeats(present)
  claim result == every n: Int {
    if run.has(n) { times_in(present, n) > 0 }
  }

  is_filled_by(run, present.runs_shared_with([run]))
}

// Makes one run of those that overlap and have the same step. Others may still overlap.
fn merged(take runs: List<Run>) -> List<Run> {
  claim every n: Int { covers(result, n) == covers(old runs, n) }

  runs.sort_by(run => (run.step, run.first % run.step, run.first))
  var kept = List<Run>()
  for at, run in runs {
    invariant every n: Int { covers(kept, n) == covers(runs[..at], n) }

    if kept.last() is some(previous) and previous.step == run.step and previous.has(run.first) {
      kept[kept.size - 1] = Run(previous.first, max(previous.last, run.last), run.step)
    } else {
      kept.push(run)
    }
  }

  kept
}
