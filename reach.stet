// Sums up where the members of some runs can lie, so that a search can pass over all of them at
// once. Their ends alone won't do, since runs that interleave all have much the same ends.
part proofs/reach

import ./run { Number, Run, Step, covers, divides, floor_remainder }

// Lanes whose starts are no further apart than this are few, so each is quick to look up.
const narrow_spread = 16

// The runs lie between `low` and `high`. They start between `low` and `last_start`, and go on in
// multiples of `step`. So 1-901/100 and 3-903/100 reach 1-3, 101-103 and so on.
pub data Reach { low: Number, high: Number, last_start: Number, step: Step }

pub fn Reach.has(self, n: Int) -> Bool {
  @low <= n <= @high and (n - @low) % @step <= @last_start - @low
}

pub fn Reach.of(run: Run) -> Reach {
  Reach { low: run.first, high: run.last, last_start: run.first, step: run.step }
}

// Returns none if there are no runs.
pub fn Reach.of_all(runs: [Run]) -> Reach? {
  claim (result is none) == runs.is_empty()
  claim if result is some(reach) {
    every n: Int {
      if covers(runs, n) { reach.has(n) }
    }
  }

  var reach = Reach.of(try runs.first())
  for run in runs { reach = reach.joined_to(Reach.of(run)) }

  reach
}

pub fn Reach.joined_to(self, other: Reach) -> Reach {
  claim result.low == min(@low, other.low) and result.high == max(@high, other.high)
  claim every n: Int {
    if @has(n) or other.has(n) { result.has(n) }
  } by {
    widens(self, result, n)
    widens(other, result, n)
  }

  Reach {
    low: min(@low, other.low),
    high: max(@high, other.high),
    last_start: max(@last_start, other.last_start),
    step: shared_step(@step, other.step),
  }
}

// If this is false, none of the runs has a member of this one.
pub fn Reach.may_meet(self, run: Run) -> Bool {
  claim every n: Int {
    if @has(n) and run.has(n) { result }
  }

  if run.last < @low or @high < run.first { return false }
  if @last_start - @low >= @step - 1 { return true }

  // A short run can fall between the places that are reached.
  place = (run.first - @low).floor_mod(@step)
  if place <= @last_start - @low { return true }
  if place + (run.last - run.first) < @step { return false }

  step = shared_step(@step, run.step)
  prove every n: Int {
    if @has(n) and run.has(n) {
      floor_remainder(run.first - @low, step) <= @last_start - @low
    }
  } by {
    keeps_place(self, run, step, n)
  }

  step == 1 or (run.first - @low).floor_mod(step) <= @last_start - @low
}

// Whether these runs go side by side, and it's quicker to look the other's up among them than the
// reverse. That's so unless those go side by side too, and are many and long.
pub fn Reach.passes_over(self, other: Reach) -> Bool {
  is_wide = other.last_start - other.low > narrow_spread and other.high - other.low >= @step
  @has_lanes() and not (other.has_lanes() and is_wide)
}

// Whether all the runs start within one step.
pub fn Reach.has_lanes(self) -> Bool { @last_start - @low < @step }

fn shared_step(a: Step, b: Step) -> Step {
  if a == b or a == 1 { a } else { a.gcd(b) }
}
