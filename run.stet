// A run is an evenly spaced series of numbers, such as 3, 7, 11, 15. Runs are intersected and
// subtracted by arithmetic, without visiting their members.

part proofs/run

// There's room for a number of 18 digits with one more in front, and two of these add up in an Int.
pub type Number = Int where 0 <= it < 1 << 61
pub type Step = Int where 1 <= it < 1 << 61

pub type Run { pub readonly first: Number, pub readonly last: Number, pub readonly step: Step }
  claim @first <= @last and (@last - @first) % @step == 0

  // This leaves one way to write each run, so `==` compares their members.
  claim if @first == @last { @step == 1 }

// Returns the run that starts at `first` and goes as far as it can without passing `limit`.
pub fn Run.new(first: Number, limit: Number, step: Step = 1) -> Run {
  require first <= limit
  claim result.first == first
  claim every n: Int {
    result.has(n) == (first <= n <= limit and (n - first) % step == 0)
  }

  last = limit - (limit - first) % step
  Run { first, last, step: if first == last { 1 } else { step } }
}

pub fn Run.single(number: Number) -> Run { Run { first: number, last: number, step: 1 } }

pub fn Run.has(self, n: Int) -> Bool { @first <= n <= @last and (n - @first) % @step == 0 }

pub fn Run.size(self) -> Int { (@last - @first) / @step + 1 }

// How many members are less than n.
pub fn Run.count_below(self, n: Int) -> Int {
  if n <= @first { 0 } else if n > @last { @size() } else { (n - 1 - @first) / @step + 1 }
}

// Returns the members from `low` to `high`, or none if there aren't any.
pub fn Run.within(self, low: Int, high: Int) -> Run? {
  claim every n: Int { is_in(result, n) == (@has(n) and low <= n <= high) }

  if low > @last { return none }
  first = if low <= @first { @first } else { @last - (@last - low) / @step * @step }
  if first > high { return none }
  Run.new(first, min(high, @last), @step)
}

// Returns the part of each run from `low` to `high`.
pub fn all_within(runs: [Run], low: Int, high: Int) -> List<Run> {
  claim every n: Int {
    occurrences(result, n) == if low <= n <= high { occurrences(runs, n) } else { 0 }
  }

  var parts = List<Run>()
  for run in runs {
    if run.within(low, high) is some(part) { parts.push(part) }
  }

  parts
}

pub fn Run.shifted(self, distance: Number) -> Run {
  claim every n: Int { result.has(n) == (n >= distance and @has(n - distance)) }

  Run { first: @first + distance, last: @last + distance, step: @step }
}

pub fn Run.lowered(self, distance: Number) -> Run {
  claim every n: Int { result.has(n) == (0 <= n <= @last and @has(n + distance)) }

  Run { first: @first - distance, last: @last - distance, step: @step }
}

// Multiplies each member by `factor`, and then adds `distance`.
pub fn Run.scaled(self, factor: Step, distance: Number) -> Run {
  claim every n: Int {
    result.has(n)
      == (n >= distance and divides(factor, n - distance) and @has((n - distance) / factor))
  }

  Run.new(@first * factor + distance, @last * factor + distance, @step * factor)
}

// Returns one run with the members of both, if `next` carries on where this one stops. Two single
// numbers only join if they're consecutive, or any scattered list would pair up.
pub fn Run.joined_to(self, next: Run) -> Run? {
  claim if result is some(longer) {
    every n: Int { Int(longer.has(n)) == Int(@has(n)) + Int(next.has(n)) }
  }

  @joined_by(if @first < @last { @step } else { next.step }, next)
}

// Returns one run with the members of both, if they're all `step` apart.
pub fn Run.joined_by(self, step: Step, next: Run) -> Run? {
  claim if result is some(longer) {
    every n: Int { Int(longer.has(n)) == Int(@has(n)) + Int(next.has(n)) }
  }

  if @first < @last and @step != step { return none }
  if next.first != @last + step or (next.first < next.last and next.step != step) { return none }
  prove every n: Int { divides(step, n - @first) == divides(step, n - next.first) }

  Run.new(@first, next.last, step)
}

// Returns the members that both runs have, or none if there aren't any.
pub fn Run.shared_with(self, other: Run) -> Run? {
  claim every n: Int { is_in(result, n) == (@has(n) and other.has(n)) }

  low = max(@first, other.first)
  high = min(@last, other.last)
  if low > high { return none }
  if other.step == 1 { return @within(low, high) }
  if @step == 1 { return other.within(low, high) }

  (first, period) = try meetings(self, other, low)
  if first > high { return none }
  if period > high - first { return Run.single(Int(first)) }
  Run.new(Int(first), high, Int(period))
}

// Returns the members that aren't in `other`, as runs that have no member in common.
pub fn Run.without(self, other: Run) -> List<Run> {
  claim every n: Int { occurrences(result, n) == Int(@has(n) and not other.has(n)) }

  // The pieces are limited both by how many holes there are and by how far apart they are.
  claim if @shared_with(other) returns shared {
    result.size
      <= if shared is some(holes) { max(2, 1 + min(holes.size(), holes.step / @step)) } else { 1 }
  }

  holes = @shared_with(other) else return [self]
  if holes.first == holes.last { return @gaps_around(holes) }

  // Either way is exact, and this picks the one that makes fewer runs.
  if holes.size() < holes.step / @step { @gaps_around(holes) } else { @lanes_beside(holes) }
}

// Makes a run for each gap between the holes. So 1-300 without 100-200/100 is 1-99, 101-199,
// 201-300.
fn Run.gaps_around(self, holes: Run) -> List<Run> {
  claim every n: Int { occurrences(result, n) == Int(@has(n) and not holes.has(n)) }
  claim result.size <= holes.size() + 1

  var pieces = List<Run>(), hole: Int = holes.first
  if @within(@first, hole - 1) is some(before) { pieces.push(before) }
  while hole < holes.last {
    invariant holes.has(hole) and pieces.size <= 1 + (hole - holes.first) / holes.step
    invariant every n: Int {
      occurrences(pieces, n) == Int(n <= hole and @has(n) and not holes.has(n))
    }

    if @within(hole + 1, hole + holes.step - 1) is some(gap) { pieces.push(gap) }
    hole += holes.step
  }

  if @within(hole + 1, @last) is some(after) { pieces.push(after) }
  pieces
}

// Makes runs that have the holes' step, and lie beside them. So 1-300 without 3-300/3 is 1-298/3,
// 2-299/3.
fn Run.lanes_beside(self, holes: Run) -> List<Run> {
  proved require holes.first < holes.last,
    @has(holes.first),
    @has(holes.last),
    divides(@step, holes.step)
  claim every n: Int { occurrences(result, n) == Int(@has(n) and not holes.has(n)) }
  claim result.size <= holes.step / @step + 1

  // The lanes reach as far as they can on both sides, which often leaves nothing before or after
  // them.
  low = holes.first - holes.step
  high = holes.last + holes.step
  var pieces = List<Run>(), offset: Int = @step
  if @within(@first, low) is some(before) { pieces.push(before) }
  if @within(high, @last) is some(after) { pieces.push(after) }
  prove every n: Int {
    if @has(n) and n > low { divides(@step, (n - low) % holes.step) }
  }

  while offset < holes.step {
    invariant @step <= offset <= holes.step and divides(@step, offset)
    invariant pieces.size <= 1 + offset / @step
    invariant every n: Int {
      occurrences(pieces, n)
        == Int(@has(n) and (n <= low or n >= high or 0 < (n - low) % holes.step < offset))
    }

    first = if low + offset >= @first { low + offset } else { holes.first + offset }
    lane = Run.new(first, min(high - 1, @last), holes.step)
    prove every n: Int {
      lane.has(n) == (@has(n) and low < n < high and (n - low) % holes.step == offset)
    } by {
      lane_members(self, holes, offset, first, n)
    }

    prove every n: Int {
      if @has(n) and n > low { not offset < (n - low) % holes.step < offset + @step }
    }

    pieces.push(lane)
    offset += @step
  }

  pieces
}

// By the Chinese remainder theorem, two endless series meet at even intervals, or never. This
// returns their first meeting at or after `low`, and the interval.
fn meetings(a: Run, b: Run, low: Number) -> (i128, i128)? {
  claim if result is some((first, period)) { low <= first < low + period }
  claim every n: Int {
    (divides(a.step, n - a.first) and divides(b.step, n - b.first))
      == (result is some((first, period)) and divides(period, n - first))
  }

  (divisor, factor, other_factor) = bezout(a.step, b.step)
  distance = b.first - a.first
  if distance % divisor != 0 {
    prove every n: Int {
      not (divides(a.step, n - a.first) and divides(b.step, n - b.first))
    } by {
      never_meet(a.first, a.step, b.first, b.step, divisor, n)
    }

    return none
  }

  steps_in_period = b.step / divisor
  period = i128(a.step) * steps_in_period
  meeting = a.first + (i128(factor) * (distance / divisor)).floor_mod(steps_in_period) * a.step
  first = low + (meeting - low).floor_mod(period)
  prove every n: Int {
    (divides(a.step, n - a.first) and divides(b.step, n - b.first)) == divides(period, n - first)
  } by {
    do_meet(a.first, a.step, b.first, b.step, divisor, factor, other_factor, meeting)
    meet_again(a.first, a.step, b.first, b.step, divisor, factor, other_factor, meeting, n)
    add_multiples(period, n - first, first - meeting)
  }

  (first, period)
}

// Returns the greatest common divisor, and the x and y for which it equals x * a + y * b.
fn bezout(a: Step, b: Number) -> (Step, Int, Int) {
  claim terminates
  claim divides(result.0, a) and divides(result.0, b)
  claim result.0 == result.1 * a + result.2 * b
  decreases b

  if b == 0 { return (a, 1, 0) }

  // allow(deep-input): Euclid's algorithm takes under 90 steps on numbers of this size.
  (divisor, x, y) = bezout(b, a % b)
  (divisor, y, x - a / b * y)
}

pub spec fn divides(divisor: Int, n: Int) -> Bool { divisor > 0 and n % divisor == 0 }

pub spec fn is_in(run: Run?, n: Int) -> Bool { run is some(found) and found.has(n) }

// How many of the runs have n as a member.
pub spec fn occurrences(runs: [Run], n: Int) -> Int { runs.count(run => run.has(n)) }

pub spec fn covers(runs: [Run], n: Int) -> Bool { occurrences(runs, n) > 0 }

pub spec fn are_disjoint(runs: [Run]) -> Bool {
  every n: Int { occurrences(runs, n) <= 1 }
}
