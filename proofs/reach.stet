part of reach

proof fn same_remainder(a: Int, b: Int, divisor: Int) {
  require divides(divisor, a - b)
  claim floor_remainder(a, divisor) == floor_remainder(b, divisor)
}

proof fn widens(part: Reach, whole: Reach, n: Int) {
  require whole.low <= part.low, part.high <= whole.high, part.last_start <= whole.last_start
  require divides(whole.step, part.step), Int.min_value() <= n <= Int.max_value()
  claim if part.has(n) { whole.has(n) }
}

// All of a run's members lie the same distance after a multiple of the step.
proof fn keeps_place(reach: Reach, members: Run, step: Int, n: Int) {
  require divides(step, reach.step), members.first == members.last or divides(step, members.step)
  require Int.min_value() <= n <= Int.max_value()
  claim if reach.has(n) and members.has(n) {
    floor_remainder(members.first - reach.low, step) <= reach.last_start - reach.low
  }

  if reach.has(n) and members.has(n) {
    same_remainder(n - reach.low, members.first - reach.low, step)
  }
}
