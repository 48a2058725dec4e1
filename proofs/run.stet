part of run

pub proof fn add_multiples(divisor: Int, a: Int, b: Int) {
  require divides(divisor, b)
  claim divides(divisor, a + b) == divides(divisor, a)
}

pub proof fn divides_onward(a: Int, b: Int, c: Int) {
  require divides(a, b)
  claim if divides(b, c) { divides(a, c) }
}

// In the next four, one series passes through a in steps of s, and the other through b in steps of
// t.

proof fn never_meet(a: Int, s: Int, b: Int, t: Int, divisor: Int, n: Int) {
  require divides(divisor, s), divides(divisor, t), not divides(divisor, b - a)
  claim not (divides(s, n - a) and divides(t, n - b))

  divides_onward(divisor, s, n - a)
}

proof fn do_meet(a: Int, s: Int, b: Int, t: Int, divisor: Int, x: Int, y: Int, meeting: Int) {
  require s > 0, t > 0, divides(divisor, s), divides(divisor, t), divisor == x * s + y * t
  require divides(divisor, b - a), t / divisor > 0
  require meeting == a + floor_remainder(x * ((b - a) / divisor), t / divisor) * s
  claim divides(s, meeting - a) and divides(t, meeting - b)
}

pub spec fn floor_remainder(n: Int, d: Int) -> Int {
  if d <= 0 { 0 } else if n % d < 0 { n % d + d } else { n % d }
}

proof fn meet_again(
  a: Int,
  s: Int,
  b: Int,
  t: Int,
  divisor: Int,
  x: Int,
  y: Int,
  meeting: Int,
  n: Int,
) {
  require s > 0, t > 0, divides(divisor, s), divides(divisor, t), divisor == x * s + y * t
  require divides(s, meeting - a), divides(t, meeting - b)
  claim (divides(s, n - a) and divides(t, n - b)) == divides(s * (t / divisor), n - meeting)

  add_multiples(s, n - meeting, meeting - a)
  least_common_multiple(s, t, divisor, x, y, n - meeting)
}

proof fn least_common_multiple(s: Int, t: Int, divisor: Int, x: Int, y: Int, n: Int) {
  require s > 0, t > 0, divides(divisor, s), divides(divisor, t), divisor == x * s + y * t
  claim (divides(s, n) and divides(t, n)) == divides(s * (t / divisor), n)
}

// A lane has the run's members that lie `offset` after a hole, or after where one would be.
proof fn lane_members(run: Run, holes: Run, offset: Int, first: Int, n: Int) {
  require run.has(holes.first),
    divides(run.step, holes.step),
    divides(run.step, offset),
    0 < offset < holes.step
  require first
    == if holes.first - holes.step + offset >= run.first {
      holes.first - holes.step + offset
    } else {
      holes.first + offset
    }

  claim (n >= first and divides(holes.step, n - first))
    == (n >= run.first
      and divides(run.step, n - run.first)
      and n > holes.first - holes.step
      and (n - (holes.first - holes.step)) % holes.step == offset)
}

// `count_below` goes up by one at each member, and nowhere else.
pub proof fn count_below_counts(run: Run, n: Number) {
  claim run.count_below(n + 1) == run.count_below(n) + Int(run.has(n))
}
