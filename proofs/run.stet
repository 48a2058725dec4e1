part of run

proof fn is_multiple(divisor: Int, factor: Int, n: Int) {
  require divisor > 0, n == factor * divisor
  claim divides(divisor, n)
}

pub proof fn add_multiples(divisor: Int, a: Int, b: Int) {
  require divides(divisor, b)
  claim divides(divisor, a + b) == divides(divisor, a)

  if divides(divisor, a) { is_multiple(divisor, a / divisor + b / divisor, a + b) }
  if divides(divisor, a + b) { is_multiple(divisor, (a + b) / divisor - b / divisor, a) }
}

pub proof fn scale_multiple(divisor: Int, n: Int, factor: Int) {
  require divides(divisor, n)
  claim divides(divisor, n * factor)

  is_multiple(divisor, n / divisor * factor, n * factor)
}

pub proof fn divides_onward(a: Int, b: Int, c: Int) {
  require divides(a, b)
  claim if divides(b, c) { divides(a, c) }

  if divides(b, c) { scale_multiple(a, b, c / b) }
}

// In these, one series passes through a in steps of s, and the other through b in steps of t.

proof fn never_meet(a: Int, s: Int, b: Int, t: Int, divisor: Int, n: Int) {
  require divides(divisor, s), divides(divisor, t), not divides(divisor, b - a)
  claim not (divides(s, n - a) and divides(t, n - b))

  divides_onward(divisor, s, n - a)
  divides_onward(divisor, t, n - b)
  if divides(t, n - b) { add_multiples(divisor, b - a, n - b) }
}

proof fn do_meet(a: Int, s: Int, b: Int, t: Int, divisor: Int, x: Int, y: Int, meeting: Int) {
  require s > 0, t > 0, divides(divisor, s), divides(divisor, t), divisor == x * s + y * t
  require divides(divisor, b - a), t / divisor > 0
  require meeting == a + floor_remainder(x * ((b - a) / divisor), t / divisor) * s
  claim divides(s, meeting - a) and divides(t, meeting - b)

  d = (b - a) / divisor
  u = t / divisor
  v = s / divisor
  k = floor_remainder(x * d, u)
  q = (x * d - k) / u
  prove k == x * d - q * u
  prove u * s == v * t
  prove b - a == d * x * s + d * y * t
  is_multiple(s, k, meeting - a)
  is_multiple(t, -q * v - d * y, meeting - b)
}

spec fn floor_remainder(n: Int, d: Int) -> Int {
  if d <= 0 { 0 } else if n % d < 0 { n % d + d } else { n % d }
}

proof fn meet_again(
  a: Int,
  s: Int,
  b: Int,
  t: Int,
  divisor: Int,
  x: Int,
  y: Int,
  meeting: Int,
  n: Int,
) {
  require s > 0, t > 0, divides(divisor, s), divides(divisor, t), divisor == x * s + y * t
  require divides(s, meeting - a), divides(t, meeting - b)
  claim (divides(s, n - a) and divides(t, n - b)) == divides(s * (t / divisor), n - meeting)

  add_multiples(s, n - meeting, meeting - a)
  add_multiples(t, n - meeting, meeting - b)
  least_common_multiple(s, t, divisor, x, y, n - meeting)
}

proof fn least_common_multiple(s: Int, t: Int, divisor: Int, x: Int, y: Int, n: Int) {
  require s > 0, t > 0, divides(divisor, s), divides(divisor, t), divisor == x * s + y * t
  claim (divides(s, n) and divides(t, n)) == divides(s * (t / divisor), n)

  period = s * (t / divisor)
  prove period > 0
  prove period * divisor == s * t
  is_multiple(s, t / divisor, period)
  is_multiple(t, s / divisor, period)
  divides_onward(s, period, n)
  divides_onward(t, period, n)
  if divides(s, n) and divides(t, n) {
    p = n / s
    q = n / t
    prove n * divisor == (q * x + p * y) * (s * t)
    is_multiple(period, q * x + p * y, n)
  }
}

proof fn multiples_are_apart(divisor: Int, a: Int, b: Int) {
  require divides(divisor, a), divides(divisor, b)
  claim not a < b < a + divisor

  add_multiples(divisor, b - a, a)
}

proof fn lane_of_member(run: Run, holes: Run, n: Int) {
  require run.has(holes.first), divides(run.step, holes.step), n > holes.first - holes.step
  claim divides(run.step, n - run.first)
    == divides(run.step, (n - (holes.first - holes.step)) % holes.step)

  low = holes.first - holes.step
  add_multiples(run.step, n - holes.first, holes.first - run.first)
  add_multiples(run.step, n - holes.first, holes.step)
  scale_multiple(run.step, holes.step, (n - low) / holes.step)
  add_multiples(run.step, (n - low) % holes.step, holes.step * ((n - low) / holes.step))
}

proof fn lane_members(run: Run, holes: Run, offset: Int, first: Int, n: Int) {
  require run.has(holes.first),
    divides(run.step, holes.step),
    divides(run.step, offset),
    0 < offset < holes.step
  require first
    == if holes.first - holes.step + offset >= run.first {
      holes.first - holes.step + offset
    } else {
      holes.first + offset
    }

  claim (n >= first and divides(holes.step, n - first))
    == (n >= run.first
      and divides(run.step, n - run.first)
      and n > holes.first - holes.step
      and (n - (holes.first - holes.step)) % holes.step == offset)

  low = holes.first - holes.step
  if n > low {
    lane_of_member(run, holes, n)
    add_multiples(holes.step, n - holes.first - offset, holes.step)
    if divides(holes.step, n - low - offset) {
      multiples_are_apart(holes.step, n - low - offset, 0)
      multiples_are_apart(holes.step, 0, n - low - offset)
      division_is_unique(n - low, holes.step, (n - low - offset) / holes.step, offset)
    }

    if (n - low) % holes.step == offset {
      is_multiple(holes.step, (n - low) / holes.step, n - low - offset)
    }
  }
}

// `count_below` is right: it starts at 0, goes up by one at each member, and ends at the size.
pub proof fn count_below_counts(run: Run, n: Number) {
  claim run.count_below(n + 1) == run.count_below(n) + Int(run.has(n))

  if run.first < n <= run.last {
    offset = n - 1 - run.first
    if offset % run.step == run.step - 1 {
      division_is_unique(offset + 1, run.step, offset / run.step + 1, 0)
    } else {
      division_is_unique(offset + 1, run.step, offset / run.step, offset % run.step + 1)
    }
  }
}

pub proof fn member_at(run: Run, at: Int) {
  require 0 <= at < run.size()
  claim run.first + at * run.step <= run.last and run.has(run.first + at * run.step)
  claim run.count_below(run.first + at * run.step) == at
  claim run.count_below(run.first + at * run.step + 1) == at + 1

  mul_monotonic(at, run.size() - 1, run.step)
  division_is_unique(at * run.step, run.step, at, 0)
  if at > 0 {
    division_is_unique(at * run.step - 1, run.step, at - 1, run.step - 1)
  }

  count_below_counts(run, run.first + at * run.step)
}
