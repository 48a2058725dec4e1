// A height for each number, which is raised a range at a time. Raising it, or finding the lowest
// and highest in a range, only follows the paths to that range's ends. Its copies share the rest.
// ridges.stet has an example of its use.
part proofs/profile

import ./bounds { Bounds, widest }
import ./numbers { Numbers }
import ./run { Run, covers, occurrences }

// A leaf adds `total` to the height of every number from `low` on, and a fork adds up its halves.
// So the height only changes from `low` to `high`. From `low` on, it stays within `bounds`.
pub type Profile {
  low: Int,
  high: Int,
  total: i128,
  bounds: Bounds,
  halves: (Frozen<Profile>, Frozen<Profile>)?,
}
  claim @low <= @high
  claim if @halves is some((a, b)) {
    @low == a.low
      and a.high < b.low
      and @high == b.high
      and @total == a.total + b.total
      and @bounds.least == min(a.bounds.least, a.total + b.bounds.least)
      and @bounds.most == max(a.bounds.most, a.total + b.bounds.most)
  } else {
    @low == @high and @bounds.least == @total and @bounds.most == @total
  }

pub spec fn Profile.height(self, n: Int) -> Int {
  if @halves is some((a, b)) { a.height(n) + b.height(n) } else if n >= @low { @total } else { 0 }
}

pub fn Profile.flat() -> Frozen<Profile> {
  claim every n: Int { result.height(n) == 0 }

  leaf(0, 0)
}

fn leaf(at: Int, total: i128) -> Frozen<Profile> {
  Frozen.of(Profile { low: at, high: at, total, bounds: Bounds.exactly(total), halves: none })
}

fn fork(a: Frozen<Profile>, b: Frozen<Profile>) -> Frozen<Profile> {
  proved require a.high < b.low

  bounds = a.bounds.joined_to(b.bounds.plus(Bounds.exactly(a.total)))
  Frozen.of(Profile { low: a.low, high: b.high, total: a.total + b.total, bounds, halves: (a, b) })
}

pub fn raised(profile: Frozen<Profile>, runs: [Run], amount: i128) -> Frozen<Profile> {
  proved require run.are_disjoint(runs), every each in runs { each.step == 1 }
  claim every n: Int {
    result.height(n) == profile.height(n) + if covers(runs, n) { amount } else { 0 }
  }

  var higher = profile
  for run in runs {
    higher = raised_from(raised_from(higher, run.first, amount), run.last + 1, -amount)
  }

  higher
}

// Each fork splits its numbers at the highest bit in which they differ, so it needs no balancing.
fn raised_from(profile: Frozen<Profile>, start: Int, amount: i128) -> Frozen<Profile> {
  claim result.low == min(profile.low, start) and result.high == max(profile.high, start)
  claim every n: Int {
    result.height(n) == profile.height(n) + if n >= start { amount } else { 0 }
  }

  is_far = not profile.low <= start <= profile.high
    and distance(start, profile.low) > distance(profile.high, profile.low)
  if not is_far and profile.halves is some((a, b)) {
    if start >= b.low or (start > a.high and distance(start, b.low) < distance(start, a.high)) {
      return fork(a, raised_from(b, start, amount))
    }

    return fork(raised_from(a, start, amount), b)
  }

  if start < profile.low { return fork(leaf(start, amount), profile) }
  if start > profile.high { return fork(profile, leaf(start, amount)) }
  leaf(start, profile.total + amount)
}

fn distance(a: Int, b: Int) -> Int { (a ^ b).bit_width() }

// Returns the lowest and highest heights between the ends of any of the runs.
pub fn Profile.bounds_of(self, runs: [Run]) -> Bounds {
  claim every n: Int {
    if covers(runs, n) { result.allow(@height(n)) }
  }

  widest(runs.map(run => @bounds_in(run.first, run.last)))
}

// Returns the lowest and highest heights from `first` to `last`.
fn Profile.bounds_in(self, first: Int, last: Int) -> Bounds {
  claim every n: Int {
    if first <= n <= last { result.allow(@height(n)) }
  } by {
    is_bounded(self, n)
  }

  if last < @low { return Bounds.exactly(0) }
  if first >= @high { return Bounds.exactly(@total) }
  if (first > @low or last < @high) and @halves is some((a, b)) {
    if last < b.low { return a.bounds_in(first, last) }
    later = b.bounds_in(max(first, b.low), last).plus(Bounds.exactly(a.total))
    return if first >= b.low { later } else { later.joined_to(a.bounds_in(first, last)) }
  }

  if first < @low { @bounds.joined_to(Bounds.exactly(0)) } else { @bounds }
}

// Returns a number after `first`, and up to `last`, at which the height may change. It's the one
// nearest the root, so cutting there leaves a smaller part of the profile on each side.
fn Profile.edge_in(self, first: Int, last: Int) -> Int? {
  if @halves is some((a, b)) {
    if last < b.low { return a.edge_in(first, last) }
    return if first < b.low { b.low } else { b.edge_in(first, last) }
  }

  if first < @low <= last { @low } else { none }
}

pub spec fn total_height(profiles: [Frozen<Profile>], n: Int) -> Int {
  profiles.sum(profile => profile.height(n))
}

// Part of a run, and what some profiles add up to there.
type Stretch { run: Run, bounds: Bounds }

// The heights that have to be told apart, which are those between these two.
pub data Band { under: i128, over: i128 }

fn Band.settles(self, bounds: Bounds) -> Bool {
  bounds.least == bounds.most or bounds.most <= @under or bounds.least >= @over
}

// Stretches with the same rank go together. Those far over the band are kept apart from those just
// over it, so that they aren't surveyed again each time that it rises.
fn Band.rank(self, bounds: Bounds) -> (i128, Int) {
  if bounds.least <= @over { return (max(bounds.least, @under), 0) }
  excess = bounds.least.checked_sub(@over) else i128.max_value()
  (@over, Int(min(excess, Int.max_value())).bit_width())
}

// Some numbers, and what some profiles add up to there.
pub data Level { numbers: Numbers, bounds: Bounds }

// Sorts numbers into those under a band, those at each height in it, and those over it.
pub fn levels_of(profiles: [Frozen<Profile>], numbers: Numbers, band: Band) -> List<Level> {
  claim every level in result { is_level(level, profiles, numbers) }
  claim every n: Int {
    if numbers.has(n) {
      any level in result { level.numbers.has(n) }
    }
  }

  var found = List<Stretch>()
  for done, run in numbers.runs {
    invariant are_true(found, profiles)
    invariant every n: Int { times_in(found, n) == occurrences(numbers.runs[..done], n) }

    survey(profiles, run, band, edit found)
  }

  groups = found.group_by(stretch => band.rank(stretch.bounds))
  var levels = List<Level>()
  for _, group in groups {
    invariant every level in levels { is_level(level, profiles, numbers) }
    invariant every rank, done in groups {
      every n: Int {
        if times_in(done, n) > 0 and not _rest.has(rank) {
          any level in levels { level.numbers.has(n) }
        }
      }
    }

    prove every n: Int { times_in(group, n) <= times_in(found, n) }
    prove every stretch in group { found.has(stretch) }
    prove are_true(group, profiles)
    level = level_of(group)
    prove is_level(level, profiles, numbers)
    levels.push(level)
  }

  prove every n: Int {
    if numbers.has(n) {
      any _, group in groups { times_in(group, n) > 0 }
    }
  } by {
    if found.first_where(stretch => stretch.run.has(n)) is some(stretch) {
      prove groups.get(band.rank(stretch.bounds)) is some(group) and group.has(stretch)
    }
  }

  levels
}

fn level_of(stretches: [Stretch]) -> Level {
  proved require every n: Int { times_in(stretches, n) <= 1 }
  claim every n: Int { result.numbers.has(n) == (times_in(stretches, n) > 0) }
  claim every each in stretches {
    result.bounds.least <= each.bounds.least and each.bounds.most <= result.bounds.most
  }

  runs = stretches.map(stretch => stretch.run)
  Level { numbers: Numbers.of_disjoint(runs), bounds: widest(stretches.map(each => each.bounds)) }
}

// Cuts a run into stretches that are each level, or all under the band, or all over it.
fn survey(profiles: [Frozen<Profile>], run: Run, band: Band, edit found: List<Stretch>) {
  proved require are_true(found, profiles)
  claim are_true(found, profiles)
  claim every n: Int {
    times_in(found, n) == times_in(old found, n) + Int(run.has(n))
  }

  var bounds = Bounds.exactly(0)
  for at, profile in profiles {
    invariant every n: Int {
      if run.has(n) { bounds.allow(total_height(profiles[..at], n)) }
    }

    bounds = bounds.plus(profile.bounds_in(run.first, run.last))
  }

  if not band.settles(bounds) {
    edges = profiles.filter_map(profile => profile.edge_in(run.first, run.last))
    edge = edges.first() else panic("a run that isn't level has an edge")

    // allow(may-not-terminate): each level has fewer edges, and a run with none is level.
    if run.within(run.first, edge - 1) is some(part) { survey(profiles, part, band, edit found) }
    if run.within(edge, run.last) is some(part) { survey(profiles, part, band, edit found) }
  } else if found.last() is some(last)
      and band.settles(last.bounds.joined_to(bounds))
      and last.run.joined_to(run) is some(longer) {
    found[found.size - 1] = Stretch { run: longer, bounds: last.bounds.joined_to(bounds) }
  } else {
    found.push(Stretch { run, bounds })
  }
}
