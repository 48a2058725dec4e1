type Small = Int where 0 <= it <= 70
type Amount = Int where 1 <= it <= 4
type Raise { from: Small, to: Small, amount: Amount }

fn Raise.run(self) -> Run { Run(min(@from, @to), max(@from, @to)) }

fn profile_of(raises: [Raise]) -> Frozen<Profile> {
  var profile = Profile.flat()
  for raise in raises { profile = raised(profile, [raise.run()], raise.amount) }
  profile
}

fn height_at(n: Int, raises: [Raise]) -> Int {
  raises.sum(raise => if raise.run().has(n) { Int(raise.amount) } else { 0 })
}

test "a range's bounds are its lowest and highest heights" (raises: List<Raise>, range: Raise) {
  heights = Numbers([range.run()]).members().map(n => i128(height_at(n, raises)))
  bounds = profile_of(raises).bounds_of([range.run()])
  expect heights.min() == bounds.least and heights.max() == bounds.most
}

test "levels tell apart just the heights in a band" (
  a: List<Raise>,
  b: List<Raise>,
  step: Amount,
  under: Amount,
  width: Amount,
) {
  (all, over) = (Numbers([Run(0, 70, step)]), under + width)
  levels = levels_of([profile_of(a), profile_of(b)], all, Band { under, over })
  expect levels.count(level => level.bounds.least < over) <= width
  for n in all.members() {
    height = height_at(n, a + b)
    [level] = levels.filter(each => each.numbers.members().has(n)) else panic("one level has it")
    expect level.bounds.least <= height <= level.bounds.most
    expect level.bounds.most <= under
      or level.bounds.least >= over
      or level.bounds == Bounds.exactly(height)
  }
}

fn depth_of(profile: Profile) -> Int {
  if profile.halves is some((a, b)) { 1 + max(depth_of(a.value), depth_of(b.value)) } else { 0 }
}

test "a profile stays shallow when its ranges come in order" {
  var profile = Profile.flat()
  for last in 0..1_000 { profile = raised(profile, [Run(0, last)], 1) }
  expect depth_of(profile.value) == 10
}
