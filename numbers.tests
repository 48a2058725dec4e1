type Small = Int where 0 <= it <= 60
type SmallStep = Int where 1 <= it <= 7

fn runs_of(drawn: [(Small, Small, SmallStep)]) -> List<Run> {
  drawn.map(((a, b, step)) => Run(min(a, b), max(a, b), step))
}

fn members(numbers: Numbers) -> List<Int> {
  numbers.runs.flat_map(run => List.filled_by(run.size(), i => run.first + i * run.step)).sorted()
}

test "runs that carry on from each other are joined" {
  expect Numbers([Run(4, 9), Run(1, 3), Run.single(10)]).runs == [Run(1, 10)]
  expect Numbers([Run.single(1), Run(4, 10, 3), Run(13, 19, 3)]).runs == [Run(1, 19, 3)]
  expect Numbers([Run.single(1), Run.single(3)]).runs.size == 2
}

test "interleaved runs are joined only if they leave no gap" {
  expect Numbers([Run(1, 9, 2), Run(2, 10, 2)]).runs == [Run(1, 10)]
  expect Numbers([Run(0, 60, 6), Run(3, 57, 6)]).runs == [Run(0, 60, 3)]
  expect Numbers([Run(1, 9, 2), Run(2, 12, 2)]).runs.size == 2
}

test "overlapping runs give each member once" (drawn: List<(Small, Small, SmallStep)>) {
  runs = runs_of(drawn)
  expected = List.filled_by(61, n => n).filter(n => runs.any(run => run.has(n)))
  expect members(Numbers(runs)) == expected and Numbers(runs).size == expected.size
}

test "a sparse run doesn't shatter a dense one that covers it" {
  all = Run(0, 1_000_000_000_000_000_000)
  expect Numbers([Run(0, all.last, 1_000_000_000), all]).runs == [all]
}

test "holes take out their own members and no others" (drawn: List<(Small, Small, SmallStep)>) {
  holes = runs_of(drawn)
  left = Numbers([Run(0, 60)]).without(holes)
  expected = List.filled_by(61, n => n).filter(n => not holes.any(hole => hole.has(n)))
  expect members(left) == expected and left.size == expected.size
}

test "many holes don't take quadratic time" {
  holes = List.filled_by(50_000, i => Run.single(i * 7919 % 50_000 * 3))
  expect Numbers([Run(0, 149_999)]).without(holes).runs.size == 50_000
}
