type Small = Int where 0 <= it <= 60
type SmallStep = Int where 1 <= it <= 12
type Drawn = (Small, Small, SmallStep)

fn run_of(drawn: Drawn) -> Run { Run(min(drawn.0, drawn.1), max(drawn.0, drawn.1), drawn.2) }

test "runs that interleave don't reach the numbers between them" {
  reach = Reach.of_all([Run(1, 901, 100), Run(3, 903, 100)]) else panic("there are two runs")
  expect [1, 2, 3, 101, 903].all(n => reach.has(n))
  expect [0, 4, 100, 904, 1001].all(n => not reach.has(n))
  expect reach.may_meet(Run(103, 903, 200)) and reach.may_meet(Run(50, 150))
  expect not reach.may_meet(Run(4, 904, 100)) and not reach.may_meet(Run(10, 1000, 10))
  expect not reach.may_meet(Run.single(500))
}

test "a reach never hides a member" (drawn: List<Drawn>, other: Drawn) {
  runs = drawn.map(each => run_of(each))
  reach = Reach.of_all(runs) else return
  for n in 0..=60 {
    if runs.any(run => run.has(n)) {
      expect reach.has(n) and (reach.may_meet(run_of(other)) or not run_of(other).has(n))
    }
  }
}
