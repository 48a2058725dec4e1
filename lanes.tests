// These are the numbers up to a billion, apart from every 1,000th.
fn lanes() -> List<Run> { List.filled_by(999, i => Run(i + 1, 1_000_000_000, 1_000)) }

fn rows() -> List<Run> { List.filled_by(50, i => Run(i * 1_000 + 1, i * 1_000 + 999)) }

test "lanes only become rows where the short runs are" {
  turned = as_rows(lanes(), rows() + [Run(50_001, 500_000)]) else panic("each row meets every lane")
  expect turned == rows() + all_within(lanes(), 50_000, 1_000_000_000)
}

test "lanes stay as they are beside other lanes, or single numbers that are far apart" {
  expect as_rows(lanes(), lanes()) is none
  expect as_rows(lanes(), List.filled_by(5_000, i => Run.single(i * 10_007))) is none
}

test "each half of some lanes only gets the holes that can meet it" {
  holes = List.filled_by(999, i => Run.single(i * 1_001 + 1))
  groups = split_by_remainder(lanes(), holes) else panic("each hole is in one lane")
  expect groups.map(group => (group.runs.size, group.holes.size))
    == [(499, 499), (500, 500), (0, 0)]
  expect split_by_remainder(lanes(), rows()) is none
}

test "whichever side has lanes is turned, but holes are only turned once" {
  (long, short) = (lanes(), rows())
  expect arrange(long, HoleList { runs: short }) is :runs_as_rows(_)
  expect arrange(short, HoleList { runs: long }) is :holes_as_rows(_)
  expect arrange(short, HoleList { runs: long, were_turned: true }) is :as_they_are
  expect arrange(long, HoleList { runs: short[..few_runs] }) is :as_they_are
}
