type Small = Int where 0 <= it <= 90
type Count = Int where 1 <= it <= 5

fn grid_of(lanes: [Run]) -> Grid? {
  var grid = Grid.of(lanes[0])
  for lane in lanes[1..] { grid = try grid.joined_to(Grid.of(lane)) }
  grid
}

test "lanes only make a grid if they're alike, evenly apart and within one step" {
  expect grid_of([Run(1, 21, 10), Run(3, 23, 10), Run(5, 25, 10)])?.rows_in(Run(0, 23))
    == [Run(1, 5, 2), Run(11, 15, 2), Run(21, 23, 2)]

  last = each(Run(6, 26, 10), Run(5, 35, 10), Run(5, 25, 20), Run(3, 23, 10))
  expect grid_of([Run(1, 21, 10), Run(3, 23, 10), last]) is none
  expect grid_of([Run(1, 21, 10), Run(6, 26, 10), Run(11, 31, 10)]) is none
}

test "a grid's rows have what its lanes share with a run" (
  width: Count,
  spacing: Count,
  ends: (Small, Small),
  step: Count,
) {
  lanes = List.filled_by(width, at => Run(7, 49, 21).shifted(at * spacing))
  run = Run(min(ends.0, ends.1), max(ends.0, ends.1), step)
  rows = grid_of(lanes)?.rows_in(run) else panic("these lanes make a grid")
  for n in 0..=90 {
    expect rows.count(row => row.has(n)) == Int(run.has(n) and lanes.any(lane => lane.has(n)))
  }
}
