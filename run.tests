// Every run within 0..=14.
fn small_runs() -> List<Run> {
  var runs = List<Run>()
  for first in 0..=14 {
    for last in first..=14 {
      for step in 1..=14 { runs.push_unique(Run(first, last, step)) }
    }
  }

  runs
}

fn members(run: Run?) -> List<Int> {
  found = run else return []
  List.filled_by(found.size(), i => found.first + i * found.step)
}

expect members(Run(3, 17, 4)) == [3, 7, 11, 15]
expect Run(3, 6, 4) == Run.single(3)
expect members(Run(3, 17, 4).within(4, 14)) == [7, 11]
expect Run(3, 17, 4).within(8, 10) is none

test "small runs share the members that their lists do" {
  runs = small_runs()
  for a in runs {
    for b in runs {
      in_b = members(b)
      expect members(a.shared_with(b)) == members(a).filter(n => in_b.has(n))
    }
  }
}

test "runs meet even if the product of their steps overflows an Int" {
  meeting = 1_000_000_000_000_000_003
  a = Run(meeting % 999_999_999_989, 2_000_000_000_000_000_000, 999_999_999_989)
  b = Run(meeting % 999_999_999_961, 2_000_000_000_000_000_000, 999_999_999_961)
  expect a.shared_with(b) == Run.single(meeting)
}

test "subtracting a small run leaves each other member once" {
  runs = small_runs()
  for a in runs {
    for b in runs {
      in_b = members(b)
      left = a.without(b).flat_map(piece => members(piece))
      expect left.sorted() == members(a).filter(n => not in_b.has(n))
    }
  }
}

test "subtracting takes few runs, whether the holes are many or far apart" {
  all = Run(1, 3_000_000_000_000)
  expect all.without(Run(3, all.last, 3)) == [Run(1, all.last, 3), Run(2, all.last, 3)]
  expect all.without(Run(10, all.last, 1_000_000_000_000)).size == 4
}
