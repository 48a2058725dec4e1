import ./run { Run }

test "runs that interleave are visited in order" {
  var merge = Merge([
    Entry { run: Run(2, 8, 3), branch: 0, weight: 1 },
    Entry { run: Run.single(4), branch: 1, weight: 1 },
    Entry { run: Run(0, 9, 3), branch: 2, weight: 1 },
  ])

  for expected in [(0, 2), (2, 0), (3, 2), (4, 1), (5, 0), (6, 2), (8, 0), (9, 2)] {
    expect merge.next() is some((number, branch)) and (Int(number), Int(branch)) == expected
  }

  expect merge.next() is none
}
