test "a number is found among runs that interleave" {
  index = Index([
    Entry { run: Run(40, 45), branch: 2, weight: 1 },
    Entry { run: Run(0, 100, 50), branch: 0, weight: 1 },
    Entry { run: Run.single(70), branch: 3, weight: 1 },
    Entry { run: Run(1, 31, 10), branch: 1, weight: 1 },
  ])

  expect [0, 50, 100].all(n => index.find(n) == 0)
  expect index.find(21) == 1 and index.find(45) == 2 and index.find(70) == 3
  expect [-1, 2, 39, 46, 101].all(n => index.find(n) is none)
}

expect Index([]).find(0) is none

test "each number takes as many positions as its weight" {
  index = Index([
    Entry { run: Run(1, 5, 2), branch: 0, weight: 2 },
    Entry { run: Run(2, 4, 2), branch: 1, weight: 1 },
    Entry { run: Run.single(9), branch: 2, weight: 3 },
  ])

  expect index.weight() == 11 and index.weight_below(4) == 5
  expect List.filled_by(11, at => Int(index.number_at(at))) == [1, 1, 2, 3, 3, 4, 5, 5, 9, 9, 9]
}
