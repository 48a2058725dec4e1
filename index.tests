test "a number is found among runs that interleave" {
  index = Index([
    Entry { run: Run(40, 45), branch: 2 },
    Entry { run: Run(0, 100, 50), branch: 0 },
    Entry { run: Run.single(70), branch: 3 },
    Entry { run: Run(1, 31, 10), branch: 1 },
  ])

  expect [0, 50, 100].all(n => index.find(n) == 0)
  expect index.find(21) == 1 and index.find(45) == 2 and index.find(70) == 3
  expect [-1, 2, 39, 46, 101].all(n => index.find(n) is none)
}

expect Index([]).find(0) is none
