fn block(axes: [Run]) -> Blocks { Blocks.product(axes.map(run => Numbers([run]))) }

test "a block has every combination of its axes" {
  grid = block([Run(1, 4), Run(10, 30, 10)])
  expect grid.count().to_u64() == 12
  expect grid.has([4, 20]) and not grid.has([5, 20]) and not grid.has([4, 21])
  expect not grid.has([4]) and not grid.has([4, 20, 0])
}

test "one empty axis empties a block" {
  expect Blocks.product([Numbers([Run(1, 4)]), Numbers([]), Numbers([Run(1, 4)])]) == Blocks.empty()
}

test "a count can be larger than an Int" {
  axis = Run(1, 1_000_000_000_000)
  expect block([axis, axis, axis]).count().decimal() == "1" + "0".repeat(36)
}
