part of grid

// `m` is the number in the first row that's in n's lane.
proof fn joins(wider: Grid, a: Grid, b: Grid, n: Int, m: Int) {
  require wider.lane == a.lane, b.lane.step == a.lane.step, b.lane.size() == a.lane.size()
  require wider.row.first <= b.row.first, b.row.last <= wider.row.last
  require Int.min_value() <= n <= Int.max_value(), m == n - wider.row_of(n) * wider.lane.step
  require Int(wider.row.has(m)) == Int(a.row.has(m)) + Int(b.row.has(m))
  claim Int(wider.has(n)) == Int(a.has(n)) + Int(b.has(n))

  prove a.row_of(n) == wider.row_of(n)
}
