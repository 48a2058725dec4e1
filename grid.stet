// A grid is some lanes of the same length that start evenly apart, as 1-201/100, 2-202/100 and
// 3-203/100 do. Read the other way, it's the rows 1-3, 101-103 and 201-203.
//
// Leaving out a step makes lanes or rows, whichever are fewer. Every row meets every lane, so where
// one set has lanes and another has rows, the lanes have to be read as rows too.
part proofs/grid

import ./run { Run, Step, occurrences }

// A run whose ends are closer than this meets few lanes, so it isn't worth reading them as rows.
const min_crossing_length = 16

// A run that's longer than a row has to meet this many lanes for each row that's read, since rows
// that are barely fewer can cost more later.
const min_lanes_per_row = 16

// It has its first row and its first lane.
pub type Grid { row: Run, lane: Run }
  claim @row.first == @lane.first and @row.last - @row.first < @lane.step

pub spec fn Grid.has(self, n: Int) -> Bool {
  n >= @row.first and @row_of(n) < @lane.size() and @row.has(n - @row_of(n) * @lane.step)
}

pub fn Grid.of(lane: Run) -> Grid {
  claim every n: Int { result.has(n) == lane.has(n) }

  Grid { row: Run.single(lane.first), lane }
}

// Returns one grid with the members of both, if the lanes of `next` carry on from these.
pub fn Grid.joined_to(self, next: Grid) -> Grid? {
  claim if result is some(wider) {
    every n: Int { Int(wider.has(n)) == Int(@has(n)) + Int(next.has(n)) }
  }

  if next.lane.step != @lane.step or next.row.last - @row.first >= @lane.step { return none }
  if next.lane.last - next.lane.first != @lane.last - @lane.first { return none }
  row = try @row.joined_by(try Step.of(next.row.first - @row.last), next.row)
  wider = Grid { row, lane: @lane }
  prove every n: Int { Int(wider.has(n)) == Int(@has(n)) + Int(next.has(n)) } by {
    if Int.of(n - wider.row_of(n) * @lane.step) is some(m) {
      prove Int(row.has(m)) == Int(@row.has(m)) + Int(next.row.has(m))
      joins(wider, self, next, n, m)
    }
  }

  wider
}

// Returns the members that are also in `run`, with a run for each row that has some.
pub fn Grid.rows_in(self, run: Run) -> List<Run> {
  claim every n: Int { occurrences(result, n) == Int(@has(n) and run.has(n)) }

  (start, end) = @rows_near(run)
  var rows = List<Run>()
  for at in start..end {
    invariant every n: Int {
      occurrences(rows, n) == Int(@has(n) and run.has(n) and @row_of(n) < at)
    }

    row = @row.shifted(at * @lane.step)

    if row.shared_with(run) is some(part) { rows.push(part) }
  }

  rows
}

// The most runs that `rows_in` would give.
pub fn Grid.row_count(self, run: Run) -> Int {
  (start, end) = @rows_near(run)
  end - start
}

// Returns the index of the first row that `run` may meet, and the one after the last.
fn Grid.rows_near(self, run: Run) -> (Int, Int) {
  claim 0 <= result.0 <= result.1 <= @lane.size()
  claim every n: Int {
    if @has(n) and run.has(n) { result.0 <= @row_of(n) < result.1 }
  }

  (min(@row_of(run.first), @lane.size()), min(@row_of(run.last) + 1, @lane.size()))
}

fn Grid.row_of(self, n: Int) -> Int { (max(n, @row.first) - @row.first) / @lane.step }

// Whether `run` meets enough more lanes than rows that it's better to read the grid as rows.
pub fn Grid.is_crossed_by(self, run: Run) -> Bool {
  if run.last - run.first < min_crossing_length { return false }
  (rows, lanes) = (@row_count(run), min(@row.size(), lanes_met(run, @lane.step)))
  if run.last - run.first < @lane.step { rows < lanes } else { rows <= lanes / min_lanes_per_row }
}

// The most lanes with some step that a run can meet.
pub fn lanes_met(run: Run, step: Step) -> Int { min(run.size(), step / step.gcd(run.step)) }
