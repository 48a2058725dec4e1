// Lanes are runs that have the same step and go side by side, as 1-901/100 and 2-902/100 do.
// Their ends don't tell them apart, so this has other ways to keep from trying each against every
// hole. Which way is chosen only affects speed.
import ./grid { Grid, lanes_met }
import ./reach { Reach }
import ./run { Run, Step, all_within, covers, occurrences }

// With no more runs than this on one side, trying every pair is as quick as anything cleverer.
const few_runs = 16

// A run is short beside some lanes if it spans fewer than this many of their rows.
const short_span = 16

// Turning lanes into rows has to save this many steps for each lane that it reads or row it makes.
const saving_ratio = 16

// Nor may it make more rows than this for each run that cuts across them.
const max_rows_per_run = 16

// Runs to take out of others. If they were turned from lanes into rows, they're never turned again,
// or that might go on forever.
pub data HoleList { runs: [Run], were_turned: Bool = false }

// Some runs, with the holes that may meet them.
pub data Group { runs: List<Run>, holes: List<Run> }

// How to arrange some runs and their holes, so that halving the holes sets most of the runs aside.
// By itself, that does nothing to set lanes aside, or rows if it's the holes that are lanes.
pub type Arrangement =
  | as_they_are
  | runs_as_rows(List<Run>)
  | holes_as_rows(List<Run>)
  | in_groups(List<Group>)

pub fn arrange(runs: [Run], holes: HoleList) -> Arrangement {
  if min(runs.size, holes.runs.size) <= few_runs { return :as_they_are }
  if as_rows(runs, holes.runs) is some(rows) { return :runs_as_rows(rows) }
  if not holes.were_turned and as_rows(holes.runs, runs) is some(rows) {
    return :holes_as_rows(rows)
  }

  if split_by_remainder(runs, holes.runs) is some(groups) { return :in_groups(groups) }
  :as_they_are
}

// Halves some lanes by the remainders of their members, unless most of the holes meet both halves.
// A third group has the runs with other steps.
fn split_by_remainder(runs: [Run], holes: [Run]) -> List<Group>? {
  claim if result is some(groups) {
    every group in groups { group.runs.size < runs.size and group.has_holes_of(holes) }
  }

  claim if result is some(groups) {
    every n: Int {
      groups.sum(group => occurrences(group.runs, n)) == occurrences(runs, n)
    }
  }

  // Where the holes are lanes too, halving those does as well.
  if (try Reach.of_all(holes)).has_lanes() { return none }
  step = try usual_step(runs)
  (lanes, others) = (runs.filter(run => run.step == step), runs.filter(run => run.step != step))
  middle = try median(lanes.map(lane => lane.first % step))
  low = Group(lanes.filter(lane => lane.first % step < middle), holes)
  high = Group(lanes.filter(lane => lane.first % step >= middle), holes)
  if low.runs.is_empty() or high.runs.is_empty() { return none }
  if low.holes.size + high.holes.size > holes.size + holes.size / 2 { return none }

  // Each run is in just one of the three groups.
  prove every n: Int {
    occurrences(runs, n) == occurrences(lanes, n) + occurrences(others, n)
  }

  prove every n: Int {
    occurrences(lanes, n) == occurrences(low.runs, n) + occurrences(high.runs, n)
  }

  [low, high, Group(others, holes)]
}

fn Group.new(take runs: List<Run>, holes: [Run]) -> Group {
  claim result.runs == old runs and result.has_holes_of(holes)

  // Earlier holes may have cut off some of the lanes' starts, which would blur their reach.
  whole = runs.map(run => Run(run.first % run.step, run.last, run.step))
  reach = Reach.of_all(whole) else return Group { runs, holes: [] }
  Group { runs, holes: holes.filter(hole => reach.may_meet(hole)) }
}

// Whether its holes take out just what all the holes would.
pub spec fn Group.has_holes_of(self, holes: [Run]) -> Bool {
  @holes.size <= holes.size and every n: Int {
    if covers(@runs, n) { covers(@holes, n) == covers(holes, n) }
  }
}

// Turns the lanes among `runs` into rows, just where many of the others cut across them. Returns
// none if that would save little, or make many more rows than there are others.
fn as_rows(runs: [Run], others: [Run]) -> List<Run>? {
  claim if result is some(turned) {
    every n: Int { occurrences(turned, n) == occurrences(runs, n) }
  }

  Turn { step, window, most_rows } = try plan_turn(runs, others)
  lanes = runs.filter(run => run.step == step)
  grids = grids_of(all_within(lanes, window.first, window.last))
  if grids.sum(grid => i128(grid.row_count(window))) > most_rows { return none }

  runs.filter(run => run.step != step)
    + all_within(lanes, 0, window.first - 1)
    + rows_of(grids, window)
    + all_within(lanes, window.last + 1, Int.max_value())
}

// The lanes with this step are worth turning inside the window, if they make at most so many rows.
type Turn { step: Step, window: Run, most_rows: i128 }

// Weighs what rows would save against what they'd cost, without making any.
fn plan_turn(runs: [Run], others: [Run]) -> Turn? {
  claim if result is some(turn) { turn.window.step == 1 }

  step = try usual_step(runs)

  // Only the short ones say where, or each turn could cut a long one into rows that call for more.
  short = others.filter(run => (run.last - run.first) / short_span < step)
  if short.size <= few_runs { return none }
  lanes = runs.filter(run => run.step == step)
  whole = try Reach.of_all(lanes)
  Reach { low, high, .. } = try Reach.of_all(all_within(short, whole.low, whole.high))

  crossing = all_within(others, low, high)
  saving = crossing.sum(run => i128(saving_for(run, lanes.size, step)))
  most_rows = min(saving / saving_ratio - lanes.size, max_rows_per_run * crossing.size)
  if (high - low) / step >= most_rows { return none }
  Turn { step, window: Run(low, high), most_rows }
}

// After a turn, a run would cut the rows that it spans, in place of the lanes that it meets.
fn saving_for(run: Run, lane_count: Size, step: Step) -> Int {
  min(lane_count, lanes_met(run, step)) - (run.last - run.first) / step
}

fn rows_of(grids: [Grid], window: Run) -> List<Run> {
  claim every n: Int {
    occurrences(result, n) == if window.has(n) { times_in(grids, n) } else { 0 }
  }

  var rows = List<Run>()
  for grid in grids { rows.append(grid.rows_in(window)) }

  rows
}

fn grids_of(take lanes: List<Run>) -> List<Grid> {
  claim every n: Int { times_in(result, n) == occurrences(old lanes, n) }

  lanes.sort_by_int(lane => lane.first)
  var grids = List<Grid>()
  for at, lane in lanes {
    invariant every n: Int { times_in(grids, n) == occurrences(lanes[..at], n) }

    if grids.last() is some(previous) and previous.joined_to(Grid.of(lane)) is some(wider) {
      grids[grids.size - 1] = wider
    } else {
      grids.push(Grid.of(lane))
    }
  }

  grids
}

spec fn times_in(grids: [Grid], n: Int) -> Int { grids.count(grid => grid.has(n)) }

// Returns the step that most of the runs have, if there is one and it isn't 1.
fn usual_step(runs: [Run]) -> Step? {
  if runs.count(run => run.step > 1) <= runs.size / 2 { return none }
  step = try median(runs.map(run => Int(run.step)))
  if runs.count(run => run.step == step) <= runs.size / 2 { return none }
  Step.of(step)
}

fn median(take values: List<Int>) -> Int? {
  values.sort_by_int(value => value)
  values.get(values.size / 2)
}
