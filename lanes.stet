// Lanes are runs that have the same step and go side by side, as 1-901/100 and 2-902/100 do.
// Their ends don't tell them apart, so this has other ways to keep from trying each against every
// hole. Which way is chosen only affects speed.
import ./reach { Reach }
import ./run { Run, Step, covers, occurrences }

// With no more runs than this on one side, trying every pair is as quick.
pub const few = 16

// Some runs, with the holes that may meet them.
pub data Group { runs: List<Run>, holes: List<Run> }

// Halves some lanes by the remainders of their members, unless most of the holes meet both halves.
// A third group has the runs with other steps.
pub fn split_by_remainder(runs: [Run], holes: [Run]) -> [Group; 3]? {
  claim if result is some(groups) {
    every group in groups { group.runs.size < runs.size and group.has_holes_of(holes) }
  }

  claim if result is some([a, b, c]) {
    every n: Int {
      occurrences(a.runs, n) + occurrences(b.runs, n) + occurrences(c.runs, n)
        == occurrences(runs, n)
    }
  }

  if min(runs.size, holes.size) <= few { return none }
  step = try usual_step(runs)
  (lanes, others) = (runs.filter(run => run.step == step), runs.filter(run => run.step != step))
  middle = try median(lanes.map(lane => lane.first % step))
  low = Group(lanes.filter(lane => lane.first % step < middle), holes)
  high = Group(lanes.filter(lane => lane.first % step >= middle), holes)
  if low.runs.is_empty() or high.runs.is_empty() { return none }
  if low.holes.size + high.holes.size > holes.size + holes.size / 2 { return none }
  [low, high, Group(others, holes)]
}

fn Group.new(take runs: List<Run>, holes: [Run]) -> Group {
  claim result.runs == old runs and result.has_holes_of(holes)

  // Earlier holes may have cut off some of the lanes' starts, which would blur their reach.
  whole = runs.map(run => Run(run.first % run.step, run.last, run.step))
  reach = Reach.of_all(whole) else return Group { runs, holes: [] }
  Group { runs, holes: holes.filter(hole => reach.may_meet(hole)) }
}

// Whether its holes take out just what all the holes would.
pub spec fn Group.has_holes_of(self, holes: [Run]) -> Bool {
  @holes.size <= holes.size and every n: Int {
    if covers(@runs, n) { covers(@holes, n) == covers(holes, n) }
  }
}

pub spec fn Group.left_of(self, n: Int) -> Int {
  if covers(@holes, n) { 0 } else { occurrences(@runs, n) }
}

// Returns the step that most of the runs have, if there is one and it isn't 1.
fn usual_step(runs: [Run]) -> Step? {
  if runs.count(run => run.step > 1) <= runs.size / 2 { return none }
  step = try median(runs.map(run => Int(run.step)))
  if runs.count(run => run.step == step) <= runs.size / 2 { return none }
  Step.of(step)
}

fn median(take values: List<Int>) -> Int? {
  values.sort_by_int(value => value)
  values.get(values.size / 2)
}
