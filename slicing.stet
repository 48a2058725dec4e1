// Cuts a tree's points off in order, some at a time.
//
// It keeps its place by a point and not by a position. So a cut only visits the branches that it
// takes from, and can be further in than an Int can count.
part of blocks

// This is larger than any number, so the point `[beyond]` comes after all of a tree's.
const beyond = 1 << 61

// The points of a tree from `next` on. That's one of its points, or `[]` at the start, or
// `[beyond]` at the end.
pub type Remainder { pub readonly tree: Frozen<Blocks>, next: List<Int> }

pub fn Remainder.new(tree: Frozen<Blocks>) -> Remainder {
  Remainder { tree, next: if tree.is_empty() { [beyond] } else { [] } }
}

pub fn Remainder.is_empty(self) -> Bool { @next == [beyond] }

pub fn Remainder.skip(edit self, count: Int) {
  var steps = count
  if not @is_empty() { @next = @tree.walk(@next, edit steps) else [beyond] }
}

// Takes out as many points as there's room for, and subtracts their number from `room`.
pub fn Remainder.cut_off(edit self, edit room: Int) -> Frozen<Blocks> {
  require room >= 0

  end = if @is_empty() { [beyond] } else { @tree.walk(@next, edit room) else [beyond] }
  part = between(@tree, @next, end)
  @next = end
  part
}

// Returns the point that's `steps` after `start`, or none if the tree ends first. Either way, it
// subtracts from `steps` the points that it passed.
fn Blocks.walk(self, start: [Int], edit steps: Int) -> List<Int>? {
  var passed: i128 = 0
  if start is [first, ..] {
    at = @index.find(first) else panic("the tree has the point to start from")
    if @branches[at].rest.walk(start[1..], edit steps) is some(tail) { return [first] + tail }
    passed = @index.weight_below(first + 1)
  } else if @ends_here {
    if steps == 0 { return [] }
    steps -= 1
  }

  // A weight is only inexact if it's more than any Int, and then the walk never passes it.
  target = passed + steps
  if target >= @index.weight() {
    steps = Int(target - @index.weight())
    return none
  }

  number = @index.number_at(target)
  at = @index.find(number) else panic("number_at returns a member")
  tail = @branches[at].rest.point_at(target - @index.weight_below(number))
  steps = 0
  [number] + tail
}

// Returns the points from `low` up to, but not including, `high`.
fn between(tree: Frozen<Blocks>, low: [Int], high: [Int]) -> Frozen<Blocks> {
  if low.is_empty() and high == [beyond] { return tree }
  [last, ..] = high else return Frozen.of(Blocks.empty())
  first = low.first() else 0

  // Only the first and last numbers can lose some of their tails.
  var parts = tree.branches_within(if low.size > 1 { first + 1 } else { first }, last - 1)
  if low.size > 1 and first < last { parts.append(tree.edge(first, low[1..], [beyond])) }
  if high.size > 1 and first <= last {
    parts.append(
      tree.edge(last, if low.size > 1 and first == last { low[1..] } else { [] }, high[1..])
    )
  }

  Frozen.of(Blocks.new(tree.ends_here and low.is_empty(), parts, is_apart: true))
}

fn Blocks.branches_within(self, low: Int, high: Int) -> List<Branch> {
  span = Run(0, beyond - 1).within(low, high) else return []
  @shared_with(Numbers([span])).map(((at, numbers)) => Branch { numbers, rest: @branches[at].rest })
}

// Returns a branch for one number, if the tree has it, with just its tails between two points.
fn Blocks.edge(self, number: Int, low: [Int], high: [Int]) -> List<Branch> {
  at = @index.find(number) else return []
  [Branch { numbers: Numbers([Run.single(number)]), rest: between(@branches[at].rest, low, high) }]
}
