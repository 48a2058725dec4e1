// Cuts a tree's points off in order, some at a time.
//
// It keeps its place by a point and not by a position. So a cut only visits the branches that it
// takes from, and can be further in than an Int can count.
part of blocks

// This is larger than any number, so the point `[beyond]` comes after all of a tree's.
const beyond = 1 << 61

// The points of a tree from `next` on. That's one of its points, or `[]` at the start, or
// `[beyond]` at the end.
pub type Remainder { pub readonly tree: Frozen<Blocks>, next: List<Int> }
  claim is_stop(@tree.value, @next)

// How many of the tree's points are gone.
pub spec fn Remainder.passed(self) -> Int {
  claim 0 <= result <= @tree.exact_count()

  proof stop_divides(@tree.value, @next)

  @tree.exact_rank(@next)
}

pub fn Remainder.new(tree: Frozen<Blocks>) -> Remainder {
  claim result.tree == tree and result.passed() == 0

  Remainder { tree, next: if tree.is_empty() { [beyond] } else { [] } }
}

pub fn Remainder.is_empty(self) -> Bool {
  claim result == (@passed() == @tree.exact_count())

  proof stop_divides(@tree.value, @next)
  @next == [beyond]
}

// Passes up to `steps` points, and subtracts their number from it.
pub fn Remainder.skip(edit self, edit steps: Int) {
  require steps >= 0
  claim @tree == old @tree
  claim @passed() == min((old self).passed() + old steps, @tree.exact_count())
  claim @passed() + steps == (old self).passed() + old steps

  if not @is_empty() { @next = @tree.walk(@next, edit steps) else [beyond] }
}

// Takes out as many points as there's room for, and subtracts their number from `room`.
pub fn Remainder.cut_off(edit self, edit room: Int) -> Frozen<Blocks> {
  require room >= 0
  claim @tree == old @tree
  claim @passed() == min((old self).passed() + old room, @tree.exact_count())
  claim @passed() + room == (old self).passed() + old room
  claim every point: List<Int> {
    result.holds(point)
      == (@tree.holds(point) and (old self).passed() <= @tree.exact_rank(point) < @passed())
  }

  start = @next
  @skip(edit room)
  proof stop_divides(@tree.value, start)
  proof stop_divides(@tree.value, @next)
  between(@tree, start, @next)
}

// Returns the point that's `steps` after `start`, or none if the tree ends first. Either way, it
// subtracts from `steps` the points that it passed.
fn Blocks.walk(self, start: [Int], edit steps: Int) -> List<Int>? {
  proved require steps >= 0, start.is_empty() or @holds(start)
  claim if result is some(found) {
    @holds(found) and steps == 0 and @exact_rank(found) == @exact_rank(start) + old steps
  } else {
    steps >= 0 and @exact_count() + steps == @exact_rank(start) + old steps
  }

  proof count_ends(self)
  proof weight_ends(self)
  var low = 0
  if start is [first, ..] {
    proof index_leads(self, first)
    at = @index.find(first) else panic("the tree has the point to start from")
    proof leads_on(self, at, first)
    proof exact_rank_through(self, start)
    if @branches[at].rest.walk(start[1..], edit steps) is some(tail) { return [first] + tail }
    low = first + 1
  } else if @ends_here {
    if steps == 0 { return [] }
    steps -= 1
  }

  prove Int(@ends_here) + count_below(@branches, low) + steps == @exact_rank(start) + old steps

  // A weight is only inexact if it's more than any Int, and then the walk never passes it.
  target = @index.weight_below(low) + steps
  if target >= @index.weight() {
    proof weights_agree(self, low, beyond)
    steps = Int(target - @index.weight())
    return none
  }

  number = @index.number_at(target)
  proof index_leads(self, number)
  at = @index.find(number) else panic("number_at returns a member")
  tail = @branches[at].rest.point_at(target - @index.weight_below(number))
  proof leads_on(self, at, number)
  proof if number < low { total_grows(@index.entries(), number + 1, low) }
  proof weights_agree(self, low, number)
  proof rank_is_exact(@branches[at].rest.value, tail)
  steps = 0
  [number] + tail
}

// Returns the points from `low` up to, but not including, `high`.
fn between(tree: Frozen<Blocks>, low: [Int], high: [Int]) -> Frozen<Blocks> {
  claim every point: List<Int> {
    result.holds(point) == (tree.holds(point) and not is_less(point, low) and is_less(point, high))
  }

  if low.is_empty() and high == [beyond] { return tree }
  [last, ..] = high else return Frozen.of(Blocks.empty())
  first = low.first() else 0

  // Only the first and last numbers can lose some of their tails.
  middle = tree.branches_within(if low.size > 1 { first + 1 } else { first }, last - 1)
  start = if low.size > 1 and first < last { tree.edge(first, low[1..], [beyond]) } else { [] }
  end = if high.size > 1 and first <= last {
    tree.edge(last, if low.size > 1 and first == last { low[1..] } else { [] }, high[1..])
  } else {
    []
  }

  parts = middle + start + end

  prove every point: List<Int> {
    if point.size > 0 {
      lead_to(parts, point)
        == (tree.holds(point) and not is_less(point, low) and is_less(point, high))
    }
  }

  Frozen.of(Blocks.new(tree.ends_here and low.is_empty(), parts, is_apart: true))
}

fn Blocks.branches_within(self, low: Int, high: Int) -> List<Branch> {
  claim are_within(result, self, low, high)

  span = Run(0, beyond - 1).within(low, high) else return []
  shared = @shared_with(Numbers([span]))
  parts = shared.map(((at, numbers)) => Branch { numbers, rest: @branches[at].rest })
  prove every point: List<Int> {
    if point.size > 0 and low <= point[0] <= high and @holds(point) { lead_to(parts, point) }
  } by {
    if @branches.find_where(branch => branch.numbers.has(point[0])) is some(at) {
      prove any found in shared { found.0 == at }
      if shared.find_where(found => found.0 == at) is some(i) {
        rank_through(self, at, point)
        prove parts[i].numbers.has(point[0]) and parts[i].rest.holds(point[1..])
      }
    }
  }

  parts
}

// Returns a branch for one number, if the tree has it, with just its tails between two points.
fn Blocks.edge(self, number: Int, low: [Int], high: [Int]) -> List<Branch> {
  claim result.size <= 1 and every part in result {
    every n: Int { part.numbers.has(n) == (n == number) }
  }

  claim every point: List<Int> {
    lead_to(result, point)
      == (point.size > 0
        and point[0] == number
        and @holds(point)
        and not is_less(point[1..], low)
        and is_less(point[1..], high))
  }

  proof index_leads(self, number)
  at = @index.find(number) else return []

  [Branch { numbers: Numbers([Run.single(number)]), rest: between(@branches[at].rest, low, high) }]
}
