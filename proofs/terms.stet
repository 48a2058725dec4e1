// Shows that each term that the printer writes has the names of one block.
part of printer

// Whether each point makes a name with the shape.
pub spec fn has_shape(tree: Blocks, shape: [Text], room: Int) -> Bool {
  every point: List<Int> {
    if tree.holds(point) { are_parts(shape, point, room) }
  }
}

proof fn branch_has_shape(tree: Blocks, shape: [Text], room: Int, branch: Branch) {
  require has_shape(tree, shape, room), tree.branches.has(branch)
  claim shape.size >= 2 and spelling.is_shape(shape, room) and not branch.numbers.is_empty()
  claim are_codes(branch.numbers) and has_shape(branch.rest.value, shape[1..], room - 1)

  blocks.is_inhabited(branch.rest.value)
  first = branch.numbers.runs[0].first
  prove branch.numbers.has(first)
  point_has_shape(tree, shape, room, branch, first, branch.rest.some_point())
  prove every n: Int {
    if branch.numbers.has(n) { is_code(n) }
  } by {
    point_has_shape(tree, shape, room, branch, n, branch.rest.some_point())
  }

  prove every tail: List<Int> {
    if branch.rest.holds(tail) { are_parts(shape[1..], tail, room - 1) }
  } by {
    point_has_shape(tree, shape, room, branch, first, tail)
  }
}

proof fn point_has_shape(
  tree: Blocks,
  shape: [Text],
  room: Int,
  branch: Branch,
  n: Int,
  tail: [Int],
) {
  require has_shape(tree, shape, room),
    tree.branches.has(branch),
    0 <= n < 1 << 61,
    branch.numbers.has(n),
    branch.rest.holds(tail)
  claim shape.size >= 2
    and spelling.is_shape(shape, room)
    and is_code(n)
    and are_parts(shape[1..], tail, room - 1)

  prove tree.holds([n] + tail)

  blocks.is_shallow(tree, [n] + tail)
  prove are_parts(shape, [n] + tail, room)
  spelling.peel(shape, [n] + tail, room)
}
