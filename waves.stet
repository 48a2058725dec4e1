// Takes a few names at a time from each group of a set.
//
// A name's place is how many names of its group come before it, and each wave has the next `limit`
// places. A group is a head of the trees, and can run on from one family to the next. So a cell's
// places start after all that the earlier families have under its heads, which a census counts.
import big
import ./blocks { Cell, Census, Estimate, Remainder, cells_of, heads_without, join_cells }
import ./families { Families, Family }
import ./spelling { Shape }

// What's left of a cell of one family. `ahead` has its heads, and counts the names that the earlier
// families have there. None of its names has a place before `due`, and if `ahead` is exact, each
// head's next name has just that place.
type Piece { family: Size, ahead: Estimate, left: Remainder, due: big.Nat }

fn Piece.new(family: Size, take ahead: Estimate, tails: Frozen<blocks.Blocks>) -> Piece {
  Piece { family, due: ahead.least, ahead, left: Remainder(tails) }
}

fn is_due_sooner(a: Piece, b: Piece) -> Bool { a.due.compare(b.due) < 0 }

// The waves so far have had the places before `end`. The heap lets a wave pass over the pieces
// that only later ones need.
pub type Schedule { set: read Families, limit: Int, end: big.Nat, waiting: Heap<Piece> }

pub fn Schedule.new(set: Families, depth: Int, limit: Int) -> Schedule {
  require depth >= 0, limit >= 1

  var pieces = List<Piece>()
  places = List.filled_by(set.list.size, at => at)
  for _, kin in places.group_by(at => start_of(set.list[at].shape, depth)) {
    var census = Census(min(depth, set.list[kin[0]].shape.size - 1))
    for at in kin {
      tree = set.list[at].blocks
      for cell in cells_of(tree, min(depth, set.list[at].shape.size - 1)) {
        pieces.push(Piece(at, census.estimate(cell.heads), cell.tails))
      }

      if at != kin.last() { census.add(tree.value) }
    }
  }

  Schedule { set, limit, end: big.Nat.zero(), waiting: Heap.of(pieces, is_due_sooner) }
}

// Families only have groups in common if this is the same for both. It's the texts before the first
// `depth` numbers, and whether there are that many.
fn start_of(shape: Shape, depth: Int) -> (Shape, Bool) {
  (copy shape[..min(depth, shape.size)], shape.size > depth)
}

pub fn Schedule.is_empty(self) -> Bool { @waiting.is_empty() }

// Returns the next wave. A group's places have no gaps, so it's only empty if the schedule is.
pub fn Schedule.next(edit self) -> Families {
  @end = @end.add(big.Nat.from_u64(u64(@limit)))
  var taken = List<(Size, Cell)>()
  while @waiting.peek() is some(first) and first.due.compare(@end) < 0 {
    var piece = @waiting.pop(is_due_sooner) else panic("it has a first piece")
    if piece.ahead.is_exact() {
      var room = distance(piece.due, @end)
      taken.push(
        (piece.family, Cell { heads: piece.ahead.heads, tails: piece.left.cut_off(edit room) })
      )
      piece.due = @end
      if not piece.left.is_empty() { @waiting.push(piece, is_due_sooner) }
    } else {
      // Where all of the tails fit in this wave, their exact places don't matter.
      tails = piece.left.tree
      late = piece.ahead.overflowing(tails.count(), @end)
      for heads in heads_without(piece.ahead.heads, late.map(ahead => ahead.heads)) {
        taken.push((piece.family, Cell { heads, tails }))
      }

      for ahead in take late {
        @waiting.push(Piece(piece.family, ahead, tails), is_due_sooner)
      }
    }
  }

  var list = List<Family>()
  for at, found in taken.group_by(((family, _)) => family) {
    cells = found.map(((_, cell)) => cell)
    list.push(Family { shape: @set.list[at].shape, blocks: join_cells(cells, cells[0].heads.size) })
  }

  Families.of_terms(list)
}

fn distance(due: big.Nat, end: big.Nat) -> Int {
  Int(end.checked_sub(due)?.to_u64() else panic("no piece is overdue, so it's at most the limit"))
}
