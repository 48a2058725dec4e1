// Cuts an estimate's heads into parts with closer bounds, until it's clear which of them overflow.
part of blocks

// Whether each part has some of an estimate's heads, with the same counts.
pub spec fn are_parts_of(parts: [Estimate], whole: Estimate) -> Bool {
  every part in parts {
    part.heads.size == whole.heads.size and every head: List<Int> {
      if has_head(part.heads, head) {
        has_head(whole.heads, head) and part.count(head) == whole.count(head)
      }
    }
  }
}

pub spec fn is_in_parts(parts: [Estimate], head: [Int]) -> Bool {
  any part in parts { has_head(part.heads, head) }
}

// Returns the heads under which `more` points would take the count past `limit`. Each part is only
// narrowed until it's exact, or it's sure to be at the limit already.
pub fn Estimate.overflowing(self, more: big.Nat, limit: big.Nat) -> List<Estimate> {
  claim are_parts_of(result, self)
  claim every head: List<Int> {
    if has_head(@heads, head) and @count(head) + more.value() > limit.value() {
      is_in_parts(result, head)
    }
  }

  if @most.add(more).compare(limit) <= 0 { return [] }
  if @least.compare(limit) >= 0 { return [self] }

  // The layer that varies most goes first, since the others may not matter once it's known.
  widest = @doubts.find_max_by(doubt => doubt.spread().bit_length()) else return [self]

  // allow(may-not-terminate): each level has one doubt fewer, or is past the edge of one more ridge.
  parts = match @doubts[widest].counts {
    :ridges(ridges) => @narrowed_along(widest, ridges, more, limit)
    :layer(tree) if not @doubts[widest].least.is_zero() => @narrowed_to(widest, tree)
    :layer(tree) => @narrowed_to(widest, tree) + @narrowed_beside(widest, tree, more, limit)
  }

  var found = List<Estimate>()
  for done, part in parts {
    invariant every head: List<Int> {
      if is_in_parts(parts[..done], head) and @count(head) + more.value() > limit.value() {
        is_in_parts(found, head)
      }
    }

    found.append(part.overflowing(more, limit))
  }

  found
}

// Divides the heads by the ridges at an index. Their counts are only told apart where the heads
// aren't sure to have room for `more`, or to be at the limit already.
fn Estimate.narrowed_along(
  self,
  at: Size,
  ridges: Ridges,
  more: big.Nat,
  limit: big.Nat,
) -> List<Estimate> {
  proved require at < @doubts.size, @doubts[at].counts == :ridges(ridges)
  claim are_parts_of(result, self)
  claim every head: List<Int> {
    if has_head(@heads, head) { is_in_parts(result, head) }
  }

  excess = @most.add(more).checked_sub(limit) else panic("some heads may overflow")
  room = limit.checked_sub(@least) else panic("some heads may be under the limit")
  band = Band {
    under: as_height(@doubts[at].most) - as_height(excess),
    over: as_height(@doubts[at].least) + as_height(room),
  }

  (patches, layers) = (ridges.divide(@heads, band), @layers_but(at))
  var parts = List<Estimate>()
  for done, patch in patches {
    invariant are_parts_of(parts, self)
    invariant parts.size == done and every i, part in parts { part.heads == patches[i].heads }

    (least, most) = as_counts(patch.bounds)
    var part = Estimate(patch.heads, @settled, layers)
    part.add(Doubt { counts: :ridges(ridges), least, most })
    parts.push(part)
  }

  parts
}

// Returns a part for each count that the layer at an index has.
fn Estimate.narrowed_to(self, at: Size, counts: Frozen<Blocks>) -> List<Estimate> {
  proved require at < @doubts.size, @doubts[at].counts == :layer(counts)
  claim are_parts_of(result, self)
  claim every head: List<Int> {
    if has_head(@heads, head) and counts.under(head) is not none { is_in_parts(result, head) }
  }

  layers = @layers_but(at)
  cells = cells_under(counts, @heads)
  parts = cells.map(cell => Estimate(cell.heads, @settled.add(cell.tails.count()), layers))

  parts
}

// Returns the heads that the layer at an index lacks, or at least those that overflow.
fn Estimate.narrowed_beside(
  self,
  at: Size,
  counts: Frozen<Blocks>,
  more: big.Nat,
  limit: big.Nat,
) -> List<Estimate> {
  proved require at < @doubts.size, @doubts[at].counts == :layer(counts)

  spec overflows = more.value() - limit.value()
  claim are_parts_of(result, self)
  claim every head: List<Int> {
    if has_head(@heads, head) and counts.under(head) is none and @count(head) + overflows > 0 {
      is_in_parts(result, head)
    }
  }

  // If they'd be very many runs, the layer is only taken out of the parts that overflow without it.
  others = Estimate(@heads, @settled, @layers_but(at))
  wholes: List<Estimate> = if affords_cutting(@heads, counts) {
    [others]
  } else {
    others.overflowing(more, limit)
  }

  var parts = List<Estimate>()
  for done, whole in wholes {
    invariant every head: List<Int> {
      if is_in_parts(wholes[..done], head) and counts.under(head) is none {
        is_in_parts(parts, head)
      }
    }

    parts.append(whole.outside(counts))
  }

  parts
}

// Returns the parts whose heads a tree lacks.
fn Estimate.outside(self, tree: Frozen<Blocks>) -> List<Estimate> {
  claim are_parts_of(result, self)
  claim every head: List<Int> {
    is_in_parts(result, head) == (has_head(@heads, head) and tree.under(head) is none)
  }

  cells = cells_under(tree, @heads)
  holes = cells.map(cell => cell.heads)
  (gaps, layers) = (heads_without(@heads, holes), @doubts.map(doubt => doubt.counts))
  parts = gaps.map(heads => Estimate(heads, @settled, layers))
  parts
}

fn Estimate.layers_but(self, at: Size) -> List<Counts> {
  require at < @doubts.size
  claim every head: List<Int> {
    @count(head)
      == @settled.value() + total_under(result, head) + @doubts[at].counts.count_under(head)
  }

  var layers = @doubts.map(doubt => doubt.counts)
  _ = layers.remove(at)
  layers
}

// Whether taking a tree's heads out of `heads` leaves few runs. This only affects speed.
fn affords_cutting(heads: Heads, tree: Frozen<Blocks>) -> Bool {
  (whole, holes) = (tree_of([heads], heads.size), join_cells(cells_under(tree, heads), heads.size))
  budget = steps_per_run * (whole.run_count + holes.run_count)
  affords_combining(budget, whole.value, holes.value)
}

fn Doubt.spread(self) -> big.Nat {
  @most.checked_sub(@least) else panic("least is at most most")
}
