// Cuts an estimate's heads into parts with closer bounds, until it's clear which of them overflow.
part of blocks

// Whether each part has some of an estimate's heads, with the same counts.
pub spec fn are_parts_of(parts: [Estimate], whole: Estimate) -> Bool {
  every part in parts {
    part.heads.size == whole.heads.size and every head: List<Int> {
      if has_head(part.heads, head) {
        has_head(whole.heads, head) and part.count(head) == whole.count(head)
      }
    }
  }
}

pub spec fn is_in_parts(parts: [Estimate], head: [Int]) -> Bool {
  any part in parts { has_head(part.heads, head) }
}

// Returns the heads under which `more` points would take the count past `limit`. Each part is only
// narrowed until it's exact, or it's sure to be at the limit already.
pub fn Estimate.overflowing(self, more: big.Nat, limit: big.Nat) -> List<Estimate> {
  claim are_parts_of(result, self)
  claim every head: List<Int> {
    if has_head(@heads, head) and @count(head) + more.value() > limit.value() {
      is_in_parts(result, head)
    }
  }

  if @bounds.most.add(more).compare(limit) <= 0 { return [] }
  if @bounds.least.compare(limit) >= 0 { return [self] }

  // The doubt that varies most goes first, since the others may not matter once it's known.
  widest = @doubts.find_max_by(doubt => doubt.bounds.spread().bit_length()) else return [self]

  // allow(may-not-terminate): each level has one doubt fewer, or is past the edge of one more ridge.
  parts = match @doubts[widest].source {
    :ridges(ridges) => @parts_by_ridges(widest, ridges, more, limit)
    :layer(layer) if not @doubts[widest].bounds.least.is_zero() =>
      @parts_inside_layer(widest, layer)
    :layer(layer) =>
      @parts_inside_layer(widest, layer) + @parts_outside_layer(widest, layer, more, limit)
  }

  var found = List<Estimate>()
  for done, part in parts {
    invariant every head: List<Int> {
      if is_in_parts(parts[..done], head) and @count(head) + more.value() > limit.value() {
        is_in_parts(found, head)
      }
    }

    found.append(part.overflowing(more, limit))
  }

  found
}

// Divides the heads by the ridges. Their counts are only told apart where the heads aren't sure to
// have room for `more`, or to be at the limit already.
fn Estimate.parts_by_ridges(
  self,
  at: Size,
  ridges: Ridges,
  more: big.Nat,
  limit: big.Nat,
) -> List<Estimate> {
  proved require at < @doubts.size, @doubts[at].source == :ridges(ridges)
  claim are_parts_of(result, self)
  claim every head: List<Int> {
    if has_head(@heads, head) { is_in_parts(result, head) }
  }

  excess = @bounds.most.add(more).checked_sub(limit) else panic("some heads may overflow")
  room = limit.checked_sub(@bounds.least) else panic("some heads may be under the limit")
  band = Band {
    under: as_height(@doubts[at].bounds.most) - as_height(excess),
    over: as_height(@doubts[at].bounds.least) + as_height(room),
  }

  (patches, sources) = (ridges.divide(@heads, band), @sources_but(at))
  var parts = List<Estimate>()
  for done, patch in patches {
    invariant parts.size == done and every i, part in parts { part.heads == patches[i].heads }

    var part = Estimate(patch.heads, @settled, sources)
    part.add(Doubt { source: :ridges(ridges), bounds: BigBounds.of(patch.bounds) })
    parts.push(part)
  }

  parts
}

// Returns a part for each count that a layer has. `at` is its index among the doubts.
fn Estimate.parts_inside_layer(self, at: Size, layer: Frozen<Blocks>) -> List<Estimate> {
  proved require at < @doubts.size, @doubts[at].source == :layer(layer)
  claim are_parts_of(result, self)
  claim every head: List<Int> {
    if has_head(@heads, head) and layer.under(head) is not none { is_in_parts(result, head) }
  }

  sources = @sources_but(at)
  cells = cells_under(layer, @heads)
  cells.map(cell => Estimate(cell.heads, @settled.add(cell.tails.count()), sources))
}

// Returns the heads that a layer lacks, or at least those that overflow.
fn Estimate.parts_outside_layer(
  self,
  at: Size,
  layer: Frozen<Blocks>,
  more: big.Nat,
  limit: big.Nat,
) -> List<Estimate> {
  proved require at < @doubts.size, @doubts[at].source == :layer(layer)

  spec overflows = more.value() - limit.value()
  claim are_parts_of(result, self)
  claim every head: List<Int> {
    if has_head(@heads, head) and layer.under(head) is none and @count(head) + overflows > 0 {
      is_in_parts(result, head)
    }
  }

  // If they'd be very many runs, the layer is only taken out of the parts that overflow without it.
  others = Estimate(@heads, @settled, @sources_but(at))
  wholes: List<Estimate> = if affords_cutting(@heads, layer) {
    [others]
  } else {
    others.overflowing(more, limit)
  }

  var parts = List<Estimate>()
  for done, whole in wholes {
    invariant every head: List<Int> {
      if is_in_parts(wholes[..done], head) and layer.under(head) is none {
        is_in_parts(parts, head)
      }
    }

    parts.append(whole.without_heads_of(layer))
  }

  parts
}

fn Estimate.without_heads_of(self, layer: Frozen<Blocks>) -> List<Estimate> {
  claim are_parts_of(result, self)
  claim every head: List<Int> {
    is_in_parts(result, head) == (has_head(@heads, head) and layer.under(head) is none)
  }

  cells = cells_under(layer, @heads)
  holes = cells.map(cell => cell.heads)
  (gaps, sources) = (heads_without(@heads, holes), @doubts.map(doubt => doubt.source))
  gaps.map(heads => Estimate(heads, @settled, sources))
}

fn Estimate.sources_but(self, at: Size) -> List<Source> {
  require at < @doubts.size
  claim every head: List<Int> {
    @count(head)
      == @settled.value() + total_under(result, head) + @doubts[at].source.count_under(head)
  }

  var sources = @doubts.map(doubt => doubt.source)
  _ = sources.remove(at)
  sources
}

// Whether taking a layer's heads out of `heads` leaves few runs. This only affects speed.
fn affords_cutting(heads: Heads, layer: Frozen<Blocks>) -> Bool {
  (whole, holes) = (tree_of([heads], heads.size), join_cells(cells_under(layer, heads), heads.size))
  budget = steps_per_run * (whole.run_count + holes.run_count)
  affords_combining(budget, whole.value, holes.value)
}
