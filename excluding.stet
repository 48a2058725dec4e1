// Takes many terms out of a set at once.
//
// The terms are united first, since taking a sparse one out by itself can leave a billion pieces
// for a denser one to remove. Their union can be just as large where the set has no points, so
// they're trimmed to the set. But trimming a wide term takes a pass over the whole set, so it's put
// off for as long as uniting them is cheap.
part of blocks

// The union of some terms. If it's trimmed, it has only those points that the set has too.
type Holes { blocks: Blocks, is_trimmed: Bool }

pub fn Blocks.without(self, terms: [Blocks]) -> Blocks {
  claim every point: List<Int> {
    result.holds(point) == (@holds(point) and not terms.any(term => term.holds(point)))
  }

  combine(:subtraction, self, @holes_of(terms).blocks)
}

fn Blocks.holes_of(self, terms: [Blocks]) -> Holes {
  claim every point: List<Int> {
    if @holds(point) {
      result.blocks.holds(point) == terms.any(term => term.holds(point))
    }
  }

  if terms.size <= 1 { return Holes { blocks: union_of(terms), is_trimmed: false } }
  half = terms.size / 2
  a = @holes_of(terms[..half])

  // If the set's runs are short, cutting them is cheap. So once half of its points are excluded,
  // the other terms only pass over what's left.
  if a.is_trimmed and @size <= steps_per_run * @run_count and a.blocks.size >= @size / 2 {
    left = combine(:subtraction, self, a.blocks)
    b = left.trim(left.holes_of(terms[half..]))
    return Holes { blocks: combine(:union, a.blocks, b), is_trimmed: true }
  }

  b = @holes_of(terms[half..])
  if not a.is_trimmed and not b.is_trimmed {
    budget = min(@run_count, steps_per_run * terms.sum(term => term.run_count))
    if affords_combining(budget, a.blocks, b.blocks) {
      return Holes { blocks: combine(:union, a.blocks, b.blocks), is_trimmed: false }
    }
  }

  Holes { blocks: combine(:union, @trim(a), @trim(b)), is_trimmed: true }
}

fn Blocks.trim(self, take holes: Holes) -> Blocks {
  if holes.is_trimmed { holes.blocks } else { combine(:intersection, holes.blocks, self) }
}
