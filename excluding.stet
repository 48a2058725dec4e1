// Takes many terms out of a set at once.
part of blocks

// The terms are united, since taking a sparse one out first can leave a billion pieces for a denser
// one to remove. But each is trimmed to the set before that, since how they overlap elsewhere can
// be just as costly.
pub fn Blocks.without(self, terms: [Blocks]) -> Blocks {
  claim every point: List<Int> {
    result.holds(point) == (@holds(point) and not terms.any(term => term.holds(point)))
  }

  combine(:subtraction, self, union_of(terms.map(term => combine(:intersection, term, self))))
}
