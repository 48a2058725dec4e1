// Keeps a count as that many made-up points, which are called tokens.
//
// A tree has no place for a count, but as tokens, counts can be added by an ordinary union. Each
// tree's tokens start with a tag of its own, so no two trees have any in common. If a head has 2
// tokens with the tag 0 and 3 with the tag 1, it has all 5 in their union.
//
// Tokens depend only on their tag and how many there are. So heads with the same count come to
// share a branch, however their real tails differed.
part of blocks

// Replaces each head's tails with as many tokens.
fn Blocks.with_tokens(self, depth: Size, tag: Number) -> Blocks {
  claim is_tagged(result, depth, tag, tag)
  claim every head: List<Int> {
    if head.size == depth { result.count_under(head) == @count_under(head) }
  }

  if depth == 0 { return with_tag(tag, tokens(@count())) }
  var parts = List<Branch>()
  for at, branch in @branches {
    invariant have_tokens_for(parts, @branches[..at], depth - 1, tag)

    parts.push(Branch { ..branch, rest: Frozen.of(branch.rest.with_tokens(depth - 1, tag)) })
  }

  spec made = parts
  prove are_apart(parts)
  tree = Blocks.new(ends_here: false, parts, is_apart: true)
  proof tokens_keep_count(tree, made, self, depth, tag)
  tree
}

// Puts the tag in front of each point.
fn with_tag(tag: Number, take rest: Blocks) -> Blocks {
  claim is_tagged(result, 0, tag, tag) and result.exact_count() == (old rest).exact_count()

  spec count = rest.exact_count()
  parts: List<Branch> = [branch_to(Run.single(tag), rest)]
  spec made = parts
  tree = Blocks.new(ends_here: false, parts)
  prove every n: Number {
    tree.count_under([n]) == if n == tag { count } else { 0 }
  } by {
    counts_like(tree, made, [n])
  }

  proof count_ends(tree)
  proof count_over(tree, 0, tag, 0)
  proof count_over(tree, tag, tag + 1, count)
  proof count_over(tree, tag + 1, beyond, 0)
  tree
}

// Returns a tree that has `count` points. Each level has 60 bits of that number.
fn tokens(count: big.Nat) -> Blocks {
  claim result.exact_count() == count.value()

  if count.is_zero() { return Blocks.empty() }
  low = Int(count.low_bits(60).to_u64() else panic("60 bits fit"))

  // allow(may-not-terminate): a count has at most 60 bits for each of a name's 128 numbers.
  var parts: List<Branch> = [branch_to(Run(1 << 60, beyond - 1), tokens(count.shr(60)))]
  if low > 0 { parts.push(branch_to(Run(0, low - 1), one_point())) }

  spec made = parts
  spec high = count.value() / (1 << 60)
  prove if low > 0 { made[1].rest.exact_count() == 1 }
  prove are_apart(parts)
  tree = Blocks.new(ends_here: false, parts)
  prove every n: Number {
    tree.count_under([n]) == if n >= 1 << 60 { high } else { Int(n < low) }
  } by {
    counts_like(tree, made, [n])
    prove made[0].numbers.has(n) == (n >= 1 << 60)
  }

  proof count_ends(tree)
  proof count_over(tree, 0, low, 1)
  proof count_over(tree, low, 1 << 60, 0)
  proof count_over(tree, 1 << 60, beyond, high)
  tree
}

fn one_point() -> Blocks {
  claim result.exact_count() == 1

  Blocks { ends_here: true, branches: [], size: 1, index: :empty, run_count: 0, depth: 0 }
}

fn branch_to(run: Run, take rest: Blocks) -> Branch {
  Branch { numbers: Numbers([run]), rest: Frozen.of(rest) }
}
