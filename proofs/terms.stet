// Shows that each term that the printer writes has the names of one block.
part of printer

// Whether each point makes a name with the shape.
pub spec fn has_shape(tree: Blocks, shape: [Text], room: Int) -> Bool {
  every point: List<Int> {
    if tree.holds(point) { are_parts(shape, point, room) }
  }
}

proof fn branch_has_shape(tree: Blocks, shape: [Text], room: Int, branch: Branch) {
  require has_shape(tree, shape, room), tree.branches.has(branch)
  claim shape.size >= 2 and spelling.is_shape(shape, room) and not branch.numbers.is_empty()
  claim are_codes(branch.numbers) and has_shape(branch.rest.value, shape[1..], room - 1)

  blocks.is_inhabited(branch.rest.value)
  first = branch.numbers.runs[0].first
  point_has_shape(tree, shape, room, branch, first, branch.rest.some_point())
  prove every n: Int {
    if branch.numbers.has(n) { is_code(n) }
  } by {
    point_has_shape(tree, shape, room, branch, n, branch.rest.some_point())
  }

  prove every tail: List<Int> {
    if branch.rest.holds(tail) { are_parts(shape[1..], tail, room - 1) }
  } by {
    point_has_shape(tree, shape, room, branch, first, tail)
  }
}

proof fn point_has_shape(
  tree: Blocks,
  shape: [Text],
  room: Int,
  branch: Branch,
  n: Int,
  tail: [Int],
) {
  require has_shape(tree, shape, room),
    tree.branches.has(branch),
    0 <= n < 1 << 61,
    branch.numbers.has(n),
    branch.rest.holds(tail)
  claim shape.size >= 2
    and spelling.is_shape(shape, room)
    and is_code(n)
    and are_parts(shape[1..], tail, room - 1)

  blocks.is_shallow(tree, [n] + tail)
}

spec fn with_escapes(text: [u8], is_first: Bool, is_last: Bool) -> [u8] {
  decreases text.size

  if text.is_empty() { return [] }
  is_at_edge = is_first or (is_last and text.size == 1)
  rest = with_escapes(text[1..], false, is_last)
  if special.has(text[0]) and (is_at_edge or text[0] is not ' ' | '\t') {
    ['\\', text[0]] + rest
  } else {
    [text[0]] + rest
  }
}

spec fn starts_axis(text: [u8]) -> Bool { starts_with_digit(text) or is_next(text, '[') }

proof fn reads_escapes(text: [u8], is_first: Bool, is_last: Bool, tail: [u8]) {
  spec all = with_escapes(text, is_first, is_last) + tail

  require if is_last { tail.is_empty() } else { starts_axis(tail) }

  claim literal_at(all).text == text + literal_at(tail).text
    and literal_at(all).rest == literal_at(tail).rest
  claim all.is_empty() or not ends_term(after_blanks(all))
  claim if is_first { after_blanks(all) == all }
  claim text.is_empty()
    or (all.size > 0
      and not is_next(all, '[')
      and starts_with_digit(all) == starts_with_digit(text))

  decreases text.size

  if all.size > 0 { notation.skips_one(all) }
  if text.size > 0 {
    rest = with_escapes(text[1..], false, is_last) + tail
    reads_escapes(text[1..], false, is_last, tail)
    prove all == ['\\', text[0]] + rest or all == [text[0]] + rest
    prove all[if all[0] == '\\' { 2 } else { 1 }..] == rest
  }
}

// Whether the text is the part of a term from the text at `at` on.
spec fn is_ending(text: [u8], at: Int) -> Bool {
  is_term(text, max_numbers - at)
    and if at == 0 { after_blanks(text) == text } else { not starts_axis(text) }
}

proof fn ends_here(text: [u8], shape: [Text], at: Int, codes: [Int], parts_shape: [Text]) {
  require at >= 0,
    are_parts(shape, [], max_numbers - at),
    text == with_escapes(shape[0].bytes, at == 0, true)
  require at == 0 or not starts_with_digit(shape[0].bytes)
  claim is_ending(text, at)
  claim if are_parts(parts_shape, codes, max_numbers - at) {
    term_has(text, spelled(parts_shape, codes)) == (parts_shape == shape and codes.is_empty())
  }

  reads_escapes(shape[0].bytes, at == 0, true, [])
  if are_parts(parts_shape, codes, max_numbers - at)
      and spelled(parts_shape, codes) == shape[0].bytes {
    spelling.one_way_to_split(parts_shape, codes, shape, [], max_numbers - at)
  }
}

// What's written for one text and the axis after it.
spec fn is_piece(piece: [u8], text: Text, at: Int, axis_text: [u8], numbers: Numbers) -> Bool {
  0 <= at < max_numbers
    and spelling.is_gap(text.bytes, at > 0, true)
    and numbers_in(text.bytes) == 0
    and is_axis(axis_text, numbers)
    and piece == with_escapes(text.bytes, at == 0, false) + axis_text
}

proof fn piece_is_valid(
  piece: [u8],
  text: Text,
  at: Int,
  axis_text: [u8],
  numbers: Numbers,
  ending: [u8],
) {
  require is_piece(piece, text, at, axis_text, numbers), is_ending(ending, at + 1)
  claim is_ending(piece + ending, at)

  reads_escapes(text.bytes, at == 0, false, axis_text + ending)
  prove piece + ending == with_escapes(text.bytes, at == 0, false) + (axis_text + ending)
  if is_number(axis_text) {
    more = literal_at(ending).text
    number_is_literal(axis_text, ending)
    spelling.numbers_add_up(text.bytes, axis_text + more)
    spelling.number_is_found(axis_text, more)
  } else {
    notation.bracket_stays(axis_text, ending, [])
    notation.skips_one(axis_text + ending)
  }
}

proof fn number_is_literal(number: [u8], ending: [u8]) {
  spec literal = literal_at(ending)

  require is_number(number), not starts_axis(ending)

  claim literal_at(number + ending).text == number + literal.text
    and literal_at(number + ending).rest == literal.rest
  claim not starts_with_digit(literal.text)
    and (literal.text.size > 0 or not is_next(literal.rest, '['))

  notation.keeps_plain(number + ending, number.size)
}

proof fn piece_has(
  piece: [u8],
  text: Text,
  at: Int,
  axis_text: [u8],
  numbers: Numbers,
  ending: [u8],
  parts: Parts,
) {
  require is_piece(piece, text, at, axis_text, numbers),
    is_ending(ending, at + 1),
    are_parts(parts.shape, parts.codes, max_numbers - at)
  claim term_has(piece + ending, parts.name())
    == (parts.codes.size > 0
      and parts.shape[0] == text
      and numbers.has(parts.codes[0])
      and term_has(ending, spelled(parts.shape[1..], parts.codes[1..])))

  (term, name, room) = (piece + ending, parts.name(), max_numbers - at)
  reads_escapes(text.bytes, at == 0, false, axis_text + ending)
  prove term == with_escapes(text.bytes, at == 0, false) + (axis_text + ending)
  if is_number(axis_text) {
    start = text.bytes + axis_text
    number_is_literal(axis_text, ending)
    starts_with_text(term, start, ending, name)
    if term_has(term, name) {
      prove name == text.bytes + axis_text + name[start.size..]
        and not starts_with_digit(name[start.size..])
      spelling.first_number(
        parts.shape,
        parts.codes,
        room,
        text.bytes,
        axis_text,
        name[start.size..],
      )
    }
  } else {
    notation.skips_one(axis_text + ending)
    notation.bracket_stays(axis_text, ending, digits_in(parts.codes.first() else 0))
    spelling.spelled_from_front([text], [])
    notation.up_to_bracket(term, parts.shape, parts.codes, room, Parts { shape: [text], codes: [] })
  }
}

proof fn starts_with_text(term: [u8], start: [u8], ending: [u8], name: [u8]) {
  require literal_at(term).text == start + literal_at(ending).text,
    literal_at(term).rest == literal_at(ending).rest
  claim term_has(term, name) == (start.is_prefix_of(name) and term_has(ending, name[start.size..]))
}

// Whether each term is `start` and then an ending.
spec fn are_endings(terms: [Text], start: [u8], at: Int) -> Bool {
  every term in terms {
    start.is_prefix_of(term.bytes) and is_ending(term.bytes[start.size..], at)
  }
}

spec fn endings_have(terms: [Text], from: Int, name: [u8]) -> Bool {
  any term in terms {
    0 <= from <= term.size and term_has(term.bytes[from..], name)
  }
}

// Whether the terms' endings have just the names that the shape makes with the tree's points.
spec fn spell(terms: [Text], from: Int, shape: [Text], room: Int, tree: Blocks) -> Bool {
  every parts: Parts {
    if are_parts(parts.shape, parts.codes, room) {
      endings_have(terms, from, parts.name()) == (parts.shape == shape and tree.holds(parts.codes))
    }
  }
}

spec fn branch_has(branch: Branch, codes: [Int]) -> Bool {
  codes.size > 0 and branch.numbers.has(codes[0]) and branch.rest.holds(codes[1..])
}

proof fn branch_is_written(
  terms: [Text],
  start: [u8],
  piece: [u8],
  shape: [Text],
  at: Int,
  axis_text: [u8],
  branch: Branch,
) {
  require shape.size >= 2,
    is_piece(piece, shape[0], at, axis_text, branch.numbers),
    are_endings(terms, start + piece, at + 1)
  require spell(terms, start.size + piece.size, shape[1..], max_numbers - at - 1, branch.rest.value)
  claim are_endings(terms, start, at)
  claim every parts: Parts {
    if are_parts(parts.shape, parts.codes, max_numbers - at) {
      endings_have(terms, start.size, parts.name())
        == (parts.shape == shape and branch_has(branch, parts.codes))
    }
  } by {
    branch_has_name(terms, start, piece, shape, at, axis_text, branch, parts)
  }

  prove every term in terms {
    start.is_prefix_of(term.bytes) and is_ending(term.bytes[start.size..], at)
  } by {
    ending = term.bytes[start.size + piece.size..]
    piece_is_valid(piece, shape[0], at, axis_text, branch.numbers, ending)
  }
}

proof fn branch_has_name(
  terms: [Text],
  start: [u8],
  piece: [u8],
  shape: [Text],
  at: Int,
  axis_text: [u8],
  branch: Branch,
  parts: Parts,
) {
  require shape.size >= 2,
    is_piece(piece, shape[0], at, axis_text, branch.numbers),
    are_endings(terms, start + piece, at + 1)
  require spell(
    terms,
    start.size + piece.size,
    shape[1..],
    max_numbers - at - 1,
    branch.rest.value,
  ),
    are_parts(parts.shape, parts.codes, max_numbers - at)
  claim endings_have(terms, start.size, parts.name())
    == (parts.shape == shape and branch_has(branch, parts.codes))

  from = start.size + piece.size
  prove every term in terms {
    term_has(term.bytes[start.size..], parts.name())
      == (parts.codes.size > 0
        and parts.shape[0] == shape[0]
        and branch.numbers.has(parts.codes[0])
        and term_has(term.bytes[from..], spelled(parts.shape[1..], parts.codes[1..])))
  } by {
    piece_has(piece, shape[0], at, axis_text, branch.numbers, term.bytes[from..], parts)
  }

  if parts.codes.size > 0 { spelling.peel(parts.shape, parts.codes, max_numbers - at) }
}
