// Shows that a whole bracket or term is read in the same way whatever comes after it, so that the
// printer can put them together.
part of notation

proof fn skips_alike(text: [u8], more: [u8]) {
  claim if after_blanks(text).size > 0 { after_blanks(text + more) == after_blanks(text) + more }
  claim if after_sign(text).size > 0 { after_sign(text + more) == after_sign(text) + more }
  claim if after_digits(text).size > 0 {
    after_digits(text + more) == after_digits(text) + more
      and leading_digits(text + more) == leading_digits(text)
  }
}

proof fn range_stays(text: [u8], more: [u8]) {
  spec (alone, followed) = (range_at(text), range_at(text + more))

  require alone.rest.size > 0

  claim followed.first == alone.first
    and followed.last == alone.last
    and followed.step == alone.step
  claim followed.rest == alone.rest + more

  dash = after_blanks(after_digits(text))
  slash = after_blanks(after_digits(after_sign(dash)))
  number_stays(text, more)
  skips_alike(dash, more)
  number_stays(after_sign(dash), more)
  skips_alike(slash, more)
  number_stays(after_sign(slash), more)
}

proof fn number_stays(text: [u8], more: [u8]) {
  claim if after_blanks(after_digits(text)).size > 0 {
    leading_digits(text + more) == leading_digits(text)
      and after_blanks(after_digits(text + more)) == after_blanks(after_digits(text)) + more
  }
}

proof fn ranges_stay(text: [u8], sign: u8, more: [u8], number: [u8]) {
  spec (alone, followed) = (ranges_at(text, sign), ranges_at(text + more, sign))

  require alone.rest.size > 0

  claim followed.rest == alone.rest + more and are_valid(followed.list) == are_valid(alone.list)
  claim any_has(followed.list, number) == any_has(alone.list, number)

  decreases text.size

  if is_next(text, sign) {
    skips_alike(text, more)
    range_stays(after_sign(text), more)
    ranges_stay(range_at(after_sign(text)).rest, sign, more, number)
  }
}

pub proof fn bracket_stays(text: [u8], more: [u8], number: [u8]) {
  spec (alone, followed) = (bracket_at(after_sign(text)), bracket_at(after_sign(text + more)))

  require alone.is_valid()

  claim followed.is_valid()
    and followed.rest() == alone.rest() + more
    and followed.has(number) == alone.has(number)

  first = range_at(after_sign(text))
  skips_alike(text, more)
  range_stays(after_sign(text), more)
  ranges_stay(first.rest, ',', more, number)
  ranges_stay(ranges_at(first.rest, ',').rest, '!', more, number)
  prove every each: List<u8> {
    any_has(followed.included, each) == any_has(alone.included, each)
      and any_has(followed.excluded, each) == any_has(alone.excluded, each)
  } by {
    ranges_stay(first.rest, ',', more, each)
    ranges_stay(ranges_at(first.rest, ',').rest, '!', more, each)
  }
}

proof fn literal_stays(text: [u8], more: [u8]) {
  require ends_term(more), literal_at(text).rest.is_empty() or is_next(literal_at(text).rest, '[')
  claim literal_at(text + more).text == literal_at(text).text
  claim literal_at(text + more).rest == literal_at(text).rest + more
  decreases text.size

  if not ends_term(after_blanks(text)) and text[0] != '[' {
    at = Int(text[0] == '\\')
    literal_stays(text[at + 1..], more)
  }
}

pub proof fn term_stays(text: [u8], room: Int, more: [u8], name: [u8]) {
  require is_term(text, room), ends_term(more)
  claim after_term(text + more, room) == more
    and term_has(text + more, name) == term_has(text, name)
  decreases text.size

  literal = literal_at(text)
  literal_stays(text, more)
  if is_next(literal.rest, '[') {
    tail = name[min(literal.text.size, name.size)..]
    bracket_stays(literal.rest, more, leading_digits(tail))
    term_stays(
      bracket_at(after_sign(literal.rest)).rest(),
      room - numbers_in(literal.text) - 1,
      more,
      after_digits(tail),
    )
  }
}

// Whether all of the text is one term, or the end of one.
pub spec fn is_term(text: [u8], room: Int) -> Bool {
  after_term(text, room) is some(rest) and rest.is_empty()
}

pub spec fn are_terms(terms: [Text]) -> Bool {
  every term in terms {
    term.size > 0 and is_term(term, max_numbers) and after_blanks(term) == term.bytes
  }
}

pub spec fn any_term_has(terms: [Text], name: [u8]) -> Bool {
  any term in terms { term_has(term, name) }
}

proof fn list_is_read(terms: [Text], more: [u8], name: [u8]) {
  spec text = [','] + terms.join(",") + more

  require terms.size > 0, are_terms(terms), ends_term(more)

  claim after_terms(text, ',') == after_terms(more, ',')
  claim terms_have(text, ',', name) == (any_term_has(terms, name) or terms_have(more, ',', name))

  decreases terms.size

  end = terms.size - 1
  last = [','] + terms[end].bytes + more
  term_stays(terms[end], max_numbers, more, name)
  skips_alike(terms[end], more)
  if end > 0 {
    list_is_read(terms[..end], last, name)
    prove text == [','] + terms[..end].join(",") + last
  }
}

// Terms with commas between them are a pattern, which has the names that any of them has.
pub proof fn terms_make_pattern(terms: [Text], name: [u8]) {
  require are_terms(terms)
  claim is_pattern(terms.join(","))
    and pattern_has(terms.join(","), name) == any_term_has(terms, name)

  if terms.size > 0 { list_is_read(terms, [], name) }
}
