// Sets of names that are written compactly, as in rack[1-4]-node[01-32], and that are counted,
// indexed and combined without listing their names.

pub module

part proofs/laws

import big
import ./affixing
import ./families {
  Cursor, Families, Family, Members, comes_before, count_of, is_among, is_slice, is_within,
}
import ./notation { is_pattern, pattern_has }
import ./parser { Selection }
import ./printer
import ./spelling { Parts, split }
import ./waves { Schedule, are_of_one_group, is_wave, place_of }

pub type ParseError = parser.ParseError
pub type Problem = parser.Problem

// The name at this index of a list is empty, and the notation has no way to write that.
pub data EmptyName { index: Size }

EmptyName is Shown {
  fn text(self) -> Text { "the name at index {@index} is empty" }
}

// A count or a position doesn't fit in an Int.
pub data TooManyNames {}

TooManyNames is Shown {
  fn text(self) -> Text { "the set has too many names to number with an Int" }
}

// An argument that a set can't be cut by, with the value that it was given.
pub data BadArgument { argument: Argument, value: Int }

pub table Argument | rule: Str {
  start            | "a slice's start can't be negative"
  end              | "a slice's end can't be before its start"
  size             | "a batch's size has to be at least 1"
  number           | "a share's number has to be from 0 to one less than the number of shares"
  shares           | "the number of shares has to be at least 1"
  depth            | "the depth of waves can't be negative"
  limit            | "a wave's limit has to be at least 1"
}

BadArgument is Shown {
  fn text(self) -> Text { "{@argument.rule}, but it's {@value}" }
}

pub type NameSet { families: Families }
  // Each name is kept as `split` gives it, so none can be there twice in different parts.
  claim every parts: Parts {
    if @families.holds(parts) { parts.is_name() and parts.name().size > 0 }
  }

// Reads a set, such as "login, node[01-32!07], gpu[0-14/2]". Blank text is the empty set.
pub fn parse(text: Str) -> NameSet fails ParseError {
  // It accepts just the patterns that notation.stet defines, and gives just their names.
  claim succeeds == is_pattern(text)
  claim every name: Text {
    if succeeds { result.has(name) == pattern_has(text, name) }
  }

  claim every parts: Parts {
    if succeeds {
      result.families.holds(parts) == (parts.is_name() and pattern_has(text, parts.name()))
    }
  }

  proof notation.no_name_is_empty(text)
  NameSet.of_terms(parser.parse(text))
}

fn NameSet.of_terms(terms: Selection<Family>) -> NameSet {
  proved require every parts: Parts {
    if is_among(terms.included, parts) and not is_among(terms.excluded, parts) {
      parts.is_name() and parts.name().size > 0
    }
  }

  // However the terms overlap, a name is in the set if one includes it and none excludes it.
  claim every parts: Parts {
    result.families.holds(parts)
      == (is_among(terms.included, parts) and not is_among(terms.excluded, parts))
  }

  NameSet { families: Families.of_terms(terms.included).without(terms.excluded) }
}

// Makes a set of plain names, in which brackets and commas stand for themselves. Neither their
// order nor any repeats affect the result. Its `text()` is the list in the notation.
pub fn fold(names: [Str]) -> NameSet fails EmptyName {
  claim fails == names.any(name => name.is_empty())
  claim if succeeds {
    every name: Text { result.has(name) == names.has(name) }
  }

  // Expanding the set gives only names from the list, and none of them twice.
  claim every position: Int {
    if succeeds and result.name_at(position) returns found and found is some(name) {
      names.has(name) and if result.position_of(name) returns back { back == position }
    }
  }

  if names.find_where(name => name.is_empty()) is some(index) { fail EmptyName { index } }
  all_parts = names.map(name => split(name))
  prove every parts in all_parts {
    any name in names {
      split(name) == parts and spelling.spelled(parts.shape, parts.codes) == name
    }
  }

  NameSet { families: Families.of_names(all_parts) }
}

pub fn NameSet.empty() -> NameSet {
  claim every name: Text { not result.has(name) }

  NameSet { families: Families.of_names([]) }
}

pub fn NameSet.is_empty(self) -> Bool {
  claim every name: Text { not (result and @has(name)) }
  claim if @name_at(0) returns first { result == (first is none) }
  claim if @big_count() returns count { result == (count.value() == 0) }

  proof families.size_is_count(@families)
  @families.list.is_empty()
}

// `name` is one plain name, in which brackets and commas stand for themselves.
pub fn NameSet.has(self, name: Str) -> Bool { @families.has(split(name)) }

// Returns the number of distinct names. It fails if that's more than an Int holds.
pub fn NameSet.count(self) -> Int fails TooManyNames {
  claim if @name_at(Int.max_value()) returns name { fails == (name is not none) }
  claim every position: Int {
    if succeeds and @name_at(position) returns name {
      (name is not none) == (0 <= position < result)
    }
  }

  Int.of(@families.size()) else fail TooManyNames {}
}

// Returns the number of distinct names, however large it is.
pub fn NameSet.big_count(self) -> big.Nat {
  claim result.value() == count_of(@families.list)
  claim if result.value() <= Int.max_value() { @count() == result.value() } else { @count() fails }

  proof families.size_is_count(@families)
  @families.count()
}

// Returns the name at a position, counting from 0, or none if the set has no such position.
//
// Names are ordered by the text around their numbers, and then by each number from left to right.
// A number with fewer digits comes first, so node9 is before node01, which is before node10.
pub fn NameSet.name_at(self, position: Int) -> Text? {
  claim (result is not none) == (0 <= position < @families.size())
  claim if result is some(name) { @has(name) and is_at(@families, name, position) }
  claim if result is some(name) and @position_of(name) returns back { back == position }

  if not 0 <= position < @families.size() { return none }
  parts = @families.parts_at(position)
  proof splits_back(parts)
  spelling.join(parts.shape, parts.codes)
}

// No name is counted twice.
pub proof fn positions_differ(set: NameSet, a: Int, b: Int) {
  claim if set.name_at(a) returns some(name) and set.name_at(b) returns some(other) and a != b {
    name != other
  }

  names_differ()
}

// Which of two names comes first depends only on them, and not on the set.
pub proof fn positions_are_in_order(set: NameSet, a: Str, b: Str) {
  claim if set.position_of(a) returns some(i) and set.position_of(b) returns some(j) {
    if split(a) returns x and split(b) returns y { (i < j) == comes_before(x, y) }
  }

  ranks_follow_names(set.families)
}

// Returns a name's position, or none if it isn't in the set. It fails if the position is more than
// an Int holds.
pub fn NameSet.position_of(self, name: Str) -> Int? fails TooManyNames {
  // Every name in the set is at a position, unless the count doesn't fit in an Int either.
  claim if fails and @name_at(Int.max_value()) returns last { last is not none }
  claim if succeeds { (result is not none) == @has(name) }
  claim if succeeds and result is some(found) and @name_at(found) returns there { there == name }

  // However large the set is, it only fails for one of its names that's too far in.
  claim if split(name) returns parts {
    fails == (@families.holds(parts) and @families.rank(parts) > Int.max_value())
  }

  proof is_at_its_rank(@families, split(name))
  position = Int.of(try @families.position_of(split(name))) else fail TooManyNames {}
  position
}

// So a name that `name_at` gives is always found again, even in a set that `count` fails on.
pub proof fn position_of_undoes_name_at(set: NameSet, position: Int) {
  claim if set.name_at(position) returns some(name) { not (set.position_of(name) fails) }

  names_differ()
}

// Expands the set, one name at a time and in order of position.
pub fn NameSet.names(self) -> Names {
  claim every name: Text { result.awaits(name) == @has(name) }

  proof names_differ()
  Names { members: @families.members() }
}

pub type Names { members: Members }
  claim every parts: Parts {
    if @members.awaits(parts) { parts.is_name() }
  }

// Whether a name is still to come.
pub spec fn Names.awaits(self, name: [u8]) -> Bool {
  any parts: Parts { @members.awaits(parts) and parts.name() == name }
}

pub Names is Iterator {
  fn next(edit self) -> Text? {
    // It gives each name once and in order, and only stops when none is left.
    claim if result is some(name) { (old self).awaits(name) }
    claim every name: Text {
      @awaits(name) == ((old self).awaits(name) and result != name)
    }

    claim every name: Text {
      if @awaits(name) and split(name) returns later {
        result is some(given) and if split(given) returns sooner { comes_before(sooner, later) }
      }
    }

    proof names_differ()
    parts = try @members.next()
    proof splits_back(parts)
    spelling.join(parts.shape, parts.codes)
  }
}

// Returns the names from position `start` up to, but not including, position `end`. Positions past
// the last name add nothing.
pub fn NameSet.slice(self, start: Int, end: Int) -> NameSet fails BadArgument {
  claim fails == (start < 0 or end < start)
  claim if succeeds { is_slice(result.families.list, @families, start, end) }

  // Those are the positions that `position_of` gives.
  claim every name: Text {
    if succeeds and @position_of(name) returns found {
      result.has(name) == (found is some(position) and start <= position < end)
    }
  }

  proof families.exact_ranks_are_in_range(@families)
  if start < 0 { fail BadArgument { argument: :start, value: start } }
  if end < start { fail BadArgument { argument: :end, value: end } }

  var cursor = @families.cursor_at(start)
  NameSet { families: cursor.cut_off(end - start) }
}

// Cuts the set into consecutive slices of `size` names, one at a time. Only the last may be
// smaller, and none is empty.
pub fn NameSet.batches(self, size: Int) -> Batches fails BadArgument {
  claim fails == (size < 1)
  claim if succeeds {
    result.cursor.set == @families and result.cursor.passed() == 0 and result.size == size
  }

  if size < 1 { fail BadArgument { argument: :size, value: size } }
  Batches { cursor: @families.cursor_at(0), size }
}

// The positions that batches go by are those of `position_of`, and carry on in the same order where
// an Int can't hold them.
pub proof fn positions_go_on(set: NameSet, a: Str, b: Str) {
  spec all = set.families
  claim if split(a) returns x and split(b) returns y and all.holds(x) and all.holds(y) {
    0 <= all.exact_rank(x) < count_of(all.list)
      and (all.rank(x) > Int.max_value() or all.exact_rank(x) == all.rank(x))
      and comes_before(x, y) == (all.exact_rank(x) < all.exact_rank(y))
  }

  families.exact_ranks_are_in_range(all)
  exact_ranks_follow_names(all)
}

pub type Batches { cursor: Cursor, size: Int } where size >= 1
  claim has_only_names(@cursor.set)

pub Batches is Iterator {
  fn next(edit self) -> NameSet? {
    // Each batch has the next `size` positions, and it only stops when none is left.
    spec set = (old @cursor).set
    spec start = (old @cursor).passed()
    claim (result is none) == (start == count_of(set.list))
    claim if result is some(batch) { is_slice(batch.families.list, set, start, start + @size) }
    claim @cursor.passed() == min(start + @size, count_of(set.list))
    claim @cursor.set == set and @size == old @size

    if @cursor.is_empty() { return none }
    NameSet { families: @cursor.cut_off(@size) }
  }
}

// Returns one of some consecutive slices that cover the set, counting from 0. Their sizes differ by
// one at most, and the larger ones come first. It fails with TooManyNames if `count` does.
pub fn NameSet.share(self, number: Int, shares: Int) -> NameSet fails BadArgument | TooManyNames {
  spec total = count_of(@families.list)
  claim succeeds == (0 <= number < shares and total <= Int.max_value())
  claim if succeeds {
    is_slice(
      result.families.list,
      @families,
      share_start(number, shares, total),
      share_start(number + 1, shares, total),
    )
  }

  proof families.size_is_count(@families)
  if shares < 1 { fail BadArgument { argument: :shares, value: shares } }
  if not 0 <= number < shares { fail BadArgument { argument: :number, value: number } }

  count = @count()
  (size, extra) = (count / shares, count % shares)
  start = number * size + min(number, extra)
  @slice(start, start + size + Int(number < extra))
}

pub spec fn share_start(number: Int, shares: Int, count: Int) -> Int {
  if shares < 1 { 0 } else { number * (count / shares) + min(number, count % shares) }
}

// The shares run from 0 to the count. No share is smaller than a later one, or larger by over one.
pub proof fn shares_are_even(shares: Int, count: Int, a: Int, b: Int) {
  require 0 <= a <= b < shares, count >= 0

  spec sooner = share_start(a + 1, shares, count) - share_start(a, shares, count)
  spec later = share_start(b + 1, shares, count) - share_start(b, shares, count)
  claim share_start(0, shares, count) == 0 and share_start(shares, shares, count) == count
  claim 0 <= later <= sooner <= later + 1
}

// No name is in two shares.
pub proof fn shares_are_apart(set: NameSet, shares: Int, a: Int, b: Int, name: Str) {
  require a < b
  claim if set.share(a, shares) returns sooner and set.share(b, shares) returns later {
    not (sooner.has(name) and later.has(name))
  }
}

// Cuts the set into waves, one at a time. Each has the next `limit` names of every group, in order
// of position, and none is empty.
//
// Names are in the same group if they're the same up to the end of their first `depth` numbers. So
// at depth 1, rack1-node07 and rack1-gpu2 are both in rack1. A name with fewer numbers is a group
// by itself, and at depth 0 the whole set is one group.
pub fn NameSet.waves(self, depth: Int, limit: Int) -> Waves fails BadArgument {
  claim fails == (depth < 0 or limit < 1)
  claim if succeeds {
    result.schedule.set == @families
      and result.schedule.depth == depth
      and result.schedule.limit == limit
      and result.schedule.end.value() == 0
  }

  if depth < 0 { fail BadArgument { argument: :depth, value: depth } }
  if limit < 1 { fail BadArgument { argument: :limit, value: limit } }
  Waves { schedule: Schedule(@families, depth, limit) }
}

pub type Waves { schedule: Schedule }
  claim has_only_names(@schedule.set) and @schedule.depth >= 0

pub Waves is Iterator {
  fn next(edit self) -> NameSet? {
    spec set = (old @schedule).set
    spec depth = (old @schedule).depth
    spec limit = (old @schedule).limit
    spec start = (old @schedule).end.value()

    // Each wave has the next `limit` places of every group, and it only stops when none is left.
    claim if result is some(wave) {
      is_wave(wave.families.list, set, depth, start, start + limit)
        and @schedule.end.value() == start + limit
    } else {
      identical(self, old self) and every parts: Parts {
        if set.holds(parts) { place_of(parts, set, depth) < start }
      }
    }

    claim @schedule.set == set and @schedule.depth == depth and @schedule.limit == limit

    // However places are worked out, no wave takes more than the limit from one group.
    claim every names: List<Parts> {
      if result is some(wave) and are_of_one_group(names, wave.families.list, depth) {
        names.size <= limit
      }
    } by {
      if result is some(wave) {
        waves.keeps_limit(wave.families.list, set, depth, start, start + limit, names)
      }
    }

    if @schedule.is_empty() { return none }
    NameSet { families: @schedule.next() }
  }
}

// No name has a place before the first wave's, and a group's names take theirs in order of
// position.
pub proof fn waves_go_by_position(set: NameSet, depth: Int, a: Str, b: Str) {
  require depth >= 0

  spec all = set.families
  claim if split(a) returns x and split(b) returns y and all.holds(x) and all.holds(y) {
    place_of(x, all, depth) >= 0
      and if waves.share_group(x, y, depth) and comes_before(x, y) {
        place_of(x, all, depth) < place_of(y, all, depth)
      }
  }

  places_follow_names(set, depth)
}

// Returns the names that are in either set.
pub fn NameSet.union(self, other: NameSet) -> NameSet {
  claim every name: Text { result.has(name) == (@has(name) or other.has(name)) }

  NameSet { families: families.combine(:union, @families, other.families) }
}

// Returns the names that are in this set and not in the other.
pub fn NameSet.subtract(self, other: NameSet) -> NameSet {
  claim every name: Text { result.has(name) == (@has(name) and not other.has(name)) }

  NameSet { families: families.combine(:subtraction, @families, other.families) }
}

// Returns the names that are in both sets.
pub fn NameSet.intersection(self, other: NameSet) -> NameSet {
  claim every name: Text { result.has(name) == (@has(name) and other.has(name)) }

  NameSet { families: families.combine(:intersection, @families, other.families) }
}

// Returns the names with some plain text before each, in which brackets and commas stand for
// themselves.
pub fn NameSet.with_prefix(self, prefix: Str) -> NameSet {
  claim every name: Text {
    result.has(name) == (name.starts_with(prefix) and @has(name[prefix.size..]))
  }

  proof names_differ()
  NameSet { families: affixing.surround(@families, prefix, "") }
}

// Returns the names with some plain text after each. Digits that touch a name's own become part of
// that number, so n[1-3] with the suffix 0 is n[10-30/10].
pub fn NameSet.with_suffix(self, suffix: Str) -> NameSet {
  claim every name: Text {
    result.has(name) == (name.ends_with(suffix) and @has(name[..name.size - suffix.size]))
  }

  proof names_differ()
  NameSet { families: affixing.surround(@families, "", suffix) }
}

// Whether every name of the other set is in this one.
pub fn NameSet.has_all(self, other: NameSet) -> Bool {
  claim result == is_within(other.families.list, @families.list)
  claim every name: Text {
    if result and other.has(name) { @has(name) }
  }

  // If it says no, there's a name that shows why.
  claim if not result and other.subtract(self) returns extra and extra.name_at(0) returns first {
    first is some(name) and other.has(name) and not @has(name)
  } by {
    if other.subtract(self) returns extra { families.size_is_count(extra.families) }
  }

  // Subtracting would do, but it can cut a run into many pieces, and intersecting never does.
  both = families.combine(:intersection, @families, other.families)
  proof sizes_compare(both, other.families)
  both.count() == other.big_count()
}

// Two sets are equal if they have the same names, however they were written.
pub NameSet is Equal {
  fn equals(self, other: NameSet) -> Bool {
    claim result == every parts: Parts { @families.holds(parts) == other.families.holds(parts) }
    claim every name: Text {
      if result { @has(name) == other.has(name) }
    }

    proof sizes_compare(other.families, @families)
    @big_count() == other.big_count() and @has_all(other)
  }
}

pub NameSet is Shown {
  // Writes the set in the notation, with one term for each block. `parse` reads it back.
  fn text(self) -> Text {
    // It's a pattern, so `parse` never refuses it, and it has just the set's names.
    claim is_pattern(result)
    claim every name: Text { pattern_has(result, name) == @has(name) }
    claim if parse(result) returns back {
      every parts: Parts { back.families.holds(parts) == @families.holds(parts) }
    }

    var terms = List<Text>()
    for done, family in @families.list {
      invariant every parts: Parts {
        if parts.is_name() {
          notation.any_term_has(terms, parts.name()) == is_among(@families.list[..done], parts)
        }
      }

      more = printer.terms(family.shape, family.blocks.value)
      proof none_is_empty(self, family, more)
      terms.append(more)
    }

    proof notation.terms_make_pattern(terms, [])
    prove every parts: Parts {
      @families.holds(parts) == (parts.is_name() and pattern_has(terms.join(","), parts.name()))
    }

    terms.join(",")
  }
}

// A set's text reads back as the same set.
pub proof fn text_reads_back(set: NameSet) {
  claim if set.text() returns text
      and parse(text) returns back
      and back.equals(set) returns is_same {
    is_same
  }
}

// So folding a list, and reading the text that it gives, yields just the names in the list.
pub proof fn folding_reads_back(names: [Str], name: Str) {
  claim if fold(names) returns set and set.text() returns text and parse(text) returns back {
    if back.has(name) returns is_there { is_there == names.has(name) }
  }
}
