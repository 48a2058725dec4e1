// Writes blocks in the notation that the parser reads.
import ./blocks { Blocks }
import ./numbers { Numbers }
import ./parser { special }
import ./spelling { Numeral, Shape }

// Returns one term for each block.
pub fn terms(shape: Shape, blocks: Blocks) -> List<Text> {
  var texts = List<Text>()
  for at, text in shape {
    texts.push(escaped(text, is_first: at == 0, is_last: at == shape.size - 1))
  }

  var found = List<Text>()
  add_terms(edit found, "", texts, blocks)
  found
}

// `start` is what the axes above have written, and `texts` is the rest of the shape.
fn add_terms(edit found: List<Text>, start: Str, texts: [Text], blocks: Blocks) {
  if blocks.ends_here { found.push("{start}{texts[0]}") }
  for branch in blocks.branches {
    add_terms(edit found, "{start}{texts[0]}{axis(branch.numbers)}", texts[1..], branch.rest.value)
  }
}

// The parser keeps a space or a tab unless it's at either end of the name.
fn escaped(text: Str, is_first: Bool, is_last: Bool) -> Text {
  var out = List<u8>()
  for at, byte in text.bytes {
    is_at_edge = (is_first and at == 0) or (is_last and at == text.size - 1)
    if special.has(byte) and (is_at_edge or byte is not ' ' | '\t') { out.push('\\') }
    out.push(byte)
  }

  out.into_text() else panic("a backslash before an ASCII character leaves the text valid")
}

fn axis(numbers: Numbers) -> Text {
  list = ranges_of(numbers).map(range => range.text()).join(",")
  if numbers.size == 1 { list } else { "[{list}]" }
}

// Unlike a run of codes, a range can go on to numbers with more digits, as 8-120 does.
type Range { first: Numeral, last: Numeral, step: Int }

fn Range.is_single(self) -> Bool { @first == @last }

fn Range.text(self) -> Text {
  if @is_single() { return "{@first}" }
  if @step == 1 { return "{@first}-{@last}" }
  if @first.plus(@step) == @last { "{@first},{@last}" } else { "{@first}-{@last}/{@step}" }
}

fn ranges_of(numbers: Numbers) -> List<Range> {
  // For each number that would carry a range on, this has that range's index.
  var ranges = List<Range>(), awaited = Map<Numeral, Size>()
  for piece in pieces_of(numbers) {
    var at = ranges.size
    if awaited.get(piece.first) is some(open)
        and (piece.is_single() or piece.step == ranges[open].step) {
      at = open
      ranges[at].last = piece.last
      _ = awaited.swap_remove(piece.first)
    } else {
      ranges.push(absorb_singles(edit ranges, piece))
      at = ranges.size - 1
    }

    if not ranges[at].is_single() { awaited[ranges[at].last.plus(ranges[at].step)] = at }
  }

  ranges
}

// Takes from the end of `ranges` the single numbers that lead up to `piece`, and returns it with
// them. It takes three single numbers to make a step, since any two are evenly spaced.
fn absorb_singles(edit ranges: List<Range>, piece: Range) -> Range {
  if ranges is [.., b] and b.is_single() and b.first.plus(piece.step) == piece.first {
    _ = ranges.pop()
    return Range { ..piece, first: b.first }
  }

  if ranges is [.., a, b] and a.is_single() and b.is_single() and piece.is_single() {
    step = b.first.value - a.first.value
    if step > 0 and a.first.plus(step) == b.first and b.first.plus(step) == piece.first {
      ranges.truncate(ranges.size - 2)
      return Range { first: a.first, last: piece.last, step }
    }
  }

  piece
}

// Returns the runs as ranges of one width each, in order.
fn pieces_of(numbers: Numbers) -> List<Range> {
  var runs = numbers.runs.flat_map(spelling.split_by_width)
  runs.sort_by_int(run => run.first)
  runs.map(run => Range {
    first: Numeral.of_code(run.first),
    last: Numeral.of_code(run.last),
    step: run.step,
  })
}
