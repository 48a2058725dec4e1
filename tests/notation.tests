// Compares what `parse` accepts, and what it makes of it, with a second reader of the README's
// notation. That one cuts the text apart where the package scans it, and shares no code with it.
import nameranges { ParseError, parse }
import random { Rng }

type Refused {}
type Range { first: Int, last: Int, step: Int, width: Int }
type Choice<T> { included: List<T>, excluded: List<T> }

// There's a text on each side of each bracket.
type Term { texts: List<Text>, brackets: List<Choice<Range>> }

const white = ascii_set(" \t\r\n")

// An escaped sign is moved up by this much, to a character that no test draws.
const hidden = 0xe000

fn refuse_if(is_wrong: Bool) fails Refused {
  if is_wrong { fail Refused {} }
}

fn shifted(char: Char, distance: Int) -> Char { Char.of(u32(Int(char) + distance)) else char }

fn hide_escapes(text: Str) -> Text fails Refused {
  var out = "", is_escaped = false
  for char in text.chars {
    refuse_if(is_escaped and char is not '[' | ']' | ',' | '!' | '\\' | ' ' | '\t' | '\r' | '\n')
    if is_escaped {
      out.push_char(shifted(char, hidden))
    } else if char != '\\' {
      out.push_char(char)
    }

    is_escaped = char == '\\' and not is_escaped
  }

  refuse_if(is_escaped)
  out
}

fn unhide(text: Str) -> Text {
  var out = ""
  for char in text.chars {
    out.push_char(if Int(char) >= hidden { shifted(char, -hidden) } else { char })
  }

  out
}

fn split_outside_brackets(text: Str, sign: Char) -> List<Text> {
  var pieces: List<Text> = [""], is_inside = false
  for char in text.chars {
    if char is '[' | ']' { is_inside = char == '[' }
    if char == sign and not is_inside {
      pieces.push("")
    } else {
      pieces[pieces.size - 1].push_char(char)
    }
  }

  pieces
}

fn choice_of<T: Owned>(text: Str, item_of: fn(Str) -> T fails Refused) -> Choice<T> fails Refused {
  sections = split_outside_brackets(text, '!')
  refuse_if(sections[1..].any(section => split_outside_brackets(section, ',').size > 1))
  Choice {
    included: split_outside_brackets(sections[0], ',').map(item => item_of(item.trim_chars(white))),
    excluded: sections[1..].map(item => item_of(item.trim_chars(white))),
  }
}

fn value_of(text: Str) -> Int fails Refused {
  digits = text.trim_chars(white)
  refuse_if(digits.size > 18 or not digits.bytes.all(byte => byte.is_digit()))
  digits.to_int() else fail Refused {}
}

fn range_of(text: Str) -> Range fails Refused {
  (start, after_dash) = text.cut('-')
  (end, step_text) = (after_dash else start).cut('/')
  (first, last, step) = (value_of(start), value_of(end), value_of(step_text else "1"))
  width = start.trim_chars(white).size
  refuse_if(last < first or step == 0 or last.zero_pad(width) != end.trim_chars(white))
  Range { first, last, step, width }
}

fn Range.has(self, number: Str) -> Bool {
  number.to_int() is some(n)
    and @first <= n <= @last
    and (n - @first) % @step == 0
    and n.zero_pad(@width) == number
}

fn bracket_of(text: Str) -> Choice<Range> fails Refused {
  bracket = choice_of(text, range_of)
  for less in bracket.excluded {
    for more in bracket.included {
      // A value that fills both widths is written alike by both.
      last = min(min(less.last, more.last), 10.pow(max(less.width, more.width) - 1) - 1)
      for n in max(less.first, more.first)..=last {
        written = n.zero_pad(less.width)
        if less.has(written) and more.has(n.zero_pad(more.width)) {
          refuse_if(not bracket.included.any(range => range.has(written)))
        }
      }
    }
  }

  bracket
}

fn term_of(text: Str) -> Term fails Refused {
  refuse_if(text.is_empty())
  pieces = text.split('[').list()
  var texts: List<Text> = [pieces[0]], brackets = List<Choice<Range>>()
  for piece in pieces[1..] {
    (inside, after) = piece.cut(']')
    brackets.push(bracket_of(inside))
    texts.push(after else fail Refused {})
  }

  for at, each in texts {
    (is_after_bracket, is_before_bracket) = (at > 0, at < brackets.size)
    refuse_if(each.has(']') or each.has('\n') or each.has('\r'))
    refuse_if(is_after_bracket and each.bytes.first() is '0'..='9')
    refuse_if(is_before_bracket and each.bytes.last() is '0'..='9')
    refuse_if(is_after_bracket and is_before_bracket and each.is_empty())
  }

  Term { texts: texts.map(each => unhide(each)), brackets }
}

// No text here has 128 numbers, so that limit is left to parser.tests.
fn pattern_of(text: Str) -> Choice<Term> fails Refused {
  if text.trim_chars(white).is_empty() { return Choice { included: [], excluded: [] } }
  choice_of(hide_escapes(text), term_of)
}

// These three return none if there are too many names to list.
fn Range.names(self) -> Set<Text>? {
  if (@last - @first) / @step > 200 { return none }
  var names = Set<Text>()
  for n in @first..=@last by @step { names.add(n.zero_pad(@width)) }
  names
}

fn Term.names(self) -> Set<Text>? {
  var names: List<Text> = [@texts[0]]
  for at, bracket in @brackets {
    numbers = try chosen(bracket, range => range.names())
    if names.size * numbers.size > 2_000 { return none }
    names = names.flat_map(start => numbers.map(number => "{start}{number}{@texts[at + 1]}"))
  }

  Set.of(names)
}

fn chosen<T>(choice: Choice<T>, names_of: fn(T) -> Set<Text>?) -> Set<Text>? {
  var names = Set<Text>()
  for item in choice.included { names.add_all(try names_of(item)) }
  for item in choice.excluded { names = names.difference(try names_of(item)) }
  names
}

fn is_accepted(text: Str) -> Bool {
  _ = parse(text) catch e {
    expect e.offset <= text.size
    return false
  }

  true
}

// Returns whether the text is valid. Each comparison includes the text, so that a failure shows it.
fn expect_agreement(text: Str) -> Bool {
  pattern = pattern_of(text) catch _ {
    expect (text, is_accepted(text)) == (text, false)
    return false
  }

  expect (text, is_accepted(text)) == (text, true)
  if chosen(pattern, term => term.names()) is some(names) {
    expect (text, parse(text).names().list().sorted()) == (text, names.keys().sorted())
  }

  true
}

// Tries every way to put up to `most` signs between `start` and `end`, and counts the valid ones.
fn try_all(start: Str, signs: [Str], most: Int, end: Str) -> Int {
  valid = Int(expect_agreement("{start}{end}"))
  if most == 0 { return valid }
  valid + signs.sum(sign => try_all("{start}{sign}", signs, most - 1, end))
}

test "every short text is accepted or refused as the README says" {
  set_time_limit(120s)
  expect try_all("", ["a", "1", "[1-2]", "[", "]", ",", "!", `\`, " ", "\n"], 5, "") > 1_000
}

test "every short bracket is accepted or refused as the README says" {
  set_time_limit(120s)
  expect try_all("n[", ["0", "1", "9", "-", "/", ",", "!", " "], 5, "]") > 1_000
}

const valid_patterns = [
  "rack[1-4]-node[01-12]",
  " login ,\n\tdc2-n[8-12/2, 099-101 ! 10 ! 100] ! dc2-n8 ! é[1]",
  `take\[[1-2]\]\, 1\ [0-20/5!10-15/5] \\`,
  "[1,3].[999999999999999990-999999999999999999/3].1234567890123456789",
]

fn with_slip(edit rng: Rng, text: Str) -> Text {
  signs = ["", "[", "]", "[2]", "0", "7", "-", "/", ",", "!", `\`, " ", "\t", "\r", "+", "a", "٣"]
  var chars = text.char_list().map(char => "{char}")
  (at, sign) = (rng.below(chars.size), signs[rng.below(signs.size)])
  if rng.below(2) == 0 { chars.insert(at, sign) } else { chars[at] = sign }
  chars.join("")
}

test "a pattern with a few slips in it is accepted or refused as the README says" (seed: u64) {
  var rng = random.new(seed)
  for pattern in valid_patterns {
    expect expect_agreement(pattern)
    var text = Text(pattern)
    for _ in 0..4 {
      text = with_slip(edit rng, text)
      _ = expect_agreement(text)
    }
  }
}

test "any digit on either side of any bracket is refused, at that bracket" {
  for pattern in ["[1]", "a[1-2]b[3!4]c", "a, b[1] ! [2]x", `\[[1]\]`, "1.[01-10/3].2"] {
    for at, byte in pattern.bytes {
      if byte is not '[' | ']' or pattern[..at].ends_with(`\`) { continue }
      (cut, offset) = if byte == '[' { (at, at + 1) } else { (at + 1, at) }
      for digit in 0..=9 {
        text = "{pattern[..cut]}{digit}{pattern[cut..]}"
        expect parse(text) fails ParseError { problem: :touches_digit, offset }
      }
    }
  }
}
