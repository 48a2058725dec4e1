fn only_term(text: Str) -> Family {
  terms = parse(text)
  expect terms.included.size == 1 and terms.excluded.is_empty()
  terms.included[0]
}

fn runs_of(bracket: Str) -> List<Run> { only_term(bracket).blocks.branches[0].numbers.runs }

test "a term has an axis for each number, in brackets or not" {
  term = only_term("dc2-rack[1-4]-node[01-32]")
  expect term.shape == ["dc", "-rack", "-node", ""]
  expect term.blocks.count().to_u64() == 128 and term.blocks.has([12, 14, 132])
}

test "a bracket takes lists, steps and exclusions" {
  expect runs_of("[7,1-3]") == [Run(11, 13), Run.single(17)]
  expect runs_of("[1-8/3]") == [Run(11, 17, 3)]
  expect runs_of("[1-9!2!5-7]") == [Run.single(11), Run(13, 14), Run(18, 19)]
  expect runs_of("[ 1 - 8 / 3 , 9 ! 9 ]") == [Run(11, 17, 3)]
}

test "white space is kept inside a name, and dropped around it" {
  terms = parse(" My Photo [1-3] b ,\n\tc ! d\n")
  expect terms.included.map(term => term.shape) == [["My Photo ", " b"], ["c"]]
  expect terms.excluded.map(term => term.shape) == [["d"]]
  expect parse(" \n").included.is_empty()
}

expect only_term(`\ a\[b\]\,\!\\\ `).shape == [` a[b],!\ `]

test "a mistake is refused, with its place" {
  cases: List<(Str, Problem, Int)> = [
    ("node1[0-9]", :touches_digit, 5),
    ("node[0-9]1", :touches_digit, 8),
    ("[1-2][1-2]", :touches_digit, 4),
    ("{"1".repeat(30)}[1]", :touches_digit, 30),
    ("a,,b", :missing_name, 2),
    ("a, ", :missing_name, 3),
    ("!a", :missing_name, 0),
    ("a[]", :missing_number, 2),
    ("a[1-]", :missing_number, 4),
    ("a[-1]", :missing_number, 2),
    ("a[[1]]", :missing_number, 2),
    ("a[1-3", :unclosed_bracket, 5),
    ("a[1 3]", :unclosed_bracket, 4),
    ("a[5/2]", :unclosed_bracket, 3),
    ("a1]", :unopened_bracket, 2),
    ("a[3-1]", :backward_range, 2),
    ("a[1-010]", :mismatched_padding, 2),
    ("a[001-10]", :mismatched_padding, 2),
    ("a[1-9/0]", :zero_step, 2),
    ("a[1-9!5,7]", :comma_after_exclusion, 7),
    ("a!b,c", :comma_after_exclusion, 3),
    (`c:\shots`, :unknown_escape, 2),
    (`a\`, :unknown_escape, 1),
    ("a\nb", :line_break_in_name, 1),
    ("a[1-{"9".repeat(19)}]", :too_many_digits, 4),
    ("{"1.".repeat(128)}[1]", :too_many_numbers, 256),
  ]

  for (text, problem, offset) in cases { expect parse(text) fails ParseError { problem, offset } }
}

test "any text is read or refused, without a panic" (picks: List<u8>) {
  signs = ["[", "]", "[1-", "0", "12", "-", "/", ",", "!", `\`, " ", "\n", "é", "9".repeat(17)]
  text = picks.map(pick => signs[Int(pick) % signs.size]).join("")
  _ = parse(text) catch e { expect e.offset <= text.size }
}
