expect split("rack1-node07") == Parts { shape: ["rack", "-node", ""], codes: [11, 107] }
expect split("0") == Parts { shape: ["", ""], codes: [10] }
expect split("login") == Parts { shape: ["login"], codes: [] }
expect split("é1ü").shape == ["é", "ü"]

test "digits that are too many for a number stay text" {
  expect split("a{"9".repeat(18)}").codes == [1_999_999_999_999_999_999]
  expect split("a{"9".repeat(19)}b2") == Parts { shape: ["a{"9".repeat(19)}b", ""], codes: [12] }
}

test "numbers past the limit stay text" {
  parts = split("1.".repeat(130))
  expect parts.codes.size == 128 and parts.shape[128] == ".1.1."
}

test "joining undoes splitting" (pieces: List<(Text, u8, u64)>) {
  name = pieces.map(((text, zeros, number)) => "{text}{"0".repeat(zeros % 4)}{number}").join("")
  parts = split(name)
  expect join(parts.shape, parts.codes) == name
}

expect codes_of(Run(8, 120), 1) == [Run(18, 19), Run(110, 199), Run(1100, 1120)]
expect codes_of(Run(8, 120), 3) == [Run(1008, 1120)]
expect codes_of(Run(5, 205, 100), 2) == [Run.single(105), Run(1105, 1205, 100)]

fn all_digits(codes: Numbers) -> List<Text> {
  codes.runs
    .flat_map(run => List.filled_by(run.size(), i => digits_of(run.first + i * run.step)))
    .sorted()
}

test "digits go before and after numbers of every width" {
  // The first run has 9, 00 and 81.
  codes =
    Numbers([Run(19, 181, 81), Run(10, 13), Run(1007, 1997, 110), Run(10.pow(18), 10.pow(18))])
  before = each("", "0", "7", "090", "9".repeat(15), "1".repeat(19))
  after = each("", "0", "05", "9".repeat(17), "0".repeat(18))
  longer = all_digits(codes).map(digits => "{before}{digits}{after}")
  expect all_digits(with_digits(codes, before, after))
    == longer.filter(digits => digits.size <= 18).sorted()
}

expect with_digits(Numbers([Run(11, 19)]), "4", "0").runs == [Run(1410, 1490, 10)]
