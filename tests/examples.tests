// Worked examples, which see only what a user of the package does.
import nameranges { EmptyName, NameSet, ParseError, TooManyNames, fold, parse }
import ./helpers { in_little_memory, top }

fn count(text: Str) -> Text { parse(text).big_count().decimal() }

test "overlapping ranges are counted once" {
  expect count("rack[1-4]-node[01-32]") == "128"
  expect count("node[1-10,5-15]") == "15"
  expect count("node[1-10],node[5-15],node7") == "15"
  expect count("rack[1-2]-node[1-2],rack[2-3]-node[2-3],rack1-node[1-3]") == "8"
  expect count("n[0-29/2,0-29/3,0-29/5]") == "22"
  expect count("") == "0"
}

test "padding matters" {
  nodes = parse("node[01-12]")
  expect nodes.has("node01") and nodes.has("node12")
  expect not nodes.has("node1") and not nodes.has("node001") and not nodes.has("node012")
  expect count("node01,node1") == "2"
  expect count("node[0,00,000]") == "3"
  expect count("node[01-12]!node1") == "12"

  // Both ranges spell 10, 11 and 12 alike.
  expect count("node[01-12],node[1-12]") == "21"
}

test "case matters" {
  expect parse("Node[1-3],node[1-3]!NODE2").names().list().join(" ")
    == "Node1 Node2 Node3 node1 node2 node3"
}

test "a comment, a wildcard or a list with spaces leaves nothing out" {
  expect parse(each("n[1-9]!n5 # spare", "n[1-9]!n*", "n[1-9] ! n5 n6")) == parse("n[1-9]")
  expect parse("n[1-9]!n5!n6").text() == "n[1-4,7-9]"
}

test "a space doesn't separate terms" {
  joined = parse("node[1-4] gpu[1-2]")
  expect joined.count() == 8
  expect joined.name_at(0) == "node1 gpu1" and joined.name_at(7) == "node4 gpu2"
  expect not joined.has("node1") and not joined.has("gpu1")
}

test "sets are combined" {
  a = parse("login,node[1-10]")
  b = parse("node[8-12],gpu1")
  expect a.union(b) == parse("gpu1,login,node[1-12]")
  expect a.subtract(b) == parse("login,node[1-7]")
  expect a.intersection(b) == parse("node[8-10]")
  expect a.subtract(a).is_empty() and a.subtract(a) == NameSet.empty()
  expect a.has_all(parse("node[2-8/2]")) and not a.has_all(b)
}

test "sets are equal if their names are" {
  expect parse("n[1-20/2,2-30/2]") == parse("n[1-20],n[22-30/2]")
  expect parse("n[1-3]") != parse("n[2-4]") and parse("n[1-3]") != parse("n[1-2]")
}

test "huge ranges with steps are never listed" {
  expect count("n[1-{top}!7-{top}/7]") == "{top - top / 7}"
  expect count("n[6-{top}/6],n[10-{top}/10]") == "{top / 6 + top / 10 - top / 30}"
  expect count("a[0-{top}]b[0-{top}]!a5b5") == "9".repeat(36)
  expect parse("n[1-{top}!7-{top}/7]").has("n700000000000000001")
}

test "a sparse exclusion costs nothing beside a denser one that covers it" {
  (sparse, even) = ("0-{top}/1000000000", "0-{top}/2")
  text = "f[0-{top}!{each("{sparse}!{even}", "{even}!{sparse}")}]"
  expect in_little_memory(() => "{parse(text)}") == "f[1-{top}/2]"
}

test "an error says what's wrong and where" {
  message = {
    _ = parse("node1[0-9]")
    ""
  } catch e {
    "{e}"
  }

  expect message == "a bracket can't touch a digit or another bracket (at byte 5)"
  expect parse("a[2-1]") fails ParseError { problem: :backward_range, offset: 2 }
}

test "an error's offset counts bytes" {
  expect parse("café[2-1]") fails ParseError { problem: :backward_range, offset: 6 }
}

test "names are in order of their text, and then of each number" {
  names = parse("r[2,1]-n[10,9],login,r1-n01,gpu[2-9/3,1]").names().list()
  expect names.join(" ") == "gpu1 gpu2 gpu5 gpu8 login r1-n9 r1-n01 r1-n10 r2-n9 r2-n10"
}

test "a position has a name, and a name has a position" {
  nodes = parse("rack[1-4]-node[01-32]")
  expect nodes.count() == 128
  expect nodes.name_at(0) == "rack1-node01" and nodes.name_at(127) == "rack4-node32"
  expect nodes.name_at(-1) is none and nodes.name_at(128) is none
  expect nodes.position_of("rack2-node01") == 32 and nodes.position_of("rack2-node1") is none
  expect NameSet.empty().count() == 0 and NameSet.empty().name_at(0) is none
}

test "positions work among a trillion interleaved names" {
  frames = parse("f[1-1000000000000!3-1000000000000/3]")
  expect frames.name_at(600_000_000_001) == "f900000000002"
  expect frames.position_of("f900000000002") == 600_000_000_001
}

test "a set without every 40,000th name is compared without trying each pair of its ranges" {
  frames = parse("f[1000000000-9999999999!1000000000-9999999999/40000]")
  expect frames.union(parse("f1000000000")).count() == frames.count() + 1
  expect parse(frames.text()) == frames
}

test "expanding doesn't search interleaved ranges again for each name" {
  var expected = 0
  for name in parse("f[1-100000!300-100000/300]").names() {
    expected += if (expected + 1) % 300 == 0 { 2 } else { 1 }
    expect name == "f{expected}"
  }

  expect expected == 100_000
}

test "expanding starts at once on a huge set, and stays at its end on a small one" {
  huge = parse("[0-999999999999]-[0-999999999999]-[5-999999999999]")
  expect huge.names().get(1) == "0-0-6"

  small = parse("a,b1")
  var names = small.names()
  expect names.next() == "a" and names.next() == "b1"
  expect names.next() is none and names.next() is none
}

test "a set too large for an Int still has its first positions" {
  huge = parse("a,b[0-999999999999]-[0-999999999999]-[0-999999999999],c")
  expect huge.count() fails TooManyNames {}
  expect huge.name_at(Int.max_value()) == "b0-9223372-36854775806"
  expect huge.position_of("b0-9223372-36854775806") == Int.max_value()
  expect huge.position_of("b0-9223372-36854775807") fails TooManyNames {}
  expect huge.position_of("c") fails TooManyNames {}
}

test "sets too large for an Int are told apart by one name" {
  huge = parse("[0-999999999999]-[0-999999999999]")
  (a, b) = (huge.subtract(parse("1-2")), huge.subtract(parse("2-1")))
  expect huge.has_all(a) and not a.has_all(huge) and not a.has_all(b)
  expect a != huge and a != b and a.union(b) == huge
}

test "the largest count that fits is exact" {
  most = parse("[0-9223371]-[0-999999999999],x[1-36854775807]")
  expect most.count() == Int.max_value()
  expect most.union(parse("y")).count() fails TooManyNames {}
}

test "a set is written compactly" {
  cases = [
    ("rack[1-4]-node[01-32]", "rack[1-4]-node[01-32]"),
    ("n[5-15],n[1-10],n[16]", "n[1-16]"),
    ("n[7]", "n7"),
    ("n[001-100],n[101-1200]", "n[001-1200]"),
    ("n[01-12],n[1-3]", "n[1-3,01-12]"),
    ("n[0-1000/10]", "n[0-1000/10]"),
    ("n[1-8/7]", "n[1,8]"),
    ("n[1-1000!3-1000/3]", "n[1-1000/3,2-998/3]"),
    ("n[1-99/2],n[2-100/2]", "n[1-100]"),
    ("n[9,00-81/81]", "n[9,00,81]"),
    ("r[1-4]-n[1-8]!r2-n5", "r[1,3-4]-n[1-8],r2-n[1-4,6-8]"),
    ("r[1-2]-n[1-2],r[3-4]-n1,r[3-4]-n2", "r[1-4]-n[1-2]"),
    (`\ a b\,[1-2]\[\!\] \ `, `\ a b\,[1-2]\[\!\] \ `),
    ("a!a", ""),
  ]

  for (written, expected) in cases {
    expect "{parse(written)}" == expected
    expect parse(expected) == parse(written)
  }
}

test "a list is folded" {
  expect fold(["n3", "n1", "n2", "n2", "n7", "login"]).text() == "login,n[1-3,7]"
  expect fold(["n09", "n10", "n1"]).text() == "n[1,09-10]"
  expect fold(["f0.png", "f25.png", "f50.png", "f75.png", "f100.png"]).text() == "f[0-100/25].png"
  expect fold(["a[1]", "b,c"]).text() == `a\[1\],b\,c`
  expect fold([]).text() == ""
  expect fold(["a", ""]) fails EmptyName { index: 1 }
}

test "folding an expanded set finds its blocks again" {
  text = "rack[1-4]-node[01-32],rack5-node[01-31/2]"
  expect fold(parse(text).names().list()).text() == text
}

test "names with very long or very many numbers are folded too" {
  long = "1".repeat(40)
  many = "1.".repeat(5_000)
  names: List<Text> = ["{many}1", "{many}2", "x{long}-1", "x{long}-2", "x{long}2-1"]
  expect parse(fold(names).text()).names().list() == names
  expect fold(names[2..4]).text() == "x{long}-[1-2]"
}

test "names with as many numbers as can be in brackets are combined" {
  all = parse("[0-1].".repeat(128))
  zeros = "0.".repeat(128)
  rest = all.subtract(fold([zeros]))
  expect rest.big_count().decimal() == "340282366920938463463374607431768211455"  // 2^128 - 1
  expect rest.name_at(0) == "0.".repeat(127) + "1."
  expect parse("{rest},{zeros}").text() == all.text()
}
