// Worked examples, which see only what a user of the package does.
import nameranges { NameSet, ParseError, parse }

fn count(text: Str) -> Text { parse(text).big_count().decimal() }

test "overlapping ranges are counted once" {
  expect count("rack[1-4]-node[01-32]") == "128"
  expect count("node[1-10,5-15]") == "15"
  expect count("node[1-10],node[5-15],node7") == "15"
  expect count("rack[1-2]-node[1-2],rack[2-3]-node[2-3],rack1-node[1-3]") == "8"
  expect count("n[0-29/2,0-29/3,0-29/5]") == "22"
  expect count("") == "0"
}

test "padding matters" {
  nodes = parse("node[01-12]")
  expect nodes.has("node01") and nodes.has("node12")
  expect not nodes.has("node1") and not nodes.has("node001") and not nodes.has("node012")
  expect count("node01,node1") == "2"
  expect count("node[0,00,000]") == "3"
  expect count("node[01-12]!node1") == "12"

  // Both ranges spell 10, 11 and 12 alike.
  expect count("node[01-12],node[1-12]") == "21"
}

test "sets are combined" {
  a = parse("login,node[1-10]")
  b = parse("node[8-12],gpu1")
  expect a.union(b) == parse("gpu1,login,node[1-12]")
  expect a.subtract(b) == parse("login,node[1-7]")
  expect a.intersection(b) == parse("node[8-10]")
  expect a.subtract(a).is_empty() and a.subtract(a) == NameSet.empty()
  expect a.has_all(parse("node[2-8/2]")) and not a.has_all(b)
}

test "sets are equal if their names are" {
  expect parse("n[1-20/2,2-30/2]") == parse("n[1-20],n[22-30/2]")
  expect parse("n[1-3]") != parse("n[2-4]") and parse("n[1-3]") != parse("n[1-2]")
}

test "huge ranges with steps are never listed" {
  top = 999_999_999_999_999_999
  expect count("n[1-{top}!7-{top}/7]") == "{top - top / 7}"
  expect count("n[6-{top}/6],n[10-{top}/10]") == "{top / 6 + top / 10 - top / 30}"
  expect count("a[0-{top}]b[0-{top}]!a5b5") == "9".repeat(36)
  expect parse("n[1-{top}!7-{top}/7]").has("n700000000000000001")
}

test "an error says what's wrong and where" {
  message = {
    _ = parse("node1[0-9]")
    ""
  } catch e {
    "{e}"
  }

  expect message == "a bracket can't touch a digit or another bracket (at byte 5)"
  expect parse("a[2-1]") fails ParseError { problem: :backward_range, offset: 2 }
}
