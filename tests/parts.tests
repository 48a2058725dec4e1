// Worked examples of cutting a set into parts. T stands for 18 nines.
import nameranges { BadArgument, NameSet, parse }

const most = Int.max_value()

fn set(text: Str) -> NameSet { parse(text.replace("T", "9".repeat(18))) }

test "a slice goes by position" {
  racks = set("rack[1-4]-node[01-32]")
  expect racks.slice(30, 67) == set("rack1-node[31-32],rack2-node[01-32],rack3-node[01-03]")
  expect racks.slice(120, 500) == set("rack4-node[25-32]")
  expect racks.slice(5, 5).is_empty() and racks.slice(128, 130).is_empty()
  expect racks.slice(0, most) == racks and racks.slice(most, most).is_empty()
  expect set("n[8-11],n[01-02],login").slice(1, 4) == set("n[8-9,01]")
  expect set("").slice(0, 3).is_empty()
}

test "a slice can be far into a set" {
  expect set("f[0-T!0-T/1000]").slice(99900000000000000, 99900000000001000)
    == set("f[100000000000000001-100000000000000999,100000000000001001]")

  huge = set("a,r[0-T]n[0-T]m[0-T],z")
  expect huge.slice(0, 3) == set("a,r0n0m[0-1]")
  expect huge.slice(most - 2, most) == set("r0n9m[223372036854775804-223372036854775805]")
}

test "a slice with a wrong argument fails" {
  whole = set(each("n[1-9]", ""))
  expect whole.slice(-1, 3) fails BadArgument { argument: :start, value: -1 }
  expect whole.slice(4, 3) fails BadArgument { argument: :end, value: 3 }
  expect whole.slice(most, Int.min_value()) fails BadArgument { argument: :end, .. }
  expect whole.slice(-1, -2) fails BadArgument { argument: :start, .. }
}

fn message(cut: fn() fails BadArgument) -> Text {
  cut() catch e { return "{e}" }
  "accepted"
}

test "a message says which argument is wrong" {
  nodes = set("n[1-9]")
  expect message(() => _ = nodes.slice(-1, 3)) == "a slice's start can't be negative, but it's -1"
  expect message(() => _ = nodes.slice(4, 3))
    == "a slice's end can't be before its start, but it's 3"
}
