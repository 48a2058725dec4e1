// Worked examples of cutting a set into parts. T stands for 18 nines.
import nameranges { BadArgument, NameSet, TooManyNames, parse }

const most = Int.max_value()

fn set(text: Str) -> NameSet { parse(text.replace("T", "9".repeat(18))) }

test "a slice goes by position" {
  racks = set("rack[1-4]-node[01-32]")
  expect racks.slice(30, 67) == set("rack1-node[31-32],rack2-node[01-32],rack3-node[01-03]")
  expect racks.slice(120, 500) == set("rack4-node[25-32]")
  expect racks.slice(5, 5).is_empty() and racks.slice(128, 130).is_empty()
  expect racks.slice(0, most) == racks and racks.slice(most, most).is_empty()
  expect set("n[8-11],n[01-02],login").slice(1, 4) == set("n[8-9,01]")
  expect set("").slice(0, 3).is_empty()
}

test "a slice can be far into a set" {
  expect set("f[0-T!0-T/1000]").slice(99900000000000000, 99900000000001000)
    == set("f[100000000000000001-100000000000000999,100000000000001001]")

  huge = set("a,r[0-T]n[0-T]m[0-T],z")
  expect huge.slice(0, 3) == set("a,r0n0m[0-1]")
  expect huge.slice(most - 2, most) == set("r0n9m[223372036854775804-223372036854775805]")
}

test "a slice with a wrong argument fails" {
  whole = set(each("n[1-9]", ""))
  expect whole.slice(-1, 3) fails BadArgument { argument: :start, value: -1 }
  expect whole.slice(4, 3) fails BadArgument { argument: :end, value: 3 }
  expect whole.slice(most, Int.min_value()) fails BadArgument { argument: :end, .. }
  expect whole.slice(-1, -2) fails BadArgument { argument: :start, .. }
}

fn all_shares(text: Str, shares: Int) -> List<NameSet> {
  List.filled_by(shares, number => set(text).share(number, shares))
}

fn sets(texts: [Str]) -> List<NameSet> { texts.map(text => set(text)) }

test "the larger shares come first" {
  expect all_shares("f[01-10].exr", 4)
    == sets(["f[01-03].exr", "f[04-06].exr", "f[07-08].exr", "f[09-10].exr"])
  expect all_shares("n[1-2]", 3) == sets(["n1", "n2", ""])
  expect all_shares("", 2) == sets(["", ""])
}

test "a worker gets its share without making the others" {
  expect set("f[0-T]").share(6, 7) == set("f[857142857142857143-T]")
  expect set("f[0-T]").share(most - 1, most).is_empty()

  largest = set("r[0-8]n[0-T],r9n[0-223372036854775806]")
  expect largest.count() == most and largest.share(0, 1) == largest
  expect largest.share(most - 1, most) == set("r9n223372036854775806")
  expect largest.union(set("z")).share(0, 1) fails TooManyNames {}
  expect set("r[0-T]n[0-T]").share(0, 2) fails TooManyNames {}
}

test "a share with a wrong argument fails" {
  whole = set(each("n[1-9]", "", "r[0-T]n[0-T]"))
  expect whole.share(0, 0) fails BadArgument { argument: :shares, value: 0 }
  expect whole.share(3, 3) fails BadArgument { argument: :number, value: 3 }
  expect whole.share(-1, 3) fails BadArgument { argument: :number, value: -1 }
}

test "only the last batch may be smaller" {
  expect set("n[1-10],n[5-12]!n7").batches(4).list() == sets(["n[1-4]", "n[5-6,8-9]", "n[10-12]"])
  expect set("a,b,c[1-4]").batches(3).list() == sets(["a,b,c1", "c[2-4]"])
  expect set("a,b").batches(most).list() == sets(["a,b"])
  expect set("").batches(1).list().is_empty()
  expect set(each("n[1-9]", "")).batches(0) fails BadArgument { argument: :size, value: 0 }
}

fn first_batches(text: Str, size: Int, count: Int) -> List<NameSet> {
  whole = set(text)
  var batches = whole.batches(size)
  List.filled_by(count, _ => batches.next() else panic("too few batches"))
}

test "batches go on past the positions that an Int holds" {
  expect first_batches("r[0-T]n[0-T]", 9_000_000_000_000_000_000, 3)
    == sets(["r[0-8]n[0-T]", "r[9-17]n[0-T]", "r[18-26]n[0-T]"])

  // Each x has more names than an Int holds, and the batches run on from one to the next.
  expect set("x[1-2]r[0-9]n[0-T],z").batches(7_000_000_000_000_000_000).list()
    == sets(["x1r[0-6]n[0-T]", "x1r[7-9]n[0-T],x2r[0-3]n[0-T]", "x2r[4-9]n[0-T],z"])
}

fn message(cut: fn() fails BadArgument | TooManyNames) -> Text {
  cut() catch e { return "{e}" }
  "accepted"
}

test "a message says which argument is wrong" {
  nodes = set("n[1-9]")
  expect message(() => _ = nodes.slice(-1, 3)) == "a slice's start can't be negative, but it's -1"
  expect message(() => _ = nodes.slice(4, 3))
    == "a slice's end can't be before its start, but it's 3"
  expect message(() => _ = nodes.share(0, 0))
    == "the number of shares has to be at least 1, but it's 0"
  expect message(() => _ = nodes.share(3, 3))
    == "a share's number has to be from 0 to one less than the number of shares, but it's 3"
  expect message(() => _ = nodes.batches(0)) == "a batch's size has to be at least 1, but it's 0"
}
