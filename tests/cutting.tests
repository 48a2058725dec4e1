// Worked examples of cutting a set into parts. T stands for 18 nines.
import nameranges { BadArgument, NameSet, TooManyNames }
import ./helpers { in_little_memory, set }

const most = Int.max_value()

test "a slice goes by position" {
  racks = set("rack[1-4]-node[01-32]")
  expect racks.slice(30, 67) == set("rack1-node[31-32],rack2-node[01-32],rack3-node[01-03]")
  expect racks.slice(120, 500) == set("rack4-node[25-32]")
  expect racks.slice(5, 5).is_empty() and racks.slice(128, 130).is_empty()
  expect racks.slice(0, most) == racks and racks.slice(most, most).is_empty()
  expect set("n[8-11],n[01-02],login").slice(1, 4) == set("n[8-9,01]")
  expect set("").slice(0, 3).is_empty()
}

test "a slice can be far into a set" {
  expect set("f[0-T!0-T/1000]").slice(99900000000000000, 99900000000001000)
    == set("f[100000000000000001-100000000000000999,100000000000001001]")

  huge = set("a,r[0-T]n[0-T]m[0-T],z")
  expect huge.slice(0, 3) == set("a,r0n0m[0-1]")
  expect huge.slice(most - 2, most) == set("r0n9m[223372036854775804-223372036854775805]")
}

test "a slice takes its names from terms that have different steps on an early axis" {
  frames = set(List.filled_by(6, i => "f[1-1000/{i + 1}]-cam{i + 1}").join(","))
  expect frames.count() == 2_451 and frames.has("f61-cam6") and not frames.has("f62-cam6")
  expect frames.slice(6, 12).names().list().join(" ")
    == "f2-cam1 f3-cam1 f3-cam2 f4-cam1 f4-cam3 f5-cam1"
}

test "a slice with a wrong argument fails" {
  whole = set(each("n[1-9]", ""))
  expect whole.slice(-1, 3) fails BadArgument { argument: :start, value: -1 }
  expect whole.slice(4, 3) fails BadArgument { argument: :end, value: 3 }
  expect whole.slice(most, Int.min_value()) fails BadArgument { argument: :end, .. }
  expect whole.slice(-1, -2) fails BadArgument { argument: :start, .. }
}

fn all_shares(text: Str, shares: Int) -> List<NameSet> {
  List.filled_by(shares, number => set(text).share(number, shares))
}

fn sets(texts: [Str]) -> List<NameSet> { texts.map(text => set(text)) }

test "the larger shares come first" {
  expect all_shares("f[01-10].exr", 4)
    == sets(["f[01-03].exr", "f[04-06].exr", "f[07-08].exr", "f[09-10].exr"])
  expect all_shares("n[1-2]", 3) == sets(["n1", "n2", ""])
  expect all_shares("", 2) == sets(["", ""])
}

test "a worker gets its share without making the others" {
  expect set("f[0-T]").share(6, 7) == set("f[857142857142857143-T]")
  expect set("f[0-T]").share(most - 1, most).is_empty()

  largest = set("r[0-8]n[0-T],r9n[0-223372036854775806]")
  expect largest.count() == most and largest.share(0, 1) == largest
  expect largest.share(most - 1, most) == set("r9n223372036854775806")
  expect largest.union(set("z")).share(0, 1) fails TooManyNames {}
  expect set("r[0-T]n[0-T]").share(0, 2) fails TooManyNames {}
}

test "a share with a wrong argument fails" {
  whole = set(each("n[1-9]", "", "r[0-T]n[0-T]"))
  expect whole.share(0, 0) fails BadArgument { argument: :shares, value: 0 }
  expect whole.share(3, 3) fails BadArgument { argument: :number, value: 3 }
  expect whole.share(-1, 3) fails BadArgument { argument: :number, value: -1 }
}

test "only the last batch may be smaller" {
  expect set("n[1-10],n[5-12]!n7").batches(4).list() == sets(["n[1-4]", "n[5-6,8-9]", "n[10-12]"])
  expect set("a,b,c[1-4]").batches(3).list() == sets(["a,b,c1", "c[2-4]"])
  expect set("a,b").batches(most).list() == sets(["a,b"])
  expect set("").batches(1).list().is_empty()
  expect set(each("n[1-9]", "")).batches(0) fails BadArgument { argument: :size, value: 0 }
}

fn first_batches(text: Str, size: Int, count: Int) -> List<NameSet> {
  whole = set(text)
  var batches = whole.batches(size)
  List.filled_by(count, _ => batches.next() else panic("too few batches"))
}

test "batches go on past the positions that an Int holds" {
  expect first_batches("r[0-T]n[0-T]", 9_000_000_000_000_000_000, 3)
    == sets(["r[0-8]n[0-T]", "r[9-17]n[0-T]", "r[18-26]n[0-T]"])

  // Each x has more names than an Int holds, and the batches run on from one to the next.
  expect set("x[1-2]r[0-9]n[0-T],z").batches(7_000_000_000_000_000_000).list()
    == sets(["x1r[0-6]n[0-T]", "x1r[7-9]n[0-T],x2r[0-3]n[0-T]", "x2r[4-9]n[0-T],z"])
}

fn waves(text: Str, depth: Int, limit: Int) -> List<NameSet> {
  set(text).waves(depth, limit).list()
}

test "a wave has a few names from each group" {
  expect waves("rack[1-2]-node[01-03],rack1-gpu[1-2],rack01-node01,login", 1, 2) == sets([
    "login,rack1-gpu[1-2],rack2-node[01-02],rack01-node01",
    "rack1-node[01-02],rack2-node03",
    "rack1-node03",
  ])

  expect waves("", 1, 2).is_empty()
}

test "the README's rolling reboot" {
  expect waves("rack[1-2]-node[01-03], rack1-gpu[1-2], login", 1, 2).map(wave => wave.text()) == [
    "login,rack1-gpu[1-2],rack2-node[01-02]",
    "rack1-node[01-02],rack2-node03",
    "rack1-node03",
  ]
}

test "the depth says how many numbers make a group" {
  text = "r[1-2]c[1-2]n[1-3]!r1c1n1"
  expect waves(text, 2, 2) == sets(["r1c1n[2-3],r1c2n[1-2],r2c[1-2]n[1-2]", "r1c2n3,r2c[1-2]n3"])
  expect waves(text, 1, 4) == sets(["r1c1n[2-3],r1c2n[1-2],r2c1n[1-3],r2c2n1", "r1c2n3,r2c2n[2-3]"])
  expect waves(text, each(3, 4, most), 1) == sets([text])
  expect waves(text, 0, 4).size == 3 and waves(text, 0, 4) == set(text).batches(4).list()
}

test "a group ends with its last number, whatever follows" {
  expect waves("r,r1,r1x,r1-n7,s1", 1, 1) == sets(["r,r1,s1", "r1-n7", "r1x"])
  expect waves("r1c,r1cx,r1c1,r1c1x,r1d1", 2, 1) == sets(["r1c,r1cx,r1c1,r1d1", "r1c1x"])
}

test "one depth may not suit names of mixed forms" {
  expect waves("dc1-rack1-n[1-3],rack2-n[1-3]", 2, 1).map(wave => wave.text())
    == ["dc1-rack1-n1,rack2-n[1-3]", "dc1-rack1-n2", "dc1-rack1-n3"]
}

test "a digit inside a word counts toward the depth" {
  text = "k8s-rack[1-2]-n[1-2]"
  expect waves(text, 1, 1).map(wave => wave.count()) == [1, 1, 1, 1]
  expect waves(text, 2, 1).map(wave => wave.text()) == ["k8s-rack[1-2]-n1", "k8s-rack[1-2]-n2"]
}

test "a part can be cut again" {
  share = set("rack[1-3]-node[01-04]").share(1, 2)
  expect share.text() == "rack2-node[03-04],rack3-node[01-04]"
  expect share.position_of("rack3-node01") == 2

  all = share.waves(depth: 1, limit: 3).list()
  expect all.map(wave => wave.text()) == ["rack2-node[03-04],rack3-node[01-03]", "rack3-node04"]
  expect all[0].batches(2).map(batch => batch.text())
    == ["rack2-node[03-04]", "rack3-node[01-02]", "rack3-node03"]
}

test "digits that are plain text don't make a group" {
  expect waves("r9Tn[1-2],r9Tn1x", 1, 1) == sets(["r9Tn[1-2]", "r9Tn1x"])

  start = "0.".repeat(128)
  expect waves("{start}1,{start}2", 128, 1) == sets(["{start}1", "{start}2"])
  expect waves("{start}1x,{start}1y", 129, 1) == sets(["{start}1x,{start}1y"])
}

fn first_waves(text: Str, depth: Int, limit: Int, count: Int) -> List<NameSet> {
  whole = set(text)
  var all = whole.waves(depth, limit)
  List.filled_by(count, _ => all.next() else panic("too few waves"))
}

test "there can be any number of groups and waves" {
  expect waves("r[1-T]n[1-3],r[2-T/2]g1", 1, 2)
    == sets(["r[1-T/2]n[1-2],r[2-T/2]g1,r[2-T/2]n1", "r[1-T/2]n3,r[2-T/2]n[2-3]"])
  expect first_waves("r[0-T]n[0-T]", 1, 2, 2) == sets(["r[0-T]n[0-1]", "r[0-T]n[2-3]"])
}

test "waves go on past the places that an Int holds" {
  expect waves("r[1-2]a[0-19]n[0-T],r[2-3]b[0-8]n[0-T]", 1, 7_000_000_000_000_000_000) == sets([
    "r[1-2]a[0-6]n[0-T],r3b[0-6]n[0-T]",
    "r[1-2]a[7-13]n[0-T],r3b[7-8]n[0-T]",
    "r[1-2]a[14-19]n[0-T],r2b0n[0-T]",
    "r2b[1-7]n[0-T]",
    "r2b8n[0-T]",
  ])

  expect first_waves("r1a[0-T]b[0-T]c[0-T],r[1-2]z", 1, 1, 2) == sets(["r1a0b0c0,r2z", "r1a0b0c1"])
}

// Telling apart all the groups that have different families would take up to a billion ranges.
fn expect_cheap_waves(text: Str, depth: Int, limit: Int, first: [Str]) {
  expect in_little_memory(() => first_waves(text, depth, limit, first.size)) == sets(first)
}

test "steps don't cut a family that fits in one wave anyway" {
  text = each(
    "r[1-T/1000000007]g1,r[1-T]n[1-3]",
    "r[1-T/10007]a1,r[1-T/10009]b1,r[1-T/10037]c1,r[1-T/10039]d1",
  )

  expect_cheap_waves(text, 1, 4, [text])
  expect_cheap_waves("r[1-T]a[1-4],r[1-T/1000000007]g1,r[1-T]n[1-3]", 1, 4, [
    "r[1-T]a[1-4]",
    "r[1-T/1000000007]g1,r[1-T]n[1-3]",
  ])
}

test "steps don't cut the families before them" {
  expect_cheap_waves("r[1-T]n[1-3],r[1-T/1000000007]z1", 1, 2, [
    "r[1-T]n[1-2]",
    "r[1-T]n3,r[1-T/1000000007]z1",
  ])
}

test "steps don't cut a family before its wave is asked for" {
  text = "r[1-T]a[1-4],r[1-T/1000000007]g1,r[1-T]n[1-3]"
  expect_cheap_waves(text, 1, 2, ["r[1-T]a[1-2]", "r[1-T]a[3-4]"])
}

test "only the groups that overflow are cut out" {
  sparse = "r[1-T/1000000007]a1"
  expect_cheap_waves("{sparse},r5b[1-3],r[1-T]n1", 1, 3, ["{sparse},r5b[1-3],r[1-4,6-T]n1", "r5n1"])
  expect_cheap_waves("r[1-T/1000000007]c1a1,r[1-T]c1n1,r[1-T]c2n[1-3]", 2, 2, [
    "r[1-T/1000000007]c1a1,r[1-T]c1n1,r[1-T]c2n[1-2]",
    "r[1-T]c2n3",
  ])

  // These steps only meet at r1.
  all = "{sparse},r[1-T/1000000009]b1,r[1-T/1000000021]c1,r[1-T]n1"
  expect_cheap_waves(all, 1, 2, ["{all}!r1c1!r1n1", "r1c1,r1n1"])
}

test "waves with a wrong argument fail" {
  whole = set(each("n[1-9]", ""))
  expect whole.waves(-1, 1) fails BadArgument { argument: :depth, value: -1 }
  expect whole.waves(1, 0) fails BadArgument { argument: :limit, value: 0 }
  expect whole.waves(-1, 0) fails BadArgument { argument: :depth, .. }
}

fn message(cut: fn() fails BadArgument | TooManyNames) -> Text {
  cut() catch e { return "{e}" }
  "accepted"
}

test "a message says which argument is wrong" {
  nodes = set("n[1-9]")
  expect message(() => _ = nodes.slice(-1, 3)) == "a slice's start can't be negative, but it's -1"
  expect message(() => _ = nodes.slice(4, 3))
    == "a slice's end can't be before its start, but it's 3"
  expect message(() => _ = nodes.share(0, 0))
    == "the number of shares has to be at least 1, but it's 0"
  expect message(() => _ = nodes.share(3, 3))
    == "a share's number has to be from 0 to one less than the number of shares, but it's 3"
  expect message(() => _ = nodes.batches(0)) == "a batch's size has to be at least 1, but it's 0"
  expect message(() => _ = nodes.waves(-1, 1))
    == "the depth of waves can't be negative, but it's -1"
  expect message(() => _ = nodes.waves(1, 0)) == "a wave's limit has to be at least 1, but it's 0"
}

test "many plain ranges can fill more places than an Int holds" {
  terms = List.filled_by(26, i => "r[1-{i + 1}]{Char(u8('a' + i))}[0-8]n[0-T]")
  all = waves("{terms.join(",")},r[1-26]zz[0-17]n[0-T]", 1, 9_000_000_000_000_000_000)
  expect all.size == 28 and all[27] == set("r1zz[9-17]n[0-T]")
  expect all[25] == set("r1z[0-8]n[0-T],r2zz[0-8]n[0-T],r3zz[9-17]n[0-T]")
}
