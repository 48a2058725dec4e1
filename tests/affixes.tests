// Worked examples of adding text to every name. T stands for 18 nines.
import nameranges { TooManyNames, fold, parse }
import ./helpers { set }

test "a suffix reaches every term" {
  ports = set("rack[1-2]-node[01-04],login!rack2-node03").with_suffix("-bmc")
  expect ports == set("login-bmc,rack1-node[01-04]-bmc,rack2-node[01-02,04]-bmc")
  expect ports.count() == 8 and ports.has("rack1-node01-bmc")
  expect not ports.has("rack1-node01") and not ports.has("rack2-node03-bmc")
}

test "a prefix and a suffix can be added in either order" {
  frames = set("f[0001-0100/3]")
  expect frames.with_prefix("out/").with_suffix(".exr") == set("out/f[0001-0100/3].exr")
  expect frames.with_suffix(".exr").with_prefix("out/") == set("out/f[0001-0100/3].exr")
}

test "the text is plain" {
  takes = set("take[1-2]").with_suffix(", [final]!")
  expect takes.names().list() == ["take1, [final]!", "take2, [final]!"]
  expect parse(takes.text()) == takes

  spaced = set("a,b").with_prefix(" ")
  expect spaced.names().list() == [" a", " b"] and parse(spaced.text()) == spaced
}

test "empty text changes nothing, and the empty set stays empty" {
  nodes = set("n[1-9/2],gpu")
  expect nodes.with_prefix("") == nodes and nodes.with_suffix("") == nodes
  expect set("").with_prefix("root@").is_empty() and set("").with_suffix("-bmc").is_empty()
}

test "positions go by the new names" {
  expect set("n,n[1-2]").names().list() == ["n", "n1", "n2"]
  ports = set("n,n[1-2]").with_suffix("-ib")
  expect ports.names().list() == ["n1-ib", "n2-ib", "n-ib"]
  expect ports.name_at(0) == "n1-ib" and ports.position_of("n-ib") == 2
}

test "the result combines with other sets" {
  ports = set("node[1-4]").with_suffix("-ib")
  both = ports.union(set("node[3-6]-ib"))
  expect both == set("node[1-6]-ib") and both.count() == 6
  expect ports.intersection(set("node[1-4]")).is_empty()
}

test "a set with too many names to count can be given text" {
  logins = set("r[0-T]n[0-T]").with_prefix("root@").with_suffix(".example")
  expect logins == set("root@r[0-T]n[0-T].example")
  expect logins.count() fails TooManyNames {}
  expect set("r[0-T]n[0-T]").with_prefix("user1@").with_suffix("-ib0.dc02")
    == set("user1@r[0-T]n[0-T]-ib0.dc02")
}

test "numbers in the text are numbers of the new names" {
  ports = set("node[1-4]").with_suffix("-ib0")
  expect ports.union(set("node[1-4]-ib[0-1]")).count() == 8
  expect set("node[1-2]").with_prefix("rack1-").waves(1, 1).list()
    == [set("rack1-node1"), set("rack1-node2")]
}

test "digits that touch a number become part of it" {
  expect set("n[1-3]").with_suffix("0").text() == "n[10-30/10]"
  expect set("[8-11]a").with_prefix("n0").text() == "n[08-09,010-011]a"
  expect set("[8-11]").with_prefix("1").with_suffix("05x") == set("[1805,1905,11005,11105]x")
  expect set("n,n[1-2]").with_suffix("1").text() == "n[1-21/10]"
  expect set("r[0-T]n[1-99999999999999999]").with_suffix("9") == set("r[0-T]n[19-T/10]")
}

test "a number that gets too long turns into text" {
  zeros = "0".repeat(17)
  expect set("r[0-T]n[8-11]").with_suffix(zeros)
    == set("r[0-T]n[8{zeros},9{zeros}],r[0-T]n10{zeros},r[0-T]n11{zeros}")
  expect set("[8-11]n[0-T]").with_prefix(zeros)
    == set("[{zeros}8-{zeros}9]n[0-T],{zeros}10n[0-T],{zeros}11n[0-T]")
  expect set("T9,T9a[1-2]").with_prefix("1").with_suffix("1") == set("1T91,1T9a[11,21]")
}

test "a prefix changes which numbers are a name's first 128" {
  middle = ".0".repeat(126)
  expect set("[0-T]{middle}.[1-2]").with_prefix("7.") == set("7.[0-T]{middle}.1,7.[0-T]{middle}.2")
  expect set("n[1-2]").with_prefix("0.".repeat(128)).union(fold(["{"0.".repeat(128)}n1"])).count()
    == 2

  // The first number turns into text, which makes room for the last.
  expect set("T{middle}.0.1,T{middle}.0.2").with_prefix("1").text()
    == set("1T{middle}.0.[1-2]").text()
}

test "the README's management ports" {
  cluster = set("rack[1-2]-node[01-03], login")
  ports = cluster.waves(depth: 1, limit: 2).map(wave => wave.with_suffix("-bmc").text())
  expect ports == ["login-bmc,rack[1-2]-node[01-02]-bmc", "rack[1-2]-node03-bmc"]
  expect cluster.with_prefix("root@").text() == "root@login,root@rack[1-2]-node[01-03]"
  expect cluster.with_prefix("user1@").waves(depth: 1, limit: 2).count() == 4
}
