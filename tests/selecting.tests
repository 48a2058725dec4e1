// Takes huge terms out of a few names. However those terms overlap elsewhere, that has to take
// little memory.
import nameranges { NameSet, parse }
import tasks

const top = 999_999_999_999_999_999

fn parse_cheaply(text: Str) -> NameSet {
  tasks.isolated(tasks.Limits { memory: 16 << 20 }, () => parse(text))
}

test "ten names are read without uniting the steps that miss them" {
  text = "n[1-10]!n[0-{top}/10007]!n[0-{top}/10009]!n[0-{top}/10037]"
  expect parse_cheaply(text) == parse("n[1-10]")
}

test "a large end can mean however far it goes" {
  end = each(999_999_999_999, top)
  frames = parse_cheaply("f[1-5000]!f[0-{end}/1001]!f[0-{end}/3600]!f[0-{end}/997]")
  expect frames.count() == 4_990
  expect not frames.has("f3600") and not frames.has("f4004") and not frames.has("f4985")
}

test "so it can on a later axis, with the terms in any order" {
  terms = ["r1n[0-{top}/10007]", "r[1-2]n[0-{top}/10009]", "r[1-2]n[0-{top}/10037]"]
  (a, b, c) = each((0, 1, 2), (0, 2, 1), (1, 0, 2), (1, 2, 0), (2, 0, 1), (2, 1, 0))
  nodes = parse_cheaply("r[1-2]n[10000-10040]!{terms[a]}!{terms[b]}!{terms[c]}")
  expect nodes.count() == 77 and nodes.has("r2n10007") and not nodes.has("r1n10007")
}

test "a sparse term costs nothing beside a denser one that covers it" {
  (sparse, even) = ("f[0-{top}/1000000000]", "f[0-{top}/2]")
  text = "f[0-{top}]!{each("{sparse}!{even}", "{even}!{sparse}")}"
  expect parse_cheaply(text) == parse("f[1-{top}/2]")
}
