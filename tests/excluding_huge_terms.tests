// Takes huge terms out of a few names. However those terms overlap elsewhere, that has to take
// little memory.
import nameranges { NameSet, parse }
import random { Rng }
import ./helpers { in_little_memory, top }

fn parse_cheaply(text: Str) -> NameSet { in_little_memory(() => parse(text)) }

test "ten names are read without uniting the steps that miss them" {
  text = "n[1-10]!n[0-{top}/10007]!n[0-{top}/10009]!n[0-{top}/10037]"
  expect parse_cheaply(text) == parse("n[1-10]")
}

test "a large end can mean however far it goes" {
  end = each(999_999_999_999, top)
  frames = parse_cheaply("f[1-5000]!f[0-{end}/1001]!f[0-{end}/3600]!f[0-{end}/997]")
  expect frames.count() == 4_990
  expect not frames.has("f3600") and not frames.has("f4004") and not frames.has("f4985")
}

test "so it can on a later axis, with the terms in any order" {
  terms = ["r1n[0-{top}/10007]", "r[1-2]n[0-{top}/10009]", "r[1-2]n[0-{top}/10037]"]
  (a, b, c) = each((0, 1, 2), (0, 2, 1), (1, 0, 2), (1, 2, 0), (2, 0, 1), (2, 1, 0))
  nodes = parse_cheaply("r[1-2]n[10000-10040]!{terms[a]}!{terms[b]}!{terms[c]}")
  expect nodes.count() == 77 and nodes.has("r2n10007") and not nodes.has("r1n10007")
}

test "a sparse term costs nothing beside a denser one that covers it" {
  (sparse, even) = ("f[0-{top}/1000000000]", "f[0-{top}/2]")
  text = "f[0-{top}]!{each("{sparse}!{even}", "{even}!{sparse}")}"
  expect parse_cheaply(text) == parse("f[1-{top}/2]")
}

type Range { first: Int, last: Int, step: Int = 1 }

fn Range.has(self, n: Int) -> Bool { @first <= n <= @last and (n - @first) % @step == 0 }

fn term_of(axes: [Range]) -> Text {
  axes.map(axis => "[{axis.first}-{axis.last}/{axis.step}]").join(".")
}

fn draw_far(edit rng: Rng) -> Int { rng.below(10.pow(1 + rng.below(17))) }

// Draws a few numbers from `start` on, which may be far apart.
fn draw_small(edit rng: Rng, start: Int) -> Range {
  step = if rng.below(3) == 0 { 1 + draw_far(edit rng) } else { 1 }
  Range { first: start, last: start + rng.below(4) * step, step }
}

// Draws a range that goes on as far as it can, and that has `member`.
fn draw_endless(edit rng: Rng, member: Int) -> Range {
  step = [1, 2 + rng.below(5), 10_000 + rng.below(1_000), 1 + draw_far(edit rng)][rng.below(4)]
  Range { first: member % step, last: top, step }
}

fn points_of(axes: [Range]) -> List<List<Int>> {
  var points: List<List<Int>> = [[]]
  for axis in axes {
    count = (axis.last - axis.first) / axis.step + 1
    points =
      points.flat_map(point => List.filled_by(count, i => point + [axis.first + i * axis.step]))
  }

  points
}

test "endless terms are taken out of a few blocks, wherever those lie" (seed: u64) {
  var rng = random.new(seed)
  axes = 1 + rng.below(3)
  included = List.filled_by(
    1 + rng.below(4),
    _ => List.filled_by(axes, _ => draw_small(edit rng, draw_far(edit rng))),
  )
  points = included.flat_map(term => points_of(term))
  excluded = List.filled_by(3 + rng.below(10), _ => {
    points[rng.below(points.size)].map(n => draw_endless(edit rng, n + rng.below(4) / 3))
  })

  kept = points.filter(point => {
    not excluded.any(term => List.filled_by(axes, at => term[at].has(point[at])).all(has => has))
  })

  set = parse_cheaply(
    "{included.map(term => term_of(term)).join(",")}!{excluded.map(term => term_of(term)).join("!")}"
  )
  expect Set.of(set.names().list()) == Set.of(kept.map(point => point.map(n => "{n}").join(".")))
}

test "terms that miss a huge set by one axis, or by their text, take nothing from it" (seed: u64) {
  var rng = random.new(seed)
  endless = List.filled_by(4, _ => term_of([draw_endless(edit rng, draw_far(edit rng))]))
  for (included, missing) in [("*.1", "*.#"), ("1.*,9.1", "#.*"), ("*.1.*", "*.#.*"), ("*", "n*")] {
    whole = included.replace("*", "[0-{top}]")
    excluded = endless.map(axis => missing.replace("*", axis).replace("#", "{2 + rng.below(3)}"))
    expect parse_cheaply("{whole}!{excluded.join("!")}") == parse(whole)
  }
}

test "terms that overlap on many axes are only compared where there are names" (seed: u64) {
  var rng = random.new(seed)

  // Each term has the names with a 1 on two of the axes, so each doubles the blocks of their union.
  axes = 40
  excluded = List.filled_by(axes / 2, at => {
    List.filled_by(axes, axis => if axis % (axes / 2) == at { "1" } else { "[0-1]" }).join(".")
  })

  names = List.filled_by(8, _ => List.filled_by(axes, _ => "{rng.below(5) / 4}"))
  kept = names.filter(
    name => List
      .filled_by(axes / 2, at => name[at] == "0" or name[at + axes / 2] == "0")
      .all(is_kept => is_kept)
  )
  set = parse_cheaply("{names.map(name => name.join(".")).join(",")}!{excluded.join("!")}")
  expect Set.of(set.names().list()) == Set.of(kept.map(name => name.join(".")))
}
