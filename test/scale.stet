// Runs large and awkward sets through every call, checks the answers, and prints the times.
import nameranges { NameSet, fold, parse }
import random

const size = 200_000

data Wrong { what: Text }

fn check(is_right: Bool, what: Str) {
  if not is_right { fail Wrong { what } }
}

fn timed<T: Owned, E>(what: Str, work: fn() -> T fails E) -> T {
  start = Clock.monotonic()
  answer = work()
  Console.print("  {what}: {(Clock.monotonic() - start).ms()} ms")
  answer
}

fn exercise(title: Str, names: [Text], cover: Str) {
  Console.print(title)
  distinct = Set.of(names)
  set = timed("fold", () => fold(names))
  check(set.count() == distinct.size, "count")
  text = timed("write", () => set.text())
  check(timed("parse {text.size} bytes", () => parse(text)) == set, "round trip")
  check(timed("has", () => names.all(name => set.has(name))), "has")
  check(timed("expand", () => set.names().all(name => distinct.has(name))), "expand")

  all = parse(cover)
  rest = timed("subtract", () => all.subtract(set))
  check(timed("intersect", () => rest.intersection(set)).is_empty(), "subtraction")
  check(timed("unite", () => rest.union(set)) == all.union(set), "union")
}

fn exercise_steps(text: Str, count: Int) {
  Console.print(text)
  set = timed("parse", () => parse(text))
  check(set.count() == count, "count")
  check(timed("round trip", () => parse(set.text()) == set), "round trip")
  check(timed("1,000 positions", () => has_positions(set)), "positions")
}

fn has_positions(set: NameSet) -> Bool {
  positions = List.filled_by(1_000, i => set.count() / 1_000 * i)
  positions.all(
    position => set.name_at(position) is some(name) and set.position_of(name) == position
  )
}

fn main() {
  var rng = random.new(1)
  scattered = List.filled_by(size, _ => "n{rng.below(size * 10)}")
  exercise("scattered numbers", scattered, "n[0-999999999999]")
  exercise("scattered numbers, against a step", scattered, "n[0-999999999999/2]")

  racks = List.filled_by(size, _ => "r{rng.below(size / 20)}-n{rng.below(40).zero_pad(2)}")
  exercise("racks that all differ", racks, "r[0-999999]-n[00-99]")

  hosts = List.filled_by(size, _ => "10.{rng.below(16)}.{rng.below(256)}.{rng.below(256)}")
  exercise("addresses", hosts, "10.[0-255].[0-255].[0-255]")

  hashes = List.filled_by(size / 10, _ => rng.below(1 << 60).hex(15))
  exercise("names with nothing in common", hashes, "a")

  top = 999_999_999_999_999_999
  exercise_steps("f[1-{top}!25-{top}/25]", top - top / 25)
  exercise_steps("f[1-{top}!1000-{top}/1000]", top - top / 1000)
  exercise_steps("[0-1].".repeat(60) + "!" + "0.".repeat(60), (1 << 60) - 1)
}
