// Draws jobs whose sets and answers have some thousands of ranges. Each has to be right, and to
// cost about as much as those ranges do. One that tried each pair of them would go far past the
// limits.
import nameranges { NameSet, fold, parse }
import random { Rng }
import tasks

// A test measures time in steps, so this doesn't depend on the machine.
fn cheaply<T: Owned + Copy, E: Copy>(work: fn() -> T fails E) -> T {
  tasks.isolated(tasks.Limits { cpu: :total(100ms), memory: 64 << 20 }, () => work())
}

fn pick<T: Copy + Owned>(edit rng: Rng, choices: [T]) -> T { choices[rng.below(choices.size)] }

const cameras = 300
const frames = 3_000

// In each form, * stands for the cameras and # for the frames.
fn draw_form(edit rng: Rng) -> Text {
  pick(edit rng, [Text("cam*-f#"), "cam*-f#.mp4", "site7-cam*-f#", "cam*-eye[1-2]-f#"])
}

fn term(form: Str, camera: Str, frame: Str) -> Text {
  form.replace("*", "[{camera}]").replace("#", "[{frame}]")
}

// Returns a term for each camera.
fn terms(form: Str, frames_of: fn(Int) -> Text) -> Text {
  List.filled_by(cameras, i => term(form, "{i + 1}", frames_of(i))).join(",")
}

test "a block isn't made again for each of many small ones that meet it" (seed: u64) {
  var rng = random.new(seed)
  (form, length) = (draw_form(edit rng), pick(edit rng, [0, 500_000]))
  starts = List.filled_by(frames, i => (i + 1) * 1_000_000 + rng.below(1_000))
  text = term(form, "1-{cameras}", starts.map(start => "{start}-{start + length}").join(","))
  known = terms(form, _ => "{pick(edit rng, starts) + rng.below(length + 1)}")
  unknown = terms(form, _ => "{pick(edit rng, starts) - 1}")
  (block, inside, outside) = (parse(text), parse(known), parse(unknown))
  expect cheaply(() => block.union(inside)) == block and cheaply(() => inside.union(block)) == block
  expect cheaply(() => parse("{known},{text}")) == block
  expect cheaply(() => block.subtract(outside)) == block
  expect cheaply(() => block.intersection(inside)) == inside
  expect cheaply(() => block.has_all(inside) and inside.subtract(block).is_empty())

  // The small blocks all differ, but there are only two ways in which they change the large one.
  some_cameras = "{1 + rng.below(9)}-{cameras}/{1 + rng.below(2)}"
  (new, gone) =
    (parse(term(form, some_cameras, "5")), parse(term(form, some_cameras, "{starts[0]}")))
  expect cheaply(() => block.union(inside.union(new))) == block.union(new)
  expect cheaply(() => inside.union(new).union(block)) == block.union(new)
  expect cheaply(() => block.subtract(outside.union(gone))) == block.subtract(gone)

  // Each of these has all of the block's frames.
  wide = parse(terms(form, i => "1-{(frames + 1) * 1_000_000 + i}"))
  expect cheaply(() => block.union(wide)) == wide and cheaply(() => wide.union(block)) == wide
  expect cheaply(() => wide.has_all(block) and block.subtract(wide).is_empty())
}
