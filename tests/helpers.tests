// What the tests in this folder share.
import nameranges { NameSet, parse }
import tasks

// The largest number that a bracket can hold.
pub const top = 999_999_999_999_999_999

// Reads a pattern in which T stands for `top`.
pub fn set(text: Str) -> NameSet { parse(text.replace("T", "{top}")) }

// For work that should only make a few ranges, though a careless way would make millions.
pub fn in_little_memory<T: Owned + Copy, E: Copy>(work: fn() -> T fails E) -> T {
  tasks.isolated(tasks.Limits { memory: 16 << 20 }, () => work())
}

// For work on some thousands of ranges, which mustn't try each pair of them. A test measures time
// in steps, so this doesn't depend on the machine.
pub fn cheaply<T: Owned + Copy, E: Copy>(work: fn() -> T fails E) -> T {
  tasks.isolated(tasks.Limits { cpu: :total(100ms), memory: 64 << 20 }, () => work())
}
