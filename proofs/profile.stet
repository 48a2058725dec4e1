part of profile

spec fn is_bounded_at(profile: Profile, n: Int) -> Bool {
  (if n < profile.low { profile.height(n) == 0 } else { profile.bounds.allow(profile.height(n)) })
    and (n < profile.high or profile.height(n) == profile.total)
}

proof fn is_bounded(profile: Profile, n: Int) {
  claim is_bounded_at(profile, n)
  claim if profile.halves is some((a, b)) {
    is_bounded_at(a.value, n) and is_bounded_at(b.value, n)
  }

  if profile.halves is some((a, b)) {
    is_bounded(a.value, n)
    is_bounded(b.value, n)
  }
}

// Whether the profiles add up to what each stretch says.
spec fn are_true(stretches: [Stretch], profiles: [Frozen<Profile>]) -> Bool {
  every stretch in stretches {
    every n: Int {
      if stretch.run.has(n) { stretch.bounds.allow(total_height(profiles, n)) }
    }
  }
}

spec fn times_in(stretches: [Stretch], n: Int) -> Int {
  stretches.count(stretch => stretch.run.has(n))
}

// Whether a level has only some of the numbers, and the right bounds for them.
pub spec fn is_level(level: Level, profiles: [Frozen<Profile>], all: Numbers) -> Bool {
  every n: Int {
    if level.numbers.has(n) { all.has(n) and level.bounds.allow(total_height(profiles, n)) }
  }
}
