// Visits the numbers of some runs in order, however the runs interleave.
import ./index { Entry, times_led }
import ./run { Number }

// Each entry has what's left of one run.
pub type Merge { waiting: Heap<Entry> }
  claim is_heap(@waiting.items(), starts_sooner)

// How many times n is still to come with this branch.
pub spec fn Merge.times(self, n: Int, branch: Int) -> Int { times_led(@waiting.items(), n, branch) }

pub fn Merge.new(take entries: List<Entry>) -> Merge {
  claim every n: Int {
    every branch: Size { result.times(n, branch) == times_led(old entries, n, branch) }
  }

  Merge { waiting: Heap.of(entries, starts_sooner) }
}

// Takes out the least number, and returns it with its branch.
pub fn Merge.next(edit self) -> (Number, Size)? {
  claim if result is some((number, at)) { (old self).times(number, at) > 0 }
  claim every n: Int {
    every branch: Size {
      if result is some((number, at)) {
        @times(n, branch) == (old self).times(n, branch) - Int(n == number and branch == at)
          and (n >= number or (old self).times(n, branch) == 0)
      } else {
        @times(n, branch) == 0 and (old self).times(n, branch) == 0
      }
    }
  }

  entry = try @waiting.pop(starts_sooner)
  if entry.run.within(entry.run.first + 1, entry.run.last) is some(rest) {
    @waiting.push(Entry { ..entry, run: rest }, starts_sooner)
  }

  (entry.run.first, entry.branch)
}

fn starts_sooner(a: Entry, b: Entry) -> Bool { a.run.first < b.run.first }
