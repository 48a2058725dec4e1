// Visits the numbers of some runs in order, however the runs interleave.
import ./index { Entry }
import ./run { Number }

// Each entry has what's left of one run.
pub type Merge { waiting: Heap<Entry> }

pub fn Merge.new(take entries: List<Entry>) -> Merge {
  Merge { waiting: Heap.of(entries, starts_sooner) }
}

// Takes out the least number, and returns it with its branch.
pub fn Merge.next(edit self) -> (Number, Size)? {
  entry = try @waiting.pop(starts_sooner)
  if entry.run.within(entry.run.first + 1, entry.run.last) is some(rest) {
    @waiting.push(Entry { ..entry, run: rest }, starts_sooner)
  }

  (entry.run.first, entry.branch)
}

fn starts_sooner(a: Entry, b: Entry) -> Bool { a.run.first < b.run.first }
