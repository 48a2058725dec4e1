# nameranges

This Stet package is for programs that work with many numbered names, such as the machines of a cluster, some cameras or the frames of a film. It reads a whole set of them from one line, such as `rack[1-4]-node[01-32]`. It can count, index, combine and cut such sets, and add text to them, without listing the names. It can also fold a plain list back into the notation.

Add it to your project with `stet add DIR local/nameranges`, where DIR is this folder. This program then finds the machines of a cluster that are still up:

```stet
import local/nameranges

fn main() {
  cluster = nameranges.parse("rack[1-4]-node[01-32]")
  down = nameranges.fold(["rack2-node05", "rack2-node06", "rack2-node07"])
  Console.print("{down}")  // rack2-node[05-07]

  up = cluster.subtract(down)
  Console.print("{up}")  // rack[1,3-4]-node[01-32],rack2-node[01-04,08-32]
  Console.print("{up.count()} {up.has("rack1-node01")} {up.has("rack1-node1")}")  // 125 true false
  if up.name_at(36) is some(name) { Console.print(name) }  // rack2-node08
  for name in down.names() { Console.print(name) }
}
```
The other examples on this page go inside the same `main`, and demo/main.stet is a longer program.

## The notation
| Write | For |
|-|-|
| `node[1-3,7]` | node1, node2, node3 and node7 |
| `node[08-10]` | node08, node09 and node10. The first number sets the padding |
| `frame[0-100/25].png` | every 25th, from frame0.png to frame100.png |
| `node[1-9!4!6-8]` | node1, node2, node3, node5 and node9 |
| `login, rack[1-2]-node[1-8]` | a list of terms, which may overlap |
| `rack[1-4]-node[1-8] ! rack2-node[5-8]` | the terms before the first `!`, without those after it |
| `take\[[1-2]\]\, final` | `take[1], final` and `take[2], final`. A backslash escapes `[ ] , ! \` and white space |

Spaces inside a name are part of it, and those around it are dropped. So `node[1-4] gpu[1-2]` has eight names, from "node1 gpu1" to "node4 gpu2".

**The notation has no comments, wildcards or lists with spaces.** Each is read as part of a name. So `n[1-9]!n5 # spare`, `n[1-9]!n*` and `n[1-9] ! n5 n6` are all accepted, and leave nothing out. To leave out two names, write `n[1-9]!n5!n6`.

These are refused, with a `ParseError` that gives the `problem` and its byte `offset`:
- a bracket that touches a digit or another bracket, as in `node1[0-9]` or `[1-2][1-2]`
- a comma after an exclusion, as in `[1-9!5,7]`, since people read that both ways. Write `[1-9!5!7]` or `[1-9,7!5]`
- an exclusion that has a number which its bracket includes only with other padding, as in `[01-09!5]` or `[001-128!4-128/4]`. Write `[01-09!05]`. An exclusion may name a value that the bracket doesn't include at all, as in `[01-09!12]`
- a range that runs backward, has a step of 0, or whose ends are padded differently, as in `[1-010]`
- in brackets, a number of over 18 digits, or one that comes after a name's 128th. Outside brackets, those are plain text

**Padding is only checked inside one bracket.** Whole terms and `subtract` go by names, and node5 isn't node05. So `node[01-09]!node5` is accepted, and leaves nothing out.

## The calls
| Call | What it gives |
|-|-|
| `parse(text)`, `NameSet.empty()` | A set |
| `fold(names)` | The set of some plain names, whose order and repeats don't affect its text. It fails if one is empty |
| `set.text()`, `"{set}"` | The notation, which `parse` reads back. It has no exclusions, and its terms never overlap |
| `set.count()`, `set.big_count()` | The number of distinct names. `count` fails if that's more than an Int holds |
| `set.has(name)`, `set.has_all(other)`, `set.is_empty()`, `==` | Tests that go by the names, however they were written |
| `set.union(other)`, `set.subtract(other)`, `set.intersection(other)` | A new set |
| `set.with_prefix(text)`, `set.with_suffix(text)` | A new set, with some plain text before or after every name |
| `set.name_at(position)`, `set.position_of(name)` | The name at a position, counting from 0, and the reverse |
| `set.names()` | An iterator, which makes one name at a time |
| `set.slice(start, end)` | The names from position `start` up to, but not including, `end`. It may be short or empty |
| `set.batches(size)` | An iterator of consecutive slices. Only the last may be smaller |
| `set.share(number, shares)` | One worker's slice, counting from 0. Sizes differ by one at most, and the larger come first |
| `set.waves(depth, limit)` | An iterator of sets, each with the next `limit` names of every group |

Names are ordered by the text around their numbers, and then by each number from the left. Fewer digits come first, so the order is node9, node01, node10. How the set was written makes no difference.

## Cutting a set
This is a rolling reboot, which takes down at most two machines of a rack at once:
```stet
cluster = nameranges.parse("rack[1-2]-node[01-03], rack1-gpu[1-2], login")
for wave in cluster.waves(depth: 1, limit: 2) {
  Console.print("reboot {wave}")  // Reboot them here, and wait until they're back.
}
// reboot login,rack1-gpu[1-2],rack2-node[01-02]
// reboot rack1-node[01-02],rack2-node03
// reboot rack1-node03
```
Names are in the same group if they're the same from their start to the end of their first `depth` numbers, whatever follows. At depth 1, rack1x, rack1-node07 and rack1-gpu2 are all in rack1, and rack01-node07 is in another group. A name with fewer numbers is a group by itself, so **too large a depth puts the whole set in the first wave.** At depth 0, the set is one group.

**One depth may not suit names of mixed forms.** At depth 2 with a limit of 1, `dc1-rack1-n[1-3],rack2-n[1-3]` takes one machine of rack1 at a time, but has all of rack2 in its first wave. A digit inside a word counts too, so `k8s-rack[1-2]-n[1-2]` is one group at depth 1.

In the order and in groups, a number only counts if it has at most 18 digits and is among a name's first 128. Other digits are text. So at depth 1, `job1700000000000000000-n[1-3]` is three groups, and all three names are in the first wave.

Every part is an ordinary set. All four cuts go by the order of positions, so equal sets give equal parts. Batches and waves are made as they're asked for, and none is empty.

A cut fails at the call with a `BadArgument`, which gives the `argument` and its `value`, for a negative start or depth, an end before the start, a size, limit or number of shares below 1, or a share's number that's negative or not below the number of shares. `share` also fails with `TooManyNames` where `count` does. The other cuts work on a set of any size.

## Adding text to every name
The same machines often go by several names. These are the management ports of each wave:
```stet
cluster = nameranges.parse("rack[1-2]-node[01-03], login")
for wave in cluster.waves(depth: 1, limit: 2) {
  Console.print("power cycle {wave.with_suffix("-bmc")}")
}
// power cycle login-bmc,rack[1-2]-node[01-02]-bmc
// power cycle rack[1-2]-node03-bmc
Console.print("{cluster.with_prefix("root@")}")  // root@login,root@rack[1-2]-node[01-03]
```
The text is plain, like a name that's given to `fold`, so brackets, commas, `!`, backslashes and white space stand for themselves.

The result is an ordinary set, whose order and groups go by its own names:
- `n,n[1-2]` starts with n, but with the suffix `-ib`, n-ib comes last. So don't pair the old names with the new by position.
- A number in the text counts like any other. With the prefix `user1@`, all the names are in one group at depth 1, so cut the waves first.
- Digits that touch a name's own become part of that number, so `n[1-3]` with the suffix `0` is `n[10-30/10]`.

## What it costs
The cost follows the number of ranges and blocks, and not the number of names, so a trillion names in one range cost about as much as ten. A block is a term such as `rack[1-4]-node[01-32]`, and each of its numbers is an axis.

**These jobs are quick.** They cost about as much as the ranges and blocks that go in and come out.
- Even a million scattered names can be folded, written, parsed, combined, expanded or given text in about a second. Looking one up takes microseconds.
- A large block isn't made again for each of many small ones that leave it as it is, or that make the same change to it.
- A plain range that leaves out one step is quick to search and to read back. It's also quick to compare or combine, in either order, with a folded list or with another range that leaves out the same step, wherever each starts and ends.
- A slice, a batch or a share costs its own ranges, and finding two positions. `waves` takes one pass over the set at the call, and each wave then only visits the blocks that it takes from. That's quick even for many overlapping ranges with different texts, in any order, if they have no step and differ on just one axis of the group.
- How excluded terms overlap outside the included names adds next to nothing, on any axis. So a large end is a cheap way to say "however far it goes", as in `f[1-5000] ! f[0-999999999999/1001] ! f[0-999999999999/997]`.

**These can be costly, even for a short pattern.** T stands for 18 nines here.
- **Adding names one at a time** builds a new set for each, so fold a list once instead. A folded list keeps a range for each stretch of consecutive numbers, even where its text has a step.
- **Leaving out every nth number** makes n - 1 interleaved ranges, or one for each gap if that's fewer. So does a subtraction, or a union of ranges whose steps only sometimes meet. `f[1-T!1000000000-T/1000000000]` needs a billion, and runs out of memory.
- **Finding a position among n interleaved ranges** takes time in proportion to n. That goes for `position_of`, for a cut, and most of all for `name_at`. So expand a set by `names()`, and not by asking for each position.
- **Combining or comparing n ranges with m** takes up to n × m steps if the sets have unrelated steps, or if one has lost many scattered names as well as a step.
- **Different steps on an early axis** cut that axis wherever what follows it differs, even if the numbers are small and no two terms share a name. `f[1-1000000/1]-cam1,…,f[1-1000000/24]-cam24` takes about a minute, and its text runs to megabytes. With the camera before the frame, it's instant and short.
- **Blocks that overlap on some axes** are cut into smaller ones. With many axes, each term can double their number, and the size of the text.
- **A small answer can be costly on the way,** since what's included is united before anything is taken out, as in `n[0-T/10007],n[0-T/10009],n[0-T/10037]!n[11-T]`. The terms after a `!` are united too, and can cost as much where they overlap on included names.
- **Many exclusions with unrelated steps** may each take a pass over the included ranges. So may a bracket's exclusions over its ranges with other padding.
- **Steps in a group can cut its waves** as a subtraction would, since names with an earlier text decide which wave the later ones are in. At depth 1 with a limit of 2, the first wave of `r[1-T/1000000007]g1,r[1-T]n[1-3]` needs a billion ranges. Many such steps are slow even on far fewer groups. The work is put off until a wave may depend on it, and skipped for a block that's sure to fit in one wave, so that example is quick with a limit of 4.
- **Waves of n overlapping ranges with different texts** can take n × n steps or more if the ranges have steps, or differ on several axes of the group, or if a term has more names in one group than an Int holds. A few hundred such terms can take seconds.
- **Added text can turn a number into plain text,** if its digits make the number longer than 18, or a prefix's numbers push it past a name's 128th. Each of its values then needs a block. So `f[0-T]` with the suffix `0` runs out of memory, though with `-0` it's quick. And where added digits make two terms alike, as the suffix `1` does to `n` and `n[1-2]`, they cost as much as their union.

Nothing is refused for its cost. The package sets no limit, so set your own around all the calls on a pattern from a stranger. With `import tasks`, that looks like this:
```stet
text = "rack[1-4]-node[01-32]"
limits = tasks.Limits { cpu: :total(1s), memory: 64 << 20 }
count = tasks.isolated(limits, () => nameranges.parse(text).count())  // It may fail with a StopReport.
Console.print("{count}")  // 128
```

## What's proved
These hold for every call that returns or fails. They don't say that a call will finish, or fit in memory. The claims are in nameranges.stet.
- **Reading.** `parse` accepts exactly the valid patterns, so it refuses every bracket that touches a digit, and every one with a wrongly padded exclusion, such as `[01-09!5]`. The set has exactly the names that the pattern spells, with their padding. "Valid" and "spells" are defined in notation.stet.
- **Writing.** A set's text is a valid pattern, and reads back as an equal set.
- **Folding.** A folded set has exactly the names in the list, so node01 never stands in for node1. So does the set that's read back from its text.
- **Combining.** A union, a subtraction or an intersection has exactly the names that it should, whatever the steps and overlaps.
- **Adding text.** The new set has every old name with the prefix or suffix added, and no other name. That holds for any text, even one with digits.
- **Counting.** The count is the number of distinct names, and each name is at exactly one position below it. `position_of` undoes `name_at`. `count` and `position_of` fail only when the answer is too large for an Int. Where `count` succeeds, `big_count` equals it.
- **Comparing.** `has_all`, `==` and `is_empty` go exactly by the names, however many there are.
- **Order.** Positions follow the order given under "The calls", and `names()` gives every name once, in that same order.
- **Slices, batches and shares.** Each has exactly the names at its positions, and batches only stop when none is left, however far in that is. The shares run from 0 to the count, and their sizes differ by one at most, with the larger first. So every name is in exactly one batch and one share, and no part has any other name.
- **Waves.** Every name is in exactly one wave, no wave has any other name, and none has more than the limit from one group. A name is never in an earlier wave than one of its group that comes before it. "Group" is defined in waves.stet.
- **Refusing a cut.** A cut fails for the wrong arguments listed under "Cutting a set", and a share also fails for too many names. Nothing else is refused.

## What's only tested
- notation.stet says what this page does. The tests compare `parse` with a second reader, on every short text and on patterns with slips in them. The limits of 18 digits and 128 numbers are constants that the code and the claims share, so only examples check their values.
- A refusal gives the right `problem` and `offset`, and so reports the first wrongly padded exclusion.
- A set's text is short, has no exclusions and has no terms that overlap. A folded list's text doesn't depend on its order.
- A `big_count` that doesn't fit in an Int is exact.
- No batch or wave is empty, each wave takes as many from a group as it may, and the groups in waves.stet are those of this page.
- A cut that's refused gives the right failure and message.
- No call panics or runs forever. Indexes and arithmetic that aren't proved safe are checked as they run, and tests/extremes.tests tries them on ends and steps of every size.
- The quick jobs take little time and memory. test/scale.stet times large sets, and shows that task limits stop two calls that would run out of memory. test/jobs.stet runs everyday jobs at full size, and tests/costs.tests draws smaller ones of the same kinds, under limits on time and memory. tests/excluding_from_huge_sets.tests, tests/excluding_huge_terms.tests and tests/cutting.tests check that some awkward exclusions and waves take little memory.

tests/model.tests also compares every call with a model that lists and sorts the names itself.
