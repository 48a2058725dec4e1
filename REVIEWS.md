# Reviews

## 2027-01-07, at c8866be
I found no wrong answer or panic, and three bugs in cost. Below, T stands for 18 nines.

### What I tried
- A built caller against a separate model that lists the names, on about 12,000 random pairs of patterns. It compared combining, counts, positions, folding, texts, all four cuts, prefixes and suffixes, and the offset of a wrongly padded exclusion. The inputs had mixed padding, 18-digit ends, escapes, non-ASCII text, and added digits that cross the limits of 18 digits and 128 numbers.
- Malformed patterns, the largest and smallest Ints as arguments, sets too large to count, and 128 brackets of 18 digits.
- The times of the calls on up to a million UUIDs, addresses, timestamps, services and frames, with the arguments swapped, and on equal sets that were made in different ways.

### Bugs, worst first
**1. Comparing or combining two sets that leave out the same step can run out of memory.**
```stet
a = parse("f[1-200000000!10000-200000000/10000]")
b = parse("f[1-190000000!10000-190000000/10000]")
a.has_all(b)
```
- Right: true, in milliseconds. Each set has about 20,000 ranges. README.md says that the ranges that one step leaves are quick to compare, and that 100,000 take under a second. With the ends 300000000 and 200000000, it does take 7 ms.
- Seen: true, after 14 s and 8 GB. I stopped `a.subtract(b)`, `a.union(b)`, `a.intersection(b)` and `a.slice(0, b.count()) == b` at 6 GB each. With the step 100000 and the ends 20000000000 and 19000000000, I stopped `has_all` at 14 GB.

**2. A union with 1,000 names that the set already has can run out of memory.**
- Input: `a` is `cam[1-1000]-f[1,4,9,…]`, with the first 100,000 squares. `b` is the fold of cam1-f1, cam2-f4 and so on, up to cam1000-f1000000. Call `a.union(b)`.
- Right: a set equal to `a`, in about a second. It's one block, no step is involved and nothing needs cutting, so none of the exceptions in rule 7 of NOTES.md applies. `a.has_all(b)` takes 0.3 s.
- Seen: I stopped it at 14 GB, after 18 s. Random frames in place of the squares do the same. With 10,000 squares it's right, after 3.6 s and 1.8 GB.

**3. Subtracting a folded list of evenly spaced frames takes nearly a minute.**
- Input: `wanted` is `f[0000001-2000000!0001000-2000000/1000]`. `done` is the fold of the million even frames, from f0000002 to f2000000. Call `wanted.subtract(done)`.
- Right: `f[0000001-1999999/2]`, in about a second at most. The text of `done` is one range, `f[0000002-2000000/2]`, whose step divides 1000. So README.md's warning about unrelated steps and scattered names doesn't apply. `wanted.subtract(parse(done.text()))` takes under 1 ms.
- Seen: the right answer, after 51 s. `wanted.intersection(done)` takes 44 s, though `done.intersection(wanted)` takes 0.2 s.

### For the owner to decide
These all follow the written rules, but could hurt a user. I tried each.
- **An excluded term can silently spare nothing.** `node[01-09]!node5` keeps all nine names, as README.md warns. So does `node[1-9] ! node5 node6`, where "node5 node6" is one name, and `node[1-9]!node5` with a pasted no-break space after it. A byte order mark before `node[1-3]!node2` becomes part of the three names, so none is left out.
- **A wave can take down everything.** With a limit of 1, `rack[1-2]-node[1-3]` is one wave at depth 2 or 3. With a limit of 2, so is `node[1-9]` at depth 1. A number in a prefix changes the groups too: after `user1@`, both racks are one group at depth 1.
- **Numbers of over 18 digits, such as times in nanoseconds, count as text in groups and in the order.** At depth 1 with a limit of 1, `job1700000000000000000-n[1-3]` is one wave, but with one zero fewer it's three. And n10000000000000000000 comes before n9999999999999999999.
- **Some short inputs use up memory, and aren't refused.** These passed 4 GB within seconds: `f[0-T]` with the suffix `0` (the open question in NOTES.md), `f[1-T!1000000000-T/1000000000]`, and the waves of `r[1-T/1000000007]g1,r[1-T]n[1-3]` at depth 1 with a limit of 2.
- **Some are slow.** I stopped `n[0-T/10007],n[0-T/10009],n[0-T/10037]!n[11-T]` after 30 s, though it's just n0. `f[1-10000000!1000-10000000/1000]`, less 10,000 scattered names, takes 35 s to go through in batches of 100.

## 2027-01-08, at 4f58238
A second review of the same code, which looked where the first didn't. I found no wrong answer or panic, and one more bug in cost.

### What I tried
- Chains of 60 calls, each on the results of earlier ones, against a separate model that lists the names. That came to about 365,000 steps, from patterns of up to 14 terms and 5 axes. After each step I compared the names, their order, the count and every wave, and read the text back.
- The package from another project, by `stet add`: README.md's examples, the messages of failures, `==` on sets inside records and lists, a copy of half-used waves, and 64 tasks that take shares of one set. README.md's task limits stopped two slow patterns after 1 s, and the program carried on.
- Uniting and subtracting up to 100 shares in a shuffled order, and reading back sets of 100,000 or more ranges, and their shares.
- The times for 10,000 repeated or overlapping terms, thousands of excluded terms on several axes, a name of 2 MB, and waves whose groups have thousands of different texts.

### Bugs, worst first
**1. The first wave of 10,000 plain ranges can run out of memory.**
- Input: `f[1-1].aaaa,f[1-2].aaab,f[1-3].aaac` and so on, up to `f[1-10000].aoup`. The endings count up through the alphabet. Call `parse(text).waves(depth: 1, limit: 2).next()`.
- Right: the last two names of each term, which is `f1.aaaa,f[1-2].aaab,f[2-3].aaac,…,f[9999-10000].aoup`, in about a second. The set and the wave each have 10,000 ranges. No range has a step, so the exception in rule 12 of NOTES.md doesn't apply. README.md says that `waves` takes one pass over the set, and that each wave then only visits the blocks that it takes from.
- Seen: I stopped it at 8 GB, after 80 s, and the same with a limit of 100. With that limit, the first wave is right for 2,000 terms after 6 s and 0.7 GB, and for 4,000 after 25 s and 2.8 GB.
- The ends needn't be in order. If term i, counting from 0, ends at `i * 7919 % 10000 + 1`, the 100 waves with a limit of 100 take 168 s and 3.6 GB. If the ends count down from 10000, they take 0.3 s.

### For the owner to decide
These all follow the written rules, but could hurt a user. I tried each.
- **Small steps on an early axis can take minutes to parse.** The 24 terms `f[1-1000000/1]-cam1,…,f[1-1000000/24]-cam24` take 165 s, though no two have a name in common, and folding their 3.8 million names takes 5 s. With the camera before the frame, they take under 1 ms. README.md warns of unrelated steps, but its example of a slow union has steps of about 10,000 over 18 digits.
- **No depth may suit names of mixed forms.** At depth 2 with a limit of 1, `dc1-rack1-n[1-3],rack2-n[1-3]` takes one machine of rack1 at a time, but has all of rack2 in its first wave. A digit in a word counts too, so `k8s-rack[1-2]-n[1-2]` is one group at depth 1.
- **A comment or a wildcard after `!` silently spares nothing,** like the excluded terms in the first review. `n[1-9]!n5 # spare`, `n[1-9]!n*` and `n[1-9]!n5;n6` each keep all nine names.
