# Notes

## Open questions about the spec
- **Should a pattern that needs too many ranges be refused?** Rule 7 doesn't hold for an exclusion with a large step. `f[1-999999999999999999!1000000000-999999999999999999/1000000000]` lists no names, but it needs a billion ranges and runs out of memory. Nor does it hold for a union of several large steps, even one that's only made on the way to a small answer, or for terms that overlap on many axes. Sets that held exclusions would cure the first of those, but not the others. To refuse all three, `parse`, `union`, `subtract` and `intersection` would have to be able to fail, at a limit that the spec doesn't give. For now a caller sets its own limits, as the README shows.
- **Is a slow position acceptable among interleaved ranges?** With every nth name left out, `name_at` and `position_of` take time in proportion to n. They could be made quick for a single step, at the cost of a more intricate index.
- **How are steps and exclusions written?** The spec doesn't say. A step is `[1-9/2]`, and an exclusion is `[1-9!5]` or `node[1-9]!node5`.
- **Does `[1-9!5,7]` hold 7?** People read it both ways, and a wrong guess touches a machine that was meant to be left out. So a comma after an exclusion is refused.
- **What order do positions follow?** One that depends only on the names, and never on how the set was written.
- **How long can a number be?** The spec sets no limit. In brackets it's 18 digits, which is what fits in an Int along with its padding, and only a name's first 128 numbers can be in brackets. Any other digits are plain text, so every name can still be folded.
- **Is the empty string a name?** No. Blank text is the empty set, so `fold` refuses an empty name.

## Rules that must always hold
1. The count is the number of distinct names, even where written ranges overlap.
2. Padding matters: node01 and node1 are different names.
3. Folding a list and expanding the result gives exactly the original set.
4. A union, a subtraction or an exclusion never loses a name that should stay, and never keeps one that should go.
5. Every name is at exactly one position, from 0 to one less than the count.
6. A bracket that touches another digit is refused.
7. Only expanding a set lists its names. A trillion names in one range cost about as much as ten. A set that's cut into many ranges costs as much as those ranges do, and steps or overlapping blocks can cut it into billions, even on the way to a small answer (see the first question).
8. A set's text reads back as the same set.
9. A bracket is always refused if it excludes a number that it includes only with other padding.

## Other rules
- A folded list's text doesn't depend on the list's order or repeats. Equal sets that were made in other ways may be written differently, so compare sets and not their texts.
- A set's text has no exclusions, and its terms never overlap.
- A step is written only for three or more numbers, so it's `[1,8]` but `[1-15/7]`.
- A range's last number needn't be on its step: `[1-8/3]` is 1, 4 and 7.
- A range keeps its padding until the numbers outgrow it: `[01-100]` ends with 99 and 100.
- An empty term, as in `a,,b` or `a,`, is refused. So is a line break inside a name, and a backslash before an ordinary character.
- A wrongly padded exclusion is judged against all the numbers before the bracket's first `!`, whatever the other exclusions leave out. The offset is the first digit of the first such exclusion.
- Only ASCII digits are numbers, and names are compared byte by byte, so case matters.
- A set with more names than an Int can count still works. Only `count`, and `position_of` for a name that far in, fail.
