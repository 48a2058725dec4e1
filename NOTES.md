# Notes

## Open questions about the spec
- **Do waves have to be quick for thousands of overlapping ranges that aren't alike?** The ticket asks that of "plain ranges", and its cases are all at depth 1. They're quick as rule 12 says. Terms that differ on several axes of a group, as `r[1-i]f[1-i]` do at depth 2, or that all have a step, can still cost far more than their waves' ranges. README.md warns of that.

## Rules that must always hold
1. The count is the number of distinct names, even where written ranges overlap.
2. Padding matters: node01 and node1 are different names.
3. Folding a list and expanding the result gives exactly the original set.
4. A union, a subtraction or an exclusion never loses a name that should stay, and never keeps one that should go.
5. Every name is at exactly one position, from 0 to one less than the count.
6. A bracket that touches another digit is refused.
7. Only expanding a set lists its names. A trillion names in one range cost about as much as ten. A set that's cut into many ranges costs as much as those ranges do, and steps or overlapping blocks can cut it into billions. That can happen on the way to a small answer, but only within one term, among the included terms, or where excluded terms overlap on included names. How excluded terms overlap anywhere else adds next to nothing.
8. A set's text reads back as the same set.
9. A bracket is always refused if it excludes a number that it includes only with other padding.
10. Every name of a set is in exactly one batch, one share and one wave, and no part has any other name.
11. No wave has more than the limit from one group.
12. Cutting never lists the names. Its cost follows the ranges and blocks, and not the names or groups, and no batch or wave takes a pass over the whole set. But waves may be slow, or need many ranges, where unrelated steps share the same groups. Where many texts have ranges with no step, and those differ on just one axis of the group, each wave costs about as much as its own ranges, in whatever order they come, unless a term has more names in one group than an Int holds.
13. A set that's given a prefix or a suffix has every old name with that text added, and no other name.
14. Adding text costs as much as the ranges and blocks of the old set and the new one, and not their names. It's never refused. Where it turns a number into plain text, the answer stays exact, and may take a block for each value.
15. A block isn't made again for each of many small ones that leave it as it is, or that make the same change to it.
16. Comparing or combining two plain ranges that leave out the same step costs about as much as the ranges that go in and come out, wherever they start and end. So does one such range with a folded list, in either order.

## Other rules
- Nothing is refused for its cost. The calls stay exact, and a caller sets limits as the README shows.
- Among n interleaved ranges, `name_at`, `position_of` and a cut may take time in proportion to n.
- Each of many exclusions with unrelated steps may take a pass over a long list of included ranges.
- A folded list costs a range for each stretch of consecutive numbers, even where its text has a step.
- A step is written `[1-9/2]`, and an exclusion `[1-9!5]` or `node[1-9]!node5`. A comma after an exclusion is refused, since people read `[1-9!5,7]` both ways.
- The order of positions depends only on the names, and never on how the set was written.
- A number in brackets has at most 18 digits, and only a name's first 128 numbers can be in brackets. Any other digits are plain text, so every name can still be folded.
- The empty string isn't a name. Blank text is the empty set, so `fold` refuses an empty name.
- A folded list's text doesn't depend on the list's order or repeats. Equal sets that were made in other ways may be written differently, so compare sets and not their texts.
- A set's text has no exclusions, and its terms never overlap.
- A step is written only for three or more numbers, so it's `[1,8]` but `[1-15/7]`.
- A range's last number needn't be on its step: `[1-8/3]` is 1, 4 and 7.
- A range keeps its padding until the numbers outgrow it: `[01-100]` ends with 99 and 100.
- An empty term, as in `a,,b` or `a,`, is refused. So is a line break inside a name, and a backslash before an ordinary character.
- A wrongly padded exclusion is judged against all the numbers before the bracket's first `!`, whatever the other exclusions leave out. The offset is the first digit of the first such exclusion.
- Only ASCII digits are numbers, and names are compared byte by byte, so case matters.
- A set with more names than an Int can count still works. Only `count`, `share`, and `position_of` for a name that far in, fail. Batches and waves go on past that position.
- Equal sets give equal slices, batches, shares and waves, since all go by the order of positions.
- A wrong argument to a cut fails at the call, even for the empty set, and before a share fails for too many names. If both are wrong, the error names a slice's start, the number of shares, or the depth.
- Within a group, the steps of names with an earlier text can cut a wave into many ranges. That's put off until a wave may depend on it, and skipped for a block that's sure to fit in one wave.
- A group goes by the text up to the end of its last number, whatever follows. So at depth 1, rack1, rack1x and rack1-node07 are all in the group rack1.
- Added digits that touch a name's own become part of that number, and aren't refused as they are beside a bracket. So `n[1-3]` with the suffix `0` is `n[10-30/10]`.
