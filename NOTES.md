# Notes

## Rules that must always hold
1. The count is the number of distinct names, even where written ranges overlap.
2. Padding matters: node01 and node1 are different names.
3. Folding a list and expanding the result gives exactly the original set.
4. A union, a subtraction or an exclusion never loses a name that should stay, and never keeps one that should go.
5. Every name is at exactly one position, from 0 to one less than the count.
6. A bracket is refused if it touches another digit, or if it excludes a number that it includes only with other padding.
7. A set's text reads back as the same set.
8. Every name of a set is in exactly one batch, one share and one wave, and no part has any other name.
9. No wave has more than the limit from one group.
10. A set that's given a prefix or a suffix has every old name with that text added, and no other name. No text is refused.
11. Only expanding a set lists its names. Any other call costs about as much as the ranges and blocks that go in and come out, however many names or groups they hold. So the jobs that README.md calls quick stay quick, and the only exceptions are those that it warns of. Even those stay exact, and nothing is refused for its cost.

## Other rules
Reading:
- The empty string isn't a name, and blank text is the empty set.
- An empty term, as in `a,,b` or `a,`, is refused. So is a line break inside a name, and a backslash before an ordinary character.
- Only ASCII digits are numbers, and names are compared byte by byte, so case matters.
- A range's last number needn't be on its step: `[1-8/3]` is 1, 4 and 7.
- A range keeps its padding until the numbers outgrow it: `[01-100]` ends with 99 and 100.
- A wrongly padded exclusion is judged against all the numbers before the bracket's first `!`, whatever the other exclusions leave out. The offset is the first digit of the first such exclusion.

Writing:
- A step is written only for three or more numbers, so it's `[1,8]` but `[1-15/7]`.
- Equal sets may be written differently, unless both were folded from lists. So compare sets, and not their texts.

Cutting:
- A wrong argument fails even for the empty set, and before a share fails for too many names. If both arguments are wrong, the error names a slice's start, the number of shares, or the depth.
