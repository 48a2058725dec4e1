# Notes

## Open questions about the spec
- **How are steps and exclusions written?** The spec doesn't say. A step is `[1-9/2]`, and an exclusion is `[1-9!5]` or `node[1-9]!node5`.
- **Does `[1-9!5,7]` hold 7?** People read it both ways, and a wrong guess touches a machine that was meant to be left out. So a comma after an exclusion is refused.
- **What order do positions follow?** One that depends only on the names, and never on how the set was written.

## Rules that must always hold
1. The count is the number of distinct names, even where written ranges overlap.
2. Padding matters: node01 and node1 are different names.
3. Folding a list and expanding the result gives exactly the original set.
4. A union, a subtraction or an exclusion never loses a name that should stay, and never keeps one that should go.
5. Every name is at exactly one position, from 0 to one less than the count.
6. A bracket that touches another digit is refused.
7. Only expanding a set lists its names. A trillion names in one range cost about as much as ten.
