# Notes

## Open questions
None.

## Rules that must always hold
A trial is a query too. It's made from the trial position, and the source that's tried is its own.

1. At any theta, every source inside the cutoff is counted exactly once in a query, either by itself or in one group. No source outside it is counted at all, or passed to the law. With no cutoff, every source is inside.
2. A point never influences itself, not even as part of a group, with or without a cutoff, and wherever it's tried.
3. A square that contains the query is always opened, with or without a cutoff.
4. At the strictest setting, nothing is approximated.
5. Coincident points never cause endless splitting.
6. Positive and negative weights never cancel inside a group: each sign keeps its own total and center.
7. The record tells the truth: the sum is made of what it lists as taken singly or in groups, and nothing else.
8. The record lists each source exactly once, singly, in a group or as left out, except the query's own, which it never lists.
9. A trial at the source's own position gives the sum and the record of the plain query on that source, to the last bit.
10. A trial neither changes the tree nor builds or copies one.
11. With F32 points and a cutoff from 1e-15 to 1e15, the law is never given an offset whose squared length is more than the cutoff squared, both worked out in F32. That goes for groups too.
12. A cutoff that fails its check never becomes no cutoff, unless the caller says so.

## Other rules
- With a cutoff, a square whose members are all inside is still opened if an empty corner of it is outside. That corner is measured in F64, even for F32 points.
- Where sources are tested in F64, a group's center isn't tested, so in rare cases it can be past the cutoff by a rounding.
- A trial opens each square that has its source as a member, however small it looks, and even outside the cutoff. One that only overlaps the source's old place is treated like any other.
- A trial with a bad index panics, even if its position isn't finite either.
- Which sources `left_out` has by the square, and which singly, isn't promised. Only the two together are.
- A group's center is a position, and is rounded to one at each merge. So F32 points far from the origin lose some accuracy.
- Each square is fitted to its own sources, starting at their lowest coordinates, and contains its edges. So recorded squares don't lie on a fixed grid, and neighbors can overlap.
- A square of 8 sources or fewer isn't split. When it's opened, all of them are taken singly.
- A square with one source is never recorded as a group.
- A source of weight 0 is counted like any other. Taken singly, it's passed to the law. In a group, it adds to neither total.
- `influence_at` and `sums_at` count a source that's exactly at the position. A query on a source counts any other that's at the same place.
- One position that isn't finite fails all of a `sums_at`.
- A sum is added up in its record's order: the single sources, and then each group's positive and negative totals. So it's the same to the last bit in a batch or alone, on any number of cores.
- A batch never applies the law to a source and itself, so a law that panics at an offset of zero is safe if no two sources coincide.
- What the law returns isn't checked, so an infinity or a NaN from it shows in the sum.
- A `Summable` that sets `float_parts` to 2 or 3 has to give `float_part` and `from_float_parts`, or a batch may panic. Any other number is ignored.
- A caller's `Position` can have from 1 to 62 axes. With more, splitting a square panics.
- Sizes are compared as squared F64s. A square wider than about 1e154, or one whose distance times theta is under about 1e-162, is always opened, which is slower but loses no accuracy.
