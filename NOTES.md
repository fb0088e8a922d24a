# Notes

## Open questions
None.

## Rules that must always hold
A trial is a query too. It's made from the trial position, and the source that's tried is its own. With no cutoff, every source is inside.

1. A query accounts for each source exactly once, and its record says how. A source inside the cutoff is counted by itself or in one group. One outside is listed as left out, and is never counted or passed to the law. The query's own source is none of these, so a point never influences itself, even as part of a group.
2. A sum is made of what its record lists as taken singly or in groups, and nothing else.
3. A square that contains the query is always opened.
4. At the strictest setting, nothing is approximated.
5. Coincident points never cause endless splitting.
6. Positive and negative weights never cancel inside a group: each sign keeps its own total and center.
7. A trial at the source's own position gives the sum and the record of the plain query on that source, to the last bit.
8. A trial neither changes the tree nor builds or copies one.
9. With F32 points and a cutoff from 1e-15 to 1e15, the law is never given an offset whose squared length is more than the cutoff squared, both worked out in F32. That goes for groups too.
10. A cutoff that fails its check never becomes no cutoff, unless the caller says so.

## Other rules
- Each square is fitted to its own sources, starting at their lowest coordinates, and contains its edges. So recorded squares don't lie on a fixed grid, and neighbors can overlap.
- A square of 8 sources or fewer isn't split. When it's opened, all of them are taken singly.
- A square's corners are tested against a cutoff in F64, even for F32 points, unless all of its sources coincide.
- A source of weight 0 is counted like any other. Taken singly, it's passed to the law. In a group, it adds to neither total.
- `influence_at` and `sums_at` count a source that's exactly at the position. A query on a source counts any other that's at the same place.
- A group's positive total is added to a sum before its negative one.
- What the law returns isn't checked, so an infinity or a NaN from it shows in the sum.
- Which sources `left_out` has by the square, and which singly, isn't promised. Only the two together are.
- In a trial, a square that only overlaps the source's old place is treated like any other.
- A trial with a bad index panics, even if its position isn't finite either.
- A build's refusal names the first bad source, and its position if its weight is bad too.
- One position that isn't finite fails all of a `sums_at`.
- A `Summable` that sets `float_parts` to 2 or 3 has to give `float_part` and `from_float_parts`, or a batch may panic. Any other number is ignored.
