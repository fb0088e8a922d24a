# Notes

## Open questions
- The spec doesn't say how a square's apparent size is measured. Here it's the square's side over its distance from the query, measured to the square's nearest point. The textbook measures to the center of weight, but a square has two of those here, and a source at its edge can be much nearer than either.
- "A point never influences itself" is taken to be about one source, and not one place. Two sources at the same place do influence each other, and the law is given an offset of zero.
- A group's center is a position, and is rounded to one at each merge. F32 points far from the origin lose accuracy by that: a patch 200 wide has four times the error of F64 at 5,000,000, and the same at 10,000. Centers could be kept in F64, at the cost of larger nodes and different last bits.
- n points in one place cost n² calls of the law, since their square contains the query and is opened. So do points that are all within about 1e-162 of each other. Giving coincident points one call would be fast, but would change what the record lists.
- The spec asks for two and three dimensions, and a caller can also write a `Position`. A program that has any claim can't be released if Stet can't prove the build for that type. The alternatives are to close the trait, or to take the claims off the tree's type, which callers would then have to carry.

## Rules that must always hold
1. Every source is counted exactly once in a query, either by itself or in one group.
2. A point never influences itself, not even as part of a group.
3. A square that contains the query is always opened.
4. At the strictest setting, nothing is approximated.
5. Coincident points never cause endless splitting.
6. Positive and negative weights never cancel inside a group: each sign keeps its own total and center.
7. The record tells the truth: the sum is made of what it lists, and nothing else.

## Other rules
- Each square is fitted to its own sources, starting at their lowest coordinates, and contains its edges. So recorded squares don't lie on a fixed grid, and neighbors can overlap.
- A square of 8 sources or fewer isn't split. When it's opened, all of them are taken singly.
- A square with one source is never recorded as a group.
- A source of weight 0 is counted like any other. Taken singly, it's passed to the law. In a group, it adds to neither total.
- `influence_at` and `sums_at` leave no source out, even one that's exactly at the position.
- One position that isn't finite fails all of a `sums_at`.
- A sum is added up in its record's order: the single sources, and then each group's positive and negative totals. So it's the same to the last bit in a batch or alone, on any number of cores.
- A batch never applies the law to a source and itself, so a law that panics at an offset of zero is safe if no two sources coincide.
- What the law returns isn't checked, so an infinity or a NaN from it shows in the sum.
- A `Summable` that sets `float_parts` to 2 or 3 has to give `float_part` and `from_float_parts`, or a batch may panic. Any other number is ignored.
- A caller's `Position` can have from 1 to 62 axes. With more, splitting a square panics.
- Sizes are compared as squared F64s. A square wider than about 1e154, or one whose distance times theta is under about 1e-162, is always opened, which is slower but loses no accuracy.
