# Notes

## Open questions
- The spec doesn't say how a square's apparent size is measured. Here it's the square's side over its distance from the query, measured to the square's nearest point. The textbook measures to the center of weight, but a square has two of those here, and a source at its edge can be much nearer than either.
- "A point never influences itself" is taken to be about one source, and not one place. Two sources at the same place do influence each other, and the law is given an offset of zero.

## Rules that must always hold
1. Every source is counted exactly once in a query, either by itself or in one group.
2. A point never influences itself, not even as part of a group.
3. A square that contains the query is always opened.
4. At the strictest setting, nothing is approximated.
5. Coincident points never cause endless splitting.
6. Positive and negative weights never cancel inside a group: each sign keeps its own total and center.
7. The record tells the truth: the sum is made of what it lists, and nothing else.

## Other rules
