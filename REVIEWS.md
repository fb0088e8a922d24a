# Reviews

## 2027-01-09, of 7bc8c69
**No bug found.**

### What I tried
All of it was through a separate program that imports the package.
- 8,000 random trees, of all four kinds, against a check that goes through every source. It checked each record, each group's weights and centers, and each sum, for queries and trials, and that batches give the same bits for five laws. The inputs had ties, piles, lines, outliers, neighboring floats, scales from 1e-310 to the largest float, weights of 0 and of every size, and the extremes of theta and the cutoff. Fewer ran without AVX-512, as JavaScript and as Wasm.
- The times of builds, batches, queries and trials on a million points in a dozen shapes, and on ten million.
- The deepest tree, natively on a 1 MB stack, as JavaScript and as Wasm.
- A law that panics at an offset of zero or outside the cutoff, in both batches. README.md's three examples.

### For the owner to decide
None of these breaks a rule, and all but the last are in README.md or NOTES.md. Each could still hurt a user.
1. **A bad cutoff can silently become no cutoff.** `cutoff: Cutoff.of(x)` with no `else` compiles. With x at -1, a source among 10,000 felt all 9,999 others. Should that be refused?
2. **A pile of points in one place takes quadratic time.** `sums_on_sources` at a theta of 0.5 took 0.1 s for 50,000, against 3 ms spread out, and 1.8 s for 200,000. One of a million, tried far from its pile, took 2 ms, where `influence_at` there took under a microsecond. A layout that starts every node at the origin meets this.
3. **A wide cutoff is far slower than none.** With a million random points in a square of side 1,000 and a theta of 0.5, `sums_on_sources` took 0.09 s with no cutoff, 7.7 s with a cutoff of 400, and 0.6 s with one that takes in everything.
4. **A caller's own `Position` can stop their program from being proved.** In slow/own_position.sh, write `spliced` through `from_axes`. `stet prove` then fails after a minute, at a claim inside the package, though the program's one claim is unrelated.
5. **Two sources in one place give a NaN under an unsoftened law,** with no failure. With sources at (0, 0), (0, 0) and (1, 0), and the law `offset * (weight / offset.length_squared())`, the first two sums are NaN.
6. **F32 points far from the origin lose accuracy.** For 20,000 points in a square at (5e6, 5e6), as map coordinates might be, the error at a theta of 0.5 was 0.4% with a side of 100, and 2.6% with a side of 10. The same points as F64 gave 0.05% and 0.2%.
7. **With many axes, the build takes quadratic time.** NOTES.md allows a `Position` up to 62. With 20, random points took 1.1 s for 25,000, and 17 s for 100,000. With 8 axes, 100,000 took 0.04 s.

## 2027-01-09, a second review, of edb95a0
**One bug, of speed.** I found no wrong answer.

### The bug: on whole-number points that repeat, a whole-number cutoff takes minutes
**Input.** Six million sources of weight 1 on a 16 by 16 by 16 grid, as the colors of a photo's pixels would be at four bits a channel.
```stet
tree = Tree.new(List.filled_by(6_000_000, i => Source {
  position: vec3(F64(i % 16), F64(i / 16 % 16), F64(i / 256 % 16)),
  weight: 1.0,
}))
sums = tree.sums_on_sources(0.5, (offset, weight) => weight / (1.0 + offset.length_squared()), 9.0)
```
**The right answer** is those sums in about ten seconds. A cutoff of 9.001 takes in just the same sources, and gives equal sums in that time.

**What it did.** It took over five minutes, in a release on four cores, and the time grows at least as the square of the count:

| Sources | No cutoff | Cutoff 8.999 | Cutoff 9 | Cutoff 9.001 |
|-|-|-|-|-|
| 1,000,000 | 0.06 s | 1.1 s | 5.8 s | 1.1 s |
| 2,000,000 | 0.16 s | 2.3 s | 28 s | 2.3 s |
| 6,000,000 | 0.9 s | 9.4 s | **312 s** | 9.5 s |

It isn't the cost of a pile or of a wide cutoff, which README.md and the first review give, since the other columns pay those too. It also shows in 2D, and in a single query:
- Eight million sources at random whole-number points from (0, 0) to (39, 39) took 127 s with a cutoff of 5, and 11 s with 5.001.
- With a million sources shared among (2, 3), (3, 3), (2, 4) and (3, 4), `influence_at` (0, 0) at a theta of 0.5 took 2.2 ms with a cutoff of 5, and under a microsecond with 5.001. Each record is one group.

### What I tried
All of it was through separate programs that import the package, where the first review didn't look.
- 3,000 random trees of a caller's own `Position`, against a check that goes through every source: 1, 4, 7, 8, 31 and 62 axes, whole-number pixels, and F32 fields with and without `Coordinate`.
- Batches against single queries for 19 laws, on 1, 3 and 4 cores. They had `exp`, `pow`, tables, loops, NaNs and a query inside the law, and sums that are a minimum, a hash, a histogram or a variant.
- A bad theta or cutoff passed as a variable, an optional or an F32, even to an empty tree. Each panics.
- A tree in a `const`, and builds and batches inside a parallel loop.
- A library for Python: eight threads at once, a fork, a law that panics in a batch, the deepest octree, a sum of 4,096 floats, and memory over 900 builds.
- Importers' proofs for 1 to 8 axes, and a release that relies on the claims with a cutoff and an F32 law.
- JavaScript's speed. `sums_on_sources` on 50,000 points took 0.5 s, against 0.01 s on one native core, and is still faster there than single queries.

### For the owner to decide
These go on from the list above. None breaks a rule, and README.md or NOTES.md touches on each.

8. **With F32 points, a cutoff doesn't make a law safe.** Take a 100 by 100 grid of `Vec2<F32>`, 0.1 apart, with theta 0, cutoff 2.5 and the law `(2.5 * 2.5 - offset.length_squared()).sqrt()`. `sums_on_sources` gave 596 NaNs, with no failure. README.md does say that an offset can be longer than the cutoff by a rounding.
9. **A large F32 sum is worst at a theta of 0,** which README.md offers as the reference. With ten million random points in a unit square, and an F32 law of `weight / (1 + distance²)`, the sum in the middle was 6% too high at 0, and 0.1% at 0.5. With a million, it was 0.03% at 0.
10. **README.md's advice on `spliced` isn't enough with many axes.** With a `spliced` that only copies fields, a program with one unrelated claim fails `stet prove --thorough`, at src/proofs/fitting.stet:51. Six named fields passed, and seven or eight failed. With an array and loops, five passed, and six failed and couldn't be released.
11. **Whole-number positions lose accuracy when they're close.** With a caller's pixel type on a full 100 by 100 grid, the error in a force at a theta of 0.5 was 0.9%, against 0.04% as F64. On a 16 by 16 grid it was 3%, against 0.1%.
