# Reviews

## 2027-01-09, of 7bc8c69
**No bug found.**

### What I tried
All of it was through a separate program that imports the package.
- 8,000 random trees, of all four kinds, against a check that goes through every source. It checked each record, each group's weights and centers, and each sum, for queries and trials, and that batches give the same bits for five laws. The inputs had ties, piles, lines, outliers, neighboring floats, scales from 1e-310 to the largest float, weights of 0 and of every size, and the extremes of theta and the cutoff. Fewer ran without AVX-512, as JavaScript and as Wasm.
- The times of builds, batches, queries and trials on a million points in a dozen shapes, and on ten million.
- The deepest tree, natively on a 1 MB stack, as JavaScript and as Wasm.
- A law that panics at an offset of zero or outside the cutoff, in both batches. README.md's three examples.

### For the owner to decide
None of these breaks a rule, and all but the last are in README.md or NOTES.md. Each could still hurt a user.
1. **A bad cutoff can silently become no cutoff.** `cutoff: Cutoff.of(x)` with no `else` compiles. With x at -1, a source among 10,000 felt all 9,999 others. Should that be refused?
2. **A pile of points in one place takes quadratic time.** `sums_on_sources` at a theta of 0.5 took 0.1 s for 50,000, against 3 ms spread out, and 1.8 s for 200,000. One of a million, tried far from its pile, took 2 ms, where `influence_at` there took under a microsecond. A layout that starts every node at the origin meets this.
3. **A wide cutoff is far slower than none.** With a million random points in a square of side 1,000 and a theta of 0.5, `sums_on_sources` took 0.09 s with no cutoff, 7.7 s with a cutoff of 400, and 0.6 s with one that takes in everything.
4. **A caller's own `Position` can stop their program from being proved.** In slow/own_position.sh, write `spliced` through `from_axes`. `stet prove` then fails after a minute, at a claim inside the package, though the program's one claim is unrelated.
5. **Two sources in one place give a NaN under an unsoftened law,** with no failure. With sources at (0, 0), (0, 0) and (1, 0), and the law `offset * (weight / offset.length_squared())`, the first two sums are NaN.
6. **F32 points far from the origin lose accuracy.** For 20,000 points in a square at (5e6, 5e6), as map coordinates might be, the error at a theta of 0.5 was 0.4% with a side of 100, and 2.6% with a side of 10. The same points as F64 gave 0.05% and 0.2%.
7. **With many axes, the build takes quadratic time.** NOTES.md allows a `Position` up to 62. With 20, random points took 1.1 s for 25,000, and 17 s for 100,000. With 8 axes, 100,000 took 0.04 s.
