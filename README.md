# farpoints
A Barnes-Hut quadtree and octree for Stet. It adds up the influence of many weighted points under your own falloff law, and saves time by taking distant groups as one.

It suits force layouts, particle sketches and heat maps. Add it to your project with `stet add PATH/TO/THIS/FOLDER local/farpoints`.

```stet
import local/farpoints { Source, Tree }
import vectors { Vec2, vec2 }

// The offset goes from the query to the source. The 0.01 keeps the result finite if it's zero.
fn attraction(offset: Vec2<F64>, weight: F64) -> Vec2<F64> {
  offset * (weight / (0.01 + offset.length_squared()))
}

fn main() {
  positions = List.filled_by(10_000, i => vec2(F64(i % 100), F64(i / 100)))
  tree = Tree.new(positions.map(position => Source { position, weight: 1.0 }))

  // The force on every point from all the others, at an accuracy setting of 0.5.
  forces = tree.sums_on_sources(0.5, attraction)
  Console.print("point 0 is pulled {forces[0].x.to_fixed(1)} to the right")

  // The heat at one spot, with the record of what was approximated.
  heat = tree.influence_at(vec2(-200.0, 50.0), 0.3, (offset, weight) => weight / offset.length())
  Console.print("heat: {heat.sum.to_fixed(1)}")
  for group in heat.approximated {
    Console.print("{group.members.size} points in a square of side {group.square.side}")
  }
}
```

demo/main.stet draws a heat map and moves particles in 3D. Run it with `stet run demo/main.stet`.

## Calls
| Call | What it returns |
|-|-|
| `Tree.new(sources)` | A quadtree for `Vec2` positions, or an octree for `Vec3`, of F64 or F32. Weights can have either sign. Build a new tree when the points move. |
| `influence_at(position, theta, law)` | An `Answer`, with the influence of every source at that position. |
| `influence_on(index, theta, law)` | An `Answer`, with the influence on one source of all the others. |
| `sums_at(positions, theta, law)` | Just the sum at each position, worked out on all cores. |
| `sums_on_sources(theta, law)` | Just the sum on each source, worked out on all cores. |
| `sources()` | The sources, in the order that they were given. |

An `Answer` has the `sum`, the indexes of the sources that were taken singly (`exact`), and the groups that were `approximated`. Each group has its `square`, the indexes of its `members`, and its `totals`: a weight and a center for each sign.

A position or a weight that isn't finite is refused, and so are weights whose total overflows.

**The law** takes an offset and a weight. It returns a float, a `Vec2`, a `Vec3`, or your own type that's `Summable`. A group is passed to it once for each sign that it has, so the result should be proportional to the weight and change smoothly with the offset. A source at the same place as the query has an offset of zero, so soften a law that divides by the distance, or the sum won't be finite.

**Theta** is the accuracy setting, a finite number from 0 up. A square is taken as one if its side is less than theta times the distance to its nearest point. At 0 nothing is approximated, and 0.5 is a good start. The error depends on the law and the points, so compare a few sums with those at 0. Here is gravity on each of 100,000 random points, on four cores, from bench/main.stet:

| Theta | Time in 2D | Error in 2D | Time in 3D | Error in 3D |
|-|-|-|-|-|
| 0.25 | 0.075 s | 0.3% | 0.38 s | 0.03% |
| 0.5 | 0.033 s | 1.0% | 0.12 s | 0.1% |
| 1 | 0.017 s | 2.7% | 0.045 s | 0.4% |

Building that tree takes under 10 ms. A million points take 10 to 20 times as long. A square that contains the query is always opened, so n points in the very same place cost n² calls of the law. Spread a layout's points out before you start it.

## Speed
If you don't need records, use `sums_at` or `sums_on_sources`. They share one walk among nearby queries, and apply the law for eight of them at once. That's fastest if the law is plain arithmetic and square roots, and returns a float, a `Vec2` or a `Vec3`. Give `sums_at` all of your positions in one call, in any order.

bench/jobs.stet times three jobs at a theta of 0.5. These are from four shared cores with AVX-512, and include the caller's own work and lists:

| Job | Time | Peak memory |
|-|-|-|
| A force layout of 50,000 nodes in 2D, for 100 steps | 1.2 s | 15 MB |
| 50,000 bodies under gravity in 3D (F32), for 10 steps | 0.5 s | 14 MB |
| A heat map of 200,000 sources, on a 2048 by 2048 grid | 0.4 s | 118 MB |
| Then 200,000 single queries on that map, with records | 1.5 s | No more |

The code is tuned for native builds. It builds for JavaScript and Wasm, but hasn't been timed there, and vector code can be slow in JavaScript.

## What's proved
These are proved of the code that you run, for quadtrees and octrees of F64 and F32, and for every law that returns an F64 or a vector like the positions.

**A single query**
- Its record lists every source exactly once, singly or in one group, and lists nothing else. The exception is the source that `influence_on` is asked about, which it never lists.
- Its sum is the law applied to just what the record lists, in that order, to the last bit.
- Each group has two members or more, and they lie in its square. That square looked small at the query's theta, and doesn't contain the query.
- At a theta of 0, there are no groups.
- A group has a total for a sign just when one of its members has that sign, and that total is at least as heavy as any such member. So the signs don't cancel.

**A batch**
- `sums_at` and `sums_on_sources` return one sum for each query, in order, and it's the single query's sum to the last bit. So all of the above is true of what those sums are made of.

**Building, and ending**
- Building a tree ends, with at most two squares for each source, even if points coincide. Every square contains its sources.
- Queries and batches end, as long as the law returns.
- A tree keeps the sources that it was given. They're refused for not being finite exactly when one isn't, and so are a query's positions.

**Where the proofs stop**
- "Contains" and "looked small" are worked out in F64, with its rounding, and an offset in the positions' own floats. Nothing is proved about how near a sum is to the direct one.
- They're about calls that return. That the package doesn't panic on good input is only tested.
- They take it that a parallel loop gives a plain loop's result, and that the stack doesn't run out. Building recurses once for each level, and the most extreme floats make about 2,100 levels, which fit in a native stack of 1 MB.
- Your own `Position` or `Summable`, and other result types, are only tested here.

**To rely on one,** put a claim on your own function that calls the package, and `stet prove` proves it for your types. A claim about a sum has to name the law by a parameter of that function. slow/importer.sh has examples. Such a proof can fail if your law or your sum's `plus` might overflow or panic.

A program that claims nothing has nothing to prove. One with any claim, even an unrelated one, has to prove that trees are built properly for its positions. That can fail for your own `Position`, so have its `spliced` copy fields, as slow/own_position.sh does, and not go through `from_axes`.

The public claims are in farpoints.stet. src/model.stet says what a query takes from a tree, and src/proofs has the reasons why the build and both walks agree with it.

## What's only tested
- Each group's totals are its members' weights added up, and each center is their weighted mean, apart from rounding. Sources are refused as too heavy just when a total overflows.
- Each square is the smallest around its sources, so a query opens few of them.
- Sums match the direct sum at a theta of 0, apart from rounding, and stay near it for small thetas.
- A batch doesn't call the law for a source and itself. It's only proved that no such call is in a sum.
- Every record and every sum is exactly that of the plain version in tests/plain, which has proofs of its own. test/large.sh also checks that on large inputs, with several cores and vector instructions.

Theta's range and a source's index are checked at run time, and a bad one panics. `Theta.of(x)` tests a number from outside. Many of the package's own indexes are also checked at run time.
