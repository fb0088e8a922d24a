# farpoints
This Stet package adds up the effect of many points on each other, as a force layout, a particle sketch or a heat map has to. Going through every pair is too slow for large numbers of points. So it sorts them into nested squares, and takes the points in a distant square as one. That's the Barnes-Hut method, with a quadtree in 2D and an octree in 3D.

## Finding the force on every point
Make a program, and add the package to it:

```sh
stet new forces tool empty
cd forces
stet add PATH/TO/THIS/FOLDER local/farpoints
```

Put this in src/main.stet:

```stet
import local/farpoints { Source, Tree }
import vectors { Vec2, vec2 }

// The offset goes from a point to the one that pulls it. The 0.01 keeps the result finite at zero.
fn attraction(offset: Vec2<F64>, weight: F64) -> Vec2<F64> {
  offset * (weight / (0.01 + offset.length_squared()))
}

fn main() {
  positions = List.filled_by(10_000, i => vec2(F64(i % 100), F64(i / 100)))
  tree = Tree.new(positions.map(position => Source { position, weight: 1.0 }))

  // This is the force on each point from all the others, at an accuracy setting of 0.5.
  forces = tree.sums_on_sources(0.5, attraction)
  Console.print("point 0 is pulled {forces[0].x.to_fixed(1)} to the right")
}
```

Then `stet run src/main.stet` prints `point 0 is pulled 114.4 to the right`. Use `stet build` when you want it to run at full speed. The program gives the package three things.

**The sources** are the points, and each has a position and a weight. A position is a `Vec2` or a `Vec3` of F64 or F32, or your own type that's a `Position`. A weight can have either sign. A tree never changes, so build a new one when the points move.

**The law** says what effect one source has on a *query*, which is the place or the source that you're asking about. It takes the offset from the query to the source, and the source's weight. It returns a float, a `Vec2`, a `Vec3`, or your own type that's `Summable`. A *group* of sources that's taken as one is passed to it once for each sign that the group has, with the total weight and the center of that sign. So the result should be proportional to the weight, and change smoothly with the offset.

**Theta** is the accuracy setting, a finite number from 0 up. A square *looks small*, and is taken as a group, if its side is less than theta times the distance to its nearest point. Otherwise it's opened. At 0 nothing is approximated, and 0.5 is a good start. The error depends on the law and the points, so compare a few sums with those at 0. This table shows gravity on each of 100,000 random points, on four cores, as bench/main.stet measures it:

| Theta | Time in 2D | Error in 2D | Time in 3D | Error in 3D |
|-|-|-|-|-|
| 0.25 | 0.075 s | 0.3% | 0.38 s | 0.03% |
| 0.5 | 0.033 s | 1.0% | 0.12 s | 0.1% |
| 1 | 0.017 s | 2.7% | 0.045 s | 0.4% |

Building that tree takes under 10 ms. A million points take 10 to 20 times as long.

For a larger example, run `stet run demo/main.stet` in this folder. It draws a heat map and moves particles in 3D.

## Calls
| Call | What it does |
|-|-|
| `Tree.new(sources)` | It builds a tree. From then on, a source is known by its index in that list. |
| `sums_on_sources(theta, law)` | It returns the sum on each source from all the others, and uses every core. |
| `sums_at(positions, theta, law)` | It returns the sum at each position, and uses every core. |
| `influence_on(index, theta, law)` | It returns an `Answer`, with the sum on one source from all the others. |
| `influence_at(position, theta, law)` | It returns an `Answer`, with the sum at one position. |
| `trial(index, position, theta, law)` | It returns an `Answer`, with the sum that one source would feel [at another position](#trials). |
| `sources()` | It returns the sources, in the order that they were given. |

The two calls that return many sums are called *batches*. Each of the five that take a law can also take a [`cutoff`](#cutoffs).

An `Answer` has the `sum`, and a *record* of how it was made. That has the indexes of the sources that were taken singly (`exact`), the groups that were `approximated`, and the sources that a cutoff `left_out`. Each group has its `square`, the indexes of its `members`, and its `totals`, which are a weight and a center for each sign.

```stet
import local/farpoints { Source, Tree }
import vectors { vec2 }

fn main() {
  positions = List.filled_by(10_000, i => vec2(F64(i % 100), F64(i / 100)))
  tree = Tree.new(positions.map(position => Source { position, weight: 1.0 }))

  heat = tree.influence_at(vec2(-200.0, 50.0), 0.3, (offset, weight) => weight / offset.length())
  Console.print("heat: {heat.sum.to_fixed(1)}")
  for group in heat.approximated {
    Console.print("{group.members.size} points in a square of side {group.square.side}")
  }
}
```

## Cutoffs
If your law has a radius, pass it as the query's `cutoff`. Only the sources within that distance are counted, and the law is never called for the others. One tree serves any number of cutoffs.

```stet
import local/farpoints { Source, Tree }
import random
import vectors { Vec2, vec2 }

const radius = 10.0

// Past the radius this would rise again, but it's never called there.
fn kernel(offset: Vec2<F64>, weight: F64) -> F64 {
  weight * (1.0 - offset.length_squared() / (radius * radius)).powi(2)
}

fn main() {
  var rng = random.new(1)
  tree = Tree.new(List.filled_by(200_000, _ => Source {
    position: vec2(256.0, 256.0) + vec2(rng.normal(), rng.normal()) * 60.0,
    weight: 1.0,
  }))

  // A 512 by 512 heat map, with nothing approximated.
  pixels = List.filled_by(512 * 512, i => vec2(F64(i % 512), F64(i / 512)))
  heats = tree.sums_at(pixels, 0.0, kernel, cutoff: radius)
  Console.print("heat in the middle: {heats[256 * 512 + 256].to_fixed(1)}")

  spot = tree.influence_at(vec2(256.0, 256.0), 0.0, kernel, cutoff: radius)
  Console.print("{spot.exact.size} sources were counted, and {spot.left_out.count()} left out")
}
```

**A cutoff** is a number from 0 up, and a negative one or a NaN panics. The default is `farpoints.no_cutoff`, which is infinity. Test a number from outside with `Cutoff.of`, whose result a query won't take until you've dealt with a bad one:

```stet
import local/farpoints { Cutoff, Source, Tree }
import vectors { vec2 }

fn main() -> u8 {
  // There's a cutoff only if the program is given one.
  radius: F64? = Env.args().first().map(arg => arg.to_float() else F64.nan())
  cutoff = Cutoff.of(radius else farpoints.no_cutoff) else {
    Log.line("the radius has to be a number from 0 up")
    return 2
  }

  positions = List.filled_by(10_000, i => vec2(F64(i % 100), F64(i / 100)))
  tree = Tree.new(positions.map(position => Source { position, weight: 1.0 }))
  Console.print("{tree.influence_on(0, 0.5, (_, weight) => weight, cutoff).sum}")
  0
}
```

**A source is inside** if `dx * dx + dy * dy + dz * dz <= cutoff * cutoff`, with one term for each axis, added from left to right. Each `d` is the source's coordinate minus the query's. [Rounding at a cutoff](#rounding-at-a-cutoff) says which floats that's worked out in.

**A square is a group** if it looks small, and its corners and all its members are inside. Where sources are tested in F32, its centers have to be inside too. One that the cutoff crosses is opened whatever theta is, so the sources along the edge are taken singly.

**What was left out** is recorded a square at a time, so a query takes no time for each source that's far outside. `left_out.count()` returns how many there are, and `left_out.indexes()` makes a list of them, in no particular order.

## Trials
When someone drags a node, or an annealer tries a move, `trial` says what that one source would feel at the new place. It needs no new tree, and doesn't change the one that you have.

```stet
import local/farpoints { Source, Tree }
import vectors { Vec2, vec2 }

fn crowding(offset: Vec2<F64>, weight: F64) -> F64 { weight / (1.0 + offset.length_squared()) }

fn main() {
  var nodes = List.filled_by(10_000, i => vec2(F64(i % 100), F64(i / 100)))
  tree = Tree.new(nodes.map(position => Source { position, weight: 1.0 }))

  // Node 5050 is in the middle. Move it to whichever of these places is the least crowded.
  var least = tree.influence_on(5050, 0.5, crowding).sum
  for place in [vec2(50.5, 50.5), vec2(-3.0, 50.0), vec2(10.0, 10.0)] {
    felt = tree.trial(5050, place, 0.5, crowding).sum
    if felt < least { (nodes[5050], least) = (place, felt) }
  }

  // The tree still has it in the middle. Build a new one before you ask about other nodes.
  Console.print("it moves to ({nodes[5050].x}, {nodes[5050].y}), and feels {least.to_fixed(1)}")
}
```

Offsets, how large a square looks, and any cutoff are all measured from the trial position. That can be any finite position, even another source's, which then has an offset of zero. At the source's own position, a trial gives just what `influence_on` does.

**The source has no influence from its old place,** and is in no part of the record. So each square that has it as a member is opened, however small it looks, and even if it's outside the cutoff.

A trial takes about as long as `influence_on`. Among 50,000 points in 2D, at a theta of 0.5, both take about 4 microseconds.

## Speed
If you don't need records, use `sums_at` or `sums_on_sources`. They share one walk among nearby queries, and apply the law for eight of them at once. That's fastest if the law is plain arithmetic and square roots, and returns a float, a `Vec2` or a `Vec3`. Give `sums_at` all of your positions in one call, in any order.

bench/jobs.stet times four jobs, the first three at a theta of 0.5. These are from four shared cores with AVX-512, and include the caller's own work and lists:

| Job | Time | Peak memory |
|-|-|-|
| A force layout of 50,000 nodes in 2D, for 100 steps | 1.2 s | 15 MB |
| 50,000 bodies under gravity in 3D (F32), for 10 steps | 0.5 s | 14 MB |
| A heat map of 200,000 sources, on a 2048 by 2048 grid | 0.4 s | 118 MB |
| Then 200,000 single queries on that map, with records | 1.5 s | No more |

The fourth is a 512 by 512 map of 200,000 clustered sources, with about 230 in a pixel's radius. At a theta of 0, it takes about 0.1 s with a cutoff, and 10 s without.

## Limits
### What's refused
- A position or a weight that isn't finite makes the call fail, and so do weights whose total overflows.
- A theta or a cutoff that's out of range panics, and so does an index that isn't a source's. `Theta.of(x)` and `Cutoff.of(x)` test a number from outside.
- Your own `Position` can have from 1 to 62 axes. With more, splitting a square panics.

### What's slow
- **Points in the very same place can't be split.** A square that contains the query is always opened, so n such points cost n² calls of the law. A single query on one of them goes through all n, and so does a trial of it, wherever it's tried. Spread a layout's points out before you start it.
- **With many axes, a build takes quadratic time, and little is approximated.** With 20 axes and 100,000 random points, a query at a theta of 0.5 takes 91% of them singly.
- **A cutoff that takes in much of the tree is slower than none,** unless theta is near 0, since the sources along its edge are taken singly.
- **A very large or very near square is always opened,** since sizes are compared as squared F64s. That's one wider than about 1e154, or one whose distance times theta is under about 1e-162. It loses no accuracy.
- **The code is tuned for native builds.** It builds for JavaScript and Wasm too, but vector code can be slow in JavaScript.

### Rounding and overflow
- **A source at the same place as the query has an offset of zero.** So soften a law that divides by the distance, or the sum won't be finite.
- **A large F32 sum is a poor reference at a theta of 0,** since it's rounded after every term. One of ten million terms was 6% off. To measure an error, compare with a law that returns an F64.
- **A group's center is a position,** and is rounded to one each time that two weights are merged. So F32 points far from the origin lose some accuracy, and so do whole-number points that are close together.
- **An offset is worked out in the positions' own floats.** If it's too large for them on an axis, it's infinite there, with the right sign, and a law such as `attraction` then gives a NaN. That can't happen if every coordinate, a query's too, is within half the largest float of 0. That's just over 1.7e38 for F32, and 8.9e307 for F64. A law's own `length_squared()` overflows much sooner, at a length of about 1.8e19 or 1.3e154.

### Rounding at a cutoff
- **For F32 positions and a cutoff from 1e-15 to 1e15,** the test of a source is worked out in F32, with the cutoff rounded to one first. So the law is never given an offset whose `length_squared()` is more than `F32(cutoff) * F32(cutoff)`, even for a group. Only a source within one part in a million of the cutoff can be on the wrong side of it, and small whole-number ties are inside. Your own `Position` counts as F32 if it sets `Coordinate = F32`, and then that one part in a million is for up to 25 axes.
- **Otherwise** it's worked out in F64, so with F32 positions an offset can then be longer than the cutoff by a rounding. For a cutoff under 1e-120, the cutoff and each `d` are first multiplied by 2⁶⁰⁰, and for one over 1e120 they're divided by it. So there's no limit of scale, and at 0 only the sources at the query's very place are inside.
- **Where sources are tested in F64, a group's center isn't tested,** so in rare cases it can be past the cutoff by a rounding.
- **A law that rounds differently has to guard itself,** as with `max(x, 0.0).sqrt()`. It does if it uses `length()` or `mul_add`, divides the offset by the radius before it squares it, measures an F32 offset in F64, or squares the cutoff in F64 and then rounds that to an F32.

## What's proved
These are proved of the code that you run, for quadtrees and octrees of F64 and F32, and for every law that returns an F64 or a vector like the positions.

**A single query** keeps these rules, with any cutoff or none.
- Its record lists every source exactly once: singly, in one group or as left out. The exception is the source that `influence_on` or `trial` is asked about, which it never lists. It lists nothing else.
- Whatever theta is, a source is left out just when the package's test finds it outside the cutoff. With no cutoff, none is.
- At a cutoff of 0, only the sources at the query's very place are inside.
- With F32 positions and a cutoff from 1e-15 to 1e15, no offset in its sum has a squared length that's more than the cutoff's square, as F32 works them out. That includes the offsets to groups' centers.
- Its sum is made of just what the record lists: the law applied to each single source, and then to each group's totals, to the last bit.
- Each group has two members or more, and they lie in its square. That square looked small at the query's theta, and doesn't contain the query.
- At a theta of 0, there are no groups.
- A group keeps a total for each sign that its members have, and for no other. That total is at least as heavy as the heaviest member of its sign, so one sign can't wipe out the other.

**A trial** keeps these too.
- All of the above is true of a trial at any finite position, with the query at that position.
- At the source's own position, its sum and its record are those of `influence_on`, to the last bit.
- It can't change the tree, since it only borrows it.

**A batch** agrees with the single queries.
- `sums_at` and `sums_on_sources` return one sum for each query, in order. Each is the sum that `influence_at` or `influence_on` gives, with the same theta and cutoff, to the last bit.

**A build** keeps these rules, and no call goes on forever.
- Building a tree ends, with at most two squares for each source, even if points coincide. Every square contains its sources.
- Queries, trials and batches end, as long as the law returns.
- A tree keeps the sources that it was given.
- A position or a weight that isn't finite is refused. The only other failure that a call returns is a build's `too_heavy`.

**The proofs have limits.**
- They say which sources are in a group, but not that its totals have the right weights and centers. So these are only tested: that each member's weight is counted once and in full, that the signs don't partly cancel, and that the totals have no weight from the query's own source or from one outside the cutoff.
- They show that every query obeys the package's test of the cutoff. That this test follows the formula under [Cutoffs](#cutoffs) is only tested, apart from what's said above of F32 offsets and of a cutoff of 0.
- Nothing is proved about how near a sum is to the direct one. "Contains" and "looked small" are worked out in F64, with its rounding. Offsets are worked out in the positions' own floats.
- They're about calls that return. That the package doesn't panic on good input is only tested.
- They take it that a parallel loop gives a plain loop's result, and that the stack doesn't run out. Building recurses once for each level, and the most extreme floats make about 2,100 levels, which fit in a native stack of 1 MB.
- Your own `Position` or `Summable`, and other result types, are only tested here.

**To rely on one,** put a claim on your own function that calls the package, and `stet prove` proves it for your types. A claim about a sum has to name the law by a parameter of that function. slow/relied_on_claims.sh has examples. Such a proof can fail if your law or your sum's `plus` might overflow or panic, or if your own `Position` has whole numbers and sets `Coordinate = F32`.

A program that claims nothing has nothing to prove. One with any claim, even an unrelated one, has to prove that trees are built properly for its positions. For your own `Position`, have `spliced` copy fields, as test/many_axes.sh does, and not go through `from_axes`. `stet prove --thorough` then passes for up to eight axes of F64 or F32, in named fields or an array. With more than eight it isn't promised, since the prover may reach its limit.

The public claims are in farpoints.stet. src/model.stet says what a query takes from a tree, and src/proofs has the reasons why the build and both walks agree with it.

## What's only tested
- Each group's totals are its members' weights added up, and each center is their weighted mean, apart from rounding. Sources are refused as too heavy just when a total overflows.
- Each square is the smallest around its sources, so a query opens few of them.
- Sums match the direct sum at a theta of 0, apart from rounding, and stay near it for small thetas.
- An offset that's too large for its floats is infinite on that axis, with the right sign.
- A batch doesn't call the law for a source and itself, and no query calls it for a source outside the cutoff. It's only proved that no such call is in a sum.
- The cutoff's test is right about the true distance, apart from rounding, at every scale.
- A square that looks small and lies wholly inside the cutoff is still taken as a group. That's so in a trial too, unless the source that's tried is a member.
- A query's time doesn't depend on how many sources are far outside its cutoff. Nor does a trial's, apart from the levels of the tree above its source, and any sources in that very place.
- A cutoff that falls exactly on sources costs about what one just past them does, however often the points repeat.
- A trial is quick, so it neither builds nor copies a tree.
- `left_out.count()` and `left_out.indexes()` give what the record lists.
- Every record and every sum is exactly that of the plain version in tests/plain, which has proofs of its own. test/large.sh also checks that on large inputs, with several cores and vector instructions.

Many of the package's own indexes are checked at run time, and not proved.
