// Checks that a cutoff which falls exactly on sources costs about what one just past them does.
// test/ties.sh builds and runs this.
import farpoints { Cutoff, Position, Source, Tree }
import random
import vectors { Vec2, Vec3, vec2, vec3 }

fn check_four_piles() {
  tree = Tree.new(List.filled_by(1_000_000, i => Source {
    position: vec2(F64(2 + i % 2), F64(3 + i / 2 % 2)),
    weight: 1.0,
  }))

  origin = vec2(0.0, 0.0)
  start = Clock.monotonic()
  for _ in 0..1000 {
    answer = tree.influence_at(origin, 0.5, (_, weight) => weight, cutoff: 5.0)
    if answer.sum != 1e6 or answer.approximated.size != 1 {
      panic("four piles: it isn't one group")
    }
  }

  elapsed = Clock.monotonic() - start
  if elapsed >= 100ms { panic("four piles: 1,000 queries took {elapsed}") }
  if tree.influence_at(origin, 0.5, (_, weight) => weight, cutoff: 4.999).sum != 750_000.0 {
    panic("four piles: the farthest isn't left out")
  }

  Console.print("four piles: 1,000 queries in {elapsed}")
}

// Panics if the work takes more than `ratio` times as long at a tie as just past it. The machine
// may be busy, so it gets a few tries.
fn check_times<E>(name: Str, tie: Cutoff, past: Cutoff, ratio: Int, work: fn(Cutoff) fails E) {
  var at_tie = 1h, just_past = 1h
  for _ in 0..5 {
    start = Clock.monotonic()
    work(tie)
    halfway = Clock.monotonic()
    work(past)
    (at_tie, just_past) =
      (min(at_tie, halfway - start), min(just_past, Clock.monotonic() - halfway))
    if at_tie <= just_past * ratio { return }
  }

  Console.print("{name}: a cutoff of {tie} took {at_tie}, and one of {past} took {just_past}")
  panic("a tie is too slow")
}

fn check_colors() {
  tree = Tree.new(List.filled_by(2_000_000, i => Source {
    position: vec3(F64(i % 16), F64(i / 16 % 16), F64(i / 256 % 16)),
    weight: 1.0,
  }))

  var first = List<F64>()
  check_times("colors", 9.0, 9.001, 2, cutoff => {
    sums = tree.sums_on_sources(
      0.5,
      (offset, weight) => weight / (1.0 + offset.length_squared()),
      cutoff,
    )
    if first.is_empty() { first = sums } else if sums != first { panic("colors: the sums differ") }
  })

  Console.print("colors: as quick at a tie")
}

// Draws grids of large piles, with whole steps and others, and with some places empty. The cutoff
// is the distance to a place on the grid, as the floats have it.
fn check_grids<P: Position>(name: Str, edit rng: random.Rng) {
  for step in [1.0, 3.0, 0.5, 0.1, 1.0 / 255.0, 1e-9, 1e20] {
    shift = F64(rng.below(41) - 20)
    places = List.filled_by(40, _ => P.from_axes(_ => (shift + F64(rng.below(4))) * step))
    tree = Tree.new(List.filled_by(200_000, i => Source { position: places[i % 40], weight: 1.0 }))
    for _ in 0..30 {
      query = P.from_axes(_ => (shift - F64(1 + rng.below(12))) * step)
      place = P.from_axes(_ => (shift + F64(rng.below(4))) * step)
      var squared = 0.0
      for axis in 0..P.axes { squared += (place.along(axis) - query.along(axis)).powi(2) }

      // A tie may open a few more squares. Going through one pile would cost far more than that.
      check_times(name, squared.sqrt(), squared.sqrt() * 1.0001, 20, cutoff => {
        for _ in 0..50 {
          _ = tree.influence_at(query, 1.0, (_, weight) => weight, cutoff)
        }
      })
    }
  }

  Console.print("{name}: as quick at each tie")
}

fn main() {
  var rng = random.new(1)
  check_grids<Vec2<F64>>("grids in 2D, F64", edit rng)
  check_grids<Vec2<F32>>("grids in 2D, F32", edit rng)
  check_grids<Vec3<F64>>("grids in 3D, F64", edit rng)
  check_grids<Vec3<F32>>("grids in 3D, F32", edit rng)
  check_four_piles()
  check_colors()
}
