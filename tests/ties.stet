// Checks that a cutoff which falls exactly on sources costs about what one just past them does.
// test/ties.sh builds and runs this.
import farpoints { Cutoff, Source, Tree }
import vectors { vec2, vec3 }

fn check_four_piles() {
  tree = Tree.new(List.filled_by(1_000_000, i => Source {
    position: vec2(F64(2 + i % 2), F64(3 + i / 2 % 2)),
    weight: 1.0,
  }))

  origin = vec2(0.0, 0.0)
  start = Clock.monotonic()
  for _ in 0..1000 {
    answer = tree.influence_at(origin, 0.5, (_, weight) => weight, cutoff: 5.0)
    if answer.sum != 1e6 or answer.approximated.size != 1 {
      panic("four piles: it isn't one group")
    }
  }

  elapsed = Clock.monotonic() - start
  if elapsed >= 100ms { panic("four piles: 1,000 queries took {elapsed}") }
  if tree.influence_at(origin, 0.5, (_, weight) => weight, cutoff: 4.999).sum != 750_000.0 {
    panic("four piles: the farthest isn't left out")
  }

  Console.print("four piles: 1,000 queries in {elapsed}")
}

// Panics if the work takes more than `ratio` times as long at a tie as just past it. The machine
// may be busy, so it gets a few tries.
fn check_times(name: Str, tie: Cutoff, past: Cutoff, ratio: Int, work: fn(Cutoff)) {
  var at_tie = 1h, just_past = 1h
  for _ in 0..5 {
    start = Clock.monotonic()
    work(tie)
    halfway = Clock.monotonic()
    work(past)
    (at_tie, just_past) =
      (min(at_tie, halfway - start), min(just_past, Clock.monotonic() - halfway))
    if at_tie <= just_past * ratio { return }
  }

  panic("{name}: a cutoff of {tie} took {at_tie}, and one of {past} took {just_past}")
}

fn check_colors() {
  tree = Tree.new(List.filled_by(2_000_000, i => Source {
    position: vec3(F64(i % 16), F64(i / 16 % 16), F64(i / 256 % 16)),
    weight: 1.0,
  }))

  var first = List<F64>()
  check_times("colors", 9.0, 9.001, 2, cutoff => {
    sums = tree.sums_on_sources(
      0.5,
      (offset, weight) => weight / (1.0 + offset.length_squared()),
      cutoff,
    )
    if first.is_empty() { first = sums } else if sums != first { panic("colors: the sums differ") }
  })

  Console.print("colors: as quick at a tie")
}

fn main() {
  check_four_piles()
  check_colors()
}
