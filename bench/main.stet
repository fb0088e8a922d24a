// Times gravity among random points, and measures its error. The argument is the number of points.
import farpoints { Position, Source, Summable, Tree }
import random
import vectors { Vec2, Vec3 }

// The exact sum is too slow to work out for every source.
const checked_sources = 100

fn length_squared<P: Position>(vector: P) -> F64 {
  var total = 0.0
  for axis in 0..P.axes { total += vector.along(axis) * vector.along(axis) }
  total
}

fn gravity<P: Position>(offset: P, mass: F64) -> P {
  softened = length_squared(offset) + 1e-4
  scale = mass / (softened * softened.sqrt())
  P.from_axes(axis => offset.along(axis) * scale)
}

// Returns the root mean square of the errors, over that of the exact forces.
fn relative_error<P: Position>(forces: [P], exact: [P]) -> F64 {
  var error = 0.0
  for index, force in exact {
    error += length_squared(P.from_axes(axis => forces[index].along(axis) - force.along(axis)))
  }

  (error / exact.sum(force => length_squared(force))).sqrt()
}

fn measure<P: Position + Summable>(count: Size) {
  var rng = random.new(1)
  sources =
    List.filled_by(count, _ => Source { position: P.from_axes(_ => rng.float()), weight: 1.0 })
  build_start = Clock.monotonic()
  tree = Tree.new(sources)
  Console.print("{P.axes}D: built in {(Clock.monotonic() - build_start).ms()} ms")

  exact =
    List.filled_by(min(count, checked_sources), index => tree.influence_on(index, 0.0, gravity).sum)
  for theta in [0.25, 0.5, 1.0, 2.0] {
    start = Clock.monotonic()
    forces = tree.sums_on_sources(theta, gravity)
    elapsed = Clock.monotonic() - start
    percent = 100.0 * relative_error(forces, exact)
    Console.print("  theta {theta}: {elapsed.ms()} ms, error {percent.to_fixed(3)}%")
  }
}

fn main() -> u8 {
  count = Env.args().first()?.to_int() else 0
  if count < 2 {
    Log.line("give the number of points, which must be at least 2")
    return 2
  }

  measure<Vec2<F64>>(count)
  measure<Vec3<F64>>(count)
  0
}
