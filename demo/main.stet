// Two uses of the package: a heat map on a quadtree, and particles that repel on an octree.
import farpoints { Source, Tree }
import random
import vectors { Vec2, Vec3, vec2, vec3 }

const theta = 0.5
const columns = 72
const rows = 18

// A law is given the offset from the query to a source, and that source's weight.
fn warmth(offset: Vec2<F64>, power: F64) -> F64 { power / (4.0 + offset.length_squared()) }

// The 0.01 keeps the force finite when two particles coincide.
fn repulsion(offset: Vec3<F64>, charge: F64) -> Vec3<F64> {
  offset * (-charge / (0.01 + offset.length_squared()))
}

fn cluster(
  center: Vec2<F64>,
  count: Size,
  weight: F64,
  edit rng: random.Rng,
) -> List<Source<Vec2<F64>>> {
  List.filled_by(count, _ => Source {
    position: center + vec2(rng.normal(), rng.normal()) * 3.0,
    weight,
  })
}

fn shade(heat: F64) -> Char {
  shades = "Oo=- .:*#"  // From coldest to hottest.
  Char(shades[(heat / 4.0).round().to_int_clamped(-4, 4) + 4])
}

fn show_heat_map(edit rng: random.Rng) {
  heaters =
    cluster(vec2(15.0, 14.0), 700, 1.0, edit rng) + cluster(vec2(60.0, 10.0), 500, 1.0, edit rng)
  coolers = cluster(vec2(40.0, 23.0), 800, -1.0, edit rng)
  tree = Tree.new(heaters + coolers)

  Console.print("{heaters.size} heaters (#) and {coolers.size} coolers (O):")
  for row in 0..rows {
    // A character is about twice as tall as it's wide.
    positions = List.filled_by(columns, column => vec2(F64(column), F64(2 * row)))
    var line = ""
    for heat in tree.sums_at(positions, theta, warmth) { line.push_char(shade(heat)) }
    Console.print(line.trim_end())
  }

  Console.print("\nThe heat at one spot, and how it was added up:")
  for setting in [0.0, 0.25, 0.5, 1.0] {
    answer = tree.influence_at(vec2(20.0, 16.0), setting, warmth)
    parts = "{answer.exact.size} single sources and {answer.approximated.size} groups"
    Console.print("  theta {setting.to_fixed(2)}: {answer.sum.to_fixed(3)}, from {parts}")
  }
}

fn show_particles(edit rng: random.Rng) {
  var particles = List.filled_by(200, _ => vec3(rng.normal(), rng.normal(), rng.normal()))
  Console.print("\n{particles.size} particles push each other apart:")
  for step in 1..=3 {
    tree = Tree.new(particles.map(position => Source { position, weight: 1.0 }))
    for index, force in tree.sums_on_sources(theta, repulsion) { particles[index] += force * 0.01 }

    radius = particles.sum(position => position.length()) / F64(particles.size)
    Console.print("  step {step}: mean radius {radius.to_fixed(2)}")
  }
}

fn main() {
  var rng = random.new(1)
  show_heat_map(edit rng)
  show_particles(edit rng)
}
