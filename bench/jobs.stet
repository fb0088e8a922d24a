// Times four callers' jobs: a force layout, a particle sketch and two heat maps. The arguments name
// the jobs to run. Each prints a digest of every bit of its answers, so that builds can be
// compared, and logs its times.
import farpoints { Source, Tree }
import random
import vectors { Vec2, Vec3, vec2, vec3 }

const theta = 0.5

fn mixed(digest: u64, x: F64) -> u64 { digest.rotate_left(7) +% x.bits() }

// Returns points in 40 clusters of different widths, in a square whose side is about 2,048.
fn clustered(count: Size, edit rng: random.Rng) -> List<Vec2<F64>> {
  centers = List.filled_by(40, _ => vec2(rng.float(), rng.float()) * 1800.0 + vec2(124.0, 124.0))
  widths = List.filled_by(40, _ => 4.0 * 20.0.pow(rng.float()))
  List.filled_by(count, _ => {
    cluster = rng.below(40)
    centers[cluster] + vec2(rng.normal(), rng.normal()) * widths[cluster]
  })
}

fn repulsion(offset: Vec2<F64>, weight: F64) -> Vec2<F64> {
  offset * (-weight / (0.01 + offset.length_squared()))
}

fn force_layout() {
  var rng = random.new(1), building = 0s, summing = 0s
  var nodes = clustered(50_000, edit rng)
  for _ in 0..100 {
    start = Clock.monotonic()
    tree = Tree.new(nodes.map(position => Source { position, weight: 1.0 }))
    built = Clock.monotonic()
    forces = tree.sums_on_sources(theta, repulsion)
    building += built - start
    summing += Clock.monotonic() - built
    for index, force in forces { nodes[index] += force * 0.002 }
  }

  var digest: u64 = 0
  for node in nodes { digest = mixed(mixed(digest, node.x), node.y) }
  Console.print("layout: {digest.hex(16)}")
  Log.line("layout: building {building.ms()} ms, sums {summing.ms()} ms")
}

fn gravity(offset: Vec3<F32>, mass: F64) -> Vec3<F32> {
  softened = offset.length_squared() + 1e-4
  offset * (F32(mass) / (softened * softened.sqrt()))
}

fn particle_sketch() {
  var rng = random.new(2), building = 0s, summing = 0s
  var bodies = List.filled_by(50_000, _ => {
    direction = vec3(rng.normal(), rng.normal(), rng.normal()).normalize_or_zero()
    (direction * rng.float()).to_f32()
  })

  var velocities = List.filled(bodies.size, Vec3<F32>.zero())
  for _ in 0..10 {
    start = Clock.monotonic()
    tree = Tree.new(bodies.map(position => Source { position, weight: 1.0 / 50_000.0 }))
    built = Clock.monotonic()
    forces = tree.sums_on_sources(theta, gravity)
    building += built - start
    summing += Clock.monotonic() - built
    for index, force in forces {
      velocities[index] += force * 0.002
      bodies[index] += velocities[index] * 0.002
    }
  }

  var digest: u64 = 0
  for v in velocities {
    digest = mixed(mixed(mixed(digest, F64(v.x)), F64(v.y)), F64(v.z))
  }

  Console.print("particles: {digest.hex(16)}")
  Log.line("particles: building {building.ms()} ms, sums {summing.ms()} ms")
}

fn warmth(offset: Vec2<F64>, power: F64) -> F64 { power / (4.0 + offset.length_squared()) }

fn heat_map() {
  var rng = random.new(3), digest: u64 = 0
  sources = clustered(200_000, edit rng).map(position => Source {
    position,
    weight: (0.5 + rng.float()) * if rng.below(4) == 0 { -1.0 } else { 1.0 },
  })

  start = Clock.monotonic()
  tree = Tree.new(sources)
  built = Clock.monotonic()
  pixels = List.filled_by(2048 * 2048, i => vec2(F64(i % 2048), F64(i / 2048)))
  listed = Clock.monotonic()
  heats = tree.sums_at(pixels, theta, warmth)
  summed = Clock.monotonic()
  for heat in heats { digest = mixed(digest, heat) }

  // Half of the single queries are on a source, and half are anywhere on the map.
  asking = Clock.monotonic()
  for index in 0..200_000 {
    answer = if index % 2 == 0 {
      tree.influence_on(index, theta, warmth)
    } else {
      tree.influence_at(vec2(rng.float(), rng.float()) * 2048.0, theta, warmth)
    }

    digest = mixed(digest, answer.sum) +% u64(answer.exact.sum())
    for group in answer.approximated { digest = digest +% u64(group.members.size) }
    digest = digest +% u64(answer.approximated.size)
  }

  singles = Clock.monotonic() - asking
  Console.print("heat: {digest.hex(16)}")
  Log.line(
    "heat: building {(built - start).ms()} ms, grid {(summed - listed).ms()} ms, single queries {singles.ms()} ms"
  )
}

const radius = 10.0

fn kernel(offset: Vec2<F64>, power: F64) -> F64 {
  power * max(1.0 - offset.length_squared() / (radius * radius), 0.0)
}

// A pixel has about 230 sources in its radius.
fn map_with_radius() {
  var rng = random.new(4), digest: u64 = 0
  tree =
    Tree.new(clustered(200_000, edit rng).map(at => Source { position: at / 4.0, weight: 1.0 }))
  pixels = List.filled_by(512 * 512, i => vec2(F64(i % 512), F64(i / 512)))
  for setting in [0.0, theta] {
    start = Clock.monotonic()
    plain = tree.sums_at(pixels, setting, kernel)
    halfway = Clock.monotonic()
    cut = tree.sums_at(pixels, setting, kernel, cutoff: radius)
    (without, within) = (halfway - start, Clock.monotonic() - halfway)
    for heat in plain + cut { digest = mixed(digest, heat) }
    Log.line("radius: theta {setting}: no cutoff {without.ms()} ms, cutoff {within.ms()} ms")
  }

  Console.print("radius: {digest.hex(16)}")
}

fn main() -> u8 {
  for job in Env.args() {
    match job {
      "layout" => force_layout()
      "particles" => particle_sketch()
      "heat" => heat_map()
      "radius" => map_with_radius()
      else => {
        Log.line("the jobs are layout, particles, heat and radius")
        return 2
      }
    }
  }

  0
}
