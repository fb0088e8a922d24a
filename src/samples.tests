// Sets of sources for the tests, in the shapes that tend to trouble a tree.
import random
import ./space { Position }
import ./weights { Source }

pub type Shape = uniform | clusters | lattice | strip | coincident | adjacent_floats | every_scale

pub data Sample { shape: Shape, count: u8, seed: u16 }

// The weights are whole numbers from -3 to 3, so that their sums are exact in any order.
pub fn sources<P: Position>(sample: Sample) -> List<Source<P>> {
  var rng = random.new(sample.seed)
  List.filled_by(sample.count, _ => Source {
    position: P.from_axes(axis => coordinate(sample.shape, axis, edit rng)),
    weight: F64(rng.below(7) - 3),
  })
}

fn coordinate(shape: Shape, axis: Int, edit rng: random.Rng) -> F64 {
  match shape {
    :uniform => 4.0 * rng.float()
    :clusters => 4.0 * F64(rng.below(2)) + 0.01 * rng.normal()
    :lattice => F64(rng.below(5))
    :strip => rng.float() * if axis == 1 { 4.0 } else { 1e-6 }
    :coincident => 1.0
    :adjacent_floats => 1.0 + F64.epsilon() * F64(rng.below(4))
    :every_scale => (rng.float() - 0.5).ldexp(rng.below(200) - 100)
  }
}
