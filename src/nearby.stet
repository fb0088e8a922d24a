// Orders positions so that those which are side by side are near each other. It only makes a batch
// faster, since a query's sum doesn't depend on which others share its packet.
import ./space { Position, Square }

// One pair of neighbors in this many is measured, to tell if they're near each other already.
const sample_gap = 31

// Whether neighbors in the list are far apart, as they aren't along a grid's rows or a path.
pub fn is_scattered<P: Position>(positions: [P]) -> Bool {
  var steps = 0.0, spread = 0.0
  for at in 1..positions.size by sample_gap {
    steps += distance(positions[at], positions[at - 1])
    spread += distance(positions[at], positions[0])
  }

  steps > spread / 16.0
}

// Returns the positions' indexes, in order along a Z curve.
pub fn order_of<P: Position>(positions: [P]) -> List<Int> {
  claim result.size == positions.size and is_permutation(result, range_list(0, positions.size))
  claim every index in result { 0 <= index < positions.size }

  square = space.square_around(positions, position => position)
  var keyed = List.filled_by(positions.size, index => (key_of(positions[index], square), index))
  spec unsorted = keyed
  prove unsorted.map(pair => pair.1) == range_list(0, positions.size)
  keyed.sort_by_int(pair => pair.0)
  keyed.map(pair => pair.1)
}

// Returns how far along the square's Z curve a position is.
inline fn key_of<P: Position>(position: P, square: Square<P>) -> Int {
  bits = 30 / P.axes
  var key = 0
  for axis in 0..P.axes {
    share = (position.along(axis) - square.corner.along(axis)) / square.side
    cell = (share * F64(1 << bits)).to_int_clamped(0, (1 << bits) - 1)
    for bit in 0..bits { key |= ((cell >> bit) & 1) << (bit * P.axes + axis) }
  }

  key
}

fn distance<P: Position>(a: P, b: P) -> F64 {
  var total = 0.0
  for axis in 0..P.axes { total += (a.along(axis) - b.along(axis)).abs() }
  total
}
