import random
import vectors { Vec2, vec2 }

fn grid() -> List<Vec2<F64>> {
  List.filled_by(64 * 64, at => vec2(F64(at % 64), F64(at / 64)))
}

test "a shuffled grid is scattered, and its order makes small tiles of it" {
  var positions = grid(), rng = random.new(1)
  expect not is_scattered(positions)
  rng.shuffle(edit positions)
  expect is_scattered(positions)
  for tile in order_of(positions).chunks(16) {
    expect space.square_around(tile, index => positions[index]).side == 3.0
  }
}

test "the order has each index once, whatever finite floats the positions are" (
  drawn: List<Vec2<F64>>,
) {
  var positions = drawn.filter(position => position.is_finite())
  positions.push(vec2(each(0.0, F64.min_value()), F64.max_value()))
  expect order_of(positions).sorted() == List.filled_by(positions.size, index => index)
}
