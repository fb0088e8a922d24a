// Why one query's walk follows the model. What it has listed, what's left in this node and what
// waits on the stack always make up the model's whole list.
part of walk

// The plan has just what the model takes.
pub spec fn Plan.is_for<P: Position>(self, tree: Layout<P>, query: Query<P>) -> Bool {
  (position, cutoff, reached) = (query.position, query.settings.cutoff, model.reached(tree, query))
  @groups == taken(tree, query, :as_group, 0, 0)
    and @singles == model.inside_of(tree, position, cutoff, reached)
    and @outside == taken(tree, query, :left_out, 0, 0)
    and @dropped == model.outside_of(tree, position, cutoff, reached)
}

spec fn is_set(bits: Int, k: Int) -> Bool {
  0 <= k < 32 and 0 <= bits < 1 << 32 and (bits >> k) & 1 == 1
}

// The places of the squares in the low bits of a mask.
spec fn marked(at: Int, bits: Int) -> [Int] {
  one(at, bits, 0) + one(at, bits, 1) + one(at, bits, 2) + one(at, bits, 3)
}

spec fn one(at: Int, bits: Int, lane: Int) -> [Int] {
  if is_set(bits, lane) { [at * lanes + lane] } else { [] }
}

// Where a way's mask is in a Work.
spec fn shift_of(way: Way) -> Int {
  match way {
    :as_group => 8
    :singly => 16
    :left_out => 24
  }
}

spec fn is_work<P: Position>(
  tree: Layout<P>,
  query: Query<P>,
  at: Int,
  from: Int,
  work: Int,
) -> Bool {
  opaque
  0 <= at < tree.nodes.size and 0 <= from <= lanes + 1 and every lane in 0..8 {
    is_set(work, lane) == (lane >= from and opens(tree, query, at, lane))
      and is_set(work, 8 + lane) == (lane >= from and takes(tree, query, :as_group, at, lane))
      and is_set(work, 16 + lane) == (lane >= from and takes(tree, query, :singly, at, lane))
      and is_set(work, 24 + lane) == (lane >= from and takes(tree, query, :left_out, at, lane))
  }
}

spec fn is_work_of(work: Int, split: u8, leaves: u8, grouped: u8, outside: u8) -> Bool {
  every lane in 0..8 {
    is_set(work, lane)
        == (has_bit(split, lane) and not has_bit(grouped, lane) and not has_bit(outside, lane))
      and is_set(work, 8 + lane) == has_bit(grouped, lane)
      and is_set(work, 16 + lane)
        == (has_bit(leaves, lane) and not has_bit(grouped, lane) and not has_bit(outside, lane))
      and is_set(work, 24 + lane) == has_bit(outside, lane)
  }
}

spec fn is_divided(work: Int, first: Int, due: Int, rest: Int) -> Bool {
  0 <= first < 8
    and is_set(work, first)
    and (every lane in 0..8 { lane >= first or not is_set(work, lane) })
    and every k in 0..32 {
      is_set(due, k) == (is_set(work, k) and k % 8 <= first)
        and is_set(rest, k) == (is_set(work, k) and k % 8 > first)
    }
}

spec fn can_resume<P: Position>(tree: Layout<P>, query: Query<P>, stack: [Waiting]) -> Bool {
  every entry in stack { is_work(tree, query, entry.at, entry.lane, entry.work) }
}

spec fn lanes_waiting<P: Position>(tree: Layout<P>, stack: [Waiting]) -> Int {
  claim result >= 0

  stack.sum(entry => lanes_left(tree, entry.at, entry.lane))
}

spec fn later<P: Position>(tree: Layout<P>, query: Query<P>, way: Way, stack: [Waiting]) -> [Int] {
  top = stack.last() else return []
  taken(tree, query, way, top.at, top.lane) + later(tree, query, way, stack[..stack.size - 1])
}

spec fn is_on_course<P: Position>(
  tree: Layout<P>,
  query: Query<P>,
  way: Way,
  done: [Int],
  at: Int,
  lane: Int,
  stack: [Waiting],
) -> Bool {
  done + taken(tree, query, way, at, lane) + later(tree, query, way, stack)
    == taken(tree, query, way, 0, 0)
}

proof fn shifted_bits(work: Work, way: Way) {
  claim every lane in 0..lanes {
    is_set(work >> shift_of(way), lane) == is_set(work, shift_of(way) + lane)
  }
}

// A run of lanes with nothing to open just lists its squares.
proof fn pass_lanes<P: Position>(
  tree: Layout<P>,
  query: Query<P>,
  way: Way,
  at: Int,
  from: Int,
  to: Int,
  bits: Int,
) {
  require 0 <= at < tree.nodes.size, 0 <= from <= to <= lanes + 1
  require every lane in from..to { not opens(tree, query, at, lane) }
  require every lane in 0..lanes {
    is_set(bits, lane) == (from <= lane < to and takes(tree, query, way, at, lane))
  }

  claim taken(tree, query, way, at, from) == marked(at, bits) + taken(tree, query, way, at, to)

  prove every lane in from..to {
    taken(tree, query, way, at, lane)
      == (if lane < lanes { one(at, bits, lane) } else { [] })
        + taken(tree, query, way, at, lane + 1)
  }

  cases from, to
}

proof fn finish_node<P: Position>(
  tree: Layout<P>,
  query: Query<P>,
  way: Way,
  done: [Int],
  at: Int,
  from: Int,
  work: Work,
  stack: [Waiting],
) {
  require is_work(tree, query, at, from, work), work & 0xff == 0
  require is_on_course(tree, query, way, done, at, from, stack)
  claim done + marked(at, work >> shift_of(way)) + later(tree, query, way, stack)
    == taken(tree, query, way, 0, 0)

  pass_lanes(tree, query, way, at, from, lanes + 1, work >> shift_of(way))
}

proof fn open_lane<P: Position>(
  tree: Layout<P>,
  query: Query<P>,
  way: Way,
  done: [Int],
  from: Int,
  work: Work,
  above: [Waiting],
  lane: Int,
  due: Work,
  entry: Waiting,
  stack: [Waiting],
) {
  spec at = entry.at
  spec below = at + model.distance(tree, at, lane)

  require is_work(tree, query, at, from, work),
    is_divided(work, lane, due, entry.work),
    entry.lane == lane + 1
  require is_on_course(tree, query, way, done, at, from, above), can_resume(tree, query, above)
  require stack == if entry.work == 0 { above } else { above + [entry] }

  claim lane <= lanes and at < below < tree.nodes.size and can_resume(tree, query, stack)
  claim is_on_course(tree, query, way, done + marked(at, due >> shift_of(way)), below, 0, stack)
  claim lanes_left(tree, below, 0) + lanes_waiting(tree, stack)
    < lanes_left(tree, at, from) + lanes_waiting(tree, above)

  prove from <= lane <= lanes and opens(tree, query, at, lane)
  model.lane_is_sound(tree, at, min(lane, lanes - 1))
  prove not takes(tree, query, way, at, lane)
  prove is_work(tree, query, at, lane + 1, entry.work)
  shifted_bits(due, way)
  pass_lanes(tree, query, way, at, from, lane, due >> shift_of(way))
  if entry.work == 0 {
    prove every k in 0..32 { not is_set(entry.work, k) }
    pass_lanes(tree, query, way, at, lane + 1, lanes + 1, 0)
  }

  model.fewer_left_later(tree, at, from, lane)
}
