// Decides which squares one query takes as one, which sources it takes singly, and which it leaves
// out.
//
// Which way a square's test goes can't be predicted. So the four squares of a node are tested at
// once, and the walk works on masks with a bit for each, with as few branches as it can.
part proofs/walk

import cpu/simd512
import ./coverage
import ./cutoffs { Cutoff }
import ./layout { Layout, Node, Place, all_lanes, lanes, leaf_size }
import ./model { Way, lanes_left, opens, taken, takes }
import ./query { Query }
import ./sight
import ./slots
import ./space { Position }

// Each list is in the tree's order. `outside` has the squares that are left out whole. `singles`
// and `dropped` have the indexes of the sources that are taken singly, and left out singly.
pub data Plan { groups: List<Place>, singles: List<Int>, outside: List<Place>, dropped: List<Int> }

// What's left to do in a node. Its four bytes are masks of the squares to open, those to take as
// groups, the leaves to take singly, and the squares to leave out.
type Work = Int where 0 <= it < 1 << 32

// For each mask, the lanes that are set in it, followed by zeros.
const set_lanes: List<[Place; lanes]> = List.filled_by(1 << lanes, mask => {
  var found: [Place; lanes] = [0; lanes], count = 0
  for lane in 0..lanes {
    if (mask >> lane) & 1 != 0 {
      found[count] = lane
      count += 1
    }
  }

  found
})

// Work that waits in a node above. It's for the lanes from `lane` on.
data Waiting { at: Size, work: Work, lane: ProofOnly<Int> }

pub simd fn plan<P: Position>(tree: Layout<P>, query: Query<P>) -> Plan {
  require space.is_finite(query.position)
  claim terminates
  claim never panics
  claim result.is_for(tree, query)
  claim every index in result.singles { 0 <= index < tree.sources.size }

  simd512.enable()
  if tree.nodes.is_empty() {
    return Plan { groups: [], singles: [], outside: [], dropped: [] }
  }

  var groups = List<Place>(), leaves = List<Place>(), outside = List<Place>()
  var stack = List<Waiting>()
  groups.reserve(min(lanes * (tree.nodes.size + 1), 512))
  leaves.reserve(64)
  stack.reserve(32)

  var at: Size = 0
  loop {
    decreases lanes_left(tree, at, 0) + lanes_waiting(tree, stack)
    invariant at < tree.nodes.size and can_resume(tree, query, stack)
    invariant is_on_course(tree, query, :as_group, groups, at, 0, stack)
    invariant is_on_course(tree, query, :singly, leaves, at, 0, stack)
    invariant is_on_course(tree, query, :left_out, outside, at, 0, stack)

    spec budget = lanes_left(tree, at, 0) + lanes_waiting(tree, stack)
    spec var from = 0
    var work = work_in(tree, query, at)

    // With nothing to open, finish this node and go back up.
    while work & 0xff == 0 {
      decreases stack.size
      invariant is_work(tree, query, at, from, work) and can_resume(tree, query, stack)
      invariant lanes_left(tree, at, from) + lanes_waiting(tree, stack) <= budget

      // What's listed, what's left here and what waits make up all that the model takes.
      invariant is_on_course(tree, query, :as_group, groups, at, from, stack)
      invariant is_on_course(tree, query, :singly, leaves, at, from, stack)
      invariant is_on_course(tree, query, :left_out, outside, at, from, stack)

      proof {
        finish_node(tree, query, :as_group, groups, at, from, work, stack)
        finish_node(tree, query, :singly, leaves, at, from, work, stack)
        finish_node(tree, query, :left_out, outside, at, from, work, stack)
      }

      add_places(edit groups, at, work >> 8)
      add_leaves(tree, edit leaves, at, work >> 16)
      add_outside(edit outside, at, work >> 24)
      waiting = stack.pop() else {
        var singles = members(tree, leaves, query.own_index(tree))
        prove every index in singles { 0 <= index < tree.sources.size }
        dropped = drop_outside(tree, query, edit singles)
        return Plan { groups, singles, outside, dropped }
      }

      (at, work) = (waiting.at, waiting.work)
      spec from = waiting.lane
    }

    // The lanes up to the first one to open come before its descendants, and the rest wait.
    (lane, due, rest) = first_to_open(work)
    spec (above, was_groups, was_leaves, was_outside) = (stack, groups, leaves, outside)
    add_places(edit groups, at, due >> 8)
    add_leaves(tree, edit leaves, at, due >> 16)
    add_outside(edit outside, at, due >> 24)
    stack.push(Waiting { at, work: rest, lane: proof_only(lane + 1) })
    spec entry = stack[above.size]
    stack.truncate(stack.size - Int(rest == 0))
    proof {
      open_lane(tree, query, :as_group, was_groups, from, work, above, lane, due, entry, stack)
      open_lane(tree, query, :singly, was_leaves, from, work, above, lane, due, entry, stack)
      open_lane(tree, query, :left_out, was_outside, from, work, above, lane, due, entry, stack)
    }

    at += if lane < lanes { tree.nodes[at].children[lane] } else { 1 }
  }
}

inline fn work_in<P: Position>(tree: Layout<P>, query: Query<P>, at: Size) -> Work {
  proved require at < tree.nodes.size and space.is_finite(query.position)
  claim is_work(tree, query, at, 0, result)

  node = tree.nodes[at]
  tree.nodes.prefetch(at)  // The rest of the node will be needed for the record.
  var grouped = sight.small_from(node, query.position, query.settings.theta), outside: u8 = 0
  if query.settings.has_cutoff() {
    cutoff = query.settings.cutoff
    outside = outside_in(node, query.position, cutoff)
    grouped = all_inside_in(tree, at, grouped & ~outside, query.position, cutoff)
  }

  if query.own is :tried(slot) {
    others = ~slots.with_slot(node, slot)
    (grouped, outside) = (grouped & others, outside & others)
  }

  work_of(node.split, node.leaves, grouped, outside)
}

inline fn work_of(split: u8, leaves: u8, grouped: u8, outside: u8) -> Work {
  claim is_work_of(result, split, leaves, grouped, outside) by bits

  rest = ~(grouped | outside)
  Int(split & rest) | Int(grouped) << 8 | Int(leaves & rest) << 16 | Int(outside) << 24
}

// Returns a mask of the squares that are surely outside a cutoff.
inline fn outside_in<P: Position>(node: Node<P>, position: P, cutoff: Cutoff) -> u8 {
  claim every lane in 0..8 {
    has_bit(result, lane)
      == (lane < lanes
        and has_bit(node.leaves | node.split, lane)
        and cutoffs.is_surely_outside(node.square(lane), position, cutoff))
  }

  var outside: u8 = 0
  for lane in 0..lanes {
    outside |= u8(cutoffs.is_surely_outside(node.square(lane), position, cutoff)) << lane
  }

  outside & (node.leaves | node.split)
}

// Returns those of a node's squares that are wholly inside a cutoff.
//
// It's kept out of line. With its search of the squares below inlined into the walk, `outside_in`
// doesn't become vector code, which costs a query 20 to 30%.
simd fn all_inside_in<P: Position>(
  tree: Layout<P>,
  at: Size,
  squares: u8,
  position: P,
  cutoff: Cutoff,
) -> u8 {
  require at < tree.nodes.size
  claim terminates
  claim never panics
  claim if coverage.is_tested(position, cutoff) {
    every lane in 0..8 {
      has_bit(result, lane)
        == (has_bit(squares, lane) and model.is_all_inside(tree, position, cutoff, at, lane))
    }
  }

  var inside: u8 = 0
  for lane in 0..lanes {
    if (squares >> lane) & 1 != 0 {
      inside |= u8(coverage.is_all_inside(tree, at * lanes + lane, position, cutoff)) << lane
    }
  }

  inside
}

// Returns the first lane to open, the work up to and including it, and the rest.
inline fn first_to_open(work: Work) -> (Int, Work, Work) {
  proved require work & 0xff != 0
  claim is_divided(work, result.0, result.1, result.2) by bits

  due = ((work ^ (work - 1)) & 0xff) * 0x01_01_01_01
  (work.trailing_zeros(), work & due, work & ~due)
}

// Adds the squares in the low bits of a mask. Adding a whole row and then dropping some needs no
// branch.
inline fn add_places(edit places: List<Place>, at: Size, bits: Work) {
  claim places == old places + marked(at, bits)

  mask = bits & all_lanes
  var row = set_lanes[mask]
  for k in 0..lanes { row[k] += at * lanes }
  prove row[..mask.count_ones()] == marked(at, bits) by { cases mask }
  size = places.size + mask.count_ones()
  places.extend(row)
  places.truncate(size)
}

// Few nodes have any leaves to take singly, so here a branch pays.
inline fn add_leaves<P: Position>(tree: Layout<P>, edit leaves: List<Place>, at: Size, mask: Work) {
  claim leaves == old leaves + marked(at, mask)

  if mask == 0 { return }
  bounds = tree.nodes[at].bounds
  for slot in [bounds[0], bounds[lanes / 2], bounds[lanes] - 1] { tree.order.prefetch(slot) }
  add_places(edit leaves, at, mask)
}

// With no cutoff there are none, so this branch pays too.
inline fn add_outside(edit outside: List<Place>, at: Size, mask: Work) {
  claim outside == old outside + marked(at, mask)

  if mask != 0 { add_places(edit outside, at, mask) }
}

fn members<P: Position>(tree: Layout<P>, leaves: [Place], own: Int?) -> List<Int> {
  claim result == model.others_in(tree, leaves, own)
  claim every index in result { 0 <= index < tree.sources.size }

  var singles = List<Int>()
  singles.reserve(leaf_size * leaves.size)  // Only a leaf of coincident sources can have more.
  for at, leaf in leaves {
    invariant singles == model.others_in(tree, leaves[..at], own)

    spec before = singles
    for done, index in tree.members(leaf) {
      invariant singles
        == before + model.members_at(tree, leaf)[..done].filter(other => other != own)

      tree.sources.prefetch(index)
      if index != own { singles.push(index) }
    }
  }

  singles
}

// Removes the sources that are outside the query's cutoff, and returns them.
inline fn drop_outside<P: Position>(
  tree: Layout<P>,
  query: Query<P>,
  edit singles: List<Int>,
) -> List<Int> {
  claim singles == model.inside_of(tree, query.position, query.settings.cutoff, old singles)
  claim result == model.outside_of(tree, query.position, query.settings.cutoff, old singles)

  if not query.settings.has_cutoff() { return [] }
  cutoff = query.settings.cutoff
  var kept = List<Int>(), dropped = List<Int>()
  kept.reserve(singles.size)
  for at, index in singles {
    invariant kept == model.inside_of(tree, query.position, cutoff, singles[..at])
    invariant dropped == model.outside_of(tree, query.position, cutoff, singles[..at])

    if cutoffs.is_inside(tree.sources[index].position, query.position, cutoff) {
      kept.push(index)
    } else {
      dropped.push(index)
    }
  }

  singles = kept
  dropped
}
