// Decides which squares one query takes as one, and which sources it takes singly.
//
// Which way a square's test goes can't be predicted. So the four squares of a node are tested at
// once, and the walk works on masks with a bit for each, with as few branches as it can.
import cpu/simd512
import ./layout { Layout, Place, lanes }
import ./space { Position, Theta }

// If the query is for one of the sources, `own` is its index.
pub data Query<P: Position> { position: P, theta: Theta, own: Int? = none }

// A query for a source is made from that source's position.
pub spec fn Query.fits(self, tree: Layout<P>) -> Bool {
  own = @own else return space.is_finite(@position)
  0 <= own < tree.sources.size and identical(@position, tree.sources[own].position)
}

// `singles` has indexes of sources. Both lists are in the tree's order.
pub data Plan { groups: List<Place>, singles: List<Int> }

// What's left to do in a node. Its three bytes are masks of the squares to open, those to take as
// groups, and the leaves to take singly.
type Work = Int where 0 <= it < 1 << 24

// For each mask, the lanes that are set in it, followed by zeros.
const set_lanes: List<[Place; lanes]> = List.filled_by(1 << lanes, mask => {
  var found: [Place; lanes] = [0; lanes], count = 0
  for lane in 0..lanes {
    if (mask >> lane) & 1 != 0 {
      found[count] = lane
      count += 1
    }
  }

  found
})

pub simd fn plan<P: Position>(tree: Layout<P>, query: Query<P>) -> Plan {
  proved require space.is_finite(query.position)
  claim every place in result.groups { may_group(tree, place, query) }

  simd512.enable()
  if tree.nodes.is_empty() { return Plan { groups: [], singles: [] } }

  var groups = List<Place>(), leaves = List<Place>(), stack = List<(Size, Work)>()
  groups.reserve(min(lanes * (tree.nodes.size + 1), 512))
  leaves.reserve(64)
  stack.reserve(32)

  var at: Size = 0

  // allow(may-not-terminate): Each pass goes down to a node that it hasn't been to.
  loop {
    invariant every place in groups { may_group(tree, place, query) }
    invariant every entry in stack { may_group_all(tree, entry.0, entry.1 >> 8, query) }

    node = tree.nodes[at]
    tree.nodes.prefetch(at)  // The rest of the node will be needed for the record.
    small = Int(node.small_from(query.position, query.theta))
    var work: Work = (Int(node.split) & ~small) | small << 8 | (Int(node.leaves) & ~small) << 16

    // With nothing to open, finish this node and go back up.
    while work & 0xff == 0 {
      invariant may_group_all(tree, at, work >> 8, query)
      invariant every place in groups { may_group(tree, place, query) }
      invariant every entry in stack { may_group_all(tree, entry.0, entry.1 >> 8, query) }

      add_places(edit groups, at, work >> 8)
      add_leaves(tree, edit leaves, at, work >> 16)
      (at, work) = stack.pop()
        else return Plan { groups, singles: members(tree, leaves, query.own) }
    }

    // The lanes up to the first one to open come before its descendants, and the rest wait.
    due = ((work ^ (work - 1)) & 0xff) * 0x01_01_01
    add_places(edit groups, at, (work & due) >> 8)
    add_leaves(tree, edit leaves, at, (work & due) >> 16)
    rest = work & ~due
    stack.push((at, rest))
    stack.truncate(stack.size - Int(rest == 0))

    lane = work.trailing_zeros()
    at += if lane < lanes { tree.nodes[at].children[lane] } else { 1 }
  }
}

// Adds the squares in the low bits of a mask. Adding four and then dropping some needs no branch.
inline fn add_places(edit places: List<Place>, at: Size, bits: Int) {
  claim every place in places {
    (old places).has(place) or (place / lanes == at and (bits >> (place % lanes)) & 1 != 0)
  }

  mask = bits & 0b1111
  var row = set_lanes[mask]
  for k in 0..lanes { row[k] += at * lanes }
  size = places.size + mask.count_ones()
  places.extend(row)
  places.truncate(size)
}

// Few nodes have any leaves to take singly, so here a branch pays.
inline fn add_leaves<P: Position>(tree: Layout<P>, edit leaves: List<Place>, at: Size, mask: Int) {
  if mask == 0 { return }
  bounds = tree.nodes[at].bounds
  for slot in [bounds[0], bounds[lanes / 2], bounds[lanes] - 1] { tree.order.prefetch(slot) }
  add_places(edit leaves, at, mask)
}

fn members<P: Position>(tree: Layout<P>, leaves: [Place], own: Int?) -> List<Int> {
  var singles = List<Int>()
  singles.reserve(8 * leaves.size)
  for leaf in leaves {
    for index in tree.members(leaf) {
      tree.sources.prefetch(index)
      if index != own { singles.push(index) }
    }
  }

  singles
}

// The rest of this file is only for claims.

pub spec fn may_group<P: Position>(tree: Layout<P>, place: Place, query: Query<P>) -> Bool {
  node = tree.nodes.get(place / lanes) else return false
  node.square(place % lanes).is_small_from(query.position, query.theta)
}

spec fn may_group_all<P: Position>(tree: Layout<P>, at: Int, bits: Int, query: Query<P>) -> Bool {
  node = tree.nodes.get(at) else return false
  every lane in 0..lanes {
    if (bits >> lane) & 1 != 0 { node.square(lane).is_small_from(query.position, query.theta) }
  }
}
