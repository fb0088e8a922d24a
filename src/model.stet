// Says what a query takes from a tree, by the obvious recursion. It's only for claims. Both walks
// are proved to follow it, so what's proved of it here is true of them.
import ./layout { Layout, lanes }
import ./space { Position, Theta }

// A square that isn't split for a query is taken as a group, or is a leaf that's taken singly.
pub spec type Way = as_group | singly

pub spec fn is_small<P: Position>(
  tree: Layout<P>,
  position: P,
  theta: Theta,
  at: Int,
  lane: Int,
) -> Bool {
  node = tree.nodes.get(at) else return false
  0 <= lane < lanes and node.square(lane).is_small_from(position, theta)
}

// How far ahead the node that a lane leads to is, or 0. One more lane leads to the next siblings.
pub spec fn distance<P: Position>(tree: Layout<P>, at: Int, lane: Int) -> Int {
  claim result >= 0

  node = tree.nodes.get(at) else return 0
  if 0 <= lane < lanes {
    node.children[lane]
  } else {
    Int(lane == lanes and has_bit(node.split, lanes))
  }
}

pub spec fn opens<P: Position>(
  tree: Layout<P>,
  position: P,
  theta: Theta,
  at: Int,
  lane: Int,
) -> Bool {
  distance(tree, at, lane) > 0 and not is_small(tree, position, theta, at, lane)
}

pub spec fn takes<P: Position>(
  tree: Layout<P>,
  position: P,
  theta: Theta,
  way: Way,
  at: Int,
  lane: Int,
) -> Bool {
  node = tree.nodes.get(at) else return false
  match way {
    :as_group => is_small(tree, position, theta, at, lane)
    :singly => 0 <= lane < lanes
      and has_bit(node.leaves, lane)
      and not is_small(tree, position, theta, at, lane)
  }
}

// The places of the squares that a query takes in one way, under a node's lanes from `lane` on.
pub spec fn taken<P: Position>(
  tree: Layout<P>,
  position: P,
  theta: Theta,
  way: Way,
  at: Int,
  lane: Int,
) -> [Int] {
  opaque

  decreases (tree.nodes.size - at, lanes + 1 - lane)
  claim every place in result {
    place >= 0 and takes(tree, position, theta, way, place / lanes, place % lanes)
  }

  if at < 0 or at >= tree.nodes.size or lane > lanes { return [] }
  here = if opens(tree, position, theta, at, lane) {
    taken(tree, position, theta, way, at + distance(tree, at, lane), 0)
  } else if takes(tree, position, theta, way, at, lane) {
    [at * lanes + lane]
  } else {
    []
  }

  here + taken(tree, position, theta, way, at, lane + 1)
}

// How many lanes a walk from here would visit if it opened everything. It's why the walks end.
pub spec fn lanes_left<P: Position>(tree: Layout<P>, at: Int, lane: Int) -> Int {
  opaque

  decreases (tree.nodes.size - at, lanes + 1 - lane)
  claim result >= 0

  if at < 0 or at >= tree.nodes.size or lane > lanes { return 0 }
  ahead = distance(tree, at, lane)
  1 + (if ahead > 0 { lanes_left(tree, at + ahead, 0) } else { 0 }) + lanes_left(tree, at, lane + 1)
}

pub proof fn fewer_left_later<P: Position>(tree: Layout<P>, at: Int, from: Int, to: Int) {
  require from <= to
  decreases to - from
  claim lanes_left(tree, at, to) <= lanes_left(tree, at, from)

  if from < to {
    fewer_left_later(tree, at, from + 1, to)
    unfold lanes_left(tree, at, from)
    unfold lanes_left(tree, at, from + 1)
  }
}

pub spec fn members_at<P: Position>(tree: Layout<P>, place: Int) -> [Int] {
  if place < 0 { return [] }
  node = tree.nodes.get(place / lanes) else return []
  (from, to) = (node.bounds[place % lanes], node.bounds[place % lanes + 1])
  if from <= to <= tree.order.size { tree.order[from..to] } else { [] }
}

// The members of some squares, apart from the query's own source.
pub spec fn others_in<P: Position>(tree: Layout<P>, places: [Int], own: Int?) -> [Int] {
  places.flat_map(place => members_at(tree, place).filter(index => index != own))
}

// What the layout's claims say of one lane.
pub proof fn lane_is_sound<P: Position>(tree: Layout<P>, at: Int, lane: Int) {
  require 0 <= at < tree.nodes.size, 0 <= lane < lanes
  claim layout.is_chained(tree.nodes, at) and layout.is_linked(tree.nodes, at, lane)
  claim tree.nodes[at].holds(lane, tree.sources, tree.order, 0)
}
