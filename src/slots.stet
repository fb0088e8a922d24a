// Finds the source that a trial is about. Its slot is where it is in the tree's order, which tells
// at once whether a square has it as a member.
import ./layout { Layout, Node, lanes }
import ./model
import ./space { Position }

// Returns where a source is in the order. A table of these would slow every build, so this searches
// the squares that contain the source. Neighbors can overlap, so it may have to try several.
pub fn slot_of<P: Position>(tree: Layout<P>, index: Int) -> Size {
  require 0 <= index < tree.sources.size
  claim terminates
  claim never panics
  claim result < tree.order.size and tree.order[result] == index

  position = tree.sources[index].position
  spec slot = tree.order.find(index) else 0
  prove tree.order.has(index) and tree.order[slot] == index
  var waiting: List<Size> = [0]
  while waiting.pop() is some(at) {
    decreases lanes_waiting(tree, waiting)
    invariant (every next in waiting { next < tree.nodes.size })
      and leads_to(tree.nodes, waiting, slot)

    node = tree.nodes[at]
    spec budget = lanes_waiting(tree, waiting) + model.lanes_left(tree, at, 0)
    for lane in 0..lanes {
      invariant every next in waiting { next < tree.nodes.size }
      invariant leads_to(tree.nodes, waiting, slot) or node.bounds[lane] <= slot < node.end
      invariant lanes_waiting(tree, waiting) + model.lanes_left(tree, at, lane) <= budget

      proof {
        model.lane_is_sound(tree, at, lane)
        unfold model.lanes_left(tree, at, lane)
      }

      if not node.square(lane).contains(position) { continue }
      if node.children[lane] > 0 {
        waiting.push(at + node.children[lane])
      } else if node.members(lane, tree.order).find(index) is some(found) {
        return node.bounds[lane] + found
      }
    }

    prove lanes_waiting(tree, waiting) + model.lanes_left(tree, at, lanes) <= budget
    proof unfold model.lanes_left(tree, at, lanes)
    if node.has_more() { waiting.push(at + 1) }
    prove lanes_waiting(tree, waiting) < budget
  }

  panic("a source isn't in the squares that contain it")
}

// Returns a mask of the square, if any, that has the source at a slot of the order.
pub inline fn with_slot<P: Position>(node: Node<P>, slot: Size) -> u8 {
  claim every lane in 0..8 {
    has_bit(result, lane) == (lane < lanes and node.bounds[lane] <= slot < node.bounds[lane + 1])
  }

  var found: u8 = 0
  for lane in 0..lanes {
    found |= u8(node.bounds[lane] <= slot < node.bounds[lane + 1]) << lane
  }

  found
}

// The rest of this file is only for claims.

// One of the nodes that a search has yet to visit has this slot, or its later siblings do.
spec fn leads_to<P: Position>(nodes: [Node<P>], waiting: [Size], slot: Int) -> Bool {
  any at in waiting {
    at < nodes.size and nodes[at].bounds[0] <= slot < nodes[at].end
  }
}

spec fn lanes_waiting<P: Position>(tree: Layout<P>, waiting: [Size]) -> Int {
  claim result >= 0

  waiting.sum(at => model.lanes_left(tree, at, 0))
}
