// Tells whether a square is wholly inside a cutoff, so that it can be a group. Where rounding
// leaves that in doubt, it searches the squares below.
import ./cutoffs { Cutoff, no_cutoff }
import ./layout { Layout, Node, Place, lanes }
import ./model
import ./space { Position }

// Whether a square's corners, centers and members are all inside a cutoff. The members are only
// looked at if the cutoff all but touches a corner.
pub inline fn is_all_inside<P: Position>(
  tree: Layout<P>,
  place: Place,
  query: P,
  cutoff: Cutoff,
) -> Bool {
  require place / lanes < tree.nodes.size
  claim if is_tested(query, cutoff) {
    result == model.is_all_inside(tree, query, cutoff, place / lanes, place % lanes)
  }

  square = tree.square(place)
  proof if is_tested(query, cutoff) {
    model.square_tells(tree, query, cutoff, place / lanes, place % lanes)
  }

  cutoffs.has_corners_inside(square, query, cutoff)
    and cutoffs.has_safe_centers(tree.totals(place), query, cutoff)
    and (cutoffs.is_surely_inside(square, query, cutoff)
      or has_members_inside(tree, place, query, cutoff))
}

// Whether a square's members are all inside a cutoff. It passes over each square below that's
// surely inside, so it takes no time for each source of a pile, or for those that are well inside.
fn has_members_inside<P: Position>(
  tree: Layout<P>,
  place: Place,
  query: P,
  cutoff: Cutoff,
) -> Bool {
  require place / lanes < tree.nodes.size
  claim terminates
  claim never panics
  claim if is_tested(query, cutoff) {
    result == every index in model.members_at(tree, place) {
      model.has_inside(tree, query, cutoff, index)
    }
  }

  (top, top_lane) = (place / lanes, place % lanes)
  proof model.lane_is_sound(tree, top, top_lane)
  distance = tree.nodes[top].children[top_lane]
  if distance == 0 {
    return is_each_inside(tree, tree.members(place), query, cutoff)
  }

  spec (from, to) = (tree.nodes[top].bounds[top_lane], tree.nodes[top].bounds[top_lane + 1])

  // If any member is outside, the search has yet to pass the first of them.
  spec stray = from
    + (tree.order[from..to].find_where(index => not model.has_inside(tree, query, cutoff, index))
      else to - from)
  spec has_stray = is_tested(query, cutoff) and stray < to
  prove stray == to or not model.has_inside(tree, query, cutoff, tree.order[stray])
  var at: Size = top + distance, lane = 0, above = List<Resume>()
  loop {
    decreases model.lanes_left(tree, at, lane) + lanes_above(tree, above)
    invariant above.size <= at < tree.nodes.size and 0 <= lane <= lanes
    invariant leads_back(tree.nodes, above, tree.nodes[at].end, to)
    invariant from <= tree.nodes[at].bounds[lane]
      and (not has_stray or tree.nodes[at].bounds[lane] <= stray)

    node = tree.nodes[at]
    proof {
      model.lane_is_sound(tree, at, min(lane, lanes - 1))
      unfold model.lanes_left(tree, at, lane)
      unfold leads_back(tree.nodes, above, node.end, to)
    }

    if lane == lanes {
      next = if node.has_more() {
        Resume { at: at + 1, lane: 0 }
      } else {
        above.pop() else return true
      }

      (at, lane) = (next.at, next.lane)
      continue
    }

    proof {
      bounds_rise(tree, at, lane)
      if is_tested(query, cutoff) { model.square_tells(tree, query, cutoff, at, lane) }
    }

    if cutoffs.is_surely_inside(node.square(lane), query, cutoff) {
      lane += 1
    } else if node.children[lane] > 0 {
      above.push(Resume { at, lane: lane + 1 })
      (at, lane) = (at + node.children[lane], 0)
    } else if is_each_inside(tree, node.members(lane, tree.order), query, cutoff) {
      lane += 1
    } else {
      return false
    }
  }
}

// Where a search goes on. One past the last lane, it goes on to the node's later siblings.
data Resume { at: Size, lane: Int }

inline fn is_each_inside<P: Position>(
  tree: Layout<P>,
  indexes: [Int],
  query: P,
  cutoff: Cutoff,
) -> Bool {
  indexes.all(index => cutoffs.is_inside(tree.sources[index].position, query, cutoff))
}

// The rest of this file is only for claims and their proofs.

// The walks only ask about a finite position, and only if there's a cutoff.
pub spec fn is_tested<P: Position>(query: P, cutoff: Cutoff) -> Bool {
  space.is_finite(query) and cutoff != no_cutoff
}

// Each place where a search goes on starts at the slot where the one below it ends, and the last
// ends at `to`. Each is in a later node than the one above, so there can't be too many for a list.
spec fn leads_back<P: Position>(nodes: [Node<P>], above: [Resume], slot: Int, to: Int) -> Bool {
  next = above.last() else return slot == to
  slot <= to
    and above.size - 1 <= next.at < nodes.size
    and 0 <= next.lane <= lanes
    and nodes[next.at].bounds[next.lane] == slot
    and leads_back(nodes, above[..above.size - 1], nodes[next.at].end, to)
}

spec fn lanes_above<P: Position>(tree: Layout<P>, above: [Resume]) -> Int {
  claim result >= 0

  above.sum(next => model.lanes_left(tree, next.at, next.lane))
}

proof fn bounds_rise<P: Position>(tree: Layout<P>, at: Int, lane: Int) {
  require 0 <= at < tree.nodes.size, 0 <= lane < lanes
  decreases lanes - lane
  claim tree.nodes[at].bounds[lane + 1] <= tree.nodes[at].end

  model.lane_is_sound(tree, at, min(lane + 1, lanes - 1))
  if lane + 1 < lanes { bounds_rise(tree, at, lane + 1) }
}
