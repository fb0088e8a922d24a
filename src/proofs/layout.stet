// Why the build makes a tree. `split` adds blank nodes for a square's children, which are called
// its heads here. Each child is then built, has its nodes added at the end, and is set in its head.
part of layout

spec fn untagged(members: [Int]) -> [Int] { members.map(member => member & index_mask) }

spec fn joined<P: Position>(pieces: [List<Node<P>>]) -> [Node<P>] {
  pieces.flat_map(piece => piece)
}

spec fn are_finite<P: Position>(sources: [Source<P>]) -> Bool {
  opaque
  every source in sources { space.is_finite(source.position) }
}

spec fn are_known<P: Position>(sources: [Source<P>], members: [Int]) -> Bool {
  every member in members { member & index_mask < sources.size }
}

spec fn is_ready<P: Position>(sources: [Source<P>], members: [Int], start: Int) -> Bool {
  0 <= start < start + members.size <= sources.size and are_known(sources, members)
}

// The members aren't all in one quadrant.
spec fn is_spread<P: Position>(square: Square<P>, sources: [Source<P>], members: [Int]) -> Bool {
  require are_known(sources, members)

  any member in members {
    square.quadrant_of(sources[member & index_mask].position)
      != square.quadrant_of(sources[members[0] & index_mask].position)
  }
}

spec fn is_subtree<P: Position>(
  root: Fitted<P>,
  below: [Node<P>],
  sources: [Source<P>],
  members: [Int],
  start: Int,
) -> Bool {
  opaque
  encloses(root.square, sources, members)
    and root.totals.keep_signs_of(sources, members)
    and is_forest(below, sources, members, start)
    and below.size < members.size
    and square_count(below) <= 2 * members.size - 2
}

spec fn Subtree.is_of(self, sources: [Source<P>], members: [Int], start: Int) -> Bool {
  @size == joined(@pieces).size
    and @size < members.size
    and is_subtree(@root, joined(@pieces), sources, members, start)
}

spec fn square_count<P: Position>(nodes: [Node<P>]) -> Int { nodes.sum(node => node.count()) }

spec fn is_rising(cuts: [Int]) -> Bool {
  cuts.size > 0 and every j in 0..cuts.size {
    every i in 0..j { cuts[i] < cuts[j] }
  }
}

// So far, `split` has found this many quadrants, in the first `done` members of `size`.
spec fn is_cut(cuts: [Int], count: Int, start: Int, done: Int, size: Int) -> Bool {
  is_rising(cuts)
    and cuts.size == count + 1
    and cuts[0] == start
    and cuts[count] == start + done
    and count <= done <= size
}

// The node has the bounds of four children, and is still blank for those from `set` on.
spec fn is_head<P: Position>(node: Node<P>, at: Int, cuts: [Int], end: Int, set: Int) -> Bool {
  require at >= 0 and cuts.size > 0

  node.end == end
    and node.leaves < 1 << lanes
    and node.split < 2 << lanes
    and has_bit(node.split, lanes) == (node.bounds[lanes] < end)
    and (every lane in 0..lanes + 1 {
      node.bounds[lane] == cuts[min(at * lanes + lane, cuts.size - 1)]
    })
    and every lane in 0..lanes { at * lanes + lane < set or is_blank(node, lane) }
}

spec fn is_blank<P: Position>(node: Node<P>, lane: Int) -> Bool {
  require 0 <= lane < lanes

  not has_bit(node.leaves, lane)
    and not has_bit(node.split, lane)
    and node.children[lane] == 0
    and is_endless(node.sides[lane])
    and node.totals[lane].positive is none
    and node.totals[lane].negative is none
}

spec fn head_count(cuts: [Int]) -> Int { (cuts.size + lanes - 2) / lanes }

spec fn is_split<P: Position>(heads: [Node<P>], cuts: [Int], end: Int) -> Bool {
  is_rising(cuts)
    and cuts.size > 1
    and cuts[cuts.size - 1] == end
    and heads.size == head_count(cuts)
    and every at in 0..heads.size { is_head(heads[at], at, cuts, end, 0) }
}

// The first `set` children are finished, and have these members.
spec fn is_built_up_to<P: Position>(
  nodes: [Node<P>],
  cuts: [Int],
  set: Int,
  sources: [Source<P>],
  members: [Int],
) -> Bool {
  opaque
  heads = head_count(cuts)
  is_rising(cuts)
    and cuts.size > 1
    and 0 <= set < cuts.size
    and heads <= nodes.size
    and members.size == cuts[set] - cuts[0]
    and nodes.size - heads <= members.size - set
    and square_count(nodes) <= 2 * members.size - set
    and (every at in 0..heads { is_head(nodes[at], at, cuts, cuts[cuts.size - 1], set) })
    and (every at in heads..nodes.size { is_chained(nodes, at) })
    and every at in 0..nodes.size {
      every lane in 0..lanes {
        (at < heads and at * lanes + lane >= set)
          or (is_linked(nodes, at, lane) and nodes[at].holds(lane, sources, members, cuts[0]))
      }
    }
}

spec fn is_same_in<P: Position>(a: Node<P>, b: Node<P>, lane: Int) -> Bool {
  require 0 <= lane < lanes

  a.bounds[lane] == b.bounds[lane]
    and a.bounds[lane + 1] == b.bounds[lane + 1]
    and a.children[lane] == b.children[lane]
    and has_bit(a.leaves, lane) == has_bit(b.leaves, lane)
    and has_bit(a.split, lane) == has_bit(b.split, lane)
    and identical(a.corners[lane], b.corners[lane])
    and identical(a.sides[lane], b.sides[lane])
    and identical(a.totals[lane], b.totals[lane])
}

spec fn was_set<P: Position>(
  before: Node<P>,
  after: Node<P>,
  lane: Int,
  child: Fitted<P>,
  distance: Int,
) -> Bool {
  require 0 <= lane < lanes

  (every other in 0..lanes + 1 { after.bounds[other] == before.bounds[other] })
    and after.end == before.end
    and has_bit(after.split, lanes) == has_bit(before.split, lanes)
    and (after.leaves < 1 << lanes) == (before.leaves < 1 << lanes)
    and (after.split < 2 << lanes) == (before.split < 2 << lanes)
    and (every other in 0..lanes { other == lane or is_same_in(before, after, other) })
    and after.count() <= before.count() + 1
    and after.children[lane] == distance
    and has_bit(after.leaves, lane) == (has_bit(before.leaves, lane) or distance == 0)
    and has_bit(after.split, lane) == (has_bit(before.split, lane) or distance != 0)
    and identical(after.corners[lane], child.square.corner)
    and identical(
      after.sides[lane],
      if before.bounds[lane + 1] - before.bounds[lane] > 1 {
        child.square.side
      } else {
        before.sides[lane]
      },
    )
    and identical(after.totals[lane], child.totals)
}

proof fn encloses_reordered<P: Position>(
  square: Square<P>,
  sources: [Source<P>],
  before: [Int],
  after: [Int],
) {
  require encloses(square, sources, before), is_permutation(after, before)
  claim encloses(square, sources, after)
}

proof fn encloses_endless<P: Position>(
  square: Square<P>,
  side: F64,
  sources: [Source<P>],
  members: [Int],
) {
  require encloses(square, sources, members), is_endless(side)
  claim encloses(Square { corner: square.corner, side }, sources, members)
}

proof fn encloses_nothing<P: Position>(corner: P, side: F64, sources: [Source<P>], members: [Int]) {
  require is_endless(side), members.size == 0
  claim encloses(Square { corner, side }, sources, members)
}

proof fn untagged_joined(sorted: [Int], from: Int, to: Int, earlier: [Int], inside: [Int]) {
  require 0 <= from <= to <= sorted.size
  require is_permutation(earlier, untagged(sorted[..from])),
    is_permutation(inside, untagged(sorted[from..to]))
  claim is_permutation(earlier + inside, untagged(sorted[..to]))
}

proof fn add_weights<P: Position>(
  totals: Totals<P>,
  combined: Totals<P>,
  sources: [Source<P>],
  earlier: [Int],
  root: Fitted<P>,
  below: [Node<P>],
  inside: [Int],
  start: Int,
) {
  require totals.keep_signs_of(sources, earlier), is_subtree(root, below, sources, inside, start)
  require combined.outweigh(totals, root.totals)
  claim combined.keep_signs_of(sources, earlier + inside)

  weights.combining_keeps_signs(totals, root.totals, combined, sources, earlier, inside)
}

proof fn begin<P: Position>(heads: [Node<P>], cuts: [Int], sources: [Source<P>]) {
  require cuts.size > 0, is_split(heads, cuts, cuts[cuts.size - 1])
  claim is_built_up_to(heads, cuts, 0, sources, [])

  prove every at in 0..heads.size { heads[at].count() == 0 }
}

proof fn next_child<P: Position>(
  nodes: [Node<P>],
  cuts: [Int],
  child: Int,
  sources: [Source<P>],
  members: [Int],
) {
  require is_built_up_to(nodes, cuts, child, sources, members), 0 <= child < cuts.size - 1
  claim child / lanes < nodes.size
  claim nodes[child / lanes].bounds[child % lanes] == cuts[child]
  claim nodes[child / lanes].bounds[child % lanes + 1] == cuts[child + 1]
}

// A lane stays right when its nodes and its members become part of longer lists.
proof fn moved<P: Position>(
  sources: [Source<P>],
  nodes: [Node<P>],
  members: [Int],
  start: Int,
  all_nodes: [Node<P>],
  all_members: [Int],
  all_start: Int,
  shift: Int,
  at: Int,
  lane: Int,
) {
  require 0 <= at < nodes.size, 0 <= lane < lanes, 0 <= shift, shift + nodes.size <= all_nodes.size
  require is_linked(nodes, at, lane), nodes[at].holds(lane, sources, members, start)
  require is_same_in(nodes[at], all_nodes[shift + at], lane), has_spans(all_nodes, shift, nodes)
  require 0 <= start - all_start <= all_members.size - members.size
  require all_members[start - all_start..start - all_start + members.size] == members
  claim is_linked(all_nodes, shift + at, lane)
  claim all_nodes[shift + at].holds(lane, sources, all_members, all_start)
}

spec fn has_spans<P: Position>(all_nodes: [Node<P>], shift: Int, nodes: [Node<P>]) -> Bool {
  every at in 0..nodes.size {
    spans(all_nodes, shift + at, nodes[at].bounds[0], nodes[at].end)
  }
}

proof fn add_child<P: Position>(
  before: [Node<P>],
  cuts: [Int],
  child: Int,
  sources: [Source<P>],
  earlier: [Int],
  head: Node<P>,
  root: Fitted<P>,
  below: [Node<P>],
  inside: [Int],
  after: [Node<P>],
  members: [Int],
) {
  spec top = child / lanes
  spec slot = child % lanes

  require is_built_up_to(before, cuts, child, sources, earlier),
    0 <= child < cuts.size - 1,
    top < before.size
  require is_subtree(root, below, sources, inside, cuts[child]),
    inside.size == cuts[child + 1] - cuts[child]
  require was_set(before[top], head, slot, root, if below.size > 0 { before.size - top } else { 0 })
  require identical(after, before.with_item_at(top, head) + below), members == earlier + inside

  claim is_built_up_to(after, cuts, child + 1, sources, members)

  (heads, start, end) = (head_count(cuts), cuts[0], cuts[cuts.size - 1])
  unfold is_built_up_to(before, cuts, child, sources, earlier)
  unfold is_subtree(root, below, sources, inside, cuts[child])
  prove is_head(before[top], top, cuts, end, child)
  prove has_spans(after, 0, before) and has_spans(after, before.size, below)
  prove every at in 0..heads { is_head(after[at], at, cuts, end, child + 1) } by {
    prove is_head(before[at], at, cuts, end, child)
  }

  prove every at in heads..before.size { is_chained(after, at) } by { prove is_chained(before, at) }
  prove every at in before.size..after.size { is_chained(after, at) }

  // The lanes that were finished, the child's own, and those below it.
  prove every at in 0..before.size {
    every lane in 0..lanes {
      if at >= heads or at * lanes + lane < child {
        is_linked(after, at, lane) and after[at].holds(lane, sources, members, start)
      }
    }
  } by {
    moved(sources, before, earlier, start, after, members, start, 0, at, lane)
  }

  prove is_blank(before[top], slot)
    and head.bounds[slot] == cuts[child]
    and head.bounds[slot + 1] == cuts[child + 1]
  prove members[cuts[child] - start..cuts[child + 1] - start] == inside
  if inside.size <= 1 {
    encloses_endless(root.square, head.sides[slot], sources, inside)
  }

  prove every at in before.size..after.size {
    every lane in 0..lanes {
      is_linked(after, at, lane) and after[at].holds(lane, sources, members, start)
    }
  } by {
    moved(
      sources,
      below,
      inside,
      cuts[child],
      after,
      members,
      start,
      before.size,
      at - before.size,
      lane,
    )
  }
}

proof fn finish<P: Position>(nodes: [Node<P>], cuts: [Int], sources: [Source<P>], members: [Int]) {
  require is_built_up_to(nodes, cuts, cuts.size - 1, sources, members)
  claim nodes.size > 0 and cuts.size > 1 and is_forest(nodes, sources, members, cuts[0])

  // A split has two children or more, so there are fewer than two squares for each source.
  claim square_count(nodes) <= 2 * members.size - (cuts.size - 1)
  claim cuts.size == 2 or nodes.size < members.size

  (heads, count) = (head_count(cuts), cuts.size - 1)

  prove every at in 0..heads {
    every lane in 0..lanes {
      if at * lanes + lane >= count {
        is_linked(nodes, at, lane) and nodes[at].holds(lane, sources, members, cuts[0])
      }
    }
  } by {
    encloses_nothing(
      nodes[at].corners[lane],
      nodes[at].sides[lane],
      sources,
      members[members.size..],
    )
  }
}

proof fn holds_properly<P: Position>(node: Node<P>, sources: [Source<P>], order: [Int]) {
  require every lane in 0..lanes { node.holds(lane, sources, order, 0) }
  claim node.is_proper()
}
