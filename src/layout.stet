// Sorts sources into nested squares.
//
// Each square is fitted to its own sources, and not cut from a fixed grid. So every split separates
// some sources, and there's no need for a limit on depth.
part proofs/layout

import parallel
import ./space { Position, Square, is_endless }
import ./weights { Source, Totals }

// A square with this many sources or fewer isn't split, since testing a square costs about as much
// as applying a law.
pub const leaf_size = 8

// While the tree is built, an index in the order has a quadrant in its top bits, which no list's
// size can reach.
const index_bits = 56
const index_mask = (1 << index_bits) - 1
const tag_bits = 7

// A parallel loop takes far more stack than a call, so below this many levels one core goes on
// alone.
const parallel_levels = 16

// How many squares a node holds. It can't just be changed: a few arrays are written out with an
// item for each lane, and the walks keep two sets of lanes, or one set and a flag, in a byte.
pub const lanes = 4

// A mask with a bit for every lane.
pub const all_lanes = (1 << lanes) - 1

pub type Lane = Int where 0 <= it < lanes

// Where a square is: its node's index times `lanes`, plus its lane.
pub type Place = Int where 0 <= it < 1 << 60

// Squares that have the same parent, laid out so that one vector instruction can work on them all.
// If a parent has more children than that, as a cube may, the rest are in the next node.
pub data Node<P: Position> {
  corners: [P; lanes],

  // This is infinite for a lone source, which is always exact, so that it never looks small.
  sides: [F64; lanes],

  // How far ahead the node with a square's children is, or 0 for a leaf.
  children: [Size; lanes],

  // A square's sources are those in order[bounds[lane]..bounds[lane + 1]].
  bounds: [Size; lanes + 1],

  // These have a bit for each lane. In `split`, the bit after those is set if the next node has
  // more squares of the same parent.
  leaves: u8,
  split: u8,

  totals: [Totals<P>; lanes],

  // Where the parent's sources end.
  end: ProofOnly<Int>,
}

// The number of lanes that hold a square.
pub fn Node.count(self) -> Int { ((@leaves | @split) & all_lanes).count_ones() }

pub fn Node.has_more(self) -> Bool { @split >> lanes != 0 }

pub fn Node.square(self, lane: Lane) -> Square<P> {
  Square { corner: @corners[lane], side: @sides[lane] }
}

// Returns the indexes of a square's sources.
pub fn Node.members(self, lane: Lane, order: [Int]) -> [Int] {
  from order

  order[@bounds[lane]..@bounds[lane + 1]]
}

pub type Layout<P: Position> {
  pub readonly sources: List<Source<P>>,
  pub readonly order: List<Int>,      // Indexes into sources, with each square's side by side.
  pub readonly nodes: List<Node<P>>,  // The first has just the square around all of the sources.
}
  claim @order.size == @sources.size and is_permutation(@order, range_list(0, @sources.size))
  claim every source in @sources { space.is_finite(source.position) }
  claim every node in @nodes { node.is_proper() }
  claim @nodes.is_empty() == @sources.is_empty() and is_forest(@nodes, @sources, @order, 0)
  claim every node in @nodes {
    every lane in 0..lanes {
      every index in node.members(lane, @order) {
        node.square(lane).contains(@sources[index].position)
      }
    }
  }

pub inline fn Layout.square(self, place: Place) -> Square<P> {
  @nodes[place / lanes].square(place % lanes)
}

pub inline fn Layout.totals(self, place: Place) -> Totals<P> {
  @nodes[place / lanes].totals[place % lanes]
}

pub inline fn Layout.members(self, place: Place) -> [Int] {
  @nodes[place / lanes].members(place % lanes, @order)
}

// A square of more sources than `most_on_one_core` has its children built on several cores. That
// doesn't change the tree.
pub fn Layout.new(take sources: List<Source<P>>, most_on_one_core: Int = 4096) -> Layout<P> {
  require every at in 0..sources.size { space.is_finite(sources[at].position) }
  claim terminates
  claim identical(result.sources, old sources)
  claim result.nodes.sum(node => node.count()) <= 2 * result.sources.size

  var order = List.filled_by(sources.size, index => index), nodes = List<Node<P>>()
  if not sources.is_empty() {
    nodes.push(Node.empty(sources[0].position, proof_only(sources.size)))
    nodes[0].bounds = [0, sources.size, sources.size, sources.size, sources.size]
    spec (blank, cuts) = (nodes, [0, sources.size])
    prove untagged(order) == range_list(0, sources.size)

    subtree = fit_in_parallel(FiniteSources { all: sources }, edit order, 0, most_on_one_core)
    nodes[0].set(0, subtree.root, min(subtree.size, 1))
    spec (root, top, pieces) = (subtree.root, nodes[0], subtree.pieces)

    nodes.reserve_exact(subtree.size)
    for at, piece in take subtree.pieces {
      invariant identical(nodes, [top] + joined(pieces[..at]))

      nodes.append(piece)
    }

    proof {
      begin(blank, cuts, sources)
      add_child(blank, cuts, 0, sources, [], top, root, joined(pieces), order, nodes, order)
      finish(nodes, cuts, sources, order)
      prove every node in nodes { node.is_proper() } by { holds_properly(node, sources, order) }
    }
  }

  Layout { sources, order, nodes }
}

fn Node.empty(anywhere: P, take end: ProofOnly<Int>) -> Node<P> {
  Node {
    corners: [anywhere; lanes],
    sides: [F64.infinity(); lanes],
    children: [0; lanes],
    bounds: [0; lanes + 1],
    leaves: 0,
    split: 0,
    totals: [Totals<P> {}; lanes],
    end,
  }
}

// What a parent needs to know of a child.
data Fitted<P: Position> { square: Square<P>, totals: Totals<P> }

// `distance` is how far ahead the child's own children are, or 0 if it's a leaf.
inline fn Node.set(edit self, lane: Lane, child: Fitted<P>, distance: Size) {
  claim was_set(old self, self, lane, child, distance)

  @corners[lane] = child.square.corner
  if @bounds[lane + 1] - @bounds[lane] > 1 { @sides[lane] = child.square.side }
  @children[lane] = distance
  @leaves |= u8(distance == 0) << lane
  @split |= u8(distance != 0) << lane
  @totals[lane] = child.totals
}

type FiniteSources<P: Position> { all: [Source<P>] }
  claim are_finite(@all)

// Fits a square to its members, and adds the nodes of its descendants. `start` is where the members
// are in the whole order.
simd fn fit<P: Position>(
  finite: FiniteSources<P>,
  edit members: [Int],
  start: Int,
  edit nodes: List<Node<P>>,
) -> Fitted<P> {
  proved require is_ready(finite.all, members, start)
  decreases members.size
  claim terminates
  claim never panics except ["deep recursion"]
  claim is_permutation(members, untagged(old members))
  claim nodes.size >= old nodes.size and identical(nodes[..old nodes.size], old nodes)
  claim is_subtree(result, nodes[old nodes.size..], finite.all, members, start)

  sources = finite.all
  square = square_of(finite, members)
  if is_leaf(members.size, square) {
    totals = leaf_totals(sources, edit members)
    return Fitted { square, totals }
  }

  first = nodes.size
  Quadrants { count, cuts } = split(sources, edit members, start, square, edit nodes)
  spec sorted = members
  proof begin(nodes[first..], cuts, sources)

  var totals = Totals<P> {}
  for child in 0..count {
    spec done = cuts[child] - start

    invariant members[done..] == sorted[done..]
    invariant is_permutation(members[..done], untagged(sorted[..done]))
    invariant totals.keep_signs_of(sources, members[..done])

    // The children so far are finished, and the later ones' lanes are still blank.
    invariant is_built_up_to(nodes[first..], cuts, child, sources, members[..done])

    proof next_child(nodes[first..], cuts, child, sources, members[..cuts[child] - start])
    (at, lane, next) = (first + child / lanes, child % lanes, nodes.size)
    (from, to) = (nodes[at].bounds[lane], nodes[at].bounds[lane + 1])
    spec (before, earlier) = (nodes[first..], members[..from - start])
    prove members[from - start..to - start] == sorted[from - start..to - start]

    // allow(deep-input): Each level halves the side, and a float can only be halved 2,100 times.
    fitted = fit(finite, edit members[from - start..to - start], from, edit nodes)
    spec (below, inside) = (nodes[next..], members[from - start..to - start])
    distance = if nodes.size > next { next - at } else { 0 }
    nodes[at].set(lane, fitted, distance)
    spec was_totals = totals
    totals = weights.combine(totals, fitted.totals)
    proof {
      add_weights(was_totals, totals, sources, earlier, fitted, below, inside, from)
      untagged_joined(sorted, from - start, to - start, earlier, inside)
      add_child(
        before,
        cuts,
        child,
        sources,
        earlier,
        nodes[at],
        fitted,
        below,
        inside,
        nodes[first..],
        members[..to - start],
      )
    }
  }

  proof finish(nodes[first..], cuts, sources, members)
  Fitted { square, totals }
}

// Takes the quadrants off a leaf's members, and adds up their weights.
inline fn leaf_totals<P: Position>(sources: [Source<P>], edit members: [Int]) -> Totals<P> {
  claim members == untagged(old members) and result.keep_signs_of(sources, members)

  var totals = Totals<P> {}
  for slot in 0..members.size {
    index = members[slot] & index_mask
    own = weights.totals_of(sources[index])
    spec was_totals = totals
    totals = weights.combine(totals, own)
    proof weights.combining_keeps_signs(was_totals, own, totals, sources, members[..slot], [index])
    members[slot] = index
  }

  totals
}

// A square and its descendants' nodes, which are in pieces so that they're only joined once.
// `size` is the number of those nodes.
data Subtree<P: Position> { root: Fitted<P>, pieces: List<List<Node<P>>>, size: Size }

// Does what `fit` does, and gives the children of a large square to other cores.
//
// The prover can't follow a `proved require` round a recursion whose parallel loop edits its items.
// So what this relies on is in a type, and in plain `require` lines.
fn fit_in_parallel<P: Position>(
  finite: FiniteSources<P>,
  edit members: [Int],
  start: Int,
  most_on_one_core: Int,
  depth: Size = 0,
) -> Subtree<P> {
  require 0 <= start < start + members.size <= finite.all.size
  require every slot in 0..members.size { members[slot] & index_mask < finite.all.size }
  decreases members.size
  claim terminates
  claim never panics except ["deep recursion"]
  claim is_permutation(members, untagged(old members))
  claim result.is_of(finite.all, members, start)

  sources = finite.all
  var nodes = List<Node<P>>()
  if members.size > most_on_one_core and depth < parallel_levels {
    square = square_of(finite, members)
    if not is_leaf(members.size, square) {
      Quadrants { count, cuts } = split(sources, edit members, start, square, edit nodes)
      bounds = bounds_of(nodes, count, start, members.size, cuts)
      spec sorted = members

      // allow(deep-input): It stops at parallel_levels.
      children = parallel.map_parts(edit members, bounds, (child, edit part) => {
        // Each pass only reorders its own part.
        invariant is_permutation(members[..bounds[child]], untagged(sorted[..bounds[child]]))
        invariant members[bounds[child]..] == sorted[bounds[child]..]

        spec (from, to) = (bounds[child], bounds[child + 1])
        spec earlier = members[..from]

        // allow(slow-guard): Its scan of the members costs little beside the passes of a split.
        subtree =
          fit_in_parallel(finite, edit part, start + bounds[child], most_on_one_core, depth + 1)
        proof untagged_joined(sorted, from, to, earlier, part)
        prove members[..to] == earlier + part
        subtree
      })

      prove every child in 0..count {
        children[child].is_of(
          sources,
          members[bounds[child]..bounds[child + 1]],
          start + bounds[child],
        )
      }

      proof encloses_reordered(square, sources, untagged(old members), members)
      return join(square, nodes, children, cuts, sources, members)
    }
  }

  nodes.reserve(members.size / leaf_size)  // This is only a guess at how many there will be.
  root = fit(finite, edit members, start, edit nodes)
  Subtree { root, size: nodes.size, pieces: [nodes] }
}

// Returns where each child starts among its parent's members, and then where the last one ends.
fn bounds_of<P: Position>(
  heads: [Node<P>],
  count: Int,
  start: Int,
  size: Size,
  cuts: ProofOnly<List<Int>>,
) -> List<Int> {
  proved require is_split(heads, cuts, start + size) and cuts.size == count + 1 and cuts[0] == start
  claim result.size == count + 1
    and every child in 0..count + 1 { result[child] == cuts[child] - start }

  List.filled_by(count + 1, child => if child < count {
    heads[child / lanes].bounds[child % lanes] - start
  } else {
    size
  })
}

// Puts a square's children in the nodes that `split` made for them. Only the claims read the
// last three parameters.
fn join<P: Position>(
  square: Square<P>,
  take heads: List<Node<P>>,
  take children: List<Subtree<P>>,
  cuts: ProofOnly<List<Int>>,
  sources: [Source<P>],
  members: [Int],
) -> Subtree<P> {
  spec are_built = encloses(square, sources, members) and every child in 0..(old children).size {
    (old children)[child].is_of(
      sources,
      members[cuts[child] - cuts[0]..cuts[child + 1] - cuts[0]],
      cuts[child],
    )
  }

  proved require children.size >= 2 and cuts.size == children.size + 1
  proved require is_split(heads, cuts, cuts[0] + members.size)
  proved require every child in 0..children.size {
    children[child].size < cuts[child + 1] - cuts[child]
  }

  claim if are_built { result.is_of(sources, members, cuts[0]) }

  var nodes = heads, totals = Totals<P> {}, next = nodes.size
  spec var lower: [Node<P>] = []
  proof begin(nodes, cuts, sources)
  for child, subtree in children {
    spec done = members[..cuts[child] - cuts[0]]

    invariant nodes.size == (old heads).size and nodes.size <= next <= nodes.size + done.size
    invariant identical(lower, children[..child].flat_map(built => joined(built.pieces)))
    invariant if are_built {
      next == nodes.size + lower.size
        and totals.keep_signs_of(sources, done)
        and is_built_up_to(nodes + lower, cuts, child, sources, done)
    }

    at = child / lanes
    spec (before, from, to) = (nodes + lower, cuts[child] - cuts[0], cuts[child + 1] - cuts[0])
    nodes[at].set(child % lanes, subtree.root, if subtree.size > 0 { next - at } else { 0 })
    next += subtree.size
    spec (below, earlier, inside) = (joined(subtree.pieces), members[..from], members[from..to])
    spec lower = lower + below
    spec was_totals = totals
    totals = weights.combine(totals, subtree.root.totals)
    proof if are_built {
      prove members[..to] == earlier + inside and subtree.is_of(sources, inside, cuts[child])
      add_weights(was_totals, totals, sources, earlier, subtree.root, below, inside, cuts[child])
      add_child(
        before,
        cuts,
        child,
        sources,
        earlier,
        nodes[at],
        subtree.root,
        below,
        inside,
        nodes + lower,
        members[..to],
      )
    }
  }

  proof if are_built { finish(nodes + lower, cuts, sources, members) }
  spec top = nodes
  var pieces: List<List<Node<P>>> = [nodes]
  for child, subtree in take children {
    invariant identical(
      joined(pieces),
      top + (old children)[..child].flat_map(done => joined(done.pieces)),
    )

    pieces.append(subtree.pieces)
  }

  Subtree { root: Fitted { square, totals }, pieces, size: next }
}

inline fn square_of<P: Position>(finite: FiniteSources<P>, members: [Int]) -> Square<P> {
  proved require members.size > 0 and are_known(finite.all, members)
  claim encloses(result, finite.all, untagged(members))
  claim result.side == 0.0 or is_spread(result, finite.all, members)

  sources = finite.all
  space.square_around(members, member => sources[member & index_mask].position)
}

// Sources that coincide have a side of 0, and no split could separate them.
fn is_leaf<P: Position>(size: Size, square: Square<P>) -> Bool {
  size <= leaf_size or square.side == 0.0
}

// How many quadrants have any members, and where each starts and the last one ends.
data Quadrants { count: Int, cuts: ProofOnly<List<Int>> }

// Sorts a square's members by quadrant, and adds nodes that have just the bounds of each quadrant.
simd fn split<P: Position>(
  sources: [Source<P>],
  edit members: [Int],
  start: Int,
  square: Square<P>,
  edit nodes: List<Node<P>>,
) -> Quadrants {
  proved require is_ready(sources, members, start)
  claim is_permutation(untagged(members), untagged(old members))
  claim is_ready(sources, members, start)
  claim result.count >= 1 and result.cuts.size == result.count + 1
  claim result.count >= 2 or not is_spread(square, sources, old members)
  claim result.cuts[0] == start and result.cuts[result.count] == start + members.size
  claim nodes.size >= old nodes.size and identical(nodes[..old nodes.size], old nodes)
  claim is_split(nodes[old nodes.size..], result.cuts, start + members.size)

  // It takes a pass for each quadrant, so each member's is worked out once and kept beside its
  // index.
  if P.axes <= tag_bits { tag(sources, edit members, square) }
  spec tagged = members
  spec is_mixed = any member in members {
    tag_of(sources, square, member) != tag_of(sources, square, members[0])
  }

  prove is_mixed or not is_spread(square, sources, old members)

  var count = 0, done = 0
  spec var cuts: [Int] = [start]
  while done < members.size {
    decreases members.size - done
    invariant is_permutation(members, tagged) and (count > 0 or members == tagged)
    invariant is_cut(cuts, count, start, done, members.size)
    invariant nodes.size - old nodes.size == (count + lanes - 1) / lanes
    invariant done == members.size or count % lanes == 0
    invariant every at in 0..nodes.size - old nodes.size {
      is_head(nodes[old nodes.size + at], at, cuts, start + members.size, 0)
    }

    spec (first, earlier) = (count, cuts)
    var node = Node.empty(square.corner, proof_only(start + members.size))
    node.bounds[0] = start + done
    for lane in 0..lanes {
      invariant is_permutation(members, tagged) and (count > 0 or members == tagged)
      invariant count > 1 or done < members.size or not is_mixed
      invariant count == first + lane or (first < count < first + lane and done == members.size)
      invariant every set in 0..lane + 1 { node.bounds[set] == cuts[min(first + set, count)] }

      if done < members.size {
        // If every other quadrant has been gathered, the rest are all in the last one.
        done += if count == (1 << P.axes) - 1 {
          members.size - done
        } else {
          gather(edit members[done..], member => tag_of(sources, square, member))
        }

        count += 1
        spec cuts = cuts + [start + done]
      }

      node.bounds[lane + 1] = start + done
    }

    node.split = u8(done < members.size) << lanes
    nodes.push(node)
  }

  Quadrants { count, cuts: proof_only(cuts) }
}

inline fn tag<P: Position>(sources: [Source<P>], edit members: [Int], square: Square<P>) {
  proved require are_known(sources, members) and P.axes <= tag_bits
  claim untagged(members) == untagged(old members)
  claim every slot, member in old members {
    members[slot] >> index_bits == square.quadrant_of(sources[member & index_mask].position)
  }

  for edit member in members {
    index = member & index_mask
    member = index | square.quadrant_of(sources[index].position) << index_bits
  }
}

// Returns a member's quadrant, once `tag` has run if there's room for it.
inline fn tag_of<P: Position>(sources: [Source<P>], square: Square<P>, member: Int) -> Int {
  if P.axes <= tag_bits {
    member >> index_bits
  } else {
    square.quadrant_of(sources[member & index_mask].position)
  }
}

// Moves the members that share a quadrant with the first one up beside it, and counts them all.
inline fn gather(edit members: [Int], quadrant_of: fn(Int) -> Int) -> Int {
  proved require members.size > 0
  claim 0 < result <= members.size and is_permutation(members, old members)
  claim if result == members.size {
    every member in old members { quadrant_of(member) == quadrant_of((old members)[0]) }
  }

  quadrant = quadrant_of(members[0])
  var gathered = 1
  for slot in 1..members.size {
    invariant if gathered == slot {
      members == old members and every done in 0..slot { quadrant_of(members[done]) == quadrant }
    }

    // A swap is harmless if the source doesn't match, and cheaper than an unpredictable branch.
    is_match = quadrant_of(members[slot]) == quadrant
    members.swap(gathered, slot)
    gathered += Int(is_match)
  }

  gathered
}

// The rest of this file says what a tree is, for claims.

// The nodes are for some sibling squares and all that's below them. Between them, those squares
// have `members`, which are at `start` in the whole order. There are no nodes below a leaf.
pub spec fn is_forest<P: Position>(
  nodes: [Node<P>],
  sources: [Source<P>],
  members: [Int],
  start: Int,
) -> Bool {
  (nodes.size == 0 or spans(nodes, 0, start, start + members.size))
    and (every at in 0..nodes.size { is_chained(nodes, at) })
    and every at in 0..nodes.size {
      every lane in 0..lanes {
        is_linked(nodes, at, lane) and nodes[at].holds(lane, sources, members, start)
      }
    }
}

// The squares of this node, with any that follow it for the same parent, have order[from..to].
pub spec fn spans<P: Position>(nodes: [Node<P>], at: Int, from: Int, to: Int) -> Bool {
  0 <= at < nodes.size and nodes[at].bounds[0] == from and nodes[at].end == to
}

// Whatever a node leaves of its parent's sources, the next one has.
pub spec fn is_chained<P: Position>(nodes: [Node<P>], at: Int) -> Bool {
  node = nodes.get(at) else return false
  node.leaves < 1 << lanes
    and node.split < 2 << lanes
    and node.bounds[lanes] <= node.end
    and if has_bit(node.split, lanes) {
      spans(nodes, at + 1, node.bounds[lanes], node.end)
    } else {
      node.bounds[lanes] == node.end
    }
}

// A lane is split, or is a leaf, or has no sources. If it's split, its children have just its
// sources.
pub spec fn is_linked<P: Position>(nodes: [Node<P>], at: Int, lane: Int) -> Bool {
  require 0 <= lane < lanes

  node = nodes.get(at) else return false
  (from, to, distance) = (node.bounds[lane], node.bounds[lane + 1], node.children[lane])
  has_bit(node.split, lane) == (distance > 0)
    and has_bit(node.leaves, lane) == (distance == 0 and from < to)
    and (distance == 0 or spans(nodes, at + distance, from, to))
}

pub spec fn Node.is_proper(self) -> Bool {
  opaque
  every lane in 0..lanes { @square(lane).is_proper() }
}

pub spec fn Node.holds(self, lane: Int, sources: [Source<P>], members: [Int], start: Int) -> Bool {
  require 0 <= lane < lanes

  (from, to) = (@bounds[lane] - start, @bounds[lane + 1] - start)
  0 <= from <= to <= members.size
    and (to - from > 1 or is_endless(@sides[lane]))
    and encloses(Square { corner: @corners[lane], side: @sides[lane] }, sources, members[from..to])
    and @totals[lane].keep_signs_of(sources, members[from..to])
}

pub spec fn encloses<P: Position>(square: Square<P>, sources: [Source<P>], members: [Int]) -> Bool {
  opaque
  square.is_proper() and every index in members {
    0 <= index < sources.size and square.contains(sources[index].position)
  }
}
