// Works out the sums for a packet of up to 64 queries at once.
//
// Queries that are near each other treat most squares alike. So they share one walk, which lists
// each term once, with a mask of the queries that it's for. Vector instructions then apply the law
// for several queries at a time. Each query still gets just the terms that it would get alone, and
// in the same order, so its sum is the same to the last bit.
part proofs/packet_walk, proofs/packet_sums

import parallel
import cpu/simd512
import ./coverage
import ./cutoffs { Cutoff, no_cutoff }
import ./layout { Layout, Place, lanes }
import ./model { Way, lanes_left, taken }
import ./nearby
import ./query { Query, Settings }
import ./sight { Extent }
import ./space { Position, Square }
import ./sums { SumRow, Summable, plus_source, plus_totals, sum_from, sum_of }
import ./walk
import ./weights { Source, Totals }

// A set of a packet's queries is a u64, with a bit for each.
const packet_size = 64

// Fewer positions than this would leave packets mostly empty, once they're shared among the cores.
const fewest_for_packets = 256

// A core takes at most this many positions at a time.
const most_in_chunk = 16_384

// How many sources' sums are worked out before they're put in their places. It only saves memory.
const slab_size = 65_536

// How many queries the law is applied for at once. Each row is one byte of a mask.
const row_size = 8

type Row = Int where 0 <= it < packet_size / row_size

// How many terms are searched at once for those of a row.
const block_size = 64

// A source or a group's total, and a bit for each query that it influences.
data Term<P: Position> { source: Source<P>, queries: u64 }

// A leaf's sources, which are order[start..end], and a bit for each query that takes them singly.
data Leaf { start: Size, end: Size, queries: u64 }

// It can be used again for any number of packets, which saves allocating its lists.
type Packet<P: Position> {
  settings: Settings,
  coordinates: List<[P.Coordinate; packet_size]>,  // A list of the queries' for each axis.
  box: List<Extent>,                               // Where the queries are, on each axis.
  stack: List<Visit> = [],
  leaves: List<Leaf> = [],
  singles: List<Term<P>> = [],
  groups: List<Term<P>> = [],

  // For each of those terms, a bit for each row of queries that it has any influence on.
  single_rows: List<u8> = [],
  group_rows: List<u8> = [],
} where coordinates.size == P.axes and box.size == P.axes

// Returns the sum at each position, or none if any isn't finite.
pub fn sums_at<P: Position, S: Summable>(
  tree: Layout<P>,
  positions: [P],
  settings: Settings,
  law: pure fn(P, F64) -> S,
) -> List<S>? {
  claim (result is not none) == space.are_finite(positions)
  claim if result is some(found) { are_sums(found, tree, positions, none, settings, law) }

  if parallel.find_where(positions, position => not space.is_finite(position)) is not none {
    return none
  }

  if positions.size < fewest_for_packets {
    return parallel.map(positions, position => sum_alone(tree, position, settings, law))
  }

  // A large chunk of scattered positions has closer neighbors, but there must be enough for all
  // cores.
  var size = min(positions.size / 16, most_in_chunk)
  if size > packet_size { size -= size % packet_size }

  var sums = List.filled(positions.size, S.zero())
  sums.parallel_chunks(size, (start, edit chunk) => {
    add_up_in_any_order(tree, positions[start..start + chunk.size], settings, law, edit chunk)
  })

  sums
}

fn add_up_in_any_order<P: Position, S: Summable>(
  tree: Layout<P>,
  positions: [P],
  settings: Settings,
  law: pure fn(P, F64) -> S,
  edit sums: [S],
) {
  require positions.size == sums.size
  claim are_sums(sums, tree, positions, none, settings, law)

  if not nearby.is_scattered(positions) {
    add_up(tree, positions, none, settings, law, edit sums)
    return
  }

  order = nearby.order_of(positions)
  add_up(tree, order.map(index => positions[index]), none, settings, law, edit sums)
  in_order = copy sums
  scatter(in_order, order, edit sums)
}

// Returns the sum on each source from all the others.
pub fn sums_on_sources<P: Position, S: Summable>(
  tree: Layout<P>,
  settings: Settings,
  law: pure fn(P, F64) -> S,
) -> List<S> {
  claim result.size == tree.sources.size
  claim every index in 0..result.size { is_sum_on(result[index], tree, index, settings, law) }

  var sums = List<S>()
  var in_tree_order = List.filled(min(tree.order.size, slab_size), S.zero())
  for slab in 0..tree.order.size.ceil_div(slab_size) {
    spec done = min(slab * slab_size, tree.order.size)

    invariant sums.size == (if slab == 0 { 0 } else { tree.order.size })
    invariant every index in 0..sums.size {
      not tree.order[..done].has(index) or is_sum_on(sums[index], tree, index, settings, law)
    }

    first = slab * slab_size
    indexes = tree.order[first..min(first + slab_size, tree.order.size)]
    in_tree_order.truncate(indexes.size)
    add_up_slab(tree, first, settings, law, edit in_tree_order)

    // This isn't filled any sooner, so that it's still in the cache for the writes below.
    sums.grow_to(tree.order.size, S.zero())
    scatter(in_tree_order, indexes, edit sums)
  }

  sums
}

// Sets `sums` to those on the sources from `first` on in the tree's order. Sources that are side by
// side there are near each other.
fn add_up_slab<P: Position, S: Summable>(
  tree: Layout<P>,
  first: Size,
  settings: Settings,
  law: pure fn(P, F64) -> S,
  edit sums: [S],
) {
  require first + sums.size <= tree.order.size
  claim every at in 0..sums.size {
    is_sum_on(sums[at], tree, tree.order[first + at], settings, law)
  }

  // Small chunks keep the cores evenly busy, and a packet's lists last for a whole chunk.
  size = packet_size * (tree.order.size / 8192).clamp(1, 8)
  sums.parallel_chunks(size, (start, edit chunk) => {
    invariant every at in 0..min(start, sums.size) {
      is_sum_on(sums[at], tree, tree.order[first + at], settings, law)
    }

    indexes = tree.order[first + start..first + start + chunk.size]
    positions = indexes.map(index => tree.sources[index].position)
    add_up(tree, positions, first + start, settings, law, edit chunk)
  })
}

// Puts each value at its index.
inline fn scatter<S: Plain>(values: [S], indexes: [Int], edit out: [S]) {
  claim every index in 0..out.size {
    if indexes.has(index) {
      any slot in 0..min(indexes.size, values.size) {
        indexes[slot] == index and identical(out[index], values[slot])
      }
    } else {
      identical(out[index], (old out)[index])
    }
  }

  for slot, index in indexes { out[index] = values[slot] }
}

fn sum_alone<P: Position, S: Summable>(
  tree: Layout<P>,
  position: P,
  settings: Settings,
  law: pure fn(P, F64) -> S,
) -> S {
  require space.is_finite(position)
  claim identical(result, model.sum_for(tree, position, settings, none, law))

  query = Query { position, settings }
  plan = walk.plan(tree, query)
  var sum = sums.of_sources(tree.sources, plan.singles, position, law)
  spec singles = weights.sources_at(tree.sources, plan.singles)
  for at, place in plan.groups {
    invariant identical(
      sum,
      sum_of(singles + model.totals_in(tree, plan.groups[..at]), position, law),
    )

    totals = tree.totals(place)
    proof model.adds_next_group(tree, singles, plan.groups, at, totals, position, law)
    sum = plus_totals(sum, totals, position, law)
  }

  proof unfold model.terms_for(tree, query)
  sum
}

// Sets each of `sums` to the sum at its position. If the queries are for sources that are side by
// side in the tree's order, `first_own` is where the first one is.
fn add_up<P: Position, S: Summable>(
  tree: Layout<P>,
  positions: [P],
  first_own: Int?,
  settings: Settings,
  law: pure fn(P, F64) -> S,
  edit sums: [S],
) {
  require positions.size == sums.size
  require first_own is none or (first_own is some(own) and own >= 0)
  claim terminates
  claim are_sums(sums, tree, positions, first_own, settings, law)

  var packet = Packet<P>.new(settings)
  for number in 0..sums.size.ceil_div(packet_size) {
    invariant every at in 0..min(number * packet_size, sums.size) {
      identical(
        sums[at],
        model.sum_for(tree, positions[at], settings, own_of(tree, first_own, at), law),
      )
    }

    first = number * packet_size
    end = min(first + packet_size, sums.size)
    packet.add_up(
      tree,
      positions[first..end],
      first_own.map(own => own + first),
      law,
      edit sums[first..end],
    )
  }
}

// Does the same for one packet's worth.
fn Packet.add_up<P: Position, S: Summable>(
  edit self,
  tree: Layout<P>,
  positions: [P],
  first_own: Int?,
  law: pure fn(P, F64) -> S,
  edit sums: [S],
) {
  require 0 < sums.size <= packet_size and positions.size == sums.size
  require first_own is none or (first_own is some(own) and own >= 0)
  claim identical(@settings, old @settings)
    and are_sums(sums, tree, positions, first_own, @settings, law)

  @walk(tree, positions)
  list_singles(tree, @leaves, first_own, edit @singles)
  spec reached = @singles
  if @settings.has_cutoff() { keep_inside(edit @singles, positions, @settings.cutoff) }
  find_rows(@singles, edit @single_rows)
  find_rows(@groups, edit @group_rows)
  @apply(law, edit sums)
  prove every k, position in positions {
    identical(
      terms_of(@singles, k) + terms_of(@groups, k),
      model.terms_for(tree, model.plain_query(position, @settings, own_of(tree, first_own, k))),
    )
  } by {
    own = own_of(tree, first_own, k)
    query = model.plain_query(position, @settings, own)

    // The walk knew of no own source, which changes neither the groups nor the leaves.
    model.unmoved_takes_same(tree, query, :as_group, 0, 0)
    model.unmoved_takes_same(tree, query, :singly, 0, 0)
    filter_members(tree, taken(tree, query, :singly, 0, 0), own)
    indexes = model.reached(tree, query)
    prove identical(terms_of(reached, k), weights.sources_at(tree.sources, indexes))
    if @settings.has_cutoff() {
      share_is_kept(@singles, reached, positions, @settings.cutoff, k)
      filter_sources(tree, indexes, position, @settings.cutoff)
    } else {
      // Without this step, an importer's proof runs out, as slow/relied_on_claims.sh shows.
      none_filtered(tree, indexes, position, @settings.cutoff)
    }
  }
}

fn Packet.new(settings: Settings) -> Packet<P> {
  Packet {
    settings,
    coordinates: List.filled(P.axes, [P.Coordinate(0.0); packet_size]),
    box: List.filled(P.axes, Extent.new(0.0, 0.0)),
  }
}

// Notes where the queries are.
fn Packet.place(edit self, positions: [P]) {
  require 0 < positions.size <= packet_size
  claim if space.are_finite(positions) { @is_at(positions) }

  for query, position in positions {
    invariant every axis in 0..P.axes { has_axis(@coordinates[axis], positions[..query], axis) }

    for axis in 0..P.axes { @coordinates[axis][query] = position.coordinate_on(axis) }
  }

  for axis in 0..P.axes {
    invariant if space.are_finite(positions) {
      every done in 0..axis {
        every position in positions { @box[done].has(position.along(done)) }
      }
    }

    @box[axis] = extent_of<P>(@coordinates[axis][..positions.size])
  }

  prove every query, position in positions { identical(@position(query), position) }
  prove if space.are_finite(positions) {
    every position in positions { sight.is_in_box(position, @box) }
  }
}

inline fn extent_of<P: Position>(coordinates: [P.Coordinate]) -> Extent {
  spec are_finite = every x in coordinates { x.is_finite() }

  claim if are_finite {
    every x in coordinates { result.has(F64(x)) }
  }

  var low = coordinates[0], high = low
  for at, x in coordinates {
    invariant if are_finite { low.is_finite() and high.is_finite() }
    invariant if are_finite {
      every done in coordinates[..at] { low <= done <= high }
    }

    low = if x < low { x } else { low }
    high = if x > high { x } else { high }
  }

  Extent.new(F64(low), F64(high))
}

// What's left to do in a node, for the queries that have opened its parent. The masks have a bit
// for each lane, as the node's do, and `left` has none before `lane`.
data Visit {
  at: Size,
  queries: u64,
  left: u8,
  small_to_all: u8,
  small_to_some: u8,
  lane: ProofOnly<Int>,
}

// Lists the groups and the leaves of each query, in the tree's order.
simd fn Packet.walk(edit self, tree: Layout<P>, positions: [P]) {
  require 0 < positions.size <= packet_size
  require every at in 0..positions.size { space.is_finite(positions[at]) }
  claim terminates
  claim @is_at(positions) and @has_walked(tree, positions)

  simd512.enable()
  @place(positions)
  nodes = tree.nodes[..]
  var groups = @groups.take(), leaves = @leaves.take(), stack = @stack.take()
  groups.clear()
  leaves.clear()
  stack.clear()
  var at: Size = 0, queries = ~u64(0) >> (packet_size - positions.size)

  spec trip = Trip { tree, positions, settings: @settings }
  spec var marks: [Mark] = []

  while at < nodes.size {
    decreases lanes_left(tree, at, 0) + lanes_waiting(tree, stack)
    invariant trip.can_resume(stack) and (at < nodes.size or stack.is_empty())
    invariant trip.is_on_course(marks, at, 0, queries, stack)
      and are_listed(tree, marks, groups, leaves)

    nodes.prefetch(at)
    found = sight.small_from_box(nodes[at], @box, @settings.theta)
    var to_all = found.0, to_some = found.1
    var left = nodes[at].leaves | nodes[at].split

    spec budget = lanes_left(tree, at, 0) + lanes_waiting(tree, stack)
    spec var from = 0
    proof enter(trip, @box, at, left, to_all, to_some)

    // Go through the lanes, here and then above, until one leads to another node.
    loop {
      decreases lanes_left(tree, at, from) + lanes_waiting(tree, stack)
      invariant trip.can_resume(stack) and trip.is_visit(at, from, left, to_all, to_some)
      invariant trip.is_on_course(marks, at, from, queries, stack)
        and are_listed(tree, marks, groups, leaves)
      invariant lanes_left(tree, at, from) + lanes_waiting(tree, stack) <= budget and budget > 0

      if left == 0 {
        proof go_up(trip, marks, at, from, queries, to_all, to_some, stack)
        visit = stack.pop() else {
          at = nodes.size
          break
        }

        (at, queries, left, to_all, to_some) =
          (visit.at, visit.queries, visit.left, visit.small_to_all, visit.small_to_some)
        spec from = visit.lane
      }

      lane = left.trailing_zeros()
      proof go_to_lane(trip, marks, at, from, queries, left, to_all, to_some, stack)
      left &= left - 1
      if lane >= lanes {
        proof go_to_siblings(trip, marks, at, queries, stack)
        at += 1
        break
      }

      node = nodes[at]
      small = if (to_all >> lane) & 1 != 0 {
        queries
      } else if (to_some >> lane) & 1 != 0 {
        @small_to(node.square(lane), queries)
      } else {
        0
      }

      proof divide(trip, self, at, lane, left, to_all, to_some, queries, small)
      (grouping, leaving) = if @settings.has_cutoff() {
        cut_off(tree, at * lanes + lane, positions, @settings.cutoff, queries, small)
      } else {
        (small, u64(0))
      }

      proof cut(trip, at, lane, queries, small, grouping, leaving)
      opening = queries & ~(grouping | leaving)
      spec (earlier, above, was_groups, was_leaves) = (marks, stack, groups, leaves)
      spec mark = Mark {
        place: at * lanes + lane,
        grouping,
        leaving,
        singly: if node.children[lane] == 0 { opening } else { 0 },
      }

      spec marks = marks + [mark]
      spec from = lane + 1

      add_totals(edit groups, node.totals[lane], grouping)
      if opening == 0 or node.children[lane] == 0 {
        if opening != 0 {
          leaves.push(Leaf {
            start: node.bounds[lane],
            end: node.bounds[lane + 1],
            queries: opening,
          })
        }

        proof {
          list(tree, earlier, was_groups, was_leaves, mark, groups, leaves)
          stay(trip, earlier, at, lane, queries, stack, mark)
        }

        continue
      }

      visit = Visit {
        at,
        queries,
        left,
        small_to_all: to_all,
        small_to_some: to_some,
        lane: proof_only(lane + 1),
      }

      if left != 0 { stack.push(visit) }
      proof {
        list(tree, earlier, was_groups, was_leaves, mark, groups, leaves)
        go_down(trip, earlier, visit, lane, above, mark, stack)
      }

      (at, queries) = (at + node.children[lane], opening)
      break
    }
  }

  proof arrive(trip, marks, at, queries, groups, leaves)
  (@groups, @leaves, @stack) = (groups, leaves, stack)
}

inline fn add_totals<P: Position>(edit groups: List<Term<P>>, totals: Totals<P>, queries: u64) {
  claim identical(groups, old groups + as_terms(totals.terms(), queries))

  if queries == 0 { return }
  if totals.positive is some(source) { groups.push(Term { source, queries }) }
  if totals.negative is some(source) { groups.push(Term { source, queries }) }
}

// Returns those of the queries that a square looks small from.
inline fn Packet.small_to(self, square: Square<P>, queries: u64) -> u64 {
  claim terminates
  claim every k in 0..packet_size {
    has_bit(result, k) == (has_bit(queries, k) and @passes(square, k))
  }

  var small: u64 = 0, rows = nonzero_bytes(queries)
  while rows != 0 {
    decreases rows
    invariant every k in 0..packet_size {
      if has_bit(small, k) {
        @passes(square, k)
      } else {
        not (has_bit(queries, k) and @passes(square, k)) or has_bit(rows, k / row_size)
      }
    }

    small |= @small_to_row(square, rows.trailing_zeros())
    rows &= rows - 1
  }

  small & queries
}

inline fn Packet.small_to_row(self, square: Square<P>, row: Row) -> u64 {
  claim every k in 0..packet_size {
    has_bit(result, k) == (k / row_size == row and @passes(square, k))
  }

  (theta, side, coordinates) = (@settings.theta, square.side, @coordinates[..P.axes])
  var limits = [0.0; row_size], small: u8 = 0
  for axis in 0..P.axes {
    invariant axis == 0 or every k in 0..row_size {
      identical(limits[k], square.limit(@position(row * row_size + k), theta, axis))
    }

    start = square.corner.along(axis)
    for k in 0..row_size {
      gap = theta * space.gap(F64(coordinates[axis][row * row_size + k]) - start, side)
      limits[k] = if axis == 0 { gap * gap } else { limits[k] + gap * gap }
    }
  }

  for k in 0..row_size {
    small |= if side * side < limits[k] { u8(1) << k } else { 0 }
  }

  prove every k in 0..row_size { has_bit(small, k) == @passes(square, row * row_size + k) }
  u64(small) << (row * row_size)
}

// Returns the queries that take a square as a group, and those that leave it out. It looks small to
// those in `small`.
fn cut_off<P: Position>(
  tree: Layout<P>,
  place: Place,
  positions: [P],
  cutoff: Cutoff,
  queries: u64,
  small: u64,
) -> (u64, u64) {
  require place / lanes < tree.nodes.size
  claim never panics
  claim if space.are_finite(positions) and cutoff != no_cutoff {
    is_cut_off(
      tree,
      place / lanes,
      place % lanes,
      positions,
      cutoff,
      queries,
      small,
      result.0,
      result.1,
    )
  }

  square = tree.square(place)
  cutoffs.with_floats_chosen<P, (u64, u64)>(cutoff, () => {
    leaving = those_where(queries, positions, at => cutoffs.is_surely_outside(square, at, cutoff))
    grouping = those_where(
      small & ~leaving,
      positions,
      at => coverage.is_all_inside(tree, place, at, cutoff),
    )
    (grouping, leaving)
  })
}

// Takes each source away from the queries that it's outside the cutoff of.
fn keep_inside<P: Position>(edit singles: [Term<P>], positions: [P], cutoff: Cutoff) {
  claim never panics
  claim are_kept(singles, old singles, positions, cutoff)

  for slot in 0..singles.size {
    Term { source, queries } = singles[slot]
    singles[slot].queries =
      those_where(queries, positions, at => cutoffs.is_inside(source.position, at, cutoff))
  }
}

// Returns those of the queries whose positions pass a test.
inline fn those_where<P: Position>(
  queries: u64,
  positions: [P],
  passes: pure fn(P) -> Bool,
) -> u64 {
  claim terminates
  claim every k in 0..positions.size {
    has_bit(result, k) == (has_bit(queries, k) and passes(positions[k]))
  }

  var found: u64 = 0, left = queries
  while left != 0 and left.trailing_zeros() < positions.size {
    decreases left
    invariant every other in 0..packet_size { has_bit(queries, other) or not has_bit(left, other) }
    invariant every other in 0..positions.size {
      has_bit(found, other)
        == (has_bit(queries, other) and not has_bit(left, other) and passes(positions[other]))
    }

    k = left.trailing_zeros()
    found |= u64(passes(positions[k])) << k
    left &= left - 1
  }

  found
}

// Turns the leaves into terms. A source's own query is left out of its mask.
simd fn list_singles<P: Position>(
  tree: Layout<P>,
  leaves: [Leaf],
  first_own: Int?,
  edit singles: List<Term<P>>,
) {
  spec is_valid = are_in_order(tree, leaves)

  require first_own is none or (first_own is some(own) and own >= 0)
  claim if is_valid { are_singles(singles, tree, leaves, first_own) }

  singles.clear()

  // Query k is for the source at slot `first + k`. If the queries aren't for sources, they're put
  // just before slot 0, so that no slot is theirs and the loop needn't ask.
  first = first_own else -packet_size
  for at, leaf in leaves {
    proof if is_valid { start_leaf(singles, tree, leaves[..at], leaf, first_own) }
    for slot in leaf.start..leaf.end {
      invariant if is_valid {
        are_singles(singles, tree, leaves[..at] + [Leaf { ..leaf, end: slot }], first_own)
      }

      queries = leaf.queries & ~query_bit(slot - first)
      proof if is_valid {
        add_single(singles, tree, leaves[..at], leaf, slot, first_own, queries)
      }

      singles.push(Term { source: tree.sources[tree.order[slot]], queries })
    }
  }
}

// Returns the bit for query k, or 0 if a packet has no such query. It takes no branch, so it shifts
// even then, and the mask keeps that shift in range.
inline fn query_bit(k: Int) -> u64 { u64((0 <= k) & (k < packet_size)) << (k & (packet_size - 1)) }

// Sets a bit for each row of queries that a term is for, and pads the list to whole blocks.
simd fn find_rows<P: Position>(terms: [Term<P>], edit rows: List<u8>) {
  claim are_rows_of(rows, terms)

  rows.clear()
  rows.grow_to(terms.size.round_up(block_size), 0)
  for at, term in terms { rows[at] = nonzero_bytes(term.queries) }
}

// Returns a bit for each byte that isn't 0.
inline fn nonzero_bytes(bits: u64) -> u8 {
  claim has_rows(result, bits) by bits

  tops = (((bits & 0x7f7f_7f7f_7f7f_7f7f) + 0x7f7f_7f7f_7f7f_7f7f) | bits) & 0x8080_8080_8080_8080

  // This moves each byte's top bit into the highest byte, and is meant to drop what overflows.
  u8((tops *% 0x0002_0408_1020_4081) >> 56)
}

simd fn Packet.apply<P: Position, S: Summable>(self, law: pure fn(P, F64) -> S, edit sums: [S]) {
  // As a plain `require`, the limit on the size slowed an octree of F32 by 10%.
  spec is_valid = sums.size <= packet_size
    and are_rows_of(@single_rows, @singles)
    and are_rows_of(@group_rows, @groups)

  claim if is_valid {
    every k in 0..sums.size { identical(sums[k], @sum_for(k, law)) }
  }

  simd512.enable()
  for row in 0..sums.size.ceil_div(row_size) {
    var totals = SumRow<S, row_size>.new()
    spec zeros = totals
    @add_terms(@singles, @single_rows, row, law, edit totals)
    spec halfway = totals
    @add_terms(@groups, @group_rows, row, law, edit totals)
    proof if is_valid { added_both(self, zeros, halfway, totals, row, law) }
    for k in 0..min(row_size, sums.size - row * row_size) {
      sums[row * row_size + k] = totals.get(k)
    }
  }
}

inline fn Packet.add_terms<P: Position, S: Summable>(
  self,
  terms: [Term<P>],
  term_rows: [u8],
  row: Row,
  law: pure fn(P, F64) -> S,
  edit totals: SumRow<S, row_size>,
) {
  spec is_valid = are_rows_of(term_rows, terms)

  claim terminates
  claim if is_valid { @has_added(old totals, totals, row, terms, law) }

  for block in 0..term_rows.size / block_size {
    start = block * block_size
    var due = due_in(term_rows[start..start + block_size], row)
    spec var passed = 0
    while due != 0 {
      decreases due
      invariant is_due(due, passed, term_rows, start, row)

      // Each query of the row has had just its share of the terms that have been passed.
      invariant if is_valid {
        @has_added(old totals, totals, row, terms[..min(start + passed, terms.size)], law)
      }

      next = due.trailing_zeros()
      term = terms[start + next]
      proof if is_valid {
        pass_over(
          self,
          old totals,
          totals,
          row,
          terms,
          term_rows,
          start + passed,
          start + next,
          law,
        )
      }

      spec before = totals
      due &= due - 1
      @add_term(term, row, law, edit totals)
      spec passed = next + 1
      proof if is_valid {
        added_one(self, old totals, before, totals, row, terms, start + next, law)
      }
    }

    proof if is_valid {
      pass_over(
        self,
        old totals,
        totals,
        row,
        terms,
        term_rows,
        start + passed,
        start + block_size,
        law,
      )
    }
  }
}

// Many terms are only for other rows. A mask of the rest skips them with no branch to predict.
inline fn due_in(rows: [u8], row: Row) -> u64 {
  require rows.size == block_size
  claim every k in 0..block_size { has_bit(result, k) == has_bit(rows[k], row) }

  var due: u64 = 0
  for k in 0..block_size {
    due |= if rows[k] & (u8(1) << row) != 0 { u64(1) << k } else { 0 }
  }

  due
}

inline fn Packet.add_term<P: Position, S: Summable>(
  self,
  term: Term<P>,
  row: Row,
  law: pure fn(P, F64) -> S,
  edit totals: SumRow<S, row_size>,
) {
  claim every k in 0..row_size {
    identical(totals.get(k), @with_term((old totals).get(k), term, row * row_size + k, law))
  }

  Term { source, queries } = term
  (coordinates, mask) = (@coordinates[..P.axes], queries >> (row * row_size))
  for k in 0..row_size {
    invariant every done in 0..k {
      identical(
        totals.get(done),
        @with_term((old totals).get(done), term, row * row_size + done, law),
      )
    }

    invariant every rest in k..row_size { identical(totals.get(rest), (old totals).get(rest)) }

    if (mask >> k) & 1 != 0 {
      offset = P.from_coordinates(
        axis => source.position.coordinate_on(axis) - coordinates[axis][row * row_size + k]
      )
      totals.add(k, law(offset, source.weight))
    }
  }
}
