// Why a packet's walk follows the model for each of its queries. What a query has been given,
// what's left in this node and what waits on the stack always make up the model's whole list.
part of batch

spec fn Packet.position(self, query: Int) -> P {
  require 0 <= query < packet_size

  P.from_coordinates(axis => @coordinates[axis][query])
}

spec fn has_axis<P: Position>(
  coordinates: [P.Coordinate; packet_size],
  positions: [P],
  axis: Int,
) -> Bool {
  positions.size <= packet_size and every query, position in positions {
    identical(coordinates[query], position.coordinate_on(axis))
  }
}

spec fn Packet.is_at(self, positions: [P]) -> Bool {
  positions.size <= packet_size
    and space.are_finite(positions)
    and (every query, position in positions { identical(@position(query), position) })
    and every position in positions { sight.is_in_box(position, @box) }
}

// The vector code's test of a square, for one query.
spec fn Packet.passes(self, square: Square<P>, query: Int) -> Bool {
  opaque
  0 <= query < packet_size
    and square.side * square.side < square.limit(@position(query), @settings.theta, P.axes)
}

spec fn Packet.has_walked(self, tree: Layout<P>, positions: [P]) -> Bool {
  are_in_order(tree, @leaves) and every k, position in positions {
    identical(
      terms_of(@groups, k),
      model.totals_in(tree, taken(tree, Query { position, settings: @settings }, :as_group, 0, 0)),
    )
      and indexes_of(tree, @leaves, k)
        == members_in(tree, taken(tree, Query { position, settings: @settings }, :singly, 0, 0))
  }
}

// One query's share of some terms.
spec fn terms_of<P: Position>(terms: [Term<P>], query: Int) -> [Source<P>] {
  terms.flat_map(term => if has_bit(term.queries, query) { [term.source] } else { [] })
}

spec fn are_in_order<P: Position>(tree: Layout<P>, leaves: [Leaf]) -> Bool {
  every leaf in leaves { leaf.start <= leaf.end <= tree.order.size }
}

spec fn indexes_of<P: Position>(tree: Layout<P>, leaves: [Leaf], query: Int) -> [Int] {
  leaves.flat_map(leaf => leaf.members_for(tree.order, query))
}

spec fn Leaf.members_for(self, order: [Int], query: Int) -> [Int] {
  if has_bit(@queries, query) and 0 <= @start <= @end <= order.size {
    order[@start..@end]
  } else {
    []
  }
}

spec fn members_in<P: Position>(tree: Layout<P>, places: [Int]) -> [Int] {
  places.flat_map(place => model.members_at(tree, place))
}

spec fn as_terms<P: Position>(sources: [Source<P>], queries: u64) -> [Term<P>] {
  if queries == 0 { [] } else { sources.map(source => Term { source, queries }) }
}

// A square that the walk has been to, and the queries that took it in each way.
spec data Mark { place: Int, grouping: u64, singly: u64, leaving: u64 }

spec fn Mark.queries(self, way: Way) -> u64 {
  match way {
    :as_group => @grouping
    :singly => @singly
    :left_out => @leaving
  }
}

spec fn places_of(marks: [Mark], way: Way, query: Int) -> [Int] {
  marks.flat_map(mark => if has_bit(mark.queries(way), query) { [mark.place] } else { [] })
}

spec fn are_listed<P: Position>(
  tree: Layout<P>,
  marks: [Mark],
  groups: [Term<P>],
  leaves: [Leaf],
) -> Bool {
  opaque
  are_in_order(tree, leaves)
    and every k in 0..packet_size { is_listed(tree, marks, groups, leaves, k) }
}

spec fn is_listed<P: Position>(
  tree: Layout<P>,
  marks: [Mark],
  groups: [Term<P>],
  leaves: [Leaf],
  k: Int,
) -> Bool {
  identical(terms_of(groups, k), model.totals_in(tree, places_of(marks, :as_group, k)))
    and indexes_of(tree, leaves, k) == members_in(tree, places_of(marks, :singly, k))
}

// What stays the same throughout a walk.
spec data Trip<P: Position> { tree: Layout<P>, positions: [P], settings: Settings }

// The walk treats each query as if it were about no source. `list_singles` takes those out later.
spec fn Trip.query_at(self, position: P) -> Query<P> { Query { position, settings: @settings } }

spec fn Trip.is_small(self, k: Int, at: Int, lane: Int) -> Bool {
  position = @positions.get(k) else return false
  model.is_small(@tree, @query_at(position), at, lane)
}

spec fn Trip.is_visit(self, at: Int, from: Int, left: u8, to_all: u8, to_some: u8) -> Bool {
  opaque
  node = @tree.nodes.get(at) else return false
  0 <= from <= lanes + 1
    and (every lane in 0..8 {
      has_bit(left, lane)
        == (from <= lane <= lanes and (has_bit(node.leaves, lane) or has_bit(node.split, lane)))
    })
    and every k in 0..@positions.size {
      every lane in 0..lanes {
        if @is_small(k, at, lane) { has_bit(to_some, lane) } else { not has_bit(to_all, lane) }
      }
    }
}

spec fn Trip.can_resume(self, stack: [Visit]) -> Bool {
  every visit in stack {
    visit.left != 0
      and @is_visit(visit.at, visit.lane, visit.left, visit.small_to_all, visit.small_to_some)
  }
}

spec fn lanes_waiting<P: Position>(tree: Layout<P>, stack: [Visit]) -> Int {
  claim result >= 0

  stack.sum(visit => lanes_left(tree, visit.at, visit.lane))
}

// What query k takes from these lanes, if it's one of `queries`.
spec fn Trip.due(self, way: Way, k: Int, at: Int, lane: Int, queries: u64) -> [Int] {
  position = @positions.get(k) else return []
  if has_bit(queries, k) { taken(@tree, @query_at(position), way, at, lane) } else { [] }
}

spec fn Trip.later(self, way: Way, k: Int, stack: [Visit]) -> [Int] {
  top = stack.last() else return []
  @due(way, k, top.at, top.lane, top.queries) + @later(way, k, stack[..stack.size - 1])
}

// All that a query has been given or is yet to be.
spec fn Trip.course(
  self,
  way: Way,
  k: Int,
  marks: [Mark],
  at: Int,
  lane: Int,
  queries: u64,
  stack: [Visit],
) -> [Int] {
  places_of(marks, way, k) + @due(way, k, at, lane, queries) + @later(way, k, stack)
}

spec fn Trip.is_on_course(
  self,
  marks: [Mark],
  at: Int,
  lane: Int,
  queries: u64,
  stack: [Visit],
) -> Bool {
  opaque
  every way: Way {
    every k in 0..@positions.size {
      @course(way, k, marks, at, lane, queries, stack)
        == taken(@tree, @query_at(@positions[k]), way, 0, 0)
    }
  }
}

// The square looks small to just those of the queries that are in `small`.
spec fn Trip.is_small_to(self, at: Int, lane: Int, queries: u64, small: u64) -> Bool {
  every k in 0..@positions.size {
    has_bit(small, k) == (has_bit(queries, k) and @is_small(k, at, lane))
  }
}

spec fn Trip.is_divided(
  self,
  at: Int,
  lane: Int,
  queries: u64,
  grouping: u64,
  leaving: u64,
) -> Bool {
  every k, position in @positions {
    has_bit(grouping, k)
        == (has_bit(queries, k) and model.is_group(@tree, @query_at(position), at, lane))
      and has_bit(leaving, k)
        == (has_bit(queries, k) and model.is_outside(@tree, @query_at(position), at, lane))
  }
}

proof fn enter<P: Position>(
  trip: Trip<P>,
  box: [Extent],
  at: Int,
  left: u8,
  to_all: u8,
  to_some: u8,
) {
  spec node = trip.tree.nodes[at]

  require 0 <= at < trip.tree.nodes.size
  require left == node.leaves | node.split
  require every position in trip.positions { sight.is_in_box(position, box) }
  require every lane in 0..lanes {
    sight.decides(
      node.square(lane),
      box,
      trip.settings.theta,
      has_bit(to_all, lane),
      has_bit(to_some, lane),
    )
  }

  claim trip.is_visit(at, 0, left, to_all, to_some) and lanes_left(trip.tree, at, 0) > 0

  used_lanes(node.leaves, node.split)
  prove every k in 0..trip.positions.size {
    every lane in 0..lanes {
      if trip.is_small(k, at, lane) { has_bit(to_some, lane) } else { not has_bit(to_all, lane) }
    }
  }
}

proof fn used_lanes(leaves: u8, split: u8) {
  require leaves < 1 << lanes, split < 2 << lanes
  claim every lane in 0..8 {
    has_bit(leaves | split, lane)
      == (lane <= lanes and (has_bit(leaves, lane) or has_bit(split, lane)))
  } by bits
}

// With no lanes left in a node, nothing more is due there.
proof fn is_finished<P: Position>(
  trip: Trip<P>,
  way: Way,
  k: Int,
  at: Int,
  from: Int,
  queries: u64,
  to_all: u8,
  to_some: u8,
) {
  require trip.is_visit(at, from, 0, to_all, to_some), 0 <= k < trip.positions.size
  claim trip.due(way, k, at, from, queries) == []

  model.skips_unused(trip.tree, trip.query_at(trip.positions[k]), way, at, from, lanes + 1)
}

proof fn go_up<P: Position>(
  trip: Trip<P>,
  marks: [Mark],
  at: Int,
  from: Int,
  queries: u64,
  to_all: u8,
  to_some: u8,
  stack: [Visit],
) {
  spec next = if stack.last() is some(top) {
    (top.at, Int(top.lane), top.queries)
  } else {
    (trip.tree.nodes.size, 0, queries)
  }

  spec rest = stack[..max(stack.size - 1, 0)]

  require trip.is_visit(at, from, 0, to_all, to_some),
    trip.is_on_course(marks, at, from, queries, stack)

  claim trip.is_on_course(marks, next.0, next.1, next.2, rest)
  claim lanes_left(trip.tree, trip.tree.nodes.size, 0) == 0

  prove every way: Way {
    every k in 0..trip.positions.size {
      trip.course(way, k, marks, next.0, next.1, next.2, rest)
        == trip.course(way, k, marks, at, from, queries, stack)
    }
  } by {
    is_finished(trip, way, k, at, from, queries, to_all, to_some)
  }
}

proof fn go_to_lane<P: Position>(
  trip: Trip<P>,
  marks: [Mark],
  at: Int,
  from: Int,
  queries: u64,
  left: u8,
  to_all: u8,
  to_some: u8,
  stack: [Visit],
) {
  spec lane = left.trailing_zeros()

  require left != 0,
    trip.is_visit(at, from, left, to_all, to_some),
    trip.is_on_course(marks, at, from, queries, stack)

  claim 0 <= at < trip.tree.nodes.size and lane <= lanes
  claim has_bit(trip.tree.nodes[at].leaves, lane) or has_bit(trip.tree.nodes[at].split, lane)
  claim trip.is_visit(at, lane + 1, left & (left - 1), to_all, to_some)
  claim trip.is_on_course(marks, at, lane, queries, stack)
  claim lanes_left(trip.tree, at, lane) <= lanes_left(trip.tree, at, from)

  prove every way: Way {
    every k in 0..trip.positions.size {
      trip.course(way, k, marks, at, lane, queries, stack)
        == trip.course(way, k, marks, at, from, queries, stack)
    }
  } by {
    model.skips_unused(trip.tree, trip.query_at(trip.positions[k]), way, at, from, lane)
  }
}

proof fn go_to_siblings<P: Position>(
  trip: Trip<P>,
  marks: [Mark],
  at: Int,
  queries: u64,
  stack: [Visit],
) {
  require 0 <= at < trip.tree.nodes.size, trip.is_on_course(marks, at, lanes, queries, stack)
  require has_bit(trip.tree.nodes[at].leaves, lanes) or has_bit(trip.tree.nodes[at].split, lanes)
  claim at + 1 < trip.tree.nodes.size and trip.is_on_course(marks, at + 1, 0, queries, stack)
  claim lanes_left(trip.tree, at + 1, 0) < lanes_left(trip.tree, at, lanes)

  prove every way: Way {
    every k in 0..trip.positions.size {
      trip.course(way, k, marks, at + 1, 0, queries, stack)
        == trip.course(way, k, marks, at, lanes, queries, stack)
    }
  }
}

proof fn divide<P: Position>(
  trip: Trip<P>,
  packet: Packet<P>,
  at: Int,
  lane: Int,
  left: u8,
  to_all: u8,
  to_some: u8,
  queries: u64,
  small: u64,
) {
  spec square = trip.tree.nodes[at].square(lane)

  require 0 <= at < trip.tree.nodes.size, 0 <= lane < lanes
  require packet.is_at(trip.positions),
    identical(packet.settings, trip.settings),
    trip.is_visit(at, lane + 1, left, to_all, to_some)
  require if has_bit(to_all, lane) {
    small == queries
  } else if has_bit(to_some, lane) {
    every k in 0..packet_size {
      has_bit(small, k) == (has_bit(queries, k) and packet.passes(square, k))
    }
  } else {
    small == 0
  }

  claim trip.is_small_to(at, lane, queries, small)

  prove every k in 0..trip.positions.size {
    packet.passes(square, k) == trip.is_small(k, at, lane)
  } by {
    space.limit_tells(square, trip.positions[k], trip.settings.theta)
  }
}

proof fn cut<P: Position>(
  trip: Trip<P>,
  at: Int,
  lane: Int,
  queries: u64,
  small: u64,
  grouping: u64,
  leaving: u64,
) {
  spec node = trip.tree.nodes[at]

  require 0 <= at < trip.tree.nodes.size,
    0 <= lane < lanes,
    trip.is_small_to(at, lane, queries, small)
  require has_bit(node.leaves, lane) or has_bit(node.split, lane)
  require if trip.settings.has_cutoff() {
    is_cut_off(
      trip.tree, at, lane, trip.positions, trip.settings.cutoff, queries, small, grouping, leaving,
    )
  } else {
    grouping == small and leaving == 0
  }

  claim trip.is_divided(at, lane, queries, grouping, leaving)
}

// What `cut_off` returns.
spec fn is_cut_off<P: Position>(
  tree: Layout<P>,
  at: Int,
  lane: Int,
  positions: [P],
  cutoff: Cutoff,
  queries: u64,
  small: u64,
  grouping: u64,
  leaving: u64,
) -> Bool {
  node = tree.nodes.get(at) else return false
  0 <= lane < lanes and every k, position in positions {
    has_bit(leaving, k)
        == (has_bit(queries, k) and cutoffs.is_surely_outside(node.square(lane), position, cutoff))
      and has_bit(grouping, k)
        == (has_bit(small, k)
          and not has_bit(leaving, k)
          and model.is_all_inside(tree, position, cutoff, at, lane))
  }
}

spec fn Mark.opening(self, queries: u64) -> u64 { queries & ~(@grouping | @leaving) }

spec fn Trip.is_mark(self, at: Int, lane: Int, queries: u64, mark: Mark) -> Bool {
  node = @tree.nodes.get(at) else return false
  0 <= lane < lanes
    and @positions.size <= packet_size
    and mark.place == at * lanes + lane
    and (has_bit(node.leaves, lane) or has_bit(node.split, lane))
    and @is_divided(at, lane, queries, mark.grouping, mark.leaving)
    and mark.singly == if node.children[lane] == 0 { mark.opening(queries) } else { 0 }
}

proof fn stay<P: Position>(
  trip: Trip<P>,
  marks: [Mark],
  at: Int,
  lane: Int,
  queries: u64,
  stack: [Visit],
  mark: Mark,
) {
  require trip.is_mark(at, lane, queries, mark), trip.is_on_course(marks, at, lane, queries, stack)
  require mark.opening(queries) == 0 or model.distance(trip.tree, at, lane) == 0
  claim trip.is_on_course(marks + [mark], at, lane + 1, queries, stack)
  claim lanes_left(trip.tree, at, lane + 1) < lanes_left(trip.tree, at, lane)

  prove every way: Way {
    every k in 0..trip.positions.size {
      trip.course(way, k, marks + [mark], at, lane + 1, queries, stack)
        == trip.course(way, k, marks, at, lane, queries, stack)
    }
  }
}

proof fn go_down<P: Position>(
  trip: Trip<P>,
  marks: [Mark],
  visit: Visit,
  lane: Int,
  above: [Visit],
  mark: Mark,
  stack: [Visit],
) {
  spec at = visit.at
  spec below = at + model.distance(trip.tree, at, lane)
  spec opening = mark.opening(visit.queries)

  require trip.is_mark(at, lane, visit.queries, mark),
    trip.is_on_course(marks, at, lane, visit.queries, above),
    below > at
  require visit.lane == lane + 1,
    trip.is_visit(at, lane + 1, visit.left, visit.small_to_all, visit.small_to_some)
  require stack == if visit.left != 0 { above + [visit] } else { above }

  claim below < trip.tree.nodes.size and trip.is_on_course(marks + [mark], below, 0, opening, stack)
  claim lanes_left(trip.tree, below, 0) + lanes_waiting(trip.tree, stack)
    < lanes_left(trip.tree, at, lane) + lanes_waiting(trip.tree, above)

  model.lane_is_sound(trip.tree, at, lane)
  prove every way: Way {
    every k in 0..trip.positions.size {
      trip.course(way, k, marks + [mark], below, 0, opening, stack)
        == trip.course(way, k, marks, at, lane, visit.queries, above)
    }
  } by {
    if visit.left == 0 {
      is_finished(
        trip,
        way,
        k,
        at,
        lane + 1,
        visit.queries,
        visit.small_to_all,
        visit.small_to_some,
      )
    }
  }
}

proof fn list<P: Position>(
  tree: Layout<P>,
  marks: [Mark],
  was_groups: [Term<P>],
  was_leaves: [Leaf],
  mark: Mark,
  groups: [Term<P>],
  leaves: [Leaf],
) {
  spec node = tree.nodes[mark.place / lanes]
  spec lane = mark.place % lanes

  require 0 <= mark.place < lanes * tree.nodes.size, are_listed(tree, marks, was_groups, was_leaves)
  require identical(groups, was_groups + as_terms(node.totals[lane].terms(), mark.grouping))
  require leaves
    == if mark.singly == 0 {
      was_leaves
    } else {
      was_leaves
        + [Leaf { start: node.bounds[lane], end: node.bounds[lane + 1], queries: mark.singly }]
    }

  claim are_listed(tree, marks + [mark], groups, leaves)

  model.lane_is_sound(tree, mark.place / lanes, lane)
  unfold are_listed(tree, marks, was_groups, was_leaves)
  prove every k in 0..packet_size { is_listed(tree, marks + [mark], groups, leaves, k) } by {
    prove is_listed(tree, marks, was_groups, was_leaves, k)
    share_of(node.totals[lane].terms(), mark.grouping, k)
    prove places_of(marks + [mark], :as_group, k)
      == places_of(marks, :as_group, k) + if has_bit(mark.grouping, k) { [mark.place] } else { [] }
    prove places_of(marks + [mark], :singly, k)
      == places_of(marks, :singly, k) + if has_bit(mark.singly, k) { [mark.place] } else { [] }
    cases has_bit(mark.grouping, k), has_bit(mark.singly, k)
  }
}

proof fn share_of<P: Position>(sources: [Source<P>], queries: u64, k: Int) {
  claim identical(
    terms_of(as_terms(sources, queries), k),
    if has_bit(queries, k) { sources } else { [] },
  )
}

proof fn arrive<P: Position>(
  trip: Trip<P>,
  marks: [Mark],
  at: Int,
  queries: u64,
  groups: [Term<P>],
  leaves: [Leaf],
) {
  require at >= trip.tree.nodes.size, trip.positions.size <= packet_size
  require trip.is_on_course(marks, at, 0, queries, []), are_listed(trip.tree, marks, groups, leaves)
  claim are_in_order(trip.tree, leaves)
  claim every k, position in trip.positions {
    identical(
      terms_of(groups, k),
      model.totals_in(trip.tree, taken(trip.tree, trip.query_at(position), :as_group, 0, 0)),
    )
      and indexes_of(trip.tree, leaves, k)
        == members_in(trip.tree, taken(trip.tree, trip.query_at(position), :singly, 0, 0))
  } by {
    prove trip.course(:as_group, k, marks, at, 0, queries, [])
      == taken(trip.tree, trip.query_at(position), :as_group, 0, 0)
    prove trip.course(:singly, k, marks, at, 0, queries, [])
      == taken(trip.tree, trip.query_at(position), :singly, 0, 0)
  }
}
