// Says what a query takes from a tree, by the obvious recursion. It's only for claims. Both walks
// are proved to follow it, so what's proved of it here is true of them.
import ./cutoffs { Cutoff, no_cutoff }
import ./layout { Layout, lanes }
import ./query { Query, Settings }
import ./space { Position }
import ./sums { Summable }
import ./weights { Source, Totals }

// A square that isn't split for a query is taken as a group, or is a leaf whose sources are taken
// or left out singly, or is left out whole.
pub spec type Way = as_group | singly | left_out

// Whether a source is inside a query's cutoff, as they all are if it has none.
pub spec fn is_inside<P: Position>(source: P, position: P, cutoff: Cutoff) -> Bool {
  cutoff == no_cutoff or cutoffs.is_inside(source, position, cutoff)
}

// The same, for the source with this index. No index that isn't a source's is outside.
pub spec fn has_inside<P: Position>(
  tree: Layout<P>,
  position: P,
  cutoff: Cutoff,
  index: Int,
) -> Bool {
  source = tree.sources.get(index) else return true
  is_inside(source.position, position, cutoff)
}

// Whether a square has the source that's being tried, if the query is a trial.
pub spec fn has_tried<P: Position>(tree: Layout<P>, query: Query<P>, at: Int, lane: Int) -> Bool {
  node = tree.nodes.get(at) else return false
  :tried(slot) = query.own else return false
  0 <= lane < lanes and node.bounds[lane] <= slot < node.bounds[lane + 1]
}

pub spec fn is_outside<P: Position>(tree: Layout<P>, query: Query<P>, at: Int, lane: Int) -> Bool {
  node = tree.nodes.get(at) else return false
  query.settings.has_cutoff()
    and 0 <= lane < lanes
    and (has_bit(node.leaves, lane) or has_bit(node.split, lane))
    and cutoffs.is_surely_outside(node.square(lane), query.position, query.settings.cutoff)
    and not has_tried(tree, query, at, lane)
}

pub spec fn is_small<P: Position>(tree: Layout<P>, query: Query<P>, at: Int, lane: Int) -> Bool {
  node = tree.nodes.get(at) else return false
  0 <= lane < lanes and node.square(lane).is_small_from(query.position, query.settings.theta)
}

pub spec fn is_all_inside<P: Position>(
  tree: Layout<P>,
  position: P,
  cutoff: Cutoff,
  at: Int,
  lane: Int,
) -> Bool {
  if cutoff == no_cutoff { return true }
  node = tree.nodes.get(at) else return false
  0 <= lane < lanes
    and cutoffs.has_corners_inside(node.square(lane), position, cutoff)
    and cutoffs.has_safe_centers(node.totals[lane], position, cutoff)
    and every index in members_at(tree, at * lanes + lane) {
      has_inside(tree, position, cutoff, index)
    }
}

pub spec fn is_group<P: Position>(tree: Layout<P>, query: Query<P>, at: Int, lane: Int) -> Bool {
  is_small(tree, query, at, lane)
    and not is_outside(tree, query, at, lane)
    and is_all_inside(tree, query.position, query.settings.cutoff, at, lane)
    and not has_tried(tree, query, at, lane)
}

// How far ahead the node that a lane leads to is, or 0. One more lane leads to the next siblings.
pub spec fn distance<P: Position>(tree: Layout<P>, at: Int, lane: Int) -> Int {
  claim result >= 0

  node = tree.nodes.get(at) else return 0
  if 0 <= lane < lanes {
    node.children[lane]
  } else {
    Int(lane == lanes and has_bit(node.split, lanes))
  }
}

pub spec fn opens<P: Position>(tree: Layout<P>, query: Query<P>, at: Int, lane: Int) -> Bool {
  distance(tree, at, lane) > 0
    and not is_group(tree, query, at, lane)
    and not is_outside(tree, query, at, lane)
}

pub spec fn takes<P: Position>(
  tree: Layout<P>,
  query: Query<P>,
  way: Way,
  at: Int,
  lane: Int,
) -> Bool {
  node = tree.nodes.get(at) else return false
  match way {
    :as_group => is_group(tree, query, at, lane)
    :singly => 0 <= lane < lanes
      and has_bit(node.leaves, lane)
      and not is_group(tree, query, at, lane)
      and not is_outside(tree, query, at, lane)
    :left_out => is_outside(tree, query, at, lane)
  }
}

// The places of the squares that a query takes in one way, under a node's lanes from `lane` on.
pub spec fn taken<P: Position>(
  tree: Layout<P>,
  query: Query<P>,
  way: Way,
  at: Int,
  lane: Int,
) -> [Int] {
  opaque

  decreases (tree.nodes.size - at, lanes + 1 - lane)
  claim every place in result {
    place >= 0 and takes(tree, query, way, place / lanes, place % lanes)
  }

  if at < 0 or at >= tree.nodes.size or lane > lanes { return [] }
  here = if opens(tree, query, at, lane) {
    taken(tree, query, way, at + distance(tree, at, lane), 0)
  } else if takes(tree, query, way, at, lane) {
    [at * lanes + lane]
  } else {
    []
  }

  here + taken(tree, query, way, at, lane + 1)
}

// How many lanes a walk from here would visit if it opened everything. It's why the walks end.
pub spec fn lanes_left<P: Position>(tree: Layout<P>, at: Int, lane: Int) -> Int {
  opaque

  decreases (tree.nodes.size - at, lanes + 1 - lane)
  claim result >= 0

  if at < 0 or at >= tree.nodes.size or lane > lanes { return 0 }
  ahead = distance(tree, at, lane)
  1 + (if ahead > 0 { lanes_left(tree, at + ahead, 0) } else { 0 }) + lanes_left(tree, at, lane + 1)
}

pub proof fn fewer_left_later<P: Position>(tree: Layout<P>, at: Int, from: Int, to: Int) {
  require from <= to
  decreases to - from
  claim lanes_left(tree, at, to) <= lanes_left(tree, at, from)

  if from < to { fewer_left_later(tree, at, from + 1, to) }
}

pub spec fn members_at<P: Position>(tree: Layout<P>, place: Int) -> [Int] {
  if place < 0 { return [] }
  node = tree.nodes.get(place / lanes) else return []
  (from, to) = (node.bounds[place % lanes], node.bounds[place % lanes + 1])
  if from <= to <= tree.order.size { tree.order[from..to] } else { [] }
}

// The members of some squares, apart from the query's own source.
pub spec fn others_in<P: Position>(tree: Layout<P>, places: [Int], own: Int?) -> [Int] {
  places.flat_map(place => members_at(tree, place).filter(index => index != own))
}

pub spec fn totals_at<P: Position>(tree: Layout<P>, place: Int) -> [Source<P>] {
  if place < 0 { return [] }
  node = tree.nodes.get(place / lanes) else return []
  node.totals[place % lanes].terms()
}

pub spec fn totals_in<P: Position>(tree: Layout<P>, places: [Int]) -> [Source<P>] {
  places.flat_map(place => totals_at(tree, place))
}

// The members of the leaves that a query reaches, on either side of its cutoff.
pub spec fn reached<P: Position>(tree: Layout<P>, query: Query<P>) -> [Int] {
  others_in(tree, taken(tree, query, :singly, 0, 0), query.own_index(tree))
}

pub spec fn inside_of<P: Position>(
  tree: Layout<P>,
  position: P,
  cutoff: Cutoff,
  indexes: [Int],
) -> [Int] {
  indexes.filter(index => has_inside(tree, position, cutoff, index))
}

pub spec fn outside_of<P: Position>(
  tree: Layout<P>,
  position: P,
  cutoff: Cutoff,
  indexes: [Int],
) -> [Int] {
  indexes.filter(index => not has_inside(tree, position, cutoff, index))
}

// All that the law is applied to for a query, in order.
pub spec fn terms_for<P: Position>(tree: Layout<P>, query: Query<P>) -> [Source<P>] {
  opaque
  weights.sources_at(
    tree.sources,
    inside_of(tree, query.position, query.settings.cutoff, reached(tree, query)),
  ) + totals_in(tree, taken(tree, query, :as_group, 0, 0))
}

// A query that's no trial. If it's about a source, it's made from that source's place.
pub spec fn plain_query<P: Position>(position: P, settings: Settings, own: Int?) -> Query<P> {
  Query { position, settings, own: if own is some(index) { :in_place(index) } else { :nobody } }
}

// The sum for such a query.
pub spec fn sum_for<P: Position, S: Summable>(
  tree: Layout<P>,
  position: P,
  settings: Settings,
  own: Int?,
  law: pure fn(P, F64) -> S,
) -> S {
  opaque
  sums.sum_of(terms_for(tree, plain_query(position, settings, own)), position, law)
}

// What the layout's claims say of one lane.
pub proof fn lane_is_sound<P: Position>(tree: Layout<P>, at: Int, lane: Int) {
  require 0 <= at < tree.nodes.size, 0 <= lane < lanes
  claim layout.is_chained(tree.nodes, at) and layout.is_linked(tree.nodes, at, lane)
  claim tree.nodes[at].holds(lane, tree.sources, tree.order, 0)
}

// What the tests of a square say of its members.
pub proof fn square_tells<P: Position>(
  tree: Layout<P>,
  position: P,
  cutoff: Cutoff,
  at: Int,
  lane: Int,
) {
  spec square = tree.nodes[at].square(lane)

  require space.is_finite(position), cutoff != no_cutoff
  require 0 <= at < tree.nodes.size, 0 <= lane < lanes

  claim every index in members_at(tree, at * lanes + lane) {
    0 <= index < tree.sources.size
      and if has_inside(tree, position, cutoff, index) {
        not cutoffs.is_surely_outside(square, position, cutoff)
      } else {
        not cutoffs.is_surely_inside(square, position, cutoff)
      }
  } by {
    cutoffs.agrees_with_square(square, tree.sources[index].position, position, cutoff)
  }
}

pub spec fn times_in<P: Position>(tree: Layout<P>, places: [Int], index: Int) -> Int {
  places.sum(place => members_at(tree, place).count_of(index))
}

// Between them, the squares that are taken from some lanes have just those lanes' sources.
proof fn takes_each_once<P: Position>(
  tree: Layout<P>,
  query: Query<P>,
  at: Int,
  lane: Int,
  index: Int,
) {
  require 0 <= at < tree.nodes.size, 0 <= lane <= lanes
  decreases (tree.nodes.size - at, lanes - lane)
  claim tree.nodes[at].bounds[lane] <= tree.nodes[at].end <= tree.order.size
  claim times_in(tree, taken(tree, query, :as_group, at, lane), index)
      + times_in(tree, taken(tree, query, :singly, at, lane), index)
      + times_in(tree, taken(tree, query, :left_out, at, lane), index)
    == tree.order[tree.nodes[at].bounds[lane]..tree.nodes[at].end].count_of(index)

  node = tree.nodes[at]
  lane_is_sound(tree, at, min(lane, lanes - 1))
  unfold taken(tree, query, :as_group, at, lane)
  unfold taken(tree, query, :singly, at, lane)
  unfold taken(tree, query, :left_out, at, lane)
  if opens(tree, query, at, lane) {
    takes_each_once(tree, query, at + distance(tree, at, lane), 0, index)
  }

  if lane < lanes {
    takes_each_once(tree, query, at, lane + 1, index)
    (from, to) = (node.bounds[lane], node.bounds[lane + 1])
    prove tree.order[from..node.end] == tree.order[from..to] + tree.order[to..node.end]
    prove members_at(tree, at * lanes + lane) == tree.order[from..to]
  } else {
    unfold taken(tree, query, :as_group, at, lanes + 1)
    unfold taken(tree, query, :singly, at, lanes + 1)
    unfold taken(tree, query, :left_out, at, lanes + 1)
  }
}

proof fn leaves_out_own<P: Position>(tree: Layout<P>, places: [Int], own: Int?, index: Int) {
  claim others_in(tree, places, own).count_of(index)
    == if index == own { 0 } else { times_in(tree, places, index) }
}

// A square that's taken as a group has two members or more, and they lie in it.
pub proof fn group_is_sound<P: Position>(tree: Layout<P>, query: Query<P>, place: Int) {
  require place >= 0, is_small(tree, query, place / lanes, place % lanes)
  claim members_at(tree, place).size > 1
  claim tree.nodes[place / lanes].totals[place % lanes].keep_signs_of(
    tree.sources,
    members_at(tree, place),
  )
  claim layout.encloses(
    tree.nodes[place / lanes].square(place % lanes),
    tree.sources,
    members_at(tree, place),
  )

  square = tree.nodes[place / lanes].square(place % lanes)
  if space.is_endless(square.side) {
    space.when_never_small(square, query.position, query.settings.theta)
  }
}

// A square contains its members, so from a member's position it neither looks small nor is outside.
proof fn is_near_member<P: Position>(
  tree: Layout<P>,
  query: Query<P>,
  own: Int,
  at: Int,
  lane: Int,
) {
  spec square = tree.nodes[at].square(lane)
  spec cutoff = query.settings.cutoff

  require query.is_at_source(tree, own), 0 <= at < tree.nodes.size, 0 <= lane < lanes
  require members_at(tree, at * lanes + lane).has(own)

  claim not is_small(tree, query, at, lane)
  claim if query.settings.has_cutoff() {
    not cutoffs.is_surely_outside(square, query.position, cutoff)
  }

  lane_is_sound(tree, at, lane)
  space.when_never_small(square, query.position, query.settings.theta)
  if query.settings.has_cutoff() {
    cutoffs.is_inside_at_query(query.position, cutoff)
    square_tells(tree, query.position, cutoff, at, lane)
  }
}

// The query's own source is in no group, and in no square that's left out.
proof fn own_is_reached<P: Position>(tree: Layout<P>, query: Query<P>, own: Int, way: Way) {
  spec places = taken(tree, query, way, 0, 0)

  require query.fits(tree), query.own_index(tree) == own, way is not :singly

  claim times_in(tree, places, own) == 0

  prove every place in places { members_at(tree, place).count_of(own) == 0 } by {
    if query.own is :tried(slot) {
      is_once_in_order(tree, slot)
    } else if members_at(tree, place).has(own) {
      is_near_member(tree, query, own, place / lanes, place % lanes)
    }
  }
}

// The query is no trial, or is a trial at its source's own position.
pub spec fn is_unmoved<P: Position>(tree: Layout<P>, query: Query<P>) -> Bool {
  :tried(slot) = query.own else return true
  slot < tree.order.size and query.is_at_source(tree, tree.order[slot])
}

// Unless a query's source has moved, it makes no difference to which squares are taken. From its
// own position, the squares that a trial has to open are opened anyway.
pub proof fn unmoved_takes_same<P: Position>(
  tree: Layout<P>,
  query: Query<P>,
  way: Way,
  at: Int,
  lane: Int,
) {
  require is_unmoved(tree, query)
  decreases (tree.nodes.size - at, lanes + 1 - lane)
  claim taken(tree, query, way, at, lane) == taken(tree, query.for_nobody(), way, at, lane)

  if 0 <= at < tree.nodes.size and lane <= lanes {
    if query.own is :tried(slot) and has_tried(tree, query, at, lane) {
      is_near_member(tree, query, tree.order[slot], at, lane)
    }

    if distance(tree, at, lane) > 0 {
      unmoved_takes_same(tree, query, way, at + distance(tree, at, lane), 0)
    }

    unmoved_takes_same(tree, query, way, at, lane + 1)
  }
}

proof fn once_in_range(size: Int, index: Int) {
  claim range_list(0, size).count_of(index) == Int(0 <= index < size)
}

// A group's members are all inside, and those of a square that's left out are all outside.
proof fn is_on_its_side<P: Position>(tree: Layout<P>, query: Query<P>, index: Int) {
  spec way = if has_inside(tree, query.position, query.settings.cutoff, index) {
    Way.left_out
  } else {
    Way.as_group
  }

  spec places = taken(tree, query, way, 0, 0)

  require space.is_finite(query.position)

  claim times_in(tree, places, index) == 0

  prove every place in places { members_at(tree, place).count_of(index) == 0 } by {
    if query.settings.has_cutoff() {
      square_tells(tree, query.position, query.settings.cutoff, place / lanes, place % lanes)
    }
  }
}

// Each other source is in one place: a leaf that's reached, or else a group if it's inside, and a
// square that's left out if it isn't.
pub proof fn takes_each_source_once<P: Position>(tree: Layout<P>, query: Query<P>, index: Int) {
  spec own = query.own_index(tree)
  spec groups = taken(tree, query, :as_group, 0, 0)
  spec leaves = taken(tree, query, :singly, 0, 0)
  spec outside = taken(tree, query, :left_out, 0, 0)

  require query.fits(tree)

  claim others_in(tree, leaves, own).count_of(index)
      + times_in(tree, groups, index)
      + times_in(tree, outside, index)
    == Int(0 <= index < tree.sources.size and index != own)
  claim if has_inside(tree, query.position, query.settings.cutoff, index) {
    times_in(tree, outside, index) == 0
  } else {
    times_in(tree, groups, index) == 0
  }

  leaves_out_own(tree, leaves, own, index)
  once_in_range(tree.sources.size, index)
  is_on_its_side(tree, query, index)
  if tree.nodes.is_empty() {} else { takes_each_once(tree, query, 0, 0, index) }

  // The query's own source is in a leaf that's reached, where it's skipped.
  if index == own {
    own_is_reached(tree, query, index, :as_group)
    own_is_reached(tree, query, index, :left_out)
  }
}

// No query takes or opens a lane that holds no square.
pub proof fn skips_unused<P: Position>(
  tree: Layout<P>,
  query: Query<P>,
  way: Way,
  at: Int,
  from: Int,
  to: Int,
) {
  require 0 <= at < tree.nodes.size, 0 <= from <= to <= lanes + 1
  require every lane in from..to {
    not has_bit(tree.nodes[at].leaves, lane) and not has_bit(tree.nodes[at].split, lane)
  }

  decreases to - from
  claim taken(tree, query, way, at, from) == taken(tree, query, way, at, to)

  if from < to {
    skips_unused(tree, query, way, at, from + 1, to)
    if from < lanes {
      lane_is_sound(tree, at, from)
      space.when_never_small(tree.nodes[at].square(from), query.position, query.settings.theta)
    }
  }
}

pub proof fn is_once_in_order<P: Position>(tree: Layout<P>, slot: Int) {
  require 0 <= slot < tree.order.size
  claim 0 <= tree.order[slot] < tree.sources.size
  claim every other in 0..tree.order.size { other == slot or tree.order[other] != tree.order[slot] }
}

// The step of a loop that adds each group's totals after the single sources.
pub proof fn adds_next_group<P: Position, S: Summable>(
  tree: Layout<P>,
  singles: [Source<P>],
  groups: [Int],
  at: Int,
  totals: Totals<P>,
  origin: P,
  law: pure fn(P, F64) -> S,
) {
  spec done = singles + totals_in(tree, groups[..at])

  require 0 <= at < groups.size, identical(totals.terms(), totals_at(tree, groups[at]))

  claim identical(
    sums.sum_of(singles + totals_in(tree, groups[..at + 1]), origin, law),
    sums.plus_totals(sums.sum_of(done, origin, law), totals, origin, law),
  )

  sums.one_more_group(done, totals, origin, law)
}

// Where sources are tested in F32, all that the law is applied to is inside, even groups' centers.
pub proof fn terms_are_inside<P: Position>(tree: Layout<P>, query: Query<P>) {
  spec cutoff = query.settings.cutoff

  require cutoffs.is_tested_in_f32<P>(cutoff)

  claim every term in terms_for(tree, query) {
    cutoffs.is_inside(term.position, query.position, cutoff)
  }

  unfold terms_for(tree, query)
  singles = inside_of(tree, query.position, cutoff, reached(tree, query))
  groups = taken(tree, query, :as_group, 0, 0)
  prove every term in weights.sources_at(tree.sources, singles) {
    cutoffs.is_inside(term.position, query.position, cutoff)
  }

  prove every place in groups {
    every term in totals_at(tree, place) {
      cutoffs.is_inside(term.position, query.position, cutoff)
    }
  }

  prove every term in totals_in(tree, groups) {
    cutoffs.is_inside(term.position, query.position, cutoff)
  }
}
