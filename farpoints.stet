// A Barnes-Hut quadtree and octree. It adds up the influence of many weighted points, and saves
// time by taking distant groups as one.
//
// A query is given a law, `(offset, weight) => influence`. The offset goes from the query to a
// source, or to the center of a group's weights of one sign. It's zero for a source that's exactly
// at the query, and infinite on any axis where it's too large for the positions' floats. A group
// only stands in well for its sources if the influence is proportional to the weight, and changes
// smoothly with the offset.
//
// A query can also be given a cutoff. It then counts only the sources within that distance, and
// takes no time over those that are far outside it.

pub module

part src/proofs/answers

import ./src/batch
import ./src/cutoffs
import ./src/layout { Layout }
import ./src/model
import ./src/query { Own, Query, Settings }
import ./src/slots
import ./src/space
import ./src/sums
import ./src/walk { Plan }
import ./src/weights

// A Vec2 or a Vec3, of F64 or F32.
pub trait Position = space.Position

// What a law returns: a float, a Vec2, a Vec3, or your own type with `zero` and `plus`.
pub trait Summable = sums.Summable

pub type Theta = space.Theta
pub type Cutoff = cutoffs.Cutoff
pub type Square<P: Position> = space.Square<P>
pub type Source<P: Position> = weights.Source<P>
pub type Totals<P: Position> = weights.Totals<P>

// A query's cutoff isn't optional, or the none from a failed `Cutoff.of` would pass for this.
pub const no_cutoff: Cutoff = cutoffs.no_cutoff

// A quadtree if P is a Vec2, and an octree if it's a Vec3. When the sources move, build a new one.
pub type Tree<P: Position> { layout: Layout<P> }

// Sources that were taken as one. `members` has their indexes, and is borrowed from the tree.
pub data Group<P: Position> { square: Square<P>, totals: Totals<P>, members: [Int] }

// The sources that were outside a query's cutoff. `squares` has the members of each square that was
// left out whole, borrowed from the tree, and `singles` has the indexes of the rest.
pub data LeftOut { squares: List<[Int]> = [], singles: List<Int> = [] }

// Returns the number of sources, without going through them.
pub fn LeftOut.count(self) -> Int { @squares.sum(members => members.size) + @singles.size }

// Returns the index of each source, in no particular order.
pub fn LeftOut.indexes(self) -> List<Int> { @squares.flat_map(members => copy members) + @singles }

// A sum, and what it was made of. `exact` has the indexes of the sources that were taken singly.
pub data Answer<P: Position, S> {
  sum: S,
  exact: List<Int>,
  approximated: List<Group<P>>,
  left_out: LeftOut = LeftOut {},
}

// Whether a source is inside a query's cutoff, as they all are if it has none. This is for claims.
pub spec fn is_inside<P: Position>(source: P, query: P, cutoff: Cutoff) -> Bool {
  model.is_inside(source, query, cutoff)
}

// How often the record lists a source as left out. This is for claims.
pub spec fn Answer.times_left_out(self, index: Int) -> Int {
  @left_out.squares.sum(members => members.count_of(index)) + @left_out.singles.count_of(index)
}

// How often the record counts a source, whether singly or in a group. This is for claims.
pub spec fn Answer.times_counted(self, index: Int) -> Int {
  @exact.count_of(index) + @approximated.sum(group => group.members.count_of(index))
}

// Each group's side is less than theta times its distance from the position.
pub spec fn Answer.has_only_small_groups(self, position: P, theta: Theta) -> Bool {
  every group in @approximated { group.square.is_small_from(position, theta) }
}

// With F32 positions and a cutoff from 1e-15 to 1e15, no offset in the sum has a squared length
// that's more than the cutoff's square, as F32 works them out. That goes for groups' centers too.
pub spec fn Answer.has_only_safe_offsets(
  self,
  sources: [Source<P>],
  position: P,
  cutoff: Cutoff,
) -> Bool {
  every term in @terms(sources) { is_safe_offset(position, term.position, cutoff) }
}

spec fn is_safe_offset<P: Position>(from: P, to: P, cutoff: Cutoff) -> Bool {
  radius = P.Coordinate(cutoff)
  if P.Coordinate.float_bits() == 32 and 1e-15 <= cutoff <= 1e15 {
    space.squared_offset(from, to, P.axes) <= radius * radius
  }
}

// The record lists only sources, and each group stands for its members.
pub spec fn Answer.is_record_of(self, sources: [Source<P>]) -> Bool {
  (every index in @exact { 0 <= index < sources.size })
    and (every index: Int { 0 <= index < sources.size or @times_left_out(index) == 0 })
    and every group in @approximated { group.stands_for_members(sources) }
}

// It has two members or more, which lie in its square, and their signs don't cancel in its totals.
pub spec fn Group.stands_for_members(self, sources: [Source<P>]) -> Bool {
  @members.size > 1 and @totals.keep_signs_of(sources, @members) and every index in @members {
    0 <= index < sources.size and @square.contains(sources[index].position)
  }
}

// The law applied to just what the record lists, and added up in its order.
pub spec fn Answer.sum_of_record<P: Position, S: Summable>(
  self,
  sources: [Source<P>],
  position: P,
  law: pure fn(P, F64) -> S,
) -> S {
  sums.sum_of(@terms(sources), position, law)
}

spec fn Answer.terms(self, sources: [Source<P>]) -> [Source<P>] {
  weights.sources_at(sources, @exact) + @approximated.flat_map(group => group.totals.terms())
}

// One infinity or NaN would spoil every group that it's in. Each Int is the index of a source.
pub type InvalidSources = position_not_finite(Int) | weight_not_finite(Int) | too_heavy

InvalidSources is Shown {
  fn text(self) -> Text {
    match self {
      :position_not_finite(index) => "the position of source {index} isn't finite"
      :weight_not_finite(index) => "the weight of source {index} isn't finite"
      :too_heavy => "the weights of one sign add up to more than an F64 can hold"
    }
  }
}

pub data QueryNotFinite {}

QueryNotFinite is Shown {
  fn text(self) -> Text { "the position of a query isn't finite" }
}

// Builds a tree. From then on, a source is known by its index in this list.
pub fn Tree.new(take sources: List<Source<P>>) -> Tree<P> fails InvalidSources {
  claim terminates
  claim if succeeds { identical(result.sources(), old sources) }

  spec is_all_finite = every source in old sources {
    space.is_finite(source.position) and source.weight.is_finite()
  }

  claim is_all_finite == (succeeds or fails :too_heavy)

  for index, source in sources {
    if not space.is_finite(source.position) { fail :position_not_finite(index) }
    if not source.weight.is_finite() { fail :weight_not_finite(index) }
  }

  tree = Tree { layout: Layout.new(sources) }
  if tree.layout.nodes.first() is some(root) and weights.has_overflowed(root.totals[0]) {
    fail :too_heavy
  }

  tree
}

// Returns the sources, in the order that they were given.
pub fn Tree.sources(self) -> [Source<P>] { @layout.sources }

// These name a query's sum, so that claims can say that a batch gives the same one.
pub spec fn Tree.sum_at<P: Position, S: Summable>(
  self,
  position: P,
  theta: Theta,
  law: pure fn(P, F64) -> S,
) -> S {
  @sum_at_within(position, theta, law, no_cutoff)
}

pub spec fn Tree.sum_at_within<P: Position, S: Summable>(
  self,
  position: P,
  theta: Theta,
  law: pure fn(P, F64) -> S,
  cutoff: Cutoff,
) -> S {
  model.sum_for(@layout, position, Settings { theta, cutoff }, none, law)
}

pub spec fn Tree.sum_on<P: Position, S: Summable>(
  self,
  index: Int,
  theta: Theta,
  law: pure fn(P, F64) -> S,
) -> S {
  require 0 <= index < @sources().size

  @sum_on_within(index, theta, law, no_cutoff)
}

pub spec fn Tree.sum_on_within<P: Position, S: Summable>(
  self,
  index: Int,
  theta: Theta,
  law: pure fn(P, F64) -> S,
  cutoff: Cutoff,
) -> S {
  require 0 <= index < @sources().size

  model.sum_for(@layout, @sources()[index].position, Settings { theta, cutoff }, index, law)
}

// Adds up the influence of every source at a position, or of those inside the cutoff.
pub fn Tree.influence_at<P: Position, S: Summable>(
  self,
  position: P,
  theta: Theta,
  law: pure fn(P, F64) -> S,
  cutoff: Cutoff = no_cutoff,
) -> Answer<P, S> fails QueryNotFinite {
  from self
  claim terminates
  claim fails == not space.is_finite(position)
  claim if succeeds {
    identical(result.sum, @sum_at_within(position, theta, law, cutoff))
  }

  claim if succeeds {
    identical(result.sum, result.sum_of_record(@sources(), position, law))
  }

  claim if succeeds {
    every index, source in @sources() {
      result.times_counted(index) == Int(is_inside(source.position, position, cutoff))
    }
  }

  claim if succeeds {
    every index in 0..@sources().size {
      result.times_counted(index) + result.times_left_out(index) == 1
    }
  }

  claim if succeeds {
    every group in result.approximated { not group.square.contains(position) }
  }

  claim if succeeds { result.is_record_of(@sources()) }
  claim if succeeds { result.has_only_safe_offsets(@sources(), position, cutoff) }
  claim if succeeds { result.has_only_small_groups(position, theta) }
  claim if succeeds and theta == 0.0 { result.approximated.is_empty() }

  @answer(query_at(position, Settings { theta, cutoff }, :nobody), law)
}

// Adds up the influence on one source of all the others, including any at the same position, or of
// those inside the cutoff.
pub fn Tree.influence_on<P: Position, S: Summable>(
  self,
  index: Int,
  theta: Theta,
  law: pure fn(P, F64) -> S,
  cutoff: Cutoff = no_cutoff,
) -> Answer<P, S> {
  from self
  require 0 <= index < @sources().size
  claim terminates
  claim identical(result.sum, @sum_on_within(index, theta, law, cutoff))
  claim identical(result.sum, result.sum_of_record(@sources(), @sources()[index].position, law))
  claim result.times_counted(index) == 0 and result.times_left_out(index) == 0
  claim every other, source in @sources() {
    other == index
      or result.times_counted(other)
        == Int(is_inside(source.position, @sources()[index].position, cutoff))
  }

  claim every other in 0..@sources().size {
    other == index or result.times_counted(other) + result.times_left_out(other) == 1
  }

  claim every group in result.approximated { not group.square.contains(@sources()[index].position) }

  claim result.is_record_of(@sources())
  claim result.has_only_safe_offsets(@sources(), @sources()[index].position, cutoff)
  claim result.has_only_small_groups(@sources()[index].position, theta)
  claim if theta == 0.0 { result.approximated.is_empty() }

  @answer(@query_on(index, Settings { theta, cutoff }), law)
}

// Does what influence_on does, as if that source were at another position. The source has no
// influence from its old place, and the tree doesn't change.
pub fn Tree.trial<P: Position, S: Summable>(
  self,
  index: Int,
  position: P,
  theta: Theta,
  law: pure fn(P, F64) -> S,
  cutoff: Cutoff = no_cutoff,
) -> Answer<P, S> fails QueryNotFinite {
  from self
  require 0 <= index < @sources().size
  claim terminates
  claim fails == not space.is_finite(position)
  claim if succeeds and identical(position, @sources()[index].position) {
    identical(result, @influence_on(index, theta, law, cutoff))
  }

  claim if succeeds {
    identical(result.sum, result.sum_of_record(@sources(), position, law))
  }

  claim if succeeds {
    result.times_counted(index) == 0 and result.times_left_out(index) == 0
  }

  claim if succeeds {
    every other, source in @sources() {
      other == index
        or result.times_counted(other) == Int(is_inside(source.position, position, cutoff))
    }
  }

  claim if succeeds {
    every other in 0..@sources().size {
      other == index or result.times_counted(other) + result.times_left_out(other) == 1
    }
  }

  claim if succeeds {
    every group in result.approximated { not group.square.contains(position) }
  }

  claim if succeeds { result.is_record_of(@sources()) }
  claim if succeeds { result.has_only_safe_offsets(@sources(), position, cutoff) }
  claim if succeeds { result.has_only_small_groups(position, theta) }
  claim if succeeds and theta == 0.0 { result.approximated.is_empty() }

  settings = Settings { theta, cutoff }
  query = query_at(position, settings, :tried(slots.slot_of(@layout, index)))
  proof if query.is_at_source(@layout, index) {
    in_place_takes_same(@layout, query, @query_on(index, settings))
  }

  @answer(query, law)
}

// Returns influence_at's sum for each position. It uses every core, and keeps no records.
pub fn Tree.sums_at<P: Position, S: Summable>(
  self,
  positions: [P],
  theta: Theta,
  law: pure fn(P, F64) -> S,
  cutoff: Cutoff = no_cutoff,
) -> List<S> fails QueryNotFinite {
  claim terminates
  claim fails == any position in positions { not space.is_finite(position) }
  claim if succeeds {
    result.size == positions.size and every at, position in positions {
      identical(result[at], @sum_at_within(position, theta, law, cutoff))
    }
  }

  batch.sums_at(@layout, positions, Settings { theta, cutoff }, law) else fail QueryNotFinite {}
}

// Returns influence_on's sum for each source. It uses every core, and keeps no records.
pub fn Tree.sums_on_sources<P: Position, S: Summable>(
  self,
  theta: Theta,
  law: pure fn(P, F64) -> S,
  cutoff: Cutoff = no_cutoff,
) -> List<S> {
  claim terminates
  claim result.size == @sources().size
  claim every index in 0..result.size {
    identical(result[index], @sum_on_within(index, theta, law, cutoff))
  }

  batch.sums_on_sources(@layout, Settings { theta, cutoff }, law)
}

fn query_at<P: Position>(position: P, settings: Settings, own: Own) -> Query<P> {
  if not space.is_finite(position) { fail QueryNotFinite {} }
  Query { position, settings, own }
}

fn Tree.query_on(self, index: Int, settings: Settings) -> Query<P> {
  Query { position: @layout.sources[index].position, settings, own: :in_place(index) }
}

fn Tree.answer<P: Position, S: Summable>(
  self,
  query: Query<P>,
  law: pure fn(P, F64) -> S,
) -> Answer<P, S> {
  from self
  claim identical(result.sum, result.sum_of_record(@sources(), query.position, law))
  claim identical(result.terms(@sources()), model.terms_for(@layout, query))
  claim result.follows_model(@layout, query)
  claim if query.fits(@layout) {
    every index in 0..@sources().size { result.accounts_for(@layout, query, index) }
  }

  claim every group in result.approximated { not group.square.contains(query.position) }
  claim if query.settings.theta == 0.0 { result.approximated.is_empty() }
  claim if query.fits(@layout) { result.is_record_of(@sources()) }
  claim result.has_only_small_groups(query.position, query.settings.theta)
  claim result.has_only_safe_offsets(@sources(), query.position, query.settings.cutoff)

  plan = walk.plan(@layout, query)
  spec planned = plan
  answer = @record(plan, query.position, law)
  proof {
    if query.fits(@layout) { counts_each_once(@layout, query, planned, answer) }
    has_sound_groups(@layout, query, planned, answer)
    takes_safe_offsets(@layout, query)
  }

  answer
}

simd fn Tree.record<P: Position, S: Summable>(
  self,
  take plan: Plan,
  origin: P,
  law: pure fn(P, F64) -> S,
) -> Answer<P, S> {
  from self
  claim identical(result.sum, result.sum_of_record(@sources(), origin, law))
  claim identical(
    result.approximated.flat_map(group => group.totals.terms()),
    model.totals_in(@layout, (old plan).groups),
  )
  claim result.lists(@layout, old plan)

  var sum = sums.of_sources(@layout.sources, plan.singles, origin, law)
  spec singles = weights.sources_at(@layout.sources, plan.singles)

  // Copying the groups out costs less in the same loop, while the law's divisions run.
  approximated = List.filled_by(plan.groups.size, at => {
    invariant identical(
      sum,
      sums.sum_of(singles + model.totals_in(@layout, plan.groups[..at]), origin, law),
    )

    place = plan.groups[at]
    totals = @layout.totals(place)
    proof model.adds_next_group(@layout, singles, plan.groups, at, totals, origin, law)
    sum = sums.plus_totals(sum, totals, origin, law)
    Group { square: @layout.square(place), totals, members: @layout.members(place) }
  })

  proof flat_map_same(
    approximated,
    group => group.totals.terms(),
    plan.groups,
    place => model.totals_at(@layout, place),
  )
  squares = plan.outside.map(place => @layout.members(place))
  left_out = LeftOut { squares, singles: plan.dropped }
  Answer { sum, exact: plan.singles, approximated, left_out }
}
