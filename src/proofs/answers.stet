// Why an answer that lists what the model takes keeps the public claims.
part of farpoints

spec fn Answer.lists(self, tree: Layout<P>, plan: Plan) -> Bool {
  @exact == plan.singles
    and @left_out.singles == plan.dropped
    and @approximated.size == plan.groups.size
    and (every at, place in plan.groups { is_group_at(@approximated[at], tree, place) })
    and @left_out.squares.size == plan.outside.size
    and every at, place in plan.outside { @left_out.squares[at] == model.members_at(tree, place) }
}

// The record has just what the model takes, in the model's order.
spec fn Answer.follows_model(self, tree: Layout<P>, query: Query<P>) -> Bool {
  (position, cutoff, reached) = (query.position, query.settings.cutoff, model.reached(tree, query))
  groups = model.taken(tree, query, :as_group, 0, 0)
  outside = model.taken(tree, query, :left_out, 0, 0)
  @exact == model.inside_of(tree, position, cutoff, reached)
    and @left_out.singles == model.outside_of(tree, position, cutoff, reached)
    and @approximated.size == groups.size
    and (every at, place in groups { is_group_at(@approximated[at], tree, place) })
    and @left_out.squares.size == outside.size
    and every at, place in outside { @left_out.squares[at] == model.members_at(tree, place) }
}

// The index is counted once if it's another source's that's inside, and left out once if that's
// outside.
spec fn Answer.accounts_for(self, tree: Layout<P>, query: Query<P>, index: Int) -> Bool {
  is_other = 0 <= index < tree.sources.size and index != query.own_index(tree)
  is_in = model.has_inside(tree, query.position, query.settings.cutoff, index)
  @times_counted(index) == Int(is_other and is_in)
    and @times_left_out(index) == Int(is_other and not is_in)
}

spec fn is_group_at<P: Position>(group: Group<P>, tree: Layout<P>, place: Int) -> Bool {
  node = tree.nodes.get(place / layout.lanes) else return false
  place >= 0
    and identical(group.square, node.square(place % layout.lanes))
    and identical(group.totals, node.totals[place % layout.lanes])
    and group.members == model.members_at(tree, place)
}

proof fn counts_each_once<P: Position, S>(
  tree: Layout<P>,
  query: Query<P>,
  plan: Plan,
  answer: Answer<P, S>,
) {
  require query.fits(tree), plan.is_for(tree, query), answer.lists(tree, plan)
  claim every index: Int { answer.accounts_for(tree, query, index) } by {
    counts_one(tree, query, plan, answer, index)
  }

  claim every index in answer.exact { 0 <= index < tree.sources.size } by {
    counts_one(tree, query, plan, answer, index)
  }
}

proof fn counts_one<P: Position, S>(
  tree: Layout<P>,
  query: Query<P>,
  plan: Plan,
  answer: Answer<P, S>,
  index: Int,
) {
  require query.fits(tree), plan.is_for(tree, query), answer.lists(tree, plan)
  claim answer.accounts_for(tree, query, index)
  claim if answer.exact.has(index) { 0 <= index < tree.sources.size }

  model.takes_each_source_once(tree, query, index)
  prove answer.approximated.sum(group => group.members.count_of(index))
    == model.times_in(tree, plan.groups, index)
  prove answer.left_out.squares.sum(members => members.count_of(index))
    == model.times_in(tree, plan.outside, index)
  prove model.times_in(tree, plan.groups, index) >= 0
}

proof fn has_sound_groups<P: Position, S>(
  tree: Layout<P>,
  query: Query<P>,
  plan: Plan,
  answer: Answer<P, S>,
) {
  require plan.is_for(tree, query), answer.lists(tree, plan)
  claim every at, group in answer.approximated { is_sound(group, tree, query) } by {
    place = plan.groups[at]
    model.group_is_sound(tree, query, place)
    if query.settings.theta == 0.0 or group.square.contains(query.position) {
      space.when_never_small(group.square, query.position, query.settings.theta)
    }
  }
}

spec fn is_sound<P: Position>(group: Group<P>, tree: Layout<P>, query: Query<P>) -> Bool {
  group.stands_for_members(tree.sources)
    and group.square.is_small_from(query.position, query.settings.theta)
    and query.settings.theta != 0.0
    and not group.square.contains(query.position)
}

// If a trial is at its source's own position, it takes the squares that the plain query does.
proof fn in_place_takes_same<P: Position>(tree: Layout<P>, trial: Query<P>, plain: Query<P>) {
  require model.is_unmoved(tree, trial), plain.own is :in_place(_)
  require identical(trial.for_nobody(), plain.for_nobody())
  claim every way: model.Way {
    model.taken(tree, trial, way, 0, 0) == model.taken(tree, plain, way, 0, 0)
  } by {
    // Both take what a query about no source would.
    model.unmoved_takes_same(tree, trial, way, 0, 0)
    model.unmoved_takes_same(tree, plain, way, 0, 0)
  }
}

proof fn takes_safe_offsets<P: Position>(tree: Layout<P>, query: Query<P>) {
  spec terms = model.terms_for(tree, query)
  spec cutoff = query.settings.cutoff

  claim every term in terms { is_safe_offset(query.position, term.position, cutoff) } by {
    if cutoffs.is_tested_in_f32<P>(cutoff) {
      model.terms_are_inside(tree, query)
      cutoffs.measures_as_law_does(term.position, query.position, cutoff)
    }
  }
}
