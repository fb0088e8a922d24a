// Why an answer that lists what the model takes keeps the public claims.
part of farpoints

spec fn Answer.lists(self, tree: Layout<P>, singles: [Int], groups: [Int]) -> Bool {
  @exact == singles
    and @approximated.size == groups.size
    and every at, place in groups { is_group_at(@approximated[at], tree, place) }
}

spec fn is_group_at<P: Position>(group: Group<P>, tree: Layout<P>, place: Int) -> Bool {
  node = tree.nodes.get(place / layout.lanes) else return false
  place >= 0
    and identical(group.square, node.square(place % layout.lanes))
    and identical(group.totals, node.totals[place % layout.lanes])
    and group.members == model.members_at(tree, place)
}

spec fn Answer.follows_model(self, tree: Layout<P>, query: Query<P>) -> Bool {
  leaves = model.taken(tree, query.position, query.settings, :singly, 0, 0)
  groups = model.taken(tree, query.position, query.settings, :as_group, 0, 0)
  @lists(tree, model.others_in(tree, leaves, query.own), groups)
}

proof fn counts_each_once<P: Position, S>(tree: Layout<P>, query: Query<P>, answer: Answer<P, S>) {
  require query.fits(tree), answer.follows_model(tree, query)
  claim every index in 0..tree.sources.size {
    answer.times_counted(index) == Int(index != query.own)
  } by {
    counts_one(tree, query, answer, index)
  }

  claim every index in answer.exact { 0 <= index < tree.sources.size } by {
    counts_one(tree, query, answer, index)
  }
}

proof fn counts_one<P: Position, S>(
  tree: Layout<P>,
  query: Query<P>,
  answer: Answer<P, S>,
  index: Int,
) {
  require query.fits(tree), answer.follows_model(tree, query)
  claim answer.times_counted(index) == Int(0 <= index < tree.sources.size and index != query.own)
  claim if answer.exact.has(index) { 0 <= index < tree.sources.size }

  groups = model.taken(tree, query.position, query.settings, :as_group, 0, 0)
  model.takes_each_source_once(tree, query.position, query.settings, query.own, index)
  prove answer.approximated.sum(group => group.members.count_of(index))
    == model.times_in(tree, groups, index)
  prove model.times_in(tree, groups, index) >= 0
}

proof fn has_sound_groups<P: Position, S>(tree: Layout<P>, query: Query<P>, answer: Answer<P, S>) {
  require answer.follows_model(tree, query)
  claim every at, group in answer.approximated { is_sound(group, tree, query) } by {
    place = model.taken(tree, query.position, query.settings, :as_group, 0, 0)[at]
    model.group_is_sound(tree, query.position, query.settings, place)
    if query.settings.theta == 0.0 or group.square.contains(query.position) {
      space.when_never_small(group.square, query.position, query.settings.theta)
    }
  }
}

spec fn is_sound<P: Position>(group: Group<P>, tree: Layout<P>, query: Query<P>) -> Bool {
  group.stands_for_members(tree.sources)
    and group.square.is_small_from(query.position, query.settings.theta)
    and query.settings.theta != 0.0
    and not group.square.contains(query.position)
}
