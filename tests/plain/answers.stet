// The plain version of the package, which takes one square and one source at a time. The tests hold
// the fast version to its answers, bit for bit.
import ../../farpoints { Answer, Group, LeftOut, Position, Source, Summable }
import ./layout { Layout }
import ./walk { Query }

pub fn answer<P: Position, S: Summable>(
  tree: Layout<P>,
  query: Query<P>,
  law: pure fn(P, F64) -> S,
) -> Answer<P, S> {
  from tree
  claim every index in 0..tree.sources.size {
    result.times_counted(index) + result.times_left_out(index) == Int(index != query.own)
  }

  claim if query.cutoff is none {
    every index in 0..tree.sources.size { result.times_counted(index) == Int(index != query.own) }
  }

  claim every group in result.approximated { not group.square.contains(query.position) }
  claim if query.theta == 0.0 { result.approximated.is_empty() }

  plan = walk.plan(tree, query)
  approximated = plan.groups.map(at => group_at(tree, at))
  prove every index in 0..tree.sources.size {
    approximated.sum(group => group.members.count_of(index))
      == plan.groups.sum(at => walk.times_in_cell(tree, at, index))
  }

  var exact = List<Int>(), outside = List<Int>()
  for at, index in plan.singles {
    invariant query.cutoff is not none or outside.is_empty()
    invariant every other in 0..tree.sources.size {
      exact.count_of(other) + outside.count_of(other) == plan.singles[..at].count_of(other)
    }

    if query.reaches(tree.sources[index].position) {
      exact.push(index)
    } else {
      outside.push(index)
    }
  }

  var sum = S.zero()
  for index in exact {
    sum = sum.plus(influence_of(tree.sources[index], query.position, law))
  }

  for at in plan.groups {
    totals = tree.cells[at].totals
    if totals.positive is some(total) { sum = sum.plus(influence_of(total, query.position, law)) }
    if totals.negative is some(total) { sum = sum.plus(influence_of(total, query.position, law)) }
  }

  Answer { sum, exact, approximated, left_out: LeftOut { singles: outside } }
}

// Whether an answer is the plain one. The plain version leaves out no square whole, so what's left
// out is compared as a list of indexes.
pub fn agrees<P: Position + Equal, S: Equal + Copy>(
  found: Answer<P, S>,
  plain: Answer<P, S>,
) -> Bool {
  found.sum == plain.sum
    and found.exact == plain.exact
    and found.approximated == plain.approximated
    and found.left_out.count() == plain.left_out.singles.size
    and found.left_out.indexes().sorted() == plain.left_out.singles.sorted()
}

fn group_at<P: Position>(tree: Layout<P>, at: Int) -> Group<P> {
  cell = tree.cells[at]
  Group { square: cell.square, totals: cell.totals, members: tree.members(at) }
}

fn influence_of<P: Position, S: Summable>(
  source: Source<P>,
  origin: P,
  law: pure fn(P, F64) -> S,
) -> S {
  law(P.from_axes(axis => source.position.along(axis) - origin.along(axis)), source.weight)
}
