// Holds the package to the plain version's answers. It panics at a difference, and doesn't use
// `expect`, so that tests/large.stet can call it too.
import farpoints { Answer, Cutoff, Position, Source, Summable, Theta, Tree, no_cutoff }
import ./plain/answers
import ./plain/layout { Layout }
import ./plain/walk { Query }

// Compares both batches, both single queries and trials, at every `stride`th source and position.
pub fn compare<P: Position + Equal, S: Summable + Equal>(
  sources: [Source<P>],
  positions: [P],
  theta: Theta,
  law: pure fn(P, F64) -> S,
  stride: Int,
  cutoff: Cutoff = no_cutoff,
) {
  (tree, plain) = (Tree.new(sources), Layout.new(sources))
  on_sources = tree.sums_on_sources(theta, law, cutoff)
  at_positions = tree.sums_at(positions, theta, law, cutoff)
  if on_sources.size != sources.size or at_positions.size != positions.size {
    panic("a batch has the wrong number of sums")
  }

  for own in 0..sources.size by stride {
    position = sources[own].position
    answer = tree.influence_on(own, theta, law, cutoff)
    if not is_plain(answer, plain, plain_query(position, theta, cutoff, own), law) {
      panic("the answer on source {own} differs")
    }

    if on_sources[own] != answer.sum { panic("the batch's sum on source {own} differs") }
    if tree.trial(own, position, theta, law, cutoff) != answer {
      panic("the trial of source {own} in its own place differs")
    }
  }

  for at in 0..positions.size by stride {
    position = positions[at]
    answer = tree.influence_at(position, theta, law, cutoff)
    if not is_plain(answer, plain, plain_query(position, theta, cutoff, none), law) {
      panic("the answer at position {at} differs")
    }

    if at_positions[at] != answer.sum { panic("the batch's sum at position {at} differs") }
  }

  // These trials pair sources with positions, and go all the way through both lists.
  if sources.is_empty() or positions.is_empty() { return }
  for step in 0..max(sources.size, positions.size) by stride {
    (own, at) = (sources.size - 1 - step % sources.size, step % positions.size)
    position = positions[at]
    tried = tree.trial(own, position, theta, law, cutoff)
    if not is_plain(tried, plain, plain_query(position, theta, cutoff, own), law) {
      panic("the trial of source {own} at position {at} differs")
    }
  }
}

fn plain_query<P: Position>(position: P, theta: Theta, cutoff: Cutoff, own: Int?) -> Query<P> {
  Query { position, theta, own, cutoff: if cutoff == no_cutoff { none } else { cutoff } }
}

// With no cutoff nothing is left out, so the two records have to be the very same.
fn is_plain<P: Position + Equal, S: Summable + Equal>(
  found: Answer<P, S>,
  plain: Layout<P>,
  query: Query<P>,
  law: pure fn(P, F64) -> S,
) -> Bool {
  expected = answers.answer(plain, query, law)
  if query.cutoff is none { found == expected } else { answers.agrees(found, expected) }
}
