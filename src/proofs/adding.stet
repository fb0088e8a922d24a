// Why adding terms one at a time, or in two runs, gives `sum_of` them all.
part of sums

// Goes on from a sum that has been started.
pub spec fn sum_from<P: Position, S: Summable>(
  start: S,
  terms: [Source<P>],
  origin: P,
  law: pure fn(P, F64) -> S,
) -> S {
  term = terms.last() else return start
  plus_source(sum_from(start, terms[..terms.size - 1], origin, law), term, origin, law)
}

pub proof fn in_two_runs<P: Position, S: Summable>(
  first: [Source<P>],
  second: [Source<P>],
  origin: P,
  law: pure fn(P, F64) -> S,
) {
  decreases (second.size, first.size)
  claim identical(
    sum_from(sum_from(S.zero(), first, origin, law), second, origin, law),
    sum_of(first + second, origin, law),
  )

  if second.last() is some(term) {
    in_two_runs(first, second[..second.size - 1], origin, law)
  } else if first.last() is some(term) {
    in_two_runs(first[..first.size - 1], second, origin, law)
  }
}

pub proof fn one_more<P: Position, S: Summable>(
  terms: [Source<P>],
  term: Source<P>,
  origin: P,
  law: pure fn(P, F64) -> S,
) {
  claim identical(
    sum_of(terms + [term], origin, law),
    plus_source(sum_of(terms, origin, law), term, origin, law),
  )
}

pub proof fn one_more_group<P: Position, S: Summable>(
  terms: [Source<P>],
  totals: Totals<P>,
  origin: P,
  law: pure fn(P, F64) -> S,
) {
  claim identical(
    sum_of(terms + totals.terms(), origin, law),
    plus_totals(sum_of(terms, origin, law), totals, origin, law),
  )

  first = if totals.positive is some(total) { terms + [total] } else { terms }
  if totals.positive is some(total) { one_more(terms, total, origin, law) }
  if totals.negative is some(total) { one_more(first, total, origin, law) }
  prove identical(
    terms + totals.terms(),
    if totals.negative is some(total) { first + [total] } else { first },
  )
}
