// Why each query in a packet gets the sum of just its own terms, in their order.
part of batch

// The source that a query is for, if the queries are for those from `first_own` on in the order.
spec fn own_of<P: Position>(tree: Layout<P>, first_own: Int?, query: Int) -> Int? {
  first = first_own else return none
  tree.order.get(first + query)
}

spec fn are_sums<P: Position, S: Summable>(
  sums: [S],
  tree: Layout<P>,
  positions: [P],
  first_own: Int?,
  settings: Settings,
  law: pure fn(P, F64) -> S,
) -> Bool {
  sums.size == positions.size and every at in 0..sums.size {
    identical(
      sums[at],
      model.sum_for(tree, positions[at], settings, own_of(tree, first_own, at), law),
    )
  }
}

spec fn are_singles<P: Position>(
  singles: [Term<P>],
  tree: Layout<P>,
  leaves: [Leaf],
  first_own: Int?,
) -> Bool {
  every k in 0..packet_size {
    identical(
      terms_of(singles, k),
      others_of(tree, indexes_of(tree, leaves, k), own_of(tree, first_own, k)),
    )
  }
}

spec fn others_of<P: Position>(tree: Layout<P>, indexes: [Int], own: Int?) -> [Source<P>] {
  weights.sources_at(tree.sources, indexes.filter(index => index != own))
}

// Each term is as it was, but is only for the queries that it's inside the cutoff of.
spec fn are_kept<P: Position>(
  after: [Term<P>],
  before: [Term<P>],
  positions: [P],
  cutoff: Cutoff,
) -> Bool {
  after.size == before.size
    and every at in 0..after.size { is_kept(after[at], before[at], positions, cutoff) }
}

spec fn is_kept<P: Position>(
  after: Term<P>,
  before: Term<P>,
  positions: [P],
  cutoff: Cutoff,
) -> Bool {
  identical(after.source, before.source) and every k in 0..positions.size {
    has_bit(after.queries, k)
      == (has_bit(before.queries, k)
        and cutoffs.is_inside(before.source.position, positions[k], cutoff))
  }
}

spec fn near_to<P: Position>(sources: [Source<P>], position: P, cutoff: Cutoff) -> [Source<P>] {
  sources.filter(source => cutoffs.is_inside(source.position, position, cutoff))
}

proof fn share_is_kept<P: Position>(
  after: [Term<P>],
  before: [Term<P>],
  positions: [P],
  cutoff: Cutoff,
  k: Int,
) {
  require are_kept(after, before, positions, cutoff), 0 <= k < positions.size
  decreases after.size
  claim identical(terms_of(after, k), near_to(terms_of(before, k), positions[k], cutoff))

  if after.size > 0 {
    last = after.size - 1
    share_is_kept(after[..last], before[..last], positions, cutoff, k)
  }
}

proof fn filter_sources<P: Position>(tree: Layout<P>, indexes: [Int], position: P, cutoff: Cutoff) {
  require cutoff != no_cutoff
  decreases indexes.size
  claim identical(
    near_to(weights.sources_at(tree.sources, indexes), position, cutoff),
    weights.sources_at(tree.sources, model.inside_of(tree, position, cutoff, indexes)),
  )

  if indexes.size > 0 {
    filter_sources(tree, indexes[..indexes.size - 1], position, cutoff)
  }
}

proof fn none_filtered<P: Position>(tree: Layout<P>, indexes: [Int], position: P, cutoff: Cutoff) {
  require cutoff == no_cutoff
  decreases indexes.size
  claim model.inside_of(tree, position, cutoff, indexes) == indexes

  if indexes.size > 0 {
    none_filtered(tree, indexes[..indexes.size - 1], position, cutoff)
  }
}

spec fn has_rows(rows: u8, queries: u64) -> Bool {
  every k in 0..64 { not has_bit(queries, k) or has_bit(rows, k / 8) }
}

spec fn are_rows_of<P: Position>(rows: [u8], terms: [Term<P>]) -> Bool {
  rows.size % block_size == 0
    and rows.size >= terms.size
    and (every at in 0..terms.size { has_rows(rows[at], terms[at].queries) })
    and every at in terms.size..rows.size { rows[at] == 0 }
}

// The mask has the block's terms that are for this row, from `passed` on.
spec fn is_due(due: u64, passed: Int, rows: [u8], start: Int, row: Int) -> Bool {
  0 <= passed <= block_size and 0 <= start <= rows.size - block_size and every k in 0..block_size {
    has_bit(due, k) == (k >= passed and has_bit(rows[start + k], row))
  }
}

spec fn Packet.sum_for<P: Position, S: Summable>(self, query: Int, law: pure fn(P, F64) -> S) -> S {
  require 0 <= query < packet_size

  sum_of(terms_of(@singles, query) + terms_of(@groups, query), @position(query), law)
}

spec fn Packet.with_terms<P: Position, S: Summable>(
  self,
  sum: S,
  terms: [Term<P>],
  query: Int,
  law: pure fn(P, F64) -> S,
) -> S {
  require 0 <= query < packet_size

  sum_from(sum, terms_of(terms, query), @position(query), law)
}

spec fn Packet.with_term<P: Position, S: Summable>(
  self,
  sum: S,
  term: Term<P>,
  query: Int,
  law: pure fn(P, F64) -> S,
) -> S {
  require 0 <= query < packet_size

  if has_bit(term.queries, query) {
    plus_source(sum, term.source, @position(query), law)
  } else {
    sum
  }
}

spec fn Packet.has_added<P: Position, S: Summable>(
  self,
  start: SumRow<S, row_size>,
  totals: SumRow<S, row_size>,
  row: Row,
  terms: [Term<P>],
  law: pure fn(P, F64) -> S,
) -> Bool {
  opaque
  every k in 0..row_size {
    identical(totals.get(k), @with_terms(start.get(k), terms, row * row_size + k, law))
  }
}

proof fn filter_members<P: Position>(tree: Layout<P>, places: [Int], own: Int?) {
  claim members_in(tree, places).filter(index => index != own) == model.others_in(tree, places, own)
}

proof fn start_leaf<P: Position>(
  singles: [Term<P>],
  tree: Layout<P>,
  leaves: [Leaf],
  leaf: Leaf,
  first_own: Int?,
) {
  spec begun = leaves + [Leaf { ..leaf, end: leaf.start }]

  require are_singles(singles, tree, leaves, first_own)

  claim are_singles(singles, tree, begun, first_own)
}

proof fn add_single<P: Position>(
  singles: [Term<P>],
  tree: Layout<P>,
  leaves: [Leaf],
  leaf: Leaf,
  slot: Size,
  first_own: Int?,
  queries: u64,
) {
  spec before = leaves + [Leaf { ..leaf, end: slot }]
  spec after = leaves + [Leaf { ..leaf, end: slot + 1 }]
  spec index = tree.order[slot]

  require leaf.start <= slot < tree.order.size, are_singles(singles, tree, before, first_own)
  require every k in 0..packet_size {
    has_bit(queries, k) == (has_bit(leaf.queries, k) and first_own != slot - k)
  }

  claim 0 <= index < tree.sources.size
  claim are_singles(
    singles + [Term { source: tree.sources[index], queries }],
    tree,
    after,
    first_own,
  )

  model.is_once_in_order(tree, slot)
  prove every k in 0..packet_size {
    identical(
      terms_of(singles + [Term { source: tree.sources[index], queries }], k),
      others_of(tree, indexes_of(tree, after, k), own_of(tree, first_own, k)),
    )
  } by {
    prove (index == own_of(tree, first_own, k)) == (first_own == slot - k)
    prove indexes_of(tree, after, k)
      == indexes_of(tree, before, k) + if has_bit(leaf.queries, k) { [index] } else { [] }
    cases has_bit(leaf.queries, k), has_bit(queries, k)
  }
}

proof fn added_both<P: Position, S: Summable>(
  packet: Packet<P>,
  zeros: SumRow<S, row_size>,
  halfway: SumRow<S, row_size>,
  totals: SumRow<S, row_size>,
  row: Row,
  law: pure fn(P, F64) -> S,
) {
  require every k in 0..row_size { identical(zeros.get(k), S.zero()) }
  require packet.has_added(zeros, halfway, row, packet.singles, law),
    packet.has_added(halfway, totals, row, packet.groups, law)
  claim every k in 0..row_size {
    identical(totals.get(k), packet.sum_for(row * row_size + k, law))
  } by {
    query = row * row_size + k
    sums.in_two_runs(
      terms_of(packet.singles, query),
      terms_of(packet.groups, query),
      packet.position(query),
      law,
    )
  }
}

// Terms that are only for other rows make no difference to this one.
proof fn pass_over<P: Position, S: Summable>(
  packet: Packet<P>,
  start: SumRow<S, row_size>,
  totals: SumRow<S, row_size>,
  row: Row,
  terms: [Term<P>],
  rows: [u8],
  from: Int,
  to: Int,
  law: pure fn(P, F64) -> S,
) {
  spec before = terms[..min(from, terms.size)]
  spec after = terms[..min(to, terms.size)]

  require 0 <= from <= to <= rows.size, are_rows_of(rows, terms)
  require every at in from..to { not has_bit(rows[at], row) }
  require packet.has_added(start, totals, row, before, law)

  claim packet.has_added(start, totals, row, after, law)

  prove every k in 0..row_size {
    identical(terms_of(after, row * row_size + k), terms_of(before, row * row_size + k))
  } by {
    prove every at in before.size..after.size { not has_bit(terms[at].queries, row * row_size + k) }
  }
}

proof fn added_one<P: Position, S: Summable>(
  packet: Packet<P>,
  start: SumRow<S, row_size>,
  before: SumRow<S, row_size>,
  after: SumRow<S, row_size>,
  row: Row,
  terms: [Term<P>],
  at: Int,
  law: pure fn(P, F64) -> S,
) {
  require 0 <= at < terms.size, packet.has_added(start, before, row, terms[..at], law)
  require every k in 0..row_size {
    identical(after.get(k), packet.with_term(before.get(k), terms[at], row * row_size + k, law))
  }

  claim packet.has_added(start, after, row, terms[..at + 1], law)
}

spec fn is_sum_on<P: Position, S: Summable>(
  sum: S,
  tree: Layout<P>,
  index: Int,
  settings: Settings,
  law: pure fn(P, F64) -> S,
) -> Bool {
  source = tree.sources.get(index) else return false
  identical(sum, model.sum_for(tree, source.position, settings, index, law))
}
