// Weighted points, and what stands in for a group of them.
part proofs/signs

import ./space { Position }

// A weighted point. The weight may be positive, negative or zero.
pub data Source<P: Position> { position: P, weight: F64 }

// A group's total weight of each sign, placed at that weight's center. The signs are kept apart
// because together they could cancel, which would leave no center, or one far outside the group.
pub data Totals<P: Position> { positive: Source<P>? = none, negative: Source<P>? = none }

// What the law is applied to for a group: the positive total and then the negative, if it has them.
pub spec fn Totals.terms(self) -> [Source<P>] { listed(@positive) + listed(@negative) }

spec fn listed<P: Position>(total: Source<P>?) -> [Source<P>] {
  if total is some(source) { [source] } else { [] }
}

pub spec fn sources_at<P: Position>(sources: [Source<P>], indexes: [Int]) -> [Source<P>] {
  indexes.flat_map(index => listed(sources.get(index)))
}

pub fn totals_of<P: Position>(source: Source<P>) -> Totals<P> {
  Totals {
    positive: if source.weight > 0.0 { source } else { none },
    negative: if source.weight < 0.0 { source } else { none },
  }
}

pub fn combine<P: Position>(a: Totals<P>, b: Totals<P>) -> Totals<P> {
  claim result.outweigh(a, b)

  Totals { positive: merge(a.positive, b.positive), negative: merge(a.negative, b.negative) }
}

pub fn has_overflowed<P: Position>(totals: Totals<P>) -> Bool {
  [totals.positive, totals.negative].any(
    side => side is some(total) and not total.weight.is_finite()
  )
}

// Merges two weights of the same sign.
fn merge<P: Position>(first: Source<P>?, second: Source<P>?) -> Source<P>? {
  claim outweighs(result, first, second, :positive) and outweighs(result, first, second, :negative)

  a = first else return second
  b = second else return first
  weight = a.weight + b.weight

  // A total that has overflowed is refused. Its center could be a NaN, which a P may not hold.
  if not weight.is_finite() { return Source { position: a.position, weight } }

  share = b.weight / weight
  position = P.from_axes(axis => between(a.position.along(axis), b.position.along(axis), share))
  Source { position, weight }
}

// Returns the number that's a share of the way from a to b. Unlike a sum of weights times
// coordinates, this doesn't overflow, and it leaves coincident points exactly where they are.
fn between(a: F64, b: F64, share: F64) -> F64 {
  // The clamp only undoes rounding, which could put the center just outside its group.
  (a * (1.0 - share) + b * share).clamp(min(a, b), max(a, b))
}

// The rest of this file is only for claims.

// Neither sign cancels the other. Each has a total just when some member has that sign, and that
// total is at least as heavy as any one of them.
pub spec fn Totals.keep_signs_of(self, sources: [Source<P>], members: [Int]) -> Bool {
  opaque
  keeps_sign(@positive, :positive, sources, members)
    and keeps_sign(@negative, :negative, sources, members)
}

pub spec fn Totals.outweigh(self, a: Totals<P>, b: Totals<P>) -> Bool {
  outweighs(@positive, a.positive, b.positive, :positive)
    and outweighs(@negative, a.negative, b.negative, :negative)
}

// If two weights have this sign, their total is at least as heavy as either.
spec fn outweighs<P: Position>(
  total: Source<P>?,
  a: Source<P>?,
  b: Source<P>?,
  sign: Sign,
) -> Bool {
  if (a is none or heaviness(a, sign) > 0.0) and (b is none or heaviness(b, sign) > 0.0) {
    (total is none) == (a is none and b is none)
      and heaviness(total, sign) >= heaviness(a, sign)
      and heaviness(total, sign) >= heaviness(b, sign)
  }
}

pub spec type Sign = positive | negative

pub spec fn keeps_sign<P: Position>(
  total: Source<P>?,
  sign: Sign,
  sources: [Source<P>],
  members: [Int],
) -> Bool {
  (total is not none) == (any index in members { heaviness(sources.get(index), sign) > 0.0 })
    and (total is none or heaviness(total, sign) > 0.0)
    and every index in members {
      not heaviness(sources.get(index), sign) > heaviness(total, sign)
    }
}

// How far a weight is from 0, in the direction of a sign.
pub spec fn heaviness<P: Position>(source: Source<P>?, sign: Sign) -> F64 {
  weight = source?.weight else return 0.0
  if sign is :positive { weight } else { -weight }
}
