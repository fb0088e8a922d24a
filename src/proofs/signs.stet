// Why a group's totals keep its members' signs apart, in whatever order they're combined.
part of weights

pub proof fn keeps_signs_of_one<P: Position>(sources: [Source<P>], index: Int) {
  require 0 <= index < sources.size
  claim totals_of(sources[index]).keep_signs_of(sources, [index])
}

pub proof fn combining_keeps_signs<P: Position>(
  a: Totals<P>,
  b: Totals<P>,
  sources: [Source<P>],
  first: [Int],
  second: [Int],
) {
  require a.keep_signs_of(sources, first), b.keep_signs_of(sources, second)
  claim combine(a, b).keep_signs_of(sources, first + second)

  merging_keeps_sign(a.positive, b.positive, :positive, sources, first, second)
  merging_keeps_sign(a.negative, b.negative, :negative, sources, first, second)
}

proof fn merging_keeps_sign<P: Position>(
  a: Source<P>?,
  b: Source<P>?,
  sign: Sign,
  sources: [Source<P>],
  first: [Int],
  second: [Int],
) {
  require keeps_sign(a, sign, sources, first), keeps_sign(b, sign, sources, second)
  claim keeps_sign(merge(a, b), sign, sources, first + second)

  merging_adds_weight(a, b, sign)
}

proof fn merging_adds_weight<P: Position>(a: Source<P>?, b: Source<P>?, sign: Sign) {
  require a is none or heaviness(a, sign) > 0.0, b is none or heaviness(b, sign) > 0.0
  claim (merge(a, b) is none) == (a is none and b is none)
  claim heaviness(merge(a, b), sign) >= heaviness(a, sign)
  claim heaviness(merge(a, b), sign) >= heaviness(b, sign)
}
