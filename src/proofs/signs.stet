// Why a group's totals keep its members' signs apart, in whatever order they're combined.
part of weights

pub proof fn keeps_signs_of_one<P: Position>(sources: [Source<P>], index: Int) {
  require 0 <= index < sources.size
  claim totals_of(sources[index]).keep_signs_of(sources, [index])
}

pub proof fn combining_keeps_signs<P: Position>(
  a: Totals<P>,
  b: Totals<P>,
  combined: Totals<P>,
  sources: [Source<P>],
  first: [Int],
  second: [Int],
) {
  require a.keep_signs_of(sources, first), b.keep_signs_of(sources, second), combined.outweigh(a, b)
  claim combined.keep_signs_of(sources, first + second)
}
