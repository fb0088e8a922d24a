import vectors { Vec2, Vec3 }
import ./samples { Sample }
import ./weights { Source }

fn check_slots<P: Position>(sources: [Source<P>]) {
  tree = Layout.new(sources)
  for slot, index in tree.order { expect slot_of(tree, index) == slot }
}

test "each source is found where it is in the order" (sample: Sample) {
  check_slots(samples.sources<Vec2<F64>>(sample))
  check_slots(samples.sources<Vec3<F32>>(sample))
}
