// What a query asks of a tree.
import ./cutoffs { Cutoff, no_cutoff }
import ./layout { Layout }
import ./space { Position, Theta }

// What a batch's queries share.
pub data Settings { theta: Theta, cutoff: Cutoff }

// The walks ask this at every node, and `<` takes one branch on floats where `!=` takes two.
pub inline fn Settings.has_cutoff(self) -> Bool { @cutoff < no_cutoff }

// The source that a query is about, which has no influence on it.
//
// If the query is made from that source's own place, it's known by its index. The squares that have
// it then contain the query, so they're opened anyway. If it's tried somewhere else, the walk has
// to pick those squares out, so it's known by its slot in the tree's order.
pub type Own = nobody | in_place(Int) | tried(Size)

pub data Query<P: Position> { position: P, settings: Settings, own: Own = :nobody }

// Returns the index of the source that the query is about.
pub fn Query.own_index(self, tree: Layout<P>) -> Int? {
  match @own {
    :nobody => none
    :in_place(index) => index
    :tried(slot) => tree.order.get(slot)
  }
}

// Whether the query makes sense for this tree.
pub spec fn Query.fits(self, tree: Layout<P>) -> Bool {
  space.is_finite(@position) and match @own {
    :nobody => true
    :in_place(index) => @is_at_source(tree, index)
    :tried(slot) => slot < tree.order.size
  }
}

pub spec fn Query.is_at_source(self, tree: Layout<P>, index: Int) -> Bool {
  0 <= index < tree.sources.size and identical(@position, tree.sources[index].position)
}

// The same query, but about no source.
pub spec fn Query.for_nobody(self) -> Query<P> {
  Query { position: @position, settings: @settings }
}
