// Decides which squares a query takes as one, and which sources it takes singly.
import ./layout { Layout }
import ./space { Position, Theta }

// If the query is for one of the sources, `own` is its index.
pub data Query<P: Position> { position: P, theta: Theta, own: Int? = none }

// `groups` has indexes of cells, and `singles` has indexes of sources.
pub data Plan { groups: List<Int>, singles: List<Int> }

pub fn plan<P: Position>(tree: Layout<P>, query: Query<P>) -> Plan {
  var groups = List<Int>(), singles = List<Int>(), at = 0
  while at < tree.cells.size {
    cell = tree.cells[at]

    // A lone source is always exact, so it isn't recorded as a group.
    if cell.end - cell.start > 1 and cell.square.looks_small(query.position, query.theta) {
      groups.push(at)
      at = cell.next
      continue
    }

    if tree.is_leaf(at) {
      for index in tree.members(at) {
        if index != query.own { singles.push(index) }
      }
    }

    at += 1
  }

  Plan { groups, singles }
}
