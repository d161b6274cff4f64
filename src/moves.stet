// Moving a piece within a proposal.
import error
import json { Json }

// With no `before`, the piece goes last.
data Move is Json { piece: Text, before: Text? }

// The running order that the move makes, whether or not a recipe would allow it.
fn Move.applied_to(self, order: [Text]) -> List<Text> {
  claim succeeds
    == (order.has(@piece) and if @before is some(next) { next != @piece and order.has(next) })
  claim if succeeds { @is_made_in(result) }
  claim if succeeds {
    result.filter(id => id != @piece) == order.filter(id => id != @piece)
  }

  // No piece is lost, gained or printed twice.
  claim if succeeds { is_permutation(result, order) }

  from = error.check_field("piece", order.find(@piece), "isn't in the proposal")
  var moved = copy order
  piece = moved.remove(from)
  prove moved.filter(id => id != @piece) == order.filter(id => id != @piece)
  to = if @before is some(next) {
    place = if next == piece { none } else { moved.find(next) }
    error.check_field("before", place, "must be another piece in the proposal")
  } else {
    moved.size
  }

  moved.insert(to, piece)
  moved
}

spec fn Move.is_made_in(self, order: [Text]) -> Bool {
  any at, id in order { id == @piece and order.get(at + 1) == @before }
}
