// Fitting the pinned pieces that may go anywhere into the gaps between those that have a page.
// Where they only just fit, random moves can miss the way, so this tries the ways one by one.
//
// It only gives the search somewhere to start, and knows nothing of a recipe's rules.
import ./layout { Listing }
import ./piece { Pages }

// It gives up after this many, which takes about a tenth of a second.
const max_dead_ends = 100_000

// Returns the pieces in an order that fits. If it finds none, those that have no page come last.
pub fn arrange(pinned: [Listing], page_count: Pages) -> List<Listing> {
  by_page = pinned.sorted_by(piece => piece.pinned_page else page_count + 1)
  fits_already = layout.paginate(by_page, page_count) is not none
  if fits_already or not layout.has_room_for(pinned, page_count) { return by_page }

  loose = pinned.filter(piece => piece.pinned_page is none)
  var packer = Packer {
    page_count,
    fixed: by_page.filter(piece => piece.pinned_page is not none),
    piles: loose
      .sorted_by(piece => (-piece.pages, not piece.facing))
      .group_by(piece => (piece.pages, piece.facing))
      .values(),
  }

  spare = page_count - pinned.sum(piece => Int(piece.pages))
  if packer.fill(page: 1, next_fixed: 0, spare: spare) { packer.order } else { by_page }
}

type Packer {
  page_count: Int,
  fixed: List<Listing>,        // The pieces that have a page, in the order of their pages.
  piles: List<List<Listing>>,  // The others that are still to place, by shape, longest first.
  order: List<Listing> = [],
  dead_ends: Set<(Int, List<Int>)> = Set(),  // Each is a page, and the size of each pile.
}

// Places all that's left from this page on, with at most `spare` blank pages. If it can't, it
// leaves the order and the piles as they were.
// allow(may-not-terminate): each call places another piece, and there are at most 1,000
fn Packer.fill(edit self, page: Int, next_fixed: Size, spare: Int) -> Bool {
  situation = (page, @piles.map(pile => pile.size))
  if spare < 0 or @dead_ends.has(situation) or @dead_ends.size >= max_dead_ends { return false }

  gap_end: Int = @fixed.get(next_fixed)?.pinned_page else (@page_count + 1)
  for at in 0..@piles.size {
    piece = @piles[at].last() else continue
    first_page = if piece.facing { page.round_up(2) } else { page }
    next_page = first_page + piece.pages
    if next_page > gap_end { continue }

    move_last(edit @piles[at], edit @order)
    if @fill(next_page, next_fixed, spare - (first_page - page)) { return true }
    move_last(edit @order, edit @piles[at])
  }

  // The rest of this gap stays blank.
  if @fixed.get(next_fixed) is some(piece) {
    @order.push(piece)
    if @fill(gap_end + piece.pages, next_fixed + 1, spare - (gap_end - page)) { return true }
    _ = @order.pop()
  } else if @piles.all(pile => pile.is_empty()) {
    return true
  }

  @dead_ends.add(situation)
  false
}

fn move_last(edit from: List<Listing>, edit to: List<Listing>) {
  to.push(from.pop() else panic("there's a piece to move"))
}
