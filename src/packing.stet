// Fitting the pinned pieces that may go anywhere into the gaps between those that have a page.
// Where they only just fit, random moves can miss the way, so this tries the ways one by one.
//
// It only gives the search somewhere to start, and knows nothing of a recipe's rules.
import ./layout { Listing, Run, Shape }
import ./piece { Pages }

// It gives up after this many, which takes about a tenth of a second.
const max_dead_ends = 100_000

// A run, by its first piece.
data Block { first: Listing, shape: Shape }

// Returns the runs' first pieces in an order that fits. If it finds none, those that have no page
// come last.
pub fn arrange(pinned: [Run], page_count: Pages) -> List<Listing> {
  by_page = pinned.sorted_by(run => run[0].pinned_page else page_count + 1)
  unpacked = by_page.map(run => run[0])
  fits_already = layout.paginate(by_page.flat_map(run => run), page_count) is not none
  if fits_already or not layout.has_room_for_runs(pinned, page_count) { return unpacked }

  blocks = by_page.map(run => Block { first: run[0], shape: Shape(run) })
  var packer = Packer {
    page_count,
    fixed: blocks.filter(block => block.first.pinned_page is not none),
    piles: blocks
      .filter(block => block.first.pinned_page is none)
      .sorted_by(block => (-block.shape.pages, block.shape.awkward_side is none))
      .group_by(block => (block.shape.pages, block.shape.awkward_side))
      .values(),
  }

  spare = page_count - blocks.sum(block => block.shape.pages)
  if not packer.fill(page: 1, next_fixed: 0, spare: spare) { return unpacked }
  packer.order.map(block => block.first)
}

type Packer {
  page_count: Int,
  fixed: List<Block>,        // The runs that have a page, in the order of their pages.
  piles: List<List<Block>>,  // The others that are still to place, by shape, longest first.
  order: List<Block> = [],
  dead_ends: Set<(Int, List<Int>)> = Set(),  // Each is a page, and the size of each pile.
}

// Places all that's left from this page on, with at most `spare` blank pages. If it can't, it
// leaves the order and the piles as they were.
// allow(may-not-terminate): each call places another run, and there are at most 1,000
fn Packer.fill(edit self, page: Int, next_fixed: Size, spare: Int) -> Bool {
  situation = (page, @piles.map(pile => pile.size))
  if spare < 0 or @dead_ends.has(situation) or @dead_ends.size >= max_dead_ends { return false }

  gap_end: Int = @fixed.get(next_fixed)?.first.pinned_page else (@page_count + 1)
  for at in 0..@piles.size {
    block = @piles[at].last() else continue
    blanks = if block.shape.needs_blank_from(page) { 1 } else { 0 }
    next_page = page + blanks + block.shape.pages
    if next_page > gap_end { continue }

    move_last(edit @piles[at], edit @order)
    if @fill(next_page, next_fixed, spare - blanks) { return true }
    move_last(edit @order, edit @piles[at])
  }

  // The rest of this gap stays blank.
  if @fixed.get(next_fixed) is some(block) {
    @order.push(block)
    if @fill(gap_end + block.shape.pages, next_fixed + 1, spare - (gap_end - page)) { return true }
    _ = @order.pop()
  } else if @piles.all(pile => pile.is_empty()) {
    return true
  }

  @dead_ends.add(situation)
  false
}

fn move_last(edit from: List<Block>, edit to: List<Block>) {
  to.push(from.pop() else panic("there's a run to move"))
}
