// Fitting the pinned blocks that may go anywhere into the gaps between those that have a page.
// Where they only just fit, random moves can miss the way, so this tries the ways one by one.
//
// It only gives the search somewhere to start, and knows nothing of a recipe's rules.
import ../layout { Footprint, ListedBlock }
import ../piece { Pages }

// It gives up after this many, which takes about a tenth of a second.
const max_dead_ends = 100_000

// Returns the blocks' positions in `pinned`, in an order that fits. If it finds none, those that
// have no page come last.
pub fn arrange(pinned: [ListedBlock], page_count: Pages) -> List<Size> {
  by_page = List
    .filled_by(pinned.size, at => Size(at))
    .sorted_by(block => pinned[block][0].pinned_page else page_count + 1)
  fits_already = layout.paginate(by_page.flat_map(block => pinned[block]), page_count) is not none
  if fits_already or not layout.has_room_for_blocks(pinned, page_count) { return by_page }

  footprints = pinned.map(block => Footprint(block))
  var packer = Packer {
    page_count,
    footprints,
    fixed: by_page.filter(block => footprints[block].pinned_page is not none),
    piles: by_page
      .filter(block => footprints[block].pinned_page is none)
      .sorted_by(block => (-footprints[block].pages, footprints[block].awkward_side is none))
      .group_by(block => (footprints[block].pages, footprints[block].awkward_side))
      .values(),
  }

  spare = page_count - footprints.sum(it => it.pages)
  if packer.fill(page: 1, next_fixed: 0, spare: spare) { packer.order } else { by_page }
}

type Packer {
  page_count: Int,
  footprints: List<Footprint>,
  fixed: List<Size>,        // The blocks that have a page, in the order of their pages.
  piles: List<List<Size>>,  // The others that are still to place, by footprint, longest first.
  order: List<Size> = [],
  dead_ends: Set<(Int, List<Int>)> = Set(),  // Each is a page, and the size of each pile.
}

// Places all that's left from this page on, with at most `spare` blank pages. If it can't, it
// leaves the order and the piles as they were.
// allow(may-not-terminate): each call places another block, and there are at most 1,000
fn Packer.fill(edit self, page: Int, next_fixed: Size, spare: Int) -> Bool {
  situation = (page, @piles.map(pile => pile.size))
  if spare < 0 or @dead_ends.has(situation) or @dead_ends.size >= max_dead_ends { return false }

  gap_end = @gap_end(next_fixed)
  for at in 0..@piles.size {
    footprint = @footprints[@piles[at].last() else continue]
    next_page = footprint.next_page_from(page)
    if next_page > gap_end { continue }

    blanks = next_page - page - footprint.pages
    move_last(edit @piles[at], edit @order)
    if @fill(next_page, next_fixed, spare - blanks) { return true }
    move_last(edit @order, edit @piles[at])
  }

  // The rest of this gap stays blank.
  if @fixed.get(next_fixed) is some(block) {
    // Unlike `next_page_from`, this leaves out a blank page that a set needs for starting on its
    // awkward side, so the search may have to mend the order. Counting it would change proposals.
    next_page = gap_end + @footprints[block].pages
    @order.push(block)
    if @fill(next_page, next_fixed + 1, spare - (gap_end - page)) { return true }
    _ = @order.pop()
  } else if @piles.all(pile => pile.is_empty()) {
    return true
  }

  @dead_ends.add(situation)
  false
}

// The page just after the gap that comes before this fixed block, or after the last gap.
fn Packer.gap_end(self, next_fixed: Size) -> Int {
  block = @fixed.get(next_fixed) else return @page_count + 1
  @footprints[block].pinned_page else panic("a fixed block has a page")
}

fn move_last(edit from: List<Size>, edit to: List<Size>) {
  to.push(from.pop() else panic("there's a block to move"))
}
