// Giving page numbers to a running order. Page 1 is a right page, so the left pages are even.
import json { Json }
import ./piece { Pages, SetLabel, Title }

// What a contents list says about a piece.
pub data Listing {
  id: Text,
  title: Title,
  author: Title,
  pages: Pages,
  facing: Bool,
  pinned_page: Pages?,
  set: SetLabel? = none,
}

// A line of a contents list, which is a piece or a run of blank pages.
pub data Line { first_page: Int, last_page: Int, piece: Listing? }

pub Line is Json { writes_null = true }

spec fn Listing.may_start_on(self, page: Int) -> Bool {
  (not @facing or page % 2 == 0) and (@pinned_page is none or @pinned_page == page)
}

spec fn Line.is_sound(self) -> Bool {
  @first_page <= @last_page
    and if @piece is some(piece) {
      @last_page - @first_page + 1 == piece.pages and piece.may_start_on(@first_page)
    }
}

// Each line begins where the last one ended, from page 1 to `last_page`.
spec fn runs_to(lines: [Line], last_page: Int) -> Bool {
  if lines.is_empty() { return last_page == 0 }
  lines[0].first_page == 1
    and lines[lines.size - 1].last_page == last_page
    and every i in 1..lines.size { lines[i].first_page == lines[i - 1].last_page + 1 }
}

pub spec fn is_paginated(lines: [Line], order: [Listing], page_count: Int) -> Bool {
  runs_to(lines, page_count)
    and lines.sum(line => line.last_page - line.first_page + 1) == page_count
    and lines.filter_map(line => line.piece) == order
    and every line in lines { line.is_sound() }
}

// The pieces could start on these pages.
pub spec fn could_start_on(order: [Listing], starts: [Int], page_count: Int) -> Bool {
  starts.size == order.size and every i in 0..order.size {
    starts[i] >= (if i == 0 { 1 } else { starts[i - 1] + order[i - 1].pages })
      and order[i].may_start_on(starts[i])
      and starts[i] + order[i].pages - 1 <= page_count
  }
}

spec fn Listing.fits_pin(self, page_count: Int) -> Bool {
  if @pinned_page is some(page) { @may_start_on(page) and page + @pages - 1 <= page_count }
}

spec fn Listing.avoids(self, other: Listing) -> Bool {
  if @pinned_page is some(ours) and other.pinned_page is some(theirs) {
    ours + @pages <= theirs or theirs + other.pages <= ours
  }
}

// Each piece that's pinned to a page could start there, and no two of them would share a page.
spec fn pins_agree(pieces: [Listing], page_count: Int) -> Bool {
  (every piece in pieces { piece.fits_pin(page_count) }) and every later in 0..pieces.size {
    every earlier in 0..later { pieces[earlier].avoids(pieces[later]) }
  }
}

// Starts each piece as early as it can, and fills the gaps with blank pages. Returns none if the
// pieces don't fit in this order.
pub fn paginate(order: [Listing], page_count: Pages) -> List<Line>? {
  claim if result is some(lines) { is_paginated(lines, order, page_count) }
  claim if result is not none { pins_agree(order, page_count) }
  claim every starts: List<Int> {
    if could_start_on(order, starts, page_count) { result is not none }
  }

  var lines = List<Line>(), next_page = 1
  for at, piece in order {
    invariant 1 <= next_page <= page_count + 1 and is_paginated(lines, order[..at], next_page - 1)
    invariant pins_agree(order[..at], next_page - 1)
    invariant every starts: List<Int> {
      if could_start_on(order, starts, page_count) and at < order.size { next_page <= starts[at] }
    }

    first_page: Int =
      piece.pinned_page else (if piece.facing { next_page.round_up(2) } else { next_page })
    last_page = first_page + piece.pages - 1
    is_split = piece.facing and first_page % 2 == 1
    if first_page < next_page or last_page > page_count or is_split { return none }

    if first_page > next_page { lines.push(blank(next_page, first_page - 1)) }
    lines.push(Line { first_page, last_page, piece })
    next_page = last_page + 1
  }

  if next_page <= page_count { lines.push(blank(next_page, page_count)) }
  lines
}

fn blank(first_page: Int, last_page: Int) -> Line { Line { first_page, last_page, piece: none } }

// Whether the pinned pages can be kept, and the issue is long enough for all of the pieces.
fn has_room_for(pieces: [Listing], page_count: Pages) -> Bool {
  claim result
    == (pins_agree(pieces, page_count) and pieces.sum(piece => piece.pages) <= page_count)

  fixed = pieces.filter(piece => piece.pinned_page is not none)
  prove pins_agree(fixed, page_count) == pins_agree(pieces, page_count)
  in_order = fixed.sorted_by(piece => piece.pinned_page else 1)
  prove if pins_agree(in_order, page_count) {
    could_start_on(in_order, in_order.map(piece => Int(piece.pinned_page else 1)), page_count)
  }

  paginate(in_order, page_count) is not none and pieces.sum(piece => Int(piece.pages)) <= page_count
}

// ## Blocks

// A `piece.Block`, as a contents list has it. Pagination needs this shape because a pinned page
// comes from a recipe, so a Listing has one and a Piece doesn't. Only the first piece can be
// pinned.
pub type ListedBlock = List<Listing> where it.size >= 1

spec fn page_after(pieces: [Listing], first_page: Int) -> Int {
  claim result >= first_page + pieces.size

  last = pieces.last() else return first_page
  page = page_after(pieces[..pieces.size - 1], first_page)
  page + last.pages + if last.facing and page % 2 == 1 { 1 } else { 0 }
}

// How many pages the pieces take from this one on, with the blank ones that facing pieces need.
pub fn span(pieces: [Listing], first_page: Pages) -> Int {
  claim first_page + result == page_after(pieces, first_page)

  var page: Int = first_page
  for piece in pieces {
    page = (if piece.facing { page.round_up(2) } else { page }) + piece.pages
  }

  page - first_page
}

pub type Side = left | right

// All that the search needs to know of a block to work out its pages, without visiting its pieces.
pub data Footprint {
  pages: Int,           // The fewest that it can take.
  awkward_side: Side?,  // If it has a facing piece, it takes one more page from one side.
  has_blanks: Bool,     // It's a set that needs a blank page wherever it starts.

  // These are its first piece's.
  facing: Bool,
  pinned_page: Int?,
}

pub fn Footprint.new(block: ListedBlock) -> Footprint {
  (left, right) = (span(block, 2), span(block, 1))
  pages = min(left, right)
  Footprint {
    pages,
    awkward_side: if left > right { :left } else if right > left { :right } else { none },
    has_blanks: pages > block.sum(piece => Int(piece.pages)),
    facing: block[0].facing,
    pinned_page: block[0].pinned_page,
  }
}

pub fn Footprint.needs_blank_from(self, page: Int) -> Bool {
  @awkward_side is some(side) and (side is :right) == (page % 2 == 1)
}

// The page just after its end, if it's laid out from this one.
pub fn Footprint.next_page_from(self, page: Int) -> Int {
  page + @pages + if @needs_blank_from(page) { 1 } else { 0 }
}

// A block's blank pages only count if it's pinned to a page.
spec fn pinned_length(block: ListedBlock) -> Int {
  page = block[0].pinned_page else return block.sum(piece => piece.pages)
  page_after(block, page) - page
}

// Each block that's pinned to a page could start there, no two of them would share a page, and the
// issue is long enough for all of the blocks.
pub spec fn blocks_have_room(blocks: [ListedBlock], page_count: Int) -> Bool {
  blocks.sum(block => pinned_length(block)) <= page_count and every at, block in blocks {
    if block[0].pinned_page is some(ours) {
      block[0].may_start_on(ours)
        and page_after(block, ours) - 1 <= page_count
        and every earlier in 0..at {
          if blocks[earlier][0].pinned_page is some(theirs) {
            page_after(block, ours) <= theirs or page_after(blocks[earlier], theirs) <= ours
          }
        }
    }
  }
}

pub fn has_room_for_blocks(blocks: [ListedBlock], page_count: Pages) -> Bool {
  claim result == blocks_have_room(blocks, page_count)

  // One long piece stands in for each block.
  var stand_ins = List<Listing>()
  for at, block in blocks {
    invariant stand_ins.size == at and every done, stand_in in stand_ins {
      stand_in.pages == pinned_length(blocks[done])
        and stand_in.facing == blocks[done][0].facing
        and stand_in.pinned_page == blocks[done][0].pinned_page
    }

    invariant stand_ins.sum(it => it.pages) == blocks[..at].sum(it => pinned_length(it))

    length = if block[0].pinned_page is some(page) {
      span(block, page)
    } else {
      block.sum(piece => Int(piece.pages))
    }

    pages = Pages.of(length) else return false
    stand_ins.push(Listing { ..block[0], pages })
  }

  has_room_for(stand_ins, page_count)
}
