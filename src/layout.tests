import random { Rng }

fn listing(id: Str, pages: Pages, facing: Bool = false, pinned_page: Pages? = none) -> Listing {
  Listing { id, title: "Title", author: "Author", pages, facing, pinned_page }
}

// Draws the issue with a letter for each page, and a dot for a blank one.
fn drawn(order: [Listing], page_count: Pages) -> Text? {
  lines = try paginate(order, page_count)
  lines.map(line => (line.piece?.id else ".").repeat(line.last_page - line.first_page + 1)).join("")
}

test "pages that are left over are blank" {
  expect drawn([], 3) == "..."
  expect drawn([listing("a", 2), listing("b", 1)], 5) == "aab.."
  expect drawn([listing("a", 2), listing("b", 1)], 3) == "aab"
  expect drawn([listing("a", 2), listing("b", 1)], 2) is none
}

test "a facing poem waits for a left page" {
  poem = listing("p", 2, facing: true)
  expect drawn([poem], 4) == ".pp."
  expect drawn([listing("a", 1), poem], 3) == "app"
  expect drawn([listing("a", 2), poem], 5) == "aa.pp"
  expect drawn([listing("a", 2), poem], 4) is none
}

test "a pinned piece stays on its page" {
  expect drawn([listing("a", 1), listing("b", 2, pinned_page: 4)], 6) == "a..bb."
  expect drawn([listing("a", 4), listing("b", 2, pinned_page: 4)], 9) is none
  expect drawn([listing("p", 2, facing: true, pinned_page: 3)], 9) is none
}

test "pins have room in whatever order they're listed, if they share no page" {
  (early, late) = (listing("a", 2, pinned_page: 1), listing("b", 2, pinned_page: 3))
  expect has_room_for([late, listing("c", 1), early], 5)
  expect not has_room_for([late, listing("c", 2), early], 5)
  expect not has_room_for([late, listing("c", 1, pinned_page: 4)], 9)
  expect not has_room_for([late, listing("c", 1, pinned_page: 3)], 9)
}

test "a set that's pinned to a page takes every page to its end, blank ones too" {
  set: ListedBlock = [listing("a", 1, pinned_page: 2), listing("f", 2, facing: true)]
  expect has_room_for_blocks([set, [listing("c", 1, pinned_page: 1)]], 5)
  expect has_room_for_blocks([set, [listing("c", 1)]], 5)
  expect not has_room_for_blocks([set], 4)
  expect not has_room_for_blocks([set, [listing("c", 1, pinned_page: each(2, 3, 4, 5))]], 9)
  expect not has_room_for_blocks([set, [listing("b", 1)], [listing("c", 1)]], 5)
}

test "every piece of a set that may go anywhere counts toward the pinned length" {
  expect has_room_for_blocks([[listing("a", 1), listing("b", 999)]], 1_000)
  expect not has_room_for_blocks([[listing("a", 1), listing("b", 999)]], 999)
  expect not has_room_for_blocks([[listing("a", 1_000), listing("b", 1_000)]], 1_000)
}

fn random_block(edit rng: Rng) -> ListedBlock {
  List.filled_by(1 + rng.below(5), _ => {
    if rng.chance(0.4) { listing("f", 2, facing: true) } else { listing("a", 1 + rng.below(3)) }
  })
}

// Otherwise a good recipe would be refused, or a proposal couldn't be withdrawn.
test "blocks that fill an issue exactly, as their footprints say, have room as pins" (seed: u32) {
  var rng = random.new(seed), blocks = List<ListedBlock>(), page = 1
  for _ in 0..4 {
    var block = random_block(edit rng)
    if rng.chance(0.5) {
      block[0].pinned_page = if block[0].facing { page.round_up(2) } else { page }
    }

    page = Footprint(block).next_page_from(page)
    blocks.push(block)
  }

  order = blocks.flat_map(block => block)
  expect paginate(order, page - 1) is not none and paginate(order, page - 2) is none
  rng.shuffle(edit blocks)
  expect has_room_for_blocks(blocks, page - 1)
}
