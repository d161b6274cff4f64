fn listing(id: Str, pages: Pages, facing: Bool = false, pinned_page: Pages? = none) -> Listing {
  Listing { id, title: "Title", author: "Author", pages, facing, pinned_page }
}

// Draws the issue with a letter for each page, and a dot for a blank one.
fn drawn(order: [Listing], page_count: Pages) -> Text? {
  lines = try paginate(order, page_count)
  lines.map(line => (line.piece?.id else ".").repeat(line.last_page - line.first_page + 1)).join("")
}

test "pages that are left over are blank" {
  expect drawn([], 3) == "..."
  expect drawn([listing("a", 2), listing("b", 1)], 5) == "aab.."
  expect drawn([listing("a", 2), listing("b", 1)], 3) == "aab"
  expect drawn([listing("a", 2), listing("b", 1)], 2) is none
}

test "a facing poem waits for a left page" {
  poem = listing("p", 2, facing: true)
  expect drawn([poem], 4) == ".pp."
  expect drawn([listing("a", 1), poem], 3) == "app"
  expect drawn([listing("a", 2), poem], 5) == "aa.pp"
  expect drawn([listing("a", 2), poem], 4) is none
}

test "a pinned piece stays on its page" {
  expect drawn([listing("a", 1), listing("b", 2, pinned_page: 4)], 6) == "a..bb."
  expect drawn([listing("a", 4), listing("b", 2, pinned_page: 4)], 9) is none
  expect drawn([listing("p", 2, facing: true, pinned_page: 3)], 9) is none
}

test "pins have room in whatever order they're listed, if they share no page" {
  (early, late) = (listing("a", 2, pinned_page: 1), listing("b", 2, pinned_page: 3))
  expect has_room_for([late, listing("c", 1), early], 5)
  expect not has_room_for([late, listing("c", 2), early], 5)
  expect not has_room_for([late, listing("c", 1, pinned_page: 4)], 9)
  expect not has_room_for([late, listing("c", 1, pinned_page: 3)], 9)
}
