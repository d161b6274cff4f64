import ./samples { as_set, sample, tagged, written_by }

fn assess(demand: Str, order: [Piece]) -> Shortfall {
  json.decode_strict<Demand>(demand).assess(order, 10)
}

fn poem(id: Str, pages: Pages = 1) -> Piece { tagged(sample(id, pages), "form", ["poem"]) }

test "a quota counts the pieces that match, or their pages" {
  order = [poem("a", 3), sample("b", 2), tagged(poem("c"), "mood", ["dark"])]
  poems = `"type":"quota","of":{"fields":{"form":"poem"}}`
  expect assess("\{{poems},\"at_least\":2,\"at_most\":2}", order).misses == 0
  expect assess("\{{poems},\"at_least\":5}", order) == Shortfall { misses: 3, found: 2 }
  expect assess("\{{poems},\"at_most\":3,\"unit\":\"pages\"}", order)
    == Shortfall { misses: 1, found: 4 }
  expect assess(`{"type":"quota","of":{"fields":{"form":"poem","mood":"dark"}}}`, order).found == 1
  expect assess(`{"type":"quota","of":{"piece":"b"}}`, order).found == 1
  expect assess(`{"type":"quota","at_least":1}`, []).misses == 1
}

test "a quota that nothing could meet is refused" {
  expect json.try_decode<Demand>(`{"type":"quota","at_least":3,"at_most":2}`) is none
}

test "two kinds of piece are kept apart in either order" {
  demand = `{"type":"apart","pairs":{"matching":[{"piece":"x"},{"fields":{"form":"poem"}}]}}`
  expect assess(demand, [poem("a"), sample("x"), poem("b")]).too_close == [("a", "x"), ("x", "b")]
  expect assess(demand, [poem("a"), poem("b"), sample("c"), sample("x")]).misses == 0
  expect assess(demand, [poem("x")]).misses == 0  // A piece doesn't clash with itself.
}

test "a distance counts the pieces between" {
  demand = `{"type":"apart","pairs":{"same_value":"theme"},"distance":{"pieces_between":2}}`
  (a, b) = (tagged(sample("a"), "theme", ["sea", "war"]), tagged(sample("b"), "theme", ["war"]))
  expect assess(demand, [a, sample("c", 5), b]).too_close == [("a", "b")]
  expect assess(demand, [a, sample("c"), sample("d"), b]).misses == 0
}

test "a piece that clashes with several is one miss, and is paired with the nearest" {
  demand = `{"type":"apart","pairs":{"same_value":"theme"},"distance":"whole_issue"}`
  order = [
    tagged(sample("a"), "theme", ["sea"]),
    tagged(sample("b"), "theme", ["war"]),
    tagged(sample("c"), "theme", ["sea", "war"]),
    tagged(sample("d"), "theme", ["war", "sea"]),
  ]
  expect assess(demand, order) == Shortfall { misses: 2, too_close: [("b", "c"), ("c", "d")] }
}

test "an author is the same whatever the case of their name" {
  demand = `{"type":"apart","pairs":"same_author","distance":"whole_issue"}`
  order = [written_by(sample("a"), "Éva Kun"), sample("b"), written_by(sample("c"), " éva kun")]
  expect assess(demand, order).too_close == [("a", "c")]
}

test "the blank pages are those that no piece takes" {
  expect assess(`{"type":"blank_pages","at_most":3}`, [sample("a", 7)]).misses == 0
  expect assess(`{"type":"blank_pages","at_most":3}`, [sample("a", 6)])
    == Shortfall { misses: 1, found: 4 }
}

fn poem_by_pat(id: Str) -> Piece { written_by(poem(id), "Pat") }

test "a set's pieces clash with those outside it, but never with each other" {
  pairs = each(`"same_author"`, `{"same_value":"form"}`, `{"matching":[{},{}]}`)
  anywhere = "\{\"type\":\"apart\",\"pairs\":{pairs},\"distance\":\"whole_issue\"}"
  adjacent = "\{\"type\":\"apart\",\"pairs\":{pairs}}"
  ab = as_set("ab", [poem_by_pat("a"), poem_by_pat("b")])
  xy = as_set("xy", [poem_by_pat("x"), poem_by_pat("y")])
  c: List<Piece> = [poem_by_pat("c")]
  expect assess(anywhere, ab).misses == 0
  expect assess(anywhere, ab + c).too_close == [("b", "c")]
  expect assess(anywhere, c + ab).too_close == [("c", "a"), ("c", "b")]
  expect assess(anywhere, ab + xy).too_close == [("b", "x"), ("b", "y")]
  expect assess(adjacent, c + ab).too_close == [("c", "a")]
}

test "each piece of a set counts as a piece between others, and toward a quota" {
  order: List<Piece> = [poem("a")] + as_set("xy", [sample("x"), sample("y")]) + [poem("b")]
  demand = `{"type":"apart","pairs":{"same_value":"form"},"distance":{"pieces_between":2}}`
  expect assess(demand, order).misses == 0
  expect assess(demand.replace("2", "3"), order).too_close == [("a", "b")]
  expect assess(`{"type":"quota"}`, order).found == 4
}
