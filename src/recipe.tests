import ./samples { as_set, sample, written_by }

fn recipe_of(text: Str) -> Recipe { json.decode_strict<Recipe>(text) }

test "a pinned piece has to be there, on its page" {
  recipe = recipe_of(`{"pages":6,"pins":[{"piece":"a","page":3},{"piece":"b"}]}`)
  (a, b) = (sample("a", 2), sample("b"))
  expect recipe.compose([b, a]) is some(contents)
    and contents.lines.map(line => line.first_page) == [1, 2, 3, 5]
  expect recipe.compose([a]) is none
  expect recipe.compose([b]) is none
  expect recipe.compose([b, sample("c", 2), a]) is none
}

test "a piece can't appear twice, or be pinned twice" {
  expect recipe_of(`{"pages":6}`).compose([sample("a"), sample("b"), sample("a")]) is none
  expect json.try_decode<Recipe>(`{"pages":6,"pins":[{"piece":"a","page":3},{"piece":"a"}]}`)
    is none
}

test "a firm rule refuses an order, and a preference is only named" {
  recipe = recipe_of("""
    \{"pages": 4, "rules": [
      \{"name": "two pieces", "firm": true, "type": "quota", "at_least": 2},
      \{"name": "new voices", "firm": false, "type": "apart", "pairs": "same_author"}
    ]}
    """)
  (a, b) = (sample("a"), sample("b"))
  expect recipe.compose([a]) is none
  expect recipe.compose([a, b])?.unmet == some([])
  expect recipe.compose([a, written_by(b, "a")]) is some(contents)
    and json.encode(contents.unmet)
      == `[{"rule":1,"name":"new voices","firm":false,"misses":1,"too_close":[["a","b"]]}]`
}

test "a rule has to say whether it's firm, and a misspelled limit is refused" {
  expect recipe_of(`{"pages":4,"rules":[{"name":"a","type":"quota"}]}`) fails json.Error { .. }
  expect recipe_of(
    `{"pages":4,"rules":[{"name":"a","firm":true,"type":"quota","atmost":1}]}`
  ) fails json.Error { .. }
}

test "a set goes in whole, in its order and side by side, or not at all" {
  pieces =
    Map.of(as_set("s", [sample("a"), sample("b"), sample("c")]) + [sample("x")], it => (it.id, it))
  recipe = recipe_of(`{"pages":6}`)
  for ids in ["x", "a b c", "x a b c", "a b c x"] {
    expect recipe.compose(ids.words().map(id => pieces[id])) is not none
  }

  for ids in ["a", "c", "a b", "b c", "a c", "a c b", "c b a", "a b x c", "a x c", "x b c"] {
    expect recipe.compose(ids.words().map(id => pieces[id])) is none
  }
}

test "only a piece that's in a set is listed with one" {
  order = as_set("s", [sample("a"), sample("b")]) + [sample("x")]
  contents = recipe_of(`{"pages":3}`).compose(order) else panic("they fit")
  lines = contents.lines.map(line => json.encode(line))
  expect lines[..2].all(line => line.contains(`"set":{"id":"s","title":"s"}`))
  expect not lines[2].contains("set")
}
