import format { Flat }
import ../layout
import ../piece { Choice, Details, FieldName, Pages }
import ../recipe { Contents, Pin, Rule }
import ../rule { Apart, BlankPages, Demand, Filter, Pairs, Quota }
import ../samples {
  any_piece, as_rule, as_set, authors_apart, firmly, forms_apart, full, of_form, one_per_author,
  pinnable, preferably, random_drawer, random_filter, random_recipe, sample, tagged,
  with_random_sets, written_by,
}

// ## Small drawers

// The ids that the search chooses, sorted. The drawer is oldest first.
fn chosen(recipe: Recipe, drawer: [Piece]) -> Text? {
  order = best_order(recipe, drawer)
  _ = try recipe.compose(order)
  order.map(piece => piece.id).sorted().join("")
}

test "the oldest work that fits goes in, even if that leaves a page blank" {
  drawer = [sample("a", 3), sample("b", 4), sample("c", 2), sample("d", 2)]
  expect chosen(Recipe { pages: 4 }, drawer) == "a"
  expect chosen(Recipe { pages: 5 }, drawer) == "ac"
  expect chosen(Recipe { pages: 2 }, []) == ""
  expect chosen(Recipe { pages: 4, rules: [firmly(full)] }, drawer) == "b"
}

test "a preference or a pin comes before waiting" {
  drawer = [sample("a", 2), sample("b", 2), tagged(sample("c", 2), "form", ["poem"])]
  a_poem = preferably(of_form("poem", at_least: 1))
  expect chosen(Recipe { pages: 4, rules: [a_poem] }, drawer) == "ac"
  expect chosen(Recipe { pages: 4, pins: [Pin { piece: "c", page: 2 }] }, drawer) == "c"
}

fn preference_cost(recipe: Recipe, contents: Contents) -> Int {
  contents.unmet.sum(it => it.shortfall.value.misses * recipe.rules[it.rule].weight)
}

// Lower is better: what the preferences cost, and then who is left out, from the oldest on.
fn rank(recipe: Recipe, drawer: [Piece], order: [Piece]) -> (Int, List<Bool>)? {
  contents = try recipe.compose(order)
  (preference_cost(recipe, contents), drawer.map(piece => not order.any(it => it.id == piece.id)))
}

// Tries every running order that begins with `order`.
fn best_rank(recipe: Recipe, drawer: [Piece], edit order: List<Piece>) -> (Int, List<Bool>)? {
  if order.sum(piece => Int(piece.details.pages)) > recipe.pages { return none }
  var best = rank(recipe, drawer, order)
  for piece in drawer {
    if order.any(it => it.id == piece.id) { continue }
    order.push(piece)
    if best_rank(recipe, drawer, edit order) is some(found)
        and found < (best else (Int.max_value(), [])) {
      best = found
    }

    _ = order.pop()
  }

  best
}

// A bounded search doesn't promise this of every drawer, so the seeds are fixed.
test "in these small drawers, it finds the very best issue whenever there is one" {
  set_time_limit(120s)
  var rng = random.new(each(0..500)), nothing = List<Piece>()
  drawer = random_drawer(edit rng, 7, 5)
  recipe = random_recipe(edit rng, drawer)
  expect rank(recipe, drawer, best_order(recipe, drawer)) == best_rank(recipe, drawer, edit nothing)
}

// ## Tight recipes and long issues

// Hides a full issue in the drawer, and returns a recipe that it only just meets. The rules that
// aren't firm can all be met too.
fn planted_recipe(edit rng: Rng, drawer: [Piece], pieces: Size, rules: Size) -> Recipe {
  var aparts: List<Demand> = [authors_apart, forms_apart]
  while aparts.size < rules / 3 {
    (one, other) = (random_filter(edit rng), random_filter(edit rng))
    if one.fields.size + other.fields.size > 2 {
      aparts.push(:apart(Apart { pairs: :matching(one, other) }))
    }
  }

  var hidden = List<Piece>(), pins = List<Pin>(), pages = 0
  for piece in rng.sample(drawer, drawer.size) {
    if hidden.size == pieces { break }
    if piece.details.facing and pages % 2 == 0 { continue }
    if aparts.any(it => it.assess(copy hidden.last_items(1) + [piece], 1).misses > 0) { continue }
    if rng.chance(0.1) { pins.push(Pin { piece: piece.id, page: pages + 1 }) }
    hidden.push(piece)
    pages += piece.details.pages
  }

  var demands = aparts + [full]
  while demands.size < rules {
    quota = Quota { of: random_filter(edit rng) }
    found = hidden.sum(piece => quota.share(piece))
    demands.push(:quota(Quota { ..quota, at_least: max(found - 1, 0), at_most: found + 1 }))
  }

  Recipe { pages, pins, rules: demands.map(it => as_rule(it, firm: rng.chance(0.6))) }
}

test "a tight recipe of a real size is met in full, and no older piece could be swapped in" {
  set_time_limit(120s)
  var rng = random.new(each(0..8))
  drawer = random_drawer(edit rng, 300, 10)
  recipe = planted_recipe(edit rng, drawer, 30, 15)
  order = best_order(recipe, drawer)
  expect recipe.compose(order)?.unmet == some([])

  for at, seated in order {
    for older in drawer {
      if older.id == seated.id { break }
      var swapped = copy order
      swapped[at] = older
      expect recipe.compose(swapped)?.unmet != some([])
    }
  }
}

test "a search that's cut short keeps its pins, and repeats no piece" (seed: u32, max_steps: u16) {
  var rng = random.new(seed)
  drawer = random_drawer(edit rng, 20, 5)
  recipe = random_recipe(edit rng, drawer)
  ids = best_order(recipe, drawer, max_steps).map(piece => piece.id)
  expect Set.of(ids).size == ids.size and recipe.pins.all(pin => ids.has(pin.piece))
}

const traits: List<FieldName> = ["theme", "place", "mood"]

// Short pieces, each of which has two of this many choices for each trait.
fn varied_drawer(edit rng: Rng, size: Size, choice_count: Size) -> List<Piece> {
  choices = List.filled_by(choice_count, number => Choice("{number}"))
  List.filled_by(size, at => {
    pages = if rng.chance(0.25) { 2 } else { 1 }
    var piece = sample("{at}", pages, facing: pages == 2 and rng.chance(0.5))
    for name in traits { piece = tagged(piece, name, rng.sample(choices, 2)) }
    piece
  })
}

// No two neighbors share a value.
fn varied_recipe(pages: Pages, firm: Bool) -> Recipe {
  rules = traits.map(name => as_rule(:apart(Apart { pairs: :same_value(name) }), firm))
  Recipe { pages, rules }
}

test "a long issue of varied work is filled from a deep drawer" {
  set_time_limit(120s)
  var rng = random.new(1)
  recipe = varied_recipe(300, firm: false)
  order = best_order(recipe, varied_drawer(edit rng, 2_000, 10))
  expect recipe.compose(order)?.unmet == some([])
  expect order.sum(piece => Int(piece.details.pages)) == 300
}

// A bounded search doesn't promise this of every drawer, so the seeds are fixed.
test "no page is left blank that one of the oldest waiting pieces could have had" {
  set_time_limit(120s)
  var rng = random.new(each(0..12))
  drawer = varied_drawer(edit rng, 400 + rng.below(1_200), 9 + rng.below(8))
  var recipe = varied_recipe(100 + rng.below(300), firm: rng.chance(0.5))
  recipe.pins = [Pin { piece: "{rng.below(drawer.size)}", page: 2 + 2 * rng.below(40) }]
  order = best_order(recipe, drawer)
  expect recipe.compose(order)?.unmet == some([])

  waiting = drawer.filter(piece => not order.any(it => it.id == piece.id))
  for piece in waiting.first_items(10) {
    for at in 0..=order.size {
      var fuller = copy order
      fuller.insert(at, piece)
      expect recipe.compose(fuller)?.unmet != some([])
    }
  }
}

// ## Pins

test "eight pinned pieces that fill the issue exactly are put in an order that fits" {
  lengths: List<Pages> = [2, 12, 4, 2, 2, 4, 2, 2]
  drawer = List.filled_by(lengths.size, at => sample("{at}", lengths[at], facing: at is 3 | 4))
  pins = ["1", "4", "5", "3", "6"].map(piece => Pin { piece })
    + [Pin { piece: "2", page: 15 }, Pin { piece: "7", page: 30 }, Pin { piece: "0", page: 1 }]
  expect chosen(Recipe { pages: 31, pins }, drawer) == "01234567"
}

// Lays pieces end to end, with up to two blank pages among them, and pins them all. About a third
// are pinned to the pages that they landed on.
fn planted_pins(edit rng: Rng, size: Size) -> (Recipe, List<Piece>) {
  var pieces = List<Piece>(), pins = List<Pin>(), pages = 0, blanks = rng.below(3)
  for piece in random_drawer(edit rng, size, 14) {
    if piece.details.facing and pages % 2 == 0 {
      if blanks == 0 { continue }
      blanks -= 1
      pages += 1
    }

    pins.push(Pin { piece: piece.id, page: if rng.chance(0.3) { pages + 1 } else { none } })
    pieces.push(piece)
    pages += piece.details.pages
  }

  rng.shuffle(edit pins)
  (Recipe { pages: max(pages, 1), pins }, pieces)
}

test "up to 30 pinned pieces that can all fit aren't refused" {
  set_time_limit(120s)
  var rng = random.new(each(0..1_000))
  (recipe, pieces) = planted_pins(edit rng, rng.below(31))
  expect recipe.compose(best_order(recipe, pieces)) is not none
}

// ## Sets

test "a set has waited as long as its oldest piece, and is passed over if it can't fit" {
  set = as_set("s", [sample("d"), sample("a")])
  drawer = [set[1], sample("b"), sample("c"), set[0]]
  expect chosen(Recipe { pages: 3 }, drawer) == "abd"
  expect chosen(Recipe { pages: 2 }, drawer) == "ad"
  expect chosen(Recipe { pages: 1 }, drawer) == "b"
}

// A bounded search doesn't promise this of every drawer, so the seeds are fixed.
test "in these small drawers with sets, it finds the very best issue whenever there is one" {
  set_time_limit(120s)
  var rng = random.new(each(0..500)), nothing = List<Piece>()
  loose = random_drawer(edit rng, 7, 3)
  drawer = with_random_sets(edit rng, loose)
  recipe = random_recipe(edit rng, pinnable(drawer))
  expect rank(recipe, drawer, best_order(recipe, drawer)) == best_rank(recipe, drawer, edit nothing)
}

// A set that's as long as the piece, whose one-page pieces have its author and values. The first
// has its id too.
fn cut_up(piece: Piece) -> List<Piece> {
  if piece.details.pages == 1 or piece.details.facing { return [piece] }
  details = Details { ..piece.details, pages: 1 }
  ids = List.filled_by(piece.details.pages, at => if at == 0 {
    piece.id
  } else {
    "{piece.id}.{at}"
  })

  as_set(piece.id, ids.map(id => Piece(id, details, piece.fields)))
}

test "a tight recipe is still met in full once its long pieces are cut up into sets" {
  set_time_limit(120s)
  var rng = random.new(each(0..8))
  drawer = random_drawer(edit rng, 300, 10)
  var recipe = planted_recipe(edit rng, drawer, 30, 15)
  planted = best_order(recipe, drawer).flat_map(piece => cut_up(piece))

  // Each quota is set again, to what the same issue has once it's cut up.
  for edit rule in recipe.rules {
    :quota(quota) = rule.demand.value else continue
    found = planted.sum(piece => quota.share(piece))
    rule.demand =
      Flat(Demand.quota(Quota { ..quota, at_least: max(found - 4, 0), at_most: found + 4 }))
  }

  expect recipe.compose(planted)?.unmet == some([])
  order = best_order(recipe, drawer.flat_map(piece => cut_up(piece)))
  expect recipe.compose(order)?.unmet == some([])
}

test "up to 30 pinned pieces in sets that can all fit aren't refused" {
  set_time_limit(120s)
  var rng = random.new(each(0..500)), order = List<Piece>()
  for pieces in random_drawer(edit rng, 1 + rng.below(30), 6).chunks(2 + rng.below(3)) {
    if pieces.size > 1 and rng.chance(0.7) {
      order += as_set(pieces[0].id, pieces)
    } else {
      order.extend(pieces)
    }
  }

  lines = Recipe { pages: 1_000 }.paginate(order) else panic("30 short pieces fit")
  var recipe = Recipe { pages: 1 }
  for line in lines {
    id = line.piece?.id else continue
    recipe.pages = line.last_page
    if pinnable(order).any(piece => piece.id == id) {
      recipe.pins += [Pin { piece: id, page: if rng.chance(0.3) { line.first_page } else { none } }]
    }
  }

  recipe.pins = rng.sample(recipe.pins, recipe.pins.size)
  expect recipe.compose(best_order(recipe, order)) is not none
}

// Hides a full issue of about this many pages among sets of 5 to 20 poems, half of which are
// facing. Its recipe allows no blank page, and one set by each poet.
fn planted_sets(edit rng: Rng, pages: Int, set_count: Size) -> (Recipe, List<Piece>) {
  var sets = List<List<Piece>>(), pins = List<Pin>(), next_page = 1
  for number in 0..set_count {
    is_hidden = next_page <= pages
    if is_hidden and rng.chance(0.04) { pins.push(Pin { piece: "{number}.0", page: next_page }) }
    author = "Poet {if is_hidden { number } else { rng.below(set_count / 3) }}"
    poems = List.filled_by(5 + rng.below(16), at => {
      facing = rng.chance(0.5) and (not is_hidden or next_page % 2 == 0)
      poem = sample("{number}.{at}", if facing { 2 } else { 1 }, facing)
      if is_hidden { next_page += poem.details.pages }
      written_by(poem, author)
    })

    sets.push(as_set("{number}", poems))
  }

  rng.shuffle(edit sets)
  rules = [firmly(full), firmly(one_per_author)]
  (Recipe { pages: next_page - 1, pins, rules }, sets.flat_map(set => set))
}

// A bounded search doesn't promise this of every drawer, so the seeds are fixed.
test "sets with many facing poems fill an issue that allows no blank page" {
  set_time_limit(120s)
  var rng = random.new(each(0..16))
  (recipe, drawer) = planted_sets(edit rng, 200, 100)
  expect recipe.compose(best_order(recipe, drawer)) is not none
}

// Each set of three pages would leave a blank one before the pin or the end.
test "a long issue is filled with pairs of poems, though a few have a facing one" {
  set_time_limit(120s)
  poems = List.filled_by(10_000, at => {
    facing = at % 50 == 1
    written_by(sample("{at}", if facing { 2 } else { 1 }, facing), "Poet {at % 3_000}")
  })

  rules = [firmly(full), firmly(one_per_author)]
  recipe = Recipe { pages: 1_000, pins: [Pin { piece: "9980", page: 501 }], rules }
  drawer = poems.chunks(2).list().flat_map(pair => as_set(pair[0].id, pair))
  expect recipe.compose(best_order(recipe, drawer)) is not none
}

// ## Poems and stories

fn poems(count: Size) -> List<Piece> {
  List.filled(count, tagged(sample("poem"), "form", ["poem"]))
}

fn story(pages: Pages) -> Piece { tagged(sample("story", pages), "form", ["story"]) }

// Gives each piece its position as an id, and each run of this many an author of its own.
fn numbered(pieces: [Piece], per_author: Int = 1) -> List<Piece> {
  List.filled_by(pieces.size, at => {
    written_by(Piece("{at}", pieces[at].details, pieces[at].fields), "Author {at / per_author}")
  })
}

// The positions of the pieces that the search chooses, which have to miss just this many
// preferences.
fn selection(recipe: Recipe, drawer: [Piece], unmet: Size = 0) -> List<Int> {
  order = best_order(recipe, drawer)
  expect recipe.compose(order)?.unmet.size == unmet
  numbers(0, drawer.size).filter(at => order.any(piece => piece.id == drawer[at].id))
}

fn numbers(first: Int, count: Size, step: Int = 1) -> List<Int> {
  List.filled_by(count, at => first + at * step)
}

test "a heavy preference doesn't spoil a light one for one piece per author" {
  set_time_limit(120s)
  rules: List<Rule> = each(
    [firmly(full), preferably(one_per_author, 1), preferably(any_piece, 1)],
    [firmly(full), preferably(one_per_author, 1), preferably(any_piece, 5)],
    [firmly(full), preferably(one_per_author, 1), preferably(any_piece, 10)],
    [preferably(full, 10), preferably(one_per_author, 1)],
  )
  drawer = numbered(poems(240), per_author: 3)
  expect selection(Recipe { pages: 64, rules }, drawer) == numbers(0, 64, step: 3)
}

test "a heavy preference doesn't spoil a light one that keeps two forms apart" {
  set_time_limit(120s)
  drawer = numbered(poems(96) + List.filled(96, story(1)))
  rules = [firmly(full), preferably(forms_apart, 1), preferably(of_form("poem", at_least: 1), 10)]
  expect selection(Recipe { pages: 96, rules }, drawer) == numbers(0, 48) + numbers(96, 48)
}

test "two forms are kept apart in longer issues too" {
  set_time_limit(120s)
  pages = each(160, 200, 220, 240)
  drawer = numbered(poems(pages) + List.filled(pages, story(1)))
  recipe = Recipe { pages, rules: [firmly(full), preferably(forms_apart, 1)] }
  expect selection(recipe, drawer) == numbers(0, pages / 2) + numbers(pages, pages / 2)
}

test "where every preference can be met, no weights leave one unmet, or change the selection" {
  set_time_limit(120s)
  var rng = random.new(each(0..6))
  drawer = random_drawer(edit rng, 200, 10)
  var recipe = planted_recipe(edit rng, drawer, 25, 12)
  unweighted = selection(recipe, drawer)
  for edit rule in recipe.rules { rule.weight = rng.between(1, 10) }
  expect selection(recipe, drawer) == unweighted
}

test "a preference that no issue can meet spoils no other, whatever their weights" {
  set_time_limit(120s)
  var rng = random.new(each(0..4))
  (pages, per_author) = (rng.between(40, 56), rng.between(2, 3))
  drawer = numbered(poems((pages + rng.below(4)) * per_author), per_author)
  rules = [
    preferably(full, rng.between(1, 10)),
    preferably(one_per_author, rng.between(1, 2)),
    preferably(of_form("essay", at_least: 1), rng.between(3, 10)),
  ]

  expect selection(Recipe { pages, rules }, drawer, unmet: 1) == numbers(0, pages, step: per_author)
}

test "a limit on stories is kept by filling the issue with poems" {
  drawer = numbered(List.filled(4, story(6)) + poems(24))
  one_story = of_form("story", at_most: 1)
  rules = each(
    [firmly(full), firmly(one_story)],
    [firmly(:blank_pages(BlankPages { at_most: 2 })), firmly(one_story)],
    [firmly(full), preferably(one_story, 1)],
    [firmly(full), preferably(one_story, 10)],
  )
  expect selection(Recipe { pages: 24, rules }, drawer) == numbers(0, 1) + numbers(4, 18)

  only_poems = Recipe { pages: 24, rules: [firmly(full), firmly(of_form("story", at_most: 0))] }
  expect selection(only_poems, drawer) == numbers(4, 24)
}

test "one piece per author is kept by filling the issue with poems" {
  var drawer = numbered(List.filled(4, story(6)) + poems(24))
  for edit piece in drawer[..4] { piece = written_by(piece, "Pat") }
  recipe = Recipe { pages: 24, rules: [firmly(full), firmly(one_per_author)] }
  expect selection(recipe, drawer) == numbers(0, 1) + numbers(4, 18)
}

fn is_story(piece: Piece) -> Bool { piece.details.title == "story" }

// The oldest pieces that fill these pages with no more than this many stories.
fn oldest_filling(drawer: [Piece], pages: Size, max_stories: Int) -> List<Int> {
  // fewest[at][room] is the fewest stories with which the pieces from `at` on can fill that room.
  var fewest = List.filled(drawer.size + 1, List.filled(pages + 1, max_stories + 1))
  fewest[drawer.size][0] = 0
  for at, piece in reverse drawer {
    fewest[at] = fewest[at + 1]
    for room in piece.details.pages..=pages {
      stories = fewest[at + 1][room - piece.details.pages] + if is_story(piece) { 1 } else { 0 }
      fewest[at][room] = min(fewest[at][room], stories)
    }
  }

  var taken = List<Int>(), room: Int = pages
  for at, piece in drawer {
    stories = (taken + [at]).count(it => is_story(drawer[it]))
    if fewest[at + 1].get(room - piece.details.pages) is some(rest)
        and stories + rest <= max_stories {
      taken.push(at)
      room -= piece.details.pages
    }
  }

  taken
}

fn firm_or_not(edit rng: Rng, demand: Demand) -> Rule {
  if rng.chance(0.6) { firmly(demand) } else { preferably(demand, rng.between(1, 10)) }
}

test "stories among many poems give the oldest full issue that keeps their limit" {
  set_time_limit(120s)
  var rng = random.new(each(0..300))
  var pieces = List.filled_by(rng.between(5, 15), _ => story(rng.between(5, 15)))
  pieces += List.filled_by(80, _ => sample("poem", rng.between(1, 2)))
  drawer = numbered(rng.sample(pieces, pieces.size))
  (pages, at_most) = (rng.between(32, 64), rng.between(0, 3))
  rules = [full, of_form("story", at_most: at_most)].map(demand => firm_or_not(edit rng, demand))
  expect selection(Recipe { pages, rules }, drawer) == oldest_filling(drawer, pages, at_most)
}

test "a long story goes on the side of a pin that has room, or waits if neither has" {
  drawer = numbered([story(12)] + poems(24))
  recipe = Recipe { pages: 24, pins: [Pin { piece: "1", page: 12 }], rules: [firmly(full)] }
  expect selection(recipe, drawer) == numbers(0, 13)
  expect best_order(recipe, drawer).last()?.id == "0"

  pins = [Pin { piece: "1", page: 8 }, Pin { piece: "2", page: 16 }]
  expect selection(Recipe { ..recipe, pins }, drawer) == numbers(1, 24)
}

fn can_pack(lengths: [Int], gaps: [Int]) -> Bool {
  length = lengths.first() else return true
  numbers(0, gaps.size).any(at => {
    var rest = copy gaps
    rest[at] -= length
    rest[at] >= 0 and can_pack(lengths[1..], rest)
  })
}

test "stories and poems around pinned pages give the oldest full issue that there is" {
  set_time_limit(120s)
  var rng = random.new(each(0..300))
  pages = rng.between(48, 96)
  pieces = List.filled_by(rng.between(3, 12), _ => story(rng.between(5, 25))) + poems(pages)
  drawer = numbered(if rng.chance(0.2) { pieces } else { rng.sample(pieces, pieces.size) })
  pinned_pages = rng.sample(numbers(1, pages), rng.between(1, 3)).sorted()
  pinned = rng.sample(drawer.filter(piece => not is_story(piece)), pinned_pages.size)
  pins = List.filled_by(pinned.size, at => Pin { piece: pinned[at].id, page: pinned_pages[at] })
  at_most = if rng.chance(0.5) { rng.between(1, 3) } else { 1_000 }
  rules = [full, of_form("story", at_most: at_most)].map(demand => firm_or_not(edit rng, demand))

  // Poems can fill whatever is left, so each piece in turn goes in if there's a place for it.
  edges = [0] + pinned_pages + [pages + 1]
  gaps = List.filled_by(edges.size - 1, at => edges[at + 1] - edges[at] - 1)
  var oldest = List<Int>(), stories = List<Int>(), room = gaps.sum()
  for at, piece in drawer {
    length: Int = if pinned.has(piece) { 0 } else { piece.details.pages }
    if length > room { continue }
    if is_story(piece) {
      if stories.size == at_most or not can_pack(stories + [length], gaps) { continue }
      stories.push(length)
    }

    oldest.push(at)
    room -= length
  }

  expect selection(Recipe { pages, pins, rules }, drawer) == oldest
}

// ## Fillers

test "the only poems that can fill the longest issue are found in the largest drawer" {
  set_time_limit(120s)
  drawer = numbered(List.filled(9_000, story(1)) + poems(1_000))
  rules = [firmly(full), firmly(of_form("story", at_most: 0)), firmly(one_per_author)]
  recipe = Recipe { pages: 1_000, pins: [Pin { piece: "9999", page: 500 }], rules }
  expect recipe.compose(best_order(recipe, drawer)) is not none
}

// Lays out pinned work with fillers and blank pages between, and returns the tightest firm rules
// which that issue keeps. The drawer has no filler to spare, and they're its newest pieces.
fn planted_fillers(edit rng: Rng, size: Size) -> (Recipe, List<Piece>) {
  loose = random_drawer(edit rng, size, 4)
  work = with_random_sets(edit rng, loose)
  var hidden = List<Piece>(), fillers = List<Piece>(), recipe = Recipe { pages: 1 }, page = 1
  for leader in pinnable(work) {
    for _ in 0..rng.below(4) {
      filler = sample("Filler {fillers.size}")
      hidden.push(filler)
      fillers.push(filler)
      page += 1
    }

    if rng.chance(0.3) { continue }
    page += rng.below(4)
    if leader.details.facing { page = page.round_up(2) }
    recipe.pins += [Pin { piece: leader.id, page }]
    ids: List<Text> = if leader.set is some(set) { set.pieces } else { [leader.id] }
    block = ids.filter_map(id => work.first_where(piece => piece.id == id))
    page += layout.span(recipe.listed(block), page)
    hidden += block
  }

  recipe.pages = max(page - 1, 1)
  recipe.pins = rng.sample(recipe.pins, recipe.pins.size)
  recipe.rules = tightest_demands(edit rng, hidden, recipe).map(demand => firmly(demand))
  expect recipe.compose(hidden) is not none
  (recipe, work + fillers)
}

// None of these counts a piece that has no values and an author of its own, or keeps one apart.
fn tightest_demands(edit rng: Rng, order: [Piece], recipe: Recipe) -> List<Demand> {
  blanks = recipe.pages - order.sum(piece => Int(piece.details.pages))
  var demands: List<Demand> = [:blank_pages(BlankPages { at_most: blanks })]
  var clashes: List<Pairs> = [:same_author, :same_value("form"), :same_value("theme")]
  for _ in 0..20 {
    if rng.sample(recipe.pins, min(recipe.pins.size, 2)) is [one, other] {
      clashes.push(:matching(Filter { piece: one.piece }, Filter { piece: other.piece }))
    }

    quota = Quota { of: random_filter(edit rng) }
    if quota.of.fields.is_empty() { continue }
    found = order.sum(piece => quota.share(piece))
    demands.push(:quota(Quota { ..quota, at_least: found, at_most: found }))
  }

  for pairs in clashes {
    aparts =
      numbers(1, order.size).map(it => Demand.apart(Apart { pairs, distance: :pieces_between(it) }))
    kept = aparts.partition_point(apart => apart.assess(order, recipe.pages).misses == 0)
    demands.extend(aparts[..kept].last_items(1))
  }

  demands
}

test "if pinned pages and fillers can keep the recipe, a search of any length finds an issue" (
  seed: u32,
  max_steps: u16,
) {
  set_time_limit(120s)
  var rng = random.new(seed)
  (planted, drawer) = planted_fillers(edit rng, rng.below(40))

  // A preference may well count the fillers, or keep them apart.
  unwelcome: List<Demand> = [
    :quota(Quota { at_most: 0 }),
    :apart(Apart { pairs: :matching(Filter {}, Filter {}) }),
  ]
  recipe = Recipe {
    ..planted,
    rules: planted.rules + unwelcome.map(it => preferably(it, rng.between(1, 10))),
  }

  for steps in [0, 10 * Int(max_steps)] {
    expect recipe.compose(best_order(recipe, drawer, steps)) is not none
  }
}
