// Pieces, rules and recipes for the tests to build on.
import format { Flat }
import random { Rng }
import time { Date }
import ./piece { Choice, Description, Details, Membership, Pages, Piece, SetLabel }
import ./recipe { Pin, Recipe, Rule, Weight }
import ./rule { Apart, BlankPages, Count, Demand, Distance, Filter, Pairs, Quota }

// ## Pieces

// The piece's id is also its title and its author.
pub fn sample(id: Str, pages: Pages = 1, facing: Bool = false) -> Piece {
  accepted_on = Date { year: 2026, month: 1, day: 1 }
  Piece(id, Details { title: id, author: id, pages, facing, accepted_on }, Description())
}

pub fn tagged(piece: Piece, field: Str, values: List<Choice>) -> Piece {
  var fields = piece.fields
  fields[field] = values
  Piece(piece.id, piece.details, fields, set: piece.set)
}

pub fn written_by(piece: Piece, author: Str) -> Piece {
  Piece(piece.id, Details { ..piece.details, author }, piece.fields, set: piece.set)
}

// Makes these pieces a set, in this order. Its id is also its title.
pub fn as_set(id: Str, pieces: [Piece]) -> List<Piece> {
  set = Membership { label: SetLabel { id, title: id }, pieces: pieces.map(piece => piece.id) }
  pieces.map(piece => Piece(piece.id, piece.details, piece.fields, set: set))
}

// ## Rules

pub fn as_rule(demand: Demand, firm: Bool) -> Rule {
  Rule { name: "Rule", firm, demand: Flat(demand) }
}

pub fn firmly(demand: Demand) -> Rule { as_rule(demand, firm: true) }

pub fn preferably(demand: Demand, weight: Weight = 1) -> Rule {
  Rule { ..as_rule(demand, firm: false), weight }
}

pub fn having(field: Str, value: Choice) -> Filter {
  Filter { fields: Map.of_pairs([(field, value)]) }
}

pub fn of_form(form: Choice, at_least: Count = 0, at_most: Count = 1_000) -> Demand {
  :quota(Quota { of: having("form", form), at_least, at_most })
}

pub const full = Demand.blank_pages(BlankPages { at_most: 0 })
pub const any_piece = Demand.quota(Quota { at_least: 1 })
pub const one_per_author = Demand.apart(Apart { pairs: :same_author, distance: :whole_issue })
pub const authors_apart = Demand.apart(Apart { pairs: :same_author })
pub const forms_apart = Demand.apart(Apart { pairs: :same_value("form") })

// ## Drawn at random

const forms: List<Choice> = ["poem", "story", "essay"]
const themes: List<Choice> = ["sea", "home", "war", "love", "work"]

// Poems are short, and some are facing. Each piece's id is its position.
pub fn random_drawer(edit rng: Rng, size: Size, longest: Int) -> List<Piece> {
  List.filled_by(size, at => {
    form = rng.below(forms.size)
    pages = 1 + rng.below(if form == 0 { 2 } else { longest })
    facing = form == 0 and pages == 2 and rng.chance(0.7)
    var piece = written_by(sample("{at}", pages, facing), "Author {rng.below(size / 2 + 1)}")
    if rng.chance(0.9) { piece = tagged(piece, "form", [forms[form]]) }
    tagged(piece, "theme", rng.sample(themes, 1 + rng.below(2)))
  })
}

// Gathers about half of the pieces into sets of two or three, and keeps the drawer's order.
pub fn with_random_sets(edit rng: Rng, drawer: [Piece]) -> List<Piece> {
  var gathered = Map.of(drawer, piece => (piece.id, piece))
  for pieces in rng.sample(drawer, drawer.size).chunks(2 + rng.below(2)) {
    if pieces.size < 2 or rng.chance(0.4) { continue }
    for piece in as_set("set {pieces[0].id}", pieces) { gathered[piece.id] = piece }
  }

  gathered.values()
}

// The pieces that are first in their sets, or in none.
pub fn pinnable(drawer: [Piece]) -> List<Piece> {
  drawer.filter(piece => if piece.set is some(set) { set.pieces[0] == piece.id } else { true })
}

pub fn random_filter(edit rng: Rng) -> Filter {
  var filter = Filter {}
  if rng.chance(0.6) { filter.fields["form"] = forms[rng.below(forms.size)] }
  if rng.chance(0.5) { filter.fields["theme"] = themes[rng.below(themes.size)] }
  filter
}

pub fn random_apart(edit rng: Rng) -> Apart {
  pairs: Pairs = match rng.below(4) {
    0 => :same_author
    1 => :same_value(if rng.chance(0.5) { "form" } else { "theme" })
    else => :matching(random_filter(edit rng), random_filter(edit rng))
  }

  distance: Distance = if rng.chance(0.2) {
    :whole_issue
  } else {
    :pieces_between(1 + rng.below(2))
  }

  Apart { pairs, distance }
}

fn random_demand(edit rng: Rng) -> Demand {
  match rng.below(5) {
    0 => :blank_pages(BlankPages { at_most: rng.below(3) })
    1 | 2 => :apart(random_apart(edit rng))
    else => {
      (at_least, unit) =
        (rng.below(3), if rng.chance(0.5) { rule.Unit.pieces } else { rule.Unit.pages })
      :quota(Quota {
        of: random_filter(edit rng),
        unit,
        at_least,
        at_most: at_least + rng.below(4),
      })
    }
  }
}

// A recipe of up to 12 pages, which may well be impossible.
pub fn random_recipe(edit rng: Rng, drawer: [Piece]) -> Recipe {
  pages = 1 + rng.below(12)
  pins = rng.sample(drawer, min(rng.below(3), drawer.size)).map(piece => {
    Pin { piece: piece.id, page: if rng.chance(0.6) { 1 + rng.below(pages) } else { none } }
  })

  rules = List.filled_by(rng.below(5), at => Rule {
    name: "Rule {at}",
    firm: rng.chance(0.4),
    weight: 1 + rng.below(10),
    demand: Flat(random_demand(edit rng)),
  })

  Recipe { pages, pins, rules }
}
