// An issue's recipe, and the one way from a running order to a contents list that follows it.
import format { Flat }
import json { Json }
import server/store
import ./layout { blocks_have_room, could_start_on, is_paginated, Line, ListedBlock, Listing }
import ./piece { Block, Details, max_pages, Pages, Piece, Title }
import ./rule { Demand, Shortfall }

// A pin with no page puts its piece in the issue, wherever it fits.
pub data Pin is Json { piece: Text, page: Pages? = none }

pub type Pins = List<Pin>
  where it.size <= max_pages and Set.of(it.map(pin => pin.piece)).size == it.size,
    "can't pin a piece twice, or more than 1000 pieces"

pub type Weight = Int where 1 <= it <= 10

// A rule that isn't firm is a preference, and each miss of it costs its weight.
pub data Rule { name: Title, firm: Bool, weight: Weight = 1, demand: Flat<Demand> }

pub type Rules = List<Rule> where it.size <= 50, "can have at most 50 rules"

pub data Recipe { pages: Pages, pins: Pins = [], rules: Rules = [] }

pub Recipe is Json

// `rule` is a position in the recipe's list of rules.
pub data Unmet { rule: Size, name: Title, firm: Bool, shortfall: Flat<Shortfall> }

pub Unmet is Json

pub type Contents { pub readonly lines: List<Line>, pub readonly unmet: List<Unmet> }

pub Contents is Equal
pub Contents is store.Row

// Returns none unless these pieces, in this order, make an issue that the recipe allows.
pub fn Recipe.compose(self, order: [Piece]) -> Contents? {
  claim every starts: List<Int> {
    if @allows(order, starts) { result is not none }
  }

  claim if result is some(contents) {
    is_paginated(contents.lines, order.map(piece => @listing(piece)), @pages)
  }

  claim if result is some(contents) {
    every pin in @pins { pin.is_kept_by(contents.lines) }
  }

  claim if result is some(contents) { @is_reported_by(contents.unmet, order) }
  claim if result is not none {
    every rule in @rules {
      if rule.firm { rule.demand.value.is_met(order, @pages) }
    }
  }

  claim if result is not none {
    every later in 0..order.size {
      every earlier in 0..later { order[earlier].id != order[later].id }
    }
  }

  claim if result is not none { has_whole_sets(order) }

  // Any numbering that keeps the recipe is one that pagination promises not to miss.
  prove every starts: List<Int> {
    if @allows(order, starts) {
      could_start_on(order.map(piece => @listing(piece)), starts, @pages)
    }
  }

  lines = try @paginate(order)
  listings = order.map(piece => @listing(piece))
  has_pins = @pins.all(pin => listings.any(it => it.id == pin.piece and it.pinned_page == pin.page))
  has_repeats = any at in 0..order.size { order[..at].any(earlier => earlier.id == order[at].id) }
  unmet = @unmet_rules(order)
  if not has_pins or has_repeats or splits_a_set(order) or unmet.any(it => it.firm) { return none }
  Contents { lines, unmet }
}

// Wherever a piece of a set is, all of that set is there, in its order and with nothing between.
spec fn has_whole_sets(order: [Piece]) -> Bool {
  every piece in order {
    if piece.set is some(set) {
      any start in 0..order.size { runs_from(order, start, set.pieces) }
    }
  }
}

spec fn runs_from(order: [Piece], start: Int, ids: [Text]) -> Bool {
  0 <= start <= order.size - ids.size and every offset, id in ids { order[start + offset].id == id }
}

pub fn splits_a_set(order: [Piece]) -> Bool {
  claim if order.all_distinct(piece => piece.id) { result != has_whole_sets(order) }

  any at in 0..order.size { not is_amid_its_set(order, at) }
}

fn is_amid_its_set(order: [Piece], at: Size) -> Bool {
  proved require at < order.size
  claim if order.all_distinct(piece => piece.id) {
    result
      == if order[at].set is some(set) {
        any start in 0..order.size { runs_from(order, start, set.pieces) }
      } else {
        true
      }
  }

  set = order[at].set else return true
  start = at - (set.pieces.find(order[at].id) else panic("a piece's set names it"))
  is_whole = start >= 0 and every offset, id in set.pieces { order.get(start + offset)?.id == id }
  prove is_whole == runs_from(order, start, set.pieces)
  is_whole
}

pub fn Recipe.paginate(self, order: [Piece]) -> List<Line>? {
  layout.paginate(order.map(piece => @listing(piece)), @pages)
}

// These pieces, starting on these pages, would make an issue that keeps the recipe. This is written
// from the recipe's own terms, and uses none of the code that `compose` does.
spec fn Recipe.allows(self, order: [Piece], starts: [Int]) -> Bool {
  starts.size == order.size
    and (every at, piece in order {
      starts[at] >= (if at == 0 { 1 } else { starts[at - 1] + order[at - 1].details.pages })
        and starts[at] + piece.details.pages - 1 <= @pages
        and (not piece.details.facing or starts[at] % 2 == 0)
    })
    and order.all_distinct(piece => piece.id)
    and has_whole_sets(order)
    and (every pin in @pins {
      any at, piece in order {
        piece.id == pin.piece and (pin.page is none or pin.page == starts[at])
      }
    })
    and every rule in @rules {
      if rule.firm { rule.demand.value.is_met(order, @pages) }
    }
}

spec fn Pin.is_kept_by(self, lines: [Line]) -> Bool {
  any line in lines {
    line.piece?.id == @piece and (@page is none or @page == line.first_page)
  }
}

// The list names each rule that isn't met, once and with the right numbers, and no other.
spec fn Recipe.is_reported_by(self, unmet: [Unmet], order: [Piece]) -> Bool {
  (every entry in unmet { @is_described_by(entry, order) })
    and (every at in 1..unmet.size { unmet[at - 1].rule < unmet[at].rule })
    and every at, rule in @rules {
      rule.demand.value.is_met(order, @pages) != unmet.any(entry => entry.rule == at)
    }
}

spec fn Recipe.is_described_by(self, entry: Unmet, order: [Piece]) -> Bool {
  @rules.get(entry.rule) is some(rule)
    and entry.name == rule.name
    and entry.firm == rule.firm
    and rule.demand.value.is_measured_by(entry.shortfall.value, order, @pages)
}

pub fn Recipe.unmet_rules(self, order: [Piece]) -> List<Unmet> {
  claim @is_reported_by(result, order)

  var unmet = List<Unmet>()
  for at, rule in @rules {
    // Each entry so far is right.
    invariant every entry in unmet { entry.rule < at and @is_described_by(entry, order) }

    // And each rule so far has an entry unless it's met.
    invariant every done in 0..at {
      @rules[done].demand.value.is_met(order, @pages) != unmet.any(entry => entry.rule == done)
    }

    shortfall = rule.demand.value.assess(order, @pages)
    if shortfall.misses > 0 {
      unmet.push(Unmet { rule: at, name: rule.name, firm: rule.firm, shortfall: Flat(shortfall) })
    }
  }

  unmet
}

// What keeps a running order from being an issue.
pub data Faults is Json { broken: List<Unmet>, pages_fit: Bool }

pub fn Recipe.faults(self, order: [Piece]) -> Faults {
  claim every entry in result.broken { @is_described_by(entry, order) }
  claim every at, rule in @rules {
    result.broken.any(entry => entry.rule == at)
      == (rule.firm and not rule.demand.value.is_met(order, @pages))
  }

  Faults {
    broken: @unmet_rules(order).filter(it => it.firm),
    pages_fit: @paginate(order) is not none,
  }
}

fn Recipe.pin_of(self, id: Str) -> Pin? { @pins.first_where(pin => pin.piece == id) }

// Whether the pinned pieces can have their pages, and the issue is long enough for all of them.
pub fn Recipe.has_room_for_pins(self, pinned: [Block]) -> Bool {
  claim result == blocks_have_room(pinned.map(block => @listed(block)), @pages)

  layout.has_room_for_blocks(pinned.map(block => @listed(block)), @pages)
}

pub fn Recipe.listed(self, block: Block) -> ListedBlock {
  claim result.size == block.size and every at, piece in block { result[at] == @listing(piece) }

  block.map(piece => @listing(piece))
}

pub fn Recipe.listing(self, piece: Piece) -> Listing {
  claim result.id == piece.id
    and result.pages == piece.details.pages
    and result.facing == piece.details.facing
    and result.title == piece.details.title
    and result.author == piece.details.author
    and result.set == piece.set?.label
  claim every pin in @pins {
    if pin.piece == piece.id { result.pinned_page == pin.page }
  }

  claim result.pinned_page is none or any pin in @pins { pin.piece == piece.id }

  Details { title, author, pages, facing, .. } = piece.details
  Listing {
    id: piece.id,
    title,
    author,
    pages,
    facing,
    pinned_page: @pin_of(piece.id)?.page,
    set: piece.set?.label,
  }
}
