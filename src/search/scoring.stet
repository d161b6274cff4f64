// A recipe and a drawer boiled down to numbers, so that the search can score many running orders
// quickly. Each `piece.Block` of the drawer is known here by a number, from 0 for the one that has
// waited longest, and an order is a list of those numbers.
//
// This only steers the search. `Recipe.compose` has the last word on whether an order is allowed.
part spacing, fillers

import ../layout { Footprint }
import ../piece { Piece }
import ../recipe { Recipe }
import ../rule { Apart, Demand }

// Lower is better, and `firm` counts first. It has the misses of firm rules, and the pages that run
// into a pinned piece or past the end. `preference` has the other rules' misses, as they're
// weighed.
pub data Cost { firm: Int = 0, preference: Int = 0 }

pub Cost is Ordered

const worst = Cost { firm: Int.max_value() }

// The blocks' shares have to add up to something in this range.
data Total { shares: List<Int>, at_least: Int, at_most: Int, is_quota: Bool }

// Lists of numbers, laid end to end. List n is from starts[n] to starts[n + 1].
data Lists { starts: List<Size> = [0], items: List<Size> = [] }

type Measure = total(Total) | spacing(Spacing)

// `weight` is none for a firm rule.
data Scored { measure: Measure, weight: Int? }

// What a miss of a preference costs: nothing, one, or its rule's weight. Two costs can only be
// compared if they were weighed the same way.
pub type Weighing = firm_only | equal | by_weight

pub type Scorer {
  pub readonly page_count: Int,
  members: Lists,  // Each block's pieces, as positions in the drawer.
  footprints: List<Footprint>,
  rules: List<Scored>,

  // The work done so far, which is about one step for each piece or mark that a rule looked at.
  pub readonly steps: Int = 0,

  // When each mark was last seen, by a clock that only goes forward, so it never needs clearing.
  last_seen: List<Int>,
  clock: Int = 1,
}

// The drawer has to have all of a set or none of it.
pub fn Scorer.new(recipe: Recipe, drawer: [Piece]) -> Scorer {
  members = members_in(drawer)
  footprints = List.filled_by(members.size(), block => {
    Footprint(members.of(block).map(at => recipe.listing(drawer[at])))
  })

  var rules = recipe.rules.map(rule => Scored {
    measure: measure_of(rule.demand.value, drawer, members, recipe.pages),
    weight: if rule.firm { none } else { rule.weight },
  })

  // Firm rules and quick ones go first, so that `score` can stop early.
  rules.sort_by(rule => (rule.weight is not none, rule.measure is :spacing(_)))

  var last_seen = List<Int>()
  for rule in rules {
    if rule.measure is :spacing(spacing) { last_seen.grow_to(spacing.mark_count, 0) }
  }

  Scorer { page_count: recipe.pages, members, footprints, rules, last_seen }
}

// A set ranks where the first of its pieces comes in the drawer.
fn members_in(drawer: [Piece]) -> Lists {
  var unranked = Map<Text, Size>(), members = Lists {}
  for at, piece in drawer { unranked[piece.id] = at }
  for at, piece in drawer {
    if not unranked.has(piece.id) { continue }
    if piece.set is some(set) {
      members.push(
        set.pieces.map(id => unranked.swap_remove(id) else panic("a set is never split"))
      )
    } else {
      members.push([at])
    }
  }

  members
}

fn measure_of(demand: Demand, drawer: [Piece], members: Lists, page_count: Int) -> Measure {
  match demand {
    :quota(quota) => :total(Total {
      shares: members.sums(at => quota.share(drawer[at])),
      at_least: quota.at_least,
      at_most: quota.at_most,
      is_quota: true,
    })
    :blank_pages(limit) => :total(Total {
      shares: members.sums(at => drawer[at].details.pages),
      at_least: page_count - limit.at_most,
      at_most: Int.max_value(),
      is_quota: false,
    })
    :apart(apart) => :spacing(spacing_of(apart, drawer, members))
  }
}

fn Lists.push(edit self, items: [Size]) {
  @items.extend(items)
  @starts.push(@items.size)
}

fn Lists.size(self) -> Size { @starts.size - 1 }
fn Lists.of(self, n: Size) -> [Size] { @items[@starts[n]..@starts[n + 1]] }

fn Lists.sums(self, amount: fn(Size) -> Int) -> List<Int> {
  List.filled_by(@size(), n => @of(n).sum(item => amount(item)))
}

// Counts work that the search did itself, so that its steps bound its time whatever it spends them
// on. Each amount is a rough estimate: about 4 steps for an item that's visited in a list, and 40
// for one that's sorted. They decide where a phase stops, so changing one changes proposals.
pub fn Scorer.charge(edit self, steps: Int) { @steps += steps }

pub fn Scorer.block_count(self) -> Size { @members.size() }

// The block's pieces in printing order, as positions in the drawer.
pub fn Scorer.pieces_of(self, block: Size) -> [Size] { @members.of(block) }

// This includes the blank pages that a set needs wherever it starts.
pub fn Scorer.pages_of(self, block: Size) -> Int { @footprints[block].pages }

// The pages that the blocks leave over, which is negative if they're too long.
pub fn Scorer.room(self, order: [Size]) -> Int {
  @page_count - order.sum(block => @pages_of(block))
}

pub fn Scorer.pinned_page(self, block: Size) -> Int? { @footprints[block].pinned_page }

// The part of an order from `start` up to `end`, which has a pinned page or an end of the issue on
// each side. It has `pages`, of which its blocks leave `room`.
pub data Gap { start: Size, end: Size, pages: Int, room: Int }

pub fn Scorer.gaps(edit self, order: [Size]) -> List<Gap> {
  var gaps = List<Gap>(), start: Size = 0, first_page = 1
  for end in 0..=order.size {
    end_page = if end == order.size {
      @page_count + 1
    } else {
      @pinned_page(order[end]) else continue
    }

    pages = end_page - first_page
    gaps.push(Gap { start, end, pages, room: pages - order[start..end].sum(it => @pages_of(it)) })

    pin = order.get(end) else break
    start = end + 1
    first_page = @footprints[pin].next_page_from(end_page)
  }

  // Each block is visited twice, and building a gap costs more than a visit.
  @steps += 2 * order.size + 20 * gaps.size
  gaps
}

// Gives up once the cost is over `ceiling`, and returns what it has counted by then.
pub fn Scorer.score(edit self, order: [Size], weighing: Weighing, ceiling: Cost = worst) -> Cost {
  var cost = Cost { firm: @overflow(order) }
  @steps += 4 * (order.size + 10)  // This covers making the order, too.
  for rule in @rules {
    if cost > ceiling or (weighing is :firm_only and rule.weight is not none) { break }
    @steps += order.size + 1
    misses = match rule.measure {
      :total(total) => {
        found = order.sum(block => total.shares[block])
        max(total.at_least - found, 0) + max(found - total.at_most, 0)
      }
      :spacing(spacing) =>
        spacing.misses(order, @members, edit @last_seen, edit @clock, edit @steps)
    }

    cost.add(misses, rule.weight, weighing)
  }

  cost
}

// No issue that has all of these blocks can cost less, whatever is added and in whatever order.
pub fn Scorer.floor(edit self, chosen: [Size], weighing: Weighing) -> Cost {
  room = @room(chosen)
  if room < 0 { return Cost { firm: -room } }

  var cost = Cost {}
  @steps += (chosen.size + 1) * (@rules.size + 1)
  for rule in @rules {
    misses = match rule.measure {
      :total(total) => {
        // A share is never more than its block's pages, so the room can add at most its own size.
        found = chosen.sum(block => total.shares[block])
        max(total.at_least - found - room, 0) + max(found - total.at_most, 0)
      }
      :spacing(spacing) if spacing.reach is none =>
        min(spacing.misses(chosen, @members, edit @last_seen, edit @clock, edit @steps), 1)
      :spacing(_) => 0
    }

    cost.add(misses, rule.weight, weighing)
  }

  // Running one page past the end is only one miss, and might meet every quota.
  min(cost, Cost { firm: 1 })
}

fn Cost.add(edit self, misses: Int, weight: Int?, weighing: Weighing) {
  if weight is some(each) {
    @preference += misses * weighing.cost_of(each)
  } else {
    @firm += misses
  }
}

fn Weighing.cost_of(self, weight: Int) -> Int {
  match self {
    :firm_only => 0
    :equal => 1
    :by_weight => weight
  }
}

// How many pages run into a pinned piece, or past the end.
fn Scorer.overflow(self, order: [Size]) -> Int {
  var next_page = 1, overflow = 0
  for block in order {
    footprint = @footprints[block]
    if footprint.pinned_page is some(page) {
      overflow += max(next_page - page, 0)
      if footprint.facing and footprint.needs_blank_from(page) { overflow += 1 }
      next_page = page
    }

    next_page = footprint.next_page_from(next_page)
  }

  overflow + max(next_page - 1 - @page_count, 0)
}

fn Scorer.is_facing_set(self, block: Size) -> Bool {
  @footprints[block].awkward_side is not none and @members.of(block).size > 1
}

// Whether any set has a facing piece.
pub fn Scorer.has_facing_sets(self) -> Bool {
  any block in 0..@footprints.size { @is_facing_set(block) }
}

// The positions of the sets that take a blank page in this order, or else of those that could.
pub fn Scorer.awkward_sets(self, order: [Size]) -> List<Size> {
  var next_page = 1, facing = List<Size>(), padded = List<Size>()
  for at, block in order {
    footprint = @footprints[block]
    next_page = footprint.pinned_page else next_page
    if @is_facing_set(block) {
      facing.push(at)
      if footprint.needs_blank_from(next_page) or footprint.has_blanks { padded.push(at) }
    }

    next_page = footprint.next_page_from(next_page)
  }

  if padded.is_empty() { facing } else { padded }
}
