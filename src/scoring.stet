// A recipe and its candidates boiled down to numbers, so that the search can score many running
// orders quickly. An order here is a list of positions among the candidates.
//
// This only steers the search. `Recipe.compose` has the last word on whether an order is allowed.
import ./piece { Piece }
import ./recipe { Recipe }
import ./rule { Apart, Demand }

// Lower is better, and `firm` counts first. It has the misses of firm rules, and the pages that run
// into a pinned piece or past the end. `preference` has the other rules' misses, by their weights.
pub data Cost { firm: Int = 0, preference: Int = 0 }

pub Cost is Ordered

const worst = Cost { firm: Int.max_value() }

data Shape { pages: Int, facing: Bool, pinned_page: Int? }

// The candidates' shares have to add up to something in this range.
data Total { shares: List<Int>, at_least: Int, at_most: Int }

// A candidate can't follow one that it clashes with by `reach` places or fewer.
data Spacing { bears: MarkLists, shuns: MarkLists, reach: Int?, mark_count: Size }

// Each candidate's marks, as numbers. Those of candidate c are from starts[c] to starts[c + 1].
data MarkLists { starts: List<Size> = [0], marks: List<Size> = [] }

type Measure = total(Total) | spacing(Spacing)

// `weight` is none for a firm rule.
data Scored { measure: Measure, weight: Int? }

pub type Scorer {
  pub readonly page_count: Int,
  shapes: List<Shape>,
  rules: List<Scored>,
  pub skips_preferences: Bool = false,

  // The work done so far, which is about one step for each piece or mark that a rule looked at.
  pub readonly steps: Int = 0,

  // When each mark was last seen, by a clock that only goes forward, so it never needs clearing.
  last_seen: List<Int>,
  clock: Int = 1,
}

pub fn Scorer.new(recipe: Recipe, candidates: [Piece]) -> Scorer {
  pinned_pages = Map.of(recipe.pins, pin => (pin.piece, pin.page))
  shapes = candidates.map(piece => Shape {
    pages: piece.details.pages,
    facing: piece.details.facing,
    pinned_page: pinned_pages.get(piece.id) else none,
  })

  var rules = recipe.rules.map(rule => Scored {
    measure: measure_of(rule.demand.value, candidates, recipe.pages),
    weight: if rule.firm { none } else { rule.weight },
  })

  // Firm rules and quick ones go first, so that `score` can stop early.
  rules.sort_by(rule => (rule.weight is not none, rule.measure is :spacing(_)))

  var last_seen = List<Int>()
  for rule in rules {
    if rule.measure is :spacing(spacing) { last_seen.grow_to(spacing.mark_count, 0) }
  }

  Scorer { page_count: recipe.pages, shapes, rules, last_seen }
}

fn measure_of(demand: Demand, candidates: [Piece], page_count: Int) -> Measure {
  match demand {
    :quota(quota) => :total(Total {
      shares: candidates.map(piece => quota.share(piece)),
      at_least: quota.at_least,
      at_most: quota.at_most,
    })
    :blank_pages(limit) => :total(Total {
      shares: candidates.map(piece => Int(piece.details.pages)),
      at_least: page_count - limit.at_most,
      at_most: Int.max_value(),
    })
    :apart(apart) => :spacing(spacing_of(apart, candidates))
  }
}

fn spacing_of(apart: Apart, candidates: [Piece]) -> Spacing {
  var numbers = Map<Text, Size>(), bears = MarkLists {}, shuns = MarkLists {}
  for piece in candidates {
    marks = apart.pairs.marks(piece)
    bears.push(marks.bears, edit numbers)
    shuns.push(marks.shuns, edit numbers)
  }

  reach: Int? = if apart.distance is :pieces_between(needed) { needed } else { none }
  Spacing { bears, shuns, reach, mark_count: numbers.size }
}

fn MarkLists.push(edit self, marks: [Text], edit numbers: Map<Text, Size>) {
  for mark in marks {
    unused = numbers.size
    @marks.push(numbers.get_or_insert(mark, unused))
  }

  @starts.push(@marks.size)
}

fn MarkLists.of(self, candidate: Size) -> [Size] {
  @marks[@starts[candidate]..@starts[candidate + 1]]
}

pub fn Scorer.pages_of(self, candidate: Size) -> Int { @shapes[candidate].pages }

// The pages that the pieces leave blank, which is negative if they're too long.
pub fn Scorer.room(self, order: [Size]) -> Int {
  @page_count - order.sum(candidate => @pages_of(candidate))
}

// Gives up once the cost is over `ceiling`, and returns what it has counted by then.
pub fn Scorer.score(edit self, order: [Size], ceiling: Cost = worst) -> Cost {
  var cost = Cost { firm: @overflow(order) }
  @steps += 4 * (order.size + 10)  // This covers making the order, too.
  for rule in @rules {
    if cost > ceiling or (@skips_preferences and rule.weight is not none) { break }
    @steps += order.size + 1
    misses = match rule.measure {
      :total(total) => {
        found = order.sum(candidate => total.shares[candidate])
        max(total.at_least - found, 0) + max(found - total.at_most, 0)
      }
      :spacing(spacing) => spacing.misses(order, edit @last_seen, edit @clock, edit @steps)
    }

    cost.add(misses, rule.weight)
  }

  cost
}

// No issue that has all of these pieces can cost less, whatever is added and in whatever order.
pub fn Scorer.floor(edit self, chosen: [Size]) -> Cost {
  room = @room(chosen)
  if room < 0 { return Cost { firm: -room } }

  var cost = Cost {}
  @steps += (chosen.size + 1) * (@rules.size + 1)
  for rule in @rules {
    misses = match rule.measure {
      :total(total) => {
        // A share is never more than its piece's pages, so the room can add at most its own size.
        found = chosen.sum(candidate => total.shares[candidate])
        max(total.at_least - found - room, 0) + max(found - total.at_most, 0)
      }
      :spacing(spacing) if spacing.reach is none =>
        min(spacing.misses(chosen, edit @last_seen, edit @clock, edit @steps), 1)
      :spacing(_) => 0
    }

    cost.add(misses, rule.weight)
  }

  // Running one page past the end is only one miss, and might meet every quota.
  min(cost, Cost { firm: 1 })
}

fn Cost.add(edit self, misses: Int, weight: Int?) {
  if weight is some(each) { @preference += misses * each } else { @firm += misses }
}

// How many pages run into a pinned piece, or past the end.
fn Scorer.overflow(self, order: [Size]) -> Int {
  var next_page = 1, overflow = 0
  for candidate in order {
    shape = @shapes[candidate]
    if shape.pinned_page is some(page) {
      overflow += max(next_page - page, 0)
      next_page = page
    }

    if shape.facing and next_page % 2 == 1 {
      if shape.pinned_page is not none { overflow += 1 }
      next_page += 1
    }

    next_page += shape.pages
  }

  overflow + max(next_page - 1 - @page_count, 0)
}

fn Spacing.misses(
  self,
  order: [Size],
  edit last_seen: List<Int>,
  edit clock: Int,
  edit steps: Int,
) -> Int {
  (start, reach) = (clock, @reach else order.size)
  var misses = 0
  for at, candidate in order {
    too_recent = start + max(at - reach, 0)
    if @shuns.of(candidate).any(mark => last_seen[mark] >= too_recent) { misses += 1 }
    for mark in @bears.of(candidate) { last_seen[mark] = start + at }
    steps += 1 + 4 * @bears.of(candidate).size
  }

  clock += order.size
  misses
}
