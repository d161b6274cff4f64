// A bounded search for a selection and a running order. It places whole blocks, so it can't split a
// set. The same recipe and drawer always give the same answer.
//
// This file has its phases, in order:
// 1. Start from the pinned blocks, as packing.stet arranges them.
// 2. Look for an order that breaks no firm rule. If there's none in sight, fall back on the issue
//    of pins and fillers that fillers.stet works out.
// 3. Miss the preferences by as little as possible.
// 4. Offer each block a place, oldest first, which it keeps if newer blocks can make way without
//    the issue getting worse.
// 5. Swap in any older block that does as well as one of the same length.
//
// Phases 2 to 4 use annealing.stet, which draws on small_moves.stet and large_moves.stet.
// scoring.stet says what each order costs, and counts the steps that bound the search.
part annealing, small_moves, large_moves

import random { Rng }
import ./packing
import ../piece { Piece }
import ../recipe { Recipe }
import ./scoring { Cost, Gap, Scorer, Weighing }

// This is about a second of work, or ten or more for the largest issue and drawer.
pub const usual_steps = 1_500_000_000

// Returns the best order that was found, which breaks the recipe if none was found that doesn't.
// The drawer has to be oldest first, and to have the pinned pieces and only whole sets.
pub fn best_order(recipe: Recipe, drawer: [Piece], max_steps: Int = usual_steps) -> List<Piece> {
  var search = Search(recipe, drawer)

  // There's no issue without the firm rules, so they may take most of the steps. They seldom need
  // many, and the last quarter is held back so that one that's found late can still be improved.
  search.improve(max_steps / 4 * 3, :firm_only)
  search.fall_back_on_fillers()
  if search.best.cost.firm == 0 {
    weighing = search.meet_preferences(max_steps)

    // Seating could use any number of steps, so the last tenth is held back for the swaps. They're
    // cheap, and they mend the offers that ran out of time.
    search.seat_oldest(max_steps / 10 * 9, weighing)
    search.swap_in_older(max_steps, weighing)
  }

  search.best.order.flat_map(block => search.scorer.pieces_of(block).map(at => drawer[at]))
}

// An order of blocks, by the numbers that the scorer gives them.
data Attempt { order: List<Size>, cost: Cost }

type Search {
  scorer: Scorer,
  rng: Rng,
  best: Attempt,
  is_pinned: List<Bool>,
  is_kept: List<Bool>,  // No move takes these blocks out of the issue.
  by_length: Map<Int, List<Size>>,
  shortest_first: List<Size>,
  sought: List<List<Size>>,  // The blocks that count toward each quota that has a minimum.
  weights: List<Int>,        // Each weight that a preference has, once.
  has_facing_sets: Bool,
}

fn Search.new(recipe: Recipe, drawer: [Piece]) -> Search {
  var scorer = Scorer(recipe, drawer)
  blocks = List.filled_by(scorer.block_count(), block => Size(block))
  order = pinned_order(recipe, drawer, scorer, blocks)
  var is_pinned = List.filled(blocks.size, false)
  for block in order { is_pinned[block] = true }

  sought = recipe.rules.filter_map(rule => {
    :quota(quota) = rule.demand.value else return none
    counted = blocks.filter(block => scorer.pieces_of(block).any(at => quota.share(drawer[at]) > 0))
    if quota.at_least > 0 and not counted.is_empty() { counted } else { none }
  })

  cost = scorer.score(order, :by_weight)
  weights = Set.of(recipe.rules.filter(rule => not rule.firm).map(rule => Int(rule.weight))).keys()
  Search {
    has_facing_sets: scorer.has_facing_sets(),
    by_length: blocks.group_by(block => scorer.pages_of(block)),
    shortest_first: blocks.sorted_by(block => scorer.pages_of(block)),
    scorer,
    rng: random.new(1),
    best: Attempt { order, cost },
    is_kept: is_pinned,
    is_pinned,
    sought,
    weights,
  }
}

// Just the pinned blocks, in an order that fits if packing finds one.
fn pinned_order(recipe: Recipe, drawer: [Piece], scorer: Scorer, blocks: [Size]) -> List<Size> {
  by_first_piece = Map.of(blocks, block => (drawer[scorer.pieces_of(block)[0]].id, block))
  pinned = recipe.pins.map(pin => {
    by_first_piece.get(pin.piece) else panic("no block begins with a pinned piece")
  })

  listed = pinned.map(block => recipe.listed(scorer.pieces_of(block).map(at => drawer[at])))
  packing.arrange(listed, recipe.pages).map(at => pinned[at])
}

// If the pins need nothing but fillers to keep the recipe, finding an issue takes no luck, and no
// steps. What follows never trades that issue for one that breaks a firm rule.
fn Search.fall_back_on_fillers(edit self) {
  if @best.cost.firm == 0 { return }
  order = @scorer.with_fillers(@best.order.filter(block => @is_pinned[block])) else return
  cost = @scorer.score(order, :firm_only)
  if cost.firm == 0 { @best = Attempt { order, cost } }
}

// Weights only matter if some preference has to be missed. So they're left out of the first try,
// and if that meets every preference, the issue is the same whatever they are.
//
// Returns how the best attempt's cost was weighed, which the later phases have to follow.
fn Search.meet_preferences(edit self, max_steps: Int) -> Weighing {
  // If a preference can't be met, a try may use all that it's given. So each gets a third of what's
  // left, and the oldest work still has steps to be seated with.
  @improve((max_steps - @scorer.steps) / 3, :equal)
  if @best.cost.preference == 0 or @weights.size <= 1 { return :equal }
  @improve((max_steps - @scorer.steps) / 3, :by_weight)
  :by_weight
}

// Tries to get the best attempt's cost down to nothing. The limit on moves lets a small drawer give
// up long before its steps are gone.
fn Search.improve(edit self, steps: Int, weighing: Weighing) {
  start = Attempt { order: @best.order, cost: @scorer.score(@best.order, weighing) }
  allowance = Allowance {
    until_step: @scorer.steps + steps,
    moves: 10_000 * (@scorer.block_count() + 10),
  }

  @best = @anneal(start, Goal { cost: Cost {}, weighing }, allowance)
}

// Once a block has its place, it's kept, so a newer one can never push it out.
fn Search.seat_oldest(edit self, max_steps: Int, weighing: Weighing) {
  var refusals = 0
  for newcomer in 0..@scorer.block_count() {
    steps_left = max_steps - @scorer.steps
    if steps_left <= 0 { return }
    if @best.order.has(newcomer) {
      @is_kept[newcomer] = true
      continue
    }

    chosen = @best.order.filter(block => @is_kept[block]) + [newcomer]
    goal = Goal { cost: @best.cost, weighing }
    if @scorer.floor(chosen, weighing) > goal.cost { continue }

    // The oldest get the most effort, and this leaves some for the last of any number of them. Up
    // to half of a share goes to trying each place in turn, and the rest to annealing.
    share = steps_left / (4 * (refusals + 20))
    until_step = @scorer.steps + share
    @is_kept[newcomer] = true
    start = @with_newcomer(newcomer, goal, until_step - share / 2)
    found = @anneal(start, goal, Allowance { until_step, moves: 3_000 * (start.order.size + 5) })

    if found.cost <= goal.cost {
      @best = found
    } else {
      @is_kept[newcomer] = false
      refusals += 1
    }
  }
}

// An offer can fail for lack of time, and a later one succeed. So this ends by giving each place to
// the oldest block of its length that does as well there.
fn Search.swap_in_older(edit self, max_steps: Int, weighing: Weighing) {
  var has_changed = true
  while has_changed {
    has_changed = false
    for at in 0..@best.order.size {
      if @swap_in_older_at(at, max_steps, weighing) { has_changed = true }
    }
  }
}

fn Search.swap_in_older_at(edit self, at: Size, max_steps: Int, weighing: Weighing) -> Bool {
  seated = @best.order[at]
  if @is_pinned[seated] { return false }
  var order = copy @best.order
  for rival in @by_length.get(@scorer.pages_of(seated)) else panic("every length is listed") {
    if rival >= seated or @scorer.steps >= max_steps { break }
    if @best.order.has(rival) { continue }
    order[at] = rival
    cost = @scorer.score(order, weighing, @best.cost)
    if cost <= @best.cost {
      @best = Attempt { order, cost }
      return true
    }
  }

  false
}

// Makes room for the newcomer, and tries it in one place after another until the issue is no worse
// for it. In a long order, random moves would hardly ever find the few places that suit it.
fn Search.with_newcomer(edit self, newcomer: Size, goal: Goal, until_step: Int) -> Attempt {
  var order = copy @best.order
  while @scorer.room(order) < @scorer.pages_of(newcomer) and @evict(edit order) is not none {}

  var at = @rng.below(order.size + 1)
  order.insert(at, newcomer)
  var best = Attempt { cost: @scorer.score(order, goal.weighing), order }
  for _ in 1..order.size {
    if best.cost <= goal.cost or @scorer.steps >= until_step { break }
    _ = order.remove(at)
    at = (at + 1) % (order.size + 1)
    order.insert(at, newcomer)
    cost = @scorer.score(order, goal.weighing, best.cost)
    if cost < best.cost { best = Attempt { order, cost } }
  }

  best
}
