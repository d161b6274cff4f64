// A bounded search for a selection and a running order. It looks first for one that breaks no firm
// rule, and then for the one that misses the preferences by least. Then it offers each block a
// place, oldest first, which is kept if newer blocks can make way without the issue getting worse.
//
// A set is one block, so no move can split it. The same recipe and drawer always give the same
// answer.
import random { Rng }
import ./packing
import ./piece { Piece }
import ./recipe { Recipe }
import ./scoring { Cost, Gap, Scorer, Weighing }

// This is about a second of work, or ten or more for the largest issue and drawer.
pub const usual_steps = 1_500_000_000

// Returns the best order that was found, which breaks the recipe if none was found that doesn't.
// The drawer has to be oldest first, and to have the pinned pieces and only whole sets.
pub fn best_order(recipe: Recipe, drawer: [Piece], max_steps: Int = usual_steps) -> List<Piece> {
  var search = Search(recipe, drawer)
  search.improve(max_steps / 4 * 3, :firm_only)
  search.fall_back_on_fillers()
  if search.best.cost.firm == 0 {
    search.meet_preferences(max_steps)
    search.seat_oldest(max_steps / 10 * 9)
    search.swap_in_older(max_steps)
  }

  search.best.order.flat_map(block => search.scorer.pieces_of(block).map(at => drawer[at]))
}

data Attempt { order: List<Size>, cost: Cost }

type Search {
  scorer: Scorer,
  rng: Rng,
  best: Attempt,
  is_pinned: List<Bool>,
  is_kept: List<Bool>,  // No move takes these blocks out of the issue.
  by_length: Map<Int, List<Size>>,
  shortest_first: List<Size>,
  sought: List<List<Size>>,  // The blocks that count toward each quota that has a minimum.
  weights: List<Int>,        // Each weight that a preference has, once.
  has_facing_sets: Bool,
}

fn Search.new(recipe: Recipe, drawer: [Piece]) -> Search {
  var scorer = Scorer(recipe, drawer)
  everyone = List.filled_by(scorer.block_count(), at => Size(at))
  positions = Map.of(everyone, block => (drawer[scorer.pieces_of(block)[0]].id, block))
  pinned = recipe.pins.map(pin => {
    positions.get(pin.piece) else panic("no block begins with a pinned piece")
  })

  listed = pinned.map(block => recipe.listed(scorer.pieces_of(block).map(at => drawer[at])))
  order = packing.arrange(listed, recipe.pages).map(at => pinned[at])
  var is_pinned = List.filled(everyone.size, false)
  for block in order { is_pinned[block] = true }

  sought = recipe.rules.filter_map(rule => {
    :quota(quota) = rule.demand.value else return none
    counted =
      everyone.filter(block => scorer.pieces_of(block).any(at => quota.share(drawer[at]) > 0))
    if quota.at_least > 0 and not counted.is_empty() { counted } else { none }
  })

  cost = scorer.score(order)
  by_length = everyone.group_by(at => scorer.pages_of(at))
  weights = Set.of(recipe.rules.filter(rule => not rule.firm).map(rule => Int(rule.weight))).keys()
  Search {
    has_facing_sets: scorer.has_facing_sets(),
    shortest_first: everyone.sorted_by(at => scorer.pages_of(at)),
    scorer,
    rng: random.new(1),
    best: Attempt { order, cost },
    is_kept: is_pinned,
    is_pinned,
    by_length,
    sought,
    weights,
  }
}

// If the pins need nothing but fillers to keep the recipe, finding an issue takes no luck, and no
// steps. What follows never trades that issue for one that breaks a firm rule.
fn Search.fall_back_on_fillers(edit self) {
  if @best.cost.firm == 0 { return }
  order = @scorer.with_fillers(@best.order.filter(block => @is_pinned[block])) else return
  cost = @scorer.score(order)
  if cost.firm == 0 { @best = Attempt { order, cost } }
}

// Weights only matter if some preference has to be missed. So they're left out of the first try,
// and if that meets every preference, the issue is the same whatever they are.
fn Search.meet_preferences(edit self, max_steps: Int) {
  @improve((max_steps - @scorer.steps) / 3, :equal)
  if @best.cost.preference > 0 and @weights.size > 1 {
    @improve((max_steps - @scorer.steps) / 3, :by_weight)
  }
}

// Tries to get the best attempt's cost down to nothing.
fn Search.improve(edit self, steps: Int, weighing: Weighing) {
  @scorer.weighing = weighing
  start = Attempt { order: @best.order, cost: @scorer.score(@best.order) }
  allowance = Allowance {
    until_step: @scorer.steps + steps,
    moves: 10_000 * (@scorer.block_count() + 10),
  }

  @best = @anneal(start, Cost {}, allowance)
}

fn Search.seat_oldest(edit self, max_steps: Int) {
  var refusals = 0
  for newcomer in 0..@scorer.block_count() {
    steps_left = max_steps - @scorer.steps
    if steps_left <= 0 { return }
    if @best.order.has(newcomer) {
      @is_kept[newcomer] = true
      continue
    }

    chosen = @best.order.filter(block => @is_kept[block]) + [newcomer]
    if @scorer.floor(chosen) > @best.cost { continue }

    // The oldest get the most effort, and this leaves some for the last of any number of them.
    share = steps_left / (4 * (refusals + 20))
    until_step = @scorer.steps + share
    @is_kept[newcomer] = true
    start = @with_newcomer(newcomer, until_step - share / 2)
    found =
      @anneal(start, @best.cost, Allowance { until_step, moves: 3_000 * (start.order.size + 5) })

    if found.cost <= @best.cost {
      @best = found
    } else {
      @is_kept[newcomer] = false
      refusals += 1
    }
  }
}

// An offer can fail for lack of time, and a later one succeed. So this ends by giving each place to
// the oldest block of its length that does as well there.
fn Search.swap_in_older(edit self, max_steps: Int) {
  var has_changed = true
  while has_changed {
    has_changed = false
    for at in 0..@best.order.size {
      if @swap_in_older_at(at, max_steps) { has_changed = true }
    }
  }
}

fn Search.swap_in_older_at(edit self, at: Size, max_steps: Int) -> Bool {
  seated = @best.order[at]
  if @is_pinned[seated] { return false }
  var order = copy @best.order
  for rival in @by_length.get(@scorer.pages_of(seated)) else panic("every length is listed") {
    if rival >= seated or @scorer.steps >= max_steps { break }
    if @best.order.has(rival) { continue }
    order[at] = rival
    cost = @scorer.score(order, @best.cost)
    if cost <= @best.cost {
      @best = Attempt { order, cost }
      return true
    }
  }

  false
}

// Makes room for the newcomer, and tries it in one place after another until the issue is no worse
// for it. In a long order, random moves would hardly ever find the few places that suit it.
fn Search.with_newcomer(edit self, newcomer: Size, until_step: Int) -> Attempt {
  var order = copy @best.order
  while @scorer.room(order) < @scorer.pages_of(newcomer) and @evict(edit order) is not none {}

  var at = @rng.below(order.size + 1)
  order.insert(at, newcomer)
  var best = Attempt { cost: @scorer.score(order), order }
  for _ in 1..order.size {
    if best.cost <= @best.cost or @scorer.steps >= until_step { break }
    _ = order.remove(at)
    at = (at + 1) % (order.size + 1)
    order.insert(at, newcomer)
    cost = @scorer.score(order, best.cost)
    if cost < best.cost { best = Attempt { order, cost } }
  }

  best
}

data Allowance { until_step: Int, moves: Int }

// The heat is about how many misses of a preference a move may add. These were tuned on
// the planted recipes in search.tests.
const first_heat = 0.45
const short_order_heat = 10.0
const final_heat = 0.08

// Simulated annealing, which ends as soon as it reaches the goal. Each round starts from the best
// attempt so far, and cools half as fast as the one before, so an easy goal is reached quickly.
// After each round, a tenth as much work goes to larger moves.
fn Search.anneal(edit self, take start: Attempt, goal: Cost, allowance: Allowance) -> Attempt {
  var best = start, trial = List<Size>(), moves_left = allowance.moves, round_length = 32
  loop {
    // A short order is soon rebuilt, and may have to pass through worse ones to get anywhere.
    var current = copy best, heat = max(first_heat, short_order_heat / F64(best.order.size + 1))
    cooling = (final_heat / heat).pow(1.0 / F64(round_length))
    (first_step, miss_cost) = (@scorer.steps, @draw_miss_cost())
    for _ in 0..round_length {
      if best.cost <= goal or moves_left == 0 or @scorer.steps >= allowance.until_step {
        return best
      }

      moves_left -= 1
      heat *= cooling

      trial.clear()
      trial.extend(current.order)
      @shake(edit trial)
      ceiling = @ceiling(current.cost, goal, heat, miss_cost)
      cost = @scorer.score(trial, ceiling)
      if cost <= ceiling {
        swap(edit current.order, edit trial)
        current.cost = cost
        if cost < best.cost { best = current }
      }
    }

    best = @rebuild_repeatedly(best, goal, (@scorer.steps - first_step) / 10, allowance.until_step)
    round_length *= 2
  }
}

// What a round takes one miss to cost. A heat that suits a heavy preference would never let a light
// one settle, so each weight gets rounds of its own.
fn Search.draw_miss_cost(edit self) -> Int {
  if @scorer.weighing is :by_weight { @weights[@rng.below(@weights.size)] } else { 1 }
}

// The highest cost that the next move may have. A preference only counts against it for what it
// costs beyond the goal, and a miss of a firm rule counts as two of a preference.
fn Search.ceiling(edit self, current: Cost, goal: Cost, heat: F64, miss_cost: Int) -> Cost {
  slack = -heat * (1.0 - @rng.float()).ln()
  Cost {
    firm: current.firm + whole(slack / 2.0),
    preference: max(current.preference, goal.preference) + whole(slack * F64(miss_cost)),
  }
}

fn whole(slack: F64) -> Int {
  slack.floor().to_int() else panic("the slack is under a thousand")
}

// Makes one random move. None takes out a kept block, or puts a block in twice.
fn Search.shake(edit self, edit order: List<Size>) {
  match @rng.below(10) {
    0 | 1 if order.size > 1 => {
      moved = order.remove(@rng.below(order.size))

      // Where every pair of neighbors matters, the last place may be the only one that's harmless.
      order.insert(if @rng.chance(0.1) { order.size } else { @rng.below(order.size + 1) }, moved)
    }
    2 | 3 if order.size > 1 => {
      // Two blocks of the same length can change places without disturbing any other's page.
      (first, second) = (@rng.below(order.size), @rng.below(order.size))
      pages = @scorer.pages_of(order[first])
      further = order[second..].find_where(other => @scorer.pages_of(other) == pages)
      order.swap(
        first,
        if further is some(offset) and @rng.chance(0.7) { second + offset } else { second },
      )
    }
    else => @exchange(edit order)
  }
}

// Takes out up to two blocks, and puts up to two others in, usually where those were.
fn Search.exchange(edit self, edit order: List<Size>) {
  var gap: Size? = none
  if @has_facing_sets and @rng.chance(0.3) { gap = @evict_awkward_set(edit order) }
  if gap is none {
    for _ in 0..@rng.below(3) { gap = @evict(edit order) }
  }

  for _ in 0..@rng.below(3) {
    block = @pick(@scorer.room(order)) else return
    if order.has(block) { continue }
    order.insert(gap else @rng.below(order.size + 1), block)
  }

  while @scorer.room(order) < 0 and @evict(edit order) is not none {}
}

// Takes out a random block that isn't kept, if there is one, and returns where it was.
fn Search.evict(edit self, edit order: List<Size>) -> Size? {
  loose = order.count(block => not @is_kept[block])
  if loose == 0 { return none }
  var to_skip = @rng.below(loose)
  for at in 0..order.size {
    if @is_kept[order[at]] { continue }
    if to_skip == 0 {
      _ = order.remove(at)
      return at
    }

    to_skip -= 1
  }

  panic("a block that was just counted is missing")
}

// The same, for a set that may take a blank page. In a long order, chance would seldom single it
// out.
fn Search.evict_awkward_set(edit self, edit order: List<Size>) -> Size? {
  at = try @rng.choice(@scorer.awkward_sets(order).filter(it => not @is_kept[order[it]]))
  _ = order.remove(at)
  at
}

// A random block, which is often one that fills the room exactly, or that a quota asks for.
fn Search.pick(edit self, room: Int) -> Size? {
  if @scorer.block_count() == 0 { return none }
  match @rng.below(3) {
    0 if @by_length.get(room) is some(exact) => exact[early(edit @rng, exact.size)]
    1 if not @sought.is_empty() => {
      counted = @sought[@rng.below(@sought.size)]
      counted[early(edit @rng, counted.size)]
    }
    else => early(edit @rng, @scorer.block_count())
  }
}

// Any position in a list, with the early ones likelier, since those blocks are older.
fn early(edit rng: Rng, size: Size) -> Size {
  if rng.chance(0.5) { rng.below(size) } else { rng.below(1 + rng.below(1 + rng.below(size))) }
}

// ## Larger moves

// Ends once `patience` steps have gone by with no gain.
fn Search.rebuild_repeatedly(
  edit self,
  take start: Attempt,
  goal: Cost,
  patience: Int,
  last_step: Int,
) -> Attempt {
  var best = start, until_step = min(@scorer.steps + patience, last_step)
  while best.cost > goal and @scorer.steps < until_step {
    rebuilt = @rebuild(best.order, goal, until_step)
    if rebuilt.cost < best.cost { until_step = min(@scorer.steps + patience, last_step) }
    if rebuilt.cost <= best.cost { best = rebuilt }
  }

  best
}

// Takes blocks out and fills their pages, all in one move. Small moves can't trade a long story for
// many poems, since each page that's blank along the way may count as a miss.
fn Search.rebuild(edit self, take order: List<Size>, goal: Cost, until_step: Int) -> Attempt {
  @scorer.charge(40 * (order.size + 10) + 4 * @scorer.block_count())
  for _ in 0..@rng.below(3) {
    at = @rng.weighted(order.map(block => F64(@scorer.pages_of(block)))) else break
    moved = order.remove(at)
    if @is_kept[moved] { order.insert(@rng.below(order.size + 1), moved) }
  }

  while @scorer.steps < until_step and @find_misfit(order, goal) is some(misfit) {
    order.retain(block => block != misfit)
  }

  @refill(@repack(order), goal, until_step)
}

// The oldest block that puts the goal out of reach, along with the older ones and those that are
// kept. The second story in an issue that allows one is such a block.
fn Search.find_misfit(edit self, order: [Size], goal: Cost) -> Size? {
  if @scorer.floor(order) <= goal { return none }
  @scorer.charge(40 * order.size)
  ranked = order.sorted_by(block => (not @is_kept[block], block))
  ends = List.filled_by(ranked.size, at => at + 1)
  misfit = try ranked.get(ends.partition_point(end => @scorer.floor(ranked[..end]) <= goal))
  if @is_kept[misfit] { none } else { misfit }
}

// Shares the blocks out among the gaps between pinned pages, longest first. Each stays in its gap
// if there's still room there. One that fits in none is taken out, unless it's kept.
fn Search.repack(edit self, order: [Size]) -> List<Size> {
  gaps = @scorer.gaps(order)
  var rooms = gaps.map(gap => gap.pages), loose = List<Place>(), placed = List<Place>()
  for gap, Gap { start, end, .. } in gaps {
    for at in start..end { loose.push(Place { gap, at }) }
    if end < order.size { placed.push(Place { gap, is_pin: true, at: end }) }
  }

  for place in loose.sorted_by(it => -@scorer.pages_of(order[it.at])) {
    pages = @scorer.pages_of(order[place.at])
    var gap = place.gap
    if rooms[gap] < pages {
      @scorer.charge(4 * gaps.size)
      gap = @rng.weighted(rooms.map(room => if room < pages { 0.0 } else { 1.0 })) else gap
    }

    if rooms[gap] >= pages or @is_kept[order[place.at]] {
      rooms[gap] -= pages
      placed.push(Place { gap, at: place.at })
    }
  }

  placed.sorted().map(place => order[place.at])
}

// Where the block that's now `at` goes. A pin comes last in its gap.
data Place is Ordered { gap: Size, is_pin: Bool = false, at: Size }

// Puts in waiting blocks that lower the cost, until too many in a row haven't. After one that
// doesn't, it tries a shorter one if there is any, and so finds a few poems among many stories.
fn Search.refill(edit self, take order: List<Size>, goal: Cost, until_step: Int) -> Attempt {
  var is_seated = List.filled(@scorer.block_count(), false)
  for block in order { is_seated[block] = true }
  var waiting = @shortest_first.filter(block => not is_seated[block])

  var cost = @scorer.score(order), refused = List<Size>()
  while cost > goal and refused.size < order.size + 10 and @scorer.steps < until_step {
    shortest = @scorer.pages_of(waiting.first() else break)
    gap = @rng.choice(@scorer.gaps(order).filter(it => it.room >= shortest)) else break
    var longest = gap.room
    if refused.last() is some(last) and @scorer.pages_of(last) > shortest {
      longest = min(longest, @scorer.pages_of(last) - 1)
    }

    fitting = waiting.partition_point(block => @scorer.pages_of(block) <= longest)
    at = @rng.between(gap.start, gap.end)
    order.insert(at, waiting.remove(@rng.below(fitting)))
    fuller = @scorer.score(order, cost)
    if fuller < cost {
      cost = fuller
      refused.clear()
    } else {
      refused.push(order.remove(at))
    }

    @scorer.charge(100 + waiting.size / 4)
  }

  Attempt { order, cost }
}
