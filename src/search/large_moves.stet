// The moves that rebuild much of an order at once. Each takes some blocks out, shares the rest out
// among the gaps between pinned pages, and fills the room that's left.
part of search

// Ends once `patience` steps have gone by with no gain.
fn Search.rebuild_repeatedly(
  edit self,
  take start: Attempt,
  goal: Goal,
  patience: Int,
  last_step: Int,
) -> Attempt {
  var best = start, until_step = min(@scorer.steps + patience, last_step)
  while best.cost > goal.cost and @scorer.steps < until_step {
    rebuilt = @rebuild(best.order, goal, until_step)
    if rebuilt.cost < best.cost { until_step = min(@scorer.steps + patience, last_step) }
    if rebuilt.cost <= best.cost { best = rebuilt }
  }

  best
}

// Takes blocks out and fills their pages, all in one move. Small moves can't trade a long story for
// many poems, since each page that's blank along the way may count as a miss.
fn Search.rebuild(edit self, take order: List<Size>, goal: Goal, until_step: Int) -> Attempt {
  // This pays for `repack` to sort the order, and for `refill` to go through the whole drawer. The
  // 10 is for the lists that they make, however short the order is.
  @scorer.charge(40 * (order.size + 10) + 4 * @scorer.block_count())
  for _ in 0..@rng.below(3) {
    at = @rng.weighted(order.map(block => F64(@scorer.pages_of(block)))) else break
    moved = order.remove(at)
    if @is_kept[moved] { order.insert(@rng.below(order.size + 1), moved) }
  }

  while @scorer.steps < until_step and @find_misfit(order, goal) is some(misfit) {
    order.retain(block => block != misfit)
  }

  @refill(@repack(order), goal, until_step)
}

// The oldest block that puts the goal out of reach, along with the older ones and those that are
// kept. The second story in an issue that allows one is such a block.
fn Search.find_misfit(edit self, order: [Size], goal: Goal) -> Size? {
  if @scorer.floor(order, goal.weighing) <= goal.cost { return none }
  @scorer.charge(40 * order.size)  // This pays for the sort.
  ranked = order.sorted_by(block => (not @is_kept[block], block))
  ends = List.filled_by(ranked.size, at => at + 1)
  fitting = ends.partition_point(end => @scorer.floor(ranked[..end], goal.weighing) <= goal.cost)
  misfit = try ranked.get(fitting)
  if @is_kept[misfit] { none } else { misfit }
}

// Shares the blocks out among the gaps between pinned pages, longest first. Each stays in its gap
// if there's still room there. One that fits in none is taken out, unless it's kept.
fn Search.repack(edit self, order: [Size]) -> List<Size> {
  gaps = @scorer.gaps(order)
  var rooms = gaps.map(gap => gap.pages), loose = List<Place>(), placed = List<Place>()
  for gap, Gap { start, end, .. } in gaps {
    for at in start..end { loose.push(Place { gap, at }) }
    if end < order.size { placed.push(Place { gap, is_pin: true, at: end }) }
  }

  for place in loose.sorted_by(it => -@scorer.pages_of(order[it.at])) {
    pages = @scorer.pages_of(order[place.at])
    var gap = place.gap
    if rooms[gap] < pages {
      @scorer.charge(4 * gaps.size)  // The draw visits every gap.
      gap = @rng.weighted(rooms.map(room => if room < pages { 0.0 } else { 1.0 })) else gap
    }

    if rooms[gap] >= pages or @is_kept[order[place.at]] {
      rooms[gap] -= pages
      placed.push(Place { gap, at: place.at })
    }
  }

  placed.sorted().map(place => order[place.at])
}

// Where the block that's now `at` goes. A pin comes last in its gap.
data Place is Ordered { gap: Size, is_pin: Bool = false, at: Size }

// Puts in waiting blocks that lower the cost, until too many in a row haven't. After one that
// doesn't, it tries a shorter one if there is any, and so finds a few poems among many stories.
fn Search.refill(edit self, take order: List<Size>, goal: Goal, until_step: Int) -> Attempt {
  var is_seated = List.filled(@scorer.block_count(), false)
  for block in order { is_seated[block] = true }
  var waiting = @shortest_first.filter(block => not is_seated[block])

  var cost = @scorer.score(order, goal.weighing), refused = List<Size>()
  while cost > goal.cost and refused.size < order.size + 10 and @scorer.steps < until_step {
    shortest = @scorer.pages_of(waiting.first() else break)
    gap = @rng.choice(@scorer.gaps(order).filter(it => it.room >= shortest)) else break
    var longest = gap.room
    if refused.last() is some(last) and @scorer.pages_of(last) > shortest {
      longest = min(longest, @scorer.pages_of(last) - 1)
    }

    fitting = waiting.partition_point(block => @scorer.pages_of(block) <= longest)
    at = @rng.between(gap.start, gap.end)
    order.insert(at, waiting.remove(@rng.below(fitting)))
    fuller = @scorer.score(order, goal.weighing, cost)
    if fuller < cost {
      cost = fuller
      refused.clear()
    } else {
      refused.push(order.remove(at))
    }

    // This pays for the draws and lookups above, and for closing up `waiting`. That moves its items
    // in bulk, so each costs much less than a visit.
    @scorer.charge(100 + waiting.size / 4)
  }

  Attempt { order, cost }
}
