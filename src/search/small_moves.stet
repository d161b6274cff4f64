// The moves that annealing makes most often, each of which shifts or replaces a block or two.
part of search

// Makes one random move. None takes out a kept block, or puts a block in twice.
fn Search.shake(edit self, edit order: List<Size>) {
  match @rng.below(10) {
    0 | 1 if order.size > 1 => {
      moved = order.remove(@rng.below(order.size))

      // Where every pair of neighbors matters, the last place may be the only one that's harmless.
      order.insert(if @rng.chance(0.1) { order.size } else { @rng.below(order.size + 1) }, moved)
    }
    2 | 3 if order.size > 1 => {
      // Two blocks of the same length can change places without disturbing any other's page.
      (first, second) = (@rng.below(order.size), @rng.below(order.size))
      pages = @scorer.pages_of(order[first])
      further = order[second..].find_where(other => @scorer.pages_of(other) == pages)
      order.swap(
        first,
        if further is some(offset) and @rng.chance(0.7) { second + offset } else { second },
      )
    }
    else => @exchange(edit order)
  }
}

// Takes out up to two blocks, and puts up to two others in, usually where those were.
fn Search.exchange(edit self, edit order: List<Size>) {
  var vacated: Size? = none
  if @has_facing_sets and @rng.chance(0.3) { vacated = @evict_awkward_set(edit order) }
  if vacated is none {
    for _ in 0..@rng.below(3) { vacated = @evict(edit order) }
  }

  for _ in 0..@rng.below(3) {
    block = @pick(@scorer.room(order)) else return
    if order.has(block) { continue }
    order.insert(vacated else @rng.below(order.size + 1), block)
  }

  while @scorer.room(order) < 0 and @evict(edit order) is not none {}
}

// Takes out a random block that isn't kept, if there is one, and returns where it was.
fn Search.evict(edit self, edit order: List<Size>) -> Size? {
  loose = order.count(block => not @is_kept[block])
  if loose == 0 { return none }
  var to_skip = @rng.below(loose)
  for at in 0..order.size {
    if @is_kept[order[at]] { continue }
    if to_skip == 0 {
      _ = order.remove(at)
      return at
    }

    to_skip -= 1
  }

  panic("a block that was just counted is missing")
}

// The same, for a set that may take a blank page. In a long order, chance would seldom single it
// out.
fn Search.evict_awkward_set(edit self, edit order: List<Size>) -> Size? {
  at = try @rng.choice(@scorer.awkward_sets(order).filter(it => not @is_kept[order[it]]))
  _ = order.remove(at)
  at
}

// A random block, which is often one that fills the room exactly, or that a quota asks for.
fn Search.pick(edit self, room: Int) -> Size? {
  if @scorer.block_count() == 0 { return none }
  match @rng.below(3) {
    0 if @by_length.get(room) is some(exact) => exact[early(edit @rng, exact.size)]
    1 if not @sought.is_empty() => {
      counted = @sought[@rng.below(@sought.size)]
      counted[early(edit @rng, counted.size)]
    }
    else => early(edit @rng, @scorer.block_count())
  }
}

// Any position in a list, with the early ones likelier, since those blocks are older.
fn early(edit rng: Rng, size: Size) -> Size {
  if rng.chance(0.5) { rng.below(size) } else { rng.below(1 + rng.below(1 + rng.below(size))) }
}
