import random
import ../rule { Quota }
import ../samples {
  firmly, full, pinnable, preferably, random_drawer, random_recipe, sample, with_random_sets,
}

test "a score agrees with the recipe's own judgment, and is never under the floor" (seed: u32) {
  var rng = random.new(seed)
  var drawer = random_drawer(edit rng, 8, 4)
  if each(false, true) { drawer = with_random_sets(edit rng, drawer) }
  recipe = random_recipe(edit rng, pinnable(drawer))
  var scorer = Scorer(recipe, drawer)
  weighing = each(Weighing.all)
  everyone = List.filled_by(scorer.block_count(), at => Size(at))
  for _ in 0..20 {
    order = rng.sample(everyone, min(rng.below(7), everyone.size))
    pieces = order.flat_map(block => scorer.pieces_of(block).map(at => drawer[at]))
    cost = scorer.score(order, weighing)
    expect scorer.floor(order.first_items(rng.below(7)).reversed(), weighing) <= cost

    // The search never leaves a pinned piece out, so the score doesn't look for that.
    if recipe.pins.all(pin => pieces.any(piece => piece.id == pin.piece)) {
      expect (cost.firm == 0) == (recipe.compose(pieces) is not none)
    }

    ceiling = Cost { firm: rng.below(3), preference: rng.below(10) }
    early = scorer.score(order, weighing, ceiling)
    expect early == cost or ceiling < early <= cost

    unmet = recipe.unmet_rules(pieces)
    expect cost.firm - scorer.overflow(order)
      == unmet.filter(it => it.firm).sum(it => it.shortfall.value.misses)
    missed = unmet.filter(it => not it.firm)
    expect cost.preference == match weighing {
      :firm_only => 0
      :equal => missed.sum(it => it.shortfall.value.misses)
      :by_weight => missed.sum(it => it.shortfall.value.misses * recipe.rules[it.rule].weight)
    }
  }
}

test "pieces that run past the end don't miss a limit on blank pages" {
  var scorer = Scorer(Recipe { pages: 2, rules: [preferably(full)] }, [sample("a", 3)])
  expect scorer.score([0], :by_weight) == Cost { firm: 1 }
}

test "an order that meets its quotas by running past the end isn't under the floor" {
  long = Demand.quota(Quota { unit: :pages, at_least: 3 })
  recipe = Recipe { pages: 2, rules: [firmly(long), preferably(long)] }
  var scorer = Scorer(recipe, [sample("a", 3)])
  expect scorer.floor([], :by_weight) <= scorer.score([0], :by_weight)
}
