// The loop that lowers an attempt's cost. It makes rounds of small moves, some of which may be for
// the worse, and a few large moves after each round.
part of search

// The cost that's good enough, and how each attempt's cost is weighed on the way there.
data Goal { cost: Cost, weighing: Weighing }

// Annealing gives up at that step, or after that many small moves, whichever comes first.
data Allowance { until_step: Int, moves: Int }

// The heat is about how many misses of a preference a move may add. These were tuned on
// the planted recipes in search.tests.
const first_heat = 0.45
const short_order_heat = 10.0
const final_heat = 0.08

// Simulated annealing, which ends as soon as it reaches the goal. Each round starts from the best
// attempt so far, and cools half as fast as the one before, so an easy goal is reached quickly.
// After each round, a tenth as much work goes to large moves.
fn Search.anneal(edit self, take start: Attempt, goal: Goal, allowance: Allowance) -> Attempt {
  var best = start, trial = List<Size>(), moves_left = allowance.moves, round_length = 32
  loop {
    // A short order is soon rebuilt, and may have to pass through worse ones to get anywhere.
    var current = copy best, heat = max(first_heat, short_order_heat / F64(best.order.size + 1))
    cooling = (final_heat / heat).pow(1.0 / F64(round_length))
    (first_step, miss_cost) = (@scorer.steps, @draw_miss_cost(goal.weighing))
    for _ in 0..round_length {
      if best.cost <= goal.cost or moves_left == 0 or @scorer.steps >= allowance.until_step {
        return best
      }

      moves_left -= 1
      heat *= cooling

      trial.clear()
      trial.extend(current.order)
      @shake(edit trial)
      ceiling = @ceiling(current.cost, goal, heat, miss_cost)
      cost = @scorer.score(trial, goal.weighing, ceiling)
      if cost <= ceiling {
        swap(edit current.order, edit trial)
        current.cost = cost
        if cost < best.cost { best = current }
      }
    }

    best = @rebuild_repeatedly(best, goal, (@scorer.steps - first_step) / 10, allowance.until_step)
    round_length *= 2
  }
}

// What a round takes one miss to cost. A heat that suits a heavy preference would never let a light
// one settle, so each weight gets rounds of its own.
fn Search.draw_miss_cost(edit self, weighing: Weighing) -> Int {
  if weighing is :by_weight { @weights[@rng.below(@weights.size)] } else { 1 }
}

// The highest cost that the next move may have. A preference only counts against it for what it
// costs beyond the goal, and a miss of a firm rule counts as two of a preference.
fn Search.ceiling(edit self, current: Cost, goal: Goal, heat: F64, miss_cost: Int) -> Cost {
  slack = -heat * (1.0 - @rng.float()).ln()
  Cost {
    firm: current.firm + whole(slack / 2.0),
    preference: max(current.preference, goal.cost.preference) + whole(slack * F64(miss_cost)),
  }
}

fn whole(slack: F64) -> Int {
  slack.floor().to_int() else panic("the slack is under a thousand")
}
