// Checking a recipe against its magazine, before it's saved.
import error
import ./access { Viewer }
import ./recipe { Recipe }
import ./state { State }

// Fails with the refusal that the recipe gets, if it gets one.
pub fn check_recipe(state: State, viewer: Viewer, issue_id: Str, recipe: Recipe) {
  claim if succeeds { state.first_unsuited(viewer, recipe.rules) is none }

  check_rules(state, viewer, recipe)
  check_pins(state, viewer, issue_id, recipe)
}

// A misspelled value would match nothing, and a rule about it would be met without anyone noticing.
fn check_rules(state: State, viewer: Viewer, recipe: Recipe) {
  claim if succeeds { state.first_unsuited(viewer, recipe.rules) is none }

  unsuited = state.first_unsuited(viewer, recipe.rules)
  for at, rule in recipe.rules {
    invariant if unsuited is some(first) { at <= first }

    named = rule.demand.value.filters().filter_map(it => it.piece)
    if unsuited == at or not named.all(id => state.pieces.has(viewer.key(id))) {
      problem = error.bad_request("names a field, a choice or a piece that doesn't exist")
      fail error.with_field(problem, "recipe.rules[{at}]")
    }
  }
}

fn check_pins(state: State, viewer: Viewer, issue_id: Str, recipe: Recipe) {
  pinned = recipe.pins.map(pin => pin.piece)
  for at, id in pinned {
    if not viewer.is_free_for(state, id, issue_id) {
      fail error.with_field(
        error.conflict("is in another issue", code: "piece_held"),
        "recipe.pins[{at}]",
      )
    }
  }

  blocks = error.check_field(
    "recipe.pins",
    viewer.pinned(state, recipe),
    "names a piece that doesn't exist",
  )
  if viewer.pins_later_piece(state, recipe) {
    fail error.with_field(error.bad_request("can only pin a set by its first piece"), "recipe.pins")
  }

  if not recipe.has_room_for_pins(blocks) {
    problem =
      error.bad_request("overlap, don't fit in the issue, or start a facing piece on a right page")
    fail error.with_field(problem, "recipe.pins")
  }
}
