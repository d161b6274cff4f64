// What each rule in `State.rules` asks of a change, under the same headings. A rule that can be
// broken from either of two tables has to look at the changes to both.
part of state

// Whoever changed this table's rows was already an editor of their magazine.
inline fn by_editors<Row: Copy + Owned + Equal, By: store.Indexes<(Text, Text), Row>>(
  earlier: store.Table<(Text, Text), Row, store.InMemory, By>,
  later: store.Table<(Text, Text), Row, store.InMemory, By>,
  before: State,
  tx: Tx,
) -> Bool {
  later.all_changes(earlier, ((magazine, _), _, _) => before.role(magazine, tx.user_id) == :editor)
}

// ## Magazines and their staff

inline fn magazines_stay(before: State, after: State) -> Bool {
  after.magazines.all_old_rows(before.magazines, _ => false)
}

// A magazine that's being founded has no editor yet.
inline fn editors_choose_staff(before: State, after: State, tx: Tx) -> Bool {
  after.staff.all_changes(before.staff, ((magazine, _), _, _) => {
    before.role(magazine, tx.user_id) == :editor or not before.magazines.has(magazine)
  })
}

inline fn editor_remains(before: State, after: State) -> Bool {
  after.staff.all_changes(before.staff, ((magazine, _), _, _) => after.has_editor(magazine))
    and after.magazines.all_changes(before.magazines, (id, _, _) => after.has_editor(id))
}

// ## Pieces

inline fn staff_describe(before: State, after: State, tx: Tx) -> Bool {
  after.descriptions.all_changes(before.descriptions, ((magazine, _), _, _) => {
    before.role(magazine, tx.user_id) is not none
  })
}

// Values that were left behind would keep their fields in use for good.
inline fn values_have_pieces(before: State, after: State) -> Bool {
  State { pieces, descriptions, .. } = after
  descriptions.all_changes(before.descriptions, (key, _, row) => row is none or pieces.has(key))
    and pieces.all_changes(
      before.pieces,
      (key, _, _) => pieces.has(key) or not descriptions.has(key),
    )
}

inline fn edits_spare_issues(before: State, after: State, tx: Tx) -> Bool {
  State { pieces, descriptions, .. } = after
  details_spare =
    pieces.all_changes(before.pieces, (key, _, _) => spares_holder(before, after, tx, key))

  details_spare and descriptions.all_changes(before.descriptions, (key, _, _) => {
    spares_holder(before, after, tx, key)
  })
}

// Whether the issue that had this piece, if any did, is unpublished and still sound.
fn spares_holder(before: State, after: State, tx: Tx, piece: (Text, Text)) -> Bool {
  writer = access.admit_writer(before, tx, piece.0) else return false
  id = writer.holder(before, piece.1) else return true
  not before.is_published(writer, id) and after.is_sound(writer, id)
}

// ## Fields

inline fn values_suit(before: State, after: State, tx: Tx) -> Bool {
  new_values_suit = after.descriptions.all_changes(before.descriptions, (key, earlier, later) => {
    viewer = access.admit_writer(before, tx, key.0) else return false
    stored = later else return true
    viewer.open(stored).all((name, values) => {
      (earlier is some(was) and viewer.open(was).get(name) == values)
        or (viewer.field(after, name) is some(field) and field.allows(values))
    })
  })

  new_values_suit and after.fields.all_changes(before.fields, ((magazine, name), _, _) => {
    access.admit_writer(before, tx, magazine) is some(viewer) and after.suits_pieces(viewer, name)
  })
}

inline fn recipes_suit(before: State, after: State, tx: Tx) -> Bool {
  new_recipes_suit = after.issues.all_changes(before.issues, ((magazine, _), earlier, later) => {
    viewer = access.admit_writer(before, tx, magazine) else return false
    stored = later else return true
    if after.first_unsuited(viewer, viewer.open(stored).recipe.rules) is none { return true }

    // No saved recipe is ever like this, but a proof starts from any rows at all.
    earlier is some(was)
      and before.first_unsuited(viewer, viewer.open(was).recipe.rules) is not none
  })

  new_recipes_suit and after.fields.all_changes(before.fields, ((magazine, name), _, _) => {
    access.admit_writer(before, tx, magazine) is some(viewer) and after.suits_recipes(viewer, name)
  })
}

// ## Sets

inline fn sets_have_pieces(before: State, after: State, tx: Tx) -> Bool {
  State { pieces, sets, .. } = after
  new_sets_have_pieces = sets.all_changes(before.sets, ((magazine, _), _, later) => {
    viewer = access.admit_writer(before, tx, magazine) else return false
    viewer.members(later).all(id => pieces.has(viewer.key(id)))
  })

  new_sets_have_pieces and pieces.all_changes(before.pieces, (key, _, _) => {
    pieces.has(key) or sets.count_by(it => it.piece, key) == 0
  })
}

inline fn published_sets_stay(before: State, after: State, tx: Tx) -> Bool {
  after.sets.all_changes(before.sets, ((magazine, _), earlier, later) => {
    viewer = access.admit_writer(before, tx, magazine) else return false
    not before.any_published(viewer, viewer.members(earlier))
      and not before.any_published(viewer, viewer.members(later))
  })
}

inline fn held_sets_stay(before: State, after: State, tx: Tx) -> Bool {
  after.sets.all_changes(before.sets, ((magazine, _), earlier, later) => {
    viewer = access.admit_writer(before, tx, magazine) else return false
    (was, now) = (viewer.members(earlier), viewer.members(later))
    was == now or not (before.any_held(viewer, was) or before.any_held(viewer, now))
  })
}

// ## Issues

inline fn issues_are_sound(before: State, after: State, tx: Tx) -> Bool {
  after.issues.all_changes(before.issues, ((magazine, id), _, _) => {
    after.is_sound(access.admit_writer(before, tx, magazine), id)
  })
}

fn State.is_sound(self, writer: access.Viewer?, issue_id: Str) -> Bool {
  viewer = writer else return false
  issue = viewer.issue(self, issue_id) else return true
  if viewer.pins_later_piece(self, issue.recipe) { return false }
  if issue.order is not none { return viewer.compose(self, issue) is not none }
  viewer.pinned(self, issue.recipe) is some(pinned) and issue.recipe.has_room_for_pins(pinned)
}

// ## Publishing

inline fn published_issues_stay(before: State, after: State, tx: Tx) -> Bool {
  issues_stay = after.issues.all_changes(before.issues, ((magazine, id), _, _) => {
    not before.is_published(access.admit_writer(before, tx, magazine), id)
  })

  issues_stay and after.printed.all_old_rows(before.printed, _ => false)
}

inline fn published_are_printed(before: State, after: State, tx: Tx) -> Bool {
  after.issues.all_changes(before.issues, ((magazine, id), _, _) => {
    after.printed.has((magazine, id))
      or not after.is_published(access.admit_writer(before, tx, magazine), id)
  })
}

inline fn printed_are_true(before: State, after: State, tx: Tx) -> Bool {
  after.printed.all_changes(before.printed, ((magazine, id), _, _) => {
    viewer = access.admit_writer(before, tx, magazine) else return false
    issue = viewer.issue(after, id) else return false

    // Only the first release published an issue without saving its contents.
    names: NameMatching = if before.is_published(viewer, id) { :first_release } else { :current }
    issue.is_published and viewer.printed(after, id) == viewer.compose(after, issue, names)
  })
}
