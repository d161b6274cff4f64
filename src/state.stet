// The stored data, and the rules that every change to it has to follow.
import json { Json }
import time { Date }
import server/private_rows { Private }
import server/saved_state { Tx }
import server/store
import ./access
import ./recipe { Contents, Recipe, Rule }
import ./piece { Description, Details, Field, Members, NameMatching, Title }

pub data Magazine { title: Title, founder: Text }

pub data MagazineIndexes { founder: store.Index<Text> }

pub MagazineIndexes is store.Indexes<Text, Private<Magazine>> {
  fn add_keys(edit self, _id: Text, stored: Private<Magazine>) {
    @founder.add(stored.read_for_index(@founder).founder)
  }
}

pub type Role = editor | reader

pub data StaffIndexes { member: store.Index<Text> }

pub StaffIndexes is store.Indexes<(Text, Text), Role> {
  fn add_keys(edit self, key: (Text, Text), _role: Role) { @member.add(key.1) }
}

pub data PieceIndexes { accepted: store.Index<(Text, Date)> }

pub PieceIndexes is store.Indexes<(Text, Text), Private<Details>> {
  fn add_keys(edit self, key: (Text, Text), stored: Private<Details>) {
    @accepted.add((key.0, stored.read_for_index(@accepted).accepted_on))
  }
}

pub data PieceSet { title: Title, pieces: Members }

pub PieceSet is Json

pub data SetIndexes { piece: store.Index<(Text, Text)> }

pub SetIndexes is store.Indexes<(Text, Text), Private<PieceSet>> {
  // The keys are unique, so no piece is in two sets.
  fn add_keys(edit self, key: (Text, Text), stored: Private<PieceSet>) {
    for id in stored.read_for_index(@piece).pieces { @piece.add_unique((key.0, id)) }
  }
}

// `order` is the proposed running order, as pieces' ids. The page numbers follow from it, until the
// issue is published and they're saved.
pub data Issue {
  title: Title,
  recipe: Recipe,
  order: List<Text>? = none,
  is_published: Bool = false,
} where not is_published or order is not none

// The ids of the pieces that the issue holds. A running order includes the pinned ones. A draft
// names only the first piece of a set, and the rest belong wherever that does.
pub fn Issue.held(self) -> List<Text> { @order else @recipe.pins.map(pin => pin.piece) }

pub data IssueIndexes { piece: store.Index<(Text, Text)> }

pub IssueIndexes is store.Indexes<(Text, Text), Private<Issue>> {
  // The store refuses a change that gives a key to two rows, so no piece belongs to two issues.
  fn add_keys(edit self, key: (Text, Text), stored: Private<Issue>) {
    for id in stored.read_for_index(@piece).held() { @piece.add_unique((key.0, id)) }
  }
}

// Each key begins with a magazine's id. The owner of each `Private` row is that id too.
pub type State {
  pub magazines: store.Table<Text, Private<Magazine>, store.InMemory, MagazineIndexes> =
    store.Table(),
  pub staff: store.Table<(Text, Text), Role, store.InMemory, StaffIndexes> = store.Table(),
  pub pieces: store.Table<(Text, Text), Private<Details>, store.InMemory, PieceIndexes> =
    store.Table(),
  pub sets: store.Table<(Text, Text), Private<PieceSet>, store.InMemory, SetIndexes> =
    store.Table(),
  pub fields: store.Table<(Text, Text), Private<Field>> = store.Table(),
  pub issues: store.Table<(Text, Text), Private<Issue>, store.InMemory, IssueIndexes> =
    store.Table(),

  // These have their pieces' keys. They're the only rows that a reader may change.
  pub descriptions: store.Table<(Text, Text), Private<Description>> = store.Table(),

  // The contents of published issues, under the issues' keys. They're in print, so they mustn't
  // move if pagination or the meaning of a rule ever changes.
  pub printed: store.Table<(Text, Text), Private<Contents>> = store.Table(),
}

pub State is store.Tables

pub const database = saved_state.Database<State>.new()

pub fn State.role(self, magazine: Str, member: Str) -> Role? { @staff.get((magazine, member)) }

pub fn State.has_editor(self, magazine: Str) -> Bool {
  claim result == any member: Text { @staff.row((magazine, member)) == :editor }

  seats = @staff.all().under(magazine).to_list()
  prove every (key, role) in seats { key.0 == magazine and @staff.row((magazine, key.1)) == role }
  seats.any(((_, role)) => role is :editor)
}

pub fn State.first_editor(self, magazine: Str) -> Text? {
  ((_, member), _) =
    try @staff.all().under(magazine).to_list().first_where(((_, role)) => role is :editor)
  member
}

pub State is saved_state.Stored {
  keeps_members = true

  fn rules(before: State, after: State, edit tx: Tx) {
    State { magazines, staff, pieces, sets, fields, issues, descriptions, printed } = after

    magazines_stay = magazines.all_old_rows(before.magazines, _ => false)
    kept_magazines = tx.keeps_rule("a magazine is never replaced or removed", magazines_stay)
    proved require kept_magazines

    editors_choose_staff = staff.all_changes(before.staff, ((magazine, _), _, _) => {
      before.role(magazine, tx.user_id) == :editor or not before.magazines.has(magazine)
    })

    kept_staff = tx.keeps_rule("only an editor changes the staff", editors_choose_staff)
    proved require kept_staff

    kept_editor = tx.keeps_rule("a magazine always has an editor", editor_remains(before, after))
    proved require kept_editor

    editors_keep_drawer = pieces.all_changes(before.pieces, ((magazine, _), _, _) => {
      before.role(magazine, tx.user_id) == :editor
    })

    kept_drawer = tx.keeps_rule("only an editor changes a piece", editors_keep_drawer)
    proved require kept_drawer

    editors_make_sets = sets.all_changes(before.sets, ((magazine, _), _, _) => {
      before.role(magazine, tx.user_id) == :editor
    })

    kept_sets = tx.keeps_rule("only an editor changes a set", editors_make_sets)
    proved require kept_sets

    kept_members =
      tx.keeps_rule("a set names only pieces that exist", sets_have_pieces(before, after, tx))
    proved require kept_members

    published_sets_stay = sets.all_changes(before.sets, ((magazine, _), earlier, later) => {
      viewer = access.admit_writer(before, tx, magazine) else return false
      not before.any_published(viewer, viewer.members(earlier))
        and not before.any_published(viewer, viewer.members(later))
    })

    kept_published_sets = tx.keeps_rule("a published set never changes", published_sets_stay)
    proved require kept_published_sets

    held_sets_stay = sets.all_changes(before.sets, ((magazine, _), earlier, later) => {
      viewer = access.admit_writer(before, tx, magazine) else return false
      (was, now) = (viewer.members(earlier), viewer.members(later))
      was == now or not (before.any_held(viewer, was) or before.any_held(viewer, now))
    })

    kept_held_sets =
      tx.keeps_rule("only waiting pieces join, leave or move in a set", held_sets_stay)
    proved require kept_held_sets

    editors_define_fields = fields.all_changes(before.fields, ((magazine, _), _, _) => {
      before.role(magazine, tx.user_id) == :editor
    })

    kept_fields = tx.keeps_rule("only an editor changes a field", editors_define_fields)
    proved require kept_fields

    staff_describe = descriptions.all_changes(before.descriptions, ((magazine, _), _, _) => {
      before.role(magazine, tx.user_id) is not none
    })

    kept_descriptions = tx.keeps_rule("only the staff describe a piece", staff_describe)
    proved require kept_descriptions

    kept_values =
      tx.keeps_rule("a piece's values suit their fields", values_suit(before, after, tx))
    proved require kept_values

    kept_described =
      tx.keeps_rule("only a piece that exists has values", values_have_pieces(before, after))
    proved require kept_described

    editors_make_issues = issues.all_changes(before.issues, ((magazine, _), _, _) => {
      before.role(magazine, tx.user_id) == :editor
    })

    kept_issues = tx.keeps_rule("only an editor changes an issue", editors_make_issues)
    proved require kept_issues

    kept_recipes = tx.keeps_rule(
      "a recipe names only fields and choices that exist",
      recipes_suit(before, after, tx),
    )
    proved require kept_recipes

    issues_are_sound = issues.all_changes(before.issues, ((magazine, id), _, _) => {
      after.is_sound(access.admit_writer(before, tx, magazine), id)
    })

    tx.guard_rule("an issue follows its recipe", issues_are_sound)

    published_stay = issues.all_changes(before.issues, ((magazine, id), _, _) => {
      not before.is_published(access.admit_writer(before, tx, magazine), id)
    }) and printed.all_old_rows(before.printed, _ => false)

    kept_published = tx.keeps_rule("a published issue never changes", published_stay)
    proved require kept_published

    published_are_printed = issues.all_changes(before.issues, ((magazine, id), _, _) => {
      printed.has((magazine, id))
        or not after.is_published(access.admit_writer(before, tx, magazine), id)
    })

    kept_printed = tx.keeps_rule("publishing an issue saves its contents", published_are_printed)
    proved require kept_printed

    printed_are_true = printed.all_changes(before.printed, ((magazine, id), _, _) => {
      viewer = access.admit_writer(before, tx, magazine) else return false
      issue = viewer.issue(after, id) else return false

      // Only the first release published an issue without saving its contents.
      names: NameMatching = if before.is_published(viewer, id) { :first_release } else { :current }
      issue.is_published and viewer.printed(after, id) == viewer.compose(after, issue, names)
    })

    tx.guard_rule("the contents that are saved are the published issue's", printed_are_true)

    holders_are_sound = pieces.all_changes(
      before.pieces,
      (key, _, _) => spares_holder(before, after, tx, key),
    )
      and descriptions.all_changes(
        before.descriptions,
        (key, _, _) => spares_holder(before, after, tx, key),
      )
    tx.guard_rule("editing a piece doesn't spoil its issue", holders_are_sound)
  }
}

// Each of the next five rules can be broken from either of two tables, so it looks at both.

inline fn editor_remains(before: State, after: State) -> Bool {
  after.staff.all_changes(before.staff, ((magazine, _), _, _) => after.has_editor(magazine))
    and after.magazines.all_changes(before.magazines, (id, _, _) => after.has_editor(id))
}

inline fn sets_have_pieces(before: State, after: State, tx: Tx) -> Bool {
  State { pieces, sets, .. } = after
  new_sets_have_pieces = sets.all_changes(before.sets, ((magazine, _), _, later) => {
    viewer = access.admit_writer(before, tx, magazine) else return false
    viewer.members(later).all(id => pieces.has(viewer.key(id)))
  })

  new_sets_have_pieces and pieces.all_changes(before.pieces, (key, _, _) => {
    pieces.has(key) or sets.count_by(it => it.piece, key) == 0
  })
}

inline fn values_suit(before: State, after: State, tx: Tx) -> Bool {
  new_values_suit = after.descriptions.all_changes(before.descriptions, (key, earlier, later) => {
    viewer = access.admit_writer(before, tx, key.0) else return false
    stored = later else return true
    viewer.open(stored).all((name, values) => {
      (earlier is some(was) and viewer.open(was).get(name) == values)
        or (viewer.field(after, name) is some(field) and field.allows(values))
    })
  })

  new_values_suit and after.fields.all_changes(before.fields, ((magazine, name), _, _) => {
    access.admit_writer(before, tx, magazine) is some(viewer) and after.suits_pieces(viewer, name)
  })
}

// Values that were left behind would keep their fields in use for good.
inline fn values_have_pieces(before: State, after: State) -> Bool {
  State { pieces, descriptions, .. } = after
  descriptions.all_changes(before.descriptions, (key, _, row) => row is none or pieces.has(key))
    and pieces.all_changes(
      before.pieces,
      (key, _, _) => pieces.has(key) or not descriptions.has(key),
    )
}

inline fn recipes_suit(before: State, after: State, tx: Tx) -> Bool {
  new_recipes_suit = after.issues.all_changes(before.issues, ((magazine, _), earlier, later) => {
    viewer = access.admit_writer(before, tx, magazine) else return false
    stored = later else return true
    if after.first_unsuited(viewer, viewer.open(stored).recipe.rules) is none { return true }

    // No saved recipe is ever like this, but a proof starts from any rows at all.
    earlier is some(was)
      and before.first_unsuited(viewer, viewer.open(was).recipe.rules) is not none
  })

  new_recipes_suit and after.fields.all_changes(before.fields, ((magazine, name), _, _) => {
    access.admit_writer(before, tx, magazine) is some(viewer) and after.suits_recipes(viewer, name)
  })
}

// Whether a field, as it's now defined or not defined, allows the values that pieces have in it.
pub fn State.suits_pieces(self, viewer: access.Viewer, name: Str) -> Bool {
  claim result == every id: Text {
    if viewer.description(self, id).get(name) is some(values) {
      viewer.field(self, name) is some(field) and field.allows(values)
    }
  }

  definition = viewer.field(self, name)
  @descriptions.all().under(viewer.magazine()).keys().all(key => {
    suits = @descriptions.read(key, stored => {
      values = viewer.open(stored).get(name) else return true
      definition is some(field) and field.allows(values)
    })

    suits == true
  })
}

// The position of the first rule that names a field or a choice that doesn't exist.
pub fn State.first_unsuited(self, viewer: access.Viewer, rules: [Rule]) -> Size? {
  claim if result is some(at) { at < rules.size }
  claim (result is none) == every rule in rules {
    every name: Text {
      rule.demand.value.suits_field(name, viewer.field(self, name))
    }
  }

  fields = viewer.fields(self)
  rules.find_where(rule => not rule.demand.value.suits(fields))
}

// Whether a field, as it's now defined or not defined, has all that the recipes name in it.
pub fn State.suits_recipes(self, viewer: access.Viewer, name: Str) -> Bool {
  claim result == every id: Text {
    if viewer.issue(self, id) is some(issue) {
      every rule in issue.recipe.rules {
        rule.demand.value.suits_field(name, viewer.field(self, name))
      }
    }
  }

  definition = viewer.field(self, name)
  @issues.all().under(viewer.magazine()).keys().all(key => {
    suits = @issues.read(key, stored => {
      viewer.open(stored).recipe.rules.all(rule => rule.demand.value.suits_field(name, definition))
    })

    suits == true
  })
}

// Whether the issue that had this piece, if any did, is unpublished and still sound.
fn spares_holder(before: State, after: State, tx: Tx, piece: (Text, Text)) -> Bool {
  writer = access.admit_writer(before, tx, piece.0) else return false
  id = writer.holder(before, piece.1) else return true
  not before.is_published(writer, id) and after.is_sound(writer, id)
}

pub fn State.is_published(self, writer: access.Viewer?, issue_id: Str) -> Bool {
  writer is some(viewer) and viewer.issue(self, issue_id)?.is_published == true
}

pub fn State.any_held(self, viewer: access.Viewer, piece_ids: [Text]) -> Bool {
  piece_ids.any(id => viewer.holder(self, id) is not none)
}

pub fn State.any_published(self, viewer: access.Viewer, piece_ids: [Text]) -> Bool {
  piece_ids.any(id => viewer.holder(self, id) is some(issue) and @is_published(viewer, issue))
}

fn State.is_sound(self, writer: access.Viewer?, issue_id: Str) -> Bool {
  viewer = writer else return false
  issue = viewer.issue(self, issue_id) else return true
  if viewer.pins_later_piece(self, issue.recipe) { return false }
  if issue.order is not none { return viewer.compose(self, issue) is not none }
  viewer.pinned(self, issue.recipe) is some(pinned) and issue.recipe.has_room_for_pins(pinned)
}
