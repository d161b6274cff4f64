// The stored data. Every change to it has to pass `State.rules`, which store_rules.stet spells out.
part store_rules

import json { Json }
import time { Date }
import server/private_rows { Private }
import server/saved_state { Tx }
import server/store
import ./access
import ./recipe { Contents, Recipe, Rule }
import ./piece { Description, Details, Field, Members, NameMatching, Title }

pub data Magazine { title: Title, founder: Text }

pub data MagazineIndexes { founder: store.Index<Text> }

pub MagazineIndexes is store.Indexes<Text, Private<Magazine>> {
  fn add_keys(edit self, _id: Text, stored: Private<Magazine>) {
    @founder.add(stored.read_for_index(@founder).founder)
  }
}

pub type Role = editor | reader

pub data StaffIndexes { member: store.Index<Text> }

pub StaffIndexes is store.Indexes<(Text, Text), Role> {
  fn add_keys(edit self, key: (Text, Text), _role: Role) { @member.add(key.1) }
}

pub data PieceIndexes { accepted: store.Index<(Text, Date)> }

pub PieceIndexes is store.Indexes<(Text, Text), Private<Details>> {
  fn add_keys(edit self, key: (Text, Text), stored: Private<Details>) {
    @accepted.add((key.0, stored.read_for_index(@accepted).accepted_on))
  }
}

pub data PieceSet { title: Title, pieces: Members }

pub PieceSet is Json

pub data SetIndexes { piece: store.Index<(Text, Text)> }

pub SetIndexes is store.Indexes<(Text, Text), Private<PieceSet>> {
  // The keys are unique, so no piece is in two sets.
  fn add_keys(edit self, key: (Text, Text), stored: Private<PieceSet>) {
    for id in stored.read_for_index(@piece).pieces { @piece.add_unique((key.0, id)) }
  }
}

// `order` is the proposed running order, as pieces' ids. The page numbers follow from it, until the
// issue is published and they're saved.
pub data Issue {
  title: Title,
  recipe: Recipe,
  order: List<Text>? = none,
  is_published: Bool = false,
} where not is_published or order is not none

// The ids of the pieces that the issue holds. A running order includes the pinned ones. A draft
// names only the first piece of a set, and the rest belong wherever that does.
pub fn Issue.held(self) -> List<Text> { @order else @recipe.pins.map(pin => pin.piece) }

pub data IssueIndexes { piece: store.Index<(Text, Text)> }

pub IssueIndexes is store.Indexes<(Text, Text), Private<Issue>> {
  // The store refuses a change that gives a key to two rows, so no piece belongs to two issues.
  fn add_keys(edit self, key: (Text, Text), stored: Private<Issue>) {
    for id in stored.read_for_index(@piece).held() { @piece.add_unique((key.0, id)) }
  }
}

// Each key begins with a magazine's id. The owner of each `Private` row is that id too.
pub type State {
  pub magazines: store.Table<Text, Private<Magazine>, store.InMemory, MagazineIndexes> =
    store.Table(),
  pub staff: store.Table<(Text, Text), Role, store.InMemory, StaffIndexes> = store.Table(),
  pub pieces: store.Table<(Text, Text), Private<Details>, store.InMemory, PieceIndexes> =
    store.Table(),
  pub sets: store.Table<(Text, Text), Private<PieceSet>, store.InMemory, SetIndexes> =
    store.Table(),
  pub fields: store.Table<(Text, Text), Private<Field>> = store.Table(),
  pub issues: store.Table<(Text, Text), Private<Issue>, store.InMemory, IssueIndexes> =
    store.Table(),

  // These have their pieces' keys. They're the only rows that a reader may change.
  pub descriptions: store.Table<(Text, Text), Private<Description>> = store.Table(),

  // The contents of published issues, under the issues' keys. They're in print, so they mustn't
  // move if pagination or the meaning of a rule ever changes.
  pub printed: store.Table<(Text, Text), Private<Contents>> = store.Table(),
}

pub State is store.Tables

pub const database = saved_state.Database<State>.new()

pub State is saved_state.Stored {
  keeps_members = true

  // The store checks each rule on every change. One with a `proved require` is also proved of every
  // route, which only works if that line is here and not in a helper.
  fn rules(before: State, after: State, edit tx: Tx) {
    // Magazines and their staff
    kept_magazines =
      tx.keeps_rule("a magazine is never replaced or removed", magazines_stay(before, after))
    proved require kept_magazines
    kept_staff =
      tx.keeps_rule("only an editor changes the staff", editors_choose_staff(before, after, tx))
    proved require kept_staff
    kept_editor = tx.keeps_rule("a magazine always has an editor", editor_remains(before, after))
    proved require kept_editor

    // Pieces
    kept_pieces = tx.keeps_rule(
      "only an editor changes a piece",
      by_editors(before.pieces, after.pieces, before, tx),
    )
    proved require kept_pieces
    kept_descriptions =
      tx.keeps_rule("only the staff describe a piece", staff_describe(before, after, tx))
    proved require kept_descriptions
    kept_described =
      tx.keeps_rule("only a piece that exists has values", values_have_pieces(before, after))
    proved require kept_described
    tx.guard_rule("editing a piece doesn't spoil its issue", edits_spare_issues(before, after, tx))

    // Fields
    kept_fields = tx.keeps_rule(
      "only an editor changes a field",
      by_editors(before.fields, after.fields, before, tx),
    )
    proved require kept_fields
    kept_values =
      tx.keeps_rule("a piece's values suit their fields", values_suit(before, after, tx))
    proved require kept_values
    kept_recipes = tx.keeps_rule(
      "a recipe names only fields and choices that exist",
      recipes_suit(before, after, tx),
    )
    proved require kept_recipes

    // Sets
    kept_sets =
      tx.keeps_rule("only an editor changes a set", by_editors(before.sets, after.sets, before, tx))
    proved require kept_sets
    kept_members =
      tx.keeps_rule("a set names only pieces that exist", sets_have_pieces(before, after, tx))
    proved require kept_members
    kept_published_sets =
      tx.keeps_rule("a published set never changes", published_sets_stay(before, after, tx))
    proved require kept_published_sets
    kept_held_sets = tx.keeps_rule(
      "only waiting pieces join, leave or move in a set",
      held_sets_stay(before, after, tx),
    )
    proved require kept_held_sets

    // Issues
    kept_issues = tx.keeps_rule(
      "only an editor changes an issue",
      by_editors(before.issues, after.issues, before, tx),
    )
    proved require kept_issues
    tx.guard_rule("an issue follows its recipe", issues_are_sound(before, after, tx))

    // Publishing
    kept_published =
      tx.keeps_rule("a published issue never changes", published_issues_stay(before, after, tx))
    proved require kept_published
    kept_printed = tx.keeps_rule(
      "publishing an issue saves its contents",
      published_are_printed(before, after, tx),
    )
    proved require kept_printed
    tx.guard_rule(
      "the contents that are saved are the published issue's",
      printed_are_true(before, after, tx),
    )
  }
}

// ## What both the rules and the routes ask

pub fn State.role(self, magazine: Str, member: Str) -> Role? { @staff.get((magazine, member)) }

pub fn State.has_editor(self, magazine: Str) -> Bool {
  claim result == any member: Text { @staff.row((magazine, member)) == :editor }

  seats = @staff.all().under(magazine).to_list()
  prove every (key, role) in seats { key.0 == magazine and @staff.row((magazine, key.1)) == role }
  seats.any(((_, role)) => role is :editor)
}

pub fn State.first_editor(self, magazine: Str) -> Text? {
  ((_, member), _) =
    try @staff.all().under(magazine).to_list().first_where(((_, role)) => role is :editor)
  member
}

// Whether a field, as it's now defined or not defined, allows the values that pieces have in it.
pub fn State.suits_pieces(self, viewer: access.Viewer, name: Str) -> Bool {
  claim result == every id: Text {
    if viewer.description(self, id).get(name) is some(values) {
      viewer.field(self, name) is some(field) and field.allows(values)
    }
  }

  definition = viewer.field(self, name)
  @descriptions.all().under(viewer.magazine()).keys().all(key => {
    suits = @descriptions.read(key, stored => {
      values = viewer.open(stored).get(name) else return true
      definition is some(field) and field.allows(values)
    })

    suits == true
  })
}

// The position of the first rule that names a field or a choice that doesn't exist.
pub fn State.first_unsuited(self, viewer: access.Viewer, rules: [Rule]) -> Size? {
  claim if result is some(at) { at < rules.size }
  claim (result is none) == every rule in rules {
    every name: Text {
      rule.demand.value.suits_field(name, viewer.field(self, name))
    }
  }

  fields = viewer.fields(self)
  rules.find_where(rule => not rule.demand.value.suits(fields))
}

// Whether a field, as it's now defined or not defined, has all that the recipes name in it.
pub fn State.suits_recipes(self, viewer: access.Viewer, name: Str) -> Bool {
  claim result == every id: Text {
    if viewer.issue(self, id) is some(issue) {
      every rule in issue.recipe.rules {
        rule.demand.value.suits_field(name, viewer.field(self, name))
      }
    }
  }

  definition = viewer.field(self, name)
  @issues.all().under(viewer.magazine()).keys().all(key => {
    suits = @issues.read(key, stored => {
      viewer.open(stored).recipe.rules.all(rule => rule.demand.value.suits_field(name, definition))
    })

    suits == true
  })
}

pub fn State.is_published(self, writer: access.Viewer?, issue_id: Str) -> Bool {
  writer is some(viewer) and viewer.issue(self, issue_id)?.is_published == true
}

pub fn State.any_held(self, viewer: access.Viewer, piece_ids: [Text]) -> Bool {
  piece_ids.any(id => viewer.holder(self, id) is not none)
}

pub fn State.any_published(self, viewer: access.Viewer, piece_ids: [Text]) -> Bool {
  piece_ids.any(id => viewer.holder(self, id) is some(issue) and @is_published(viewer, issue))
}
