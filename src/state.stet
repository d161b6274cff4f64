// The stored data, and the rules that every change to it has to follow.
import unicode
import server/private_rows { Private }
import server/saved_state { Tx }
import server/store

pub type Title = Text
  where not unicode.trim(it).is_empty() and it.char_count() <= 200, "must be 1 to 200 characters"

pub data Magazine { title: Title, founder: Text }

pub data MagazineIndexes { founder: store.Index<Text> }

pub MagazineIndexes is store.Indexes<Text, Private<Magazine>> {
  fn add_keys(edit self, _id: Text, stored: Private<Magazine>) {
    @founder.add(stored.read_for_index(@founder).founder)
  }
}

pub type Role = editor | reader

pub data StaffIndexes { member: store.Index<Text> }

pub StaffIndexes is store.Indexes<(Text, Text), Role> {
  fn add_keys(edit self, key: (Text, Text), _role: Role) { @member.add(key.1) }
}

// Each key begins with a magazine's id. The owner of each `Private` row is that id too.
pub type State {
  pub magazines: store.Table<Text, Private<Magazine>, store.InMemory, MagazineIndexes> =
    store.Table(),
  pub staff: store.Table<(Text, Text), Role, store.InMemory, StaffIndexes> = store.Table(),
}

pub State is store.Tables

pub const database = saved_state.Database<State>.new()

pub fn State.role(self, magazine: Str, member: Str) -> Role? { @staff.get((magazine, member)) }

pub State is saved_state.Stored {
  keeps_members = true

  fn rules(before: State, after: State, edit tx: Tx) {
    State { magazines, staff } = after

    magazines_stay = magazines.all_old_rows(before.magazines, _ => false)
    tx.guard_rule("a magazine is never replaced or removed", magazines_stay)

    editors_choose_staff = staff.all_changes(before.staff, ((magazine, _), _, _) => {
      before.role(magazine, tx.user_id) == :editor or not before.magazines.has(magazine)
    })

    kept_staff = tx.keeps_rule("only an editor changes the staff", editors_choose_staff)
    proved require kept_staff
  }
}
