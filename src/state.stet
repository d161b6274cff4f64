// The stored data, and the rules that every change to it has to follow.
import unicode
import server/private_rows { Private }
import server/saved_state { Tx }
import server/store

pub type Title = Text
  where not unicode.trim(it).is_empty() and it.char_count() <= 200, "must be 1 to 200 characters"

pub data Magazine { title: Title, founder: Text }

pub data MagazineIndexes { founder: store.Index<Text> }

pub MagazineIndexes is store.Indexes<Text, Private<Magazine>> {
  fn add_keys(edit self, _id: Text, stored: Private<Magazine>) {
    @founder.add(stored.read_for_index(@founder).founder)
  }
}

// The owner of each `Private` row is its magazine's id.
pub type State {
  pub magazines: store.Table<Text, Private<Magazine>, store.InMemory, MagazineIndexes> =
    store.Table(),
}

pub State is store.Tables

pub const database = saved_state.Database<State>.new()

pub State is saved_state.Stored {
  keeps_members = true

  fn rules(before: State, after: State, edit tx: Tx) {
    State { magazines } = after

    magazines_stay = magazines.all_old_rows(before.magazines, _ => false)
    tx.guard_rule("a magazine is never replaced or removed", magazines_stay)
  }
}
