// The stored data, and the rules that every change to it has to follow.
import time { Date }
import server/private_rows { Private }
import server/saved_state { Tx }
import server/store
import ./piece { Piece, Title }

pub data Magazine { title: Title, founder: Text }

pub data MagazineIndexes { founder: store.Index<Text> }

pub MagazineIndexes is store.Indexes<Text, Private<Magazine>> {
  fn add_keys(edit self, _id: Text, stored: Private<Magazine>) {
    @founder.add(stored.read_for_index(@founder).founder)
  }
}

pub type Role = editor | reader

pub data StaffIndexes { member: store.Index<Text> }

pub StaffIndexes is store.Indexes<(Text, Text), Role> {
  fn add_keys(edit self, key: (Text, Text), _role: Role) { @member.add(key.1) }
}

pub data PieceIndexes { accepted: store.Index<(Text, Date)> }

pub PieceIndexes is store.Indexes<(Text, Text), Private<Piece>> {
  fn add_keys(edit self, key: (Text, Text), stored: Private<Piece>) {
    @accepted.add((key.0, stored.read_for_index(@accepted).details.accepted_on))
  }
}

// Each key begins with a magazine's id. The owner of each `Private` row is that id too.
pub type State {
  pub magazines: store.Table<Text, Private<Magazine>, store.InMemory, MagazineIndexes> =
    store.Table(),
  pub staff: store.Table<(Text, Text), Role, store.InMemory, StaffIndexes> = store.Table(),
  pub pieces: store.Table<(Text, Text), Private<Piece>, store.InMemory, PieceIndexes> =
    store.Table(),
}

pub State is store.Tables

pub const database = saved_state.Database<State>.new()

pub fn State.role(self, magazine: Str, member: Str) -> Role? { @staff.get((magazine, member)) }

pub State is saved_state.Stored {
  keeps_members = true

  fn rules(before: State, after: State, edit tx: Tx) {
    State { magazines, staff, pieces } = after

    magazines_stay = magazines.all_old_rows(before.magazines, _ => false)
    tx.guard_rule("a magazine is never replaced or removed", magazines_stay)

    editors_choose_staff = staff.all_changes(before.staff, ((magazine, _), _, _) => {
      before.role(magazine, tx.user_id) == :editor or not before.magazines.has(magazine)
    })

    kept_staff = tx.keeps_rule("only an editor changes the staff", editors_choose_staff)
    proved require kept_staff

    editors_keep_drawer = pieces.all_changes(before.pieces, ((magazine, _), _, _) => {
      before.role(magazine, tx.user_id) == :editor
    })

    kept_drawer = tx.keeps_rule("only an editor changes a piece", editors_keep_drawer)
    proved require kept_drawer
  }
}
