// Who may do what. Handlers look inside a magazine's rows only through a Viewer, whose
// methods for loading them are in lookups.stet.
part lookups

import error
import server/private_rows { Private, Reader }
import server/saved_state { Tx }
import ./piece { Block, Description, Field, Membership, NameMatching, Piece, SetLabel }
import ./recipe { Contents, Recipe }
import ./state { Issue, PieceSet, Role, State }

pub type Action = look | describe | manage

table may(role: Role, action: Action) -> Bool {
  :editor | _                  => true
  :reader | :look or :describe => true
  :reader | :manage            => false
}

// Someone who is on a magazine's staff.
pub check Viewer { reader: Reader }

// Inside a change, `member` has to be `tx.user_id`. Outsiders get 404, as if there were no such
// magazine.
pub fn admit(state: State, member: Str, magazine: Str, action: Action) -> Viewer {
  claim succeeds
    == (state.role(magazine, member) is some(role) and (role is :editor or action is not :manage))
  claim if succeeds { result.reader.owner == magazine }

  role = error.found(state.role(magazine, member))
  if not may(role, action) {
    fail error.forbidden("only an editor can do that", code: "editors_only")
  }

  Viewer { reader: private_rows.read_as(magazine) }
}

// Whoever a change is for, as the store's rules see them.
pub fn admit_writer(state: State, tx: Tx, magazine: Str) -> Viewer? {
  admit(state, tx.user_id, magazine, :look) catch _ { none }
}

pub fn Viewer.magazine(self) -> Str { @reader.owner }

// The key of one of the magazine's rows.
pub fn Viewer.key(self, id: Str) -> (Text, Text) { (@magazine(), id) }

// Looks inside a row that was found under this magazine's key.
pub fn Viewer.open<T>(self, stored: Private<T>) -> read T {
  stored.read(@reader) else panic("a row is stored under another magazine's key")
}
