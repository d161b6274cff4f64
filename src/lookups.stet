// Loading a magazine's pieces, sets, issues and fields, for a Viewer who has been admitted already.
// Nothing here decides who may do what.
part of access

pub fn Viewer.piece(self, state: State, id: Str, names: NameMatching = :current) -> Piece? {
  stored = try state.pieces.get(@key(id))
  Piece(id, @open(stored), @description(state, id), names, @membership(state, id))
}

pub fn Viewer.description(self, state: State, piece_id: Str) -> Description {
  @open(state.descriptions.get(@key(piece_id)) else return Description())
}

// Returns none if any of them doesn't exist.
pub fn Viewer.pieces(
  self,
  state: State,
  ids: [Text],
  names: NameMatching = :current,
) -> List<Piece>? {
  var pieces = List<Piece>()
  for id in ids { pieces.push(try @piece(state, id, names)) }
  pieces
}

pub fn Viewer.set(self, state: State, id: Str) -> PieceSet? { @open(try state.sets.get(@key(id))) }

// A set that doesn't exist has no pieces.
pub fn Viewer.members(self, row: Private<PieceSet>?) -> List<Text> {
  @open(row else return []).pieces
}

pub fn Viewer.membership(self, state: State, piece_id: Str) -> Membership? {
  ((_, id), stored) = try state.sets.find(it => it.piece, @key(piece_id))
  PieceSet { title, pieces } = @open(stored)
  Membership { label: SetLabel { id, title }, pieces }
}

// The first piece of this one's set, or else the piece itself.
fn Viewer.leader(self, state: State, piece_id: Str) -> Text {
  set = @membership(state, piece_id) else return piece_id
  set.pieces[0]
}

pub fn Viewer.pins_later_piece(self, state: State, recipe: Recipe) -> Bool {
  recipe.pins.any(pin => @leader(state, pin.piece) != pin.piece)
}

// The block that each of the pins holds. Returns none if one names a piece that doesn't exist.
pub fn Viewer.pinned(self, state: State, recipe: Recipe) -> List<Block>? {
  var pinned = List<Block>()
  for pin in recipe.pins {
    piece = try @piece(state, pin.piece)
    if piece.set is some(set) {
      pinned.push(try @pieces(state, set.pieces))
    } else {
      pinned.push([piece])
    }
  }

  pinned
}

pub fn Viewer.issue(self, state: State, id: Str) -> Issue? { @open(try state.issues.get(@key(id))) }

// Works out the contents from the pieces as they are now. Returns none for a draft, or if the
// running order doesn't keep the recipe.
pub fn Viewer.compose(
  self,
  state: State,
  issue: Issue,
  names: NameMatching = :current,
) -> Contents? {
  issue.recipe.compose(try @pieces(state, try issue.order, names))
}

pub fn Viewer.printed(self, state: State, issue_id: Str) -> Contents? {
  @open(try state.printed.get(@key(issue_id)))
}

// The id of the issue that a piece belongs to. A set's pieces all get the same answer.
pub fn Viewer.holder(self, state: State, piece_id: Str) -> Text? {
  state.issues.all_with_key(it => it.piece, @key(@leader(state, piece_id))).keys().first()?.1
}

pub fn Viewer.is_free_for(self, state: State, piece_id: Str, issue_id: Str) -> Bool {
  holder = @holder(state, piece_id)
  holder is none or holder == issue_id
}

pub fn Viewer.field(self, state: State, name: Str) -> Field? {
  @open(try state.fields.get(@key(name)))
}

pub fn Viewer.fields(self, state: State) -> Map<Text, Field> {
  claim every name: Text { identical(result.get(name), @field(state, name)) }

  names = state.fields.all().under(@magazine()).keys()
  prove every name: Text {
    state.fields.row(@key(name)) is none or names.has(@key(name))
  }

  var fields = Map<Text, Field>()
  for at, (_, name) in names {
    invariant every known, field in fields { identical(some(field), @field(state, known)) }
    invariant every done in 0..at { fields.has(names[done].1) }

    fields[name] = @field(state, name) else panic("a field that was just listed is missing")
  }

  fields
}
