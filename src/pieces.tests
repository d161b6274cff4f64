import random
import server/scenarios { kill, start }
import ./scenes { is_bad, open_office, sign_up, with_server }

test "the drawer lists the oldest work first, and outlasts a crash" with scenarios {
  with_server(() => {
    office = open_office()
    _ = office.accept("Middle", 1, "2026-05-01")
    _ = office.accept("Oldest", 3, "2025-12-31")
    _ = office.accept("Tied", 1, "2026-05-01")
    kill()
    start([])

    first = office.reader.get("{office.path}/pieces?limit=2")
    expect first.text_at("pieces.0.title") == "Oldest"
      and first.text_at("pieces.1.title") == "Middle"
    rest = office.reader.get("{office.path}/pieces?from={first.text_at("next")}")
    expect rest.int_at("pieces.size") == 1 and rest.text_at("pieces.0.title") == "Tied"
  })
}

test "only a two-page piece can be facing" with scenarios {
  with_server(() => {
    office = open_office()
    long = `{"title":"Ode","author":"Bo","pages":3,"facing":true,"accepted_on":"2026-01-01"}`
    expect office.editor.post("{office.path}/pieces", long).status() == 400

    piece = "{office.path}/pieces/{office.accept("Ode", 2)}"
    expect office.editor.patch(piece, `{"facing":true}`).json_at("facing") == "true"
    expect office.editor.patch(piece, `{"pages":3}`).status() == 400
    expect office.editor.get(piece).int_at("pages") == 2
  })
}

test "an editor takes a piece out of the drawer" with scenarios {
  with_server(() => {
    office = open_office()
    piece = "{office.path}/pieces/{office.accept("Ode", 2)}"
    expect office.reader.delete(piece).status() == 403
    expect office.editor.delete(piece).status() == 204
    expect office.editor.get(piece).status() == 404
  })
}

test "a slip in the name of an unfilled field is refused" with scenarios {
  with_server(() => {
    office = open_office()
    expect office.editor.put("{office.path}/fields/mood", `{"choices":["light"]}`).status() == 200
    [a, b] = office.accept_all(["A", "B"])
    expect office.describe(b, "mood", ["light"]).status() == 200
    unread = office.reader.get("{office.path}/pieces?unfilled=mood")
    expect unread.int_at("pieces.size") == 1 and unread.text_at("pieces.0.id") == a

    slip = "{office.path}/pieces?unfilled=mod"
    expect sign_up("bo").get(slip).status() == 404
    for member in [office.editor, office.reader] {
      refusal = member.get(slip)
      expect is_bad(refusal, "unfilled")
    }
  })
}

test "the pieces listed as unfilled are those that are left to fill in" (seed: u32) with scenarios {
  with_server(() => {
    var rng = random.new(seed)
    (office, neighbor) = (open_office(), open_office("bo"))
    office.define_fields()
    expect neighbor.editor.put("{neighbor.path}/fields/era", `{"choices":["old"]}`).status() == 200
    ids = List.filled_by(rng.below(3), _ => office.accept("Ode", 1))

    for (name, value) in [("mood", "dark"), ("form", "poem"), ("for", "poem"), ("era", "old")] {
      if rng.chance(0.3) { _ = office.editor.delete("{office.path}/fields/{name}") }
      finished = rng.below(ids.size + 1)
      for id in ids[..finished] { _ = office.describe(id, name, [value]) }

      listed = office.reader.get("{office.path}/pieces?unfilled={name}&waiting={rng.chance(0.5)}")
      if office.reader.get("{office.path}/fields").body.contains(json.quote(name)) {
        expect json.decode<PieceList>(listed.body).pieces.map(piece => piece.id) == ids[finished..]
      } else {
        expect is_bad(listed, "unfilled")
      }
    }
  })
}
