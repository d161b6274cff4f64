// The routes for founding a magazine.
import error
import json { Json }
import server/http { Created, Reply, Request, Response, SignedIn }
import server/private_rows { Private }
import server/verbs { Verbs }
import ./state { database, Magazine, Title }

const max_founded = 20

pub fn add_routes(edit router: http.Router<Text>) { router.write("POST /magazines", found) }

data NewMagazine is Json { title: Title }
data MagazineView is Json { id: Text, title: Text }

fn found(caller: SignedIn<Text>, request: Request, new: NewMagazine) -> Response {
  database.write(request, caller, (state, tx) => {
    if state.magazines.count_by(it => it.founder, tx.user_id) >= max_founded {
      fail error.conflict("one person can found at most {max_founded} magazines", code: "too_many")
    }

    id = tx.new_id()
    state.magazines.insert(id, Private(id, Magazine { title: new.title, founder: tx.user_id }))
    Created(MagazineView { id, title: new.title }).respond()
  })
}
