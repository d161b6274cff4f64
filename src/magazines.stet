// The routes for founding a magazine, and for choosing its editors and readers.
import error
import json { Json }
import server/http { Created, Reply, Request, Response, SignedIn }
import server/private_rows { Private }
import server/verbs { Verbs }
import ./access
import ./piece { Title }
import ./state { database, Magazine, Role, State }

const max_founded = 20
const max_staff = 500

pub fn add_routes(edit router: http.Router<Text>) {
  router.write("POST /magazines", found)
  router.read("GET /magazines", list)
  router.read("GET /magazines/:magazine/staff", list_staff)
  router.write("POST /magazines/:magazine/staff", appoint)
  router.write("DELETE /magazines/:magazine/staff/:id", dismiss)
}

data NewMagazine is Json { title: Title }

// `role` is the caller's.
data MagazineView is Json { id: Text, title: Text, role: Role }

fn found(caller: SignedIn<Text>, request: Request, new: NewMagazine) -> Response {
  database.write(request, caller, (state, tx) => {
    if state.magazines.count_by(it => it.founder, tx.user_id) >= max_founded {
      fail error.conflict("one person can found at most {max_founded} magazines", code: "too_many")
    }

    id = tx.new_id()
    state.magazines.insert(id, Private(id, Magazine { title: new.title, founder: tx.user_id }))
    state.staff.insert((id, tx.user_id), :editor)
    Created(MagazineView { id, title: new.title, role: :editor }).respond()
  })
}

pub type PageSize = Int where 1 <= it <= 200

pub data Paging is http.Query { from: Text = "", limit: PageSize = 50 }
data MagazineList is Json { magazines: List<MagazineView>, next: Text? }

fn list(caller: SignedIn<Text>, request: Request, paging: Paging) -> MagazineList {
  database.read(request, state => {
    seats = state.staff.all_with_key(it => it.member, caller.id)
    page = seats.page(paging.from, paging.limit, ((id, _), role) => {
      viewer = access.admit(state, caller.id, id, :look)
      stored = state.magazines.get(id) else panic("a magazine is never removed")
      MagazineView { id, title: viewer.open(stored).title, role }
    })

    MagazineList { magazines: page.items, next: page.next }
  })
}

data StaffView is Json { id: Text, name: Text, role: Role }
data StaffList is Json { staff: List<StaffView> }

fn list_staff(caller: SignedIn<Text>, request: Request, magazine: Str) -> StaffList {
  seats = database.read(request, state => {
    viewer = access.admit(state, caller.id, magazine, :look)
    state.staff.all().under(viewer.magazine()).to_list()
  })

  accounts = database.members()
  staff = seats.map((((_, id), role)) => {
    account = accounts.get(id) else panic("an account is never removed")
    StaffView { id, name: account.name, role }
  })

  StaffList { staff }
}

data Appointment is Json { name: Text, role: Role }

// Adds someone who has signed up to the staff, or gives them another role.
fn appoint(caller: SignedIn<Text>, request: Request, magazine: Str, new: Appointment) -> Response {
  database.write(request, caller, (state, tx) => {
    viewer = access.admit(state, tx.user_id, magazine, :manage)

    // An email address is only a name here. None is ever confirmed, so `by_name` wouldn't find one.
    account = error.check_field("name", tx.members.any_by_name(new.name), "nobody has that name")
    state.staff.put(viewer.key(account.id), new.role)
    check_staff(state, magazine)
    http.json_of(200, StaffView { id: account.id, name: account.name, role: new.role })
  })
}

fn dismiss(caller: SignedIn<Text>, request: Request, magazine: Str, id: Str) -> Response {
  database.write(request, caller, (state, tx) => {
    viewer = access.admit(state, tx.user_id, magazine, :manage)
    _ = error.found(state.role(magazine, id))
    state.staff.remove(viewer.key(id))
    check_staff(state, magazine)
    tx.withhold_stored_responses(id)
    http.empty(204)
  })
}

fn check_staff(state: State, magazine: Str) {
  if not state.has_editor(magazine) {
    fail error.conflict("a magazine needs at least one editor", code: "last_editor")
  }

  if state.staff.count_under(magazine) > max_staff {
    fail error.conflict("a magazine has at most {max_staff} people", code: "too_many")
  }
}
