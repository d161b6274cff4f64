// A service that makes up issues of a literary magazine from its drawer of accepted work.
// NOTES.md lists what must always hold, and README.md says what makes sure of each rule.

import cores
import settings
import system
import unicode
import server/auth
import server/config
import server/http
import server/members
import server/private_rows
import server/rate
import server/saved_state
import server/slots
import ./access
import ./accounts
import ./fields
import ./issues
import ./magazines
import ./moves
import ./pieces
import ./proposals
import ./sets
import ./state { database }
import ./upgrade

// A magazine's rows can only be read for someone whom `admit` has found on its staff.
claim never uses private_rows.read_as except [access.admit]

// Normalizing a name can be slow, so it's done once as a piece is loaded, and not for each rule.
claim never uses unicode.name_key except [access.Viewer.piece]

// A whole drawer can take hundreds of megabytes. It's only loaded for a search that's within the
// rate limit, and whose turn has come.
claim before proposals.drawer_for(_, _, _) inside proposals.propose { rate.enforce returned _ }
claim before proposals.drawer_for(_, _, _) inside slots.run_when_free { true }

fn add_routes(edit router: http.Router<Text>) {
  accounts.add_routes(edit router)
  magazines.add_routes(edit router)
  pieces.add_routes(edit router)
  sets.add_routes(edit router)
  fields.add_routes(edit router)
  issues.add_routes(edit router)
  proposals.add_routes(edit router)
  moves.add_routes(edit router)
  router.health("/healthz", () => true)
}

fn sign_in(request: http.SignInRequest) -> auth.SignIn<Text> {
  members.identify_caller(request, database.members())
}

// HOSTS lists the names that the server answers to, and DATA is the folder for its data.
pub fn main() {
  system.private_file_modes()  // so that this machine's other users can't read what it saves
  host = settings.host("HOST") else "127.0.0.1"
  port = settings.port("PORT") else 8080

  http_config = http.Config { max_body: 65_536, logged_params: ["magazine", "id"] }

  // Check the settings first, since opening the data may upgrade it, and that can't be undone.
  http_config.validate(host)
  opened = database.open()
  operator = opened.operator()
  with saved_state.Store = take opened, slots.Slots = slots.SlotTable.new() {
    upgrade.upgrade_saved(operator)
    cores.each(config.core_count(port), _ => {
      http.serve(
        host,
        port,
        http_config,
        sign_in,
        http.coded_errors,
        add_routes,
        store: database.upkeep(),
      )
    })
  }
}
