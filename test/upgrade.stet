// Starts the built server on data from the first release, which didn't save a published issue's
// contents. first_release/ has that data, and the reply which that release gave for the issue.
//
// If this fails after a change to pagination, data that hasn't been upgraded yet would have its
// printed pages moved. Keep the old pagination for `save_missing_contents`.
import exec
import io
import json { Json }
import settings
import web

const old_files = embed "first_release/data/"
const old_reply: [u8] = embed "first_release/spring.json"

const magazine = "066483358edf286e18b976e320d75c37"
const published = "066483358ee6f8f56be50d2e2cfc2935"
const proposed = "066483358f3ce8ea50459e3b88ebbb3f"

data Joined is Json { token: Text }
data Issue is Json { status: Text }

// Starts the server, and waits until it says that it's ready.
fn start() -> exec.Child {
  program = settings.program("PROGRAM") else panic("PROGRAM isn't set")
  options = exec.Start { output: :pipe, error: :discard, overrides: exec.any_environment() }
  :started(server) = exec.start(program, options) else panic("the server didn't start")
  if Exec.stream(server, :output)?.next() is none { panic("the server didn't start") }
  server
}

fn log_in() -> web.Client {
  url = settings.url("URL") else panic("URL isn't set")
  var api = web.Client { site: web.site(url), timeout: 1m }
  login = json.object().put("name", "ann").put("password", "a long password").finish()
  api.auth = web.bearer_from_secret(api.post_json<Joined>("/login", login).token, url)
  api
}

fn main() {
  io.make_folders("data")
  for (name, bytes) in old_files { io.save("data/{name}", bytes) }

  // The second start finds the contents saved already.
  for _ in 0..2 {
    server = start()
    api = log_in()
    if api.get("/magazines/{magazine}/issues/{published}").body != old_reply {
      panic("the published issue has changed")
    }

    if api.get_json<Issue>("/magazines/{magazine}/issues/{proposed}").status != "proposed" {
      panic("the proposal has changed")
    }

    _ = exec.stop(server, :kill, 0s)
  }

  // The upgrade saved no contents for the proposal, or this would be refused.
  server = start()
  _ = log_in().post("/magazines/{magazine}/issues/{proposed}/publish", :empty)
  _ = exec.stop(server, :kill, 0s)
}
