// Starting the built server and signing in to it, for the scripts in the folder above. Each script
// starts in an empty folder, with the program's path in PROGRAM and its address in URL.
import exec
import json { Json }
import settings
import web

// Waits until the server says that it's ready. Its log has a line for each write, and one script
// makes 110,000, so that's discarded.
pub fn start(variables: List<exec.EnvVar> = []) -> exec.Child {
  program = settings.program("PROGRAM") else panic("PROGRAM isn't set")
  options = exec.Start {
    output: :pipe,
    error: :discard,
    settings: variables,
    overrides: exec.any_environment(),
  }

  :started(server) = exec.start(program, options) else panic("the server didn't start")
  if Exec.stream(server, :output)?.next() is none { panic("the server didn't start") }
  server
}

pub fn kill(server: exec.Child) { _ = exec.stop(server, :kill, 0s) }

// These return a client for Ann, who also has an account in the data from earlier releases.
pub fn sign_up() -> web.Client { signed_in("/join", 2m) }
pub fn log_in() -> web.Client { signed_in("/login", 1m) }

data Session is Json { token: Text }

fn signed_in(route: Url, timeout: Duration) -> web.Client {
  url = settings.url("URL") else panic("URL isn't set")
  var api = web.Client { site: web.site(url), timeout }
  login = json.object().put("name", "ann").put("password", "a long password").finish()
  api.auth = web.bearer_from_secret(api.post_json<Session>(route, login).token, url)
  api
}
