// Steps that the scripts share.
import exec
import json { Json }
import settings
import web

pub type Degrees = Decimal(6)
pub data Position is Json { latitude: Degrees, longitude: Degrees }
pub data Contract is Json { owner: Text, starts_on: Text, ends_on: Text, threshold_percent: Int }

// Starts the server, and waits until it says that it's ready.
pub fn start() -> exec.Child {
  program = settings.program("PROGRAM") else panic("PROGRAM isn't set")
  options = exec.Start {
    output: :pipe,
    settings: [
      exec.EnvVar { name: "ADMIN_NAME", value: "admin" },
      exec.EnvVar { name: "ADMIN_PASSWORD", value: "a long password" },
    ],
    overrides: exec.any_environment(),
  }

  :started(server) = exec.start(program, options) else panic("the server didn't start")
  if Exec.stream(server, :output)?.next() is none { panic("the server didn't start") }
  server
}

pub data Person { id: Text, api: web.Client }
data Session is Json { id: Text, token: Text }
pub data Row is Json { id: Text }

pub fn sign_in(path: Url, name: Str) -> Person {
  url = settings.url("URL") else panic("URL isn't set")
  var api = web.Client { site: web.site(url) }
  login = json.object().put("name", name).put("password", "a long password").finish()
  session = api.post_json<Session>(path, login)
  api.auth = web.bearer_from_secret(copy session.token, url)
  Person { id: session.id, api }
}

pub fn appoint_developer(hq: Person) -> Person {
  dev = sign_in("/join", "dev")
  role = web.Request { method: "PUT", body: :json(json.object().put("role", "developer").finish()) }
  _ = hq.api.request("/people/{dev.id}/role", role)
  dev
}
