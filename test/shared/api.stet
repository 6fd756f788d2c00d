// Starts and stops the built server, and signs people in to it.
import exec
import json { Json }
import settings
import web

// Starts the server, and waits until it says that it's ready.
pub fn start() -> exec.Child {
  program = settings.program("PROGRAM") else panic("PROGRAM isn't set")
  options = exec.Start {
    output: :pipe,
    settings: [
      exec.EnvVar { name: "ADMIN_NAME", value: "admin" },
      exec.EnvVar { name: "ADMIN_PASSWORD", value: "a long password" },
    ],
    overrides: exec.any_environment(),
  }

  :started(server) = exec.start(program, options) else panic("the server didn't start")
  if Exec.stream(server, :output)?.next() is none { panic("the server didn't start") }
  server
}

pub fn stop(server: exec.Child) {
  if exec.stop(server, :term, 10s) is not :exited(0) { panic("the server didn't stop cleanly") }
}

pub data Person { id: Text, api: web.Client }
data Session is Json { id: Text, token: Text }
pub data Row is Json { id: Text }

fn sign_in(path: Url, name: Str) -> Person {
  url = settings.url("URL") else panic("URL isn't set")
  var api = web.Client { site: web.site(url) }
  login = json.object().put("name", name).put("password", "a long password").finish()
  session = api.post_json<Session>(path, login)
  api.auth = web.bearer_from_secret(copy session.token, url)
  Person { id: session.id, api }
}

// Ann is to own every store.
pub data People { hq: Person, dev: Person, ann: Person }

pub fn sign_everyone_in() -> People {
  (hq, ann, dev) = (sign_in("/login", "admin"), sign_in("/join", "ann"), sign_in("/join", "dev"))
  role = web.Request { method: "PUT", body: :json(json.object().put("role", "developer").finish()) }
  _ = hq.api.request("/people/{dev.id}/role", role)
  People { hq, dev, ann }
}
