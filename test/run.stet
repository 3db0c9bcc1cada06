// Runs the built server, with real sockets and files.
import exec
import json { Json }
import settings
import unix
import web

data Login is Json { name: Text, password: Text }
data Session is Json { token: Text }
data Line is Json { name: Text, stations: Int }

const password = "a long password"

// Starts the server, and waits until it says that it's ready.
fn start() -> exec.Child {
  program = settings.program("PROGRAM") else panic("PROGRAM isn't set")
  options = exec.Start {
    env: [
      exec.Variable { name: "ADMIN_NAME", value: "admin" },
      exec.Variable { name: "ADMIN_PASSWORD", value: password },
    ],
    output: :pipe,
    error: :inherit,
    overrides: exec.any_environment(),
  }

  :started(server) = exec.start(program, options) else panic("the server didn't start")
  if Exec.stream(server, :output)?.next() is none { panic("the server didn't start") }
  server
}

fn log_in(url: Url, name: Str) -> web.Client {
  var client = web.Client { site: web.site(url) }
  token = client.post_json<Session>("/login", json.encode(Login { name, password })).token
  client.auth = web.bearer_from_secret(copy token, url)
  client
}

// Returns a client for a new person, who is named after their role.
fn hire(url: Url, role: Str) -> web.Client {
  body = json.object().put("password", password).put("role", role).finish()
  _ = log_in(url, "admin")
    .request("/people/{role}", web.Request { method: "PUT", body: :json(body) })
  log_in(url, role)
}

fn main() {
  url = settings.url("URL") else panic("URL isn't set")
  server = start()
  engineer = hire(url, "engineer")
  _ = engineer.post_json<Line>("/lines", json.encode(Line { name: "pumps", stations: 100 }))

  // On Windows, :term is a kill.
  stopped = exec.stop(server, :term, 10s)
  if stopped is not :exited(0) and Process.system() is not :windows {
    panic("the server didn't stop cleanly")
  }
}
