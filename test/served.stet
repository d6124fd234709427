// Helpers for scripts that run the built server. The test runner gives the program's path in
// PROGRAM, and its address in URL.
import exec
import json
import settings
import web

// Starts the server, and waits until it says that it's ready.
pub fn start(data: Setting = "data") -> exec.Child {
  program = settings.program("PROGRAM") else panic("PROGRAM isn't set")
  options = exec.Start {
    output: :pipe,
    error: :inherit,
    overrides: exec.any_environment(),
    settings: [
      exec.EnvVar { name: "DATA", value: data },
      exec.EnvVar { name: "ADMIN_NAME", value: "root" },
      exec.EnvVar { name: "ADMIN_PASSWORD", value: "a long password" },
    ],
  }

  :started(server) = exec.start(program, options) else panic("the server didn't start")
  if Exec.stream(server, :output)?.next() is none { panic("the server didn't start") }
  server
}

pub fn send(api: web.Client, method: Literal, path: Url, body: Str = "") -> json.Doc {
  request = web.Request { method, body: :bytes("application/json", copy body.bytes) }
  json.parse(api.request(path, request).body)
}

pub fn fetch(api: web.Client, path: Url) -> json.Doc {
  json.parse(api.request(path, web.Request { max_body: 500 << 20 }).body)
}

pub fn ensure(holds: Bool, what: Literal) {
  if not holds { panic(what) }
}

// Signs in as the admin, who joins these teams.
pub fn log_in(teams: [Str]) -> web.Client {
  url = settings.url("URL") else panic("URL isn't set")
  var api = web.Client { site: web.site(url), timeout: 60s }
  session = send(api, "POST", "/login", `{"name":"root","password":"a long password"}`)
  api.auth = web.bearer_from_secret(session.at("token").text(), url)
  for team in teams {
    _ = api.request("/teams/{team}/members/{session.at("id").text()}", web.Request {
      method: "PUT",
    })
  }

  api
}
