// Helpers for scripts that run the built server. The test runner gives the program's path in
// PROGRAM, and its address in URL.
import exec
import json
import settings
import web
import /src/design { Component, Layer, Override }

// Starts the server, and waits until it says that it's ready.
pub fn start(data: Setting = "data") -> exec.Child {
  program = settings.program("PROGRAM") else panic("PROGRAM isn't set")
  options = exec.Start {
    output: :pipe,
    error: :inherit,
    overrides: exec.any_environment(),
    settings: [
      exec.EnvVar { name: "DATA", value: data },
      exec.EnvVar { name: "ADMIN_NAME", value: "root" },
      exec.EnvVar { name: "ADMIN_PASSWORD", value: "a long password" },
    ],
  }

  :started(server) = exec.start(program, options) else panic("the server didn't start")
  if Exec.stream(server, :output)?.next() is none { panic("the server didn't start") }
  server
}

pub fn send(api: web.Client, method: Literal, path: Url, body: Str = "") -> json.Doc {
  request = web.Request { method, body: :bytes("application/json", copy body.bytes) }
  json.parse(api.request(path, request).body)
}

pub fn fetch(api: web.Client, path: Url) -> json.Doc {
  json.parse(api.request(path, web.Request { max_body: 500 << 20 }).body)
}

pub fn ensure(holds: Bool, what: Literal) {
  if not holds { panic(what) }
}

// Signs in as the admin, who joins these teams.
pub fn log_in(teams: [Str]) -> web.Client {
  url = settings.url("URL") else panic("URL isn't set")
  var api = web.Client { site: web.site(url), timeout: 60s }
  session = send(api, "POST", "/login", `{"name":"root","password":"a long password"}`)
  api.auth = web.bearer_from_secret(session.at("token").text(), url)
  for team in teams {
    _ = api.request("/teams/{team}/members/{session.at("id").text()}", web.Request {
      method: "PUT",
    })
  }

  api
}

// Opens a draft with these components, and returns its id.
pub fn draft_of(api: web.Client, components: Map<Text, Component> = Map()) -> Text {
  draft = send(api, "POST", "/drafts", `{"title":"Changes"}`).at("id").text()
  for name, component in components {
    _ = send(api, "PUT", "/drafts/{draft}/components/{name}", json.encode(component))
  }

  draft
}

// Publishes the draft at whatever revision it has, and returns the release's number.
pub fn publish(api: web.Client, draft: Str) -> Int {
  revision = send(api, "GET", "/drafts/{draft}").at("revision").int()
  asked = json.object().put("revision", revision).finish()
  send(api, "POST", "/drafts/{draft}/publish", asked).at("number").int()
}

// Drafts a block of 199 texts, and 99 components of 1,000 layers, each with 100 overrides unless
// they're left out. Every id has `version` in it.
pub fn draft_library(api: web.Client, version: Str, with_overrides: Bool = true) -> Text {
  draft = draft_of(api)
  texts = List.filled_by(199, i => Layer {
    id: "{version}{i}",
    name: "L{i}",
    content: :text("{i}".pad_start(2_000)),
  })

  _ = send(api, "PUT", "/drafts/{draft}/components/block", json.encode(Component { layers: texts }))

  blocks =
    List.filled_by(5, i => Layer { id: "{version}{i}", name: "B{i}", content: :instance("block") })
  hidden =
    List.filled_by(100, i => Override { target: "{version}0/{version}{i}", set: :hidden(true) })
  var body = json.object().put("layers", blocks)
  if with_overrides { body = body.put("overrides", hidden) }
  largest = body.finish()
  for i in 0..99 {
    _ = send(api, "PUT", "/drafts/{draft}/components/c{i}", largest)
  }

  draft
}

// Publishes a draft that moves all 9,900 of that library's own overrides. They have to be listed in
// its preview, and its last component has to have `expected`, both in the draft and once released.
pub fn publish_moving_overrides(api: web.Client, draft: Str, expected: List<Override>) {
  effects = fetch(api, "/drafts/{draft}/preview").at("components").items()
  ensure(effects.map(it => it.at("changes").items().count()).sum() == 9_900, "a move isn't listed")

  read = fetch(api, "/drafts/{draft}/components/c98").root().decode<Component>()
  ensure(read.overrides == expected, "an override isn't read where it would go")

  number = publish(api, draft)
  released = fetch(api, "/releases/{number}/components/c98").root().decode<Component>()
  ensure(released == read, "the release isn't what was read in the draft")
}
