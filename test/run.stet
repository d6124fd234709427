// Runs the built server at its limits, on real sockets and files: a library of 100,000 layers that
// are all replaced at once, a team with 500 screens of 200 overrides, a release that states 20,000
// replacements, and one whose replacements move 9,900 of the components' own overrides. It also
// accepts 200 suggestions at once.
import exec
import json
import web
import /src/design { Component, Layer, Override }
import ./served {
  draft_library, draft_of, ensure, fetch, log_in, publish, publish_moving_overrides, send, start,
}

fn add_screen(api: web.Client, team: Str, number: Int, words: Str) -> Text {
  layers = List.filled_by(9, i => Layer {
    id: "i{i}",
    name: "I",
    content: :instance("c{(number * 9 + i) % 99}"),
  })

  overrides = List.filled_by(200, i => Override {
    target: "i{i % 9}/old{number % 5}/old{i / 9}",
    set: :text(words),
  })

  body = json.object().put("name", "Screen").put("layers", layers).put("overrides", overrides)
  send(api, "POST", "/teams/{team}/screens", body.finish()).at("id").text()
}

// Sends a released component again, with each of these paths replaced by the next in its group.
fn rotate(
  api: web.Client,
  draft: Str,
  name: Str,
  groups: [List<Text>],
  with_overrides: Bool = false,
) {
  var replacements = Map<Text, Text>()
  for paths in groups {
    for at, path in paths { replacements[path] = paths[(at + 1) % paths.size] }
  }

  released = fetch(api, "/releases/2/components/{name}").root().decode<Component>()
  var body = json.object().put("layers", released.layers).put("replacements", replacements)
  if with_overrides { body = body.put("overrides", released.overrides) }
  _ = send(api, "PUT", "/drafts/{draft}/components/{name}", body.finish())
}

// Each block takes the place of the next, and so does each text within a block.
fn adopt_replacements(api: web.Client, screens: [Text]) {
  draft = draft_of(api)
  rotate(api, draft, "block", [List.filled_by(199, i => "new{i}")])
  groups = [List.filled_by(5, i => "new{i}"), List.filled_by(195, i => "new1/new{i}")]
  for i in 0..99 { rotate(api, draft, "c{i}", groups, with_overrides: true) }

  unmatched = fetch(api, "/drafts/{draft}/components/c0/unmatched?limit=100")
  ensure(unmatched.at("items").items().count() == 100, "the displaced texts aren't listed")
  _ = publish(api, draft)

  // Each conflict keeps the library's 2,000 bytes, so these are too much for one change.
  for batch in screens.chunks(100) {
    asked = json.object().put("release", 3).put("screens", batch).finish()
    adopted = send(api, "POST", "/teams/pix/adopt", asked)
    ensure(adopted.at("screens").items().count() == 100, "a screen wasn't adopted")
  }

  saved = fetch(api, "/teams/pix/screens/{screens[499]}")
  last = saved.at("unresolved").item(199)
  ensure(last.at("target").text() == "i1/new0/new23", "a replacement wasn't followed")
  ensure(last.at("doubt").at("reason").text() == "conflict", "a new value isn't a conflict")
}

// Each of this screen's overrides is in conflict.
fn accept_all(api: web.Client, screen: Str) {
  accepted = send(api, "POST", "/teams/pix/screens/{screen}/accept", `{"revision":3}`)
  ensure(accepted.at("overrides").items().count() == 200, "a conflict wasn't settled")

  saved = fetch(api, "/teams/pix/screens/{screen}")
  ensure(saved.at("revision").int() == 4, "the accepted screen wasn't saved")
}

// The same shifts take the 9,900 overrides that the components have of their own along.
fn carry_own_overrides(api: web.Client) {
  draft = draft_of(api)
  rotate(api, draft, "block", [List.filled_by(199, i => "new{i}")])
  for i in 0..99 {
    rotate(api, draft, "c{i}", [List.filled_by(5, n => "new{n}")])
  }

  shifted = List.filled_by(100, i => Override { target: "new1/new{i + 1}", set: :hidden(true) })
  publish_moving_overrides(api, draft, shifted)
}

fn main() {
  var server = start()
  api = log_in(["pix", "wordy"])
  _ = publish(api, draft_library(api, "old"))
  screens = List.filled_by(500, i => add_screen(api, "pix", i, "Pagar com Pix"))
  wordy = List.filled_by(50, i => add_screen(api, "wordy", i, "a".repeat(2_000)))

  draft = draft_library(api, "new")
  ensure(
    fetch(api, "/drafts/{draft}/preview").at("changed").items().count() == 100,
    "not all changed",
  )
  preview = fetch(api, "/drafts/{draft}/preview/screens?limit=100")
  for screen in preview.at("items").items() {
    moved = screen.at("changes").items().filter(it => it.at("status").as_text() == "moved")
    ensure(moved.size == 200, "an override didn't move")
  }

  _ = publish(api, draft)
  _ = send(api, "POST", "/teams/pix/adopt", `{"release":2}`)

  // A whole team's revisions are checked, even though none of its screens is behind now.
  current = json.object().put("release", 2).put("revisions", Map.of(screens, id => (id, 2)))
  adopted = send(api, "POST", "/teams/pix/adopt", current.finish())
  ensure(adopted.at("screens").items().count() == 0, "a screen was adopted twice")

  // These are too much for one change, so they go in two.
  adopt_all = web.Request {
    method: "POST",
    body: :bytes("application/json", copy `{"release":2}`.bytes),
  }

  is_refused =
    api.send("/teams/wordy/adopt", adopt_all) is :response(response) and response.status == 413
  ensure(is_refused, "20 MB of screens weren't refused")
  _ = send(
    api,
    "POST",
    "/teams/wordy/adopt",
    json.object().put("release", 2).put("screens", wordy[..30]).finish(),
  )
  _ = send(api, "POST", "/teams/wordy/adopt", `{"release":2}`)

  _ = exec.stop(server, :kill, 0s)
  server = start()
  for (team, screen) in [("pix", screens[499]), ("wordy", wordy[49])] {
    saved = fetch(api, "/teams/{team}/screens/{screen}")
    ensure(saved.at("release").int() == 2, "the adoption is lost")
    ensure(saved.at("overrides").item(199).at("target").text() == "i1/new4/new22", "a move is lost")
    rendered = fetch(api, "/teams/{team}/screens/{screen}/rendered")
    ensure(rendered.at("layers").items().count() == 9_009, "a layer is missing")
  }

  adopt_replacements(api, screens)
  accept_all(api, screens[499])
  carry_own_overrides(api)
  ensure(exec.stop(server, :term, 10s) is :exited(0), "the server didn't stop cleanly")
}
