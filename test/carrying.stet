// Runs the built server on a draft that gives each of the library's 100,000 layers a new id, and
// states nothing. The 9,900 overrides that its components have of their own have to go along.
import exec
import /src/design { Component, Override }
import ./served { draft_library, ensure, fetch, log_in, send, start }

fn main() {
  server = start()
  api = log_in([])
  _ = send(api, "POST", "/drafts/{draft_library(api, "old")}/publish", `{"revision":101}`)

  sent = fetch(api, "/drafts/{draft_library(api, "new")}/preview").at("components").items()
  ensure(sent.map(it => it.at("removed").items().count()).sum() == 9_900, "a removal isn't listed")

  draft = draft_library(api, "new", with_overrides: false)
  effects = fetch(api, "/drafts/{draft}/preview").at("components").items()
  ensure(effects.map(it => it.at("changes").items().count()).sum() == 9_900, "a move isn't listed")

  moved = List.filled_by(100, i => Override { target: "new0/new{i}", set: :hidden(true) })
  read = fetch(api, "/drafts/{draft}/components/c98").root().decode<Component>()
  ensure(read.overrides == moved, "an override isn't read where it would go")

  _ = send(api, "POST", "/drafts/{draft}/publish", `{"revision":101}`)
  released = fetch(api, "/releases/2/components/c98").root().decode<Component>()
  ensure(released == read, "the release isn't what was read in the draft")
  ensure(exec.stop(server, :term, 10s) is :exited(0), "the server didn't stop cleanly")
}
