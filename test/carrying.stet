// Runs the built server on a draft that gives each of the library's 100,000 layers a new id, and
// states nothing. The 9,900 overrides that its components have of their own have to go along.
import exec
import /src/design { Override }
import ./served { draft_library, ensure, fetch, log_in, publish, publish_moving_overrides, start }

fn main() {
  server = start()
  api = log_in([])
  _ = publish(api, draft_library(api, "old"))

  sent = fetch(api, "/drafts/{draft_library(api, "new")}/preview").at("components").items()
  ensure(sent.map(it => it.at("removed").items().count()).sum() == 9_900, "a removal isn't listed")

  moved = List.filled_by(100, i => Override { target: "new0/new{i}", set: :hidden(true) })
  publish_moving_overrides(api, draft_library(api, "new", with_overrides: false), moved)
  ensure(exec.stop(server, :term, 10s) is :exited(0), "the server didn't stop cleanly")
}
