// Routes for a product team's screens.
import error
import json { Json }
import server/http { Created, Reply, Request, Response, SignedIn }
import server/verbs { Verbs }
import ./access
import ./design { Layer, Layers, Overrides, Title }
import ./paging { Page, Wanted }
import ./screen { Screen }
import ./slug { Slug }
import ./state { database, State }
import ./stored_screens { check_revision, find_to_change, find_to_see, save, save_with_library }
import ./tracked { Tracked }
import ./views { OverrideView, Rendered, ScreenSummary }

const max_screens_in_team = 500

pub fn add_routes(edit router: http.Router<Text>) {
  router.write("POST /teams/:team/screens", create)
  router.read("GET /teams/:team/screens", list)
  router.read("GET /teams/:team/screens/:screen", show)
  router.read("GET /teams/:team/screens/:screen/rendered", render)
  router.write("PUT /teams/:team/screens/:screen", rearrange)
  router.write("POST /teams/:team/screens/:screen/accept", accept)
  router.write("DELETE /teams/:team/screens/:screen", delete)
}

// Each override is in exactly one of the two lists.
data ScreenView is Json {
  id: Text,
  name: Text,
  release: Int,
  revision: Int,
  layers: List<Layer>,
  overrides: List<OverrideView>,
  unresolved: List<OverrideView>,
}

fn view(id: Str, screen: Screen) -> ScreenView {
  claim result.overrides.size + result.unresolved.size == screen.overrides.size
  claim every key, it in screen.overrides {
    list = if it.doubt is none { result.overrides } else { result.unresolved }
    list.has(OverrideView { id: key, target: it.target, set: it.set, doubt: it.doubt })
  }

  Screen { name, release, revision, layers, .. } = screen
  all = screen.overrides.map((key, override) => OverrideView.of(key, override))
  (overrides, unresolved) =
    (all.filter(it => it.doubt is none), all.filter(it => it.doubt is not none))
  ScreenView { id, name, release, revision, layers, overrides, unresolved }
}

// It's built on the latest release, unless it names one.
data NewScreen is Json { name: Title, release: Int?, layers: Layers, overrides: Overrides = [] }

fn create(caller: SignedIn<Text>, request: Request, team: Slug, new: NewScreen) -> Response {
  database.write(request, caller, (state, tx) => {
    access.check_may_change_screens(state, tx, team)
    release = new.release else state.latest_release()
    if not state.releases.has(release) { fail error.new(422, code: "unknown_release") }
    if state.screens.count_under(team) >= max_screens_in_team {
      fail error.conflict(code: "too_many_screens")
    }

    var screen = Screen { name: new.name, release, layers: new.layers, overrides: Map() }
    for override in new.overrides { screen.overrides[tx.new_id()] = Tracked.of(override) }

    id = tx.new_id()
    if state.screens.has((team, id)) { panic("a new id isn't in use") }
    save(edit state, team, id, screen)
    Created(view(id, screen)).respond()
  })
}

fn list(
  caller: SignedIn<Text>,
  request: Request,
  team: Slug,
  wanted: Wanted,
) -> Page<ScreenSummary> {
  database.read(request, state => {
    access.check_may_see_screens(state, caller, team)
    rows = state.screens.all().under(team)
    page = rows.page(wanted.from, wanted.limit, ((_, id), screen) => ScreenSummary.of(id, screen))
    Page { items: page.items, next: page.next }
  })
}

fn show(caller: SignedIn<Text>, team: Slug, screen: Str) -> ScreenView {
  view(screen, find_to_see(database.state(), caller, team, screen))
}

fn render(caller: SignedIn<Text>, request: Request, team: Slug, screen: Str) -> Rendered {
  database.read(request, state => {
    found = find_to_see(state, caller, team, screen)
    Rendered.of(found, state.library_at(found.release))
  })
}

// The overrides aren't sent, so that a client can't drop one by leaving it out.
data Rearranged is Json { revision: Int, name: Title, layers: Layers }

fn rearrange(
  caller: SignedIn<Text>,
  request: Request,
  team: Slug,
  screen: Str,
  new: Rearranged,
) -> Response {
  database.write(request, caller, (state, tx) => {
    before = find_to_change(state, tx, team, screen)
    check_revision(before, new.revision)

    library = state.library_at(before.release)
    var after = before.with_layers(library, new.layers) catch flaw { fail flaw.to_error() }
    after.name = new.name
    save_with_library(edit state, team, screen, library, after)
    http.json_of(200, view(screen, after))
  })
}

// The revision is the one that was read, so that no later suggestion is accepted unseen.
data Accept is Json { revision: Int }

fn accept(
  caller: SignedIn<Text>,
  request: Request,
  team: Slug,
  screen: Str,
  asked: Accept,
) -> Response {
  // All that's saved is this screen, with the suggestions that it had at that revision.
  claim before State.save_screen(state, saved_team, id, saved) {
    saved_team == team
      and id == screen
      and state.screens.row((team, screen)) is some(stored)
      and stored.revision == asked.revision
      and saved == stored.with_suggestions()
  }

  access.check_in_team(database.state(), caller.id, team)  // A retry skips the check below.
  database.write(request, caller, (state, tx) => {
    before = find_to_change(state, tx, team, screen)
    check_revision(before, asked.revision)

    after = before.with_suggestions()
    if after.revision != before.revision { save(edit state, team, screen, after) }
    http.json_of(200, view(screen, after))
  })
}

fn delete(caller: SignedIn<Text>, request: Request, team: Slug, screen: Str) -> Response {
  database.write(request, caller, (state, tx) => {
    _ = find_to_change(state, tx, team, screen)
    state.remove_screen(team, screen)
    http.empty(204)
  })
}
