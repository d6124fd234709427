// Routes that show what a draft or a release would do to screens. They change nothing.
import error
import json { Json }
import server/http { Request, Response, SignedIn }
import server/verbs { Verbs }
import ./access { Maintainer }
import ./adoption
import ./change { Change }
import ./flaw { Kind }
import ./itinerary { Goal }
import ./outdated { outdated_in }
import ./paging { Page, Wanted }
import ./proposal { Effect, proposal_for }
import ./screen { Screen }
import ./slug { Slug }
import ./state { database, State }
import ./stored_screens { find_to_see }
import ./views { Rendered }

pub fn add_routes(edit router: http.Router<Text>) {
  router.read("GET /drafts/:draft/preview", draft_on_library)
  router.read("GET /drafts/:draft/preview/screens", draft_on_screens)
  router.read("GET /drafts/:draft/preview/screens/:team/:screen", render_with_draft)
  router.read("GET /teams/:team/preview/:release/screens", release_on_screens)
  router.read("GET /teams/:team/preview/:release/screens/:screen", render_with_release)
}

// A draft can be published if `changed` has something, and `outdated` and `blocked` have nothing.
data LibraryPreview is Json {
  revision: Int,
  changed: List<Text>,
  outdated: List<Text>,
  blocked: List<Text>,
  components: List<Effect>,
}

// This reply has no pages, so it's turned into JSON inside the read, where others needn't wait.
fn draft_on_library(_: Maintainer, request: Request, draft: Str) -> Response {
  database.read(request, state => {
    proposal = proposal_for(state, draft)
    http.json_of(200, LibraryPreview {
      revision: error.found(state.drafts.get(draft)).revision,
      changed: proposal.changed.keys(),
      outdated: outdated_in(state, draft),
      blocked: proposal.blocked(),
      components: proposal.into_effects(),
    })
  })
}

// `release` and `revision` are the screen's now. With a `flaw`, it couldn't adopt the update.
data ScreenPreview is Json {
  team: Text,
  id: Text,
  name: Text,
  release: Int,
  revision: Int,
  flaw: Kind?,
  changes: List<Change>,
}

data Row { team: Text, id: Text, screen: Screen }

fn preview_all(state: State, rows: [Row], goal: Goal) -> List<ScreenPreview> {
  planned = adoption.plan(state, rows.map(row => row.screen), goal, with_locations: true)
  List.filled_by(rows.size, at => {
    Row { team, id, screen } = rows[at]
    (flaw, changes) = (planned[at].flaw?.kind, planned[at].changes())
    Screen { name, release, revision, .. } = screen
    ScreenPreview { team, id, name, release, revision, flaw, changes }
  })
}

fn render_adopted(state: State, screen: Screen, goal: Goal) -> Rendered {
  adopted = adoption.plan(state, [screen], goal)[0]
  if adopted.flaw is some(flaw) { fail flaw.to_error() }

  Rendered.of(adopted.after, goal.library)
}

fn draft_on_screens(
  _: Maintainer,
  request: Request,
  draft: Str,
  wanted: Wanted,
) -> Page<ScreenPreview> {
  database.read(request, state => {
    page = state.screens.all()
      .page(wanted.from, wanted.limit, ((team, id), screen) => Row { team, id, screen })
    Page { items: preview_all(state, page.items, Goal.of_draft(state, draft)), next: page.next }
  })
}

fn render_with_draft(
  _: Maintainer,
  request: Request,
  draft: Str,
  team: Slug,
  screen: Str,
) -> Rendered {
  database.read(request, state => {
    render_adopted(
      state,
      error.found(state.screens.get((team, screen))),
      Goal.of_draft(state, draft),
    )
  })
}

// Lists the team's screens that are on an earlier release.
fn release_on_screens(
  caller: SignedIn<Text>,
  request: Request,
  team: Slug,
  release: Int,
  wanted: Wanted,
) -> Page<ScreenPreview> {
  database.read(request, state => {
    access.check_may_see_screens(state, caller, team)
    goal = Goal.of_release(state, release)
    page = state.screens.all().under(team).page(wanted.from, wanted.limit, ((_, id), screen) => {
      if screen.release < release { some(Row { team, id, screen }) } else { none }
    })

    Page { items: preview_all(state, page.items, goal), next: page.next }
  })
}

fn render_with_release(
  caller: SignedIn<Text>,
  request: Request,
  team: Slug,
  release: Int,
  screen: Str,
) -> Rendered {
  database.read(request, state => {
    found = find_to_see(state, caller, team, screen)
    goal = Goal.of_release(state, release)
    if found.release > release { fail error.conflict(code: "older_release") }

    render_adopted(state, found, goal)
  })
}
