// Routes to release a draft, and to read what has been released.
import error
import json { Json }
import server/http { Created, Reply, Request, Response, SignedIn }
import server/verbs { Verbs }
import ./access { Maintainer }
import ./library { Components }
import ./outdated { outdated_in }
import ./paging { Page, Wanted }
import ./proposal { Proposal, proposal_for }
import ./replacement { Stated }
import ./slug { Slug }
import ./state { database, Release, State }
import ./views { ComponentView }

pub fn add_routes(edit router: http.Router<Text>) {
  router.write("POST /drafts/:draft/publish", publish)
  router.read("GET /releases", list)
  router.read("GET /releases/:release", show)
  router.read("GET /releases/:release/components/:component", show_component)
}

// The next release, worked out before the change that saves it so that other writers needn't wait.
data Plan { number: Int, changed: Components, stated: Stated }

fn plan_release(state: State, draft: Str, revision: Int) -> Plan {
  check_revision(state, draft, revision)
  if not outdated_in(state, draft).is_empty() {
    fail error.conflict(
      "A newer release has changed some of these components, or what's inside them.",
      code: "outdated",
    )
  }

  proposal = proposal_for(state, draft)
  if not proposal.blocked().is_empty() {
    fail error.conflict("Some components have overrides with nowhere to go.", code: "blocked")
  }

  Proposal { changed, stated, .. } = take proposal
  if changed.is_empty() { fail error.conflict(code: "nothing_to_release") }

  Plan { number: state.latest_release() + 1, changed, stated }
}

fn check_revision(state: State, draft: Str, revision: Int) {
  if error.found(state.drafts.get(draft)).revision != revision {
    fail error.conflict("The draft has been edited since that revision.", code: "stale_revision")
  }
}

// The revision is the one that was previewed, so that nobody's later edit goes out unseen.
data Publish is Json { revision: Int }

fn publish(by: Maintainer, request: Request, draft: Str, asked: Publish) -> Response {
  // A retry finds the draft gone, and has to reach `write` to be given its first response.
  planned: Plan? = database.read(request, state => {
    if state.drafts.has(draft) { some(plan_release(state, draft, asked.revision)) } else { none }
  })

  database.write(request, by.caller, (state, tx) => {
    Plan { number, changed, stated } = error.found(planned)
    check_revision(state, draft, asked.revision)
    if state.latest_release() + 1 != number {
      fail error.conflict("Another draft was just released. Try again.", code: "try_again")
    }

    var versions = state.releases.get(number - 1)?.versions else Map()
    for name, component in changed {
      state.versions.insert((name, number), component)
      versions[name] = number
    }

    for name, replacements in stated { state.replacements.insert((number, name), replacements) }

    title = error.found(state.drafts.get(draft)).title
    release = Release { title, published_by: tx.user_id, published_at: tx.now, versions }
    state.releases.insert(number, release)
    state.remove_draft(draft)
    Created(view(number, release)).respond()
  })
}

// `components` gives each one the number of the release that last changed it.
data ReleaseView is Json {
  number: Int,
  title: Text,
  published_by: Text,
  published_at: Moment,
  components: Map<Text, Int>,
}

fn view(number: Int, release: Release) -> ReleaseView {
  Release { title, published_by, published_at, versions } = release
  ReleaseView { number, title, published_by, published_at, components: versions }
}

fn list(caller: SignedIn<Text>, request: Request, wanted: Wanted) -> Page<ReleaseView> {
  database.read(request, state => {
    access.check_may_read_library(state, caller)
    newest_first = state.releases.all().reversed()
    page = newest_first.page(wanted.from, wanted.limit, (number, release) => view(number, release))
    Page { items: page.items, next: page.next }
  })
}

fn find_release(state: State, caller: SignedIn<Text>, number: Int) -> Release {
  access.check_may_read_library(state, caller)
  error.found(state.releases.get(number))
}

fn show(caller: SignedIn<Text>, release: Int) -> ReleaseView {
  view(release, find_release(database.state(), caller, release))
}

fn show_component(caller: SignedIn<Text>, release: Int, component: Slug) -> ComponentView {
  state = database.state()
  version = error.found(find_release(state, caller, release).versions.get(component))
  saved = state.versions.get((component, version)) else panic("versions are never removed")
  replacements = state.replacements.get((release, component)) else Map()
  ComponentView { layers: saved.layers, overrides: saved.overrides, replacements }
}
