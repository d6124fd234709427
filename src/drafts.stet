// Routes for maintainers to draft changes to the library. Any of them may work on any draft.
import error
import json { Json }
import server/http { Created, Reply, Request, Response }
import server/verbs { Verbs }
import ./access { Maintainer }
import ./design { Component, Layers, Overrides, Title }
import ./draft { Drafted, laid_over }
import ./flaw { Flaw }
import ./library { cycle_through }
import ./paging { Page, Wanted }
import ./proposal { shown_overrides }
import ./replacement { Replacements }
import ./slug { Slug }
import ./state { database, Draft, State }
import ./views { ComponentView }

const max_open_drafts = 100

pub fn add_routes(edit router: http.Router<Text>) {
  router.write("POST /drafts", create)
  router.read("GET /drafts", list)
  router.read("GET /drafts/:draft", show)
  router.write("DELETE /drafts/:draft", abandon)
  router.write("PUT /drafts/:draft/base", set_base)
  router.read("GET /drafts/:draft/components/:component", show_component)
  router.write("PUT /drafts/:draft/components/:component", put_component)
  router.write("DELETE /drafts/:draft/components/:component", revert_component)
}

data DraftView is Json { id: Text, title: Text, base: Int, revision: Int, components: List<Text> }

fn view(state: State, id: Str) -> DraftView {
  Draft { title, base, revision } = error.found(state.drafts.get(id))
  components = state.drafted.all().under(id).keys().map(key => key.1)
  DraftView { id, title, base, revision, components }
}

data NewDraft is Json { title: Title }

fn create(by: Maintainer, request: Request, new: NewDraft) -> Response {
  database.write(request, by.caller, (state, tx) => {
    if state.drafts.size() >= max_open_drafts { fail error.conflict(code: "too_many_drafts") }

    id = tx.new_id()
    state.drafts.insert(id, Draft { title: new.title, base: state.latest_release() })
    Created(view(state, id)).respond()
  })
}

fn list(_: Maintainer, request: Request, wanted: Wanted) -> Page<DraftView> {
  database.read(request, state => {
    page = state.drafts.all().page(wanted.from, wanted.limit, (id, _) => view(state, id))
    Page { items: page.items, next: page.next }
  })
}

fn show(_: Maintainer, draft: Str) -> DraftView { view(database.state(), draft) }

fn abandon(by: Maintainer, request: Request, draft: Str) -> Response {
  database.write(request, by.caller, (state, _) => {
    _ = error.found(state.drafts.get(draft))
    state.remove_draft(draft)
    http.empty(204)
  })
}

data NewBase is Json { release: Int }

// The maintainer says that the draft takes account of everything up to this release.
fn set_base(by: Maintainer, request: Request, draft: Str, new: NewBase) -> Response {
  database.write(request, by.caller, (state, _) => {
    Draft { title, revision, .. } = error.found(state.drafts.get(draft))
    if not state.releases.has(new.release) { fail error.new(422, code: "unknown_release") }

    state.drafts.put(draft, Draft { title, base: new.release, revision: revision + 1 })
    http.json_of(200, view(state, draft))
  })
}

fn show_component(_: Maintainer, request: Request, draft: Str, component: Slug) -> ComponentView {
  database.read(request, state => {
    drafted = error.found(state.drafted_in(draft, component))
    overrides = shown_overrides(state, draft, component, drafted)
    ComponentView { layers: drafted.saved.layers, overrides, replacements: drafted.replacements }
  })
}

// Without `overrides`, the component keeps its own, so that a client can't drop them by accident.
// Likewise without `replacements`, it keeps those that it has in this draft.
data NewComponent { layers: Layers, overrides: Overrides?, replacements: Replacements? }
NewComponent is Json { null_is_none = false }

fn put_component(
  by: Maintainer,
  request: Request,
  draft: Str,
  component: Slug,
  new: NewComponent,
) -> Response {
  database.write(request, by.caller, (state, _) => {
    _ = error.found(state.drafts.get(draft))
    earlier = state.drafted_in(draft, component)
    sent: Overrides? = new.overrides else earlier?.sent()
    replacements = new.replacements else earlier?.replacements else Map()
    edit_component(edit state, draft, component, Drafted(new.layers, sent, replacements))
  })
}

fn revert_component(by: Maintainer, request: Request, draft: Str, component: Slug) -> Response {
  database.write(request, by.caller, (state, _) => {
    _ = error.found(state.drafted.get((draft, component)))
    edit_component(edit state, draft, component, none)
  })
}

// Refuses an edit that leaves the draft with a flaw, such as a cycle. But a newer release can give
// a draft more flaws than one edit could mend, and then the components that it has may be edited.
// Even so, the edited one is never left in a cycle.
fn edit_component(edit state: State, id: Str, name: Str, new: Drafted?) -> Response {
  is_repair = state.drafted.has((id, name)) and flaw_in(state, id) is not none
  state.save_drafted(id, name, new)

  // A cycle is reported ahead of any other kind of flaw.
  flaw = if is_repair { none } else { flaw_in(state, id) }
  if flaw?.kind != :contains_itself
      and cycle_through(state.components_with(id), name) is some(cycle) {
    fail Flaw { kind: :contains_itself, at: cycle.join(" > ") }.to_error()
  }

  if flaw is some(found) { fail found.to_error() }

  _ = state.drafts.update(id, draft => { draft.revision += 1 })
  http.json_of(200, view(state, id))
}

fn flaw_in(state: State, id: Str) -> Flaw? {
  released = state.components_at(state.latest_release())
  _ = laid_over(state.edits_in(id), released) catch flaw { return flaw }
  none
}
