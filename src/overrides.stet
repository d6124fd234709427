// Routes for a designer to add, change, settle and discard a screen's overrides, one at a time.
import error
import json { Json }
import server/http { Created, Reply, Request, Response, SignedIn }
import server/verbs { Verbs }
import ./design { Override, Setting, Target, max_overrides }
import ./slug { Slug }
import ./state { database, State }
import ./stored_screens { check_revision, find_to_change, save }
import ./tracked { Tracked }
import ./views { OverrideView }

pub fn add_routes(edit router: http.Router<Text>) {
  router.write("POST /teams/:team/screens/:screen/overrides", add)
  router.write("PUT /teams/:team/screens/:screen/overrides/:id", change_value)
  router.write("POST /teams/:team/screens/:screen/overrides/:id/settle", settle)
  router.write("DELETE /teams/:team/screens/:screen/overrides/:id", discard)
}

fn add(
  caller: SignedIn<Text>,
  request: Request,
  team: Slug,
  screen: Str,
  new: Override,
) -> Response {
  database.write(request, caller, (state, tx) => {
    found = find_to_change(state, tx, team, screen)
    if found.overrides.size >= max_overrides { fail error.conflict(code: "too_many_overrides") }

    (id, override) = (tx.new_id(), Tracked.of(new))
    if found.overrides.has(id) { panic("a new id isn't in use") }
    save(edit state, team, screen, found.with_override(id, override))
    Created(OverrideView.of(id, override)).respond()
  })
}

data NewValue is Json { set: Setting }

// This settles nothing, since the designer may not have seen a doubt that has just come up.
fn change_value(
  caller: SignedIn<Text>,
  request: Request,
  team: Slug,
  screen: Str,
  id: Str,
  new: NewValue,
) -> Response {
  database.write(request, caller, (state, tx) => {
    found = find_to_change(state, tx, team, screen)
    before = error.found(found.overrides.get(id))
    if before.set.property() != new.set.property() { fail error.new(422, code: "other_property") }

    after = Tracked { ..before, set: new.set }
    save(edit state, team, screen, found.with_override(id, after))
    http.json_of(200, OverrideView.of(id, after))
  })
}

// Any layer with the property will do. To keep one's own value in a conflict, name the same layer.
// `revision` is the one that was read, since the target may be another layer's path by now.
data Settlement { target: Target, revision: Int? }
Settlement is Json { null_is_none = false }

fn settle(
  caller: SignedIn<Text>,
  request: Request,
  team: Slug,
  screen: Str,
  id: Str,
  chosen: Settlement,
) -> Response {
  // Only this screen is saved, and only over the revision that was sent, if one was.
  claim before State.save_screen(state, saved_team, saved_id, _) {
    saved_team == team
      and saved_id == screen
      and state.screens.row((team, screen)) is some(stored)
      and (chosen.revision is none or chosen.revision == stored.revision)
  }

  database.write(request, caller, (state, tx) => {
    found = find_to_change(state, tx, team, screen)
    if chosen.revision is some(revision) { check_revision(found, revision) }

    before = error.found(found.overrides.get(id))
    if before.doubt is none { fail error.conflict(code: "already_settled") }

    after = Tracked { target: chosen.target, set: before.set }
    save(edit state, team, screen, found.with_override(id, after))
    http.json_of(200, OverrideView.of(id, after))
  })
}

fn discard(caller: SignedIn<Text>, request: Request, team: Slug, screen: Str, id: Str) -> Response {
  database.write(request, caller, (state, tx) => {
    found = find_to_change(state, tx, team, screen)
    _ = error.found(found.overrides.get(id))
    save(edit state, team, screen, found.without_override(id))
    http.empty(204)
  })
}
