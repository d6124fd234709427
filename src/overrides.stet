// Routes for a designer to add, change, settle and discard a screen's overrides, one at a time.
import error
import json { Json }
import server/http { Created, Reply, Request, Response, SignedIn }
import server/verbs { Verbs }
import ./design { Override, Setting, Target, max_overrides }
import ./screen { Screen }
import ./screens { check_revision, find_to_change }
import ./slug { Slug }
import ./state { database, State }
import ./tracked { Tracked }
import ./views { OverrideView }

pub fn add_routes(edit router: http.Router<Text>) {
  router.write("POST /teams/:team/screens/:screen/overrides", add)
  router.write("PUT /teams/:team/screens/:screen/overrides/:id", change_value)
  router.write("POST /teams/:team/screens/:screen/overrides/:id/settle", settle)
  router.write("DELETE /teams/:team/screens/:screen/overrides/:id", discard)
}

data NewOverride is Json { target: Target, set: Setting }

fn add(
  caller: SignedIn<Text>,
  request: Request,
  team: Slug,
  screen: Str,
  new: NewOverride,
) -> Response {
  database.write(request, caller, (state, tx) => {
    var edited = find_to_change(state, tx, team, screen)
    if edited.overrides.size >= max_overrides { fail error.conflict(code: "too_many_overrides") }

    (id, override) = (tx.new_id(), Tracked { target: new.target, set: new.set })
    if edited.overrides.put(id, override) is not none { panic("a new id isn't in use") }
    save(edit state, team, screen, edited)
    Created(OverrideView.of(id, override)).respond()
  })
}

data NewValue is Json { set: Setting }

// This settles nothing, since the designer may not have seen a doubt that has just come up.
fn change_value(
  caller: SignedIn<Text>,
  request: Request,
  team: Slug,
  screen: Str,
  id: Str,
  new: NewValue,
) -> Response {
  database.write(request, caller, (state, tx) => {
    var edited = find_to_change(state, tx, team, screen)
    before = error.found(edited.overrides.get(id))
    if before.set.property() != new.set.property() { fail error.new(422, code: "other_property") }

    after = Tracked { ..before, set: new.set }
    edited.overrides[id] = after
    save(edit state, team, screen, edited)
    http.json_of(200, OverrideView.of(id, after))
  })
}

// Any layer with the property will do. To keep one's own value in a conflict, name the same layer.
// `revision` is the one that was read, since the target may be another layer's path by now.
data Settlement { target: Target, revision: Int? }
Settlement is Json { null_is_none = false }

fn settle(
  caller: SignedIn<Text>,
  request: Request,
  team: Slug,
  screen: Str,
  id: Str,
  chosen: Settlement,
) -> Response {
  // Only this screen is saved, and only over the revision that was sent, if one was.
  claim before State.save_screen(state, saved_team, saved_id, _) {
    saved_team == team
      and saved_id == screen
      and state.screens.row((team, screen)) is some(stored)
      and (chosen.revision is none or chosen.revision == stored.revision)
  }

  database.write(request, caller, (state, tx) => {
    var edited = find_to_change(state, tx, team, screen)
    if chosen.revision is some(revision) { check_revision(edited, revision) }

    before = error.found(edited.overrides.get(id))
    if before.doubt is none { fail error.conflict(code: "already_settled") }

    after = Tracked { target: chosen.target, set: before.set }
    edited.overrides[id] = after
    save(edit state, team, screen, edited)
    http.json_of(200, OverrideView.of(id, after))
  })
}

fn discard(caller: SignedIn<Text>, request: Request, team: Slug, screen: Str, id: Str) -> Response {
  database.write(request, caller, (state, tx) => {
    var edited = find_to_change(state, tx, team, screen)
    _ = error.found(edited.overrides.get(id))
    edited.overrides.retain((key, _) => key != id)
    save(edit state, team, screen, edited)
    http.empty(204)
  })
}

fn save(edit state: State, team: Str, id: Str, screen: Screen) {
  screen.check(state.library_at(screen.release)) catch flaw { fail flaw.to_error() }
  state.save_screen(team, id, Screen { ..screen, revision: screen.revision + 1 })
}
