// The route for a product team to adopt a release.
import bytes
import error
import json { Json }
import tasks
import server/http { Request, Response, SignedIn }
import server/verbs { Verbs }
import ./access
import ./adoption { Adoption }
import ./flaw { Flaw }
import ./itinerary { Goal }
import ./screen { Screen }
import ./slug { Slug }
import ./state { database, State }
import ./views { ScreenSummary }

// An adoption is saved in one change, which the store limits to 64 MiB. Screens grow as their
// doubts are added, and even small ones can take a lot of memory to match.
const max_bytes_before = 16 << 20
const max_bytes_after = 48 << 20
const max_memory_to_plan = 256 << 20

pub fn add_routes(edit router: http.Router<Text>) { router.write("POST /teams/:team/adopt", adopt) }

// The revision at which each screen was previewed, by its id.
type Revisions = Map<Text, Int>

// Without `screens` or `revisions`, it's for all of the team's screens. Any that are on this
// release or a later one are left alone.
data Adopt { release: Int, screens: List<Text>?, revisions: Revisions? }
  where screens is none or revisions is none, "can't have both screens and revisions"

Adopt is Json { null_is_none = false }

data Adopted is Json { screens: List<ScreenSummary> }

// An adoption for each screen that's behind, by its id, and the library that they all fit.
type Plan { goal: Goal, adoptions: Map<Text, Adoption> }
  claim every _, planned in @adoptions { reaches(planned, @goal) }

spec fn reaches(planned: Adoption, goal: Goal) -> Bool {
  planned.before.release < goal.release
    and planned.after.release == goal.release
    and planned.after.fits(goal.library)
}

fn too_large() -> error.Error {
  error.new(413, "These are too large to adopt at once. List fewer.", code: "adopt_fewer")
}

fn unknown_screen() -> error.Error { error.new(422, code: "unknown_screen") }

fn check_revisions(state: State, team: Str, asked: Adopt) {
  revisions = asked.revisions else return
  if not revisions.all((id, _) => state.screens.has((team, id))) { fail unknown_screen() }

  for id, revision in revisions {
    if state.screens.read((team, id), screen => screen.revision) != revision {
      fail error.with_sentence(
        error.conflict(code: "stale_revision"),
        "A screen has changed since that revision.",
        [("at", id)],
      )
    }
  }
}

fn plan_for_team(state: State, team: Str, asked: Adopt) -> Plan {
  goal = Goal.of_release(state, asked.release)
  check_revisions(state, team, asked)
  wanted = match asked.revisions {
    some(revisions) => revisions.keys()
    none => asked.screens else state.screens.all().under(team).keys().map(key => key.1)
  }

  var behind = Map<Text, Screen>(), size = 0
  for id in Set.of(wanted) {
    screen = state.screens.get((team, id)) else fail unknown_screen()
    if screen.release >= goal.release { continue }

    behind[id] = screen
    size += bytes.encode(screen).size
    if size > max_bytes_before { fail too_large() }
  }

  adoptions = adoption.plan(state, behind.values(), goal)
  if adoptions.sum(it => bytes.encode(it.after).size) > max_bytes_after { fail too_large() }

  var by_id = Map<Text, Adoption>()
  for at, id in behind.keys() {
    planned = adoptions[at]
    planned.after.check(goal.library) catch flaw { fail Flaw { ..flaw, at: id }.to_error() }
    if planned.before.release >= goal.release or planned.after.release != goal.release {
      panic("each was behind, and is planned for the goal")
    }

    by_id[id] = planned
  }

  Plan { goal, adoptions: by_id }
}

fn save_all(edit state: State, team: Str, plan: Plan) {
  // The plan was made from an earlier state.
  library = state.library_at(plan.goal.release)
  if library != plan.goal.library { panic("a release never changes") }
  prove state.has_library(plan.goal.release, plan.goal.library)
  prove every _, planned in plan.adoptions { state.can_draw(planned.after) }

  for id, planned in plan.adoptions {
    invariant every later, _ in _rest {
      identical(state.screens.row((team, later)), (old state).screens.row((team, later)))
    }

    if state.screens.get((team, id)) != planned.before {
      fail error.conflict("One of the screens has just changed. Try again.", code: "try_again")
    }

    state.save_screen(team, id, planned.after)
  }
}

fn plan_within_limits(request: Request, team: Str, asked: Adopt) -> Plan {
  tasks.isolated(limits: tasks.Limits { memory: max_memory_to_plan }, () => {
    database.read(request, state => plan_for_team(state, team, asked))
  }) catch tasks.StopReport(stop) {
    match stop.reason {
      :memory => fail too_large()
      :panic => panic("planning an adoption panicked")
      :cpu | :canceled | :shutdown => fail error.new(503, code: "try_again")
    }
  }
}

// The matching is done first, so that other writers needn't wait. Then all are saved, or none.
fn adopt(caller: SignedIn<Text>, request: Request, team: Slug, asked: Adopt) -> Response {
  access.check_in_team(database.state(), caller.id, team)
  plan = plan_within_limits(request, team, asked) catch refusal {
    // If this is a retry, `write` gives it the first response instead.
    return database.write(request, caller, (state, tx) => {
      access.check_may_change_screens(state, tx, team)
      fail refusal
    })
  }

  database.write(request, caller, (state, tx) => {
    access.check_may_change_screens(state, tx, team)
    check_revisions(state, team, asked)  // A screen may have changed during the planning.
    save_all(edit state, team, plan)
    http.json_of(200, Adopted {
      screens: plan.adoptions.map((id, it) => ScreenSummary.of(id, it.after)),
    })
  })
}
