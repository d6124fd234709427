// How routes find a team's screen, and save it once it's edited.
import error
import server/http { SignedIn }
import server/saved_state { Tx }
import ./access
import ./library { Library }
import ./screen { Screen }
import ./state { State }

pub fn find_to_see(state: State, caller: SignedIn<Text>, team: Str, id: Str) -> Screen {
  access.check_may_see_screens(state, caller, team)
  error.found(state.screens.get((team, id)))
}

pub fn find_to_change(state: State, tx: Tx, team: Str, id: Str) -> Screen {
  access.check_may_change_screens(state, tx, team)
  error.found(state.screens.get((team, id)))
}

pub fn check_revision(screen: Screen, revision: Int) {
  if screen.revision != revision {
    fail error.conflict("The screen has changed since that revision.", code: "stale_revision")
  }
}

// Refuses a screen that has a flaw. Screen's methods have already raised an edited one's revision.
pub fn save(edit state: State, team: Str, id: Str, take screen: Screen) {
  save_with_library(edit state, team, id, state.library_at(screen.release), screen)
}

// The same, for a caller that has already loaded the library of the screen's release.
pub fn save_with_library(
  edit state: State,
  team: Str,
  id: Str,
  library: Library,
  take screen: Screen,
) {
  screen.check(library) catch flaw { fail flaw.to_error() }
  state.save_screen(team, id, screen)
}
