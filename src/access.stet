// Who may do what. Handlers ask here, and don't test the caller themselves.
import error
import server/http { SignedIn }
import server/saved_state { Tx }
import server/verbs
import ./state { State }

// An account's role is stored as its rank, and a higher one includes those below it.
pub table Role | rank: Int {
  designer     | 0
  maintainer   | 1
  admin        | 2
}

pub fn Role.of_rank(rank: Int) -> Role {
  Role.all.first_where(role => role.rank == rank) else panic("only a Role's rank is ever stored")
}

pub type Admin = http.Staff<Text>
pub type Maintainer = verbs.HasRole<Text, 1>  // 1 is `Role.maintainer.rank`.

pub fn check_may_read_library(state: State, caller: SignedIn<Text>) {
  has_a_place = caller.role >= Role.maintainer.rank or not state.teams_of(caller.id).is_empty()
  if not has_a_place { fail error.forbidden(code: "not_in_a_team") }
}

// Maintainers may look at any team's screens, as they have to in a preview.
pub fn check_may_see_screens(state: State, caller: SignedIn<Text>, team: Str) {
  if caller.role < Role.maintainer.rank { check_in_team(state, caller.id, team) }
}

pub fn check_may_change_screens(state: State, tx: Tx, team: Str) {
  check_in_team(state, tx.user_id, team)
}

pub fn check_in_team(state: State, member: Str, team: Str) {
  if not state.seats.has((team, member)) { fail error.forbidden(code: "not_in_this_team") }
}
