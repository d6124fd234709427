// Accounts and their roles. A new account can see nothing until an admin gives it a place.
import error
import json { Json }
import server/http { Anyone, NoLimit, Request, Response, SignedIn }
import server/members
import server/verbs { Verbs }
import ./access { Admin, Role }
import ./paging { Page, Wanted }
import ./state { database, State }

pub fn add_routes(edit router: http.Router<Text>) {
  // These hash a password, so they get a longer time limit.
  router.with(members.slow, group => {
    group.write("POST /join", join)
    group.write("POST /login", log_in)
  })

  router.write("POST /logout", log_out)
  router.read("GET /me", show_me)
  router.read("GET /members", list)
  router.write("PUT /members/:member/role", set_role)
  router.write("DELETE /members/:member", remove)
}

// server/members limits the rate of these two itself.
fn join(_: Anyone<NoLimit>, request: Request) -> Response {
  members.sign_up_by_name(request, database)
}

fn log_in(_: Anyone<NoLimit>, request: Request) -> Response {
  members.log_in_by_name(request, database)
}

fn log_out(caller: SignedIn<Text>, request: Request) -> Response {
  members.log_out(request, caller, database)
}

data MemberView is Json { id: Text, name: Text, role: Role, teams: List<Text> }

fn view(state: State, member: members.Member) -> MemberView {
  members.Member { id, name, role, .. } = member
  MemberView { id, name, role: Role.of_rank(role), teams: state.teams_of(id) }
}

fn show_me(caller: SignedIn<Text>) -> MemberView {
  view(database.state(), error.found(database.members().get(caller.id)))
}

fn list(_: Admin, wanted: Wanted) -> Page<MemberView> {
  page = database.members().list(wanted.from, wanted.limit)
  state = database.state()
  Page { items: page.items.map(member => view(state, member)), next: page.next }
}

data NewRole is Json { role: Role }

fn set_role(admin: Admin, request: Request, member: Str, new: NewRole) -> Response {
  database.write(request, admin, (_, tx) => {
    members.set_role(edit tx, member, new.role.rank, members.as_staff(admin), database)
    tx.withhold_stored_responses(member)
    http.empty(204)
  })
}

// Screens belong to teams and drafts to all maintainers, so those stay.
fn remove(admin: Admin, request: Request, member: Str) -> Response {
  database.write(request, admin, (state, tx) => {
    members.remove_account(edit tx, member, members.as_staff(admin), database)
    for team in state.teams_of(member) { state.seats.remove((team, member)) }
    http.empty(204)
  })
}
