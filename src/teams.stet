// Who is in which product team.
import error
import server/http { Request, Response }
import server/verbs { Verbs }
import ./access { Admin }
import ./slug { Slug }
import ./state { database, Seat }

pub fn add_routes(edit router: http.Router<Text>) {
  router.write("PUT /teams/:team/members/:member", add_member)
  router.write("DELETE /teams/:team/members/:member", remove_member)
}

fn add_member(admin: Admin, request: Request, team: Slug, member: Str) -> Response {
  database.write(request, admin, (state, tx) => {
    found = error.found(tx.members.get(member))
    state.seats.put((team, found.id), Seat {})
    http.empty(204)
  })
}

fn remove_member(admin: Admin, request: Request, team: Slug, member: Str) -> Response {
  database.write(request, admin, (state, tx) => {
    _ = error.found(state.seats.get((team, member)))
    state.seats.remove((team, member))
    tx.withhold_stored_responses(member)
    http.empty(204)
  })
}
