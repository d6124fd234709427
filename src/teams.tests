import server/scenarios { kill, start }
import ./scenes { log_in, sign_up, with_server }

test "only an admin puts someone in a team, or takes them out" with scenarios {
  with_server(() => {
    (admin, ana) = (log_in("root"), sign_up("ana"))
    seat = "/teams/pix/members/{ana.id}"
    expect ana.client.put(seat, "").status() == 403
    expect admin.put("/teams/pix/members/nobody", "").status() == 404
    expect admin.put(seat, "").status() == 204

    kill()
    start([])
    expect ana.client.get("/me").json_at("teams") == `["pix"]`
    expect ana.client.delete(seat).status() == 403
    expect admin.delete(seat).status() == 204
    expect admin.delete(seat).status() == 404
    expect ana.client.get("/me").json_at("teams") == "[]"
  })
}
