// These tests run the real server on a simulated network, disk and clock.
import server/scenarios { TestClient, anonymous, as_user, kill, start }

fn with_server(scene: fn()) {
  scenarios.run(main, settings: ["ADMIN_NAME=root", "ADMIN_PASSWORD=root password"], scene)
}

data Person { id: Text, client: TestClient }

fn enter(route: Str, name: Str) -> Person {
  reply = anonymous().post(route, "name={name}&password={name}+password", :form)
  Person { id: reply.text_at("id"), client: as_user(name).with_login(reply) }
}

fn sign_up(name: Str) -> Person { enter("/join", name) }
fn log_in(name: Str) -> TestClient { enter("/login", name).client }

test "only an admin puts someone in a team" with scenarios {
  with_server(() => {
    (admin, ana) = (log_in("root"), sign_up("ana"))
    expect ana.client.put("/teams/pix/members/{ana.id}", "").status() == 403
    expect admin.put("/teams/pix/members/nobody", "").status() == 404
    expect admin.put("/teams/pix/members/{ana.id}", "").status() == 204
  })
}
