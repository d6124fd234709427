import server/scenarios
import ./scenes as scene { sign_up, with_server }

test "only an admin gives roles" with scenarios {
  with_server(() => {
    (admin, ana) = (scene.log_in("root"), sign_up("ana"))
    expect ana.client.get("/me").text_at("role") == "designer"
    expect ana.client.put("/members/{ana.id}/role", `{"role":"admin"}`).status() == 403
    expect admin.put("/members/{ana.id}/role", `{"role":"maintainer"}`).status() == 204
    expect ana.client.get("/me").text_at("role") == "maintainer"
    expect ana.client.get("/members").status() == 403
  })
}

test "an admin lists members by the page, and removes anyone but an admin" with scenarios {
  with_server(() => {
    (admin, ana) = (scene.log_in("root"), sign_up("ana"))
    expect admin.put("/teams/pix/members/{ana.id}", "").status() == 204
    first = admin.get("/members?limit=1")
    second = admin.get("/members?from={first.text_at("next").percent_encode()}")
    expect [first, second].map(page => page.text_at("items.0.name")).sorted() == ["ana", "root"]

    expect admin.delete("/members/{admin.get("/me").text_at("id")}").status() == 403
    expect admin.delete("/members/{ana.id}").status() == 204
    expect ana.client.get("/me").status() == 401
    expect admin.delete("/teams/pix/members/{ana.id}").status() == 404
  })
}
