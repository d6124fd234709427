// These tests find the server's routes by themselves, so they cover any that's added later.
import json
import server/access_test { Customer }
import server/request_search
import server/scenarios { TestClient, anonymous }
import ./design { Component, Layer, Override, Setting }
import ./samples { component, instance, layer }
import ./scenes {
  draft_of, log_in, new_designer, new_screen, release, restate, sign_up, with_server,
}

fn button_of(label_ids: [Str], icon: Str = "arrow") -> Component {
  labels = label_ids.map(id => layer(id, "Label", :text("Botão")))
  component(labels + [layer("icon", "Icon", :icon(icon))])
}

fn release_button(admin: TestClient, label_ids: [Str], icon: Str = "arrow") {
  release(admin, [("button", button_of(label_ids, icon))])
}

fn layers_of_each_kind() -> List<Layer> {
  [
    layer("row", "Row", :frame),
    layer("title", "Title", :text("Pagamento"), "row"),
    layer("logo", "Logo", :icon("pix"), "row"),
    instance("ok", "button"),
    instance("no", "button"),
  ]
}

// Makes a team whose screen has settled and unresolved overrides, and is one release behind.
fn set_up_team(name: Str) -> Customer {
  (admin, designer, spare) = (log_in("root"), new_designer(name, name), sign_up("{name}-spare"))
  seat = "/teams/{name}/members/{spare.id}"
  expect admin.put(seat, "").status() == 204

  release_button(admin, ["label"])
  layers = layers_of_each_kind()
  overrides =
    ["ok/label", "no/label"].map(target => Override { target, set: :text("Pagar {name}") })
  screen = new_screen(designer, name, layers, overrides)
  with_icon = overrides + [Override { target: "ok/icon", set: :icon("pix") }]
  copies = List.filled_by(2, _ => new_screen(designer, name, layers, with_icon))

  // Without the instance "no", its override is lost.
  kept = layers.filter(it => it.id != "no")
  rearranged =
    json.object().put("revision", 1).put("name", "Of {name}").put("layers", kept).finish()
  lost = "{screen}/overrides/{designer.put(screen, rearranged).text_at("unresolved.0.id")}"
  first = "{screen}/overrides/{designer.get(screen).text_at("overrides.0.id")}"
  expect designer.delete(first).status() == 204
  expect designer.post("{lost}/settle", `{"target":"ok/label"}`).status() == 200
  expect designer.put(lost, `{"set":{"text":"Enviar"}}`).status() == 200

  settings: List<Setting> = [:hidden(true), :color("red"), :icon("pix")]
  for set in settings {
    added = designer.post("{screen}/overrides", json.encode(Override { target: "ok/icon", set }))
    new_value = json.object().put("set", set).finish()
    expect designer.put("{screen}/overrides/{added.text_at("id")}", new_value).status() == 200
  }

  // The labels become ambiguous, and the icons are in conflict.
  release_button(admin, ["top", "bottom"], icon: "check")
  latest = admin.get("/releases").int_at("items.0.number")
  revisions = Map.of(copies, path => (designer.get(path).text_at("id"), 1))
  as_seen = json.object().put("release", latest).put("revisions", revisions).finish()
  expect designer.post("/teams/{name}/adopt", as_seen).status() == 200
  expect designer.post("/teams/{name}/adopt", json.object().put("release", latest).finish())
      .status()
    == 200
  expect designer.post("{copies[0]}/accept", `{"revision":2}`).int_at("revision") == 3

  release_button(admin, ["top"])
  of_top = ["ok/top", "no/top"].map(target => Override { target, set: :hidden(true) })
  draft = draft_of(admin, [("card", component(layers, of_top))])
  restate(admin, draft, "button", button_of(["top"]), `{"top":"top","icon":null}`)
  expect designer.get("/teams/{name}/preview/{latest + 1}/screens").contains(name)

  Customer {
    people: [designer],
    staff: [admin],
    staff_only: ["/drafts/*", "/members/*", "/teams/:team/members/*"],
    leavers: [(spare.client, admin.new_request("DELETE", seat, ""))],
  }
}

test "each route keeps teams apart" with scenarios {
  set_time_limit(5m)
  access_test.run(with_server, set_up_team, [
    :shared("/releases/*"),
    :shared_input("POST /teams/:team/adopt", "release"),  // Any team may adopt any release.
  ])
}

test "no sequence of requests breaks a rule" (seed: request_search.Seed) with scenarios {
  set_time_limit(5m)
  request_search.run(with_server, seed, set_up_team)
}
