// Helpers for tests that run the real server on a simulated network, disk and clock.
import json
import server/scenarios { Reply, TestClient, anonymous, as_user }
import ./design { Component, Layer, Override }
import ./main
import ./samples { with_notice }

pub fn with_server(scene: fn()) {
  scenarios.run(main.main, settings: ["ADMIN_NAME=root", "ADMIN_PASSWORD=root password"], scene)
}

pub data Person { id: Text, client: TestClient }

fn enter(route: Str, name: Str) -> Person {
  reply = anonymous().post(route, "name={name}&password={name}+password", :form)
  Person { id: reply.text_at("id"), client: as_user(name).with_login(reply) }
}

pub fn sign_up(name: Str) -> Person { enter("/join", name) }
pub fn log_in(name: Str) -> TestClient { enter("/login", name).client }

pub fn new_maintainer(name: Str) -> TestClient {
  person = sign_up(name)
  expect log_in("root").put("/members/{person.id}/role", `{"role":"maintainer"}`).status() == 204
  person.client
}

// Opens a draft with these components, and returns its path.
pub fn draft_of(maintainer: TestClient, components: [(Str, Component)]) -> Text {
  draft = "/drafts/{maintainer.post("/drafts", `{"title":"Changes"}`).text_at("id")}"
  for (name, component) in components {
    expect maintainer.put("{draft}/components/{name}", json.encode(component)).status() == 200
  }

  draft
}

// A component's JSON, with these replacements.
pub fn stating(component: Component, replacements: Str) -> Text {
  json.encode(component).trim_suffix("}") + `,"replacements":` + replacements + "}"
}

pub fn restate(
  maintainer: TestClient,
  draft: Str,
  name: Str,
  component: Component,
  replacements: Str,
) {
  reply = maintainer.put("{draft}/components/{name}", stating(component, replacements))
  expect reply.status() == 200
}

// Sends a component without `overrides`.
pub fn send_layers(
  maintainer: TestClient,
  draft: Str,
  name: Str,
  layers: List<Layer>,
  replacements: Str = `{}`,
) {
  body = `{"layers":` + json.encode(layers) + `,"replacements":` + replacements + "}"
  expect maintainer.put("{draft}/components/{name}", body).status() == 200
}

pub fn publish(maintainer: TestClient, draft: Str) -> Reply {
  revision = maintainer.get(draft).int_at("revision")
  maintainer.post("{draft}/publish", json.object().put("revision", revision).finish())
}

pub fn release(maintainer: TestClient, components: [(Str, Component)]) {
  expect publish(maintainer, draft_of(maintainer, components)).status() == 201
}

// Moves the draft's base first.
pub fn publish_over(maintainer: TestClient, draft: Str, base: Int) -> Reply {
  asked = json.object().put("release", base).finish()
  expect maintainer.put("{draft}/base", asked).status() == 200
  publish(maintainer, draft)
}

// Gives the id of the sample button's label to a legal notice, and states where the label went.
pub fn release_notice(maintainer: TestClient) {
  draft = draft_of(maintainer, [])
  send_layers(maintainer, draft, "button", with_notice(), `{"label":"main"}`)
  expect publish(maintainer, draft).status() == 201
}

// Gives the scene a maintainer, and an empty draft over a first release of this library.
pub fn with_draft(library: [(Str, Component)], scene: fn(TestClient, Str)) {
  with_server(() => {
    lia = new_maintainer("lia")
    release(lia, library)
    scene(lia, draft_of(lia, []))
  })
}

pub fn new_designer(name: Str, team: Str) -> TestClient {
  person = sign_up(name)
  expect log_in("root").put("/teams/{team}/members/{person.id}", "").status() == 204
  person.client
}

pub fn screen_json(name: Str, layers: List<Layer>, overrides: List<Override>) -> Text {
  json.object().put("name", name).put("layers", layers).put("overrides", overrides).finish()
}

// Saves a screen on the latest release, and returns its path.
pub fn new_screen(
  designer: TestClient,
  team: Str,
  layers: List<Layer>,
  overrides: List<Override>,
) -> Text {
  reply =
    designer.post("/teams/{team}/screens", screen_json("Checkout of {team}", layers, overrides))
  expect reply.status() == 201
  "/teams/{team}/screens/{reply.text_at("id")}"
}
