import tasks
import server/scenarios { TestClient, kill, start }
import server/two_worlds
import ./design { Content, Override }
import ./samples { component, instance, layer }
import ./scenes { new_designer, new_maintainer, new_screen, screen_json, with_server }

fn pagar() -> Override { Override { target: "ok/label", set: :text("Pagar") } }

// Releases a button, and returns a maintainer and a designer in the team "pix".
fn set_up() -> (TestClient, TestClient) {
  lia = new_maintainer("lia")
  scenes.release(lia, [("button", component([layer("label", "Label", :text("Botão"))]))])
  (lia, new_designer("ana", "pix"))
}

test "a screen shows its overrides, and stays the same through a release and a crash"
    with scenarios {
  with_server(() => {
    (lia, ana) = set_up()
    screen = new_screen(ana, "pix", [instance("ok", "button"), instance("no", "button")], [pagar()])
    (saved, rendered) = (ana.get(screen), ana.get("{screen}/rendered"))
    expect rendered.text_at("layers.1.path") == "ok/label"
    expect rendered.text_at("layers.1.content.text") == "Pagar"
    expect rendered.text_at("layers.3.content.text") == "Botão"

    scenes.release(lia, [("button", component([]))])
    kill()
    start([])
    expect ana.get(screen).body == saved.body
    expect ana.get("{screen}/rendered").body == rendered.body
  })
}

test "a maintainer may see a screen, but only its team may delete it" with scenarios {
  with_server(() => {
    ((lia, ana), bia) = (set_up(), new_designer("bia", "cards"))
    screen = new_screen(ana, "pix", [], [])
    expect lia.get("/teams/pix/screens").int_at("items.size") == 1
    expect bia.get(screen).status() == 403 and bia.delete(screen).status() == 403
    expect lia.delete(screen).status() == 403
    expect ana.delete(screen).status() == 204 and ana.get(screen).status() == 404
  })
}

// The access test in main.tests doesn't manage to send this route every kind of layer.
test "only its team rearranges a screen, whatever kind of layer it's given" with scenarios {
  content =
    each(Content.frame, Content.text("Total"), Content.icon("pix"), Content.instance("button"))
  with_server(() => {
    ((lia, ana), bia) = (set_up(), new_designer("bia", "cards"))
    screen = new_screen(ana, "pix", [], [])
    layers: List<Layer> = [layer("a", "A", content)]
    body = json.object().put("revision", 1).put("name", "A").put("layers", layers).finish()
    expect bia.put(screen, body).status() == 403 and lia.put(screen, body).status() == 403
    expect bia.put(screen.replace("/pix/", "/cards/"), body).status() == 404
    expect ana.put(screen, body).json_at("layers") == json.encode(layers)
  })
}

test "a screen with a flaw is refused" with scenarios {
  with_server(() => {
    (_, ana) = set_up()
    buttons: List<Layer> = [instance("ok", "button")]
    for (body, code) in [
      (screen_json("A", [instance("ok", "chip")], []), "unknown_component"),
      (screen_json("A", [], [pagar()]), "no_target"),
      (screen_json("A", buttons, [Override { ..pagar(), set: :icon("pix") }]), "no_target"),
      (screen_json("A", buttons, [pagar(), pagar()]), "duplicate_override"),
      (Text(`{"name":"A","layers":[],"release":0}`), "unknown_release"),
    ] {
      expect ana.post("/teams/pix/screens", body).text_at("error") == code
    }
  })
}

test "a team has at most 500 screens" with scenarios {
  with_server(() => {
    (_, ana) = set_up()
    for _ in 0..500 { _ = new_screen(ana, "pix", [], []) }
    expect ana.post("/teams/pix/screens", screen_json("A", [], [])).text_at("error")
      == "too_many_screens"
  })
}

test "removing an instance lists its overrides as lost" with scenarios {
  with_server(() => {
    (_, ana) = set_up()
    buttons: List<Layer> = [instance("ok", "button"), instance("no", "button")]
    screen = new_screen(ana, "pix", buttons, [
      pagar(),
      Override { target: "no/label", set: :text("Voltar") },
    ])
    edit_json =
      json.object().put("revision", 1).put("name", "Shorter").put("layers", buttons[1..]).finish()

    // Two designers save from the same revision, and one of them is told.
    statuses =
      simulate(only: [], () => tasks.map_index(2, _ => ana.put(screen, edit_json).status()))
    expect statuses.sorted() == [200, 409]

    after = ana.get(screen)
    expect after.text_at("name") == "Shorter" and after.text_at("overrides.0.set.text") == "Voltar"
    expect after.text_at("unresolved.0.set.text") == "Pagar"
    expect after.text_at("unresolved.0.doubt.reason") == "lost"
    expect ana.get("{screen}/rendered").int_at("layers.size") == 2
  })
}

// Every word here is tried in every input of every route, so the scene has as few as it can.
test "no reply to another team depends on what's in our screen" with scenarios {
  set_time_limit(5m)
  two_worlds.run(with_server, worlds => {
    (ana, bia) = (new_designer("ana", "ana"), new_designer("bia", "bia"))
    scenes.release(scenes.log_in("root"), [("ana", component([]))])
    saved = worlds.secretly_either(
      owner: ana,
      outsiders: [bia],
      () => ana.post("/teams/ana/screens", screen_json("ana", [instance("ana", "ana")], [])),
      () => ana.post("/teams/ana/screens", screen_json("bia", [], [])),
    )

    overrides = "/teams/ana/screens/{saved.text_at("id")}/overrides"
    expect bia.post(overrides, `{"target":"ana/ana","set":{"hidden":true}}`).status() == 403
    expect bia.post("{overrides}/ana/settle", `{"target":"ana/ana"}`).status() == 403
  })
}
