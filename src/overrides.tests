import tasks
import server/scenarios { TestClient }
import ./design { Layer }
import ./samples { component, instance, layer }
import ./scenes { new_designer, new_maintainer, new_screen, release, with_server }

// Returns a designer, and the path of her screen with the buttons "ok" and "no".
fn set_up(overrides: List<Override>) -> (TestClient, Text) {
  release(new_maintainer("lia"), [("button", component([layer("label", "Label", :text("Botão"))]))])
  ana = new_designer("ana", "pix")
  (ana, new_screen(ana, "pix", [instance("ok", "button"), instance("no", "button")], overrides))
}

fn first_label(designer: TestClient, screen: Str) -> Text {
  designer.get("{screen}/rendered").text_at("layers.1.content.text")
}

test "a designer adds, changes and discards an override" with scenarios {
  with_server(() => {
    (ana, screen) = set_up([])
    pagar = `{"target":"ok/label","set":{"text":"Pagar"}}`
    override = "{screen}/overrides/{ana.post("{screen}/overrides", pagar).text_at("id")}"
    expect first_label(ana, screen) == "Pagar"
    expect ana.post("{screen}/overrides", pagar).text_at("error") == "duplicate_override"
    expect ana.post("{screen}/overrides", pagar.replace("label", "x")).text_at("error")
      == "no_target"

    expect ana.put(override, `{"set":{"hidden":true}}`).text_at("error") == "other_property"
    expect ana.put(override, `{"set":{"text":"Enviar"}}`).status() == 200
    expect first_label(ana, screen) == "Enviar"
    expect ana.delete(override).status() == 204 and ana.delete(override).status() == 404
    expect first_label(ana, screen) == "Botão" and ana.get(screen).int_at("revision") == 4
  })
}

test "when two lost overrides are settled on one layer at once, the second stays listed"
    with scenarios {
  with_server(() => {
    (ana, screen) = set_up([
      Override { target: "ok/label", set: :text("Pagar") },
      Override { target: "no/label", set: :text("Voltar") },
    ])

    layers: List<Layer> = [instance("go", "button")]
    edited = ana.put(
      screen,
      json.object().put("revision", 1).put("name", "A").put("layers", layers).finish(),
    )
    paths =
      List.filled_by(2, i => "{screen}/overrides/{edited.text_at("unresolved.{i}.id")}/settle")
    expect ana.post(paths[0], `{"target":"ok/label"}`).text_at("error") == "no_target"

    chosen = `{"target":"go/label"}`
    statuses =
      simulate(only: [], () => tasks.map_index(2, i => ana.post(paths[i], chosen).status()))
    expect statuses.sorted() == [200, 422]
    winner = if statuses[0] == 200 { 0 } else { 1 }
    expect first_label(ana, screen) == ["Pagar", "Voltar"][winner]
    expect ana.get(screen).text_at("unresolved.0.set.text") == ["Voltar", "Pagar"][winner]
    expect ana.post(paths[winner], chosen).text_at("error") == "already_settled"
  })
}

test "a screen has at most 200 overrides" with scenarios {
  with_server(() => {
    (ana, _) = set_up([])
    buttons = List.filled_by(200, i => instance("b{i}", "button"))
    hidden = buttons.map(button => Override { target: "{button.id}/label", set: :hidden(true) })
    screen = new_screen(ana, "pix", buttons, hidden)
    more = ana.post("{screen}/overrides", `{"target":"b0/label","set":{"color":"red"}}`)
    expect more.text_at("error") == "too_many_overrides"
  })
}
