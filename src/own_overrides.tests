// A draft carries a component's own overrides to where their layers go, or else is blocked. Those
// that a maintainer has sent are tested in sent_overrides.tests.
import json
import server/scenarios { TestClient, kill, start }
import ./change { Change }
import ./checkouts { Checkout, with_checkout }
import ./design { Component, Content, Layer, Override }
import ./proposal { Effect }
import ./replies { overrides_in, own_outcomes, screen_outcomes }
import ./samples {
  Few, botao, button_with, cancel_button, card_labels, card_library, component, framed, hiding,
  icon_hidden, icon_reused, instance, label_as, label_rebuilt, label_split, layer, pay_button, swap,
  swapped, text_with, two_buttons, with_notice,
}
import ./scenes {
  draft_of, new_designer, new_screen, publish, release, restate, send_layers, with_draft,
  with_server,
}
import ./views { Rendered }

test "a drafted card's labels move with layers that the clues find" with scenarios {
  with_draft(card_library(card_labels()), (lia, draft) => {
    send_layers(lia, draft, "card", framed())
    send_layers(lia, draft, "button", label_as("title").layers)
    expect own_outcomes(lia, draft) == "Confirmar moved pay/title, Cancelar moved cancel/title"
    expect publish(lia, draft).status() == 201
  })
}

test "a drafted card goes on hiding its icon, and not a notice with that id" with scenarios {
  with_draft(icon_hidden(), (lia, draft) => {
    send_layers(lia, draft, "button", icon_reused())
    send_layers(lia, draft, "card", framed())
    expect own_outcomes(lia, draft) == "hidden moved pay/glyph"
    expect overrides_in(lia.get("{draft}/components/card")) == hiding("pay/glyph")

    expect publish(lia, draft).status() == 201
    expect overrides_in(lia.get("/releases/2/components/card")) == hiding("pay/glyph")
  })
}

test "a button that's given a new id keeps its label" with scenarios {
  with_draft(card_library(card_labels()), (lia, draft) => {
    layers: List<Layer> = [Layer { ..pay_button(), id: "primary" }, cancel_button()]
    send_layers(lia, draft, "card", layers, `{"pay":"primary"}`)
    expect own_outcomes(lia, draft) == "Confirmar moved primary/label"
    expect publish(lia, draft).status() == 201
  })
}

test "buttons that swap ids keep their labels" with scenarios {
  with_draft(card_library(card_labels()), (lia, draft) => {
    _ = Checkout()
    for step in ["send", "send again", "restart"] {
      if step == "restart" {
        kill()
        start([])
      } else {
        send_layers(lia, draft, "card", swapped(), swap)
      }

      expect own_outcomes(lia, draft) == "Confirmar moved cancel/label, Cancelar moved pay/label"
      expect screen_outcomes(lia.get("{draft}/preview/screens"))
        == "Pagar moved c/cancel/label, Voltar moved c/pay/label"
      expect overrides_in(lia.get("{draft}/components/card"))
        == card_labels("cancel/label", "pay/label")
    }

    expect publish(lia, draft).status() == 201
    expect overrides_in(lia.get("/releases/2/components/card"))
      == card_labels("cancel/label", "pay/label")
  })
}

test "a drafted card's labels leave an id that's reused, whichever is sent first" with scenarios {
  with_draft(card_library(card_labels()), (lia, draft) => {
    is_card_first = each(true, false)
    if is_card_first { send_layers(lia, draft, "card", framed()) }
    send_layers(lia, draft, "button", with_notice(), `{"label":"main"}`)
    if not is_card_first { send_layers(lia, draft, "card", framed()) }
    expect own_outcomes(lia, draft) == "Confirmar moved pay/main, Cancelar moved cancel/main"

    expect publish(lia, draft).status() == 201
    screen = new_screen(new_designer("ana", "pix"), "pix", [instance("c", "card")], [])
    drawn = Map.of(
      json.decode<Rendered>(lia.get("{screen}/rendered").body).layers,
      it => (it.path, it.content),
    )
    expect drawn["c/pay/main"] == :text("Confirmar") and drawn["c/pay/label"] == :text("Termos")
  })
}

test "the labels are back where they were once the replacement is taken out" with scenarios {
  with_draft(card_library(card_labels()), (lia, draft) => {
    send_layers(lia, draft, "button", with_notice(), `{"label":"main"}`)
    send_layers(lia, draft, "card", framed())
    expect lia.delete("{draft}/components/button").status() == 200
    expect own_outcomes(lia, draft) == ""
    expect overrides_in(lia.get("{draft}/components/card")) == card_labels()
  })
}

test "a replacement for a component that the released card doesn't hold makes no difference to it"
    with scenarios {
  with_draft(card_library(card_labels()), (lia, draft) => {
    release(lia, [("text", text_with("value"))])
    send_layers(lia, draft, "text", text_with("words").layers, `{"value":"words"}`)
    send_layers(lia, draft, "button", label_as("title").layers)
    send_layers(lia, draft, "card", two_buttons().layers + [instance("note", "text")])
    expect own_outcomes(lia, draft) == "Confirmar moved pay/title, Cancelar moved cancel/title"
  })
}

test "a drafted card's labels wait in a tie, and block the release" with scenarios {
  with_draft(card_library(card_labels()), (lia, draft) => {
    send_layers(lia, draft, "card", framed())
    send_layers(lia, draft, "button", label_split().layers)
    expect own_outcomes(lia, draft)
      == "Confirmar ambiguous pay/top pay/bottom, Cancelar ambiguous cancel/top cancel/bottom, card blocked"
    expect overrides_in(lia.get("{draft}/components/card")) == card_labels()
    expect publish(lia, draft).text_at("error") == "blocked"
  })
}

test "a label whose button is in another's way blocks the release" with scenarios {
  with_draft(card_library(card_labels()), (lia, draft) => {
    send_layers(lia, draft, "card", two_buttons().layers, `{"pay":"cancel"}`)
    expect own_outcomes(lia, draft)
      == "Confirmar moved cancel/label, Cancelar uncertain cancel/label, card blocked"
    expect overrides_in(lia.get("{draft}/components/card"))
      == card_labels("cancel/label", "cancel/label")
    expect publish(lia, draft).text_at("error") == "blocked"
  })
}

test "a label whose layer becomes one of the card's own has nowhere to go" with scenarios {
  with_draft(card_library(card_labels()), (lia, draft) => {
    // Either a replacement or the clues find Pay's label, once it's taken out of its button.
    layers: List<Layer> = [botao(), cancel_button()]
    replacements = each(`{"pay/label":"label"}`, `{"cancel":"cancel"}`)
    send_layers(lia, draft, "card", layers, replacements)
    expect own_outcomes(lia, draft) == "Confirmar lost, card blocked"
  })
}

test "a replacement gives a component's own override somewhere to go" with scenarios {
  with_draft(card_library(), (lia, draft) => {
    ok = Override { target: "pay/label", set: :text("OK") }
    release(lia, [("card", component(two_buttons().layers, [ok]))])
    for entries in [`{}`, `{"label":null}`] {
      restate(lia, draft, "button", label_rebuilt("Continuar"), entries)
      expect lia.get("{draft}/preview").json_at("blocked") == `["card"]`
    }

    restate(lia, draft, "button", label_rebuilt("Continuar"), `{"label":"rotulo"}`)
    preview = lia.get("{draft}/preview")
    expect preview.json_at("blocked") == "[]"
    expect preview.text_at("components.0.changes.0.status") == "conflict"
    expect preview.text_at("components.0.changes.0.to") == "pay/rotulo"

    expect publish(lia, draft).status() == 201
    card = lia.get("/releases/3/components/card")
    expect card.text_at("overrides.0.target") == "pay/rotulo"
      and card.json_at("replacements") == `{}`
  })
}

test "a conflict in a drafted card's label is listed, and doesn't block" with scenarios {
  with_draft(card_library(card_labels()), (lia, draft) => {
    _ = Checkout()
    send_layers(lia, draft, "card", framed())
    send_layers(lia, draft, "button", label_rebuilt("Continuar").layers, `{"label":"rotulo"}`)
    expect own_outcomes(lia, draft)
      == "Confirmar conflict pay/rotulo, Cancelar conflict cancel/rotulo"
    expect lia.get("{draft}/preview")
        .text_at("components.0.changes.{each(0, 1)}.library_value.text")
      == "Continuar"
    expect screen_outcomes(lia.get("{draft}/preview/screens"))
      == "Pagar moved c/pay/rotulo, Voltar moved c/cancel/rotulo"
  })
}

test "the preview lists a drafted card's changes just as it does an undrafted one's"
    with scenarios {
  with_draft(card_library(card_labels()), (lia, draft) => {
    (button, replacements) = each(
      (with_notice(), `{"label":"main"}`),
      (button_with(Layer { ..botao(), parent: "bg" }).layers, `{"bg":"bg"}`),
    )

    send_layers(lia, draft, "button", button, replacements)
    undrafted = lia.get("{draft}/preview").json_at("components")
    expect undrafted.count(`"status":"moved"`) == 2

    wrapped = two_buttons().layers.map(it => Layer { ..it, name: "New / {it.name}", parent: "row" })
    send_layers(lia, draft, "card", [layer("row", "Row", :frame)] + wrapped)
    expect lia.get("{draft}/preview").json_at("components") == undrafted
  })
}

// Where the preview says that the card's first override was and would be, as a designer sees it.
fn locations(lia: TestClient, draft: Str) -> (Text?, Text?) {
  change = json.decode<Change>(lia.get("{draft}/preview").json_at("components.0.changes.0"))
  (change.from_location, change.to_location)
}

test "a card's label has locations inside its button, and none if it's written and lost"
    with scenarios {
  with_checkout((lia, _) => {
    released = component(two_buttons().layers, [card_labels()[0]])
    release(lia, [("card", released)])
    (draft, button) = (draft_of(lia, []), label_rebuilt("Botão").layers)
    wrapped = Layer { ..pay_button(), parent: "row" }
    send_layers(lia, draft, "card", [layer("row", "Row", :frame), wrapped, cancel_button()])
    send_layers(lia, draft, "button", button)
    expect own_outcomes(lia, draft) == "Confirmar uncertain pay/rotulo, card blocked"
    expect locations(lia, draft) == (some("Label"), none)
    expect not lia.get("{draft}/preview").contains(`"to":`)

    send_layers(lia, draft, "button", button, `{"label":"rotulo"}`)
    expect own_outcomes(lia, draft) == "Confirmar moved pay/rotulo"
    expect locations(lia, draft) == (some("Label"), some("Background / Rótulo"))

    restate(lia, draft, "card", released, `{}`)
    expect own_outcomes(lia, draft) == "Confirmar lost, pay/label removed, card blocked"
    expect locations(lia, draft) == (none, none)
  })
}

// Three components of three layers, "c0" to "c2". The last layer of each is a text, and the others
// are instances of the component before it, if there is one. A layer keeps its name in a draft.
type Id = Int where 0 <= it < 4
data Place { level: Few, layer: Few }

fn nested_layer(level: Int, at: Int, id: Int) -> Layer {
  content: Content = if level == 0 or at == 2 { :text("Texto") } else { :instance("c{level - 1}") }
  layer("l{id}", "N{at}", content)
}

// The ways from a component down to each of its texts.
fn ways_from(level: Int) -> List<List<Place>> {
  [0, 1, 2].flat_map(at => {
    first: List<Place> = [Place { level, layer: at }]
    if level == 0 or at == 2 { [first] } else { ways_from(level - 1).map(rest => first + rest) }
  })
}

// Gives each inner text words that say which layer they were meant for.
fn labels_of(level: Int, id_of: fn(Place) -> Int) -> List<Override> {
  ways_from(level).filter(way => way.size > 1).map(way => Override {
    target: way.map(it => "l{id_of(it)}").join("/"),
    set: :text("For {way}"),
  })
}

fn nested(level: Int) -> Component {
  layers = List.filled_by(3, at => nested_layer(level, at, at))
  component(layers, labels_of(level, it => it.layer))
}

// These ids go to a component's first layers, and the unused ones go to the rest.
data Redraft { level: Few, ids: Set<Id> }

fn Redraft.id_of(self, at: Int) -> Int {
  (@ids.keys() + [0, 1, 2, 3].filter_map(id => if @ids.has(id) { none } else { Id.of(id) }))[at]
}

// Sends the component with a frame added, and states what became of each id that has changed.
fn Redraft.send(self, lia: TestClient, draft: Str, dropped: Place?) {
  var layers: List<Layer> = [layer("row", "Row", :frame)], replacements = Map<Text, Text?>()
  for at in 0..3 {
    if dropped == Place { level: @level, layer: at } {
      replacements["l{at}"] = none
      continue
    }

    layers.push(nested_layer(@level, at, @id_of(at)))
    if @id_of(at) != at { replacements["l{at}"] = "l{@id_of(at)}" }
  }

  send_layers(lia, draft, "c{@level}", layers, json.encode(replacements))
}

test "however ids are restated, each component's overrides stay on their layers or block the release" (
  redrafts: [Redraft; 4],
  dropped: Place?,
) with scenarios {
  with_server(() => {
    lia = scenes.log_in("root")
    release(lia, [("c0", nested(0)), ("c1", nested(1)), ("c2", nested(2))])

    draft = draft_of(lia, [])
    for redraft in redrafts { redraft.send(lia, draft, dropped) }

    // Only the outermost component's own text isn't overridden.
    latest = Map.of(redrafts, it => (it.level, it))
    is_stranding = dropped is some(it)
      and latest.has(it.level)
      and it != Place { level: 2, layer: 2 }
    read = Map.of(latest.keys(), level => (level, lia.get("{draft}/components/c{level}").body))
    effects = json.decode<List<Effect>>(lia.get("{draft}/preview").json_at("components"))
    reply = publish(lia, draft)
    if is_stranding {
      expect reply.text_at("error") == "blocked"
      return
    }

    expect reply.status() == 201
    for level, body in read {
      expect lia.get("/releases/2/components/c{level}").body == body
    }

    for level in 1..3 {
      published = overrides_in(lia.get("/releases/2/components/c{level}"))
      expect published
        == labels_of(level, it => latest.get(it.level)?.id_of(it.layer) else it.layer)

      // The preview listed just those that moved.
      listed = effects.filter(it => it.component == "c{level}").flat_map(it => it.changes)
      expect listed.filter_map(it => Override { target: try it.to, set: it.set })
        == published.filter(it => not nested(level).overrides.has(it))
    }
  })
}
