// What replacements and newer releases do to the overrides that a drafted component has of its own.
import json
import server/scenarios { Reply, TestClient, kill, start }
import ./change { Change }
import ./checkouts { Checkout, with_checkout }
import ./design { Component, Content, Layer, Override }
import ./library { Library }
import ./proposal { Effect, propose, shown_overrides }
import ./replacement { Replacements }
import ./replies { overrides_in, own_outcomes, screen_outcomes }
import ./samples {
  Few, add_release, arrow, botao, button_with, cancel_button, card_labels, card_library, component,
  framed, instance, label_as, label_rebuilt, label_saying, label_split, layer, named, pay_button,
  swap, swapped, text_with, two_buttons, with_arrow, with_notice,
}
import ./scenes {
  draft_of, new_designer, new_maintainer, new_screen, publish, publish_over, release,
  release_notice, restate, send_layers, with_draft, with_server,
}
import ./state { Unsent, empty_state }
import ./views { Rendered }

test "buttons that swap ids keep their labels" with scenarios {
  with_draft(card_library(card_labels()), (lia, draft) => {
    _ = Checkout()
    for step in ["send", "send again", "restart"] {
      if step == "restart" {
        kill()
        start([])
      } else {
        send_layers(lia, draft, "card", swapped(), swap)
      }

      expect own_outcomes(lia, draft) == "Confirmar moved cancel/label, Cancelar moved pay/label"
      expect screen_outcomes(lia.get("{draft}/preview/screens"))
        == "Pagar moved c/cancel/label, Voltar moved c/pay/label"
      expect overrides_in(lia.get("{draft}/components/card"))
        == card_labels("cancel/label", "pay/label")
    }

    expect publish(lia, draft).status() == 201
    expect overrides_in(lia.get("/releases/2/components/card"))
      == card_labels("cancel/label", "pay/label")
  })
}

test "a drafted card's labels leave an id that's reused, whichever is sent first" with scenarios {
  with_draft(card_library(card_labels()), (lia, draft) => {
    is_card_first = each(true, false)
    if is_card_first { send_layers(lia, draft, "card", framed()) }
    send_layers(lia, draft, "button", with_notice(), `{"label":"main"}`)
    if not is_card_first { send_layers(lia, draft, "card", framed()) }
    expect own_outcomes(lia, draft) == "Confirmar moved pay/main, Cancelar moved cancel/main"

    expect publish(lia, draft).status() == 201
    screen = new_screen(new_designer("ana", "pix"), "pix", [instance("c", "card")], [])
    drawn = Map.of(
      json.decode<Rendered>(lia.get("{screen}/rendered").body).layers,
      it => (it.path, it.content),
    )
    expect drawn["c/pay/main"] == :text("Confirmar") and drawn["c/pay/label"] == :text("Termos")
  })
}

test "the labels are back where they were once the replacement is taken out" with scenarios {
  with_draft(card_library(card_labels()), (lia, draft) => {
    send_layers(lia, draft, "button", with_notice(), `{"label":"main"}`)
    send_layers(lia, draft, "card", framed())
    expect lia.delete("{draft}/components/button").status() == 200
    expect own_outcomes(lia, draft) == ""
    expect overrides_in(lia.get("{draft}/components/card")) == card_labels()
  })
}

test "a button that's given a new id keeps its label" with scenarios {
  with_draft(card_library(card_labels()), (lia, draft) => {
    layers: List<Layer> = [Layer { ..pay_button(), id: "primary" }, cancel_button()]
    send_layers(lia, draft, "card", layers, `{"pay":"primary"}`)
    expect own_outcomes(lia, draft) == "Confirmar moved primary/label"
    expect publish(lia, draft).status() == 201
  })
}

test "a conflict in a drafted card's label is listed, and doesn't block" with scenarios {
  with_draft(card_library(card_labels()), (lia, draft) => {
    _ = Checkout()
    send_layers(lia, draft, "card", framed())
    send_layers(lia, draft, "button", label_rebuilt("Continuar").layers, `{"label":"rotulo"}`)
    expect own_outcomes(lia, draft)
      == "Confirmar conflict pay/rotulo, Cancelar conflict cancel/rotulo"
    expect lia.get("{draft}/preview")
        .text_at("components.0.changes.{each(0, 1)}.library_value.text")
      == "Continuar"
    expect screen_outcomes(lia.get("{draft}/preview/screens"))
      == "Pagar moved c/pay/rotulo, Voltar moved c/cancel/rotulo"
  })
}

test "a label whose button is in another's way blocks the release" with scenarios {
  with_draft(card_library(card_labels()), (lia, draft) => {
    send_layers(lia, draft, "card", two_buttons().layers, `{"pay":"cancel"}`)
    expect own_outcomes(lia, draft)
      == "Confirmar moved cancel/label, Cancelar uncertain cancel/label, card blocked"
    expect overrides_in(lia.get("{draft}/components/card"))
      == card_labels("cancel/label", "cancel/label")
    expect publish(lia, draft).text_at("error") == "blocked"
  })
}

test "a label whose layer has no replacement blocks the release, until a list is sent"
    with scenarios {
  with_draft(card_library(card_labels()), (lia, draft) => {
    (layers, replacements) = (two_buttons().layers, `{"pay/label":null}`)
    send_layers(lia, draft, "card", layers, replacements)
    expect own_outcomes(lia, draft) == "Confirmar lost, card blocked"
    expect overrides_in(lia.get("{draft}/components/card")) == card_labels()

    restate(lia, draft, "card", component(layers, card_labels()), replacements)
    expect own_outcomes(lia, draft) == "pay/label removed"
    send_layers(lia, draft, "card", layers, replacements)
    expect own_outcomes(lia, draft) == "pay/label removed"
  })
}

test "a copy of the released list isn't moved, and is listed as removed" with scenarios {
  with_draft(card_library(card_labels()), (lia, draft) => {
    restate(lia, draft, "card", component(swapped(), card_labels()), swap)
    expect own_outcomes(lia, draft) == "pay/label removed, cancel/label removed"
    expect overrides_in(lia.get("{draft}/components/card")) == card_labels()

    expect publish(lia, draft).status() == 201
    expect overrides_in(lia.get("/releases/2/components/card")) == card_labels()
  })
}

fn hiding(target: Str) -> List<Override> { [Override { target, set: :hidden(true) }] }

// A button that has an icon, and a card that hides Pay's.
fn icon_hidden() -> List<(Str, Component)> {
  card_library(hiding("pay/icon"), button: with_arrow(button_with(botao())))
}

// A button whose icon's id has gone to a legal notice.
fn icon_reused() -> List<Layer> {
  label_as("label").layers
    + [Layer { ..arrow(), id: "glyph" }, layer("icon", "Legal", :text("Termos"))]
}

test "with nothing stated, a drafted card goes on hiding its icon, and not a notice with that id"
    with scenarios {
  with_draft(icon_hidden(), (lia, draft) => {
    send_layers(lia, draft, "button", icon_reused())
    send_layers(lia, draft, "card", framed())
    expect own_outcomes(lia, draft) == "hidden moved pay/glyph"
    expect overrides_in(lia.get("{draft}/components/card")) == hiding("pay/glyph")

    expect publish(lia, draft).status() == 201
    expect overrides_in(lia.get("/releases/2/components/card")) == hiding("pay/glyph")
  })
}

test "with nothing stated, a sent list that hides the notice stays, and is listed as removed"
    with scenarios {
  with_draft(icon_hidden(), (lia, draft) => {
    send_layers(lia, draft, "button", icon_reused())
    restate(lia, draft, "card", component(framed(), hiding("pay/icon")), `{}`)
    expect own_outcomes(lia, draft) == "pay/icon removed"
    expect overrides_in(lia.get("{draft}/components/card")) == hiding("pay/icon")

    expect publish(lia, draft).status() == 201
    expect overrides_in(lia.get("/releases/2/components/card")) == hiding("pay/icon")
  })
}

test "with nothing stated, a drafted card's conflicts are listed until a list is sent"
    with scenarios {
  with_draft(card_library(card_labels()), (lia, draft) => {
    send_layers(lia, draft, "button", label_saying("Continuar").layers)
    send_layers(lia, draft, "card", framed())
    expect own_outcomes(lia, draft)
      == "Confirmar conflict pay/label, Cancelar conflict cancel/label"
    for at in 0..2 {
      expect lia.get("{draft}/preview").text_at("components.0.changes.{at}.library_value.text")
        == "Continuar"
    }

    restate(lia, draft, "card", component(framed(), card_labels()), `{}`)
    expect own_outcomes(lia, draft) == ""
  })
}

test "with nothing stated, a drafted card's labels move with their layers" with scenarios {
  with_draft(card_library(card_labels()), (lia, draft) => {
    send_layers(lia, draft, "card", framed())
    send_layers(lia, draft, "button", label_as("title").layers)
    expect own_outcomes(lia, draft) == "Confirmar moved pay/title, Cancelar moved cancel/title"
    expect publish(lia, draft).status() == 201
  })
}

test "with nothing stated, a drafted card's labels wait in a tie, and block the release"
    with scenarios {
  with_draft(card_library(card_labels()), (lia, draft) => {
    send_layers(lia, draft, "card", framed())
    send_layers(lia, draft, "button", label_split().layers)
    expect own_outcomes(lia, draft)
      == "Confirmar ambiguous pay/top pay/bottom, Cancelar ambiguous cancel/top cancel/bottom, card blocked"
    expect overrides_in(lia.get("{draft}/components/card")) == card_labels()
    expect publish(lia, draft).text_at("error") == "blocked"
  })
}

test "a label whose layer becomes one of the card's own has nowhere to go" with scenarios {
  with_draft(card_library(card_labels()), (lia, draft) => {
    // Either a replacement or the clues find Pay's label, once it's taken out of its button.
    layers: List<Layer> = [botao(), cancel_button()]
    replacements = each(`{"pay/label":"label"}`, `{"cancel":"cancel"}`)
    send_layers(lia, draft, "card", layers, replacements)
    expect own_outcomes(lia, draft) == "Confirmar lost, card blocked"
  })
}

test "the preview lists a drafted card's changes just as it does an undrafted one's"
    with scenarios {
  with_draft(card_library(card_labels()), (lia, draft) => {
    (button, replacements) = each(
      (with_notice(), `{"label":"main"}`),
      (button_with(Layer { ..botao(), parent: "bg" }).layers, `{"bg":"bg"}`),
    )

    send_layers(lia, draft, "button", button, replacements)
    undrafted = lia.get("{draft}/preview").json_at("components")
    expect undrafted.count(`"status":"moved"`) == 2

    wrapped = two_buttons().layers.map(it => Layer { ..it, name: "New / {it.name}", parent: "row" })
    send_layers(lia, draft, "card", [layer("row", "Row", :frame)] + wrapped)
    expect lia.get("{draft}/preview").json_at("components") == undrafted
  })
}

// Where the preview says that the card's first override was and would be, as a designer sees it.
fn locations(lia: TestClient, draft: Str) -> (Text?, Text?) {
  change = json.decode<Change>(lia.get("{draft}/preview").json_at("components.0.changes.0"))
  (change.from_location, change.to_location)
}

test "a card's label has locations inside its button, and none if it's written and lost"
    with scenarios {
  with_checkout((lia, _) => {
    released = component(two_buttons().layers, [card_labels()[0]])
    release(lia, [("card", released)])
    (draft, button) = (draft_of(lia, []), label_rebuilt("Botão").layers)
    wrapped = Layer { ..pay_button(), parent: "row" }
    send_layers(lia, draft, "card", [layer("row", "Row", :frame), wrapped, cancel_button()])
    send_layers(lia, draft, "button", button)
    expect own_outcomes(lia, draft) == "Confirmar uncertain pay/rotulo, card blocked"
    expect locations(lia, draft) == (some("Label"), none)
    expect not lia.get("{draft}/preview").contains(`"to":`)

    send_layers(lia, draft, "button", button, `{"label":"rotulo"}`)
    expect own_outcomes(lia, draft) == "Confirmar moved pay/rotulo"
    expect locations(lia, draft) == (some("Label"), some("Background / Rótulo"))

    restate(lia, draft, "card", released, `{}`)
    expect own_outcomes(lia, draft) == "Confirmar lost, pay/label removed, card blocked"
    expect locations(lia, draft) == (none, none)
  })
}

test "the card's labels are the latest release's, whether or not a replacement is stated"
    with scenarios {
  with_draft(card_library(card_labels()), (lia, draft) => {
    send_layers(lia, draft, "card", swapped(), swap)
    reworded: List<Override> = [Override { target: "pay/label", set: :text("Enviar") }]
    release(lia, [("card", component(two_buttons().layers, reworded))])
    expect own_outcomes(lia, draft) == "Enviar moved cancel/label"
    expect overrides_in(lia.get("{draft}/components/card"))
      == [Override { ..reworded[0], target: "cancel/label" }]

    send_layers(lia, draft, "card", swapped())
    expect own_outcomes(lia, draft) == ""
    expect overrides_in(lia.get("{draft}/components/card")) == reworded
  })
}

test "a drafted card's label follows a replacement that another draft has released" with scenarios {
  confirmar = card_labels()[0]
  with_draft(card_library([confirmar]), (lia, draft) => {
    layers_only = json.object().put("layers", framed()).finish()
    expect lia.put("{draft}/components/card", layers_only).status() == 200
    release_notice(lia)

    moved: List<Override> = [Override { ..confirmar, target: "pay/main" }]
    expect lia.get("{draft}/preview").json_at("outdated") == `["card"]`
    expect publish(lia, draft).text_at("error") == "outdated"
    expect overrides_in(lia.get("{draft}/components/card")) == moved
    expect own_outcomes(lia, draft) == ""

    expect publish_over(lia, draft, 2).status() == 201
    expect overrides_in(lia.get("/releases/3/components/card")) == moved
  })
}

test "a list that was sent doesn't follow another draft's release" with scenarios {
  with_draft(card_library(card_labels()), (lia, draft) => {
    restate(lia, draft, "card", component(framed(), card_labels()), `{}`)
    release_notice(lia)
    send_layers(lia, draft, "card", framed())
    expect own_outcomes(lia, draft) == "pay/main removed, cancel/main removed"
    expect overrides_in(lia.get("{draft}/components/card")) == card_labels()
  })
}

test "a newly released label blocks the release if the drafted card hasn't its path"
    with scenarios {
  with_draft(card_library(card_labels()), (lia, draft) => {
    send_layers(lia, draft, "card", framed())
    labels = card_labels() + [Override { target: "help/label", set: :text("Ajuda") }]
    card = component(two_buttons().layers + [instance("help", "button")], labels)
    release(lia, [("card", card), ("text", text_with("value"))])

    // A replacement for a component that the card doesn't hold makes no difference.
    if each(true, false) {
      send_layers(lia, draft, "text", text_with("words").layers, `{"value":"words"}`)
    }

    expect own_outcomes(lia, draft) == "Ajuda lost, card blocked"
    expect overrides_in(lia.get("{draft}/components/card")) == labels
    expect publish_over(lia, draft, 2).text_at("error") == "blocked"
  })
}

test "a new component has no overrides, until another draft releases one of its name"
    with scenarios {
  with_server(() => {
    lia = new_maintainer("lia")
    draft = draft_of(lia, [("button", button_with(botao()))])
    send_layers(lia, draft, "card", framed())
    expect overrides_in(lia.get("{draft}/components/card")).is_empty()

    release(lia, card_library(card_labels()))
    expect overrides_in(lia.get("{draft}/components/card")) == card_labels()
    expect publish_over(lia, draft, 1).status() == 201
    expect overrides_in(lia.get("/releases/2/components/card")) == card_labels()
  })
}

test "the copy that an older server saved with an unsent card is ignored" {
  var state = empty_state()
  state.drafted.put(("d", "card"), Frozen.of(component(framed(), card_labels())))
  state.unsent_overrides.put(("d", "card"), Unsent {})
  latest = card_labels("pay/main", "cancel/main")
  released = named(card_library(latest, button: component(with_notice())))
  proposal = propose(released, state.edits_in("d"))
  expect proposal.changed["card"].overrides == latest and proposal.into_effects().is_empty()

  add_release(edit state, Library.of(released))
  expect shown_overrides(state, "d", "card", state.edits_in("d")["card"]) == latest
}

test "while the draft has a flaw, the card is read with its labels at their released targets"
    with scenarios {
  with_draft(card_library(card_labels()), (lia, draft) => {
    send_layers(lia, draft, "card", swapped(), `{"pay":"cancel","cancel":"pay","pay/bg":null}`)
    release(lia, [("button", component([Layer { ..botao(), id: "title" }]))])
    expect lia.get("{draft}/preview").text_at("error") == "bad_replacement"
    expect overrides_in(lia.get("{draft}/components/card"))
      == card_labels("pay/title", "cancel/title")

    send_layers(lia, draft, "card", swapped(), swap)
    expect overrides_in(lia.get("{draft}/components/card"))
      == card_labels("cancel/title", "pay/title")
  })
}

test "a list counts as sent until the card is taken out of the draft" with scenarios {
  with_draft(card_library(card_labels()), (lia, draft) => {
    send_layers(lia, draft, "card", swapped(), swap)
    restate(lia, draft, "card", component(swapped(), []), swap)
    send_layers(lia, draft, "card", swapped(), swap)
    expect own_outcomes(lia, draft) == "pay/label removed, cancel/label removed"

    expect lia.delete("{draft}/components/card").status() == 200
    send_layers(lia, draft, "card", swapped(), swap)
    expect own_outcomes(lia, draft) == "Confirmar moved cancel/label, Cancelar moved pay/label"
  })
}

test "in a draft that was saved before unsent lists were marked, a list counts as sent" {
  var state = empty_state()
  state.drafted.put(("d", "card"), Frozen.of(component(swapped(), card_labels())))
  state.drafted_replacements.put(("d", "card"), json.decode<Replacements>(swap))
  released = named(card_library(card_labels()))
  proposal = propose(released, state.edits_in("d"))
  expect proposal.changed["card"].overrides == card_labels()
  expect proposal.into_effects()[0].removed == card_labels()
}

test "a replacement for a component that the released card doesn't hold makes no difference to it"
    with scenarios {
  with_draft(card_library(card_labels()), (lia, draft) => {
    release(lia, [("text", text_with("value"))])
    send_layers(lia, draft, "text", text_with("words").layers, `{"value":"words"}`)
    send_layers(lia, draft, "button", label_as("title").layers)
    send_layers(lia, draft, "card", two_buttons().layers + [instance("note", "text")])
    expect own_outcomes(lia, draft) == "Confirmar moved pay/title, Cancelar moved cancel/title"
  })
}

// Three components of three layers, "c0" to "c2". The last layer of each is a text, and the others
// are instances of the component before it, if there is one. A layer keeps its name in a draft.
type Id = Int where 0 <= it < 4
data Place { level: Few, layer: Few }

fn nested_layer(level: Int, at: Int, id: Int) -> Layer {
  content: Content = if level == 0 or at == 2 { :text("Texto") } else { :instance("c{level - 1}") }
  layer("l{id}", "N{at}", content)
}

// The ways from a component down to each of its texts.
fn ways_from(level: Int) -> List<List<Place>> {
  [0, 1, 2].flat_map(at => {
    first: List<Place> = [Place { level, layer: at }]
    if level == 0 or at == 2 { [first] } else { ways_from(level - 1).map(rest => first + rest) }
  })
}

// Gives each inner text words that say which layer they were meant for.
fn labels_of(level: Int, id_of: fn(Place) -> Int) -> List<Override> {
  ways_from(level).filter(way => way.size > 1).map(way => Override {
    target: way.map(it => "l{id_of(it)}").join("/"),
    set: :text("For {way}"),
  })
}

fn nested(level: Int) -> Component {
  layers = List.filled_by(3, at => nested_layer(level, at, at))
  component(layers, labels_of(level, it => it.layer))
}

// These ids go to a component's first layers, and the unused ones go to the rest.
data Redraft { level: Few, ids: Set<Id> }

fn Redraft.id_of(self, at: Int) -> Int {
  (@ids.keys() + [0, 1, 2, 3].filter_map(id => if @ids.has(id) { none } else { Id.of(id) }))[at]
}

// Sends the component with a frame added, and states what became of each id that has changed.
fn Redraft.send(self, lia: TestClient, draft: Str, dropped: Place?) {
  var layers: List<Layer> = [layer("row", "Row", :frame)], replacements = Map<Text, Text?>()
  for at in 0..3 {
    if dropped == Place { level: @level, layer: at } {
      replacements["l{at}"] = none
      continue
    }

    layers.push(nested_layer(@level, at, @id_of(at)))
    if @id_of(at) != at { replacements["l{at}"] = "l{@id_of(at)}" }
  }

  send_layers(lia, draft, "c{@level}", layers, json.encode(replacements))
}

test "however ids are restated, each component's overrides stay on their layers or block the release" (
  redrafts: [Redraft; 4],
  dropped: Place?,
) with scenarios {
  with_server(() => {
    lia = scenes.log_in("root")
    release(lia, [("c0", nested(0)), ("c1", nested(1)), ("c2", nested(2))])

    draft = draft_of(lia, [])
    for redraft in redrafts { redraft.send(lia, draft, dropped) }

    // Only the outermost component's own text isn't overridden.
    latest = Map.of(redrafts, it => (it.level, it))
    is_stranding = dropped is some(it)
      and latest.has(it.level)
      and it != Place { level: 2, layer: 2 }
    read = Map.of(latest.keys(), level => (level, lia.get("{draft}/components/c{level}").body))
    effects = json.decode<List<Effect>>(lia.get("{draft}/preview").json_at("components"))
    reply = publish(lia, draft)
    if is_stranding {
      expect reply.text_at("error") == "blocked"
      return
    }

    expect reply.status() == 201
    for level, body in read {
      expect lia.get("/releases/2/components/c{level}").body == body
    }

    for level in 1..3 {
      published = overrides_in(lia.get("/releases/2/components/c{level}"))
      expect published
        == labels_of(level, it => latest.get(it.level)?.id_of(it.layer) else it.layer)

      // The preview listed just those that moved.
      listed = effects.filter(it => it.component == "c{level}").flat_map(it => it.changes)
      expect listed.filter_map(it => Override { target: try it.to, set: it.set })
        == published.filter(it => not nested(level).overrides.has(it))
    }
  })
}
