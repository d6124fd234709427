import ./change { Change }
import ./design { Component }
import ./samples {
  card_library, chip, component, instance, layer, library_of, stated_of, wrapped_buttons,
}

fn label() -> Layer { layer("label", "Label", :text("Botão")) }
fn mine() -> Tracked { Tracked { target: "ok/label", set: :text("Pagar") } }

// Carries an override of the instance "ok" from one version of its button to another.
fn carried(override: Tracked, before: [Layer], after: [Layer]) -> (Tracked, Change) {
  layers = [instance("ok", "button")]
  var update = Update {}
  update.watch(layers, override)
  update.learn_all(
    library_of([("button", component(before))]),
    library_of([("button", component(after))]),
    Stated(),
  )
  carried_over = update.carry(layers, override)
  (carried_over, Change.of(override, carried_over, update.locate(layers, override)))
}

test "an override is kept if only other properties of its layer change" {
  (after, change) = carried(mine(), [label()], [Layer { ..label(), color: "green" }])
  expect after == mine() and change.status == :kept
}

test "an override moves with a layer that's renamed and wrapped" {
  wrapped = [layer("row", "Row", :frame), Layer { ..label(), name: "Caption", parent: "row" }]
  (after, change) = carried(mine(), [label()], wrapped)
  expect after == mine() and change.status == :moved
  expect change.from_location == "Label" and change.to_location == "Row / Caption"
}

test "an override moves to its layer's replacement" {
  (after, change) = carried(mine(), [label()], [Layer { ..label(), id: "new" }])
  expect after == Tracked { ..mine(), target: "ok/new" }
  expect change.status == :moved and change.from == "ok/label" and change.to == "ok/new"
}

test "an override of a removed layer is lost, and stays so if the layer comes back" {
  (lost, change) = carried(mine(), [label()], [])
  expect lost == Tracked { ..mine(), doubt: Doubt { reason: :lost } }
  expect change.status == :lost and change.to is none
  expect carried(lost, [], [label()]).0 == lost
}

test "a new value in the library is a conflict, unless it's the designer's own" {
  expect carried(mine(), [label()], [Layer { ..label(), content: :text("Pagar") }]).0 == mine()

  reworded = Layer { ..label(), content: :text("Enviar") }
  (after, change) = carried(mine(), [label()], [reworded])
  expect after.is_showing()
    and change.status == :conflict
    and change.library_value == :text("Enviar")

  // It follows its layer through the next update, and is still unresolved.
  expect carried(after, [reworded], [Layer { ..reworded, id: "new" }]).0
    == Tracked { ..after, target: "ok/new" }
}

test "an ambiguous override still waits when only one candidate is left" {
  (left, right) = (Layer { ..label(), id: "left" }, Layer { ..label(), id: "right" })
  (waiting, change) = carried(mine(), [label()], [left, right])
  expect change.status == :ambiguous and change.candidates == ["ok/left", "ok/right"]

  (later, _) = carried(waiting, [left, right], [Layer { ..left, id: "only" }])
  expect later == Tracked { ..mine(), doubt: Doubt { reason: :ambiguous, candidates: ["ok/only"] } }
}

test "a weak match is only suggested" {
  (after, change) = carried(mine(), [label()], [layer("fee", "Fee", :text("R$ 0,00"))])
  expect not after.is_showing() and change.status == :uncertain and change.candidates == ["ok/fee"]
}

// What becomes of a waiting override's one candidate, the label of the sample card's Pay button.
fn candidates_after(drafted: [(Str, Component)], stated: Str = `{}`) -> List<Text> {
  layers = [instance("c", "card")]
  waiting = Tracked { ..mine(), doubt: Doubt { reason: :uncertain, candidates: ["c/pay/label"] } }
  var update = Update {}
  update.watch(layers, waiting)
  released = card_library() + [("chip", chip())]
  update.learn_all(library_of(released), library_of(released + drafted), stated_of(stated))

  later = update.carry(layers, waiting)
  expect later.doubt?.reason == :uncertain
  later.places()
}

test "a waiting override's candidate follows its button, or is suggested elsewhere" {
  expect candidates_after(wrapped_buttons()) == ["c/actions/pay/label"]
  expect candidates_after([("card", component([instance("help", "chip")]))]) == ["c/help/label"]
}

test "a waiting override's candidate goes to its replacement, and the override still waits" {
  expect candidates_after([], `{"card":{"pay":"cancel"}}`) == ["c/cancel/label"]
  expect candidates_after([], `{"button":{"label":null}}`).is_empty()
}
