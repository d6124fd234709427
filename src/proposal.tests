import ./design { Layer }
import ./samples { component, instance, layer, named }

fn label() -> Layer { layer("label", "Label", :text("Botão")) }

// A dialog holds a card, which holds a button. Each overrides something of the button's label.
fn released() -> Components {
  named([
    ("button", component([label()])),
    (
      "card",
      component([instance("ok", "button")], [Override { target: "ok/label", set: :text("Pagar") }]),
    ),
    (
      "dialog",
      component([instance("c", "card")], [Override { target: "c/ok/label", set: :color("red") }]),
    ),
  ])
}

fn with_button(take layers: List<Layer>) -> Proposal {
  propose(released(), Edits { components: named([("button", component(layers))]) })
}

fn statuses(proposal: Proposal) -> List<Text> {
  proposal.effects.flat_map(effect => effect.changes.map(it => "{effect.component} {it.status}"))
}

test "overrides inside components move, at any depth" {
  proposal = with_button([Layer { ..label(), id: "new" }])
  expect statuses(proposal) == ["card moved", "dialog moved"]
  expect proposal.changed["card"].overrides == [Override { target: "ok/new", set: :text("Pagar") }]
  expect proposal.changed["dialog"].overrides
    == [Override { target: "c/ok/new", set: :color("red") }]
  expect not proposal.effects.any(effect => effect.is_blocking())
}

test "a conflict inside a component is listed, and its override stays" {
  proposal = with_button([Layer { ..label(), content: :text("Enviar") }])
  expect statuses(proposal) == ["card conflict"] and not proposal.effects[0].is_blocking()
  expect proposal.changed.keys() == ["button"]
}

test "an override inside a component that has no sure destination blocks the release" {
  expect statuses(with_button([])) == ["card lost", "dialog lost"]

  split = with_button([Layer { ..label(), id: "left" }, Layer { ..label(), id: "right" }])
  expect statuses(split) == ["card ambiguous", "dialog ambiguous"]
  expect split.effects.all(effect => effect.is_blocking())
}

test "a drafted component's overrides have to have targets as they're written" {
  button = component([Layer { ..label(), id: "new" }])
  components = named([("button", button), ("card", released()["card"].value)])
  proposal = propose(released(), Edits { components })
  expect proposal.effects[0].component == "card" and proposal.effects[0].is_blocking()
}
