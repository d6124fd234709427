import ./samples { component, instance, layer, library_of }

fn card_library() -> Library {
  button = component([layer("row", "Row", :frame), layer("label", "Label", :text("Botão"), "row")])
  card = component(
    [layer("ok", "Primary", :instance("button")), layer("no", "Secondary", :instance("button"))],
    [
      Override { target: "ok/label", set: :text("Pagar") },
      Override { target: "ok/label", set: :color("green") },
    ],
  )

  library_of([("card", card), ("button", button)])
}

test "a path passes through instances, and a location through frames too" {
  card = expand_component(card_library(), "card")
  expect card.keys() == ["ok", "ok/row", "ok/label", "no", "no/row", "no/label"]
  expect location_of(card, "ok/label") == "Primary / Row / Label"
  expect location_inside(card, "ok/label") == "Row / Label"
  expect card["ok/label"].parent == "ok/row" and card["ok/row"].parent == "ok"
  expect card["ok"].parent is none
}

test "an override changes one property of one instance, and the outer one wins" {
  mine = Override { target: "c/ok/label", set: :text("Pagar com Pix") }
  screen = expand(card_library(), [instance("c", "card"), instance("d", "card")], [mine])
  expect screen["c/ok/label"].layer.content == :text("Pagar com Pix")
  expect screen["c/ok/label"].layer.color == "green"
  expect screen["d/ok/label"].layer.content == :text("Pagar")
  expect screen["c/no/label"].layer.content == :text("Botão")
}

test "an override needs a layer that has its property" {
  card = expand_component(card_library(), "card")
  expect has_target(card, Override { target: "ok/label", set: :text("") })
  expect not has_target(card, Override {
    target: each("ok/row", "ok/gone", "gone/label"),
    set: :text(""),
  })
}
