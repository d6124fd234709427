// Short ways to write layers and libraries in tests.
import ./design { Component, Content, Layer, Override }
import ./library { Components, Library }

pub fn layer(id: Str, name: Str, content: Content, parent: Str? = none) -> Layer {
  Layer { id, name, content, parent }
}

pub fn instance(id: Str, of: Str) -> Layer { layer(id, id, :instance(of)) }

pub fn component(take layers: List<Layer>, take overrides: List<Override> = []) -> Component {
  Component { layers, overrides }
}

pub fn named(components: [(Str, Component)]) -> Components {
  Map.of(components, ((name, each)) => (Text(name), Frozen.of(each)))
}

pub fn library_of(components: [(Str, Component)]) -> Library { Library.of(named(components)) }

// With so few ids, names and contents, generated layers often resemble each other.
pub type Few = Int where 0 <= it < 3
pub type SketchId = Int where 0 <= it < 6
pub data Sketch { name: Few, content: SketchId, is_in_row: Bool }

pub type Sketches = Map<SketchId, Sketch>

// Returns a frame "row", and then the sketched layers. Some may be instances of "button".
pub fn drawn(sketches: Sketches) -> List<Layer> {
  contents: List<Content> = [
    :text("A"),
    :text("A"),
    :text("B"),
    :icon("A"),
    :frame,
    :instance("button"),
  ]
  [layer("row", "Row", :frame)] + sketches.map((id, sketch) => {
    layer(
      "l{id}",
      "N{sketch.name}",
      contents[sketch.content],
      if sketch.is_in_row { "row" } else { none },
    )
  })
}

// A version of a library in which a card may hold buttons.
pub data Version { button: Sketches, card: Sketches }

pub fn components_of(version: Version) -> Components {
  button = drawn(version.button).filter(layer => layer.component() is none)
  named([("button", component(button)), ("card", component(drawn(version.card)))])
}

// A button and a chip that have the same label, and a card that has two buttons.
pub fn plain_label() -> Layer { layer("label", "Label", :text("Label")) }
pub fn pay_button() -> Layer { layer("pay", "Pay", :instance("button")) }
pub fn cancel_button() -> Layer { layer("cancel", "Cancel", :instance("button")) }

pub fn button_with(take label: Layer) -> Component {
  component([layer("bg", "Background", :frame), label])
}

pub fn card_library() -> List<(Str, Component)> {
  [
    ("button", button_with(plain_label())),
    ("chip", component([plain_label()])),
    ("card", component([pay_button(), cancel_button()])),
  ]
}

// These are for an instance "c" of that card.
pub fn card_overrides() -> List<Override> {
  [
    Override { target: "c/pay/label", set: :text("Pagar") },
    Override { target: "c/cancel/label", set: :text("Voltar") },
    Override { target: "c/pay/bg", set: :color("green") },
  ]
}

// Moves both of the card's buttons into a new component.
pub fn wrapped_buttons() -> List<(Str, Component)> {
  [
    ("actions", component([pay_button(), cancel_button()])),
    ("card", component([layer("actions", "Actions", :instance("actions"))])),
  ]
}

// The library that the tests of replacements begin with.
pub fn botao() -> Layer { layer("label", "Label", :text("Botão")) }
pub fn two_buttons() -> Component { component([pay_button(), cancel_button()]) }
pub fn text_with(id: Str) -> Component { component([layer(id, "Text", :text("Texto"))]) }

pub fn checkout_library() -> List<(Str, Component)> {
  [("button", button_with(botao())), ("text", text_with("value")), ("card", two_buttons())]
}

// These are that library's button, after something has been done to its label.
pub fn label_as(id: Str) -> Component { button_with(Layer { ..botao(), id }) }

pub fn label_extracted() -> Component {
  layers = button_with(layer("label", "Label", :instance("text"))).layers
  component(layers, [Override { target: "label/value", set: :text("Botão") }])
}
