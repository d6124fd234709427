// Short ways to write layers and libraries in tests.
import json
import ./design { Component, Content, Layer, Override }
import ./draft { Drafted, Edits }
import ./expansion { Expansion, expand_component }
import ./library { Components, Library }
import ./replacement { Stated }
import ./state { Release, State }

pub fn layer(id: Str, name: Str, content: Content, parent: Str? = none) -> Layer {
  Layer { id, name, content, parent }
}

pub fn instance(id: Str, of: Str) -> Layer { layer(id, id, :instance(of)) }

pub fn component(take layers: List<Layer>, take overrides: List<Override> = []) -> Component {
  Component { layers, overrides }
}

pub fn named(components: [(Str, Component)]) -> Components {
  Map.of(components, ((name, each)) => (Text(name), Frozen.of(each)))
}

// A draft in which each of these was sent with its overrides.
pub fn as_sent(components: Components) -> Edits {
  Map.of_pairs(components.map((name, it) => (name, Drafted(it.layers, it.overrides))))
}

pub fn library_of(components: [(Str, Component)]) -> Library { Library.of(named(components)) }

// With so few ids, names and contents, generated layers often resemble each other.
pub type Few = Int where 0 <= it < 3
pub type SketchId = Int where 0 <= it < 6
pub data Sketch { name: Few, content: SketchId, is_in_row: Bool }

pub type Sketches = Map<SketchId, Sketch>

// Returns a frame "row", and then the sketched layers. Some may be instances of "button".
pub fn drawn(sketches: Sketches) -> List<Layer> {
  contents: List<Content> = [
    :text("A"),
    :text("A"),
    :text("B"),
    :icon("A"),
    :frame,
    :instance("button"),
  ]
  [layer("row", "Row", :frame)] + sketches.map((id, sketch) => {
    layer(
      "l{id}",
      "N{sketch.name}",
      contents[sketch.content],
      if sketch.is_in_row { "row" } else { none },
    )
  })
}

// A version of a library in which a card may hold buttons.
pub data Version { button: Sketches, card: Sketches }

pub fn components_of(version: Version) -> Components {
  button = drawn(version.button).filter(layer => layer.component() is none)
  named([("button", component(button)), ("card", component(drawn(version.card)))])
}

// Four components, each of which may hold those before it. Their layers have few ids and names.
pub data Part { name: Few, content: SketchId }
pub type Parts = Map<Few, Part>
pub data Nesting { parts: [Parts; 4], rewritten: [Parts?; 4] }

// A component that's none isn't in the library, and the others have a text in its place.
pub fn nested_library(components: [Parts?]) -> Library {
  var library = library_of([])
  for level, drawn_parts in components {
    parts = drawn_parts else continue
    layers = parts.map((id, part) => {
      inner = "c{part.content % max(level, 1)}"
      content: Content = if part.content < 2 or library.get(inner) is none {
        :text("T{part.content % 2}")
      } else {
        :instance(inner)
      }

      layer("l{id}", "N{part.name}", content)
    })

    library.add("c{level}", Frozen.of(component(layers)))
  }

  library
}

pub fn Nesting.libraries(self) -> (Library, Library) {
  rewritten = List.filled_by(4, at => some(@rewritten[at] else @parts[at]))
  (nested_library(@parts.map(it => some(it))), nested_library(rewritten))
}

// The outermost component's layers before and after.
pub fn Nesting.expansions(self) -> (Expansion, Expansion) {
  (before, after) = @libraries()
  (expand_component(before, "c3"), expand_component(after, "c3"))
}

// Chooses a component, one of its old layers, and one of the new ones that could replace that.
pub data Pick { component: u8, from: u8, to: u8 }
pub type Picks = List<Pick> where it.size <= 6

pub fn picked(picks: [Pick], names: [Str], before: Library, after: Library) -> Stated {
  var stated = Stated()
  for pick in picks {
    name = names[Int(pick.component) % names.size]
    (old_layers, new_layers) = (expand_component(before, name), expand_component(after, name))
    if old_layers.is_empty() { continue }

    from = old_layers.keys()[Int(pick.from) % old_layers.size]
    var replacements = stated.get(name) else Map()
    free = new_layers.keys().filter(to => {
      new_layers[to].layer.kind() == old_layers[from].layer.kind()
        and replacements.all((_, taken) => taken != to)
    })

    replacements[from] = if free.get(Int(pick.to) % (free.size + 1)) is some(to) {
      to
    } else {
      none
    }

    stated[name] = replacements
  }

  stated
}

// The paths of the instances around a layer, from its own outward.
pub fn around(path: Str) -> List<Text> {
  ids = path.split('/').list()
  List.filled_by(ids.size - 1, up => ids[..ids.size - 1 - up].join("/"))
}

// Most tests begin with a button that has a label, and a card that has two of those buttons.
pub fn botao() -> Layer { layer("label", "Label", :text("Botão")) }
pub fn pay_button() -> Layer { layer("pay", "Pay", :instance("button")) }
pub fn cancel_button() -> Layer { layer("cancel", "Cancel", :instance("button")) }
pub fn two_buttons() -> Component { component([pay_button(), cancel_button()]) }

pub fn button_with(take label: Layer) -> Component {
  component([layer("bg", "Background", :frame), label])
}

// `overrides` are the card's own.
pub fn card_library(
  take overrides: List<Override> = [],
  take button: Component = button_with(botao()),
) -> List<(Str, Component)> {
  [("button", button), ("card", component(two_buttons().layers, overrides))]
}

// Some tests add these to that library.
pub fn chip() -> Component { component([botao()]) }
pub fn text_with(id: Str) -> Component { component([layer(id, "Text", :text("Texto"))]) }

// The card's own labels for its buttons, at these targets.
pub fn card_labels(confirm: Str = "pay/label", cancel: Str = "cancel/label") -> List<Override> {
  [
    Override { target: confirm, set: :text("Confirmar") },
    Override { target: cancel, set: :text("Cancelar") },
  ]
}

// These are a screen's overrides, for an instance "c" of the card.
pub fn screen_labels() -> List<Override> {
  [
    Override { target: "c/pay/label", set: :text("Pagar") },
    Override { target: "c/cancel/label", set: :text("Voltar") },
  ]
}

pub fn green_background() -> Override { Override { target: "c/pay/bg", set: :color("green") } }

// These are the button, after something has been done to its label.
pub fn label_as(id: Str) -> Component { button_with(Layer { ..botao(), id }) }

pub fn label_saying(words: Str) -> Component {
  button_with(Layer { ..botao(), content: :text(words) })
}

pub fn label_extracted() -> Component {
  layers = button_with(layer("label", "Label", :instance("text"))).layers
  component(layers, [Override { target: "label/value", set: :text("Botão") }])
}

pub fn label_split() -> Component {
  component(label_as("top").layers + [Layer { ..botao(), id: "bottom" }])
}

pub fn label_rebuilt(words: Str) -> Component {
  button_with(layer("rotulo", "Rótulo", :text(words), "bg"))
}

// The layers of a button whose label's id has gone to a legal notice.
pub fn with_notice() -> List<Layer> {
  button_with(layer("label", "Legal", :text("Termos"))).layers + [Layer { ..botao(), id: "main" }]
}

// Gives any of those buttons an icon.
pub fn arrow() -> Layer { layer("icon", "Icon", :icon("arrow")) }
pub fn with_arrow(button: Component) -> Component { component(button.layers + [arrow()]) }

pub fn hiding(target: Str) -> List<Override> { [Override { target, set: :hidden(true) }] }

// The library with an icon in its button, and a card that hides Pay's.
pub fn icon_hidden() -> List<(Str, Component)> {
  card_library(hiding("pay/icon"), button: with_arrow(button_with(botao())))
}

// The layers of a button whose icon's id has gone to a legal notice.
pub fn icon_reused() -> List<Layer> {
  label_as("label").layers
    + [Layer { ..arrow(), id: "glyph" }, layer("icon", "Legal", :text("Termos"))]
}

// The card's layers, with an empty frame added.
pub fn framed() -> List<Layer> { two_buttons().layers + [layer("row", "Row", :frame)] }

// The card's layers with their ids swapped, and the replacements that say so.
pub fn swapped() -> List<Layer> {
  [Layer { ..pay_button(), id: "cancel" }, Layer { ..cancel_button(), id: "pay" }]
}

pub const swap = `{"pay":"cancel","cancel":"pay"}`

// Moves both of the card's buttons into a new component.
pub fn wrapped_buttons() -> List<(Str, Component)> {
  [
    ("actions", two_buttons()),
    ("card", component([layer("actions", "Actions", :instance("actions"))])),
  ]
}

pub fn stated_of(text: Str) -> Stated { json.decode<Stated>(text) }

// Those of the components above that this library has.
pub fn sample_names_in(library: Library) -> List<Str> {
  ["button", "card", "c0", "c1", "c2", "c3"].filter(name => library.get(name) is not none)
}

pub fn components_in(library: Library) -> Components {
  Map.of_pairs(sample_names_in(library).filter_map(name => (Text(name), try library.get(name))))
}

// Saves the next release as publishing does, with a new version of just what has changed.
pub fn add_release(edit state: State, library: Library, stated: Stated = Stated()) {
  number = state.latest_release() + 1
  var versions = state.releases.get(number - 1)?.versions else Map()
  for name, next in components_in(library) {
    if state.latest_version(name) == next and not stated.has(name) { continue }

    state.versions.put((name, number), next)
    versions[name] = number
  }

  for name, replacements in stated { state.replacements.put((number, name), replacements) }
  state.releases.put(number, Release {
    title: "Next",
    published_by: "lia",
    published_at: Moment.epoch(),
    versions,
  })
}
