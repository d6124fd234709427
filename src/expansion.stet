// Works out every layer that a component or a screen shows, with its instances opened up.
import ./design { Layer, Override }
import ./library { Library }

// A layer where it ends up. `parent` is the path of the frame or the instance that holds it, and
// `trail` is the names of all those above it, as in "Card / Row / ".
pub data Placed { parent: Text?, trail: Text, layer: Layer }

// Where a designer would look for it, as in "Card / Row / Label".
pub fn Placed.location(self) -> Text { @trail + @layer.name }

// Layers by path. Each comes after its parent.
pub type Expansion = Map<Text, Placed>

// The layers have to have passed `Library.measure`, and each override has to have a target.
pub fn expand(library: Library, layers: [Layer], overrides: [Override]) -> Expansion {
  var expansion = Expansion()
  place(edit expansion, library, layers, overrides, instance: none)
  expansion
}

pub fn expand_component(library: Library, name: Str) -> Expansion {
  component = library.get(name) else panic("an instance's component is in its library")
  expand(library, component.layers, component.overrides)
}

// To a proof, this is none if the call doesn't return.
pub fn known_layers(library: Library, name: Str) -> Expansion? { expand_component(library, name) }

// Whether the override's layer is here, and has the property that it sets.
pub fn has_target(expansion: Expansion, override: Override) -> Bool {
  expansion.get(override.target) is some(placed) and placed.layer.accepts(override.set)
}

fn place(
  edit expansion: Expansion,
  library: Library,
  layers: [Layer],
  overrides: [Override],
  instance: Text?,
) {
  prefix = if instance is some(path) { "{path}/" } else { "" }
  for layer in layers {
    path = "{prefix}{layer.id}"
    parent: Text? = if layer.parent is some(frame) { "{prefix}{frame}" } else { instance }
    trail = if parent is some(above) { "{expansion[above].location()} / " } else { "" }
    expansion[path] = Placed { parent, trail, layer }

    if layer.content is :instance(name) {
      inner = library.get(name) else panic("an instance's component is in its library")

      // allow(may-not-terminate): a Library has no cycle, and limits how deep its layers go.
      place(edit expansion, library, inner.layers, inner.overrides, path)
    }
  }

  // These come last, so that an outer override wins over an inner one.
  for override in overrides {
    edit placed = expansion.get("{prefix}{override.target}") else panic("its target was checked")
    placed.layer.apply(override.set)
  }
}
