// Works out every layer that a component or a screen shows, with its instances opened up.
import unicode
import ./design { Kind, Layer, Override }
import ./library { Library, are_distinct, has_distinct_ids }
import ./paths { has_place, kind_at, kind_from, kind_under, one_more_layer }

// A layer where it ends up. `parent` is the path of the frame or the instance that holds it, and
// `trail` is the names of all those above it in the form that's compared, as in "card / row / ".
pub data Placed { parent: Text?, trail: Text, layer: Layer }

fn Placed.trail_inside(self) -> Text { "{@trail}{unicode.name_key(@layer.name)} / " }

// Layers by path. Each comes after its parent.
pub type Expansion = Map<Text, Placed>

// Where a designer would look for a layer, as in "Card / Row / Label".
pub fn location_of(expansion: Expansion, path: Str) -> Text {
  names_down_to(expansion, path, below: none)
}

// The same, but starting inside the instance that the target starts at, as in "Row / Label".
pub fn location_inside(expansion: Expansion, target: Str) -> Text {
  names_down_to(expansion, target, below: target.cut('/').0)
}

fn names_down_to(expansion: Expansion, path: Str, below: Str?) -> Text {
  var names = List<Str>(), next: Str? = path
  while next is some(current) and below != current {
    names.push(expansion[current].layer.name)
    next = expansion[current].parent
  }

  names.reversed().join(" / ")
}

// The layers have to have passed `Library.measure`, and each override has to have a target.
pub fn expand(library: Library, layers: [Layer], overrides: [Override]) -> Expansion {
  // It has a layer for just the paths that lead to one, and each override shows at its target.
  claim if has_distinct_ids(layers) {
    every path: Text { kind_in(result, path) == kind_at(library, layers, path) }
  }

  claim if are_distinct(overrides) {
    every override in overrides { shows(result, override.target, override) }
  }

  var expansion = Expansion()
  place(edit expansion, library, layers, overrides, instance: none)
  expansion
}

pub fn expand_component(library: Library, name: Str) -> Expansion {
  component = library.get(name) else panic("an instance's component is in its library")
  expand(library, component.layers, component.overrides)
}

// Whether the override's layer is here, and has the property that it sets.
pub fn has_target(expansion: Expansion, override: Override) -> Bool {
  expansion.get(override.target) is some(placed) and placed.layer.accepts(override.set)
}

spec fn kind_in(expansion: Expansion, path: Str) -> Kind? { expansion.get(path)?.layer.kind() }

// Whether the layer at this path has the override's value.
pub spec fn shows(expansion: Expansion, path: [u8], override: Override) -> Bool {
  any key, placed in expansion {
    key == path and placed.layer.setting(override.set.property()) == override.set
  }
}

// Whether `now` is `earlier`, with the paths of these layers added under `prefix`.
spec fn adds_layers(
  now: Expansion,
  earlier: Expansion,
  library: Library,
  layers: [Layer],
  prefix: [u8],
) -> Bool {
  every path: Text {
    kind_in(now, path) == (kind_under(library, layers, prefix, path) else kind_in(earlier, path))
  }
}

fn place(
  edit expansion: Expansion,
  library: Library,
  layers: [Layer],
  overrides: [Override],
  instance: Text?,
) {
  claim if has_distinct_ids(layers) {
    adds_layers(
      expansion,
      old expansion,
      library,
      layers,
      if instance is some(path) { path.bytes + "/" } else { [] },
    )
  }

  claim if instance is none and are_distinct(overrides) {
    every override in overrides { shows(expansion, override.target, override) }
  }

  prefix = if instance is some(path) { "{path}/" } else { "" }
  for at, layer in layers {
    invariant if has_distinct_ids(layers) {
      adds_layers(expansion, old expansion, library, layers[..at], prefix)
    }

    spec earlier = expansion
    path = "{prefix}{layer.id}"
    parent: Text? = if layer.parent is some(frame) { "{prefix}{frame}" } else { instance }
    trail = if parent is some(above) { expansion[above].trail_inside() } else { "" }
    expansion[path] = Placed { parent, trail, layer }

    if layer.content is :instance(name) {
      inner = library.get(name) else panic("an instance's component is in its library")

      // allow(may-not-terminate): a Library has no cycle, and limits how deep its layers go.
      place(edit expansion, library, inner.layers, inner.overrides, path)
    }

    prove every key: Text {
      kind_in(expansion, key) == (kind_from(library, layer, prefix, key) else kind_in(earlier, key))
    }

    prove every key: Text {
      if has_distinct_ids(layers) {
        kind_in(expansion, key)
          == (kind_under(library, layers[..at + 1], prefix, key) else kind_in(old expansion, key))
      }
    } by {
      one_more_layer(library, layers, at, prefix, key)
    }
  }

  // So `apply_all` only panics for an override whose path leads nowhere.
  prove every override in overrides {
    if has_distinct_ids(layers) and has_place(library, layers, override.target, override.set) {
      can_apply(expansion, prefix, override)
    }
  }

  // These come last, so that an outer override wins over an inner one.
  apply_all(edit expansion, overrides, prefix)
}

spec fn can_apply(expansion: Expansion, prefix: Str, override: Override) -> Bool {
  every path: Text {
    if path == prefix.bytes + override.target {
      kind_in(expansion, path) is some(kind) and kind.accepts(override.set)
    }
  }
}

fn apply_all(edit expansion: Expansion, overrides: [Override], prefix: Str) {
  claim every path: Text { kind_in(expansion, path) == kind_in(old expansion, path) }
  claim if are_distinct(overrides) {
    every override in overrides { shows(expansion, prefix.bytes + override.target, override) }
  }

  for at, override in overrides {
    invariant every path: Text { kind_in(expansion, path) == kind_in(old expansion, path) }
    invariant if are_distinct(overrides) {
      every i in 0..at {
        shows(expansion, prefix.bytes + overrides[i].target, overrides[i])
      }
    }

    target = "{prefix}{override.target}"

    // Claims only cover calls that return, so this step is what rules out a panic below.
    prove if can_apply(old expansion, prefix, override) {
      expansion.get(target) is some(it) and it.layer.accepts(override.set)
    }

    edit placed = expansion.get(target) else panic("its target was checked")
    placed.layer.apply(override.set)
  }
}
