// A set of components in which none contains itself.
import graph
import ./design { Component, Layer, Override, Property, max_depth_of_layers }
import ./flaw { Flaw }

pub const max_components = 2_000
pub const max_library_overrides = 10_000

// These count a component's layers again for each instance of it. Without them, ten small
// components that each hold ten of the next would have ten billion.
pub const max_component_layers = 1_000
pub const max_library_layers = 100_000

// Components by name. They're frozen because many releases share each one.
pub type Components = Map<Text, Frozen<Component>>

pub fn overlaid(released: Components, drafted: Components) -> Components {
  claim every name, component in drafted { result.get(name) == component }

  var components = released
  for name, component in drafted { components[name] = component }
  components
}

// How many layers something has and how deep they go, counting those inside its instances.
pub data Extent { layers: Int = 0, depth: Int = 0 }

// `rank` is how many components were added before this one.
type Entry { component: Frozen<Component>, extent: Extent, rank: Int }

pub type Library {
  entries: Map<Text, Entry> = Map(),
  layer_count: Int = 0,
  override_count: Int = 0,
}
  claim every _, entry in @entries { entry.rank < @entries.size }
  claim every _, entry in @entries { has_distinct_ids(entry.component.layers) }

  // Whatever a component has an instance of was added before it.
  claim every _, entry in @entries {
    every layer in entry.component.layers {
      if layer.content is :instance(name) {
        @entries.get(name) is some(inner) and inner.rank < entry.rank
      }
    }
  }

pub fn Library.new() -> Library { Library {} }

// Orders the names so that each component comes after those that it contains.
pub fn inner_first(components: Components) -> List<Text> {
  var uses_of = List<(Text, Text)>()
  for name, component in components {
    for layer in component.layers {
      inner = layer.component() else continue
      if not components.has(inner) { fail Flaw { kind: :unknown_component, at: inner } }
      uses_of.push((name, inner))
    }
  }

  match graph.dependency_order(components.keys(), uses_of) {
    :sorted(names) => names
    :cycle(names) => fail Flaw { kind: :contains_itself, at: (names + [names[0]]).join(" > ") }
  }
}

// The shortest chain by which this component contains itself, if it does. Other flaws are ignored.
pub fn cycle_through(components: Components, name: Str) -> List<Text>? {
  names = components.keys()
  numbers = Map.of_pairs(List.filled_by(names.size, at => (names[at], at)))
  holds = graph.Graph.of(components.values(), (edges, component) => {
    edges.add_all(component.layers.filter_map(layer => numbers.get(try layer.component())))
  })

  start = try numbers.get(name)
  (try holds.shortest_path(start, at => at == start)).map(at => names[at])
}

// These names, and those of the components that contain one at any depth. Flaws are ignored.
pub fn components_around(components: Components, names: [Text]) -> Set<Text> {
  var holders = Map<Text, List<Text>>()
  for name, component in components {
    for layer in component.layers {
      if layer.component() is some(inner) { holders.get_or_insert(inner, []).push(name) }
    }
  }

  graph.reachable(names, inner => holders.get(inner) else [])
}

pub fn Library.of(components: Components) -> Library {
  // So components that have a cycle are refused, and not left out.
  claim if succeeds {
    every name: Text { result.get(name) == components.get(name) }
  }

  var library = Library {}
  for name in inner_first(components) {
    invariant every added, entry in library.entries { components.get(added) == entry.component }

    library.add(name, components[name])
  }

  if not components.all((name, _) => library.entries.has(name)) {
    panic("each one was put in order")
  }

  library
}

// A component is added once, and may only use those that are already here, so no cycle can form.
pub fn Library.add(edit self, name: Str, take component: Frozen<Component>) {
  require not @entries.has(name)
  claim if succeeds { @get(name) == component }

  extent = @measure(component.layers)
  check_distinct(component.overrides)
  if extent.layers > max_component_layers { fail Flaw { kind: :too_many_layers, at: name } }

  has_room = @entries.size < max_components
    and @layer_count + extent.layers <= max_library_layers
    and @override_count + component.overrides.size <= max_library_overrides
  if not has_room { fail Flaw { kind: :library_too_large, at: name } }

  @layer_count += extent.layers
  @override_count += component.overrides.size
  @entries[name] = Entry { component, extent, rank: @entries.size }
}

pub fn Library.get(self, name: Str) -> Frozen<Component>? { @entries.get(name)?.component }

pub fn Library.layers_of(self, name: Str) -> [Layer]? {
  (try @entries.get(name)).component.layers[..]
}

// This component, and all that it contains at any depth.
pub fn Library.components_in(self, name: Str) -> Set<Text> {
  proved require @get(name) is not none

  var found = Set<Text>(), pending: List<Text> = [name]
  while pending.pop() is some(next) {
    if not found.add(next) { continue }

    for layer in @entries[next].component.layers {
      if layer.component() is some(inner) { pending.push(inner) }
    }
  }

  found
}

// Whether `outer` has a layer that's an instance of `inner`.
pub spec fn Library.holds(self, outer: Str, inner: Str) -> Bool {
  @get(outer) is some(component) and any layer in component.layers { layer.component() == inner }
}

// If each component in a chain holds the next, the chain never comes back to where it began.
pub proof fn never_contains_itself(library: Library, chain: [Text]) {
  require chain.size >= 2, every i in 1..chain.size { library.holds(chain[i - 1], chain[i]) }
  claim chain[0] != chain[chain.size - 1]

  ranks_fall(library, chain, chain.size - 1)
}

proof fn ranks_fall(library: Library, chain: [Text], steps: Int) {
  require 1 <= steps < chain.size
  require every i in 1..chain.size { library.holds(chain[i - 1], chain[i]) }
  claim library.entries.get(chain[0]) is some(first)
    and library.entries.get(chain[steps]) is some(last)
    and last.rank < first.rank

  if steps > 1 { ranks_fall(library, chain, steps - 1) }
}

pub spec fn has_distinct_ids(layers: [Layer]) -> Bool {
  every j in 0..layers.size {
    every i in 0..j { layers[i].id != layers[j].id }
  }
}

// Fails unless the layers form a tree whose instances are all of this library's components.
pub fn Library.measure(self, layers: [Layer]) -> Extent {
  claim if succeeds {
    every layer in layers {
      if layer.content is :instance(name) { @entries.has(name) }
    }
  }

  claim if succeeds { has_distinct_ids(layers) }

  var ids = Set<Text>(), frame_depths = Map<Text, Int>(), total = Extent {}
  for at, layer in layers {
    invariant has_distinct_ids(layers[..at]) and every i in 0..at { ids.has(layers[i].id) }

    if not ids.add(layer.id) { fail Flaw { kind: :duplicate_layer, at: layer.id } }

    depth = if layer.parent is some(parent) {
      1 + (frame_depths.get(parent) else fail Flaw { kind: :bad_parent, at: layer.id })
    } else {
      1
    }

    inside = if layer.content is :instance(inner) {
      @entries.get(inner)?.extent else fail Flaw { kind: :unknown_component, at: inner }
    } else {
      Extent {}
    }

    if layer.content is :frame { frame_depths[layer.id] = depth }
    total.layers += 1 + inside.layers
    total.depth = max(total.depth, depth + inside.depth)
    if total.depth > max_depth_of_layers { fail Flaw { kind: :too_deep, at: layer.id } }
  }

  total
}

pub spec fn are_distinct(overrides: [Override]) -> Bool {
  every j in 0..overrides.size {
    every i in 0..j {
      overrides[i].target != overrides[j].target
        or overrides[i].set.property() != overrides[j].set.property()
    }
  }
}

// Fails if two overrides set the same thing, since one would hide the other.
pub fn check_distinct(overrides: [Override]) {
  claim succeeds == are_distinct(overrides)

  var seen = Set<(Text, Property)>()
  for at, override in overrides {
    invariant every (target, property) in seen {
      any i in 0..at {
        overrides[i].target == target and overrides[i].set.property() == property
      }
    }

    if not seen.add((override.target, override.set.property())) {
      fail Flaw { kind: :duplicate_override, at: override.target }
    }
  }
}
