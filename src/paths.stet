// Follows a path down through instances, without expanding the layers around it.
import ./design { Kind, Layer, Setting }
import ./library { Library, has_distinct_ids }

// The kind of the layer that a path leads to, if there is one.
pub spec fn kind_at(library: Library, layers: [Layer], path: [u8]) -> Kind? {
  decreases path.size

  (id, rest) = path.cut('/')
  layer = layers.first_where(it => it.id == id) else return none
  inner_path = rest else return layer.kind()
  :instance(name) = layer.content else return none
  inner = library.get(name) else return none
  kind_at(library, inner.layers, inner_path)
}

pub spec fn has_place(library: Library, layers: [Layer], target: Str, set: Setting) -> Bool {
  kind_at(library, layers, target) is some(kind) and kind.accepts(set)
}

// Whether there's a layer at `target` that has the property.
pub fn can_set(library: Library, layers: [Layer], target: Str, set: Setting) -> Bool {
  claim result == has_place(library, layers, target, set)

  find_kind(library, layers, target) is some(kind) and kind.accepts(set)
}

// The kind of the layer at `target`, if there is one.
pub fn find_kind(library: Library, layers: [Layer], target: Str) -> Kind? {
  claim result == kind_at(library, layers, target)

  var level = layers, path = target
  loop {
    invariant kind_at(library, level, path) == kind_at(library, layers, target)

    (id, rest) = path.cut('/')
    layer = level.first_where(it => it.id == id) else return none
    path = rest else return layer.kind()
    :instance(name) = layer.content else return none
    level = library.layers_of(name) else return none
  }
}

// The same as `kind_at`, for layers whose paths begin with `prefix`.
pub spec fn kind_under(library: Library, layers: [Layer], prefix: [u8], path: [u8]) -> Kind? {
  opaque

  if path.starts_with(prefix) { kind_at(library, layers, path[prefix.size..]) } else { none }
}

// One more layer adds its own path and those inside it, and leaves the others alone.
pub proof fn one_more_layer(library: Library, layers: [Layer], at: Int, prefix: [u8], path: [u8]) {
  require 0 <= at < layers.size, has_distinct_ids(layers)
  claim kind_under(library, layers[..at + 1], prefix, path)
    == (kind_from(library, layers[at], prefix, path)
      else kind_under(library, layers[..at], prefix, path))

  // A path into this layer is cut just after its id.
  spec inner_prefix = prefix + layers[at].id + "/"
  if path.starts_with(inner_prefix) {
    prove path[prefix.size..] == layers[at].id.bytes + ['/'] + path[inner_prefix.size..]
  }
}

// The kind at a path that leads to this layer, or into it.
pub spec fn kind_from(library: Library, layer: Layer, prefix: [u8], path: [u8]) -> Kind? {
  if path == prefix + layer.id { return layer.kind() }

  :instance(name) = layer.content else return none
  inner = library.get(name) else return none
  kind_under(library, inner.layers, prefix + layer.id + "/", path)
}
