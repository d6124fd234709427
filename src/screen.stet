// A product team's screen, which is built on one release of the library.
import bytes { Bytes }
import ./design { Layer, Layers, Override, Title }
import ./expansion { Expansion, expand, has_target }
import ./flaw { Flaw }
import ./library { Library, check_distinct }
import ./tracked { Doubt, Tracked }

// This counts the layers inside its instances.
pub const max_screen_layers = 10_000

// `revision` goes up with each change. The overrides are found by their ids.
pub data Screen {
  name: Title,
  release: Int,
  revision: Int = 1,
  layers: Layers,
  overrides: Map<Text, Tracked>,
}

pub Screen is Bytes

pub fn Screen.showing(self) -> List<Override> {
  @overrides.values().filter(it => it.is_showing()).map(it => it.to_override())
}

pub fn Screen.count_unresolved(self) -> Int { @overrides.count((_, it) => it.doubt is not none) }

pub fn Screen.keeps_overrides_of(self, earlier: Screen) -> Bool {
  earlier.overrides.all((id, was) => @overrides.get(id) is some(now) and now.continues(was))
}

// Here and below, `library` is that of the screen's release.
pub fn Screen.render(self, library: Library) -> Expansion { expand(library, @layers, @showing()) }

// Fails unless the screen can be rendered, with each override that's showing in a place of its own.
pub fn Screen.check(self, library: Library) {
  check_layers(library, @layers)
  (expansion, showing) = (expand(library, @layers, []), @showing())
  for override in showing {
    if not has_target(expansion, override) { fail Flaw { kind: :no_target, at: override.target } }
  }

  check_distinct(showing)
}

pub fn check_layers(library: Library, layers: [Layer]) {
  if library.measure(layers).layers > max_screen_layers {
    fail Flaw { kind: :too_many_layers, at: "screen" }
  }
}

// Returns the screen with other layers. An override whose layer is no longer there becomes lost.
pub fn Screen.with_layers(self, library: Library, take layers: Layers) -> Screen {
  claim if succeeds { result.keeps_overrides_of(self) }

  if layers == @layers { return Screen { ..self, revision: @revision + 1 } }

  check_layers(library, layers)
  expansion = expand(library, layers, [])
  var overrides = Map<Text, Tracked>()
  for id, override in @overrides {
    invariant every key, was in @overrides {
      _rest.has(key) or (overrides.get(key) is some(now) and now.continues(was))
    }

    overrides[id] = retargeted(override, expansion)
  }

  Screen { ..self, layers, overrides, revision: @revision + 1 }
}

fn retargeted(override: Tracked, expansion: Expansion) -> Tracked {
  if override.doubt is some(doubt) and not override.is_showing() {
    candidates = doubt.candidates.filter(target => {
      has_target(expansion, Override { target, set: override.set })
    })

    return Tracked { ..override, doubt: Doubt { ..doubt, candidates } }
  }

  if has_target(expansion, override.to_override()) { return override }

  Tracked { ..override, doubt: Doubt { reason: :lost } }
}
