// A product team's screen, which is built on one release of the library.
import bytes { Bytes }
import ./design { Layer, Layers, Override, Property, Title }
import ./expansion { Expansion, expand, has_target }
import ./flaw { Flaw }
import ./library { Library, are_distinct, check_distinct, has_distinct_ids }
import ./paths { can_set, has_place }
import ./tracked { Doubt, Tracked }

// This counts the layers inside its instances.
pub const max_screen_layers = 10_000

// Each method that edits a screen raises its `revision`. The overrides are found by their ids.
pub data Screen {
  name: Title,
  release: Int,
  revision: Int = 1,
  layers: Layers,
  overrides: Map<Text, Tracked>,
}

pub Screen is Bytes

pub fn Screen.showing(self) -> List<Override> {
  claim every _, it in @overrides {
    if it.is_showing() {
      any shown in result { shown.target == it.target and shown.set == it.set }
    }
  }

  claim every shown in result {
    any _, it in @overrides {
      it.is_showing() and shown.target == it.target and shown.set == it.set
    }
  }

  claim are_distinct(result) == every id, one in @overrides {
    every other_id, other in @overrides { id == other_id or not collide(one, other) }
  }

  @overrides.values().filter(it => it.is_showing()).map(it => it.to_override())
}

pub fn Screen.count_unresolved(self) -> Int { @overrides.count((_, it) => it.doubt is not none) }

pub fn Screen.keeps_overrides_of(self, earlier: Screen) -> Bool {
  earlier.overrides.all((id, was) => @overrides.get(id) is some(now) and now.continues(was))
}

// Whether each showing override has a layer and a property to itself, and each waiting one's
// candidates are there too. Here and below, `library` is that of the screen's release.
pub spec fn Screen.fits(self, library: Library) -> Bool {
  opaque

  has_distinct_ids(@layers)
    and (every layer in @layers {
      if layer.component() is some(name) { library.get(name) is not none }
    })
    and (every _, override in @overrides { has_places(override, library, @layers) })
    and every id, one in @overrides {
      every other_id, other in @overrides { id == other_id or not collide(one, other) }
    }
}

spec fn has_places(override: Tracked, library: Library, layers: [Layer]) -> Bool {
  if override.doubt is some(doubt) and doubt.reason != :conflict {
    every target in doubt.candidates { has_place(library, layers, target, override.set) }
  } else {
    has_place(library, layers, override.target, override.set)
  }
}

spec fn collide(one: Tracked, other: Tracked) -> Bool {
  one.is_showing()
    and other.is_showing()
    and one.target == other.target
    and one.set.property() == other.set.property()
}

pub fn Screen.render(self, library: Library) -> Expansion {
  // Each override is drawn on its layer, or else is unresolved.
  claim if @fits(library) {
    every _, override in @overrides {
      if override.doubt is none or override.doubt?.reason == :conflict {
        result.get(override.target) is some(placed)
          and placed.layer.setting(override.set.property()) == override.set
      }
    }
  }

  expand(library, @layers, @showing())
}

// Fails unless the screen can be rendered, with each override that's showing in a place of its own.
pub fn Screen.check(self, library: Library) {
  claim if succeeds { @fits(library) }

  check_layers(library, @layers)
  for _, override in @overrides {
    for target in override.places() {
      if not can_set(library, @layers, target, override.set) {
        fail Flaw { kind: :no_target, at: target }
      }
    }
  }

  check_distinct(@showing())
}

pub fn check_layers(library: Library, layers: [Layer]) {
  if library.measure(layers).layers > max_screen_layers {
    fail Flaw { kind: :too_many_layers, at: "screen" }
  }
}

// Returns the screen with this override added, or in place of the one that has its id.
pub fn Screen.with_override(take self, id: Str, take override: Tracked) -> Screen {
  @overrides[id] = override
  @revision += 1
  self
}

pub fn Screen.without_override(take self, id: Str) -> Screen {
  @overrides.retain((key, _) => key != id)
  @revision += 1
  self
}

// Returns the screen with other layers. An override whose layer is no longer there becomes lost.
pub fn Screen.with_layers(self, library: Library, take layers: Layers) -> Screen {
  claim if succeeds { result.layers == layers and result.keeps_overrides_of(self) }

  // It never moves an override to another layer.
  claim if succeeds {
    every id, was in @overrides { result.overrides.get(id)?.target == was.target }
  }

  if layers == @layers { return Screen { ..self, revision: @revision + 1 } }

  check_layers(library, layers)
  expansion = expand(library, layers, [])
  var overrides = Map<Text, Tracked>()
  for id, override in @overrides {
    invariant every key, was in @overrides {
      _rest.has(key)
        or (overrides.get(key) is some(now) and now.continues(was) and now.target == was.target)
    }

    overrides[id] = retargeted(override, expansion)
  }

  Screen { ..self, layers, overrides, revision: @revision + 1 }
}

fn retargeted(override: Tracked, expansion: Expansion) -> Tracked {
  if override.doubt is some(doubt) and not override.is_showing() {
    candidates = doubt.candidates.filter(target => {
      has_target(expansion, Override { target, set: override.set })
    })

    return Tracked { ..override, doubt: Doubt { ..doubt, candidates } }
  }

  if not has_target(expansion, override.to_override()) {
    return Tracked { ..override, doubt: Doubt { reason: :lost } }
  }

  // Its instance may be of another component now, so a conflict has to give that one's value.
  library_value = expansion[override.target].layer.setting(override.set.property())
  Tracked { ..override, doubt: override.doubt.map(conflict => Doubt { ..conflict, library_value }) }
}

// Returns the screen with each override settled on its suggested layer, unless that's contested.
// The revision only goes up if one is settled.
pub fn Screen.with_suggestions(self) -> Screen {
  claim result.name == @name and result.release == @release and result.layers == @layers
  claim result.revision == if result.overrides == @overrides { @revision } else { @revision + 1 }

  // No override comes or goes, and just those with a clear answer are settled.
  claim every id, _ in result.overrides { @overrides.has(id) }
  claim every id, was in @overrides {
    result.overrides.get(id) is some(now) and @accepts_as(id, was, now)
  }

  // Nor does it hide one behind another, or leave one without a layer.
  claim every library: Library {
    if @fits(library) { result.fits(library) }
  }

  var overrides = @overrides
  for id, override in @overrides {
    invariant every key, _ in overrides { @overrides.has(key) }
    invariant every key, was in @overrides {
      overrides.get(key) is some(now)
        and if _rest.has(key) { now == was } else { @accepts_as(key, was, now) }
    }

    target = override.suggestion() else continue
    if override.is_showing() or not @is_contested(id, target, override.set.property()) {
      overrides[id] = Tracked { target, set: override.set }
    }
  }

  if overrides == @overrides { return self }

  Screen { ..self, overrides, revision: @revision + 1 }
}

// Whether `now` has the same value, and is settled on its answer if that's clear, or else
// untouched.
spec fn Screen.accepts_as(self, id: Str, was: Tracked, now: Tracked) -> Bool {
  if not @is_clear(id, was) { return now == was }

  now.set == was.set and now.doubt is none and answers(was, now.target)
}

// Whether the override is in conflict on this layer, or is uncertain with just this candidate.
spec fn answers(override: Tracked, target: Str) -> Bool {
  doubt = override.doubt else return false
  (doubt.reason == :conflict and override.target == target)
    or (doubt.reason == :uncertain and doubt.candidates.size == 1 and doubt.candidates[0] == target)
}

// Whether it's in conflict, or is uncertain with one candidate that no other override wants.
spec fn Screen.is_clear(self, id: Str, override: Tracked) -> Bool {
  doubt = override.doubt else return false
  if doubt.reason != :uncertain or doubt.candidates.size != 1 { return doubt.reason == :conflict }

  target = doubt.candidates[0]
  every other_id, other in @overrides {
    other_id == id
      or other.set.property() != override.set.property()
      or not (answers(other, target) or (other.doubt is none and other.target == target))
  }
}

// Whether another override shows on this property of this layer, or is suggested for it. One would
// hide the other, so a designer has to choose.
fn Screen.is_contested(self, id: Str, target: Str, property: Property) -> Bool {
  @overrides.any((other_id, other) => {
    other_id != id
      and other.set.property() == property
      and if other.is_showing() { other.target == target } else { other.suggestion() == target }
  })
}
