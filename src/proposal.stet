// Works out the library that a draft would release. Components override the layers of those that
// they contain, just as screens do, so their overrides have to be carried over too.
import json { Json }
import ./design { Component, Override, Overrides }
import ./expansion { expand, has_target }
import ./library { Components, Library, inner_first }
import ./replacement { Stated, check_stated }
import ./replacing { Versions }
import ./tracked { Tracked }
import ./update { Change, Update, carry_own }

// What a draft holds. `unsent` names those of its components that were never sent with overrides.
// They have the latest release's, whatever list is in `components`.
pub data Edits { components: Components, stated: Stated = Map(), unsent: Set<Text> = Set() }

// Whether a maintainer has written paths for this drafted component, in replacements or overrides.
pub fn Edits.has_written_paths(self, name: Str) -> Bool {
  @stated.has(name) or (not @unsent.has(name) and not @components[name].overrides.is_empty())
}

// Every component as the draft has it, before any override is carried. Fails if there's a flaw.
pub fn Edits.laid_over(self, released: Components) -> Components {
  claim if succeeds {
    every name, _ in @components {
      result.get(name) is some(it) and @lays(released, name, it.value)
    }
  }

  var components = overlaid(released, @components)
  for name, drafted in @components {
    invariant every key, was in @components {
      components.get(key) is some(it)
        and if _rest.has(key) { it == was } else { @lays(released, key, it.value) }
    }

    if @unsent.has(name) {
      overrides = released.get(name)?.overrides else []
      components[name] = Frozen.of(Component { layers: drafted.layers, overrides })
    }
  }

  after = Library.of(components)
  if not @stated.is_empty() { check_stated(@stated, Library.of(released), after) }
  components
}

// Whether this has a drafted component's layers, with the released overrides unless it was sent
// some.
spec fn Edits.lays(self, released: Components, name: Str, component: Component) -> Bool {
  drafted = @components.get(name) else return false
  if not @unsent.has(name) { return component == drafted.value }

  component.layers == drafted.layers
    and component.overrides == (released.get(name)?.overrides else [])
}

// What a draft does to one component's overrides, apart from those that are simply kept. `removed`
// has the released ones that a maintainer's list doesn't keep on their layers.
pub data Effect is Json { component: Text, changes: List<Change>, removed: List<Override> }

// An override that has nowhere to go blocks the release until a maintainer rewrites its component.
// Until then `library` leaves it out, so that screens can still be previewed.
pub fn Effect.is_blocking(self) -> Bool { @changes.any(change => change.to is none) }

// `changed` has the components that the release would have to save. One that states replacements is
// among them, even if it's otherwise the same.
pub data Proposal { library: Library, changed: Components, stated: Stated, effects: List<Effect> }

// Finding what's `removed` takes as much matching as carrying does, and only one preview lists it.
pub fn propose(released: Components, edits: Edits, with_removed: Bool = false) -> Proposal {
  // This finds any flaw before the costly work begins.
  components = edits.laid_over(released)
  (before, drafted, stated) = (Library.of(released), edits.components, edits.stated)

  var update = Update()
  for name, component in released {
    if drafted.has(name) { continue }
    for override in component.overrides { update.watch(component.layers, Tracked.of(override)) }
  }

  var proposal = Proposal { library: Library(), changed: Components(), stated, effects: [] }
  for name in inner_first(components) {
    component = components[name]
    var removed = List<Override>()
    changes = if not drafted.has(name) {
      component.overrides.map(override => carry(update, component, override))
    } else if edits.unsent.has(name) {
      edits.carry_released(before, proposal.library, name)
    } else {
      if with_removed { removed = edits.removed_from(before, proposal.library, name) }
      check_written(proposal.library, component)
    }

    overrides = changes.filter_map(change => Override { target: try change.to, set: change.set })
    next = Frozen.of(Component { layers: component.layers, overrides })
    proposal.library.add(name, next)
    update.learn(before, proposal.library, stated, name)

    if released.get(name) != next or stated.has(name) { proposal.changed[name] = next }
    listed = changes.filter(change => change.status != :kept)
    effect = Effect { component: name, changes: listed, removed }
    if not effect.changes.is_empty() or not effect.removed.is_empty() {
      proposal.effects.push(effect)
    }
  }

  proposal
}

// A drafted component's overrides, each where it would go. One stays at its released target if it
// has nowhere to go, or the draft has a flaw.
pub fn shown_overrides(released: Components, edits: Edits, name: Str) -> Overrides {
  if not edits.unsent.has(name) { return edits.components[name].overrides }

  overrides = released.get(name)?.overrides else []
  effects = propose(released, edits).effects catch _ { return overrides }
  changes = effects.first_where(effect => effect.component == name)?.changes else []
  overrides.map(override => {
    change = changes.first_where(it => it.from == override.target and it.set == override.set)
    Override { ..override, target: change?.to else override.target }
  })
}

pub fn overlaid(released: Components, drafted: Components) -> Components {
  claim every name, component in drafted { result.get(name) == component }

  var components = released
  for name, component in drafted { components[name] = component }
  components
}

fn carry(update: Update, component: Component, override: Override) -> Change {
  before = Tracked.of(override)
  update.describe(component.layers, before, update.carry(component.layers, before))
}

// Where a component's released overrides would go among its drafted layers.
fn Edits.carry_released(self, before: Library, after: Library, name: Str) -> List<Change> {
  released = before.get(name) else return []
  if released.overrides.is_empty() { return [] }

  versions = Versions {
    component: name,
    before: expand(before, released.layers, []),
    after: expand(after, @components[name].layers, []),
  }

  carry_own(versions, @stated, released.overrides)
}

// These overrides are taken as they stand in the draft, and aren't moved.
fn check_written(library: Library, component: Component) -> List<Change> {
  layers = expand(library, component.layers, [])
  component.overrides.map(override => {
    is_found = has_target(layers, override)
    Change {
      status: if is_found { :kept } else { :lost },
      set: override.set,
      from: override.target,
      from_location: none,
      to: if is_found { override.target } else { none },
      to_location: none,
    }
  })
}

// An override that has only been given a new value is still there. But one whose layer isn't found
// at its old path is gone, whatever is written at that path.
fn Edits.removed_from(self, before: Library, after: Library, name: Str) -> List<Override> {
  released = before.get(name) else return []
  var kept = Set.of(@components[name].overrides.map(it => (it.target, it.set.property())))
  for change in @carry_released(before, after, name) {
    if change.to != change.from { _ = kept.swap_remove((change.from, change.set.property())) }
  }

  released.overrides.filter(it => not kept.has((it.target, it.set.property())))
}
