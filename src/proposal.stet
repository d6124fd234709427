// Works out the library that a draft would release. Components override the layers of those that
// they contain, just as screens do, so their overrides have to be carried over too.
import json { Json }
import ./design { Component, Override, Overrides }
import ./draft { Drafted, Edits, laid_over, stated_in }
import ./expansion { expand, has_target }
import ./library { Components, Library, inner_first }
import ./replacement { Stated }
import ./replacing { Versions }
import ./state { State }
import ./tracked { Tracked }
import ./update { Change, Update, carry_own }

// What a draft does to one component's overrides, apart from those that are simply kept. `removed`
// has the released ones that a maintainer's list doesn't keep on their layers.
pub data Effect is Json { component: Text, changes: List<Change>, removed: List<Override> }

// An override that has nowhere to go blocks the release until a maintainer rewrites its component.
// Until then `library` leaves it out, so that screens can still be previewed.
pub fn Effect.is_blocking(self) -> Bool { @changes.any(change => change.to is none) }

// `changed` has the components that the release would have to save. One that states replacements is
// among them, even if it's otherwise the same.
pub data Proposal { library: Library, changed: Components, stated: Stated, effects: List<Effect> }

// Finding what's `removed` takes as much matching as carrying does, and only one preview lists it.
pub fn propose(released: Components, edits: Edits, with_removed: Bool = false) -> Proposal {
  // This finds any flaw before the costly work begins.
  components = laid_over(edits, released)
  (before, stated) = (Library.of(released), stated_in(edits))

  var update = Update()
  for name, component in released {
    if edits.has(name) { continue }
    for override in component.overrides { update.watch(component.layers, Tracked.of(override)) }
  }

  var proposal = Proposal { library: Library(), changed: Components(), stated, effects: [] }
  for name in inner_first(components) {
    component = components[name]
    var removed = List<Override>()
    changes = match edits.get(name)?.is_sent {
      none => component.overrides.map(override => carry(update, component, override))
      some(false) => carry_released(before, proposal.library, stated, name, component)
      some(true) => {
        if with_removed {
          removed = removed_from(before, proposal.library, stated, name, component)
        }

        check_written(proposal.library, component)
      }
    }

    overrides = changes.filter_map(change => Override { target: try change.to, set: change.set })
    next = Frozen.of(Component { layers: component.layers, overrides })
    proposal.library.add(name, next)
    update.learn(before, proposal.library, stated, name)

    if released.get(name) != next or stated.has(name) { proposal.changed[name] = next }
    listed = changes.filter(change => change.status != :kept)
    effect = Effect { component: name, changes: listed, removed }
    if not effect.changes.is_empty() or not effect.removed.is_empty() {
      proposal.effects.push(effect)
    }
  }

  proposal
}

// A drafted component's overrides, each where it would go. One stays at its released target if it
// has nowhere to go, or the draft has a flaw.
pub fn shown_overrides(state: State, draft: Str, name: Str, drafted: Drafted) -> Overrides {
  if drafted.sent() is some(written) { return written }

  // The whole library is only loaded if there's an override that may have moved.
  overrides = drafted.over(state.latest_version(name)).overrides
  if overrides.is_empty() { return overrides }

  released = state.components_at(state.latest_release())
  effects = propose(released, state.edits_in(draft)).effects catch _ { return overrides }
  changes = effects.first_where(effect => effect.component == name)?.changes else []
  overrides.map(override => {
    change = changes.first_where(it => it.from == override.target and it.set == override.set)
    Override { ..override, target: change?.to else override.target }
  })
}

fn carry(update: Update, component: Component, override: Override) -> Change {
  before = Tracked.of(override)
  update.describe(component.layers, before, update.carry(component.layers, before))
}

// Where a component's released overrides would go among its drafted layers.
fn carry_released(
  before: Library,
  after: Library,
  stated: Stated,
  name: Str,
  drafted: Component,
) -> List<Change> {
  released = before.get(name) else return []
  if released.overrides.is_empty() { return [] }

  versions = Versions {
    component: name,
    before: expand(before, released.layers, []),
    after: expand(after, drafted.layers, []),
  }

  carry_own(versions, stated, released.overrides)
}

// These overrides are taken as they stand in the draft, and aren't moved.
fn check_written(library: Library, component: Component) -> List<Change> {
  layers = expand(library, component.layers, [])
  component.overrides.map(override => {
    is_found = has_target(layers, override)
    Change {
      status: if is_found { :kept } else { :lost },
      set: override.set,
      from: override.target,
      from_location: none,
      to: if is_found { override.target } else { none },
      to_location: none,
    }
  })
}

// An override that has only been given a new value is still there. But one whose layer isn't found
// at its old path is gone, whatever is written at that path.
fn removed_from(
  before: Library,
  after: Library,
  stated: Stated,
  name: Str,
  drafted: Component,
) -> List<Override> {
  released = before.get(name) else return []
  var kept = Set.of(drafted.overrides.map(it => (it.target, it.set.property())))
  for change in carry_released(before, after, stated, name, drafted) {
    if change.to != change.from { _ = kept.swap_remove((change.from, change.set.property())) }
  }

  released.overrides.filter(it => not kept.has((it.target, it.set.property())))
}
