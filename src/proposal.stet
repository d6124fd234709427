// Works out the library that a draft would release. Components override the layers of those that
// they contain, just as screens do, so their overrides have to be carried over too.
import json { Json }
import ./design { Component, Override }
import ./expansion { expand, has_target }
import ./library { Components, Library, inner_first }
import ./replacement { Stated, check_stated }
import ./tracked { Tracked }
import ./update { Change, Update }

// What a draft does to one component's overrides, apart from those that are simply kept. `removed`
// has the released ones that a maintainer has taken out.
pub data Effect is Json { component: Text, changes: List<Change>, removed: List<Override> }

// An override that has nowhere to go blocks the release until a maintainer rewrites its component.
// Until then `library` leaves it out, so that screens can still be previewed.
pub fn Effect.is_blocking(self) -> Bool { @changes.any(change => change.to is none) }

// `changed` has the components that the release would have to save. One that states replacements is
// among them, even if it's otherwise the same.
pub data Proposal { library: Library, changed: Components, stated: Stated, effects: List<Effect> }

pub fn propose(released: Components, drafted: Components, stated: Stated) -> Proposal {
  (before, components) = (Library.of(released), overlaid(released, drafted))

  // This finds any flaw before the costly work begins.
  check_stated(stated, before, Library.of(components))

  var update = Update()
  for name, component in released {
    if drafted.has(name) { continue }
    for override in component.overrides { update.watch(component.layers, Tracked.of(override)) }
  }

  var proposal = Proposal { library: Library(), changed: Components(), stated, effects: [] }
  for name in inner_first(components) {
    component = components[name]
    changes = if drafted.has(name) {
      check_written(proposal.library, component)
    } else {
      component.overrides.map(override => carry(update, component, override))
    }

    overrides = changes.filter_map(change => Override { target: try change.to, set: change.set })
    next = Frozen.of(Component { layers: component.layers, overrides })
    proposal.library.add(name, next)
    update.learn(before, proposal.library, stated, name)

    if released.get(name) != next or stated.has(name) { proposal.changed[name] = next }
    effect = Effect {
      component: name,
      changes: changes.filter(change => change.status != :kept),
      removed: if released.get(name) is some(was) and drafted.has(name) {
        removed_from(was, component)
      } else {
        []
      },
    }

    if not effect.changes.is_empty() or not effect.removed.is_empty() {
      proposal.effects.push(effect)
    }
  }

  proposal
}

pub fn overlaid(released: Components, drafted: Components) -> Components {
  var components = released
  for name, component in drafted { components[name] = component }
  components
}

fn carry(update: Update, component: Component, override: Override) -> Change {
  before = Tracked.of(override)
  update.describe(component.layers, before, update.carry(component.layers, before))
}

// A drafted component's overrides are taken as the maintainer wrote them, and aren't moved.
fn check_written(library: Library, component: Component) -> List<Change> {
  layers = expand(library, component.layers, [])
  component.overrides.map(override => {
    is_found = has_target(layers, override)
    Change {
      status: if is_found { :kept } else { :lost },
      set: override.set,
      from: override.target,
      from_location: none,
      to: if is_found { override.target } else { none },
      to_location: none,
    }
  })
}

// An override that has only been given a new value is still there.
fn removed_from(released: Component, drafted: Component) -> List<Override> {
  written = Set.of(drafted.overrides.map(it => (it.target, it.set.property())))
  released.overrides.filter(it => not written.has((it.target, it.set.property())))
}
