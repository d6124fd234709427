// Works out the library that a draft would release. Components override the layers of those that
// they contain, just as screens do, so their overrides have to be carried over too.
import error
import json { Json }
import ./change { Change, Locations }
import ./design { Component, Layer, Layers, Override, Overrides }
import ./draft { Drafted, Edits, laid_over, stated_in }
import ./expansion { expand, has_target }
import ./fate { Fate }
import ./library { Components, Library, inner_first }
import ./matching { Match }
import ./replacement { Stated }
import ./state { State }
import ./stated_matching { Comparison, is_as_stated, match_as_stated }
import ./tracked { Doubt, Tracked }
import ./update { Update }

// What releasing `edits` over the library `before` would do.
pub data Proposal {
  before: Library,
  edits: Edits,
  stated: Stated,

  // This leaves out any override that has nowhere to go, so that screens can still be previewed.
  library: Library = Library(),

  // The components that the release would have to save. One that states replacements is among them,
  // even if it's otherwise the same.
  changed: Components = Map(),

  // What becomes of each component's overrides, apart from those that are simply kept.
  override_changes: Map<Text, List<Change>> = Map(),
}

pub fn propose(released: Components, take edits: Edits) -> Proposal {
  // This finds any flaw before the costly work begins.
  components = laid_over(edits, released)

  var update = Update()
  for name, component in released {
    if edits.has(name) { continue }
    for override in component.overrides { update.watch(component.layers, Tracked.of(override)) }
  }

  var proposal = Proposal { before: Library.of(released), stated: stated_in(edits), edits }
  for name in inner_first(components) {
    component = components[name]
    proposal.add(name, component.layers, proposal.changes_to(name, component, update))
    update.learn(proposal.before, proposal.library, proposal.stated, name)
  }

  proposal
}

// What releasing the draft now would do. It's always laid over the latest release.
pub fn proposal_for(state: State, draft: Str) -> Proposal {
  _ = error.found(state.drafts.get(draft))
  released = state.components_at(state.latest_release())
  propose(released, state.edits_in(draft)) catch flaw { fail flaw.to_error() }
}

// What becomes of each of a component's overrides, once the components inside it have been added.
fn Proposal.changes_to(self, name: Str, component: Component, update: Update) -> List<Change> {
  if @edits.get(name) is some(drafted) {
    if drafted.is_sent { return @check_written(component) }
    return @carry_released(name, component.layers)
  }

  // Its instances stay as they are, just as a screen's do.
  component.overrides.map(it => update.fate_of(component.layers, it.target).change_to(it))
}

// These overrides are taken as they stand in the draft, and aren't moved.
fn Proposal.check_written(self, component: Component) -> List<Change> {
  layers = expand(@library, component.layers, [])
  component.overrides.map(override => {
    written = Tracked.of(override)
    doubt: Doubt? = if has_target(layers, override) { none } else { Doubt { reason: :lost } }
    Change.of(written, Tracked { ..written, doubt }, Locations {})
  })
}

// Where a component's released overrides would go among its drafted layers.
fn Proposal.carry_released(self, name: Str, layers: [Layer]) -> List<Change> {
  released = @before.get(name) else return []
  if released.overrides.is_empty() { return [] }

  comparison = Comparison {
    component: name,
    before: expand(@before, released.layers, []),
    after: expand(@library, layers, []),
  }

  changes_between(comparison, @stated, released.overrides)
}

// `comparison` has a component's old and new layers, without these overrides of its own.
fn changes_between(comparison: Comparison, stated: Stated, overrides: [Override]) -> List<Change> {
  // Each is listed with its value. It shows where its layer was found, and otherwise nowhere.
  claim result.size == overrides.size
  claim every i in 0..overrides.size {
    result[i].from == overrides[i].target
      and result[i].set == overrides[i].set
      and any successor: Match {
        is_as_stated(comparison, stated, overrides[i].target, successor)
          and result[i].to == if successor is :found(to) and to.has('/') { some(to) } else { none }
      }
  }

  matches = match_as_stated(comparison, stated).matches
  overrides.map(it => Fate.of_own(comparison, it.target, matches[it.target]).change_to(it))
}

// Adds a component, with those of its overrides that have somewhere to go.
fn Proposal.add(edit self, name: Str, layers: Layers, take changes: List<Change>) {
  overrides = changes.filter_map(change => Override { target: try change.to, set: change.set })
  next = Frozen.of(Component { layers, overrides })
  @library.add(name, next)
  if @before.get(name) != next or @stated.has(name) { @changed[name] = next }

  changes.retain(change => change.status != :kept)
  @override_changes[name] = changes
}

// The components that have an override with nowhere to go. Each blocks the release, until a
// maintainer rewrites it.
pub fn Proposal.blocked(self) -> List<Text> {
  @override_changes.keys().filter(name => @override_changes[name].any(it => it.to is none))
}

// The released overrides that a sent list doesn't keep on their layers. One that has only been
// given a new value is still there. But one whose layer isn't found at its old path is gone,
// whatever is written at that path.
fn Proposal.removed_from(self, name: Str) -> List<Override> {
  drafted = @edits.get(name) else return []
  written = drafted.sent() else return []
  released = @before.get(name) else return []

  var kept = Set.of(written.map(it => (it.target, it.set.property())))
  for change in @carry_released(name, drafted.saved.layers) {
    if change.to != change.from { _ = kept.swap_remove((change.from, change.set.property())) }
  }

  released.overrides.filter(it => not kept.has((it.target, it.set.property())))
}

// All that a preview lists of one component's overrides.
pub data Effect is Json { component: Text, changes: List<Change>, removed: List<Override> }

// Finding what's `removed` takes as much matching as carrying does, so `propose` leaves it to this.
// The changes can take hundreds of megabytes, so they're moved and not copied.
pub fn Proposal.into_effects(take self) -> List<Effect> {
  var effects = @override_changes.map((component, _) => {
    Effect { component, changes: [], removed: @removed_from(component) }
  })

  for edit effect in effects {
    swap(edit effect.changes, edit @override_changes[effect.component])
  }

  effects.retain(it => not it.changes.is_empty() or not it.removed.is_empty())
  effects
}

// A drafted component's overrides, each where it would go. One stays at its released target if it
// has nowhere to go, or the draft has a flaw.
pub fn shown_overrides(state: State, draft: Str, name: Str, drafted: Drafted) -> Overrides {
  if drafted.sent() is some(written) { return written }

  // The whole library is only loaded if there's an override that may have moved.
  overrides = drafted.over(state.latest_version(name)).overrides
  if overrides.is_empty() { return overrides }

  released = state.components_at(state.latest_release())
  proposal = propose(released, state.edits_in(draft)) catch _ { return overrides }
  changes = proposal.override_changes[name]
  overrides.map(override => {
    change = changes.first_where(it => it.from == override.target and it.set == override.set)
    Override { ..override, target: change?.to else override.target }
  })
}
