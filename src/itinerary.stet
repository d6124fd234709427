// Works out where screens' instances have to stop on their way to a newer library. Replacements are
// only about the release before their own, so an instance that they may concern stops at both.
import error
import ./library { Library }
import ./proposal { Proposal, proposal_for }
import ./replacement { Stated }
import ./screen { Screen }
import ./state { State }

// The library that screens are moving to, the number that it has or would have as a release, and
// the replacements that come with it.
pub data Goal { release: Int, library: Library, stated: Stated }

pub fn Goal.of_release(state: State, release: Int) -> Goal {
  if not state.releases.has(release) { fail error.new(422, code: "unknown_release") }

  Goal { release, library: state.library_at(release), stated: state.stated_at(release) }
}

pub fn Goal.of_draft(state: State, draft: Str) -> Goal {
  Proposal { library, stated, .. } = proposal_for(state, draft)
  Goal { release: state.latest_release() + 1, library, stated }
}

pub fn Goal.library_on_way(self, state: State, release: Int) -> Library {
  if release == @release { @library } else { state.library_at(release) }
}

fn Goal.stated_on_way(self, state: State, release: Int) -> Stated {
  if release == @release { @stated } else { state.stated_at(release) }
}

// Two releases whose layers are matched straight across.
pub data Leg { from: Int, to: Int }
pub Leg is Ordered

pub fn Goal.stated_for(self, state: State, leg: Leg) -> Stated {
  if leg.to == leg.from + 1 { @stated_on_way(state, leg.to) } else { Stated() }
}

// Some of the screens' instances, as the names of their components by their screens' release.
pub type Travelers = Map<Int, Set<Text>>

// Who takes each leg. In sorted order, an instance's legs lead from its release to the goal.
pub fn legs_to(state: State, screens: [Screen], goal: Goal) -> Map<Leg, Travelers> {
  var everyone = Travelers(), legs = Map<Leg, Travelers>()
  for screen in screens {
    overridden = Set.of(screen.overrides.map((_, it) => Text(it.outermost_instance())))
    for layer in screen.layers {
      if overridden.has(layer.id) and layer.component() is some(name) {
        _ = everyone.get_or_insert(screen.release, Set()).add(name)
      }
    }
  }

  stops = stops_for(state, everyone, goal)
  for start, components in everyone {
    for name in components {
      for leg in legs_between(start, goal.release, stops[name]) {
        _ = legs.get_or_insert(leg, Travelers()).get_or_insert(start, Set()).add(name)
      }
    }
  }

  legs
}

// A release with replacements for a component, or for one that was inside it as late as `held_at`.
data Stop { release: Int, held_at: Int }

spec fn Stop.concerns(self, start: Int) -> Bool { start < @release and start <= @held_at }

spec fn are_in_order(stops: [Stop]) -> Bool {
  every j in 0..stops.size {
    every i in 0..j { stops[i].release < stops[j].release }
  }
}

spec fn has_own_leg(legs: [Leg], release: Int) -> Bool {
  any leg in legs { leg.from == release - 1 and leg.to == release }
}

fn legs_between(start: Int, end: Int, stops: [Stop]) -> List<Leg> {
  // Each release that concerns the instance has a leg to itself. With none, it goes straight
  // across.
  claim if are_in_order(stops) {
    every stop in stops {
      if stop.concerns(start) { has_own_leg(result, stop.release) }
    }
  }

  claim if start < end and every stop in stops { not stop.concerns(start) } {
    result == [Leg { from: start, to: end }]
  }

  var legs = List<Leg>(), reached = start
  for at, stop in stops {
    invariant (reached == start and legs.is_empty())
      or any i in 0..at { stops[i].concerns(start) and stops[i].release == reached }

    if stop.release <= reached or stop.held_at < start { continue }

    if reached < stop.release - 1 { legs.push(Leg { from: reached, to: stop.release - 1 }) }
    legs.push(Leg { from: stop.release - 1, to: stop.release })
    reached = stop.release
  }

  if reached < end { legs.push(Leg { from: reached, to: end }) }
  legs
}

// The stops of each of the travelers' components, in order.
fn stops_for(state: State, travelers: Travelers, goal: Goal) -> Map<Text, List<Stop>> {
  names = Set.of(travelers.values().flat_map(components => components.keys())).keys()
  var stops = Map.of(names, name => (name, List<Stop>()))
  earliest = travelers.keys().min() else return stops
  last = last_to_state(state, goal)
  if last <= earliest { return stops }

  // For each component, the last release so far in which it held each of the others.
  var held = Map.of(names, name => (name, Map<Text, Int>()))
  for release in earliest..=last {
    (library, stated) = (goal.library_on_way(state, release), goal.stated_on_way(state, release))
    for name in names {
      // Another screen may be on a release from before this component was added.
      if library.get(name) is none { continue }

      edit last_held = held[name]
      for inner in library.components_in(name) { last_held[inner] = release }
      if stated.filter_map((inner, _) => last_held.get(inner)).max() is some(held_at) {
        stops[name].push(Stop { release, held_at })
      }
    }
  }

  stops
}

// The last release up to the goal that has replacements, or 0.
fn last_to_state(state: State, goal: Goal) -> Int {
  if not goal.stated.is_empty() { return goal.release }

  newest = state.replacements.all().before(goal.release).reversed().limit(1).keys()
  if newest is [(release, _)] { release } else { 0 }
}
