import ./design { Layer, Override, Setting }
import ./expansion { expand, has_target, location_of }
import ./library { overlaid }
import ./proposal { propose }
import ./replacement { Stated }
import ./samples {
  Parts, Picks, Version, add_release, as_sent, component, components_of, instance, named,
  nested_library, picked, sample_names_in,
}
import ./state { empty_state }

// Overrides the color of every inner layer and the words of every text, each with its own value.
fn fully_overridden(
  library: Library,
  take layers: List<Layer> = [instance("a", "card"), instance("b", "button")],
) -> Screen {
  var overrides = Map<Text, Tracked>()
  for path, placed in expand(library, layers, []) {
    settings: List<Setting> = [:color("color of {path}"), :text("text of {path}")]
    for set in settings {
      if path.has('/') and placed.layer.accepts(set) {
        overrides["o{overrides.size}"] = Tracked { target: path, set }
      }
    }
  }

  Screen { name: "Checkout", release: 1, layers, overrides }
}

fn adopted(screen: Screen, before: Library, after: Library) -> Screen {
  var state = empty_state()
  add_release(edit state, before)
  goal = Goal { release: 2, library: after, stated: Stated() }
  plan(state, [Screen { ..screen, release: 1 }], goal)[0].after
}

test "through any releases, each override is on the screen once or is listed as unresolved" (
  first: Version,
  second: Version,
  third: Version,
) {
  var library = Library.of(components_of(first))
  original = fully_overridden(library)
  var screen = original
  for version in [second, third, first] {
    next = Library.of(components_of(version))
    screen = adopted(screen, library, next)
    library = next

    screen.check(library)
    shown = screen.render(library)
    for id, was in original.overrides {
      times_shown = shown.count((_, placed) => placed.layer.setting(was.set.property()) == was.set)
      doubt = screen.overrides[id].doubt
      expect times_shown == if doubt is none or doubt?.reason == :conflict { 1 } else { 0 }
      for target in doubt?.candidates else [] {
        expect has_target(shown, Override { target, set: was.set })
      }
    }
  }
}

// Whether each conflict gives the value that would show if its override were discarded.
fn gives_library_values(screen: Screen, library: Library) -> Bool {
  plain = Screen { ..screen, overrides: Map() }.render(library)
  screen.overrides.all((_, it) => {
    it.doubt?.library_value
      == if it.doubt?.reason == :conflict {
        plain[it.target].layer.setting(it.set.property())
      } else {
        none
      }
  })
}

test "through adoptions and edits, a conflict gives the value that discarding it would show" (
  versions: [Version; 3],
) {
  var library = Library.of(components_of(versions[0]))
  var screen = fully_overridden(library)
  for version in versions[1..] {
    next = Library.of(components_of(version))
    screen = adopted(screen, library, next)
    library = next
    expect gives_library_values(screen, library)

    screen = screen.with_layers(library, [
      instance("a", each("card", "button")),
      instance("b", each("card", "button")),
    ])
    expect gives_library_values(screen, library)
  }
}

test "an update that changes no layer changes no override" (version: Version) {
  library = Library.of(components_of(version))
  screen = fully_overridden(library)
  expect adopted(screen, library, library).overrides == screen.overrides
}

test "a component's overrides fare just as a screen's would" (first: Version, second: Version) {
  library = Library.of(components_of(first))
  screen = fully_overridden(library)
  page = named([("page", component(screen.layers, screen.showing()))])
  proposal = propose(overlaid(components_of(first), page), as_sent(components_of(second)))

  showing = adopted(screen, library, proposal.library).showing()
  expect proposal.library.get("page")?.overrides == showing
  expect proposal.blocked() == if showing.size < screen.overrides.size { ["page"] } else { [] }
}

// Matches one override straight across, without any planning.
fn carried(
  state: State,
  layers: [Layer],
  override: Tracked,
  from: Int,
  to: Int,
  stated: Stated,
) -> Tracked {
  var update = Update()
  update.watch(layers, override)
  update.learn_all(state.library_at(from), state.library_at(to), stated)
  update.carry(layers, override)
}

// What becomes of an override if its team adopts each release that has replacements for anything
// that its instance has held, and the release before that one, and then the latest.
fn step_by_step(state: State, screen: Screen, take override: Tracked) -> Tracked {
  own = screen.layers.filter(it => override.target.starts_with("{it.id}/"))
  var held = Set<Text>(), reached = screen.release
  for number in screen.release..=state.latest_release() {
    for _, placed in expand(state.library_at(number), own, []) {
      if placed.layer.component() is some(name) { _ = held.add(name) }
    }

    stated = state.stated_at(number)
    if number > screen.release and stated.any((name, _) => held.has(name)) {
      override = carried(state, own, override, reached, number - 1, Stated())
      override = carried(state, own, override, number - 1, number, stated)
      reached = number
    }
  }

  carried(state, own, override, reached, state.latest_release(), Stated())
}

fn location_in(state: State, screen: Screen, id: Str) -> Text? {
  if not screen.overrides[id].is_showing() { return none }

  layers = screen.render(state.library_at(screen.release))

  // It starts inside the instance.
  location_of(layers, screen.overrides[id].target).cut_text(" / ").1
}

test "screens on any releases end as if they had stopped for just the replacements that concern them" (
  first: Version,
  later: [(Version, Picks?); 4],
) {
  var state = empty_state(), library = Library.of(components_of(first)), screens = List<Screen>()
  add_release(edit state, library)
  for (version, picks) in later {
    screens.push(Screen { ..fully_overridden(library), release: state.latest_release() })
    next = Library.of(components_of(version))
    add_release(edit state, next, picked(picks else [], ["button", "card"], library, next))
    library = next
  }

  for adoption in plan(state, screens, Goal.of_release(state, 5), with_locations: true) {
    adoption.after.check(library)
    changes = adoption.changes()
    expect changes.filter_map(it => it.id) == adoption.before.overrides.keys()
    for at, id in adoption.before.overrides.keys() {
      was = adoption.before.overrides[id]
      expect adoption.after.overrides[id] == step_by_step(state, adoption.before, was)
      expect changes[at].from_location == location_in(state, adoption.before, id)
      expect changes[at].to_location == location_in(state, adoption.after, id)
    }
  }
}

// What a release adds or rewrites, and its replacements. Each of its components gets a screen.
data Growth { parts: [Parts?; 4], picks: Picks }

test "whenever their components came, screens get together what each would get by itself" (
  history: [Growth; 4],
) {
  var state = empty_state()
  var screens = List<Screen>()
  var parts: List<Parts?> = [none, none, none, none]
  var goal = Goal { release: 0, library: Library(), stated: Stated() }
  for growth in history {
    (before, names) = (goal.library, sample_names_in(goal.library))
    for name in names {
      screens.push(Screen {
        ..fully_overridden(before, [instance("i", name)]),
        release: goal.release,
      })
    }

    parts = List.filled_by(4, at => growth.parts[at] else parts[at])
    library = nested_library(parts)
    stated = if names.is_empty() { Stated() } else { picked(growth.picks, names, before, library) }
    goal = Goal { release: goal.release + 1, library, stated }
    if goal.release < history.size { add_release(edit state, library, stated) }
  }

  // The last one is previewed as a draft, and then released.
  previews = plan(state, screens, goal, with_locations: true)
  add_release(edit state, goal.library, goal.stated)
  for at, together in plan(state, screens, goal) {
    alone = plan(state, [screens[at]], goal, with_locations: true)[0]
    expect together.after == alone.after and previews[at].changes() == alone.changes()
    for id, was in screens[at].overrides {
      expect together.after.overrides[id] == step_by_step(state, screens[at], was)
    }
  }
}
