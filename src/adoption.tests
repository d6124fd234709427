import ./design { Content, Layer, Override, Setting }
import ./expansion { expand, has_target }
import ./proposal { overlaid, propose }
import ./samples { Version, component, components_of, instance, named }

// Overrides the color of every inner layer and the words of every text, each with its own value.
fn fully_overridden(library: Library) -> Screen {
  layers: List<Layer> = [instance("a", "card"), instance("b", "button")]
  var overrides = Map<Text, Tracked>()
  for path, placed in expand(library, layers, []) {
    settings: List<Setting> = [:color("color of {path}"), :text("text of {path}")]
    for set in settings {
      if path.has('/') and placed.layer.accepts(set) {
        overrides["o{overrides.size}"] = Tracked { target: path, set }
      }
    }
  }

  Screen { name: "Checkout", release: 1, layers, overrides }
}

fn adopted(screen: Screen, before: Library, after: Library) -> Screen {
  var update = Update()
  for _, override in screen.overrides { update.watch(screen.layers, override) }
  update.learn_all(before, after, Map())
  Adoption(screen, update, before, Goal { release: screen.release + 1, library: after }).after
}

test "through any releases, each override is on the screen once or is listed as unresolved" (
  first: Version,
  second: Version,
  third: Version,
) {
  var library = Library.of(components_of(first))
  original = fully_overridden(library)
  var screen = original
  for version in [second, third, first] {
    next = Library.of(components_of(version))
    screen = adopted(screen, library, next)
    library = next

    screen.check(library)
    shown = screen.render(library)
    for id, was in original.overrides {
      times_shown = shown.count((_, placed) => placed.layer.setting(was.set.property()) == was.set)
      doubt = screen.overrides[id].doubt
      expect times_shown == if doubt is none or doubt?.reason == :conflict { 1 } else { 0 }
      for target in doubt?.candidates else [] {
        expect has_target(shown, Override { target, set: was.set })
      }
    }
  }
}

// Whether each conflict gives the value that would show if its override were discarded.
fn gives_library_values(screen: Screen, library: Library) -> Bool {
  plain = Screen { ..screen, overrides: Map() }.render(library)
  screen.overrides.all((_, it) => {
    it.doubt?.library_value
      == if it.doubt?.reason == :conflict {
        plain[it.target].layer.setting(it.set.property())
      } else {
        none
      }
  })
}

test "through adoptions and edits, a conflict gives the value that discarding it would show" (
  versions: [Version; 3],
) {
  var library = Library.of(components_of(versions[0]))
  var screen = fully_overridden(library)
  for version in versions[1..] {
    next = Library.of(components_of(version))
    screen = adopted(screen, library, next)
    library = next
    expect gives_library_values(screen, library)

    screen = screen.with_layers(library, [
      instance("a", each("card", "button")),
      instance("b", each("card", "button")),
    ])
    expect gives_library_values(screen, library)
  }
}

test "an update that changes no layer changes no override" (version: Version) {
  library = Library.of(components_of(version))
  screen = fully_overridden(library)
  expect adopted(screen, library, library).overrides == screen.overrides
}

test "a component's overrides fare just as a screen's would" (first: Version, second: Version) {
  library = Library.of(components_of(first))
  screen = fully_overridden(library)
  page = named([("page", component(screen.layers, screen.showing()))])
  proposal = propose(overlaid(components_of(first), page), components_of(second), Map())

  showing = adopted(screen, library, proposal.library).showing()
  expect proposal.library.get("page")?.overrides == showing
  expect proposal.effects.any(it => it.is_blocking()) == (showing.size < screen.overrides.size)
}
