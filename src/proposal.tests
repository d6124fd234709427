import ./design { Layer }
import ./library { overlaid }
import ./samples {
  Nesting, Picks, Version, add_release, as_sent, component, components_of, instance, layer, named,
  picked,
}
import ./state { empty_state }

fn label() -> Layer { layer("label", "Label", :text("Botão")) }

// A dialog holds a card, which holds a button. Each overrides something of the button's label.
fn released() -> Components {
  named([
    ("button", component([label()])),
    (
      "card",
      component([instance("ok", "button")], [Override { target: "ok/label", set: :text("Pagar") }]),
    ),
    (
      "dialog",
      component([instance("c", "card")], [Override { target: "c/ok/label", set: :color("red") }]),
    ),
  ])
}

fn with_button(take layers: List<Layer>) -> Proposal {
  propose(released(), as_sent(named([("button", component(layers))])))
}

fn statuses(proposal: Proposal) -> List<Text> {
  proposal.into_effects()
    .flat_map(effect => effect.changes.map(it => "{effect.component} {it.status}"))
}

test "overrides inside components move, at any depth" {
  proposal = with_button([Layer { ..label(), id: "new" }])
  expect statuses(proposal) == ["card moved", "dialog moved"]
  expect proposal.changed["card"].overrides == [Override { target: "ok/new", set: :text("Pagar") }]
  expect proposal.changed["dialog"].overrides
    == [Override { target: "c/ok/new", set: :color("red") }]
  expect proposal.blocked().is_empty()
}

test "a conflict inside a component is listed, and its override stays" {
  proposal = with_button([Layer { ..label(), content: :text("Enviar") }])
  expect statuses(proposal) == ["card conflict"] and proposal.blocked().is_empty()
  expect proposal.changed.keys() == ["button"]
}

test "an override inside a component that has no sure destination blocks the release" {
  expect statuses(with_button([])) == ["card lost", "dialog lost"]

  split = with_button([Layer { ..label(), id: "left" }, Layer { ..label(), id: "right" }])
  expect statuses(split) == ["card ambiguous", "dialog ambiguous"]
  expect split.blocked() == ["card", "dialog"]
}

test "a drafted component's overrides have to have targets as they're written" {
  button = component([Layer { ..label(), id: "new" }])
  components = named([("button", button), ("card", released()["card"].value)])
  proposal = propose(released(), as_sent(components))
  expect proposal.into_effects()[0].component == "card" and proposal.blocked().has("card")
}

// The library's four components, with a color of their own on each layer inside their instances.
fn colored(library: Library) -> Components {
  Map.of(["c0", "c1", "c2", "c3"], name => {
    layers = library.get(name)?.layers else panic("a nesting has all four")
    targets = expand(library, layers, []).keys().filter(path => path.has('/'))
    overrides = targets.map(target => Override { target, set: :color("of {name} on {target}") })
    (Text(name), Frozen.of(component(layers, overrides)))
  })
}

// Where a screen's override of each of these layers of "c3" would show. Its instance is left out.
fn places_on_screen(before: Library, proposal: Proposal, overrides: [Override]) -> List<Text?> {
  layers: List<Layer> = [instance("i", "c3")]
  probes = overrides.map(it => Tracked { target: "i/{it.target}", set: it.set })
  var update = Update()
  for probe in probes { update.watch(layers, probe) }
  update.learn_all(before, proposal.library, proposal.stated)
  probes.map(probe => {
    now = update.carry(layers, probe)
    if now.is_showing() { some(Text(now.target.trim_prefix("i/"))) } else { none }
  })
}

test "with any replacements or none, unsent overrides go where a screen's do, and sent ones stay" (
  nesting: Nesting,
  picks: Picks,
  is_sent: Bool,
) {
  (before, after) = nesting.libraries()
  (first, names) = (colored(before), ["c0", "c1", "c2", "c3"])
  stated = picked(picks, names, before, after)
  var state = empty_state()
  add_release(edit state, Library.of(first))
  for name in names {
    layers = after.get(name)?.layers else panic("a nesting has all four")
    sent = if is_sent { some(first[name].overrides) } else { none }
    state.save_drafted("d", name, Drafted(layers, sent, stated.get(name) else Map()))
  }

  edits = state.edits_in("d")
  (proposal, overrides) = (propose(first, edits), first["c3"].overrides)
  places = places_on_screen(Library.of(first), proposal, overrides)
  drafted_layers = expand(after, edits["c3"].saved.layers, [])

  var expected = List<Override>(), shown = List<Override>(), removed = List<Override>()
  for at, override in overrides {
    place: Text? = if is_sent { override.target } else { places[at] }
    if place is some(target) and target.has('/') and drafted_layers.has(target) {
      expected.push(Override { ..override, target })
      shown.push(Override { ..override, target })
    } else {
      shown.push(override)
    }

    if is_sent and places[at] != override.target { removed.push(override) }
  }

  effects = proposal.into_effects()
  effect = effects.first_where(it => it.component == "c3")
  expect proposal.library.get("c3")?.overrides == expected
  expect proposal.blocked().has("c3") == (expected.size < overrides.size)
  expect (effect?.removed else []) == removed
  expect shown_overrides(state, "d", "c3", edits["c3"]) == shown
}

// These components, each with words of its own on every inner text and a color on the other layers.
fn customized(library: Library, names: [Str]) -> Components {
  Map.of(names, name => {
    layers = library.get(name)?.layers else panic("it has those that are named")
    overrides = expand(library, layers, []).filter_map((target, placed) => {
      if not target.has('/') { return none }

      is_text = placed.layer.content is :text(_)
      Override { target, set: if is_text { :text("of {name}") } else { :color("of {name}") } }
    })

    (Text(name), Frozen.of(component(layers, overrides)))
  })
}

// Drafts the components that differ between the libraries or have replacements, and then puts each
// of the others in that draft too, with just its released layers.
fn expect_drafting_to_change_nothing(before: Library, after: Library, names: [Str], picks: Picks) {
  first = customized(before, names)
  stated = picked(picks, names, before, after)
  var edits = Edits()
  for name in names {
    if before.get(name) != after.get(name) or stated.has(name) {
      layers = after.get(name)?.layers else panic("it has those that are named")
      edits[name] = Drafted(layers, sent: none, replacements: stated.get(name) else Map())
    }
  }

  proposal = propose(first, edits)
  for name in names {
    if edits.has(name) { continue }

    edits[name] = Drafted(first[name].layers, sent: none)
    expect propose(first, edits) == Proposal { ..proposal, edits }
  }
}

test "putting a nested component in a draft as it is doesn't change what becomes of its overrides" (
  nesting: Nesting,
  picks: Picks?,
) {
  (before, after) = nesting.libraries()
  expect_drafting_to_change_nothing(before, after, ["c0", "c1", "c2", "c3"], picks else [])
}

test "putting a page in a draft as it is changes nothing, whatever kinds and frames change inside it" (
  versions: [Version; 2],
  picks: Picks?,
) {
  page = named([("page", component([instance("a", "card"), instance("b", "button")]))])
  libraries = versions.map(it => Library.of(overlaid(components_of(it), page)))
  expect_drafting_to_change_nothing(
    libraries[0],
    libraries[1],
    ["button", "card", "page"],
    picks else [],
  )
}
