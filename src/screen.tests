import ./samples { component, instance, layer, library_of }

fn screen_with(take layers: List<Layer>, override: Tracked) -> Screen {
  Screen { name: "Checkout", release: 1, layers, overrides: Map.of_pairs([(Text("o"), override)]) }
}

test "an edit forgets the candidates that it removes, and settles nothing" {
  library = library_of([("button", component([layer("label", "Label", :text("Botão"))]))])
  doubt = Doubt { reason: :ambiguous, candidates: ["ok/label", "no/label"] }
  waiting = Tracked { target: "ok/label", set: :text("Pagar"), doubt }
  before = screen_with([instance("ok", "button"), instance("no", "button")], waiting)
  expect before.with_layers(library, [instance("ok", "button")]).overrides["o"]
    == Tracked { ..waiting, doubt: Doubt { ..doubt, candidates: ["ok/label"] } }
}

test "a screen has at most 10,000 layers" {
  library = library_of([("list", component(List.filled_by(99, i => layer("l{i}", "L", :frame))))])
  lists = List.filled_by(100, i => instance("i{i}", "list"))
  screen = Screen { name: "Long", release: 1, layers: lists, overrides: Map() }
  screen.check(library)
  expect screen.with_layers(library, lists + [layer("more", "More", :frame)]) fails Flaw {
    kind: :too_many_layers,
    ..,
  }
}
