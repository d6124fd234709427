import ./design { Setting }
import ./samples { component, instance, layer, library_of }
import ./tracked { Reason }

fn screen_with(take layers: List<Layer>, override: Tracked) -> Screen {
  Screen { name: "Checkout", release: 1, layers, overrides: Map.of_pairs([(Text("o"), override)]) }
}

test "an edit forgets the candidates that it removes, and settles nothing" {
  library = library_of([("button", component([layer("label", "Label", :text("Botão"))]))])
  doubt = Doubt { reason: :ambiguous, candidates: ["ok/label", "no/label"] }
  waiting = Tracked { target: "ok/label", set: :text("Pagar"), doubt }
  before = screen_with([instance("ok", "button"), instance("no", "button")], waiting)
  expect before.with_layers(library, [instance("ok", "button")]).overrides["o"]
    == Tracked { ..waiting, doubt: Doubt { ..doubt, candidates: ["ok/label"] } }
}

test "when an instance is swapped for another component, a conflict gives that one's value" {
  library = library_of([
    ("button", component([layer("label", "Label", :text("Enviar"))])),
    ("fee", component([layer("label", "Fee", :text("R$ 0,00"))])),
  ])

  doubt = Doubt { reason: :conflict, library_value: :text("Enviar") }
  before = screen_with([instance("ok", "button")], Tracked {
    target: "ok/label",
    set: :text("Pagar"),
    doubt,
  })

  expect before.with_layers(library, [instance("ok", "fee")]).overrides["o"].doubt
    == Doubt { ..doubt, library_value: :text("R$ 0,00") }
}

test "a screen has at most 10,000 layers" {
  library = library_of([("list", component(List.filled_by(99, i => layer("l{i}", "L", :frame))))])
  lists = List.filled_by(100, i => instance("i{i}", "list"))
  screen = Screen { name: "Long", release: 1, layers: lists, overrides: Map() }
  screen.check(library)
  expect screen.with_layers(library, lists + [layer("more", "More", :frame)]) fails Flaw {
    kind: :too_many_layers,
    ..,
  }
}

test "a screen is refused if an override or a candidate has no place, or two share one" {
  library = library_of([("button", component([layer("label", "Label", :text("Botão"))]))])
  buttons: List<Layer> = [instance("ok", "button")]
  mine = Tracked { target: "ok/label", set: :text("Pagar") }
  gone = each("ok/gone", "no/label", "ok/label/more", "ok")
  homeless = each(
    Tracked { ..mine, target: gone },
    Tracked { ..mine, target: gone, doubt: Doubt { reason: :conflict } },
    Tracked { ..mine, doubt: Doubt { reason: :ambiguous, candidates: ["ok/label", gone] } },
  )
  expect screen_with(buttons, homeless).check(library) fails Flaw { kind: :no_target, .. }

  var screen = screen_with(buttons, mine)
  screen.overrides["twin"] = Tracked { ..mine, doubt: Doubt { reason: :lost } }
  expect screen.check(library) succeeds
  screen.overrides["twin"].doubt = Doubt { reason: :conflict }
  expect screen.check(library) fails Flaw { kind: :duplicate_override, .. }
}

fn waiting(reason: Reason, take candidates: List<Text>, set: Setting = :text("Pagar")) -> Tracked {
  Tracked { target: "ok/label", set, doubt: Doubt { reason, candidates } }
}

fn in_conflict(target: Str) -> Tracked {
  doubt = Doubt { reason: :conflict, library_value: :text("Enviar") }
  Tracked { target, set: :text("Voltar"), doubt }
}

fn screen_of(overrides: [Tracked]) -> Screen {
  by_id = Map.of_pairs(List.filled_by(overrides.size, at => (Text("o{at}"), overrides[at])))
  Screen { name: "Checkout", release: 1, layers: [], overrides: by_id }
}

test "an uncertain override is accepted on its candidate, and a conflict where it is" {
  before = screen_of([waiting(:uncertain, ["ok/title"]), in_conflict("no/label")])
  after = screen_of([
    Tracked { target: "ok/title", set: :text("Pagar") },
    Tracked { target: "no/label", set: :text("Voltar") },
  ])

  expect before.with_suggestions() == Screen { ..after, revision: 2 }
}

test "an override that has no single suggestion isn't accepted" {
  screen = screen_of([
    each(
      waiting(:uncertain, []),
      waiting(:uncertain, ["ok/top", "ok/bottom"]),
      waiting(:ambiguous, ["ok/top"]),
      waiting(:lost, []),
      Tracked { target: "ok/label", set: :text("Pagar") },
    ),
  ])

  expect screen.with_suggestions() == screen
}

test "a suggestion isn't accepted if another override has that place, or is suggested for it" {
  (mine, shown) =
    (waiting(:uncertain, ["ok/title"]), Tracked { target: "ok/title", set: :text("Voltar") })
  rival = each(shown, waiting(:uncertain, ["ok/title"], :text("Voltar")))
  screen = screen_of(each([mine, rival], [rival, mine]))
  expect screen.with_suggestions() == screen

  // A conflict already has its place, so it's still settled.
  expect screen_of([mine, in_conflict("ok/title")]).with_suggestions().overrides
    == screen_of([mine, shown]).overrides
}

test "another property, a tie or an override that has stopped showing there isn't in the way" {
  other = each(
    waiting(:uncertain, ["ok/label"], :color("red")),
    Tracked { target: "ok/label", set: :color("red") },
    waiting(:ambiguous, ["ok/label", "ok/title"]),
    waiting(:lost, []),
  )

  expect screen_of([waiting(:uncertain, ["ok/label"]), other]).with_suggestions().overrides["o0"]
    == Tracked { target: "ok/label", set: :text("Pagar") }
}
