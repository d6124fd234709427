import ./design { Component, Content, Layer, Override }
import ./expansion { expand, expand_component }
import ./samples { Nesting, Sketches, around, component, drawn, instance, layer, library_of }

fn label() -> Layer { layer("label", "Rótulo", :text("Pagar")) }
fn row() -> Layer { layer("row", "Row", :frame) }

// Matches two versions of a component, which may use a button that has `label`.
fn matches_of(before: [Layer], after: [Layer]) -> Map<Text, Match> {
  library = library_of([("button", component([label()]))])
  match_layers(expand(library, before, []), expand(library, after, []))
}

fn label_becomes(after: [Layer]) -> Match { matches_of([label()], after)["label"] }

test "a layer that keeps its id is found, even beside a perfect copy of what it was" {
  changed = layer("label", "Caption", :text("Enviar"), "row")
  expect label_becomes([Layer { ..label(), id: "twin" }, row(), changed]) == :found("label")
}

test "a replacement needs two clues of three" {
  (same_name, same_text, same_place) = (each(true, false), each(true, false), each(true, false))
  new = layer(
    "new",
    if same_name { "Rótulo" } else { "Caption" },
    :text(if same_text { "Pagar" } else { "Enviar" }),
    if same_place { none } else { "row" },
  )

  expect label_becomes([row(), new])
    == match [same_name, same_text, same_place].count(is_so => is_so) {
      0 => :lost
      1 => :uncertain("new")
      else => :found("new")
    }
}

test "names match whatever their case, and however an accent was typed" {
  expect label_becomes([layer("new", "RO\u{301}TULO", :text("Enviar"))]) == :found("new")
}

test "a layer never matches one of another kind, even with its id" {
  expect label_becomes([Layer { ..label(), content: :icon("Pagar") }]) == :lost
}

test "a layer is followed into a nested component, and back out" {
  expect label_becomes([instance("label", "button")]) == :found("label/label")
  expect matches_of([instance("ok", "button")], [label()])["ok/label"] == :found("label")
}

test "equally good destinations are ambiguous, and a better one wins" {
  (left, right) = (Layer { ..label(), id: "left" }, Layer { ..label(), id: "right" })
  expect label_becomes([left, right]) == :ambiguous(["left", "right"])
  expect label_becomes([Layer { ..left, name: "Other" }, right]) == :found("right")

  many = List.filled_by(30, i => Layer { ..label(), id: "copy{i}" })
  expect label_becomes(many) == :ambiguous(many[..10].map(each => each.id))
}

test "how a frame's name or a text was typed doesn't settle a tie" {
  (frame_name, words) =
    each(("AÇÕES", "Botão"), ("Ac\u{327}o\u{303}es", "Botão"), ("Ações", "Bota\u{303}o"))
  before = [layer("old", "Ações", :frame), layer("label", "Label", :text("Botão"), "old")]
  after = [
    layer("left", "Ações", :frame),
    layer("a", "Label", :text("Botão"), "left"),
    layer("right", frame_name, :frame),
    layer("b", "Label", :text(words), "right"),
  ]

  expect matches_of(before, after)["label"] == :ambiguous(["a", "b"])
}

test "when two layers are merged, neither is sure to be the new one" {
  matches = matches_of([label(), Layer { ..label(), id: "twin" }], [Layer { ..label(), id: "new" }])
  expect matches["label"] == :uncertain("new") and matches["twin"] == :uncertain("new")
}

test "a removed layer isn't matched to its neighbor, or to its neighbor's replacement" {
  hint = layer("hint", "Hint", :text("Pagar"))
  expect matches_of([label(), hint], [label()])["hint"] == :lost

  matches = matches_of([label(), hint], [Layer { ..label(), id: "new" }])
  expect matches["label"] == :found("new") and matches["hint"] == :lost
}

test "each button's label stays in that button" {
  buttons = [layer("ok", "Button", :instance("button")), layer("no", "Button", :instance("button"))]
  (before, after) = (component([label()]), component([Layer { ..label(), id: "new" }]))
  matches = match_layers(
    expand(library_of([("button", before)]), buttons, []),
    expand(library_of([("button", after)]), buttons, []),
  )

  expect matches["ok/label"] == :found("ok/new") and matches["no/label"] == :found("no/new")
}

fn footer() -> Layer { layer("footer", "Footer", :frame) }
fn pay() -> Layer { layer("pay", "Pay", :instance("button"), "footer") }
fn cancel() -> Layer { layer("cancel", "Cancel", :instance("button")) }

test "a removed button's label is only suggested for another button" {
  matches = matches_of([footer(), pay()], [footer(), cancel()])
  expect matches["pay"] == :uncertain("cancel")
  expect matches["pay/label"] == :uncertain("cancel/label")
}

test "a label doesn't go to one button while its button goes to another, or is in a tie" {
  library = library_of([("button", component([label()]))])
  go = layer("go", "Confirm", :instance("button"), "footer")
  (other, its_match, its_labels_match) = each(
    (cancel(), Match.found("go"), Match.found("go/label")),
    (
      Layer { ..go, id: "cancel" },
      Match.ambiguous(["go", "cancel"]),
      Match.uncertain("cancel/label"),
    ),
  )
  matches = match_layers(
    expand(library, [footer(), pay()], []),
    expand(
      library,
      [footer(), go, other],
      [Override { target: "go/label", set: :text("Confirmar") }],
    ),
  )

  expect matches["pay"] == its_match
  expect matches["pay/label"] == its_labels_match
}

test "a label follows a button that's replaced, or wrapped in a new component" {
  library = library_of([("button", component([label()])), ("bar", component([footer(), pay()]))])
  (after, path) = each(
    ([footer(), Layer { ..pay(), id: "go" }], "go/label"),
    ([footer(), instance("bar", "bar")], "bar/pay/label"),
    ([footer(), instance("pay", "bar")], "pay/pay/label"),
  )

  matches = match_layers(expand(library, [footer(), pay()], []), expand(library, after, []))
  expect matches["pay/label"] == :found(path)
}

// Matches two versions of a component, each with its own version of those that it uses.
fn matches_with(before: [(Str, Component)], after: [(Str, Component)]) -> Matches {
  match_layers(
    expand_component(library_of(before), "outer"),
    expand_component(library_of(after), "outer"),
  )
}

test "layers follow their instance at every depth, however much they've changed" {
  buttons = component([footer(), pay(), cancel()])
  cards = component([instance("top", "card"), instance("bottom", "card")])
  matches = matches_with(
    [("button", component([label()])), ("card", buttons), ("outer", cards)],
    [
      ("button", component([row(), layer("label", "Caption", :text("Enviar"), "row")])),
      ("card", buttons),
      ("list", cards),
      ("outer", component([instance("list", "list")])),
    ],
  )

  for path, each in matches { expect each == :found("list/{path}") }
}

test "a layer doesn't follow its instance to one of another kind" {
  matches = matches_with(
    [("button", component([label()])), ("outer", component([cancel()]))],
    [
      ("button", component([Layer { ..label(), content: :icon("Pagar") }])),
      ("outer", component([Layer { ..cancel(), id: "no" }])),
    ],
  )

  expect matches["cancel"] == :found("no") and matches["cancel/label"] == :lost
}

test "a layer that would have moved to where another has followed is only suggested" {
  send = Layer { ..label(), content: :text("Enviar") }
  matches = matches_with(
    [("button", component([label()])), ("outer", component([cancel(), send]))],
    [
      ("button", component([send])),
      ("bar", component([cancel()])),
      ("outer", component([instance("bar", "bar")])),
    ],
  )

  expect matches["cancel/label"] == :found("bar/cancel/label")
  expect matches["label"] == :uncertain("bar/cancel/label")
}

test "an instance that's only suggested takes no layer along, and keeps none out" {
  // The panel's chip is now a button, so the loose button looks more like it than the chip does.
  (loose, text) = (layer("loose", "Go", :instance("button")), layer("text", "Text", :text("Ir")))
  (button, panel) = (component([label()]), instance("panel", "panel"))
  matches = matches_with(
    [
      ("button", button),
      ("chip", component([])),
      ("panel", component([instance("go", "chip")])),
      ("outer", component([panel, loose, text])),
    ],
    [
      ("button", component([Layer { ..text, id: "label" }])),
      ("panel", component([Layer { ..loose, id: "go" }])),
      ("bar", component([panel])),
      ("outer", component([instance("bar", "bar")])),
    ],
  )

  expect matches["panel/go"] == :found("bar/panel/go")
  expect matches["loose"] == :uncertain("bar/panel/go") and matches["loose/label"] == :lost
  expect matches["text"] == :found("bar/panel/go/label")
}

test "a label moves out into the card that was around it, even if the card has a new id" {
  matches = matches_with(
    [
      ("button", component([label()])),
      ("card", component([cancel()])),
      ("outer", component([instance("card", "card")])),
    ],
    [
      ("card", component([label()])),
      ("outer", component([layer("new", "card", :instance("card"))])),
    ],
  )

  expect matches["card/cancel/label"] == :found("new/label")
}

test "no two layers are found at one, and the layers' order never settles a tie" (
  before: Sketches,
  after: Sketches,
) {
  matches = matches_of(drawn(before), drawn(after))
  mirrored = matches_of(drawn(before), [row()] + drawn(after)[1..].reversed())
  var taken = Set<Text>()
  for path, each in matches {
    if each is :found(to) { expect taken.add(to) }
    if each is :ambiguous(paths) {
      expect mirrored[path] is :ambiguous(others) and others.sorted() == paths.sorted()
    } else {
      expect mirrored[path] == each
    }
  }
}

// Ways to type a name that's the same to a designer. Only accents can vary in a text that's shown.
type Typing = as_is | separate_accents | capitals | padded

fn retyped(name: Str, how: Typing) -> Text {
  match how {
    :as_is => name
    :separate_accents => unicode.nfd(name)
    :capitals => unicode.upper(name)
    :padded => " {name} "
  }
}

// Gives the sketched layers accents and a row with this id, and types each in its own way.
fn typed(sketches: Sketches, row_id: Str, typings: [Typing]) -> List<Layer> {
  layers = drawn(sketches)
  List.filled_by(layers.size, at => {
    (plain, how) = (layers[at], typings.get(at) else :as_is)
    content: Content = match plain.content {
      :text(words) => :text(if how == :as_is { "ã{words}" } else { "a\u{303}{words}" })
      else => plain.content
    }

    layer(
      if at == 0 { row_id } else { plain.id },
      retyped("ação {plain.name}", how),
      content,
      if plain.parent is none { none } else { row_id },
    )
  })
}

test "no match depends on how anything was typed" (
  before: Sketches,
  after: Sketches,
  old_typings: [Typing; 7],
  new_typings: [Typing; 7],
) {
  row_id = each("row", "other")
  expect matches_of(typed(before, "row", old_typings), typed(after, row_id, new_typings))
    == matches_of(typed(before, "row", []), typed(after, row_id, []))
}

test "a button's label is only found in the button that its own was found at" (
  before: Sketches,
  after: Sketches,
) {
  matches = matches_of(drawn(before), drawn(after))
  for path, each in matches {
    if path.cut('/') is (button, some(_))
        and each is :found(to)
        and to.cut('/') is (other, some(_)) {
      expect matches[button] == :found(other)
    }
  }
}

test "a layer only moves into where its instance was found, or out into one that was around it" (
  nesting: Nesting,
) {
  (before, after) = nesting.expansions()
  matches = match_layers(before, after)
  for path, each in matches {
    :found(to) = each else continue
    (own, holder) = (around(path).first() else continue, around(to).first() else continue)
    expect around(to).any(it => matches[own] == :found(it))
      or around(path).any(it => matches[it] == :found(holder))
  }
}

// The layer with this one's id and kind, in the instance where its own was found.
fn namesake(before: Expansion, after: Expansion, matches: Matches, path: Str) -> Text? {
  own = try around(path).first()
  :found(home) = matches[own] else return none
  to = "{home}{path[own.size..]}"
  if after.get(to)?.layer.kind() == before[path].layer.kind() { to } else { none }
}

// Whether the clues may take a layer there, given where the instances around it were found.
fn may_move(before: Expansion, after: Expansion, matches: Matches, path: Str, to: Str) -> Bool {
  (origins, destinations) = (around(path), around(to))
  belongs = origins.is_empty()
    or destinations.is_empty()
    or destinations.any(it => matches[origins[0]] == :found(it))
    or origins.any(it => matches[it] == :found(destinations[0]))
  belongs and origins.all(outer => destinations.all(other => {
    matches[outer] == :found(outer)
      or matches[outer] == :found(other)
      or before[outer].layer.content != after[other].layer.content
  }))
}

// Expects each match to be just what README.md says, given the others and the layer's own clues.
fn expect_as_described(before: Expansion, after: Expansion) {
  matches = match_layers(before, after)
  followed = Set.of(before.keys().filter_map(path => namesake(before, after, matches, path)))
  for path, by_clues in match_by_clues(before, after) {
    if namesake(before, after, matches, path) is some(to) {
      expect matches[path] == :found(to)
    } else if by_clues is :found(to)
        and (followed.has(to) or not may_move(before, after, matches, path, to)) {
      expect matches[path] == :uncertain(to)
    } else {
      expect matches[path] == by_clues
    }
  }
}

test "layers follow their instance, others keep out, and the rest go by their clues" (
  nesting: Nesting,
) {
  (before, after) = nesting.expansions()
  expect_as_described(before, after)
}
