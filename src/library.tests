import ./samples { component, instance, layer, library_of }

fn holding(names: [Str]) -> Component {
  component(List.filled_by(names.size, i => instance("i{i}", names[i])))
}

test "a component can't contain itself, directly or through others" {
  expect library_of([("a", holding(["a"]))]) fails Flaw { kind: :contains_itself, .. }
  expect library_of([
    ("a", holding(["b"])),
    ("b", holding(["c"])),
    ("c", holding(["a"])),
  ]) fails Flaw { kind: :contains_itself, at: "a > b > c > a" }
}

type Node = Int where 0 <= it < 4

test "a library is refused just when it has a cycle" (edges: Set<(Node, Node)>) {
  var reaches = copy edges, components = Components()
  for via in 0..4 {
    for from in 0..4 {
      for to in 0..4 {
        if reaches.has((from, via)) and reaches.has((via, to)) { _ = reaches.add((from, to)) }
      }
    }

    inner =
      edges.keys().filter(edge => edge.0 == via).map(edge => instance("i{edge.1}", "c{edge.1}"))
    components["c{via}"] = Frozen.of(component(inner))
  }

  if reaches.any(edge => edge.0 == edge.1) {
    expect Library.of(components) fails Flaw { kind: :contains_itself, .. }
  } else {
    expect Library.of(components).entries.size == 4
  }
}

test "layers have to form a tree of known components" {
  (row, label) = (layer("row", "Row", :frame), layer("label", "Label", :text("Pagar"), "row"))
  expect Library {}.measure([row, label]) == Extent { layers: 2, depth: 2 }
  expect Library {}.measure([row, row]) fails Flaw { kind: :duplicate_layer, at: "row" }
  expect Library {}.measure([label, row]) fails Flaw { kind: :bad_parent, at: "label" }
  expect Library {}.measure([Layer { ..row, parent: "row" }]) fails Flaw { kind: :bad_parent, .. }
  expect Library {}.measure([Layer { ..row, content: :icon("pix") }, label]) fails Flaw {
    kind: :bad_parent,
    at: "label",
  }

  expect library_of([("a", holding(["b"]))]) fails Flaw { kind: :unknown_component, at: "b" }
}

test "two overrides can't set the same property of a layer" {
  red = Override { target: "a/b", set: :color("red") }
  check_distinct([red, Override { ..red, set: :hidden(true) }, Override { ..red, target: "a/c" }])
  expect check_distinct([red, Override { ..red, set: :color("blue") }]) fails Flaw {
    kind: :duplicate_override,
    at: "a/b",
  }
}

test "instances count toward the limits on size and depth" {
  var library = library_of([("c0", holding([]))])
  for i in 1..=32 { library.add("c{i}", Frozen.of(holding(["c{i - 1}"]))) }
  expect library.add("deep", Frozen.of(holding(["c32"]))) fails Flaw { kind: :too_deep, .. }

  // An instance of c9 is ten layers, so this has 1,000.
  largest = List.filled_by(100, i => instance("i{i}", "c9"))
  expect library.add("wide", Frozen.of(component(largest + [instance("more", "c0")]))) fails Flaw {
    kind: :too_many_layers,
    at: "wide",
  }

  for i in 0..99 { library.add("wide{i}", Frozen.of(component(largest))) }
  expect library.add("last", Frozen.of(component(largest))) fails Flaw {
    kind: :library_too_large,
    ..,
  }
}

test "a library has limits on its components and its overrides" {
  overrides = List.filled_by(200, i => Override { target: "a/l{i}", set: :hidden(true) })
  (count, filler) = each((2_000, component([])), (50, component([], overrides)))
  var library = Library {}
  for i in 0..count { library.add("c{i}", Frozen.of(filler)) }
  expect library.add("last", Frozen.of(filler)) fails Flaw { kind: :library_too_large, .. }
}
