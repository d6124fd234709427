import ./design { Component, Layer }
import ./samples {
  Nesting, Picks, around, botao, cancel_button, card_library, component, instance, label_rebuilt,
  label_split, layer, library_of, pay_button, picked, stated_of, text_with,
}

// Matches a page that holds the sample card, a button and a text, after these have been drafted.
fn page_matches(drafted: [(Str, Component)], stated: Str) -> Matches {
  page = component([instance("c", "card"), instance("b", "button"), layer("t", "T", :text("T"))])
  released = card_library() + [("text", text_with("value")), ("page", page)]
  comparison = Comparison.of("page", library_of(released), library_of(released + drafted))
  match_as_stated(comparison, stated_of(stated)).matches
}

test "a listed layer goes to its replacement at any depth, even if its path is still there" {
  button = component(label_rebuilt("Ir").layers + [botao()])
  matches = page_matches([("button", button)], `{"button":{"label":"rotulo","bg":null}}`)
  for each in ["b", "c/pay", "c/cancel"] {
    expect matches["{each}/label"] == :found("{each}/rotulo") and matches["{each}/bg"] == :lost
  }
}

test "the layers inside an instance with no replacement are lost, unless they're listed" {
  matches = page_matches([], `{"page":{"b":null,"b/label":"t"}}`)
  expect matches["b"] == :lost and matches["b/bg"] == :lost
  expect matches["b/label"] == :found("t") and matches["t"] == :uncertain("t")
}

test "a tie inside a listed instance still waits" {
  matches = page_matches([("button", label_split())], `{"card":{"pay":"cancel"}}`)
  expect matches["c/pay/label"] == :ambiguous(["c/cancel/top", "c/cancel/bottom"])
}

test "inside a listed instance, a removed button's label is only suggested for another button" {
  card = component([
    layer("row", "Row", :frame),
    layer("help", "Help", :instance("button"), "row"),
    cancel_button(),
  ])
  expect page_matches([("card", card)], `{"page":{"c":"c"}}`)["c/pay/label"]
    == :uncertain("c/help/label")
}

test "a component's replacements need its instance to be found, and still of that component" {
  (button, stated) = (label_rebuilt("Ir"), `{"button":{"label":"rotulo"}}`)
  (pay, expected) = each(
    (Layer { ..pay_button(), id: "go" }, Match.found("c/go/rotulo")),
    (layer("go", "Go", :instance("button"), "row"), Match.lost),
    (Layer { ..pay_button(), content: :instance("chip") }, Match.lost),
  )

  card = component([layer("row", "Row", :frame), pay, cancel_button()])
  matches = page_matches([("button", button), ("chip", button), ("card", card)], stated)
  expect matches["c/pay/label"] == expected
}

test "the outer component wins a layer, or a replacement, that an inner one lists too" {
  matches = page_matches(
    [("button", label_split())],
    `{"button":{"label":"top"},"card":{"pay/label":"pay/bottom"},"page":{"t":"c/cancel/top"}}`,
  )

  expect matches["c/pay/label"] == :found("c/pay/bottom") and matches["b/label"] == :found("b/top")
  expect matches["t"] == :found("c/cancel/top")
  expect matches["c/cancel/label"] == :uncertain("c/cancel/top")
}

test "an instance that's in another's way loses its component's replacements" {
  matches = page_matches(
    [("button", label_rebuilt("Ir"))],
    `{"button":{"label":"rotulo"},"card":{"cancel":"pay"}}`,
  )

  expect matches["c/cancel/label"] == :found("c/pay/rotulo")
  expect matches["c/pay"] == :uncertain("c/pay") and matches["c/pay/bg"] == :uncertain("c/pay/bg")
  expect matches["c/pay/label"] == :lost
}

test "a listed instance takes its layers inside another's replacement" {
  matches = page_matches([], `{"page":{"c":"c","b":"c/pay"}}`)
  expect matches["b/label"] == :found("c/pay/label")
  expect matches["c/pay/label"] == :uncertain("c/pay/label")
  expect matches["c/cancel/label"] == :found("c/cancel/label")
}

// What follows is README.md's rules for replacements, written out slowly. `home` is what the paths
// inside the stating component begin with.
data Said { home: Text, to: Text? }

// What's said of each listed layer, given where the instances were found.
fn all_said(comparison: Comparison, stated: Stated, matches: Matches) -> Map<Text, Said> {
  var uses: List<(Text, Text, Text)> = [(comparison.component, "", "")]
  for path, placed in comparison.before {
    if placed.layer.component() is some(name)
        and matches[path] is :found(to)
        and comparison.after[to].layer.component() == name {
      uses.push((name, "{path}/", "{to}/"))
    }
  }

  var said = Map<Text, Said>()
  for (name, start, home) in uses.reversed() {
    for key, value in stated.get(name) else Map() {
      said["{start}{key}"] = Said { home, to: value.map(it => "{home}{it}") }
    }
  }

  said
}

// Takes away all but one instance, and calls that "kept".
fn as_kept(layers: Expansion, instance: Str) -> Expansion {
  paths = layers.keys().filter(path => path == instance or around(path).has(instance))
  Map.of(paths, path => {
    parent: Text? = if path == instance {
      none
    } else {
      layers[path].parent.map(it => "kept{it.trim_prefix(instance)}")
    }

    ("kept{path.trim_prefix(instance)}", Placed { ..layers[path], parent })
  })
}

fn match_inside(comparison: Comparison, path: Str, instance: Str, home: Str) -> Match {
  matches = match_layers(as_kept(comparison.before, instance), as_kept(comparison.after, home))
  match matches["kept{path.trim_prefix(instance)}"] {
    :found(to) => :found(to.replace("kept", home))
    :uncertain(to) => :uncertain(to.replace("kept", home))
    :ambiguous(tied) => :ambiguous(tied.map(to => to.replace("kept", home)))
    :lost => :lost
  }
}

// The listed layer whose replacement is closest around this place, or is the place itself.
fn holder_of(said: Map<Text, Said>, to: Str) -> Text? {
  for place in [Text(to)] + around(to) {
    rivals = said.keys().filter(from => said[from].to == place)
    if rivals.min_by(from => said[from].home.size) is some(winner) { return winner }
  }

  none
}

fn expect_as_stated(comparison: Comparison, stated: Stated) {
  matches = match_as_stated(comparison, stated).matches
  said = all_said(comparison, stated, matches)
  var taken = Set<Text>()
  for path, usual in match_layers(comparison.before, comparison.after) {
    lineage = [path] + around(path)
    listed: Text? = lineage.first_where(it => said.has(it))
    unhindered: Match = match listed {
      none => usual
      some(outer) => if said[outer].to is some(home) {
        match_inside(comparison, path, outer, home)
      } else {
        :lost
      }
    }

    if unhindered is :found(to) and holder_of(said, to) != listed {
      expect matches[path] == :uncertain(to)
    } else {
      expect matches[path] == unhindered
    }

    if matches[path] is :found(to) {
      expect taken.add(to)
        and comparison.after[to].layer.kind() == comparison.before[path].layer.kind()
    }
  }
}

test "each layer goes where it's listed, inside its listed instance or as usual, and keeps out of others' places" (
  nesting: Nesting,
  picks: Picks,
) {
  (before, after) = nesting.libraries()
  expect_as_stated(
    Comparison.of("c3", before, after),
    picked(picks, ["c0", "c1", "c2", "c3"], before, after),
  )
}
