// A release that changes what's inside a drafted component can change what the draft's paths mean.
import json
import server/scenarios { TestClient }
import ./checkouts { with_checkout }
import ./design { Component, Layer, Override }
import ./expansion { Expansion, expand }
import ./library { Components, Library, overlaid }
import ./replacement { Replacements }
import ./replies { is_stale, overrides_in, refusal }
import ./samples {
  Parts, add_release, botao, button_with, cancel_button, card_library, chip, component,
  components_in, framed, instance, label_saying, layer, nested_library,
}
import ./scenes {
  draft_of, publish, publish_over, release, release_notice, restate, send_layers, with_draft,
}
import ./state { Draft, State, Unsent, empty_state }

fn offer(target: Str) -> Component {
  component([instance("c", "card")], [Override { target, set: :text("Confirmar") }])
}

fn outdated(lia: TestClient, draft: Str) -> Text { lia.get("{draft}/preview").json_at("outdated") }

test "a list that I sent is outdated once a release gives its layer's id to a notice"
    with scenarios {
  with_draft(card_library(), (lia, draft) => {
    restate(lia, draft, "offer", offer("c/pay/label"), `{}`)
    release_notice(lia)
    for target in ["c/pay/label", "c/pay/main"] {
      restate(lia, draft, "offer", offer(target), `{}`)
      expect outdated(lia, draft) == `["offer"]`
      refused = publish(lia, draft)
      expect refused.status() == 409 and refused.text_at("error") == "outdated"
    }

    expect publish_over(lia, draft, 2).status() == 201
    expect overrides_in(lia.get("/releases/3/components/offer")) == offer("c/pay/main").overrides
  })
}

test "moving the base of an outdated draft rewrites nothing" with scenarios {
  with_draft(card_library(), (lia, draft) => {
    restate(lia, draft, "offer", offer("c/pay/label"), `{}`)
    release_notice(lia)
    expect outdated(lia, draft) == `["offer"]`
    expect publish_over(lia, draft, 2).status() == 201
    expect overrides_in(lia.get("/releases/3/components/offer")) == offer("c/pay/label").overrides
  })
}

test "moving the base is an edit, and moving it back outdates the draft again" with scenarios {
  with_checkout((lia, _) => {
    draft = draft_of(lia, [("button", button_with(Layer { ..botao(), name: "Caption" }))])
    expect lia.get(draft).int_at("revision") == 2
    release(lia, [("button", label_saying("Continuar"))])

    expect lia.put("{draft}/base", `{"release":2}`).int_at("revision") == 3
    expect outdated(lia, draft) == `[]`
    expect lia.put("{draft}/base", `{"release":1}`).int_at("revision") == 4
    expect outdated(lia, draft) == `["button"]`

    expect is_stale(lia.post("{draft}/publish", `{"revision":3}`))
    expect refusal(lia.post("{draft}/publish", `{"revision":4}`)) == "409 outdated"
    expect refusal(lia.put("{draft}/base", `{"release":0}`)) == "422 unknown_release"
  })
}

test "my replacements are outdated once a release gives their layer's id to a notice"
    with scenarios {
  with_draft(card_library(), (lia, draft) => {
    // Without "cancel", only the released card has a button.
    title = layer("title", "Title", :text("Botão"))
    layers: List<Layer> = if each(true, false) { [title, cancel_button()] } else { [title] }
    send_layers(lia, draft, "card", layers, `{"pay/label":"title"}`)
    release_notice(lia)
    expect outdated(lia, draft) == `["card"]` and publish(lia, draft).text_at("error") == "outdated"
  })
}

test "a list that I sent is outdated by any change inside its component, and by no other"
    with scenarios {
  with_draft(card_library(), (lia, draft) => {
    restate(lia, draft, "offer", offer("c/pay/label"), `{}`)
    release(lia, [("chip", chip())])
    expect outdated(lia, draft) == `[]`

    release(lia, [("button", label_saying("Continuar"))])
    expect outdated(lia, draft) == `["offer"]`
  })
}

test "a card for which I wrote no paths isn't outdated by a change to its buttons" with scenarios {
  with_draft(card_library(), (lia, draft) => {
    if each(true, false) {
      send_layers(lia, draft, "card", framed())
    } else {
      restate(lia, draft, "card", component(framed(), []), `{}`)
    }

    release_notice(lia)
    expect outdated(lia, draft) == `[]` and publish(lia, draft).status() == 201
  })
}

test "a component is outdated even if the release has also put it in a cycle" with scenarios {
  with_draft(card_library(), (lia, draft) => {
    release(lia, [("chip", chip())])
    labeled = Override { target: "h/label", set: :text("Ajuda") }
    restate(lia, draft, "button", component([instance("h", "chip")], [labeled]), `{}`)
    release(lia, [("chip", component([botao(), instance("b", "button")]))])
    expect publish(lia, draft).text_at("error") == "outdated"
    expect publish_over(lia, draft, 3).text_at("error") == "contains_itself"
  })
}

// How a component was put in a draft. An older server saved a copy of the list with an unsent one.
type Sent = layers_only | unsent_copy | empty_list | list | replacements
data Drafted { parts: Parts, sent: Sent }
type Base = Int where 0 <= it <= 3

const names: List<Text> = ["c0", "c1", "c2", "c3"]

fn State.add_drafted(edit self, name: Str, layers: List<Layer>, sent: Sent) {
  overrides: List<Override> = if sent is :unsent_copy | :list {
    offer("l0/l0").overrides
  } else {
    []
  }

  @drafted.put(("d", name), Frozen.of(component(layers, overrides)))
  if sent is :layers_only | :unsent_copy | :replacements {
    @unsent_overrides.put(("d", name), Unsent {})
  }

  if sent == :replacements {
    @drafted_replacements.put(("d", name), json.decode<Replacements>(`{"l0":null}`))
  }
}

// A component's layers without any overrides, or none if these don't make a library that has it.
fn drawing_of(components: Components, name: Str) -> Expansion? {
  bare = Map.of_pairs(components.map((key, it) => (key, Frozen.of(component(it.layers)))))
  library = Library.of(bare) catch _ { return none }
  expand(library, try library.layers_of(name), [])
}

test "whatever is released, the paths that I wrote mean what they did at my base, or are outdated" (
  history: [[Parts?; 4]; 3],
  base: Base,
  drafted: [Drafted?; 4],
) {
  var state = empty_state(), parts: List<Parts?> = [none, none, none, none]
  for rewritten in history {
    parts = List.filled_by(4, at => rewritten[at] else parts[at])
    add_release(edit state, nested_library(parts))
  }

  state.drafts.put("d", Draft { title: "Mine", base })
  mine = components_in(nested_library(List.filled_by(4, at => drafted[at]?.parts else parts[at])))
  for at, name in names {
    if drafted[at] is some(it) { state.add_drafted(name, mine[name].layers, it.sent) }
  }

  released = List.filled_by(4, it => state.components_at(it))
  edits = Map.of_pairs(state.edits_in("d").map((name, it) => (name, it.saved)))
  changed = names.filter(
    name => [1, 2, 3].any(it => it > base and released[it].get(name) != released[it - 1].get(name))
  )
  (listed, at_base, at_latest) = (outdated_in(state, "d"), released[base], released[3])
  for at, name in names {
    has_paths = drafted[at]?.sent is some(:list | :replacements)
    drawings = [overlaid(at_latest, edits), at_latest].filter_map(it => drawing_of(it, name))
    inside = drawings.flat_map(it => it.filter_map((_, placed) => placed.layer.component()))
    expect listed.has(name)
      == (edits.has(name) and changed.any(it => it == name or (has_paths and inside.has(it))))

    // What matters is that a path leads to the layer that it led to, both before and after the
    // draft.
    if has_paths and not listed.has(name) {
      expect drawing_of(at_latest, name) == drawing_of(at_base, name)
      if drawing_of(overlaid(at_base, edits), name) is some(meant) {
        expect drawing_of(overlaid(at_latest, edits), name) == meant
      }
    }
  }
}
