import server/scenarios
import ./design { Layer, Override }
import ./samples {
  Few, botao, cancel_button, card_library, chip, component, instance, layer, pay_button,
}
import ./scenes { draft_of, new_maintainer, sign_up, stating, with_server }

fn button() -> Component { component([layer("label", "Label", :text("Botão"))]) }

test "a maintainer drafts components, and takes them back" with scenarios {
  with_server(() => {
    lia = new_maintainer("lia")
    expect sign_up("ana").client.post("/drafts", `{"title":"Mine"}`).status() == 403

    draft = draft_of(lia, [("button", button()), ("card", component([instance("ok", "button")]))])
    expect lia.get(draft).json_at("components") == `["button","card"]`
    expect lia.get("/drafts").int_at("items.0.revision") == 3
    expect lia.get("{draft}/components/button").body == stating(button(), `{}`)

    expect lia.delete("{draft}/components/button").text_at("error") == "unknown_component"
    expect lia.delete("{draft}/components/card").json_at("components") == `["button"]`
    expect lia.delete(draft).status() == 204
    expect lia.get("{draft}/components/button").status() == 404
    expect lia.put("{draft}/components/button", json.encode(button())).status() == 404
  })
}

test "an edit that makes a cycle is refused, and changes nothing" with scenarios {
  with_server(() => {
    lia = new_maintainer("lia")
    draft = draft_of(lia, [("button", button()), ("card", component([instance("ok", "button")]))])
    refused = lia.put("{draft}/components/button", json.encode(component([instance("c", "card")])))
    expect refused.status() == 422 and refused.text_at("error") == "contains_itself"
    expect refused.text_at("at") == "button > card > button"
    expect lia.get("{draft}/components/button").body == stating(button(), `{}`)
  })
}

test "there's a limit on open drafts" with scenarios {
  with_server(() => {
    lia = new_maintainer("lia")
    for _ in 0..100 { _ = draft_of(lia, []) }
    expect lia.post("/drafts", `{"title":"More"}`).text_at("error") == "too_many_drafts"
  })
}

test "a draft that a release has given two cycles can be mended one at a time" with scenarios {
  with_server(() => {
    (lia, empty) = (new_maintainer("lia"), component([]))
    scenes.release(lia, [("a", empty), ("b", empty), ("c", empty)])
    holds_c = component([instance("c", "c")])
    draft = draft_of(lia, [("a", holds_c), ("b", holds_c)])
    scenes.release(lia, [("c", component([instance("a", "a"), instance("b", "b")]))])

    expect lia.put("{draft}/components/d", json.encode(empty)).text_at("error") == "contains_itself"
    expect lia.put("{draft}/components/a", json.encode(button())).status() == 200
    expect scenes.publish(lia, draft).text_at("error") == "contains_itself"
    expect lia.delete("{draft}/components/b").status() == 200
    expect scenes.publish(lia, draft).status() == 201
  })
}

test "sending just a component's layers keeps the overrides that the draft gave it" with scenarios {
  with_server(() => {
    lia = new_maintainer("lia")
    card =
      component([instance("ok", "button")], [Override { target: "ok/label", set: :hidden(true) }])
    draft = draft_of(lia, [("button", button()), ("card", card)])
    expect lia.put("{draft}/components/card", `{"layers":[],"overrides":null}`).status() == 400
    expect lia.put("{draft}/components/card", `{"layers":[]}`).status() == 200
    expect lia.get("{draft}/components/card").body == stating(component([], card.overrides), `{}`)
    expect lia.get("{draft}/preview").json_at("blocked") == `["card"]`
  })
}

test "a draft that a release has given a flaw still refuses a component that contains itself"
    with scenarios {
  with_server(() => {
    lia = new_maintainer("lia")
    scenes.release(lia, card_library() + [("chip", chip())])
    first = draft_of(lia, [("button", component([botao(), instance("chip", "chip")]))])
    card = component([Layer { ..pay_button(), name: "Pay now" }, cancel_button()])
    holding_button = component([botao(), instance("button", "button")])
    second = draft_of(lia, [("chip", holding_button), ("card", card)])
    expect scenes.publish(lia, first).status() == 201

    path = "{second}/components/card"
    refused = lia.put(path, json.encode(component(card.layers + [instance("again", "card")])))
    expect refused.status() == 422 and refused.text_at("error") == "contains_itself"
    expect refused.text_at("at") == "card > card"
    expect lia.get(second).int_at("revision") == 3 and lia.get(path).body == stating(card, `{}`)

    renamed = component([card.layers[0], Layer { ..cancel_button(), name: "Go back" }])
    expect lia.put(path, json.encode(renamed)).status() == 200
    expect lia.delete("{second}/components/chip").status() == 200
    expect scenes.publish(lia, second).status() == 201
  })
}

test "a component isn't taken out of a flawed draft if its released version is in a cycle"
    with scenarios {
  with_server(() => {
    (lia, empty) = (new_maintainer("lia"), component([]))
    (holds_a, holds_b) = (component([instance("i", "a")]), component([instance("i", "b")]))
    scenes.release(lia, [("b", empty), ("a", holds_b), ("x", empty), ("y", empty)])
    draft = draft_of(lia, [("a", empty), ("b", holds_a), ("x", component([instance("i", "y")]))])
    scenes.release(lia, [("y", component([instance("i", "x")]))])

    refused = lia.delete("{draft}/components/a")
    expect refused.status() == 422 and refused.text_at("at") == "a > b > a"
    expect lia.get(draft).json_at("components") == `["a","b","x"]`
  })
}

// A component is written with instances of these, or else is taken out. Only c0 to c2 are known.
type Held = Int where 0 <= it < 4
data Edit { name: Few, holds: Set<Held>?, is_released: Bool }

// What each of the known components holds.
type Holdings = Map<Int, Set<Held>>

fn is_in_cycle(holdings: Holdings, name: Int) -> Bool {
  var inside = holdings[name].keys()
  for _ in 0..holdings.size {
    inside += inside.flat_map(it => holdings.get(it)?.keys() else [])
  }

  inside.any(it => it == name)
}

fn is_flawed(holdings: Holdings) -> Bool {
  holdings.any((name, holds) => holds.has(3) or is_in_cycle(holdings, name))
}

fn with_drafted(take released: Holdings, drafted: Holdings) -> Holdings {
  for name, holds in drafted { released[name] = holds }
  released
}

fn holding(holds: Set<Held>) -> Component { component(holds.map(it => instance("i{it}", "c{it}"))) }

// Chance seldom gives a draft a cycle, so it begins with one that a release has made.
fn flawed_start() -> List<Edit> {
  [
    Edit { name: 0, holds: Set(), is_released: false },
    Edit { name: 1, holds: Set.of([2]), is_released: false },
    Edit { name: 2, holds: Set.of([1]), is_released: true },
  ]
}

test "whatever is released meanwhile, no edit leaves its component in a cycle, and repairs work" (
  edits: [Edit; 12],
) with scenarios {
  with_server(() => {
    lia = scenes.log_in("root")
    var released: Holdings = Map.of_pairs([(0, Set<Held>()), (1, Set<Held>()), (2, Set<Held>())])
    var drafted = Holdings()
    scenes.release(lia, ["c0", "c1", "c2"].map(name => (name, component([]))))
    draft = draft_of(lia, [])
    for Edit { name, holds, is_released } in flawed_start() + edits[..] {
      if is_released {
        next = with_drafted(released, Map.of_pairs([(name, holds else Set())]))
        if next == released or is_flawed(next) { continue }

        scenes.release(lia, [("c{name}", holding(next[name]))])
        released = next
        continue
      }

      if holds is none and not drafted.has(name) { continue }

      (path, before) = ("{draft}/components/c{name}", lia.get(draft).body)
      var edited = copy drafted
      reply = if holds is some(some_holds) {
        edited[name] = some_holds
        lia.put(path, json.encode(holding(some_holds)))
      } else {
        _ = edited.swap_remove(name)
        lia.delete(path)
      }

      after = with_drafted(released, edited)
      is_repair = drafted.has(name) and is_flawed(with_drafted(released, drafted))
      if is_in_cycle(after, name) or (is_flawed(after) and not is_repair) {
        expect reply.status() == 422 and lia.get(draft).body == before
        if is_in_cycle(after, name) { expect reply.text_at("error") == "contains_itself" }
      } else {
        expect reply.status() == 200
        drafted = edited
      }
    }
  })
}
