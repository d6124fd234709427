import tasks
import server/scenarios
import ./design { Component, Layer, Override }
import ./samples { SketchId, Version, component, components_of, instance, layer }
import ./scenes { draft_of, new_maintainer, sign_up, stating, with_server }

fn button(label_id: Str) -> Component { component([layer(label_id, "Label", :text("Botão"))]) }

fn card(target: Str) -> Component {
  component([instance("ok", "button")], [Override { target, set: :text("Pagar") }])
}

test "a release carries components' overrides, and leaves earlier releases alone" with scenarios {
  with_server(() => {
    lia = new_maintainer("lia")
    scenes.release(lia, [
      ("button", button("label")),
      ("card", card("ok/label")),
      ("icon", component([])),
    ])
    scenes.release(lia, [("button", button("new"))])

    expect lia.get("/releases/1/components/card").body == stating(card("ok/label"), `{}`)
    expect lia.get("/releases/2/components/card").body == stating(card("ok/new"), `{}`)
    expect lia.get("/releases").json_at("items.0.components") == `{"button":2,"card":2,"icon":1}`
    expect lia.get("/releases/3").status() == 404
    expect sign_up("stranger").client.get("/releases/1").status() == 403
  })
}

test "a draft isn't released if it's empty, edited unseen or strands an override" with scenarios {
  with_server(() => {
    lia = new_maintainer("lia")
    scenes.release(lia, [("button", button("label")), ("card", card("ok/label"))])
    expect scenes.publish(lia, draft_of(lia, [])).text_at("error") == "nothing_to_release"

    draft = draft_of(lia, [("button", component([]))])
    expect lia.post("{draft}/publish", `{"revision":1}`).text_at("error") == "stale_revision"
    expect scenes.publish(lia, draft).text_at("error") == "blocked"

    plain_card = json.encode(component([instance("ok", "button")]))
    expect lia.put("{draft}/components/card", plain_card).status() == 200
    for _ in 0..2 {
      sent = lia.with_header("idempotency-key", "k").post("{draft}/publish", `{"revision":3}`)
      expect sent.int_at("number") == 2
    }
  })
}

test "two drafts that only make a cycle together can't both be released" with scenarios {
  with_server(() => {
    lia = new_maintainer("lia")
    scenes.release(lia, [("a", component([])), ("b", component([]))])
    drafts = [
      draft_of(lia, [("a", component([instance("i", "b")]))]),
      draft_of(lia, [("b", component([instance("i", "a")]))]),
    ]

    statuses =
      simulate(only: [], () => tasks.map_index(2, i => scenes.publish(lia, drafts[i]).status()))
    expect statuses.count(status => status == 201) == 1
    loser = drafts[if statuses[0] == 201 { 1 } else { 0 }]
    expect scenes.publish(lia, loser).text_at("error") == "contains_itself"
  })
}

test "a draft doesn't overwrite a component that was released after it began" with scenarios {
  with_server(() => {
    lia = new_maintainer("lia")
    draft = draft_of(lia, [("button", button("mine"))])
    scenes.release(lia, [("button", button("theirs"))])
    expect scenes.publish(lia, draft).text_at("error") == "outdated"

    expect lia.put("{draft}/base", `{"release":2}`).status() == 422
    expect lia.put("{draft}/base", `{"release":1}`).int_at("base") == 1
    expect scenes.publish(lia, draft).int_at("number") == 2
  })
}

test "a component that's rewritten with just its layers keeps its overrides" with scenarios {
  with_server(() => {
    lia = new_maintainer("lia")
    scenes.release(lia, [("button", button("label")), ("card", card("ok/label"))])
    wrapped: List<Layer> = [
      layer("row", "Row", :frame),
      layer("ok", "ok", :instance("button"), "row"),
    ]
    draft = draft_of(lia, [])
    expect lia.put("{draft}/components/card", json.object().put("layers", wrapped).finish())
        .status()
      == 200
    expect scenes.publish(lia, draft).status() == 201
    expect lia.get("/releases/2/components/card").body
      == stating(component(wrapped, card("ok/label").overrides), `{}`)
  })
}

test "a preview lists an override that the draft takes out of a component" with scenarios {
  with_server(() => {
    lia = new_maintainer("lia")
    scenes.release(lia, [("button", button("label")), ("card", card("ok/label"))])
    draft = draft_of(lia, [("card", component([instance("ok", "button")]))])
    expect lia.get("{draft}/preview").json_at("components.0.removed")
      == json.encode(card("ok/label").overrides)
    expect scenes.publish(lia, draft).status() == 201
  })
}

// How a draft treats the card. `kept` picks which of its overrides are sent with its layers.
type Rewrite = untouched | layers_only | with_overrides(kept: Set<SketchId>)

// The version's components, with a color of its own on each layer inside the card's buttons.
fn with_overridden_card(version: Version) -> (Component, Component) {
  drawn = components_of(version)
  (inner, layers) = (drawn["button"].value, drawn["card"].layers + [instance("ok", "button")])
  overrides = layers.filter(it => it.component() is not none).flat_map(outer => {
    inner.layers.map(it => Override {
      target: "{outer.id}/{it.id}",
      set: :color("of {outer.id}/{it.id}"),
    })
  })

  (inner, component(layers, overrides))
}

test "whatever a draft does, each override in a component is released or listed in the preview" (
  first: Version,
  second: Version,
  rewrite: Rewrite,
) with scenarios {
  with_server(() => {
    lia = scenes.log_in("root")
    ((old_button, old_card), (new_button, new_card)) =
      (with_overridden_card(first), with_overridden_card(second))
    scenes.release(lia, [("button", old_button), ("card", old_card)])
    draft = draft_of(lia, [("button", new_button), ("chip", component([]))])

    var sent = old_card.overrides
    if rewrite is not :untouched {
      var body = json.object().put("layers", new_card.layers)
      if rewrite is :with_overrides(kept) {
        sent = kept.filter_map(at => old_card.overrides.get(at))
        body = body.put("overrides", sent)
      }

      expect lia.put("{draft}/components/card", body.finish()).status() == 200
    }

    preview = lia.get("{draft}/preview")
    is_released = scenes.publish(lia, draft).status() == 201
    expect is_released == (preview.int_at("blocked.size") == 0)

    released = lia.get("/releases/2/components/card").body
    for override in old_card.overrides {
      value = json.encode(override.set)
      if is_released { expect released.contains(value) == sent.has(override) }
      if not sent.has(override) { expect preview.body.contains(value) }
    }
  })
}
