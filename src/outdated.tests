// A release that changes what's inside a drafted component can change what the draft's paths mean.
import server/scenarios { TestClient }
import ./design { Component, Layer, Override }
import ./own_overrides { framed, overrides_in, publish_over, release_notice, with_card }
import ./samples { botao, button_with, cancel_button, component, instance, layer, with_arrow }
import ./scenes { publish, release, restate, send_layers }

fn offer(target: Str) -> Component {
  component([instance("c", "card")], [Override { target, set: :text("Confirmar") }])
}

fn outdated(lia: TestClient, draft: Str) -> Text { lia.get("{draft}/preview").json_at("outdated") }

test "a list that I sent is outdated once a release gives its layer's id to a notice"
    with scenarios {
  with_card([], (lia, draft) => {
    restate(lia, draft, "offer", offer("c/pay/label"), `{}`)
    release_notice(lia)
    for target in ["c/pay/label", "c/pay/main"] {
      restate(lia, draft, "offer", offer(target), `{}`)
      expect outdated(lia, draft) == `["offer"]`
      refused = publish(lia, draft)
      expect refused.status() == 409 and refused.text_at("error") == "outdated"
    }

    expect publish_over(lia, draft, 2).status() == 201
    expect overrides_in(lia.get("/releases/3/components/offer")) == offer("c/pay/main").overrides
  })
}

test "moving the base of an outdated draft rewrites nothing" with scenarios {
  with_card([], (lia, draft) => {
    restate(lia, draft, "offer", offer("c/pay/label"), `{}`)
    release_notice(lia)
    expect outdated(lia, draft) == `["offer"]`
    expect publish_over(lia, draft, 2).status() == 201
    expect overrides_in(lia.get("/releases/3/components/offer")) == offer("c/pay/label").overrides
  })
}

test "my replacements are outdated once a release gives their layer's id to a notice"
    with scenarios {
  with_card([], (lia, draft) => {
    // Without "cancel", only the released card has a button.
    title = layer("title", "Title", :text("Botão"))
    layers: List<Layer> = if each(true, false) { [title, cancel_button()] } else { [title] }
    send_layers(lia, draft, "card", layers, `{"pay/label":"title"}`)
    release_notice(lia)
    expect outdated(lia, draft) == `["card"]` and publish(lia, draft).text_at("error") == "outdated"
  })
}

test "a list that I sent is outdated by any change inside its component, and by no other"
    with scenarios {
  with_card([], (lia, draft) => {
    restate(lia, draft, "offer", offer("c/pay/label"), `{}`)
    release(lia, [("chip", component([botao()]))])
    expect outdated(lia, draft) == `[]`

    release(lia, [
      ("button", with_arrow(button_with(Layer { ..botao(), content: :text("Continuar") }))),
    ])
    expect outdated(lia, draft) == `["offer"]`
  })
}

test "a card for which I wrote no paths isn't outdated by a change to its buttons" with scenarios {
  with_card([], (lia, draft) => {
    if each(true, false) {
      send_layers(lia, draft, "card", framed())
    } else {
      restate(lia, draft, "card", component(framed(), []), `{}`)
    }

    release_notice(lia)
    expect outdated(lia, draft) == `[]` and publish(lia, draft).status() == 201
  })
}
