// Until it's sent a list, a drafted component has the overrides of whichever release is the latest.
import json
import server/scenarios
import ./design { Layer, Override }
import ./replies { overrides_in, own_outcomes }
import ./samples {
  botao, button_with, card_labels, card_library, component, framed, instance, swap, swapped,
  text_with, two_buttons,
}
import ./scenes {
  draft_of, new_maintainer, publish, publish_over, release, release_notice, send_layers, with_draft,
  with_server,
}

test "the card's labels are the latest release's, whether or not a replacement is stated"
    with scenarios {
  with_draft(card_library(card_labels()), (lia, draft) => {
    send_layers(lia, draft, "card", swapped(), swap)
    reworded: List<Override> = [Override { target: "pay/label", set: :text("Enviar") }]
    release(lia, [("card", component(two_buttons().layers, reworded))])
    expect own_outcomes(lia, draft) == "Enviar moved cancel/label"
    expect overrides_in(lia.get("{draft}/components/card"))
      == [Override { ..reworded[0], target: "cancel/label" }]

    send_layers(lia, draft, "card", swapped())
    expect own_outcomes(lia, draft) == ""
    expect overrides_in(lia.get("{draft}/components/card")) == reworded
  })
}

test "a drafted card's label follows a replacement that another draft has released" with scenarios {
  confirmar = card_labels()[0]
  with_draft(card_library([confirmar]), (lia, draft) => {
    layers_only = json.object().put("layers", framed()).finish()
    expect lia.put("{draft}/components/card", layers_only).status() == 200
    release_notice(lia)

    moved: List<Override> = [Override { ..confirmar, target: "pay/main" }]
    expect lia.get("{draft}/preview").json_at("outdated") == `["card"]`
    expect publish(lia, draft).text_at("error") == "outdated"
    expect overrides_in(lia.get("{draft}/components/card")) == moved
    expect own_outcomes(lia, draft) == ""

    expect publish_over(lia, draft, 2).status() == 201
    expect overrides_in(lia.get("/releases/3/components/card")) == moved
  })
}

test "a newly released label blocks the release if the drafted card hasn't its path"
    with scenarios {
  with_draft(card_library(card_labels()), (lia, draft) => {
    send_layers(lia, draft, "card", framed())
    labels = card_labels() + [Override { target: "help/label", set: :text("Ajuda") }]
    card = component(two_buttons().layers + [instance("help", "button")], labels)
    release(lia, [("card", card), ("text", text_with("value"))])

    // A replacement for a component that the card doesn't hold makes no difference.
    if each(true, false) {
      send_layers(lia, draft, "text", text_with("words").layers, `{"value":"words"}`)
    }

    expect own_outcomes(lia, draft) == "Ajuda lost, card blocked"
    expect overrides_in(lia.get("{draft}/components/card")) == labels
    expect publish_over(lia, draft, 2).text_at("error") == "blocked"
  })
}

test "a new component has no overrides, until another draft releases one of its name"
    with scenarios {
  with_server(() => {
    lia = new_maintainer("lia")
    draft = draft_of(lia, [("button", button_with(botao()))])
    send_layers(lia, draft, "card", framed())
    expect overrides_in(lia.get("{draft}/components/card")).is_empty()

    release(lia, card_library(card_labels()))
    expect overrides_in(lia.get("{draft}/components/card")) == card_labels()
    expect publish_over(lia, draft, 1).status() == 201
    expect overrides_in(lia.get("/releases/2/components/card")) == card_labels()
  })
}

test "while the draft has a flaw, the card is read with its labels at their released targets"
    with scenarios {
  with_draft(card_library(card_labels()), (lia, draft) => {
    send_layers(lia, draft, "card", swapped(), `{"pay":"cancel","cancel":"pay","pay/bg":null}`)
    release(lia, [("button", component([Layer { ..botao(), id: "title" }]))])
    expect lia.get("{draft}/preview").text_at("error") == "bad_replacement"
    expect overrides_in(lia.get("{draft}/components/card"))
      == card_labels("pay/title", "cancel/title")

    send_layers(lia, draft, "card", swapped(), swap)
    expect overrides_in(lia.get("{draft}/components/card"))
      == card_labels("cancel/title", "pay/title")
  })
}
