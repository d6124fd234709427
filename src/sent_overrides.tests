// A list of overrides that's sent with a drafted component stays as it's written.
import server/scenarios
import ./design { Override }
import ./replies { overrides_in, own_outcomes }
import ./samples {
  card_labels, card_library, component, framed, hiding, icon_hidden, icon_reused, label_saying,
  swap, swapped, two_buttons,
}
import ./scenes { publish, release, release_notice, restate, send_layers, with_draft }

test "overrides that are sent are taken as written, even with replacements" with scenarios {
  with_draft(card_library(), (lia, draft) => {
    ok = Override { target: "pay/label", set: :text("OK") }
    card = component(two_buttons().layers, [ok])
    release(lia, [("card", card)])
    expect lia.put("{draft}/base", `{"release":2}`).status() == 200
    restate(lia, draft, "card", card, `{"pay":"cancel","cancel":"pay"}`)

    expect publish(lia, draft).status() == 201
    expect lia.get("/releases/3/components/card").text_at("overrides.0.target") == "pay/label"
  })
}

test "a copy of the released list isn't moved, and is listed as removed" with scenarios {
  with_draft(card_library(card_labels()), (lia, draft) => {
    restate(lia, draft, "card", component(swapped(), card_labels()), swap)
    expect own_outcomes(lia, draft) == "pay/label removed, cancel/label removed"
    expect overrides_in(lia.get("{draft}/components/card")) == card_labels()

    expect publish(lia, draft).status() == 201
    expect overrides_in(lia.get("/releases/2/components/card")) == card_labels()
  })
}

test "a sent list that hides the notice stays, and is listed as removed" with scenarios {
  with_draft(icon_hidden(), (lia, draft) => {
    send_layers(lia, draft, "button", icon_reused())
    restate(lia, draft, "card", component(framed(), hiding("pay/icon")), `{}`)
    expect own_outcomes(lia, draft) == "pay/icon removed"
    expect overrides_in(lia.get("{draft}/components/card")) == hiding("pay/icon")

    expect publish(lia, draft).status() == 201
    expect overrides_in(lia.get("/releases/2/components/card")) == hiding("pay/icon")
  })
}

test "a drafted card's conflicts are listed until a list is sent" with scenarios {
  with_draft(card_library(card_labels()), (lia, draft) => {
    send_layers(lia, draft, "button", label_saying("Continuar").layers)
    send_layers(lia, draft, "card", framed())
    expect own_outcomes(lia, draft)
      == "Confirmar conflict pay/label, Cancelar conflict cancel/label"
    for at in 0..2 {
      expect lia.get("{draft}/preview").text_at("components.0.changes.{at}.library_value.text")
        == "Continuar"
    }

    restate(lia, draft, "card", component(framed(), card_labels()), `{}`)
    expect own_outcomes(lia, draft) == ""
  })
}

test "a label whose layer has no replacement blocks the release, until a list is sent"
    with scenarios {
  with_draft(card_library(card_labels()), (lia, draft) => {
    (layers, replacements) = (two_buttons().layers, `{"pay/label":null}`)
    send_layers(lia, draft, "card", layers, replacements)
    expect own_outcomes(lia, draft) == "Confirmar lost, card blocked"
    expect overrides_in(lia.get("{draft}/components/card")) == card_labels()

    restate(lia, draft, "card", component(layers, card_labels()), replacements)
    expect own_outcomes(lia, draft) == "pay/label removed"
    send_layers(lia, draft, "card", layers, replacements)
    expect own_outcomes(lia, draft) == "pay/label removed"
  })
}

test "a list counts as sent until the card is taken out of the draft" with scenarios {
  with_draft(card_library(card_labels()), (lia, draft) => {
    send_layers(lia, draft, "card", swapped(), swap)
    restate(lia, draft, "card", component(swapped(), []), swap)
    send_layers(lia, draft, "card", swapped(), swap)
    expect own_outcomes(lia, draft) == "pay/label removed, cancel/label removed"

    expect lia.delete("{draft}/components/card").status() == 200
    send_layers(lia, draft, "card", swapped(), swap)
    expect own_outcomes(lia, draft) == "Confirmar moved cancel/label, Cancelar moved pay/label"
  })
}

test "a list that was sent doesn't follow another draft's release" with scenarios {
  with_draft(card_library(card_labels()), (lia, draft) => {
    restate(lia, draft, "card", component(framed(), card_labels()), `{}`)
    release_notice(lia)
    send_layers(lia, draft, "card", framed())
    expect own_outcomes(lia, draft) == "pay/main removed, cancel/main removed"
    expect overrides_in(lia.get("{draft}/components/card")) == card_labels()
  })
}
