import json
import server/scenarios { Reply }
import ./checkouts { Checkout, with_checkout }
import ./design { Layer, Override }
import ./replies { screen_outcomes }
import ./samples {
  botao, button_with, card_library, component, label_as, label_extracted, label_rebuilt,
  label_split, layer, text_with, two_buttons,
}
import ./scenes { draft_of, publish, release, restate, stating, with_draft }

fn bad_key(reply: Reply) -> Text {
  expect reply.status() == 422 and reply.text_at("error") == "bad_replacement"
  reply.text_at("at")
}

test "a drafted component keeps its replacements until it's sent others or taken out"
    with scenarios {
  with_draft(card_library() + [("text", text_with("value"))], (lia, draft) => {
    (path, entries) = ("{draft}/components/button", `{"label":"label/value","bg":null}`)
    restate(lia, draft, "button", label_extracted(), entries)
    expect lia.put(path, json.encode(label_extracted())).status() == 200
    expect lia.get(path).body == stating(label_extracted(), entries)

    other = draft_of(lia, [("button", label_extracted())])
    expect lia.get("{other}/components/button").json_at("replacements") == `{}`

    if each(true, false) {
      restate(lia, draft, "button", label_extracted(), `{}`)
    } else {
      expect lia.delete(path).status() == 200
      expect lia.put(path, json.encode(label_extracted())).status() == 200
    }

    expect lia.get(path).json_at("replacements") == `{}`
  })
}

test "a missing layer, a change of kind or a shared replacement is a flaw" with scenarios {
  with_draft(card_library(), (lia, draft) => {
    for (name, drafted, entries, key) in [
      ("button", label_as("label"), `{"nope":"label"}`, "nope"),
      ("button", label_as("label"), `{"nope":null}`, "nope"),
      ("button", label_as("label"), `{"nope":"nope"}`, "nope"),
      ("button", label_as("label"), `{"label":"nope"}`, "label"),
      ("button", label_as("label"), `{"label":"bg"}`, "label"),
      ("button", label_as("title"), `{"title":"title"}`, "title"),
      ("card", two_buttons(), `{"pay":"pay","cancel":"pay"}`, "cancel"),
      ("card", two_buttons(), `{"pay/label/value":null}`, "pay/label/value"),
      ("new", label_as("label"), `{"label":"label"}`, "label"),
    ] {
      expect bad_key(lia.put("{draft}/components/{name}", stating(drafted, entries))) == key
    }

    expect lia.get(draft).int_at("revision") == 1
  })
}

fn nulls(count: Size) -> Text {
  "\{" + List.filled_by(count, i => "\"l{i}\":null").join(",") + "}"
}

test "a malformed path or over 200 replacements is a bad request" with scenarios {
  with_draft(card_library(), (lia, draft) => {
    path = "{draft}/components/button"
    malformed: List<Text> = [
      `{"label":"a//b"}`,
      `{"label":""}`,
      `{"a//b":"label"}`,
      `{"Label":null}`,
      `{"label":1}`,
      `[]`,
      "null",
      nulls(201),
    ]
    for entries in malformed {
      expect lia.put(path, stating(label_as("label"), entries)).status() == 400
    }

    expect bad_key(lia.put(path, stating(label_as("label"), nulls(200)))) == "l0"
    expect lia.get(draft).int_at("revision") == 1
  })
}

test "an edit that spoils another component's replacement is refused" with scenarios {
  with_draft(card_library() + [("text", text_with("value"))], (lia, draft) => {
    text = "{draft}/components/text"
    restate(lia, draft, "button", label_extracted(), `{"label":"label/value"}`)
    expect bad_key(lia.put(text, json.encode(text_with("words")))) == "label"
    expect lia.get(draft).int_at("revision") == 2

    restate(lia, draft, "card", two_buttons(), `{"pay/label":"pay/label/value"}`)
    expect bad_key(lia.delete("{draft}/components/button")) == "pay/label"
  })
}

test "a newer release can spoil a replacement, until the draft is mended" with scenarios {
  with_draft(card_library(), (lia, draft) => {
    restate(lia, draft, "card", two_buttons(), `{"pay/label":"cancel/label"}`)
    release(lia, [("button", label_as("title"))])
    expect publish(lia, draft).text_at("error") == "outdated"

    expect lia.put("{draft}/base", `{"release":2}`).status() == 200
    for reply in [
      lia.get("{draft}/components/card/unmatched"),
      lia.get("{draft}/preview"),
      lia.get("{draft}/preview/screens"),
      publish(lia, draft),
    ] {
      expect bad_key(reply) == "pay/label"
    }

    restate(lia, draft, "card", two_buttons(), `{"pay/title":"cancel/title"}`)
    expect publish(lia, draft).status() == 201
  })
}

test "replacements are a change by themselves, and belong to their one release" with scenarios {
  with_draft(card_library(), (lia, draft) => {
    other = draft_of(lia, [("button", label_as("title"))])
    restate(lia, draft, "button", label_as("label"), `{"label":null}`)
    restate(lia, draft, "card", two_buttons(), `{}`)
    expect lia.get("{draft}/preview").json_at("changed") == `["button"]`
    expect publish(lia, draft).int_at("components.button") == 2
    expect lia.get("{other}/preview").json_at("outdated") == `["button"]`

    release(lia, [("new", text_with("value")), ("button", label_as("label"))])
    for (number, entries) in [(1, `{}`), (2, `{"label":null}`), (3, `{}`)] {
      expect lia.get("/releases/{number}/components/button").body
        == stating(label_as("label"), entries)
    }
  })
}

test "overrides follow a label into a text component, once their team adopts" with scenarios {
  with_draft(card_library() + [("text", text_with("value"))], (lia, draft) => {
    checkout = Checkout()
    restate(lia, draft, "button", label_extracted(), `{"label":"label/value"}`)
    expect screen_outcomes(lia.get("{draft}/preview/screens"))
      == "Pagar moved c/pay/label/value, Voltar moved c/cancel/label/value"

    expect publish(lia, draft).status() == 201
    expect checkout.saying("Pagar") == ["c/pay/label"]
    checkout.adopt(2)
    expect checkout.saying("Pagar") == ["c/pay/label/value"]
  })
}

test "overrides leave a label whose id is reused" with scenarios {
  with_draft(card_library(), (lia, draft) => {
    _ = Checkout()
    legal = button_with(Layer { ..botao(), name: "Legal" })
    button = component(legal.layers + [layer("main", "Label", :text("Continuar"))])
    restate(lia, draft, "button", button, `{"label":"main"}`)
    preview = lia.get("{draft}/preview/screens")
    expect screen_outcomes(preview) == "Pagar conflict c/pay/main, Voltar conflict c/cancel/main"
    expect preview.text_at("items.0.changes.{each(0, 1)}.library_value.text") == "Continuar"

    restate(lia, draft, "button", button, `{"label":null}`)
    expect screen_outcomes(lia.get("{draft}/preview/screens")) == "Pagar lost, Voltar lost"
  })
}

test "overrides go with a listed button, and give way to one that takes their button's place"
    with scenarios {
  with_draft(card_library(), (lia, draft) => {
    _ = Checkout()
    restate(lia, draft, "button", label_as("title"), `{}`)
    restate(lia, draft, "card", two_buttons(), `{"pay":"cancel","cancel":"pay"}`)
    expect screen_outcomes(lia.get("{draft}/preview/screens"))
      == "Pagar moved c/cancel/title, Voltar moved c/pay/title"

    restate(lia, draft, "card", two_buttons(), `{"pay":"cancel"}`)
    expect screen_outcomes(lia.get("{draft}/preview/screens"))
      == "Pagar moved c/cancel/title, Voltar uncertain c/cancel/title"
  })
}

test "a replacement settles a tie, and the card's wins over the button's" with scenarios {
  with_draft(card_library(), (lia, draft) => {
    _ = Checkout()
    restate(lia, draft, "button", label_split(), `{"label":"top"}`)
    expect screen_outcomes(lia.get("{draft}/preview/screens"))
      == "Pagar moved c/pay/top, Voltar moved c/cancel/top"

    restate(lia, draft, "card", two_buttons(), `{"pay/label":"pay/bottom"}`)
    expect screen_outcomes(lia.get("{draft}/preview/screens"))
      == "Pagar moved c/pay/bottom, Voltar moved c/cancel/top"
  })
}

test "a replacement only conflicts where the value that was overridden has changed" with scenarios {
  with_draft(card_library(), (lia, draft) => {
    ok = Override { target: "pay/label", set: :text("OK") }
    release(lia, [("card", component(two_buttons().layers, [ok]))])
    _ = Checkout()
    restate(lia, draft, "button", label_rebuilt("Continuar"), `{"label":"rotulo"}`)
    expect screen_outcomes(lia.get("{draft}/preview/screens"))
      == "Pagar moved c/pay/rotulo, Voltar conflict c/cancel/rotulo"
  })
}

test "skipping a release doesn't skip its replacements" with scenarios {
  with_checkout((lia, checkout) => {
    release(lia, [("button", label_as("title"))])
    (draft, layers) = (draft_of(lia, []), label_rebuilt("Botão").layers + [botao()])
    restate(lia, draft, "button", component(layers), `{"title":"rotulo"}`)
    expect publish(lia, draft).status() == 201
    release(lia, [
      ("button", component([layers[0], Layer { ..layers[1], id: "caption" }, layers[2]])),
    ])

    preview = lia.get("/teams/pix/preview/4/screens")
    expect screen_outcomes(preview) == "Pagar moved c/pay/caption, Voltar moved c/cancel/caption"
    expect preview.text_at("items.0.changes.0.from") == "c/pay/label"
    checkout.adopt(4)
    expect checkout.saying("Pagar") == ["c/pay/caption"]
  })
}

test "a release's replacements aren't applied again to a screen that's on it" with scenarios {
  with_draft(card_library(), (lia, draft) => {
    checkout = Checkout()
    restate(lia, draft, "card", two_buttons(), `{"pay":"cancel","cancel":"pay"}`)
    expect publish(lia, draft).status() == 201
    checkout.adopt(2)
    expect lia.get(checkout.path.replace("/screens/", "/preview/2/screens/")).body
      == lia.get("{checkout.path}/rendered").body

    release(lia, [("new", text_with("value"))])
    checkout.adopt(3)
    expect checkout.saying("Pagar") == ["c/cancel/label"]
  })
}

test "a waiting override's candidates are replaced, whether or not its team stopped for the tie"
    with scenarios {
  with_checkout((lia, prompt) => {
    late = Checkout("boleto")
    release(lia, [("button", label_split())])
    prompt.adopt(2)
    draft = draft_of(lia, [])
    restate(lia, draft, "button", label_rebuilt("Continuar"), `{"top":"rotulo","bottom":null}`)
    expect publish(lia, draft).status() == 201

    for checkout in [prompt, late] {
      checkout.adopt(3)
      expect checkout.saying("Pagar").is_empty()
      expect lia.get(checkout.path).json_at("unresolved.0.doubt")
        == `{"reason":"ambiguous","candidates":["c/pay/rotulo"]}`
    }
  })
}
