import server/scenarios { Reply }
import ./samples {
  card_library, component, label_as, label_extracted, label_split, text_with, two_buttons,
}
import ./scenes { new_designer, restate, with_draft }

fn listed(page: Reply) -> Text {
  items = json.decode<List<Unmatched>>(page.json_at("items"))
  items.map(it => "{it.from} {it.status}").join(", ")
}

test "a layer is unmatched until its replacement is stated" with scenarios {
  with_draft(card_library() + [("text", text_with("value"))], (lia, draft) => {
    path = "{draft}/components/button/unmatched"
    restate(lia, draft, "button", label_extracted(), `{}`)
    expect lia.get(path).body
      == `{"items":[{"from":"label","status":"uncertain","candidates":["label/value"]}],"next":null}`
    expect new_designer("ana", "pix").get(path).status() == 403

    restate(
      lia,
      draft,
      "button",
      label_extracted(),
      each(`{"label":"label/value"}`, `{"label":null}`),
    )
    expect lia.get(path).body == `{"items":[],"next":null}`
  })
}

test "a new component has nothing unmatched, and one that isn't drafted has no list"
    with scenarios {
  with_draft(card_library(), (lia, draft) => {
    restate(lia, draft, "new", text_with("value"), `{}`)
    expect lia.get("{draft}/components/new/unmatched").body == `{"items":[],"next":null}`
    expect lia.get("{draft}/components/button/unmatched").status() == 404
    expect lia.get("/drafts/nope/components/new/unmatched").status() == 404
  })
}

test "layers that are lost by a null are left out, at any depth" with scenarios {
  with_draft(card_library(), (lia, draft) => {
    path = "{draft}/components/card/unmatched"
    restate(lia, draft, "card", two_buttons(), `{"pay":null}`)
    restate(lia, draft, "button", component(label_split().layers.filter(it => it.id != "bg")), `{}`)
    expect listed(lia.get(path)) == "cancel/bg lost, cancel/label ambiguous"

    restate(lia, draft, "button", label_split(), `{"bg":null}`)
    expect listed(lia.get(path)) == "cancel/label ambiguous"
  })
}

test "pages are in drawing order, and skip nothing if replacements are stated between them"
    with scenarios {
  with_draft(card_library(), (lia, draft) => {
    path = "{draft}/components/card/unmatched"
    restate(lia, draft, "button", label_as("title"), `{}`)
    restate(lia, draft, "card", two_buttons(), `{"pay":"cancel"}`)
    expect listed(lia.get(path)) == "cancel uncertain, cancel/bg uncertain, cancel/label uncertain"
    expect lia.get("{path}?from=nope").body == lia.get(path).body

    first = lia.get("{path}?limit=2")
    expect listed(first) == "cancel uncertain, cancel/bg uncertain"
    restate(lia, draft, "card", two_buttons(), `{"pay":"cancel","cancel/bg":"pay/bg"}`)
    second = lia.get("{path}?limit=1&from={first.text_at("next")}")
    expect listed(second) == "cancel/label uncertain" and second.json_at("next") == "null"
  })
}
