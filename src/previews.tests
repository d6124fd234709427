import server/scenarios { Reply, TestClient }
import ./checkouts { with_checkout }
import ./design { Component, Layer, Override }
import ./replies { changes_in, outcome, refusal }
import ./samples {
  botao, button_with, cancel_button, card_library, chip, component, green_background, instance,
  label_as, label_saying, layer, pay_button, screen_labels, wrapped_buttons,
}
import ./scenes {
  draft_of, new_designer, new_maintainer, new_screen, publish, release, restate, with_server,
}

fn old_receipt() -> Component {
  component([
    layer("title", "Title", :text("Comprovante")),
    layer("amount", "Amount", :text("R$ 0,00")),
    layer("logo", "Logo", :icon("bank")),
    layer("terms", "Terms", :text("Termos")),
    layer("action", "Action", :text("Compartilhar")),
    layer("seal", "Seal", :icon("check")),
  ])
}

// The amount is wrapped, the logo replaced, the terms reworded, the action split and the seal gone.
fn new_receipt() -> Component {
  component([
    layer("title", "Title", :text("Comprovante")),
    layer("box", "Box", :frame),
    layer("amount", "Total", :text("R$ 0,00"), "box"),
    layer("brand", "Logo", :icon("bank")),
    layer("terms", "Terms", :text("Novos termos")),
    layer("share", "Action", :text("Compartilhar")),
    layer("save", "Action", :text("Compartilhar")),
  ])
}

fn customized() -> List<Override> {
  [
    Override { target: "r/title", set: :text("Pix enviado") },
    Override { target: "r/amount", set: :color("green") },
    Override { target: "r/logo", set: :icon("pix") },
    Override { target: "r/terms", set: :text("Termos do Pix") },
    Override { target: "r/action", set: :text("Enviar") },
    Override { target: "r/seal", set: :hidden(true) },
  ]
}

fn column(reply: Reply, list: Str, field: Str) -> List<Text> {
  List.filled_by(reply.int_at("{list}.size"), i => reply.text_at("{list}.{i}.{field}"))
}

test "a draft's preview, the release's preview and the adoption all agree" with scenarios {
  with_server(() => {
    (lia, ana) = (new_maintainer("lia"), new_designer("ana", "pix"))
    release(lia, [("receipt", old_receipt())])
    screen = new_screen(ana, "pix", [instance("r", "receipt")], customized())
    saved = ana.get(screen)
    id = saved.text_at("id")

    draft = draft_of(lia, [("receipt", new_receipt())])
    preview = lia.get("{draft}/preview/screens")
    expect column(preview, "items.0.changes", "status")
      == ["kept", "moved", "moved", "conflict", "ambiguous", "lost"]
    expect preview.text_at("items.0.changes.1.to_location") == "Box / Total"
    expect preview.text_at("items.0.changes.2.to") == "r/brand"
    expect preview.text_at("items.0.changes.3.library_value.text") == "Novos termos"
    picture = lia.get("{draft}/preview/screens/pix/{id}").body
    expect ["Pix enviado", "green", "Termos do Pix"].all(value => picture.contains(value))

    expect publish(lia, draft).status() == 201
    expect ana.get("/teams/pix/preview/2/screens").body == preview.body
    expect ana.get("/teams/pix/preview/2/screens/{id}").body == picture
    expect ana.get(screen).body == saved.body

    expect ana.post("/teams/pix/adopt", `{"release":2}`).status() == 200
    expect ana.get("{screen}/rendered").body == picture
    adopted = ana.get(screen)
    expect column(adopted, "unresolved", "doubt.reason") == ["conflict", "ambiguous", "lost"]
    expect column(adopted, "overrides", "id") + column(adopted, "unresolved", "id")
      == column(saved, "overrides", "id")
    expect ana.get("/teams/pix/preview/2/screens").int_at("items.size") == 0
    expect ana.get("/teams/pix/preview/1/screens/{id}").status() == 409
  })
}

test "a draft's preview covers every team's screens, and names the components that block it"
    with scenarios {
  with_server(() => {
    lia = new_maintainer("lia")
    sheet = component([instance("r", "receipt")], customized())
    release(lia, [("receipt", old_receipt()), ("sheet", sheet)])
    for team in ["cards", "pix"] {
      _ = new_screen(new_designer("of-{team}", team), team, [instance("s", "sheet")], [])
    }

    draft = draft_of(lia, [("receipt", new_receipt())])
    preview = lia.get("{draft}/preview")
    expect preview.json_at("blocked") == `["sheet"]`
    expect column(preview, "components.0.changes", "status")
      == ["moved", "moved", "conflict", "ambiguous", "lost"]

    first = lia.get("{draft}/preview/screens?limit=1")
    second = lia.get("{draft}/preview/screens?from={first.text_at("next").percent_encode()}")
    expect column(first, "items", "team") + column(second, "items", "team") == ["cards", "pix"]
    expect scenes.log_in("of-pix").get("{draft}/preview/screens").status() == 403
  })
}

// Previews a draft on a screen that has the sample card, and says what becomes of each override.
// A component that has the same overrides has to fare the same, and an adoption has to agree.
fn card_changes(drafted: [(Str, Component)]) -> List<Change> {
  (lia, ana) = (new_maintainer("lia"), new_designer("ana", "pix"))
  page = component([instance("c", "card")], screen_labels() + [green_background()])
  release(lia, card_library() + [("chip", chip()), ("page", page)])
  screen = new_screen(ana, "pix", page.layers, page.overrides)

  draft = draft_of(lia, drafted)
  changes = changes_in(lia.get("{draft}/preview/screens"))
  of_page = lia.get("{draft}/preview").json_at("components.0.changes")
  expect json.decode<List<Change>>(of_page)
    == changes.filter(it => it.status != :kept).map(it => Change { ..it, id: none })

  is_blocked = changes.any(it => it.to is none)
  expect publish(lia, draft).status() == if is_blocked { 409 } else { 201 }
  if is_blocked { release(lia, drafted + [("page", component([]))]) }

  expect ana.post("/teams/pix/adopt", `{"release":2}`).status() == 200
  picture = ana.get("{screen}/rendered")
  for at, value in ["Pagar", "Voltar", "green"] {
    expect picture.contains(value) == (changes[at].to is not none)
  }

  changes
}

test "a removed button's label is only suggested for a chip" with scenarios {
  with_server(() => {
    card = component([layer("help", "Help", :instance("chip")), cancel_button()])
    expect card_changes([("card", card)]).map(outcome)
      == ["Pagar uncertain c/help/label", "Voltar kept c/cancel/label", "green lost"]
  })
}

test "a removed button's label moves out to its card" with scenarios {
  with_server(() => {
    expect card_changes([("card", component([botao(), cancel_button()]))]).map(outcome)
      == ["Pagar moved c/label", "Voltar kept c/cancel/label", "green lost"]
  })
}

test "the label of a button that's split in two is ambiguous" with scenarios {
  with_server(() => {
    twins = ["pay1", "pay2"].map(id => Layer { ..pay_button(), id })
    expect outcome(card_changes([("card", component(twins + [cancel_button()]))])[0])
      == "Pagar ambiguous c/pay1/label c/pay2/label"
  })
}

test "overrides follow two buttons that are wrapped at once" with scenarios {
  with_server(() => {
    expect card_changes(wrapped_buttons()).map(outcome) == [
      "Pagar moved c/actions/pay/label",
      "Voltar moved c/actions/cancel/label",
      "green moved c/actions/pay/bg",
    ]
  })
}

test "overrides that follow their buttons can still conflict" with scenarios {
  with_server(() => {
    changes = card_changes(wrapped_buttons() + [("button", label_saying("Continuar"))])
    expect changes.map(outcome) == [
      "Pagar conflict c/actions/pay/label",
      "Voltar conflict c/actions/cancel/label",
      "green moved c/actions/pay/bg",
    ]

    expect changes[..2].all(it => it.library_value == :text("Continuar"))
  })
}

test "a screen that's behind is previewed and adopted along with one that uses a newer component"
    with scenarios {
  with_checkout((lia, checkout) => {
    ana = checkout.designer
    release(lia, [("chip", chip())])
    team = each("pix", "cards")
    ajuda = Override { target: "h/label", set: :text("Ajuda") }
    _ = new_screen(new_designer("bia", team), team, [instance("h", "chip")], [ajuda])

    expected: List<Text> = [
      "Ajuda kept h/label",
      "Pagar moved c/pay/title",
      "Voltar moved c/cancel/title",
    ]
    draft = draft_of(lia, [])
    restate(lia, draft, "button", label_as("title"), `{"label":"title"}`)
    expect changes_in(lia.get("{draft}/preview/screens")).map(outcome).sorted() == expected
    expect publish(lia, draft).status() == 201

    unrelated = draft_of(lia, [("badge", component([]))])
    expect changes_in(lia.get("{unrelated}/preview/screens")).map(outcome).sorted() == expected
    if team != "pix" { return }

    expect changes_in(ana.get("/teams/pix/preview/3/screens")).map(outcome).sorted() == expected
    adopted = ana.post("/teams/pix/adopt", `{"release":3}`)
    expect adopted.status() == 200 and adopted.int_at("screens.size") == 2
    for at in 0..2 { expect adopted.int_at("screens.{at}.unresolved") == 0 }
  })
}

test "a preview names a screen that would be too large, which doesn't stop the release"
    with scenarios {
  with_checkout((lia, checkout) => {
    ana = checkout.designer
    buttons = List.filled_by(200, i => instance("b{i}", "button"))
    large = ana.get(new_screen(ana, "pix", buttons, [])).text_at("id")
    frames = List.filled_by(48, i => layer("f{i}", "Frame", :frame))
    draft = draft_of(lia, [("button", component(button_with(botao()).layers + frames))])

    preview = lia.get("{draft}/preview/screens")
    screens = json.decode<List<ScreenPreview>>(preview.json_at("items"))
    expect preview.status() == 200 and screens.map(it => it.id) == [checkout.id, large]
    expect screens[0].flaw is none and screens[1].flaw == :too_many_layers
    (refused, picture) = (
      lia.get("{draft}/preview/screens/pix/{large}"),
      lia.get("{draft}/preview/screens/pix/{checkout.id}"),
    )
    expect refusal(refused) == "422 too_many_layers" and picture.status() == 200

    expect publish(lia, draft).status() == 201
    for (path, of_draft) in [("", preview), ("/{large}", refused), ("/{checkout.id}", picture)] {
      of_release = ana.get("/teams/pix/preview/2/screens{path}")
      expect of_release.status() == of_draft.status() and of_release.body == of_draft.body
    }
  })
}

// The field of each item of a list that's read one at a time, until its `next` is null.
fn one_by_one(reader: TestClient, path: Str, field: Str) -> List<List<Text>> {
  var pages = List<List<Text>>(), page = reader.get("{path}?limit=1")
  loop {
    pages.push(column(page, "items", field))
    if page.json_at("next") == "null" { return pages }

    page = reader.get("{path}?limit=1&from={page.text_at("next").percent_encode()}")
  }
}

test "a preview's pages skip a screen that isn't behind, and releases are listed newest first"
    with scenarios {
  with_checkout((lia, first) => {
    (second, third) = (first.another(), first.another())
    release(lia, [("button", label_saying("Continuar"))])
    second.adopt_alone(2)
    expect one_by_one(first.designer, "/teams/pix/preview/2/screens", "id")
      == [[first.id], [third.id]]
    expect one_by_one(first.designer, "/releases", "number") == [["2"], ["1"]]
  })
}
