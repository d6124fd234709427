import server/scenarios { Reply }
import ./design { Component, Override }
import ./samples { component, instance, layer }
import ./scenes {
  draft_of, new_designer, new_maintainer, new_screen, publish, release, with_server,
}

fn old_receipt() -> Component {
  component([
    layer("title", "Title", :text("Comprovante")),
    layer("amount", "Amount", :text("R$ 0,00")),
    layer("logo", "Logo", :icon("bank")),
    layer("terms", "Terms", :text("Termos")),
    layer("action", "Action", :text("Compartilhar")),
    layer("seal", "Seal", :icon("check")),
  ])
}

// The amount is wrapped, the logo replaced, the terms reworded, the action split and the seal gone.
fn new_receipt() -> Component {
  component([
    layer("title", "Title", :text("Comprovante")),
    layer("box", "Box", :frame),
    layer("amount", "Total", :text("R$ 0,00"), "box"),
    layer("brand", "Logo", :icon("bank")),
    layer("terms", "Terms", :text("Novos termos")),
    layer("share", "Action", :text("Compartilhar")),
    layer("save", "Action", :text("Compartilhar")),
  ])
}

fn customized() -> List<Override> {
  [
    Override { target: "r/title", set: :text("Pix enviado") },
    Override { target: "r/amount", set: :color("green") },
    Override { target: "r/logo", set: :icon("pix") },
    Override { target: "r/terms", set: :text("Termos do Pix") },
    Override { target: "r/action", set: :text("Enviar") },
    Override { target: "r/seal", set: :hidden(true) },
  ]
}

fn column(reply: Reply, list: Str, field: Str) -> List<Text> {
  List.filled_by(reply.int_at("{list}.size"), i => reply.text_at("{list}.{i}.{field}"))
}

test "a draft's preview, the release's preview and the adoption all agree" with scenarios {
  with_server(() => {
    (lia, ana) = (new_maintainer("lia"), new_designer("ana", "pix"))
    release(lia, [("receipt", old_receipt())])
    screen = new_screen(ana, "pix", [instance("r", "receipt")], customized())
    saved = ana.get(screen)
    id = saved.text_at("id")

    draft = draft_of(lia, [("receipt", new_receipt())])
    preview = lia.get("{draft}/preview/screens")
    expect column(preview, "items.0.changes", "status")
      == ["kept", "moved", "moved", "conflict", "ambiguous", "lost"]
    expect preview.text_at("items.0.changes.1.to_location") == "Box / Total"
    expect preview.text_at("items.0.changes.2.to") == "r/brand"
    expect preview.text_at("items.0.changes.3.library_value.text") == "Novos termos"
    picture = lia.get("{draft}/preview/screens/pix/{id}").body
    expect ["Pix enviado", "green", "Termos do Pix"].all(value => picture.contains(value))

    expect publish(lia, draft).status() == 201
    expect ana.get("/teams/pix/preview/2/screens").body == preview.body
    expect ana.get("/teams/pix/preview/2/screens/{id}").body == picture
    expect ana.get(screen).body == saved.body

    expect ana.post("/teams/pix/adopt", `{"release":2}`).status() == 200
    expect ana.get("{screen}/rendered").body == picture
    adopted = ana.get(screen)
    expect column(adopted, "unresolved", "doubt.reason") == ["conflict", "ambiguous", "lost"]
    expect column(adopted, "overrides", "id") + column(adopted, "unresolved", "id")
      == column(saved, "overrides", "id")
    expect ana.get("/teams/pix/preview/2/screens").int_at("items.size") == 0
    expect ana.get("/teams/pix/preview/1/screens/{id}").status() == 409
  })
}

test "a draft's preview covers every team's screens, and names the components that block it"
    with scenarios {
  with_server(() => {
    lia = new_maintainer("lia")
    sheet = component([instance("r", "receipt")], customized())
    release(lia, [("receipt", old_receipt()), ("sheet", sheet)])
    for team in ["cards", "pix"] {
      _ = new_screen(new_designer("of-{team}", team), team, [instance("s", "sheet")], [])
    }

    draft = draft_of(lia, [("receipt", new_receipt())])
    preview = lia.get("{draft}/preview")
    expect preview.json_at("blocked") == `["sheet"]`
    expect column(preview, "components.0.changes", "status")
      == ["moved", "moved", "conflict", "ambiguous", "lost"]

    first = lia.get("{draft}/preview/screens?limit=1")
    second = lia.get("{draft}/preview/screens?from={first.text_at("next").percent_encode()}")
    expect column(first, "items", "team") + column(second, "items", "team") == ["cards", "pix"]
    expect scenes.log_in("of-pix").get("{draft}/preview/screens").status() == 403
  })
}
