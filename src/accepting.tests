// Accepting all of a screen's suggestions at once.
import json
import tasks
import server/scenarios { TestClient, kill, start }
import ./checkouts { Checkout, with_checkout }
import ./design { Layer, Override }
import ./replies { is_stale, listed_in, screen_outcomes, standing }
import ./samples {
  botao, button_with, card_library, component, green_background, instance, layer, with_arrow,
}
import ./scenes { new_designer, release, with_draft }

fn bg() -> Layer { layer("bg", "Background", :frame) }
fn title(id: Str = "title") -> Layer { layer(id, "Title", :text("Continuar")) }

// Releases a button with these layers, and the checkout's team adopts it.
fn adopt_button(lia: TestClient, checkout: Checkout, take layers: List<Layer>) {
  release(lia, [("button", component(layers))])
  checkout.adopt(lia.get("/releases").int_at("items.0.number"))
}

// Gives the scene a checkout at revision 2, whose labels are both uncertain.
fn with_uncertain_labels(scene: fn(TestClient, Checkout)) {
  with_checkout((lia, checkout) => {
    adopt_button(lia, checkout, [bg(), title()])
    scene(lia, checkout)
  })
}

const both_uncertain = "Pagar uncertain c/pay/title, Voltar uncertain c/cancel/title"
const both_accepted = "Pagar at c/pay/title, Voltar at c/cancel/title"

test "uncertain overrides are accepted on their suggested layers" with scenarios {
  with_uncertain_labels((_, checkout) => {
    before = checkout.read()
    expect standing(before) == both_uncertain and before.int_at("revision") == 2

    reply = checkout.accept(2)
    expect reply.status() == 200
      and reply.int_at("revision") == 3
      and standing(reply) == both_accepted
    expect listed_in(reply, "overrides").map(it => it.id)
      == listed_in(before, "unresolved").map(it => it.id)

    if each(false, true) {
      kill()
      start([])
    }

    expect checkout.read().body == reply.body
    expect checkout.saying("Pagar") == ["c/pay/title"]
    expect checkout.saying("Voltar") == ["c/cancel/title"]
  })
}

test "conflicts are accepted where they are" with scenarios {
  with_checkout((lia, checkout) => {
    adopt_button(lia, checkout, [bg(), Layer { ..botao(), content: :text("Continuar") }])
    expect standing(checkout.read()) == "Pagar conflict c/pay/label, Voltar conflict c/cancel/label"

    reply = checkout.accept(2)
    expect standing(reply) == "Pagar at c/pay/label, Voltar at c/cancel/label"
    for it in listed_in(reply, "overrides") {
      chosen = json.object().put("target", it.target).finish()
      again = checkout.designer.post("{checkout.path}/overrides/{it.id}/settle", chosen)
      expect again.status() == 409 and again.text_at("error") == "already_settled"
    }
  })
}

test "ambiguous and lost overrides are left, and accepting nothing keeps the revision"
    with scenarios {
  with_draft(card_library(button: with_arrow(button_with(botao()))), (lia, _) => {
    pix_icon = Override { target: "c/pay/icon", set: :icon("pix") }
    checkout = Checkout(more: [green_background(), pix_icon])
    adopt_button(lia, checkout, [
      Layer { ..bg(), color: "blue" },
      Layer { ..botao(), id: "top" },
      Layer { ..botao(), id: "bottom" },
    ])
    reply = checkout.accept(2)
    expect standing(reply)
      == "green at c/pay/bg, Pagar ambiguous c/pay/top c/pay/bottom, "
        + "Voltar ambiguous c/cancel/top c/cancel/bottom, pix lost"
    expect reply.int_at("revision") == 3

    again = checkout.accept(3)
    expect again.status() == 200 and again.body == reply.body and checkout.read().body == reply.body
    expect checkout.accept(2).text_at("error") == "stale_revision"
  })
}

test "nothing is accepted without the screen's revision" with scenarios {
  with_uncertain_labels((_, checkout) => {
    voltar = "{checkout.path}/overrides/{checkout.read().text_at("unresolved.1.id")}"
    expect new_designer("bia", "pix").put(voltar, `{"set":{"text":"Sair"}}`).status() == 200

    before = checkout.read()
    for revision in [2, 4] { expect is_stale(checkout.accept(revision)) }

    for body in [`{}`, `{"revision":null}`] {
      expect checkout.designer.post("{checkout.path}/accept", body).status() == 400
    }

    expect checkout.read().body == before.body
    expect standing(before) == "Pagar uncertain c/pay/title, Sair uncertain c/cancel/title"
    expect standing(checkout.accept(3)) == "Pagar at c/pay/title, Sair at c/cancel/title"
  })
}

test "only its team accepts a screen's suggestions, and no other screen changes" with scenarios {
  with_checkout((lia, checkout) => {
    second = checkout.another()
    adopt_button(lia, checkout, [bg(), title()])
    expect lia.post("{checkout.path}/accept", `{"revision":2}`).status() == 403
    expect checkout.designer.post("/teams/pix/screens/unknown/accept", `{"revision":2}`).status()
      == 404

    expect standing(checkout.accept(2)) == both_accepted
    other = second.read()
    expect other.int_at("revision") == 2 and standing(other) == both_uncertain
  })
}

test "a screen that's behind accepts on its own release, and stays there" with scenarios {
  with_uncertain_labels((lia, checkout) => {
    release(lia, [("button", component([bg(), title("caption")]))])

    reply = checkout.accept(2)
    expect standing(reply) == both_accepted and reply.int_at("release") == 2
    expect screen_outcomes(checkout.designer.get("/teams/pix/preview/3/screens"))
      == "Pagar moved c/pay/caption, Voltar moved c/cancel/caption"
  })
}

test "a suggestion whose layer has been given another override is left, and the rest are accepted"
    with scenarios {
  with_uncertain_labels((_, checkout) => {
    enviar = `{"target":"c/pay/title","set":{"text":"Enviar"}}`
    expect checkout.designer.post("{checkout.path}/overrides", enviar).status() == 201
    expect standing(checkout.accept(3))
      == "Voltar at c/cancel/title, Enviar at c/pay/title, Pagar uncertain c/pay/title"
  })
}

test "two overrides that are suggested for one layer are both left" with scenarios {
  with_checkout((lia, checkout) => {
    release(lia, [("card", component([layer("ok", "Ok", :instance("button"))]))])
    checkout.adopt(2)
    before = checkout.read()
    expect standing(before) == "Pagar uncertain c/ok/label, Voltar uncertain c/ok/label"
    expect checkout.accept(2).body == before.body
  })
}

test "a suggestion that a later release has split in two or removed isn't accepted" with scenarios {
  with_uncertain_labels((lia, checkout) => {
    (count, expected) = each(
      (0, "Pagar uncertain, Voltar uncertain"),
      (2, "Pagar uncertain c/pay/t0 c/pay/t1, Voltar uncertain c/cancel/t0 c/cancel/t1"),
    )

    adopt_button(lia, checkout, [bg()] + List.filled_by(count, at => title("t{at}")))
    reply = checkout.accept(3)
    expect standing(reply) == expected and reply.int_at("revision") == 3
  })
}

test "a suggestion that a racing adoption brings up is never accepted unseen" with scenarios {
  with_checkout((lia, checkout) => {
    bia = new_designer("bia", "pix")
    adopt_button(lia, checkout, [bg(), Layer { ..botao(), content: :text("Enviar") }])
    release(lia, [("button", component([bg(), title()]))])
    statuses = simulate(only: [], () => {
      tasks.map_index(2, i => if i == 0 {
        checkout.accept(2).status()
      } else {
        bia.post("/teams/pix/adopt", `{"release":3}`).status()
      })
    })

    expect (statuses[0], statuses[1]) is (200, 200) | (409, 200) | (200, 409)
    is_adopted = statuses[1] == 200
    expect standing(checkout.read())
      == if is_adopted { both_uncertain } else { "Pagar at c/pay/label, Voltar at c/cancel/label" }
  })
}

test "of several who accept at once, one does and the others are told that it's stale"
    with scenarios {
  with_uncertain_labels((_, checkout) => {
    statuses = simulate(only: [], () => tasks.map_index(3, _ => checkout.accept(2).status()))
    expect statuses.sorted() == [200, 409, 409] and checkout.read().int_at("revision") == 3
  })
}

test "whatever fails, accepting is all or nothing" with scenarios {
  with_uncertain_labels((_, checkout) => {
    reply = simulate(() => checkout.accept(2))

    after = checkout.read()
    is_saved = after.int_at("revision") == 3
    expect standing(after) == if is_saved { both_accepted } else { both_uncertain }
    if reply.end is :status(200) { expect is_saved }
  })
}

test "a retry gets its first reply, for as long as its sender is in the team" with scenarios {
  with_uncertain_labels((_, checkout) => {
    keyed = Checkout { ..checkout, designer: checkout.designer.with_header("idempotency-key", "k") }
    first = keyed.accept(2)
    expect standing(first) == both_accepted and keyed.accept(2).body == first.body

    seat = "/teams/pix/members/{checkout.designer.get("/me").text_at("id")}"
    expect scenes.log_in("root").delete(seat).status() == 204
    expect keyed.accept(2).status() == 403
  })
}
