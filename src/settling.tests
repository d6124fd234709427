// Settling an override by hand, at the revision that was read.
import json
import tasks
import server/scenarios { TestClient }
import ./checkouts { Checkout, with_checkout }
import ./replies { is_stale, standing }
import ./samples { label_saying }
import ./scenes { new_designer, release, release_notice }

// Gives the scene a maintainer, and a screen at revision 2 whose labels are in conflict. Release 3,
// which it hasn't adopted, gives the labels' id to a legal notice.
fn with_conflicts(scene: fn(TestClient, Checkout)) {
  with_checkout((lia, checkout) => {
    release(lia, [("button", label_saying("Continuar"))])
    checkout.adopt(2)
    expect standing(checkout.read()) == "Pagar conflict c/pay/label, Voltar conflict c/cancel/label"
    expect checkout.read().int_at("revision") == 2

    release_notice(lia)
    scene(lia, checkout)
  })
}

// The route that settles its first unresolved override.
fn first_to_settle(checkout: Checkout) -> Text {
  "{checkout.path}/overrides/{checkout.read().text_at("unresolved.0.id")}/settle"
}

fn choice(target: Str, revision: Int) -> Text {
  json.object().put("target", target).put("revision", revision).finish()
}

test "I don't settle on a notice that a teammate's adoption has put at the path that I read"
    with scenarios {
  with_conflicts((_, checkout) => {
    (ana, pagar) = (checkout.designer, first_to_settle(checkout))
    expect new_designer("bia", "pix").post("/teams/pix/adopt", `{"release":3}`).status() == 200

    expect is_stale(ana.post(pagar, choice("c/pay/label", 2)))
    expect standing(checkout.read()) == "Pagar conflict c/pay/main, Voltar conflict c/cancel/main"
    expect checkout.read().int_at("revision") == 3

    expect ana.post(pagar, choice("c/pay/main", 3)).status() == 200
    expect standing(checkout.read()) == "Pagar at c/pay/main, Voltar conflict c/cancel/main"
    expect checkout.read().int_at("revision") == 4
    expect checkout.saying("Pagar") == ["c/pay/main"]
  })
}

test "settling checks access and finds the screen, and then its revision comes before the rest"
    with scenarios {
  with_conflicts((lia, checkout) => {
    (ana, pagar) = (checkout.designer, first_to_settle(checkout))
    checkout.adopt(3)
    stale = choice("c/pay/main", 3)
    expect ana.post(pagar, stale).status() == 200

    expect is_stale(ana.post(pagar, stale)) and is_stale(ana.post(pagar, choice("c/pay/main", 5)))
    again = ana.post(pagar, choice("c/pay/main", 4))
    expect again.status() == 409 and again.text_at("error") == "already_settled"

    voltar = first_to_settle(checkout)
    expect is_stale(ana.post("{checkout.path}/overrides/unknown/settle", stale))
    expect is_stale(ana.post(voltar, choice("c/cancel/unknown", 3)))
    expect ana.post(voltar.replace(checkout.path, "/teams/pix/screens/unknown"), stale).status()
      == 404
    expect lia.post(voltar, stale).status() == 403

    for revision in ["null", "4.5", `"4"`] {
      expect ana.post(voltar, `{"target":"c/cancel/main","revision":` + revision + "}").status()
        == 400
    }

    expect standing(checkout.read()) == "Pagar at c/pay/main, Voltar conflict c/cancel/main"
    expect checkout.read().int_at("revision") == 4
    expect ana.post(voltar, `{"target":"c/cancel/main"}`).status() == 200
  })
}

test "settling that races with an adoption never lands on the notice" with scenarios {
  with_conflicts((_, checkout) => {
    (pagar, bia) = (first_to_settle(checkout), new_designer("bia", "pix"))
    statuses = simulate(only: [], () => {
      tasks.map_index(2, i => if i == 0 {
        checkout.designer.post(pagar, choice("c/pay/label", 2)).status()
      } else {
        bia.post("/teams/pix/adopt", `{"release":3}`).status()
      })
    })

    expect (statuses[0], statuses[1]) is (200, 200) | (409, 200) | (200, 409)
    expect checkout.saying("Pagar")
      == [if statuses[1] == 200 { "c/pay/main" } else { "c/pay/label" }]
  })
}
