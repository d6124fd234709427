import tasks
import server/scenarios { Reply, TestClient, kill, start }
import ./checkouts { Checkout, with_checkout }
import ./design { Override }
import ./replies { is_stale, listed_in, refusal, standing }
import ./samples {
  component, green_background, instance, label_as, label_saying, layer, with_notice,
}
import ./scenes { new_designer, new_maintainer, new_screen, release, with_server }

fn release_labels(maintainer: TestClient, ids: [Str]) {
  release(maintainer, [("button", component(ids.map(id => layer(id, "Label", :text("Botão")))))])
}

fn checkout(designer: TestClient, team: Str) -> Text {
  pagar = Override { target: "ok/label", set: :text("Pagar") }
  new_screen(designer, team, [instance("ok", "button")], [pagar])
}

// Returns a maintainer, and a designer in the team "pix".
fn set_up() -> (TestClient, TestClient) {
  lia = new_maintainer("lia")
  release_labels(lia, ["label"])
  (lia, new_designer("ana", "pix"))
}

fn adopt_second(designer: TestClient) -> Reply {
  designer.post("/teams/pix/adopt", `{"release":2}`)
}

test "a team adopts a release and settles a tie, and other teams stay put" with scenarios {
  with_server(() => {
    ((lia, ana), bia) = (set_up(), new_designer("bia", "cards"))
    (ours, theirs) = (checkout(ana, "pix"), checkout(bia, "cards"))
    release_labels(lia, ["top", "bottom"])
    expect adopt_second(lia).status() == 403 and adopt_second(bia).status() == 403
    expect adopt_second(ana).int_at("screens.0.unresolved") == 1
    expect bia.get(theirs).int_at("release") == 1

    waiting = ana.get(ours)
    expect waiting.json_at("unresolved.0.doubt.candidates") == `["ok/top","ok/bottom"]`
    expect not ana.get("{ours}/rendered").contains("Pagar")

    settle = "{ours}/overrides/{waiting.text_at("unresolved.0.id")}/settle"
    expect ana.post(settle, `{"target":"ok/bottom"}`).status() == 200
    expect ana.get("{ours}/rendered").text_at("layers.2.content.text") == "Pagar"
  })
}

test "a team adopts screen by screen, from different releases, and never goes back" with scenarios {
  with_server(() => {
    (lia, ana) = set_up()
    (first, second) = (checkout(ana, "pix"), checkout(ana, "pix"))
    release_labels(lia, ["newer"])
    release_labels(lia, ["newest"])

    only_first = `{"release":2,"screens":["ID"]}`.replace("ID", ana.get(first).text_at("id"))
    expect ana.post("/teams/pix/adopt", only_first).int_at("screens.size") == 1
    expect ana.get(second).int_at("release") == 1
    expect ana.post("/teams/pix/adopt", `{"release":3,"screens":["x"]}`).status() == 422
    expect ana.post("/teams/pix/adopt", `{"release":4}`).status() == 422
    expect ana.post("/teams/pix/adopt", `{"release":3}`).int_at("screens.size") == 2
    expect adopt_second(ana).int_at("screens.size") == 0
    for screen in [first, second] {
      expect ana.get(screen).text_at("overrides.0.target") == "ok/newest"
    }
  })
}

// The library's text in each of a screen's conflicts.
fn library_texts(checkout: Checkout) -> List<Text> {
  listed_in(checkout.read(), "unresolved").map(it => {
    some(:text(words)) = it.doubt?.library_value else panic("it's a conflict over a text")
    words
  })
}

const both_in_conflict = "Pagar conflict c/pay/label, Voltar conflict c/cancel/label"

test "a conflict stays if the library takes up the designer's value, but doesn't begin then"
    with scenarios {
  with_checkout((lia, prompt) => {
    late = prompt.another()
    release(lia, [("button", label_saying("Continuar"))])
    prompt.adopt_alone(2)
    release(lia, [("button", label_saying("Pagar"))])
    prompt.adopt(3)

    expect standing(prompt.read()) == both_in_conflict
    expect library_texts(prompt) == ["Pagar", "Pagar"]
    expect standing(late.read()) == "Pagar at c/pay/label, Voltar conflict c/cancel/label"
  })
}

test "retyping an accent in the library's text is a conflict" with scenarios {
  with_checkout((lia, checkout) => {
    retyped = "Bota\u{303}o"
    release(lia, [("button", label_saying(retyped))])
    checkout.adopt(2)
    expect standing(checkout.read()) == both_in_conflict
    expect library_texts(checkout) == [retyped, retyped]
  })
}

test "skipping a release that states nothing can show an override on a reused id" with scenarios {
  with_checkout((lia, prompt) => {
    late = prompt.another()
    release(lia, [("button", label_as("main"))])
    prompt.adopt_alone(2)
    release(lia, [("button", component(with_notice()))])
    prompt.adopt(3)

    expect standing(prompt.read()) == "Pagar at c/pay/main, Voltar at c/cancel/main"
    expect standing(late.read()) == both_in_conflict and library_texts(late) == ["Termos", "Termos"]
  })
}

test "nothing is adopted if a screen would be too large" with scenarios {
  with_server(() => {
    (lia, ana) = set_up()
    small = checkout(ana, "pix")
    large = new_screen(ana, "pix", List.filled_by(200, i => instance("b{i}", "button")), [])
    release(lia, [("button", component(List.filled_by(50, i => layer("l{i}", "L", :frame))))])
    refused = adopt_second(ana)
    expect refused.text_at("error") == "too_many_layers" and large.ends_with(refused.text_at("at"))
    expect ana.get(small).int_at("release") == 1
  })
}

test "an override that's added during an adoption is carried or refused, never dropped"
    with scenarios {
  with_server(() => {
    (lia, ana) = set_up()
    screen = checkout(ana, "pix")
    release_labels(lia, ["new"])
    red = `{"target":"ok/label","set":{"color":"red"}}`
    replies = simulate(only: [], () => {
      tasks.map_index(2, i => if i == 0 {
        adopt_second(ana)
      } else {
        ana.post("{screen}/overrides", red)
      })
    })

    expect (replies[0].status(), replies[1].status()) is (200, 201) | (200, 422) | (409, 201)
    expect adopt_second(ana).status() == 200
    label = ana.get("{screen}/rendered")
    expect label.text_at("layers.1.path") == "ok/new" and label.contains("Pagar")
    expect (label.text_at("layers.1.color") == "red") == (replies[1].status() == 201)
  })
}

test "whatever fails, an adoption is all or nothing, and a retry finishes it" with scenarios {
  with_server(() => {
    (lia, ana) = set_up()
    screens = [checkout(ana, "pix"), checkout(ana, "pix")]
    release_labels(lia, ["new"])
    reply = simulate(() => adopt_second(ana))

    releases = screens.map(screen => ana.get(screen).int_at("release"))
    expect releases[0] == releases[1]
    if reply.end is :status(200) { expect releases[0] == 2 }

    expect adopt_second(ana).status() == 200
    for screen in screens {
      expect ana.get(screen).text_at("overrides.0.target") == "ok/new"
    }
  })
}

fn release_title(maintainer: TestClient) { release(maintainer, [("button", label_as("title"))]) }

fn add_color(designer: TestClient, checkout: Checkout) -> Reply {
  designer.post("{checkout.path}/overrides", `{"target":"c/pay/label","set":{"color":"red"}}`)
}

fn adopt_at(designer: TestClient, revisions: [(Text, Int)]) -> Reply {
  asked = json.object().put("release", 2).put("revisions", Map.of_pairs(revisions))
  designer.post("/teams/pix/adopt", asked.finish())
}

test "adopting what was previewed is refused once a teammate has edited a screen" with scenarios {
  with_checkout((lia, first) => {
    (ana, second) = (first.designer, first.another([green_background()]))
    release_title(lia)
    preview = ana.get("/teams/pix/preview/2/screens")
    expect add_color(new_designer("bia", "pix"), second).status() == 201
    expect is_stale(adopt_at(ana, [(first.id, 1), (second.id, 1)]), second.id)
    expect [first, second].all(it => it.read().int_at("release") == 1)
    expect preview.int_at("items.0.revision") == 1 and preview.int_at("items.1.revision") == 1

    again = ana.get("/teams/pix/preview/2/screens")
    expect again.int_at("items.1.revision") == 2 and again.int_at("items.1.changes.size") == 4
    expect adopt_at(ana, [(first.id, 1), (second.id, 2)]).int_at("screens.size") == 2
    expect second.read().text_at("overrides.3.target") == "c/pay/title"
  })
}

test "an adoption by revisions is for just those screens, even if they aren't behind"
    with scenarios {
  with_checkout((lia, first) => {
    (ana, second) = (first.designer, first.another())
    release_title(lia)
    for body in [
      `{"release":2,"screens":["ID"],"revisions":{"ID":1}}`,
      `{"release":2,"screens":[],"revisions":{}}`,
      `{"release":2,"revisions":null}`,
    ] {
      expect ana.post("/teams/pix/adopt", body.replace("ID", first.id)).status() == 400
    }

    expect adopt_at(ana, []).json_at("screens") == "[]"
    unknown = adopt_at(ana, [(first.id, 9), ("x", 1)])
    expect unknown.status() == 422 and unknown.text_at("error") == "unknown_screen"

    // Another team can't tell that a screen exists, or what its revision is.
    bia = new_designer("bia", "cards")
    theirs = bia.get(new_screen(bia, "cards", [], [])).text_at("id")
    for revision in [1, 2] { expect adopt_at(ana, [(theirs, revision)]).status() == 422 }

    expect adopt_at(ana, [(first.id, 1)]).int_at("screens.size") == 1
    expect is_stale(adopt_at(ana, [(second.id, 1), (first.id, 1)]), first.id)
    expect adopt_at(ana, [(first.id, 2)]).json_at("screens") == "[]"
    expect second.read().int_at("release") == 1
  })
}

test "an edit that races with an adoption by revisions is never adopted unseen" with scenarios {
  with_checkout((lia, first) => {
    (ana, second) = (first.designer, first.another())
    release_title(lia)
    bia = new_designer("bia", "pix")
    replies = simulate(only: [], () => {
      tasks.map_index(2, i => if i == 0 {
        adopt_at(ana, [(first.id, 1), (second.id, 1)])
      } else {
        add_color(bia, second)
      })
    })

    // The color's layer is only there before the adoption.
    is_edited = replies[1].status() == 201
    expect if is_edited { is_stale(replies[0], second.id) } else { replies[0].status() == 200 }
    for it in [first, second] {
      expect it.read().int_at("release") == if is_edited { 1 } else { 2 }
    }
  })
}

test "a retried adoption gets its first reply, though its screen has been deleted" with scenarios {
  with_checkout((lia, checkout) => {
    release_title(lia)
    body = each(`{"release":2,"screens":["ID"]}`, `{"release":2,"revisions":{"ID":1}}`)
    (keyed, asked) =
      (checkout.designer.with_header("idempotency-key", "k"), body.replace("ID", checkout.id))
    first = keyed.post("/teams/pix/adopt", asked)
    expect first.int_at("screens.size") == 1
    expect keyed.post("/teams/pix/adopt", asked).body == first.body

    expect checkout.designer.delete(checkout.path).status() == 204
    retry = keyed.post("/teams/pix/adopt", asked)
    expect retry.status() == 200 and retry.body == first.body
  })
}

// What can happen to a team's screens between an adoption and its retry. A latecomer is a new
// screen on the first release, which an adoption of all the team's screens would now include.
type Event = deleted | edited | adopted_further | latecomer | oversized_latecomer | restarted

test "whatever happens to a team's screens, a retry gets the first reply and changes nothing" (
  events: [Event; 3],
) with scenarios {
  body =
    each(`{"release":2}`, `{"release":2,"screens":["ID"]}`, `{"release":2,"revisions":{"ID":1}}`)

  with_server(() => {
    (lia, ana) = set_up()
    screen = checkout(ana, "pix")
    release(lia, [("button", component(List.filled_by(50, i => layer("l{i}", "L", :frame))))])
    release_labels(lia, ["label"])
    keyed = ana.with_header("idempotency-key", "k")
    asked = body.replace("ID", ana.get(screen).text_at("id"))
    first = keyed.post("/teams/pix/adopt", asked)
    expect first.int_at("screens.size") == 1

    for event in events {
      match event {
        :deleted => _ = ana.delete(screen)
        :edited => _ = ana.put(screen, `{"revision":2,"name":"Empty","layers":[]}`)
        :adopted_further => expect ana.post("/teams/pix/adopt", `{"release":3}`).status() == 200
        :latecomer | :oversized_latecomer => {
          layers = List.filled_by(
            if event == :latecomer { 1 } else { 200 },
            i => instance("b{i}", "button"),
          )
          late = json.object().put("name", "Late").put("release", 1).put("layers", layers)
          expect ana.post("/teams/pix/screens", late.finish()).status() == 201
        }
        :restarted => {
          kill()
          start([])
        }
      }

      screens = (ana.get("/teams/pix/screens").body, ana.get(screen).body)
      retry = keyed.post("/teams/pix/adopt", asked)
      expect retry.status() == 200 and retry.body == first.body
      expect (ana.get("/teams/pix/screens").body, ana.get(screen).body) == screens
    }
  })
}

test "a retry that races with the first try gets the same reply" with scenarios {
  with_checkout((lia, checkout) => {
    release_title(lia)
    keyed = checkout.designer.with_header("idempotency-key", "k")
    replies = simulate(only: [], () => tasks.map_index(3, _ => adopt_at(keyed, [(checkout.id, 1)])))
    expect replies.all(it => it.int_at("screens.size") == 1 and it.body == replies[0].body)
    expect checkout.read().int_at("revision") == 2
  })
}

test "a refused adoption doesn't use up its key, and a retry is only for the team" with scenarios {
  with_checkout((lia, checkout) => {
    release_title(lia)
    (root, bia) = (scenes.log_in("root"), scenes.sign_up("bia"))
    (seat, keyed) = ("/teams/pix/members/{bia.id}", bia.client.with_header("idempotency-key", "k"))
    expect root.put(seat, "").status() == 204
    expect is_stale(adopt_at(keyed, [(checkout.id, 7)]), checkout.id)
    expect adopt_at(keyed, [(checkout.id, 1)]).status() == 200

    expect root.delete(seat).status() == 204
    expect adopt_at(keyed, [(checkout.id, 1)]).status() == 403
  })
}

test "a key isn't for another request, and a retry after a promotion does nothing" with scenarios {
  with_checkout((lia, checkout) => {
    release(lia, [("button", label_saying("Continuar"))])
    keyed = checkout.designer.with_header("idempotency-key", "k")
    expect adopt_second(keyed).status() == 200

    named = json.object().put("release", 2).put("screens", [checkout.id]).finish()
    expect refusal(keyed.post("/teams/pix/adopt", named)) == "409 key_reused"

    role = "/members/{checkout.designer.get("/me").text_at("id")}/role"
    expect scenes.log_in("root").put(role, `{"role":"maintainer"}`).status() == 204
    expect refusal(adopt_second(keyed)) == "409 already_done"
    expect checkout.read().int_at("revision") == 2
  })
}
