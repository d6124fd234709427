// Accepting all of a screen's suggestions at once.
import json
import tasks
import server/scenarios { Reply, TestClient, kill, start }
import ./design { Layer, Override }
import ./replies { is_stale, listed_in, screen_outcomes, standing }
import ./samples { botao, component, instance, layer, two_buttons }
import ./scenes { new_designer, new_maintainer, new_screen, release, with_server }
import ./screens { OverrideView, Rendered }

fn bg() -> Layer { layer("bg", "Background", :frame) }
fn icon() -> Layer { layer("icon", "Icon", :icon("arrow")) }
fn title(id: Str = "title") -> Layer { layer(id, "Title", :text("Continuar")) }

// A maintainer, and a designer in the team "pix" with the path of her screen.
data Team { lia: TestClient, ana: TestClient, screen: Text }

fn checkout(ana: TestClient, more: List<Override> = []) -> Text {
  labels: List<Override> = [
    Override { target: "c/pay/label", set: :text("Pagar") },
    Override { target: "c/cancel/label", set: :text("Voltar") },
  ]

  new_screen(ana, "pix", [instance("c", "card")], labels + more)
}

fn Team.new(more: List<Override> = []) -> Team {
  (lia, ana) = (new_maintainer("lia"), new_designer("ana", "pix"))
  release(lia, [("button", component([bg(), botao(), icon()])), ("card", two_buttons())])
  Team { lia, ana, screen: checkout(ana, more) }
}

// Releases a button with these layers, and adopts it.
fn Team.adopt(self, take layers: List<Layer>) {
  release(@lia, [("button", component(layers))])
  latest = json.object().put("release", @lia.get("/releases").int_at("items.0.number"))
  expect @ana.post("/teams/pix/adopt", latest.finish()).status() == 200
}

fn Team.adopt_title(self) { @adopt([bg(), title(), icon()]) }

fn Team.accept(self, revision: Int) -> Reply {
  @ana.post("{@screen}/accept", json.object().put("revision", revision).finish())
}

fn Team.read(self) -> Reply { @ana.get(@screen) }

const both_uncertain = "Pagar uncertain c/pay/title, Voltar uncertain c/cancel/title"
const both_accepted = "Pagar at c/pay/title, Voltar at c/cancel/title"

test "uncertain overrides are accepted on their suggested layers" with scenarios {
  with_server(() => {
    team = Team()
    team.adopt_title()
    before = team.read()
    expect standing(before) == both_uncertain and before.int_at("revision") == 2

    reply = team.accept(2)
    expect reply.status() == 200
      and reply.int_at("revision") == 3
      and standing(reply) == both_accepted
    expect listed_in(reply, "overrides").map(it => it.id)
      == listed_in(before, "unresolved").map(it => it.id)

    if each(false, true) {
      kill()
      start([])
    }

    expect team.read().body == reply.body
    layers = json.decode<Rendered>(team.ana.get("{team.screen}/rendered").body).layers
    drawn = Map.of(layers, it => (it.path, it.content))
    expect drawn["c/pay/title"] == :text("Pagar") and drawn["c/cancel/title"] == :text("Voltar")
  })
}

test "conflicts are accepted where they are" with scenarios {
  with_server(() => {
    team = Team()
    team.adopt([bg(), Layer { ..botao(), content: :text("Continuar") }, icon()])
    expect standing(team.read()) == "Pagar conflict c/pay/label, Voltar conflict c/cancel/label"

    reply = team.accept(2)
    expect standing(reply) == "Pagar at c/pay/label, Voltar at c/cancel/label"
    for it in listed_in(reply, "overrides") {
      chosen = json.object().put("target", it.target).finish()
      again = team.ana.post("{team.screen}/overrides/{it.id}/settle", chosen)
      expect again.status() == 409 and again.text_at("error") == "already_settled"
    }
  })
}

test "ambiguous and lost overrides are left, and accepting nothing keeps the revision"
    with scenarios {
  with_server(() => {
    team = Team([
      Override { target: "c/pay/bg", set: :color("green") },
      Override { target: "c/pay/icon", set: :icon("pix") },
    ])

    team.adopt([
      Layer { ..bg(), color: "blue" },
      Layer { ..botao(), id: "top" },
      Layer { ..botao(), id: "bottom" },
    ])
    reply = team.accept(2)
    expect standing(reply)
      == "green at c/pay/bg, Pagar ambiguous c/pay/top c/pay/bottom, "
        + "Voltar ambiguous c/cancel/top c/cancel/bottom, pix lost"
    expect reply.int_at("revision") == 3

    again = team.accept(3)
    expect again.status() == 200 and again.body == reply.body and team.read().body == reply.body
    expect team.accept(2).text_at("error") == "stale_revision"
  })
}

test "nothing is accepted without the screen's revision" with scenarios {
  with_server(() => {
    team = Team()
    team.adopt_title()
    voltar = "{team.screen}/overrides/{team.read().text_at("unresolved.1.id")}"
    expect new_designer("bia", "pix").put(voltar, `{"set":{"text":"Sair"}}`).status() == 200

    before = team.read()
    for revision in [2, 4] { expect is_stale(team.accept(revision)) }

    for body in [`{}`, `{"revision":null}`] {
      expect team.ana.post("{team.screen}/accept", body).status() == 400
    }

    expect team.read().body == before.body
    expect standing(before) == "Pagar uncertain c/pay/title, Sair uncertain c/cancel/title"
    expect standing(team.accept(3)) == "Pagar at c/pay/title, Sair at c/cancel/title"
  })
}

test "only its team accepts a screen's suggestions, and no other screen changes" with scenarios {
  with_server(() => {
    team = Team()
    second = checkout(team.ana)
    team.adopt_title()
    expect team.lia.post("{team.screen}/accept", `{"revision":2}`).status() == 403
    expect team.ana.post("/teams/pix/screens/unknown/accept", `{"revision":2}`).status() == 404

    expect standing(team.accept(2)) == both_accepted
    other = team.ana.get(second)
    expect other.int_at("revision") == 2 and standing(other) == both_uncertain
  })
}

test "a screen that's behind accepts on its own release, and stays there" with scenarios {
  with_server(() => {
    team = Team()
    team.adopt_title()
    release(team.lia, [("button", component([bg(), title("caption"), icon()]))])

    reply = team.accept(2)
    expect standing(reply) == both_accepted and reply.int_at("release") == 2
    expect screen_outcomes(team.ana.get("/teams/pix/preview/3/screens"))
      == "Pagar moved c/pay/caption, Voltar moved c/cancel/caption"
  })
}

test "a suggestion whose layer has been given another override is left, and the rest are accepted"
    with scenarios {
  with_server(() => {
    team = Team()
    team.adopt_title()
    enviar = `{"target":"c/pay/title","set":{"text":"Enviar"}}`
    expect team.ana.post("{team.screen}/overrides", enviar).status() == 201
    expect standing(team.accept(3))
      == "Voltar at c/cancel/title, Enviar at c/pay/title, Pagar uncertain c/pay/title"
  })
}

test "two overrides that are suggested for one layer are both left" with scenarios {
  with_server(() => {
    team = Team()
    release(team.lia, [("card", component([layer("ok", "Ok", :instance("button"))]))])
    expect team.ana.post("/teams/pix/adopt", `{"release":2}`).status() == 200
    before = team.read()
    expect standing(before) == "Pagar uncertain c/ok/label, Voltar uncertain c/ok/label"
    expect team.accept(2).body == before.body
  })
}

test "a suggestion that a later release has split in two or removed isn't accepted" with scenarios {
  with_server(() => {
    team = Team()
    team.adopt_title()
    (count, expected) = each(
      (0, "Pagar uncertain, Voltar uncertain"),
      (2, "Pagar uncertain c/pay/t0 c/pay/t1, Voltar uncertain c/cancel/t0 c/cancel/t1"),
    )

    team.adopt([bg(), icon()] + List.filled_by(count, at => title("t{at}")))
    reply = team.accept(3)
    expect standing(reply) == expected and reply.int_at("revision") == 3
  })
}

test "a suggestion that a racing adoption brings up is never accepted unseen" with scenarios {
  with_server(() => {
    (team, bia) = (Team(), new_designer("bia", "pix"))
    team.adopt([bg(), Layer { ..botao(), content: :text("Enviar") }, icon()])
    release(team.lia, [("button", component([bg(), title(), icon()]))])
    statuses = simulate(only: [], () => {
      tasks.map_index(2, i => if i == 0 {
        team.accept(2).status()
      } else {
        bia.post("/teams/pix/adopt", `{"release":3}`).status()
      })
    })

    expect (statuses[0], statuses[1]) is (200, 200) | (409, 200) | (200, 409)
    is_adopted = statuses[1] == 200
    expect standing(team.read())
      == if is_adopted { both_uncertain } else { "Pagar at c/pay/label, Voltar at c/cancel/label" }
  })
}

test "of several who accept at once, one does and the others are told that it's stale"
    with scenarios {
  with_server(() => {
    team = Team()
    team.adopt_title()
    statuses = simulate(only: [], () => tasks.map_index(3, _ => team.accept(2).status()))
    expect statuses.sorted() == [200, 409, 409] and team.read().int_at("revision") == 3
  })
}

test "whatever fails, accepting is all or nothing" with scenarios {
  with_server(() => {
    team = Team()
    team.adopt_title()
    reply = simulate(() => team.accept(2))

    after = team.read()
    is_saved = after.int_at("revision") == 3
    expect standing(after) == if is_saved { both_accepted } else { both_uncertain }
    if reply.end is :status(200) { expect is_saved }
  })
}

test "a retry gets its first reply, for as long as its sender is in the team" with scenarios {
  with_server(() => {
    team = Team()
    team.adopt_title()
    keyed = Team { ..team, ana: team.ana.with_header("idempotency-key", "k") }
    first = keyed.accept(2)
    expect standing(first) == both_accepted and keyed.accept(2).body == first.body

    seat = "/teams/pix/members/{team.ana.get("/me").text_at("id")}"
    expect scenes.log_in("root").delete(seat).status() == 204
    expect keyed.accept(2).status() == 403
  })
}
