import tasks
import server/scenarios { Reply, TestClient }
import ./design { Override }
import ./samples { component, instance, layer }
import ./scenes { new_designer, new_maintainer, new_screen, release, with_server }

fn release_labels(maintainer: TestClient, ids: [Str]) {
  release(maintainer, [("button", component(ids.map(id => layer(id, "Label", :text("Botão")))))])
}

fn checkout(designer: TestClient, team: Str) -> Text {
  pagar = Override { target: "ok/label", set: :text("Pagar") }
  new_screen(designer, team, [instance("ok", "button")], [pagar])
}

// Returns a maintainer, and a designer in the team "pix".
fn set_up() -> (TestClient, TestClient) {
  lia = new_maintainer("lia")
  release_labels(lia, ["label"])
  (lia, new_designer("ana", "pix"))
}

fn adopt_second(designer: TestClient) -> Reply {
  designer.post("/teams/pix/adopt", `{"release":2}`)
}

test "a team adopts a release and settles a tie, and other teams stay put" with scenarios {
  with_server(() => {
    ((lia, ana), bia) = (set_up(), new_designer("bia", "cards"))
    (ours, theirs) = (checkout(ana, "pix"), checkout(bia, "cards"))
    release_labels(lia, ["top", "bottom"])
    expect adopt_second(lia).status() == 403 and adopt_second(bia).status() == 403
    expect adopt_second(ana).int_at("screens.0.unresolved") == 1
    expect bia.get(theirs).int_at("release") == 1

    waiting = ana.get(ours)
    expect waiting.json_at("unresolved.0.doubt.candidates") == `["ok/top","ok/bottom"]`
    expect not ana.get("{ours}/rendered").contains("Pagar")

    settle = "{ours}/overrides/{waiting.text_at("unresolved.0.id")}/settle"
    expect ana.post(settle, `{"target":"ok/bottom"}`).status() == 200
    expect ana.get("{ours}/rendered").text_at("layers.2.content.text") == "Pagar"
  })
}

test "a team adopts screen by screen, from different releases, and never goes back" with scenarios {
  with_server(() => {
    (lia, ana) = set_up()
    (first, second) = (checkout(ana, "pix"), checkout(ana, "pix"))
    release_labels(lia, ["newer"])
    release_labels(lia, ["newest"])

    only_first = `{"release":2,"screens":["ID"]}`.replace("ID", ana.get(first).text_at("id"))
    expect ana.post("/teams/pix/adopt", only_first).int_at("screens.size") == 1
    expect ana.get(second).int_at("release") == 1
    expect ana.post("/teams/pix/adopt", `{"release":3,"screens":["x"]}`).status() == 422
    expect ana.post("/teams/pix/adopt", `{"release":4}`).status() == 422
    expect ana.post("/teams/pix/adopt", `{"release":3}`).int_at("screens.size") == 2
    expect adopt_second(ana).int_at("screens.size") == 0
    for screen in [first, second] {
      expect ana.get(screen).text_at("overrides.0.target") == "ok/newest"
    }
  })
}

test "nothing is adopted if a screen would be too large" with scenarios {
  with_server(() => {
    (lia, ana) = set_up()
    small = checkout(ana, "pix")
    large = new_screen(ana, "pix", List.filled_by(200, i => instance("b{i}", "button")), [])
    release(lia, [("button", component(List.filled_by(50, i => layer("l{i}", "L", :frame))))])
    refused = adopt_second(ana)
    expect refused.text_at("error") == "too_many_layers" and large.ends_with(refused.text_at("at"))
    expect ana.get(small).int_at("release") == 1
  })
}

test "an override that's added during an adoption is carried or refused, never dropped"
    with scenarios {
  with_server(() => {
    (lia, ana) = set_up()
    screen = checkout(ana, "pix")
    release_labels(lia, ["new"])
    red = `{"target":"ok/label","set":{"color":"red"}}`
    replies = simulate(only: [], () => {
      tasks.map_index(2, i => if i == 0 {
        adopt_second(ana)
      } else {
        ana.post("{screen}/overrides", red)
      })
    })

    expect (replies[0].status(), replies[1].status()) is (200, 201) | (200, 422) | (409, 201)
    expect adopt_second(ana).status() == 200
    label = ana.get("{screen}/rendered")
    expect label.text_at("layers.1.path") == "ok/new" and label.contains("Pagar")
    expect (label.text_at("layers.1.color") == "red") == (replies[1].status() == 201)
  })
}

test "whatever fails, an adoption is all or nothing, and a retry finishes it" with scenarios {
  with_server(() => {
    (lia, ana) = set_up()
    screens = [checkout(ana, "pix"), checkout(ana, "pix")]
    release_labels(lia, ["new"])
    reply = simulate(() => adopt_second(ana))

    releases = screens.map(screen => ana.get(screen).int_at("release"))
    expect releases[0] == releases[1]
    if reply.end is :status(200) { expect releases[0] == 2 }

    expect adopt_second(ana).status() == 200
    for screen in screens {
      expect ana.get(screen).text_at("overrides.0.target") == "ok/new"
    }
  })
}
