// A team's screen with one sample card, which says "Pagar" on one button and "Voltar" on the other.
import json
import server/scenarios { Reply, TestClient }
import ./design { Override }
import ./samples { card_library, instance, screen_labels }
import ./scenes { new_designer, new_maintainer, new_screen, release, with_server }
import ./views { Rendered }

pub data Checkout { designer: TestClient, team: Text, id: Text, path: Text }

// A new designer in the team saves it on the latest release, with any `more` overrides.
pub fn Checkout.new(team: Str = "pix", more: List<Override> = []) -> Checkout {
  saved_by(new_designer("of-{team}", team), team, more)
}

// Its designer saves another like it.
pub fn Checkout.another(self, more: List<Override> = []) -> Checkout {
  saved_by(@designer, @team, more)
}

fn saved_by(designer: TestClient, team: Str, more: List<Override>) -> Checkout {
  path = new_screen(designer, team, [instance("c", "card")], screen_labels() + more)
  Checkout { designer, team, id: designer.get(path).text_at("id"), path }
}

// Gives the scene a maintainer who has released the card, and a checkout of the team "pix".
pub fn with_checkout(scene: fn(TestClient, Checkout)) {
  with_server(() => {
    lia = new_maintainer("lia")
    release(lia, card_library())
    scene(lia, Checkout())
  })
}

pub fn Checkout.read(self) -> Reply { @designer.get(@path) }

// The paths of the layers that say this.
pub fn Checkout.saying(self, words: Str) -> List<Text> {
  rendered = json.decode<Rendered>(@designer.get("{@path}/rendered").body)
  rendered.layers.filter(it => it.content == :text(words)).map(it => it.path)
}

// All of its team's screens adopt the release.
pub fn Checkout.adopt(self, number: Int) {
  asked = json.object().put("release", number).finish()
  expect @designer.post("/teams/{@team}/adopt", asked).status() == 200
}

// Just this screen adopts it.
pub fn Checkout.adopt_alone(self, number: Int) {
  asked = json.object().put("release", number).put("screens", [@id]).finish()
  expect @designer.post("/teams/{@team}/adopt", asked).status() == 200
}

pub fn Checkout.accept(self, revision: Int) -> Reply {
  @designer.post("{@path}/accept", json.object().put("revision", revision).finish())
}
