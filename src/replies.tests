// Helpers that put the server's replies into a few words, for tests to compare.
import json
import server/scenarios { Reply, TestClient }
import ./change { Change }
import ./design { Override, Setting }
import ./proposal { Effect }
import ./views { OverrideView }

// A failure's status and code, as in "409 outdated".
pub fn refusal(reply: Reply) -> Text { "{reply.status()} {reply.text_at("error")}" }

// `at` is the screen that the reply has to name, if any.
pub fn is_stale(reply: Reply, at: Str? = none) -> Bool {
  reply.status() == 409
    and reply.text_at("error") == "stale_revision"
    and (at is none or reply.text_at("at") == at)
}

pub fn overrides_in(component: Reply) -> List<Override> {
  json.decode<List<Override>>(component.json_at("overrides"))
}

// An override's value and status, and then where it shows or else its candidates, as in
// "Pagar moved c/pay/title".
fn spelled(set: Setting, status: Str, place: Text?, candidates: [Text]) -> Text {
  value: Text = match set {
    :text(words) => words
    :icon(token) | :color(token) => token
    :hidden(_) => "hidden"
  }

  "{value} {status} {place else candidates.join(" ")}".trim()
}

pub fn outcome(change: Change) -> Text {
  spelled(change.set, change.status.name, change.to, change.candidates)
}

// The changes to each screen in a preview of screens, in order.
pub fn changes_in(preview: Reply) -> List<Change> {
  expect preview.status() == 200
  screens = json.parse(preview.body).at("items").items()
  screens.map(it => it.at("changes").decode<List<Change>>()).flat_map(it => it)
}

pub fn screen_outcomes(preview: Reply) -> Text { changes_in(preview).map(outcome).join(", ") }

// What a draft's preview says of components' own overrides, and then which components are blocked.
pub fn own_outcomes(maintainer: TestClient, draft: Str) -> Text {
  preview = maintainer.get("{draft}/preview")
  var lines = List<Text>()
  for effect in json.decode<List<Effect>>(preview.json_at("components")) {
    lines += effect.changes.map(outcome) + effect.removed.map(it => "{it.target} removed")
  }

  lines += json.decode<List<Text>>(preview.json_at("blocked")).map(name => "{name} blocked")
  lines.join(", ")
}

// `list` is "overrides" or "unresolved".
pub fn listed_in(screen: Reply, list: Str) -> List<OverrideView> {
  json.decode<List<OverrideView>>(screen.json_at(list))
}

// A screen's settled overrides, as in "Pagar at c/pay/label", and then its unresolved ones.
pub fn standing(screen: Reply) -> Text {
  lines = (listed_in(screen, "overrides") + listed_in(screen, "unresolved")).map(it => {
    doubt = it.doubt else return spelled(it.set, "at", it.target, [])
    place: Text? = if doubt.reason == :conflict { it.target } else { none }
    spelled(it.set, doubt.reason.name, place, doubt.candidates)
  })

  lines.join(", ")
}
