// Runs generated histories on the server. A maintainer who is also in the team publishes releases,
// and between them the team edits its screens and adopts for some, so that others skip releases.
import json { Json }
import server/scenarios { TestClient }
import ./change { Change }
import ./design { Component, Layer, Override, Setting }
import ./samples { Version, component, components_of, instance, layer }
import ./scenes { draft_of, log_in, new_screen, publish, release, with_server }
import ./views { OverrideView, Rendered, RenderedLayer }

type Which = Int where 0 <= it < 2

// `pick` chooses among the overrides or the layers that a screen has by then.
type Edit = settle | discard | rewrite | add | rearrange | accept
data Step { screen: Which, how: Edit, pick: u8 }
type Steps = List<Step> where it.size <= 3

// After the release, `adopters` adopt the one that's `back` before it, and then the steps follow.
// With `meanwhile`, they adopt by the previewed revisions, after a teammate has taken those steps.
data Round { version: Version, adopters: Set<Which>, back: Which, meanwhile: Steps?, steps: Steps }

data Listed is Json {
  id: Text,
  release: Int,
  revision: Int,
  overrides: List<OverrideView>,
  unresolved: List<OverrideView>,
}

data Preview is Json { id: Text, release: Int, revision: Int, changes: List<Change> }

// A screen as the team last saw it.
data Seen { listed: Listed, picture: Rendered }

fn Seen.path(self) -> Text { "/teams/pix/screens/{@listed.id}" }

fn Seen.overrides(self) -> Map<Text, OverrideView> {
  Map.of(@listed.overrides + @listed.unresolved, it => (it.id, it))
}

fn Seen.has_place(self, target: Str, set: Setting) -> Bool {
  @picture.layers.any(it => it.path == target and (set is :color(_) or it.content is :text(_)))
}

fn is_drawn(override: OverrideView) -> Bool { override.doubt?.reason is none | some(:conflict) }

fn has_value(drawn: RenderedLayer, set: Setting) -> Bool {
  if set is :text(words) { drawn.content == :text(words) } else { set == :color(drawn.color) }
}

// Reads a screen. Each override has a value of its own, so it can be told wherever it's drawn.
fn look(lia: TestClient, path: Str) -> Seen {
  listed = json.decode<Listed>(lia.get(path).body)
  seen = Seen { listed, picture: json.decode<Rendered>(lia.get("{path}/rendered").body) }
  expect listed.overrides.all(it => it.doubt is none)
  expect listed.unresolved.all(it => it.doubt is not none)
  for _, override in seen.overrides() {
    places = seen.picture.layers.filter(it => has_value(it, override.set)).map(it => it.path)
    expect if is_drawn(override) { places == [override.target] } else { places.is_empty() }
  }

  seen
}

// The badge's label is replaced each time, so each release carries the sheet's override of it.
fn drafted(version: Version, number: Int) -> List<(Str, Component)> {
  drawn = components_of(version)
  badge = component([layer("v{number}", "Label", :text("Novo"))])
  [("button", drawn["button"].value), ("card", drawn["card"].value), ("badge", badge)]
}

// Each of the instances "a" and "b" is a card, a button or missing.
fn layout(pick: Int) -> List<Layer> {
  var layers: List<Layer> = [instance("s", "sheet")]
  for (id, choice) in [("a", pick % 3), ("b", pick / 3 % 3)] {
    if ["card", "button"].get(choice) is some(name) { layers.push(instance(id, name)) }
  }

  layers
}

// Saves a screen that overrides the words of every inner text, and the color of the other layers.
fn customized(lia: TestClient, layers: List<Layer>) -> Seen {
  plain = look(lia, new_screen(lia, "pix", layers, []))
  expect lia.delete(plain.path()).status() == 204

  inner = plain.picture.layers.filter(it => it.path.has('/') and not it.path.starts_with("s/"))
  overrides = inner.map(it => Override {
    target: it.path,
    set: if it.content is :text(_) { :text("of {it.path}") } else { :color("of {it.path}") },
  })

  look(lia, new_screen(lia, "pix", layers, overrides))
}

// The release has to do what the draft's previews said, and to leave the screens as they were.
fn publish_next(lia: TestClient, screens: [Seen], version: Version, number: Int) {
  draft = draft_of(lia, drafted(version, number))
  preview = lia.get("{draft}/preview/screens")
  pictures = screens.map(it => lia.get("{draft}/preview/screens/pix/{it.listed.id}").body)
  expect preview.int_at("items.size") == screens.size
  expect publish(lia, draft).int_at("number") == number

  expect lia.get("/teams/pix/preview/{number}/screens").body == preview.body
  for at, seen in screens {
    expect lia.get("/teams/pix/preview/{number}/screens/{seen.listed.id}").body == pictures[at]
    expect pictures[at].contains("From the sheet")
    expect look(lia, seen.path()) == seen
  }
}

// Whatever has changed a screen since it was read, nothing is settled with the revision of then.
fn expect_stale_if_changed(lia: TestClient, was: Seen, now: Seen) {
  if now == was { return }

  it = was.listed.unresolved.first() else return
  asked = json.object().put("target", it.target).put("revision", was.listed.revision).finish()
  expect lia.post("{was.path()}/overrides/{it.id}/settle", asked).text_at("error")
    == "stale_revision"
  expect json.decode<Listed>(lia.get(now.path()).body) == now.listed
}

fn adopt(
  lia: TestClient,
  edit screens: List<Seen>,
  adopters: [Which],
  number: Int,
  meanwhile: Steps?,
) {
  preview = "/teams/pix/preview/{number}/screens"
  previews = json.decode<List<Preview>>(lia.get(preview).json_at("items"))
  pictures = screens.map(it => lia.get("{preview}/{it.listed.id}").body)
  ids = adopters.map(at => screens[at].listed.id)
  chosen = previews.filter(it => ids.has(it.id))
  var asked = json.object().put("release", number)
  asked = if meanwhile is none {
    asked.put("screens", ids)
  } else {
    asked.put("revisions", Map.of(chosen, it => (it.id, it.revision)))
  }

  previewed = copy screens
  take_steps(lia, edit screens, meanwhile else [])
  edited = screens.filter(it => not previewed.has(it)).map(it => it.listed.id)
  is_stale = chosen.any(it => edited.has(it.id))
  reply = lia.post("/teams/pix/adopt", asked.finish())
  expect reply.status() == if is_stale { 409 } else { 200 }
  if is_stale {
    expect edited.has(reply.text_at("at")) and ids.has(reply.text_at("at"))
  }

  for at in 0..screens.size {
    (was, now) = (screens[at], look(lia, screens[at].path()))
    promised = previews.first_where(it => it.id == was.listed.id)
    expect (promised is not none) == (was.listed.release < number)
    if promised is some(it) and ids.has(it.id) and not is_stale {
      expect it.release == was.listed.release and now.listed.release == number
      expect now.picture == json.decode<Rendered>(pictures[at])
      expect_as_previewed(was.overrides(), now.overrides(), it.changes)
    } else {
      expect now == was
    }

    expect_stale_if_changed(lia, was, now)
    screens[at] = now
  }
}

fn expect_as_previewed(
  before: Map<Text, OverrideView>,
  after: Map<Text, OverrideView>,
  changes: [Change],
) {
  expect changes.filter_map(it => it.id).sorted() == before.keys().sorted()
  expect after.size == before.size
  for change in changes {
    id = change.id else panic("a screen's override has an id")
    (was, now) = (before[id], after[id])
    expect change.from == was.target and change.set == was.set and now.set == was.set
    expect change.to == if is_drawn(now) { some(now.target) } else { none }
    expect change.candidates == (now.doubt?.candidates else [])
    expect change.library_value == now.doubt?.library_value
    match now.doubt {
      some(doubt) => expect change.status.name == doubt.reason.name
      none => expect change.status == :moved or (change.status == :kept and now == was)
    }
  }
}

// Edits one override, and expects just that edit.
fn edit_override(lia: TestClient, seen: Seen, step: Step) -> Seen {
  var expected = seen.overrides()
  pool = if step.how == :settle { seen.listed.unresolved } else { expected.values() }
  if pool.is_empty() { return seen }

  chosen = pool[Int(step.pick) % pool.size]
  (path, fresh) = ("{seen.path()}/overrides/{chosen.id}", "at {seen.listed.revision}")
  set: Setting = if chosen.set is :text(_) { :text(fresh) } else { :color(fresh) }
  target = chosen.doubt?.candidates.last() else chosen.target
  has_layer = seen.has_place(target, set)
  holders = expected.values()
    .filter(it => is_drawn(it) and it.target == target and it.set.property() == set.property())
  match step.how {
    :settle => {
      is_free = has_layer and holders.all(it => it.id == chosen.id)
      reply = lia.post("{path}/settle", json.object().put("target", target).finish())
      expect reply.status() == if is_free { 200 } else { 422 }
      if is_free {
        expected[chosen.id] = OverrideView { ..chosen, target, doubt: none }
      }
    }
    :add => {
      is_free = has_layer and holders.is_empty()
      reply = lia.post("{seen.path()}/overrides", json.encode(Override { target, set }))
      expect reply.status() == if is_free { 201 } else { 422 }
      if is_free {
        id = reply.text_at("id")
        expected[id] = OverrideView { id, target, set, doubt: none }
      }
    }
    :rewrite => {
      expect lia.put(path, json.object().put("set", set).finish()).status() == 200
      expected[chosen.id].set = set
    }
    else => {
      expect lia.delete(path).status() == 204
      _ = expected.swap_remove(chosen.id)
    }
  }

  now = look(lia, seen.path())
  expect now.overrides() == expected
  now
}

fn rearrange(lia: TestClient, seen: Seen, pick: Int) -> Seen {
  body = json.object().put("revision", seen.listed.revision).put("name", "Layout {pick}")
  expect lia.put(seen.path(), body.put("layers", layout(pick)).finish()).status() == 200

  now = look(lia, seen.path())
  after = now.overrides()
  expect after.size == seen.overrides().size
  for id, was in seen.overrides() {
    expect OverrideView { ..after[id], doubt: was.doubt } == was
    expect after[id].doubt?.reason
      == if is_drawn(was) and not now.has_place(was.target, was.set) {
        some(:lost)
      } else {
        was.doubt?.reason
      }
  }

  now
}

// The layer that an override shows on, or else the only one that it's suggested for.
fn wanted_by(override: OverrideView) -> Text? {
  if is_drawn(override) { return override.target }

  doubt = try override.doubt
  if doubt.reason == :uncertain and doubt.candidates.size == 1 { doubt.candidates[0] } else { none }
}

// Expects each override to end as settling it by hand leaves it, unless another wants its place.
fn accept(lia: TestClient, seen: Seen) -> Seen {
  var expected = seen.overrides()
  for it in seen.listed.unresolved {
    target = wanted_by(it) else continue
    wanting = seen.overrides().count((_, other) => {
      wanted_by(other) == target and other.set.property() == it.set.property()
    })

    if is_drawn(it) or wanting == 1 { expected[it.id] = OverrideView { ..it, target, doubt: none } }
  }

  asked = json.object().put("revision", seen.listed.revision).finish()
  expect lia.post("{seen.path()}/accept", asked).body == lia.get(seen.path()).body

  now = look(lia, seen.path())
  expect now.overrides() == expected and now.listed.release == seen.listed.release
  expect now.listed.revision
    == seen.listed.revision + if expected == seen.overrides() { 0 } else { 1 }
  now
}

fn take_steps(lia: TestClient, edit screens: List<Seen>, steps: [Step]) {
  for step in steps {
    seen = screens[step.screen]
    screens[step.screen] = match step.how {
      :rearrange => rearrange(lia, seen, step.pick)
      :accept => accept(lia, seen)
      else => edit_override(lia, seen, step)
    }

    expect_stale_if_changed(lia, seen, screens[step.screen])
  }
}

fn run_history(first: Version, rounds: [Round]) {
  lia = log_in("root")
  expect lia.put("/teams/pix/members/{lia.get("/me").text_at("id")}", "").status() == 204

  sheet =
    component([instance("b", "badge")], [Override { target: "b/v1", set: :text("From the sheet") }])
  release(lia, drafted(first, 1) + [("sheet", sheet)])
  var screens = [1, 3].map(pick => customized(lia, layout(pick)))
  for at, round in rounds {
    publish_next(lia, screens, round.version, at + 2)
    adopt(lia, edit screens, round.adopters.keys(), at + 2 - round.back, round.meanwhile)
    take_steps(lia, edit screens, round.steps)
  }

  adopt(lia, edit screens, [0, 1], rounds.size + 1, meanwhile: none)
  for seen in screens { _ = accept(lia, seen) }
}

test "through any history, an adoption does what its preview said and no override goes missing" (
  first: Version,
  rounds: [Round; 3],
) with scenarios {
  with_server(() => run_history(first, rounds))
}
