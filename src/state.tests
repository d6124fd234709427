// These tests break each rule in `State.rules` on purpose. The routes never do, so nothing else
// would notice if a rule were weakened or removed.
import json
import ./design { Layer, Override }
import ./samples { component, instance, named }
import ./tracked { Doubt, Reason, Tracked }

// Other modules can't build one.
pub fn empty_state() -> State { State {} }

fn sample_state() -> State {
  var state = State {}
  state.seats.put(("pix", "ana"), Seat {})
  state.releases.put(1, release())
  state.versions.put(("button", 1), Frozen.of(Component { layers: [] }))
  for id in ["s", "other"] {
    state.save_screen("pix", id, Screen { ..screen(), revision: 1 })
  }

  state
}

fn lost() -> Tracked {
  Tracked { target: "ok/label", set: :text("Pagar"), doubt: Doubt { reason: :lost } }
}

// A screen that's one revision later than the sample's.
fn screen() -> Screen {
  overrides = Map.of_pairs([(Text("o"), lost()), (Text("p"), lost())])
  Screen { name: "Checkout", release: 1, revision: 2, layers: [], overrides }
}

fn release() -> Release {
  Release { title: "First", published_by: "lia", published_at: Moment.epoch(), versions: Map() }
}

fn gone() -> Replacements { json.decode<Replacements>(`{"label":null}`) }

// Returns the first rule that this member would break by making this edit to the sample.
fn broken_rule(member: Str, rank: Int, make_edit: fn(edit State)) -> Text? {
  broken_from(sample_state(), member, rank, make_edit)
}

fn broken_from(before: State, member: Str, rank: Int, make_edit: fn(edit State)) -> Text? {
  var after = copy before, tx = saved_state.fake_tx(member, Moment.epoch(), rank)
  make_edit(edit after)
  saved_state.run_rules(before, after, edit tx)
  "{(try tx.broken_rule).text()}"
}

fn is_allowed(member: Str, rank: Int, make_edit: fn(edit State)) -> Bool {
  broken_rule(member, rank, make_edit) is none
}

test "only an admin changes who is in a team" {
  rank = each(0..=2)
  expect is_allowed("bia", rank, state => state.seats.put(("pix", "bia"), Seat {})) == (rank == 2)
  expect is_allowed("bia", rank, state => state.seats.remove(("pix", "ana"))) == (rank == 2)
}

test "only a maintainer changes the library" {
  rank = each(0..=2)
  empty = Frozen.of(Component { layers: [] })
  expect is_allowed("ana", rank, state => state.drafts.put("d", Draft { title: "D", base: 0 }))
    == (rank > 0)
  expect is_allowed("ana", rank, state => state.drafted.put(("d", "button"), empty)) == (rank > 0)
  expect is_allowed("ana", rank, state => state.unsent_overrides.put(("d", "button"), Unsent {}))
    == (rank > 0)
  expect is_allowed("ana", rank, state => state.releases.put(2, release())) == (rank > 0)
  expect is_allowed("ana", rank, state => state.versions.put(("button", 2), empty)) == (rank > 0)
  expect is_allowed("ana", rank, state => state.drafted_replacements.put(("d", "button"), gone()))
    == (rank > 0)
  expect is_allowed("ana", rank, state => state.replacements.put((2, "button"), gone()))
    == (rank > 0)
}

test "an edit of a draft doesn't leave its component in a cycle" {
  inner = each("button", "chip")
  allowed = is_allowed("lia", 1, state => {
    state.drafts.put("d", Draft { title: "D", base: 1 })
    state.drafted.put(("d", "chip"), Frozen.of(component([instance("i", inner)])))
  })

  expect allowed == (inner == "button")
}

test "a release never changes" {
  other = Frozen.of(Component { layers: [Layer { id: "a", name: "A" }] })
  how = each(0..4)
  broken = broken_rule("lia", 2, state => match how {
    0 => state.releases.remove(1)
    1 => state.releases.put(1, Release { ..release(), title: "B" })
    2 => state.replacements.put((1, "button"), gone())
    else => state.versions.put(("button", 1), other)
  })

  expect broken == "a release never changes"
}

// Publishes these, along with the first release's empty button unless they replace it.
fn may_publish(components: [(Str, Component)]) -> Bool {
  is_allowed("lia", 1, state => {
    var next = release()
    next.versions["button"] = 1
    for name, saved in named(components) {
      state.versions.put((name, 2), saved)
      next.versions[name] = 2
    }

    state.releases.put(2, next)
  })
}

test "a release with a cycle or another flaw isn't saved" {
  card = component([instance("ok", "button")])
  expect may_publish([("card", card)])
  expect not may_publish([("button", card)])
  expect not may_publish([("card", card), ("button", component([instance("c", "card")]))])
  expect not may_publish([("card", component([instance("c", "chip")]))])

  homeless = Override { target: "ok/label", set: :hidden(true) }
  expect not may_publish([("card", Component { ..card, overrides: [homeless] })])
}

test "a release takes the next number, and names only versions that are saved" {
  (number, version) = (each(0, 2, 3), each(1, 2))
  next = Release { ..release(), versions: Map.of_pairs([(Text("button"), version)]) }
  expect is_allowed("lia", 1, state => state.releases.put(number, next))
    == (number == 2 and version == 1)
}

test "only its own team changes a screen, whatever anyone's role" {
  (member, rank) = (each("ana", "bia", ""), each(0..=2))
  is_in_team = member == "ana"
  expect is_allowed(member, rank, state => state.screens.remove(("pix", "s"))) == is_in_team
  expect is_allowed(member, rank, state => state.screens.put(("pix", "t"), screen())) == is_in_team
}

fn may_save(screen: Screen) -> Bool {
  is_allowed("ana", 0, state => state.screens.put(("pix", "s"), screen))
}

test "a change to the library or a team changes no screen, even that of the admin's own team" {
  (table, empty) = (each(0..8), Frozen.of(Component { layers: [] }))
  change = each("none", "adopt", "add", "remove")
  allowed = is_allowed("ana", 2, state => {
    match table {
      0 => state.seats.put(("pix", "bia"), Seat {})
      1 => state.drafts.put("d", Draft { title: "D", base: 0 })
      2 => state.drafted.put(("d", "button"), empty)
      3 => state.releases.put(2, release())
      4 => state.drafted_replacements.put(("d", "button"), gone())
      5 => state.replacements.put((2, "button"), gone())
      6 => state.unsent_overrides.put(("d", "button"), Unsent {})
      else => state.versions.put(("button", 2), empty)
    }

    match change {
      "adopt" => state.save_screen("pix", "s", Screen { ..screen(), release: 2 })
      "add" => state.save_screen("pix", "t", screen())
      "remove" => state.remove_screen("pix", "s")
      else => {}
    }
  })

  expect allowed == (change == "none")
}

test "only an adoption changes several screens" {
  (adopted, renamed) = (Screen { ..screen(), release: 2 }, Screen { ..screen(), name: "Receipt" })
  (first, second) = (each(adopted, renamed), each(some(adopted), some(renamed), none))
  allowed = is_allowed("ana", 0, state => {
    state.save_screen("pix", "s", first)
    match second {
      some(other) => state.save_screen("pix", "other", other)
      none => state.remove_screen("pix", "other")
    }
  })

  expect allowed == (first == adopted and second == adopted)
}

test "an adoption never goes back, and doesn't rename or rearrange" {
  expect not may_save(
    each(
      Screen { ..screen(), release: 0 },
      Screen { ..screen(), release: 2, name: "Receipt" },
      Screen { ..screen(), release: 2, layers: [Layer { id: "a", name: "A" }] },
    )
  )
}

type Edit = add | discard | rewrite | settle

fn edited(take screen: Screen, id: Str, how: Edit) -> Screen {
  match how {
    :add => screen.overrides["beside {id}"] = Tracked { target: "ok/{id}", set: :hidden(true) }
    :discard => screen.overrides.retain((key, _) => key != id)
    :rewrite => screen.overrides[id].set = :text("Enviar")
    :settle => screen.overrides[id] = Tracked { target: "ok/{id}", set: screen.overrides[id].set }
  }

  screen
}

test "adopting, rearranging or renaming never drops, rewrites or settles an override" {
  changed = each(
    Screen { ..screen(), release: 2 },
    Screen { ..screen(), layers: [Layer { id: "a", name: "A" }] },
    Screen { ..screen(), name: "Receipt" },
  )

  expect may_save(changed)
  expect not may_save(edited(changed, "o", each(:discard, :rewrite, :settle)))
}

test "an edit of one override leaves the others alone" {
  once = edited(screen(), "o", each(Edit.all))
  expect may_save(once)
  expect not may_save(edited(once, "p", each(Edit.all)))
}

test "settling an override keeps its value, and nothing else moves it" {
  expect not may_save(edited(edited(screen(), "o", :rewrite), "o", :settle))

  var moved = each(screen(), edited(screen(), "o", :rewrite))
  moved.overrides["o"].target = "no/label"
  expect not may_save(moved)
}

// Whether a screen whose two overrides have this doubt may be saved as another.
fn may_follow(doubt: Doubt, next: Screen) -> Bool {
  var doubted = Screen { ..screen(), revision: 1 }, state = sample_state()
  for id in ["o", "p"] { doubted.overrides[id].doubt = doubt }
  state.save_screen("pix", "s", doubted)
  broken_from(state, "ana", 0, after => after.save_screen("pix", "s", next)) is none
}

fn both_settled_on(target: Str) -> Screen {
  var settled = screen()
  for id in ["o", "p"] { settled.overrides[id] = Tracked { target, set: lost().set } }
  settled
}

test "several overrides are only settled at once where each was suggested" {
  (reason, count, target) = (each(Reason.all), each(0..=2), each("ok/label", "ok/top", "ok/bottom"))
  candidates: List<Text> = ["ok/top", "ok/bottom"]
  doubt = Doubt { reason, candidates: copy candidates[..count] }
  expect may_follow(doubt, both_settled_on(target))
    == ((reason, count, target) is (:conflict, _, "ok/label") | (:uncertain, 1, "ok/top"))
}

test "accepting suggestions does nothing else to a screen" {
  (doubt, accepted) = (Doubt { reason: :conflict }, both_settled_on("ok/label"))
  expect may_follow(doubt, accepted)
  expect not may_follow(
    doubt,
    each(
      edited(accepted, "o", each(Edit.all)),
      Screen { ..accepted, name: "Receipt" },
      Screen { ..accepted, release: 2 },
      Screen { ..accepted, layers: [Layer { id: "a", name: "A" }] },
    ),
  )
}

test "a waiting override doesn't begin to show until it's settled" {
  var shown = Screen { ..screen(), release: each(1, 2) }
  shown.overrides["o"].doubt = Doubt { reason: :conflict }
  expect not may_save(shown)
}

test "each change to a screen raises its revision" {
  revision = each(0..=2)
  expect may_save(Screen { ..screen(), name: "Receipt", revision }) == (revision == 2)
}
