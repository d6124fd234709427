// The stored data, and the rules that every change to it has to follow.
import server/saved_state { Tx }
import server/store
import ./access { Role }
import ./design { Component, Title }
import ./draft { Drafted, Edits }
import ./library { Components, Library, cycle_through, never_contains_itself, overlaid }
import ./paths { can_set }
import ./replacement { Replacements, Stated }
import ./screen { Screen }
import ./tracked { Tracked }

// A member's place in a product team. A team exists as soon as it has one.
pub data Seat {}

pub data SeatIndexes { member: store.Index<Text> }

pub SeatIndexes is store.Indexes<(Text, Text), Seat> {
  fn add_keys(edit self, key: (Text, Text), _seat: Seat) { @member.add(key.1) }
}

// Changes to the library that aren't released yet. `base` is the last release that its authors are
// known to have seen, or 0 for none, and `revision` goes up with each edit.
pub data Draft { title: Title, base: Int, revision: Int = 1 }

// Marks a drafted component that has never been sent with `overrides` in its draft. It has the
// latest release's, so the list that's saved with it is ignored.
pub data Unsent {}

// `versions` gives each component the number of the release that last changed it.
pub data Release {
  title: Title,
  published_by: Text,
  published_at: Moment,
  versions: Map<Text, Int>,
}

pub type State {
  // By team and member.
  pub seats: store.Table<(Text, Text), Seat, store.InMemory, SeatIndexes> = store.Table(),

  pub drafts: store.Table<Text, Draft> = store.Table(),
  pub drafted: store.Table<(Text, Text), Frozen<Component>> = store.Table(),  // by draft and name

  // By draft and name. A list counts as sent without a row here, as in drafts older than the table.
  pub unsent_overrides: store.Table<(Text, Text), Unsent> = store.Table(),

  pub releases: store.Table<Int, Release> = store.Table(),                    // numbered from 1
  pub versions: store.Table<(Text, Int), Frozen<Component>> = store.Table(),  // by name and release

  // Replacements belong to one draft or release, while a component is shared by later releases too.
  // These are by draft or release and then name, and have no row for a component that states none.
  pub drafted_replacements: store.Table<(Text, Text), Replacements> = store.Table(),
  pub replacements: store.Table<(Int, Text), Replacements> = store.Table(),

  // By team and id. package.stet says which modules may save or remove one.
  pub readonly screens: store.Table<(Text, Text), Screen> = store.Table(),
}

pub State is store.Tables

pub const database = saved_state.Database<State>.new()

pub fn State.teams_of(self, member: Str) -> List<Text> {
  @seats.all_with_key(it => it.member, member).keys().map(key => key.0)
}

// A drafted component is kept in three tables, which these three read and write as one.
pub fn State.drafted_in(self, draft: Str, name: Str) -> Drafted? {
  Drafted {
    saved: try @drafted.get((draft, name)),
    is_sent: not @unsent_overrides.has((draft, name)),
    replacements: @drafted_replacements.get((draft, name)) else Map(),
  }
}

pub fn State.edits_in(self, draft: Str) -> Edits {
  var edits = Map.of(@drafted.all().under(draft).to_list(), (((_, name), saved)) => {
    (name, Drafted { saved, is_sent: true, replacements: Map() })
  })

  for (_, name) in @unsent_overrides.all().under(draft).keys() { edits[name].is_sent = false }
  for ((_, name), replacements) in take @drafted_replacements.all().under(draft).to_list() {
    edits[name].replacements = replacements
  }

  edits
}

// With none, it takes the component out of the draft.
pub fn State.save_drafted(edit self, draft: Str, name: Str, drafted: Drafted?) {
  @drafted.remove((draft, name))
  @drafted_replacements.remove((draft, name))
  @unsent_overrides.remove((draft, name))

  Drafted { saved, is_sent, replacements } = drafted else return
  @drafted.put((draft, name), saved)
  if not replacements.is_empty() { @drafted_replacements.put((draft, name), replacements) }
  if not is_sent { @unsent_overrides.put((draft, name), Unsent {}) }
}

// The latest release's components with the draft's in their place, to see which holds which. The
// drafted ones are as they were saved, so `laid_over` is what gives their overrides.
pub fn State.components_with(self, draft: Str) -> Components {
  drafted = Map.of(@drafted.all().under(draft).to_list(), (((_, name), saved)) => (name, saved))
  overlaid(@components_at(@latest_release()), drafted)
}

pub fn State.remove_draft(edit self, id: Str) {
  @drafts.remove(id)
  _ = @drafted.remove_range(:under(id))
  _ = @unsent_overrides.remove_range(:under(id))
  _ = @drafted_replacements.remove_range(:under(id))
}

pub fn State.save_screen(edit self, team: Str, id: Str, take screen: Screen) {
  @screens.put((team, id), screen)
}

pub fn State.remove_screen(edit self, team: Str, id: Str) { @screens.remove((team, id)) }

// This is 0 until something is released.
pub fn State.latest_release(self) -> Int { @releases.size() }

// A component as it's saved for a release.
pub spec fn State.component_at(self, number: Int, name: Text) -> Frozen<Component>? {
  if number == 0 { return none }

  version = @releases.row(number)?.versions.get(name) else return none
  @versions.row((name, version))
}

pub spec fn State.has_library(self, number: Int, library: Library) -> Bool {
  every name: Text { library.get(name) == @component_at(number, name) }
}

// Release 0 is the empty library.
pub fn State.components_at(self, number: Int) -> Components {
  claim every name: Text { result.get(name) == @component_at(number, name) }

  var components = Components()
  if number == 0 { return components }

  release = @releases.get(number) else panic("releases are never removed")
  for name, version in release.versions {
    components[name] = @versions.get((name, version)) else panic("versions are never removed")
  }

  components
}

// This reads just the one component.
pub fn State.latest_version(self, name: Str) -> Frozen<Component>? {
  version = try @releases.get(@latest_release())?.versions.get(name)
  @versions.get((name, version)) else panic("versions are never removed")
}

pub fn State.stated_at(self, number: Int) -> Stated {
  Map.of(@replacements.all().under(number).to_list(), (((_, name), its)) => (name, its))
}

pub fn State.library_at(self, number: Int) -> Library {
  claim @has_library(number, result)

  Library.of(@components_at(number)) catch _ { panic("a release has no flaws") }
}

// Whether the release, as it's saved, is a library in which every override has a target.
fn State.is_sound(self, number: Int) -> Bool {
  claim if result {
    any library: Library { @has_library(number, library) }
  }

  release = @releases.get(number) else return false
  if not release.versions.all((name, version) => @versions.has((name, version))) { return false }

  components = @components_at(number)
  library = Library.of(components) catch _ { return false }
  components.all((_, component) => {
    component.overrides.all(it => can_set(library, component.layers, it.target, it.set))
  })
}

// If each component of a sound release holds the next, the chain never comes back to its start.
pub proof fn no_release_has_a_cycle(state: State, number: Int, chain: [Text]) {
  require chain.size >= 2
  require every i in 1..chain.size {
    state.component_at(number, chain[i - 1]) is some(outer)
      and any layer in outer.layers { layer.component() == chain[i] }
  }

  claim if state.is_sound(number) { chain[0] != chain[chain.size - 1] }

  prove every library: Library {
    if state.has_library(number, library) { chain[0] != chain[chain.size - 1] }
  } by {
    never_contains_itself(library, chain)
  }
}

// Whether the screen fits the components that are saved for its own release.
pub spec fn State.can_draw(self, screen: Screen) -> Bool {
  opaque

  any library: Library {
    @has_library(screen.release, library) and screen.fits(library)
  }
}

pub State is saved_state.Stored {
  keeps_members = true

  fn rules(before: State, after: State, edit tx: Tx) {
    // A new table won't compile until it's listed here.
    State {
      seats,
      drafts,
      drafted,
      unsent_overrides,
      releases,
      versions,
      drafted_replacements,
      replacements,
      screens,
    } = after

    is_admin = tx.role >= Role.admin.rank
    seated_by_admin = seats.all_changes(before.seats, (_, _, _) => is_admin)
    tx.guard_rule("only an admin changes who is in a team", seated_by_admin)

    is_maintainer = tx.role >= Role.maintainer.rank
    by_maintainer = drafts.all_changes(before.drafts, (_, _, _) => is_maintainer)
      and drafted.all_changes(before.drafted, (_, _, _) => is_maintainer)
      and unsent_overrides.all_changes(before.unsent_overrides, (_, _, _) => is_maintainer)
      and releases.all_changes(before.releases, (_, _, _) => is_maintainer)
      and versions.all_changes(before.versions, (_, _, _) => is_maintainer)
      and drafted_replacements.all_changes(before.drafted_replacements, (_, _, _) => is_maintainer)
      and replacements.all_changes(before.replacements, (_, _, _) => is_maintainer)
    tx.guard_rule("only a maintainer changes the library", by_maintainer)

    // A newer release may still put a draft's components in a cycle.
    edits_make_no_cycle = drafted.all_changes(before.drafted, ((draft, name), _, _) => {
      not drafts.has(draft) or cycle_through(after.components_with(draft), name) is none
    })

    tx.guard_rule("an edit of a draft doesn't leave its component in a cycle", edits_make_no_cycle)

    releases_are_fixed = releases.all_old_rows(before.releases, _ => false)
      and versions.all_old_rows(before.versions, _ => false)
      and replacements.all_changes(before.replacements, ((number, _), _, _) => {
        number > before.latest_release()
      })

    kept_releases_are_fixed = tx.keeps_rule("a release never changes", releases_are_fixed)
    proved require kept_releases_are_fixed

    // A release can't be mended, so it's read back before it's saved.
    releases_are_sound = releases.all_changes(before.releases, (number, _, _) => {
      number == before.latest_release() + 1 and after.is_sound(number)
    })

    tx.guard_rule("a new release comes next, and has no cycle or other flaw", releases_are_sound)

    by_own_team = screens.all_changes(before.screens, ((team, _), _, _) => {
      before.seats.has((team, tx.user_id))
    })

    kept_by_own_team = tx.keeps_rule("only its own team changes a screen", by_own_team)
    proved require kept_by_own_team

    // So publishing doesn't touch a screen, even if the maintainer is in its team.
    by_itself = screens.all_changes(before.screens, (_, _, _) => {
      seats.all_changes(before.seats, (_, _, _) => false)
        and drafts.all_changes(before.drafts, (_, _, _) => false)
        and drafted.all_changes(before.drafted, (_, _, _) => false)
        and unsent_overrides.all_changes(before.unsent_overrides, (_, _, _) => false)
        and releases.all_changes(before.releases, (_, _, _) => false)
        and versions.all_changes(before.versions, (_, _, _) => false)
        and drafted_replacements.all_changes(before.drafted_replacements, (_, _, _) => false)
        and replacements.all_changes(before.replacements, (_, _, _) => false)
    })

    kept_by_itself = tx.keeps_rule("changing the library or a team changes no screen", by_itself)
    proved require kept_by_itself

    edited_or_adopted = screens.all_changes(before.screens, (key, old_screen, new_screen) => {
      if (old_screen, new_screen) is (some(was), some(now)) and now.release != was.release {
        now.release > was.release and now.name == was.name and now.layers == was.layers
      } else {
        screens.all_changes(before.screens, (other, _, _) => other == key)
      }
    })

    kept_edited_or_adopted =
      tx.keeps_rule("a screen is edited by itself, or adopts a later release", edited_or_adopted)
    proved require kept_edited_or_adopted

    nothing_dropped = screens.all_changes(before.screens, (_, old_screen, new_screen) => {
      (some(was), some(now)) = (old_screen, new_screen) else return true
      spares_overrides(was, now)
    })

    kept_nothing_dropped = tx.keeps_rule(
      "an override is only dropped, rewritten or settled by itself, or accepted as suggested",
      nothing_dropped,
    )
    proved require kept_nothing_dropped

    // So a screen that's still at the revision that was previewed is the one that was previewed.
    revised = screens.all_changes(before.screens, (_, old_screen, new_screen) => {
      (some(was), some(now)) = (old_screen, new_screen) else return true
      now.revision > was.revision
    })

    kept_revised = tx.keeps_rule("each change to a screen raises its revision", revised)
    proved require kept_revised

    // Each showing override of a saved screen has a layer and a property to itself. This is proved
    // and never run, so that an adoption can check its screens before other writers have to wait.
    if not tx.skips_proof {
      proved require every key: (Text, Text) {
        if screens.row(key) is some(now) and not identical(before.screens.row(key), some(now)) {
          before.can_draw(now)
        }
      }
    }
  }
}

// Adopting or rearranging keeps every override, and renaming doesn't touch them. Any other edit is
// to a single override, or only accepts suggestions.
fn spares_overrides(was: Screen, now: Screen) -> Bool {
  if now.release != was.release or now.layers != was.layers { return now.keeps_overrides_of(was) }
  if now.overrides == was.overrides { return true }

  now.name == was.name
    and (was.overrides.any((id, _) => edits_only(was, now, id))
      or now.overrides.any((id, _) => edits_only(was, now, id))
      or accepts_only(was, now))
}

// Whether this override was added, discarded, given a value or settled, and no other was touched.
fn edits_only(was: Screen, now: Screen, id: Str) -> Bool {
  if was.overrides.get(id) is some(before) and now.overrides.get(id) is some(after) {
    has_new_value =
      after.set != before.set and after.target == before.target and after.doubt == before.doubt
    is_settled = after.set == before.set and before.doubt is not none and after.doubt is none
    if not has_new_value and not is_settled { return false }
  }

  was.overrides.all((other, override) => other == id or now.overrides.get(other) == override)
    and now.overrides.all((other, _) => other == id or was.overrides.has(other))
}

// Whether it has the same overrides, and each is untouched or has been accepted.
fn accepts_only(was: Screen, now: Screen) -> Bool {
  now.overrides.all((id, _) => was.overrides.has(id)) and was.overrides.all((id, before) => {
    now.overrides.get(id) is some(after) and (after == before or is_accepted(before, after))
  })
}

// This doesn't use `Tracked.suggestion`, since it's a check on that.
fn is_accepted(before: Tracked, after: Tracked) -> Bool {
  doubt = before.doubt else return false
  after.set == before.set and after.doubt is none and match doubt.reason {
    :conflict => after.target == before.target
    :uncertain => doubt.candidates.size == 1 and after.target == doubt.candidates[0]
    :ambiguous | :lost => false
  }
}
