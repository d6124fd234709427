// The stored data, and the rules that every change to it has to follow.
import server/saved_state { Tx }
import server/store
import ./access { Role }
import ./design { Component, Title }
import ./library { Components }

// A member's place in a product team. A team exists as soon as it has one.
pub data Seat {}

pub data SeatIndexes { member: store.Index<Text> }

pub SeatIndexes is store.Indexes<(Text, Text), Seat> {
  fn add_keys(edit self, key: (Text, Text), _seat: Seat) { @member.add(key.1) }
}

// Changes to the library that aren't released yet. `revision` goes up with each edit.
pub data Draft { title: Title, revision: Int = 1 }

pub type State {
  // By team and member.
  pub seats: store.Table<(Text, Text), Seat, store.InMemory, SeatIndexes> = store.Table(),

  pub drafts: store.Table<Text, Draft> = store.Table(),
  pub drafted: store.Table<(Text, Text), Frozen<Component>> = store.Table(),  // by draft and name
}

pub State is store.Tables

pub const database = saved_state.Database<State>.new()

pub fn State.teams_of(self, member: Str) -> List<Text> {
  @seats.all_with_key(it => it.member, member).keys().map(key => key.0)
}

// The components that a draft adds or rewrites.
pub fn State.components_in_draft(self, draft: Str) -> Components {
  Map.of(@drafted.all().under(draft).to_list(), (((_, name), component)) => (name, component))
}

pub fn State.remove_draft(edit self, id: Str) {
  @drafts.remove(id)
  _ = @drafted.remove_range(:under(id))
}

pub State is saved_state.Stored {
  keeps_members = true

  fn rules(before: State, after: State, edit tx: Tx) {
    // A new table won't compile until it's listed here.
    State { seats, drafts, drafted } = after

    is_admin = tx.role >= Role.admin.rank
    seated_by_admin = seats.all_changes(before.seats, (_, _, _) => is_admin)
    tx.guard_rule("only an admin changes who is in a team", seated_by_admin)

    is_maintainer = tx.role >= Role.maintainer.rank
    by_maintainer = drafts.all_changes(before.drafts, (_, _, _) => is_maintainer)
      and drafted.all_changes(before.drafted, (_, _, _) => is_maintainer)
    tx.guard_rule("only a maintainer changes the library", by_maintainer)
  }
}
