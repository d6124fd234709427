// The stored data, and the rules that every change to it has to follow.
import server/saved_state { Tx }
import server/store
import ./access { Role }

// A member's place in a product team. A team exists as soon as it has one.
pub data Seat {}

pub data SeatIndexes { member: store.Index<Text> }

pub SeatIndexes is store.Indexes<(Text, Text), Seat> {
  fn add_keys(edit self, key: (Text, Text), _seat: Seat) { @member.add(key.1) }
}

pub type State {
  // By team and member.
  pub seats: store.Table<(Text, Text), Seat, store.InMemory, SeatIndexes> = store.Table(),
}

pub State is store.Tables

pub const database = saved_state.Database<State>.new()

pub fn State.teams_of(self, member: Str) -> List<Text> {
  @seats.all_with_key(it => it.member, member).keys().map(key => key.0)
}

pub State is saved_state.Stored {
  keeps_members = true

  fn rules(before: State, after: State, edit tx: Tx) {
    // A new table won't compile until it's listed here.
    State { seats } = after

    is_admin = tx.role >= Role.admin.rank
    seated_by_admin = seats.all_changes(before.seats, (_, _, _) => is_admin)
    tx.guard_rule("only an admin changes who is in a team", seated_by_admin)
  }
}
