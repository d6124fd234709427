// Moves screens to a newer library. A preview and a real adoption are the same work, and differ
// only in what's done with the result.
import ./flaw { Flaw }
import ./library { Library }
import ./screen { Screen, check_layers }
import ./state { State }
import ./tracked { Tracked }
import ./update { Change, Update }

// The library that screens are moving to, and the number that it has or would have as a release.
pub data Goal { release: Int, library: Library }

// `flaw` says why `after` can't be saved, if the new components make it too large or too deep.
pub type Adoption {
  pub readonly before: Screen,
  pub readonly after: Screen,
  pub readonly flaw: Flaw?,
}
  claim @after.keeps_overrides_of(@before)
  claim @after.name == @before.name and @after.layers == @before.layers

pub fn Adoption.new(screen: Screen, update: Update, goal: Goal) -> Adoption {
  var overrides = Map<Text, Tracked>()
  for id, override in screen.overrides {
    invariant every key, was in screen.overrides {
      _rest.has(key) or (overrides.get(key) is some(now) and now.continues(was))
    }

    overrides[id] = update.carry(screen.layers, override)
  }

  after = Screen { ..screen, release: goal.release, revision: screen.revision + 1, overrides }
  Adoption { before: screen, after, flaw: flaw_in(screen, goal.library) }
}

fn flaw_in(screen: Screen, library: Library) -> Flaw? {
  check_layers(library, screen.layers) catch flaw { return flaw }
  none
}

// Lists what happens to each override. `update` is the one that this was made with.
pub fn Adoption.changes(self, update: Update) -> List<Change> {
  @before.overrides.map((id, override) => {
    Change { ..update.describe(@before.layers, override, @after.overrides[id]), id }
  })
}

// Returns what `finish` makes of each screen's adoption, in the screens' order. Those on the same
// release share one update, and only one update is in memory at a time.
pub fn plan<T: Copy + Owned>(
  state: State,
  screens: [Screen],
  goal: Goal,
  finish: fn(Adoption, Update) -> T,
) -> List<T> {
  var positions_by_release = Map<Int, List<Size>>(), results = Map<Int, T>()
  for at, screen in screens {
    positions_by_release.get_or_insert(screen.release, []).push(at)
  }

  for release, positions in positions_by_release {
    var update = Update()
    for at in positions {
      for _, override in screens[at].overrides { update.watch(screens[at].layers, override) }
    }

    update.learn_all(state.library_at(release), goal.library)
    for at in positions {
      results[at] = finish(Adoption(screens[at], update, goal), update)
    }
  }

  List.filled_by(screens.size, at => results[at])
}
