// Moves screens to a newer library. A preview and a real adoption are the same work, and differ
// only in what's done with the result.
import ./flaw { Flaw }
import ./library { Library }
import ./screen { Screen, check_layers }
import ./state { State }
import ./tracked { Tracked }
import ./update { Change, Update, is_carried }

// The library that screens are moving to, and the number that it has or would have as a release.
pub data Goal { release: Int, library: Library }

// `flaw` says why `after` can't be saved, if the new components make it too large or too deep.
pub type Adoption {
  pub readonly before: Screen,
  pub readonly after: Screen,
  pub readonly flaw: Flaw?,
}
  claim @after.keeps_overrides_of(@before)
  claim @after.name == @before.name and @after.layers == @before.layers
  claim @after.revision > @before.revision

// Whether each override that was showing went where its layer did, or waits if that's in doubt.
pub spec fn Adoption.is_between(self, from: Library, to: Library) -> Bool {
  every id, was in @before.overrides {
    if was.is_showing() {
      @after.overrides.get(id) is some(now) and is_carried(was, now, @before.layers, from, to)
    }
  }
}

fn Adoption.new(screen: Screen, update: Update, from: Library, goal: Goal) -> Adoption {
  proved require update.is_between(from, goal.library)
  claim identical(result.before, screen) and result.after.release == goal.release
  claim result.is_between(from, goal.library)

  var overrides = Map<Text, Tracked>()
  for id, override in screen.overrides {
    invariant every key, was in screen.overrides {
      _rest.has(key) or (overrides.get(key) is some(now) and now.continues(was))
    }

    invariant every key, was in screen.overrides {
      if was.is_showing() and not _rest.has(key) {
        overrides.get(key) is some(now) and is_carried(was, now, screen.layers, from, goal.library)
      }
    }

    overrides[id] = update.carry(screen.layers, override)
  }

  after = Screen { ..screen, release: goal.release, revision: screen.revision + 1, overrides }
  Adoption { before: screen, after, flaw: flaw_in(screen, goal.library) }
}

fn flaw_in(screen: Screen, library: Library) -> Flaw? {
  check_layers(library, screen.layers) catch flaw { return flaw }
  none
}

// Lists what happens to each override. `update` is the one that this was made with.
pub fn Adoption.changes(self, update: Update) -> List<Change> {
  claim result.size == @before.overrides.size
  claim every id, was in @before.overrides {
    @after.overrides.get(id) is some(now)
      and any change in result { change.id == id and change.tells(was, now) }
  }

  @before.overrides.map((id, override) => {
    Change { ..update.describe(@before.layers, override, @after.overrides[id]), id }
  })
}

// Returns what `finish` makes of each screen's adoption, in the screens' order. Those on the same
// release share one update, and only one update is in memory at a time.
pub fn plan<T: Copy + Owned>(
  state: State,
  screens: [Screen],
  goal: Goal,
  finish: fn(Adoption, Update) -> T,
) -> List<T> {
  // Each screen is matched from the library of its own release.
  claim before Adoption.new(screen, _, from, to) {
    identical(from, state.library_at(screen.release)) and identical(to, goal)
  }

  var positions_by_release = Map<Int, List<Size>>(), results = Map<Int, T>()
  for at, screen in screens {
    invariant every release, positions in positions_by_release {
      every position in positions { screens.get(position)?.release == release }
    }

    positions_by_release.get_or_insert(screen.release, []).push(at)
  }

  for release, positions in positions_by_release {
    from = state.library_at(release)
    var update = Update()
    for at in positions {
      for _, override in screens[at].overrides { update.watch(screens[at].layers, override) }
    }

    update.learn_all(from, goal.library, Map())
    for at in positions {
      results[at] = finish(Adoption(screens[at], update, from, goal), update)
    }
  }

  List.filled_by(screens.size, at => results[at])
}
