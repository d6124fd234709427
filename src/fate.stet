// What became of one layer, and so what becomes of an override that was showing on it.
import ./change { Change, Locations }
import ./design { Layer, Override }
import ./expansion { Expansion, location_inside, location_of }
import ./matching { Match }
import ./replacement { Stated }
import ./replacing { Versions, is_as_stated, match_as_stated }
import ./tracked { Doubt, Tracked }

pub data Located { layer: Layer, location: Text }

fn Located.at(layers: Expansion, path: Str) -> Located {
  Located { layer: layers[path].layer, location: location_of(layers, path) }
}

// What became of one of a component's layers. `now` is its successor, if one was found.
pub data Fate { successor: Match, was: Located, now: Located? }

pub fn Fate.of(versions: Versions, path: Str, take successor: Match) -> Fate {
  now: Located? = if successor is :found(to) { Located.at(versions.after, to) } else { none }
  Fate { successor, was: Located.at(versions.before, path), now }
}

// What becomes of an override that was showing on this layer.
pub fn Fate.carry(self, override: Tracked) -> Tracked {
  doubt = match @successor {
    :found(target) => return Tracked { ..override, target, doubt: conflict_of(override, self) }
    :ambiguous(candidates) => Doubt { reason: :ambiguous, candidates }
    :uncertain(candidate) => Doubt { reason: :uncertain, candidates: [candidate] }
    :lost => Doubt { reason: :lost }
  }

  Tracked { ..override, doubt }
}

// There's a conflict if the library now has a new value, which isn't the designer's either. One
// from an earlier update stays until it's settled.
fn conflict_of(override: Tracked, fate: Fate) -> Doubt? {
  property = override.set.property()
  library_value = fate.now?.layer.setting(property)
  is_new = library_value != fate.was.layer.setting(property) and library_value != override.set
  if is_new or override.doubt is not none {
    Doubt { reason: :conflict, library_value }
  } else {
    none
  }
}

// Carries the overrides of the very component that's matched, whose instances may have changed too.
// `versions` has its layers as they are without those overrides.
pub fn carry_own(versions: Versions, stated: Stated, overrides: [Override]) -> List<Change> {
  // Each is listed with its value. It shows where its layer was found, and otherwise nowhere.
  claim result.size == overrides.size
  claim every i in 0..overrides.size {
    result[i].from == overrides[i].target
      and result[i].set == overrides[i].set
      and any successor: Match {
        is_as_stated(versions, stated, overrides[i].target, successor)
          and result[i].to == if successor is :found(to) and to.has('/') { some(to) } else { none }
      }
  }

  matches = match_as_stated(versions, stated).matches
  overrides.map(override => {
    // A component can't override one of its own layers.
    is_own = matches[override.target] is :found(to) and not to.has('/')
    successor: Match = if is_own { :lost } else { matches[override.target] }
    before = Tracked.of(override)
    Change.of(before, Fate.of(versions, before.target, successor).carry(before), Locations {
      from: location_inside(versions.before, before.target),
      to: if successor is :found(to) { location_inside(versions.after, to) } else { none },
    })
  })
}
