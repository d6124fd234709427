// What became of one layer, and so what becomes of an override that was showing on it.
import ./change { Change, Locations }
import ./design { Layer, Override }
import ./expansion { Expansion, location_inside, location_of }
import ./matching { Match }
import ./stated_matching { Comparison }
import ./tracked { Doubt, Tracked }

pub data Located { layer: Layer, location: Text }

// `now` is the layer's successor, if one was found. Locations start inside the instance that an
// override's target starts at.
pub data Fate { successor: Match, was: Located, now: Located? }

// `comparison` is of the component that's inside that instance.
pub fn Fate.of(comparison: Comparison, path: Str, take successor: Match) -> Fate {
  located_by(location_of, comparison, path, successor)
}

// `comparison` is of the component that has the override, so its instances may have changed too.
pub fn Fate.of_own(comparison: Comparison, target: Str, take successor: Match) -> Fate {
  // A component can't override one of its own layers.
  is_own = successor is :found(to) and not to.has('/')
  located_by(location_inside, comparison, target, if is_own { :lost } else { successor })
}

fn located_by(
  locate: fn(Expansion, Str) -> Text,
  comparison: Comparison,
  path: Str,
  take successor: Match,
) -> Fate {
  was = Located { layer: comparison.before[path].layer, location: locate(comparison.before, path) }
  :found(to) = successor else return Fate { successor, was, now: none }
  now = Located { layer: comparison.after[to].layer, location: locate(comparison.after, to) }
  Fate { successor, was, now }
}

// What becomes of an override that was showing on this layer.
pub fn Fate.carry(self, override: Tracked) -> Tracked {
  :found(target) = @successor else return Tracked { ..override, doubt: Doubt.of(@successor) }
  Tracked { ..override, target, doubt: conflict_of(override, self) }
}

pub fn Fate.locations(self) -> Locations { Locations { from: @was.location, to: @now?.location } }

// Carries an override that has no doubt, as a component's never has, and says what happened to it.
pub fn Fate.change_to(self, override: Override) -> Change {
  before = Tracked.of(override)
  Change.of(before, @carry(before), @locations())
}

// There's a conflict if the library now has a new value, which isn't the designer's either. One
// from an earlier update stays until it's settled.
fn conflict_of(override: Tracked, fate: Fate) -> Doubt? {
  property = override.set.property()
  library_value = fate.now?.layer.setting(property)
  is_new = library_value != fate.was.layer.setting(property) and library_value != override.set
  if is_new or override.doubt is not none {
    Doubt { reason: :conflict, library_value }
  } else {
    none
  }
}
