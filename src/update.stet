// Carries overrides from one library to another. Previews, releases and adoptions all use this.
import json { Json }
import ./design { Layer, Override, Setting }
import ./expansion { Expansion, location_inside, location_of }
import ./library { Library }
import ./matching {
  Match, fits_another_better, follows_its_instance, is_best, lists_tie, max_candidates,
  ties_are_respected,
}
import ./replacement { Stated }
import ./replacing { Versions, is_as_stated, is_replaced, match_as_stated, others_are_usual }
import ./tracked { Doubt, Reason, Tracked }

data Located { layer: Layer, location: Text }

fn Located.at(layers: Expansion, path: Str) -> Located {
  Located { layer: layers[path].layer, location: location_of(layers, path) }
}

// What became of one of a component's layers. `now` is its successor, if one was found.
data Fate { successor: Match, was: Located, now: Located? }

fn Fate.of(versions: Versions, path: Str, take successor: Match) -> Fate {
  now: Located? = if successor is :found(to) { Located.at(versions.after, to) } else { none }
  Fate { successor, was: Located.at(versions.before, path), now }
}

// Matching a component is the costly part, so it's done once for all who use it, and only the fates
// that somebody needs are kept. Call `watch` for each override, then `learn`, and then `carry`.
pub type Update {
  watched: Map<Text, Set<Text>> = Map(),   // paths, by component
  fates: Map<(Text, Text), Fate> = Map(),  // by component and path
}

pub fn Update.new() -> Update { Update {} }

// Whether every match that it has learned is right for these two libraries and replacements.
pub spec fn Update.is_between(self, before: Library, after: Library, stated: Stated) -> Bool {
  every (component, path), fate in @fates {
    fate.is_right_for(component, path, before, after, stated)
  }
}

// The same, of those that it has learned since `earlier`.
spec fn Update.adds_to(
  self,
  earlier: Update,
  before: Library,
  after: Library,
  stated: Stated,
) -> Bool {
  every (component, path), fate in @fates {
    identical(earlier.fates.get((component, path)), some(fate))
      or fate.is_right_for(component, path, before, after, stated)
  }
}

spec fn Fate.is_right_for(
  self,
  name: Str,
  path: Str,
  before: Library,
  after: Library,
  stated: Stated,
) -> Bool {
  known_versions(name, before, after) is some(versions)
    and is_as_stated(versions, stated, path, @successor)
}

// To a proof, this is none if the call doesn't return.
fn known_versions(name: Str, before: Library, after: Library) -> Versions? {
  Versions.of(name, before, after)
}

// A target, split into the instance that it starts at and its path within that one's component.
data Inside { instance: Text, component: Text, path: Text }

fn split_target(layers: [Layer], target: Str) -> Inside {
  claim target == "{result.instance}/{result.path}"
  claim any layer in layers {
    layer.id == result.instance and layer.component() == result.component
  }

  (instance, some(path)) = target.cut('/') else panic("a target is inside an instance")
  component = layers.first_where(layer => layer.id == instance)?.component()
  Inside { instance, path, component: component else panic("a target's instance exists") }
}

// `layers` are those of the screen or the component that has the override.
pub fn Update.watch(edit self, layers: [Layer], override: Tracked) {
  for target in override.places() {
    inside = split_target(layers, target)
    _ = @watched.get_or_insert(inside.component, Set()).add(inside.path)
  }
}

pub fn Update.learn(edit self, before: Library, after: Library, stated: Stated, component: Str) {
  claim @adds_to(old self, before, after, stated)

  paths = @watched.get(component) else return
  versions = Versions.of(component, before, after)
  matches = match_as_stated(versions, stated).matches
  for path in paths {
    @fates[(component, path)] = Fate.of(versions, path, matches[path])
  }
}

pub fn Update.learn_all(edit self, before: Library, after: Library, stated: Stated) {
  claim @adds_to(old self, before, after, stated)

  for component in @watched.keys() { @learn(before, after, stated, component) }
}

// The fate of a target, with paths that start at its instance.
fn Update.fate_of(self, layers: [Layer], target: Str) -> Fate {
  Inside { instance, component, path } = split_target(layers, target)
  fate = @fates.get((component, path)) else panic("it was watched and learned")
  successor: Match = match fate.successor {
    :found(to) => :found("{instance}/{to}")
    :ambiguous(paths) => :ambiguous(paths.map(to => "{instance}/{to}"))
    :uncertain(to) => :uncertain("{instance}/{to}")
    :lost => :lost
  }

  Fate { ..fate, successor }
}

fn known_inside(layers: [Layer], target: Str) -> Inside? { split_target(layers, target) }

// Whether `now` is what a showing override becomes, given a right match for its layer.
pub spec fn is_carried(
  was: Tracked,
  now: Tracked,
  layers: [Layer],
  before: Library,
  after: Library,
  stated: Stated,
) -> Bool {
  opaque

  inside = known_inside(layers, was.target) else return false
  versions = known_versions(inside.component, before, after) else return false
  any successor: Match {
    is_as_stated(versions, stated, inside.path, successor)
      and follows(now, inside.instance, successor)
  }
}

spec fn follows(override: Tracked, instance: Str, successor: Match) -> Bool {
  match successor {
    :found(to) => override.is_showing() and override.target == "{instance}/{to}"
    :ambiguous(paths) => waits(override, :ambiguous, instance, paths)
    :uncertain(to) => waits(override, :uncertain, instance, [to])
    :lost => waits(override, :lost, instance, [])
  }
}

spec fn waits(override: Tracked, reason: Reason, instance: Str, candidates: [Text]) -> Bool {
  doubt = override.doubt else return false
  doubt.reason == reason
    and doubt.candidates.size == candidates.size
    and every i in 0..candidates.size { doubt.candidates[i] == "{instance}/{candidates[i]}" }
}

// An override with two equally good destinations waits for a designer. It's listed as ambiguous
// with the tied layers, unless both have more likely taken over from other layers. But there's no
// tie for a layer that follows its instance, and this leaves out one that a replacement covers.
pub proof fn a_tie_waits(
  was: Tracked,
  now: Tracked,
  layers: [Layer],
  before: Library,
  after: Library,
  stated: Stated,
  one: Text,
  other: Text,
) {
  require is_carried(was, now, layers, before, after, stated), one != other
  claim if known_inside(layers, was.target) is some(inside)
      and known_versions(inside.component, before, after) is some(versions)
      and not is_replaced(versions, stated, inside.path)
      and is_best(versions.before, versions.after, inside.path, one)
      and is_best(versions.before, versions.after, inside.path, other) {
    (any tied: List<Text> {
      lists_tie(versions.before, versions.after, inside.path, tied)
        and waits(now, :ambiguous, inside.instance, tied)
    })
      or (waits(now, :lost, inside.instance, [])
        and fits_another_better(versions.before, versions.after, inside.path, one)
        and fits_another_better(versions.before, versions.after, inside.path, other))
      or any to: Text {
        follows_its_instance(versions.before, versions.after, inside.path, to)
          and (follows(now, inside.instance, :found(to))
            or (not stated.is_empty() and follows(now, inside.instance, :uncertain(to))))
      }
  }

  if known_inside(layers, was.target) is some(inside)
      and known_versions(inside.component, before, after) is some(versions)
      and is_best(versions.before, versions.after, inside.path, one)
      and is_best(versions.before, versions.after, inside.path, other) {
    others_are_usual(versions, stated, inside.path)
    ties_are_respected(versions.before, versions.after, inside.path, one, other)
  }
}

// Returns the override as it is after the update.
pub fn Update.carry(self, layers: [Layer], override: Tracked) -> Tracked {
  claim result.set == override.set
  claim if override.doubt is not none { result.doubt is not none }

  // It only shows at the layer that its own was matched to, and otherwise waits for a designer.
  claim if override.is_showing() and @fate_of(layers, override.target).successor is :found(to) {
    result.is_showing() and result.target == to
  } else {
    result.doubt is not none and not result.is_showing()
  }

  claim every before: Library {
    every after: Library {
      every stated: Stated {
        if override.is_showing() and @is_between(before, after, stated) {
          is_carried(override, result, layers, before, after, stated)
        }
      }
    }
  }

  if override.doubt is some(doubt) and not override.is_showing() {
    // It goes on waiting for a designer, but the layers that it could go to may have moved.
    candidates = @follow_all(layers, doubt.candidates)
    return Tracked { ..override, doubt: Doubt { ..doubt, candidates } }
  }

  @fate_of(layers, override.target).carry(override)
}

// What becomes of an override that was showing on this layer.
fn Fate.carry(self, override: Tracked) -> Tracked {
  doubt = match @successor {
    :found(target) => return Tracked { ..override, target, doubt: conflict_of(override, self) }
    :ambiguous(candidates) => Doubt { reason: :ambiguous, candidates }
    :uncertain(candidate) => Doubt { reason: :uncertain, candidates: [candidate] }
    :lost => Doubt { reason: :lost }
  }

  Tracked { ..override, doubt }
}

fn Update.follow_all(self, layers: [Layer], targets: [Text]) -> List<Text> {
  var paths = Set<Text>()
  for target in targets {
    match @fate_of(layers, target).successor {
      :found(path) | :uncertain(path) => _ = paths.add(path)
      :ambiguous(several) => paths.extend(several)
      :lost => {}
    }
  }

  copy paths.keys().first_items(max_candidates)
}

// There's a conflict if the library now has a new value, which isn't the designer's either. One
// from an earlier update stays until it's settled.
fn conflict_of(override: Tracked, fate: Fate) -> Doubt? {
  property = override.set.property()
  library_value = fate.now?.layer.setting(property)
  is_new = library_value != fate.was.layer.setting(property) and library_value != override.set
  if is_new or override.doubt is not none {
    Doubt { reason: :conflict, library_value }
  } else {
    none
  }
}

pub type Status = kept | moved | conflict | ambiguous | uncertain | lost

// What an update does to one override. It has a `to` if it's still showing, and a `from_location`
// if it was before. Locations start inside the instance. Only a screen's overrides have an `id`.
pub data Change {
  id: Text? = none,
  status: Status,
  set: Setting,
  from: Text,
  from_location: Text?,
  to: Text?,
  to_location: Text?,
  candidates: List<Text> = [],
  library_value: Setting? = none,
}

pub Change is Json

// Whether this gives the override's value, where it was, where it shows now and any doubt about it.
pub spec fn Change.tells(self, was: Tracked, now: Tracked) -> Bool {
  if @set != now.set or @from != was.target { return false }

  doubt = now.doubt else return @to == now.target and @status is :kept | :moved
  @candidates == doubt.candidates and @library_value == doubt.library_value and match doubt.reason {
    :conflict => @status == :conflict and @to == now.target
    :ambiguous => @status == :ambiguous and @to is none
    :uncertain => @status == :uncertain and @to is none
    :lost => @status == :lost and @to is none
  }
}

// Where a designer would look for an override's layer before and after, while it's showing.
pub data Locations { from: Text? = none, to: Text? = none }

pub fn Update.locate(self, layers: [Layer], override: Tracked) -> Locations {
  if not override.is_showing() { return Locations {} }

  fate = @fate_of(layers, override.target)
  Locations { from: fate.was.location, to: fate.now?.location }
}

// `after` is what `carry` returned for `before`.
pub fn Update.describe(self, layers: [Layer], before: Tracked, after: Tracked) -> Change {
  Change.of(before, after, @locate(layers, before))
}

// Carries the overrides of the very component that's matched, whose instances may have changed too.
// `versions` has its layers as they are without those overrides.
pub fn carry_own(versions: Versions, stated: Stated, overrides: [Override]) -> List<Change> {
  // Each is listed with its value. It shows where its layer was found, and otherwise nowhere.
  claim result.size == overrides.size
  claim every i in 0..overrides.size {
    result[i].from == overrides[i].target
      and result[i].set == overrides[i].set
      and any successor: Match {
        is_as_stated(versions, stated, overrides[i].target, successor)
          and result[i].to == if successor is :found(to) and to.has('/') { some(to) } else { none }
      }
  }

  matches = match_as_stated(versions, stated).matches
  overrides.map(override => {
    // A component can't override one of its own layers.
    is_own = matches[override.target] is :found(to) and not to.has('/')
    successor: Match = if is_own { :lost } else { matches[override.target] }
    before = Tracked.of(override)
    Change.of(before, Fate.of(versions, before.target, successor).carry(before), Locations {
      from: location_inside(versions.before, before.target),
      to: if successor is :found(to) { location_inside(versions.after, to) } else { none },
    })
  })
}

pub fn Change.of(before: Tracked, after: Tracked, locations: Locations) -> Change {
  (from_location, to_location) = (locations.from, locations.to)
  status: Status = match after.doubt?.reason {
    some(:conflict) => :conflict
    some(:ambiguous) => :ambiguous
    some(:uncertain) => :uncertain
    some(:lost) => :lost
    none if after.target == before.target and to_location == from_location => :kept
    none => :moved
  }

  Change {
    status,
    set: after.set,
    from: before.target,
    from_location,
    to: if after.is_showing() { after.target } else { none },
    to_location,
    candidates: after.doubt?.candidates else [],
    library_value: after.doubt?.library_value,
  }
}
