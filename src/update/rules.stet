// What it means for an update to be right, and why a tie then waits. Only claims use this.
part of update

// Whether every match that it has learned is right for these two libraries and replacements.
pub spec fn Update.is_between(self, before: Library, after: Library, stated: Stated) -> Bool {
  every (component, path), fate in @fates {
    is_right_for(fate, component, path, before, after, stated)
  }
}

// The same, of those that it has learned since `earlier`.
spec fn Update.adds_to(
  self,
  earlier: Update,
  before: Library,
  after: Library,
  stated: Stated,
) -> Bool {
  every (component, path), fate in @fates {
    identical(earlier.fates.get((component, path)), some(fate))
      or is_right_for(fate, component, path, before, after, stated)
  }
}

spec fn is_right_for(
  fate: Fate,
  name: Str,
  path: Str,
  before: Library,
  after: Library,
  stated: Stated,
) -> Bool {
  known_comparison(name, before, after) is some(comparison)
    and is_as_stated(comparison, stated, path, fate.successor)
}

// To a proof, this is none if the call doesn't return.
fn known_comparison(name: Str, before: Library, after: Library) -> Comparison? {
  Comparison.of(name, before, after)
}

fn known_inside(layers: [Layer], target: Str) -> Inside? { split_target(layers, target) }

// Whether `now` is what a showing override becomes, given a right match for its layer.
pub spec fn is_carried(
  was: Tracked,
  now: Tracked,
  layers: [Layer],
  before: Library,
  after: Library,
  stated: Stated,
) -> Bool {
  opaque

  inside = known_inside(layers, was.target) else return false
  comparison = known_comparison(inside.component, before, after) else return false
  any successor: Match {
    is_as_stated(comparison, stated, inside.path, successor)
      and follows(now, inside.instance, successor)
  }
}

spec fn follows(override: Tracked, instance: Str, successor: Match) -> Bool {
  match successor {
    :found(to) => override.is_showing() and override.target == "{instance}/{to}"
    :ambiguous(paths) => waits(override, :ambiguous, instance, paths)
    :uncertain(to) => waits(override, :uncertain, instance, [to])
    :lost => waits(override, :lost, instance, [])
  }
}

spec fn waits(override: Tracked, reason: Reason, instance: Str, candidates: [Text]) -> Bool {
  doubt = override.doubt else return false
  doubt.reason == reason
    and doubt.candidates.size == candidates.size
    and every i in 0..candidates.size { doubt.candidates[i] == "{instance}/{candidates[i]}" }
}

// An override with two equally good destinations waits for a designer. It's listed as ambiguous
// with the tied layers, unless both have more likely taken over from other layers. But there's no
// tie for a layer that follows its instance, and this leaves out one that a replacement covers.
pub proof fn a_tie_waits(
  was: Tracked,
  now: Tracked,
  layers: [Layer],
  before: Library,
  after: Library,
  stated: Stated,
  one: Text,
  other: Text,
) {
  require is_carried(was, now, layers, before, after, stated), one != other
  claim if known_inside(layers, was.target) is some(inside)
      and known_comparison(inside.component, before, after) is some(comparison)
      and not is_replaced(comparison, stated, inside.path)
      and is_best(comparison.before, comparison.after, inside.path, one)
      and is_best(comparison.before, comparison.after, inside.path, other) {
    (any tied: List<Text> {
      lists_tie(comparison.before, comparison.after, inside.path, tied)
        and waits(now, :ambiguous, inside.instance, tied)
    })
      or (waits(now, :lost, inside.instance, [])
        and fits_another_better(comparison.before, comparison.after, inside.path, one)
        and fits_another_better(comparison.before, comparison.after, inside.path, other))
      or any to: Text {
        follows_its_instance(comparison.before, comparison.after, inside.path, to)
          and (follows(now, inside.instance, :found(to))
            or (not stated.is_empty() and follows(now, inside.instance, :uncertain(to))))
      }
  }

  if known_inside(layers, was.target) is some(inside)
      and known_comparison(inside.component, before, after) is some(comparison)
      and is_best(comparison.before, comparison.after, inside.path, one)
      and is_best(comparison.before, comparison.after, inside.path, other) {
    others_are_usual(comparison, stated, inside.path)
    ties_are_respected(comparison.before, comparison.after, inside.path, one, other)
  }
}
