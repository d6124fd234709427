// Remembers what became of the layers that overrides are on, from one library to another, so that
// they can all be carried. Previews, releases and adoptions all use this.
part update/rules

import ./change { Locations }
import ./design { Layer }
import ./fate { Fate }
import ./library { Library }
import ./matching {
  Match, fits_another_better, follows_its_instance, is_best, lists_tie, max_candidates,
  ties_are_respected,
}
import ./replacement { Stated }
import ./stated_matching {
  Comparison, is_as_stated, is_replaced, match_as_stated, others_are_usual,
}
import ./tracked { Doubt, Reason, Tracked }

// Matching a component is the costly part, so it's done once for all who use it, and only the fates
// that somebody needs are kept. Call `watch` for each override and then `learn`, before the rest.
pub type Update {
  watched: Map<Text, Set<Text>> = Map(),   // paths, by component
  fates: Map<(Text, Text), Fate> = Map(),  // by component and path
}

pub fn Update.new() -> Update { Update {} }

// A target, split into the instance that it starts at and its path within that one's component.
data Inside { instance: Text, component: Text, path: Text }

fn split_target(layers: [Layer], target: Str) -> Inside {
  claim target == "{result.instance}/{result.path}"
  claim any layer in layers {
    layer.id == result.instance and layer.component() == result.component
  }

  (instance, some(path)) = target.cut('/') else panic("a target is inside an instance")
  component = layers.first_where(layer => layer.id == instance)?.component()
  Inside { instance, path, component: component else panic("a target's instance exists") }
}

// `layers` are those of the screen or the component that has the override.
pub fn Update.watch(edit self, layers: [Layer], override: Tracked) {
  for target in override.places() {
    inside = split_target(layers, target)
    _ = @watched.get_or_insert(inside.component, Set()).add(inside.path)
  }
}

pub fn Update.learn(edit self, before: Library, after: Library, stated: Stated, component: Str) {
  claim @adds_to(old self, before, after, stated)

  paths = @watched.get(component) else return
  comparison = Comparison.of(component, before, after)
  matches = match_as_stated(comparison, stated).matches
  for path in paths {
    @fates[(component, path)] = Fate.of(comparison, path, matches[path])
  }
}

pub fn Update.learn_all(edit self, before: Library, after: Library, stated: Stated) {
  claim @adds_to(old self, before, after, stated)

  for component in @watched.keys() { @learn(before, after, stated, component) }
}

// The fate of a target, with paths that start at its instance.
pub fn Update.fate_of(self, layers: [Layer], target: Str) -> Fate {
  Inside { instance, component, path } = split_target(layers, target)
  fate = @fates.get((component, path)) else panic("it was watched and learned")
  Fate { ..fate, successor: fate.successor.map_paths(to => "{instance}/{to}") }
}

// Returns the override as it is after the update.
pub fn Update.carry(self, layers: [Layer], override: Tracked) -> Tracked {
  claim result.set == override.set
  claim if override.doubt is not none { result.doubt is not none }

  // It only shows at the layer that its own was matched to, and otherwise waits for a designer.
  claim if override.is_showing() and @fate_of(layers, override.target).successor is :found(to) {
    result.is_showing() and result.target == to
  } else {
    result.doubt is not none and not result.is_showing()
  }

  claim every before: Library {
    every after: Library {
      every stated: Stated {
        if override.is_showing() and @is_between(before, after, stated) {
          is_carried(override, result, layers, before, after, stated)
        }
      }
    }
  }

  if override.doubt is some(doubt) and not override.is_showing() {
    // It goes on waiting for a designer, but the layers that it could go to may have moved.
    candidates = @follow_all(layers, doubt.candidates)
    return Tracked { ..override, doubt: Doubt { ..doubt, candidates } }
  }

  @fate_of(layers, override.target).carry(override)
}

fn Update.follow_all(self, layers: [Layer], targets: [Text]) -> List<Text> {
  var paths = Set<Text>()
  for target in targets {
    match @fate_of(layers, target).successor {
      :found(path) | :uncertain(path) => _ = paths.add(path)
      :ambiguous(several) => paths.extend(several)
      :lost => {}
    }
  }

  copy paths.keys().first_items(max_candidates)
}

pub fn Update.locate(self, layers: [Layer], override: Tracked) -> Locations {
  if override.is_showing() { @fate_of(layers, override.target).locations() } else { Locations {} }
}
