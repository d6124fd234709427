// Matches a component's old layers to its new ones, heeding the replacements that were stated.
//
// A listed layer goes to its replacement, and those inside it are only matched with those inside
// that. Any other is matched as usual. A layer that then ends up in another's place is uncertain.
part stated_matching/rules, stated_matching/proofs

import ./expansion { Expansion, Placed, expand_component }
import ./library { Library }
import ./matching {
  Match, Matches, has_all_around, innermost_instance, is_in, is_inside, is_right, match_layers,
}
import ./replacement { Stated }

// One component's layers in two libraries.
pub data Comparison { component: Text, before: Expansion, after: Expansion }

pub fn Comparison.of(component: Str, before: Library, after: Library) -> Comparison {
  Comparison {
    component,
    before: expand_component(before, component),
    after: expand_component(after, component),
  }
}

// A replacement that applies, with its paths in the component that's being matched. `home` is what
// the new paths begin with inside the component that states it, such as "card/".
data Entry { from: Text, to: Text?, home: Text }

type Entries = Map<Text, Entry>

// The entry at this path, or else at that of the innermost instance around it that has one.
fn innermost(entries: Entries, path: Str) -> Entry? {
  claim if entries.has(path) { result == entries.get(path) }
  claim if result is not none { is_covered(entries, path) }

  var place = path
  while not entries.has(place) {
    invariant place == path or (is_inside(path, place) and not entries.has(path))

    place = try innermost_instance(place)
  }

  entries[place]
}

// Both are by the old layer's path.
pub type Outcome { pub readonly matches: Matches, listed: Entries }

// Whether this layer is lost because it, or an instance around it, is listed with no replacement.
pub fn Outcome.is_stated_lost(self, path: Str) -> Bool {
  innermost(@listed, path) is some(entry) and entry.to is none
}

// Returns a match for each old layer. No two are found at the same new layer.
pub fn match_as_stated(comparison: Comparison, stated: Stated) -> Outcome {
  claim stated.is_empty() or heeds_all(comparison, stated, result)
  claim if stated.is_empty() {
    every from, successor in result.matches {
      is_right(comparison.before, comparison.after, from, successor)
    }
  }

  usual = match_layers(comparison.before, comparison.after)
  if stated.is_empty() { return Outcome { matches: usual, listed: Entries() } }

  var barred = Set<(Text, Text)>(), insides = Insides()
  loop {
    outcome = match_in_order(comparison, stated, usual, barred, edit insides)
    clashes = clashes_in(outcome)

    // Each entry is obeyed already, and with no clashes each replacement has just its own layer.
    prove if clashes.is_empty() { heeds_all(comparison, stated, outcome) }
    if clashes.is_empty() { return outcome }

    // A barred instance isn't found, so a clash with an entry that's stated inside it may go away.
    contested = Set.of(clashes.map(clash => "{clash.to}/"))
    for clash in clashes {
      if not contested.any(place => clash.home.starts_with(place)) {
        _ = barred.add((clash.from, clash.to))
      }
    }
  }
}

// Matches each layer after the instances around it. A move that's `barred` is only suggested.
fn match_in_order(
  comparison: Comparison,
  stated: Stated,
  usual: Matches,
  barred: Set<(Text, Text)>,
  edit insides: Insides,
) -> Outcome {
  proved require every path, successor in usual {
    is_right(comparison.before, comparison.after, path, successor)
  }

  claim every path, _ in comparison.before { result.matches.has(path) }
  claim lists_all(comparison, stated, result.matches, result.listed)
  claim every from, successor in result.matches {
    heeds(comparison, result.listed, from, successor)
  }

  var matches = Matches(), listed = Entries()
  add_entries(edit listed, stated, comparison.component, start: "", home: "")
  prove is_use(comparison, matches, comparison.component, "", "")
  for path, placed in comparison.before {
    invariant every key, _ in matches { not _rest.has(key) and has_all_around(matches, key) }
    invariant every key, _ in comparison.before { _rest.has(key) or matches.has(key) }
    invariant lists_all(comparison, stated, matches, listed)
    invariant every from, its in matches { heeds(comparison, listed, from, its) }

    if innermost_instance(path) is some(own) and not matches.has(own) {
      panic("an instance comes before its layers")
    }

    unhindered = match innermost(listed, path) {
      some(entry) => follow(comparison, entry, path, edit insides)
      none => usual[path]
    }

    successor: Match = if unhindered is :found(to) and barred.has((path, to)) {
      :uncertain(to)
    } else {
      unhindered
    }

    prove heeds(comparison, listed, path, successor)
    spec earlier = Outcome { matches, listed }
    matches[path] = successor
    if successor is :found(to)
        and placed.layer.component() is some(component)
        and comparison.after[to].layer.component() == component {
      add_entries(edit listed, stated, component, start: "{path}/", home: "{to}/")
      proof one_more_use(
        comparison,
        stated,
        earlier,
        matches,
        listed,
        path,
        to,
        component,
        "{path}/",
        "{to}/",
      )
    } else {
      proof no_more_uses(comparison, stated, earlier, matches, path, successor)
    }

    proof one_more_heeds(comparison, earlier, matches, listed, path, successor)
  }

  Outcome { matches, listed }
}

// Lists a component's entries where its old paths begin with `start`, and its new ones with `home`.
// An outer component has listed its own by now, and those win.
fn add_entries(edit listed: Entries, stated: Stated, component: Str, start: Str, home: Str) {
  claim adds_entries(listed, old listed, stated, component, start, home)

  replacements = stated.get(component) else return
  for key, replacement in replacements {
    invariant every done, _ in replacements {
      _rest.has(done) or any path, _ in listed { path == start.bytes + done }
    }

    from = "{start}{key}"
    if not listed.has(from) {
      listed[from] = Entry { from, to: replacement.map(to => "{home}{to}"), home }
    }
  }
}

// The matches inside each listed instance, by its path and its replacement's. In them, both of
// those go by `stand_in`, as if the instance had kept its path.
type Insides = Map<(Text, Text), Matches>

const stand_in = "i"

// Matches the entry's layer, or an unlisted one inside it.
fn follow(comparison: Comparison, entry: Entry, path: Str, edit insides: Insides) -> Match {
  claim if path == entry.from { obeys(entry, result) }

  home = entry.to else return :lost
  if path == entry.from { return :found(home) }

  // Most keep their path within the instance, which takes no comparing.
  namesake = rebased(path, entry.from, home)
  if is_in(comparison.after, namesake, comparison.before[path]) { return :found(namesake) }

  if not insides.has((entry.from, home)) {
    insides[(entry.from, home)] =
      match_layers(by_itself(comparison.before, entry.from), by_itself(comparison.after, home))
  }

  inside = insides[(entry.from, home)][rebased(path, entry.from, stand_in)]
  inside.map_paths(to => rebased(to, stand_in, home))
}

// Just this instance and the layers inside it.
fn by_itself(layers: Expansion, instance: Str) -> Expansion {
  var alone = Expansion()
  alone[stand_in] = Placed { ..layers[instance], parent: none }
  prefix = "{instance}/"
  for path, placed in layers {
    if not path.starts_with(prefix) { continue }

    parent = placed.parent.map(it => rebased(it, instance, stand_in))
    alone[rebased(path, instance, stand_in)] = Placed { ..placed, parent }
  }

  alone
}

// Replaces the start of a path.
fn rebased(path: Str, start: Str, new_start: Str) -> Text { "{new_start}{path[start.size..]}" }

// A layer that's found at another's replacement, or inside that of an instance that it wasn't in.
// `home` is that of the entry whose way it's in.
data Clash { from: Text, to: Text, home: Text }

fn clashes_in(outcome: Outcome) -> List<Clash> {
  proved require every from, entry in outcome.listed { entry.from == from }
  claim if result.is_empty() { keeps_places(outcome) }

  owners = owners_in(outcome.listed)
  var clashes = List<Clash>()
  for from, successor in outcome.matches {
    invariant every path, its in outcome.matches {
      if clashes.is_empty()
          and not _rest.has(path)
          and its is :found(place)
          and owners.get(place) is some(entry) {
        entry.from == path
      }
    }

    :found(to) = successor else continue
    owner = innermost(owners, to) else continue
    belongs = if owners.has(to) {
      from == owner.from
    } else {
      innermost(outcome.listed, from) == owner
    }

    if not belongs { clashes.push(Clash { from, to, home: owner.home }) }
  }

  clashes
}

// The entry that wins each replacement, which is the outermost component's, by the new path.
fn owners_in(listed: Entries) -> Entries {
  claim every to, owner in result {
    owner.to == to and any _, entry in listed { entry == owner }
  }

  claim every _, entry in listed {
    if entry.to is some(to) { result.has(to) }
  }

  var owners = Entries()
  for _, entry in listed {
    to = entry.to else continue
    is_beaten = owners.get(to) is some(rival) and rival.home.size <= entry.home.size
    if not is_beaten { owners[to] = entry }
  }

  owners
}
