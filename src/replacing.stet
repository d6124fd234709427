// Matches a component's old layers to its new ones, heeding the replacements that were stated.
//
// A listed layer goes to its replacement, and those inside it are only matched with those inside
// that. Any other is matched as usual. A layer that then ends up in another's place is uncertain.
import ./expansion { Expansion, Placed, expand_component }
import ./library { Library }
import ./matching { Match, Matches, instance_of, match_layers }
import ./replacement { Stated }

// One component's layers in two libraries.
pub data Versions { component: Text, before: Expansion, after: Expansion }

pub fn Versions.of(component: Str, before: Library, after: Library) -> Versions {
  Versions {
    component,
    before: expand_component(before, component),
    after: expand_component(after, component),
  }
}

// A replacement that applies, with its paths in the component that's being matched. `depth` is how
// many instances lead to the component that states it, among the new layers.
data Entry { from: Text, to: Text?, depth: Int }

// `entries` gives a layer its own entry, or else that of the innermost listed instance around it.
pub type Outcome { pub readonly matches: Matches = Map(), entries: Map<Text, Entry> = Map() }

// Whether this layer is lost because it, or an instance around it, is listed with no replacement.
pub fn Outcome.is_stated_lost(self, path: Str) -> Bool {
  @entries.get(path) is some(entry) and entry.to is none
}

// Returns a match for each old layer. No two are found at the same new layer.
pub fn match_as_stated(versions: Versions, stated: Stated) -> Outcome {
  usual = match_layers(versions.before, versions.after)
  if stated.is_empty() { return Outcome { matches: usual } }

  var barred = Set<(Text, Text)>(), insides = Insides()
  loop {
    outcome = match_in_order(versions, stated, usual, barred, edit insides)
    clashes = clashes_in(outcome)

    // A barred instance isn't found, so its component's entries and their clashes go away.
    outermost = clashes.map(clash => clash.depth).min() else return outcome
    for clash in clashes {
      if clash.depth == outermost { _ = barred.add((clash.from, clash.to)) }
    }
  }
}

// Matches each layer after the instances around it. A move that's `barred` is only suggested.
fn match_in_order(
  versions: Versions,
  stated: Stated,
  usual: Matches,
  barred: Set<(Text, Text)>,
  edit insides: Insides,
) -> Outcome {
  var matches = Matches(), entries = Map<Text, Entry>()
  for path, _ in versions.before {
    var entry = entry_for(versions, stated, matches, path)
    if instance_of(path) is some(own) {
      if not matches.has(own) { panic("an instance comes before its layers") }
      if entry is none { entry = entries.get(own) }
    }

    successor = match entry {
      some(it) => follow(versions, it, path, edit insides)
      none => usual[path]
    }

    matches[path] = if successor is :found(to) and barred.has((path, to)) {
      :uncertain(to)
    } else {
      successor
    }

    if entry is some(it) { entries[path] = it }
  }

  Outcome { matches, entries }
}

// The entry of the outermost component that lists this layer.
fn entry_for(versions: Versions, stated: Stated, matches: Matches, from: Str) -> Entry? {
  if stated.get(versions.component) is some(own) and own.get(from) is some(to) {
    return Entry { from, to, depth: 0 }
  }

  var entry: Entry? = none, inner = from
  while instance_of(inner) is some(outer) {
    entry = entry_through(versions, stated, matches, outer, from) else entry
    inner = outer
  }

  entry
}

// What the component of an instance around this layer states for it, if that applies.
fn entry_through(
  versions: Versions,
  stated: Stated,
  matches: Matches,
  instance: Str,
  from: Str,
) -> Entry? {
  component = try versions.before[instance].layer.component()
  replacement = try (try stated.get(component)).get(from[instance.size + 1..])
  :found(home) = matches[instance] else return none
  if versions.after[home].layer.component() != component { return none }

  Entry { from, to: replacement.map(to => "{home}/{to}"), depth: 1 + home.count("/") }
}

// The matches inside each listed instance, by its path and its replacement's. In them, both of
// those go by `stand_in`, as if the instance had kept its path.
type Insides = Map<(Text, Text), Matches>

const stand_in = "i"

// Matches the entry's layer, or an unlisted one inside it.
fn follow(versions: Versions, entry: Entry, path: Str, edit insides: Insides) -> Match {
  home = entry.to else return :lost
  if path == entry.from { return :found(home) }

  if not insides.has((entry.from, home)) {
    insides[(entry.from, home)] =
      match_layers(by_itself(versions.before, entry.from), by_itself(versions.after, home))
  }

  match insides[(entry.from, home)][rebased(path, entry.from, stand_in)] {
    :found(to) => :found(rebased(to, stand_in, home))
    :ambiguous(paths) => :ambiguous(paths.map(to => rebased(to, stand_in, home)))
    :uncertain(to) => :uncertain(rebased(to, stand_in, home))
    :lost => :lost
  }
}

// Just this instance and the layers inside it.
fn by_itself(layers: Expansion, instance: Str) -> Expansion {
  var alone = Expansion()
  alone[stand_in] = Placed { ..layers[instance], parent: none }
  prefix = "{instance}/"
  for path, placed in layers {
    if not path.starts_with(prefix) { continue }

    parent = placed.parent.map(it => rebased(it, instance, stand_in))
    alone[rebased(path, instance, stand_in)] = Placed { ..placed, parent }
  }

  alone
}

// Replaces the start of a path.
fn rebased(path: Str, start: Str, new_start: Str) -> Text { "{new_start}{path[start.size..]}" }

// A layer that's found at or inside the replacement of an entry of this depth, which isn't its own.
data Clash { from: Text, to: Text, depth: Int }

fn clashes_in(outcome: Outcome) -> List<Clash> {
  owners = owners_in(outcome.entries)
  var clashes = List<Clash>()
  for from, successor in outcome.matches {
    :found(to) = successor else continue
    if owner_of(owners, to) is some(owner) and outcome.entries.get(from)?.from != owner.from {
      clashes.push(Clash { from, to, depth: owner.depth })
    }
  }

  clashes
}

// The entry that wins each replacement, which is the outermost component's.
fn owners_in(entries: Map<Text, Entry>) -> Map<Text, Entry> {
  var owners = Map<Text, Entry>()
  for _, entry in entries {
    to = entry.to else continue
    if not (owners.get(to) is some(rival) and rival.depth <= entry.depth) { owners[to] = entry }
  }

  owners
}

// The owner of the innermost replacement that this new layer is, or is inside.
fn owner_of(owners: Map<Text, Entry>, to: Str) -> Entry? {
  var place = to
  while not owners.has(place) { place = try instance_of(place) }
  owners[place]
}
