// Matches a component's old layers to its new ones.
//
// A layer that keeps its path and its kind is the same layer, however it's renamed or wrapped. The
// rest have vanished. One whose instance is found at a new path follows it, if there's a layer
// there with its id and kind. The others are compared with those that have appeared, by counting
// clues. If a layer's instance has vanished too, it only goes where that went, or out into what was
// around it.
part matching/rules, matching/proofs

import unicode
import ./design { Kind }
import ./expansion { Expansion, Placed }
import ./slug { Slug }

// A doubtful case lists this many of its candidates at most. A designer may choose any layer.
pub const max_candidates = 10

pub type Match =
  | found(Text)
  | ambiguous(List<Text>)  // Several layers fit equally well.
  | uncertain(Text)        // One fits best, but not well enough to act on.
  | lost

// The same match, with each of its paths written another way.
pub fn Match.map_paths(self, rewrite: fn(Str) -> Text) -> Match {
  match self {
    :found(to) => :found(rewrite(to))
    :ambiguous(paths) => :ambiguous(paths.map(to => rewrite(to)))
    :uncertain(to) => :uncertain(rewrite(to))
    :lost => :lost
  }
}

// By the old layer's path.
pub type Matches = Map<Text, Match>

// Returns a match for each old layer. No two are found at the same new layer.
pub fn match_layers(before: Expansion, after: Expansion) -> Matches {
  claim are_right(before, after, result)
  claim every path, successor in result { is_right(before, after, path, successor) }

  by_clues = match_by_clues(before, after)
  var displaced = Set<Text>()
  loop {
    invariant are_contested(before, after, by_clues, displaced)

    matches = match_in_order(before, after, by_clues, displaced)
    intruders = intruders_in(before, after, matches)
    proof intruders_are_contested(before, after, by_clues, matches, intruders)

    if intruders.is_empty() { return matches }

    // A displaced instance takes no layers along, so a clash inside its destination may go away.
    clashes = Set.of(intruders.values())
    for from, to in intruders {
      is_outermost = instances_around(after, to).all((outer, _) => not clashes.has(outer))
      if is_outermost { _ = displaced.add(from) }
    }
  }
}

// Matches each layer after the instances around it. The clues only suggest where `displaced` go.
fn match_in_order(
  before: Expansion,
  after: Expansion,
  by_clues: Matches,
  displaced: Set<Text>,
) -> Matches {
  proved require every path, successor in by_clues { follows_clues(before, after, path, successor) }
  proved require are_contested(before, after, by_clues, displaced)
  claim every path: Text { result.has(path) == before.has(path) }
  claim all_agree(before, after, result)

  var matches = Matches()
  for path, _ in before {
    invariant every key: Text { matches.has(key) == (before.has(key) and not _rest.has(key)) }

    // Each match so far stays right, since it only rests on those of the instances around it.
    invariant all_agree(before, after, matches)

    if innermost_instance(path) is some(own) and not matches.has(own) {
      panic("an instance comes before its layers")
    }

    successor: Match = if counterpart(before, after, matches, path) is some(to) {
      :found(to)
    } else if by_clues[path] is :found(to)
        and (displaced.has(path) or would_stray(before, after, matches, path, to)) {
      :uncertain(to)
    } else {
      by_clues[path]
    }

    spec earlier = matches
    prove agrees(before, after, matches, path, successor)
    matches[path] = successor
    proof one_more_agrees(before, after, earlier, matches, path, successor)
  }

  matches
}

// If a layer's instance was found at a new path, this is the one there with its id and kind.
fn counterpart(before: Expansion, after: Expansion, matches: Matches, from: Str) -> Text? {
  claim every to: Text {
    goes_along(before, after, matches, from, to) == (result == to)
  }

  (own, some(id)) = from.cut_last('/') else return none
  :found(home) = matches[own] else return none
  (was, to) = (before[from], "{home}/{id}")
  prove to.cut_last('/').0 == home and to.cut_last('/').1 == id
  has_moved = not is_in(after, from, was) and not is_in(before, to, was)
  if has_moved and is_in(after, to, was) { to } else { none }
}

// The layers that are found by their clues where another has followed its instance, and where.
fn intruders_in(before: Expansion, after: Expansion, matches: Matches) -> Map<Text, Text> {
  proved require all_agree(before, after, matches)
  claim every from: Text {
    every to: Text {
      (result.get(from) == to) == intrudes(before, after, matches, from, to)
    }
  }

  var followed = Set<Text>(), others = Map<Text, Text>()
  for from, successor in matches {
    invariant every to: Text {
      followed.has(to) == any rival, _ in matches {
        not _rest.has(rival) and goes_along(before, after, matches, rival, to)
      }
    }

    invariant every path: Text {
      every to: Text {
        (others.get(path) == to)
          == (matches.get(path) == some(:found(to))
            and not _rest.has(path)
            and not goes_along(before, after, matches, path, to))
      }
    }

    if counterpart(before, after, matches, from) is some(to) {
      _ = followed.add(to)
    } else if successor is :found(to) {
      others[from] = to
    }
  }

  others.retain((_, to) => followed.has(to))
  others
}

// The path of the instance that a layer is directly in, unless it's one of the component's own.
pub fn innermost_instance(path: Str) -> Str? {
  if path.cut_last('/') is (instance, some(_)) { instance } else { none }
}

// Many components have a "Label" that says "Label", so that doesn't say which one it belongs in.
fn would_stray(before: Expansion, after: Expansion, matches: Matches, from: Str, to: Str) -> Bool {
  claim result == strays(before, after, matches, from, to)

  if is_in(after, from, before[from]) { return false }

  (origins, destinations) = (instances_around(before, from), instances_around(after, to))
  if (innermost_instance(from), innermost_instance(to)) is (some(own), some(holder))
      and not is_in(after, own, before[own]) {
    goes_inside = matches[own] is :found(home) and to.starts_with("{home}/")
    goes_out = origins.any((outer, _) => matches[outer] == :found(holder))
    if not goes_inside and not goes_out { return true }
  }

  origins.any((outer, component) => {
    not is_in(after, outer, before[outer]) and destinations.any((other, its_component) => {
      its_component == component and matches[outer] != :found(other)
    })
  })
}

// The component of each instance that a layer is inside, by the instance's path.
fn instances_around(layers: Expansion, path: Str) -> Map<Text, Slug> {
  claim every outer: Text { result.get(outer) == component_around(layers, outer, path) }

  var around = Map<Text, Slug>(), inner = path
  while inner.cut_last('/') is (outer, some(_)) {
    invariant path.starts_with(inner)
    invariant every at: Text {
      around.get(at)
        == if at.size >= inner.size { component_around(layers, at, path) } else { none }
    }

    if layers.get(outer)?.layer.component() is some(component) { around[outer] = component }
    inner = outer
  }

  around
}

// Matches each old layer by itself, whatever becomes of the instances around it.
fn match_by_clues(before: Expansion, after: Expansion) -> Map<Text, Match> {
  claim every path: Text { result.has(path) == before.has(path) }
  claim every path, successor in result { follows_clues(before, after, path, successor) }

  var numbering = Numbering {}
  vanished = profiles_of(before, unless_in: after, after, edit numbering)
  profiles = profiles_of(after, unless_in: before, after, edit numbering)
  appeared =
    profiles.map(profile => Newcomer { profile, most_clues: most_clues_for(profile, vanished) })
  prove every gone in vanished { describes(gone, before, after, numbering) }
  proof all_give_the_clues(before, after, vanished, profiles, numbering)
  prove stand_for(vanished, appeared, before, after)

  var matches = Map<Text, Match>()
  for path, placed in before {
    invariant every key: Text {
      matches.has(key) == (stays(before, after, key) and not _rest.has(key))
    }

    invariant every key, successor in matches { follows_clues(before, after, key, successor) }

    if is_in(after, path, placed) { matches[path] = :found(path) }
  }

  for at, gone in vanished {
    invariant every key: Text {
      if stays(before, after, key) { matches.has(key) }
    }

    invariant every i in 0..at { matches.has(vanished[i].path) }
    invariant every key, successor in matches {
      before.has(key) and follows_clues(before, after, key, successor)
    }

    successor = choose(gone, vanished, appeared)
    proof choice_is_right(before, after, gone, vanished, appeared, successor)
    matches[gone.path] = successor
  }

  matches
}

pub fn is_in(expansion: Expansion, path: Str, placed: Placed) -> Bool {
  expansion.get(path) is some(other) and other.layer.kind() == placed.layer.kind()
}

// A layer as it's compared. `scope` is what the path of its successor has to begin with. The other
// texts are replaced by numbers, since a component can take a million comparisons.
data Profile {
  path: Text,
  scope: Text,
  kind: Kind,
  id: Int,
  name: Int,
  content: Int?,
  parent: Int,
  trail: Int,
}

// `most_clues` is the most that any vanished layer has for this one.
data Newcomer { profile: Profile, most_clues: Int }

// Gives equal texts equal numbers.
type Numbering { numbers: Map<Text, Int> = Map() }
  claim every _, number in @numbers { number < @numbers.size }
  claim every text, number in @numbers {
    every other, its_number in @numbers { (number == its_number) == (text == other) }
  }

spec fn Numbering.extends(self, earlier: Numbering) -> Bool {
  every text, number in earlier.numbers { @numbers.get(text) == number }
}

fn Numbering.number(edit self, text: Str) -> Int {
  claim @numbers.get(text) == result and @extends(old self)

  next = @numbers.size
  @numbers.get_or_insert(text, next)
}

// Profiles those of `layers` that `unless_in` doesn't have.
fn profiles_of(
  layers: Expansion,
  unless_in: Expansion,
  after: Expansion,
  edit numbering: Numbering,
) -> List<Profile> {
  claim numbering.extends(old numbering)
  claim every profile in result {
    describes(profile, layers, after, numbering) and not stays(layers, unless_in, profile.path)
  }

  claim every path, _ in layers {
    stays(layers, unless_in, path) or any profile in result { profile.path == path }
  }

  claim every j in 0..result.size {
    every i in 0..j { result[i].path != result[j].path }
  }

  var profiles = List<Profile>()
  for path, placed in layers {
    invariant numbering.extends(old numbering)
    invariant every profile in profiles { describes(profile, layers, after, numbering) }
    invariant every profile in profiles {
      not stays(layers, unless_in, profile.path) and not _rest.has(profile.path)
    }

    invariant every key, _ in layers {
      _rest.has(key)
        or stays(layers, unless_in, key)
        or any profile in profiles { profile.path == key }
    }

    invariant every j in 0..profiles.size {
      every i in 0..j { profiles[i].path != profiles[j].path }
    }

    if not is_in(unless_in, path, placed) {
      profiles.push(profile_of(path, placed, after, edit numbering))
    }
  }

  profiles
}

fn most_clues_for(new: Profile, vanished: [Profile]) -> Int {
  claim result == 0 or any gone in vanished { count_clues(gone, new) == result }

  vanished.map(gone => count_clues(gone, new)).max() else 0
}

fn content_of(placed: Placed) -> Text {
  match placed.layer.content {
    :frame => ""
    :text(words) => unicode.nfc(words)
    :icon(icon) => icon
    :instance(component) => component
  }
}

fn profile_of(path: Str, placed: Placed, after: Expansion, edit numbering: Numbering) -> Profile {
  claim numbering.extends(old numbering)
  claim result.path == path and is_profile_of(result, placed, after, numbering)

  content = content_of(placed)
  Profile {
    path,
    scope: surviving_scope(path, after),
    kind: placed.layer.kind(),
    id: numbering.number(placed.layer.id),
    name: numbering.number(unicode.name_key(placed.layer.name)),
    content: if placed.layer.content is :frame | :text("") {
      none
    } else {
      numbering.number(content)
    },
    parent: numbering.number(placed.parent else ""),
    trail: numbering.number(placed.trail),
  }
}

// A layer is only looked for inside the innermost of its instances that's still there, so that one
// button's label never moves to the button beside it.
fn surviving_scope(path: Str, after: Expansion) -> Text {
  claim path.starts_with(result)
  claim result.is_empty()
    or any at, placed in after { placed.layer.content is :instance(_) and result == "{at}/" }
  claim every at, placed in after {
    if placed.layer.content is :instance(_) and path.starts_with("{at}/") { at.size < result.size }
  }

  var outer = path
  while outer.cut_last('/') is (instance, some(_)) {
    invariant path.starts_with(outer)
    invariant every at, placed in after {
      if placed.layer.content is :instance(_) and path.starts_with("{at}/") { at.size < outer.size }
    }

    if after.get(instance)?.layer.content is some(:instance(_)) { return "{instance}/" }
    outer = instance
  }

  ""
}

// Counts the signs that `new` has taken over from `gone`: its name, its content and its place.
fn count_clues(gone: Profile, new: Profile) -> Int {
  if gone.kind != new.kind { return 0 }

  // The id and the name are one clue, since one is usually taken from the other.
  same_name = gone.id == new.id or gone.name == new.name
  same_content = gone.content is not none and gone.content == new.content
  same_place = gone.parent == new.parent or gone.trail == new.trail
  clues = [same_name, same_content, same_place].count(clue => clue)

  // Paths can be long, so they're compared last.
  if clues > 0 and new.path.starts_with(gone.scope) { clues } else { 0 }
}

// Whether this new layer has two clues or more, and more than any other has. No other vanished
// layer may have as many for it, either.
spec fn is_clear_winner(gone: Profile, vanished: [Profile], appeared: [Newcomer], at: Int) -> Bool {
  new = appeared.get(at) else return false
  clues = count_clues(gone, new.profile)
  clues >= 2
    and new.most_clues <= clues
    and (every i in 0..appeared.size { i == at or count_clues(gone, appeared[i].profile) < clues })
    and every other in vanished {
      other.path == gone.path or count_clues(other, new.profile) < clues
    }
}

fn choose(gone: Profile, vanished: [Profile], appeared: [Newcomer]) -> Match {
  proved require every j in 0..appeared.size {
    every i in 0..j { appeared[i].profile.path != appeared[j].profile.path }
  }

  // A clear winner is always found, and by `is_chosen` nothing else is.
  claim every at in 0..appeared.size {
    if is_clear_winner(gone, vanished, appeared, at) { result == :found(appeared[at].profile.path) }
  }

  claim is_chosen(gone, vanished, appeared, result)

  var most = 0, best = List<Size>()
  for at, new in appeared {
    invariant every i in 0..at { count_clues(gone, appeared[i].profile) <= most }
    invariant every i in 0..at {
      if most > 0 and count_clues(gone, appeared[i].profile) == most { best.has(i) }
    }

    invariant every i in best { i < at and count_clues(gone, appeared[i].profile) == most }
    invariant most >= 0 and (most == 0) == best.is_empty()
    invariant every j in 0..best.size {
      every i in 0..j { best[i] < best[j] }
    }

    clues = count_clues(gone, new.profile)
    if clues > most {
      most = clues
      best = [at]
    } else if clues == most and clues > 0 {
      best.push(at)
    }
  }

  // Either nothing fits, or whatever does has more likely taken over from another layer.
  if best.all(at => appeared[at].most_clues > most) { return :lost }

  if best.size > 1 {
    return :ambiguous(best.first_items(max_candidates).map(at => appeared[at].profile.path))
  }

  new = appeared[best[0]].profile
  has_rival = vanished.any(other => count_clues(other, new) >= most and other.path != gone.path)
  if most < 2 or has_rival { :uncertain(new.path) } else { :found(new.path) }
}
