// Matches a component's old layers to its new ones.
//
// A layer that keeps its path and its kind is the same layer, however it's renamed or wrapped. The
// rest have vanished, and are compared with those that have appeared, by counting clues.
import unicode
import ./design { Content }
import ./expansion { Expansion, Placed }

// A doubtful case lists this many of its candidates at most. A designer may choose any layer.
pub const max_candidates = 10

pub type Match =
  | found(Text)
  | ambiguous(List<Text>)  // Several layers fit equally well.
  | uncertain(Text)        // One fits best, but not well enough to act on.
  | lost

// Returns a match for each old layer, by its path. No two are found at the same new layer.
pub fn match_layers(before: Expansion, after: Expansion) -> Map<Text, Match> {
  var matches = Map<Text, Match>(), vanished = List<Profile>(), appeared = List<Newcomer>()
  for path, placed in before {
    if is_in(after, path, placed) {
      matches[path] = :found(path)
    } else {
      vanished.push(profile_of(path, placed, after))
    }
  }

  for path, placed in after {
    if is_in(before, path, placed) { continue }

    profile = profile_of(path, placed, after)
    most_clues = vanished.map(gone => count_clues(gone, profile)).max() else 0
    appeared.push(Newcomer { profile, most_clues })
  }

  for gone in vanished { matches[gone.path] = choose(gone, vanished, appeared) }

  matches
}

fn is_in(expansion: Expansion, path: Str, placed: Placed) -> Bool {
  expansion.get(path) is some(other) and is_same_kind(other.layer.content, placed.layer.content)
}

fn is_same_kind(a: Content, b: Content) -> Bool {
  match a {
    :frame => b is :frame
    :text(_) => b is :text(_)
    :icon(_) => b is :icon(_)
    :instance(_) => b is :instance(_)
  }
}

// A layer as it's compared. `scope` is what the path of its successor has to begin with.
data Profile { path: Text, scope: Text, name_key: Text, placed: Placed }

// `most_clues` is the most that any vanished layer has for this one.
data Newcomer { profile: Profile, most_clues: Int }

fn profile_of(path: Str, placed: Placed, after: Expansion) -> Profile {
  name_key = unicode.name_key(placed.layer.name)
  Profile { path, scope: surviving_scope(path, after), name_key, placed }
}

// A layer is only looked for inside the innermost of its instances that's still there, so that one
// button's label never moves to the button beside it.
fn surviving_scope(path: Str, after: Expansion) -> Text {
  var outer = path
  while outer.cut_last('/') is (instance, some(_)) {
    if after.get(instance)?.layer.content is some(:instance(_)) { return "{instance}/" }
    outer = instance
  }

  ""
}

// Counts the signs that `new` has taken over from `gone`: its name, its content and its place.
fn count_clues(gone: Profile, new: Profile) -> Int {
  (was, now) = (gone.placed, new.placed)
  if not is_same_kind(was.layer.content, now.layer.content) { return 0 }
  if not new.path.starts_with(gone.scope) { return 0 }

  // These two are one clue, or any label would be sure to match that of any other new button.
  same_name = was.layer.id == now.layer.id or gone.name_key == new.name_key
  same_content = was.layer.content == now.layer.content and has_content(was.layer.content)
  same_place = was.parent == now.parent or was.trail == now.trail
  [same_name, same_content, same_place].count(clue => clue)
}

fn has_content(content: Content) -> Bool { content != :frame and content != :text("") }

fn choose(gone: Profile, vanished: [Profile], appeared: [Newcomer]) -> Match {
  var most = 0, best = List<Size>()
  for at, new in appeared {
    clues = count_clues(gone, new.profile)
    if clues > most {
      most = clues
      best = [at]
    } else if clues == most and clues > 0 {
      best.push(at)
    }
  }

  // Either nothing fits, or whatever does has more likely taken over from another layer.
  if best.all(at => appeared[at].most_clues > most) { return :lost }

  if best.size > 1 {
    return :ambiguous(best.first_items(max_candidates).map(at => appeared[at].profile.path))
  }

  new = appeared[best[0]].profile
  has_rival = vanished.any(other => other.path != gone.path and count_clues(other, new) >= most)
  if most < 2 or has_rival { :uncertain(new.path) } else { :found(new.path) }
}
