// What a right match is, in terms of the layers themselves. Only claims use this.
part of matching

// Whether both have a layer at this path, of the same kind.
pub spec fn stays(before: Expansion, after: Expansion, path: Str) -> Bool {
  before.get(path) is some(was) and after.get(path) is some(now) and is_same_kind(was, now)
}

spec fn is_same_kind(was: Placed, now: Placed) -> Bool {
  (was.layer.content, now.layer.content) is (:frame, :frame)
    | (:text(_), :text(_))
    | (:icon(_), :icon(_))
    | (:instance(_), :instance(_))
}

// Counts the clues that the new layer `to` has taken over from the old layer `from`.
pub spec fn clues_for(before: Expansion, after: Expansion, from: Str, to: Str) -> Int {
  opaque

  claim result >= 0

  (some(was), some(now)) = (before.get(from), after.get(to)) else return 0
  if stays(before, after, from) or stays(before, after, to) or not is_same_kind(was, now) {
    return 0
  }

  scope = known_scope(from, after) else return 0
  if not to.starts_with(scope) { return 0 }

  same_name = was.layer.id == now.layer.id or known_key(was.layer.name) == known_key(now.layer.name)
  same_content = match (was.layer.content, now.layer.content) {
    (:frame | :text(""), _) | (_, :text("")) => false
    (:text(words), :text(new_words)) => known_words(words) == known_words(new_words)
    else => was.layer.content == now.layer.content
  }

  same_place = (was.parent else "") == (now.parent else "") or was.trail == now.trail
  Int(same_name) + Int(same_content) + Int(same_place)
}

// To a proof, these are none if the call doesn't return.
fn known_scope(path: Str, after: Expansion) -> Text? { surviving_scope(path, after) }
fn known_key(name: Str) -> Text? { unicode.name_key(name) }
fn known_words(words: Str) -> Text? { unicode.nfc(words) }

// Whether `to` fits `from`, and no new layer fits it better.
pub spec fn is_best(before: Expansion, after: Expansion, from: Str, to: Str) -> Bool {
  clues = clues_for(before, after, from, to)
  clues > 0 and every other: Text { clues_for(before, after, from, other) <= clues }
}

spec fn beats_the_rest(before: Expansion, after: Expansion, from: Str, to: Str) -> Bool {
  clues = clues_for(before, after, from, to)
  clues > 0 and every other: Text { other == to or clues_for(before, after, from, other) < clues }
}

spec fn is_sure(before: Expansion, after: Expansion, from: Str, to: Str) -> Bool {
  clues = clues_for(before, after, from, to)
  clues >= 2 and every rival: Text { rival == from or clues_for(before, after, rival, to) < clues }
}

pub spec fn fits_another_better(before: Expansion, after: Expansion, from: Str, to: Str) -> Bool {
  any rival: Text {
    clues_for(before, after, rival, to) > clues_for(before, after, from, to)
  }
}

// Whether these are the layers that tie for best: all of them, or ten if there are more.
pub spec fn lists_tie(before: Expansion, after: Expansion, from: Str, paths: [Text]) -> Bool {
  2 <= paths.size <= 10
    and (every j in 0..paths.size {
      every i in 0..j { paths[i] != paths[j] }
    })
    and (every to in paths { is_best(before, after, from, to) })
    and (paths.size == 10 or every to: Text {
      if is_best(before, after, from, to) { paths.has(to) }
    })
}

// Whether this is what the clues say of the old layer `from`, taken by itself.
spec fn follows_clues(before: Expansion, after: Expansion, from: Str, successor: Match) -> Bool {
  opaque

  if stays(before, after, from) { return successor is :found(to) and to == from }

  match successor {
    :found(to) => beats_the_rest(before, after, from, to) and is_sure(before, after, from, to)
    :uncertain(to) =>
      beats_the_rest(before, after, from, to) and not is_sure(before, after, from, to)
    :ambiguous(paths) => lists_tie(before, after, from, paths)
    :lost => every to: Text {
      if is_best(before, after, from, to) { fits_another_better(before, after, from, to) }
    }
  }
}

pub spec fn is_inside(path: Str, outer: Str) -> Bool { path.starts_with(outer.bytes + "/") }

// The component of the instance `outer`, if the layer at `path` is somewhere inside that.
spec fn component_around(layers: Expansion, outer: Str, path: Str) -> Slug? {
  if is_inside(path, outer) { layers.get(outer)?.layer.component() } else { none }
}

// Whether this would take a layer whose own instance has vanished to anywhere but inside the one
// that replaced it, or out into the component or an instance that was already around it.
spec fn leaves_its_instance(
  before: Expansion,
  after: Expansion,
  matches: Matches,
  from: Str,
  to: Str,
) -> Bool {
  (own, some(_)) = from.cut_last('/') else return false
  (holder, some(_)) = to.cut_last('/') else return false
  not stays(before, after, own)
    and not (matches.get(own) is some(:found(home)) and is_inside(to, home))
    and not any outer, _ in before {
      component_around(before, outer, from) is not none
        and matches.get(outer) is some(:found(home))
        and home == holder
    }
}

// Whether this would take a layer out of an instance that has vanished, and into another of the
// same component that isn't clearly its replacement. Their layers are alike whatever they're for.
spec fn enters_a_twin(
  before: Expansion,
  after: Expansion,
  matches: Matches,
  from: Str,
  to: Str,
) -> Bool {
  any outer, _ in before {
    any other, _ in after {
      component_around(before, outer, from) is some(component)
        and component_around(after, other, to) == component
        and not stays(before, after, outer)
        and matches.get(outer) != some(:found(other))
    }
  }
}

spec fn strays(before: Expansion, after: Expansion, matches: Matches, from: Str, to: Str) -> Bool {
  opaque

  not stays(before, after, from)
    and (leaves_its_instance(before, after, matches, from, to)
      or enters_a_twin(before, after, matches, from, to))
}

// Whether a layer that has vanished and one that has appeared are of the same kind.
spec fn may_pair(before: Expansion, after: Expansion, from: Str, to: Str) -> Bool {
  (some(was), some(now)) = (before.get(from), after.get(to)) else return false
  is_same_kind(was, now) and not stays(before, after, from) and not stays(before, after, to)
}

// Whether `to` has the id and kind of `from`, in the instance where that one's own was found.
spec fn goes_along(
  before: Expansion,
  after: Expansion,
  matches: Matches,
  from: Str,
  to: Str,
) -> Bool {
  (own, some(id)) = from.cut_last('/') else return false
  (home, some(its_id)) = to.cut_last('/') else return false
  id == its_id
    and may_pair(before, after, from, to)
    and matches.get(own) is some(:found(place))
    and place == home
}

// Whether it would, if an instance around it were found just where its clues say.
spec fn could_go_along(before: Expansion, after: Expansion, from: Str, to: Str) -> Bool {
  decreases from.size

  (own, some(id)) = from.cut_last('/') else return false
  (home, some(its_id)) = to.cut_last('/') else return false
  id == its_id
    and may_pair(before, after, from, to)
    and (follows_clues(before, after, own, :found(home))
      or could_go_along(before, after, own, home))
}

spec fn is_contested(before: Expansion, after: Expansion, from: Str, to: Str) -> Bool {
  opaque

  any rival, _ in before { rival != from and could_go_along(before, after, rival, to) }
}

// Whether this is right for the old layer `from`, given the matches of the instances around it.
spec fn agrees(
  before: Expansion,
  after: Expansion,
  matches: Matches,
  from: Str,
  successor: Match,
) -> Bool {
  opaque

  if any to, _ in after { goes_along(before, after, matches, from, to) } {
    return successor is :found(to) and goes_along(before, after, matches, from, to)
  }

  match successor {
    :found(to) =>
      follows_clues(before, after, from, successor) and not strays(before, after, matches, from, to)
    :uncertain(to) => follows_clues(before, after, from, successor)
      or (follows_clues(before, after, from, :found(to))
        and (strays(before, after, matches, from, to) or is_contested(before, after, from, to)))
    else => follows_clues(before, after, from, successor)
  }
}

// Whether the clues have put `from` at a layer that another has followed its instance to.
spec fn intrudes(
  before: Expansion,
  after: Expansion,
  matches: Matches,
  from: Str,
  to: Str,
) -> Bool {
  matches.get(from) == some(:found(to))
    and not goes_along(before, after, matches, from, to)
    and any rival, _ in matches { goes_along(before, after, matches, rival, to) }
}

// Whether these are a right match for each old layer.
pub spec fn are_right(before: Expansion, after: Expansion, matches: Matches) -> Bool {
  opaque

  (every path: Text { matches.has(path) == before.has(path) })
    and (every from, successor in matches { agrees(before, after, matches, from, successor) })
    and every from, successor in matches {
      if successor is :found(to) { not intrudes(before, after, matches, from, to) }
    }
}

// Whether this is a right match for the old layer `from`.
pub spec fn is_right(before: Expansion, after: Expansion, from: Str, successor: Match) -> Bool {
  opaque

  any matches: Matches {
    are_right(before, after, matches) and matches.get(from) == successor
  }
}

// Whether `from` is found at `to` because its instance was, whatever its own clues say.
pub spec fn follows_its_instance(before: Expansion, after: Expansion, from: Str, to: Str) -> Bool {
  opaque

  any matches: Matches {
    are_right(before, after, matches) and goes_along(before, after, matches, from, to)
  }
}

// Whether this lists a tie, or else has a reason not to.
pub spec fn respects_tie(before: Expansion, after: Expansion, from: Str, successor: Match) -> Bool {
  match successor {
    :found(to) => follows_its_instance(before, after, from, to)
    :ambiguous(tied) => lists_tie(before, after, from, tied)
    :uncertain(_) => false
    :lost => every to: Text {
      if is_best(before, after, from, to) { fits_another_better(before, after, from, to) }
    }
  }
}

pub proof fn ties_are_respected(
  before: Expansion,
  after: Expansion,
  from: Text,
  one: Text,
  other: Text,
) {
  require one != other, is_best(before, after, from, one), is_best(before, after, from, other)
  claim every successor: Match {
    if is_right(before, after, from, successor) { respects_tie(before, after, from, successor) }
  }
}

// A layer is only found at one of its own kind, and no two are found at the same one.
pub proof fn found_apart(
  before: Expansion,
  after: Expansion,
  matches: Matches,
  one: Text,
  other: Text,
  to: Text,
) {
  require are_right(before, after, matches)
  require matches.get(one) == some(:found(to)), matches.get(other) == some(:found(to))
  claim one == other
  claim before.get(one) is some(was) and after.get(to) is some(now) and is_same_kind(was, now)
  decreases to.size

  // If both followed their instances, those were found at the same one.
  if goes_along(before, after, matches, one, to) and goes_along(before, after, matches, other, to) {
    (own, others_own, home) = (one.cut_last('/').0, other.cut_last('/').0, to.cut_last('/').0)
    found_apart(before, after, matches, own, others_own, home)
  }
}
