// Why a choice among numbered profiles is a right match.
part of matching

spec fn describes(
  profile: Profile,
  layers: Expansion,
  after: Expansion,
  numbering: Numbering,
) -> Bool {
  opaque

  layers.get(profile.path) is some(placed) and is_profile_of(profile, placed, after, numbering)
}

spec fn is_profile_of(
  profile: Profile,
  placed: Placed,
  after: Expansion,
  numbering: Numbering,
) -> Bool {
  known_scope(profile.path, after) == profile.scope
    and profile.kind == placed.layer.kind()
    and numbering.numbers.get(placed.layer.id) == profile.id
    and known_key(placed.layer.name) is some(key)
    and numbering.numbers.get(key) == profile.name
    and (profile.content is none) == (placed.layer.content is :frame | :text(""))
    and (profile.content is none or has_content(profile, placed, numbering))
    and numbering.numbers.get(placed.parent else "") == profile.parent
    and numbering.numbers.get(placed.trail) == profile.trail
}

spec fn has_content(profile: Profile, placed: Placed, numbering: Numbering) -> Bool {
  match placed.layer.content {
    :frame => false
    :text(words) =>
      known_words(words) is some(key) and numbering.numbers.get(key) == profile.content
    :icon(icon) => numbering.numbers.get(icon) == profile.content
    :instance(component) => numbering.numbers.get(component) == profile.content
  }
}

proof fn numbers_give_the_clues(
  before: Expansion,
  after: Expansion,
  gone: Profile,
  new: Profile,
  numbering: Numbering,
) {
  require describes(gone, before, after, numbering), not stays(before, after, gone.path)
  require describes(new, after, after, numbering), not stays(after, before, new.path)
  claim count_clues(gone, new) == clues_for(before, after, gone.path, new.path)
}

proof fn all_give_the_clues(
  before: Expansion,
  after: Expansion,
  vanished: [Profile],
  appeared: [Profile],
  numbering: Numbering,
) {
  require every gone in vanished {
    describes(gone, before, after, numbering) and not stays(before, after, gone.path)
  }

  require every new in appeared {
    describes(new, after, after, numbering) and not stays(after, before, new.path)
  }

  claim every gone in vanished {
    every new in appeared {
      count_clues(gone, new) == clues_for(before, after, gone.path, new.path)
    }
  } by {
    numbers_give_the_clues(before, after, gone, new, numbering)
  }
}

// Whether comparing these profiles is as good as comparing all of the layers.
spec fn stand_for(
  vanished: [Profile],
  appeared: [Newcomer],
  before: Expansion,
  after: Expansion,
) -> Bool {
  (every gone in vanished {
    every new in appeared {
      count_clues(gone, new.profile) == clues_for(before, after, gone.path, new.profile.path)
    }
  })
    and (every from: Text {
      every to: Text {
        if clues_for(before, after, from, to) > 0 {
          (any gone in vanished { gone.path == from })
            and any new in appeared { new.profile.path == to }
        }
      }
    })
    and (every j in 0..appeared.size {
      every i in 0..j { appeared[i].profile.path != appeared[j].profile.path }
    })
    and every new in appeared {
      new.most_clues == 0
        or any gone in vanished { count_clues(gone, new.profile) == new.most_clues }
    }
}

proof fn choice_is_right(
  before: Expansion,
  after: Expansion,
  gone: Profile,
  vanished: [Profile],
  appeared: [Newcomer],
  successor: Match,
) {
  require stand_for(vanished, appeared, before, after),
    vanished.has(gone),
    not stays(before, after, gone.path)
  require is_chosen(gone, vanished, appeared, successor)
  claim follows_clues(before, after, gone.path, successor)
}

spec fn is_top(gone: Profile, appeared: [Newcomer], new: Newcomer) -> Bool {
  clues = count_clues(gone, new.profile)
  clues > 0 and every other in appeared { count_clues(gone, other.profile) <= clues }
}

// This is `follows_clues`, in terms of profiles.
spec fn is_chosen(
  gone: Profile,
  vanished: [Profile],
  appeared: [Newcomer],
  successor: Match,
) -> Bool {
  match successor {
    :found(path) => any at in 0..appeared.size {
      appeared[at].profile.path == path and is_clear_winner(gone, vanished, appeared, at)
    }
    :uncertain(path) => any at in 0..appeared.size {
      clues = count_clues(gone, appeared[at].profile)
      appeared[at].profile.path == path
        and clues > 0
        and (every i in 0..appeared.size {
          i == at or count_clues(gone, appeared[i].profile) < clues
        })
        and (clues < 2 or any other in vanished {
          other.path != gone.path and count_clues(other, appeared[at].profile) >= clues
        })
    }
    :ambiguous(paths) => 2 <= paths.size <= 10
      and (every j in 0..paths.size {
        every i in 0..j { paths[i] != paths[j] }
      })
      and (every path in paths {
        any new in appeared { new.profile.path == path and is_top(gone, appeared, new) }
      })
      and (paths.size == 10 or every new in appeared {
        if is_top(gone, appeared, new) { paths.has(new.profile.path) }
      })
    :lost => every new in appeared {
      if is_top(gone, appeared, new) { new.most_clues > count_clues(gone, new.profile) }
    }
  }
}

// Whether each of the matches so far is right, and comes after those of the instances around it.
spec fn all_agree(before: Expansion, after: Expansion, matches: Matches) -> Bool {
  every from, successor in matches {
    agrees(before, after, matches, from, successor) and has_all_around(matches, from)
  }
}

pub spec fn has_all_around(matches: Matches, path: Str) -> Bool {
  opaque

  every outer: Text {
    if is_inside(path, outer) { matches.has(outer) }
  }
}

// A match only depends on those of the instances around its layer, so later ones can't spoil it.
proof fn still_agrees(
  before: Expansion,
  after: Expansion,
  matches: Matches,
  more: Matches,
  from: Text,
  successor: Match,
) {
  require agrees(before, after, matches, from, successor), has_all_around(matches, from)
  require every path, its in matches { more.get(path) == its }
  claim agrees(before, after, more, from, successor) and has_all_around(more, from)

  prove every outer: Text {
    if is_inside(from, outer) { more.get(outer) == matches.get(outer) }
  }
}

proof fn one_more_agrees(
  before: Expansion,
  after: Expansion,
  matches: Matches,
  more: Matches,
  path: Text,
  successor: Match,
) {
  require all_agree(before, after, matches), agrees(before, after, matches, path, successor)
  require not matches.has(path), if path.cut_last('/') is (own, some(_)) { matches.has(own) }
  require every key: Text {
    more.get(key) == if key == path { some(successor) } else { matches.get(key) }
  }

  claim all_agree(before, after, more)

  prove has_all_around(matches, path)

  prove every from, its in more {
    agrees(before, after, more, from, its) and has_all_around(more, from)
  } by {
    still_agrees(before, after, matches, more, from, its)
  }
}

// Whether another layer could follow its instance to where the clues put each of these.
spec fn are_contested(
  before: Expansion,
  after: Expansion,
  by_clues: Matches,
  paths: Set<Text>,
) -> Bool {
  every from in paths {
    if by_clues.get(from) is some(:found(to)) { is_contested(before, after, from, to) }
  }
}

// A chain of layers that follow their instances begins at one that's found by its clues.
proof fn begins_with_clues(
  before: Expansion,
  after: Expansion,
  matches: Matches,
  from: Text,
  to: Text,
) {
  require all_agree(before, after, matches), goes_along(before, after, matches, from, to)
  claim could_go_along(before, after, from, to)
  decreases from.size

  (own, home) = (from.cut_last('/').0, to.cut_last('/').0)
  if goes_along(before, after, matches, own, home) {
    begins_with_clues(before, after, matches, own, home)
  }
}

proof fn intruders_are_contested(
  before: Expansion,
  after: Expansion,
  by_clues: Matches,
  matches: Matches,
  intruders: Map<Text, Text>,
) {
  require every path, successor in by_clues { follows_clues(before, after, path, successor) }
  require all_agree(before, after, matches)
  require every from, to in intruders { intrudes(before, after, matches, from, to) }
  claim every from, _ in intruders {
    if by_clues.get(from) is some(:found(to)) { is_contested(before, after, from, to) }
  }

  prove every from, to in intruders { follows_clues(before, after, from, :found(to)) }

  prove every rival, _ in matches {
    every to: Text {
      if goes_along(before, after, matches, rival, to) { could_go_along(before, after, rival, to) }
    }
  } by {
    begins_with_clues(before, after, matches, rival, to)
  }
}
