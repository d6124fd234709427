// What it means to heed the stated replacements. Only claims use this.
part of stated_matching

// Whether the old paths that begin with `start`, and the new ones that begin with `home`, are those
// of one use of this component: the one that's being matched, or an instance that was found.
spec fn is_use(comparison: Comparison, matches: Matches, name: Str, start: Str, home: Str) -> Bool {
  opaque

  (start.is_empty() and home.is_empty() and name == comparison.component)
    or any instance, successor in matches {
      successor is :found(to)
        and start == instance.bytes + "/"
        and home == to.bytes + "/"
        and comparison.before.get(instance)?.layer.component() == name
        and comparison.after.get(to)?.layer.component() == name
    }
}

// Whether this is one of the component's entries, for the old paths that begin with `start`.
spec fn is_entry_of(stated: Stated, name: Str, start: Str, entry: Entry) -> Bool {
  opaque

  stated.get(name) is some(replacements) and any key, replacement in replacements {
    entry.from == start.bytes + key and match replacement {
      some(path) => entry.to is some(to) and to == entry.home.bytes + path
      none => entry.to is none
    }
  }
}

// Whether the component that's used at `start` states this entry.
spec fn says(
  comparison: Comparison,
  stated: Stated,
  matches: Matches,
  start: Str,
  entry: Entry,
) -> Bool {
  opaque

  any name: Text {
    is_use(comparison, matches, name, start, entry.home) and is_entry_of(stated, name, start, entry)
  }
}

// Whether these are entries that are stated, with one for each layer that has any.
spec fn lists_all(
  comparison: Comparison,
  stated: Stated,
  matches: Matches,
  listed: Entries,
) -> Bool {
  opaque

  (every from, entry in listed {
    entry.from == from and any start: Text { says(comparison, stated, matches, start, entry) }
  })
    and every start: Text {
      every entry: Entry {
        if says(comparison, stated, matches, start, entry) { listed.has(entry.from) }
      }
    }
}

// Whether this layer is listed, or is inside an instance that is.
spec fn is_covered(listed: Entries, path: Str) -> Bool {
  any from, _ in listed { from == path or is_inside(path, from) }
}

// Whether the layer is found at its replacement or waits with that candidate, or is lost with none.
spec fn obeys(entry: Entry, successor: Match) -> Bool {
  match successor {
    :found(to) | :uncertain(to) => entry.to == to
    :lost => entry.to is none
    :ambiguous(_) => false
  }
}

// Whether this is the match that a layer has without replacements, or just suggests the same place.
spec fn is_usual(comparison: Comparison, from: Str, successor: Match) -> Bool {
  is_right(comparison.before, comparison.after, from, successor)
    or (successor is :uncertain(to)
      and is_right(comparison.before, comparison.after, from, :found(to)))
}

// This says nothing of an unlisted layer inside a listed instance.
spec fn heeds(comparison: Comparison, listed: Entries, from: Str, successor: Match) -> Bool {
  opaque

  if listed.get(from) is some(entry) { return obeys(entry, successor) }

  is_covered(listed, from) or is_usual(comparison, from, successor)
}

// Whether only one layer is found at each replacement, and it's one that's listed there.
spec fn keeps_places(outcome: Outcome) -> Bool {
  opaque

  every from, successor in outcome.matches {
    if successor is :found(to) and any _, entry in outcome.listed { entry.to == to } {
      outcome.listed.get(from) is some(own)
        and own.to == to
        and every other, its in outcome.matches { other == from or its != successor }
    }
  }
}

spec fn heeds_all(comparison: Comparison, stated: Stated, outcome: Outcome) -> Bool {
  opaque

  (every path, _ in comparison.before { outcome.matches.has(path) })
    and lists_all(comparison, stated, outcome.matches, outcome.listed)
    and keeps_places(outcome)
    and every from, successor in outcome.matches {
      heeds(comparison, outcome.listed, from, successor)
    }
}

// To a proof, this is none if the call doesn't return.
fn known_outcome(comparison: Comparison, stated: Stated) -> Outcome? {
  match_as_stated(comparison, stated)
}

// Whether this is a right match for the old layer `from`, given what's stated. Which entries apply
// depends on the other layers' matches, so all of them have to come from the same outcome.
pub spec fn is_as_stated(
  comparison: Comparison,
  stated: Stated,
  from: Str,
  successor: Match,
) -> Bool {
  opaque

  if stated.is_empty() {
    return is_right(comparison.before, comparison.after, from, successor)
  }

  outcome = known_outcome(comparison, stated) else return false
  heeds_all(comparison, stated, outcome) and outcome.matches.get(from) == successor
}

// Whether a replacement applies to this layer, or to an instance around it.
pub spec fn is_replaced(comparison: Comparison, stated: Stated, from: Str) -> Bool {
  opaque

  outcome = known_outcome(comparison, stated) else return false
  not stated.is_empty()
    and heeds_all(comparison, stated, outcome)
    and is_covered(outcome.listed, from)
}
