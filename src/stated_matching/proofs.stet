// Why matching one more layer, and listing its component's entries, keeps the rest right.
part of stated_matching

spec fn only_adds(
  now: Entries,
  earlier: Entries,
  stated: Stated,
  name: Str,
  start: Str,
  home: Str,
) -> Bool {
  (every from, entry in earlier { now.get(from) == entry }) and every from, entry in now {
    earlier.has(from)
      or (entry.from == from
        and entry.home == home
        and from.starts_with(start)
        and is_entry_of(stated, name, start, entry))
  }
}

// Whether `now` is `earlier`, with this component's entries for the layers that it didn't list.
spec fn adds_entries(
  now: Entries,
  earlier: Entries,
  stated: Stated,
  name: Str,
  start: Str,
  home: Str,
) -> Bool {
  only_adds(now, earlier, stated, name, start, home) and every entry: Entry {
    if is_entry_of(stated, name, start, entry) { now.has(entry.from) }
  }
}

spec fn adds_match(now: Matches, earlier: Matches, path: Text, successor: Match) -> Bool {
  not earlier.has(path) and every key: Text {
    now.get(key) == if key == path { some(successor) } else { earlier.get(key) }
  }
}

proof fn one_more_use(
  comparison: Comparison,
  stated: Stated,
  earlier: Outcome,
  matches: Matches,
  listed: Entries,
  path: Text,
  to: Text,
  name: Text,
  start: Text,
  home: Text,
) {
  require lists_all(comparison, stated, earlier.matches, earlier.listed)
  require adds_match(matches, earlier.matches, path, :found(to))
  require start == path.bytes + "/", home == to.bytes + "/"
  require comparison.before.get(path)?.layer.component() == name
  require comparison.after.get(to)?.layer.component() == name
  require adds_entries(listed, earlier.listed, stated, name, start, home)
  claim lists_all(comparison, stated, matches, listed)

  prove every other: Text {
    every at: Text {
      every its_home: Text {
        is_use(comparison, matches, other, at, its_home)
          == (is_use(comparison, earlier.matches, other, at, its_home)
            or (other == name and at == start and its_home == home))
      }
    }
  }

  prove every at: Text {
    every entry: Entry {
      says(comparison, stated, matches, at, entry)
        == (says(comparison, stated, earlier.matches, at, entry)
          or (at == start and entry.home == home and is_entry_of(stated, name, start, entry)))
    }
  }

  prove every from, entry in listed {
    earlier.listed.has(from) or says(comparison, stated, matches, start, entry)
  }
}

proof fn no_more_uses(
  comparison: Comparison,
  stated: Stated,
  earlier: Outcome,
  matches: Matches,
  path: Text,
  successor: Match,
) {
  require lists_all(comparison, stated, earlier.matches, earlier.listed)
  require adds_match(matches, earlier.matches, path, successor)
  require if successor is :found(to)
      and comparison.before.get(path)?.layer.component() is some(name) {
    comparison.after.get(to)?.layer.component() != name
  }

  claim lists_all(comparison, stated, matches, earlier.listed)

  prove every start: Text {
    every entry: Entry {
      says(comparison, stated, matches, start, entry)
        == says(comparison, stated, earlier.matches, start, entry)
    }
  }
}

// The new entries are for layers inside this one, and none of those has been matched yet.
proof fn one_more_heeds(
  comparison: Comparison,
  earlier: Outcome,
  matches: Matches,
  listed: Entries,
  path: Text,
  successor: Match,
) {
  require every from, its in earlier.matches {
    heeds(comparison, earlier.listed, from, its) and has_all_around(earlier.matches, from)
  }

  require heeds(comparison, earlier.listed, path, successor)
  require adds_match(matches, earlier.matches, path, successor)
  require if path.cut_last('/') is (own, some(_)) { earlier.matches.has(own) }
  require every from: Text {
    is_inside(from, path) or listed.get(from) == earlier.listed.get(from)
  }

  claim every from, its in matches { heeds(comparison, listed, from, its) }
  claim every from, _ in matches { has_all_around(matches, from) }

  prove has_all_around(earlier.matches, path)
  prove every from, _ in matches { not is_inside(from, path) }
}

// A layer that no replacement covers is matched as usual, unless it has to give way.
pub proof fn others_are_usual(comparison: Comparison, stated: Stated, from: Text) {
  claim every successor: Match {
    if is_as_stated(comparison, stated, from, successor)
        and not is_replaced(comparison, stated, from) {
      is_usual(comparison, from, successor)
    }
  }
}
