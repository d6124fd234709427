// Finds the components of a draft that a newer release may have spoiled.
import error
import ./library { components_around, overlaid }
import ./state { State }

// The draft's components that someone else has changed since its base, and that it would overwrite.
// Also those with written paths, which may lead to other layers if anything inside has changed.
pub fn outdated_in(state: State, draft: Str) -> List<Text> {
  base = error.found(state.drafts.get(draft)).base
  latest = state.releases.get(state.latest_release()) else return []
  changed = latest.versions.keys().filter(name => latest.versions[name] > base)
  if changed.is_empty() { return [] }

  (released, edits) = (state.components_at(state.latest_release()), state.edits_in(draft))
  with_draft = overlaid(released, Map.of_pairs(edits.map((name, it) => (name, it.saved))))
  affected = components_around(released, changed).union(components_around(with_draft, changed))
  edits.keys().filter(name => {
    if edits[name].has_written_paths() { affected.has(name) } else { changed.has(name) }
  })
}
