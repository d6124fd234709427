// The route that shows maintainers which layers they may want to state replacements for.
import error
import json { Json }
import server/http { Request }
import server/verbs { Verbs }
import ./access { Maintainer }
import ./matching { Match }
import ./paging { Page, Wanted }
import ./proposal { proposal_for }
import ./slug { Slug }
import ./state { database }
import ./stated_matching { Comparison, Outcome, match_as_stated }
import ./tracked { Doubt, Reason }

pub fn add_routes(edit router: http.Router<Text>) {
  router.read("GET /drafts/:draft/components/:component/unmatched", list)
}

data Unmatched is Json { from: Text, status: Reason, candidates: List<Text> }

fn Unmatched.of(from: Str, successor: Match) -> Unmatched? {
  Doubt { reason, candidates, .. } = try Doubt.of(successor)
  Unmatched { from, status: reason, candidates }
}

fn list(
  _: Maintainer,
  request: Request,
  draft: Str,
  component: Slug,
  wanted: Wanted,
) -> Page<Unmatched> {
  database.read(request, state => {
    _ = error.found(state.drafted.get((draft, component)))
    proposal = proposal_for(state, draft)
    if proposal.before.get(component) is none { return Page<Unmatched> { items: [], next: none } }

    comparison = Comparison.of(component, proposal.before, proposal.library)
    page_of(match_as_stated(comparison, proposal.stated), wanted)
  })
}

// A cursor is an old layer's path, so stating replacements between pages doesn't shift the rest. As
// in other lists, one that isn't known gets the first page.
fn page_of(outcome: Outcome, wanted: Wanted) -> Page<Unmatched> {
  paths = outcome.matches.keys()
  start = paths.find(wanted.from) else 0
  rest = paths[start..]
    .filter(path => not outcome.is_stated_lost(path))
    .filter_map(path => Unmatched.of(path, outcome.matches[path]))
  Page { items: copy rest.first_items(wanted.limit), next: rest.get(wanted.limit)?.from }
}
