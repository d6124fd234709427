// These tests break each rule in `State.rules` on purpose. The routes never do, so nothing else
// would notice if a rule were weakened or removed.

fn sample_state() -> State {
  var state = State {}
  state.seats.put(("pix", "ana"), Seat {})
  state
}

// Returns whether the rules let this member make this edit to the sample.
fn is_allowed(member: Str, rank: Int, make_edit: fn(edit State)) -> Bool {
  before = sample_state()
  var after = copy before, tx = saved_state.fake_tx(member, Moment.epoch(), rank)
  make_edit(edit after)
  saved_state.run_rules(before, after, edit tx)
  tx.broken_rule is none
}

test "only an admin changes who is in a team" {
  rank = each(0..=2)
  expect is_allowed("bia", rank, state => state.seats.put(("pix", "bia"), Seat {})) == (rank == 2)
  expect is_allowed("bia", rank, state => state.seats.remove(("pix", "ana"))) == (rank == 2)
}

test "only a maintainer changes a draft" {
  rank = each(0..=2)
  empty = Frozen.of(Component { layers: [] })
  expect is_allowed("ana", rank, state => state.drafts.put("d", Draft { title: "D" })) == (rank > 0)
  expect is_allowed("ana", rank, state => state.drafted.put(("d", "button"), empty)) == (rank > 0)
}
