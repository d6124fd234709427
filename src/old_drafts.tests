// Drafts that earlier versions of the server saved.
import json
import ./library { Library }
import ./proposal { propose, shown_overrides }
import ./replacement { Replacements }
import ./samples {
  add_release, card_labels, card_library, component, framed, named, swap, swapped, with_notice,
}
import ./state { Unsent, empty_state }

test "the copy that an older server saved with an unsent card is ignored" {
  var state = empty_state()
  state.drafted.put(("d", "card"), Frozen.of(component(framed(), card_labels())))
  state.unsent_overrides.put(("d", "card"), Unsent {})
  latest = card_labels("pay/main", "cancel/main")
  released = named(card_library(latest, button: component(with_notice())))
  proposal = propose(released, state.edits_in("d"))
  expect proposal.changed["card"].overrides == latest and proposal.into_effects().is_empty()

  add_release(edit state, Library.of(released))
  expect shown_overrides(state, "d", "card", state.edits_in("d")["card"]) == latest
}

test "in a draft that was saved before unsent lists were marked, a list counts as sent" {
  var state = empty_state()
  state.drafted.put(("d", "card"), Frozen.of(component(swapped(), card_labels())))
  state.drafted_replacements.put(("d", "card"), json.decode<Replacements>(swap))
  released = named(card_library(card_labels()))
  proposal = propose(released, state.edits_in("d"))
  expect proposal.changed["card"].overrides == card_labels()
  expect proposal.into_effects()[0].removed == card_labels()
}
