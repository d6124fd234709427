// An override, along with any doubt about it that a designer has yet to settle.
import json { Json }
import ./design { Override, Setting }
import ./matching { Match }

pub type Reason =
  | conflict   // The library changed the very value that it overrides.
  | ambiguous  // Several layers are equally good destinations.
  | uncertain  // One layer is the likeliest, but not likely enough.
  | lost       // Its layer is gone.

// `candidates` are paths of layers that it could go to. Only a conflict has a `library_value`.
pub data Doubt { reason: Reason, candidates: List<Text> = [], library_value: Setting? = none }
pub Doubt is Json

// The doubt that this match leaves about where its layer went, if it wasn't found.
pub fn Doubt.of(successor: Match) -> Doubt? {
  match successor {
    :found(_) => none
    :ambiguous(candidates) => Doubt { reason: :ambiguous, candidates }
    :uncertain(candidate) => Doubt { reason: :uncertain, candidates: [candidate] }
    :lost => Doubt { reason: :lost }
  }
}

// If it isn't showing, `target` is the path that its layer last had.
pub data Tracked { target: Text, set: Setting, doubt: Doubt? = none }

pub fn Tracked.of(override: Override) -> Tracked {
  Tracked { target: override.target, set: override.set }
}

pub fn Tracked.to_override(self) -> Override { Override { target: @target, set: @set } }

// The id of the instance that its target starts at, as its candidates do.
pub fn Tracked.outermost_instance(self) -> Str { @target.cut('/').0 }

// In a conflict there's no doubt about the layer, so the designer's value stays on the screen.
pub fn Tracked.is_showing(self) -> Bool { @doubt is none or @doubt?.reason == :conflict }

// The path of its layer if it's showing, and otherwise those of its candidates.
pub fn Tracked.places(self) -> List<Text> {
  if @doubt is some(doubt) and not @is_showing() { doubt.candidates } else { [@target] }
}

// The layer that its doubt comes with as an answer, if any. A later release or edit may have left
// an uncertain one with no candidate, or with several.
pub fn Tracked.suggestion(self) -> Str? {
  doubt = try @doubt
  match doubt.reason {
    :conflict => @target
    :uncertain if doubt.candidates.size == 1 => doubt.candidates[0]
    :uncertain | :ambiguous | :lost => none
  }
}

// Whether this has the value that `earlier` had, is still unresolved if that was, and still waits
// for the same reason if that wasn't showing.
pub fn Tracked.continues(self, earlier: Tracked) -> Bool {
  @set == earlier.set
    and (earlier.doubt is none or @doubt is not none)
    and (earlier.is_showing() or @doubt?.reason == earlier.doubt?.reason)
}
