// How a preview describes what happens to an override.
import json { Json }
import ./design { Setting }
import ./tracked { Tracked }

pub type Status = kept | moved | conflict | ambiguous | uncertain | lost

// What an update does to one override. It has a `to` if it's still showing, and a `from_location`
// if it was before. Locations start inside the instance. Only a screen's overrides have an `id`.
pub data Change {
  id: Text? = none,
  status: Status,
  set: Setting,
  from: Text,
  from_location: Text?,
  to: Text?,
  to_location: Text?,
  candidates: List<Text> = [],
  library_value: Setting? = none,
}

pub Change is Json

// Whether this gives the override's value, where it was, where it shows now and any doubt about it.
pub spec fn Change.tells(self, was: Tracked, now: Tracked) -> Bool {
  if @set != now.set or @from != was.target { return false }

  doubt = now.doubt else return @to == now.target and @status is :kept | :moved
  @candidates == doubt.candidates and @library_value == doubt.library_value and match doubt.reason {
    :conflict => @status == :conflict and @to == now.target
    :ambiguous => @status == :ambiguous and @to is none
    :uncertain => @status == :uncertain and @to is none
    :lost => @status == :lost and @to is none
  }
}

// Where a designer would look for an override's layer before and after, while it's showing.
pub data Locations { from: Text? = none, to: Text? = none }

pub fn Change.of(before: Tracked, after: Tracked, locations: Locations) -> Change {
  (from_location, to_location) = (locations.from, locations.to)
  status: Status = match after.doubt?.reason {
    some(:conflict) => :conflict
    some(:ambiguous) => :ambiguous
    some(:uncertain) => :uncertain
    some(:lost) => :lost
    none if after.target == before.target and to_location == from_location => :kept
    none => :moved
  }

  Change {
    status,
    set: after.set,
    from: before.target,
    from_location,
    to: if after.is_showing() { after.target } else { none },
    to_location,
    candidates: after.doubt?.candidates else [],
    library_value: after.doubt?.library_value,
  }
}
