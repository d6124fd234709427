// Moves screens to a newer library. A preview and a real adoption are the same work, and differ
// only in what's done with the result.
import ./flaw { Flaw }
import ./itinerary { Goal, Travelers, legs_to }
import ./library { Library }
import ./screen { Screen, check_layers }
import ./state { State }
import ./tracked { Tracked }
import ./update { Change, Locations, Update }

// `flaw` says why `after` can't be saved, if the new components make it too large or too deep.
pub type Adoption {
  pub readonly before: Screen,
  pub readonly after: Screen,
  pub readonly flaw: Flaw?,
  locations: Map<Text, Locations> = Map(),  // by the override's id
}
  claim @after.keeps_overrides_of(@before)
  claim @after.name == @before.name and @after.layers == @before.layers
  claim @after.revision > @before.revision

// Its overrides are as they were until it takes its legs.
fn Adoption.new(screen: Screen, goal: Goal) -> Adoption {
  claim identical(result.before, screen) and result.after.release == goal.release

  after = Screen { ..screen, release: goal.release, revision: screen.revision + 1 }
  Adoption { before: screen, after, flaw: flaw_in(screen, goal.library) }
}

// The ids of the overrides in those of its instances that are among the travelers.
fn Adoption.overrides_of(self, travelers: Travelers) -> Set<Text> {
  components = travelers.get(@before.release) else return Set()
  var instances = Set<Text>(), ids = Set<Text>()
  for layer in @before.layers {
    if layer.component() is some(name) and components.has(name) { _ = instances.add(layer.id) }
  }

  for id, override in @before.overrides {
    if instances.has(override.instance()) { _ = ids.add(id) }
  }

  ids
}

fn Adoption.carry(edit self, id: Str, update: Update) {
  @after.overrides[id] = update.carry(@before.layers, @after.overrides[id])
}

// Keeps where the override was before its first leg, and where it will be after this one.
fn Adoption.locate(edit self, id: Str, update: Update) {
  next = update.locate(@before.layers, @after.overrides[id])
  @locations.get_or_insert(id, next).to = next.to
}

fn flaw_in(screen: Screen, library: Library) -> Flaw? {
  check_layers(library, screen.layers) catch flaw { return flaw }
  none
}

// Lists what happens to each override. It has to have been planned with locations.
pub fn Adoption.changes(self) -> List<Change> {
  claim result.size == @before.overrides.size
  claim every id, was in @before.overrides {
    @after.overrides.get(id) is some(now)
      and any change in result { change.id == id and change.tells(was, now) }
  }

  @before.overrides.map((id, override) => {
    Change { ..Change.of(override, @after.overrides[id], @locations.get(id) else Locations {}), id }
  })
}

// Returns each screen's adoption, in the screens' order. All who take a leg share one update, and
// only one update is in memory at a time. Locations can be long, and only `changes` needs them.
pub fn plan(
  state: State,
  screens: [Screen],
  goal: Goal,
  with_locations: Bool = false,
) -> List<Adoption> {
  var adoptions = screens.map(screen => Adoption(screen, goal))
  legs = legs_to(state, screens, goal)
  for leg in legs.keys().sorted() {
    var update = Update()
    for adoption in adoptions {
      for id in adoption.overrides_of(legs[leg]) {
        update.watch(adoption.before.layers, adoption.after.overrides[id])
      }
    }

    (from, to) = (state.library_at(leg.from), goal.library_on_way(state, leg.to))
    update.learn_all(from, to, goal.stated_for(state, leg))
    for edit adoption in adoptions {
      for id in adoption.overrides_of(legs[leg]) {
        if with_locations { adoption.locate(id, update) }
        adoption.carry(id, update)
      }
    }
  }

  adoptions
}
