// Moves screens to a newer library. A preview and a real adoption are the same work, and differ
// only in what's done with the result.
import ./change { Change, Locations }
import ./flaw { Flaw }
import ./itinerary { Goal, Leg, Travelers, legs_to }
import ./library { Library }
import ./replacement { Stated }
import ./screen { Screen, check_layers }
import ./state { State }
import ./tracked { Tracked }
import ./update { Update, is_carried }

// `flaw` says why `after` can't be saved, if the new components make it too large or too deep.
pub type Adoption {
  pub readonly before: Screen,
  pub readonly after: Screen,
  pub readonly flaw: Flaw?,

  // These are by the override's id.
  reached: Map<Text, Int> = Map(),
  locations: Map<Text, Locations>?,
}
  claim @after.keeps_overrides_of(@before)
  claim @after.name == @before.name and @after.layers == @before.layers
  claim @after.revision > @before.revision

// Its overrides are as they were until it takes its legs.
fn Adoption.new(screen: Screen, goal: Goal, with_locations: Bool) -> Adoption {
  claim identical(result.before, screen) and result.after.release == goal.release

  after = Screen { ..screen, release: goal.release, revision: screen.revision + 1 }
  Adoption {
    before: screen,
    after,
    flaw: flaw_in(screen, goal.library),
    locations: if with_locations { Map() } else { none },
  }
}

// The ids of the overrides in those of its instances that are among the travelers.
fn Adoption.overrides_of(self, travelers: Travelers) -> Set<Text> {
  components = travelers.get(@before.release) else return Set()
  var instances = Set<Text>(), ids = Set<Text>()
  for layer in @before.layers {
    if layer.component() is some(name) and components.has(name) { _ = instances.add(layer.id) }
  }

  for id, override in @before.overrides {
    if instances.has(override.outermost_instance()) { _ = ids.add(id) }
  }

  ids
}

// A leg, with all that its matching needs.
data Step { leg: Leg, before: Library, after: Library, stated: Stated }

fn Adoption.carry(edit self, id: Str, update: Update, step: Step) {
  require @release_of(id) == step.leg.from
  proved require update.is_between(step.before, step.after, step.stated)

  // If it was showing, it goes where its layer did, or waits if that's in doubt. No other changes.
  claim every key, was in (old self).after.overrides {
    @after.overrides.get(key) is some(now)
      and if key == id {
        not was.is_showing()
          or is_carried(was, now, @before.layers, step.before, step.after, step.stated)
      } else {
        now == was
      }
  }

  // It keeps its location from before its first leg, and after its last.
  if edit @locations is some(locations) {
    next = update.locate(@before.layers, @after.overrides[id])
    locations.get_or_insert(id, next).to = next.to
  }

  @after.overrides[id] = update.carry(@before.layers, @after.overrides[id])
  @reached[id] = step.leg.to
}

// The release that an override has been carried to so far.
fn Adoption.release_of(self, id: Str) -> Int { @reached.get(id) else @before.release }

// An override with neither a layer nor a candidate has nothing to carry.
fn Adoption.has_arrived(self) -> Bool {
  @after.overrides.all((id, it) => @release_of(id) == @after.release or it.places().is_empty())
}

fn flaw_in(screen: Screen, library: Library) -> Flaw? {
  check_layers(library, screen.layers) catch flaw { return flaw }
  none
}

// Lists what happens to each override.
pub fn Adoption.changes(self) -> List<Change> {
  claim result.size == @before.overrides.size
  claim every id, was in @before.overrides {
    @after.overrides.get(id) is some(now)
      and any change in result { change.id == id and change.tells(was, now) }
  }

  locations = @locations else panic("a preview is planned with locations")
  @before.overrides.map((id, override) => {
    Change { ..Change.of(override, @after.overrides[id], locations.get(id) else Locations {}), id }
  })
}

// Returns each screen's adoption, in the screens' order. All who take a leg share one update, and
// only one update is in memory at a time. Locations can be long, and only `changes` needs them.
pub fn plan(
  state: State,
  screens: [Screen],
  goal: Goal,
  with_locations: Bool = false,
) -> List<Adoption> {
  var adoptions = screens.map(screen => Adoption(screen, goal, with_locations))
  legs = legs_to(state, screens, goal)
  for leg in legs.keys().sorted() { take_leg(edit adoptions, legs[leg], leg, state, goal) }

  if not adoptions.all(it => it.has_arrived()) { panic("an instance's legs end at the goal") }
  adoptions
}

fn take_leg(
  edit adoptions: List<Adoption>,
  travelers: Travelers,
  leg: Leg,
  state: State,
  goal: Goal,
) {
  // A leg is matched between the libraries of its own releases, with its own replacements.
  claim before Adoption.carry(_, _, _, step) {
    step.leg == leg
      and identical(step.before, state.library_at(leg.from))
      and identical(step.after, goal.library_on_way(state, leg.to))
      and identical(step.stated, goal.stated_for(state, leg))
  }

  var update = Update()
  for adoption in adoptions {
    for id in adoption.overrides_of(travelers) {
      update.watch(adoption.before.layers, adoption.after.overrides[id])
    }
  }

  step = Step {
    leg,
    before: state.library_at(leg.from),
    after: goal.library_on_way(state, leg.to),
    stated: goal.stated_for(state, leg),
  }

  update.learn_all(step.before, step.after, step.stated)
  for edit adoption in adoptions {
    for id in adoption.overrides_of(travelers) { adoption.carry(id, update, step) }
  }
}
