// What a draft holds, and the components that it gives when it's laid over a release.
import ./design { Component, Layers, Overrides }
import ./library { Components, Library }
import ./replacement { Replacements, Stated, check_replacements }

// All that a draft holds for one component. The list of overrides in `saved` only counts if it
// `is_sent`, which it is once the component has been sent with `overrides` in this draft.
pub data Drafted { saved: Frozen<Component>, is_sent: Bool, replacements: Replacements }

pub fn Drafted.new(
  take layers: Layers,
  take sent: Overrides?,
  take replacements: Replacements = Map(),
) -> Drafted {
  is_sent = sent is not none
  Drafted { saved: Frozen.of(Component { layers, overrides: sent else [] }), is_sent, replacements }
}

// The overrides that a maintainer has written for it, if it has been sent any list.
pub fn Drafted.sent(self) -> read Overrides? {
  if @is_sent { some(@saved.overrides) } else { none }
}

// The component that it is in the draft. It has the overrides that were sent, or else those of its
// latest released version, which have yet to be carried to its new layers.
pub fn Drafted.over(self, released: Frozen<Component>?) -> Frozen<Component> {
  if @is_sent { return @saved }

  Frozen.of(Component { layers: @saved.layers, overrides: released?.overrides else [] })
}

// Whether a maintainer has written any paths for it, in replacements or overrides.
pub fn Drafted.has_written_paths(self) -> Bool {
  not @replacements.is_empty() or (@sent() is some(written) and not written.is_empty())
}

// The components that a draft adds or rewrites, by name.
pub type Edits = Map<Text, Drafted>

pub fn stated_in(edits: Edits) -> Stated {
  Map.of_pairs(edits.filter_map((name, drafted) => {
    if drafted.replacements.is_empty() { none } else { some((name, drafted.replacements)) }
  }))
}

// Every component as the draft has it, before any override is carried. Fails if there's a flaw.
pub fn laid_over(edits: Edits, released: Components) -> Components {
  claim if succeeds {
    every name, drafted in edits {
      result.get(name) is some(it) and is_laid(drafted, released, name, it.value)
    }
  }

  var components = released
  for name, drafted in edits {
    invariant every key, done in edits {
      _rest.has(key) or (components.get(key) is some(it) and is_laid(done, released, key, it.value))
    }

    components[name] = drafted.over(released.get(name))
  }

  after = Library.of(components)
  if edits.any((_, drafted) => not drafted.replacements.is_empty()) {
    before = Library.of(released)
    for name, drafted in edits {
      check_replacements(name, drafted.replacements, before, after)
    }
  }

  components
}

// Whether this has a drafted component's layers, with the released overrides unless it was sent
// some. It doesn't use `Drafted.over`, since it's a check on that.
spec fn is_laid(drafted: Drafted, released: Components, name: Str, component: Component) -> Bool {
  if drafted.is_sent { return component == drafted.saved.value }

  component.layers == drafted.saved.layers
    and component.overrides == (released.get(name)?.overrides else [])
}
