// What maintainers state about which layer replaces which. stated_matching.stet acts on it.
import ./design { max_depth_of_layers }
import ./flaw { Flaw }
import ./library { Library }
import ./paths { find_kind }
import ./slug { is_slug }

const max_replacements = 200

// Unlike an override's target, this may be the path of one of the component's own layers.
pub type LayerPath = Text where is_layer_path(it), "must be layer ids, joined by /"

fn is_layer_path(text: Str) -> Bool {
  text.count("/") < max_depth_of_layers and text.split('/').all(id => is_slug(id))
}

// The new path of each listed layer of one component, by its old path. With none, it's just gone.
pub type Replacements = Map<LayerPath, LayerPath?> where it.size <= max_replacements

// The replacements of one draft or release, by component. It leaves out those that have none.
pub type Stated = Map<Text, Replacements>

// Fails unless each of the component's entries is for an old layer, and gives it a new one of its
// kind to itself, or none.
pub fn check_replacements(name: Str, replacements: Replacements, before: Library, after: Library) {
  old_layers = before.layers_of(name) else []  // A new component had none.
  new_layers = after.layers_of(name) else panic("only a drafted component has replacements")
  var taken = Set<Text>()
  for from, replacement in replacements {
    kind = find_kind(before, old_layers, from)
    is_valid = kind is not none and match replacement {
      some(to) => find_kind(after, new_layers, to) == kind and taken.add(to)
      none => true
    }

    if not is_valid { fail Flaw { kind: :bad_replacement, at: from } }
  }
}
