// The replies that several modules of routes send.
import json { Json }
import ./design { Content, Layer, Layers, Overrides, Setting }
import ./library { Library }
import ./replacement { Replacements }
import ./screen { Screen }
import ./tracked { Doubt, Tracked }

pub data ComponentView { layers: Layers, overrides: Overrides, replacements: Replacements }
pub ComponentView is Json

pub data OverrideView is Json { id: Text, target: Text, set: Setting, doubt: Doubt? }

pub fn OverrideView.of(id: Str, override: Tracked) -> OverrideView {
  OverrideView { id, target: override.target, set: override.set, doubt: override.doubt }
}

pub data ScreenSummary is Json { id: Text, name: Text, release: Int, unresolved: Int }

pub fn ScreenSummary.of(id: Str, screen: Screen) -> ScreenSummary {
  ScreenSummary {
    id,
    name: screen.name,
    release: screen.release,
    unresolved: screen.count_unresolved(),
  }
}

pub data RenderedLayer {
  path: Text,
  parent: Text?,
  name: Text,
  content: Content,
  color: Text,
  hidden: Bool,
}

pub data Rendered is Json { release: Int, layers: List<RenderedLayer> }

pub fn Rendered.of(screen: Screen, library: Library) -> Rendered {
  layers = screen.render(library).map((path, placed) => {
    Layer { name, content, color, hidden, .. } = placed.layer
    RenderedLayer { path, parent: placed.parent, name, content, color, hidden }
  })

  Rendered { release: screen.release, layers }
}
