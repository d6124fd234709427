// What components and screens are made of: layers, and overrides of the layers inside instances.
import json { Json }
import unicode
import ./slug { Slug, is_slug }

pub const max_own_layers = 200
pub const max_overrides = 200
pub const max_depth_of_layers = 32

pub type Title = Text
  where not unicode.trim(it).is_empty() and it.size <= 120, "must be 1 to 120 bytes, and not blank"

pub type Words = Text where it.size <= 2_000

// The name of an icon or a color, which is for the app that draws the screen to interpret.
pub type Token = Text where 1 <= it.size <= 80

// A layer's path is the ids of the instances that lead to it, and then its own: "card/pay/label".
// Frames aren't part of it, so wrapping a layer in one doesn't change its path. An override's
// target is the path of a layer inside an instance, since one's own layers are simply edited.
pub type Target = Text where is_target(it), "must be two or more layer ids, joined by /"

pub fn is_target(text: Str) -> Bool {
  1 <= text.count("/") < max_depth_of_layers and text.split('/').all(id => is_slug(id))
}

pub type Content = frame | text(Words) | icon(Token) | instance(Slug)
pub type Kind = frame | text | icon | instance

// `id` is unique within its component or screen. `parent` is a frame that's listed earlier.
pub data Layer {
  id: Slug,
  name: Title,
  parent: Slug? = none,
  content: Content = :frame,
  color: Token = "inherit",
  hidden: Bool = false,
}

pub Layer is Json

pub type Property = text | icon | color | hidden
pub type Setting = text(Words) | icon(Token) | color(Token) | hidden(Bool)
pub Setting is Json

pub data Override { target: Target, set: Setting }
pub Override is Json

pub type Layers = List<Layer> where it.size <= max_own_layers
pub type Overrides = List<Override> where it.size <= max_overrides

pub data Component { layers: Layers, overrides: Overrides = [] }
pub Component is Json

pub fn Setting.property(self) -> Property {
  match self {
    :text(_) => :text
    :icon(_) => :icon
    :color(_) => :color
    :hidden(_) => :hidden
  }
}

// Returns none if this kind of layer doesn't have the property.
pub fn Layer.setting(self, property: Property) -> Setting? {
  match property {
    :text => if @content is :text(words) { :text(words) } else { none }
    :icon => if @content is :icon(icon) { :icon(icon) } else { none }
    :color => :color(@color)
    :hidden => :hidden(@hidden)
  }
}

pub fn Layer.kind(self) -> Kind {
  match @content {
    :frame => :frame
    :text(_) => :text
    :icon(_) => :icon
    :instance(_) => :instance
  }
}

pub fn Kind.accepts(self, setting: Setting) -> Bool {
  match setting {
    :text(_) => self == :text
    :icon(_) => self == :icon
    :color(_) | :hidden(_) => true
  }
}

pub fn Layer.accepts(self, setting: Setting) -> Bool {
  claim result == (@setting(setting.property()) is not none)

  @kind().accepts(setting)
}

pub fn Layer.apply(edit self, setting: Setting) {
  require @accepts(setting)
  claim @setting(setting.property()) == setting and @kind() == (old self).kind()
  claim every other: Property {
    other == setting.property() or @setting(other) == (old self).setting(other)
  }

  match setting {
    :text(words) => @content = :text(words)
    :icon(icon) => @content = :icon(icon)
    :color(color) => @color = color
    :hidden(hidden) => @hidden = hidden
  }
}

// The component that this layer is an instance of, if any.
pub fn Layer.component(self) -> Slug? {
  if @content is :instance(name) { name } else { none }
}
