// Short ways to write layers and libraries in tests.
import ./design { Component, Content, Layer, Override }
import ./library { Components, Library }

pub fn layer(id: Str, name: Str, content: Content, parent: Str? = none) -> Layer {
  Layer { id, name, content, parent }
}

pub fn instance(id: Str, of: Str) -> Layer { layer(id, id, :instance(of)) }

pub fn component(take layers: List<Layer>, take overrides: List<Override> = []) -> Component {
  Component { layers, overrides }
}

pub fn named(components: [(Str, Component)]) -> Components {
  Map.of(components, ((name, each)) => (Text(name), Frozen.of(each)))
}

pub fn library_of(components: [(Str, Component)]) -> Library { Library.of(named(components)) }
