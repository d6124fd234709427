// Runs the built server on the libraries that take the most memory to match. A valid draft has to
// be previewed and published, and an adoption has to work or else ask for fewer screens.
import exec
import json
import web
import /src/design { Component, Layer, Override }
import ./served { ensure, log_in, send, start }

// A wide library has the most layers to override. A deep one has the longest paths and locations.
type Shape = wide | deep

fn Shape.id(self, text: Str) -> Text {
  if self == :deep { text.pad_end(40, '-') } else { text }
}

fn Shape.title(self, text: Str) -> Text {
  if self == :deep { text.pad_end(120, '-') } else { text }
}

fn Shape.instance(self, id: Str, of: Str) -> Layer {
  Layer { id: @id(id), name: @title(id), content: :instance(of) }
}

// What a release does to every text in the block that the other components hold.
type Edit = reworded

fn block(shape: Shape, how: Edit?) -> Component {
  layers = List.filled_by(199, i => Layer {
    id: shape.id("t{i}"),
    name: shape.title("L{i}"),
    content: :text("{i}".pad_end(2_000, if how is none { 'a' } else { 'b' })),
  })

  Component { layers }
}

// Overrides each of the block's texts, which are inside these instances.
fn overrides_in(shape: Shape, instances: [Text], words: Str) -> List<Override> {
  prefix = instances.map(id => shape.id(id)).join("/")
  List.filled_by(199, i => Override { target: "{prefix}/{shape.id("t{i}")}", set: :text(words) })
}

fn first_library(shape: Shape) -> Map<Text, Component> {
  var components = Map.of_pairs([(Text("d0"), block(shape, none))])
  if shape == :wide {
    blocks = List.filled_by(5, i => shape.instance("b{i}", "d0"))
    for i in 0..99 { components["c{i}"] = Component { layers: blocks } }
    return components
  }

  for i in 1..30 {
    components["d{i}"] = Component { layers: [shape.instance("i", "d{i - 1}")] }
  }

  overrides = overrides_in(shape, List.filled(31, Text("i")), "m".repeat(2_000))
  for i in 0..50 {
    components["c{i}"] = Component { layers: [shape.instance("i", "d29")] }
    components["top{i}"] = Component { layers: [shape.instance("i", "c{i}")], overrides }
  }

  components
}

// No two of these override the same layer of the same component.
fn add_screens(api: web.Client, shape: Shape) -> List<Text> {
  List.filled_by(if shape == :wide { 495 } else { 50 }, n => {
    (component, instances) = match shape {
      :wide => (n / 5, List.filled_by(2, at => if at == 0 { Text("i") } else { "b{n % 5}" }))
      :deep => (n, List.filled(31, Text("i")))
    }

    layers: List<Layer> = [shape.instance("i", "c{component}")]
    body = json.object()
      .put("name", "Screen")
      .put("layers", layers)
      .put("overrides", overrides_in(shape, instances, "Pagar"))
    Text(send(api, "POST", "/teams/pix/screens", body.finish()).at("id").text())
  })
}

fn draft_of(api: web.Client, components: Map<Text, Component>) -> Text {
  draft = send(api, "POST", "/drafts", `{"title":"Changes"}`).at("id").text()
  for name, component in components {
    _ = send(api, "PUT", "/drafts/{draft}/components/{name}", json.encode(component))
  }

  draft
}

fn publish(api: web.Client, draft: Str) -> Int {
  revision = send(api, "GET", "/drafts/{draft}").at("revision").int()
  asked = json.object().put("revision", revision).finish()
  send(api, "POST", "/drafts/{draft}/publish", asked).at("number").int()
}

// Adopts for as many of the screens as it's allowed to, and returns the rest.
fn adopt_some(api: web.Client, release: Int, screens: [Text]) -> List<Text> {
  var count = screens.size
  loop {
    asked = json.object().put("release", release).put("screens", screens[..count]).finish()
    request = web.Request { method: "POST", body: :bytes("application/json", copy asked.bytes) }
    :response(response) = api.send("/teams/pix/adopt", request) else panic("there's no reply")
    reply = json.parse(response.body)
    if response.status == 200 {
      ensure(reply.at("screens").items().count() == count, "a screen wasn't adopted")
      return copy screens[count..]
    }

    ensure(
      reply.at("error").text() == "adopt_fewer",
      "an adoption failed, and didn't ask for fewer",
    )
    ensure(count >= 20, "even a few screens are too many")
    count /= 2
  }
}

fn try_edits(shape: Shape, edits: [Edit]) {
  server = start(if shape == :wide { "wide" } else { "deep" })
  api = log_in(["pix"])
  _ = publish(api, draft_of(api, first_library(shape)))
  var screens = add_screens(api, shape)
  for how in edits {
    draft = draft_of(api, Map.of_pairs([(Text("d0"), block(shape, how))]))
    screens = adopt_some(api, publish(api, draft), screens)
  }

  ensure(exec.stop(server, :term, 10s) is :exited(0), "the server didn't stop cleanly")
}

fn main() {
  try_edits(:wide, [:reworded])
  try_edits(:deep, [:reworded])
}
