// Runs the built server on the libraries that take the most memory to match. A valid draft has to
// be previewed and published, and an adoption has to work or else ask for fewer screens.
import exec
import json
import web
import /src/design { Component, Layer, Override }
import ./served { draft_of, ensure, fetch, log_in, publish, send, start }

// A narrow library's screens all override the same layers, so only the screens grow. A wide one's
// override the most layers, and a deep one has the longest paths and locations.
type Shape = narrow | wide | deep

fn Shape.id(self, text: Str) -> Text {
  if self == :deep { text.pad_end(40, '-') } else { text }
}

fn Shape.title(self, text: Str) -> Text {
  if self == :deep { text.pad_end(120, '-') } else { text }
}

fn Shape.instance(self, id: Str, of: Str) -> Layer {
  Layer { id: @id(id), name: @title(id), content: :instance(of) }
}

// What a release does to every text in the block that the other components hold, and so to each
// override: it's kept, in conflict, moved, or in a tie with the most candidates.
type Edit = recolored | reworded | replaced | made_alike

fn block(shape: Shape, how: Edit?) -> Component {
  layers = List.filled_by(199, i => {
    layer = Layer {
      id: shape.id("t{i}"),
      name: shape.title("L{i}"),
      content: :text("{i}".pad_end(2_000, 'a')),
    }

    reworded = Layer { ..layer, content: :text("b".repeat(2_000)) }
    match how {
      none => layer
      some(:recolored) => Layer { ..layer, color: "green" }
      some(:reworded) => reworded
      some(:replaced) => Layer { ..reworded, id: shape.id("new{i}") }
      some(:made_alike) => Layer { ..reworded, id: shape.id("alike{i}"), name: shape.title("L") }
    }
  })

  Component { layers }
}

// The path of the block in a deep library's outermost components.
fn deepest() -> Text { List.filled(31, Shape.deep.id("i")).join("/") }

// Overrides each of the texts in the block that's at this path.
fn overrides_in(shape: Shape, path: Str, words: Str) -> List<Override> {
  List.filled_by(199, i => Override { target: "{path}/{shape.id("t{i}")}", set: :text(words) })
}

fn first_library(shape: Shape) -> Map<Text, Component> {
  var components = Map.of_pairs([(Text("d0"), block(shape, none))])
  if shape != :deep {
    blocks = List.filled_by(5, i => shape.instance("b{i}", "d0"))
    for i in 0..99 { components["c{i}"] = Component { layers: blocks } }
    return components
  }

  for i in 1..30 {
    components["d{i}"] = Component { layers: [shape.instance("i", "d{i - 1}")] }
  }

  overrides = overrides_in(shape, deepest(), "m".repeat(2_000))
  for i in 0..50 {
    components["c{i}"] = Component { layers: [shape.instance("i", "d29")] }
    components["top{i}"] = Component { layers: [shape.instance("i", "c{i}")], overrides }
  }

  components
}

// Unless the library is narrow, no two of these override the same layer of the same component.
fn add_screens(api: web.Client, shape: Shape) -> List<Text> {
  List.filled_by(if shape == :deep { 50 } else { 495 }, n => {
    (component, inside) = match shape {
      :narrow => (0, Text("i/b0"))
      :wide => (n / 5, "i/b{n % 5}")
      :deep => (n, deepest())
    }

    layers: List<Layer> = [shape.instance("i", "c{component}")]
    body = json.object()
      .put("name", "Screen")
      .put("layers", layers)
      .put("overrides", overrides_in(shape, inside, "Pagar"))
    Text(send(api, "POST", "/teams/pix/screens", body.finish()).at("id").text())
  })
}

// Adopts for as many of the screens as it's allowed to.
fn adopt_some(api: web.Client, release: Int, screens: [Text]) {
  var count = screens.size
  loop {
    asked = json.object().put("release", release).put("screens", screens[..count]).finish()
    request = web.Request { method: "POST", body: :bytes("application/json", copy asked.bytes) }
    :response(response) = api.send("/teams/pix/adopt", request) else panic("there's no reply")
    reply = json.parse(response.body)
    if response.status == 200 {
      ensure(reply.at("screens").items().count() == count, "a screen wasn't adopted")
      return
    }

    ensure(
      reply.at("error").text() == "adopt_fewer",
      "an adoption failed, and didn't ask for fewer",
    )
    ensure(count >= 20, "even a few screens are too many")
    count /= 2
  }
}

// Returns whether the draft is blocked.
fn preview(api: web.Client, draft: Str, screen: Str) -> Bool {
  page = fetch(api, "/drafts/{draft}/preview/screens")
  ensure(page.at("items").item(0).at("changes").items().count() == 199, "an override isn't listed")
  _ = fetch(api, "/drafts/{draft}/preview/screens/pix/{screen}")
  fetch(api, "/drafts/{draft}/preview").at("blocked").items().count() > 0
}

fn try_each_edit(shape: Shape) {
  server = start(match shape {
    :narrow => "narrow"
    :wide => "wide"
    :deep => "deep"
  })

  api = log_in(["pix"])
  _ = publish(api, draft_of(api, first_library(shape)))
  screens = add_screens(api, shape)
  for how in Edit.all {
    draft = draft_of(api, Map.of_pairs([(Text("d0"), block(shape, how))]))

    // Only the deep library's components have overrides of their own.
    is_blocked = preview(api, draft, screens[0])
    ensure(is_blocked == (shape == :deep and how == :made_alike), "the wrong draft is blocked")
    if not is_blocked { adopt_some(api, publish(api, draft), screens) }
  }

  ensure(exec.stop(server, :term, 10s) is :exited(0), "the server didn't stop cleanly")
}

fn main() {
  for shape in Shape.all { try_each_edit(shape) }
}
