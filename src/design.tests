fn layer_of(content: Content) -> Layer { Layer { id: "a", name: "A", content } }

test "only a text layer takes text, only an icon takes an icon, and all take the rest" {
  layer = layer_of(each(:frame, :text("Pagar"), :icon("pix"), :instance("button")))
  expect layer.accepts(:text("Enviar")) == (layer.content is :text(_))
  expect layer.accepts(:icon("boleto")) == (layer.content is :icon(_))
  expect layer.accepts(:color("#32bcad")) and layer.accepts(:hidden(true))
}

test "a layer is read from JSON, with defaults" {
  expect json.decode<Layer>(`{"id":"a","name":"A"}`) == layer_of(:frame)
  expect json.decode<Layer>(`{"id":"a","name":"A","content":{"text":"Olá"}}`)
    == layer_of(:text("Olá"))
  expect json.try_decode<Layer>(`{"id":"a/b","name":"A"}`) is none
  expect json.try_decode<Layer>(`{"id":"a","name":" "}`) is none
}

expect is_target(each("pay/label", "card/pay/label", "a/".repeat(31) + "a"))
expect not is_target(each("", "label", "/label", "card//label", "card/", "a/".repeat(32) + "a"))
