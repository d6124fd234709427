// The reasons that a component or a screen is refused.
import error
import json
import server/http

pub type Kind =
  | duplicate_layer
  | bad_parent
  | unknown_component
  | contains_itself
  | too_deep
  | too_many_layers
  | library_too_large
  | duplicate_override
  | no_target
  | bad_replacement

// `at` names the layer, the component or the cycle that's at fault.
pub data Flaw { kind: Kind, at: Text }

table explain(kind: Kind) -> Literal {
  :duplicate_layer    => "Two layers have the same id."
  :bad_parent         => "A layer's parent has to be a frame that's listed before it."
  :unknown_component  => "There's no such component."
  :contains_itself    => "A component can't contain itself."
  :too_deep           => "The layers are nested too deeply."
  :too_many_layers    => "That's too many layers, counting those inside instances."
  :library_too_large  => "The library would be too large."
  :duplicate_override => "That property of that layer already has an override."
  :no_target          => "There's no layer at that path, or it doesn't have that property."
  :bad_replacement    => "A replacement pairs one released layer with one drafted layer of its kind."
}

pub fn Flaw.to_error(self) -> error.Error {
  error.with_sentence(error.new(422, code: "{@kind}"), explain(@kind), [("at", @at)])
}

// Responds to any failure, and says where a flaw is.
pub fn respond(request: http.Request, failure: error.Error) -> http.Response {
  (message, values) = failure.sentence() else return http.coded_errors(request, failure)
  var body = json.object().put("error", failure.client_code()).put("message", message)
  for (name, value) in values { body = body.put(name, value) }
  http.json(failure.status, body.finish())
}
