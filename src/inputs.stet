// The library ignores whatever a handler doesn't read, so a caller's slip would look like a
// success. A handler takes these inputs to refuse it. They're read after its caller is admitted.
import json { Json }
import server/http

// The body has to be empty, or an empty JSON object.
pub type NoBody {}

data EmptyObject is Json {}

pub NoBody is http.Input {
  source = :request  // A GET can't have an input from `:body`, though it can be sent a body.
  fn read(request: http.Request, _name: Str) -> NoBody {
    sent = request.any_sent()
    if not sent.body().is_empty() { _ = sent.json_strict<EmptyObject>() }
    NoBody {}
  }
}
