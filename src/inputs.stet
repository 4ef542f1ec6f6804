// The library ignores whatever a handler doesn't read, so a caller's slip would look like a
// success. A handler takes these inputs to refuse it. They're read after its caller is admitted.
import error
import format
import json { Json }
import url
import server/http

// The body has to be empty, or an empty JSON object.
pub type NoBody {}

data EmptyObject is Json {}

pub NoBody is http.Input {
  source = :request  // A GET can't have an input from `:body`, though it can be sent a body.
  fn read(request: http.Request, _name: Str) -> NoBody {
    sent = request.any_sent()
    if not sent.body().is_empty() { _ = sent.json_strict<EmptyObject>() }
    NoBody {}
  }
}

// The query may only have Q's names. Take this ahead of the Q itself, so that a misspelt name is
// reported as unknown, and not as a missing one.
pub type Only<Q> {}

const names<Q: http.Query>: List<Str> = format.names_of<Q, http.InQuery>()

pub Only<Q: http.Query> is http.Input {
  source = :request
  fn read(request: http.Request, _name: Str) -> Only<Q> {
    (_, query) = request.target().cut('?')
    for param in url.parse_query(query else "") {
      if names<Q>.has(param.name) { continue }

      unknown = error.bad_request("isn't a known field", code: "unknown_name")
      fail error.with_field(unknown, param.name)
    }

    Only {}
  }
}

pub data NoNames is http.Query {}
pub type NoQuery = Only<NoNames>
