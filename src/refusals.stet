// Writes the reply to a refusal that quotes what a surveyor typed.
import error
import json { Json }
import server/http

data Refusal is Json { error: Text, code: Text }

// An error's own message is logged, so it can't quote a name. This sends its sentence instead.
pub fn quote_taken_name(_: http.Request, e: error.Error) -> http.Response {
  if e.client_code() != "name_taken" { fail e }

  (sentence, values) = e.sentence() else panic("each name_taken has a sentence")
  message = fill_in(sentence, Map.of_pairs(values))
  http.json(e.status, json.encode(Refusal { error: message, code: e.client_code() }))
}

const braces = ascii_set(`{}`)

// Only the sentence is searched for placeholders, so a value that looks like one is left as it is.
fn fill_in(sentence: Str, values: Map<Text, Text>) -> Text {
  var filled = ""
  for at, piece in sentence.split_in(braces) {
    is_placeholder = at % 2 == 1
    filled.add(if is_placeholder { values[piece] } else { piece })
  }

  filled
}

test "a value that looks like a placeholder is kept, whatever the order of the values" {
  var values: List<(Text, Text)> = [("id", "7"), ("name", `{id} {name} }{`)]
  if each(false, true) { values.reverse() }
  expect fill_in(`{id} is "{name}"`, Map.of_pairs(values)) == `7 is "{id} {name} }{"`
}
