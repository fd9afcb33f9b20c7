// The refusal that shows a loop. It travels as an error, so that the change is rolled back whole.
import error
import json { Json }
import server/http

const attachment_name: Str = "loop"

data Refusal is Json { error: Text, code: Text, chain: List<Int> }

// In `chain`, each context lies directly above the next.
pub fn refusal(take reason: error.Sentence, chain: List<Int>) -> error.Error {
  failure = error.conflict(reason, code: "loop")
  body = json.encode(Refusal { error: failure.public_message(), code: "loop", chain })
  error.with_attachment(failure, attachment_name, body.into_bytes())
}

// Makes the response for every failure. It has the library's form, and a loop's has its chain too.
pub fn error_response(request: http.Request, failure: error.Error) -> http.Response {
  for (name, body) in failure.attachments() {
    if name == attachment_name { return http.json(failure.status, body.utf8_lossy()) }
  }

  http.json_errors(request, failure)
}
