// Makes the response for every request that fails.
import error
import json { Json }
import server/http { Request, Response }
import ./retired

data ErrorView is Json { error: Text, message: Text, field: Text }

// The same as `http.coded_errors`, except that a retired code's message is its sentence.
pub fn respond(request: Request, failure: error.Error) -> Response {
  code = failure.client_code()
  if code != retired.error_code { return http.coded_errors(request, failure) }

  (sentence, values) = failure.sentence() else panic("`retired.refusal` gives it a sentence")
  field = error.field_of(failure)
  var message = "{field}: {sentence}"
  for (placeholder, value) in values { message = message.replace("\{{placeholder}}", value) }
  http.json(failure.status, json.encode(ErrorView { error: code, message, field }))
}
