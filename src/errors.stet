// The body of a refusal.
import error
import json
import server/http

// Says which file of a batch a refusal is about. The name is sent as "file", and isn't logged.
pub fn about_file(take refusal: error.Error, name: Str) -> error.Error {
  error.with_sentence(refusal, `{file}`, [("file", "{name}")])
}

pub fn respond(request: http.Request, failure: error.Error) -> http.Response {
  (_, values) = failure.sentence() else return http.coded_errors(request, failure)
  var body =
    json.object().put("error", failure.client_code()).put("message", failure.public_message())
  for (key, value) in values { body = body.put(key, value) }
  http.json(failure.status, body.finish())
}
