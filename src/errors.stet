// The body of a refusal.
import error
import json
import server/http
import ./disk { Place }

// For something that can't be done where the disk is.
pub fn wrong_place(place: Place) -> error.Error {
  match place {
    :at(:summit) => error.conflict("The disk is at the summit.", code: "at_summit")
    :at(:site(_)) => error.conflict("The disk is at a site.", code: "at_site")
    :bound_for(_) => error.conflict("The disk is in transit.", code: "in_transit")
    :missing => error.conflict("The disk is lost.", code: "lost")
  }
}

// Says which file of a batch a refusal is about. The name is sent as "file", and isn't logged.
pub fn about_file(take refusal: error.Error, name: Str) -> error.Error {
  error.with_sentence(refusal, `{file}`, [("file", "{name}")])
}

pub fn respond(request: http.Request, failure: error.Error) -> http.Response {
  (_, values) = failure.sentence() else return http.coded_errors(request, failure)
  var body =
    json.object().put("error", failure.client_code()).put("message", failure.public_message())
  for (key, value) in values { body = body.put(key, value) }
  http.json(failure.status, body.finish())
}
