// Reads a route's query. The library skips a name that it doesn't know, so a handler takes its
// query as an `http.Later`, and passes it here.
import error
import format
import url
import server/http { Later, Request }

// An unknown name is refused first, since it may be a required one that's misspelt.
pub fn read<T: http.Query + Owned + http.Input>(request: Request, query: Later<T>) -> T {
  known = format.names_of<T, http.InQuery>() catch _ { panic("a query is a plain record") }
  (_, sent) = request.target().cut('?')
  for param in url.parse_query(sent else "") {
    if not known.has(param.name) {
      fail error.with_field(
        error.bad_request("isn't a known field", code: "unknown_name"),
        param.name,
      )
    }
  }

  query.read()
}
