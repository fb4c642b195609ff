// The library ignores a name in a query that the route doesn't read, so a misspelt one would get
// the answer to another question. Each caller in access.stet checks for that once it's let in.
import error
import url
import server/http

fn names_taken(request: http.Request) -> List<Text> {
  if request.may_write() { return [] }
  match request.route() {
    "/places" | "/consignments" | "/dispatch/under-way" => ["after", "limit"]
    "/dispatch/next-trip" => ["after", "limit", "minutes", "carrier_id", "place_id", "in_bags"]
    else => []
  }
}

pub fn refuse_unknown_names(request: http.Request) {
  query = request.target().cut('?').1 else return
  taken = names_taken(request)
  for param in url.parse_query(query) {
    if not taken.has(param.name) {
      fail error.with_field(error.bad_request("isn't in this route's query"), param.name)
    }
  }
}
