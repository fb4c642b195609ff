// The library refuses a field that a route doesn't know, but only if the route reads its body.
import error
import json { Json }
import server/http

data NoFields is Json {}

// For a write that takes no fields. The body may be empty, or `{}`.
pub fn refuse_fields(body: http.Body) {
  if body.bytes.is_empty() { return }
  _ = json.decode_strict<NoFields>(body.bytes) catch e {
    fail e.copy_path_to(error.bad_request("this route takes no fields"))
  }
}

pub const max_ids = 500

pub type Ids = List<Int>
  where 1 <= it.size <= max_ids and Set.of(it).size == it.size, "must have 1 to 500 different ids"

pub type Name = Text where 1 <= it.char_count() <= 100
