// What the bodies of several routes have in common.
import error { Sentence }
import json { Json }
import server/http

pub type Name = Text where 1 <= it.char_count() <= 100

pub const max_ids = 500

pub type Ids = List<Int>
  where 1 <= it.size <= max_ids and Set.of(it).size == it.size, "must have 1 to 500 different ids"

// A body that may be left out, which is the same as `{}`. The library has no such input, so this
// one reads itself. It only ever looks at the body of what was `sent`.
pub type MayBeEmpty<T> { sent: http.Sent }

pub MayBeEmpty<T> is http.Input {
  source = :body
  fn read(request: http.Request, _name: Str) -> MayBeEmpty<T> {
    MayBeEmpty { sent: request.any_sent() }
  }
}

// A body that doesn't fit is refused for this `reason`, or else as any other route would refuse it.
pub fn MayBeEmpty.fields<T: Json + http.Input + Owned>(self, reason: Sentence? = none) -> T {
  bytes = @sent.body()
  if bytes.is_empty() { return json.decode<T>(`{}`) }
  words = reason else return @sent.read<T>()
  json.decode_strict<T>(bytes) catch e { fail e.copy_path_to(error.bad_request(words)) }
}

pub data NoFields is Json {}

// A write that takes no fields still has to read its body, or any that it's sent would be ignored.
pub fn refuse_fields(body: MayBeEmpty<NoFields>) { _ = body.fields("this route takes no fields") }
