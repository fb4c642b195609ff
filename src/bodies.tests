import server/scenarios
import ./scenes { is_bad_field, with_a_fleet }

with scenarios

test "packs, a stow and a repair need no body, but a failure does" {
  with_a_fleet(it => {
    expect it.cal.post("/places/{it.bag}/cold-packs", "").status() == 200
    expect it.cal.post("/places/{it.bag}/stow", "").status() == 200
    expect it.cal.post("/places/{it.cold_van}/repair", "").status() == 200
    expect it.cal.post("/places/{it.cold_van}/failure", "").status() == 400
  })
}

test "an unknown field is refused in its route's words, before the place is looked up" {
  with_a_fleet(it => {
    refusals: List<(Text, Text, Text?)> = [
      ("stow", "x: isn't a known field", "unknown_name"),
      ("failure", "x: isn't a known field", "unknown_name"),
      ("cold-packs", "x: this route only takes `since`, which is a time", none),
      ("repair", "x: this route takes no fields", none),
    ]

    for (route, words, code) in refusals {
      for place in [it.bag, it.cold_van, 99] {
        reply = it.cal.post("/places/{place}/{route}", `{"x":1}`)
        expect is_bad_field(reply, "x") and reply.text_at("error") == words
        expect json.parse(reply.body).at("code").opt_text() == code
      }
    }
  })
}
