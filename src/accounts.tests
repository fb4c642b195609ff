import server/scenarios { TestClient, anonymous }
import ./scenes { admin, is_refused, new_account, with_server, with_token }

with scenarios

test "only an admin hands out tokens, and a new token ends the last one" {
  with_server(() => {
    dee = new_account("dee", "dispatcher")
    expect anonymous().post("/accounts/2/token", "").status() == 401
    expect dee.post("/accounts/2/token", "").status() == 403
    expect dee.post("/accounts", `{"name":"eve","role":"admin"}`).status() == 403
    expect admin().post("/accounts/2/token", "").status() == 201
    expect dee.post("/accounts/2/token", "").status() == 401
  })
}

test "the first admin isn't told that ADMIN_TOKEN has been replaced, since it can't be" {
  with_server(() => {
    expect is_refused(admin().post("/accounts/1/token", ""), "token_is_a_setting")
  })
}

test "whichever account is given a new token, only one of its tokens works" {
  with_server(() => {
    var holders: List<TestClient> = [admin()]
    for role in Role.all { holders.push(new_account(role.name, role.name)) }
    for at, holder in holders {
      var tokens: List<TestClient> = [holder]
      issued = admin().post("/accounts/{at + 1}/token", "")
      if issued.status() == 201 { tokens.push(with_token("new", issued.text_at("token"))) }

      statuses = tokens.map(client => client.get("/consignments").status())
      expect statuses.last() == 200 and statuses.count(status => status == 401) == tokens.size - 1
    }
  })
}
