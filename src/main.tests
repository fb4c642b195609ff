import server/scenarios { anonymous }
import ./scenes { new_account, admin, with_server }

with scenarios

test "only an admin hands out tokens, and a new token ends the last one" {
  with_server(() => {
    dee = new_account("dee", "dispatcher")
    expect anonymous().post("/accounts/2/token", "").status() == 401
    expect dee.post("/accounts/2/token", "").status() == 403
    expect dee.post("/accounts", `{"name":"eve","role":"admin"}`).status() == 403
    expect admin().post("/accounts/2/token", "").status() == 201
    expect dee.post("/accounts/2/token", "").status() == 401
  })
}
