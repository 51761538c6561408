import keys
import server/scenarios { anonymous }
import ./scenes { new_user, admin, test_keys, with_server }

with scenarios, Keys, keys.KeyChecks = test_keys()

test "only an admin hands out tokens, and a new token ends the last one" {
  with_server(() => {
    ann = new_user("ann", each("lessor", "technician", "finance"))
    expect anonymous().post("/accounts/2/token", "").status() == 401
    expect ann.post("/accounts/2/token", "").status() == 403
    expect ann.post("/accounts", `{"name":"bo","role":"admin"}`).status() == 403
    expect admin().post("/accounts/2/token", "").status() == 201
    expect ann.post("/accounts/2/token", "").status() == 401
  })
}
