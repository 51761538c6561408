import keys
import server/scenarios { anonymous }
import ./scenes { admin, is_refused, new_user, test_keys, with_server }

with scenarios, Keys, keys.KeyChecks = test_keys()

test "only an admin hands out tokens, and a new token ends the last one" {
  with_server(() => {
    ann = new_user("ann", each("lessor", "technician", "finance"))
    expect anonymous().post("/accounts/2/token", "").status() == 401
    expect ann.post("/accounts/2/token", "").status() == 403
    expect ann.post("/accounts", `{"name":"bo","role":"admin"}`).status() == 403
    expect admin().post("/accounts/2/token", "").status() == 201
    expect ann.post("/accounts/2/token", "").status() == 401
  })
}

test "the first admin isn't given a token, since that wouldn't end the one in ADMIN_TOKEN" {
  with_server(() => {
    expect is_refused(admin().post("/accounts/1/token", ""), "token_is_a_setting")
  })
}
