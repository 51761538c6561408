import keys
import server/scenarios { anonymous }
import ./scenes {
  admin, is_refused, is_saved, new_user, test_keys, with_people, with_server, with_token,
}

with scenarios, Keys, keys.KeyChecks = test_keys()

test "only an admin hands out tokens, and a new token ends the last one" {
  with_server(() => {
    ann = new_user("ann", each("lessor", "technician", "finance"))
    expect anonymous().post("/accounts/2/token", "").status() == 401
    expect ann.post("/accounts/2/token", "").status() == 403
    expect ann.post("/accounts", `{"name":"bo","role":"admin"}`).status() == 403
    expect admin().post("/accounts/2/token", "").status() == 201
    expect ann.post("/accounts/2/token", "").status() == 401
  })
}

test "the first admin isn't given a token, since that wouldn't end the one in ADMIN_TOKEN" {
  with_server(() => {
    expect is_refused(admin().post("/accounts/1/token", ""), "token_is_a_setting")
  })
}

test "a token that's already stored for the first admin doesn't sign in" {
  with_server(() => {
    ann = new_user("ann", "admin")
    expect is_saved("delete from account where id = 1") and is_saved("update account set id = 1")
    expect ann.get("/leases").status() == 401
  })
}

test "an admin lists each account's id, name and role, a page at a time" {
  with_people(people => {
    accounts = [
      `{"id":1,"name":"admin","role":"admin"}`,
      `{"id":2,"name":"fay","role":"finance"}`,
      `{"id":3,"name":"tom","role":"technician"}`,
      `{"id":4,"name":"lee","role":"lessor"}`,
    ]

    expect admin().get("/accounts").json_at("items") == "[{accounts.join(",")}]"

    first = admin().get("/accounts?limit=2")
    second = admin().get("/accounts?limit=2&after={first.text_at("next")}")
    expect first.json_at("items") == "[{accounts[..2].join(",")}]"
    expect second.json_at("items") == "[{accounts[2..].join(",")}]"

    for client in [people.finance, people.technician, people.lessor] {
      expect client.get("/accounts").status() == 403
    }
  })
}

data ListedAccount is Json { id: Int, name: Text, role: Role }
data Listing is Json { items: List<ListedAccount>, next: Text? }

// It fails on any field that an account shouldn't show.
fn list_all(limit: Int) -> List<ListedAccount> {
  var accounts = List<ListedAccount>(), after = ""
  loop {
    page = json.decode_strict<Listing>(admin().get("/accounts?limit={limit}&after={after}").body)
    accounts.extend(page.items)
    after = page.next else return accounts
  }
}

type PageSize = Int where 1 <= it <= 8

test "from the list alone, an admin can end anyone's access" (roles: [Role; 5], limit: PageSize) {
  with_server(() => {
    clients = List.filled_by(roles.size, at => new_user("user-{9 - at}", roles[at].name))
    listed = list_all(limit)
    expect listed.size == 1 + roles.size and listed.map(account => account.id).is_sorted()
    for at, client in clients {
      account = listed.first_where(each => each.name == "user-{9 - at}") else panic("it's listed")
      expect account.role == roles[at]
      expect client.get("/accounts").status() == if roles[at] is :admin { 200 } else { 403 }
      expect admin().post("/accounts/{account.id}/token", "").status() == 201
      expect client.get("/accounts").status() == 401
    }
  })
}

type AccountId = Int where 1 <= it <= 5

test "whichever tokens are replaced, just each account's latest signs in" (ids: [AccountId; 6]) {
  with_server(() => {
    var latest: List<scenarios.TestClient> = [admin()], ended = List<scenarios.TestClient>()
    for role in Role.all { latest.push(new_user(role.name, role.name)) }

    for id in List.filled_by(5, at => at + 1) + ids.map(id => Int(id)) {
      reply = latest[4].post("/accounts/{id}/token", "")  // That's the second admin.
      if reply.status() == 201 {
        ended.push(replace(edit latest[id - 1], with_token("user-{id}", reply.text_at("token"))))
      } else {
        expect id == 1
      }

      for client in latest { expect client.get("/leases").status() is 200 | 403 }
      for client in ended { expect client.get("/leases").status() == 401 }
    }
  })
}
