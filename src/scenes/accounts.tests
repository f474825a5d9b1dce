// Adding accounts, and their tokens.
import json
import keys
import keys
import server/scenarios { anonymous }
import ./helpers { add_account, admin, with_server }

with scenarios
with Keys, keys.KeyChecks = helpers.test_keys()

test "only the admin hands out tokens, and a new token ends the last one" {
  with_server(() => {
    (ann, mo) = (add_account("ann"), add_account("mo", :moderator))
    expect anonymous().post("/accounts/2/token", "").status() == 401
    expect ann.post("/accounts/2/token", "").status() == 403
    expect mo.post("/accounts/2/token", "").status() == 403
    expect admin().post("/accounts/2/token", "").status() == 201
    expect ann.post("/accounts/2/token", "").status() == 401
  })
}

test "no stored token is an admin's" {
  with_server(() => {
    expect admin().post("/accounts", `{"name":"eve","role":"admin"}`).status() == 400
    expect admin().post("/accounts/1/token", "").status() == 404
  })
}

test "a name has 1 to 100 characters, however many bytes those take" {
  with_server(() => {
    for (count, status) in [(100, 201), (101, 400), (0, 400)] {
      body = json.object().text("name", "é".repeat(count)).text("role", "creator").finish()
      expect admin().post("/accounts", body).status() == status
    }
  })
}
