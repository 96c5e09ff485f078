import keys { FakeKeys }
import server/scenarios { anonymous }
import ./helpers { credentials, with_server }

with scenarios, Keys, KeyChecks = FakeKeys.with_keys([("DATABASE_URL", "".bytes)])

test "the admin logs in with their password, and no other" {
  with_server(() => {
    expect anonymous().post("/login", credentials("admin")).status() == 200
    expect anonymous().post("/login", credentials("admin", "a wrong guess")).status() == 401
    expect anonymous().post("/login", credentials("nobody")).status() == 401
  })
}
