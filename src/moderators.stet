// Moderators' accounts and sessions.
import server/http { Anyone, NoLimit, Request }
import server/members
import server/members_sql
import server/verbs { Verbs }

pub const accounts: members_sql.Accounts = members_sql.Accounts {}

// An admin is a moderator who also manages the others' accounts.
pub const admin_role = 1

pub fn add_routes(edit router: http.Router<Text>) {
  router.with(members.slow, group => group.write("POST /login", log_in))
}

// The library slows down someone who guesses passwords.
fn log_in(_: Anyone<NoLimit>, request: Request) -> http.Response {
  members.log_in_by_name(request, accounts)
}
