// Moderators' accounts and sessions. Nobody signs up: an admin adds each of them.
import backoff
import json { Json }
import server/account
import server/db { Tx }
import server/http { Anyone, Created, NoLimit, Request, SignedIn, Staff }
import server/members
import server/members_sql
import server/verbs { Verbs }

pub const accounts: members_sql.Accounts = members_sql.Accounts {}

// Everyone who has an account is a moderator. An admin also manages the others' accounts, and those
// of earlier admins. `admin_role` is the first admin's, and the migration `rank_admins` gives each
// later one a higher role as they're added.
pub type Moderator = SignedIn<Text>
pub const admin_role = 1

// Each name is only ever added once, so this is safe to repeat if the database's connection breaks.
pub fn add_admin_from_settings() {
  backoff.retry(
    () => members.add_admin_from_env("ADMIN_NAME", "ADMIN_PASSWORD", accounts, role: admin_role),
    should_retry: e => e.status > 500,
  )
}

pub fn add_routes(edit router: http.Router<Text>) {
  router.with(members.slow, group => {
    group.write("POST /login", log_in)
    group.write("POST /password", change_password)
    group.write("POST /moderators", add_moderator)
  })

  router.write("POST /logout", log_out)
  router.read("GET /moderators", list_moderators)
  router.change("DELETE /moderators/:id", disable_moderator)
}

// The library slows down someone who guesses passwords.
fn log_in(_: Anyone<NoLimit>, request: Request) -> http.Response {
  members.log_in_by_name(request, accounts)
}

fn log_out(moderator: Moderator, request: Request) -> http.Response {
  members.log_out(request, moderator, accounts)
}

data Passwords is Json { old_password: account.Password, new_password: account.Password }

fn change_password(moderator: Moderator, request: Request, passwords: Passwords) -> http.Response {
  Passwords { old_password, new_password } = passwords
  members.new_password(request, moderator, old_password, new_password, accounts, (_, member) => {
    member.to_response()
  })
}

data Account is Json { id: Text, name: Text, is_admin: Bool, is_disabled: Bool }

fn account_of(member: members.Member) -> Account {
  Account {
    id: member.id,
    name: member.name,
    is_admin: member.role >= admin_role,
    is_disabled: member.disabled,
  }
}

data NewAccount is Json { name: Text, password: Text }

fn add_moderator(_: Staff<Text>, new: NewAccount) -> Created<Account> {
  hash = members.hash_password(new.password, accounts)
  added = db.transaction(tx => members.add_account(edit tx, new.name, hash, accounts).to_member())
  Created(account_of(added))
}

data AccountList is Json { items: List<Account> }

fn list_moderators(_: Moderator) -> AccountList {
  AccountList { items: members_sql.list().items.map(account_of) }
}

// The account is kept, since their decisions name it.
fn disable_moderator(admin: Staff<Text>, edit tx: Tx, id: Str) {
  members.disable(edit tx, id, members.as_staff(admin), accounts)
}
