// Who is calling: a moderator, or the mail server that hands us the list's incoming mail.
import keys
import server/auth
import server/config
import server/http
import server/members_sql
import ./moderators

// The mail server's token only opens routes that list its kind, and those are shut to moderators.
pub const mail_server: auth.Kind = "mail_server"

pub fn read_inbound_token() -> keys.Key {
  token = Keys.get("INBOUND_TOKEN") else fail config.invalid("INBOUND_TOKEN", "it isn't set")
  if not keys.has_min_size(token, 16) {
    fail config.invalid("INBOUND_TOKEN", "it's under 16 bytes, so it could be guessed")
  }

  token
}

pub fn sign_in(request: http.SignInRequest, inbound_token: keys.Key) -> auth.SignIn<Text> {
  proof = auth.verify_key("INBOUND_TOKEN", request.bearer(), inbound_token) catch e {
    return auth.key_unavailable(e)
  }

  if proof is none {
    return members_sql.identify_caller(request, moderators.accounts)
  }

  auth.restrict_to_routes_of_kind(mail_server, auth.by_proof(proof, 0))
}
