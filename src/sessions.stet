// Signing in on a tablet.
import json
import server/http { Anyone, NoLimit, Request, Response }
import server/members
import server/verbs { Verbs }
import ./accounts { account_of }
import ./database { logins }

pub fn add_routes(edit router: http.Router<Text>) {
  router.with(members.slow, group => group.write("POST /login", log_in))
}

// The library slows down someone who is guessing passwords.
fn log_in(_: Anyone<NoLimit>, request: Request) -> Response {
  members.log_in(
    request,
    members.login_in(request, "name"),
    logins,
    (_, member) => signed_in_as(member),
  )
}

// The library adds the session's token.
fn signed_in_as(member: members.Member) -> Response {
  http.json(200, json.encode(account_of(member)))
}
