// Signing in on a tablet, and ending the sessions on other tablets.
import json { Json }
import server/account
import server/db
import server/http { Anyone, NoLimit, Request, Response, SignedIn }
import server/members { SessionInfo }
import server/members_sql
import server/rules
import server/verbs { Verbs }
import ./accounts { account_of, end_invitations_by }
import ./database { logins }

pub fn add_routes(edit router: http.Router<Text>) {
  router.with(members.slow, group => {
    group.write("POST /login", log_in)
    group.write("POST /password", change_password)
  })

  router.write("POST /logout", log_out)
  router.read("GET /sessions", list_sessions)
  router.write("DELETE /sessions/others", end_other_sessions)
}

// The library slows down someone who is guessing passwords.
fn log_in(_: Anyone<NoLimit>, request: Request) -> Response {
  login = members.login_in(request, "name")
  members.log_in(request, login, logins, (_, member) => signed_in_as(member))
}

// The library adds the session's token.
fn signed_in_as(member: members.Member) -> Response {
  http.json(200, json.encode(account_of(member)))
}

data NewPassword is Json { old_password: account.Password, password: account.Password }

// This ends all of the caller's sessions, and begins a new one.
fn change_password(caller: SignedIn<Text>, request: Request, sent: NewPassword) -> Response {
  members.new_password(request, caller, sent.old_password, sent.password, logins, (tx, member) => {
    end_invitations_by(edit tx, member.id)
    signed_in_as(member)
  })
}

fn log_out(caller: SignedIn<Text>, request: Request) -> Response {
  members.log_out(request, caller, logins)
}

data Sessions is Json { items: List<SessionInfo> }

fn list_sessions(caller: SignedIn<Text>, request: Request) -> Sessions {
  Sessions { items: members_sql.list_sessions(request, rules.caller(caller), logins) }
}

// Only a password begins a session, so a lost tablet can't add one after they've been listed.
fn end_other_sessions(caller: SignedIn<Text>, request: Request) {
  others = list_sessions(caller, request).items.filter(session => not session.is_current)
  db.transaction(tx => {
    for other in others { members.end_session(edit tx, caller.id, other.id, logins) }
    end_invitations_by(edit tx, caller.id)
  })
}
