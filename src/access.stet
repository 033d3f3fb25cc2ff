// Who is calling, and in which role.
import codec
import error
import json { Json }
import server/auth
import server/http
import server/members_sql
import server/verbs
import ./database { logins }

// In order of rank, since the library stores a role as its number. An admin is a supervisor who can
// also manage supervisors' accounts.
pub type Role = technician | supervisor | admin
pub Role is Json

pub fn sign_in(request: http.SignInRequest) -> auth.SignIn<Text> {
  // A busy server takes turns among tenants. Each session is one, and not each account, or a lost
  // tablet's backlog would hold up the request that ends it.
  members_sql.identify_caller(request, logins).limit_by_tenant(id => "{id}-{session_mark(request)}")
}

// Tells a person's sessions apart. It may be logged, so it's only the start of the token's hash.
fn session_mark(request: http.SignInRequest) -> Text {
  token = request.bearer() else panic("a session's token is only taken as a bearer's")
  codec.hex(token.hash()[..4])
}

// A caller who may measure and confirm. Supervisors may not, since they set the design values. So
// this asks for the exact role, where a supervisor's route takes `http.Staff`.
pub check Technician { pub readonly id: Text }

pub Technician is verbs.Caller<Text> {
  checks = ["technician"]

  fn admit(take by: http.SignedIn<Text>, _given: (), edit _tx: verbs.NoDatabase) -> Technician {
    if by.role != Int(Role.technician) { fail error.forbidden("Only a technician can do that.") }
    Technician { id: by.id }
  }
}
