// Who is calling, and in which role.
import json { Json }
import server/auth
import server/http
import server/members_sql
import ./database { logins }

// In order of rank, since the library stores a role as its number. An admin is a supervisor who can
// also manage supervisors' accounts.
pub type Role = technician | supervisor | admin
pub Role is Json

pub fn sign_in(request: http.SignInRequest) -> auth.SignIn<Text> {
  members_sql.identify_caller(request, logins)
}
