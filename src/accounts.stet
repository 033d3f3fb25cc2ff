// Supervisors invite people, who then choose their own passwords. Nobody can join uninvited, since
// one person with two accounts could sign a substation off alone.
import error
import json { Json }
import server/account
import server/auth
import server/db { Tx }
import server/http { Anyone, NoLimit, Request, Response, Staff }
import server/members
import server/members_sql
import server/password_reset
import server/tables
import server/verbs { Verbs }
import ./access { Role }
import ./database { logins }
import ./store

pub fn add_routes(edit router: http.Router<Text>) {
  claim before store.update(_, _, change) { change is :void_unless_signed_off(_) }

  // A code is never stored, so a retry can't be sent the same one. It gets a new one.
  router.change("POST /accounts", invite, key: :ignored)
  router.with(members.slow, group => group.write("POST /join", join))
  router.read("GET /accounts", list_accounts)
  router.change("POST /accounts/:id/disable", disable)
  router.change("POST /accounts/:id/enable", enable)
}

pub data Account is Json { id: Text, name: Text, role: Role, is_invited: Bool, is_disabled: Bool }

pub fn account_of(member: members.Member) -> Account {
  Account {
    id: member.id,
    name: member.name,
    role: Role.all.get(member.role) else panic("only a Role's number is ever stored"),
    is_invited: member.invited,
    is_disabled: member.disabled,
  }
}

// Who made each invitation that can still be used.
type OpenInvitations {}
OpenInvitations is tables.Shared { name = "open_invitation" }

pub fn open_invitation(edit tx: Tx, invitee_id: Str, inviter_id: Str) {
  tx.execute("""
    insert into {OpenInvitations.rows()} (invitee_id, inviter_id) values ({invitee_id}, {inviter_id})
    on conflict (invitee_id) do update set inviter_id = excluded.inviter_id
    """)
}

pub fn use_invitation(edit tx: Tx, invitee_id: Str) {
  _ = tx.execute_one<Text>("""
    delete from {OpenInvitations.rows()} where invitee_id = {invitee_id} returning invitee_id
    """)
    else fail error.forbidden("That invitation has ended.", code: "bad_code")
}

// Whoever has a tablet that was shown a code could come back by it. So call this after ending
// someone's sessions, which waits for any invitation that they have under way.
pub fn end_invitations_by(edit tx: Tx, inviter_id: Str) {
  tx.execute("delete from {OpenInvitations.rows()} where inviter_id = {inviter_id}")
}

// The library refuses most of these too, but doesn't say why.
fn check_name(name: Str) {
  code: error.Sentence = "bad_name"
  error.check(1 <= name.char_count() <= 100, "A name must have 1 to 100 characters.", code)
  error.check(name.size <= 254, "A name must fit in 254 bytes of UTF-8.", code)
  error.check(not name.has('/'), "A name can't have a slash.", code)
  error.check(name != "." and name != "..", "A name can't be just one or two dots.", code)
  error.check(name.trim() == name, "A name can't begin or end with a space.", code)
  error.check(not name.contains("  "), "A name can't have two spaces in a row.", code)
  error.check(
    account.is_visible_name(name),
    "A name can't have an invisible character or an unusual space.",
    code,
  )
}

data Invitation is Json { name: Text, role: Role }

fn invite(supervisor: Staff<Text>, edit tx: Tx, invitation: Invitation) -> Response {
  if invitation.role == :admin {
    fail error.forbidden("An admin can only be added in the server's settings.", code: "outranked")
  }

  check_name(invitation.name)
  (code, permission) = (auth.new_token(), members.as_staff(supervisor))
  member = password_reset.invite_by_hand(edit tx, invitation.name, code, permission, logins)
  members.set_role(edit tx, member.id, Int(invitation.role), permission, logins)
  open_invitation(edit tx, member.id, supervisor.id)
  http.json(201, json.object().put("id", member.id).finish()).with_token("code", code)
}

data Acceptance is Json { code: Text, password: account.Password }

fn join(_: Anyone<NoLimit>, request: Request, sent: Acceptance) -> Response {
  password_reset.finish(request, sent.code, sent.password, logins, (tx, member) => {
    use_invitation(edit tx, member.id)
    http.empty(204)
  })
}

data Accounts is Json { items: List<Account> }

fn list_accounts(_: Staff<Text>) -> Accounts {
  Accounts { items: members_sql.list().items.map(account_of) }
}

// An account is never removed, because readings and confirmations carry its name. The person may
// come back under another, so a confirmation of theirs mustn't be left waiting for its second.
fn disable(supervisor: Staff<Text>, edit tx: Tx, id: Str) {
  claim if succeeds {
    any store.void_waiting_confirmations(_, whose) returned _ { whose == id }
  }

  // This comes first, since it waits for any request that they have under way.
  members.disable(edit tx, id, members.as_staff(supervisor), logins)
  end_invitations_by(edit tx, id)
  store.void_waiting_confirmations(edit tx, id)
}

fn enable(supervisor: Staff<Text>, edit tx: Tx, id: Str) {
  members.enable(edit tx, id, members.as_staff(supervisor), logins)
}
