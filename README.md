# Valve Commissioning Log

An HTTP service on Postgres. Technicians record the pressure drop and flow at each balancing valve of a district heating substation, and the service derives the valve's Kv and compares it with the design value. Once two different technicians have confirmed that every valve is within tolerance, apart from any that a supervisor has withdrawn, the substation is signed off, and supervisors can download its record as CSV. Every sign-off is kept, with its sheet, even once a change has reopened it. NOTES.md has the rules that must always hold, and the smaller ones.

## Running it
`stet build` writes the program to tmp/main. It needs Postgres 14 or later, and creates its own tables.

    export ADMIN_NAME=root ADMIN_PASSWORD='choose a long one'
    DATABASE_URL=postgres://user:password@localhost/valves tmp/main

It listens on 127.0.0.1:8080, unless HOST and PORT say otherwise. When you deploy it, put it behind a proxy with TLS, list its names in HOSTS, and set `STET_BEHIND_PROXY=https`. Without that, all clients count as one, so a stranger's wrong passwords can keep someone from logging in. Any number of copies can share a database.

When you upgrade, stop all copies of the older build first. One that's still serving could make the upgrade fail, take a late retry for a new reading, or put a new name on an old sheet, and may get a 500 for a sign-off. It can't start on the upgraded database. If it didn't keep sign-offs, a substation that's signed off at the upgrade gets sign-off 1.

This commissions a substation, from another shell with the same two `ADMIN_` settings:

```sh
api() { curl -s "127.0.0.1:8080$2" -H "Authorization: Bearer $1" ${3:+--json "$3"}; }
field() { python3 -c "import json, sys; print(json.load(sys.stdin)['$1'])"; }
log_in() { api '' /login "{\"name\": \"$1\", \"password\": \"$2\"}" | field token; }
hire() {
  code=$(api "$admin" /accounts "{\"name\": \"$1\", \"role\": \"technician\"}" | field code)
  api '' /join "{\"code\": \"$code\", \"password\": \"$2\"}" && log_in "$1" "$2"
}

admin=$(log_in "$ADMIN_NAME" "$ADMIN_PASSWORD")
ann=$(hire ann 'only Ann knows this') bo=$(hire bo 'only Bo knows this')
api "$admin" /substations '{"name": "Mill Lane"}'
api "$admin" /substations/1/valves '{"tag": "BV-1", "design_kv": 2.5, "tolerance_permille": 100}'
api "$ann" /substations/1/valves/1/readings '{"pressure_drop_pa": 10000, "flow_lph": 800}'
api "$ann" /substations/1
api "$ann" /substations/1/confirmations '{"revision": 2}'
api "$bo" /substations/1/confirmations '{"revision": 2}'
api "$admin" /substations/1/record.csv
```

## Backing up and restoring
Take a backup at any time, even while the service runs. It has the hashes of people's passwords, so keep it private.

```sh
pg_dump --format=custom --file=valves.dump "$DATABASE_URL"
```

A backup still has the sessions and invitation codes that were ended after it. To restore it so that none of them works:

1. Stop every copy of the service, and keep people out at the proxy until step 5 is done.
2. Create an empty database that the service's user owns, as with `createdb --owner=user restored`, and set DATABASE_URL to it.
3. Run both of these. The second marks the data as a copy, and has to be run after any other kind of restore too, such as from a disk's snapshot. Without it, a lost tablet gets back in.

```sh
pg_restore --single-transaction --no-owner --dbname="$DATABASE_URL" valves.dump
psql "$DATABASE_URL" -c "update public.st_origin set is_copy = true"
```

4. Once that has printed `UPDATE 1`, start the service on the new database. That first start ends every session and every invitation code. People log in again, with the passwords that they had at the backup.
5. Disable again everyone who was disabled after the backup, since until then they can log in.

The rest of what happened after the backup is lost too, and has to be redone:
- Whoever changed their password since has to change it again at once, because the old one works.
- Enable again those who were enabled since, and add again any newer admin. Invite again everyone who hadn't joined at the backup.
- Enter again the later substations, renames, valves, corrections, removals, withdrawals, readings and confirmations. A retry of a reading that was lost is a new reading.
- Ids, revisions and sign-offs' numbers from after the backup are given out again. So have tablets drop the requests that they still hold and load each substation afresh, and set aside the sheets of later sign-offs.

## Routes
Bodies are JSON, and the token from `/login` goes in `Authorization: Bearer`. A session lasts 12 hours, or 2 if it's idle. The roles are `technician`, `supervisor` and `admin`. An admin is a supervisor who can also disable supervisors. Admins aren't invited: to add one, start the server with a new ADMIN_NAME. Only technicians measure and confirm.

| Route | Who | Body | What it does |
|-|-|-|-|
| `POST /join` | Anyone | `code`, `password` | Accepts an invitation, once and within a week |
| `POST /login` | Anyone | `name`, `password` | Returns a `token` |
| `POST /logout` | Signed in | | Ends this session |
| `POST /password` | Signed in | `old_password`, `password` | Ends all your sessions, and returns a new `token` |
| `GET /sessions` | Signed in | | Lists your sessions |
| `DELETE /sessions/others` | Signed in | | Ends all of them but this one, as for a lost tablet |
| `GET /substations` | Signed in | | Lists them by name, each with its `status`. `?status=` lists only those that have it |
| `GET /substations/:id` | Signed in | | Shows its valves, latest readings, confirmations and `revision` |
| `GET /substations/:id/readings` | Signed in | | Lists every reading, oldest first |
| `GET /substations/:id/corrections` | Signed in | | Lists every correction of a valve, oldest first |
| `POST /substations/:id/valves/:valve_id/readings` | Technician | `pressure_drop_pa`, `flow_lph` | Records a reading. It voids all confirmations, even after the sign-off |
| `POST /substations/:id/confirmations` | Technician | `revision` | Confirms the revision that you were shown. The second technician's signs it off, and is told the `sign_off`'s number |
| `GET /substations/:id/record.csv` | Supervisor | | Downloads the record, with the substation's present name, while it's signed off |
| `GET /substations/:id/sign-offs` | Signed in | | Lists its sign-offs, oldest first, each with `number`, `revision`, `confirmations` and any `reopened` |
| `GET /substations/:id/sign-offs/:number/record.csv` | Supervisor | | Downloads the record as it was at that sign-off, even if that's been reopened or the substation renamed |
| `GET /substations/:id/sign-offs/:number/changes` | Signed in | | Gives the current `revision`, and the `valves` that differ from that sign-off, each as it `was` and is `now`. One that's been added has no `was` |
| `POST /substations` | Supervisor | `name` | Adds a substation |
| `PUT /substations/:id` | Supervisor | `name` | Renames a substation. It makes no new revision, and voids no confirmation |
| `POST /substations/:id/valves` | Supervisor | `tag`, `design_kv`, `tolerance_permille` | Adds a valve |
| `PUT /substations/:id/valves/:valve_id` | Supervisor | The same | Corrects a valve, and keeps who changed what |
| `DELETE /substations/:id/valves/:valve_id` | Supervisor | | Removes a valve that has never been measured |
| `POST /substations/:id/valves/:valve_id/withdraw` | Supervisor | `reason` | Withdraws a valve that was measured by mistake, for good. It then needn't pass, and it voids all confirmations, even after the sign-off |
| `POST /accounts` | Supervisor | `name`, `role` | Returns an invitation's `code`, for a technician or a supervisor |
| `GET /accounts` | Supervisor | | Lists everyone |
| `POST /accounts/:id/disable`, `/enable` | Supervisor | | Shuts out someone of a lower role, or lets them back in. Disabling voids their confirmations that are waiting for a second |
| `GET /healthz` | Anyone | | Says that the server is up |

- The lists of substations, readings, corrections and sign-offs come 100 at a time. Pass a page's `next` as `?after=`.
- A `status` is `open` if the substation has no kept sign-off, `signed_off` if its last one stands, and otherwise `reopened`.
- The change that voids a sign-off gives it `reopened`, which has `by`, `at`, `valve_id` and a `cause`: `reading`, `addition`, `correction` or `withdrawal`.
- A correction has the `revision` that it made, `valve_id`, `supervisor`, `corrected_at`, and `was` and `now`, which both have `tag`, `design_kv` and `tolerance_permille`. It stays if its valve is removed or withdrawn. A refusal, or a correction that changes nothing, isn't listed.
- Send an `Idempotency-Key` header with a reading, so that a retry isn't a second reading, which would void confirmations again. Once a reading is accepted under a key, your retry gets the first reply and changes nothing, however late and from any of your sessions. A different reading under that key is always a 409 with `key_reused`. Keys are each person's own, and a refusal uses none up.
- A refusal is `{"error": …}`, and a 409 has a `code`. For a confirmation that's `stale`, `already_confirmed`, `signed_off` or `not_balanced`. For a withdrawal it's `not_measured` or `withdrawn`, which a reading or a correction at a withdrawn valve gets too. For another substation's name it's `name_taken`.
- A withdrawn valve is still shown, with `withdrawn`, which has `supervisor`, `withdrawn_at` and `reason`. It keeps its row in the record, where those are the last three columns.
- A pressure drop is 1 to 10,000,000 Pa, and a flow 0 to 10,000,000 l/h. A design Kv is 0.001 to 100,000, with three places at most, and a tolerance 0 to 1000‰. A substation has up to 1,000 valves, counting withdrawn ones.
- A substation's name, a tag or a reason has 1 to 100 characters, on one line and with no space around them. It's a 400 that says what's wrong if it has an invisible character, an unusual space such as U+00A0 or two spaces in a row, or isn't in Unicode's composed form (NFC).
- An invited person's name has 1 to 100 characters, and has to fit in 254 bytes of UTF-8, as 84 Chinese characters do. It can't have a slash, an invisible character, an unusual space, a space at either end or two in a row, or be just `.` or `..`. Each refusal is a 400 with the code `bad_name`, and says what's wrong. A name that differs from someone else's only in case, or in how its accents are composed, is the same name.

Kv is in m³/h at one bar: (flow in l/h ÷ 1000) ÷ √(pressure drop in Pa ÷ 100,000). It's shown to six places, with the last rounded away from the design value, so checking the printed figure by hand always gives the same verdict as the exact one.

## Limits
- Only a reading's key is kept for good. A key on another route lasts a day, and so does one that was used before the upgrade that keeps them. A later retry under such a key is a new request.
- A reading whose first arrival is late is dated then, and not when it was measured. So it becomes its valve's latest, even if someone has measured since.
- Corrections from before the upgrade that keeps them aren't known, so they aren't listed. No sheet shows corrections.
- A sheet doesn't say whether it still stands. Only the list of sign-offs tells that.
- A sign-off's sheet keeps the name that it was made with, even a misspelled one. For the new name, download the record. Earlier names aren't kept anywhere else.
- A substation that's renamed while you page through the list may be missed, or come twice.
- A substation that was reopened before the upgrade that keeps sign-offs had lost its confirmations, so it has no sign-off from then, and is `open`.
- Letters that look alike across alphabets, such as a Latin and a Cyrillic E, still differ, so two names or tags can look the same. So can Persian or Indic words that differ by a joiner (U+200C or U+200D), which those need.
- Names, tags and reasons that were stored before these rules stay as they are, so one of them may look like another, or like a new one.
- The service can't tell that two enabled accounts are one person, so supervisors are trusted. Disable the old account before you invite someone again, and don't enable it while they have the new one.
- An admin can't be disabled or removed, so keep that account for managing supervisors, and do other work as a supervisor.
- The record marks a tag such as 1-2 or 007 with a ' to keep it as text, but not one such as SEP-1 or MAR12, which a spreadsheet may show as a date.

## What's proved, and what's tested
**Proved of the rules that change a substation,** for every input:
- The tolerance verdict is the spec's rule applied to the exact Kv, and the Kv that's shown is less than a millionth from the exact one.
- A substation counts as signed off just when two different technicians' confirmations stand.
- A substation is balanced when it has valves that aren't withdrawn, and each of those is measured and within tolerance. No change leaves a confirmation standing on one that isn't balanced.
- A confirmation is accepted just when the substation is balanced, the revision is the current one, and it's the first confirmation or another technician's second. It adds that technician's name and no other.
- A reading is accepted just when its valve is there and isn't withdrawn, and becomes that valve's latest. Neither a reading nor a confirmation changes any design value.
- A valve is added just when there's room and its tag is free, corrected just when it exists, isn't withdrawn and isn't given another's tag, and removed just when it exists and has never been measured. What was sent is what's kept, and no other valve changes. A withdrawn valve's tag counts as free.
- A valve is withdrawn just when it exists, has been measured and isn't withdrawn already. No other change withdraws one, and none alters a withdrawal, or that valve's design values or reading.
- A rename leaves the name that was sent, and changes nothing else: no valve, reading, withdrawal, confirmation or revision. No other change alters the name.
- Every reading, withdrawal and other change to the valves makes a new revision and voids all confirmations. Nothing else makes a revision, and a refusal changes nothing.
- The only other way to lose a confirmation is the voiding that's done when its technician is disabled. That removes it if it's still waiting for a second, leaves a sign-off as it was, and touches nothing else.
- The count of sign-offs, which numbers them, goes up by one just when the substation becomes signed off.

**Proved of the routes:**
- A change to a substation follows the rules above, with the name, figures, valve, reason or revision that the request gave, and just its result is sent to be saved. Adding a new substation is only tested.
- A reading is never accepted without being sent to the log of readings.
- A reading is only recorded under a key that was looked for and not found, and that key is then sent to be kept, with the reply. Taking the key from the request, and finding it again, are only tested.
- One correction is sent to be kept just when a change alters a valve's tag or design values. It has the values before and after, the supervisor, the time and the revision that it made. Saving and listing it are only tested.
- A reading or a confirmation is made under the account of the signed-in caller, whose role is technician. A valve is added, corrected or withdrawn under its caller's account too.
- One sign-off is sent to be kept just when a change signs the substation off, and the reply has its number. The last sign-off is sent to be marked as reopened just when a change voids it. What's copied into a sign-off, and what a reopening says, are only tested.
- Disabling an account always searches for its waiting confirmations, and a request only does that voiding for an account that it has disabled. That the search finds them all, and each is then voided, is only tested.
- Only routes that ask for a supervisor can rename a substation, change a valve or make a sheet.
- The record is given just when the substation is signed off, and a sign-off's sheet is made from the sign-off that was asked for. What's in their cells is only tested.
- The changes since a sign-off list each valve that's shown differently now, or that was found to have been read since, and no other. Finding those readings, and the entries' order, are only tested.
- No route sets anyone's role to admin.
- A substation that's shown is loaded from one snapshot of the database. It's shown with its name, its revision and whether it's signed off, and each valve with its design values, latest figures, derived Kv, exact verdict and any withdrawal's reason.

Who is shown as having measured, confirmed or withdrawn, and when a confirmation is shown as made, are only tested.

These proofs stop at the SQL and at the server library. They don't show that the database saves and loads the right rows, that its locks and snapshots work, that sign-in found the right person and role, which roles the library counts as a supervisor's, or how a reply is written out. The compiler checks that the program's own writes to the database, apart from the library's, are all in the functions that src/main.stet lists.

**Checked as it runs.** The program saves no substation with a confirmation unless all its valves pass or are withdrawn. The database also refuses any commit, even another program's, that would:
- give two substations the same name
- leave a confirmation over no valves, an unmeasured one or one out of tolerance, which it works out for itself, leaving out those that are withdrawn
- leave a disabled technician's confirmation waiting, or add a confirmation when either technician is disabled
- leave more than two confirmations or two in one name, or alter one
- add a reading, or correct or withdraw a valve, while a confirmation stays, or lower a revision
- alter or delete a withdrawal, alter or measure a withdrawn valve, or give a valve the tag of one that isn't withdrawn
- alter or delete a logged reading, or leave a valve's latest reading different from its last in the log
- change a valve's tag or design values without a correction at that revision that has both the old and the new, or alter or delete a correction
- keep one technician's key for two readings, or alter or delete a kept key
- leave a substation signed off without a sign-off that stands, with that revision and those two confirmations, or leave one standing when it isn't signed off
- add a sign-off out of turn, or with another name, or other valves or figures, than the substation's
- alter or delete a sign-off or a reopening, or delete the account of someone who signed.

It doesn't stop another program from renaming an account, which would change that person's name on every kept sheet.

**Only tested:**
- Locking, loading and saving, including races, crashes and retries. That what's loaded for showing is what the last change saved, and that a download which races other changes is one whole record or is refused.
- That a reading's key is found again, and its retry gets the first reply, after races, crashes, restarts and years.
- Which names, tags and reasons are refused, and that older ones still work after an upgrade.
- That a rename is refused with `name_taken` just when another substation has the name, including when it races another rename or an addition.
- That readings, confirmations, corrections and withdrawals are dated in the order that they were saved.
- That a disabling which races a confirmation comes wholly before or after it, and that an upgrade voids the waiting confirmations of those who were disabled already.
- Sign-in, roles, accounts, invitations and their ending, and the limits on sessions. A lost tablet is tried on every route that needs a session, and its readings and confirmations before, during and after its ending. A backlog of its readings doesn't put that ending off.
- The sheet's cells, including withdrawals, the lists of readings and corrections, and the people and confirmations that a substation is shown with. A plain model of the spec is compared with all of those.
- That a sign-off's sheet has the bytes that the record had then, whatever is changed or renamed later, and the list of sign-offs, each `reopened` and the statuses. The model is compared with those too. A sheet is made afresh from the kept figures, so a test holds two that an earlier build gave, byte for byte, and checks them after an upgrade.
- The commands above for a backup and a restore, which test/restore.py reads from this page and runs.
- The largest substation, of 1,000 valves, through two real copies at once. slow/largest_substation.sh also corrects and withdraws all of them but one.
