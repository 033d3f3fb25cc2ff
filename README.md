# Valve Commissioning Log

This is an HTTP service for the people who balance district heating substations. It keeps its data in Postgres.

A supervisor enters each substation's balancing valves, with their design values. Technicians record the pressure drop and flow at each valve, and the service derives its flow coefficient, Kv, and compares that with the design value. Once two different technicians have confirmed that every valve is within tolerance, apart from any that a supervisor has withdrawn, the substation is signed off. Supervisors can then download its record as a CSV sheet. A later reading or change to the valves reopens the substation, but every sign-off is kept, with its sheet.

## Running it
You need Postgres 14 or later, and a database in which the service can create its tables. These commands build it and start it, with an account for its first admin:

    stet build
    export ADMIN_NAME=root ADMIN_PASSWORD='choose a long one'
    DATABASE_URL=postgres://user:password@localhost/valves tmp/main

It listens on 127.0.0.1:8080, unless HOST and PORT say otherwise. When you deploy it, put it behind a proxy with TLS, list its names in HOSTS, and set `STET_BEHIND_PROXY=https`. Without that, all clients count as one, so a stranger's wrong passwords can keep someone from logging in. Any number of copies can share a database.

## Commissioning a substation
Run this example on an empty database, from another shell with the same two `ADMIN_` settings. It needs Python 3, and curl 7.82 or later. What each step prints is shown below it, though your times will differ.

First the admin logs in and invites two technicians, who choose their passwords and log in too. This prints nothing.

```sh
api() { curl -s -w '\n' "127.0.0.1:${PORT:-8080}$2" -H "Authorization: Bearer $1" ${3:+--json "$3"}; }
field() { python3 -c "import json, sys; print(json.load(sys.stdin)['$1'])"; }
log_in() { api '' /login "{\"name\": \"$1\", \"password\": \"$2\"}" | field token; }
hire() {
  code=$(api "$admin" /accounts "{\"name\": \"$1\", \"role\": \"technician\"}" | field code)
  api '' /join "{\"code\": \"$code\", \"password\": \"$2\"}" > /dev/null && log_in "$1" "$2"
}

admin=$(log_in "$ADMIN_NAME" "$ADMIN_PASSWORD")
ann=$(hire ann 'only Ann knows this') bo=$(hire bo 'only Bo knows this')
```

The admin, who is also a supervisor, enters a substation with one valve. Its Kv may be up to 100‰, or 10%, from 2.5.

```sh
api "$admin" /substations '{"name": "Mill Lane"}'
api "$admin" /substations/1/valves '{"tag": "BV-1", "design_kv": 2.5, "tolerance_permille": 100}'
```
```text
{"id":1}
{"id":1}
```

Ann measures the valve, and looks the substation over.

```sh
api "$ann" /substations/1/valves/1/readings '{"pressure_drop_pa": 10000, "flow_lph": 800}'
api "$ann" /substations/1
```
```text
{"derived_kv":2.529823,"is_within_tolerance":true}
{"id":1,"name":"Mill Lane","revision":2,"is_signed_off":false,"confirmations":[],"valves":[{"id":1,"tag":"BV-1","design_kv":2.500,"tolerance_permille":100,"is_within_tolerance":true,"reading":{"pressure_drop_pa":10000,"flow_lph":800,"derived_kv":2.529823,"technician":"ann","recorded_at":"2027-01-07T09:00:12.482913Z"}}]}
```

The `revision` goes up with each reading and each change to the valves. Ann and Bo each confirm the one that they were shown, and the second confirmation is the sign-off.

```sh
api "$ann" /substations/1/confirmations '{"revision": 2}'
api "$bo" /substations/1/confirmations '{"revision": 2}'
```
```text
{"is_signed_off":false}
{"is_signed_off":true,"sign_off":1}
```

The admin downloads the record.

```sh
api "$admin" /substations/1/record.csv
```
```text
Substation,Revision,Valve,Design Kv (m³/h),Tolerance (‰),Pressure drop (Pa),Flow (l/h),Derived Kv (m³/h),Measured by,Measured at,First confirmed by,First confirmed at,Second confirmed by,Second confirmed at,Withdrawn by,Withdrawn at,Withdrawn because
Mill Lane,2,BV-1,2.500,100,10000,800,2.529823,ann,2027-01-07T09:00:12.482913Z,ann,2027-01-07T09:01:30.107254Z,bo,2027-01-07T09:02:05.931846Z,,,
```

Kv is in m³/h at one bar: (flow in l/h ÷ 1000) ÷ √(pressure drop in Pa ÷ 100,000). It's shown to six places, with the last rounded away from the design value, so checking the printed figure by hand always gives the same verdict as the exact one.

## If you lose a tablet
Log in on another, and send `DELETE /sessions/others`. The lost tablet can then do nothing more, but whatever it had already saved stands.

If you're a supervisor, check `GET /accounts` afterwards. Your unused invitations have ended, but whoever had the tablet may have invited someone who has already joined. Have any account that you don't know disabled. You can disable a technician's yourself, and a supervisor's takes an admin.

## Routes
Bodies are JSON, and the token from `/login` goes in `Authorization: Bearer`. A session lasts 12 hours, or 2 if it's idle. The roles are `technician`, `supervisor` and `admin`. An admin is a supervisor who can also disable supervisors. Admins aren't invited: to add one, start the server with a new ADMIN_NAME. Only technicians measure and confirm. There are no teams, so everyone who is signed in sees every substation.

| Route | Who | Body | What it does |
|-|-|-|-|
| `POST /join` | Anyone | `code`, `password` | Accepts an invitation, once and within a week |
| `POST /login` | Anyone | `name`, `password` | Returns a `token` |
| `POST /logout` | Signed in | | Ends this session |
| `POST /password` | Signed in | `old_password`, `password` | Ends all your sessions, and returns a new `token` |
| `GET /sessions` | Signed in | | Lists your sessions |
| `DELETE /sessions/others` | Signed in | | Ends all of them but this one, as for a lost tablet |
| `GET /substations` | Signed in | | Lists them by name, each with its `status`. `?status=` lists only those that have it |
| `GET /substations/:id` | Signed in | | Shows its valves, latest readings, confirmations and `revision` |
| `GET /substations/:id/readings` | Signed in | | Lists every reading, oldest first |
| `GET /substations/:id/corrections` | Signed in | | Lists every correction of a valve, oldest first |
| `POST /substations/:id/valves/:valve_id/readings` | Technician | `pressure_drop_pa`, `flow_lph` | Records a reading. It voids all confirmations, even after the sign-off |
| `POST /substations/:id/confirmations` | Technician | `revision` | Confirms the revision that you were shown. The second technician's signs it off, and is told the `sign_off`'s number |
| `GET /substations/:id/record.csv` | Supervisor | | Downloads the record, with the substation's present name, while it's signed off |
| `GET /substations/:id/sign-offs` | Signed in | | Lists its sign-offs, oldest first, each with `number`, `revision`, `confirmations` and any `reopened` |
| `GET /substations/:id/sign-offs/:number/record.csv` | Supervisor | | Downloads the record as it was at that sign-off, even if that's been reopened or the substation renamed |
| `GET /substations/:id/sign-offs/:number/changes` | Signed in | | Gives the current `revision`, and the `valves` that differ from that sign-off, each as it `was` and is `now`. One that's been added has no `was` |
| `POST /substations` | Supervisor | `name` | Adds a substation |
| `PUT /substations/:id` | Supervisor | `name` | Renames a substation. It makes no new revision, and voids no confirmation |
| `POST /substations/:id/valves` | Supervisor | `tag`, `design_kv`, `tolerance_permille` | Adds a valve |
| `PUT /substations/:id/valves/:valve_id` | Supervisor | The same | Corrects a valve, and keeps who changed what |
| `DELETE /substations/:id/valves/:valve_id` | Supervisor | | Removes a valve that has never been measured |
| `POST /substations/:id/valves/:valve_id/withdraw` | Supervisor | `reason` | Withdraws a valve that was measured by mistake, for good. It then needn't pass, and it voids all confirmations, even after the sign-off |
| `POST /accounts` | Supervisor | `name`, `role` | Returns an invitation's `code`, for a technician or a supervisor |
| `GET /accounts` | Supervisor | | Lists everyone |
| `POST /accounts/:id/disable`, `/enable` | Supervisor | | Shuts out someone of a lower role, or lets them back in. Disabling voids their confirmations that are waiting for a second |
| `GET /healthz` | Anyone | | Says that the server is up |

- The lists of substations, readings, corrections and sign-offs come 100 at a time, or fewer if you give a `?limit=` from 1 to 100. To get the following page, pass this one's `next` as `?after=`. The last page has no `next`.
- A `status` is `open` if the substation has no kept sign-off, `signed_off` if its last one stands, and otherwise `reopened`.
- The change that voids a sign-off gives it `reopened`, which has `by`, `at`, `valve_id` and a `cause`: `reading`, `addition`, `correction` or `withdrawal`.
- A correction has the `revision` that it made, `valve_id`, `supervisor`, `corrected_at`, and `was` and `now`, which both have `tag`, `design_kv` and `tolerance_permille`. It stays if its valve is removed or withdrawn. A refusal, or a correction that changes nothing, isn't listed.
- Send an `Idempotency-Key` header with a reading, so that a retry isn't a second reading, which would void confirmations again. Once a reading is accepted under a key, your retry gets the first reply and changes nothing, however late and from any of your sessions. A different reading under that key is always a 409 with `key_reused`. Keys are each person's own, and a refusal uses none up.
- A refusal is `{"error": …}`, and a 409 has a `code`. For a confirmation that's `stale`, `already_confirmed`, `signed_off` or `not_balanced`. For a withdrawal it's `not_measured` or `withdrawn`, which a reading or a correction at a withdrawn valve gets too. For another substation's name it's `name_taken`.
- A withdrawn valve is still shown, with `withdrawn`, which has `supervisor`, `withdrawn_at` and `reason`. It keeps its row in the record, where those are the last three columns.
- A pressure drop is 1 to 10,000,000 Pa, and a flow 0 to 10,000,000 l/h. A design Kv is 0.001 to 100,000, with three places at most, and a tolerance 0 to 1000‰. A substation has up to 1,000 valves, counting withdrawn ones.
- A substation's name, a tag or a reason has 1 to 100 characters, on one line and with no space around them. It's a 400 that says what's wrong if it has an invisible character, an unusual space such as U+00A0 or two spaces in a row, or isn't in Unicode's composed form (NFC).
- An invited person's name has 1 to 100 characters, and has to fit in 254 bytes of UTF-8, as 84 Chinese characters do. It can't have a slash, an invisible character, an unusual space, a space at either end or two in a row, or be just `.` or `..`. Each refusal is a 400 with the code `bad_name`, and says what's wrong. A name that differs from someone else's only in case, or in how its accents are composed, is the same name.

NOTES.md has the rules that must always hold, and the smaller ones that this page leaves out.

## Limits
- Only a reading's key is kept for good. A key on another route lasts a day, and a later retry under it is a new request.
- A reading whose first arrival is late is dated then, and not when it was measured. So it becomes its valve's latest, even if someone has measured since.
- No sheet shows corrections.
- A sheet doesn't say whether it still stands. Only the list of sign-offs tells that.
- A sign-off's sheet keeps the name that it was made with, even a misspelled one. For the new name, download the record. Earlier names aren't kept anywhere else.
- A substation that's renamed while you page through the list may be missed, or come twice.
- Letters that look alike across alphabets, such as a Latin and a Cyrillic E, still differ, so two names or tags can look the same. So can Persian or Indic words that differ by a joiner (U+200C or U+200D), which those need.
- The service can't tell that two enabled accounts are one person, so supervisors are trusted. Disable the old account before you invite someone again, and don't enable it while they have the new one.
- An admin can't be disabled or removed, so keep that account for managing supervisors, and do other work as a supervisor.
- The record marks a tag such as 1-2 or 007 with a ' to keep it as text, but not one such as SEP-1 or MAR12, which a spreadsheet may show as a date.

## Backing up and restoring
Take a backup at any time, even while the service runs. It has the hashes of people's passwords, so keep it private.

```sh
pg_dump --format=custom --file=valves.dump "$DATABASE_URL"
```

A backup still has the sessions and invitation codes that were ended after it. To restore it so that none of them works:

1. Stop every copy of the service, and keep people out at the proxy until step 5 is done.
2. Create an empty database that the service's user owns, as with `createdb --owner=user restored`, and set DATABASE_URL to it.
3. Run both of these. The second marks the data as a copy, and has to be run after any other kind of restore too, such as from a disk's snapshot. Without it, a lost tablet gets back in.

```sh
pg_restore --single-transaction --no-owner --dbname="$DATABASE_URL" valves.dump
psql "$DATABASE_URL" -c "update public.st_origin set is_copy = true"
```

4. Once that has printed `UPDATE 1`, start the service on the new database. That first start ends every session and every invitation code. People log in again, with the passwords that they had at the backup.
5. Disable again everyone who was disabled after the backup, since until then they can log in.

The rest of what happened after the backup is lost too, and has to be redone:
- Whoever changed their password since has to change it again at once, because the old one works.
- Enable again those who were enabled since, and add again any newer admin. Invite again everyone who hadn't joined at the backup.
- Enter again the later substations, renames, valves, corrections, removals, withdrawals, readings and confirmations. A retry of a reading that was lost is a new reading.
- Ids, revisions and sign-offs' numbers from after the backup are given out again. So have tablets drop the requests that they still hold and load each substation afresh, and set aside the sheets of later sign-offs.

## Upgrading
Stop every copy of the older build, and then start the new one, which brings the tables up to date. An old copy that's still serving could make the upgrade fail, take a late retry for a new reading, or put a new name on an old sheet, and may get a 500 for a sign-off. Don't count on going back, since a build that kept less than this one can't start on the upgraded database.

Earlier builds kept less and refused less, so you may notice these things in a database that one of them wrote. None applies to a new database.
- If the old build didn't keep sign-offs, a substation that's signed off at the upgrade gets sign-off 1. One that had been reopened has no sign-off from then, and is `open`.
- If it didn't keep corrections, those that it made aren't known, so they aren't listed.
- If it didn't keep readings' keys for good, each key that it took lasts a day. A later retry under such a key is a new reading.
- If it left disabled technicians' confirmations waiting for a second, the upgrade voids those.
- If it took names, tags or reasons that would now be refused, they stay as they are. So one of them may look like another, or like a new one.

## What's proved, and what's only tested
What's *proved* holds for every input. What's *checked* is tested again at each commit by the database, which refuses even another program's write. What's *only tested* is tried on chosen and generated cases.

It's proved that every change to a substation follows the rules below, with the values that its request gave, and that just the result is sent to be saved. The compiler checks that the program's own writes are all in the functions that src/main.stet lists.

The proofs stop at the SQL and at the server library. They don't show that the database saves and loads the right rows, that its locks and snapshots work, that sign-in found the right person and role, which roles the library counts as a supervisor's, or how a reply is written out. Those are only tested, including under races, crashes and retries.

### A valve passes just when it's within tolerance
It's proved that the verdict is the spec's rule applied to the exact Kv, and that the Kv that's shown is less than a millionth from the exact one.

### A sign-off takes two technicians, and valves that pass
It's proved that a substation counts as signed off just when two different technicians' confirmations stand. A confirmation is accepted just when it's of the current revision, it's the first or another technician's second, and the substation is balanced. That means that it has valves that aren't withdrawn, and each of those is measured and within tolerance. A confirmation adds its own technician's name and no other, and no change leaves one standing on a substation that isn't balanced.

The database checks that there are at most two confirmations, in different names, and that none is altered. It works out for itself whether the substation is balanced, and the program checks that again at each save.

### Your name never stands under figures that you weren't shown
It's proved that every reading, withdrawal and other change to the valves makes a new revision and voids all confirmations. Nothing else makes a revision, and a change that's refused leaves the substation as it was.

It's also proved that a substation is loaded for showing from one snapshot. It's shown with its name, its revision and whether it's signed off, and each valve with its design values, latest figures, derived Kv, exact verdict and any withdrawal's reason.

The database checks that no confirmation outlasts a reading, a correction or a withdrawal, and that a revision never falls.

Who is shown as having measured, confirmed or withdrawn is only tested, and so is a confirmation's time. So is the rule that changes are dated in the order that they were saved.

### A reading is never lost, and a retry isn't a second reading
It's proved that a new reading is accepted just when its valve is there and isn't withdrawn. It becomes that valve's latest, with the figures that were sent, and is always sent to the log of readings. It's only recorded under a key that was looked for and not found, and that key is then sent to be kept, with the reply.

The database checks that no logged reading or kept key is altered or deleted, that a valve's latest reading is its last in the log, and that a technician's key never serves two readings.

Taking the key from the request, finding it again and giving a retry the first reply are only tested, after races, crashes, restarts and years. So is the list of readings.

### A valve's design values never change without a trace
It's proved that a valve is added just when there's room and its tag is free, and removed just when it exists and has never been measured. It's corrected just when it exists, isn't withdrawn and isn't given another's tag. A withdrawn valve's tag counts as free. The valve gets the values that were sent, and no other changes. Neither a reading nor a confirmation changes a design value.

It's also proved that one correction is sent to be kept just when a change alters a valve's tag or design values. It has the values before and after, the supervisor, the time and the revision that it made.

The database checks that no two valves in use at a substation have one tag, that a valve only changes with a correction that has both the old and the new values, and that no correction is altered or deleted.

The list of corrections is only tested.

### A withdrawal hides nothing
It's proved that a valve is withdrawn just when it exists, has been measured and isn't withdrawn already, and with the reason that was sent. No other change withdraws one, and none alters a withdrawal, or that valve's design values or reading.

The database checks that no withdrawal is altered or deleted, and that a withdrawn valve is neither altered nor measured.

How a sheet shows a withdrawal is only tested.

### Every sign-off is kept, with its sheet
It's proved that one sign-off, with the next number, is sent to be kept just when a change signs the substation off. The last one is sent to be marked as reopened just when a change voids it. The reply and the kept sign-off take their number from the saved substation, and the program checks on every change that this is signed off just when the change left it so.

It's also proved that the record is given just when the substation is signed off, and that a sign-off's sheet is made from the sign-off that was asked for. The changes since a sign-off list each valve that's shown differently now, or that was found to have been read since, and no other.

The database checks that a substation is signed off just while its last sign-off stands, with that revision and those two confirmations. A new sign-off has to be the next in turn, with the substation's own name, valves and figures. No sign-off or reopening can be altered or deleted, and nor can a signer's account be deleted. But another program could rename an account, which would change that person's name on every kept sheet.

What's copied into a sign-off, what a reopening says, the list of sign-offs and the statuses are only tested. So are finding the readings since a sign-off, the order of the changes, and a sheet's cells. The tests see that a download which races other changes is one whole record or is refused, and that a sign-off's sheet keeps its bytes through later changes, renames and upgrades.

### A rename changes only the name
It's proved that a rename leaves the name that was sent, and changes no valve, reading, withdrawal, confirmation or revision. No other change alters the name.

The database checks that no two substations have the same name.

Adding a substation, the refusal `name_taken`, and which names, tags and reasons are refused are only tested.

### People act only in their own name and role
It's proved that a reading or a confirmation is made under the account of the signed-in caller, whose role is technician. A valve is added, corrected or withdrawn under its caller's account too. Only routes that ask for a supervisor can rename a substation, change a valve or make a sheet, and no route sets anyone's role to admin.

Sign-in, accounts, invitations and the limits on sessions are only tested.

### A disabled technician's confirmation doesn't wait for a second
It's proved that disabling an account always searches for its waiting confirmations, and that a request only voids one in this way for an account that it has disabled. That voiding removes a confirmation that's still waiting, leaves a sign-off as it was, and touches nothing else. It's the only way to lose a confirmation without a new revision.

The database checks that no disabled technician's confirmation is left waiting, and that none is added while either technician is disabled.

That the search finds them all and each is voided, even when a confirmation races it, is only tested.

### A lost tablet can do nothing once it's ended
This is only tested. A lost tablet is tried on every route that needs a session, and its readings and confirmations are tried before, during and after its ending. A backlog of its readings doesn't put that ending off.

### Running the proofs and tests
Run `stet prove --thorough`, and then `stet test --thorough --scripts`. Besides the cases above, the tests compare the whole server with a plain model of the spec, and upgrade databases from earlier builds. The scripts in test/ run this page's example and its commands for a backup and a restore, and take a substation of 1,000 valves through two real copies at once. Run slow/largest_substation.sh to correct and withdraw all but one of those valves too.
