# Reviews

## 2027-01-07, at 5ae6102
One small bug. I found no wrong verdict, lost data, panic or 500, and no way round a role.

### Bugs
**1. A person's name is refused well short of the 100 characters that README.md allows.**
- Input: a supervisor sends `POST /accounts` with `{"name": "Александр Константинович Рождественский", "role": "technician"}`. That name has 39 characters.
- Right answer: 201, since README.md says "A name, a tag or a reason has up to 100 characters", and gives no other limit for a person's name. If a lower one is meant, README.md should give it.
- What it did: 400, with `{"error": "bad_name", "code": "bad_name"}`, which doesn't say what's wrong. So did 33 times "å" and 65 times "b", while 32 and 64 were accepted. So did "Ann Berg / Acme". `POST /substations` takes such names.

### For the owner to decide
README.md or NOTES.md names each of these gaps, and I saw each happen.
1. **A reopened sign-off's sheet looks valid.** After a failing reading had reopened a substation, sign-off 1's sheet was the same, byte for byte. A customer could be sent it for a valve that's now out of tolerance. Rule 10 fixes its bytes, but not its file name. Should that say so?
2. **A sheet can carry what's now another substation's name.** I signed off "Mil Lane", renamed it, and added a new "Mil Lane". The old sheet still says "Mil Lane", and only its file name has the id. Is that acceptable?
3. **Two substations can look as if they have one name.** "Åsen", "Åsen" with its Å written as A and a ring, and "Åsen" with a zero-width space after it were all accepted. A name that's only a zero-width space was too. Pasted text can be like that, and technicians pick by name. People's names are already guarded against both. Should these be?
4. **A stranger can keep a technician from logging in,** when all clients count as one. While three callers sent wrong passwords for Ann, two of her three logins with the right one got a 429. Bo wasn't affected. README.md gives the proxy setting for this, which I didn't try.
5. **Whoever has a supervisor's lost tablet can sign off alone, even after it's ended.** From one I invited two technicians and joined as both. After the supervisor had ended it, those two signed a substation off. The owner has settled that such accounts stand, but nothing tells the supervisor to look for them, and `GET /accounts` doesn't say who invited whom.

### What I tried
All of it was through the built program on Postgres 15, apart from the SQL.
- **Verdicts:** 1,702 readings at and beside the ends of the band, 254 of them exactly on one. The verdict, the printed Kv and whether a confirmation was accepted all agreed with exact fractions.
- **Odd input:** numbers with exponents, extra places and repeated keys, odd ids and queries, unusual text in names, tags that look like formulas or dates, and paging over 240 names of 100 characters.
- **Strangers and repeats:** no token, the wrong role, invitations that were used, replaced or disabled, and idempotency keys sent again, for another request and by another person.
- **Races:** 12 callers at two copies for 90 s, mixing every change to a substation with disabling and ending sessions. All 1,928 readings and 1,188 sign-offs were kept once, and no sheet changed.
- **Restarts:** 12 kills of a busy copy, with retries under the same keys. Each of 3,484 readings and as many sign-offs was kept once.
- **Size:** with 6,000 other substations, signing off 1,000 valves took under 0.2 s. Disabling a technician with 3,000 waiting confirmations took 5 s.
- **The database's own rules:** it refused all 18 writes by SQL that README.md rules out. It does let SQL rename an account, though a kept sheet takes people's names from their accounts. No route does that.

I didn't try an upgrade from an older build, or wait for a session or an invitation to expire.

The first start, on an empty database, logged `error: postgres code="08P01"` and a rejected statement, and then served normally.

## 2027-01-07, at 85109c6
A second review of the same code, which looked where the first didn't. I found no new bug. The one above is still there: its 39-character name gets `bad_name`.

### For the owner to decide
I saw each of these happen.
1. **A reading that's retried after a day is a new reading, and can hide a failing one.** Ann sent 10,000 Pa and 800 l/h under an `Idempotency-Key`, which passed. Bo then read 1,400 l/h, which failed. Ann's retry changed nothing after 23 hours. After 25 it became the latest reading, dated then, and the valve was shown as passing. Another such retry reopened a sign-off. A tablet that's left without signal over a weekend could do this. README.md says that the key keeps a retry from being a second reading, and gives no time limit. Should keys last longer, or should it say a day?
2. **A failing valve can be made to pass by changing its design value, with no trace.** BV-0, with a design Kv of 2.5, failed at 4.427189. The supervisor corrected it to BV-9 with 4.4, and two technicians signed it off with no new reading. Neither the record, the list of readings nor the changes show the old tag or value, or who changed them. NOTES.md says that design values are only kept as each sign-off had them. Should corrections have a history, as withdrawals do?
3. **Restoring a backup lets a lost tablet back in.** I took a dump, ended Ann's other sessions, and restored the dump. The lost tablet then recorded a reading, which reopened a sign-off. That lasts only as long as its session would have. The server logs a warning with the step that prevents it, and after that step the tablet got a 401. README.md says nothing of restoring. Should it give that step (`stet doc SQL-OPERATIONS.backups`)?
4. **Two people's names can look the same.** "Ann Berg" was accepted beside the same with two spaces, and "Eva" beside the same with a Cyrillic Е. The two Evas signed a substation off, and its sheet seems to name one person twice. README.md says that supervisors are trusted to tell. Is that enough?

### What I tried
All of it was through built programs on Postgres 15. For anything that takes hours or days, I moved the stored times back by SQL.
- **Upgrades:** from each of 228e7c4, 13dbe9d, dfe6de2 and a40d63c, with three copies starting at once, after 25 kills during the start, and with the old copy still serving. Readings, sign-offs, sessions, invitations and idempotency keys all came through, and a later rename changed no sheet. An invitation for an admin, made by the first of those, still makes one after the upgrade.
- **Expiry:** sessions on both sides of 2 idle hours and of their end, and invitations on both sides of a week. No session that was too old to be listed outlived the ending of the others.
- **A failing database:** 3,055 cut connections in a minute, 1,219 of them losing the answer to a commit, with retries under the same keys. Each of 2,489 readings and as many sign-offs was kept once, and every sheet was right. With such cuts, a 204 for ending sessions or logging out was always true. A copy that froze for 18 s held up the other for 6 s.
- **The proxy setting:** with it, a stranger's wrong passwords didn't keep Ann out, even with her address forged in `X-Forwarded-For`. So it does close gap 4 of the first review.
- **Accounts:** logins that race a new password or a disabling, 80 logins by one person at two copies, joins that race each other or a new invitation, and an ADMIN_NAME that someone has already. A lost tablet that guessed passwords, or held 700 requests open, didn't put off its ending.
- **Size and text:** 240 sign-offs of 1,000 valves each, 30 technicians at one such substation, 19 awkward tags in a sheet, and paging under a Swedish collation, across copies and a restart.

I didn't try a connection pooler, a failover, or a database clock that's set back.
