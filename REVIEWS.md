# Reviews

## 2027-01-07, at 5ae6102
One small bug. I found no wrong verdict, lost data, panic or 500, and no way round a role.

### Bugs
**1. A person's name is refused well short of the 100 characters that README.md allows.**
- Input: a supervisor sends `POST /accounts` with `{"name": "Александр Константинович Рождественский", "role": "technician"}`. That name has 39 characters.
- Right answer: 201, since README.md says "A name, a tag or a reason has up to 100 characters", and gives no other limit for a person's name. If a lower one is meant, README.md should give it.
- What it did: 400, with `{"error": "bad_name", "code": "bad_name"}`, which doesn't say what's wrong. So did 33 times "å" and 65 times "b", while 32 and 64 were accepted. So did "Ann Berg / Acme". `POST /substations` takes such names.

### For the owner to decide
README.md or NOTES.md names each of these gaps, and I saw each happen.
1. **A reopened sign-off's sheet looks valid.** After a failing reading had reopened a substation, sign-off 1's sheet was the same, byte for byte. A customer could be sent it for a valve that's now out of tolerance. Rule 10 fixes its bytes, but not its file name. Should that say so?
2. **A sheet can carry what's now another substation's name.** I signed off "Mil Lane", renamed it, and added a new "Mil Lane". The old sheet still says "Mil Lane", and only its file name has the id. Is that acceptable?
3. **Two substations can look as if they have one name.** "Åsen", "Åsen" with its Å written as A and a ring, and "Åsen" with a zero-width space after it were all accepted. A name that's only a zero-width space was too. Pasted text can be like that, and technicians pick by name. People's names are already guarded against both. Should these be?
4. **A stranger can keep a technician from logging in,** when all clients count as one. While three callers sent wrong passwords for Ann, two of her three logins with the right one got a 429. Bo wasn't affected. README.md gives the proxy setting for this, which I didn't try.
5. **Whoever has a supervisor's lost tablet can sign off alone, even after it's ended.** From one I invited two technicians and joined as both. After the supervisor had ended it, those two signed a substation off. The owner has settled that such accounts stand, but nothing tells the supervisor to look for them, and `GET /accounts` doesn't say who invited whom.

### What I tried
All of it was through the built program on Postgres 15, apart from the SQL.
- **Verdicts:** 1,702 readings at and beside the ends of the band, 254 of them exactly on one. The verdict, the printed Kv and whether a confirmation was accepted all agreed with exact fractions.
- **Odd input:** numbers with exponents, extra places and repeated keys, odd ids and queries, unusual text in names, tags that look like formulas or dates, and paging over 240 names of 100 characters.
- **Strangers and repeats:** no token, the wrong role, invitations that were used, replaced or disabled, and idempotency keys sent again, for another request and by another person.
- **Races:** 12 callers at two copies for 90 s, mixing every change to a substation with disabling and ending sessions. All 1,928 readings and 1,188 sign-offs were kept once, and no sheet changed.
- **Restarts:** 12 kills of a busy copy, with retries under the same keys. Each of 3,484 readings and as many sign-offs was kept once.
- **Size:** with 6,000 other substations, signing off 1,000 valves took under 0.2 s. Disabling a technician with 3,000 waiting confirmations took 5 s.
- **The database's own rules:** it refused all 18 writes by SQL that README.md rules out. It does let SQL rename an account, though a kept sheet takes people's names from their accounts. No route does that.

I didn't try an upgrade from an older build, or wait for a session or an invitation to expire.

The first start, on an empty database, logged `error: postgres code="08P01"` and a rejected statement, and then served normally.
