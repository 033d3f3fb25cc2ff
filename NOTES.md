# Notes

## Open questions
- **May a reading be recorded after the sign-off?** The spec says that any reading voids a confirmation, so it may, and the substation is then open again. If a sign-off is meant to be final, such a reading should be refused instead.
- **Is the derived Kv rounded before it's judged?** The spec gives no precision, so the verdict is that of the exact value. Rounding first would pass some valves that are just outside their tolerance.
- **Does the sign-off need a step of its own?** The spec names none, so the second confirmation signs the substation off.
- **Who makes accounts and enters design values?** The spec doesn't say, so supervisors do. Nobody can join by themselves, or one person could confirm under two names. A supervisor could still do that, by using an invitation that they made.
- **What happens when someone forgets their password?** There's no mail, and a reset by a supervisor would let them confirm in a technician's name. So the account is disabled, and the person is invited under a new name.
- **Should ending a lost tablet undo what was done on it?** The spec only ends its session, so a reading or a confirmation that it had already saved stands, until a new reading replaces or voids it. So does an account that has already joined by a code from a supervisor's tablet, until it's disabled. After such a loss, look through `GET /accounts`.
- **How is an admin removed?** Only a higher role can disable an account, so no route can shut out an admin, and that's why none can be invited. If admins come and go, they need a role above them.
- **Should ending other sessions ask for the password?** The spec doesn't say so, so it doesn't. Whoever has the lost tablet can therefore end its owner's sessions first. The owner then logs in again, and a supervisor can disable the account if it goes on.
- **Can a valve that was entered and measured by mistake be taken out?** Readings are never lost, so it can't. It has to be corrected, or measured again, until it passes, and it stays in the record.
- **Will a tag look like a date, as SEP-1 or MAR12 does?** The record marks 1-2 or 007 with a ' to keep it as text, but not those, so Excel may show them as dates. The alternative puts a visible ' before every tag with a digit, including BV-1.

## Rules that must always hold
1. A valve is within tolerance exactly when |derived Kv − design Kv| × 1000 ≤ tolerance in permille × design Kv.
2. A substation is never signed off until two different technicians have confirmed it, each in their own name.
3. No confirmation stands while a valve is unmeasured or out of tolerance.
4. A reading voids every confirmation made before it, so my name never stands under figures that I wasn't shown.
5. A reading that was accepted is never lost or altered.
6. Once I've ended my other sessions, my lost tablet can do nothing, and the one in my hand still works.
7. Only a supervisor gets the commissioning record, and only while the substation is signed off.
8. A sign-off is only completed while both technicians' accounts are enabled, however the requests race, and disabling never undoes a finished one.

## Other rules
- Everyone who is signed in sees every substation. There are no teams.
- Adding, correcting or removing a valve voids confirmations, as a reading does. A correction that changes nothing voids nothing, and nor does a request that's refused.
- A reading or a confirmation is dated when its turn comes to be saved, by the database's clock.
- A voided confirmation is deleted. Readings have a history, and confirmations and design values don't.
- A corrected valve keeps its latest reading, which is judged against the new design values.
- A technician may confirm readings that they took themselves.
- Disabling a technician voids their confirmation at every substation that isn't signed off, with no new revision. Their readings, other people's confirmations and finished sign-offs stand. Enabling them brings nothing back, but they may confirm again.
- A substation can't be renamed or deleted, and an account can't be deleted or given another role once it's in use.
- Substations' names, and the tags within one, are unique as they're spelled, so case counts, and so do characters that can't be seen. People's names ignore case.
- Inviting someone again before they've joined replaces their code. If they were invited as a supervisor, only an admin can do that.
- All of a supervisor's unused invitations end when they end their other sessions, change their password or are disabled.
- A person has at most 20 sessions, and a further login ends the least recently used.
- A request that a lost tablet has under way is either saved before its owner is told that it's ended, or refused. The refusal is a 401, or a 503 if the body took more than a few seconds to arrive.
- A busy server takes turns among sessions, so a tablet that sends many requests mostly delays itself.
- If two tablets end each other at once, one wins, and the other gets a 401.
