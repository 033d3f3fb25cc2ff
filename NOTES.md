# Notes

## Open questions
- Should a correction be able to keep an old tag that's no longer allowed, such as one with an invisible character? Today that's a 400, so correcting such a valve's design values means mending its tag too.

Those that the owner has settled are at the end.

## Rules that must always hold
1. A valve is within tolerance exactly when |derived Kv − design Kv| × 1000 ≤ tolerance in permille × design Kv.
2. A substation is never signed off until two different technicians have confirmed it, each in their own name.
3. No confirmation stands while a valve that isn't withdrawn is unmeasured or out of tolerance.
4. A reading voids every confirmation made before it, so my name never stands under figures that I wasn't shown.
5. A reading that was accepted is never lost or altered.
6. Once I've ended my other sessions, my lost tablet can do nothing, and the one in my hand still works.
7. Only a supervisor gets a sheet, and only of figures that two different technicians signed off.
8. A sign-off is only completed while both technicians' accounts are enabled, however the requests race, and disabling never undoes a finished one.
9. A withdrawal hides nothing: the valve, its readings, who withdrew it and why are never lost or altered, and every later record shows it.
10. A sign-off is kept for good: nothing that happens later removes it, or changes one byte of its sheet.
11. Each sign-off is kept exactly once, and a substation is signed off just when its last one hasn't been reopened, whatever races, crashes or is retried.
12. No two substations ever have the same name, however the requests race.
13. Only a supervisor can rename a substation, and a rename never alters a valve, a reading or a confirmation.
14. My retry of an accepted reading is never a second reading, however late it comes, and whatever races or restarts.
15. Old data still opens after an upgrade, and old logins still work.
16. A valve's tag or design values never change without exactly one kept correction that says who changed what, and that's never lost or altered.

## Other rules
- Everyone who is signed in sees every substation. There are no teams.
- Adding, correcting, removing or withdrawing a valve makes a new revision and voids confirmations, as a reading does. A correction that changes nothing voids nothing, and nor does a request that's refused.
- A reading, a confirmation, a correction, a withdrawal or a reopening is dated when its turn comes to be saved, by the database's clock.
- Once a reading is saved, its retry is the same figures at the same valve under its key, however its JSON is laid out. It gets the first verdict even if the valve has since been corrected or withdrawn.
- A voided confirmation is deleted. Readings and corrections have a history, but confirmations are only kept as each sign-off had them. A kept confirmation never counts towards a new sign-off.
- Only the change that voids a sign-off is named as reopening it, even if that's then undone, or the valve that it added is removed. A refusal, a correction that changes nothing and a disabling reopen nothing.
- The changes since a sign-off compare it with the present, and leave out what came between. But a new reading is always a difference, even with the same figures.
- An empty `?status=` is a 400, like any other value that isn't one of the three.
- A corrected valve keeps its latest reading, which is judged against the new design values.
- A withdrawn valve needn't pass, but a confirmation needs at least one valve that isn't withdrawn.
- A withdrawal is final. The valve takes no reading, correction or second withdrawal, not even a correction that changes nothing, and it can't be removed.
- A withdrawn valve's tag is free for another valve. It still counts towards the 1,000, and keeps its place, its latest reading and its true verdict.
- A technician may confirm readings that they took themselves.
- Disabling a technician voids their confirmation at every substation that isn't signed off, with no new revision. Their readings, other people's confirmations and finished sign-offs stand. Enabling them brings nothing back, but they may confirm again.
- A rename makes no new revision and reopens nothing. The old name is free at once, even if a sign-off's sheet has it.
- A sign-off's sheet keeps the name that the substation had at that sign-off, by rule 10, even while it stands. The record has the present name, so after a rename the two differ in that column.
- A substation can't be deleted, and an account can't be deleted or given another role once it's in use.
- Substations' names, and the tags within one, are unique as they're spelled, so case counts. People's names ignore case.
- ADMIN_NAME follows the rule for an invited person's name, except that it may have over 100 characters, or two spaces in a row.
- Inviting someone again before they've joined replaces their code. If they were invited as a supervisor, only an admin can do that.
- All of a supervisor's unused invitations end when they end their other sessions, change their password or are disabled.
- A person has at most 20 sessions, and a further login ends the least recently used.
- A request that a lost tablet has under way is either saved before its owner is told that it's ended, or refused. The refusal is a 401, or a 503 if the body took more than a few seconds to arrive.
- A busy server takes turns among sessions, so a tablet that sends many requests mostly delays itself.
- If two tablets end each other at once, one wins, and the other gets a 401.

### Settled by the owner
- A reading after the sign-off is accepted, and reopens the substation.
- The verdict is that of the exact Kv, which isn't rounded first.
- The second confirmation is the sign-off, which has no step of its own.
- Supervisors make accounts and enter design values. There's no password reset, so someone who forgets theirs is disabled, and then invited under a new name.
- What a lost tablet had saved stands when it's ended, including a withdrawal, or an account that has joined by its code. Ending it asks for no password, so whoever has it can end its owner's sessions first. A slow request of its may get a 503.
- Admins are neither invited nor removed.
- A tag such as SEP-1 isn't marked as text in the record.
