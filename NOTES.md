# Notes

## Rules that must always hold
1. A valve is within tolerance exactly when |derived Kv − design Kv| × 1000 ≤ tolerance in permille × design Kv. That's the exact Kv, which isn't rounded first.
2. A substation is never signed off until two different technicians have confirmed it, each in their own name. Both accounts are enabled at that moment, however the requests race, and disabling one later never undoes it.
3. No confirmation stands while a valve that isn't withdrawn is unmeasured or out of tolerance.
4. A reading voids every confirmation made before it, so my name never stands under figures that I wasn't shown.
5. A reading that was accepted is never lost or altered. My retry of it is never a second reading, however late it comes, and whatever races or restarts.
6. A valve's tag or design values never change without exactly one kept correction that says who changed what, and that's never lost or altered.
7. A withdrawal hides nothing: the valve, who withdrew it and why are never lost or altered, and every later record shows it.
8. Each sign-off is kept exactly once and for good, and nothing that happens later changes one byte of its sheet. A substation is signed off just when its last one hasn't been reopened, whatever races, crashes or is retried.
9. Only a supervisor gets a sheet, and only of figures that two different technicians signed off.
10. No two substations ever have the same name, however the requests race.
11. Only a supervisor can rename a substation, and a rename never alters a valve, a reading or a confirmation.
12. Once I've ended my other sessions, my lost tablet can do nothing, and the one in my hand still works.
13. Whatever an earlier build saved opens after an upgrade, and its logins work.

## Other rules

### Readings and valves
- Adding, correcting or removing a valve makes a new revision and voids confirmations, as a reading or a withdrawal does. A refusal, or a correction that changes nothing, voids and reopens nothing.
- A reading, a confirmation, a correction, a withdrawal or a reopening is dated when its turn comes to be saved, by the database's clock.
- Once a reading is saved, its retry is the same figures at the same valve under its key, however its JSON is laid out. It gets the first verdict even if the valve has since been corrected or withdrawn.
- A corrected valve keeps its latest reading, which is judged against the new design values.
- A correction that sends a tag which is no longer allowed is a 400, even if the valve has that tag already. So such a valve's tag has to be mended along with its design values.
- A withdrawn valve takes no correction, not even one that changes nothing, and it can't be removed. It keeps its place, its latest reading and its true verdict.
- Substations' names, and the tags within one, are unique as they're spelled, so case counts.
- A substation can't be deleted. After a rename its old name is free at once, even if a sign-off's sheet has it.

### Confirmations and sign-offs
- A technician may confirm readings that they took themselves.
- A voided confirmation is deleted, so confirmations are only kept as each sign-off had them. A kept one never counts towards a new sign-off.
- Disabling a technician makes no new revision, and their readings stand. Enabling them brings no confirmation back, but they may confirm again.
- Only the change that voids a sign-off is named as reopening it, even if that's then undone, or the valve that it added is removed.
- The changes since a sign-off compare it with the present, and leave out what came between. But a new reading is always a difference, even with the same figures.
- An empty `?status=` is a 400, like any other value that isn't one of the three.

### Accounts and sessions
- An account can't be deleted or given another role once it's in use.
- There's no password reset, so someone who forgets theirs is disabled, and then invited under a new name.
- ADMIN_NAME follows the rule for an invited person's name, except that it may have over 100 characters, or two spaces in a row.
- Inviting someone again before they've joined replaces their code. If they were invited as a supervisor, only an admin can do that.
- All of a supervisor's unused invitations end when they end their other sessions, change their password or are disabled.
- A person has at most 20 sessions, and a further login ends the least recently used.
- What a lost tablet had saved stands when it's ended, including a withdrawal, or an account that has joined by its code.
- A request that a lost tablet has under way is either saved before its owner is told that it's ended, or refused. The refusal is a 401, or a 503 if the body took more than a few seconds to arrive.
- Ending other sessions asks for no password, so whoever has a lost tablet can end its owner's first. If two tablets end each other at once, one wins, and the other gets a 401.
- A busy server takes turns among sessions, so a tablet that sends many requests mostly delays itself.
