# Reviews

## 2027-01-08, of 3aa396e (with the minimum stint)
**No bug was found.** All of this was tried on the built server:
- 4,000 random edits to four logs and their vessels, with a kill after every 200. Totals, paged accounts,
  searches and `also_withdrawn` matched a separate model of NOTES.md's rules, by random counters that mixed
  stints, changes, windows, caps and shipyard limits around a leap day.
- Odd input: choices that look like numbers, extreme numbers and dates, and misspelled, repeated or empty
  names in bodies and queries.
- Strangers and lower roles on another's log, repeated `idempotency-key`s, a split racing a withdrawal, an
  entry racing its vessel's deletion, and paging through /unverified while confirming and restarting.
- A kill during writes, a second server on the same data, data cut short (it refuses to start) or reached
  through a link, and data saved by the first release (bcfe7a1).
- The most vessels, changes and counters, with 40-byte keys and choices. The server held 900 MB, and
  restarted in 4 seconds. A search over all 20,000 vessels took under a second.

### For the owner to decide
Each of these keeps to the ticket or NOTES.md, but could hurt someone. The worst is first.

1. **A withdrawal can get 200 and withdraw nothing.** Vera confirms Ann's 01-01 to 01-10. Ann splits it at
   01-02, and amends the first part. Vera's withdrawal gets 409, and at the new revision it gets 200, with
   `is_verified` false and `also_withdrawn` []. The other nine days stay verified in her name, until she
   finds that part and withdraws from it. Should withdrawing from an unconfirmed entry be refused?
2. **Staff can enlarge a vessel while their own entry on it is waiting.** Stan logs January on a 20-metre
   vessel, and corrects it to 60 metres. Vera confirms revision 1, and he has 31 verified days on large
   vessels. Neither the entry nor the vessel shows the correction. Should a waiting entry get the 403 too?
3. **Confirmed days can count as unverified** (NOTES.md's open question). With a minimum stint of 14, 10
   confirmed days and then 10 unconfirmed are 0 verified and 20 unverified. The account shows the confirmed
   days as `unverified` with an empty `unmet`, and doesn't say why.
4. **One unlogged day ends a stint.** Someone who keeps one job for a year, but logs only Monday to Friday,
   has no days at a minimum of 14. They have to log their days off too, as `standby` for instance.
5. **A departed verifier's name is free.** After staff removed `vera`, a stranger joined as `vera`, and her
   confirmations still show that name. Only the id tells them apart. A look-alike of `ann` with a Cyrillic
   first letter was accepted too.
6. **The densest totals time out.** With 199 counters of 50 conditions, a log of 2,000 entries that each span
   100 changes got 504 after 30 seconds. One account of it took 2 seconds. With 100 such reads at once, a
   recruiter's search still took only 2 seconds.
7. **A deleted entry can be seen again.** After Ann deleted her account, a verifier who repeated an
   `idempotency-key` still got her entry.

### Small things
- NOTES.md's limits leave out two: a member's name of 65 letters gets 400, and a body over 64 KB gets 413.
- `/join` gives `role` as a number, where `/me` gives its name.
- A `from` that isn't a real `next` gets the first page of members, vessels or entries, and not 400.

## 2027-01-08, a second review, of 4246572 (the same code)
**No bug was found.** This one looked where the first didn't, also on the built server:
- Ordinary slips by staff and verifiers, lost and unwanted admins, and a time zone that's a day ahead.
- Other spellings of numbers, text, dates and searches, a key twice in `values`, and a `next` from another log.
- 20 members with full logs leaving just before a kill, a verifier demoted while confirming, SIGTERM during
  writes, and files that can't grow (writes got 507). Every write that had succeeded was kept.
- Data with changes from the build before stints (1e36e39), and going back to that build once a counter has a
  minimum. It refuses to start, and loses nothing.
- 5,000 candidates: every page of a search, every page of members while removing some, and 20 searches of ten
  minimums at once (11 seconds at most).
- 50,000 changes spread over all 20,000 vessels, with eight searches and four edits to fields at once, before
  and after a restart. Each took under 2 seconds, and the server's memory peaked at 2.4 GB.

### For the owner to decide
These are new, and none goes against a ticket or README.md. The worst is first.

1. **Renaming a vessel can erase its starting values.** Aurora is 54 metres, and Ann has 31 verified days on
   large vessels. `PUT /vessels/:id` with just `{"name":"Borealis"}` gets 200, and she has 0. No route shows
   the old values, and README.md doesn't say to send them again. Should a correction require `values`?
2. **A write ignores its query.** Aurora is 20 metres. `PUT /vessels/:id?on=2026-06-01` with a length of 60
   gets 200 and corrects it for all time, so Ann's January becomes 31 verified days on large vessels.
   `DELETE /vessels/:id?on=DATE` deletes a vessel that has no entries, and not just that date's change.
   The ticket and README.md refuse unknown names only on GET, but NOTES.md's rule 7 doesn't say so. Should
   writes refuse them too?
3. **Nobody can remove or demote an admin, or change a password.** Boss makes Eve an admin, and then gets 403
   for undoing it. So does a new admin from `ADMIN_NAME`. After a restart with a new `ADMIN_PASSWORD`, only
   the old one works. So an admin who has left the agency, or whoever learns their password, keeps access
   unless that account deletes itself. Crew who forget a password have to join again, with an empty log.
4. **A withdrawal is easily undone by mistake.** Vera confirms Bob's February, and Vic withdraws that. The entry
   is back in /unverified at revision 1, exactly as if it were new. Vera's first request, sent again with no
   `idempotency-key`, gets 200 and verifies the 28 days. Should an entry show that it was withdrawn?
5. **Paging a search can miss the best candidate.** With `limit=2`, the first page is Ann and Bob. Dan, who was
   fourth, then has a month confirmed and comes first. The second page is Bob and Cat, with no `next`, and
   `matches` is 4 both times. The recruiter never sees Dan.
6. **A stranger can use up the memory,** since members have no limit. With `STET_MEMORY=96M`, one address made
   83 accounts with full logs in about two minutes, and /join then got 503 for others too. Members who were
   logged in could still work. Staff have to remove such accounts one at a time.
