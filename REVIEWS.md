# Reviews

## 2027-01-08, of 3aa396e (with the minimum stint)
**No bug was found.** All of this was tried on the built server:
- 4,000 random edits to four logs and their vessels, with a kill after every 200. Totals, paged accounts,
  searches and `also_withdrawn` matched a separate model of NOTES.md's rules, by random counters that mixed
  stints, changes, windows, caps and shipyard limits around a leap day.
- Odd input: choices that look like numbers, extreme numbers and dates, and misspelled, repeated or empty
  names in bodies and queries.
- Strangers and lower roles on another's log, repeated `idempotency-key`s, a split racing a withdrawal, an
  entry racing its vessel's deletion, and paging through /unverified while confirming and restarting.
- A kill during writes, a second server on the same data, data cut short (it refuses to start) or reached
  through a link, and data saved by the first release (bcfe7a1).
- The most vessels, changes and counters, with 40-byte keys and choices. The server held 900 MB, and
  restarted in 4 seconds. A search over all 20,000 vessels took under a second.

### For the owner to decide
Each of these keeps to the ticket or NOTES.md, but could hurt someone. The worst is first.

1. **A withdrawal can get 200 and withdraw nothing.** Vera confirms Ann's 01-01 to 01-10. Ann splits it at
   01-02, and amends the first part. Vera's withdrawal gets 409, and at the new revision it gets 200, with
   `is_verified` false and `also_withdrawn` []. The other nine days stay verified in her name, until she
   finds that part and withdraws from it. Should withdrawing from an unconfirmed entry be refused?
2. **Staff can enlarge a vessel while their own entry on it is waiting.** Stan logs January on a 20-metre
   vessel, and corrects it to 60 metres. Vera confirms revision 1, and he has 31 verified days on large
   vessels. Neither the entry nor the vessel shows the correction. Should a waiting entry get the 403 too?
3. **Confirmed days can count as unverified** (NOTES.md's open question). With a minimum stint of 14, 10
   confirmed days and then 10 unconfirmed are 0 verified and 20 unverified. The account shows the confirmed
   days as `unverified` with an empty `unmet`, and doesn't say why.
4. **One unlogged day ends a stint.** Someone who keeps one job for a year, but logs only Monday to Friday,
   has no days at a minimum of 14. They have to log their days off too, as `standby` for instance.
5. **A departed verifier's name is free.** After staff removed `vera`, a stranger joined as `vera`, and her
   confirmations still show that name. Only the id tells them apart. A look-alike of `ann` with a Cyrillic
   first letter was accepted too.
6. **The densest totals time out.** With 199 counters of 50 conditions, a log of 2,000 entries that each span
   100 changes got 504 after 30 seconds. One account of it took 2 seconds. With 100 such reads at once, a
   recruiter's search still took only 2 seconds.
7. **A deleted entry can be seen again.** After Ann deleted her account, a verifier who repeated an
   `idempotency-key` still got her entry.

### Small things
- NOTES.md's limits leave out two: a member's name of 65 letters gets 400, and a body over 64 KB gets 413.
- `/join` gives `role` as a number, where `/me` gives its name.
- A `from` that isn't a real `next` gets the first page of members, vessels or entries, and not 400.
