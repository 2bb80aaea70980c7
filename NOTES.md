# Notes

## Rules that must always hold
1. A calendar day counts at most once in a counter, however many of my entries overlap it.
2. Verified and unverified days are totaled separately. Nothing unverified changes a verified total.
3. Dividing an entry into two adjoining entries with the same details never changes a total,
   wherever its vessel's changes fall.
4. A day counts only if it meets the counter's terms, within its window, cap and shipyard limit.
   Every other day that I logged is shown with the reason that it was left out.
5. An entry is verified only as a verifier saw it, and nobody verifies their own.
6. Only I can change my entries, except that they all go if staff remove me. Other crew can't see them.
7. A query with a misspelled name or an empty `on` is refused, and never answered as a different question.
   No write takes a query, and a request that's refused for its query changes nothing.
8. Once a confirmation is withdrawn, no day is verified by it, however the entry was split, and every
   other confirmation stands. A withdrawal that succeeds removes a confirmation.
9. Nobody changes their own verified total by correcting a vessel, or by saving or deleting a change.
10. Saving or deleting a change never alters anyone's total on a date before that change.
11. No day counts by a stint that's shorter than the counter's minimum.
12. A counter with no minimum stint takes no notice of stints, and spends no time measuring them.
13. A request never erases a vessel's starting values by leaving out `values`.
14. Once an entry's confirmation is withdrawn, no request made from an earlier view of it can confirm it
    again. The exception is a withdrawal that an earlier version saved, which left the revision as it was.
15. Only an admin lowers an admin, and changes of role never leave us without one.

## Other rules
- Dates are calendar days, and an entry includes both its first and its last. Today is the date in
  UTC, and is the default for `on`.
- A total on a date is of the days served up to it, by today's entries, confirmations, vessels and
  counters. Each day is judged by what its vessel was on that day, and by its whole stint, whatever date
  is asked for.
- An entry lies between 1900-01-01 and today. Someone who is still aboard logs the days so far, and
  adds an adjoining entry later.
- A window of N months ends on the date asked for, and begins the day after the same date N months
  earlier, or after that month's last day if it's shorter.
- A cap and a shipyard limit apply to the whole window, and the two totals share them. Days fill them
  in this order, each kind earliest first: verified, verified in a shipyard, unverified, unverified in
  a shipyard.
- A day both in a shipyard and at sea isn't a shipyard day, if the entry at sea qualifies and is at
  least as well verified. So confirming a shipyard entry can lower the sum of the two totals.
- A verified shipyard day that's over the limit still counts as unverified, if an unverified entry
  outside the shipyard qualifies for it.
- A vessel has to meet all of a counter's conditions on the same day. `min` and `max` are included, and
  a vessel with no value for the field that day fails. Numbers have at most two decimal places.
- A stint is a member's unbroken days on one vessel, by all of their entries on it that overlap or adjoin,
  whatever the role or activity. One day with no entry on that vessel ends it. Time on another vessel
  neither ends nor lengthens it.
- With a minimum stint, a confirmed entry's days are verified only if confirmed entries alone make an
  unbroken stint of that length around it. Otherwise it's treated as an unverified entry, for the cap and
  the shipyard limit too. It fails `stint` only if the whole stint is too short. So 10 confirmed days and
  then 10 unconfirmed ones, with a minimum of 14, are 0 verified and 20 unverified.
- A `min_stint_days` of null is no minimum, as with a counter's other optional terms.
- A run's `unmet` is of all its entries, so a run that counts may have some, and so may one outside the
  window. `unmet_terms` is of all an entry's days, whatever the page or the window.
- Keys, choices and roles aboard are 1 to 40 lower-case letters, digits or underscores. Roles aboard
  come from no fixed list.
- Amending an entry removes its confirmation, unless nothing changed. Splitting keeps it on both parts.
- Confirming an entry again keeps the first confirmation. Any verifier but its owner may withdraw it.
- A confirmation or a withdrawal keeps the verifier's name, and stands after they lose the role or leave.
- An entry that's deleted and logged again is a new one, with no `withdrawal`.
- Staff describe vessels, so crew have to ask them to register one before logging time on it.
  Correcting a vessel keeps its entries' confirmations. A change never divides an entry, or touches its
  revision or confirmation.
- A correction whose `values` is null gets 400.
- A change is dated from 1900-01-01 to today, and names at least one field. It can't both set and clear
  one, and a field that it clears twice is kept once.
- A change's path gets 404 if its date isn't a date. Deleting a change that isn't there gets 404 whatever
  its date, even for someone with verified time on the vessel.
- A field can't be deleted, change its kind or lose a choice that a vessel, a change or a counter uses.
  A change that clears a field uses it, but none of its choices.
- A vessel can't be deleted while an entry names it. Its changes go with it.
- A candidate is any member who has an entry, including staff. Results are ordered by the total of the
  first `verified` minimum, or else the first `unverified`, highest first, and then by who joined first.
- A search never adds the two totals. It takes a minimum for each.
- A write's query is refused before its body is read, or what its path names is looked up. Crew who ask
  for another's log get 404 before a 400 for an unknown name or an empty `on`.
- A long read gets 504 after 30 seconds, or 503 if too many are already waiting. With the densest
  counters, a search may take that long, and so may the totals of a full log that spans many changes.
- Anyone may join. Staff give roles up to their own, to members below them. An admin may also lower another
  admin, but gets 403 for giving one the role that they already have.
- Staff may remove a member below them, which does what deleting one's own account does. Their log goes
  in the same step. Nobody can reject a single entry.
- Deleting your account deletes its entries. It needs the password, from ten minutes after logging in.
  For a day, a verifier who repeats an `idempotency-key` still gets the reply that showed one of them.
- A deleted account's name is free for anyone to take. Even the last admin may leave, and the server
  then has to be started with a new `ADMIN_NAME` to get another.
