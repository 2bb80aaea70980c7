# Notes

## Rules that must always hold
1. A calendar day counts at most once in a counter, however many of my entries overlap it.
2. Verified and unverified days are totaled separately. Nothing unverified changes a verified total.
3. Dividing an entry into two adjoining entries with the same details never changes a total,
   wherever its vessel's changes fall.
4. A day counts only if it meets the counter's terms, within its window, cap and shipyard limit.
   Every other day that I logged is shown with the reason that it was left out.
5. No day counts by a stint that's shorter than the counter's minimum, and only a counter that has a
   minimum measures stints.
6. An entry is verified only as a verifier saw it, and nobody verifies their own.
7. A withdrawal that succeeds removes one confirmation, however the entry was split, and every other
   stands. No day is then verified by it, and no request made from an earlier view of the entry can confirm
   it again, unless the withdrawal was saved by an earlier version, which didn't raise the revision.
8. Only I can change my entries, except that they all go if staff remove me. Other crew can't see them.
9. Nobody changes their own verified total by correcting a vessel, or by saving or deleting a change.
10. Saving or deleting a change never alters anyone's total on a date before that change.
11. A request never erases a vessel's starting values by leaving out `values`.
12. A query with a misspelled name or an empty `on` is refused, and never answered as a different question.
    No write takes a query, and a request that's refused for its query changes nothing.
13. Only an admin lowers an admin, and changes of role never leave us without one.

## Other rules

### Counting
- Dates are calendar days, and an entry includes both its first and its last. Today is the date in UTC.
- A total on a date is of the days served up to it, by today's entries, confirmations, vessels and
  counters.
- A window of N months ends on the date asked for, and begins the day after the same date N months
  earlier, or after that month's last day if it's shorter.
- A cap and a shipyard limit apply to the whole window, and the two totals share them. Days fill them
  in this order, each kind earliest first: verified, verified in a shipyard, unverified, unverified in
  a shipyard. A confirmed entry whose days count as unverified because of its stint has its turn as
  an unverified one.
- A day both in a shipyard and at sea isn't a shipyard day, if the entry at sea qualifies and is at
  least as well verified. So confirming a shipyard entry can lower the sum of the two totals.
- A verified shipyard day that's over the limit still counts as unverified, if an unverified entry
  outside the shipyard qualifies for it.
- A vessel has to meet all of a counter's conditions on the same day. `min` and `max` are included, and
  a vessel with no value for the field that day fails.
- Time on another vessel neither ends nor lengthens a stint.
- A run that counts may have `unmet` terms, and so may one outside the window. `unmet_terms` is the same
  whatever the page or the window.

### Fields, vessels and counters
- Keys, choices and roles aboard are 1 to 40 lower-case letters, digits or underscores. Roles aboard
  come from no fixed list. Numbers have at most two decimal places.
- An optional term of a counter that's null doesn't restrict anything. A vessel whose `values` is null
  gets 400.
- Correcting a vessel keeps its entries' confirmations, and a change leaves their revisions alone.
- A change is dated from 1900-01-01 to today, and names at least one field. It can't both set and clear
  one, and a field that it clears twice is kept once.
- A change's path gets 404 if its date isn't a date. Deleting a change that isn't there gets 404 whatever
  its date, even for someone with verified time on the vessel.
- A field can't be deleted, change its kind or lose a choice that a vessel, a change or a counter uses.
  A change that clears a field uses it, but none of its choices.
- A vessel can't be deleted while an entry names it. Its changes go with it.

### Entries and confirmations
- An entry lies between 1900-01-01 and today. Someone who is still aboard logs the days so far, and
  adds an adjoining entry later.
- Crew have to ask staff to register a vessel before logging time on it.
- Confirming an entry again keeps the first confirmation. Any verifier but the entry's owner may withdraw
  it. Nobody can reject a single entry.
- A confirmation or a withdrawal keeps the verifier's id and name, and stands after they lose the role or
  leave.
- An entry that's deleted and logged again is a new one, with no `withdrawal`.

### Searches and other requests
- Staff who have an entry are candidates, as any such member is. Ties are in the order of joining.
- A search never adds the two totals. It takes a minimum for each.
- A list of members, vessels or entries gives its first page for a `from` that it can't read.
- A write's query is refused before its body is read, or what its path names is looked up. Crew who ask
  for another's log get 404 before a 400 for an unknown name or an empty `on`.
- A long read gets 504 after 30 seconds, or 503 if too many are already waiting.

### Members
- `/join` gives `role` as a number, where `/me` gives its name.
- An admin gets 403 for giving another admin the role that they already have.
- Deleting your account deletes its entries. It needs the password, from ten minutes after logging in.
  Being removed by staff does the same, and the log goes in the same step as the account.
- For a day after an account is deleted, a verifier who repeats an `idempotency-key` still gets the reply
  that showed one of its entries.
- A deleted account's name is free for anyone to take. Even the last admin may leave, and the server
  then has to be started with a new `ADMIN_NAME` to get another.
