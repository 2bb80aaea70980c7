# Notes

## Open questions
SPEC.md is a short brief. These are the readings that the owner is likeliest to want changed.
- **Do verified and unverified days share a counter's cap and shipyard limit?** Here they do, and
  verified days use them first. So the unverified total is what's pending on top of the verified one.
- **May a search add the two totals?** Here it never does. It takes a minimum for each.
- **Is a day in a shipyard and at sea a shipyard day?** Here it isn't, if the entry at sea qualifies
  and is at least as well verified.
- **Does "on any date" mean as it was known then?** Here it doesn't. It means the days served up to
  that date, by today's entries, confirmations, vessels and counters.
- **Who describes a vessel?** Here staff do, so crew can't make a vessel larger than it is. They have
  to ask staff to register one before they can log time on it.

## Rules that must always hold
1. A calendar day counts at most once in a counter, however many of my entries overlap it.
2. Verified and unverified days are totaled separately. Nothing unverified changes a verified total.
3. Dividing an entry into two adjoining entries with the same details never changes a total.
4. A day counts only if it meets the counter's terms, within its window, cap and shipyard limit.
   Every other day that I logged is shown with the reason that it was left out.
5. An entry is verified only as a verifier saw it, and nobody verifies their own.
6. Only I can change my entries, and other crew can't see them.
