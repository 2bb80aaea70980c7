# Custom Sea Time Counters

This is an HTTP service for a crew agency. Yacht owners each mean something different by two years of
experience, so the service lets the agency define experience in many ways, and totals each candidate's
days by all of them.

Staff describe vessels by *fields*, such as length, and define *counters*, which say which days aboard
qualify. Each crew member keeps a *log*, with an *entry* for each period aboard. Verifiers confirm entries,
and recruiters search by the totals on any date. A counter has two totals, of verified and of unverified
days. It also gives an *account* of them day by day, with the reason for each day that was left out.

## Running it

    stet build
    ADMIN_NAME=boss ADMIN_PASSWORD='a long password' tmp/main

It listens on `HOST` and `PORT` (127.0.0.1:8080), and keeps its data in the folder `DATA` (data/).
The two admin settings create the first member who can give out roles.

Run the rest in another shell, which needs curl and python3. Boss defines a counter that allows at most 90
days in a shipyard. Ann logs 120 such days, and Boss confirms them.

```sh
api() { curl -s -w '\n' -X "$2" "127.0.0.1:8080$3" -H "Authorization: Bearer $1" ${4:+--json} ${4:+"$4"}; }
get() { python3 -c "import json, sys; print(json.load(sys.stdin)['$1'])"; }

boss=$(curl -s 127.0.0.1:8080/login --json '{"name":"boss","password":"a long password"}' | get token)
ann=$(curl -s 127.0.0.1:8080/join --json '{"name":"ann","password":"another password"}' | get token)
crew=$(api $ann GET /me | get id)

api $boss PUT /fields/length '{"title":"Length in metres"}'
api $boss PUT /fields/rig '{"title":"Rig","choices":["motor","sail"]}'
vessel=$(api $boss POST /vessels '{"name":"Aurora","values":{"length":54.5,"rig":"motor"}}' | get id)
api $boss PUT /counters/deck '{"title":"Deck time","roles":["deckhand","bosun"],
  "activities":["at_sea","shipyard"],
  "vessel":[{"field":"length","min":24},{"field":"rig","one_of":["motor"]}],
  "window_months":60,"cap_days":730,"shipyard_limit_days":90}'

entry=$(api $ann POST /entries '{"vessel":"'$vessel'","role":"deckhand","activity":"shipyard",
  "first_day":"2026-01-01","last_day":"2026-04-30"}' | get id)
api $boss PUT /crew/$crew/entries/$entry/confirmation '{"revision":1}'

api $ann GET "/crew/$crew/totals/deck?on=2026-12-31"
```

The last reply is Ann's account. She has 90 verified days, and the reason that the other 30 were left out is
`shipyard_limit`. Here, `ENTRY` and `ANN` stand for the ids that you'll get.

```json
{"on":"2026-12-31","verified":90,"unverified":0,"runs":[
  {"first_day":"2026-01-01","last_day":"2026-03-31","days":90,"status":"verified",
   "counted_entry":"ENTRY","entries":["ENTRY"],"unmet":[]},
  {"first_day":"2026-04-01","last_day":"2026-04-30","days":30,"status":"left_out",
   "reason":"shipyard_limit","entries":["ENTRY"],"unmet":[]}
],"unmet_terms":{}}
```

A search for candidates with at least 90 verified days finds her:

```sh
api $boss GET "/candidates?verified=deck:90&on=2026-12-31"
```

```json
{"on":"2026-12-31","matches":1,"candidates":[
  {"id":"ANN","name":"ann","totals":{"deck":{"verified":90,"unverified":0}}}
]}
```

### When a vessel changes
Each day is judged by what the vessel was on that day. If Aurora was rerigged for 1 March, record that:

```sh
api $boss PUT /vessels/$vessel/changes/2026-03-01 '{"values":{"rig":"sail"}}'
api $ann GET "/vessels/$vessel?on=2026-02-28"         # values_on still has motor
api $ann GET "/crew/$crew/totals/deck?on=2026-12-31"  # 59 days verified, and 61 that fail vessel.rig
```

- **Record a change** when the vessel itself changed on some date, as when it's lengthened, reflagged
  or put to commercial use. Earlier days count as they did, and entries stay whole and confirmed.
- **Correct the vessel,** by `PUT /vessels/:id`, when its name or a starting value was wrong all along.
  A corrected value applies to every day before the first change that names its field. If you leave out
  `values`, they're all kept. If you send it, even empty, it replaces them all.
- To mend a change, save it again under its date. If the date was wrong, delete it and record another.

### Leaving out short stints
A counter's `min_stint_days` is a whole number of at least 1, and no day counts by a stint that's shorter:

```sh
api $boss PUT /counters/steady '{"title":"Steady work","min_stint_days":14}'
api $ann GET "/crew/$crew/totals/steady?on=2026-01-05"  # 5 days verified, since the whole stint has 120
```

- **A stint** is someone's unbroken time aboard one vessel, including its first day and its last. Entries
  on that vessel that overlap or adjoin are one stint, whatever their roles and activities.
- **The whole stint is measured,** even its days before the window, after the date asked for, or that fail
  another term. A short one's days are `not_qualifying`, with `stint` in `unmet`, and use none of a cap or a
  shipyard limit.
- **Verified days need a confirmed stint.** If it's only long enough with unconfirmed entries, its days count
  as unverified until enough of those are confirmed. So an `unverified` run's `counted_entry` may be confirmed.

### Shutting out an admin
An admin may give any other admin a lower role, by `PUT /members/:id/role`, and it applies from that member's
next request. Nobody may change their own role. You can only remove those below you, so lower an admin first,
and then remove them by `DELETE /members/:id`, which deletes their log too.

If an admin's password is lost or stolen, and there's no other admin whom you trust:

1. Restart the server with a new `ADMIN_NAME` and `ADMIN_PASSWORD`. The name has to be one that no member
   has, and that hasn't been `ADMIN_NAME` before. A new password for the old name changes nothing.
2. Log in as the new admin, and lower the old one to `crew`. Do it at once, since until then they can lower
   you too. Remove them if their log isn't needed.
3. Look through `GET /members` for anyone else whom they gave a role.

## Routes
The roles are `crew`, `recruiter`, `verifier`, `staff` and `admin`, and each may do all that the ones
before it may. Anyone can join, as crew.

| Route | Least role | What it does |
|-|-|-|
| `POST /join`, `/login` | anyone | Takes `name` and `password`, and returns a bearer `token` |
| `GET /me`, `DELETE /me`, `POST /logout` | crew | Shows, deletes or leaves your account |
| `GET /members`, `PUT /members/:id/role` | staff | Lists members, or sets one's `role` |
| `DELETE /members/:id` | staff | Removes a member who is below you, and their whole log |
| `GET /fields`, `/counters` | crew | Shows the definitions |
| `GET /vessels?on=DATE`, `/vessels/:id?on=DATE` | crew | Shows the vessels, with their values on that date |
| `PUT`, `DELETE /fields/:key` | staff | Saves or deletes a field, which holds a number or one of its `choices` |
| `POST /vessels`, `PUT`, `DELETE /vessels/:id` | staff | Registers, corrects or deletes a vessel, which has a `name` and starting `values` by field |
| `PUT`, `DELETE /vessels/:id/changes/:date` | staff | From that date, sets `values` and empties the fields in `cleared`. Replaces any change of that date |
| `PUT`, `DELETE /counters/:key` | staff | Saves or deletes a counter. Only `title` is required |
| `POST /entries`, `PUT`, `DELETE /entries/:id` | crew | Keeps your own log |
| `POST /entries/:id/split` | crew | Divides an entry. `at` is the second part's first day |
| `GET /crew/:crew/entries` | crew | Lists a log |
| `GET /unverified` | verifier | Lists the entries that are waiting |
| `PUT`, `DELETE /crew/:crew/entries/:id/confirmation` | verifier | Confirms an entry, or withdraws that. Send the `revision` that you saw |
| `GET /crew/:crew/totals?on=DATE` | crew | Shows every counter's two totals |
| `GET /crew/:crew/totals/:key?on=DATE` | crew | Shows one counter's account, day by day |
| `GET /candidates?verified=KEY:DAYS&on=DATE` | recruiter | Finds those who meet every minimum. Repeat `verified`, or add `unverified` |

### Members
- A recruiter, or anyone above one, may read every log. Crew get 404 for any but their own.
- Staff give roles up to their own, to members below them. "Shutting out an admin" has the one exception.
- Staff are trusted, apart from the rule on their own vessels below. They define counters and give roles,
  and we can't tell when one person has two accounts.

### Fields, vessels and counters
- Saving a counter or a field replaces all of it, so send again whatever you want to keep.
- A field's value on a day comes from the latest change on or before it that names the field, or else
  from the starting `values`.
- A reply that shows a vessel has `values_on`, for today or for `on`. All but the list also have `changes`,
  earliest first, each with `from`, `values` and `cleared`.
- Whoever has a verified entry on a vessel gets 403 for changing, adding or removing any of its starting
  values, even an admin. They also get 403 for saving or deleting a change that's dated on or before their
  last verified day on it. They may still rename it and record later changes, and other staff may do the rest.

### Entries and confirmations
- An entry's activity is `at_sea`, `at_anchor`, `in_port`, `standby` or `shipyard`.
- Amending an entry removes its confirmation, unless nothing changed. Splitting keeps it on both parts.
- A verifier who confirms or withdraws gets 400 without a `revision`, and 409 `changed` if the entry is no
  longer at that revision.

### Withdrawals
- A withdrawal removes a confirmation from every part that was split from the same entry and still
  carries it. The reply is the entry, with the other parts' ids in `also_withdrawn`, by their first days.
- Withdrawing from an entry that's at the revision given, but has no confirmation, gets 409
  `not_confirmed`. If that entry was split, other parts may still be verified.
- Each entry that loses its confirmation by a withdrawal goes up one revision. It's then shown with
  `withdrawal`, which has the `verifier`, `name` and `at` of the latest. Amending keeps that, splitting keeps
  it on both parts, and only confirming the entry removes it. It has no effect on totals.

### An account, day by day
- `runs` lists consecutive days, with the `entries` that include them. A run's `status` is `verified` or
  `unverified`, with the one `counted_entry`, or else `left_out`, with the first `reason` that applies:
  `after_date`, `before_window`, `not_qualifying`, `shipyard_limit` or `cap`.
- A run's `unmet` names the terms that any of its entries fails on those days. A vessel's change ends a run
  only if the next day differs in something that a run shows.
- `unmet_terms` names the terms that each entry fails on at least one of its days, so an entry there may
  still have days that count.
- In both lists, the order is `role`, `activity`, `stint`, and then `vessel.FIELD` as the counter first
  lists the fields.

### Queries, pages and retries
- The lists of members, vessels, entries, candidates and a counter's days take a `limit` from 1 to 200, which
  is 50 if you leave it out. They give a `next` to send back as `from`.
- Each GET route above refuses any query name that it doesn't take, with 400 and the name in `field`. Case
  matters. An empty `on` gets 400 too, so leave it out for today.
- No write takes a query, not even joining or logging in. Any name in one gets that same 400, and nothing
  changes. A 401, or a 403 for a role below the route's, comes first.
- A write that repeats an `idempotency-key` header gets the first reply. A request that was refused isn't
  remembered, so its repeat is tried afresh.

### Data that an earlier version saved
- Such data may not say which entries were confirmed as one. There, a log's entries with the same verifier,
  time of confirming, vessel, role and activity are taken to share one confirmation, even if they were
  confirmed separately.
- An entry that was withdrawn from before withdrawals were shown keeps its revision, and has no `withdrawal`.

NOTES.md has the rules that must always hold, and the finer ones that this page leaves out.

## Limits
- There can be 50 fields, 200 counters and 20,000 vessels. A vessel can have 100 changes, and all vessels
  together can have 50,000. A log can have 2,000 entries.
- A list of choices or roles has at most 300, a counter has at most 50 conditions, and a search has at most
  10 minimums.
- A member's name has at most 64 bytes, and a title or a vessel's name has at most 200. A request's body has
  at most 64 KB (65,536 bytes), and a larger one gets 413.
- No password can be changed, and there's no limit on how many members may join.
- A search's pages can shift while totals change, so a candidate who moves up may be missed.
- Days off have to be logged, as `standby` for instance, or they end a stint.

## What's proved
These hold for any stored entries, vessels, changes and counters.

**Which days count** (src/vessel.stet, src/counter.stet, src/stints.stet, src/tally.stet)
- An entry qualifies on a day just when its role and activity are ones that the counter allows, its stint
  is long enough, and its vessel's values on that day meet every condition. Each value is from the latest
  change by that day that names its field, or else from the starting values.
- A window has just the dates that NOTES.md gives it.
- No day counts by a stint that's shorter than the counter's minimum. A day is verified only if confirmed
  entries alone make its stint that long. A counter with no minimum ignores stints.
- A calendar day counts at most once, and as either verified or unverified. It counts only if it's in the
  window and an entry qualifies on it, and as verified only if that entry is confirmed.
- The two totals together never pass the cap, and their shipyard days never pass the shipyard limit. Days
  fill those in NOTES.md's order. A qualifying day in the window is left out only if the days ahead of it
  used up the room.
- Both totals equal a formula that's written apart from the code.
- Unverified entries never change a verified total, and adding or confirming an entry never lowers it.
- Dividing an entry into two adjoining ones with the same details never changes a total, wherever its
  vessel's changes fall. That includes dividing it by the split route.
- Saving or deleting a change leaves everyone's totals on each earlier date as they were
  (src/vessels.stet).

**What a reply says** (src/totals.stet, src/day_account.stet, src/explanation.stet, src/search.stet)
- The totals in a member's list, a day-by-day account or a search are those of the member's whole
  stored log, by the stored counter and vessels, in the counter's window.
- An account has each logged day once, in order, with just the entries that include it. Its pages add up
  to the totals.
- A day that counts is shown with an entry that qualifies on it, which is a shipyard entry just when the
  day counts as a shipyard day. A day that's left out has the first reason that applies.
- On each day of a run, `unmet` has just the terms that any of its entries fails. For an entry,
  `unmet_terms` has just those that it fails on at least one day.
- A search finds just the members who have an entry and meet every minimum, and gives the page that was
  asked for. The highest total comes first, by the first `verified` minimum, or else the first
  `unverified`. Ties are in the order of the list of members.

**Who may do what** (src/access.stet, src/state.stet)
- Crew who ask for another member's entries, totals or account get 404, before any log is read. No
  route can open a stored entry for crew who don't own it.
- No route lets anyone but its owner log, amend or delete an entry, except that staff may delete the
  whole log of someone who is no longer a member. Only a verifier who isn't its owner confirms an
  entry, and under their own id.
- An entry whose details change gets a higher revision. Its owner can't move a confirmation to other days
  or details: it stays only on parts of the entry that had it.
- When a verifier takes a confirmation from an entry, it goes from every part that still carries it. Each
  of those goes up one revision and gets the `withdrawal`, and no other confirmation or detail changes
  (src/confirmations.stet). A withdrawal never succeeds on an entry that has no confirmation, such as a part
  that was amended.
- No route takes an entry's confirmation without raising its revision, or ever lowers a revision.
- A withdrawal is saved under the id of whoever made it. No route changes it until the entry is confirmed,
  which removes it.
- No route lets anyone change the starting values of a vessel that they have a verified entry on, or its
  values on any day up to that entry's last. Correcting a vessel, or saving or deleting a change, leaves
  the verified totals of whoever does it as they were (src/vessels.stet). Staff may still change a vessel
  while their entry on it is waiting, and the new values count once it's confirmed.
- A correction that has no `values` leaves the starting values as they were (src/vessels.stet).
- The library's check that staff edit only those below them is lifted only for an admin, and never for that
  admin's own account.
- No route saves starting values, a new change or a counter that fails the check against the fields.

**Where the proofs stop.** They trust the store library to keep its rows. They cover how an answer is
worked out, but not reading the request or writing the reply. They don't promise that a request gets an
answer, so a server that refused more requests, or timed out, would pass too.

## What's checked on every write
These aren't proved, but the server refuses to save a write that would break one (src/state.stet).
- Only staff change fields, vessels and counters.
- An entry names a registered vessel. A vessel or a field that's in use stays, and the field still fits its uses.
- The limits on the numbers of fields, counters, vessels, changes and entries hold.
- A removal deletes a log only if it's by staff, and has deleted the account.

## What's only tested
**Requests and replies**
- Valid requests are accepted, and each route needs the least role in the table above.
- Unknown query names, an empty `on` and any query on a write are refused, and change nothing.
- A write that was acknowledged survives a crash, and a retry doesn't save it twice.

**Members**
- Each role gives only the roles that it may, and a new role applies from the next request. Admins who lower
  each other at once leave at least one admin.
- Staff remove only those below them, and the log goes too.
- Beyond the proved 404, no reply or refusal tells crew anything about another's log. Timing isn't compared.

**Fields, vessels and counters**
- The check against the fields accepts just the values and conditions that fit them.
- A change is saved as it was sent, replaces or deletes only the one of its date, and outlasts a correction.
  A bad one gets 400.
- A vessel is shown with its changes, and with its values on the date that was asked for.
- A counter's `min_stint_days` is saved and shown, and a bad one gets 400.

**Confirmations and withdrawals**
- A confirmation or a withdrawal for an old revision is refused. Only a verifier who isn't an entry's owner
  withdraws from it.
- Amending an entry to fewer days removes its confirmation.
- A confirmation has its verifier's name, and a withdrawal has the name and the time. The second part of a
  split is saved with its withdrawal.
- The proofs take the code's word for which entries are parts of another, and which carry the same
  confirmation. Tests check those, that separate confirmations get different ids, and the ids in
  `also_withdrawn`.

**Totals, accounts and searches**
- Handlers give the proved functions the right date, member and page, and the members in the order of joining.
- A search's `KEY:DAYS` is read as it was meant. Replies have the right JSON, including an account's dates,
  reasons and ids, and the names and order in `unmet` and `unmet_terms`.
- A run goes on for as long as nothing differs the next day.
- Totals, accounts, lists and searches agree with a plain model, after generated edits and crashes.

## Timings
These were measured on the built server, with 200 counters and 20,000 vessels. A full log has 2,000 entries,
and the search is of 10,000 candidates with 30 entries each. A read times out after 30 seconds.

| With | A full log's totals | The search |
|-|-|-|
| Conditions that mostly test numbers | Under 1 s | About 1 s for one minimum, and 3 to 9 s for ten |
| A minimum stint in every counter as well | Under 1 s | Under a tenth longer than that |
| 50 conditions of over 200 choices in every counter | 7 to 15 s | 6 s for one minimum, and ten time out |
| Entries that each span 100 changes to all 50 fields | 7 to 24 s | Not measured |
| Both those choices and those changes | They time out, and one account takes 8 s | Not measured |

## Finding your way in the code
- src/main.stet starts the server. Each group of routes has a module, such as src/vessels.stet.
- src/state.stet has the stored tables and lists their rules, and src/access.stet says who may do what.
- src/tally.stet counts a log's days, and src/explanation.stet gives the reason for each. Their lemmas are in
  src/proofs/.
- src/scenes/ tests the whole server, with a file for each subject. A .tests file beside a module tests that
  module alone.
- The scripts in test/ and slow/ run the built server at its limits. Those in slow/ are run by hand.

To check a change, run `stet prove --thorough`, and then `stet test --thorough --scripts`.
