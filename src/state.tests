// These tests break the rules in `State.rules` on purpose. The routes never do, so nothing else
// would notice if one were weakened.
import server/members
import ./access { Role }
import ./counter { Condition }
import ./entry { Confirmation, Period, Withdrawal }
import ./history { Change, History }
import ./vessel { Keys }

const period = Period { vessel: "v", role: "cook", activity: :at_sea, first_day: 10, last_day: 20 }

fn entry_of(take logged: Period, verifier: Str? = none, revision: Int = 2) -> Entry {
  confirmation = verifier.map(id => Confirmation { verifier: id, name: id, at: Moment.epoch() })
  Entry { period: logged, revision, confirmation }
}

fn withdrawn_by(verifier: Str, revision: Int = 3) -> Entry {
  withdrawal = Withdrawal { verifier, name: verifier, at: Moment.epoch() }
  Entry { period, revision, withdrawal }
}

fn put(edit state: State, id: Str, take entry: Entry) {
  state.entries.put(("ann", id), Private("ann", entry))
}

// Returns whether the rules let a member make this edit, when Ann has the entries "pending",
// "verified" and "withdrawn", and there are the vessels "v" and "w" and the field "length".
fn is_allowed(user_id: Str, role: Role, make_edit: fn(edit State)) -> Bool {
  var before = State {}
  before.fields.put("length", Field { title: "Length" })
  for id in ["v", "w"] { before.vessels.put(id, Vessel { name: id }) }
  put(edit before, "pending", entry_of(period))
  put(edit before, "verified", entry_of(period, "vic"))
  put(edit before, "withdrawn", withdrawn_by("vic", revision: 2))
  var after = copy before, tx = saved_state.fake_tx(user_id, Moment.epoch(), role: role.level)
  make_edit(edit after)
  saved_state.run_rules(before, after, edit tx)
  tx.broken_rule is none
}

// Entries

test "only its owner logs, amends or deletes an entry" {
  user = each("ann", "bo")
  is_ann = user == "ann"
  longer = entry_of(Period { ..period, last_day: 21 }, revision: 3)
  expect is_allowed(user, :admin, state => put(edit state, "new", longer)) == is_ann
  expect is_allowed(user, :admin, state => put(edit state, "pending", longer)) == is_ann
  expect is_allowed(user, :admin, state => state.entries.remove(("ann", "pending"))) == is_ann
  expect not is_allowed(
    user,
    :admin,
    state => state.entries.put((user, "x"), Private("cy", longer)),
  )
}

test "only staff delete the whole log of another, and only once they are no longer a member" {
  (role, is_member) = (each(Role.all), each(true, false))
  var before = State {}, tx = saved_state.fake_tx("bo", Moment.epoch(), role: role.level)
  crew: Text = if is_member {
    members.add_account(edit tx, "ann", members.no_password(), database).id
  } else {
    "gone"
  }

  before.entries.put((crew, "only"), Private(crew, entry_of(period)))
  var after = copy before
  after.entries.remove((crew, "only"))
  saved_state.run_rules(before, after, edit tx)
  expect (tx.broken_rule is none) == (role is :staff | :admin and not is_member)
}

test "a revision that a verifier saw is never used for other details" {
  revision = each(1, 2, 3)
  (same, other) = (
    entry_of(period, revision: revision),
    entry_of(Period { ..period, role: "captain" }, revision: revision),
  )
  expect is_allowed("ann", :crew, state => put(edit state, "pending", same)) == (revision >= 2)
  expect is_allowed("ann", :crew, state => put(edit state, "pending", other)) == (revision == 3)
}

test "an entry names a registered vessel" {
  vessel = each("w", "unknown")
  entry = entry_of(Period { ..period, vessel })
  expect is_allowed("ann", :crew, state => put(edit state, "new", entry)) == (vessel == "w")
}

// Confirmations and withdrawals

test "only another member who is a verifier confirms an entry, in their own name" {
  by_vic = entry_of(period, "vic")
  expect is_allowed("vic", :verifier, state => put(edit state, "pending", by_vic))
  expect not is_allowed("vic", :recruiter, state => put(edit state, "pending", by_vic))
  expect not is_allowed("val", :verifier, state => put(edit state, "pending", by_vic))
  expect not is_allowed("ann", :admin, state => put(edit state, "pending", entry_of(period, "ann")))
}

test "a confirmation doesn't carry over to days or details that it wasn't given for" {
  changed = each(
    Period { ..period, first_day: 9 },
    Period { ..period, last_day: 21 },
    Period { ..period, role: "captain" },
    Period { ..period, activity: :in_port },
    Period { ..period, vessel: "w" },
  )
  expect not is_allowed(
    "ann",
    :crew,
    state => put(edit state, "verified", entry_of(changed, "vic", revision: 3)),
  )
}

test "a confirmation carries over to a part of its entry, but can't be made up" {
  part = Period { ..period, first_day: 15 }
  expect is_allowed("ann", :crew, state => put(edit state, "new", entry_of(part, "vic")))
  expect not is_allowed("ann", :crew, state => put(edit state, "new", entry_of(part, "val")))
}

test "an entry loses or changes its confirmation only by going up a revision" {
  revision = each(2, 3)
  entry = each(withdrawn_by("val", revision), entry_of(period, "val", revision))
  expect is_allowed("val", :verifier, state => put(edit state, "verified", entry))
    == (revision == 3)
}

test "a withdrawal is shown in its own verifier's name" {
  (entry, is_honest) = each(
    (withdrawn_by("val"), true),
    (withdrawn_by("vic"), false),
    (entry_of(period, revision: 3), false),
  )
  expect is_allowed("val", :verifier, state => put(edit state, "verified", entry)) == is_honest
}

test "confirming an entry removes its withdrawal, and nothing else does" {
  (kept, bare) = (withdrawn_by("vic"), entry_of(period, revision: 3))
  user = each("ann", "val")
  expect is_allowed(user, :verifier, state => put(edit state, "withdrawn", kept))
  expect not is_allowed(user, :verifier, state => put(edit state, "withdrawn", bare))

  confirmed = entry_of(period, "val")
  with_both = Entry { ..confirmed, withdrawal: kept.withdrawal }
  expect is_allowed("val", :verifier, state => put(edit state, "withdrawn", confirmed))
  expect not is_allowed("val", :verifier, state => put(edit state, "withdrawn", with_both))
}

// Fields, vessels and counters

test "a vessel or a counter is saved only if it fits the fields" {
  field = each("length", "beam")
  vessel = Vessel { name: "V", values: Map.of_pairs([(field, :number(9))]) }
  counter = Counter { title: "C", vessel: [Condition { field, min: 9 }] }
  expect is_allowed("bo", :staff, state => state.vessels.put("v", vessel)) == (field == "length")
  expect is_allowed("bo", :staff, state => state.counters.put("c", counter)) == (field == "length")
  for change in [Change { from: 1, values: vessel.values }, Change { from: 1, cleared: [field] }] {
    changed = Vessel { name: "V", history: Frozen.of(History().with_change(change)) }
    expect is_allowed("bo", :staff, state => state.vessels.put("v", changed)) == (field == "length")
  }
}

test "only staff change definitions" {
  role = each(Role.all)
  is_staff = role is :staff | :admin
  expect is_allowed("bo", role, state => state.fields.put("f", Field { title: "F" })) == is_staff
  expect is_allowed("bo", role, state => state.vessels.put("v", Vessel { name: "V" })) == is_staff
  expect is_allowed("bo", role, state => state.counters.put("c", Counter { title: "C" }))
    == is_staff
}

fn rig_with(take choices: Keys?) -> Field { Field { title: "Rig", choices } }

test "a field changes or goes only if the vessels and counters that use it still fit" {
  user = each("nothing", "vessel", "change", "counter")
  (changed, fits) = each<(Field?, Bool)>(
    (some(rig_with(["oars", "sail"])), true),
    (some(rig_with(["motor"])), false),
    (some(rig_with(none)), false),
    (none, false),
  )

  var before = State {}
  before.fields.put("length", Field { title: "Length" })
  before.fields.put("rig", rig_with(["motor", "sail", "oars"]))
  var vessel = Vessel { name: "V", values: Map.of_pairs([("length", :number(9))]) }
  is_long = Condition { field: "length", min: 9 }
  before.vessels.put("a", vessel)
  before.counters.put("a", Counter { title: "C", vessel: [is_long] })

  vessel.values["rig"] = :choice("sail")
  is_unpowered = Condition { field: "rig", one_of: ["sail", "oars"] }
  if user == "vessel" { before.vessels.put("b", vessel) }
  if user == "change" {
    history = History().with_change(Change { from: 1, values: vessel.values })
    before.vessels.put("b", Vessel { name: "V", history: Frozen.of(history) })
  }

  if user == "counter" {
    before.counters.put("b", Counter { title: "C", vessel: [is_long, is_unpowered] })
  }

  var after = copy before, tx = saved_state.fake_tx("bo", Moment.epoch(), role: Role.staff.level)
  if changed is some(field) { after.fields.put("rig", field) } else { after.fields.remove("rig") }
  saved_state.run_rules(before, after, edit tx)
  expect (tx.broken_rule is none) == (fits or user == "nothing")
}

test "a condition needs its field to have every one of its choices" {
  condition = Condition { field: "rig", one_of: ["sail", "oars"] }
  expect not condition.suits(rig_with([each("sail", "oars"), "motor"]))
}

// Limits on rows

test "a log has at most 2,000 entries" {
  count = each(2_000, 2_001)
  fits = is_allowed("ann", :crew, state => {
    for i in 3..count { put(edit state, "{i}", entry_of(period)) }
  })

  expect fits == (count == 2_000)
}

fn vessel_with_changes(count: Int) -> Vessel {
  var history = History()
  for from in 0..count {
    history = history.with_change(Change { from, cleared: ["length"] })
  }

  Vessel { name: "V", history: Frozen.of(history) }
}

test "a vessel has at most 100 changes" {
  count = each(100, 101)
  expect is_allowed("bo", :staff, state => state.vessels.put("v", vessel_with_changes(count)))
    == (count == 100)
}

test "all vessels together have at most 50,000 changes" {
  (full, more) = (vessel_with_changes(100), each(0, 1))
  fits = is_allowed("bo", :staff, state => {
    for i in 0..500 { state.vessels.put("{i}", full) }
    state.vessels.put("v", vessel_with_changes(more))
  })

  expect fits == (more == 0)
}
