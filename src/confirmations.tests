// No route makes a confirmation without an id any more, so this builds such a log by hand.
import server/saved_state
import ./access { Role }
import ./entry { Period }

const period = Period { vessel: "v", role: "cook", activity: :at_sea, first_day: 10, last_day: 20 }

test "confirmations with no id are one if their verifier, time, vessel, role and activity match" {
  confirmation = Confirmation { verifier: "vic", name: "vic", at: Moment.epoch() }
  named = Entry { period, confirmation }
  var state = State {}
  state.entries.put(("bo", "his"), Private("bo", named))
  for (id, entry) in [
    ("named", named),
    ("sooner", Entry { ..named, period: Period { ..period, first_day: 1, last_day: 2 } }),
    ("vessel", Entry { ..named, period: Period { ..period, vessel: "w" } }),
    ("role", Entry { ..named, period: Period { ..period, role: "bosun" } }),
    ("activity", Entry { ..named, period: Period { ..period, activity: :in_port } }),
    ("verifier", Entry { period, confirmation: Confirmation { ..confirmation, verifier: "val" } }),
    (
      "time",
      Entry { period, confirmation: Confirmation { ..confirmation, at: Moment.epoch() + 1us } },
    ),
    ("new", Entry { period, confirmation: Confirmation { ..confirmation, id: "1" } }),
  ] {
    state.entries.put(("ann", id), Private("ann", entry))
  }

  tx = saved_state.fake_tx("val", Moment.epoch(), role: Role.verifier.level)
  withdrawal = Withdrawal { verifier: "val", name: "val", at: tx.now }
  expect withdraw_stored(edit state, access.writer_for(tx), "ann", named, withdrawal)
    == ["sooner", "named"]
  expect state.entries.all_by(it => it.unverified).keys() == [("ann", "named"), ("ann", "sooner")]
}
