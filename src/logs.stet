// Checks who may see a member's stored log, and loads it with its vessels, ready for counting.
part proofs/logs

import error
import server/http { SignedIn }
import ./access { Viewer }
import ./counter { Counter, Fleet, Span }
import ./entry { Entry }
import ./state { database, State }
import ./tally { Evidence }

// Fails with 404 unless `crew` is a member whose log the caller may see.
pub fn check_log(caller: SignedIn<Text>, crew: Str) {
  access.viewer_for(caller).permit_log(crew)
  _ = error.found(database.members().get(crew))
}

// A member's whole log, and the whole register of vessels.
pub spec fn stored_evidence(state: State, counter: Counter, crew: Str) -> Evidence {
  Evidence { counter, vessels: state.vessels.contents(), entries: state.log_of(crew) }
}

// Whether each vessel in `fleet` is as the register has it.
pub spec fn is_current(fleet: Fleet, state: State) -> Bool {
  every id, vessel in fleet { identical(state.vessels.row(id), some(vessel)) }
}

// Whether `log` has just the member's entries, and `fleet` has the vessels that they name.
pub spec fn is_loaded(state: State, crew: Str, log: [Entry], fleet: Fleet) -> Bool {
  is_current(fleet, state)
    and every entry in log {
      state.log_of(crew).has(entry) and fleet.has(entry.period.vessel)
    }
    and every entry in state.log_of(crew) { log.has(entry) }
}

// Returns a member's entries in the order of their ids, and adds the vessels that they name to
// `fleet`.
pub fn read_log(state: State, viewer: Viewer, crew: Str, edit fleet: Fleet) -> List<Entry> {
  claim if succeeds and is_current(old fleet, state) { is_loaded(state, crew, result, fleet) }

  var log = List<Entry>()
  for row in state.entries.all().under(crew) {
    invariant every entry in log {
      state.log_of(crew).has(entry) and fleet.has(entry.period.vessel)
    }

    invariant every id: Text {
      if state.entries.row((crew, id)) is some(stored) and access.contents(stored) is some(entry) {
        _rest.rows_left().has((crew, id)) or log.has(entry)
      }
    }

    entry = viewer.open(row.value())
    id = entry.period.vessel
    if not fleet.has(id) {
      fleet[id] = state.vessels.get(id) else panic("a logged vessel stays")
    }

    log.push(entry)
  }

  log
}
