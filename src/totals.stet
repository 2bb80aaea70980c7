// The routes for one member's totals.
import json { Json }
import time { Date }
import server/http { Request, SignedIn }
import server/verbs { Verbs }
import ./access { Viewer }
import ./counter { Counter, Fleet }
import ./entries
import ./entry { Entry }
import ./state { database, State }
import ./tally

pub fn add_routes(edit router: http.Router<Text>) {
  router.with(http.Options { slow: :cut }, group => { group.read("GET /crew/:crew/totals", list) })
}

pub data Totals { verified: Int, unverified: Int }
pub Totals is Json

pub fn totals_of(counter: Counter, fleet: Fleet, log: [Entry], on: Date) -> Totals {
  counted = tally.count_days(counter, fleet, log, counter.window(on))
  Totals { verified: counted.verified, unverified: counted.unverified }
}

// Returns a member's entries in the order of their ids, and adds the vessels that they name to
// `fleet`.
pub fn read_log(state: State, viewer: Viewer, crew: Str, edit fleet: Fleet) -> List<Entry> {
  var log = List<Entry>()
  for row in state.entries.all().under(crew) {
    entry = viewer.open(row.value())
    id = entry.period.vessel
    if not fleet.has(id) {
      fleet[id] = state.vessels.get(id) else panic("a logged vessel stays")
    }

    log.push(entry)
  }

  log
}

pub fn today() -> Date { time.date(Clock.now()) }

data OnDate is http.Query { on: Date? = none }
data TotalList is Json { on: Date, totals: Map<Text, Totals> }

fn list(caller: SignedIn<Text>, request: Request, crew: Str, wanted: OnDate) -> TotalList {
  entries.check_log(caller, crew)
  on = wanted.on else today()
  database.read(request, state => {
    var fleet = Fleet(), totals = Map<Text, Totals>()
    log = read_log(state, access.viewer_for(caller), crew, edit fleet)
    for row in state.counters.all() { totals[row.key()] = totals_of(row.value(), fleet, log, on) }
    TotalList { on, totals }
  })
}
