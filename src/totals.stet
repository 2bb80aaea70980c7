// The routes for one member's totals, and the days behind them.
import error
import json { Json }
import time { Date }
import server/http { Request, SignedIn }
import server/saved_state
import server/verbs { Verbs }
import ./access { Viewer }
import ./counter { Fleet }
import ./day_account { day_list, DayList, WantedDays }
import ./logs { read_log, stored_evidence }
import ./query { OnDate }
import ./route_options
import ./state { database, State }
import ./tally { Totals, totals_of }
import ./vessel { Key }

pub fn add_routes(edit router: http.Router<Text>) {
  router.with(route_options.long_read, group => {
    group.read("GET /crew/:crew/totals", list)
    group.read("GET /crew/:crew/totals/:key", show_days)
  })
}

data TotalList is Json { on: Date, totals: Map<Text, Totals> }

fn list(caller: SignedIn<Text>, request: Request, crew: Str, wanted: OnDate) -> TotalList {
  claim if access.is_outsider(caller, crew) {
    fails error.Error { status: 404, .. } and saved_state.Database.read never called
  }

  logs.check_log(caller, crew)
  query.refuse_unknown_names(request, wanted)
  on = query.date_asked(request, wanted.on)
  database.read(request, state => total_list(state, access.viewer_for(caller), crew, on))
}

fn total_list(state: State, viewer: Viewer, crew: Str, on: Date) -> TotalList {
  // There are totals for just the counters that are defined, and they're of the whole log.
  claim if succeeds {
    result.on == on and every key: Text {
      match state.counters.row(key) {
        none => not result.totals.has(key)
        some(counter) => result.totals.get(key) is some(found)
          and found.follow_from(stored_evidence(state, counter, crew), on)
      }
    }
  }

  var fleet = Fleet(), totals = Map<Text, Totals>()
  log = read_log(state, viewer, crew, edit fleet)
  for row in state.counters.all() {
    proof logs.loaded_log_gives_same_totals(
      state,
      crew,
      log,
      fleet,
      row.value(),
      row.value().window(on),
    )
    totals[row.key()] = totals_of(row.value(), fleet, log, on)
  }

  TotalList { on, totals }
}

fn show_days(
  caller: SignedIn<Text>,
  request: Request,
  crew: Str,
  key: Key,
  wanted: WantedDays,
) -> DayList {
  claim if access.is_outsider(caller, crew) {
    fails error.Error { status: 404, .. } and saved_state.Database.read never called
  }

  logs.check_log(caller, crew)
  query.refuse_unknown_names(request, wanted)
  on = query.date_asked(request, wanted.on)
  database.read(request, state => day_list(state, access.viewer_for(caller), crew, key, wanted, on))
}
