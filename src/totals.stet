// The routes for one member's totals, and the days behind them.
import error
import json { Json }
import time { Date }
import server/http { Request, SignedIn }
import server/saved_state
import server/verbs { Verbs }
import ./access { Viewer }
import ./counter { Counter, Fleet, Span }
import ./entry { earliest_day, Entry }
import ./explanation { Reason, Run }
import ./logs { read_log, stored_evidence }
import ./paging { default_page_size, PageSize }
import ./query { OnDate }
import ./route_options
import ./state { database, State }
import ./tally { Evidence }
import ./vessel { Key }

pub fn add_routes(edit router: http.Router<Text>) {
  router.with(route_options.long_read, group => {
    group.read("GET /crew/:crew/totals", list)
    group.read("GET /crew/:crew/totals/:key", show_days)
  })
}

pub data Totals { verified: Int, unverified: Int }
pub Totals is Json

// Whether these are the totals that the evidence gives, in its counter's window on that date.
pub spec fn Totals.follow_from(self, evidence: Evidence, on: Date) -> Bool {
  window = evidence.counter.window(on)
  @verified == evidence.verified_total(window) and @unverified == evidence.unverified_total(window)
}

pub fn totals_of(counter: Counter, fleet: Fleet, log: [Entry], on: Date) -> Totals {
  claim result.follow_from(tally.evidence_of(counter, fleet, log), on)

  counted = tally.count_days(counter, fleet, log, counter.window(on))
  Totals { verified: counted.verified, unverified: counted.unverified }
}

data TotalList is Json { on: Date, totals: Map<Text, Totals> }

fn list(caller: SignedIn<Text>, request: Request, crew: Str, wanted: OnDate) -> TotalList {
  claim if access.is_outsider(caller, crew) {
    fails error.Error { status: 404, .. } and saved_state.Database.read never called
  }

  logs.check_log(caller, crew)
  query.refuse_unknown_names(request, wanted)
  on = query.date_asked(request, wanted.on)
  database.read(request, state => total_list(state, access.viewer_for(caller), crew, on))
}

fn total_list(state: State, viewer: Viewer, crew: Str, on: Date) -> TotalList {
  // There are totals for just the counters that are defined, and they're of the whole log.
  claim if succeeds {
    result.on == on and every key: Text {
      match state.counters.row(key) {
        none => not result.totals.has(key)
        some(counter) => result.totals.get(key) is some(found)
          and found.follow_from(stored_evidence(state, counter, crew), on)
      }
    }
  }

  var fleet = Fleet(), totals = Map<Text, Totals>()
  log = read_log(state, viewer, crew, edit fleet)
  for row in state.counters.all() {
    proof logs.loaded_log_gives_same_totals(
      state,
      crew,
      log,
      fleet,
      row.value(),
      row.value().window(on),
    )
    totals[row.key()] = totals_of(row.value(), fleet, log, on)
  }

  TotalList { on, totals }
}

type Status = verified | unverified | left_out

data RunView {
  first_day: Date,
  last_day: Date,
  days: Int,
  status: Status,
  counted_entry: Text? = none,
  reason: Reason? = none,
  entries: List<Text>,
  unmet: List<Text>,
}

fn run_view(run: Run, ids: [Text]) -> RunView {
  claim result.days_with(:verified) == run.days_shown(true)
  claim result.days_with(:unverified) == run.days_shown(false)

  left_out = RunView {
    first_day: Date.from_day_number(run.days.first),
    last_day: Date.from_day_number(run.days.last),
    days: run.days.last - run.days.first + 1,
    status: :left_out,
    entries: run.entries.map(at => ids[at]),
    unmet: run.unmet.map(term => term.label()),
  }

  match run.outcome {
    :left_out(reason) => RunView { ..left_out, reason }
    :counted(at, is_verified) => RunView {
      ..left_out,
      status: if is_verified { :verified } else { :unverified },
      counted_entry: ids[at],
    }
  }
}

data WantedDays is http.Query {
  on: Date? = none,
  from: Date? = none,
  limit: PageSize = default_page_size,
}

// `unmet_terms` is by the id of each entry that fails a term on any of its days.
data DayList is Json {
  on: Date,
  verified: Int,
  unverified: Int,
  runs: List<RunView>,
  unmet_terms: Map<Text, List<Text>>,
  next: Date?,
}

fn show_days(
  caller: SignedIn<Text>,
  request: Request,
  crew: Str,
  key: Key,
  wanted: WantedDays,
) -> DayList {
  claim if access.is_outsider(caller, crew) {
    fails error.Error { status: 404, .. } and saved_state.Database.read never called
  }

  logs.check_log(caller, crew)
  query.refuse_unknown_names(request, wanted)
  on = query.date_asked(request, wanted.on)
  database.read(request, state => day_list(state, access.viewer_for(caller), crew, key, wanted, on))
}

spec fn RunView.days_with(self, status: Status) -> Int {
  if @status == status { @days } else { 0 }
}

fn day_list(
  state: State,
  viewer: Viewer,
  crew: Str,
  key: Key,
  wanted: WantedDays,
  on: Date,
) -> DayList {
  claim if succeeds {
    result.on == on
      and state.counters.row(key) is some(counter)
      and Totals { verified: result.verified, unverified: result.unverified }.follow_from(
        stored_evidence(state, counter, crew),
        on,
      )
  }

  // `explain` has the rule for an account that takes several pages.
  claim if succeeds and wanted.from is none and result.next is none {
    result.runs.sum(run => run.days_with(:verified)) == result.verified
      and result.runs.sum(run => run.days_with(:unverified)) == result.unverified
  }

  counter = error.found(state.counters.get(key))
  var fleet = Fleet(), unmet_terms = Map<Text, List<Text>>()
  log = read_log(state, viewer, crew, edit fleet)
  proof logs.loaded_log_gives_same_totals(state, crew, log, fleet, counter, counter.window(on))
  ids = state.entries.all().under(crew).keys().map(((_, id)) => id)
  from = wanted.from?.day_number() else earliest_day
  page = explanation.explain(counter, fleet, log, counter.window(on), from, wanted.limit)
  for at, terms in page.unmet_terms {
    if not terms.is_empty() { unmet_terms[ids[at]] = terms.map(term => term.label()) }
  }

  runs = page.runs.map(run => run_view(run, ids))
  prove runs.sum(run => run.days_with(:verified)) == page.runs.sum(run => run.days_shown(true))
  prove runs.sum(run => run.days_with(:unverified)) == page.runs.sum(run => run.days_shown(false))
  prove page.runs.sum(run => run.days_shown(true))
    == page.tally.days_between(from, page.end(), true)
  prove page.runs.sum(run => run.days_shown(false))
    == page.tally.days_between(from, page.end(), false)
  DayList {
    on,
    verified: page.tally.verified,
    unverified: page.tally.unverified,
    runs,
    unmet_terms,
    next: page.next.map(day => Date.from_day_number(day)),
  }
}
