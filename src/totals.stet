// The routes for one member's totals, and the days behind them.
part proofs/totals

import error
import json { Json }
import time { Date }
import server/http { Request, SignedIn }
import server/saved_state
import server/verbs { Verbs }
import ./access { Viewer }
import ./counter { Counter, Fleet, Span }
import ./entries
import ./entry { earliest_day, Entry }
import ./explanation { Reason, Run }
import ./paging { default_page_size, PageSize }
import ./query { OnDate }
import ./route_options
import ./state { database, State }
import ./tally { Evidence }
import ./vessel { Key }

pub fn add_routes(edit router: http.Router<Text>) {
  router.with(route_options.long_read, group => {
    group.read("GET /crew/:crew/totals", list)
    group.read("GET /crew/:crew/totals/:key", show_days)
  })
}

pub data Totals { verified: Int, unverified: Int }
pub Totals is Json

// A member's whole log, and the whole register of vessels.
pub spec fn stored_evidence(state: State, counter: Counter, crew: Str) -> Evidence {
  Evidence { counter, vessels: state.vessels.contents(), entries: state.log_of(crew) }
}

// Whether these are the totals that the evidence gives, in its counter's window on that date.
pub spec fn Totals.follow_from(self, evidence: Evidence, on: Date) -> Bool {
  window = evidence.counter.window(on)
  @verified == evidence.verified_total(window) and @unverified == evidence.unverified_total(window)
}

// Whether two states give every member the same totals, by any counter and in any window.
pub spec fn are_all_the_same(before: State, after: State) -> Bool {
  opaque
  every crew: Text, counter: Counter, window: Span {
    (a, b) = (stored_evidence(after, counter, crew), stored_evidence(before, counter, crew))
    a.verified_total(window) == b.verified_total(window)
      and a.unverified_total(window) == b.unverified_total(window)
  }
}

// Whether they do that on each date before `day`.
pub spec fn are_the_same_before(before: State, after: State, day: Int) -> Bool {
  opaque
  every crew: Text, counter: Counter, on: Date {
    (a, b) = (stored_evidence(after, counter, crew), stored_evidence(before, counter, crew))
    window = counter.window(on)
    if on.day_number() < day {
      a.verified_total(window) == b.verified_total(window)
        and a.unverified_total(window) == b.unverified_total(window)
    }
  }
}

// Whether they give one member the same verified totals.
pub spec fn are_same_verified(before: State, after: State, crew: Str) -> Bool {
  opaque
  every counter: Counter, window: Span {
    stored_evidence(after, counter, crew).verified_total(window)
      == stored_evidence(before, counter, crew).verified_total(window)
  }
}

pub fn totals_of(counter: Counter, fleet: Fleet, log: [Entry], on: Date) -> Totals {
  claim result.follow_from(tally.evidence_of(counter, fleet, log), on)

  counted = tally.count_days(counter, fleet, log, counter.window(on))
  Totals { verified: counted.verified, unverified: counted.unverified }
}

// Whether each vessel in `fleet` is as the register has it.
pub spec fn is_current(fleet: Fleet, state: State) -> Bool {
  every id, vessel in fleet { identical(state.vessels.row(id), some(vessel)) }
}

// Whether `log` has just the member's entries, and `fleet` has the vessels that they name.
pub spec fn is_loaded(state: State, crew: Str, log: [Entry], fleet: Fleet) -> Bool {
  is_current(fleet, state)
    and every entry in log {
      state.log_of(crew).has(entry) and fleet.has(entry.period.vessel)
    }
    and every entry in state.log_of(crew) { log.has(entry) }
}

// Returns a member's entries in the order of their ids, and adds the vessels that they name to
// `fleet`.
pub fn read_log(state: State, viewer: Viewer, crew: Str, edit fleet: Fleet) -> List<Entry> {
  claim if succeeds and is_current(old fleet, state) { is_loaded(state, crew, result, fleet) }

  var log = List<Entry>()
  for row in state.entries.all().under(crew) {
    invariant every entry in log {
      state.log_of(crew).has(entry) and fleet.has(entry.period.vessel)
    }

    invariant every id: Text {
      if state.entries.row((crew, id)) is some(stored) and access.contents(stored) is some(entry) {
        _rest.rows_left().has((crew, id)) or log.has(entry)
      }
    }

    entry = viewer.open(row.value())
    id = entry.period.vessel
    if not fleet.has(id) {
      fleet[id] = state.vessels.get(id) else panic("a logged vessel stays")
    }

    log.push(entry)
  }

  log
}

data TotalList is Json { on: Date, totals: Map<Text, Totals> }

fn list(caller: SignedIn<Text>, request: Request, crew: Str, wanted: OnDate) -> TotalList {
  claim if access.is_outsider(caller, crew) {
    fails error.Error { status: 404, .. } and saved_state.Database.read never called
  }

  entries.check_log(caller, crew)
  query.refuse_unknown_names(request, wanted)
  on = query.date_asked(request, wanted.on)
  database.read(request, state => total_list(state, access.viewer_for(caller), crew, on))
}

fn total_list(state: State, viewer: Viewer, crew: Str, on: Date) -> TotalList {
  // There are totals for just the counters that are defined, and they're of the whole log.
  claim if succeeds {
    result.on == on and every key: Text {
      match state.counters.row(key) {
        none => not result.totals.has(key)
        some(counter) => result.totals.get(key) is some(found)
          and found.follow_from(stored_evidence(state, counter, crew), on)
      }
    }
  }

  var fleet = Fleet(), totals = Map<Text, Totals>()
  log = read_log(state, viewer, crew, edit fleet)
  for row in state.counters.all() {
    proof loaded_log_gives_same_totals(state, crew, log, fleet, row.value(), row.value().window(on))
    totals[row.key()] = totals_of(row.value(), fleet, log, on)
  }

  TotalList { on, totals }
}

type Status = verified | unverified | left_out

data RunView {
  first_day: Date,
  last_day: Date,
  days: Int,
  status: Status,
  counted_entry: Text? = none,
  reason: Reason? = none,
  entries: List<Text>,
  unmet: List<Text>,
}

fn run_view(run: Run, ids: [Text]) -> RunView {
  claim result.days_with(:verified) == run.days_shown(true)
  claim result.days_with(:unverified) == run.days_shown(false)

  left_out = RunView {
    first_day: Date.from_day_number(run.days.first),
    last_day: Date.from_day_number(run.days.last),
    days: run.days.last - run.days.first + 1,
    status: :left_out,
    entries: run.entries.map(at => ids[at]),
    unmet: run.unmet.map(term => term.label()),
  }

  match run.outcome {
    :left_out(reason) => RunView { ..left_out, reason }
    :counted(at, is_verified) => RunView {
      ..left_out,
      status: if is_verified { :verified } else { :unverified },
      counted_entry: ids[at],
    }
  }
}

data WantedDays is http.Query {
  on: Date? = none,
  from: Date? = none,
  limit: PageSize = default_page_size,
}

// `unmet_terms` is by the id of each entry that fails a term on any of its days.
data DayList is Json {
  on: Date,
  verified: Int,
  unverified: Int,
  runs: List<RunView>,
  unmet_terms: Map<Text, List<Text>>,
  next: Date?,
}

fn show_days(
  caller: SignedIn<Text>,
  request: Request,
  crew: Str,
  key: Key,
  wanted: WantedDays,
) -> DayList {
  claim if access.is_outsider(caller, crew) {
    fails error.Error { status: 404, .. } and saved_state.Database.read never called
  }

  entries.check_log(caller, crew)
  query.refuse_unknown_names(request, wanted)
  on = query.date_asked(request, wanted.on)
  database.read(request, state => day_list(state, access.viewer_for(caller), crew, key, wanted, on))
}

spec fn RunView.days_with(self, status: Status) -> Int {
  if @status == status { @days } else { 0 }
}

fn day_list(
  state: State,
  viewer: Viewer,
  crew: Str,
  key: Key,
  wanted: WantedDays,
  on: Date,
) -> DayList {
  claim if succeeds {
    result.on == on
      and state.counters.row(key) is some(counter)
      and Totals { verified: result.verified, unverified: result.unverified }.follow_from(
        stored_evidence(state, counter, crew),
        on,
      )
  }

  // `explain` has the rule for an account that takes several pages.
  claim if succeeds and wanted.from is none and result.next is none {
    result.runs.sum(run => run.days_with(:verified)) == result.verified
      and result.runs.sum(run => run.days_with(:unverified)) == result.unverified
  }

  counter = error.found(state.counters.get(key))
  var fleet = Fleet(), unmet_terms = Map<Text, List<Text>>()
  log = read_log(state, viewer, crew, edit fleet)
  proof loaded_log_gives_same_totals(state, crew, log, fleet, counter, counter.window(on))
  ids = state.entries.all().under(crew).keys().map(((_, id)) => id)
  from = wanted.from?.day_number() else earliest_day
  page = explanation.explain(counter, fleet, log, counter.window(on), from, wanted.limit)
  for at, terms in page.unmet_terms {
    if not terms.is_empty() { unmet_terms[ids[at]] = terms.map(term => term.label()) }
  }

  runs = page.runs.map(run => run_view(run, ids))
  prove runs.sum(run => run.days_with(:verified)) == page.runs.sum(run => run.days_shown(true))
  prove runs.sum(run => run.days_with(:unverified)) == page.runs.sum(run => run.days_shown(false))
  prove page.runs.sum(run => run.days_shown(true))
    == page.tally.days_between(from, page.end(), true)
  prove page.runs.sum(run => run.days_shown(false))
    == page.tally.days_between(from, page.end(), false)
  DayList {
    on,
    verified: page.tally.verified,
    unverified: page.tally.unverified,
    runs,
    unmet_terms,
    next: page.next.map(day => Date.from_day_number(day)),
  }
}
