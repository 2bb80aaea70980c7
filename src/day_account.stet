// One page of the account that justifies a counter's totals day by day, as a reply shows it.
import error
import json { Json }
import time { Date }
import server/http
import ./access { Viewer }
import ./counter { Fleet }
import ./entry { earliest_day }
import ./explanation { Reason, Run }
import ./logs { read_log, stored_evidence }
import ./paging { default_page_size, PageSize }
import ./state { State }
import ./tally { Totals }
import ./vessel { Key }

type Status = verified | unverified | left_out

data RunView {
  first_day: Date,
  last_day: Date,
  days: Int,
  status: Status,
  counted_entry: Text? = none,
  reason: Reason? = none,
  entries: List<Text>,
  unmet: List<Text>,
}

spec fn RunView.days_with(self, status: Status) -> Int {
  if @status == status { @days } else { 0 }
}

fn run_view(run: Run, ids: [Text]) -> RunView {
  claim result.days_with(:verified) == run.days_shown(true)
  claim result.days_with(:unverified) == run.days_shown(false)

  left_out = RunView {
    first_day: Date.from_day_number(run.days.first),
    last_day: Date.from_day_number(run.days.last),
    days: run.days.last - run.days.first + 1,
    status: :left_out,
    entries: run.entries.map(at => ids[at]),
    unmet: run.unmet.map(term => term.label()),
  }

  match run.outcome {
    :left_out(reason) => RunView { ..left_out, reason }
    :counted(at, is_verified) => RunView {
      ..left_out,
      status: if is_verified { :verified } else { :unverified },
      counted_entry: ids[at],
    }
  }
}

pub data WantedDays is http.Query {
  on: Date? = none,
  from: Date? = none,
  limit: PageSize = default_page_size,
}

// `unmet_terms` is by the id of each entry that fails a term on any of its days.
pub data DayList is Json {
  on: Date,
  verified: Int,
  unverified: Int,
  runs: List<RunView>,
  unmet_terms: Map<Text, List<Text>>,
  next: Date?,
}

pub fn day_list(
  state: State,
  viewer: Viewer,
  crew: Str,
  key: Key,
  wanted: WantedDays,
  on: Date,
) -> DayList {
  claim if succeeds {
    result.on == on
      and state.counters.row(key) is some(counter)
      and Totals { verified: result.verified, unverified: result.unverified }.follow_from(
        stored_evidence(state, counter, crew),
        on,
      )
  }

  // `explain` has the rule for an account that takes several pages.
  claim if succeeds and wanted.from is none and result.next is none {
    result.runs.sum(run => run.days_with(:verified)) == result.verified
      and result.runs.sum(run => run.days_with(:unverified)) == result.unverified
  }

  counter = error.found(state.counters.get(key))
  var fleet = Fleet(), unmet_terms = Map<Text, List<Text>>()
  log = read_log(state, viewer, crew, edit fleet)
  proof logs.loaded_log_gives_same_totals(state, crew, log, fleet, counter, counter.window(on))
  ids = state.entries.all().under(crew).keys().map(((_, id)) => id)
  from = wanted.from?.day_number() else earliest_day
  page = explanation.explain(counter, fleet, log, counter.window(on), from, wanted.limit)
  for at, terms in page.unmet_terms {
    if not terms.is_empty() { unmet_terms[ids[at]] = terms.map(term => term.label()) }
  }

  runs = page.runs.map(run => run_view(run, ids))
  prove runs.sum(run => run.days_with(:verified)) == page.runs.sum(run => run.days_shown(true))
  prove runs.sum(run => run.days_with(:unverified)) == page.runs.sum(run => run.days_shown(false))
  prove page.runs.sum(run => run.days_shown(true))
    == page.tally.days_between(from, page.end(), true)
  prove page.runs.sum(run => run.days_shown(false))
    == page.tally.days_between(from, page.end(), false)
  DayList {
    on,
    verified: page.tally.verified,
    unverified: page.tally.unverified,
    runs,
    unmet_terms,
    next: page.next.map(day => Date.from_day_number(day)),
  }
}
