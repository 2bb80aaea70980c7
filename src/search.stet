// The route by which recruiters search candidates by their totals.
import error
import json { Json }
import time { Date }
import server/http { Request }
import server/members { Member }
import server/verbs { Verbs }
import ./access { Recruiter, Viewer }
import ./counter { Counter, Fleet }
import ./entry { Entry }
import ./paging { PageSize }
import ./state { database, State }
import ./totals { Totals }

const max_minimums = 10

pub fn add_routes(edit router: http.Router<Text>) {
  router.with(http.Options { slow: :cut }, group => group.read("GET /candidates", search))
}

// Each of `verified` and `unverified` is a counter's key and a number of days, as in "deck:730".
data Search is http.Query {
  verified: List<Text> = [],
  unverified: List<Text> = [],
  on: Date? = none,
  from: Size = 0,
  limit: PageSize = 50,
}

type Basis = verified | unverified
data Minimum { key: Text, counter: Counter, basis: Basis, days: Int }

fn key_and_days(text: Str) -> (Text, Size)? {
  (key, digits) = text.cut(':')
  (key, try Size.of(try (try digits).to_int()))
}

fn read_minimum(state: State, basis: Basis, text: Str) -> Minimum {
  (key, days) = error.check_field(basis.name, key_and_days(text), "must be written COUNTER:DAYS")
  counter = error.check_field(basis.name, state.counters.get(key), "doesn't name a counter")
  Minimum { key, counter, basis, days }
}

fn Search.minimums(self, state: State) -> List<Minimum> {
  if not (1 <= @verified.size + @unverified.size <= max_minimums) {
    fail error.bad_request("give 1 to {max_minimums} minimums, as in verified=COUNTER:DAYS")
  }

  @verified.map(text => read_minimum(state, :verified, text))
    + @unverified.map(text => read_minimum(state, :unverified, text))
}

// The total that this is a minimum for.
fn Minimum.total_in(self, found: Totals) -> Int {
  match @basis {
    :verified => found.verified
    :unverified => found.unverified
  }
}

data Candidate is Json { id: Text, name: Text, totals: Map<Text, Totals> }

// Returns those of `people` who have logged time and meet every minimum. The highest total for the
// first minimum comes first, and ties stay in order.
fn ranked(
  state: State,
  viewer: Viewer,
  people: [Member],
  minimums: [Minimum],
  on: Date,
) -> List<Candidate> {
  var found = List<Candidate>(), fleet = Fleet()
  for member in people {
    log = totals.read_log(state, viewer, member.id, edit fleet)
    if log.is_empty() { continue }
    by_counter = totals_if_met(minimums, fleet, log, on) else continue
    found.push(Candidate { id: member.id, name: member.name, totals: by_counter })
  }

  first = minimums[0]
  found.sort_by_int(
    candidate => -first.total_in(candidate.totals.get(first.key) else panic("it was counted"))
  )
  found
}

fn totals_if_met(minimums: [Minimum], fleet: Fleet, log: [Entry], on: Date) -> Map<Text, Totals>? {
  var by_counter = Map<Text, Totals>()
  for minimum in minimums {
    found = totals.totals_of(minimum.counter, fleet, log, on)
    if minimum.total_in(found) < minimum.days { return none }
    by_counter[minimum.key] = found
  }

  by_counter
}

data CandidateList is Json { on: Date, matches: Int, candidates: List<Candidate>, next: Int? }

fn search(recruiter: Recruiter, request: Request, wanted: Search) -> CandidateList {
  on = wanted.on else totals.today()
  accounts = database.members()
  database.read(request, state => {
    minimums = wanted.minimums(state)
    viewer = access.viewer_for(recruiter.caller)
    found = ranked(state, viewer, accounts.list().items, minimums, on)
    start = min(wanted.from, found.size)
    end = min(start + wanted.limit, found.size)
    next = if end < found.size { some(end) } else { none }
    CandidateList { on, matches: found.size, candidates: copy found[start..end], next }
  })
}
