// The route by which recruiters search candidates by their totals.
import error
import json { Json }
import time { Date }
import server/http { Request }
import server/members { Member }
import server/verbs { Verbs }
import ./access { Recruiter, Viewer }
import ./counter { Counter, Fleet }
import ./logs
import ./paging { default_page_size, PageSize }
import ./query
import ./route_options
import ./state { database, State }
import ./tally { Evidence, Totals }

const max_minimums = 10

pub fn add_routes(edit router: http.Router<Text>) {
  router.with(route_options.long_read, group => group.read("GET /candidates", search))
}

// Each of `verified` and `unverified` is a counter's key and a number of days, as in "deck:730".
data Search is http.Query {
  verified: List<Text> = [],
  unverified: List<Text> = [],
  on: Date? = none,
  from: Size = 0,
  limit: PageSize = default_page_size,
}

type TotalKind = verified | unverified
data Minimum { key: Text, counter: Counter, kind: TotalKind, days: Int }

fn key_and_days(text: Str) -> (Text, Size)? {
  (key, digits) = text.cut(':')
  (key, try Size.of(try (try digits).to_int()))
}

// Whether this is what a caller meant by `text`.
spec fn Minimum.is_read_from(self, state: State, kind: TotalKind, text: Str) -> Bool {
  @kind == kind
    and key_and_days(text) is some((key, days))
    and @key == key
    and @days == days
    and @is_current(state)
}

spec fn Minimum.is_current(self, state: State) -> Bool {
  identical(state.counters.row(@key), some(@counter))
}

fn read_minimum(state: State, kind: TotalKind, text: Str) -> Minimum {
  claim if succeeds { result.is_read_from(state, kind, text) }

  (key, days) = error.check_field(kind.name, key_and_days(text), "must be written COUNTER:DAYS")
  counter = error.check_field(kind.name, state.counters.get(key), "doesn't name a counter")
  Minimum { key, counter, kind, days }
}

fn Search.minimums(self, state: State) -> List<Minimum> {
  // None is dropped, and the verified ones come first.
  claim if succeeds {
    1 <= result.size == @verified.size + @unverified.size and every at, minimum in result {
      if at < @verified.size {
        minimum.is_read_from(state, :verified, @verified[at])
      } else {
        minimum.is_read_from(state, :unverified, @unverified[at - @verified.size])
      }
    }
  }

  if not (1 <= @verified.size + @unverified.size <= max_minimums) {
    fail error.bad_request("give 1 to {max_minimums} minimums, as in verified=COUNTER:DAYS")
  }

  @verified.map(text => read_minimum(state, :verified, text))
    + @unverified.map(text => read_minimum(state, :unverified, text))
}

// The total that this is a minimum for.
fn Minimum.total_in(self, found: Totals) -> Int {
  match @kind {
    :verified => found.verified
    :unverified => found.unverified
  }
}

// The same, as the evidence gives it.
spec fn Minimum.total_from(self, evidence: Evidence, on: Date) -> Int {
  window = @counter.window(on)
  if @kind is :verified {
    evidence.verified_total(window)
  } else {
    evidence.unverified_total(window)
  }
}

spec fn Minimum.stored_total(self, state: State, crew: Str, on: Date) -> Int {
  @total_from(logs.stored_evidence(state, @counter, crew), on)
}

// Whether a member has logged time, and their whole log meets every minimum.
spec fn is_match(state: State, minimums: [Minimum], crew: Str, on: Date) -> Bool {
  state.log_of(crew).size > 0
    and every minimum in minimums { minimum.stored_total(state, crew, on) >= minimum.days }
}

data Candidate is Json { id: Text, name: Text, totals: Map<Text, Totals> }

// Whether it has the member's true totals for each counter that was searched by.
spec fn Candidate.has_true_totals(self, state: State, minimums: [Minimum], on: Date) -> Bool {
  every minimum in minimums {
    @totals.get(minimum.key) is some(found)
      and found.follow_from(logs.stored_evidence(state, minimum.counter, @id), on)
  }
}

// The id and name of each of `people` who matches, in the same order.
spec fn matches_among(
  state: State,
  people: [Member],
  minimums: [Minimum],
  on: Date,
) -> [(Text, Text)] {
  people.filter(it => is_match(state, minimums, it.id, on)).map(it => (it.id, it.name))
}

spec fn Candidate.who(self) -> (Text, Text) { (@id, @name) }

// Whether `found` has just those who match, once each and with their true totals. The highest total
// for the first minimum comes first, and ties are in the order of `people`.
spec fn is_ranking(
  found: [Candidate],
  state: State,
  people: [Member],
  minimums: [Minimum],
  on: Date,
) -> Bool {
  first = minimums.first() else return false
  matches = matches_among(state, people, minimums, on)
  is_permutation(found.map(it => it.who()), matches)
    and every candidate in found { candidate.has_true_totals(state, minimums, on) }
    and every j in 0..found.size, i in 0..j {
      lead = first.stored_total(state, found[i].id, on) - first.stored_total(state, found[j].id, on)
      lead > 0 or (lead == 0 and appears_before(matches, found[i].who(), found[j].who()))
    }
}

fn ranked(
  state: State,
  viewer: Viewer,
  people: [Member],
  minimums: [Minimum],
  on: Date,
) -> List<Candidate> {
  proved require every minimum in minimums { minimum.is_current(state) }
  claim if succeeds { is_ranking(result, state, people, minimums, on) }

  var found = List<Candidate>(), fleet = Fleet()
  for at, member in people {
    invariant found.map(it => it.who()) == matches_among(state, people[..at], minimums, on)
    invariant every candidate in found { candidate.has_true_totals(state, minimums, on) }

    found.push(as_candidate(state, viewer, member, minimums, on, edit fleet) else continue)
  }

  spec unsorted = found
  sort_by_total(edit found, minimums[0])
  proof permutation_map(found, unsorted, it => it.who())
  prove every candidate in found { candidate.has_true_totals(state, minimums, on) }
  prove every candidate in found {
    candidate.total_for(minimums[0]) == minimums[0].stored_total(state, candidate.id, on)
  }

  prove every j in 0..found.size, i in 0..j {
    if appears_before(unsorted, found[i], found[j]) {
      appears_before(unsorted.map(it => it.who()), found[i].who(), found[j].who())
    }
  }

  found
}

spec fn Candidate.total_for(self, minimum: Minimum) -> Int {
  if @totals.get(minimum.key) is some(found) { minimum.total_in(found) } else { 0 }
}

fn sort_by_total(edit found: List<Candidate>, first: Minimum) {
  proved require every candidate in found {
    candidate.totals.has(first.key) and candidate.total_for(first) >= 0
  }

  claim is_permutation(found, old found)
  claim every j in 0..found.size, i in 0..j {
    lead = found[i].total_for(first) - found[j].total_for(first)
    lead > 0 or (lead == 0 and appears_before(old found, found[i], found[j]))
  }

  found.sort_by_int(
    candidate => -first.total_in(candidate.totals.get(first.key) else panic("it was counted"))
  )
}

// Returns none unless the member has logged time and meets every minimum.
fn as_candidate(
  state: State,
  viewer: Viewer,
  member: Member,
  minimums: [Minimum],
  on: Date,
  edit fleet: Fleet,
) -> Candidate? {
  proved require logs.is_current(fleet, state)
  proved require every minimum in minimums { minimum.is_current(state) }
  claim if succeeds { logs.is_current(fleet, state) }
  claim if succeeds {
    (result is not none) == is_match(state, minimums, member.id, on)
  }

  claim if succeeds and result is some(candidate) {
    candidate.who() == (member.id, member.name) and candidate.has_true_totals(state, minimums, on)
  }

  log = logs.read_log(state, viewer, member.id, edit fleet)
  if log.is_empty() { return none }
  prove state.log_of(member.id).has(log[0])
  var by_counter = Map<Text, Totals>()
  for at, minimum in minimums {
    invariant every met in minimums[..at] {
      met.stored_total(state, member.id, on) >= met.days
        and by_counter.get(met.key) is some(found)
        and found.follow_from(logs.stored_evidence(state, met.counter, member.id), on)
    }

    found = tally.totals_of(minimum.counter, fleet, log, on)
    proof logs.loaded_log_gives_same_totals(
      state,
      member.id,
      log,
      fleet,
      minimum.counter,
      minimum.counter.window(on),
    )
    if minimum.total_in(found) < minimum.days { return none }
    by_counter[minimum.key] = found
  }

  Candidate { id: member.id, name: member.name, totals: by_counter }
}

data CandidateList is Json { on: Date, matches: Int, candidates: List<Candidate>, next: Int? }

fn search(recruiter: Recruiter, request: Request, wanted: Search) -> CandidateList {
  query.refuse_unknown_names(request, wanted)
  on = query.date_asked(request, wanted.on)
  accounts = database.members()
  database.read(request, state => {
    candidate_list(state, access.viewer_for(recruiter.caller), accounts.list().items, wanted, on)
  })
}

fn candidate_list(
  state: State,
  viewer: Viewer,
  people: [Member],
  wanted: Search,
  on: Date,
) -> CandidateList {
  // It's the page that was asked for, of the ranking by the minimums that were asked for.
  claim if succeeds {
    wanted.minimums(state) returns minimums
      and ranked(state, viewer, people, minimums, on) returns all
      and is_ranking(all, state, people, minimums, on)
      and result.is_page_of(all, wanted)
      and result.on == on
  }

  found = ranked(state, viewer, people, wanted.minimums(state), on)
  start = min(wanted.from, found.size)
  end = min(start + wanted.limit, found.size)
  next = if end < found.size { some(end) } else { none }
  CandidateList { on, matches: found.size, candidates: copy found[start..end], next }
}

spec fn CandidateList.is_page_of(self, all: [Candidate], wanted: Search) -> Bool {
  left = max(all.size - wanted.from, 0)
  @matches == all.size
    and @candidates.size == min(left, wanted.limit)
    and every at, candidate in @candidates { identical(candidate, all[wanted.from + at]) }
    and if left > wanted.limit {
      @next is some(from) and from == wanted.from + wanted.limit
    } else {
      @next is none
    }
}
