// Works out which days of a log count toward a counter.
part proofs/tally

import json { Json }
import time { Date }
import ./counter { Counter, Fleet, has_day, Span, Verdict }
import ./entry { Day, Entry, Period }
import ./stints { Standing }
import ./vessel { Vessel }

// How a day counts. A day gets the first of these that it has an entry for, and that there's room
// for. So verified days never compete with unverified ones, and a day that has other service
// doesn't use up the shipyard limit.
pub table Credit      | turn: Int | is_verified: Bool | is_shipyard: Bool {
  verified_service    | 1         | true              | false
  verified_shipyard   | 2         | true              | true
  unverified_service  | 3         | false             | false
  unverified_shipyard | 4         | false             | true
}

pub fn credit_of(entry: Entry, standing: Standing) -> Credit? {
  match (standing, entry.period.activity is :shipyard) {
    (:verified, false) => :verified_service
    (:verified, true) => :verified_shipyard
    (:unverified, false) => :unverified_service
    (:unverified, true) => :unverified_shipyard
    (:too_short, _) => none
  }
}

// `credits` has one place for each calendar day from `first_day` on, so none can count twice.
// `shipyard` is how many of the verified and unverified days are shipyard days.
pub data Tally {
  first_day: Day,
  credits: List<Credit?>,
  verified: Int,
  unverified: Int,
  shipyard: Int,
}

pub spec fn Tally.credit_at(self, day: Int) -> Credit? { try @credits.get(day - @first_day) }

// Returns none if the day doesn't count.
pub fn Tally.credit_on(self, day: Day) -> Credit? {
  claim result == @credit_at(day)

  if 0 <= day - @first_day < @credits.size { @credits[day - @first_day] } else { none }
}

// All that a total rests on, apart from its window. Claims state each total in terms of this.
pub spec data Evidence { counter: Counter, vessels: SpecMap<Text, Vessel>, entries: [Entry] }

pub spec fn evidence_of(counter: Counter, fleet: Fleet, entries: [Entry]) -> Evidence {
  Evidence { counter, vessels: SpecMap.of(fleet), entries }
}

pub spec fn Evidence.standing_of(self, entry: Entry) -> Standing {
  stints.standing_of(entry, @entries, @counter.min_stint_days)
}

pub spec fn Evidence.allows_stint(self, period: Period) -> Bool {
  stints.is_long_enough(@entries, :logged, period, @counter.min_stint_days)
}

// Whether the period meets all of the counter's terms on that day, whatever the window.
pub spec fn Evidence.qualifies(self, period: Period, day: Int) -> Bool {
  @allows_stint(period) and @counter.admits(@vessels, period, day)
}

// Whether the entry includes the day and qualifies on it, and is as verified and as much in a
// shipyard as `credit` says.
pub spec fn Evidence.offers_by(self, entry: Entry, day: Int, credit: Credit) -> Bool {
  entry.includes(day)
    and (@standing_of(entry) is :verified) == credit.is_verified
    and (entry.period.activity is :shipyard) == credit.is_shipyard
    and @qualifies(entry.period, day)
}

pub spec fn Evidence.offers(self, day: Int, credit: Credit) -> Bool {
  any entry in @entries { @offers_by(entry, day, credit) }
}

pub spec fn days_with(credits: [Credit?], credit: Credit) -> Int {
  credits.count(it => it == some(credit))
}

pub spec fn Tally.adds_up(self) -> Bool {
  @verified == days_with(@credits, :verified_service) + days_with(@credits, :verified_shipyard)
    and @unverified
      == days_with(@credits, :unverified_service) + days_with(@credits, :unverified_shipyard)
    and @shipyard
      == days_with(@credits, :verified_shipyard) + days_with(@credits, :unverified_shipyard)
}

pub spec fn Tally.counts_as(self, day: Int, as_verified: Bool) -> Bool {
  @credit_at(day) is some(credit) and credit.is_verified == as_verified
}

// How many days count as verified, or as unverified, from `first` up to but not including `end`.
pub spec fn Tally.days_between(self, first: Int, end: Int, as_verified: Bool) -> Int {
  range_list(first, end).count(day => @counts_as(day, as_verified))
}

// Whether the counter has no room for another day of this kind.
pub spec fn Tally.is_full(self, counter: Counter, credit: Credit) -> Bool {
  (counter.cap_days is some(cap) and @verified + @unverified == cap)
    or (credit.is_shipyard and counter.shipyard_limit_days is some(limit) and @shipyard == limit)
}

// Whether a day's turn for one credit comes before another's: by kind, and then earliest first.
pub spec fn is_ahead(credit: Credit, day: Int, other_credit: Credit, other_day: Int) -> Bool {
  credit.turn < other_credit.turn or (credit == other_credit and day < other_day)
}

// Whether the cap, or the shipyard limit, was used up by days that are all ahead of this one.
pub spec fn Tally.was_full_by(self, counter: Counter, credit: Credit, day: Int) -> Bool {
  by_cap = counter.cap_days is some(cap)
    and @verified + @unverified == cap
    and every at, given in @credits {
      if given is some(other) { is_ahead(other, @first_day + at, credit, day) }
    }

  by_limit = credit.is_shipyard
    and counter.shipyard_limit_days is some(limit)
    and @shipyard == limit
    and every at, given in @credits {
      if given is some(other) and other.is_shipyard {
        is_ahead(other, @first_day + at, credit, day)
      }
    }

  by_cap or by_limit
}

// The total for some days of service and some others in a shipyard, under the counter's limits.
pub spec fn limited(counter: Counter, service: Int, shipyard: Int) -> Int {
  total = service
    + if counter.shipyard_limit_days is some(limit) { min(shipyard, limit) } else { shipyard }
  if counter.cap_days is some(cap) { min(total, cap) } else { total }
}

// Whether `credit` is the best that's offered for the day.
pub spec fn Evidence.is_best(self, day: Int, credit: Credit) -> Bool {
  @offers(day, credit) and every other: Credit {
    if other.turn < credit.turn { not @offers(day, other) }
  }
}

// How many days have `credit` as their best, from `first` up to but not including `end`.
pub spec fn Evidence.days_at_best(self, first: Int, end: Int, credit: Credit) -> Int {
  range_list(first, end).count(day => @is_best(day, credit))
}

pub spec fn Evidence.verified_total(self, window: Span) -> Int {
  (first, end) = (window.first, window.last + 1)
  service = @days_at_best(first, end, :verified_service)
  limited(@counter, service, @days_at_best(first, end, :verified_shipyard))
}

// Whether a verified shipyard day comes too late for the limit, but has unverified service to count
// by instead.
pub spec fn Evidence.falls_back(self, first: Int, day: Int) -> Bool {
  @is_best(day, :verified_shipyard)
    and @offers(day, :unverified_service)
    and @counter.shipyard_limit_days is some(limit)
    and @days_at_best(first, day, :verified_shipyard) >= limit
}

// What all of the days come to, less the verified total.
pub spec fn Evidence.unverified_total(self, window: Span) -> Int {
  (first, end) = (window.first, window.last + 1)
  service = @days_at_best(first, end, :verified_service)
    + @days_at_best(first, end, :unverified_service)
    + range_list(first, end).count(day => @falls_back(first, day))
  shipyard =
    @days_at_best(first, end, :verified_shipyard) + @days_at_best(first, end, :unverified_shipyard)
  limited(@counter, service, shipyard) - @verified_total(window)
}

pub fn count_days(counter: Counter, fleet: Fleet, entries: [Entry], window: Span) -> Tally {
  spec evidence = evidence_of(counter, fleet, entries)

  // The totals are counts of calendar days, and no day is in both.
  claim result.adds_up()
  claim result.verified == evidence.verified_total(window)
  claim result.unverified == evidence.unverified_total(window)

  // A day counts only if it's in the window, and as verified only by a verified entry.
  claim every at, given in result.credits {
    if given is some(credit) {
      window.first <= result.first_day + at <= window.last
        and evidence.offers(result.first_day + at, credit)
    }
  }

  claim if counter.cap_days is some(cap) { result.verified + result.unverified <= cap }
  claim if counter.shipyard_limit_days is some(limit) { result.shipyard <= limit }

  // Nobody loses a day that there was room for.
  claim every day: Day, credit: Credit {
    if window.first <= day <= window.last and evidence.offers(day, credit) {
      result.credit_on(day) is not none or result.is_full(counter, credit)
    }
  }

  // Nobody jumps the queue. So a day at sea never uses the shipyard limit unless it's better
  // verified in the shipyard, and the earliest days fill a cap.
  claim every day: Day, credit: Credit {
    if window.first <= day <= window.last and evidence.offers(day, credit) {
      (result.credit_on(day) is some(given) and given.turn <= credit.turn)
        or result.was_full_by(counter, credit, day)
    }
  }

  // An entry is tested at most once for each Credit, however many days it has.
  claim Counter.judge.calls.size <= 4 * entries.size

  coverage = coverage_of(counter, fleet, entries, window)
  proof coverage_gives_totals(counter, fleet, entries, window)
  allot(counter, coverage)
}

// A counter's two totals, as replies show them.
pub data Totals { verified: Int, unverified: Int }
pub Totals is Json

// Whether these are the totals that the evidence gives, in its counter's window on that date.
pub spec fn Totals.follow_from(self, evidence: Evidence, on: Date) -> Bool {
  window = evidence.counter.window(on)
  @verified == evidence.verified_total(window) and @unverified == evidence.unverified_total(window)
}

pub fn totals_of(counter: Counter, fleet: Fleet, log: [Entry], on: Date) -> Totals {
  claim result.follow_from(evidence_of(counter, fleet, log), on)

  counted = count_days(counter, fleet, log, counter.window(on))
  Totals { verified: counted.verified, unverified: counted.unverified }
}

// For each Credit, and each day from `first_day` on, whether a qualifying entry offers it. This is
// all that a tally takes from the entries, so it can't depend on how they overlap or are divided.
data Coverage {
  first_day: Day,
  verified_service: List<Bool>,
  verified_shipyard: List<Bool>,
  unverified_service: List<Bool>,
  unverified_shipyard: List<Bool>,
}

fn coverage_of(counter: Counter, fleet: Fleet, entries: [Entry], window: Span) -> Coverage {
  span = logged_part(window, entries)
  standings = stints.standings(entries, counter.min_stint_days)
  Coverage {
    first_day: span.first,
    verified_service: offered_days(counter, fleet, entries, standings, span, :verified_service),
    verified_shipyard: offered_days(counter, fleet, entries, standings, span, :verified_shipyard),
    unverified_service: offered_days(counter, fleet, entries, standings, span, :unverified_service),
    unverified_shipyard: offered_days(
      counter, fleet, entries, standings, span, :unverified_shipyard,
    ),
  }
}

// Trims the window to the log's first and last days, which only saves work.
fn logged_part(window: Span, entries: [Entry]) -> Span {
  claim window.first <= result.first and result.last <= window.last
  claim result.first == max(window.first, window.last)
    or any entry in entries { result.first == max(entry.period.first_day, window.first) }
  claim result.last == min(window.first, window.last)
    or any entry in entries { result.last == min(entry.period.last_day, window.last) }
  claim result.first <= max(window.first, window.last)
    and result.last >= min(window.first, window.last)
  claim every entry in entries {
    result.first <= max(entry.period.first_day, window.first)
      and min(entry.period.last_day, window.last) <= result.last
  }

  var first = window.last, last = window.first
  for entry in entries {
    first = min(first, entry.period.first_day)
    last = max(last, entry.period.last_day)
  }

  Span { first: max(first, window.first), last: min(last, window.last) }
}

fn offered_days(
  counter: Counter,
  fleet: Fleet,
  entries: [Entry],
  standings: [Standing],
  span: Span,
  credit: Credit,
) -> List<Bool> {
  spec evidence = evidence_of(counter, fleet, entries)
  proved require stints.are_standings(standings, entries, counter.min_stint_days)
  claim result.size == max(span.last - span.first + 1, 0)
  claim every at in 0..result.size { result[at] == evidence.offers(span.first + at, credit) }

  claim Counter.judge.calls.size <= entries.size

  var offered = List.filled(max(span.last - span.first + 1, 0), false)
  for done, entry in entries {
    invariant every at in 0..offered.size {
      offered[at] == any i in 0..done { evidence.offers_by(entries[i], span.first + at, credit) }
    }

    is_in_span = entry.period.first_day <= span.last and span.first <= entry.period.last_day
    if is_in_span and credit_of(entry, standings[done]) == some(credit) {
      mark_met(edit offered, span.first, counter.judge(fleet, entry.period))
    }
  }

  offered
}

// Sets the flag of each day that meets its terms. There's a flag for each day from `first_day` on.
fn mark_met(edit flags: [Bool], first_day: Day, verdicts: [Verdict]) {
  claim every at in 0..flags.size {
    flags[at] == ((old flags)[at] or has_day(verdicts, first_day + at, true))
  }

  for verdict in verdicts {
    start = max(verdict.days.first - first_day, 0)
    end = min(verdict.days.last + 1 - first_day, flags.size)
    if verdict.is_met and start < end { flags[start..end].fill(true) }
  }
}

const unlimited = Int.max_value()

fn allot(counter: Counter, coverage: Coverage) -> Tally {
  claim result.verified == coverage.verified_total(counter)
  claim result.unverified == coverage.unverified_total(counter)
  claim result.first_day == coverage.first_day
  claim every at in 0..result.credits.size, credit: Credit {
    if coverage.offers(at, credit) {
      (result.credits[at] is some(given) and given.turn <= credit.turn)
        or result.was_full_by(counter, credit, coverage.first_day + at)
    }
  } by {
    cases credit
  }

  cap: Int = counter.cap_days else unlimited
  shipyard_limit: Int = counter.shipyard_limit_days else unlimited
  var credits = List<Credit?>.filled(coverage.verified_service.size, none)

  spec size = credits.size
  prove free_days(credits, coverage.verified_service, size)
    == coverage.days_at_best(size, :verified_service)
  service = award(edit credits, coverage.verified_service, :verified_service, cap)
  prove if service < cap {
    every end in 0..=size {
      free_days(credits, coverage.verified_shipyard, end)
        == coverage.days_at_best(end, :verified_shipyard)
    }
  }

  shipyard = award(
    edit credits,
    coverage.verified_shipyard,
    :verified_shipyard,
    min(cap - service, shipyard_limit),
  )
  verified = service + shipyard
  prove if verified < cap {
    every at in 0..size {
      (coverage.offers(at, :unverified_service) and credits[at] is none)
        == (coverage.is_best(at, :unverified_service) or coverage.falls_back(counter, at))
    }
  }

  prove if verified < cap {
    free_days(credits, coverage.unverified_service, size)
      == coverage.days_at_best(size, :unverified_service)
        + range_list(0, size).count(at => coverage.falls_back(counter, at))
  }

  more_service =
    award(edit credits, coverage.unverified_service, :unverified_service, cap - verified)
  prove if verified + more_service < cap and shipyard < shipyard_limit {
    free_days(credits, coverage.unverified_shipyard, size)
      == coverage.days_at_best(size, :unverified_shipyard)
  }

  more_shipyard = award(
    edit credits,
    coverage.unverified_shipyard,
    :unverified_shipyard,
    min(cap - verified - more_service, shipyard_limit - shipyard),
  )

  Tally {
    first_day: coverage.first_day,
    credits,
    verified,
    unverified: more_service + more_shipyard,
    shipyard: shipyard + more_shipyard,
  }
}

// Gives `credit` to the earliest offered days that don't count yet, up to `room` of them, and
// returns how many it gave.
fn award(edit credits: List<Credit?>, offered: [Bool], credit: Credit, room: Int) -> Int {
  require offered.size == credits.size and room >= 0
  claim credits.size == old credits.size and 0 <= result <= room
  claim result == min(room, free_days(old credits, offered, offered.size))
  claim every at in 0..credits.size {
    credits[at] == (old credits)[at]
      or (offered[at] and (old credits)[at] is none and credits[at] == some(credit))
  }

  claim every at in 0..credits.size {
    if offered[at] and (old credits)[at] is none {
      (credits[at] is not none) == (free_days(old credits, offered, at) < room)
    }
  }

  claim result == room or every at in 0..credits.size {
    if offered[at] { credits[at] is not none }
  }

  claim every at in 0..credits.size, later in at..credits.size {
    if offered[at] and credits[later] != (old credits)[later] { credits[at] is not none }
  }

  claim result > 0 or every at in 0..credits.size { credits[at] == (old credits)[at] }
  claim every other: Credit {
    days_with(credits, other)
      == days_with(old credits, other) + if other == credit { result } else { 0 }
  }

  var given = 0
  for at in 0..offered.size {
    invariant given == min(room, free_days(old credits, offered, at))

    if offered[at] and credits[at] is none and given < room {
      credits[at] = credit
      given += 1
    }
  }

  given
}
