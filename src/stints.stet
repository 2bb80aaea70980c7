// Measures a member's stints, which are their unbroken days aboard one vessel.
import ./counter { Span, StintDays }
import ./entry { Entry, Period }

// Which of a log's entries a stint is made of.
pub type Basis = logged | confirmed

fn Basis.takes(self, entry: Entry) -> Bool { self is :logged or entry.is_verified() }

pub spec fn is_aboard(log: [Entry], basis: Basis, vessel: Str, day: Int) -> Bool {
  any entry in log {
    entry.period.vessel == vessel
      and entry.includes(day)
      and (basis is :logged or entry.confirmation is not none)
  }
}

// Whether the member was aboard on every day from `first` to `last`, in any role or activity.
pub spec fn is_unbroken(log: [Entry], basis: Basis, vessel: Str, first: Int, last: Int) -> Bool {
  every day in first..=last { is_aboard(log, basis, vessel, day) }
}

// Whether the period is within `least` or more unbroken days aboard its vessel.
pub spec fn lasts(log: [Entry], basis: Basis, period: Period, least: Int) -> Bool {
  opaque
  any first: Int, last: Int {
    first <= period.first_day
      and period.last_day <= last
      and last - first + 1 >= least
      and is_unbroken(log, basis, period.vessel, first, last)
  }
}

pub spec fn is_long_enough(
  log: [Entry],
  basis: Basis,
  period: Period,
  minimum: StintDays?,
) -> Bool {
  if minimum is some(least) { lasts(log, basis, period, least) }
}

// What an entry's days can count as, given a minimum for its stint.
pub type Standing = too_short | unverified | verified

// A confirmed entry is only verified if confirmed entries alone make its stint long enough.
// Otherwise crew could raise a verified total just by logging the days next to it.
pub spec fn standing_of(entry: Entry, log: [Entry], minimum: StintDays?) -> Standing {
  if not is_long_enough(log, :logged, entry.period, minimum) {
    :too_short
  } else if entry.confirmation is not none
      and is_long_enough(log, :confirmed, entry.period, minimum) {
    :verified
  } else {
    :unverified
  }
}

pub spec fn are_standings(found: [Standing], log: [Entry], minimum: StintDays?) -> Bool {
  found.size == log.size
    and every at, entry in log { found[at] == standing_of(entry, log, minimum) }
}

// Has a place for each entry.
pub fn standings(log: [Entry], minimum: StintDays?) -> List<Standing> {
  claim are_standings(result, log, minimum)
  claim if minimum is none { stints_in never called }

  least = minimum else return log.map<Standing>(entry => if entry.is_verified() {
    :verified
  } else {
    :unverified
  })

  (logged, confirmed) = (stints_in(log, :logged), stints_in(log, :confirmed))
  log.map<Standing>(entry => if length_around(entry.period, logged) < least {
    :too_short
  } else if entry.is_verified() and length_around(entry.period, confirmed) >= least {
    :verified
  } else {
    :unverified
  })
}

// The stints on each vessel, by its id. They're in order, with at least a day between any two.
type Stints = Map<Text, List<Span>>

fn stints_in(log: [Entry], basis: Basis) -> Stints {
  var order = List.filled_by(log.size, at => at), stints = Stints()
  order.sort_by_int(at => log[at].period.first_day)
  for at in order {
    period = log[at].period
    if basis.takes(log[at]) { join(edit stints.get_or_insert(period.vessel, []), period) }
  }

  stints
}

// Adds a period that begins no earlier than any of these stints.
fn join(edit spans: List<Span>, period: Period) {
  if edit spans.last() is some(latest) and period.first_day <= latest.last + 1 {
    latest.last = max(latest.last, period.last_day)
  } else {
    spans.push(Span { first: period.first_day, last: period.last_day })
  }
}

// The length of the stint that has this period, which has to be one of those that they were made
// of.
fn length_around(period: Period, stints: Stints) -> Int {
  spans = stints.get(period.vessel) else panic("each period is in a stint")
  stint = spans[spans.partition_point(it => it.last < period.first_day)]
  stint.last - stint.first + 1
}
