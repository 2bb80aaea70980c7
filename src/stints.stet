// Measures a member's stints, which are their unbroken days aboard one vessel.
part proofs/stints

import ./counter { Span, StintDays }
import ./entry { Entry, Period }

// Which of a log's entries a stint is made of.
pub type Basis = logged | confirmed

fn Basis.takes(self, entry: Entry) -> Bool { self is :logged or entry.is_verified() }

pub spec fn puts_aboard(entry: Entry, basis: Basis, vessel: Str, day: Int) -> Bool {
  entry.period.vessel == vessel
    and entry.includes(day)
    and (basis is :logged or entry.confirmation is not none)
}

pub spec fn is_aboard(log: [Entry], basis: Basis, vessel: Str, day: Int) -> Bool {
  any entry in log { puts_aboard(entry, basis, vessel, day) }
}

// Whether the member was aboard on every day from `first` to `last`, in any role or activity.
pub spec fn is_unbroken(log: [Entry], basis: Basis, vessel: Str, first: Int, last: Int) -> Bool {
  every day in first..=last { is_aboard(log, basis, vessel, day) }
}

// Whether the period is within `least` or more unbroken days aboard its vessel.
pub spec fn lasts(log: [Entry], basis: Basis, period: Period, least: Int) -> Bool {
  opaque
  any first: Int, last: Int {
    first <= period.first_day
      and period.last_day <= last
      and last - first + 1 >= least
      and is_unbroken(log, basis, period.vessel, first, last)
  }
}

pub spec fn is_long_enough(
  log: [Entry],
  basis: Basis,
  period: Period,
  minimum: StintDays?,
) -> Bool {
  if minimum is some(least) { lasts(log, basis, period, least) }
}

// What an entry's days can count as, given a minimum for its stint.
pub type Standing = too_short | unverified | verified

// A confirmed entry is only verified if confirmed entries alone make its stint long enough.
// Otherwise crew could raise a verified total just by logging the days next to it.
pub spec fn standing_of(entry: Entry, log: [Entry], minimum: StintDays?) -> Standing {
  if not is_long_enough(log, :logged, entry.period, minimum) {
    :too_short
  } else if entry.confirmation is not none
      and is_long_enough(log, :confirmed, entry.period, minimum) {
    :verified
  } else {
    :unverified
  }
}

pub spec fn are_standings(found: [Standing], log: [Entry], minimum: StintDays?) -> Bool {
  found.size == log.size
    and every at, entry in log { found[at] == standing_of(entry, log, minimum) }
}

// Has a place for each entry.
pub fn standings(log: [Entry], minimum: StintDays?) -> List<Standing> {
  claim are_standings(result, log, minimum)
  claim if minimum is none { stints_in never called }

  least = minimum else return log.map<Standing>(entry => if entry.is_verified() {
    :verified
  } else {
    :unverified
  })

  (logged, confirmed) = (stints_in(log, :logged), stints_in(log, :confirmed))
  log.map<Standing>(entry => if not reaches(entry, least, logged, log, :logged) {
    :too_short
  } else if entry.is_verified() and reaches(entry, least, confirmed, log, :confirmed) {
    :verified
  } else {
    :unverified
  })
}

// The stints on each vessel, by its id. They're in order, with at least a day between any two.
type Stints = Map<Text, List<Span>>

fn stints_in(log: [Entry], basis: Basis) -> Stints {
  claim are_stints(result, log, basis)

  var order = List.filled_by(log.size, at => at), stints = Stints()
  order.sort_by_int(at => log[at].period.first_day)
  prove every at in order { 0 <= at < log.size }
  prove every at in 0..log.size { order.has(at) }
  prove every j in 0..order.size, i in 0..j {
    log[order[i]].period.first_day <= log[order[j]].period.first_day
  }

  for done, at in order {
    invariant every vessel: Text { are_apart(spans_on(stints, vessel)) }
    invariant if done < order.size {
      every vessel: Text {
        have_begun_by(spans_on(stints, vessel), log[order[done]].period.first_day)
      }
    }

    invariant every vessel: Text, day: Int {
      spans_have_day(spans_on(stints, vessel), day)
        == any i in 0..done { puts_aboard(log[order[i]], basis, vessel, day) }
    }

    period = log[at].period
    prove are_apart(spans_on(stints, period.vessel))
      and have_begun_by(spans_on(stints, period.vessel), period.first_day)
    if basis.takes(log[at]) { join(edit stints.get_or_insert(period.vessel, []), period) }
  }

  stints
}

// Lengthens the latest span if the period overlaps or adjoins it, or else begins another.
fn join(edit spans: List<Span>, period: Period) {
  proved require are_apart(spans) and have_begun_by(spans, period.first_day)
  claim are_apart(spans) and have_begun_by(spans, period.first_day)
  claim every day: Int {
    spans_have_day(spans, day)
      == (spans_have_day(old spans, day) or period.first_day <= day <= period.last_day)
  }

  if edit spans.last() is some(latest) and period.first_day <= latest.last + 1 {
    latest.last = max(latest.last, period.last_day)
  } else {
    spans.push(Span { first: period.first_day, last: period.last_day })
  }
}

// Whether the entry's stint has at least that many days. Only the claims use the last two
// arguments.
fn reaches(entry: Entry, least: StintDays, stints: Stints, log: [Entry], basis: Basis) -> Bool {
  proved require are_stints(stints, log, basis) and log.has(entry) and basis.takes(entry)
  claim result == lasts(log, basis, entry.period, least)
  claim never panics

  period = entry.period
  prove spans_have_day(spans_on(stints, period.vessel), period.first_day)
  spans = stints.get(period.vessel) else panic("each entry is in a stint")
  stint = spans[spans.partition_point(it => it.last < period.first_day)]
  proof whole_stint_decides(log, basis, entry, stint, least)
  stint.last - stint.first + 1 >= least
}
