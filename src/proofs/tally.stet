// Rules that compare the tallies of two logs, and lemmas for tally.stet.
part of tally

// Dividing an entry changes neither total, nor how any day counts. The logs may be in any order.
pub proof fn dividing_changes_nothing(
  counter: Counter,
  fleet: Fleet,
  window: Span,
  log: [Entry],
  divided: [Entry],
  whole: Entry,
  earlier: Entry,
  later: Entry,
) {
  require whole.divides_into(earlier, later)
  require log.has(whole), divided.has(earlier), divided.has(later)
  require every entry in log { entry == whole or divided.has(entry) }
  require every entry in divided { entry == earlier or entry == later or log.has(entry) }

  claim if count_days(counter, fleet, divided, window) returns after
      and count_days(counter, fleet, log, window) returns before {
    after == before
  }

  dividing_keeps_offers(evidence_of(counter, fleet, log), divided, whole, earlier, later)
  prove logged_part(window, divided) == logged_part(window, log)

  spec (span, minimum) = (logged_part(window, log), counter.min_stint_days)
  prove every credit: Credit {
    if stints.standings(divided, minimum) returns after
        and stints.standings(log, minimum) returns before {
      offered_days(counter, fleet, divided, after, span, credit)
        == offered_days(counter, fleet, log, before, span, credit)
    }
  }
}

// Two logs that have the same verified entries have the same verified total.
pub proof fn unverified_entries_are_ignored(
  counter: Counter,
  fleet: Fleet,
  window: Span,
  log: [Entry],
  other: [Entry],
) {
  require every entry in log { entry.confirmation is none or other.has(entry) }
  require every entry in other { entry.confirmation is none or log.has(entry) }

  claim if count_days(counter, fleet, log, window) returns a
      and count_days(counter, fleet, other, window) returns b {
    a.verified == b.verified
  }

  verified_time_is_never_lost(evidence_of(counter, fleet, log), other, window)
  verified_time_is_never_lost(evidence_of(counter, fleet, other), log, window)
}

// Having one more entry confirmed, or logging anything else, never lowers a verified total.
pub proof fn verified_time_is_never_lost(before: Evidence, later_log: [Entry], window: Span) {
  require every entry in before.entries { entry.confirmation is none or later_log.has(entry) }

  spec after = Evidence { ..before, entries: later_log }
  claim before.verified_total(window) <= after.verified_total(window)

  spec (first, end) = (window.first, window.last + 1)
  stints.verified_stays(before.entries, later_log, before.counter.min_stint_days)
  prove every day: Int, credit: Credit {
    if credit.is_verified and before.offers(day, credit) { after.offers(day, credit) }
  }

  prove before.days_at_best(first, end, :verified_service)
    <= after.days_at_best(first, end, :verified_service)
  prove before.days_at_best(first, end, :verified_service)
      + before.days_at_best(first, end, :verified_shipyard)
    <= after.days_at_best(first, end, :verified_service)
      + after.days_at_best(first, end, :verified_shipyard)
}

// No day counts by a short stint. It has an entry whose vessel its owner couldn't have joined and
// left again in fewer days than the minimum. For a verified day, that's by confirmed entries alone.
pub proof fn no_short_stint_counts(
  counter: Counter,
  fleet: Fleet,
  window: Span,
  log: [Entry],
  day: Day,
) {
  claim if counter.min_stint_days is some(least)
      and count_days(counter, fleet, log, window) returns counted
      and counted.credit_at(day) is some(credit) {
    basis: stints.Basis = if credit.is_verified { :confirmed } else { :logged }
    any entry in log {
      vessel = entry.period.vessel
      stints.puts_aboard(entry, basis, vessel, day)
        and counter.admits(SpecMap.of(fleet), entry.period, day)
        and every joined: Int, left: Int {
          if joined <= day <= left
              and not stints.is_aboard(log, basis, vessel, joined - 1)
              and not stints.is_aboard(log, basis, vessel, left + 1) {
            left - joined + 1 >= least
          }
        }
    }
  }
}

// With no minimum, an entry offers its days whatever else is in the log.
pub proof fn no_minimum_ignores_stints(evidence: Evidence, entry: Entry, day: Int, credit: Credit) {
  require evidence.counter.min_stint_days is none

  claim evidence.offers_by(entry, day, credit)
    == (entry.includes(day)
      and (entry.confirmation is not none) == credit.is_verified
      and (entry.period.activity is :shipyard) == credit.is_shipyard
      and evidence.counter.admits(evidence.vessels, entry.period, day))
}

pub proof fn dividing_keeps_offers(
  before: Evidence,
  divided: [Entry],
  whole: Entry,
  earlier: Entry,
  later: Entry,
) {
  spec (log, after) = (before.entries, Evidence { ..before, entries: divided })

  require whole.divides_into(earlier, later)
  require log.has(whole), divided.has(earlier), divided.has(later)
  require every entry in log { entry == whole or divided.has(entry) }
  require every entry in divided { entry == earlier or entry == later or log.has(entry) }

  claim every day: Int, credit: Credit { after.offers(day, credit) == before.offers(day, credit) }

  stints.dividing_keeps_standings(
    log, divided, whole, earlier, later, before.counter.min_stint_days,
  )
}

pub proof fn same_entries_give_same_offers(a: Evidence, log: [Entry]) {
  require every entry in log { a.entries.has(entry) }
  require every entry in a.entries { log.has(entry) }

  spec b = Evidence { ..a, entries: log }
  claim every day: Int, credit: Credit { a.offers(day, credit) == b.offers(day, credit) }

  stints.same_days_give_same_standings(a.entries, log, a.counter.min_stint_days)
}

pub proof fn same_offers_give_same_totals(a: Evidence, b: Evidence, window: Span) {
  require identical(a.counter, b.counter)
  require every day in window.first..=window.last, credit: Credit {
    a.offers(day, credit) == b.offers(day, credit)
  }

  claim a.verified_total(window) == b.verified_total(window)
  claim a.unverified_total(window) == b.unverified_total(window)

  spec (first, end) = (window.first, window.last + 1)
  prove every day in first..end, credit: Credit { a.is_best(day, credit) == b.is_best(day, credit) }
  prove every until in first..=end, credit: Credit {
    a.days_at_best(first, until, credit) == b.days_at_best(first, until, credit)
  }

  prove every day in first..end { a.falls_back(first, day) == b.falls_back(first, day) }
}

pub proof fn same_verified_offers_give_same_total(a: Evidence, b: Evidence, window: Span) {
  require identical(a.counter, b.counter)
  require every day: Int, credit: Credit {
    if credit.is_verified { a.offers(day, credit) == b.offers(day, credit) }
  }

  claim a.verified_total(window) == b.verified_total(window)

  prove every day in window.first..window.last + 1, credit: Credit {
    if credit.is_verified { a.is_best(day, credit) == b.is_best(day, credit) }
  }
}

pub proof fn days_between_gives_totals(counted: Tally, first: Int, end: Int) {
  require counted.adds_up()
  require every at, given in counted.credits {
    given is none or first <= counted.first_day + at < end
  }

  claim counted.days_between(first, end, true) == counted.verified
  claim counted.days_between(first, end, false) == counted.unverified

  credits_between(counted, counted.credits.size, first, end, true)
  credits_between(counted, counted.credits.size, first, end, false)
}

spec fn is_given_as(given: Credit?, as_verified: Bool) -> Bool {
  given is some(credit) and credit.is_verified == as_verified
}

proof fn credits_between(counted: Tally, size: Int, first: Int, end: Int, as_verified: Bool) {
  require 0 <= size <= counted.credits.size
  require every at in 0..size {
    counted.credits[at] is none or first <= counted.first_day + at < end
  }

  claim range_list(first, end)
      .count(day => day < counted.first_day + size and counted.counts_as(day, as_verified))
    == counted.credits[..size].count(given => is_given_as(given, as_verified))
  decreases size

  if size > 0 {
    credits_between(counted, size - 1, first, end, as_verified)
    spec last = counted.first_day + size - 1
    if first <= last < end {
      count_differs_at(
        range_list(first, end),
        last - first,
        day => day < counted.first_day + size and counted.counts_as(day, as_verified),
        day => day < counted.first_day + (size - 1) and counted.counts_as(day, as_verified),
      )
    }
  }
}

spec fn is_set(flags: [Bool], at: Int) -> Bool { 0 <= at < flags.size and flags[at] }

spec fn Coverage.offers(self, at: Int, credit: Credit) -> Bool {
  match credit {
    :verified_service => is_set(@verified_service, at)
    :verified_shipyard => is_set(@verified_shipyard, at)
    :unverified_service => is_set(@unverified_service, at)
    :unverified_shipyard => is_set(@unverified_shipyard, at)
  }
}

// How many of the first `size` days are offered and don't count yet.
spec fn free_days(credits: [Credit?], offered: [Bool], size: Int) -> Int {
  range_list(0, size).count(at => is_set(offered, at) and credits.get(at) is some(none))
}

// These five say of a Coverage's places what Evidence's methods say of its days.
spec fn Coverage.is_best(self, at: Int, credit: Credit) -> Bool {
  @offers(at, credit) and every other: Credit {
    if other.turn < credit.turn { not @offers(at, other) }
  }
}

spec fn Coverage.days_at_best(self, end: Int, credit: Credit) -> Int {
  range_list(0, end).count(at => @is_best(at, credit))
}

spec fn Coverage.verified_total(self, counter: Counter) -> Int {
  size = @verified_service.size
  limited(counter, @days_at_best(size, :verified_service), @days_at_best(size, :verified_shipyard))
}

spec fn Coverage.falls_back(self, counter: Counter, at: Int) -> Bool {
  @is_best(at, :verified_shipyard)
    and @offers(at, :unverified_service)
    and counter.shipyard_limit_days is some(limit)
    and @days_at_best(at, :verified_shipyard) >= limit
}

spec fn Coverage.unverified_total(self, counter: Counter) -> Int {
  size = @verified_service.size
  service = @days_at_best(size, :verified_service)
    + @days_at_best(size, :unverified_service)
    + range_list(0, size).count(at => @falls_back(counter, at))
  shipyard = @days_at_best(size, :verified_shipyard) + @days_at_best(size, :unverified_shipyard)
  limited(counter, service, shipyard) - @verified_total(counter)
}

proof fn coverage_gives_totals(counter: Counter, fleet: Fleet, entries: [Entry], window: Span) {
  require coverage_of(counter, fleet, entries, window) returns _

  spec evidence = evidence_of(counter, fleet, entries)
  claim coverage_of(counter, fleet, entries, window).verified_total(counter)
    == evidence.verified_total(window)
  claim coverage_of(counter, fleet, entries, window).unverified_total(counter)
    == evidence.unverified_total(window)

  spec coverage = coverage_of(counter, fleet, entries, window)
  spec (start, size) = (coverage.first_day, coverage.verified_service.size)
  spec (first, end) = (window.first, window.last + 1)

  // The two agree day by day, so their counts do too.
  prove every at in 0..size, credit: Credit {
    coverage.is_best(at, credit) == evidence.is_best(start + at, credit)
  }

  prove every credit: Credit {
    coverage.days_at_best(size, credit) == evidence.days_at_best(first, end, credit)
  } by {
    count_trimmed(
      first,
      end,
      start,
      size,
      day => evidence.is_best(day, credit),
      at => coverage.is_best(at, credit),
    )
  }

  prove every place in 0..size {
    coverage.days_at_best(place, :verified_shipyard)
      == evidence.days_at_best(first, start + place, :verified_shipyard)
  } by {
    count_trimmed(
      first,
      start + place,
      start,
      place,
      day => evidence.is_best(day, :verified_shipyard),
      at => coverage.is_best(at, :verified_shipyard),
    )
  }

  count_trimmed(
    first,
    end,
    start,
    size,
    day => evidence.falls_back(first, day),
    at => coverage.falls_back(counter, at),
  )
}

// Counting days from `from` up to `to` is the same as counting places in a part that has them all.
proof fn count_trimmed(
  from: Int,
  to: Int,
  start: Int,
  size: Int,
  by_day: fn(Int) -> Bool,
  by_place: fn(Int) -> Bool,
) {
  require size == 0 or (size > 0 and from <= start and start + size <= to)
  require every at in 0..size { by_place(at) == by_day(start + at) }
  require every day in from..to {
    if by_day(day) { start <= day < start + size }
  }

  claim range_list(from, to).count(by_day) == range_list(0, size).count(by_place)
  decreases to - from

  if from < to {
    count_trimmed(
      from,
      to - 1,
      start,
      if size > 0 and start + size == to { size - 1 } else { size },
      by_day,
      by_place,
    )
  }
}
