// Rules that compare the tallies of two logs, and lemmas for tally.stet.
part of tally

// Dividing an entry changes neither total, nor how any day counts. The logs may be in any order.
pub proof fn dividing_changes_nothing(
  counter: Counter,
  fleet: Fleet,
  window: Span,
  log: [Entry],
  divided: [Entry],
  whole: Entry,
  earlier: Entry,
  later: Entry,
) {
  require whole.divides_into(earlier, later)
  require log.has(whole), divided.has(earlier), divided.has(later)
  require every entry in log { entry == whole or divided.has(entry) }
  require every entry in divided { entry == earlier or entry == later or log.has(entry) }

  claim count_days(counter, fleet, divided, window) == count_days(counter, fleet, log, window)

  prove every day: Int, credit: Credit {
    is_offered(counter, fleet, divided, day, credit) == is_offered(counter, fleet, log, day, credit)
  }

  prove logged_part(window, divided) == logged_part(window, log)

  spec span = logged_part(window, log)
  prove every credit: Credit {
    offered_days(counter, fleet, divided, span, credit)
      == offered_days(counter, fleet, log, span, credit)
  }
}

// Two logs that have the same verified entries have the same verified total.
pub proof fn unverified_entries_are_ignored(
  counter: Counter,
  fleet: Fleet,
  window: Span,
  log: [Entry],
  other: [Entry],
) {
  require every entry in log { entry.confirmation is none or other.has(entry) }
  require every entry in other { entry.confirmation is none or log.has(entry) }

  claim count_days(counter, fleet, log, window).verified
    == count_days(counter, fleet, other, window).verified

  prove every day: Int, credit: Credit {
    if credit.is_verified {
      is_offered(counter, fleet, log, day, credit) == is_offered(counter, fleet, other, day, credit)
    }
  }
}

spec fn is_set(flags: [Bool], at: Int) -> Bool { 0 <= at < flags.size and flags[at] }

spec fn Coverage.offers(self, at: Int, credit: Credit) -> Bool {
  match credit {
    :verified_service => is_set(@verified_service, at)
    :verified_shipyard => is_set(@verified_shipyard, at)
    :unverified_service => is_set(@unverified_service, at)
    :unverified_shipyard => is_set(@unverified_shipyard, at)
  }
}

// How many of the first `size` days are offered and don't count yet.
spec fn free_days(credits: [Credit?], offered: [Bool], size: Int) -> Int {
  range_list(0, size).count(at => is_set(offered, at) and credits.get(at) is some(none))
}

spec fn Coverage.verified_total(self, counter: Counter) -> Int {
  places = range_list(0, @verified_service.size)
  service = places.count(at => is_set(@verified_service, at))
  shipyard =
    places.count(at => is_set(@verified_shipyard, at) and not is_set(@verified_service, at))
  limited(counter, service, shipyard)
}

proof fn coverage_gives_verified_total(
  counter: Counter,
  fleet: Fleet,
  entries: [Entry],
  window: Span,
) {
  claim coverage_of(counter, fleet, entries, window).verified_total(counter)
    == verified_total(counter, fleet, entries, window)

  spec coverage = coverage_of(counter, fleet, entries, window)
  spec size = coverage.verified_service.size
  count_trimmed(
    window.first,
    window.last + 1,
    coverage.first_day,
    size,
    day => is_offered(counter, fleet, entries, day, :verified_service),
    at => is_set(coverage.verified_service, at),
  )
  count_trimmed(
    window.first,
    window.last + 1,
    coverage.first_day,
    size,
    day => is_offered(counter, fleet, entries, day, :verified_shipyard)
      and not is_offered(counter, fleet, entries, day, :verified_service),
    at => is_set(coverage.verified_shipyard, at) and not is_set(coverage.verified_service, at),
  )
}

// Counting days from `from` up to `to` is the same as counting places in a part that has them all.
proof fn count_trimmed(
  from: Int,
  to: Int,
  start: Int,
  size: Int,
  by_day: fn(Int) -> Bool,
  by_place: fn(Int) -> Bool,
) {
  require size == 0 or (size > 0 and from <= start and start + size <= to)
  require every at in 0..size { by_place(at) == by_day(start + at) }
  require every day in from..to {
    if by_day(day) { start <= day < start + size }
  }

  claim range_list(from, to).count(by_day) == range_list(0, size).count(by_place)
  decreases to - from

  if from < to {
    count_trimmed(
      from,
      to - 1,
      start,
      if size > 0 and start + size == to { size - 1 } else { size },
      by_day,
      by_place,
    )
  }
}
