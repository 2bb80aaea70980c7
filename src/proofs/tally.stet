// Rules that compare the tallies of two logs.
part of tally

// Dividing an entry changes neither total, nor how any day counts. The logs may be in any order.
pub proof fn dividing_changes_nothing(
  counter: Counter,
  fleet: Fleet,
  window: Span,
  log: [Entry],
  divided: [Entry],
  whole: Entry,
  earlier: Entry,
  later: Entry,
) {
  require whole.divides_into(earlier, later)
  require log.has(whole), divided.has(earlier), divided.has(later)
  require every entry in log { entry == whole or divided.has(entry) }
  require every entry in divided { entry == earlier or entry == later or log.has(entry) }

  claim count_days(counter, fleet, divided, window) == count_days(counter, fleet, log, window)

  prove counter.qualifies(fleet, earlier.period) == counter.qualifies(fleet, whole.period)
  prove counter.qualifies(fleet, later.period) == counter.qualifies(fleet, whole.period)
  prove every day: Int, credit: Credit {
    is_offered(counter, fleet, divided, day, credit) == is_offered(counter, fleet, log, day, credit)
  }

  prove logged_part(window, divided) == logged_part(window, log)

  spec span = logged_part(window, log)
  prove every credit: Credit {
    offered_days(counter, fleet, divided, span, credit)
      == offered_days(counter, fleet, log, span, credit)
  }

  prove coverage_of(counter, fleet, divided, window) == coverage_of(counter, fleet, log, window)
}
