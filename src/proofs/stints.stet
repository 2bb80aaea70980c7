// Lemmas for stints.stet, and the terms that its helpers' claims use.
part of stints

spec fn spans_on(stints: Stints, vessel: Str) -> [Span] {
  if stints.get(vessel) is some(spans) { spans } else { [] }
}

spec fn are_apart(spans: [Span]) -> Bool {
  every it in spans { it.first <= it.last }
    and every j in 0..spans.size, i in 0..j { spans[i].last + 1 < spans[j].first }
}

spec fn have_begun_by(spans: [Span], day: Int) -> Bool {
  every it in spans { it.first <= day }
}

spec fn spans_have_day(spans: [Span], day: Int) -> Bool {
  any it in spans { it.first <= day <= it.last }
}

// Whether each vessel's spans are apart, and have just the days aboard it.
spec fn are_stints(stints: Stints, log: [Entry], basis: Basis) -> Bool {
  every vessel: Text { are_apart(spans_on(stints, vessel)) } and every vessel: Text, day: Int {
    spans_have_day(spans_on(stints, vessel), day) == is_aboard(log, basis, vessel, day)
  }
}

// An entry lasts just as long as the days from joining its vessel to leaving it.
proof fn whole_stint_decides(log: [Entry], basis: Basis, entry: Entry, stint: Span, least: Int) {
  spec vessel = entry.period.vessel

  require log.has(entry), basis.takes(entry), stint.first <= entry.period.first_day <= stint.last
  require is_unbroken(log, basis, vessel, stint.first, stint.last)
  require not is_aboard(log, basis, vessel, stint.first - 1)
  require not is_aboard(log, basis, vessel, stint.last + 1)

  claim lasts(log, basis, entry.period, least) == (stint.last - stint.first + 1 >= least)
}

// Whether `other` has the member aboard on every day that `log` does.
pub spec fn has_days_of(other: [Entry], log: [Entry], basis: Basis) -> Bool {
  every vessel: Text, day: Int {
    if is_aboard(log, basis, vessel, day) { is_aboard(other, basis, vessel, day) }
  }
}

// More days aboard never shorten a stint.
pub proof fn stints_only_grow(log: [Entry], other: [Entry], basis: Basis, minimum: StintDays?) {
  require has_days_of(other, log, basis)

  claim every period: Period {
    if is_long_enough(log, basis, period, minimum) { is_long_enough(other, basis, period, minimum) }
  }
}

// An entry stays verified for as long as the confirmed entries stay.
pub proof fn verified_stays(log: [Entry], other: [Entry], minimum: StintDays?) {
  require every entry in log { entry.confirmation is none or other.has(entry) }

  claim every entry in log {
    if standing_of(entry, log, minimum) is :verified {
      standing_of(entry, other, minimum) is :verified
    }
  }

  // Its confirmed stint is no shorter than it was, and the whole stint is no shorter than that.
  stints_only_grow(log, other, :confirmed, minimum)
  prove every period: Period {
    if is_long_enough(other, :confirmed, period, minimum) {
      is_long_enough(other, :logged, period, minimum)
    }
  }
}

pub proof fn same_days_give_same_standings(log: [Entry], other: [Entry], minimum: StintDays?) {
  require every basis: Basis {
    has_days_of(other, log, basis) and has_days_of(log, other, basis)
  }

  claim every entry: Entry {
    standing_of(entry, log, minimum) == standing_of(entry, other, minimum)
  }

  // Each log's stints are at least as long as the other's.
  stints_only_grow(log, other, :logged, minimum)
  stints_only_grow(other, log, :logged, minimum)

  // So are its confirmed stints.
  stints_only_grow(log, other, :confirmed, minimum)
  stints_only_grow(other, log, :confirmed, minimum)
}

// Some of an entry's days are in the same stint as all of them.
proof fn part_lasts_as_whole(log: [Entry], basis: Basis, whole: Entry, piece: Period, least: Int) {
  spec period = whole.period

  require log.has(whole), basis.takes(whole), piece.vessel == period.vessel
  require period.first_day <= piece.first_day, piece.last_day <= period.last_day

  claim lasts(log, basis, piece, least) == lasts(log, basis, period, least)

  prove every first: Int, last: Int {
    if first <= piece.first_day
        and piece.last_day <= last
        and is_unbroken(log, basis, piece.vessel, first, last) {
      is_unbroken(
        log,
        basis,
        period.vessel,
        min(first, period.first_day),
        max(last, period.last_day),
      )
    }
  }
}

// Dividing an entry changes no standing, and both parts have that of the whole.
pub proof fn dividing_keeps_standings(
  log: [Entry],
  divided: [Entry],
  whole: Entry,
  earlier: Entry,
  later: Entry,
  minimum: StintDays?,
) {
  require whole.divides_into(earlier, later)
  require log.has(whole), divided.has(earlier), divided.has(later)
  require every entry in log { entry == whole or divided.has(entry) }
  require every entry in divided { entry == earlier or entry == later or log.has(entry) }

  claim every entry: Entry {
    standing_of(entry, log, minimum) == standing_of(entry, divided, minimum)
  }

  claim standing_of(earlier, log, minimum) == standing_of(whole, log, minimum)
  claim standing_of(later, log, minimum) == standing_of(whole, log, minimum)

  same_days_give_same_standings(log, divided, minimum)
  if minimum is some(least) {
    // Both parts are in the whole's stint.
    part_lasts_as_whole(log, :logged, whole, earlier.period, least)
    part_lasts_as_whole(log, :logged, whole, later.period, least)

    // They're also in its confirmed stint, if it has one.
    if whole.confirmation is not none {
      part_lasts_as_whole(log, :confirmed, whole, earlier.period, least)
      part_lasts_as_whole(log, :confirmed, whole, later.period, least)
    }
  }
}
