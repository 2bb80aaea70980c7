// Lemmas for same_totals.stet.
part of same_totals

pub proof fn stored_parts_give_same_totals(
  before: State,
  after: State,
  owner: Str,
  id: Str,
  later_id: Str,
  whole: Entry,
  earlier: Entry,
  later: Entry,
) {
  require whole.divides_into(earlier, later)
  require before.entry_at(owner, id) == some(whole), before.entry_at(owner, later_id) is none
  require after.entry_at(owner, id) == some(earlier), after.entry_at(owner, later_id) == some(later)
  require every crew: Text, other: Text {
    (crew == owner and (other == id or other == later_id))
      or identical(after.entries.row((crew, other)), before.entries.row((crew, other)))
  }

  require identical(after.vessels.contents(), before.vessels.contents())

  claim are_all_the_same(before, after)

  prove every crew: Text, counter: Counter, window: Span {
    (a, b) = (stored_evidence(after, counter, crew), stored_evidence(before, counter, crew))
    a.verified_total(window) == b.verified_total(window)
      and a.unverified_total(window) == b.unverified_total(window)
  } by {
    spec a = stored_evidence(after, counter, crew)
    spec b = stored_evidence(before, counter, crew)

    if crew == owner {
      tally.dividing_keeps_offers(b, a.entries, whole, earlier, later)
    } else {
      tally.same_entries_give_same_offers(b, a.entries)
    }

    tally.same_offers_give_same_totals(a, b, window)
  }
}

// Whether a vessel has the same values in both states on each day before `end`, or is in neither.
pub spec fn vessel_agrees(before: State, after: State, id: Str, end: Int) -> Bool {
  match (before.vessels.row(id), after.vessels.row(id)) {
    (some(was), some(vessel)) => vessel.agrees_before(was, end)
    (none, none) => true
    else => false
  }
}

// A member's verified totals rest on their log, and on what their verified entries' vessels were
// up to those entries' last days.
pub proof fn same_values_give_same_verified(before: State, after: State, crew: Str) {
  require identical(after.entries, before.entries)
  require every entry in before.log_of(crew) {
    if entry.is_verified() {
      vessel_agrees(before, after, entry.period.vessel, entry.period.last_day + 1)
    }
  }

  claim are_same_verified(before, after, crew)

  prove every counter: Counter, window: Span {
    stored_evidence(after, counter, crew).verified_total(window)
      == stored_evidence(before, counter, crew).verified_total(window)
  } by {
    spec a = stored_evidence(after, counter, crew)
    spec b = stored_evidence(before, counter, crew)

    tally.same_verified_offers_give_same_total(a, b, window)
  }
}

// A total on a date rests only on what the vessels were up to that date.
pub proof fn same_values_give_same_totals(before: State, after: State, end: Int) {
  require identical(after.entries, before.entries)
  require every id: Text { vessel_agrees(before, after, id, end) }

  claim are_the_same_before(before, after, end)

  prove every crew: Text, counter: Counter, on: Date {
    (a, b) = (stored_evidence(after, counter, crew), stored_evidence(before, counter, crew))
    window = counter.window(on)
    if on.day_number() < end {
      a.verified_total(window) == b.verified_total(window)
        and a.unverified_total(window) == b.unverified_total(window)
    }
  } by {
    spec a = stored_evidence(after, counter, crew)
    spec b = stored_evidence(before, counter, crew)
    if on.day_number() < end {
      prove every entry in b.entries, day: Int {
        if day < end {
          counter.admits(a.vessels, entry.period, day)
            == counter.admits(b.vessels, entry.period, day)
        }
      }

      tally.same_offers_give_same_totals(a, b, counter.window(on))
    }
  }
}
