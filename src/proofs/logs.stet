// Lemmas for logs.stet.
part of logs

// Counting the entries and vessels that were loaded is as good as counting all that's stored.
pub proof fn loaded_log_gives_same_totals(
  state: State,
  crew: Str,
  log: [Entry],
  fleet: Fleet,
  counter: Counter,
  window: Span,
) {
  require is_loaded(state, crew, log, fleet)

  spec loaded = tally.evidence_of(counter, fleet, log)
  spec stored = stored_evidence(state, counter, crew)
  claim every day: Int, credit: tally.Credit {
    loaded.offers(day, credit) == stored.offers(day, credit)
  }

  claim loaded.verified_total(window) == stored.verified_total(window)
  claim loaded.unverified_total(window) == stored.unverified_total(window)

  prove every entry in log, day: Int {
    counter.admits(loaded.vessels, entry.period, day)
      == counter.admits(stored.vessels, entry.period, day)
  }

  tally.same_entries_give_same_offers(loaded, stored.entries)
  tally.same_offers_give_same_totals(loaded, stored, window)
}
