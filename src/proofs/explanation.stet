// Lemmas for explanation.stet, and the terms that its helpers' claims use.
part of explanation

// Whether each piece has a day, and begins the day after the one before it.
spec fn are_adjoining(pieces: [Span]) -> Bool {
  every at, piece in pieces {
    piece.first <= piece.last and (at == 0 or pieces[at - 1].last + 1 == piece.first)
  }
}

// Whether the same entries include each of these days.
spec fn has_same_entries(log: [Entry], days: Span) -> Bool {
  every entry in log {
    not (days.first < entry.period.first_day <= days.last)
      and not (days.first <= entry.period.last_day < days.last)
  }
}

// Whether no vessel changes between these days.
spec fn is_steady(evidence: Evidence, days: Span) -> Bool {
  every id: Text {
    if evidence.vessels.get(id) is some(vessel) { vessel.history.is_steady(days.first, days.last) }
  }
}

// Whether these are the counter's verdicts on each entry.
spec fn are_verdicts(verdicts: [List<Verdict>], evidence: Evidence) -> Bool {
  verdicts.size == evidence.entries.size and every at, entry in evidence.entries {
    are_parts_of(verdicts[at], entry.period)
      and every it in verdicts[at], day in it.days.first..=it.days.last {
        it.is_met == evidence.counter.admits(evidence.vessels, entry.period, day)
      }
  }
}

// Whether these days all have the same credit, and lie on the same side of each end of the window.
spec fn are_alike(first: Int, last: Int, window: Span, counted: Tally) -> Bool {
  not (first < window.first <= last)
    and not (first <= window.last < last)
    and every day in first..=last { counted.credit_at(day) == counted.credit_at(first) }
}

// What an explanation needs of `count_days`' claims.
spec fn is_fair(counted: Tally, evidence: Evidence, window: Span) -> Bool {
  every day: Day {
    if counted.credit_at(day) is some(credit) {
      window.first <= day <= window.last and evidence.offers(day, credit)
    }
  }
    and every day: Day, credit: Credit {
      if window.first <= day <= window.last and evidence.offers(day, credit) {
        counted.credit_at(day) is not none or counted.is_full(evidence.counter, credit)
      }
    }
}

spec fn are_qualifying_on(positions: [Size], day: Int, evidence: Evidence) -> Bool {
  entries = evidence.entries
  every at in positions {
    at < entries.size and entries[at].includes(day) and evidence.qualifies(entries[at].period, day)
  }
    and every at, entry in entries {
      if entry.includes(day) and evidence.qualifies(entry.period, day) { positions.has(at) }
    }
}

proof fn runs_skip_unlogged_days(runs: [Run], log: [Entry], from: Int, end: Int, later_end: Int) {
  require have_each_day(runs, log, from, end), end <= later_end
  require every day in end..later_end { not is_logged(log, day) }

  claim have_each_day(runs, log, from, later_end)
}

proof fn shortfalls_name_unmet_on(found: [Shortfall], day: Day, evidence: Evidence) {
  require terms.are_complete(found, evidence)

  claim are_unmet_on(terms.unmet_on(found, day), day, evidence)
}

proof fn shortfalls_name_unmet_by(found: [Shortfall], at: Size, evidence: Evidence) {
  require terms.are_complete(found, evidence), at < evidence.entries.size
  require evidence.vessels.has(evidence.entries[at].period.vessel)

  spec period = evidence.entries[at].period
  claim are_unmet_by(terms.unmet_by(found, at), period, evidence)

  spec unmet = terms.unmet_by(found, at)

  prove if not unmet.is_empty() { unmet[0].is_unmet_by(evidence, period) }
}

// While no vessel changes, each entry meets and fails the same terms.
proof fn judged_alike(evidence: Evidence, days: Span, day: Int) {
  require is_steady(evidence, days),
    has_same_entries(evidence.entries, days),
    days.first <= day <= days.last

  spec (counter, vessels) = (evidence.counter, evidence.vessels)
  claim every entry in evidence.entries {
    counter.admits(vessels, entry.period, day) == counter.admits(vessels, entry.period, days.first)
  }

  claim every term: Term {
    term.is_unmet_on(evidence, day) == term.is_unmet_on(evidence, days.first)
  }
}

// What's true of the entries on a stretch's first day is true on any other.
proof fn stretch_decides(
  stretch: Span,
  day: Int,
  entries: [Size],
  qualifying: [Size],
  unmet: [Term],
  evidence: Evidence,
) {
  require is_steady(evidence, stretch), has_same_entries(evidence.entries, stretch)
  require stretch.first <= day <= stretch.last,
    are_entries_on(entries, stretch.first, evidence.entries)
  require are_qualifying_on(qualifying, stretch.first, evidence),
    are_unmet_on(unmet, stretch.first, evidence)

  claim are_entries_on(entries, day, evidence.entries)
  claim are_qualifying_on(qualifying, day, evidence) and are_unmet_on(unmet, day, evidence)

  judged_alike(evidence, stretch, day)
}

// What's true of a run's first day is true of them all.
proof fn first_day_decides(run: Run, evidence: Evidence, window: Span, counted: Tally) {
  spec first = run.days.first

  require has_same_entries(evidence.entries, run.days),
    is_steady(evidence, run.days),
    are_alike(first, run.days.last, window, counted)
  require run.entries.size > 0, are_entries_on(run.entries, first, evidence.entries)
  require run.outcome.is_true_of(first, evidence, window, counted)
  require are_unmet_on(run.unmet, first, evidence)

  claim run.is_true(evidence, window, counted)

  prove every day in first..=run.days.last {
    run.outcome.is_true_of(day, evidence, window, counted)
      and are_unmet_on(run.unmet, day, evidence)
  } by {
    judged_alike(evidence, run.days, day)
  }
}

proof fn runs_add_up(
  runs: [Run],
  evidence: Evidence,
  window: Span,
  counted: Tally,
  from: Int,
  end: Int,
  as_verified: Bool,
) {
  require from <= end, have_each_day(runs, evidence.entries, from, end)
  require every run in runs { run.is_true(evidence, window, counted) }
  require every day in from..end {
    counted.credit_at(day) is none or is_logged(evidence.entries, day)
  }

  claim runs.sum(run => run.days_shown(as_verified)) == counted.days_between(from, end, as_verified)
  decreases runs.size

  if runs.last() is some(run) {
    spec (first, after) = (run.days.first, run.days.last + 1)
    spec earlier = runs[..runs.size - 1]
    runs_add_up(earlier, evidence, window, counted, from, first, as_verified)
    prove every day in first..after {
      counted.counts_as(day, as_verified) == (run.days_shown(as_verified) > 0)
    }

    prove counted.days_between(first, after, as_verified) == run.days_shown(as_verified)
    prove counted.days_between(after, end, as_verified) == 0
  }
}
