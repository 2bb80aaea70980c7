// Lemmas for explanation.stet, and the terms that its helpers' claims use.
part of explanation

// Whether each piece has a day, and begins the day after the one before it.
spec fn are_adjoining(pieces: [Span]) -> Bool {
  every at, piece in pieces {
    piece.first <= piece.last and (at == 0 or pieces[at - 1].last + 1 == piece.first)
  }
}

// Whether the same entries include each of these days.
spec fn has_same_entries(log: [Entry], days: Span) -> Bool {
  every entry in log {
    not (days.first < entry.period.first_day <= days.last)
      and not (days.first <= entry.period.last_day < days.last)
  }
}

// Whether these days all have the same credit, and lie on the same side of each end of the window.
spec fn are_alike(first: Int, last: Int, window: Span, counted: Tally) -> Bool {
  not (first < window.first <= last)
    and not (first <= window.last < last)
    and every day in first..=last { counted.credit_at(day) == counted.credit_at(first) }
}

// What an explanation needs of `count_days`' claims.
spec fn is_fair(counted: Tally, evidence: Evidence, window: Span) -> Bool {
  every day: Day {
    if counted.credit_at(day) is some(credit) {
      window.first <= day <= window.last and evidence.offers(day, credit)
    }
  }
    and every day: Day, credit: Credit {
      if window.first <= day <= window.last and evidence.offers(day, credit) {
        counted.credit_at(day) is not none or counted.is_full(evidence.counter, credit)
      }
    }
}

spec fn are_qualifying_on(positions: [Size], day: Int, evidence: Evidence) -> Bool {
  Evidence { counter, vessels, entries } = evidence
  every at in positions {
    at < entries.size
      and entries[at].includes(day)
      and counter.admits(vessels, entries[at].period, day)
  }
    and every at, entry in entries {
      if entry.includes(day) and counter.admits(vessels, entry.period, day) { positions.has(at) }
    }
}

proof fn cover_skips(runs: [Run], log: [Entry], from: Int, end: Int, later_end: Int) {
  require cover(runs, log, from, end), end <= later_end
  require every day in end..later_end { not is_logged(log, day) }

  claim cover(runs, log, from, later_end)
}

// What's true of a run's first day is true of them all.
proof fn first_day_decides(run: Run, evidence: Evidence, window: Span, counted: Tally) {
  spec first = run.days.first

  require has_same_entries(evidence.entries, run.days),
    are_alike(first, run.days.last, window, counted)
  require run.entries.size > 0, are_entries_on(run.entries, first, evidence.entries)
  require run.outcome.is_true_of(first, evidence, window, counted)

  claim run.is_true(evidence, window, counted)
}

proof fn runs_add_up(
  runs: [Run],
  evidence: Evidence,
  window: Span,
  counted: Tally,
  from: Int,
  end: Int,
  as_verified: Bool,
) {
  require from <= end, cover(runs, evidence.entries, from, end)
  require every run in runs { run.is_true(evidence, window, counted) }
  require every day in from..end {
    counted.credit_at(day) is none or is_logged(evidence.entries, day)
  }

  claim runs.sum(run => run.days_shown(evidence.entries, as_verified))
    == counted.days_between(from, end, as_verified)
  decreases runs.size

  if runs.last() is some(run) {
    spec (first, after) = (run.days.first, run.days.last + 1)
    spec earlier = runs[..runs.size - 1]
    runs_add_up(earlier, evidence, window, counted, from, first, as_verified)
    prove every day in first..after {
      counted.counts_as(day, as_verified) == (run.days_shown(evidence.entries, as_verified) > 0)
    }

    prove counted.days_between(first, after, as_verified)
      == run.days_shown(evidence.entries, as_verified)
    prove counted.days_between(after, end, as_verified) == 0
  }
}
