import ./samples { SmallLimit, Stay, Terms }

// Reads every page, and returns each explained day with its run.
fn explained_days(terms: Terms, log: [Entry], page_size: Int) -> List<(Int, Run)> {
  var days = List<(Int, Run)>(), from: Day? = entry.earliest_day
  while from is some(first) {
    page = explain(terms.counter(), terms.fleet(), log, terms.window(), first, page_size)
    expect page.runs.size <= page_size
    for run in page.runs {
      for day in run.days.first..=run.days.last { days.push((day, run)) }
    }

    from = page.next
  }

  days
}

test "each logged day is explained once and truly, and the days add up to the totals" (
  terms: Terms,
  stays: List<Stay>,
  extra_runs: SmallLimit,
) {
  log = stays.map(stay => stay.entry())
  days = explained_days(terms, log, 1 + extra_runs)
  expect days.map(it => it.0)
    == List.filled_by(25, day => Int(day)).filter(day => stays.any(stay => stay.includes(day)))

  counted = days.filter_map(((_, run)) => if run.outcome is :counted(at, _) {
    some(stays[at])
  } else {
    none
  })

  totals = tally.count_days(terms.counter(), terms.fleet(), log, terms.window())
  expect counted.count(stay => terms.verify(stay, stays)) == totals.verified
  expect counted.count(stay => not terms.verify(stay, stays)) == totals.unverified

  for (day, run) in days {
    expect run.entries.map(at => stays[at]) == stays.filter(stay => stay.includes(day))
    expect run.unmet.map(term => term.label()) == terms.unmet_among(stays, stays, day, day)
    admitted = stays.filter(stay => stay.includes(day) and terms.admit(stay, day, stays))
    is_eligible = terms.window().first <= day <= terms.window().last and not admitted.is_empty()
    expect match run.outcome {
      :counted(at, is_verified) =>
        is_eligible and admitted.has(stays[at]) and is_verified == terms.verify(stays[at], stays)
      :left_out(:after_date) => day > terms.window().last
      :left_out(:before_window) => day < terms.window().first
      :left_out(:not_qualifying) => admitted.is_empty()
      :left_out(:shipyard_limit) => is_eligible
        and admitted.all(stay => stay.in_shipyard)
        and terms.shipyard_limit == some(counted.count(stay => stay.in_shipyard))
      :left_out(:cap) => is_eligible and terms.cap == some(counted.size)
    }
  }
}

test "a run ends just when the next day differs, on any size of page" (
  terms: Terms,
  stays: List<Stay>,
  extra_runs: SmallLimit,
) {
  days = explained_days(terms, stays.map(stay => stay.entry()), 1 + extra_runs)
  for at in 1..days.size {
    (was, run) = (days[at - 1].1, days[at].1)
    is_alike = (was.entries, was.outcome, was.unmet) == (run.entries, run.outcome, run.unmet)
    expect (was.days == run.days) == is_alike
  }
}

test "an entry's unmet terms are those that it fails on any day" (terms: Terms, stays: List<Stay>) {
  log = stays.map(stay => stay.entry())
  page = explain(terms.counter(), terms.fleet(), log, terms.window(), entry.earliest_day, 1)
  expect page.unmet_terms.map(unmet => unmet.map(term => term.label()))
    == stays.map(stay => terms.unmet_among([stay], stays))
}
