import ./samples { model, Refit, SmallDay, Stay, Terms }

fn totals(terms: Terms, stays: [Stay]) -> (Int, Int) {
  tally =
    count_days(terms.counter(), terms.fleet(), stays.map(stay => stay.entry()), terms.window())
  (tally.verified, tally.unverified)
}

test "overlapping entries count each day once, and as verified if any of them is" {
  expect totals(Terms {}, []) == (0, 0)
  expect totals(Terms {}, [Stay { from: 5, to: 14 }, Stay { from: 1, to: 10 }]) == (14, 0)
  pending = Stay { from: 5, to: 14, is_verified: false }
  expect totals(Terms {}, [pending, pending, Stay { from: 1, to: 10 }]) == (10, 4)
}

test "verified days use the cap and the shipyard limit first, even if they're later" {
  (pending, verified) = (Stay { from: 0, to: 9, is_verified: false }, Stay { from: 10, to: 14 })
  expect totals(Terms { cap: 8 }, [pending, verified]) == (5, 3)
  refits = [Stay { ..pending, in_shipyard: true }, Stay { ..verified, in_shipyard: true }]
  expect totals(Terms { shipyard_limit: 6 }, refits) == (5, 1)
  expect totals(Terms { shipyard_limit: 0 }, refits) == (0, 0)
}

test "a day that's also at sea doesn't use the shipyard limit" {
  stays = [Stay { from: 1, to: 10, in_shipyard: true }, Stay { from: 1, to: 3 }]
  expect totals(Terms { shipyard_limit: 2 }, stays) == (5, 0)
}

test "an unverified day that's also at sea leaves the shipyard limit to another day" {
  refit = Stay { from: 1, to: 10, is_verified: false, in_shipyard: true }
  stays = [refit, Stay { from: 1, to: 3, is_verified: false }]
  expect totals(Terms { shipyard_limit: 2 }, stays) == (0, 5)
}

// This looks odd, but NOTES.md gives it as a rule.
test "confirming a shipyard entry can take more from the unverified total than it verifies" {
  (at_sea, terms) = (Stay { from: 1, to: 2, is_verified: false }, Terms { shipyard_limit: 2 })
  refit = Stay { from: 1, to: 4, in_shipyard: true }
  expect totals(terms, [at_sea, Stay { ..refit, is_verified: false }]) == (0, 4)
  expect totals(terms, [at_sea, refit]) == (2, 0)
}

test "the earliest days fill a cap, whatever order they were logged in" {
  is_verified = each(true, false)
  log = [
    Stay { from: 10, to: 14, is_verified }.entry(),
    Stay { from: 2, to: 3, is_verified }.entry(),
  ]
  tally = count_days(Terms { cap: 4 }.counter(), Terms {}.fleet(), log, Terms {}.window())
  expect List.filled_by(25, day => Day(day)).filter(day => tally.credit_on(day) is not none)
    == [2, 3, 10, 11]
}

test "totals match a plain model, in any order" (terms: Terms, stays: List<Stay>) {
  expect totals(terms, stays) == model(terms, stays)
  expect totals(terms, stays.reversed()) == model(terms, stays)
}

test "the totals of many short entries match a plain model" (
  terms: Terms,
  drawn: List<(Stay, SmallDay)>,
) {
  stays = drawn.map(((stay, length)) => stay.shortened(length % 5))
  expect totals(terms, stays) == model(terms, stays)
  expect totals(terms, stays.filter(stay => stay.is_verified)) == (totals(terms, stays).0, 0)
}

test "nothing unverified changes a verified total" (terms: Terms, stays: List<Stay>) {
  expect totals(terms, stays.filter(stay => stay.is_verified)) == (totals(terms, stays).0, 0)
}

test "confirming an entry never lowers a verified total" (
  terms: Terms,
  stays: List<Stay>,
  stay: Stay,
) {
  expect totals(terms, stays + [Stay { ..stay, is_verified: true }]).0
    >= totals(terms, stays + [Stay { ..stay, is_verified: false }]).0
}

test "dividing an entry changes no day's credit" (terms: Terms, stays: List<Stay>, stay: Stay) {
  (others, whole) = (stays.map(other => other.entry()), stay.entry())
  undivided = count_days(terms.counter(), terms.fleet(), others + [whole], terms.window())
  for day in whole.period.first_day + 1..=whole.period.last_day {
    (earlier, later) = whole.split(day) else panic("that day is inside the entry")
    expect count_days(terms.counter(), terms.fleet(), [later] + others + [earlier], terms.window())
      == undivided
  }
}

test "saving or deleting a change alters no total before its day" (
  terms: Terms,
  stays: List<Stay>,
  refit: Refit,
) {
  (counter, log) = (terms.counter(), stays.map(stay => stay.entry()))
  changed = Terms { ..terms, refits: terms.refits + [refit] }
  window = Span { ..terms.window(), last: refit.day - 1 }
  expect count_days(counter, changed.fleet(), log, window)
    == count_days(counter, terms.fleet(), log, window)
}
