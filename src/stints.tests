import ./samples { SmallDay, SmallStint, Stay, Terms }

fn standings_of(stays: [Stay], minimum: StintDays?) -> List<Standing> {
  standings(stays.map(stay => stay.entry()), minimum)
}

test "a stint's length includes its first day and its last" {
  expect standings_of([Stay { from: 1, to: 14 }], 14) == [:verified]
  expect standings_of([Stay { from: 1, to: 13 }], 14) == [:too_short]
  expect standings_of([Stay { from: 1, to: 1 }], 1) == [:verified]
  expect standings_of([Stay { from: 0, to: 24 }], Int.max_value()) == [:too_short]
  expect standings_of([], 1).is_empty()
}

test "entries that adjoin or overlap are one stint, whatever their role, activity or order" {
  stays = [
    Stay { from: 11, to: 14, as_cook: true },
    Stay { from: 2, to: 3, in_port: true },
    Stay { from: 1, to: 8 },
    Stay { from: 7, to: 10, in_shipyard: true },
  ]
  expect standings_of(stays, 14).all(it => it is :verified)
  expect standings_of(stays, 15).all(it => it is :too_short)
}

test "a day ashore ends a stint, and another vessel neither ends nor lengthens it" {
  (before, after) = (Stay { from: 1, to: 5 }, Stay { from: 7, to: 12 })
  tender = Stay { from: 6, to: 6, on_tender: true }
  expect standings_of([before, tender, after], 6) == [:too_short, :too_short, :verified]
  expect standings_of([before, tender, Stay { ..after, from: 6 }], 12)
    == [:verified, :too_short, :verified]
}

test "an unconfirmed entry lengthens a stint, but can't make any of it verified" {
  stays = [
    Stay { from: 1, to: 7 },
    Stay { from: 8, to: 8, is_verified: false },
    Stay { from: 9, to: 16 },
  ]
  expect standings_of(stays, none) == [:verified, :unverified, :verified]
  expect standings_of(stays, 8) == [:unverified, :unverified, :verified]
  expect standings_of(stays, 15) == [:unverified, :unverified, :unverified]
  expect standings_of(stays, 17) == [:too_short, :too_short, :too_short]
}

test "standings match a plain model" (drawn: List<(Stay, SmallDay)>, minimum: SmallStint?) {
  stays = drawn.map(((stay, length)) => stay.shortened(length % 5))
  terms = Terms { min_stint: minimum }
  expect standings_of(stays, minimum) == stays.map<Standing>(stay => {
    if terms.verify(stay, stays) { return :verified }
    if terms.allow_stint(stay, stays) { :unverified } else { :too_short }
  })
}
