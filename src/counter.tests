fn date(text: Str) -> Date { Date.parse(text) else panic("that's a date") }

fn window_start(months: Months?, on: Str) -> Text {
  window = Counter { title: "C", window_months: months }.window(date(on))
  expect window.last == date(on).day_number()
  Date.from_day_number(window.first).text()
}

test "a window begins the day after the same date, that many months earlier" {
  expect window_start(12, "2027-03-01") == "2026-03-02"
  expect window_start(12, "2026-12-31") == "2026-01-01"
  expect window_start(12, "2028-02-29") == "2027-03-01"
  expect window_start(12, "2029-02-28") == "2028-02-29"
  expect window_start(1, "2027-03-31") == "2027-03-01"
  expect window_start(1, "9999-12-31") == "9999-12-01"
  expect window_start(none, "2027-03-01") == "1900-01-01"
  expect window_start(Int.max_value(), "0000-01-01") == "1900-01-01"
}

test "a range includes both ends, and an unknown value meets nothing" {
  condition = Condition { field: "length", min: 24, max: 50 }
  cases: List<(Number, Bool)> = [(23.99, false), (24, true), (50, true), (50.01, false)]
  for (length, is_met) in cases {
    value = Value.number(length)
    expect condition.is_met_by(value) == is_met
  }

  expect not condition.is_met_by(none)
}

test "a choice has to be one of those listed, and a number is never one" {
  condition = Condition { field: "rig", one_of: ["motor", "hybrid"] }
  cases: List<(Value, Bool)> = [
    (:choice("motor"), true),
    (:choice("hybrid"), true),
    (:choice("sail"), false),
    (:number(1), false),
  ]

  for (rig, is_met) in cases { expect condition.is_met_by(rig) == is_met }
}
