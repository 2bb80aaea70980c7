// Small generated logs, counters and changes, whose few days make entries overlap and limits bind.
import ./counter { Condition, Counter, Fleet, Span }
import ./entry { Activity, Confirmation, Entry, Period }
import ./history { Change, History }
import ./vessel { Value, Vessel }

pub type SmallDay = Int where 0 <= it <= 24
pub type SmallLimit = Int where 0 <= it <= 12
pub type SmallStint = Int where 1 <= it <= 26

pub data Stay {
  from: SmallDay,
  to: SmallDay,
  is_verified: Bool = true,
  in_shipyard: Bool = false,
  in_port: Bool = false,
  as_cook: Bool = false,
  on_tender: Bool = false,
}

pub fn Stay.entry(self) -> Entry {
  period = Period {
    vessel: vessel_id(@on_tender),
    role: if @as_cook { "cook" } else { "deckhand" },
    activity: if @in_shipyard { :shipyard } else if @in_port { :in_port } else { :at_sea },
    first_day: min(@from, @to),
    last_day: max(@from, @to),
  }

  confirmation = Confirmation { verifier: "v", name: "vic", at: Moment.epoch() }
  Entry { period, confirmation: if @is_verified { confirmation } else { none } }
}

pub fn vessel_id(is_tender: Bool) -> Text {
  if is_tender { "tender" } else { "yacht" }
}

// What a change does to one field. A passing value is a length of 40, or a motor.
pub type Edit = kept | cleared | passing | failing

// A change to one of the two vessels. One that keeps both fields stands for deleting that day's.
pub data Refit { day: SmallDay, of_tender: Bool, length: Edit, rig: Edit }

pub fn Refit.is_deletion(self) -> Bool { @length is :kept and @rig is :kept }

pub fn Refit.change(self) -> Change {
  var change = Change { from: @day }
  fields: List<(Text, Edit, Value, Value)> = [
    ("length", @length, :number(40), :number(9)),
    ("rig", @rig, :choice("motor"), :choice("sail")),
  ]
  for (field, made, passing, failing) in fields {
    match made {
      :kept => {}
      :cleared => change.cleared.push(field)
      :passing => change.values[field] = passing
      :failing => change.values[field] = failing
    }
  }

  change
}

// Both start as motor vessels, and only the yacht is long enough.
pub fn Terms.fleet(self) -> Fleet {
  var vessels = Fleet()
  for is_tender in [false, true] {
    start = Refit {
      day: 0,
      of_tender: is_tender,
      length: if is_tender { :failing } else { :passing },
      rig: :passing,
    }

    var history = History()
    for refit in @refits {
      if refit.of_tender != is_tender { continue }
      history = if refit.is_deletion() {
        history.without_change_on(refit.day)
      } else {
        history.with_change(refit.change())
      }
    }

    vessels[vessel_id(is_tender)] = Vessel {
      name: "V",
      values: start.change().values,
      history: Frozen.of(history),
    }
  }

  vessels
}

// All that a log is judged by. `refits` is in the order of recording.
pub data Terms {
  skipped_at_start: SmallLimit = 0,
  skipped_at_end: SmallLimit = 0,
  cap: SmallLimit? = none,
  shipyard_limit: SmallLimit? = none,
  bars_cooks: Bool = false,
  bars_port: Bool = false,
  bars_short: Bool = false,
  bars_sail: Bool = false,
  min_stint: SmallStint? = none,
  refits: List<Refit> = [],
}

pub fn Terms.window(self) -> Span {
  Span { first: @skipped_at_start, last: 24 - @skipped_at_end }
}

pub fn Terms.counter(self) -> Counter {
  var counter = Counter {
    title: "C",
    cap_days: @cap,
    shipyard_limit_days: @shipyard_limit,
    min_stint_days: @min_stint,
  }

  if @bars_cooks { counter.roles = ["deckhand"] }
  if @bars_port { counter.activities = [:at_sea, :shipyard] }
  if @bars_sail {
    counter.vessel += [Condition { field: "rig", one_of: ["motor"] }]
  }

  if @bars_short { counter.vessel += [Condition { field: "length", min: 24 }] }
  counter
}

// The last that was recorded for a vessel and a day replaces any others.
pub fn Terms.refit_on(self, of_tender: Bool, day: Int) -> Refit? {
  try @refits.last_where(it => it.of_tender == of_tender and it.day == day)
}

// Walks back from the stay to the day of joining its vessel, and on to the day of leaving it.
pub fn Terms.allow_stint(self, stay: Stay, log: [Stay]) -> Bool {
  least = @min_stint else return true
  aboard = log.filter(it => it.on_tender == stay.on_tender)
  var joined: Int = stay.from, left: Int = stay.from
  while aboard.any(it => it.includes(joined - 1)) { joined -= 1 }
  while aboard.any(it => it.includes(left + 1)) { left += 1 }
  left - joined + 1 >= least
}

// Whether the stay's days can be verified, which nothing unverified has a say in.
pub fn Terms.verify(self, stay: Stay, log: [Stay]) -> Bool {
  stay.is_verified and @allow_stint(stay, log.filter(it => it.is_verified))
}

// Lives through the days up to this one, and names the terms that the stay fails on it.
pub fn Terms.unmet(self, stay: Stay, day: Int, log: [Stay]) -> List<Text> {
  var is_long = not stay.on_tender, is_motor = true
  for earlier in 0..=day {
    refit = @refit_on(stay.on_tender, earlier) else continue
    if refit.length is not :kept { is_long = refit.length is :passing }
    if refit.rig is not :kept { is_motor = refit.rig is :passing }
  }

  var unmet = List<Text>()
  if @bars_cooks and stay.as_cook { unmet.push("role") }
  if @bars_port and stay.in_port and not stay.in_shipyard { unmet.push("activity") }
  if not @allow_stint(stay, log) { unmet.push("stint") }
  if @bars_sail and not is_motor { unmet.push("vessel.rig") }
  if @bars_short and not is_long { unmet.push("vessel.length") }
  unmet
}

pub fn Terms.admit(self, stay: Stay, day: Int, log: [Stay]) -> Bool {
  @unmet(stay, day, log).is_empty()
}

// The terms that any of these stays of the log fails on any of its days from `first` to `last`.
pub fn Terms.unmet_among(
  self,
  stays: [Stay],
  log: [Stay],
  first: Int = 0,
  last: Int = 24,
) -> List<Text> {
  var failed = Set<Text>()
  for stay in stays {
    for day in first..=last {
      if stay.includes(day) { failed.extend(@unmet(stay, day, log)) }
    }
  }

  in_order: List<Text> = ["role", "activity", "stint", "vessel.rig", "vessel.length"]
  in_order.filter(term => failed.has(term))
}

pub fn Stay.includes(self, day: Int) -> Bool { @from <= day <= @to or @to <= day <= @from }

// Generated stays are mostly so long that they'd all be one stint.
pub fn Stay.shortened(self, extra_days: SmallDay) -> Stay {
  Stay { ..self, to: min(@from + extra_days, 24) }
}

// A plain model, on sets of days, which calls none of the real code. It returns the verified
// and the unverified total.
pub fn model(terms: Terms, stays: [Stay]) -> (Int, Int) {
  var counted = Set<Int>(), verified = 0, shipyard_days = 0
  for is_verified in [true, false] {
    for in_shipyard in [false, true] {
      for day in terms.skipped_at_start..=24 - terms.skipped_at_end {
        is_served = stays.any(stay => {
          stay.includes(day)
            and terms.admit(stay, day, stays)
            and terms.verify(stay, stays) == is_verified
            and stay.in_shipyard == in_shipyard
        })

        if not is_served or counted.has(day) or terms.cap == some(counted.size) { continue }
        if in_shipyard and terms.shipyard_limit == some(shipyard_days) { continue }
        counted.add(day)
        if in_shipyard { shipyard_days += 1 }
        if is_verified { verified += 1 }
      }
    }
  }

  (verified, counted.size - verified)
}
