// Says of each logged day whether it counts, and which entry it counts by or why it was left out.
import json { Json }
import ./counter { Counter, Fleet, Span }
import ./entry { Day, Entry, Period }
import ./tally { Tally }

// A day that's left out gets the first of these that applies.
pub type Reason = after_date | before_window | not_qualifying | shipyard_limit | cap
pub Reason is Json

// A day that counts has the position in the log of the one entry that it counts by.
pub type Outcome = counted(Size) | left_out(Reason)

// Consecutive days with the same outcome and the same entries, which are positions in the log.
pub data Run { days: Span, entries: List<Size>, outcome: Outcome }

// `next` is the day that the following page begins on.
pub data Explanation { tally: Tally, runs: List<Run>, next: Day? }

// Explains the logged days on and after `from`, in at most `limit` runs.
pub fn explain(
  counter: Counter,
  fleet: Fleet,
  log: [Entry],
  window: Span,
  from: Day,
  limit: Int,
) -> Explanation {
  counted = tally.count_days(counter, fleet, log, window)
  var runs = List<Run>()
  for stretch in stretches(log, from) {
    entries = positions_on(log, stretch.first)
    if entries.is_empty() { continue }
    qualifying = entries.filter(at => counter.qualifies(fleet, log[at].period))
    for days in parts_alike(stretch, window, counted) {
      if runs.size == limit {
        return Explanation { tally: counted, runs, next: days.first }
      }

      outcome: Outcome = match counted.credit_on(days.first) {
        some(credit) => :counted(
          qualifying.first_where(at => tally.credit_of(log[at]) == credit)
            else panic("a day counts by a qualifying entry")
        )
        none =>
          :left_out(reason_for(days.first, window, qualifying.map(at => log[at]), counter, counted))
      }

      runs.push(Run { days, entries, outcome })
    }
  }

  Explanation { tally: counted, runs, next: none }
}

// Cuts the calendar wherever an entry begins or ends, and returns the pieces from `from` on.
fn stretches(log: [Entry], from: Day) -> List<Span> {
  var cuts = List<Day>()
  for entry in log {
    cuts.push(max(entry.period.first_day, from))
    cuts.push(max(entry.period.last_day + 1, from))
  }

  cuts.sort()
  cuts.dedup()
  var pieces = List<Span>()
  for at in 1..cuts.size {
    pieces.push(Span { first: cuts[at - 1], last: cuts[at] - 1 })
  }

  pieces
}

fn positions_on(log: [Entry], day: Day) -> List<Size> {
  var positions = List<Size>()
  for at, entry in log {
    if entry.period.first_day <= day <= entry.period.last_day { positions.push(at) }
  }

  positions
}

// Cuts a stretch at the ends of the window, and wherever the days' credit changes.
fn parts_alike(stretch: Span, window: Span, counted: Tally) -> List<Span> {
  var parts = List<Span>(), first = stretch.first
  for day in stretch.first..=stretch.last {
    ends_part = day == stretch.last
      or day == window.last
      or day + 1 == window.first
      or counted.credit_on(day) != counted.credit_on(day + 1)
    if ends_part {
      parts.push(Span { first, last: day })
      first = day + 1
    }
  }

  parts
}

// Why a day that doesn't count was left out, given its qualifying entries.
fn reason_for(
  day: Day,
  window: Span,
  qualifying: [Entry],
  counter: Counter,
  counted: Tally,
) -> Reason {
  if day > window.last { return :after_date }
  if day < window.first { return :before_window }
  if qualifying.is_empty() { return :not_qualifying }
  is_shipyard_day = qualifying.all(entry => entry.period.activity is :shipyard)
  is_limit_used = counter.shipyard_limit_days is some(limit) and counted.shipyard == limit
  if is_shipyard_day and is_limit_used { :shipyard_limit } else { :cap }
}

// Names each of the counter's terms that a period fails: "role", "activity" or "vessel.FIELD".
pub fn unmet_terms(counter: Counter, fleet: Fleet, period: Period) -> List<Text> {
  var terms = List<Text>()
  if not counter.allows_role(period.role) { terms.push("role") }
  if not counter.allows_activity(period.activity) { terms.push("activity") }
  vessel = fleet.get(period.vessel) else panic("the fleet has each logged vessel")
  for condition in counter.vessel {
    if not condition.is_met_by(vessel) { terms.push_unique("vessel.{condition.field}") }
  }

  terms
}
