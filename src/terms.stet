// Says which of a counter's terms a log fails, by entry and by day.
import ./counter { Condition, Counter, Fleet, judge_vessel, Verdict, verdict_on_all }
import ./entry { Day, earliest_day, Entry, Period }
import ./vessel { Key, Vessel }

// All of a counter's conditions on one field are one term.
pub type Term = role | activity | field(Key)

pub fn Term.label(self) -> Text {
  match self {
    :role => "role"
    :activity => "activity"
    :field(key) => "vessel.{key}"
  }
}

pub spec fn Term.is_failed(
  self,
  counter: Counter,
  vessels: SpecMap<Text, Vessel>,
  period: Period,
  day: Int,
) -> Bool {
  match self {
    :role => counter.roles is some(roles) and not roles.has(period.role)
    :activity => counter.activities is some(listed) and not listed.has(period.activity)
    :field(key) => vessels.get(period.vessel) is some(vessel) and any it in counter.vessel {
      it.field == key and not it.holds_of(vessel.value_on(key, day))
    }
  }
}

// In the order that replies name them.
fn terms_of(counter: Counter) -> List<Term> {
  var terms: List<Term> = [:role, :activity]
  for condition in counter.vessel { terms.push_unique(:field(condition.field)) }
  terms
}

// Where a log fails one term. `by_entry` has a place for each entry, and `by_day` one for each day
// from `earliest_day` to the last that fails.
pub data Shortfall { term: Term, by_entry: List<Bool>, by_day: List<Bool> }

pub fn shortfalls(counter: Counter, fleet: Fleet, log: [Entry]) -> List<Shortfall> {
  terms_of(counter).map(term => shortfall(term, counter, fleet, log))
}

fn shortfall(term: Term, counter: Counter, fleet: Fleet, log: [Entry]) -> Shortfall {
  conditions = counter.vessel.filter(it => term == :field(it.field))
  var by_entry = List.filled(log.size, false), by_day = List<Bool>()
  for at, entry in log {
    period = entry.period
    vessel = fleet.get(period.vessel) else panic("the fleet has each logged vessel")
    verdicts: List<Verdict> = match term {
      :role => [verdict_on_all(period, counter.allows_role(period.role))]
      :activity => [verdict_on_all(period, counter.allows_activity(period.activity))]
      :field(_) => judge_vessel(conditions, vessel, period)
    }

    for verdict in verdicts {
      if verdict.is_met { continue }
      (start, end) = (verdict.days.first - earliest_day, verdict.days.last + 1 - earliest_day)
      by_day.grow_to(end, false)
      by_day[start..end].fill(true)
      by_entry[at] = true
    }
  }

  Shortfall { term, by_entry, by_day }
}

fn Shortfall.is_on(self, day: Int) -> Bool { @by_day.get(day - earliest_day) == true }

// The terms that any entry fails on that day.
pub fn unmet_on(found: [Shortfall], day: Day) -> List<Term> {
  found.filter_map(it => if it.is_on(day) { some(it.term) } else { none })
}

// The terms that the entry at that position fails on any of its days.
pub fn unmet_by(found: [Shortfall], at: Size) -> List<Term> {
  found.filter_map(it => if it.by_entry[at] { some(it.term) } else { none })
}
