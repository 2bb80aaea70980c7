// Says which of a counter's terms a log fails, by entry and by day.
import ./counter { Condition, Counter, Fleet, has_day, judge_vessel, Verdict, verdict_on_all }
import ./entry { Day, earliest_day, Entry, Period }
import ./stints { Standing }
import ./tally { Evidence, evidence_of }
import ./vessel { Key }

// All of a counter's conditions on one field are one term.
pub type Term = role | activity | stint | field(Key)

pub fn Term.label(self) -> Text {
  match self {
    :role => "role"
    :activity => "activity"
    :stint => "stint"
    :field(key) => "vessel.{key}"
  }
}

pub spec fn Term.is_failed(self, evidence: Evidence, period: Period, day: Int) -> Bool {
  Evidence { counter, vessels, .. } = evidence
  match self {
    :role => counter.roles is some(roles) and not roles.has(period.role)
    :activity => counter.activities is some(listed) and not listed.has(period.activity)
    :stint => not evidence.allows_stint(period)
    :field(key) => vessels.get(period.vessel) is some(vessel) and any it in counter.vessel {
      it.field == key and not it.holds_of(vessel.value_on(key, day))
    }
  }
}

// Whether any entry that includes the day fails the term on it.
pub spec fn Term.is_unmet_on(self, evidence: Evidence, day: Int) -> Bool {
  any entry in evidence.entries {
    entry.includes(day) and @is_failed(evidence, entry.period, day)
  }
}

// Whether the period fails the term on any of its days.
pub spec fn Term.is_unmet_by(self, evidence: Evidence, period: Period) -> Bool {
  any day in period.first_day..=period.last_day { @is_failed(evidence, period, day) }
}

// In the order that replies name them.
fn terms_of(counter: Counter) -> List<Term> {
  claim result.has(:role) and result.has(:activity) and result.has(:stint)
  claim every condition in counter.vessel { result.has(:field(condition.field)) }

  var terms: List<Term> = [:role, :activity, :stint]
  for condition in counter.vessel { terms.push_unique(:field(condition.field)) }
  terms
}

// Where a log fails one term. `by_entry` has a place for each entry, and `by_day` one for each day
// from `earliest_day` to the last that fails.
pub data Shortfall { term: Term, by_entry: List<Bool>, by_day: List<Bool> }

spec fn is_flagged(by_day: [Bool], day: Int) -> Bool {
  0 <= day - earliest_day < by_day.size and by_day[day - earliest_day]
}

spec fn Shortfall.is_true(self, evidence: Evidence) -> Bool {
  @by_entry.size == evidence.entries.size
    and every at, entry in evidence.entries {
      @by_entry[at] == @term.is_unmet_by(evidence, entry.period)
    }
    and every day: Day { is_flagged(@by_day, day) == @term.is_unmet_on(evidence, day) }
}

// Whether each is true, and there's one for each term that could be failed.
pub spec fn are_complete(found: [Shortfall], evidence: Evidence) -> Bool {
  every it in found { it.is_true(evidence) }
    and any it in found { it.term is :role }
    and any it in found { it.term is :activity }
    and any it in found { it.term is :stint }
    and every condition in evidence.counter.vessel {
      any it in found { it.term == :field(condition.field) }
    }
}

pub fn shortfalls(
  counter: Counter,
  fleet: Fleet,
  log: [Entry],
  standings: [Standing],
) -> List<Shortfall> {
  proved require stints.are_standings(standings, log, counter.min_stint_days)
  claim are_complete(result, evidence_of(counter, fleet, log))
  claim every entry in log { fleet.has(entry.period.vessel) }

  terms_of(counter).map(term => shortfall(term, counter, fleet, log, standings))
}

fn shortfall(
  term: Term,
  counter: Counter,
  fleet: Fleet,
  log: [Entry],
  standings: [Standing],
) -> Shortfall {
  spec evidence = evidence_of(counter, fleet, log)
  proved require stints.are_standings(standings, log, counter.min_stint_days)
  claim result.term == term and result.is_true(evidence)
  claim every entry in log { fleet.has(entry.period.vessel) }

  conditions = counter.vessel.filter(it => term == :field(it.field))
  var by_entry = List<Bool>(), by_day = List<Bool>()
  for at, entry in log {
    invariant by_entry.size == at
    invariant every i in 0..at { by_entry[i] == term.is_unmet_by(evidence, log[i].period) }

    period = entry.period
    vessel = fleet.get(period.vessel) else panic("the fleet has each logged vessel")
    verdicts: List<Verdict> = match term {
      :role => [verdict_on_all(period, counter.allows_role(period.role))]
      :activity => [verdict_on_all(period, counter.allows_activity(period.activity))]
      :stint => [verdict_on_all(period, standings[at] is not :too_short)]
      :field(_) => judge_vessel(conditions, vessel, period)
    }

    prove every it in verdicts, day in it.days.first..=it.days.last {
      it.is_met != term.is_failed(evidence, period, day)
    }

    prove every day: Int {
      has_day(verdicts, day, false)
        == (entry.includes(day) and term.is_failed(evidence, period, day))
    }

    prove every it in verdicts { it.is_met or term.is_failed(evidence, period, it.days.first) }
    by_entry.push(verdicts.any(it => not it.is_met))
    flag_unmet(edit by_day, verdicts)
  }

  Shortfall { term, by_entry, by_day }
}

fn flag_unmet(edit by_day: List<Bool>, verdicts: [Verdict]) {
  proved require every it in verdicts { earliest_day <= it.days.first <= it.days.last }
  claim every day: Day {
    is_flagged(by_day, day) == (is_flagged(old by_day, day) or has_day(verdicts, day, false))
  }

  for verdict in verdicts {
    if verdict.is_met { continue }
    (start, end) = (verdict.days.first - earliest_day, verdict.days.last + 1 - earliest_day)
    by_day.grow_to(end, false)
    by_day[start..end].fill(true)
  }
}

// The terms that any entry fails on that day.
pub fn unmet_on(found: [Shortfall], day: Day) -> List<Term> {
  claim every term: Term {
    result.has(term) == any it in found { it.term == term and is_flagged(it.by_day, day) }
  }

  found.filter_map(it => if it.by_day.get(day - earliest_day) == true {
    some(it.term)
  } else {
    none
  })
}

// The terms that the entry at that position fails on any of its days.
pub fn unmet_by(found: [Shortfall], at: Size) -> List<Term> {
  require every it in found { at < it.by_entry.size }
  claim every term: Term {
    result.has(term) == any it in found { it.term == term and it.by_entry.get(at) == true }
  }

  found.filter_map(it => if it.by_entry[at] { some(it.term) } else { none })
}
