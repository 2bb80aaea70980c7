// A counter's definition, which says which days qualify.
import json { Json }
import time { Date }
import ./entry { Activity, Day, earliest_day, Period }
import ./history { History }
import ./vessel {
  change_sets_value, Field, Key, Keys, Number, Title, Value, value_stays, values_stay, Vessel,
}

// A test of one vessel field. Both `min` and `max` are included.
pub data Condition { field: Key, min: Number? = none, max: Number? = none, one_of: Keys? = none }
  where is_coherent(min, max, one_of), "must have either one_of, or a range from min to max"

fn is_coherent(low: Number?, high: Number?, one_of: Keys?) -> Bool {
  if low is some(least) and high is some(most) and least > most { return false }
  (one_of is none) != (low is none and high is none)
}

pub type Activities = List<Activity> where 1 <= it.size <= 5, "must have 1 to 5 items"
pub type Conditions = List<Condition> where it.size <= 50, "must have at most 50 items"
pub type Months = Int where it >= 1
pub type StintDays = Int where it >= 1

// A term that's none doesn't restrict anything.
pub data Counter {
  title: Title,
  roles: Keys? = none,
  activities: Activities? = none,
  vessel: Conditions = [],
  window_months: Months? = none,
  cap_days: Size? = none,
  shipyard_limit_days: Size? = none,
  min_stint_days: StintDays? = none,
}

pub Counter is Json

pub fn Condition.suits(self, field: Field) -> Bool {
  wanted = @one_of else return field.choices is none
  choices = Set.of(field.choices else return false)
  wanted.all(choice => choices.has(choice))
}

// Returns the path of a condition whose field is missing from `fields` or can't meet it, as in
// "vessel[0]".
pub fn Counter.misfit(self, fields: Map<Text, Field>) -> Text? {
  at = try @vessel.find_where(it => not (fields.get(it.field) is some(field) and it.suits(field)))
  "vessel[{at}]"
}

// There's a value, and it passes each test that the condition sets.
pub spec fn Condition.holds_of(self, given: Value?) -> Bool {
  value = given else return false
  is_chosen = if @one_of is some(wanted) {
    any choice in wanted { value == :choice(choice) }
  }

  is_enough = if @min is some(least) { value is :number(n) and n >= least }
  is_within = if @max is some(most) { value is :number(n) and n <= most }
  is_chosen and is_enough and is_within
}

pub fn Condition.is_met_by(self, value: read Value?) -> Bool {
  claim result == @holds_of(value)

  match value {
    none => false
    some(:choice(choice)) => @one_of is some(wanted) and wanted.has(choice)
    some(:number(n)) => @one_of is none and (@min else n) <= n <= (@max else n)
  }
}

pub fn Counter.allows_role(self, role: Key) -> Bool {
  if @roles is some(roles) { roles.has(role) } else { true }
}

pub fn Counter.allows_activity(self, activity: Activity) -> Bool {
  if @activities is some(activities) { activities.has(activity) } else { true }
}

// Vessels by id. It has to have each one that the entries being counted name.
pub type Fleet = Map<Text, Vessel>

// The period has a role and an activity that the counter lists, if it lists any, and is on a vessel
// that meets every condition on that day.
pub spec fn Counter.admits(self, vessels: SpecMap<Text, Vessel>, period: Period, day: Int) -> Bool {
  vessel = vessels.get(period.vessel) else return false
  has_role = if @roles is some(roles) {
    any role in roles { role == period.role }
  }

  has_activity = if @activities is some(listed) {
    any it in listed { it == period.activity }
  }

  has_role and has_activity and all_hold(@vessel, vessel, day)
}

pub spec fn all_hold(conditions: [Condition], vessel: Vessel, day: Int) -> Bool {
  every condition in conditions { condition.holds_of(vessel.value_on(condition.field, day)) }
}

// The days from `first` to `last`, including both. There are none if `last` is the earlier.
pub data Span { first: Day, last: Day }

// Days that all meet some terms, or all fail them.
pub data Verdict { days: Span, is_met: Bool }

// Whether the verdicts are in order, and have each of the period's days just once.
pub spec fn are_parts_of(verdicts: [Verdict], period: Period) -> Bool {
  every it in verdicts {
    period.first_day <= it.days.first <= it.days.last <= period.last_day
  }
    and every j in 0..verdicts.size, i in 0..j { verdicts[i].days.last < verdicts[j].days.first }
    and every day in period.first_day..=period.last_day {
      any it in verdicts { it.days.first <= day <= it.days.last }
    }
}

// Whether the day is among those that are met, or those that aren't.
pub spec fn has_day(verdicts: [Verdict], day: Int, is_met: Bool) -> Bool {
  any it in verdicts { it.is_met == is_met and it.days.first <= day <= it.days.last }
}

pub fn verdict_on_all(period: Period, is_met: Bool) -> Verdict {
  Verdict { days: Span { first: period.first_day, last: period.last_day }, is_met }
}

// Says which of a period's days qualify by their role, activity and vessel, whatever the window.
pub fn Counter.judge(self, fleet: Fleet, period: Period) -> List<Verdict> {
  claim are_parts_of(result, period)
  claim every it in result, day in it.days.first..=it.days.last {
    it.is_met == @admits(SpecMap.of(fleet), period, day)
  }

  if @allows_role(period.role)
      and @allows_activity(period.activity)
      and fleet.get(period.vessel) is some(vessel) {
    return judge_vessel(@vessel, vessel, period)
  }

  [verdict_on_all(period, false)]
}

// Cuts a period at each of the vessel's changes, and says which parts meet all of the conditions.
pub fn judge_vessel(conditions: [Condition], vessel: Vessel, period: Period) -> List<Verdict> {
  claim are_parts_of(result, period)
  claim every it in result, day in it.days.first..=it.days.last {
    it.is_met == all_hold(conditions, vessel, day)
  }

  // Most vessels have no changes, and a search is quicker for this.
  if vessel.history.changes.is_empty() {
    is_met = conditions.all(condition => condition.is_met_by(vessel.values.get(condition.field)))
    return [verdict_on_all(period, is_met)]
  }

  start = vessel.history.count_by(period.first_day)
  var verdicts = cut_at_changes(vessel.history, period, start)
  for done, condition in conditions {
    // Each part is judged by its first day, since the vessel doesn't change within it.
    invariant every it in verdicts {
      it.is_met == all_hold(conditions[..done], vessel, it.days.first)
    }

    condition.rule_out(vessel, start, edit verdicts)
    if not verdicts.any(it => it.is_met) { break }
  }

  prove every it in verdicts { it.is_met == all_hold(conditions, vessel, it.days.first) }
  prove every it in verdicts, day in it.days.first..=it.days.last {
    all_hold(conditions, vessel, day) == all_hold(conditions, vessel, it.days.first)
  } by {
    values_stay(vessel, it.days.first, it.days.last)
  }

  verdicts
}

spec fn have_same_days(a: [Verdict], b: [Verdict]) -> Bool {
  a.size == b.size and every at in 0..a.size { a[at].days == b[at].days }
}

// Whether the first part begins when `start` changes have taken effect, and each other begins with
// the next change.
spec fn are_cut_at_changes(parts: [Verdict], history: History, start: Int) -> Bool {
  parts.size > 0
    and 0 <= start <= history.changes.size - (parts.size - 1)
    and every at, change in history.changes { (at < start) == (change.from <= parts[0].days.first) }
    and every at in 1..parts.size { parts[at].days.first == history.changes[start + at - 1].from }
}

// Each part starts out as met.
fn cut_at_changes(history: History, period: Period, start: Size) -> List<Verdict> {
  proved require start == history.count_by(period.first_day)
  claim are_parts_of(result, period) and are_cut_at_changes(result, history, start)
  claim every it in result { it.is_met and history.is_steady(it.days.first, it.days.last) }

  var parts = List<Verdict>(), first = period.first_day
  for at in start..history.count_by(period.last_day) {
    invariant parts.size == at - start and period.first_day <= first <= period.last_day
    invariant first == if at == start { period.first_day } else { history.changes[at - 1].from }
    invariant every i, it in parts {
      it.is_met
        and it.days.first
          == if i == 0 { period.first_day } else { history.changes[start + i - 1].from }
        and it.days.last == history.changes[start + i].from - 1
    }

    invariant every day in period.first_day..first {
      any it in parts { it.days.first <= day <= it.days.last }
    }

    next = history.changes[at].from
    parts.push(Verdict { days: Span { first, last: next - 1 }, is_met: true })
    first = next
  }

  parts.push(Verdict { days: Span { first, last: period.last_day }, is_met: true })
  parts
}

// Marks the parts that fail this condition. It tests a value only when a change sets one.
fn Condition.rule_out(self, vessel: Vessel, start: Size, edit parts: [Verdict]) {
  proved require are_cut_at_changes(parts, vessel.history, start)
  claim have_same_days(parts, old parts)
  claim every at, it in parts {
    it.is_met == ((old parts)[at].is_met and @holds_of(vessel.value_on(@field, it.days.first)))
  }

  effects = vessel.history.effects_on(@field)
  var is_met = @is_met_by(vessel.value_of(@field, parts[0].days.first))
  for at in 0..parts.size {
    invariant is_met == @holds_of(vessel.value_on(@field, parts[max(at - 1, 0)].days.first))
    invariant every i, it in parts {
      it.is_met
        == ((old parts)[i].is_met
          and (i >= at or @holds_of(vessel.value_on(@field, it.days.first))))
    }

    if at > 0 and effects.get(start + at - 1) is some(:set(value)) {
      proof change_sets_value(vessel, @field, start + at - 1)
      is_met = @is_met_by(value)
    } else {
      proof value_stays(vessel, @field, parts[max(at - 1, 0)].days.first, parts[at].days.first)
    }

    if not is_met { parts[at].is_met = false }
  }
}

// The window's rule, in terms of the calendar alone. A date is in it if it isn't after `on`, and is
// in a later month than the one `window_months` back, or in that month and later in it than `on`.
pub spec fn Counter.is_in_window(self, date: Date, on: Date) -> Bool {
  months_back = (on.year - date.year) * 12 + on.month - date.month
  is_by_then = months_back > 0 or (months_back == 0 and date.day <= on.day)
  is_by_then
    and if @window_months is some(months) {
      months_back < months or (months_back == months and date.day > on.day)
    }
}

// The days that can count toward the total on a date. Twelve months on 2027-03-01 begin on
// 2026-03-02.
pub fn Counter.window(self, on: Date) -> Span {
  // No entry has a day before `earliest_day`.
  claim every date: Date {
    if date.day_number() >= earliest_day {
      (result.first <= date.day_number() <= result.last) == @is_in_window(date, on)
    }
  }

  whole = Span { first: earliest_day, last: on.day_number() }
  months = @window_months else return whole
  day_before = on.plus_months(-months) else return whole  // That's before the year 0.
  Span { ..whole, first: day_before.day_number() + 1 }
}
