// A counter's definition, which says which days qualify.
import json { Json }
import ./entry { Activity }
import ./vessel { Field, Key, Keys, Number, Title }

// A test of one vessel field. Both `min` and `max` are included.
pub data Condition { field: Key, min: Number? = none, max: Number? = none, one_of: Keys? = none }
  where is_coherent(min, max, one_of), "must have either one_of, or a range from min to max"

fn is_coherent(low: Number?, high: Number?, one_of: Keys?) -> Bool {
  if low is some(least) and high is some(most) and least > most { return false }
  (one_of is none) != (low is none and high is none)
}

pub type Activities = List<Activity> where 1 <= it.size <= 5, "must have 1 to 5 items"
pub type Conditions = List<Condition> where it.size <= 50, "must have at most 50 items"
pub type Months = Int where it >= 1

// A term that's none doesn't restrict anything.
pub data Counter {
  title: Title,
  roles: Keys? = none,
  activities: Activities? = none,
  vessel: Conditions = [],
  window_months: Months? = none,
  cap_days: Size? = none,
  shipyard_limit_days: Size? = none,
}

pub Counter is Json

fn Condition.suits(self, field: Field) -> Bool {
  wanted = @one_of else return field.choices is none
  wanted.all(choice => field.accepts(:choice(choice)))
}

// Returns the position of a condition whose field is missing from `fields`, or can't meet it.
pub fn Counter.misfit(self, fields: Map<Text, Field>) -> Int? {
  @vessel.find_where(it => not (fields.get(it.field) is some(field) and it.suits(field)))
}
