// Vessels, and the fields that an agency describes them by.
part proofs/vessel

import json { Json }
import server/store
import ./entry { Day }
import ./history { Change, History }

// A name that's used in paths and definitions, such as gross_tonnage. It has only one spelling, so
// that "Deckhand" can't silently fail to match "deckhand".
pub type Key = Text where is_key(it), "must be 1 to 40 lower-case letters, digits or underscores"

fn is_key(text: Str) -> Bool {
  1 <= text.size <= 40 and text.bytes.all(byte => byte is 'a'..='z' | '0'..='9' | '_')
}

pub type Title = Text where not it.is_blank() and it.size <= 200, "must be 1 to 200 bytes of text"
pub type Keys = List<Key> where 1 <= it.size <= 300, "must have 1 to 300 items"

// A field with `choices` holds one of them, and any other holds a number.
pub data Field is Json { title: Title, choices: Keys? = none }

pub type Number = Decimal(2)
pub type Value = number(Number) | choice(Key)
pub Value is Json { tag = :untagged }

// `values` has the starting values, by the field's key. A field may be left out, if its value isn't
// known. `history` is shared and not copied, or a search could run out of memory.
pub data Vessel {
  name: Title,
  values: Map<Text, Value> = Map(),
  history: Frozen<History> = Frozen.of(History()),
}

pub Vessel is store.Row

// A field's value on a day comes from the latest change on or before it that names the field, or
// else from the starting values.
pub spec fn Vessel.value_on(self, field: Str, day: Int) -> Value? {
  changes = @history.changes
  match changes.find_last_where(it => it.from <= day and it.names(field)) {
    some(at) => changes[at].values.get(field)
    none => @values.get(field)
  }
}

// Whether the two have the same values on each day before `end`.
pub spec fn Vessel.agrees_before(self, other: Vessel, end: Int) -> Bool {
  every field: Text, day: Int {
    if day < end { @value_on(field, day) == other.value_on(field, day) }
  }
}

pub fn Vessel.value_of(self, field: Str, day: Day) -> read Value? {
  claim result == @value_on(field, day)

  effects = @history.effects_on(field).first_items(@history.count_by(day))
  for effect in reverse effects {
    if effect is :set(value) { return value }
  }

  @values.get(field)
}

pub fn Vessel.values_on(self, day: Day) -> Map<Text, Value> {
  claim every field: Text { result.get(field) == @value_on(field, day) }

  var values = Map<Text, Value>()
  for field in @values.keys() + @history.fields() {
    if @value_of(field, day) is some(value) { values[field] = value }
  }

  values
}

// Replaces any change of the same day.
pub fn Vessel.with_change(take self, change: Change) -> Vessel {
  claim result.agrees_before(old self, change.from)

  history = @history.with_change(change)
  Vessel { ..self, history: Frozen.of(history) }
}

pub fn Vessel.without_change_on(take self, day: Day) -> Vessel {
  claim result.agrees_before(old self, day)

  history = @history.without_change_on(day)
  Vessel { ..self, history: Frozen.of(history) }
}

pub fn Field.accepts(self, value: Value) -> Bool {
  match value {
    :number(_) => @choices is none
    :choice(choice) => @choices is some(choices) and choices.has(choice)
  }
}

// Returns the path of a starting value that `fields` doesn't define or accept.
pub fn Vessel.misfit(self, fields: Map<Text, Field>) -> Text? { misfit_among(@values, fields) }

// The path is where a request has the value, as in "values.length".
pub fn misfit_among(values: Map<Text, Value>, fields: Map<Text, Field>) -> Text? {
  for key, value in values {
    if not (fields.get(key) is some(field) and field.accepts(value)) { return "values.{key}" }
  }

  none
}
