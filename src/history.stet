// The dated changes to a vessel's values.
import ./entry { Day }
import ./vessel { Field, misfit_among, Value }

// From that day on, the fields in `values` have those, and the ones in `cleared` have none.
pub data Change { from: Day, values: Map<Text, Value> = Map(), cleared: List<Text> = [] }

pub spec fn Change.names(self, field: Str) -> Bool { @values.has(field) or @cleared.has(field) }

// Returns the path of a field or a value that `fields` doesn't define or accept.
pub fn Change.misfit(self, fields: Map<Text, Field>) -> Text? {
  if not @cleared.all(key => fields.has(key)) { return "cleared" }
  misfit_among(@values, fields)
}

// What a change does to one field.
pub type Effect = kept | set(Value?)

pub spec fn Change.effect_on(self, field: Str) -> Effect {
  if @names(field) { :set(@values.get(field)) } else { :kept }
}

// Earliest first, and at most one to a day.
pub spec fn are_in_order(changes: [Change]) -> Bool {
  every j in 0..changes.size, i in 0..j { changes[i].from < changes[j].from }
}

spec fn are_effects_on(field: Str, effects: [Effect], changes: [Change]) -> Bool {
  effects.size == changes.size
    and every at, change in changes { effects[at] == change.effect_on(field) }
}

// Whether `by_field` has each change's effect on each field that any of them names.
spec fn is_index_of(by_field: Map<Text, List<Effect>>, changes: [Change]) -> Bool {
  every field: Text {
    match by_field.get(field) {
      none => every change in changes { not change.names(field) }
      some(effects) => are_effects_on(field, effects, changes)
    }
  }
}

// Counting reads `by_field`, since looking each field up in each change is many times slower.
pub type History { pub readonly changes: List<Change>, by_field: Map<Text, List<Effect>> }
  claim are_in_order(@changes) and is_index_of(@by_field, @changes)

pub History is Equal

// Only the changes are saved.
pub History is StandIn {
  fn stand_in(self) -> List<Change> { copy @changes }

  fn from_stand_in(take changes: List<Change>) -> History? {
    for at in 1..changes.size {
      if changes[at - 1].from >= changes[at].from { return none }
    }

    indexed(changes)
  }
}

fn indexed(take changes: List<Change>) -> History {
  proved require are_in_order(changes)
  claim identical(result.changes, old changes)

  var fields = Set<Text>(), by_field = Map<Text, List<Effect>>()
  for at, change in changes {
    invariant every done in changes[..at], field: Text {
      if done.names(field) { fields.has(field) }
    }

    fields.extend(change.cleared)
    fields.extend(change.values.keys())
  }

  for field in fields {
    invariant every key: Text {
      by_field.has(key) == (fields.has(key) and not _rest.has(key))
    }

    invariant every key, effects in by_field { are_effects_on(key, effects, changes) }

    by_field[field] = effects_among(changes, field)
  }

  History { changes, by_field }
}

fn effects_among(changes: [Change], field: Str) -> List<Effect> {
  claim are_effects_on(field, result, changes)

  changes.map<Effect>(it => match it.values.get(field) {
    some(value) => :set(value)
    none => if it.cleared.has(field) { :set(none) } else { :kept }
  })
}

pub fn History.new() -> History { indexed([]) }

// Whether no change takes effect between the two days.
pub spec fn History.is_steady(self, first: Int, last: Int) -> Bool {
  every change in @changes { not (first < change.from <= last) }
}

// Whether the two have the same changes before `end`.
pub spec fn History.agrees_before(self, other: History, end: Int) -> Bool {
  every mine in @changes {
    mine.from >= end or any theirs in other.changes { identical(mine, theirs) }
  }
    and every theirs in other.changes {
      theirs.from >= end or any mine in @changes { identical(mine, theirs) }
    }
}

pub fn History.fields(self) -> List<Text> {
  claim every change in @changes, field: Text {
    if change.names(field) { result.has(field) }
  }

  @by_field.keys()
}

// Has a place for each change, or is empty if none of them names the field.
pub fn History.effects_on(self, field: Str) -> [Effect] {
  from self
  claim result.is_empty() or result.size == @changes.size
  claim every at, change in @changes { (result.get(at) else :kept) == change.effect_on(field) }

  @by_field.get(field) else []
}

pub fn History.has_change_on(self, day: Day) -> Bool { @changes.any(it => it.from == day) }

// How many changes have taken effect by that day.
pub fn History.count_by(self, day: Day) -> Size {
  claim result <= @changes.size
  claim every at, change in @changes { (at < result) == (change.from <= day) }

  @changes.partition_point(it => it.from <= day)
}

// Replaces any change of the same day.
pub fn History.with_change(self, change: Change) -> History {
  claim result.agrees_before(self, change.from)
  claim every it in result.changes {
    identical(it, change) or any was in @changes { identical(it, was) }
  }

  var changes = @changes.filter(it => it.from != change.from)
  changes.insert(changes.partition_point(it => it.from < change.from), change)
  indexed(changes)
}

pub fn History.without_change_on(self, day: Day) -> History {
  claim result.agrees_before(self, day)
  claim every it in result.changes {
    any was in @changes { identical(it, was) }
  }

  indexed(@changes.filter(it => it.from != day))
}
