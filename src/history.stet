// The dated changes to a vessel's values.
import ./entry { Day }
import ./vessel { Field, misfit_among, Value }

// From that day on, the fields in `values` have those, and the ones in `cleared` have none.
pub data Change { from: Day, values: Map<Text, Value> = Map(), cleared: List<Text> = [] }

pub spec fn Change.names(self, field: Str) -> Bool { @values.has(field) or @cleared.has(field) }

// Returns where a request has a field or a value that `fields` doesn't define or accept.
pub fn Change.misfit(self, fields: Map<Text, Field>) -> Text? {
  if not @cleared.all(key => fields.has(key)) { return "cleared" }
  misfit_among(@values, fields)
}

// What a change does to one field.
pub type Effect = kept | set(Value?)

pub spec fn Change.effect_on(self, field: Str) -> Effect {
  if @names(field) { :set(@values.get(field)) } else { :kept }
}

// Earliest first, and at most one to a day.
pub spec fn are_in_order(changes: [Change]) -> Bool {
  every j in 0..changes.size, i in 0..j { changes[i].from < changes[j].from }
}

// Whether `by_field` has each change's effect on each field that any of them names.
spec fn is_index_of(by_field: Map<Text, List<Effect>>, changes: [Change]) -> Bool {
  every field: Text {
    match by_field.get(field) {
      none => every change in changes { not change.names(field) }
      some(effects) => effects.size == changes.size
        and every at, change in changes { effects[at] == change.effect_on(field) }
    }
  }
}

// Counting reads `by_field`, since looking each field up in each change is many times slower.
pub type History { pub readonly changes: List<Change>, by_field: Map<Text, List<Effect>> }
  claim are_in_order(@changes) and is_index_of(@by_field, @changes)

pub History is Equal

// Only the changes are saved.
pub History is StandIn {
  fn stand_in(self) -> List<Change> { copy @changes }

  fn from_stand_in(take changes: List<Change>) -> History? {
    for at in 1..changes.size {
      if changes[at - 1].from >= changes[at].from { return none }
    }

    indexed(changes)
  }
}

fn indexed(take changes: List<Change>) -> History {
  proved require are_in_order(changes)
  claim identical(result.changes, old changes)

  var by_field = Map<Text, List<Effect>>()
  for at, change in changes {
    for field in change.cleared + change.values.keys() {
      edit effects =
        by_field.get_or_insert_by(field, () => List<Effect>.filled(changes.size, :kept))
      effects[at] = :set(change.values.get(field))
    }
  }

  History { changes, by_field }
}

pub fn History.new() -> History { indexed([]) }

// Has a place for each change, or is empty if none of them names the field.
pub fn History.effects_on(self, field: Str) -> [Effect] {
  from self
  claim result.is_empty() or result.size == @changes.size
  claim every at, change in @changes { (result.get(at) else :kept) == change.effect_on(field) }

  @by_field.get(field) else []
}

pub fn History.has_change_on(self, day: Day) -> Bool { @changes.any(it => it.from == day) }

// How many changes have taken effect by that day.
pub fn History.count_by(self, day: Day) -> Size {
  claim result <= @changes.size
  claim every at, change in @changes { (at < result) == (change.from <= day) }

  @changes.partition_point(it => it.from <= day)
}

// Replaces any change of the same day.
pub fn History.with_change(self, change: Change) -> History {
  var changes = @changes.filter(it => it.from != change.from)
  changes.insert(changes.partition_point(it => it.from < change.from), change)
  indexed(changes)
}

pub fn History.without_change_on(self, day: Day) -> History {
  indexed(@changes.filter(it => it.from != day))
}
