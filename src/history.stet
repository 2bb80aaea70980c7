// The dated changes to a vessel's values.
import server/store
import ./entry { Day }
import ./vessel { Value }

// From that day on, the fields in `values` have those, and the ones in `cleared` have none.
pub data Change { from: Day, values: Map<Text, Value> = Map(), cleared: List<Text> = [] }

pub fn Change.names(self, field: Str) -> Bool { @values.has(field) or @cleared.has(field) }

// Earliest first, and at most one to a day.
pub spec fn are_in_order(changes: [Change]) -> Bool {
  every j in 0..changes.size, i in 0..j { changes[i].from < changes[j].from }
}

pub type History { pub readonly changes: List<Change> = [] }
  // allow(slow-guard): a vessel has few changes.
  claim are_in_order(@changes)

pub History is Equal, store.Row

pub fn History.new() -> History { History {} }

pub fn History.has_change_on(self, day: Day) -> Bool { @changes.any(it => it.from == day) }

// How many changes have taken effect by that day.
pub fn History.count_by(self, day: Day) -> Size {
  claim result <= @changes.size
  claim every at, change in @changes { (at < result) == (change.from <= day) }

  @changes.partition_point(it => it.from <= day)
}

// Replaces any change of the same day.
pub fn History.with_change(self, change: Change) -> History {
  var changes = @without_change_on(change.from).changes
  changes.insert(changes.partition_point(it => it.from < change.from), change)
  History { changes }
}

pub fn History.without_change_on(self, day: Day) -> History {
  History { changes: @changes.filter(it => it.from != day) }
}
