// Lemmas for vessel.stet.
part of vessel

// A value lasts until a change names its field.
pub proof fn value_stays(vessel: Vessel, field: Str, first: Int, last: Int) {
  require first <= last
  require every change in vessel.history.changes {
    not (first < change.from <= last and change.names(field))
  }

  claim identical(vessel.value_on(field, last), vessel.value_on(field, first))
}

pub proof fn values_stay(vessel: Vessel, first: Int, last: Int) {
  require vessel.history.is_steady(first, last)

  claim every day in first..=last, field: Text {
    identical(vessel.value_on(field, day), vessel.value_on(field, first))
  }
}

pub proof fn change_sets_value(vessel: Vessel, field: Str, at: Int) {
  require 0 <= at < vessel.history.changes.size, vessel.history.changes[at].names(field)

  spec change = vessel.history.changes[at]
  claim identical(vessel.value_on(field, change.from), change.values.get(field))
}
