// What it means for a write to leave totals as they were. Only claims use this, and none of it
// runs.
part proofs/same_totals

import time { Date }
import ./counter { Counter, Span }
import ./entry { Entry }
import ./logs { stored_evidence }
import ./state { State }
import ./tally

// Whether two states give every member the same totals, by any counter and in any window.
pub spec fn are_all_the_same(before: State, after: State) -> Bool {
  opaque
  every crew: Text, counter: Counter, window: Span {
    (a, b) = (stored_evidence(after, counter, crew), stored_evidence(before, counter, crew))
    a.verified_total(window) == b.verified_total(window)
      and a.unverified_total(window) == b.unverified_total(window)
  }
}

// Whether they do that on each date before `day`.
pub spec fn are_the_same_before(before: State, after: State, day: Int) -> Bool {
  opaque
  every crew: Text, counter: Counter, on: Date {
    (a, b) = (stored_evidence(after, counter, crew), stored_evidence(before, counter, crew))
    window = counter.window(on)
    if on.day_number() < day {
      a.verified_total(window) == b.verified_total(window)
        and a.unverified_total(window) == b.unverified_total(window)
    }
  }
}

// Whether they give one member the same verified totals.
pub spec fn are_same_verified(before: State, after: State, crew: Str) -> Bool {
  opaque
  every counter: Counter, window: Span {
    stored_evidence(after, counter, crew).verified_total(window)
      == stored_evidence(before, counter, crew).verified_total(window)
  }
}
