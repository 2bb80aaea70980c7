// Small generated logs and counters, whose few days make entries overlap and limits bind.
import ./counter { Condition, Counter, Fleet, Span }
import ./entry { Activity, Confirmation, Entry, Period }
import ./vessel { Vessel }

pub type SmallDay = Int where 0 <= it <= 24
pub type SmallLimit = Int where 0 <= it <= 12

pub data Stay {
  from: SmallDay,
  to: SmallDay,
  is_verified: Bool = true,
  in_shipyard: Bool = false,
  in_port: Bool = false,
  as_cook: Bool = false,
  on_tender: Bool = false,
}

pub fn Stay.entry(self) -> Entry {
  period = Period {
    vessel: if @on_tender { "tender" } else { "yacht" },
    role: if @as_cook { "cook" } else { "deckhand" },
    activity: if @in_shipyard { :shipyard } else if @in_port { :in_port } else { :at_sea },
    first_day: min(@from, @to),
    last_day: max(@from, @to),
  }

  confirmation = Confirmation { verifier: "v", name: "vic", at: Moment.epoch() }
  Entry { period, confirmation: if @is_verified { confirmation } else { none } }
}

pub fn fleet() -> Fleet {
  var vessels = Fleet()
  vessels["yacht"] = Vessel { name: "Yacht", values: Map.of_pairs([("length", :number(40))]) }
  vessels["tender"] = Vessel { name: "Tender", values: Map.of_pairs([("length", :number(9))]) }
  vessels
}

pub data Terms {
  skipped_at_start: SmallLimit = 0,
  skipped_at_end: SmallLimit = 0,
  cap: SmallLimit? = none,
  shipyard_limit: SmallLimit? = none,
  bars_cooks: Bool = false,
  bars_port: Bool = false,
  bars_tenders: Bool = false,
}

pub fn Terms.window(self) -> Span {
  Span { first: @skipped_at_start, last: 24 - @skipped_at_end }
}

pub fn Terms.counter(self) -> Counter {
  var counter = Counter { title: "C", cap_days: @cap, shipyard_limit_days: @shipyard_limit }
  if @bars_cooks { counter.roles = ["deckhand"] }
  if @bars_port { counter.activities = [:at_sea, :shipyard] }
  if @bars_tenders { counter.vessel = [Condition { field: "length", min: 24 }] }
  counter
}

pub fn Terms.admit(self, stay: Stay) -> Bool {
  not (@bars_cooks and stay.as_cook)
    and not (@bars_port and stay.in_port and not stay.in_shipyard)
    and not (@bars_tenders and stay.on_tender)
}

pub fn Stay.includes(self, day: Int) -> Bool { @from <= day <= @to or @to <= day <= @from }

// A plain model, on sets of days, which calls none of the real code. It returns the verified
// and the unverified total.
pub fn model(terms: Terms, stays: [Stay]) -> (Int, Int) {
  var counted = Set<Int>(), verified = 0, shipyard_days = 0
  for is_verified in [true, false] {
    for in_shipyard in [false, true] {
      for day in terms.skipped_at_start..=24 - terms.skipped_at_end {
        is_served = stays.any(stay => {
          stay.includes(day)
            and terms.admit(stay)
            and stay.is_verified == is_verified
            and stay.in_shipyard == in_shipyard
        })

        if not is_served or counted.has(day) or terms.cap == some(counted.size) { continue }
        if in_shipyard and terms.shipyard_limit == some(shipyard_days) { continue }
        counted.add(day)
        if in_shipyard { shipyard_days += 1 }
        if is_verified { verified += 1 }
      }
    }
  }

  (verified, counted.size - verified)
}
