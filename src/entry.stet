// An entry in a crew member's log.
import json { Json }
import time { Date }
import server/store
import ./vessel { Key }

// A calendar day, as the number of days since 1970-01-01.
pub type Day = time.DayNumber

// 1900-01-01. Counting takes a step for each day since a log's first, so this bounds the work.
pub const earliest_day = -25_567

pub type Activity = at_sea | at_anchor | in_port | standby | shipyard
pub Activity is Json

// Time spent aboard one vessel, including both the first day and the last.
pub data Period { vessel: Text, role: Key, activity: Activity, first_day: Day, last_day: Day }
  where earliest_day <= first_day <= last_day

// The verifier's name is kept here, so that a day can still be justified after they've left.
// `id` tells apart two that were given at the same instant. Those saved before it existed have
// none.
pub data Confirmation { verifier: Text, name: Text, at: Moment, id: Text? = none }
pub Confirmation is Json { skip id }
pub Confirmation is store.Row

// Who took a confirmation away, and when.
pub data Withdrawal { verifier: Text, name: Text, at: Moment }
pub Withdrawal is Json

// `revision` goes up whenever the period changes or a confirmation is withdrawn. `withdrawal` is
// the latest, and stays until the entry is confirmed.
pub data Entry {
  period: Period,
  revision: Int = 1,
  confirmation: Confirmation? = none,
  withdrawal: Withdrawal? = none,
}

pub fn Entry.is_verified(self) -> Bool { @confirmation is not none }

// Whether two entries of a log carry one and the same confirmation. Its parts always have the same
// details, so those only decide between confirmations that have no id.
pub fn Entry.shares_confirmation_with(self, other: Entry) -> Bool {
  mine = @confirmation else return false
  theirs = other.confirmation else return false
  mine.id == theirs.id
    and mine.verifier == theirs.verifier
    and mine.at == theirs.at
    and @period.vessel == other.period.vessel
    and @period.role == other.period.role
    and @period.activity == other.period.activity
}

pub spec fn Entry.includes(self, day: Int) -> Bool { @period.first_day <= day <= @period.last_day }

pub fn Entry.amended(self, period: Period) -> Entry {
  claim result.period == period and result.withdrawal == @withdrawal
  claim if period == @period { result == self }
  claim if period != @period { not result.is_verified() and result.revision > @revision }

  if period == @period { return self }
  Entry { ..self, period, revision: @revision + 1, confirmation: none }
}

pub fn Entry.confirmed(self, confirmation: Confirmation) -> Entry {
  Entry { ..self, confirmation, withdrawal: none }
}

pub fn Entry.withdrawn(self, withdrawal: Withdrawal) -> Entry {
  Entry { ..self, revision: @revision + 1, confirmation: none, withdrawal }
}

// Whether `earlier` and `later` adjoin, have this entry's details, and together have its days.
pub spec fn Entry.divides_into(self, earlier: Entry, later: Entry) -> Bool {
  @has_details_of(earlier)
    and @has_details_of(later)
    and earlier.period.first_day == @period.first_day
    and earlier.period.last_day + 1 == later.period.first_day
    and later.period.last_day == @period.last_day
}

pub spec fn Entry.has_details_of(self, other: Entry) -> Bool {
  @period.vessel == other.period.vessel
    and @period.role == other.period.role
    and @period.activity == other.period.activity
    and (@confirmation is none) == (other.confirmation is none)
}

// Returns the parts before and from `day`, which both keep the confirmation or the withdrawal.
// Returns none if either would have no days.
pub fn Entry.split(self, day: Day) -> (Entry, Entry)? {
  claim (result is not none) == (@period.first_day < day <= @period.last_day)
  claim if result is some((first, second)) {
    @divides_into(first, second) and second.period.first_day == day
  }

  claim if result is some((first, second)) {
    first.is_part_of(self) and second.is_part_of(self) and first.revision > @revision
  }

  claim if result is some((first, second)) {
    first.withdrawal == @withdrawal and second.withdrawal == @withdrawal
  }

  if not (@period.first_day < day <= @period.last_day) { return none }
  earlier = Entry {
    ..self,
    period: Period { ..@period, last_day: day - 1 },
    revision: @revision + 1,
  }

  later = Entry { ..self, period: Period { ..@period, first_day: day }, revision: 1 }
  (earlier, later)
}

// Whether this has the same details and confirmation as `whole`, and no days outside it.
pub fn Entry.is_part_of(self, whole: Entry) -> Bool {
  Period { first_day, last_day, .. } = whole.period
  first_day <= @period.first_day
    and @period.last_day <= last_day
    and Period { ..@period, first_day, last_day } == whole.period
    and @confirmation == whole.confirmation
}

expect Date.from_day_number(earliest_day).text() == "1900-01-01"
