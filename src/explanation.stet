// Says of each logged day whether it counts, and which entry it counts by or why it was left out.
part proofs/explanation

import json { Json }
import ./counter { are_parts_of, Counter, Fleet, Span, Verdict }
import ./entry { Day, Entry, Period }
import ./stints { Standing }
import ./tally { Credit, Evidence, Tally }
import ./terms { Shortfall, Term }

// A day that's left out gets the first of these that applies.
pub type Reason = after_date | before_window | not_qualifying | shipyard_limit | cap
pub Reason is Json

// A day that counts has the position in the log of the one entry that it counts by. It may be
// unverified though that entry is confirmed, if the entry's stint needs others that aren't.
pub type Outcome = counted(at: Size, is_verified: Bool) | left_out(Reason)

// Consecutive days with the same outcome and the same entries, which are positions in the log.
// `unmet` has the terms that any of those entries fails on these days.
pub data Run { days: Span, entries: List<Size>, outcome: Outcome, unmet: List<Term> }

// Whether `next` begins the day after this, and there's nothing else to tell them apart.
fn Run.goes_on_with(self, next: Run) -> Bool {
  @days.last + 1 == next.days.first
    and @outcome == next.outcome
    and @unmet == next.unmet
    and @entries == next.entries
}

// `unmet_terms` has the terms that each entry of the log fails on any of its days, and `next` is
// the day that the following page begins on.
pub data Explanation { tally: Tally, runs: List<Run>, unmet_terms: List<List<Term>>, next: Day? }

// Whether a reason is true of a day.
pub spec fn Reason.applies(
  self,
  day: Int,
  evidence: Evidence,
  window: Span,
  counted: Tally,
) -> Bool {
  Counter { cap_days, shipyard_limit_days, .. } = evidence.counter
  match self {
    :after_date => day > window.last
    :before_window => day < window.first
    :not_qualifying => every credit: Credit { not evidence.offers(day, credit) }
    :shipyard_limit => shipyard_limit_days is some(limit)
      and counted.shipyard == limit
      and every credit: Credit { credit.is_shipyard or not evidence.offers(day, credit) }
    :cap => cap_days is some(cap) and counted.verified + counted.unverified == cap
  }
}

// A day that counts does so by a qualifying entry that includes it, and is just as verified and as
// much in a shipyard. Any other has the first reason that applies.
pub spec fn Outcome.is_true_of(
  self,
  day: Int,
  evidence: Evidence,
  window: Span,
  counted: Tally,
) -> Bool {
  match self {
    :counted(at, is_verified) => evidence.entries.get(at) is some(entry)
      and counted.credit_at(day) is some(credit)
      and evidence.offers_by(entry, day, credit)
      and credit.is_verified == is_verified
    :left_out(reason) => counted.credit_at(day) is none
      and reason.applies(day, evidence, window, counted)
      and every other: Reason {
        if Int(other) < Int(reason) { not other.applies(day, evidence, window, counted) }
      }
  }
}

// Whether `positions` are just those of the entries that include the day.
pub spec fn are_entries_on(positions: [Size], day: Int, log: [Entry]) -> Bool {
  every at in positions { at < log.size and log[at].includes(day) } and every at, entry in log {
    if entry.includes(day) { positions.has(at) }
  }
}

// Whether `unmet` has just the terms that the day's entries fail on it.
pub spec fn are_unmet_on(unmet: [Term], day: Int, evidence: Evidence) -> Bool {
  opaque
  every term: Term { unmet.has(term) == term.is_unmet_on(evidence, day) }
}

// Whether `unmet` has just the terms that the period fails on any of its days. So it's empty just
// when they all qualify.
pub spec fn are_unmet_by(unmet: [Term], period: Period, evidence: Evidence) -> Bool {
  opaque
  every term: Term { unmet.has(term) == term.is_unmet_by(evidence, period) }
    and unmet.is_empty()
      == every day in period.first_day..=period.last_day { evidence.qualifies(period, day) }
}

pub spec fn Run.is_true(self, evidence: Evidence, window: Span, counted: Tally) -> Bool {
  @entries.size > 0 and every day in @days.first..=@days.last {
    are_entries_on(@entries, day, evidence.entries)
      and @outcome.is_true_of(day, evidence, window, counted)
      and are_unmet_on(@unmet, day, evidence)
  }
}

// Whether the runs are in order, and have each logged day from `from` up to `end` just once.
pub spec fn have_each_day(runs: [Run], log: [Entry], from: Int, end: Int) -> Bool {
  every run in runs { from <= run.days.first <= run.days.last < end }
    and every j in 0..runs.size, i in 0..j { runs[i].days.last < runs[j].days.first }
    and every day in from..end {
      if is_logged(log, day) {
        any run in runs { run.days.first <= day <= run.days.last }
      }
    }
}

pub spec fn is_logged(log: [Entry], day: Int) -> Bool {
  any entry in log { entry.includes(day) }
}

// The day after 9999-12-31.
pub const end_of_calendar = 2_932_897
expect Day.of(end_of_calendar) is none and Day.of(end_of_calendar - 1) is not none

// The day after the page's last.
pub spec fn Explanation.end(self) -> Int {
  if @next is some(day) { day } else { end_of_calendar }
}

// How many days the run shows as verified, or as unverified.
pub spec fn Run.days_shown(self, as_verified: Bool) -> Int {
  is_shown = @outcome is :counted(_, is_verified) and is_verified == as_verified
  if is_shown { @days.last - @days.first + 1 } else { 0 }
}

// Explains the logged days on and after `from`, in at most `limit` runs.
pub fn explain(
  counter: Counter,
  fleet: Fleet,
  log: [Entry],
  window: Span,
  from: Day,
  limit: Int,
) -> Explanation {
  spec evidence = tally.evidence_of(counter, fleet, log)
  claim result.tally == tally.count_days(counter, fleet, log, window)
  claim result.tally.verified == evidence.verified_total(window)
  claim result.tally.unverified == evidence.unverified_total(window)
  claim have_each_day(result.runs, log, from, result.end())
  claim every run in result.runs { run.is_true(evidence, window, result.tally) }

  // A page shows as many days as the tally has between its ends, and all of those are the totals.
  claim every as_verified: Bool {
    result.runs.sum(run => run.days_shown(as_verified))
      == result.tally.days_between(from, result.end(), as_verified)
  } by {
    runs_add_up(result.runs, evidence, window, result.tally, from, result.end(), as_verified)
  }

  claim result.tally.days_between(entry.earliest_day, end_of_calendar, true)
        == result.tally.verified
      and result.tally.days_between(entry.earliest_day, end_of_calendar, false)
        == result.tally.unverified by {
    tally.days_between_gives_totals(result.tally, entry.earliest_day, end_of_calendar)
  }

  claim result.unmet_terms.size == log.size
    and every at, entry in log { are_unmet_by(result.unmet_terms[at], entry.period, evidence) }

  // A run ends only where the next day differs, and so not at a change that makes no difference.
  claim every at in 1..result.runs.size { not result.runs[at - 1].goes_on_with(result.runs[at]) }

  // A page is cut short only when it's full.
  claim if limit >= 0 { result.runs.size <= limit }
  claim result.next is none or result.runs.size == limit

  // Testing an entry can be slow. It's done once more than in `count_days`, and not for each run.
  claim Counter.judge.calls.size <= 5 * log.size

  counted = tally.count_days(counter, fleet, log, window)
  prove is_fair(counted, evidence, window)
  standings = stints.standings(log, counter.min_stint_days)
  verdicts = log.map(entry => counter.judge(fleet, entry.period))
  prove are_verdicts(verdicts, evidence)
  shortfalls = terms.shortfalls(counter, fleet, log, standings)
  unmet_terms = List.filled_by(log.size, at => terms.unmet_by(shortfalls, at))
  prove every at, entry in log { are_unmet_by(unmet_terms[at], entry.period, evidence) } by {
    shortfalls_name_unmet_by(shortfalls, at, evidence)
  }

  var runs = List<Run>()
  spec var end: Int = from
  pieces = stretches(log, change_days(fleet), from)
  prove every piece in pieces { is_steady(evidence, piece) }
  for done, stretch in pieces {
    invariant if limit >= 0 { runs.size <= limit }
    invariant end == if done == 0 { from } else { pieces[done - 1].last + 1 }

    // The runs so far are a true account of the days before `end`.
    invariant from <= end and have_each_day(runs, log, from, end)
    invariant every run in runs { run.is_true(evidence, window, counted) }
    invariant every at in 1..runs.size { not runs[at - 1].goes_on_with(runs[at]) }

    proof runs_skip_unlogged_days(runs, log, from, end, stretch.first)
    spec end = stretch.first
    entries = positions_on(log, stretch.first)
    if entries.is_empty() {
      spec end = stretch.last + 1
      continue
    }

    qualifying = qualifying_among(entries, stretch.first, standings, verdicts, counter, fleet, log)
    unmet = terms.unmet_on(shortfalls, stretch.first)
    proof shortfalls_name_unmet_on(shortfalls, stretch.first, evidence)
    parts = parts_alike(stretch, window, counted)
    for at, days in parts {
      invariant end == if at == 0 { stretch.first } else { parts[at - 1].last + 1 }

      proof stretch_decides(stretch, days.first, entries, qualifying, unmet, evidence)
      outcome = outcome_on(days.first, window, log, standings, qualifying, counter, fleet, counted)
      run = Run { days, entries, outcome, unmet }
      proof first_day_decides(run, evidence, window, counted)
      if runs.size > 0 and runs[runs.size - 1].goes_on_with(run) {
        runs[runs.size - 1].days.last = days.last
      } else if runs.size == limit {
        return Explanation { tally: counted, runs, unmet_terms, next: days.first }
      } else {
        runs.push(run)
      }

      spec end = days.last + 1
    }
  }

  Explanation { tally: counted, runs, unmet_terms, next: none }
}

// Keeps those of the day's entries that qualify on it. Only the claims use the last three
// arguments.
fn qualifying_among(
  entries: [Size],
  day: Day,
  standings: [Standing],
  verdicts: [List<Verdict>],
  counter: Counter,
  fleet: Fleet,
  log: [Entry],
) -> List<Size> {
  spec evidence = tally.evidence_of(counter, fleet, log)
  proved require are_entries_on(entries, day, log) and are_verdicts(verdicts, evidence)
  proved require stints.are_standings(standings, log, counter.min_stint_days)
  claim are_qualifying_on(result, day, evidence)

  entries.filter(at => standings[at] is not :too_short and is_met_on(verdicts[at], day))
}

fn is_met_on(verdicts: [Verdict], day: Day) -> Bool {
  claim every period: Period {
    if are_parts_of(verdicts, period) and period.first_day <= day <= period.last_day {
      any it in verdicts { it.days.first <= day <= it.days.last and it.is_met == result }
    }
  }

  verdicts[verdicts.partition_point(it => it.days.last < day)].is_met
}

// `qualifying` has the positions of the day's qualifying entries. Only the claims use `fleet`.
fn outcome_on(
  day: Day,
  window: Span,
  log: [Entry],
  standings: [Standing],
  qualifying: [Size],
  counter: Counter,
  fleet: Fleet,
  counted: Tally,
) -> Outcome {
  spec evidence = tally.evidence_of(counter, fleet, log)
  proved require is_fair(counted, evidence, window) and are_qualifying_on(qualifying, day, evidence)
  proved require stints.are_standings(standings, log, counter.min_stint_days)
  claim result.is_true_of(day, evidence, window, counted)

  match counted.credit_on(day) {
    some(credit) => :counted(
      qualifying.first_where(at => tally.credit_of(log[at], standings[at]) == some(credit))
        else panic("a day counts by a qualifying entry"),
      credit.is_verified,
    )
    none => :left_out(reason_for(day, window, log, qualifying, counter, counted))
  }
}

fn change_days(fleet: Fleet) -> List<Day> {
  claim every _, vessel in fleet {
    every change in vessel.history.changes { result.has(change.from) }
  }

  var days = List<Day>()
  for _, vessel in fleet { days += vessel.history.changes.map(it => it.from) }

  days
}

// Cuts the calendar wherever an entry begins or ends, and before each of `breaks`. Returns the
// pieces from `from` on.
fn stretches(log: [Entry], breaks: [Day], from: Day) -> List<Span> {
  claim are_adjoining(result)
  claim every piece in result { from <= piece.first and has_same_entries(log, piece) }
  claim every piece in result, day in breaks { not (piece.first < day <= piece.last) }
  claim every entry in log {
    if from <= entry.period.last_day {
      result.size > 0
        and result[0].first <= max(entry.period.first_day, from)
        and entry.period.last_day <= result[result.size - 1].last
    }
  }

  var cuts = breaks.map(day => max(day, from))
  for at, entry in log {
    invariant every done in log[..at] {
      any cut in cuts { cut == max(done.period.first_day, from) }
        and any cut in cuts { cut == max(done.period.last_day + 1, from) }
    }

    cuts.push(max(entry.period.first_day, from))
    cuts.push(max(entry.period.last_day + 1, from))
  }

  cuts.sort()
  cuts.dedup()
  prove every j in 0..cuts.size, i in 0..j { cuts[i] < cuts[j] }
  prove every cut in cuts { from <= cut }
  prove every day in breaks { cuts.has(max(day, from)) }
  prove every done in log {
    any cut in cuts { cut == max(done.period.first_day, from) }
      and any cut in cuts { cut == max(done.period.last_day + 1, from) }
  }

  var pieces = List<Span>()
  for at in 1..cuts.size {
    invariant pieces.size == at - 1
    invariant every i, piece in pieces { piece.first == cuts[i] and piece.last == cuts[i + 1] - 1 }

    pieces.push(Span { first: cuts[at - 1], last: cuts[at] - 1 })
  }

  pieces
}

fn positions_on(log: [Entry], day: Day) -> List<Size> {
  claim are_entries_on(result, day, log)

  var positions = List<Size>()
  for at, entry in log {
    if entry.period.first_day <= day <= entry.period.last_day { positions.push(at) }
  }

  positions
}

// Cuts a stretch at the ends of the window, and wherever the days' credit changes.
fn parts_alike(stretch: Span, window: Span, counted: Tally) -> List<Span> {
  proved require stretch.first <= stretch.last
  claim are_adjoining(result)
  claim result.size > 0
    and result[0].first == stretch.first
    and result[result.size - 1].last == stretch.last
  claim every days in result {
    stretch.first <= days.first
      and days.last <= stretch.last
      and are_alike(days.first, days.last, window, counted)
  }

  var parts = List<Span>(), first = stretch.first
  for day in stretch.first..stretch.last + 1 {
    // The parts so far leave no gap, and the next one begins at `first`.
    invariant are_adjoining(parts) and stretch.first <= first <= day
    invariant if parts.size > 0 {
      parts[0].first == stretch.first and parts[parts.size - 1].last + 1 == first
    } else {
      first == stretch.first
    }

    invariant day <= stretch.last or first == day
    invariant are_alike(first, day, window, counted)

    ends_part = day == stretch.last
      or day == window.last
      or day + 1 == window.first
      or counted.credit_on(day) != counted.credit_on(day + 1)
    if ends_part {
      parts.push(Span { first, last: day })
      first = day + 1
    }
  }

  parts
}

// Why a day that doesn't count was left out, given the positions of its qualifying entries.
fn reason_for(
  day: Day,
  window: Span,
  log: [Entry],
  qualifying: [Size],
  counter: Counter,
  counted: Tally,
) -> Reason {
  if day > window.last { return :after_date }
  if day < window.first { return :before_window }
  if qualifying.is_empty() { return :not_qualifying }
  is_shipyard_day = qualifying.all(at => log[at].period.activity is :shipyard)
  is_limit_used = counter.shipyard_limit_days is some(limit) and counted.shipyard == limit
  if is_shipyard_day and is_limit_used { :shipyard_limit } else { :cap }
}
