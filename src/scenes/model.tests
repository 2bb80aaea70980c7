// The whole server against a plain model. This covers what the claims stop short of: the handlers,
// the JSON, and the ids in an account.
import json
import time { Date }
import server/scenarios { TestClient }
import ../main { with_server }
import ../samples { Refit, SmallDay, SmallLimit, Stay, Terms }
import ./replies { conflict_in }
import ./steps {
  confirm, date_of, id_of, length_field, log_in, names_found, period, restart, rig_field, Seen,
  send_refit, sign_up, withdraw,
}

with scenarios

pub type Sailor = ann | bo

// An action's number picks one of the entries so far.
pub type Action =
  | log(Sailor, Stay)
  | amend(u8, Stay)
  | split(u8, SmallDay)
  | confirm(u8)
  | withdraw(u8)
  | delete(u8)
  | refit(Refit)
  | crash

pub type Actions = List<Action> where it.size <= 12

// `confirmation` says which one a verified entry carries, by the order in which they were given.
pub data Logged {
  id: Text,
  owner: Sailor,
  stay: Stay,
  revision: Int = 1,
  confirmation: Int? = none,
  shows_withdrawal: Bool = false,
}

fn Logged.as_listed(self) -> (Text, Int, Bool) { (@id, @revision, @shows_withdrawal) }

// The lists are in the order of `Sailor`, and `vessels` has the ids of the samples' fleet.
pub data Agency {
  boss: TestClient,
  sailors: List<TestClient>,
  ids: List<Text>,
  vessels: Map<Text, Text>,
  terms: Terms,
  logged: List<Logged> = [],
  confirmations_given: Int = 0,
}

pub fn open_agency(terms: Terms) -> Agency {
  (boss, sailors) = (log_in("boss"), Sailor.all.map(sailor => sign_up(sailor.name)))
  expect boss.put("/fields/length", length_field).status() == 200
  expect boss.put("/fields/rig", rig_field).status() == 200
  expect boss.put("/counters/c", json.encode(terms.counter())).status() == 200
  var vessels = Map<Text, Text>()
  for name, vessel in terms.fleet() {
    body = json.object().put("name", vessel.name).put("values", vessel.values).finish()
    vessels[name] = boss.post("/vessels", body).text_at("id")
  }

  ids = sailors.map(sailor => id_of(sailor))
  var agency = Agency { boss, sailors, ids, vessels, terms: Terms { ..terms, refits: [] } }
  for refit in terms.refits.first_items(8) { agency.refit(refit) }
  agency
}

fn Agency.refit(edit self, refit: Refit) {
  id = @vessels.get(samples.vessel_id(refit.of_tender)) else panic("the fleet was registered")
  status = send_refit(@boss, "/vessels/{id}", refit).status()
  if refit.is_deletion() {
    is_there = @terms.refit_on(refit.of_tender, refit.day) is some(was) and not was.is_deletion()
    expect status == if is_there { 204 } else { 404 }
  } else {
    expect status == 200
  }

  @terms.refits.push(refit)
}

fn Agency.body_for(self, stay: Stay) -> Text {
  sent = stay.entry().period
  vessel = @vessels.get(sent.vessel) else panic("the fleet was registered")
  period(
    vessel,
    "{date_of(sent.first_day)}..{date_of(sent.last_day)}",
    sent.activity.name,
    sent.role,
  )
}

fn Agency.as_seen(self, logged: Logged) -> Seen {
  Seen { crew: @ids[Int(logged.owner)], id: logged.id, revision: logged.revision }
}

fn Agency.confirm(edit self, at: Int) {
  expect confirm(@boss, @as_seen(@logged[at])).status() == 200
  if @logged[at].stay.is_verified { return }
  @confirmations_given += 1
  @logged[at].stay.is_verified = true
  @logged[at].confirmation = @confirmations_given
  @logged[at].shows_withdrawal = false
}

fn Agency.withdraw(edit self, at: Int) {
  named = copy @logged[at]
  reply = withdraw(@boss, @as_seen(named))
  if named.confirmation is none {
    expect conflict_in(reply) == "not_confirmed"
    return
  }

  earlier_views = @logged.filter(it => it.confirmation == named.confirmation)
  var others = List<Logged>()
  for edit it in @logged {
    if it.confirmation != named.confirmation { continue }
    it.stay.is_verified = false
    it.confirmation = none
    it.revision += 1
    it.shows_withdrawal = true
    if it.id != named.id { others.push(it) }
  }

  others.sort_by(it => min(it.stay.from, it.stay.to))
  expect reply.status() == 200
  expect reply.json_at("also_withdrawn") == json.encode(others.map(it => it.id))
  for seen in earlier_views {
    expect conflict_in(confirm(@boss, @as_seen(seen))) == "changed"
  }
}

// Takes the action on both the server and the model.
pub fn Agency.act(edit self, action: Action) {
  pick = match action {
    :amend(n, _) | :split(n, _) | :confirm(n) | :withdraw(n) | :delete(n) => n
    :refit(refit) => return @refit(refit)
    :crash => return restart()
    :log(owner, stay) => {
      id = @sailors[Int(owner)].post("/entries", @body_for(stay)).text_at("id")
      @logged.push(Logged { id, owner, stay: Stay { ..stay, is_verified: false } })
      if stay.is_verified { @confirm(@logged.size - 1) }
      return
    }
  }

  if @logged.is_empty() { return }
  at = Int(pick) % @logged.size
  was = copy @logged[at]
  (owner, path) = (@sailors[Int(was.owner)], @as_seen(was).path())
  match action {
    :amend(_, stay) => {
      expect owner.put(path, @body_for(stay)).status() == 200
      if @body_for(stay) != @body_for(was.stay) {
        @logged[at] = Logged {
          ..was,
          stay: Stay { ..stay, is_verified: false },
          revision: was.revision + 1,
          confirmation: none,
        }
      }
    }
    :split(_, cut) => {
      reply = owner.post("{path}/split", json.object().put("at", date_of(cut)).finish())
      (from, to) = (min(was.stay.from, was.stay.to), max(was.stay.from, was.stay.to))
      expect reply.status() == if from < cut <= to { 201 } else { 400 }
      if from < cut <= to {
        @logged[at] = Logged {
          ..was,
          stay: Stay { ..was.stay, from, to: cut - 1 },
          revision: was.revision + 1,
        }

        @logged.push(Logged {
          id: reply.text_at("entries.1.id"),
          owner: was.owner,
          stay: Stay { ..was.stay, from: cut, to },
          confirmation: was.confirmation,
          shows_withdrawal: was.shows_withdrawal,
        })
      }
    }
    :confirm(_) => @confirm(at)
    :withdraw(_) => @withdraw(at)
    :delete(_) => {
      expect owner.delete(path).status() == 204
      @logged.remove(at)
    }
    :log(_, _) | :refit(_) | :crash => {}
  }
}

fn Agency.log_of(self, sailor: Sailor) -> List<Logged> { @logged.filter(it => it.owner == sailor) }

fn Agency.totals_of(self, sailor: Sailor) -> (Int, Int) {
  samples.model(@terms, @log_of(sailor).map(it => it.stay))
}

fn Agency.on(self) -> Text { date_of(@terms.window().last) }

// Reads the account three runs at a time, and checks each of its days.
fn Agency.check_account(self, sailor: Sailor) {
  (log, path) = (@log_of(sailor), "/crew/{@ids[Int(sailor)]}/totals/c?on={@on()}&limit=3")
  stays = log.map(it => it.stay)
  var days = List<Int>(), statuses = List<Text>(), next: Text? = ""
  while next is some(from) {
    reply = @sailors[Int(sailor)].get("{path}&from={from}")
    page = json.parse(reply.body)
    expect (page.at("verified").int(), page.at("unverified").int()) == @totals_of(sailor)
    unmet_terms = Map.of(log, it => (it.id, @terms.unmet_among([it.stay], stays)))
    expect page.at("unmet_terms").decode<Map<Text, List<Text>>>()
      == unmet_terms.filter((_, terms) => not terms.is_empty())
    for run in page.at("runs").items() {
      first = (Date.parse(run.at("first_day").text()) else panic("that's a date")).day_number()
      (end, status) = (first + run.at("days").int(), run.at("status").text())
      expect run.at("last_day").text() == date_of(end - 1)
      for served in first..end {
        aboard = log.filter(it => it.stay.includes(served))
        expect run.at("entries").items().map(id => id.text()) == aboard.map(it => it.id)
        expect run.at("unmet").decode<List<Text>>()
          == @terms.unmet_among(aboard.map(it => it.stay), stays, served, served)
        counted_entry = run.at("counted_entry").opt_text()
        expect status
          == match aboard.first_where(
            it => counted_entry == it.id and @terms.admit(it.stay, served, stays)
          ) {
            some(it) => if @terms.verify(it.stay, stays) { "verified" } else { "unverified" }
            none => "left_out"
          }

        days.push(served)
        statuses.push(status)
      }
    }

    next = page.at("next").opt_text()
  }

  expect days == List.filled_by(25, n => Int(n)).filter(n => log.any(it => it.stay.includes(n)))
  expect (statuses.count(it => it == "verified"), statuses.count(it => it == "unverified"))
    == @totals_of(sailor)
}

// Reads a list of entries two at a time.
fn Agency.listed(self, path: Str) -> List<(Text, Int, Bool)> {
  var listed = List<(Text, Int, Bool)>(), next: Text? = ""
  while next is some(from) {
    page = json.parse(@boss.get("{path}?limit=2&from={from.percent_encode()}").body)
    for entry in page.at("entries").items() {
      shows_withdrawal = entry.at("withdrawal").at("name").opt_text() is not none
      listed.push((entry.at("id").text(), entry.at("revision").int(), shows_withdrawal))
    }

    expect listed.size <= @logged.size
    next = page.at("next").opt_text()
  }

  listed
}

pub fn Agency.check_unverified(self) {
  expect @listed("/unverified")
    == @logged.filter(it => not it.stay.is_verified).map(it => it.as_listed())
}

pub fn Agency.check(self, least: Int) {
  @check_unverified()
  for sailor in Sailor.all {
    reply = @boss.get("/crew/{@ids[Int(sailor)]}/totals?on={@on()}")
    expect (reply.int_at("totals.c.verified"), reply.int_at("totals.c.unverified"))
      == @totals_of(sailor)
    expect @listed("/crew/{@ids[Int(sailor)]}/entries") == @log_of(sailor).map(it => it.as_listed())
    @check_account(sailor)
  }

  candidates = Sailor.all.filter(sailor => not @log_of(sailor).is_empty())
  for kind in ["verified", "unverified"] {
    found = candidates
      .map(it => (it.name, if kind == "verified" { @totals_of(it).0 } else { @totals_of(it).1 }))
      .filter(it => it.1 >= least)
      .sorted_by(it => -it.1)
    expect names_found(@boss, "{kind}=c:{least}&on={@on()}") == found.map(it => Text(it.0))
  }
}

test "totals, accounts and searches agree with a plain model" (
  terms: Terms,
  first_stays: [Stay; 2],
  actions: Actions,
  least: SmallLimit,
) {
  set_time_limit(5m)
  with_server(() => {
    // A counter's window is in months, so here it has no start.
    var agency = open_agency(Terms { ..terms, skipped_at_start: 0 })
    for sailor in Sailor.all { agency.act(:log(sailor, first_stays[Int(sailor)])) }
    for action in actions {
      agency.act(action)
      agency.check(least)
    }
  })
}
