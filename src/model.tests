// Runs generated steps on the server and on a plain model that's written from NOTES.md. The rules
// can't see a fair call being refused, or a reply that's wrong, and this can.
import calls
import time { Date }
import extra/data_table { Query }
import server/scenarios { TestClient, kill, start, wait }
import ../share/contribution { Contribution, Payment, Points }
import ../share/rates { Hundredths, Kind, Period, Rates, date, pilot }
import ./bulk_vouching
import ./entries
import ./entry { Version }
import ./history
import ./main { play }
import ./owed
import ./ownership
import ./payout { Order, Terms }
import ./payouts
import ./people
import ./periods
import ./repayments
import ./vouching
import ./testing/companies { lead_with_rates }
import ./testing/helpers { change_period, details, invited, record_payout, seen }

type Person = ada | bo | cy
type Slot = Int where 0 <= it <= 1
type Quantity = Int where 1 <= it <= 4

type Total = Int where 1 <= it <= 8

table Day   | offset: Int {
  today     | 0
  yesterday | -1
  in_garage | -90
  tomorrow  | 1
}

type Era = garage | prototype | pilot

data Form { kind: Kind, amount: Quantity, day: Day }

// A payout for the founder and the kind of one slot. `beside` first puts a vouched entry like that
// in the other slot, on that day, so that there are two to draw on.
data Sum { total: Total, day: Day, order: Order, beside: Day? }

type Action =
  | write(Form)
  | delete
  | question
  | answer
  | vouch
  | take_back
  | record(Quantity, Day)
  | confirm
  | drop

// What happens between the question and the yes.
type Meanwhile = act(Slot, Action) | repeat(Slot)

// An action is tried by everyone who may not do it, and then by one who may, counting from this
// person.
type Step =
  | act(Person, Slot, Action)
  | repay(Person, Slot, Quantity, Bool)
  | doubt(Person, Slot)
  | repeat(Slot)
  | vouch_for_these(Person, Kind?, Meanwhile?)
  | pay_out(Person, Slot, Sum, Bool?)
  | settle_payout(Person, Slot, Bool)
  | change_bos_role
  | lower_rates
  | nudge_rate(Era, Kind, Bool)
  | next_day
  | crash

type Steps = List<Step> where it.size <= 14

// Days count from the scene's first, and points are in halves.
data Paid { by: Person, amount: Int, day: Int, payout: Text? = none }

data Held {
  id: Text,
  founder: Person,
  kind: Kind,
  amount: Int,
  day: Int,
  vouch: (Person, Int)? = none,
  is_questioned: Bool = false,
  was_taken_back: Bool = false,
  waiting: Paid? = none,
  repaid: List<Paid> = [],
  history: List<Person>,
}

// `rates` is by era and kind. `activity` has who made each line, and whether it's about an entry.
// It begins with two periods and two invitations.
data Model {
  slots: [Held?; 2] = [none, none],
  today: Int = 0,
  is_bo_founder: Bool = true,
  pilot_starts: Int? = none,
  rates: List<[Int; 3]> = [[200, 8, 4], [120, 6, 3]],
  activity: List<(Person, Bool)> = List.filled(4, (Person.ada, false)),
}

fn Model.era_on(self, day: Int) -> Int {
  if day < -59 { 0 } else if @pilot_starts is some(starts) and day >= starts { 2 } else { 1 }
}

fn Model.rate(self, held: Held) -> Int { @rates[@era_on(held.day)][Int(held.kind)] }

fn declines(eras: [[Int; 3]]) -> Bool {
  for era in 1..eras.size {
    if eras[era] == eras[era - 1] or [0, 1, 2].any(kind => eras[era][kind] > eras[era - 1][kind]) {
      return false
    }
  }

  true
}

// Returns the rates with this one moved, or none if the lead may not move it.
fn Model.nudged(self, era: Int, kind: Kind, by: Int) -> List<[Int; 3]>? {
  var eras = copy @rates
  eras[era][Int(kind)] += by
  is_open = era > @era_on(@today) or @slots.all(slot => slot is none)
  is_used =
    @slots.any(slot => slot is some(held) and held.kind == kind and @era_on(held.day) == era)
  is_correction = era == @era_on(@today) and by > 0 and not is_used
  if declines(eras) and (is_open or is_correction) { eras } else { none }
}

fn Model.twin(self, slot: Int) -> Text? {
  (held, other) = (try @slots[slot], try @slots[1 - slot])
  is_alike = (held.founder, held.kind, held.amount, held.day)
    == (other.founder, other.kind, other.amount, other.day)
  if held.vouch is none and is_alike { copy other.id } else { none }
}

fn Model.halves_on(self, founder: Person, day: Int) -> Int {
  @slots.sum(slot => {
    held = slot else return 0
    if held.founder != founder or held.vouch is none or day < held.day { return 0 }
    (held.amount - held.repaid.filter(paid => paid.day <= day).sum(paid => paid.amount))
      * @rate(held)
  })
}

fn Model.allows(self, who: Person, slot: Slot, action: Action) -> Bool {
  is_founder = who is not :bo or @is_bo_founder
  if action is :write(form) and form.day is :tomorrow { return false }
  held = @slots[slot] else return is_founder and action is :write(_)
  is_own = who == held.founder
  if not is_founder and not (is_own and action is :confirm | :drop) { return false }
  is_free = held.waiting is none and held.repaid.is_empty()
  if action is :confirm | :drop and held.waiting?.payout is not none { return false }
  is_other_side =
    held.waiting is some(paid) and who != paid.by and (is_own or paid.by == held.founder)
  match action {
    :write(_) | :delete => is_own and is_free
    :question => not is_own and held.vouch is none and not held.is_questioned
    :answer => is_own and held.is_questioned
    :vouch => not is_own and held.vouch is none
    :take_back => held.vouch == (who, @today) and is_free
    :record(amount, day) => held.vouch is not none
      and held.waiting is none
      and amount + held.repaid.sum(paid => paid.amount) <= held.amount
      and held.day <= @today + day.offset <= @today
    :confirm => is_other_side
    :drop => is_other_side or held.waiting?.by == who
  }
}

fn Model.apply(edit self, who: Person, slot: Slot, action: Action, id: Str) {
  today = @today
  var held = @slots[slot]
    else Held { id, founder: who, kind: :hours, amount: 0, day: 0, history: [] }
  match action {
    :write(Form { kind, amount, day }) => {
      if (held.kind, held.amount, held.day) == (kind, amount, today + day.offset) { return }
      held = Held { ..held, kind, amount, day: today + day.offset, vouch: none }
    }
    :delete => {
      @slots[slot] = none
      @activity.push((who, true))
      return
    }
    :question => held.is_questioned = true
    :answer => held.is_questioned = false
    :vouch => held = Held { ..held, vouch: (who, today), is_questioned: false }
    :take_back => held = Held { ..held, vouch: none, was_taken_back: true }
    :record(amount, day) => held.waiting = Paid { by: who, amount, day: today + day.offset }
    :confirm => held.repaid.push(held.waiting.take() else panic("it was allowed"))
    :drop => held.waiting = none
  }

  held.history.push(who)
  @activity.push((who, true))
  @slots[slot] = held
}

// Returns how much a payout takes from each slot, in the order drawn on, or none if it's too much.
fn Model.parts(self, founder: Person, kind: Kind, sum: Sum) -> List<(Int, Int)>? {
  // Each hour or dollar that could be repaid, by its day, its entry's id and its slot.
  var units = List<(Int, Text, Int)>()
  for i, slot in @slots {
    held = slot else continue
    if held.founder != founder or held.kind != kind or held.vouch is none { continue }
    if held.waiting is not none or held.day > @today + sum.day.offset { continue }
    for _ in held.repaid.sum(paid => paid.amount)..held.amount {
      units.push((held.day, held.id, i))
    }
  }

  if sum.day is :tomorrow or sum.total > units.size { return none }
  units.sort()
  if sum.order is :newest_first { units.reverse() }
  var taken = Map<Int, Int>()
  for (_, _, slot) in units[..sum.total] { taken.get_or_insert(slot, 0) += 1 }
  taken.map((slot, amount) => (slot, amount))
}

// Each part is settled as a single repayment would be, but they share a line of the activity.
fn Model.settle(edit self, who: Person, payout: Str, action: Action) {
  activity = copy @activity
  for slot in 0..=1 {
    if @slots[slot]?.waiting?.payout == payout { @apply(who, slot, action, "") }
  }

  @activity = activity + [(who, false)]
}

fn day_at(offset: Int) -> Date { date("2027-03-01").plus_days(offset) else panic("it's near") }

fn whole(amount: Int) -> Hundredths { Hundredths.units(100 * amount) }

// Returns the entry's id. The lead reads it, so that an observer has what they'd need to try.
fn send(client: TestClient, lead: TestClient, today: Int, saved_id: Text?, action: Action) -> Text {
  if action is :write(Form { kind, amount, day }) {
    logged = Contribution {
      kind,
      description: "Optics",
      amount: whole(amount),
      day: day_at(today + day.offset),
    }

    id = saved_id else return client.send(Server.entries.log(logged))
    _ = client.send(
      Server.entries.change(id, calls.Edit.of(details(lead, id).contribution, logged))
    )
    return id
  }

  id = saved_id else "nothing"
  version = if saved_id is none {
    calls.Seen.of(Version { id, revision: 0 })
  } else {
    seen(lead, id)
  }

  match action {
    :write(_) => never
    :delete => client.send(Server.entries.delete(version))
    :question => client.send(Server.vouching.question(version, "Why?"))
    :answer => client.send(Server.vouching.answer(version, "So."))
    :vouch => client.send(Server.vouching.vouch(version))
    :take_back => client.send(Server.vouching.take_back(version))
    :record(amount, day) => client.send(Server.repayments.record(version, Payment {
      amount: whole(amount),
      day: day_at(today + day.offset),
    }))
    :confirm => client.send(Server.repayments.confirm(version))
    :drop => client.send(Server.repayments.drop(version))
  }

  id
}

fn act(edit model: Model, clients: [TestClient], first: Person, slot: Slot, action: Action) {
  (today, saved_id) = (model.today, model.slots[slot]?.id)
  in_turn = Person.all.sorted_by(who => (Int(who) - Int(first)).floor_mod(3))
  for who in in_turn.filter(who => not model.allows(who, slot, action)) {
    expect send(clients[Int(who)], clients[0], today, saved_id, action) fails refusal
      and refusal.kind is :forbidden | :not_found | :invalid
  }

  allowed = in_turn.first_where(who => model.allows(who, slot, action)) else return
  model.apply(
    allowed,
    slot,
    action,
    send(clients[Int(allowed)], clients[0], today, saved_id, action),
  )
}

// Writes the other slot's entry in this one too, if a form can still name its day.
fn repeat(edit model: Model, clients: [TestClient], slot: Slot) {
  other = copy model.slots[1 - slot] else return
  day = Day.all.first_where(it => model.today + it.offset == other.day) else return
  if model.slots[slot] is some(held) and held.founder != other.founder {
    act(edit model, clients, other.founder, slot, :delete)
  }

  form = Form { kind: other.kind, amount: other.amount, day }
  act(edit model, clients, other.founder, slot, :write(form))
}

// Returns why the button leaves this slot's unvouched entry, or none if it doesn't.
fn Model.reason_to_leave(self, who: Person, slot: Int) -> Text? {
  held = @slots[slot] else never
  if held.is_questioned { return "questioned" }
  if held.was_taken_back { return "taken back" }
  if @twin(slot) is not none { return "copy" }
  if held.founder == who { "own" } else { none }
}

// The ledger is filtered by `kind`, if there is one.
fn vouch_for_these(
  edit model: Model,
  clients: [TestClient],
  who: Person,
  kind: Kind?,
  meanwhile: Meanwhile?,
) {
  filter: Text = if kind is some(chosen) { "kind:{chosen.name}" } else { "" }
  (client, asking) = (clients[Int(who)], Server.bulk_vouching.preview(Query { filter }))
  if who is :bo and not model.is_bo_founder {
    expect client.send(asking) fails refusal and refusal.kind is :forbidden
    return
  }

  var reasons = List<Text>(), covered = List<(Int, Held)>()
  for slot, filled in model.slots {
    held = filled else continue
    if held.vouch is not none or (kind is not none and kind != held.kind) { continue }
    if model.reason_to_leave(who, slot) is some(reason) {
      reasons.push(reason)
    } else {
      covered.push((slot, held))
    }
  }

  batch = client.send(asking)
  expect [batch.questioned, batch.taken_back, batch.possible_copies, batch.own]
    == ["questioned", "taken back", "copy", "own"].map(reason => reasons.count(it => it == reason))
  expect batch.people.map(it => (it.founder, it.entry_count, it.points.units))
    == Person.all.filter_map(person => {
      theirs = covered.filter(it => it.1.founder == person)
      if theirs.is_empty() { return none }
      (
        Text(names[Int(person)]),
        theirs.size,
        theirs.sum(it => 5_000 * it.1.amount * model.rate(it.1)),
      )
    })

  match meanwhile {
    some(:act(slot, action)) => act(edit model, clients, who, slot, action)
    some(:repeat(slot)) => repeat(edit model, clients, slot)
    none => {}
  }

  covered.retain(((slot, held)) => model.slots[slot] == held and model.twin(slot) is none)
  expect client.send(Server.bulk_vouching.vouch(batch.entries)) == covered.size
  for (slot, _) in covered { model.apply(who, slot, :vouch, "") }
}

fn pay_out(edit model: Model, clients: [TestClient], who: Person, slot: Slot, sum: Sum) {
  Held { founder, kind, id, .. } = copy model.slots[slot] else return
  act(edit model, clients, who, slot, :vouch)
  if sum.beside is some(day) {
    if model.slots[1 - slot]?.founder != founder {
      act(edit model, clients, who, 1 - slot, :delete)
    }

    act(edit model, clients, founder, 1 - slot, :write(Form { kind, amount: 3, day }))
    act(edit model, clients, who, 1 - slot, :vouch)
  }

  day = model.today + sum.day.offset
  terms = Terms {
    founder_id: details(clients[0], id).founder_id,
    kind,
    total: whole(sum.total),
    day: day_at(day),
    order: sum.order,
  }

  if who is :bo and not model.is_bo_founder {
    expect record_payout(clients[1], terms) fails refusal and refusal.kind is :forbidden
    return
  }

  parts = model.parts(founder, kind, sum) else {
    expect record_payout(clients[Int(who)], terms) fails refusal and refusal.kind is :invalid
    return
  }

  payout = record_payout(clients[Int(who)], terms)
  saved = clients[0].send(Server.payouts.one(payout)).parts
  expect saved.size == parts.size
  for i, (drawn_on, amount) in parts {
    var held = model.slots[drawn_on] else never
    expect saved[i].id == held.id and saved[i].amount == whole(amount)
    expect saved[i].points.units == 5_000 * amount * model.rate(held)
    held.waiting = Paid { by: who, amount, day, payout }
    held.history.push(who)
    model.slots[drawn_on] = held
  }

  model.activity.push((who, false))
}

// It's tried as `act` tries an action, and is allowed to whoever could settle the part were it
// alone.
fn settle_payout(
  edit model: Model,
  clients: [TestClient],
  first: Person,
  slot: Slot,
  is_agreed: Bool,
) {
  var alone = copy model
  edit held = alone.slots[slot] else return
  edit paid = held.waiting else return
  payout = paid.payout.take() else return
  (action, call) = if is_agreed {
    (Action.confirm, Server.payouts.confirm(payout))
  } else {
    (Action.drop, Server.payouts.drop(payout))
  }

  in_turn = Person.all.sorted_by(who => (Int(who) - Int(first)).floor_mod(3))
  for who in in_turn.filter(who => not alone.allows(who, slot, action)) {
    expect clients[Int(who)].send(call) fails refusal and refusal.kind is :forbidden | :not_found
  }

  allowed = in_turn.first_where(who => alone.allows(who, slot, action)) else never
  clients[Int(allowed)].send(call)
  model.settle(allowed, payout, action)
}

fn from_halves(halves: [Int; 3]) -> Rates {
  Rates {
    hours: Hundredths.units(50 * halves[0]),
    spending: Hundredths.units(50 * halves[1]),
    equipment: Hundredths.units(50 * halves[2]),
  }
}

fn nudge_rate(edit model: Model, lead: TestClient, era: Int, kind: Kind, by: Int) {
  var halves = copy model.rates.get(era) else return
  halves[Int(kind)] += by
  if halves[Int(kind)] < 0 { return }
  was = copy lead.send(Server.periods.list())[era]
  now = Period { ..was, rates: from_halves(halves) }
  if model.nudged(era, kind, by) is some(eras) {
    change_period(lead, was, now)
    model.rates = eras
    model.activity.push((:ada, false))
  } else {
    expect change_period(lead, was, now) fails refusal and refusal.kind is :invalid
  }
}

const names: [Str] = ["Lead founder", "Bo", "Cy"]

// Each row has what's vouched for, repaid, left and waiting.
fn Model.owed(self) -> List<(Text, Kind, [Hundredths; 4])> {
  var rows = List<(Text, Kind, [Hundredths; 4])>()
  for who in Person.all {
    for kind in Kind.all {
      counted = @slots
        .filter_map(slot => copy slot)
        .filter(it => it.founder == who and it.kind == kind and it.vouch is not none)
      if counted.is_empty() { continue }
      (put_in, repaid) =
        (counted.sum(it => it.amount), counted.sum(it => it.repaid.sum(paid => paid.amount)))
      waiting = counted.sum(it => it.waiting?.amount else 0)
      rows.push(
        (
          names[Int(who)],
          kind,
          [whole(put_in), whole(repaid), whole(put_in - repaid), whole(waiting)],
        )
      )
    }
  }

  rows
}

fn compare(model: Model, clients: [TestClient]) {
  timeline = clients[1].send(Server.ownership.timeline())
  expect timeline.founders == clients[2].send(Server.ownership.standings())
  listed = Person.all.filter(who => model.slots.any(slot => slot?.founder == who))
  expect timeline.founders.map(it => (it.name, it.points.units))
    == listed.map(who => (Text(names[Int(who)]), 5_000 * model.halves_on(who, model.today)))
  expect timeline.founders.map(it => it.waiting.units)
    == listed.map(who => model.slots.sum(slot => {
      held = slot else return 0
      is_counted = held.founder == who and held.vouch is none and not held.is_questioned
      if is_counted { 5_000 * held.amount * model.rate(held) } else { 0 }
    }))

  for day in -91..=model.today {
    points = timeline.snapshots.last_where(it => it.day <= day_at(day))?.points
      else List.filled(listed.size, Points.units(0))
    expect points.map(it => it.units) == listed.map(who => 5_000 * model.halves_on(who, day))
  }

  expect clients[0].send(Server.periods.list()).map(it => it.rates) == model.rates.map(from_halves)
  expect clients[2].send(Server.history.recent(none)).happenings
      .map(it => (it.by, it.about is :entry(_)))
    == model.activity.reversed()[..min(30, model.activity.size)]
      .map(((who, is_entrys)) => (some(Text(names[Int(who)])), is_entrys))

  expect clients[2].send(Server.owed.balances())
      .map(it => (it.founder, it.kind, [it.vouched, it.repaid, it.left, it.waiting]))
    == model.owed()

  for i, slot in model.slots {
    held = slot else continue
    shown = details(clients[0], held.id)
    expect shown.twin?.id == model.twin(i) and (shown.question is not none) == held.is_questioned
    expect clients[0].send(Server.history.of_entry(held.id)).map(it => it.by).reversed()
      == held.history.map(who => some(Text(names[Int(who)])))
  }
}

test "the server agrees with a plain model" (steps: Steps) with scenarios {
  set_time_limit(5m)
  play(() => {
    (ada, (bo, bo_id), (cy, _)) = (lead_with_rates(), invited("Bo"), invited("Cy"))
    clients = [copy ada, bo, cy]
    var model = Model {}
    act(edit model, clients, :bo, 0, :write(Form { kind: :spending, amount: 4, day: :yesterday }))
    act(edit model, clients, :cy, 0, :vouch)
    act(edit model, clients, :cy, 1, :write(Form { kind: :hours, amount: 3, day: :in_garage }))
    for step in steps {
      match step {
        :act(first, slot, action) => act(edit model, clients, first, slot, action)

        // Steps that are drawn one at a time seldom get as far as settling a repayment.
        :repay(first, slot, amount, is_agreed) => for action in [
          Action.vouch,
          :record(amount, :today),
          if is_agreed { :confirm } else { :drop },
        ] {
          act(edit model, clients, first, slot, action)
        }
        :doubt(first, slot) => for action in [Action.vouch, :take_back] {
          act(edit model, clients, first, slot, action)
        }
        :repeat(slot) => repeat(edit model, clients, slot)
        :vouch_for_these(who, kind, meanwhile) =>
          vouch_for_these(edit model, clients, who, kind, meanwhile)
        :pay_out(who, slot, sum, verdict) => {
          pay_out(edit model, clients, who, slot, sum)
          if verdict is some(is_agreed) { settle_payout(edit model, clients, who, slot, is_agreed) }
        }
        :settle_payout(first, slot, is_agreed) =>
          settle_payout(edit model, clients, first, slot, is_agreed)
        :change_bos_role => {
          model.activity.push((:ada, false))
          model.is_bo_founder = not model.is_bo_founder
          ada.send(
            Server.people.set_role(bo_id, if model.is_bo_founder { :founder } else { :observer })
          )
        }
        :lower_rates => if model.pilot_starts is none and declines(model.rates + [[80, 4, 2]]) {
          model.rates.push([80, 4, 2])
          model.activity.push((:ada, false))
          model.pilot_starts = model.today + 1
          ada.send(Server.periods.add(pilot("{day_at(model.today + 1)}")))
        }
        :nudge_rate(era, kind, is_up) =>
          nudge_rate(edit model, ada, Int(era), kind, if is_up { 1 } else { -1 })
        :next_day => {
          wait(24h)
          model.today += 1
        }
        :crash => {
          kill()
          start([])
        }
      }

      compare(model, clients)
    }
  })
}
