// Steps that the server and the model both take. Each expects the server to accept just what the
// model does.
import json
import random { Rng }
import server/scenarios { Reply }
import ../rules/money { Money }
import ../scenes { People, TestLease, agree, arrive, send_finding, send_truck }
import ./studio { Bought, Leased, Model, Parts, Sent, date, may_date }

pub fn enter_first_leases(people: People, edit rng: Rng) -> Model {
  var model = Model {}
  for serial in ["A", "B", "C", "D"] { model.enter(people, edit rng, serial) }
  model
}

// Takes a step with one machine, and sometimes a few of the other kinds.
pub fn play_round(edit model: Model, people: People, edit rng: Rng) {
  model.take_step(people, edit rng)
  if rng.below(3) == 0 { model.take_buyout_step(people, edit rng) }
  if rng.below(4) == 0 { model.book_proposal(people, edit rng) }
  if rng.below(3) == 0 { model.unload(people, edit rng) }
}

fn any_parts(edit rng: Rng) -> Parts {
  Parts { memory_gb: 16 * rng.below(4), graphics_gb: 12 * rng.below(2) }
}

fn answered(reply: Reply, is_allowed: Bool) -> Bool {
  expect if is_allowed { reply.status() is 200 | 201 | 204 } else { 400 <= reply.status() <= 409 }
  is_allowed
}

fn Model.enter(edit self, people: People, edit rng: Rng, serial: Str) {
  starts = 1 + rng.below(6)
  new = Leased {
    serial,
    is_swappable: rng.below(4) != 0,
    starts,
    due: starts + rng.below(12),
    minimums: Parts { memory_gb: 16 * rng.below(3), graphics_gb: 12 * rng.below(2) },
    rent: Money(1 + rng.below(50)),
    overdue_rent: Money(rng.below(99)),
    memory_price: Money(1 + rng.below(9)),
    card_price: Money(100 + rng.below(900)),
  }

  lease = TestLease {
    serials: [serial],
    reference: "L-{@leased.size}",
    terms: if new.is_swappable { "equal_or_better" } else { "same_serial" },
    starts_on: date(new.starts),
    due_on: date(new.due),
    minimums: new.minimums.body(),
    daily_rent: new.rent,
    overdue_daily_rent: new.overdue_rent,
    part_prices: "\{\"memory_gb\": {new.memory_price}, \"graphics_card\": {new.card_price}}",
  }

  expect people.finance.post("/leases", lease.body()).int_at("id") == @leased.size + 1
  @leased.push(new)
}

// Whatever a truck's date, its reply doesn't show the lessor that the machine has a new lease.
fn Model.lease_again(edit self, people: People, edit rng: Rng, serial: Text) {
  days = List.filled_by(26, day => day)
  before = days.map(day => send_truck(people.lessor, date(day), [serial]).body)
  @enter(people, edit rng, serial)
  for day in days {
    receipt = send_truck(people.lessor, date(day), [serial])
    expect receipt.body == before[day]
    expect @box_code(serial, day) == receipt.text_at("set_aside.0.code")
  }
}

fn Model.record(edit self, people: People, machine: Int, contents: Parts, is_ready: Bool) {
  reply = people.record(@leased[machine].serial, contents.body(), is_ready)
  if not answered(reply, @is_free(machine)) { return }
  @leased[machine].last_look = :by_technician(contents)
  @leased[machine].is_ready = is_ready
}

fn Model.book(edit self, people: People, machine: Int, unit: Int) {
  reply = people.book([(@leased[machine].serial, unit + 1)])
  if not answered(reply, @may_book(machine, unit)) { return }
  contents = @contents(machine) else panic("it's ready")
  @sent.push(Sent { id: reply.int_at("returns.0.id"), machine, unit, contents })
}

// Sends a proposal as it is, sometimes after one of its machines has been recorded again.
fn Model.book_proposal(edit self, people: People, edit rng: Rng) {
  proposal = people.proposal(date(1 + rng.below(28)))
  pairs = @proposed_pairs(proposal)
  is_stale = not pairs.is_empty() and rng.below(3) != 0
  if is_stale {
    @record(people, pairs[rng.below(pairs.size)].0, any_parts(edit rng), rng.below(6) != 0)
  }

  reply = people.finance.post("/returns", proposal.body)
  expect is_stale or reply.status() == 201

  var booked = List<Sent>()
  for at, (machine, unit) in pairs {
    contents = @contents(machine) else panic("it was ready")
    shown = Money.read(proposal.json_at("returns.{at}.parts_charge")) else panic("it's an amount")
    if not @may_book(machine, unit) or @leased[unit].charge_for(contents) > shown {
      expect reply.status() == 409 and reply.text_at("field") == "returns[{at}]"
      expect (reply.text_at("code") == "charge_rose") == @may_book(machine, unit)
      return
    }

    booked.push(Sent { id: 0, machine, unit, contents })
  }

  expect reply.status() == 201
  for at, sent in booked {
    @sent.push(Sent { ..sent, id: reply.int_at("returns.{at}.id") })
  }
}

fn Model.cancel(edit self, people: People, at: Int) {
  reply = people.technician.delete("/returns/{@sent[at].id}")
  if answered(reply, @sent[at].arrived is none) { _ = @sent.remove(at) }
}

fn Model.set_arrival(edit self, people: People, at: Int, is_lessor: Bool, day: Int) {
  reply = arrive(if is_lessor { people.lessor } else { people.finance }, @sent[at].id, date(day))
  is_allowed = may_date(is_lessor, @sent[at].arrived, day)
    and @could_arrive(@sent[at].machine, @sent[at].unit, day)
  if answered(reply, is_allowed) { @sent[at].arrived = day }
}

fn Model.unload(edit self, people: People, edit rng: Rng) {
  labels: List<Text> = ["A", "B", "C", "D", "TYPO"]
  scans = List.filled_by(1 + rng.below(5), _ => labels[rng.below(labels.size)])
  day = 1 + rng.below(if rng.below(2) == 0 { 6 } else { 24 })  // Leases start by the 6th.
  receipt = send_truck(people.lessor, date(day), scans)

  var recorded = List<Text>(), set_aside = List<Text>()
  for place, serial in scans {
    if scans[..place].has(serial) { continue }
    if @box_code(serial, day) is some(code) {
      set_aside.push(json.object().put("serial", serial).put("code", code).finish())
      continue
    }

    at = @waiting(serial) else panic("it has no code")
    @sent[at].arrived = day
    recorded.push(people.lessor.get("/returns/{@sent[at].id}").body)
  }

  expect receipt.json_at("recorded") == "[{recorded.join(",")}]"
  expect receipt.json_at("set_aside") == "[{set_aside.join(",")}]"
}

fn Model.withdraw(edit self, people: People, at: Int) {
  edit sent = @sent[at]
  reply = people.finance.delete("/returns/{sent.id}/arrival")
  if answered(reply, sent.arrived is not none and sent.is_accepted is none) { sent.arrived = none }
}

fn Model.inspect(edit self, people: People, at: Int, is_lessor: Bool, found: Parts) {
  edit sent = @sent[at]
  passes = sent.machine == sent.unit or found.covers(@leased[sent.unit].minimums)
  reply =
    send_finding(if is_lessor { people.lessor } else { people.finance }, sent.id, found.body())
  may_say = match sent.is_accepted {
    none => is_lessor and sent.arrived is not none
    some(false) => is_lessor and not passes
    some(true) => passes
      and if is_lessor { found.covers(sent.contents) } else { sent.contents.covers(found) }
  }

  if not answered(reply, may_say) { return }

  first_found = sent.first_found else found
  expect reply.json_at("first_found") == first_found.body()
  expect reply.text_at("status") == if passes { "accepted" } else { "rejected" }
  if sent.is_accepted is none {
    @leased[sent.machine].last_look = :by_lessor(sent.id)
    @leased[sent.machine].is_ready = false
  }

  sent.contents = found
  sent.first_found = first_found
  sent.is_accepted = passes
}

// Takes a step with one machine. It's usually the one that moves the machine along, so that a short
// run reaches rejections, second tries and new leases.
fn Model.take_step(edit self, people: People, edit rng: Rng) {
  machine = rng.below(@leased.size)
  if not @is_held(machine) {
    serial = copy @leased[machine].serial
    if @leased.find_last_where(leased => leased.serial == serial) == some(machine) {
      @lease_again(people, edit rng, serial)
    }

    return @change_a_return(people, edit rng)
  }

  // The lessor corrects a rejection, whatever has happened to the machine since.
  rejection = @sent.find_where(sent => sent.machine == machine and not sent.stands())
  if rejection is some(at) and rng.below(2) == 0 { @inspect(people, at, true, any_parts(edit rng)) }

  if rng.below(4) == 0 {
    return match rng.below(4) {
      0 => @record(people, machine, any_parts(edit rng), is_ready: rng.below(2) == 0)
      1 => @book(people, machine, rng.below(@leased.size))
      else => @change_a_return(people, edit rng)
    }
  }

  if @sent.find_where(sent => sent.stands() and sent.machine == machine) is some(at) {
    if @sent[at].arrived is none {
      // A drawn day is seldom between the two leases' starts, so the day before each is tried
      // first.
      for lease in [machine, @sent[at].unit] {
        @set_arrival(people, at, true, @leased[lease].starts - 1)
      }

      return @set_arrival(people, at, true, 1 + rng.below(24))
    }

    return @inspect(people, at, true, any_parts(edit rng))
  }

  units = List.filled_by(@leased.size, unit => unit).filter(unit => @may_book(machine, unit))
  if rng.choice(units) is some(unit) { return @book(people, machine, unit) }
  @record(people, machine, any_parts(edit rng), is_ready: true)
}

// Tries anything on any return, even one that was rejected.
fn Model.change_a_return(edit self, people: People, edit rng: Rng) {
  if @sent.is_empty() { return }
  at = rng.below(@sent.size)
  match rng.below(6) {
    0 => @cancel(people, at)
    1 => @withdraw(people, at)
    2 | 3 => @inspect(people, at, rng.below(2) == 0, any_parts(edit rng))
    else => @set_arrival(people, at, rng.below(2) == 0, 1 + rng.below(24))
  }
}

// Offers a machine that we hold for any unit, or tries anything on a buy-out, usually the latest.
fn Model.take_buyout_step(edit self, people: People, edit rng: Rng) {
  if @bought.is_empty() or rng.below(3) == 0 {
    (machine, unit) = (rng.below(@leased.size), rng.below(@leased.size))
    if not @is_held(machine) { return }
    price = Money(rng.below(900))
    reply = people.offer([(@leased[machine].serial, unit + 1, price)])
    if answered(reply, @may_offer(machine, unit)) {
      @bought.push(Bought { id: reply.int_at("buyouts.0.id"), machine, unit, price })
    }

    return
  }

  at = if rng.below(2) == 0 { @bought.size - 1 } else { rng.below(@bought.size) }
  (bought, is_lessor, day) = (copy @bought[at], rng.below(3) != 0, 1 + rng.below(24))
  client = if is_lessor { people.lessor } else { people.finance }
  if rng.below(4) == 0 {
    reply = client.delete("/buyouts/{bought.id}")
    if answered(reply, bought.ends is none) { _ = @bought.remove(at) }
    return
  }

  is_allowed =
    may_date(is_lessor, bought.ends, day) and @could_arrive(bought.machine, bought.unit, day)
  if answered(agree(client, bought.id, date(day)), is_allowed) { @bought[at].ends = day }
}
