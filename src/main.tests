// Takes the server and a plain model through the same drawn steps. The model is written from
// NOTES.md, and calls nothing in rules/.
import json { Json }
import random { Rng }
import server/scenarios { Reply }
import ./rules/money { Money }
import ./scenes {
  People, TestLease, agree, arrive, send_finding, send_truck, test_keys, tower, with_people,
}

with scenarios, Keys, keys.KeyChecks = test_keys()

// ## The model
// A day is one in February 2027. A unit, its original machine and its lease share a position, which
// is one less than their ids.

data Parts { memory_gb: Int, graphics_gb: Int }

// Someone looked inside a machine. An inspection is known by its return's id.
type Look = by_technician(Parts) | by_lessor(Int)

data Leased {
  serial: Text,
  is_swappable: Bool,
  starts: Int,
  due: Int,
  minimums: Parts,
  rent: Money,
  overdue_rent: Money,
  memory_price: Money,
  card_price: Money,
  last_look: Look? = none,
  is_ready: Bool = false,
}

data Sent {
  id: Int,
  machine: Int,
  unit: Int,
  contents: Parts,  // As it was booked, and then as it was found.
  first_found: Parts? = none,
  arrived: Int? = none,
  is_accepted: Bool? = none,
}

data Bought { id: Int, machine: Int, unit: Int, price: Money, ends: Int? = none }

data Model { leased: List<Leased> = [], sent: List<Sent> = [], bought: List<Bought> = [] }

fn Parts.covers(self, minimums: Parts) -> Bool {
  @memory_gb >= minimums.memory_gb and @graphics_gb >= minimums.graphics_gb
}

fn Leased.charge_for(self, contents: Parts) -> Money {
  card = if contents.graphics_gb < @minimums.graphics_gb { @card_price } else { Money(0) }
  card + @memory_price * max(@minimums.memory_gb - contents.memory_gb, 0)
}

fn Sent.stands(self) -> Bool { @is_accepted != some(false) }

fn Model.closing(self, unit: Int) -> Sent? {
  @sent.first_where(sent => sent.stands() and sent.unit == unit)
}

fn Model.leaving(self, machine: Int) -> Sent? {
  @sent.first_where(sent => sent.stands() and sent.machine == machine)
}

fn Model.ending(self, unit: Int) -> Bought? { @bought.first_where(bought => bought.unit == unit) }

fn Model.keeping(self, machine: Int) -> Bought? {
  @bought.first_where(bought => bought.machine == machine)
}

fn Model.is_open(self, unit: Int) -> Bool { @closing(unit) is none and @ending(unit) is none }

fn Model.is_free(self, machine: Int) -> Bool {
  @leaving(machine) is none and @keeping(machine) is none
}

fn Model.is_held(self, machine: Int) -> Bool {
  @leaving(machine)?.is_accepted != some(true) and @keeping(machine)?.ends is none
}

// A machine contains what the last person to look inside it now says that they found.
fn Model.contents(self, machine: Int) -> Parts? {
  match try @leased[machine].last_look {
    :by_technician(parts) => parts
    :by_lessor(id) => @sent.first_where(sent => sent.id == id)?.contents
  }
}

fn Model.may_offer(self, machine: Int, unit: Int) -> Bool {
  @is_free(machine)
    and @is_open(unit)
    and (machine == unit or (@leased[machine].is_swappable and @leased[unit].is_swappable))
}

// Whether it could be booked, if it were ready.
fn Model.would_do(self, machine: Int, unit: Int) -> Bool {
  contents = @contents(machine) else @leased[machine].minimums
  @may_offer(machine, unit) and (machine == unit or contents.covers(@leased[unit].minimums))
}

fn Model.may_book(self, machine: Int, unit: Int) -> Bool {
  @leased[machine].is_ready and @would_do(machine, unit)
}

fn Model.could_arrive(self, machine: Int, unit: Int, day: Int) -> Bool {
  arrivals = @sent.map(sent => (sent.machine, sent.arrived))
    + @bought.map(bought => (bought.machine, bought.ends))
  for (other, recorded) in arrivals {
    if @leased[other].serial != @leased[machine].serial { continue }
    arrived = recorded else continue
    if other < machine and day <= arrived { return false }
    if other > machine and day >= arrived { return false }
  }

  day >= @leased[unit].starts and day >= @leased[machine].starts
}

data Amounts is Json {
  units_out: Int = 0,
  daily_rent: Money = 0,
  remaining_rent: Money = 0,
  overdue_rent: Money = 0,
  expected_parts_charge: Money = 0,
  inspected_parts_charge: Money = 0,
  offered_buyout_price: Money = 0,
  agreed_buyout_price: Money = 0,
}

// Adds a unit's figures, by walking through the calendar.
fn Amounts.add_unit(edit self, model: Model, unit: Int, on: Int) {
  (leased, closing) = (model.leased[unit], model.closing(unit))
  stop = closing?.arrived else model.ending(unit)?.ends else 29
  if on < stop { @units_out += 1 }
  for day in leased.starts..stop {
    rate = if day < leased.due { leased.rent } else { leased.overdue_rent }
    if day == on { @daily_rent += rate }
    if on <= day < leased.due { @remaining_rent += rate }
    if leased.due <= day < on { @overdue_rent += rate }
  }

  if model.ending(unit) is some(bought) {
    if bought.ends is none {
      @offered_buyout_price += bought.price
    } else {
      @agreed_buyout_price += bought.price
    }

    return
  }

  at_home = if model.is_free(unit) { model.contents(unit) } else { none }
  contents = closing?.contents else at_home else return
  charge = leased.charge_for(contents)
  if closing?.is_accepted == some(true) {
    @inspected_parts_charge += charge
  } else {
    @expected_parts_charge += charge
  }
}

// ## The steps
// Each expects the server to accept just what the model does.

fn date(day: Int) -> Text {
  if day == 0 { "2027-01-31" } else { "2027-02-{day.zero_pad(2)}" }
}

fn Parts.body(self) -> Text { tower(@memory_gb, @graphics_gb) }

fn any_parts(edit rng: Rng) -> Parts {
  Parts { memory_gb: 16 * rng.below(4), graphics_gb: 12 * rng.below(2) }
}

fn answered(reply: Reply, is_allowed: Bool) -> Bool {
  expect if is_allowed { reply.status() is 200 | 201 | 204 } else { 400 <= reply.status() <= 409 }
  is_allowed
}

fn Model.enter(edit self, people: People, edit rng: Rng, serial: Str) {
  starts = 1 + rng.below(6)
  new = Leased {
    serial,
    is_swappable: rng.below(4) != 0,
    starts,
    due: starts + rng.below(12),
    minimums: Parts { memory_gb: 16 * rng.below(3), graphics_gb: 12 * rng.below(2) },
    rent: Money(1 + rng.below(50)),
    overdue_rent: Money(rng.below(99)),
    memory_price: Money(1 + rng.below(9)),
    card_price: Money(100 + rng.below(900)),
  }

  lease = TestLease {
    serials: [serial],
    reference: "L-{@leased.size}",
    terms: if new.is_swappable { "equal_or_better" } else { "same_serial" },
    starts_on: date(new.starts),
    due_on: date(new.due),
    minimums: new.minimums.body(),
    daily_rent: new.rent,
    overdue_daily_rent: new.overdue_rent,
    part_prices: "\{\"memory_gb\": {new.memory_price}, \"graphics_card\": {new.card_price}}",
  }

  expect people.finance.post("/leases", lease.body()).int_at("id") == @leased.size + 1
  @leased.push(new)
}

// Whatever a truck's date, its reply doesn't show the lessor that the machine has a new lease.
fn Model.lease_again(edit self, people: People, edit rng: Rng, serial: Text) {
  days = List.filled_by(26, day => day)
  before = days.map(day => send_truck(people.lessor, date(day), [serial]).body)
  @enter(people, edit rng, serial)
  for day in days {
    receipt = send_truck(people.lessor, date(day), [serial])
    expect receipt.body == before[day]
    expect @box_code(serial, day) == receipt.text_at("set_aside.0.code")
  }
}

fn Model.record(edit self, people: People, machine: Int, contents: Parts, is_ready: Bool) {
  reply = people.record(@leased[machine].serial, contents.body(), is_ready)
  if not answered(reply, @is_free(machine)) { return }
  @leased[machine].last_look = :by_technician(contents)
  @leased[machine].is_ready = is_ready
}

fn Model.book(edit self, people: People, machine: Int, unit: Int) {
  reply = people.book([(@leased[machine].serial, unit + 1)])
  if not answered(reply, @may_book(machine, unit)) { return }
  contents = @contents(machine) else panic("it's ready")
  @sent.push(Sent { id: reply.int_at("returns.0.id"), machine, unit, contents })
}

// Sends a proposal as it is, sometimes after one of its machines has been recorded again.
fn Model.book_proposal(edit self, people: People, edit rng: Rng) {
  proposal = people.proposal(date(1 + rng.below(28)))
  pairs = @proposed_pairs(proposal)
  is_stale = not pairs.is_empty() and rng.below(3) != 0
  if is_stale {
    @record(people, pairs[rng.below(pairs.size)].0, any_parts(edit rng), rng.below(6) != 0)
  }

  reply = people.finance.post("/returns", proposal.body)
  expect is_stale or reply.status() == 201

  var booked = List<Sent>()
  for at, (machine, unit) in pairs {
    contents = @contents(machine) else panic("it was ready")
    shown = Money.read(proposal.json_at("returns.{at}.parts_charge")) else panic("it's an amount")
    if not @may_book(machine, unit) or @leased[unit].charge_for(contents) > shown {
      expect reply.status() == 409 and reply.text_at("field") == "returns[{at}]"
      expect (reply.text_at("code") == "charge_rose") == @may_book(machine, unit)
      return
    }

    booked.push(Sent { id: 0, machine, unit, contents })
  }

  expect reply.status() == 201
  for at, sent in booked {
    @sent.push(Sent { ..sent, id: reply.int_at("returns.{at}.id") })
  }
}

fn Model.cancel(edit self, people: People, at: Int) {
  reply = people.technician.delete("/returns/{@sent[at].id}")
  if answered(reply, @sent[at].arrived is none) { _ = @sent.remove(at) }
}

fn Model.set_arrival(edit self, people: People, at: Int, is_lessor: Bool, day: Int) {
  reply = arrive(if is_lessor { people.lessor } else { people.finance }, @sent[at].id, date(day))
  is_allowed = may_date(is_lessor, @sent[at].arrived, day)
    and @could_arrive(@sent[at].machine, @sent[at].unit, day)
  if answered(reply, is_allowed) { @sent[at].arrived = day }
}

// Why a box would be set aside. Of the machines that we know, the lessor only hears of those that
// it's shown.
fn Model.box_code(self, serial: Str, day: Int) -> Text? {
  if @waiting(serial) is some(at) {
    (machine, unit) = (@sent[at].machine, @sent[at].unit)
    if day < @leased[machine].starts or day < @leased[unit].starts { return "before_lease_start" }
    return if @could_arrive(machine, unit, day) { none } else { "arrivals_out_of_order" }
  }

  latest = @sent.last_where(sent => @leased[sent.machine].serial == serial)
  if latest is some(sent) and sent.stands() {
    is_back_again = sent.is_accepted is not none and sent.arrived is some(before) and before < day
    return if is_back_again { "not_booked" } else { "already_arrived" }
  }

  shown = @sent.flat_map(sent => [sent.machine, sent.unit])
    + @bought.flat_map(bought => [bought.machine, bought.unit])
  if shown.any(at => @leased[at].serial == serial) { "not_booked" } else { "unknown_machine" }
}

fn Model.waiting(self, serial: Str) -> Int? {
  @sent.find_where(sent => @leased[sent.machine].serial == serial and sent.arrived is none)
}

fn Model.unload(edit self, people: People, edit rng: Rng) {
  labels: List<Text> = ["A", "B", "C", "D", "TYPO"]
  scans = List.filled_by(1 + rng.below(5), _ => labels[rng.below(labels.size)])
  day = 1 + rng.below(if rng.below(2) == 0 { 6 } else { 24 })  // Leases start by the 6th.
  receipt = send_truck(people.lessor, date(day), scans)

  var recorded = List<Text>(), set_aside = List<Text>()
  for place, serial in scans {
    if scans[..place].has(serial) { continue }
    if @box_code(serial, day) is some(code) {
      set_aside.push(json.object().put("serial", serial).put("code", code).finish())
      continue
    }

    at = @waiting(serial) else panic("it has no code")
    @sent[at].arrived = day
    recorded.push(people.lessor.get("/returns/{@sent[at].id}").body)
  }

  expect receipt.json_at("recorded") == "[{recorded.join(",")}]"
  expect receipt.json_at("set_aside") == "[{set_aside.join(",")}]"
}

fn may_date(is_lessor: Bool, recorded: Int?, day: Int) -> Bool {
  before = recorded else return is_lessor
  if is_lessor { day <= before } else { day >= before }
}

fn Model.withdraw(edit self, people: People, at: Int) {
  edit sent = @sent[at]
  reply = people.finance.delete("/returns/{sent.id}/arrival")
  if answered(reply, sent.arrived is not none and sent.is_accepted is none) { sent.arrived = none }
}

fn Model.inspect(edit self, people: People, at: Int, is_lessor: Bool, found: Parts) {
  edit sent = @sent[at]
  passes = sent.machine == sent.unit or found.covers(@leased[sent.unit].minimums)
  reply =
    send_finding(if is_lessor { people.lessor } else { people.finance }, sent.id, found.body())
  may_say = match sent.is_accepted {
    none => is_lessor and sent.arrived is not none
    some(false) => is_lessor and not passes
    some(true) => passes
      and if is_lessor { found.covers(sent.contents) } else { sent.contents.covers(found) }
  }

  if not answered(reply, may_say) { return }

  first_found = sent.first_found else found
  expect reply.json_at("first_found") == first_found.body()
  expect reply.text_at("status") == if passes { "accepted" } else { "rejected" }
  if sent.is_accepted is none {
    @leased[sent.machine].last_look = :by_lessor(sent.id)
    @leased[sent.machine].is_ready = false
  }

  sent.contents = found
  sent.first_found = first_found
  sent.is_accepted = passes
}

// Takes a step with one machine. It's usually the one that moves the machine along, so that a short
// run reaches rejections, second tries and new leases.
fn Model.take_step(edit self, people: People, edit rng: Rng) {
  machine = rng.below(@leased.size)
  if not @is_held(machine) {
    serial = copy @leased[machine].serial
    if @leased.find_last_where(leased => leased.serial == serial) == some(machine) {
      @lease_again(people, edit rng, serial)
    }

    return @change_a_return(people, edit rng)
  }

  // The lessor corrects a rejection, whatever has happened to the machine since.
  rejection = @sent.find_where(sent => sent.machine == machine and not sent.stands())
  if rejection is some(at) and rng.below(2) == 0 { @inspect(people, at, true, any_parts(edit rng)) }

  if rng.below(4) == 0 {
    return match rng.below(4) {
      0 => @record(people, machine, any_parts(edit rng), is_ready: rng.below(2) == 0)
      1 => @book(people, machine, rng.below(@leased.size))
      else => @change_a_return(people, edit rng)
    }
  }

  if @sent.find_where(sent => sent.stands() and sent.machine == machine) is some(at) {
    if @sent[at].arrived is none {
      // A drawn day is seldom between the two leases' starts, so the day before each is tried
      // first.
      for lease in [machine, @sent[at].unit] {
        @set_arrival(people, at, true, @leased[lease].starts - 1)
      }

      return @set_arrival(people, at, true, 1 + rng.below(24))
    }

    return @inspect(people, at, true, any_parts(edit rng))
  }

  units = List.filled_by(@leased.size, unit => unit).filter(unit => @may_book(machine, unit))
  if rng.choice(units) is some(unit) { return @book(people, machine, unit) }
  @record(people, machine, any_parts(edit rng), is_ready: true)
}

// Tries anything on any return, even one that was rejected.
fn Model.change_a_return(edit self, people: People, edit rng: Rng) {
  if @sent.is_empty() { return }
  at = rng.below(@sent.size)
  match rng.below(6) {
    0 => @cancel(people, at)
    1 => @withdraw(people, at)
    2 | 3 => @inspect(people, at, rng.below(2) == 0, any_parts(edit rng))
    else => @set_arrival(people, at, rng.below(2) == 0, 1 + rng.below(24))
  }
}

// Offers a machine that we hold for any unit, or tries anything on a buy-out, usually the latest.
fn Model.take_buyout_step(edit self, people: People, edit rng: Rng) {
  if @bought.is_empty() or rng.below(3) == 0 {
    (machine, unit) = (rng.below(@leased.size), rng.below(@leased.size))
    if not @is_held(machine) { return }
    price = Money(rng.below(900))
    reply = people.offer([(@leased[machine].serial, unit + 1, price)])
    if answered(reply, @may_offer(machine, unit)) {
      @bought.push(Bought { id: reply.int_at("buyouts.0.id"), machine, unit, price })
    }

    return
  }

  at = if rng.below(2) == 0 { @bought.size - 1 } else { rng.below(@bought.size) }
  (bought, is_lessor, day) = (copy @bought[at], rng.below(3) != 0, 1 + rng.below(24))
  client = if is_lessor { people.lessor } else { people.finance }
  if rng.below(4) == 0 {
    reply = client.delete("/buyouts/{bought.id}")
    if answered(reply, bought.ends is none) { _ = @bought.remove(at) }
    return
  }

  is_allowed =
    may_date(is_lessor, bought.ends, day) and @could_arrive(bought.machine, bought.unit, day)
  if answered(agree(client, bought.id, date(day)), is_allowed) { @bought[at].ends = day }
}

// ## What the studio is shown

fn Model.compare_records(self, people: People) {
  shown = people.technician.get("/machines")
  held = List.filled_by(@leased.size, machine => machine).filter(machine => @is_held(machine))
  expect shown.int_at("items.size") == held.size
  for at, machine in held {
    contents = @contents(machine).map(parts => parts.body()) else "null"
    expect shown.json_at("items.{at}.contents") == contents
    expect shown.json_at("items.{at}.is_ready") == json.encode(@leased[machine].is_ready)
    expect shown.json_at("items.{at}.buyout_id") == json.encode(@keeping(machine)?.id)
  }
}

// This asks nothing of the model, and knows a machine by its serial number alone.
fn expect_one_unit_for_each_arrival(people: People) {
  shown = people.finance.get("/returns")
  var last_arrivals = Map<Text, Text>()
  for at in 0..shown.int_at("items.size") {
    if shown.text_at("items.{at}.status") is "booked" | "rejected" { continue }
    (serial, day) = (shown.text_at("items.{at}.serial"), shown.text_at("items.{at}.arrived_on"))
    if last_arrivals.get(serial) is some(before) { expect before < day }
    last_arrivals[serial] = day
  }
}

fn amounts_at(reply: Reply, path: Str) -> Amounts { json.decode<Amounts>(reply.json_at(path)) }

fn Model.compare_statements(self, people: People, on: Int, detailed: Int) {
  statement = people.finance.get("/statement?on={date(on)}")
  expect statement.int_at("leases.size") == @leased.size
  var total = Amounts {}
  for unit in 0..@leased.size {
    var own = Amounts {}
    own.add_unit(self, unit, on)
    total.add_unit(self, unit, on)
    expect amounts_at(statement, "leases.{unit}") == own
  }

  expect amounts_at(statement, "total") == total

  details = people.finance.get("/leases/{detailed + 1}/statement?on={date(on)}")
  closing = @closing(detailed)
  expect details.int_at("units.size") == 1
  expect amounts_at(details, "units.0") == amounts_at(statement, "leases.{detailed}")
  expect amounts_at(details, "total") == amounts_at(details, "units.0")
  expect details.json_at("units.0.arrived_on")
    == json.encode(closing?.arrived.map(day => date(day)))
  expect details.json_at("units.0.buyout_id") == json.encode(@ending(detailed)?.id)
  expect details.json_at("units.0.ends_on")
    == json.encode(@ending(detailed)?.ends.map(day => date(day)))
  expect details.json_at("units.0.returned_serial")
    == json.encode(closing.map(sent => @leased[sent.machine].serial))
}

// The most overdue rent that any plan stops, with the machines from `machine` on.
fn Model.most_stopped(self, on: Int, machine: Int, closed: [Int]) -> Money {
  if machine == @leased.size { return 0 }
  var most = @most_stopped(on, machine + 1, closed)
  if @leased[machine].starts > on { return most }
  for unit, leased in @leased {
    if leased.due > on or closed.has(unit) or not @may_book(machine, unit) { continue }
    most = max(most, leased.overdue_rent + @most_stopped(on, machine + 1, closed + [unit]))
  }

  most
}

// The least overdue rent that's left, of the units from `unit` on, if every machine were ready.
fn Model.stranded_rent(self, unit: Int = 0, used: [Int] = []) -> Money {
  if unit == @leased.size { return 0 }
  if not @is_open(unit) { return @stranded_rent(unit + 1, used) }
  var least = @leased[unit].overdue_rent + @stranded_rent(unit + 1, used)
  for machine in 0..@leased.size {
    if used.has(machine) or not @would_do(machine, unit) { continue }
    least = min(least, @stranded_rent(unit + 1, used + [machine]))
  }

  least
}

fn Model.with_booked(self, machine: Int, unit: Int) -> Model {
  Model { ..self, sent: @sent + [Sent { id: 0, machine, unit, contents: @leased[unit].minimums }] }
}

// The machine and the unit of one of a proposal's items.
fn Model.pair_at(self, proposal: Reply, path: Str) -> (Int, Int) {
  serial = proposal.text_at("{path}.serial")
  machine = @leased.find_last_where(leased => leased.serial == serial) else panic("it's leased")
  (machine, proposal.int_at("{path}.unit_id") - 1)
}

fn Model.proposed_pairs(self, proposal: Reply) -> List<(Int, Int)> {
  List.filled_by(proposal.int_at("returns.size"), at => @pair_at(proposal, "returns.{at}"))
}

fn Model.compare_stranding(self, proposal: Reply) {
  var with_all = self, with_harmless = self
  for at in 0..proposal.int_at("returns.size") {
    (machine, unit) = @pair_at(proposal, "returns.{at}")
    tried = with_harmless.with_booked(machine, unit)
    strands = tried.stranded_rent() > with_harmless.stranded_rent()
    expect proposal.json_at("returns.{at}.strands") == json.encode(strands)
    if not strands { with_harmless = tried }
    with_all = with_all.with_booked(machine, unit)
  }

  expect proposal.json_at("stranded_daily_rent_before") == json.encode(@stranded_rent())
  expect proposal.json_at("stranded_daily_rent_after") == json.encode(with_all.stranded_rent())
  for at in 0..proposal.int_at("stranded.size") {
    (machine, unit) = @pair_at(proposal, "stranded.{at}")
    expect with_all.may_offer(machine, unit)
    with_all.bought.push(Bought { id: 0, machine, unit, price: 0 })
  }

  expect with_all.stranded_rent() == 0
}

// Whichever machines are sent, finance is told of each whose own unit would still be open.
fn Model.compare_own_units(self, proposal: Reply, on: Int) {
  pairs = @proposed_pairs(proposal)
  var after = self
  for (machine, unit) in pairs { after = after.with_booked(machine, unit) }
  for at, (machine, _) in pairs {
    expect proposal.json_at("returns.{at}.leaves_open")
      == if after.is_open(machine) { @shown_unit(machine, on) } else { "null" }
  }
}

fn Model.shown_unit(self, unit: Int, on: Int) -> Text {
  json.object()
    .put("unit_id", unit + 1)
    .put("original_serial", @leased[unit].serial)
    .put("reference", "L-{unit}")
    .put("line_id", unit + 1)
    .put("due_on", date(@leased[unit].due))
    .put("is_overdue", @leased[unit].due <= on)
    .put("overdue_daily_rent", @leased[unit].overdue_rent)
    .finish()
}

fn Model.compare_proposal(self, people: People, on: Int) {
  // Every lease is due within the usual 30 days, so odd days only look at what's overdue.
  proposal =
    people.finance.get("/proposal?on={date(on)}&within_days={if on % 2 == 0 { 30 } else { 0 }}")
  var stopped: Money = 0
  for at in 0..proposal.int_at("returns.size") {
    (machine, unit) = @pair_at(proposal, "returns.{at}")
    expect @may_book(machine, unit) and @leased[machine].starts <= on
    if @leased[unit].due <= on { stopped += @leased[unit].overdue_rent }
  }

  expect stopped == @most_stopped(on, 0, [])
  @compare_stranding(proposal)
  @compare_own_units(proposal, on)
}

test "after each step, the records, the statements and the proposal agree with a plain model" (
  seed: u64,
) {
  set_time_limit(5m)
  with_people(people => {
    var rng = random.new(seed), model = Model {}
    for serial in ["A", "B", "C", "D"] { model.enter(people, edit rng, serial) }
    for _ in 0..50 {
      model.take_step(people, edit rng)
      if rng.below(3) == 0 { model.take_buyout_step(people, edit rng) }
      if rng.below(4) == 0 { model.book_proposal(people, edit rng) }
      if rng.below(3) == 0 { model.unload(people, edit rng) }
      on = 1 + rng.below(28)
      expect_one_unit_for_each_arrival(people)
      model.compare_records(people)
      model.compare_statements(people, on, detailed: rng.below(model.leased.size))
      model.compare_proposal(people, on)
    }
  })
}
