// Compares what the studio is shown with what the model says.
import json
import random { Rng }
import server/scenarios { Reply }
import ../rules/money { Money }
import ../scenes { People }
import ./studio { Amounts, Bought, Model, date }

// The day is drawn, and so is the lease whose own statement is read.
pub fn expect_agreement(model: Model, people: People, edit rng: Rng) {
  on = 1 + rng.below(28)
  expect_one_unit_for_each_arrival(people)
  model.compare_records(people)
  model.compare_statements(people, on, detailed: rng.below(model.leased.size))
  model.compare_proposal(people, on)
}

fn Model.compare_records(self, people: People) {
  shown = people.technician.get("/machines")
  held = List.filled_by(@leased.size, machine => machine).filter(machine => @is_held(machine))
  expect shown.int_at("items.size") == held.size
  for at, machine in held {
    contents = @contents(machine).map(parts => parts.body()) else "null"
    expect shown.json_at("items.{at}.contents") == contents
    expect shown.json_at("items.{at}.is_ready") == json.encode(@leased[machine].is_ready)
    expect shown.json_at("items.{at}.buyout_id") == json.encode(@keeping(machine)?.id)
  }
}

// This asks nothing of the model, and knows a machine by its serial number alone.
fn expect_one_unit_for_each_arrival(people: People) {
  shown = people.finance.get("/returns")
  var last_arrivals = Map<Text, Text>()
  for at in 0..shown.int_at("items.size") {
    if shown.text_at("items.{at}.status") is "booked" | "rejected" { continue }
    (serial, day) = (shown.text_at("items.{at}.serial"), shown.text_at("items.{at}.arrived_on"))
    if last_arrivals.get(serial) is some(before) { expect before < day }
    last_arrivals[serial] = day
  }
}

fn amounts_at(reply: Reply, path: Str) -> Amounts { json.decode<Amounts>(reply.json_at(path)) }

fn Model.compare_statements(self, people: People, on: Int, detailed: Int) {
  statement = people.finance.get("/statement?on={date(on)}")
  expect statement.int_at("leases.size") == @leased.size
  var total = Amounts {}
  for unit in 0..@leased.size {
    var own = Amounts {}
    own.add_unit(self, unit, on)
    total.add_unit(self, unit, on)
    expect amounts_at(statement, "leases.{unit}") == own
  }

  expect amounts_at(statement, "total") == total

  details = people.finance.get("/leases/{detailed + 1}/statement?on={date(on)}")
  closing = @closing(detailed)
  expect details.int_at("units.size") == 1
  expect amounts_at(details, "units.0") == amounts_at(statement, "leases.{detailed}")
  expect amounts_at(details, "total") == amounts_at(details, "units.0")
  expect details.json_at("units.0.arrived_on")
    == json.encode(closing?.arrived.map(day => date(day)))
  expect details.json_at("units.0.buyout_id") == json.encode(@buying_out(detailed)?.id)
  expect details.json_at("units.0.ends_on")
    == json.encode(@buying_out(detailed)?.ends.map(day => date(day)))
  expect details.json_at("units.0.returned_serial")
    == json.encode(closing.map(sent => @leased[sent.machine].serial))
}

fn Model.compare_stranding(self, proposal: Reply) {
  var with_all = self, with_harmless = self
  for at in 0..proposal.int_at("returns.size") {
    (machine, unit) = @pair_at(proposal, "returns.{at}")
    tried = with_harmless.with_booked(machine, unit)
    strands = tried.stranded_rent() > with_harmless.stranded_rent()
    expect proposal.json_at("returns.{at}.strands") == json.encode(strands)
    if not strands { with_harmless = tried }
    with_all = with_all.with_booked(machine, unit)
  }

  expect proposal.json_at("stranded_daily_rent_before") == json.encode(@stranded_rent())
  expect proposal.json_at("stranded_daily_rent_after") == json.encode(with_all.stranded_rent())
  for at in 0..proposal.int_at("stranded.size") {
    (machine, unit) = @pair_at(proposal, "stranded.{at}")
    expect with_all.may_offer(machine, unit)
    with_all.bought.push(Bought { id: 0, machine, unit, price: 0 })
  }

  expect with_all.stranded_rent() == 0
}

// Whichever machines are sent, finance is told of each whose own unit would still be open.
fn Model.compare_own_units(self, proposal: Reply, on: Int) {
  pairs = @proposed_pairs(proposal)
  var after = self
  for (machine, unit) in pairs { after = after.with_booked(machine, unit) }
  for at, (machine, _) in pairs {
    expect proposal.json_at("returns.{at}.leaves_open")
      == if after.is_open(machine) { @shown_unit(machine, on) } else { "null" }
  }
}

fn Model.shown_unit(self, unit: Int, on: Int) -> Text {
  json.object()
    .put("unit_id", unit + 1)
    .put("original_serial", @leased[unit].serial)
    .put("reference", "L-{unit}")
    .put("line_id", unit + 1)
    .put("due_on", date(@leased[unit].due))
    .put("is_overdue", @leased[unit].due <= on)
    .put("overdue_daily_rent", @leased[unit].overdue_rent)
    .finish()
}

fn Model.compare_proposal(self, people: People, on: Int) {
  // Every lease is due within the usual 30 days, so odd days only look at what's overdue.
  proposal =
    people.finance.get("/proposal?on={date(on)}&within_days={if on % 2 == 0 { 30 } else { 0 }}")
  var stopped: Money = 0
  for at in 0..proposal.int_at("returns.size") {
    (machine, unit) = @pair_at(proposal, "returns.{at}")
    expect @may_book(machine, unit) and @leased[machine].starts <= on
    if @leased[unit].due <= on { stopped += @leased[unit].overdue_rent }
  }

  expect stopped == @most_stopped(on, 0, [])
  @compare_stranding(proposal)
  @compare_own_units(proposal, on)
}
