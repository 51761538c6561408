// A plain model of a studio. It's written from README.md and NOTES.md, and calls nothing in rules/.
// A day is one in February 2027. A unit, its original machine and its lease share a position, which
// is one less than their ids.
import json { Json }
import server/scenarios { Reply }
import ../rules/money { Money }
import ../scenes { tower }

pub data Parts { memory_gb: Int, graphics_gb: Int }

// Someone looked inside a machine. An inspection is known by its return's id.
pub type Look = by_technician(Parts) | by_lessor(Int)

pub data Leased {
  serial: Text,
  is_swappable: Bool,
  starts: Int,
  due: Int,
  minimums: Parts,
  rent: Money,
  overdue_rent: Money,
  memory_price: Money,
  card_price: Money,
  last_look: Look? = none,
  is_ready: Bool = false,
}

pub data Sent {
  id: Int,
  machine: Int,
  unit: Int,
  contents: Parts,  // As it was booked, and then as it was found.
  first_found: Parts? = none,
  arrived: Int? = none,
  is_accepted: Bool? = none,
}

pub data Bought { id: Int, machine: Int, unit: Int, price: Money, ends: Int? = none }

pub data Model { leased: List<Leased> = [], sent: List<Sent> = [], bought: List<Bought> = [] }

// ## Machines and units

pub fn Parts.covers(self, minimums: Parts) -> Bool {
  @memory_gb >= minimums.memory_gb and @graphics_gb >= minimums.graphics_gb
}

pub fn Leased.charge_for(self, contents: Parts) -> Money {
  card = if contents.graphics_gb < @minimums.graphics_gb { @card_price } else { Money(0) }
  card + @memory_price * max(@minimums.memory_gb - contents.memory_gb, 0)
}

pub fn Sent.stands(self) -> Bool { @is_accepted != some(false) }

pub fn Model.closing(self, unit: Int) -> Sent? {
  @sent.first_where(sent => sent.stands() and sent.unit == unit)
}

fn Model.leaving(self, machine: Int) -> Sent? {
  @sent.first_where(sent => sent.stands() and sent.machine == machine)
}

pub fn Model.buying_out(self, unit: Int) -> Bought? {
  @bought.first_where(bought => bought.unit == unit)
}

pub fn Model.keeping(self, machine: Int) -> Bought? {
  @bought.first_where(bought => bought.machine == machine)
}

pub fn Model.is_open(self, unit: Int) -> Bool {
  @closing(unit) is none and @buying_out(unit) is none
}

pub fn Model.is_free(self, machine: Int) -> Bool {
  @leaving(machine) is none and @keeping(machine) is none
}

pub fn Model.is_held(self, machine: Int) -> Bool {
  @leaving(machine)?.is_accepted != some(true) and @keeping(machine)?.ends is none
}

// A machine contains what the last person to look inside it now says that they found.
pub fn Model.contents(self, machine: Int) -> Parts? {
  match try @leased[machine].last_look {
    :by_technician(parts) => parts
    :by_lessor(id) => @sent.first_where(sent => sent.id == id)?.contents
  }
}

pub fn Model.may_offer(self, machine: Int, unit: Int) -> Bool {
  @is_free(machine)
    and @is_open(unit)
    and (machine == unit or (@leased[machine].is_swappable and @leased[unit].is_swappable))
}

// Whether it could be booked, if it were ready.
fn Model.would_do(self, machine: Int, unit: Int) -> Bool {
  contents = @contents(machine) else @leased[machine].minimums
  @may_offer(machine, unit) and (machine == unit or contents.covers(@leased[unit].minimums))
}

pub fn Model.may_book(self, machine: Int, unit: Int) -> Bool {
  @leased[machine].is_ready and @would_do(machine, unit)
}

// ## Dates and trucks

pub fn may_date(is_lessor: Bool, recorded: Int?, day: Int) -> Bool {
  before = recorded else return is_lessor
  if is_lessor { day <= before } else { day >= before }
}

pub fn Model.could_arrive(self, machine: Int, unit: Int, day: Int) -> Bool {
  arrivals = @sent.map(sent => (sent.machine, sent.arrived))
    + @bought.map(bought => (bought.machine, bought.ends))
  for (other, recorded) in arrivals {
    if @leased[other].serial != @leased[machine].serial { continue }
    arrived = recorded else continue
    if other < machine and day <= arrived { return false }
    if other > machine and day >= arrived { return false }
  }

  day >= @leased[unit].starts and day >= @leased[machine].starts
}

// Why a box would be set aside. Of the machines that we know, the lessor only hears of those that
// it's shown.
pub fn Model.box_code(self, serial: Str, day: Int) -> Text? {
  if @waiting(serial) is some(at) {
    (machine, unit) = (@sent[at].machine, @sent[at].unit)
    if day < @leased[machine].starts or day < @leased[unit].starts { return "before_lease_start" }
    return if @could_arrive(machine, unit, day) { none } else { "arrivals_out_of_order" }
  }

  latest = @sent.last_where(sent => @leased[sent.machine].serial == serial)
  if latest is some(sent) and sent.stands() {
    is_back_again = sent.is_accepted is not none and sent.arrived is some(before) and before < day
    return if is_back_again { "not_booked" } else { "already_arrived" }
  }

  shown = @sent.flat_map(sent => [sent.machine, sent.unit])
    + @bought.flat_map(bought => [bought.machine, bought.unit])
  if shown.any(at => @leased[at].serial == serial) { "not_booked" } else { "unknown_machine" }
}

pub fn Model.waiting(self, serial: Str) -> Int? {
  @sent.find_where(sent => @leased[sent.machine].serial == serial and sent.arrived is none)
}

// ## Statements

pub data Amounts is Json {
  units_out: Int = 0,
  daily_rent: Money = 0,
  remaining_rent: Money = 0,
  overdue_rent: Money = 0,
  expected_parts_charge: Money = 0,
  inspected_parts_charge: Money = 0,
  offered_buyout_price: Money = 0,
  agreed_buyout_price: Money = 0,
}

// Adds a unit's figures, by walking through the calendar.
pub fn Amounts.add_unit(edit self, model: Model, unit: Int, on: Int) {
  (leased, closing) = (model.leased[unit], model.closing(unit))
  stop = closing?.arrived else model.buying_out(unit)?.ends else 29
  if on < stop { @units_out += 1 }
  for day in leased.starts..stop {
    rate = if day < leased.due { leased.rent } else { leased.overdue_rent }
    if day == on { @daily_rent += rate }
    if on <= day < leased.due { @remaining_rent += rate }
    if leased.due <= day < on { @overdue_rent += rate }
  }

  if model.buying_out(unit) is some(bought) {
    if bought.ends is none {
      @offered_buyout_price += bought.price
    } else {
      @agreed_buyout_price += bought.price
    }

    return
  }

  at_home = if model.is_free(unit) { model.contents(unit) } else { none }
  contents = closing?.contents else at_home else return
  charge = leased.charge_for(contents)
  if closing?.is_accepted == some(true) {
    @inspected_parts_charge += charge
  } else {
    @expected_parts_charge += charge
  }
}

// ## Proposals

// The most overdue rent that any plan stops, with the machines from `machine` on.
pub fn Model.most_stopped(self, on: Int, machine: Int, closed: [Int]) -> Money {
  if machine == @leased.size { return 0 }
  var most = @most_stopped(on, machine + 1, closed)
  if @leased[machine].starts > on { return most }
  for unit, leased in @leased {
    if leased.due > on or closed.has(unit) or not @may_book(machine, unit) { continue }
    most = max(most, leased.overdue_rent + @most_stopped(on, machine + 1, closed + [unit]))
  }

  most
}

// The least overdue rent that's left, of the units from `unit` on, if every machine were ready.
pub fn Model.stranded_rent(self, unit: Int = 0, used: [Int] = []) -> Money {
  if unit == @leased.size { return 0 }
  if not @is_open(unit) { return @stranded_rent(unit + 1, used) }
  var least = @leased[unit].overdue_rent + @stranded_rent(unit + 1, used)
  for machine in 0..@leased.size {
    if used.has(machine) or not @would_do(machine, unit) { continue }
    least = min(least, @stranded_rent(unit + 1, used + [machine]))
  }

  least
}

pub fn Model.with_booked(self, machine: Int, unit: Int) -> Model {
  Model { ..self, sent: @sent + [Sent { id: 0, machine, unit, contents: @leased[unit].minimums }] }
}

// ## How the API spells these

pub fn date(day: Int) -> Text {
  if day == 0 { "2027-01-31" } else { "2027-02-{day.zero_pad(2)}" }
}

pub fn Parts.body(self) -> Text { tower(@memory_gb, @graphics_gb) }

// The machine and the unit of one of a proposal's items.
pub fn Model.pair_at(self, proposal: Reply, path: Str) -> (Int, Int) {
  serial = proposal.text_at("{path}.serial")
  machine = @leased.find_last_where(leased => leased.serial == serial) else panic("it's leased")
  (machine, proposal.int_at("{path}.unit_id") - 1)
}

pub fn Model.proposed_pairs(self, proposal: Reply) -> List<(Int, Int)> {
  List.filled_by(proposal.int_at("returns.size"), at => @pair_at(proposal, "returns.{at}"))
}
