// Proposes returns to finance. A proposal saves nothing, and can be sent as it is to be booked.
import error
import format { Flat }
import json { Json }
import sql { Row }
import time { Date }
import server/db
import server/http
import server/verbs { Verbs }
import ./access { Finance }
import ./machines { Machine }
import ./rules/money { Money, Price }
import ./rules/plan { OpenUnit, Plan, ReadyMachine, Source, Window }
import ./rules/stranding { Outlook }
import ./rules/swaps { MachineId, UnitId }
import ./serials { Serial }
import ./units { Unit }

// A plan usually takes a few seconds or less, but the hardest takes over a minute.
const options = http.Options { time_limit: 5m }

pub fn add_routes(edit router: http.Router<Text>) {
  router.with(options, group => group.read("GET /proposal", propose))
}

type Days = Int where it >= 0
data Horizon is http.Query { on: Date? = none, within_days: Days = 30 }

data Proposal is Json {
  on: Date,
  due_by: Date,
  overdue_daily_rent_stopped: Money,
  overdue_daily_rent_left: Money,
  parts_charge: Money,
  stranded_daily_rent_before: Money,
  stranded_daily_rent_after: Money,
  returns: List<ProposedReturn>,
  left_open: List<ShownUnit>,
  stranded: List<StrandedUnit>,
}

data ProposedReturn {
  serial: Serial,
  source: Source,
  parts_charge: Money,
  strands: Bool,
  unit: Flat<ShownUnit>,
  leaves_open: ShownUnit?,  // The machine's own unit, if it would still be open.
}

ProposedReturn is Json { writes_null = true }

// `serial` is that of a machine that's left over, which could be offered for it in a buy-out.
data StrandedUnit { serial: Serial, unit: Flat<ShownUnit> }

data ShownUnit {
  unit_id: UnitId,
  original_serial: Serial,
  reference: Text,
  line_id: Int,
  due_on: Date,
  is_overdue: Bool,
  overdue_daily_rent: Price,
}

// A machine that's on no return or buy-out. `starts_on` is that of its own lease, whose unit may
// have been closed already.
data Free is Row { machine: Machine, starts_on: Date }

fn propose(_: Finance, request: http.Request, horizon: Horizon) -> Proposal {
  on = horizon.on else time.date(Clock.now())
  due_by = error.check_field("within_days", on.plus_days(horizon.within_days), "is too many")
  (open, free) = db.snapshot(
    tx => (
      tx.all<Unit>("""
        select * from {units.all().where("return_id is null and buyout_id is null")} order by id
        """),
      tx.all<Free>("""
        select free.*, own_unit.starts_on
        from {machines.all().where("return_id is null and buyout_id is null")} free
        join {units.all()} own_unit on own_unit.id = free.unit_id
        order by free.id
        """),
    )
  )

  window = Window { on, due_by }
  request.compute(() => advise(open, free, window).proposal(Legend(open, free, on), window))
}

// ## Asking the rules

// `own_units_left` and the outlook's `strands` have an item for each of the plan's matches.
data Advice { chosen: Plan, own_units_left: List<UnitId?>, outlook: Outlook }

// The plan only sends machines that are ready, but any that's free can save a unit from stranding.
fn advise(open: [Unit], free: [Free], window: Window) -> Advice {
  open_units = open.map(as_open_unit)
  chosen = plan.make(open_units, free.filter_map(each => each.if_ready()), window)
  outlook = stranding.assess(
    open_units,
    free.map(each => each.machine.presumed()),
    chosen.matches.map(each => each.pairing),
  )

  Advice { own_units_left: chosen.own_units_left(open_units), chosen, outlook }
}

fn as_open_unit(unit: Unit) -> OpenUnit {
  OpenUnit { unit: unit.for_swaps(), rent: unit.schedule(), part_prices: unit.part_prices.value }
}

fn Free.if_ready(self) -> ReadyMachine? {
  ReadyMachine { machine: try @machine.if_ready(), starts_on: @starts_on }
}

// ## Showing their advice

fn Advice.proposal(self, legend: Legend, window: Window) -> Proposal {
  proposed = @proposed_returns(legend)
  left_open = @chosen.left_open.map(id => legend.unit(id))
  Proposal {
    on: window.on,
    due_by: window.due_by,
    overdue_daily_rent_stopped: proposed.sum(each => each.unit.value.overdue_rent_running()),
    overdue_daily_rent_left: left_open.sum(unit => unit.overdue_rent_running()),
    parts_charge: proposed.sum(each => each.parts_charge),
    stranded_daily_rent_before: @outlook.rent_before,
    stranded_daily_rent_after: @outlook.rent_after,
    returns: proposed,
    left_open,
    stranded: @stranded_units(legend),
  }
}

fn Advice.proposed_returns(self, legend: Legend) -> List<ProposedReturn> {
  List.filled_by(@chosen.matches.size, at => {
    each = @chosen.matches[at]
    ProposedReturn {
      serial: legend.serial(each.pairing.machine.id),
      source: each.source,
      parts_charge: each.parts_charge,
      strands: @outlook.strands[at],
      unit: Flat(legend.unit(each.pairing.unit.id)),
      leaves_open: @own_units_left[at].map(id => legend.unit(id)),
    }
  })
}

fn Advice.stranded_units(self, legend: Legend) -> List<StrandedUnit> {
  @outlook.stranded.map(each => StrandedUnit {
    serial: legend.serial(each.machine.id),
    unit: Flat(legend.unit(each.unit.id)),
  })
}

// How each machine and unit is shown. The rules only know them by their ids.
data Legend { serials: Map<MachineId, Serial>, units: Map<UnitId, ShownUnit> }

fn Legend.new(open: [Unit], free: [Free], on: Date) -> Legend {
  Legend {
    serials: Map.of(free, each => (each.machine.id, each.machine.serial)),
    units: Map.of(open, unit => (unit.id, show(unit, on))),
  }
}

fn Legend.serial(self, id: MachineId) -> Serial {
  @serials.get(id) else panic("the rules were given this machine")
}

fn Legend.unit(self, id: UnitId) -> ShownUnit {
  @units.get(id) else panic("the rules were given this unit")
}

fn show(unit: Unit, on: Date) -> ShownUnit {
  ShownUnit {
    unit_id: unit.id,
    original_serial: unit.original_serial,
    reference: unit.reference,
    line_id: unit.line_id,
    due_on: unit.due_on,
    is_overdue: unit.schedule().is_overdue(on),
    overdue_daily_rent: unit.overdue_daily_rent,
  }
}

fn ShownUnit.overdue_rent_running(self) -> Money {
  if @is_overdue { @overdue_daily_rent } else { 0 }
}
