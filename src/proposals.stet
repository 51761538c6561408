// Proposes returns to finance. A proposal saves nothing, and can be sent as it is to be booked.
import error
import format { Flat }
import json { Json }
import sql { Row }
import time { Date }
import server/db
import server/http
import server/verbs { Verbs }
import ./access { Finance }
import ./machines { Machine }
import ./rules/money { Money, Price }
import ./rules/plan { OpenUnit, ReadyMachine, Source, Window }
import ./rules/swaps { UnitId }
import ./serials { Serial }
import ./units { Unit }

// A plan usually takes a few seconds or less, but the hardest takes over a minute.
const options = http.Options { time_limit: 5m }

pub fn add_routes(edit router: http.Router<Text>) {
  router.with(options, group => group.read("GET /proposal", propose))
}

type Days = Int where it >= 0
data Wanted is http.Query { on: Date? = none, within_days: Days = 30 }

data Proposal is Json {
  on: Date,
  due_by: Date,
  overdue_daily_rent_stopped: Money,
  overdue_daily_rent_left: Money,
  parts_charge: Money,
  returns: List<ProposedReturn>,
  left_open: List<DueUnit>,
}

data ProposedReturn { serial: Serial, source: Source, parts_charge: Money, unit: Flat<DueUnit> }

data DueUnit {
  unit_id: UnitId,
  original_serial: Serial,
  reference: Text,
  line_id: Int,
  due_on: Date,
  is_overdue: Bool,
  overdue_daily_rent: Price,
}

// `starts_on` is that of the machine's own lease, whose unit may have been closed already.
data Ready is Row { machine: Machine, starts_on: Date }

fn propose(_: Finance, request: http.Request, wanted: Wanted) -> Proposal {
  on = wanted.on else time.date(Clock.now())
  due_by = error.check_field("within_days", on.plus_days(wanted.within_days), "is too many")
  (open, ready) = db.snapshot(
    tx => (
      tx.all<Unit>("""
        select * from {units.all().where("return_id is null and buyout_id is null")} order by id
        """),
      tx.all<Ready>("""
        select ready.*, own_unit.starts_on
        from {machines.all().where("is_ready and return_id is null and buyout_id is null")} ready
        join {units.all()} own_unit on own_unit.id = ready.unit_id
        order by ready.id
        """),
    )
  )

  request.compute(() => proposal_for(open, ready, Window { on, due_by }))
}

fn proposal_for(open: [Unit], ready: [Ready], window: Window) -> Proposal {
  open_units = open.map(unit => OpenUnit {
    unit: unit.for_swaps(),
    rent: unit.schedule(),
    part_prices: unit.part_prices.value,
  })

  ready_machines = ready.filter_map(each => ReadyMachine {
    machine: try each.machine.if_ready(),
    starts_on: each.starts_on,
  })

  chosen = plan.make(open_units, ready_machines, window)

  serials = Map.of(ready, each => (each.machine.id, each.machine.serial))
  shown = Map.of(open, unit => (unit.id, show(unit, window.on)))
  proposed = chosen.matches.map(each => ProposedReturn {
    serial: serials.get(each.pairing.machine.id) else panic("the plan was given this machine"),
    source: each.source,
    parts_charge: each.parts_charge,
    unit: Flat(shown.get(each.pairing.unit.id) else panic("the plan was given this unit")),
  })

  left_open = chosen.left_open.map(id => shown.get(id) else panic("the plan was given this unit"))

  Proposal {
    on: window.on,
    due_by: window.due_by,
    overdue_daily_rent_stopped: proposed.sum(each => each.unit.value.overdue_rent_running()),
    overdue_daily_rent_left: left_open.sum(unit => unit.overdue_rent_running()),
    parts_charge: proposed.sum(each => each.parts_charge),
    returns: proposed,
    left_open,
  }
}

fn show(unit: Unit, on: Date) -> DueUnit {
  DueUnit {
    unit_id: unit.id,
    original_serial: unit.original_serial,
    reference: unit.reference,
    line_id: unit.line_id,
    due_on: unit.due_on,
    is_overdue: unit.schedule().is_overdue(on),
    overdue_daily_rent: unit.overdue_daily_rent,
  }
}

fn DueUnit.overdue_rent_running(self) -> Money {
  if @is_overdue { @overdue_daily_rent } else { 0 }
}
