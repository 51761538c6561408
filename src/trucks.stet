// The lessor's dock records a whole truck's arrivals at once, by their serial numbers.
import error
import json { Json }
import time { Date }
import server/db { Tx }
import server/http
import server/row
import server/row_ids { Id }
import server/verbs { Verbs }
import ./access { Lessor, Returns }
import ./endings
import ./returns { Return, ShownReturn }
import ./rules/ending_dates
import ./rules/trucks { Code, Label }
import ./serials { Serial }

pub fn add_routes(edit router: http.Router<Text>) {
  options = http.Options { max_body: 1 << 20 }  // A full truck is at most about 200 KB.
  router.with(options, group => group.change("POST /arrivals", record_truck))
}

const max_serials = 3_000

data Truck is Json { arrived_on: Date, serials: List<Serial> }
data Receipt is Json { recorded: List<ShownReturn>, set_aside: List<SetAside> }

data SetAside is Json { serial: Serial, code: Code }
SetAside is row_ids.Searchable { skip serial }  // It's from the request, and not from a row.

fn record_truck(lessor: Lessor, edit tx: Tx, truck: Truck) -> Receipt {
  (serials, day) = (Set.of(truck.serials).keys(), truck.arrived_on)
  error.check(1 <= serials.size <= max_serials, "a truck has 1 to {max_serials} serial numbers")
  now = row.required(tx.one<Moment>("select now()"))
  error.check(day <= ending_dates.latest_date_at(now), "that's in the future")

  latest = latest_returns(edit tx, serials)
  labels = read_labels(edit tx, serials, latest)
  var arriving = List<Id<Returns>>(), set_aside = List<SetAside>()
  for serial in serials {
    match trucks.set_aside_code(labels.get(serial) else :unknown, day) {
      some(code) => set_aside.push(SetAside { serial, code })
      none => arriving.push((latest.get(serial) else panic("it's booked")).id)
    }
  }

  tx.execute(access.record_arrivals(lessor, arriving, day))
  recorded = tx.all<Return>("""
    select * from {returns.all().where("id = any({arriving})")}
    order by array_position({arriving}::bigint[], id)
    """)
  Receipt { recorded: recorded.map(sent => sent.shown_to(:lessor)), set_aside }
}

// If a serial number has a booked return, that's its latest, since it holds the only machine that
// can be booked under that number.
fn latest_returns(edit tx: Tx, serials: [Serial]) -> Map<Serial, Return> {
  rows = returns.all().where("serial = any({serials})")
  latest = tx.all<Return>("select distinct on (serial) * from {rows} order by serial, id desc")
  Map.of(latest, sent => (sent.serial, sent))
}

// A serial number that's unknown is left out.
fn read_labels(edit tx: Tx, serials: [Serial], latest: Map<Serial, Return>) -> Map<Serial, Label> {
  unsent = serials.filter(serial => not latest.has(serial))
  var labels = Map.of(listed_among(edit tx, unsent), serial => (serial, Label.listed))
  var booked = List<endings.Ending>()
  for serial, sent in latest {
    match sent.status {
      :booked => booked.push(sent.ending())
      :arrived => labels[serial] = :arrived
      :accepted =>
        labels[serial] = :accepted(sent.arrived_on else panic("a constraint says that it's dated"))
      :rejected => labels[serial] = :listed
    }
  }

  for at, limits in endings.limits_of(edit tx, booked) {
    labels[booked[at].serial] = :booked(limits)
  }

  labels
}

// Of machines that have no return, the lessor is shown those that are on a buy-out, and those whose
// unit has a return or a buy-out. To admit to knowing any other would let it list our stock.
fn listed_among(edit tx: Tx, unsent: [Serial]) -> List<Serial> {
  tx.all<Serial>("""
    select machine.serial from {access.machines()}
    join {access.units()} on unit.machine_id = machine.id
    where machine.serial = any({unsent})
      and (exists (select 1 from {access.buyouts()} where machine_id = machine.id)
        or exists (select 1 from {access.buyouts()} where unit_id = unit.id)
        or exists (select 1 from {access.returns()} where unit_id = unit.id))
    """)
}
