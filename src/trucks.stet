// The lessor's dock records a whole truck's arrivals at once, by their serial numbers.
import error
import json { Json }
import time { Date }
import server/db { Tx }
import server/http
import server/row
import server/row_ids
import server/verbs { Verbs }
import ./access { Lessor }
import ./endings
import ./returns { Return, ShownReturn }
import ./rules/arrivals
import ./rules/trucks { Code, Label }
import ./serials { Serial }

pub fn add_routes(edit router: http.Router<Text>) {
  options = http.Options { max_body: 8 << 20 }
  router.with(options, group => group.change("POST /arrivals", record_truck))
}

const max_serials = 3_000

data Truck is Json { arrived_on: Date, serials: List<Serial> }
data Receipt is Json { recorded: List<ShownReturn>, set_aside: List<SetAside> }

data SetAside is Json { serial: Serial, code: Code }
SetAside is row_ids.Searchable { skip serial }  // It's from the request, and not from a row.

fn record_truck(lessor: Lessor, edit tx: Tx, truck: Truck) -> Receipt {
  (serials, day) = (Set.of(truck.serials).keys(), truck.arrived_on)
  error.check(1 <= serials.size <= max_serials, "a truck has 1 to {max_serials} serial numbers")
  now = row.required(tx.one<Moment>("select now()"))
  error.check(day <= arrivals.latest_date_at(now), "that's in the future")

  labels = read_labels(edit tx, serials)
  var arriving = List<Serial>(), set_aside = List<SetAside>()
  for serial in serials {
    match trucks.set_aside_code(labels.get(serial) else :unknown, day) {
      some(code) => set_aside.push(SetAside { serial, code })
      none => arriving.push(serial)
    }
  }

  tx.execute(access.record_arrivals(lessor, arriving, day))
  recorded = latest_returns(edit tx, arriving).map(sent => sent.shown_to(:lessor))
  Receipt { recorded, set_aside }
}

// A serial number that's unknown is left out.
fn read_labels(edit tx: Tx, serials: [Serial]) -> Map<Serial, Label> {
  var labels = Map.of(listed_among(edit tx, serials), serial => (serial, Label.listed))
  var booked = List<endings.Ending>()
  for sent in latest_returns(edit tx, serials) {
    match sent.status {
      :booked => booked.push(sent.ending())
      :arrived | :accepted => labels[sent.serial] = :arrived
      :rejected => {}
    }
  }

  for at, limits in endings.limits_of(edit tx, booked) {
    labels[booked[at].serial] = :booked(limits)
  }

  labels
}

// Returns those that the lessor is shown on a return or a buy-out, as its machine or as its unit's
// original. To admit to knowing any other would let the lessor list our stock.
fn listed_among(edit tx: Tx, serials: [Serial]) -> List<Serial> {
  tx.all<Serial>("""
    select machine.serial from {access.machines()}
    join {access.units()} on unit.machine_id = machine.id
    where machine.serial = any({serials})
      and (exists (select 1 from {access.returns()} where machine_id = machine.id or unit_id = unit.id)
        or exists (select 1 from {access.buyouts()} where machine_id = machine.id or unit_id = unit.id))
    """)
}

// Returns the latest return of each serial number that has any, in order. If one is booked, that's
// the latest, since it holds the only machine that can be booked under that number.
fn latest_returns(edit tx: Tx, serials: [Serial]) -> List<Return> {
  tx.all<Return>("""
    select sent.* from unnest({serials}::text[]) with ordinality scanned (serial, place)
    cross join lateral (
      select * from {returns.all()} sent where sent.serial = scanned.serial order by id desc limit 1
    ) sent
    order by scanned.place
    """)
}
