// A buy-out ends one unit at a price, and the studio keeps one machine. Finance offers it, and
// the lessor agrees.
import error
import json { Json }
import sql { Row }
import time { Date }
import server/db { Page, Tx }
import server/http { Created }
import server/owned
import server/row_ids { Id }
import server/verbs { Verbs }
import ./access { Buyouts, Finance, FinanceOrLessor, Offerable }
import ./endings { Ending }
import ./holds
import ./machines { Machine }
import ./rules/money { Price }
import ./rules/swaps { MachineId, UnitId }
import ./serials { Serial }
import ./units { Unit }
import ./rules/sides { Side }

pub fn add_routes(edit router: http.Router<Text>) {
  // Other fields are ignored, so that a proposal's stranded units only need their prices added.
  options = http.Options { max_body: 8 << 20, ignores_unknown_names: true }
  router.with(options, group => group.change("POST /buyouts", offer))
  router.read("GET /buyouts", list_buyouts)
  router.read("GET /buyouts/:id", show_buyout)
  router.change("DELETE /buyouts/:id", delete_offer)
  router.change("PUT /buyouts/:id/agreement", record_agreement)
}

type Status = offered | agreed
Status is Json
Status is Row

// This isn't Json, so a reply has to go through `shown_to`.
data Buyout is Row {
  id: Id<Buyouts>,
  status: Status,
  machine_id: MachineId,
  serial: Serial,
  unit_id: UnitId,
  original_serial: Serial,
  reference: Text,
  price: Price,
  ends_on: Date?,
}

data ShownBuyout {
  id: Id<Buyouts>,
  status: Status,
  serial: Serial,
  unit_id: UnitId??,  // If this is none, it's left out.
  original_serial: Serial,
  reference: Text,
  price: Price,
  ends_on: Date?,
}

ShownBuyout is Json { writes_null = true }

// Our ids count the machines that we've entered, so the lessor only gets serial numbers.
fn Buyout.shown_to(self, side: Side) -> ShownBuyout {
  ShownBuyout {
    id: @id,
    status: @status,
    serial: @serial,
    unit_id: if side is :studio { some(some(@unit_id)) } else { none },
    original_serial: @original_serial,
    reference: @reference,
    price: @price,
    ends_on: @ends_on,
  }
}

fn all() -> sql.Rows<Buyout> {
  """
    select buyout.*, case when buyout.ends_on is null then 'offered' else 'agreed' end as status,
      machine.serial, units.original_serial, units.reference
    from {access.buyouts()}
    join {access.machines()} on machine.id = buyout.machine_id
    join {units.all()} units on units.id = buyout.unit_id
    """
}

fn find(edit tx: Tx, id: Int) -> Buyout { error.found(tx.find<Buyout>(all(), id)) }

data Offer { serial: Serial, unit_id: UnitId, price: Price }

Offer is holds.Named {
  fn serial(self) -> Serial { @serial }
  fn unit_id(self) -> UnitId { @unit_id }
}

data Offers is Json { buyouts: List<Offer> }
data Offered is Json { buyouts: List<ShownBuyout> }

fn offer(finance: Finance, edit tx: Tx, offers: Offers) -> Created<Offered> {
  offerable = holds.pair_all(edit tx, offers.buyouts, "buyouts", pair)
  access.offer_buyouts(finance, edit tx, offerable)

  unit_ids = offers.buyouts.map(each => each.unit_id)
  rows = all().where("unit_id = any({unit_ids})")
  offered = tx.all<Buyout>("select * from {rows} order by id")
  Created(Offered { buyouts: offered.map(buyout => buyout.shown_to(:studio)) })
}

fn pair(item: Offer, machine: Machine, unit: Unit) -> Offerable {
  purchase = swaps.purchase(machine.presumed(), unit.for_swaps()) catch reason {
    fail holds.explain(reason)
  }

  Offerable { purchase, price: item.price }
}

data Filter is http.Query { status: Status? = none }

fn list_buyouts(
  caller: FinanceOrLessor,
  filter: Filter,
  paging: owned.Wanted<500>,
) -> Page<ShownBuyout> {
  var rows = all()
  if filter.status is some(status) { rows = rows.where("status = {status}") }
  page = db.page<Buyout>(rows, "id", paging.page())
  Page { items: page.items.map(buyout => buyout.shown_to(caller.side)), next: page.next }
}

fn show_buyout(caller: FinanceOrLessor, id: Int) -> ShownBuyout {
  error.found(db.find<Buyout>(all(), id)).shown_to(caller.side)
}

fn delete_offer(caller: FinanceOrLessor, edit tx: Tx, id: Int) {
  if find(edit tx, id).status is :agreed {
    fail error.conflict("the lessor has agreed to it", code: "already_agreed")
  }

  tx.must_change(access.delete_offer(caller, id))
}

data Agreement is Json { ends_on: Date }

// It may be sent again to correct the date.
fn record_agreement(
  caller: FinanceOrLessor,
  edit tx: Tx,
  id: Int,
  agreement: Agreement,
) -> ShownBuyout {
  buyout = find(edit tx, id)
  ending = Ending {
    machine_id: buyout.machine_id,
    serial: buyout.serial,
    unit_id: buyout.unit_id,
    recorded: buyout.ends_on,
    inspected_at: none,
  }

  ending.check_date(edit tx, caller.side, agreement.ends_on)
  if buyout.ends_on is none {
    tx.must_change(access.release_machine(caller, buyout.machine_id))
  }

  tx.must_change(access.record_agreement(caller, id, agreement.ends_on))
  find(edit tx, id).shown_to(caller.side)
}
