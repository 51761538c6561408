// Who is calling, and which tables they may write. A statement takes each table from one of these
// functions, so a handler can't write to one without the caller that the function asks for.

import error
import json { AsText, Json }
import keys
import sql { Row }
import time { Date }
import server/auth
import server/db { Tx }
import server/http { SignedIn, Staff }
import server/row_ids { Id }
import server/tables
import server/verbs { Caller, NoDatabase }
import ./rules/bookings { Bookable }
import ./rules/equipment { Equipment }
import ./rules/money { Price }
import ./rules/swaps { MachineId, Purchase, UnitId }
import ./rules/sides { Side }

// ## Callers

// The library knows a role by its position, and takes the last one for its `Staff`. The others
// aren't ranks: none of them can do all that another can.
pub type Role = lessor | technician | finance | admin
pub Role is Json
pub Role is Row

// The first migration adds this account.
pub const first_admin_id = 1

data TokenOwner is Row { id: Int, role: Role }

// The first admin's token is a setting. Every other is stored, as its hash.
pub fn sign_in(request: http.SignInRequest, admin_token: keys.Key) -> auth.SignIn<Text> {
  proof = auth.verify_key("ADMIN_TOKEN", request.bearer(), admin_token) catch e {
    return auth.key_unavailable(e)
  }

  if proof is not none {
    return auth.by_proof_lookup(proof, _ => :found("{first_admin_id}", Int(Role.admin)))
  }

  auth.by_hash(request.bearer(), hash => {
    owner = Accounts.whole().find_by_token<TokenOwner>("token_hash", hash) else return :unknown
    if owner.id == first_admin_id { return :unknown }  // A stored one would outlast the setting.
    :found("{owner.id}", Int(owner.role))
  })
}

fn allow_only(caller: SignedIn<Text>, roles: [Role]) {
  if not roles.any(role => Int(role) == caller.role) { fail error.forbidden() }
}

fn side_of(caller: SignedIn<Text>) -> Side {
  if caller.role == Int(Role.lessor) { :lessor } else { :studio }
}

pub check Finance {}

pub Finance is Caller<Text> {
  checks = ["not a lessor", "not a technician", "not an admin"]
  fn admit(take by: SignedIn<Text>, _given: (), edit _tx: NoDatabase) -> Finance {
    allow_only(by, [:finance])
    Finance {}
  }
}

pub check Technician {}

pub Technician is Caller<Text> {
  checks = ["not a lessor", "not finance", "not an admin"]
  fn admit(take by: SignedIn<Text>, _given: (), edit _tx: NoDatabase) -> Technician {
    allow_only(by, [:technician])
    Technician {}
  }
}

pub check Lessor {}

pub Lessor is Caller<Text> {
  checks = ["not a technician", "not finance", "not an admin"]
  fn admit(take by: SignedIn<Text>, _given: (), edit _tx: NoDatabase) -> Lessor {
    allow_only(by, [:lessor])
    Lessor {}
  }
}

pub check Studio {}

pub Studio is Caller<Text> {
  checks = ["not a lessor", "not an admin"]
  fn admit(take by: SignedIn<Text>, _given: (), edit _tx: NoDatabase) -> Studio {
    allow_only(by, [:technician, :finance])
    Studio {}
  }
}

pub check StudioOrLessor { pub side: Side }

pub StudioOrLessor is Caller<Text> {
  checks = ["not an admin"]
  fn admit(take by: SignedIn<Text>, _given: (), edit _tx: NoDatabase) -> StudioOrLessor {
    allow_only(by, [:lessor, :technician, :finance])
    StudioOrLessor { side: side_of(by) }
  }
}

pub check FinanceOrLessor { pub side: Side }

pub FinanceOrLessor is Caller<Text> {
  checks = ["not a technician", "not an admin"]
  fn admit(take by: SignedIn<Text>, _given: (), edit _tx: NoDatabase) -> FinanceOrLessor {
    allow_only(by, [:lessor, :finance])
    FinanceOrLessor { side: side_of(by) }
  }
}

// ## Tables
// The studio's rows have no single owner. A route's caller decides whether it may read them.

pub type Accounts {}

Accounts is tables.OfMember {
  name = "account"
  member_column = "id"
}

pub fn accounts_for(admin: Staff<Text>) -> sql.Writable<Accounts, sql.Everyone> {
  Accounts.whole().for_staff(admin)
}

pub type Leases {}
Leases is tables.Shared { name = "lease" }

pub Leases is row_ids.Table {
  Key = Int
  fn column() -> row_ids.Column { Leases.whole().ids_in("id") }
}

pub fn leases() -> sql.Rows<Leases> { Leases.rows().read_only() }
pub fn leases_for(_: Finance) -> sql.Writable<Leases, sql.Everyone> { Leases.rows() }

pub type Lines {}
Lines is tables.Shared { name = "line" }

pub fn lines() -> sql.Rows<Lines> { Lines.rows().read_only() }
pub fn lines_for(_: Finance) -> sql.Writable<Lines, sql.Everyone> { Lines.rows() }

pub type Units {}
Units is tables.Shared { name = "unit" }

pub fn units() -> sql.Rows<Units> { Units.rows().read_only() }
pub fn units_for(_: Finance) -> sql.Writable<Units, sql.Everyone> { Units.rows() }

pub type Machines {}
Machines is tables.Shared { name = "machine" }

pub fn machines() -> sql.Rows<Machines> { Machines.rows().read_only() }
pub fn machines_for(_: Finance) -> sql.Writable<Machines, sql.Everyone> { Machines.rows() }

pub fn record_contents(
  _: Technician,
  id: MachineId,
  contents: Equipment,
  is_ready: Bool,
) -> sql.Statement {
  """
    update {Machines.rows()}
    set contents = {AsText(contents)}, is_ready = {is_ready}, recorded_at = now()
    where id = {id}
    """
}

pub type Returns {}

Returns is tables.Shared {
  name = "machine_return"
  fixed = ["machine_id", "unit_id", "declared", "first_found"]
}

pub Returns is row_ids.Table {
  Key = Int
  fn column() -> row_ids.Column { Returns.whole().ids_in("id") }
}

pub fn returns() -> sql.Rows<Returns> { Returns.rows().read_only() }

// A machine has at most one of these, and so does a unit.
pub fn standing_returns() -> sql.Rows<Returns> { returns().where("status <> 'rejected'") }

data NewReturn is Row { machine_id: MachineId, unit_id: UnitId, declared: AsText<Equipment> }

// This is the only way to add a return, so each has passed the rules on swaps and on charges.
pub fn book_returns(_: Finance, edit tx: Tx, bookable: [Bookable]) {
  rows = bookable.map(each => NewReturn {
    machine_id: each.pairing.machine.id,
    unit_id: each.pairing.unit.id,
    declared: AsText(each.pairing.machine.contents),
  })

  _ = tx.insert_all(Returns.rows(), rows)
}

pub fn cancel_return(_: Studio, id: Int) -> sql.Statement {
  "delete from {Returns.rows()} where id = {id} and status = 'booked'"
}

pub fn record_arrival(_: FinanceOrLessor, id: Int, arrived_on: Date) -> sql.Statement {
  """
    update {Returns.rows()}
    set arrived_on = {arrived_on}, status = case status when 'booked' then 'arrived' else status end
    where id = {id}
    """
}

// This only reaches booked returns, so it can't change a date that's been recorded.
pub fn record_arrivals(_: Lessor, ids: [Id<Returns>], arrived_on: Date) -> sql.Statement {
  """
    update {Returns.rows()} set arrived_on = {arrived_on}, status = 'arrived'
    where id = any({ids}) and status = 'booked'
    """
}

pub fn withdraw_arrival(_: Finance, id: Int) -> sql.Statement {
  """
    update {Returns.rows()} set arrived_on = null, status = 'booked'
    where id = {id} and status = 'arrived'
    """
}

// `inspected_at` stays at the first inspection, when that's corrected.
pub fn record_inspection(
  _: FinanceOrLessor,
  id: Int,
  found: Equipment,
  is_accepted: Bool,
) -> sql.Statement {
  """
    update {Returns.rows()}
    set found = {AsText(found)}, inspected_at = coalesce(inspected_at, now()),
      status = case when {is_accepted} then 'accepted' else 'rejected' end
    where id = {id}
    """
}

// A machine that's rejected is the studio's again, and a technician has to look at it afresh.
pub fn settle_machine(
  caller: FinanceOrLessor,
  id: MachineId,
  found: Equipment,
  is_accepted: Bool,
) -> sql.Statement {
  proved require caller.side is :lessor

  """
    update {Machines.rows()}
    set contents = {AsText(found)}, recorded_at = now(), is_ready = false,
      is_returned = {is_accepted}
    where id = {id}
    """
}

// A record follows a correction of the inspection that it came from. Those two were saved in one
// transaction, so they have the same time, until someone looks inside the machine again.
pub fn correct_machine(_: FinanceOrLessor, return_id: Int, found: Equipment) -> sql.Statement {
  """
    update {Machines.rows()} set contents = {AsText(found)}
    where (id, recorded_at) in (
      select sent.machine_id, sent.inspected_at from {returns()} sent where sent.id = {return_id})
    """
}

pub type Buyouts {}

Buyouts is tables.Shared {
  name = "buyout"
  fixed = ["machine_id", "unit_id", "price"]
}

pub Buyouts is row_ids.Table {
  Key = Int
  fn column() -> row_ids.Column { Buyouts.whole().ids_in("id") }
}

// A machine has at most one of these, and so does a unit.
pub fn buyouts() -> sql.Rows<Buyouts> { Buyouts.rows().read_only() }

pub data Offerable { purchase: Purchase, price: Price }

data NewBuyout is Row { machine_id: MachineId, unit_id: UnitId, price: Price }

// This is the only way to add a buy-out, so each has passed the rule on purchases.
pub fn offer_buyouts(_: Finance, edit tx: Tx, offerable: [Offerable]) {
  rows = offerable.map(each => NewBuyout {
    machine_id: each.purchase.machine.id,
    unit_id: each.purchase.unit.id,
    price: each.price,
  })

  _ = tx.insert_all(Buyouts.rows(), rows)
}

pub fn delete_offer(_: FinanceOrLessor, id: Int) -> sql.Statement {
  "delete from {Buyouts.rows()} where id = {id} and ends_on is null"
}

pub fn record_agreement(_: FinanceOrLessor, id: Int, ends_on: Date) -> sql.Statement {
  "update {Buyouts.rows()} set ends_on = {ends_on} where id = {id}"
}

// A machine that's bought out is no longer leased, so it's marked as an accepted one is.
pub fn release_machine(caller: FinanceOrLessor, id: MachineId) -> sql.Statement {
  proved require caller.side is :lessor

  "update {Machines.rows()} set is_returned = true where id = {id}"
}
