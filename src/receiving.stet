// The lessor records what arrives, and later what its inspection finds.
import error
import json { Json }
import time { Date }
import server/db { Tx }
import server/http
import server/row
import server/verbs { Verbs }
import ./access { Finance, FinanceOrLessor }
import ./returns { Return, ShownReturn }
import ./rules/equipment { Equipment }
import ./rules/inspections { Stage }
import ./rules/swaps
import ./units { Unit }

pub fn add_routes(edit router: http.Router<Text>) {
  router.change("PUT /returns/:id/arrival", record_arrival)
  router.change("DELETE /returns/:id/arrival", withdraw_arrival)
  router.change("PUT /returns/:id/inspection", record_inspection)
}

data Arrival is Json { arrived_on: Date }

fn record_arrival(caller: FinanceOrLessor, edit tx: Tx, id: Int, arrival: Arrival) -> ShownReturn {
  returns.find(edit tx, id).ending().check_date(edit tx, caller.side, arrival.arrived_on)
  tx.must_change(access.record_arrival(caller, id, arrival.arrived_on))
  returns.find(edit tx, id).shown_to(caller.side)
}

// This is for an arrival that was recorded on the wrong return. The rent runs again, so it's the
// studio that has to agree.
fn withdraw_arrival(finance: Finance, edit tx: Tx, id: Int) {
  if returns.find(edit tx, id).status is not :arrived {
    fail error.conflict("it isn't waiting for an inspection", code: "not_awaiting_inspection")
  }

  tx.must_change(access.withdraw_arrival(finance, id))
}

data Inspection is Json { found: Equipment }

// It may be sent again to correct what was found.
fn record_inspection(
  caller: FinanceOrLessor,
  edit tx: Tx,
  id: Int,
  inspection: Inspection,
) -> ShownReturn {
  sent = returns.find(edit tx, id)
  unit = row.required(tx.find<Unit>(units.all(), sent.unit_id)).for_swaps()
  refusal =
    inspections.refusal(caller.side, stage_of(sent), sent.machine_id, inspection.found, unit)
  if refusal is some(reason) { fail explain(reason) }

  is_accepted = swaps.passes_inspection(sent.machine_id, inspection.found, unit)
  if sent.status is :arrived {
    tx.must_change(access.settle_machine(caller, sent.machine_id, inspection.found, is_accepted))
  } else {
    tx.execute(access.correct_machine(caller, id, inspection.found))
  }

  tx.must_change(access.record_inspection(caller, id, inspection.found, is_accepted))
  returns.find(edit tx, id).shown_to(caller.side)
}

fn stage_of(sent: Return) -> Stage {
  match (sent.status, sent.found) {
    (:booked, _) => :booked
    (:arrived, _) => :arrived
    (:accepted, some(found)) => :accepted(found.value)
    (:rejected, some(found)) => :rejected(found.value)
    else => panic("a constraint says that a verdict has a finding")
  }
}

fn explain(reason: inspections.Refusal) -> error.Error {
  match reason {
    :only_lessor_inspects => error.forbidden("finance may only correct an accepted return")
    :not_arrived => error.conflict("record its arrival first", code: "not_arrived")
    :wrong_kind => error.conflict("it was sent as another kind of machine", code: "wrong_kind")
    :verdict_is_final => error.conflict("that would change the verdict", code: "verdict_is_final")
    :in_own_favor =>
      error.conflict("only the other side may move a value that way", code: "in_own_favor")
  }
}
