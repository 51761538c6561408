// The lessor records what arrives.
import error
import json { Json }
import time { Date }
import server/db { Tx }
import server/http
import server/row
import server/verbs { Verbs }
import ./access { Finance, FinanceOrLessor }
import ./returns { Return }
import ./rules/arrivals
import ./units { Unit }

pub fn add_routes(edit router: http.Router<Text>) {
  router.change("PUT /returns/:id/arrival", record_arrival)
  router.change("DELETE /returns/:id/arrival", withdraw_arrival)
}

data Arrival is Json { arrived_on: Date }

fn record_arrival(caller: FinanceOrLessor, edit tx: Tx, id: Int, arrival: Arrival) -> Return {
  sent = returns.find(edit tx, id)
  match arrivals.refusal(caller.side, sent.arrived_on, arrival.arrived_on) {
    some(:only_lessor_records) => fail error.forbidden("only the lessor records an arrival")
    some(:in_own_favor) =>
      fail error.conflict("only the other side may move the date that way", code: "in_own_favor")
    none => {}
  }

  unit = row.required(tx.find<Unit>(units.all(), sent.unit_id))
  latest = arrivals.latest_date_at(row.required(tx.one<Moment>("select now()")))
  error.check(arrival.arrived_on >= unit.starts_on, "that's before the lease started")
  error.check(arrival.arrived_on <= latest, "that's in the future")

  tx.must_change(access.record_arrival(caller, id, arrival.arrived_on))
  returns.find(edit tx, id)
}

// This is for an arrival that was recorded on the wrong return. The rent runs again, so it's the
// studio that has to agree.
fn withdraw_arrival(finance: Finance, edit tx: Tx, id: Int) {
  if returns.find(edit tx, id).status is not :arrived {
    fail error.conflict("it isn't waiting for an inspection", code: "not_awaiting_inspection")
  }

  tx.must_change(access.withdraw_arrival(finance, id))
}
