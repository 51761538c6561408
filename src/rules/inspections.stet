// Who may say what a returned machine contains.
import ./equipment { Equipment, PartPrices }
import ./swaps { MachineId, Unit }
import ./sides { Side }

// How far a return has got, with its current finding.
pub type Stage = booked | arrived | accepted(Equipment) | rejected(Equipment)

pub type Refusal = only_lessor_inspects | not_arrived | wrong_kind | verdict_is_final | in_own_favor

// The lessor inspects, and may correct a rejection. Once a return is accepted, either side may
// correct it, at its own cost. The verdict is final, since the studio acts on it.
pub fn refusal(
  side: Side,
  stage: Stage,
  machine: MachineId,
  found: Equipment,
  unit: Unit,
) -> Refusal? {
  spec is_right_kind = found.is_same_kind(unit.minimums)
  spec passes = machine == unit.original or found.meets(unit.minimums)
  claim (result is none)
    == (is_right_kind and match stage {
      :booked => false
      :arrived => side is :lessor
      :rejected(_) => side is :lessor and not passes
      :accepted(current) => passes
        and if side is :lessor { found.meets(current) } else { current.meets(found) }
    })

  // Whatever the prices, the lessor can't raise a settled charge, and the studio can't lower it.
  claim if result is none and stage is :accepted(current) {
    every prices: PartPrices {
      spec settled = equipment.parts_charge(current, unit.minimums, prices)
      spec corrected = equipment.parts_charge(found, unit.minimums, prices)
      if side is :lessor { corrected <= settled } else { corrected >= settled }
    }
  }

  if side is :studio and stage is not :accepted(_) { return :only_lessor_inspects }
  if stage is :booked { return :not_arrived }
  if not found.is_same_kind(unit.minimums) { return :wrong_kind }

  is_accepted = swaps.passes_inspection(machine, found, unit)
  match stage {
    :rejected(_) if is_accepted => :verdict_is_final
    :accepted(_) if not is_accepted => :verdict_is_final
    :accepted(current) if not is_at_own_cost(side, current, found) => :in_own_favor
    else => none
  }
}

fn is_at_own_cost(side: Side, current: Equipment, corrected: Equipment) -> Bool {
  match side {
    :lessor => corrected.meets(current)
    :studio => current.meets(corrected)
  }
}
