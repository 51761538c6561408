// Which machine may close which leased unit.
import json { Json }
import sql { Row }
import ./equipment { Equipment }

pub type MachineId = distinct Int
pub type UnitId = distinct Int

// What a lease accepts back.
pub type Terms = same_serial | equal_or_better
pub Terms is Json
pub Terms is Row

// `terms` are those of the lease that the machine came on.
pub data Machine { id: MachineId, terms: Terms, contents: Equipment }

// One of a line's places, which is owed a machine. `original` is the one that was delivered for it.
pub data Unit { id: UnitId, original: MachineId, terms: Terms, minimums: Equipment }

pub type Refusal = wrong_kind | line_demands_original | machine_is_demanded_back | below_minimums

// Returns why the machine can't close the unit, or none if it can.
pub fn refusal(machine: Machine, unit: Unit) -> Refusal? {
  claim (result is none) == is_permitted(machine, unit)

  // A machine that's owed by its serial number goes nowhere else, and nothing else goes there.
  claim if result is none and (machine.terms is :same_serial or unit.terms is :same_serial) {
    machine.id == unit.original
  }

  // A machine can go home whatever it has lost, so missing parts never keep its rent running.
  claim if machine.id == unit.original and machine.contents.is_same_kind(unit.minimums) {
    result is none
  }

  if not machine.contents.is_same_kind(unit.minimums) { return :wrong_kind }
  if machine.id == unit.original { return none }
  if unit.terms is :same_serial { return :line_demands_original }
  if machine.terms is :same_serial { return :machine_is_demanded_back }
  if not machine.contents.meets(unit.minimums) { return :below_minimums }
  none
}

pub spec fn is_permitted(machine: Machine, unit: Unit) -> Bool {
  if machine.id == unit.original {
    machine.contents.is_same_kind(unit.minimums)
  } else {
    unit.terms is :equal_or_better
      and machine.terms is :equal_or_better
      and machine.contents.meets(unit.minimums)
  }
}

// A machine and a unit that it may close. Returns are only booked and proposed as these.
pub type Pairing { pub readonly machine: Machine, pub readonly unit: Unit }
  claim is_permitted(@machine, @unit)

pub fn pair(machine: Machine, unit: Unit) -> Pairing {
  claim succeeds == is_permitted(machine, unit)
  claim if succeeds { result.machine == machine and result.unit == unit }

  if refusal(machine, unit) is some(reason) { fail reason }
  Pairing { machine, unit }
}

// A buy-out's machine stays with the studio, so it's only its kind and the terms that matter.
spec fn may_be_bought_for(machine: Machine, unit: Unit) -> Bool {
  machine.contents.is_same_kind(unit.minimums)
    and (machine.id == unit.original
      or (unit.terms is :equal_or_better and machine.terms is :equal_or_better))
}

// A machine that the studio may keep, and the unit that this ends. Buy-outs are only offered as
// these.
pub type Purchase { pub readonly machine: Machine, pub readonly unit: Unit }
  claim may_be_bought_for(@machine, @unit)

pub fn purchase(machine: Machine, unit: Unit) -> Purchase {
  claim succeeds == may_be_bought_for(machine, unit)
  claim if succeeds { result.machine == machine and result.unit == unit }

  // A unit that's owed its own machine never loses it to a buy-out, which would strand it.
  claim if succeeds and machine.terms is :same_serial { machine.id == unit.original }

  if refusal(machine, unit) is some(reason) and reason is not :below_minimums { fail reason }
  Purchase { machine, unit }
}

// Whether a machine still closes its unit, now that the lessor has looked inside it.
pub fn passes_inspection(machine: MachineId, found: Equipment, unit: Unit) -> Bool {
  claim if machine != unit.original { result == found.meets(unit.minimums) }

  // A substitute is held to the rule that it was booked under.
  claim if unit.terms is :equal_or_better and found.is_same_kind(unit.minimums) {
    result == is_permitted(Machine { id: machine, terms: :equal_or_better, contents: found }, unit)
  }

  claim if machine == unit.original { result }

  machine == unit.original or found.meets(unit.minimums)
}
