// Which of a truck's boxes are recorded, and why the others are set aside.
import json { Json }
import time { Date }
import ./ending_dates { Limits }

// What the lessor can see of the serial number on a box. The first three go by its latest return,
// and any other that's shown on a return or a buy-out is `listed`.
pub type Label = booked(Limits) | arrived | accepted(arrived_on: Date) | listed | unknown

pub type Code =
  | before_lease_start
  | arrivals_out_of_order
  | already_arrived
  | not_booked
  | unknown_machine

pub Code is Json

// Returns none if the box's return is to be given that date.
pub fn set_aside_code(label: Label, day: Date) -> Code? {
  claim (result is none)
    == (label is :booked(limits)
      and limits.unstarted_lease(day) is none
      and limits.is_in_order(day))

  // A box only passes for a second scan if it can't have left the lessor and come back since.
  claim (result is some(:already_arrived))
    == (label is :arrived or (label is :accepted(arrived_on) and day <= arrived_on))

  match label {
    :booked(limits) if limits.unstarted_lease(day) is not none => :before_lease_start
    :booked(limits) if not limits.is_in_order(day) => :arrivals_out_of_order
    :booked(_) => none
    :arrived => :already_arrived
    :accepted(arrived_on) => if arrived_on < day { :not_booked } else { :already_arrived }
    :listed => :not_booked
    :unknown => :unknown_machine
  }
}
