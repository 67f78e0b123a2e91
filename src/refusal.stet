// Why a request was refused. The caller gets "err" and the case's name, and nothing changes.
pub type Refusal =
  | unknown_command
  | bad_arguments  // There are too many or too few, or one is malformed or out of range.
  | no_such_rider
  | no_such_battery
  | no_such_locker
  | no_such_report  // The number is above the latest report's, as after a restart.
  | name_taken
  | too_many_riders
  | out_of_range  // The rider's battery wouldn't last the ride.
  | in_progress   // The rider is already at a locker.
  | owes_battery  // The rider has yet to return the old battery from a trade.
  | nothing_owed
  | no_replacement   // No battery is fit for the trip.
  | no_empty_locker  // There's nowhere to put the rider's battery.
  | latched          // That locker isn't unlatched for this rider.
  | door_open
  | door_closed
  | hands_full   // The rider already has a battery.
  | hands_empty  // The rider has no battery.
  | wrong_step   // That locker isn't waiting for a battery.
