// Why a request was refused. The caller gets "err" and the case's name, and nothing changes.
pub type Refusal =
  | unknown_command
  | bad_arguments  // There are too many or too few, or one is malformed or out of range.
  | no_such_rider
  | no_such_battery
  | name_taken
  | too_many_riders
  | out_of_range  // The rider's battery wouldn't last the ride.
