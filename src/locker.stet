// One locker: its door, its latch, its charger and the battery inside.
import ./battery { Battery }

pub type Locker { pub readonly battery: Battery? }

pub fn Locker.new(battery: Battery?) -> Locker { Locker { battery } }
