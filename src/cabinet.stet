// The cabinet's controller, which decides what locker each rider is sent to next.
import ./battery { Battery }
import ./locker { Locker }

pub type LockerCount = Int where 2 <= it <= 100

pub type Cabinet { pub readonly lockers: List<Locker> }

// The first lockers hold full batteries, which are numbered from 1.
pub fn Cabinet.new(lockers: LockerCount, batteries: Size) -> Cabinet {
  Cabinet {
    lockers: List.filled_by(
      lockers,
      at => Locker(if at < batteries { Battery(at + 1) } else { none }),
    ),
  }
}
