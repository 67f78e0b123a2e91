// A courier, who is known by name.
import ./battery { Battery }

pub type Name = Text where is_name(it)

// A rider always has one battery: in their hands, or in the locker that holds it for them.
// Halfway through a trade they also carry their old one, which they owe.
pub type Rider =
  // Time passes without visiting each rider, so this is the battery as it was at that second.
  | carrying(battery: Battery, as_of: Size, debt: Debt?)
  | deposited(locker: Size)

// An owed battery as it was at that second, and the locker that awaits it.
pub data Debt { battery: Battery, as_of: Size, locker: Size }

fn is_name(text: Str) -> Bool {
  1 <= text.size <= 64 and text.bytes.all(c => c is 'a'..='z' | 'A'..='Z' | '0'..='9' | '-' | '_')
}
