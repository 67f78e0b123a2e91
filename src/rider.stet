// A courier, who is known by name.
import ./battery { Battery }

pub type Name = Text where is_name(it)

// A rider always has one battery: in their hands, or in the locker that holds it for them.
pub type Rider =
  // Time passes without visiting each rider, so this is the battery as it was at that second.
  | carrying(battery: Battery, as_of: Size)
  | deposited(locker: Size)

fn is_name(text: Str) -> Bool {
  1 <= text.size <= 64 and text.bytes.all(c => c is 'a'..='z' | 'A'..='Z' | '0'..='9' | '-' | '_')
}
