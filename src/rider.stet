// A courier, who is known by name.
import ./battery { Battery }

pub type Name = Text where is_name(it)

pub data Rider { battery: Battery }

fn is_name(text: Str) -> Bool {
  1 <= text.size <= 64 and text.bytes.all(c => c is 'a'..='z' | 'A'..='Z' | '0'..='9' | '-' | '_')
}
