// Parses a line into a request. README.md lists the commands.
import ./battery { BatteryId, Km }
import ./refusal { Refusal }
import ./rider { Name }

pub type Request = act(Name, Action) | status(Name) | lockers | battery(BatteryId)

// Something that a rider does.
pub type Action = join | ride(Km)

pub fn parse(line: [u8]) -> Request {
  text = line.utf8() else fail Refusal.unknown_command
  match text.words().list() {
    ["join", name] => :act(parse_name(name), :join)
    ["ride", name, km] => :act(parse_name(name), :ride(parse_km(km)))
    ["status", name] => :status(parse_name(name))
    ["lockers"] => :lockers
    ["battery", id] => :battery(parse_battery(id))
    [word, ..] if is_command(word) => fail Refusal.bad_arguments
    else => fail Refusal.unknown_command
  }
}

fn is_command(word: Str) -> Bool { word is "join" | "ride" | "status" | "lockers" | "battery" }

fn valid<T>(take argument: T?) -> T { argument else fail Refusal.bad_arguments }

fn parse_number(word: Str) -> Int { valid(word.parse_digits(10)) }
fn parse_name(word: Str) -> Name { valid(Name.of(word)) }
fn parse_km(word: Str) -> Km { valid(Km.of(parse_number(word))) }

fn parse_battery(word: Str) -> BatteryId {
  valid(BatteryId.of(parse_number(valid(word.strip_prefix("B")))))
}
