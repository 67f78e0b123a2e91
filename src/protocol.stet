// Parses a line into a request. README.md lists the commands.
import ./battery { BatteryId, Celsius, Condition, Damage, Health, Km, Percent }
import ./locker { Intervention }
import ./refusal { Refusal }
import ./rider { Name }
import ./world { Seconds, VanLoad }

pub type Request =
  | act(Name, Action)
  | status(Name)
  | lockers
  | battery(BatteryId)
  | reports(after: Size)
  | advance(Seconds)
  | restock(VanLoad)
  | set(BatteryId, Condition)
  | intervene(locker: Size, Intervention)

// Something that a rider does.
pub type Action =
  | join
  | ride(Km)
  | swap(Km)
  | trade(Km)
  | return_owed  // The request `return`, which is a reserved word here.
  | open(locker: Size)
  | insert(locker: Size)
  | remove(locker: Size)
  | close(locker: Size)
  | cancel

pub fn parse(line: [u8]) -> Request {
  text = line.utf8() else fail Refusal.unknown_command
  match text.words().list() {
    ["join", name] => :act(parse_name(name), :join)
    ["ride", name, km] => :act(parse_name(name), :ride(parse_km(km)))
    ["swap", name, km] => :act(parse_name(name), :swap(parse_km(km)))
    ["trade", name, km] => :act(parse_name(name), :trade(parse_km(km)))
    ["return", name] => :act(parse_name(name), :return_owed)
    ["open", name, number] => :act(parse_name(name), :open(parse_locker(number)))
    ["insert", name, number] => :act(parse_name(name), :insert(parse_locker(number)))
    ["remove", name, number] => :act(parse_name(name), :remove(parse_locker(number)))
    ["close", name, number] => :act(parse_name(name), :close(parse_locker(number)))
    ["cancel", name] => :act(parse_name(name), :cancel)
    ["status", name] => :status(parse_name(name))
    ["lockers"] => :lockers
    ["battery", id] => :battery(parse_battery(id))
    ["reports"] => :reports(0)
    ["reports", after] => :reports(valid(Size.of(parse_number(after))))
    ["advance", seconds] => :advance(valid(Seconds.of(parse_number(seconds))))
    ["restock", count] => :restock(valid(VanLoad.of(parse_number(count))))
    ["set", id, field, value] => :set(parse_battery(id), parse_condition(field, value))
    [word, number] if Intervention.from_name(word) is some(intervention) =>
      :intervene(parse_locker(number), intervention)
    [word, ..] if is_command(word) => fail Refusal.bad_arguments
    else => fail Refusal.unknown_command
  }
}

fn is_command(word: Str) -> Bool {
  word is "join" | "ride" | "swap" | "trade" | "return" | "open" | "insert" | "remove" | "close"
    | "cancel" | "status" | "lockers" | "battery" | "reports" | "advance" | "restock" | "set"
    | "jam" | "break_charger" | "repair"
}

fn valid<T>(take argument: T?) -> T { argument else fail Refusal.bad_arguments }

fn parse_number(word: Str) -> Int { valid(word.parse_digits(10)) }
fn parse_name(word: Str) -> Name { valid(Name.of(word)) }
fn parse_km(word: Str) -> Km { valid(Km.of(parse_number(word))) }

fn parse_battery(word: Str) -> BatteryId {
  valid(BatteryId.of(parse_number(valid(word.strip_prefix("B")))))
}

// Lockers are numbered from 1 in the protocol, and from 0 everywhere else.
fn parse_locker(word: Str) -> Size { valid(Size.of(parse_number(word) - 1)) }

fn parse_condition(field: Str, value: Str) -> Condition {
  match field {
    "charge" => :charge(valid(Percent.of(parse_number(value))))
    "health" => :health(valid(Health.of(parse_number(value))))
    "temp" => :temperature(valid(Celsius.of(parse_number(value))))
    "damage" => :damage(valid(Damage.from_name(value)))
    else => fail Refusal.bad_arguments
  }
}
