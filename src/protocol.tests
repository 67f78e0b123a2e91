// Writes a request as README.md says to.
fn line_for(request: Request) -> Text {
  match request {
    :act(name, :join) => "join {name}"
    :act(name, :ride(km)) => "ride {name} {km}"
    :act(name, :swap(km)) => "swap {name} {km}"
    :act(name, :trade(km)) => "trade {name} {km}"
    :act(name, :return_owed) => "return {name}"
    :act(name, :open(at)) => "open {name} {at + 1}"
    :act(name, :insert(at)) => "insert {name} {at + 1}"
    :act(name, :remove(at)) => "remove {name} {at + 1}"
    :act(name, :close(at)) => "close {name} {at + 1}"
    :act(name, :cancel) => "cancel {name}"
    :status(name) => "status {name}"
    :lockers => "lockers"
    :battery(id) => "battery B{id}"
    :reports(after) => "reports {after}"
    :advance(seconds) => "advance {seconds}"
    :restock(count) => "restock {count}"
    :set(id, :charge(percent)) => "set B{id} charge {percent}"
    :set(id, :health(percent)) => "set B{id} health {percent}"
    :set(id, :temperature(celsius)) => "set B{id} temp {celsius}"
    :set(id, :damage(damage)) => "set B{id} damage {damage.name}"
    :intervene(at, :jam) => "jam {at + 1}"
    :intervene(at, :break_charger) => "break_charger {at + 1}"
    :intervene(at, :repair) => "repair {at + 1}"
  }
}

test "every request is read as it was written" (request: Request) {
  expect parse(line_for(request)) == request
}

test "every trip is read as it was written" {
  for km in 1..=1_000 { expect parse("swap ann {km}") == :act("ann", :swap(km)) }
  expect parse("swap ann 1001") fails :bad_arguments
}

test "a line that isn't text isn't a command" { expect parse([0xff, 0xfe]) fails :unknown_command }
