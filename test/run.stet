// Runs the built server at its largest: 100 lockers, 100,000 riders, more reports than it keeps,
// the longest wait, the fullest van, and many riders swapping or trading at once. PROGRAM is its
// path, and PORT a free port.
import net
import settings
import tasks
import ./client { Client, field, long_name, start_server, stop_server }

const max_riders = 100_000

// Returns the battery that the rider leaves with.
fn swap_battery(port: net.Port, name: Str) -> Text {
  var client = Client(port), status = client.ask("swap {name} 30", "ok step=deposit")
  for verb in ["insert", "remove"] {
    locker = field(status, "locker")
    for command in ["open", verb, "close"] { status = client.ask("{command} {name} {locker}") }
  }

  field(status, "battery")
}

// The rider leaves with both batteries. Returns the locker that awaits them.
fn start_owing(port: net.Port, name: Str) -> Text {
  var client = Client(port)
  locker = field(client.ask("trade {name} 30", "ok step=trade"), "locker")
  for verb in ["open", "remove", "close"] { _ = client.ask("{verb} {name} {locker}") }
  locker
}

fn main() {
  port = settings.port("PORT") else panic("PORT isn't set")
  server = start_server(port, ["--lockers", "100", "--manual-clock"])

  var client = Client(port)
  if client.join_everyone() != max_riders { panic("some riders couldn't join") }
  _ = client.ask("join one-more", "err too_many_riders")

  // There are 25 empty lockers, so that many can swap together.
  received = tasks.map_index(25, rider => swap_battery(port, long_name(rider)))
  if Set.of(received).size != 25 { panic("two riders got the same battery") }

  // Every rider abandons a swap, and then one does so again.
  first = long_name(0)
  vacancy = field(client.ask("swap {first} 1"), "locker").to_int() else panic("it's a number")
  _ = client.ask("cancel {first}")
  client.make_reports(max_riders, max_riders, vacancy)
  _ = client.ask("swap {first} 1")
  _ = client.ask("advance 86400", "ok time=86400")
  _ = client.ask("reports", "ok count=100")
  for number in 2..102 { _ = client.read("report={number} time=0 kind=abandoned ") }
  _ = client.ask("reports 100000", "ok count=1")
  _ = client.read("report=100001 time=60 kind=abandoned rider={first} ")

  // All 75 batteries go out in trades, and their riders come back a day later.
  awaiting = tasks.map_index(75, max_tasks: 25, rider => start_owing(port, long_name(rider)))
  if Set.of(awaiting).size != 75 { panic("two riders traded at the same locker") }
  _ = client.ask("advance 86400")
  _ = client.ask("trade {long_name(75)} 1", "err no_replacement")

  // Meanwhile the van fills the other 25 lockers, and none that a rider needs.
  _ = client.ask("restock 100", "ok count=25")
  for id in max_riders + 76..=max_riders + 100 {
    if field(client.read("locker="), "battery") != "B{id}" { panic("B{id} is out of order") }
  }

  for rider, locker in awaiting {
    name = long_name(rider)
    _ = client.ask("return {name}", "ok step=return locker={locker} ")
    for verb in ["open", "insert", "close"] { _ = client.ask("{verb} {name} {locker}") }
  }

  stop_server(server)
}
