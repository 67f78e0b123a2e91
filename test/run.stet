// Runs the built server at its largest: 100 lockers, 100,000 riders, more reports than it keeps,
// the longest wait, the fullest van, and many riders swapping or trading at once. PROGRAM is its
// path, and PORT a free port.
import exec
import net
import settings
import streams
import tasks

const max_riders = 100_000
const batch_size = 500

type Client { socket: net.Conn, lines: streams.LineReader }

fn Client.new(port: net.Port) -> Client {
  Client { socket: net.connect("127.0.0.1", port), lines: streams.LineReader.new(1_024) }
}

fn Client.read(edit self, start: Str) -> Text {
  if not @socket.next_line(edit @lines) { panic("the server hung up") }
  line = @lines.line().utf8_lossy()
  if not line.starts_with(start) { panic("expected {start}, and got {line}") }
  line
}

fn Client.ask(edit self, request: Str, start: Str = "ok") -> Text {
  @socket.add("{request}\n")
  @read(start)
}

// Sends every rider's requests, a batch at a time, without waiting for each reply.
fn Client.for_every_rider(edit self, requests: fn(Int) -> List<Text>) {
  for first in 0..max_riders by batch_size {
    batch = List.filled_by(batch_size, at => first + at).flat_map(rider => requests(rider))
    @socket.add("{batch.join("\n")}\n")
    for _ in batch { _ = @read("ok") }
  }
}

fn field(line: Str, key: Str) -> Text {
  word = line.words().first_where(each => each.starts_with("{key}=")) else panic("no {key}")
  copy word.trim_prefix("{key}=")
}

// Returns the battery that the rider leaves with.
fn swap_battery(port: net.Port, name: Str) -> Text {
  var client = Client(port), status = client.ask("swap {name} 30", "ok step=deposit")
  for verb in ["insert", "remove"] {
    locker = field(status, "locker")
    for command in ["open", verb, "close"] { status = client.ask("{command} {name} {locker}") }
  }

  field(status, "battery")
}

// The rider leaves with both batteries. Returns the locker that awaits them.
fn start_owing(port: net.Port, name: Str) -> Text {
  var client = Client(port)
  locker = field(client.ask("trade {name} 30", "ok step=trade"), "locker")
  for verb in ["open", "remove", "close"] { _ = client.ask("{verb} {name} {locker}") }
  locker
}

fn main() {
  program = Env.get("PROGRAM") else panic("PROGRAM isn't set")
  port = settings.port("PORT") else panic("PORT isn't set")
  command = exec.any_program(program, [
    "--listen",
    "127.0.0.1:{port}",
    "--lockers",
    "100",
    "--manual-clock",
  ])
  :started(server) = exec.start(command, exec.Start { output: :pipe, error: :inherit })
    else panic("the server didn't start")
  if Exec.stream(server, :output)?.next() is none { panic("the server didn't start") }

  var client = Client(port)
  client.for_every_rider(rider => ["join r{rider}"])
  _ = client.ask("join one-more", "err too_many_riders")

  // There are 25 empty lockers, so that many can swap together.
  received = tasks.map_index(25, rider => swap_battery(port, "r{rider}"))
  if Set.of(received).size != 25 { panic("two riders got the same battery") }

  // Every rider abandons a swap, and then one does so again.
  vacancy = field(client.ask("swap r0 1"), "locker")
  _ = client.ask("cancel r0")
  client.for_every_rider(rider => [
    "swap r{rider} 1",
    "open r{rider} {vacancy}",
    "close r{rider} {vacancy}",
  ])
  _ = client.ask("swap r0 1")
  _ = client.ask("advance 86400", "ok time=86400")
  _ = client.ask("reports", "ok count=100")
  for number in 2..102 { _ = client.read("report={number} time=0 kind=abandoned ") }
  _ = client.ask("reports 100000", "ok count=1")
  _ = client.read("report=100001 time=60 kind=abandoned rider=r0 ")

  // All 75 batteries go out in trades, and their riders come back a day later.
  awaiting = tasks.map_index(75, max_tasks: 25, rider => start_owing(port, "r{rider}"))
  if Set.of(awaiting).size != 75 { panic("two riders traded at the same locker") }
  _ = client.ask("advance 86400")
  _ = client.ask("trade r75 1", "err no_replacement")

  // Meanwhile the van fills the other 25 lockers, and none that a rider needs.
  _ = client.ask("restock 100", "ok count=25")
  for id in max_riders + 76..=max_riders + 100 {
    if field(client.read("locker="), "battery") != "B{id}" { panic("B{id} is out of order") }
  }

  for rider, locker in awaiting {
    _ = client.ask("return r{rider}", "ok step=return locker={locker} ")
    for verb in ["open", "insert", "close"] { _ = client.ask("{verb} r{rider} {locker}") }
  }

  if exec.stop(server, :term, 10s) is not :exited(0) { panic("the server didn't stop cleanly") }
}
