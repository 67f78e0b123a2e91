// What the scripts share: starting the built server, and talking to it.
import exec
import net
import streams

const batch_size = 500

// PROGRAM is the server's path.
pub fn server_command(port: net.Port, flags: [Text]) -> exec.Command {
  program = Env.get("PROGRAM") else panic("PROGRAM isn't set")
  var words: List<Text> = ["--listen", "127.0.0.1:{port}"]
  words.extend(flags)
  exec.any_program(program, words)
}

pub fn memory_limit(megabytes: Int) -> exec.EnvVar { exec.any_env("STET_MEMORY", "{megabytes}M") }

pub fn start_server(port: net.Port, flags: [Text], megabytes: Int? = none) -> exec.Child {
  settings: List<exec.EnvVar> = if megabytes is some(limit) { [memory_limit(limit)] } else { [] }
  options = exec.Start { output: :pipe, error: :inherit, settings }
  :started(server) =
    exec.start(server_command(port, flags), options) else panic("the server didn't start")
  if Exec.stream(server, :output)?.next() is none { panic("the server didn't start") }
  server
}

pub fn stop_server(server: exec.Child) {
  if exec.stop(server, :term, 10s) is not :exited(0) { panic("the server didn't stop cleanly") }
}

pub type Client { socket: net.Conn, lines: streams.LineReader }

pub fn Client.new(port: net.Port) -> Client {
  Client { socket: net.connect("127.0.0.1", port), lines: streams.LineReader.new(1_024) }
}

// Returns the next line, whatever it says.
pub fn Client.read_any(edit self) -> Text {
  if not @socket.next_line(edit @lines) { panic("the server hung up") }
  @lines.line().utf8_lossy()
}

// Returns the next line, which has to begin with `start`.
pub fn Client.read(edit self, start: Str) -> Text {
  line = @read_any()
  if not line.starts_with(start) { panic("expected {start}, and got {line}") }
  line
}

pub fn Client.send(self, request: Str) { @socket.add("{request}\n") }

pub fn Client.ask(edit self, request: Str, start: Str = "ok") -> Text {
  @send(request)
  @read(start)
}

// Sends the requests for each number below `count`, a batch at a time, without waiting for each
// reply. Every reply has to begin with `start`.
pub fn Client.ask_each(edit self, count: Size, start: Str, requests: fn(Int) -> List<Text>) {
  for first in 0..count by batch_size {
    numbers = List.filled_by(min(batch_size, count - first), at => first + at)
    batch = numbers.flat_map(number => requests(number))
    @socket.add("{batch.join("\n")}\n")
    for _ in batch { _ = @read(start) }
  }
}

// A name of the greatest length, which takes the most memory.
pub fn long_name(rider: Int) -> Text { "r{rider}".pad_end(64, 'x') }

// Tries to join 100,000 riders, and returns how many there was room for.
pub fn Client.join_everyone(edit self) -> Size {
  var joined = 0
  for first in 0..100_000 by batch_size {
    @socket.add(List.filled_by(batch_size, at => "join {long_name(first + at)}\n").join(""))
    for rider in first..first + batch_size {
      reply = @read_any()
      if reply == "err too_many_riders" { continue }
      if not reply.starts_with("ok ") or rider != joined { panic("rider {rider} got {reply}") }
      joined += 1
    }
  }

  joined
}

// The riders take turns to abandon a swap at this locker, which makes one report each time.
pub fn Client.make_reports(edit self, count: Size, riders: Size, locker: Int) {
  @ask_each(count, "ok ", number => {
    name = long_name(number % riders)
    ["swap {name} 1", "open {name} {locker}", "close {name} {locker}"]
  })
}

pub fn field(line: Str, key: Str) -> Text {
  word = line.words().first_where(each => each.starts_with("{key}=")) else panic("no {key}")
  copy word.trim_prefix("{key}=")
}
