// Whatever its memory limit, the built server either refuses to start or answers everyone, with all
// the riders and reports that it will keep. It runs on the real clock.
import exec
import net
import settings
import tasks
import ./client { Client, long_name, memory_limit, server_command, start_server, stop_server }

// The room is README.md's, and at least twice that many reports are made. Tables grow by doubling,
// so a cabinet is fullest for its limit at 45M, 61M, 94M and 109M. Waiting for the real clock
// takes seconds, so only two of the limits do that.
table Limit | megabytes: Int | room: Size | reports: Size | waits_for_clock: Bool {
  at_29     | 29             | 1_000      | 5_000         | false
  at_32     | 32             | 4_000      | 250_000       | true
  at_45     | 45             | 17_000     | 35_000        | false
  at_61     | 61             | 33_000     | 70_000        | false
  at_64     | 64             | 36_000     | 250_000       | true
  at_94     | 94             | 66_000     | 135_000       | false
  at_109    | 109            | 81_000     | 165_000       | false
  at_128    | 128            | 100_000    | 250_000       | false
}

const crowd_size = 700

fn check_refusal(port: net.Port, megabytes: Int) {
  options = exec.Start { settings: [memory_limit(megabytes)] }
  ended = exec.run(server_command(port, []), options, timeout: 10s)
  message = ended.error.utf8_lossy()
  if ended.status is not :exited(1) { panic("at {megabytes}M it didn't exit with 1: {message}") }
  if not message.contains("needs at least 29M ") { panic("it said {message}") }
}

fn check_page(edit client: Client, after: Int, first: Int) {
  _ = client.ask("reports {after}", "ok count=100")
  for number in first..first + 100 { _ = client.read("report={number} ") }
}

// Most of the minute is skipped, and the real clock ends it while nobody calls.
fn check_walking_away(edit client: Client, last_report: Int) {
  name = long_name(0)
  _ = client.ask("trade {name} 1")
  _ = client.ask("advance 58")
  _ = tasks.sleep(3s)
  _ = client.ask("status {name}", "ok step=none ")
  _ = client.ask("reports {last_report}", "ok count=1")
  report = client.read("report={last_report + 1} ")
  if not report.ends_with(" kind=abandoned rider={name} locker=1 step=trade how=never_opened") {
    panic("the report was {report}")
  }
}

// Each caller asks for the longest reply at once, and gets all of it or is told that there's no
// room.
fn check_crowd(port: net.Port) {
  var crowd = List.filled_by(crowd_size, _ => Client(port)), served = 0
  for caller in crowd { caller.send("reports") }
  for edit caller in crowd {
    reply = caller.read_any()
    if reply == "err server_full" { continue }
    if reply != "ok count=100" { panic("a caller got {reply}") }
    for _ in 0..100 { _ = caller.read("report=") }
    served += 1
  }

  if served < 100 { panic("only {served} callers were served") }
}

// The server takes a moment to find that the crowd has gone.
fn reconnect(port: net.Port) -> Client {
  for _ in 0..50 {
    _ = tasks.sleep(100ms)
    var client = Client(port)
    client.send("advance 0")
    if client.read_any() != "err server_full" { return client }
  }

  panic("the server is still full")
}

fn check_when_full(port: net.Port, limit: Limit) {
  server = start_server(port, ["--lockers", "100", "--batteries", "99"], limit.megabytes)
  var client = Client(port), made = limit.reports
  riders = client.join_everyone()
  if riders != limit.room {
    panic("at {limit.megabytes}M there was room for {riders} riders")
  }

  client.make_reports(made, riders, 100)
  check_page(edit client, after: 0, first: made - limit.room + 1)
  check_page(edit client, after: made - 1_000, first: made - 999)
  if limit.waits_for_clock {
    check_walking_away(edit client, made)
    made += 1
  }

  // Every rider is stored again, and then all the lockers' minutes run out together.
  client.ask_each(riders, "ok ", rider => ["ride {long_name(rider)} 1"])
  client.ask_each(99, "ok ", rider => {
    name = long_name(rider)
    ["trade {name} 1", "open {name} {rider + 1}", "remove {name} {rider + 1}"]
  })

  _ = client.ask("advance 60")
  _ = client.ask("restock 100", "ok count=1")
  _ = client.read("locker=100 ")

  check_crowd(port)
  client = reconnect(port)
  _ = client.ask("reports {made + 197}", "ok count=1")
  _ = client.read("report={made + 198} ")
  _ = client.ask("status {long_name(riders - 1)}", "ok step=none ")
  stop_server(server)
}

fn main() {
  port = settings.port("PORT") else panic("PORT isn't set")

  // Two servers run side by side, and take the limits in turn.
  _ = tasks.map_index(2, lane => {
    own_port = net.Port(Int(port) + lane)
    for at in lane..Limit.all.size by 2 { check_when_full(own_port, Limit.all[at]) }
  })

  // Stet's runtime takes no limit under 16M.
  for megabytes in [16, 28] { check_refusal(port, megabytes) }
}
