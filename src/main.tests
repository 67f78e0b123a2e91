// These tests run the real main on a simulated network and clock.
import runtime
import sim
import tasks
import server/scenarios { checkpoint, close, main_host, send_sigterm, wait, write_bytes }
import ./commands
import ./protocol

with scenarios

fn with_server(flags: [Text], scenario: fn()) {
  var settings: List<Text> = ["--listen", "127.0.0.1:8090"]
  settings.extend(flags)
  scenarios.run(main, settings: settings, scenario)
}

// Sends a request on the named connection, which stays open, and returns the reply.
fn send(connection: Str, request: Str) -> Text {
  write_bytes(connection, "{request}\n", 1s).bytes().utf8_lossy().trim_end()
}

test "the flags set the cabinet's size" {
  with_server(["--lockers", "2", "--batteries", "1"], () => {
    expect send("app", "lockers").lines() == [
      "ok count=2",
      "locker=1 state=stock door=latched charger=off battery=B1 charge=100 range=80 health=100 temp=25",
      "locker=2 state=empty door=latched charger=off",
    ]
  })
}

test "by default there are eight lockers, and six have a battery" {
  with_server([], () => {
    lockers = send("app", "lockers")
    expect lockers.count("state=stock") == 6 and lockers.count("state=empty") == 2
  })
}

test "time passes by itself, and advance adds to it" {
  with_server([], () => {
    wait(90.5s)
    expect send("app", "advance 10") == "ok time=100"
  })
}

test "a manual clock moves only by advance" {
  with_server(["--manual-clock"], () => {
    wait(90.5s)
    expect send("app", "advance 10") == "ok time=10"
  })
}

test "a swap outlives its connection, and is abandoned in real time" {
  with_server([], () => {
    _ = send("app", "join ann\nswap ann 5\nopen ann 7\ninsert ann 7")
    close("app")
    expect send("app", "close ann 7").starts_with("ok step=collect locker=1 ")

    close("app")
    wait(61s)
    expect send("fleet", "reports").ends_with(" locker=1 step=collect how=never_opened held=7")
    expect send("app", "cancel ann").starts_with("ok step=take_back locker=7 ")
  })
}

test "the real clock ends a visit after a minute, however busy other callers are" {
  with_server([], () => {
    _ = send("ann", "join ann\nswap ann 5\njoin bo")
    for _ in 0..70 {
      _ = send("bo", "swap bo 5\ncancel bo\nopen bo 7\nrepair 7\nstatus ann")
      wait(1s)
    }

    expect send("ann", "reports").lines() == [
      "ok count=1",
      "report=1 time=60 kind=abandoned rider=ann locker=7 step=deposit how=never_opened",
    ]
  })
}

test "a visit that runs out while memory is short doesn't end the server, and is still reported" {
  with_server([], () => {
    _ = send("app", "join ann\ntrade ann 5")
    sim.allow_panics(10)
    runtime.simulate_memory_shortage(true)
    wait(65s)
    runtime.simulate_memory_shortage(false)
    expect send("app", "reports").lines() == [
      "ok count=1",
      "report=1 time=60 kind=abandoned rider=ann locker=1 step=trade how=never_opened",
    ]
  })
}

// The server can't run for a while, as in a paused container, and the request waits for it.
fn send_during_stall(stall: Duration, request: Str) -> Text {
  main_host().pause(stall)
  write_bytes("app", "{request}\n", stall + 1s).bytes().utf8_lossy().trim_end()
}

test "a swap that's asked for while the server is stalled still gets its minute" {
  with_server([], () => {
    _ = send("app", "join ann")
    expect send_during_stall(65s, "swap ann 5").starts_with("ok step=deposit locker=7 ")
    expect send("app", "reports") == "ok count=0"
    expect send("app", "open ann 7").starts_with("ok step=deposit locker=7 door=open ")
  })
}

table Probe | request: Str {
  time      | "advance 0"
  skip      | "advance 30"
  swap      | "swap ann 5"
  open      | "open ann 7"
  status    | "status ann"
  drain     | "set B1 charge 0"
  lockers   | "lockers"
  reports   | "reports"
}

type Delay = Int where 0 <= it <= 70
data Turn { seconds: Delay, is_stalled: Bool, probe: Probe }

test "every request sees all the time that has passed, stalled or not" (turns: [Turn; 6]) {
  with_server([], () => {
    started = checkpoint().at
    _ = send("app", "join ann")
    var model = World(8, 6), elapsed = 0
    model.join("ann")
    for turn in turns {
      // Each request runs halfway through a second, and the model is moved to that second by hand.
      elapsed += 1 + turn.seconds
      model.advance(1 + turn.seconds)
      delay = Duration.from_ms(started + elapsed * 1_000 + 500 - checkpoint().at)
      request = turn.probe.request
      expected = commands.run(edit model, protocol.parse(request)) catch e { "err {e.name}" }
      if turn.is_stalled {
        expect send_during_stall(delay, request) == expected
      } else {
        wait(delay)
        expect send("app", request) == expected
      }
    }
  })
}

test "of riders who race for one battery, one gets it and the others get their own back" {
  with_server(["--lockers", "4", "--batteries", "1"], () => {
    for number in 2..=4 {
      name = "rider-{number}"
      _ = send(name, "join {name}\nswap {name} 5\nopen {name} {number}\ninsert {name} {number}")
    }

    replies = simulate(only: [], () => {
      tasks.map_index(3, at => send("rider-{at + 2}", "close rider-{at + 2} {at + 2}"))
    })

    expect replies.count(reply => reply.starts_with("ok step=collect locker=1 ")) == 1
    expect replies.count(reply => reply.starts_with("ok step=take_back ")) == 2
  })
}

test "of riders who race to trade at a full cabinet, each battery goes to one" {
  with_server(["--lockers", "2", "--batteries", "2"], () => {
    for number in 0..3 { _ = send("rider-{number}", "join rider-{number}") }

    replies = simulate(only: [], () => {
      tasks.map_index(3, number => {
        name = "rider-{number}"
        var reply = send(name, "trade {name} 5")
        for locker in 1..=2 {
          if not reply.starts_with("ok step=trade locker={locker} ") { continue }
          for verb in ["open", "remove", "close"] { reply = send(name, "{verb} {name} {locker}") }
        }

        reply
      })
    })

    for start in ["ok step=none battery=B1 ", "ok step=none battery=B2 ", "err no_replacement"] {
      expect replies.count(reply => reply.starts_with(start)) == 1
    }

    expect send("fleet", "lockers").count(" state=awaiting ") == 2
  })
}

test "vans and new riders who race never share a locker or a number" {
  with_server(["--lockers", "3", "--batteries", "0"], () => {
    requests = ["restock 2", "join ann", "restock 2", "join bo"]
    replies = simulate(only: [], () => tasks.map_index(4, at => send("app-{at}", requests[at])))

    heard = replies.join("\n")
    for number in 1..=3 { expect heard.count("locker={number} ") == 1 }
    for number in 1..=5 { expect heard.count(" battery=B{number} ") == 1 }
    expect send("fleet", "battery B6") == "err no_such_battery"
  })
}

test "bad arguments keep the connection, and a line that isn't a command closes it" {
  with_server([], () => {
    expect send("app", "lockers 1") == "err bad_arguments"

    reply = write_bytes("app", "hello\nlockers\n", 1s)
    expect reply.bytes() == "err unknown_command\n"
    expect reply.is_closed()
  })
}

test "a restock with bad arguments keeps the connection, and brings nothing" {
  with_server(["--manual-clock"], () => {
    for request in ["restock", "restock 0", "restock 101", "restock two", "restock 1 2"] {
      reply = write_bytes("app", "{request}\n", 1s)
      expect reply.bytes() == "err bad_arguments\n" and not reply.is_closed()
    }

    expect send("app", "battery B7") == "err no_such_battery"
  })
}

test "a refused request leaves the lockers, the riders and the reports as they were" {
  with_server(["--manual-clock"], () => {
    _ = send("app", "join ann\njoin bo\nswap ann 5\nopen ann 7\ninsert ann 7\nadvance 10")
    look = "lockers\nstatus ann\nstatus bo\nreports"
    before = send("app", look)
    for request in ["join ann", "swap ann 9", "ride bo 81", "insert bo 7", "close bo 7", "jam 9"] {
      expect send("app", request).starts_with("err ")
      expect send("app", look) == before
    }
  })
}

test "a report that hasn't been made is refused, and the connection stays open" {
  with_server(["--manual-clock"], () => {
    expect send("app", "reports 0") == "ok count=0"
    for after in [1, 500] {
      reply = write_bytes("app", "reports {after}\n", 1s)
      expect reply.bytes() == "err no_such_report\n" and not reply.is_closed()
    }

    _ = send("app", "set B1 damage wet")
    expect send("app", "reports 0")
      == "ok count=1\nreport=1 time=0 kind=quarantined locker=1 battery=B1 damage=wet"
    expect send("app", "reports 1") == "ok count=0"
    expect send("app", "reports 2") == "err no_such_report"
  })
}

test "a line that's too long closes the connection" {
  with_server([], () => {
    reply = write_bytes("app", "lockers{" ".repeat(250)}\n", 1s)
    expect reply.bytes() == "err line_too_long\n"
    expect reply.is_closed()
  })
}

test "a shutdown doesn't wait for an idle client" {
  with_server([], () => {
    expect send("app", "lockers").starts_with("ok count=8\n")
    since = checkpoint()
    send_sigterm()
    expect since.exit_codes() == [0]
    expect checkpoint().at - since.at < 1000
  })
}
