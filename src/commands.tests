// Handles a request as talk.stet does. A refused request's draft is discarded.
fn World.send(edit self, line: Str) -> Text {
  var draft = copy self
  reply = run(edit draft, protocol.parse(line)) catch refusal { return "err {refusal.name}" }
  self = draft
  reply
}

fn World.play(edit self, lines: [Str]) {
  for line in lines { expect @send(line).starts_with("ok") }
}

// Five lockers, with B1 to B3 in the first three. Ann has B4, and Bo has B5.
fn world_after(lines: [Str]) -> World {
  var world = World(5, 3)
  world.play(["join ann", "join bo"])
  world.play(lines)
  world
}

// ## On the road

test "a rider joins with a new battery" {
  var world = world_after([])
  expect world.send("join cem") == "ok battery=B6 charge=100 range=80 health=100 temp=25"
  expect world.send("battery B6")
    == "ok rider=cem battery=B6 charge=100 range=80 health=100 temp=25"
  expect world.send("battery B2").starts_with("ok locker=2 battery=B2 ")
  expect world.send("join cem") == "err name_taken"
}

test "a ride drains, wears and warms the battery, and can't outlast it" {
  var world = world_after([])
  expect world.send("ride ann 60").ends_with("battery=B4 charge=25 range=20 health=99 temp=49")
  expect world.send("ride ann 21") == "err out_of_range"
  expect world.send("ride ann 20").ends_with("battery=B4 charge=0 range=0 health=99 temp=57")
  expect world.send("status bo").ends_with("battery=B5 charge=100 range=80 health=100 temp=25")
}

test "a bad request is told why" {
  var world = world_after([])
  for (line, refusal) in [
    ("", "unknown_command"),
    ("JOIN cem", "unknown_command"),
    ("join", "bad_arguments"),
    ("join a=b", "bad_arguments"),
    ("ride ann 0", "bad_arguments"),
    ("ride ann -1", "bad_arguments"),
    ("ride ann 99999999999999999999", "bad_arguments"),
    ("ride cem 1", "no_such_rider"),
    ("status cem", "no_such_rider"),
    ("battery 1", "bad_arguments"),
    ("battery B6", "no_such_battery"),
  ] {
    expect world.send(line) == "err {refusal}"
  }
}
