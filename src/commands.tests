// Examples of each command. random_play.tests checks the same rules on requests drawn at random.
import ./fixtures {
  TestWorld, cooler, fresh, full, full_cabinet_after, owing_after, spent, stocked,
  taking_back_after, world_after, world_partway,
}
import ./world { can_return, can_swap, can_take_back, can_trade }

// ## On the road

test "a rider joins with a new battery" {
  var world = world_after([])
  expect world.send("join cem") == "ok step=none battery=B6 {full}"
  expect world.send("battery B6") == "ok rider=cem battery=B6 {full}"
  expect world.send("battery B2").starts_with("ok locker=2 battery=B2 ")
  expect world.send("join cem") == "err name_taken"
}

test "a smaller cabinet takes fewer riders, and keeps fewer of the latest reports" {
  var world = TestWorld(2, 1, room: 1_000)
  for rider in 0..1_000 { world.play(["join r{rider}"]) }
  expect world.send("join one-more") == "err too_many_riders"
  expect world.send("join r0") == "err name_taken"

  for _ in 0..1_001 { world.play(["swap r0 1", "open r0 2", "close r0 2"]) }
  expect world.send("reports").starts_with("ok count=100\nreport=2 ")
}

test "a ride drains, wears and warms the battery, and can't outlast it" {
  var world = world_after([])
  expect world.send("ride ann 60").ends_with("battery=B4 charge=25 range=20 health=99 temp=49")
  expect world.send("ride ann 21") == "err out_of_range"
  expect world.send("ride ann 20").ends_with("battery=B4 charge=0 range=0 health=99 temp=57")
  expect world.send("status bo").ends_with("battery=B5 {full}")
}

test "a ride warms by the health that's shown, up to 60 degrees, and never cools" {
  var world = TestWorld(8, 6)
  world.play(["join a", "join b", "join c"])
  expect world.send("ride a 49").ends_with(" charge=38 range=31 health=99 temp=44")
  world.play(["ride b 1"])
  expect world.send("ride b 48").ends_with(" charge=38 range=31 health=99 temp=45")

  world.play(["set B9 health 50"])
  expect world.send("ride c 40").ends_with(" charge=0 range=0 health=49 temp=60")
  world.play(["set B7 temp 65"])
  expect world.send("ride a 1").ends_with(" charge=37 range=30 health=99 temp=65")
}

test "a bad request is told why" {
  var world = world_after([])
  for (line, refusal) in [
    ("", "unknown_command"),
    ("JOIN cem", "unknown_command"),
    ("join", "bad_arguments"),
    ("join a=b", "bad_arguments"),
    ("ride ann 0", "bad_arguments"),
    ("ride ann -1", "bad_arguments"),
    ("ride ann 99999999999999999999", "bad_arguments"),
    ("ride cem 1", "no_such_rider"),
    ("status cem", "no_such_rider"),
    ("advance 86401", "bad_arguments"),
    ("set B1 charge 101", "bad_arguments"),
    ("set B1 health 0", "bad_arguments"),
    ("set B1 damage haunted", "bad_arguments"),
    ("set B6 temp 20", "no_such_battery"),
    ("jam", "bad_arguments"),
    ("set B1 color 5", "bad_arguments"),
    ("jam 6", "no_such_locker"),
    ("swap cem 5", "no_such_rider"),
    ("trade ann", "bad_arguments"),
    ("trade ann 0", "bad_arguments"),
    ("trade cem 1001", "bad_arguments"),
    ("trade cem 1000", "no_such_rider"),
    ("return", "bad_arguments"),
    ("return ann 1", "bad_arguments"),
    ("return cem", "no_such_rider"),
    ("cancel cem", "no_such_rider"),
    ("battery 1", "bad_arguments"),
    ("battery B6", "no_such_battery"),
  ] {
    expect world.send(line) == "err {refusal}"
  }
}

// ## A swap

test "a rider hands in a spent battery and leaves with a full one" {
  var world = world_after(["ride ann 40"])
  expect world.send("swap ann 30").starts_with("ok step=deposit locker=4 door=unlatched")
  expect world.send("open ann 4").starts_with("ok step=deposit locker=4 door=open")
  expect world.send("insert ann 4").ends_with(" held=4")
  expect world.send("close ann 4").starts_with("ok step=collect locker=1 door=unlatched")
  expect world.locker_line(4)
    .starts_with("locker=4 state=held door=latched charger=on rider=ann battery=B4 ")

  world.play(["open ann 1"])
  expect world.send("remove ann 1").starts_with("ok step=close locker=1 door=open")
  expect world.send("close ann 1") == "ok step=none {fresh}"
  expect world.locker_line(4)
    .starts_with("locker=4 state=stock door=latched charger=on battery=B4 charge=50")
  expect world.send("battery B1").starts_with("ok rider=ann ")
  expect world.send("battery B4").starts_with("ok locker=4 ")
}

test "the replacement is the least charged battery that covers the trip and a fifth more" {
  for (km, number) in [(33, 4), (34, 2), (66, 2)] {
    var world = world_after(["ride ann 40", "swap ann 30"])
    _ = world.at_locker("insert", "ann", 4)
    _ = world.at_locker("remove", "ann", 1)
    world.play(["swap bo {km}"])
    expect world.at_locker("insert", "bo", 1).starts_with("ok step=collect locker={number} ")
  }
}

test "a swap that can't work is refused before the rider gives anything up" {
  var world = world_after(["join cem"])
  expect world.send("swap ann 67") == "err no_replacement"
  world.play(["swap ann 5", "swap bo 5"])
  expect world.send("swap ann 5") == "err in_progress"
  expect world.send("swap cem 5") == "err no_empty_locker"
}

test "only the rider at a locker can use it, and only in a possible order" {
  var world = world_after(["swap ann 5"])
  expect world.send("open bo 4") == "err latched"
  expect world.send("open ann 1") == "err latched"
  expect world.send("open ann 6") == "err no_such_locker"
  expect world.send("insert ann 4") == "err door_closed"
  expect world.send("close ann 4") == "err door_closed"

  world.play(["open ann 4"])
  expect world.send("open ann 4") == "err door_open"
  expect world.send("insert bo 4") == "err latched"
  expect world.send("remove ann 4") == "err hands_full"

  world.play(["insert ann 4", "remove ann 4", "insert ann 4"])
  expect world.send("insert ann 4") == "err hands_empty"
  expect world.send("ride ann 1") == "err hands_empty"

  world.play(["close ann 4", "open ann 1", "remove ann 1"])
  expect world.send("open ann 4") == "err latched"
  expect world.send("insert ann 1") == "err wrong_step"
}

test "the rider and their hands are checked before a locker that doesn't exist" {
  var world = TestWorld(8, 6)
  world.play(["join a"])
  expect world.send("remove a 9") == "err hands_full"
  expect world.send("insert a 9") == "err no_such_locker"
  expect world.send("close b 9") == "err no_such_rider"

  world.play(["swap a 5", "open a 7", "insert a 7"])
  expect world.send("insert a 9") == "err hands_empty"
  expect world.send("remove a 9") == "err no_such_locker"
}

// ## Taking a battery back

test "a rider who cancels at any step ends up with one battery, and the doors all latch" {
  steps = each(0..=7)
  var world = world_partway(steps)
  reply = world.send("cancel ann")
  if 3 <= steps <= 5 {
    expect reply.starts_with("ok step=take_back locker=4 door=unlatched")
    expect world.send("open ann 1") == "err latched"
    _ = world.at_locker("remove", "ann", 4)
  }

  expect world.send("status ann")
    .starts_with("ok step=none battery=B{if steps <= 5 { 4 } else { 1 }} ")
  expect world.send("lockers").count("door=latched") == 5
}

test "when another rider gets the last replacement, the deposit is given back" {
  var world = TestWorld(3, 1)
  world.play(["join ann", "join bo", "swap ann 5", "swap bo 5"])
  expect world.at_locker("insert", "bo", 3).starts_with("ok step=collect locker=1 ")

  // Bo's battery is full, but it's still his.
  expect world.at_locker("insert", "ann", 2).starts_with("ok step=take_back locker=2 ")
  expect world.at_locker("remove", "ann", 2).starts_with("ok step=none battery=B2 ")
  expect world.send("reports") == "ok count=1\nreport=1 time=0 kind=failed rider=ann"
}

test "a rider who leaves the replacement where it is may ask for another" {
  var world = world_partway(5)
  expect world.send("close ann 1") == "ok step=none held=4"
  expect world.send("swap ann 10").starts_with("ok step=collect locker=1 ")
}

test "a rider who's sent to take their battery back may have a replacement instead" {
  var world = taking_back_after([])
  expect world.send("swap a 1") == "err no_replacement"
  expect world.send("status a") == "ok step=take_back locker=2 door=unlatched seconds=50 held=2"

  world.play(["repair 1"])
  expect world.send(each("trade a 1", "return a")) == "err in_progress"
  expect world.send("swap a 40") == "ok step=collect locker=1 door=unlatched seconds=60 held=2"
  expect world.locker_line(2)
    == "locker=2 state=held door=latched charger=off rider=a battery=B2 {full}"
  expect world.send("reports") == "ok count=1\nreport=1 time=0 kind=failed rider=a"
}

test "once the door to their own battery is open, it's too late for a replacement" {
  var world = taking_back_after(["repair 1", "swap a 40"])
  expect world.send("cancel a") == "ok step=take_back locker=2 door=unlatched seconds=60 held=2"
  world.play(["open a 2"])
  expect world.send("swap a 40") == "err in_progress"
  expect world.send("remove a 2") == "ok step=close locker=2 door=open seconds=60 battery=B2 {full}"
}

test "a rider who asks for a replacement instead, and loses it, gets their own back past a jam" {
  var world = taking_back_after(["repair 1", "jam 2", "swap a 40"])
  expect world.locker_line(2).starts_with("locker=2 state=held door=jammed ")
  world.play(["set B1 charge 59"])
  expect world.at_locker("remove", "a", 2) == "ok step=none battery=B2 {full}"
}

test "the proved journeys start from states that riders really reach" {
  expect can_swap(world_after(["ride ann 40"]).inner, "ann", 66)
  expect can_trade(full_cabinet_after([]).inner, "ann", 66)
  expect can_swap(taking_back_after(["repair 1"]).inner, "a", 66)

  var held = world_partway(4)
  expect can_take_back(held.inner, "ann", 3)
  held.play(["advance 60", "jam 5"])
  expect can_swap(held.inner, "ann", 66)

  owing = owing_after([each("advance 0", "advance 86400"), "jam 1", "set B3 temp 90"])
  debt = owing.inner.rider("ann").debt() else panic("she owes a battery")
  expect can_return(owing.inner, "ann", debt)
}

// ## Time

test "a hot deposit cools before it's charged or offered" {
  var world = TestWorld(2, 1)
  world.play(["join ann", "join bo", "ride ann 60", "swap ann 5"])
  _ = world.at_locker("insert", "ann", 2)
  _ = world.at_locker("remove", "ann", 1)

  world.play(["advance 400"])
  expect world.locker_line(2)
    == "locker=2 state=hot door=latched charger=off battery=B2 charge=25 range=20 health=99 temp=45"
  expect world.send("swap bo 5") == "err no_replacement"

  world.play(["advance 3601"])
  expect world.locker_line(2)
    == "locker=2 state=stock door=latched charger=on battery=B2 charge=75 range=60 health=99 temp=35"

  world.play(["advance 86400"])
  expect world.locker_line(2)
    == "locker=2 state=stock door=latched charger=off battery=B2 charge=100 range=79 health=99 temp=25"
  expect world.send("swap bo 5").starts_with("ok step=deposit ")
}

test "a battery cools in a rider's hands" {
  var world = world_after(["advance 500", "ride ann 50", "advance 1000"])
  expect world.send("status ann").ends_with(" charge=37 range=30 health=99 temp=35")
  expect world.send("ride ann 10").ends_with(" temp=39")
}

// ## Walking away

test "a swap that's left at any step is reported after a minute, and the doors all latch" {
  (steps, report) = each(
    (1, "locker=4 step=deposit how=never_opened"),
    (2, "locker=4 step=deposit how=left_open"),
    (3, "locker=4 step=deposit how=left_open held=4"),
    (4, "locker=1 step=collect how=never_opened held=4"),
    (5, "locker=1 step=collect how=left_open held=4"),
    (6, "locker=1 step=close how=left_open"),
  )
  var world = world_partway(steps)
  world.play(["advance 59"])
  expect world.send("status ann").contains(" seconds=1 ")
  expect world.send("reports") == "ok count=0"

  world.play(["advance 500"])
  expect world.send("reports") == "ok count=1\nreport=1 time=60 kind=abandoned rider=ann {report}"
  expect world.send("lockers").count("door=latched") == 5
}

test "visits that run out in the same second are reported by locker" {
  var world = TestWorld(8, 6)
  world.play(["join a", "join b", "join c"])
  world.play(["swap a 5", "open a 7", "insert a 7", "set B7 damage wet"])
  world.play(["trade c 5", "trade b 5", "open c 1", "remove c 1", "advance 60"])
  expect world.send("reports").lines() == [
    "ok count=5",
    "report=1 time=60 kind=abandoned rider=c locker=1 step=return how=left_open",
    "report=2 time=60 kind=unreturned rider=c locker=1 battery=B9",
    "report=3 time=60 kind=abandoned rider=b locker=2 step=trade how=never_opened",
    "report=4 time=60 kind=quarantined locker=7 battery=B7 damage=wet",
    "report=5 time=60 kind=abandoned rider=a locker=7 step=deposit how=left_open held=7",
  ]
}

test "a swap that's finished or canceled isn't reported" {
  var world = world_partway(7)
  world.play(["swap bo 5", "cancel bo", "advance 100"])
  expect world.send("reports") == "ok count=0"
}

test "closing a door without moving the battery abandons the swap at once" {
  var world = world_after(["swap ann 5", "open ann 4"])
  expect world.send("close ann 4").starts_with("ok step=none battery=B4 ")
  expect world.send("reports").ends_with(" rider=ann locker=4 step=deposit how=closed_early")
}

test "a battery is held for its rider for as long as they stay away" {
  var world = TestWorld(3, 1)
  world.play(["join ann", "join bo", "ride ann 9", "swap ann 5"])
  _ = world.at_locker("insert", "ann", 2)
  world.play(["advance 86400", "swap bo 60"])

  // Ann's has charged, and is now the better match for Bo's trip.
  expect world.at_locker("insert", "bo", 3).starts_with("ok step=collect locker=1 ")
  world.play(["cancel ann", "advance 86400"])
  expect world.send("reports 2")
    .ends_with(" rider=ann locker=2 step=take_back how=never_opened held=2")

  world.play(["cancel ann"])
  expect world.at_locker("remove", "ann", 2).starts_with("ok step=none battery=B2 charge=100 ")
}

// ## Bad batteries

test "a battery's condition can be set wherever it is" {
  id = each("B1", "B4")
  var world = world_after(["set {id} charge 50", "set {id} temp 69"])
  expect world.send("set {id} health 70").ends_with(" charge=50 range=28 health=70 temp=69")
  expect world.send("set {id} temp 70").ends_with(" temp=70 damage=overheated")
  expect world.send("set {id} temp 20").ends_with(" temp=20 damage=overheated")
}

test "a worn battery warms faster on a ride" {
  var world = world_after(["set B4 health 50"])
  expect world.send("ride ann 20").ends_with(" temp=43")
  expect world.send("ride bo 20").ends_with(" temp=33")
}

test "a damaged deposit is quarantined and never charged, and its rider still gets a replacement" {
  var world = world_after(["ride ann 40", "set B4 damage swollen", "swap ann 5"])
  expect world.at_locker("insert", "ann", 4)
    == "ok step=collect locker=1 door=unlatched seconds=60 quarantined=4"
  expect world.at_locker("remove", "ann", 1).starts_with("ok step=none battery=B1 ")

  world.play(["advance 86400"])
  expect world.locker_line(4)
    .starts_with("locker=4 state=quarantined door=latched charger=off battery=B4 charge=50 ")
}

test "a damaged deposit is reported once and not given back, however its door comes to shut" {
  var world = world_partway(3)
  world.play(["set B4 damage wet", each("close ann 4", "cancel ann", "advance 60")])
  expect world.send("cancel ann") == "ok step=none quarantined=4"
  expect world.send("open ann 4") == "err latched"

  world.play(["set B4 temp 30"])
  expect world.send("reports").count(" kind=quarantined locker=4 battery=B4 damage=wet") == 1
  expect world.send("swap ann 5").starts_with("ok step=collect locker=1 ")
}

test "more damage in quarantine isn't reported again" {
  var world = TestWorld(8, 6)
  world.play(["set B1 damage wet"])
  expect world.send("set B1 temp 80").ends_with(" temp=80 damage=wet")
  expect world.send("set B1 damage cracked").ends_with(" temp=80 damage=cracked")
  expect world.send("reports")
    == "ok count=1\nreport=1 time=0 kind=quarantined locker=1 battery=B1 damage=wet"
}

test "a replacement that goes bad is withdrawn, even with its door open" {
  var world = world_partway(each(4, 5))
  condition = each("temp 45", "charge 7", "health 7", "damage cracked")
  world.play(["set B1 {condition}"])
  expect world.send("remove ann 1") == "err latched"
  expect world.send("status ann").starts_with("ok step=collect locker=2 ")

  world.play(["set B3 {condition}", "set B2 {condition}"])
  expect world.send("reports").ends_with(" kind=failed rider=ann")
  expect world.at_locker("remove", "ann", 4).starts_with("ok step=none battery=B4 ")
}

test "a rider may take their own battery back hot or flat, but not once it's damaged" {
  var world = world_partway(4)
  world.play(["cancel ann", "set B4 temp 69", "set B4 charge 0"])
  expect world.send("open ann 4").starts_with("ok step=take_back ")
  world.play(["set B4 temp 70"])
  expect world.send("status ann") == "ok step=none quarantined=4"
}

// ## Broken lockers

test "a rider is sent past a jammed empty locker, and keeps their battery if there's no other" {
  var world = world_after(["swap ann 5"])
  expect world.send("jam 4") == "ok locker=4 state=empty door=jammed charger=off"
  expect world.send("status ann").starts_with("ok step=deposit locker=5 ")

  world.play(["jam 5"])
  expect world.send("status ann").starts_with("ok step=none battery=B4 ")
  expect world.send("reports") == "ok count=1\nreport=1 time=0 kind=failed rider=ann"
  expect world.send("swap ann 5") == "err no_empty_locker"

  world.play(["repair 5"])
  expect world.send("swap ann 5").starts_with("ok step=deposit locker=5 ")
}

test "a rider gets their battery back even when every latch has jammed" {
  var world = world_partway(4)
  world.play(["jam 4", "jam 1"])
  expect world.send("status ann").starts_with("ok step=collect locker=2 ")
  world.play(["jam 2", "jam 3", "jam 4"])
  expect world.at_locker("remove", "ann", 4).starts_with("ok step=none battery=B4 ")
}

test "the trip that a rider asked for still decides, after a jam and a withdrawn offer" {
  // B1 is the least charged, and is good for 33 km and not for 34.
  var world = world_after(["set B1 charge 50", "swap ann 34", "jam 4"])
  expect world.at_locker("insert", "ann", 5).starts_with("ok step=collect locker=2 ")
  world.play([each("jam 2", "set B2 charge 50")])
  expect world.send("status ann").starts_with("ok step=collect locker=3 ")

  world.play(["advance 60", "set B1 charge 50", "swap ann 33"])
  expect world.send("status ann").starts_with("ok step=collect locker=1 ")
}

test "a jam gives a collecting rider who has left a new minute" {
  var world = TestWorld(8, 6)
  world.play(["join a", "swap a 40", "open a 7", "insert a 7", "close a 7"])
  world.play(["advance 59", "jam 1", "advance 59"])
  expect world.send("status a") == "ok step=collect locker=2 door=unlatched seconds=1 held=7"
  expect world.send("reports") == "ok count=0"

  world.play(["advance 1"])
  expect world.send("reports").lines() == [
    "ok count=1",
    "report=1 time=119 kind=abandoned rider=a locker=2 step=collect how=never_opened held=7",
  ]
}

test "a jam doesn't stop a rider whose door is already open" {
  var world = world_partway(5)
  world.play(["jam 1", "remove ann 1", "close ann 1"])
  expect world.locker_line(1) == "locker=1 state=empty door=jammed charger=off"
}

test "a broken charger charges nothing until it's repaired" {
  var world = world_after(["set B1 charge 0", "break_charger 1", "advance 3600"])
  expect world.locker_line(1).contains(" charger=broken battery=B1 charge=0 ")
  world.play(["repair 1", "advance 3600"])
  expect world.locker_line(1).contains(" charger=on battery=B1 charge=50 ")
}

test "a deposit goes to a working charger before a lower one that's broken" {
  var world = TestWorld(3, 1)
  world.play(["break_charger 2", "join a", "ride a 80"])
  expect world.send("swap a 40")
    == "ok step=deposit locker=3 door=unlatched seconds=60 battery=B2 charge=0 range=0 health=99 temp=57"

  _ = world.at_locker("insert", "a", 3)
  _ = world.at_locker("remove", "a", 1)
  world.play(["advance 86400"])
  expect world.send("battery B2") == "ok locker=3 battery=B2 charge=100 range=79 health=99 temp=25"
}

test "a charger that breaks moves nobody, and a jam sends them to a broken one last" {
  var world = TestWorld(4, 1)
  world.play(["break_charger 2", "join a", "swap a 40"])
  for (fault, number) in [("break_charger 3", 3), ("jam 3", 4), ("jam 4", 2)] {
    world.play([fault])
    expect world.send("status a")
      == "ok step=deposit locker={number} door=unlatched seconds=60 battery=B2 {full}"
  }

  expect world.send("reports") == "ok count=0"
}

test "a trade takes no notice of a broken charger" {
  var world = world_after(["break_charger 1"])
  expect world.send("trade ann 5").starts_with("ok step=trade locker=1 ")
}

test "a repair leaves charge and wear alone, and doesn't cool a healthy battery" {
  var world = TestWorld(8, 6)
  world.play(["set B1 health 80", "set B1 charge 40", "set B1 temp 90", "advance 600"])
  expect world.send("repair 1")
    == "ok locker=1 state=stock door=latched charger=on battery=B1 charge=40 range=25 health=80 temp=25"

  world.play(["set B2 temp 50"])
  expect world.send("repair 2")
    == "ok locker=2 state=hot door=latched charger=off battery=B2 charge=100 range=80 health=100 temp=50"
}

test "a repair ends a quarantine, and a rider who's still waiting can have their battery" {
  var world = world_partway(4)
  world.play(["set B4 temp 90", "cancel ann"])
  expect world.send("repair 4").ends_with(" rider=ann battery=B4 {full}")
  expect world.send("cancel ann").starts_with("ok step=take_back locker=4 ")
}

// ## A trade

test "a full cabinet refuses a swap, and offers a trade" {
  var world = full_cabinet_after([])
  expect world.send("swap ann 40") == "err no_empty_locker"
  expect world.send("trade ann 67") == "err no_replacement"
  expect world.send("trade ann 40") == "ok step=trade locker=1 door=unlatched seconds=60 {spent}"
  expect world.locker_line(1) == "locker=1 state=trade door=unlatched charger=off rider=ann {fresh}"
  expect world.send("{each("swap", "trade")} ann 67") == "err in_progress"
}

test "a trade chooses its replacement as a swap does" {
  (km, number) = each((33, 2), (34, 1))
  var world = world_after(["set B2 charge 50"])
  expect world.send("trade ann {km}").starts_with("ok step=trade locker={number} ")
}

test "the replacement has the least energy, and not the least percent" {
  var world = TestWorld(8, 6)
  world.play(["set B2 charge 60", "set B3 health 50", "join a", "join b"])
  expect world.send("trade a 30").starts_with("ok step=trade locker=3 ")
  expect world.send("trade b 30").starts_with("ok step=trade locker=2 ")
}

test "a rider can trade past someone who walked away, and is never offered their battery" {
  var world = TestWorld(3, 2)
  world.play(["join ann", "swap ann 5", "open ann 3", "insert ann 3", "close ann 3"])
  expect world.send("trade ann 5") == "err in_progress"

  world.play(["advance 60", "set B3 charge 50", "join bob"])
  expect world.send("trade ann {each(5, 67)}") == "err hands_empty"
  expect world.send("swap bob 5") == "err no_empty_locker"
  expect world.send("trade bob 5")
    == "ok step=trade locker=1 door=unlatched seconds=60 battery=B4 {full}"
  expect world.send("cancel ann") == "ok step=take_back locker=3 door=unlatched seconds=60 held=3"
}

test "a fault sends a trade to another locker with a new minute, and with none left it fails" {
  var world = full_cabinet_after(["trade ann 40", "advance 10"])
  if each(true, false) {
    world.play(["open ann 1", "set B1 temp 45"])
  } else {
    world.play(["jam 1"])
  }

  expect world.send("status ann") == "ok step=trade locker=2 door=unlatched seconds=60 {cooler}"

  world.play([each("jam 2", "set B2 charge 59")])
  expect world.send("status ann") == "ok step=none {cooler}"
  expect world.send("reports") == "ok count=1\nreport=1 time=10 kind=failed rider=ann"
}

test "a trade that's left before the replacement is taken is abandoned, unless it's canceled" {
  var world = full_cabinet_after(["trade ann 40", "cancel ann", "trade ann 40", "advance 60"])
  world.play(["trade ann 40", "open ann 1", "close ann 1"])
  world.play(["trade ann 40", "open ann 1", "advance 60"])
  expect world.locker_line(1) == "locker=1 state=stock door=latched charger=off {fresh}"
  expect world.send("reports").lines() == [
    "ok count=3",
    "report=1 time=60 kind=abandoned rider=ann locker=1 step=trade how=never_opened",
    "report=2 time=60 kind=abandoned rider=ann locker=1 step=trade how=closed_early",
    "report=3 time=120 kind=abandoned rider=ann locker=1 step=trade how=left_open",
  ]
}

test "a rider takes the replacement and puts the spent battery in its place, in one minute" {
  var world = full_cabinet_after(["trade ann 40"])
  expect world.send("remove ann 1") == "err door_closed"
  world.play(["open ann 1"])
  expect world.send("insert ann 1") == "err wrong_step"

  world.play(["advance 10"])
  expect world.send("remove ann 1")
    == "ok step=return locker=1 door=open seconds=50 {fresh} owes=B3"
  expect world.send("remove ann 1") == "err hands_full"
  expect world.locker_line(1) == "locker=1 state=return door=open charger=off rider=ann"
  expect world.send("insert ann 1") == "ok step=close locker=1 door=open seconds=50 {fresh}"
  expect world.send("remove ann 1") == "err hands_full"
  expect world.send("insert ann 1") == "err wrong_step"

  expect world.send("close ann 1") == "ok step=none {fresh}"
  expect world.send("reports") == "ok count=0"
  expect world.locker_line(1) == "locker=1 state=hot door=latched charger=off {cooler}"
}

test "only the rider who's offered a trade can take it, and only where it's offered" {
  var world = full_cabinet_after(["join bob", "trade ann 40", "open ann 1", "set B1 temp 45"])
  world.play(["open ann 2"])
  expect world.send("remove ann 1") == "err latched"
  expect world.send("remove ann 3") == "err no_such_locker"
  expect world.send("remove bob 2") == "err hands_full"

  world.play(["jam 2", "remove ann 2"])
  expect world.send("insert bob 2") == "err latched"
  expect world.send("insert ann 1") == "err latched"
}

// ## Owing a battery

test "a rider who leaves with both gets no other, and the locker awaits them alone" {
  var world = owing_after(["join bob"])
  command = each("swap", "trade")
  expect world.send("{command} ann 5") == "err in_progress"

  world.play(["advance {each(60, 86_400)}", each("lockers", "repair 1")])
  expect world.send("status ann") == "ok step=none {fresh} owes=B3"
  expect world.locker_line(1) == "locker=1 state=awaiting door=latched charger=off rider=ann"
  expect world.send("{command} ann {each(5, 67)}") == "err owes_battery"
  expect world.send("swap bob 5") == "err no_empty_locker"
}

test "a jam doesn't send a depositing rider to a locker that awaits another" {
  var world = world_after(["trade ann 5"])
  _ = world.at_locker("remove", "ann", 1)
  world.play(["swap bo 5", "jam 4"])
  expect world.send("status bo").starts_with("ok step=deposit locker=5 ")
}

test "a ride uses only the replacement, and the owed battery keeps its charge and cools" {
  var world = owing_after(["advance 60"])
  expect world.send("ride ann 10")
    == "ok step=none battery=B1 charge=87 range=70 health=99 temp=29 owes=B3"
  expect world.send("battery B3") == "ok rider=ann {cooler}"

  world.play(["advance 940"])
  expect world.send("battery B3") == "ok rider=ann battery=B3 charge=25 range=20 health=99 temp=39"
}

test "two carried batteries each cool from their own last change" {
  var world = owing_after(["cancel ann", "advance 1000", "ride ann 10", "advance 200"])
  world.play(["return ann", "open ann 1"])
  expect world.send("insert ann 1")
    == "ok step=close locker=1 door=open seconds=60 battery=B1 charge=87 range=70 health=99 temp=27"
  expect world.send("battery B3") == "ok locker=1 battery=B3 charge=25 range=20 health=99 temp=37"
}

test "a set changes just the one that it names of a rider's two batteries" {
  var world = owing_after(["set B1 temp 60", "advance 1000", "set B3 charge 50", "advance 500"])
  expect world.send("battery B1")
    == "ok rider=ann battery=B1 charge=100 range=80 health=100 temp=45"
  expect world.send("battery B3") == "ok rider=ann battery=B3 charge=50 range=39 health=99 temp=34"
}

test "a rider may ride in the middle of a trade, and what they return is anyone's" {
  var world = world_after(["trade ann 5", "open ann 1", "ride ann 8", "remove ann 1"])
  world.play(["ride ann 16", "insert ann 1"])
  expect world.send("cancel ann").starts_with("ok step=none battery=B1 charge=80 ")
  world.play(["trade bo 5"])
  expect world.locker_line(1).contains(" rider=bo battery=B4 charge=90 ")
}

test "a damaged battery is taken in a trade, and quarantined however its door comes to shut" {
  var world = owing_after([])
  expect world.send("set B3 damage wet") == "ok rider=ann {spent} damage=wet"
  world.play(["insert ann 1"])
  expect world.send("reports") == "ok count=0"

  var left_open = copy world
  left_open.play(["advance 60"])
  expect left_open.send("reports").lines() == [
    "ok count=2",
    "report=1 time=60 kind=quarantined locker=1 battery=B3 damage=wet",
    "report=2 time=60 kind=abandoned rider=ann locker=1 step=close how=left_open",
  ]

  world.play([each("close ann 1", "cancel ann")])
  expect world.send("reports")
    == "ok count=1\nreport=1 time=0 kind=quarantined locker=1 battery=B3 damage=wet"
  expect world.locker_line(1)
    == "locker=1 state=quarantined door=latched charger=off {spent} damage=wet"
}

test "a rider who runs out of time with both is reported as abandoning, and then as owing" {
  var world = owing_after(["advance {each(60, 86_400)}", "cancel ann"])
  expect world.send("reports").lines() == [
    "ok count=2",
    "report=1 time=60 kind=abandoned rider=ann locker=1 step=return how=left_open",
    "report=2 time=60 kind=unreturned rider=ann locker=1 battery=B3",
  ]
}

test "a cancel doesn't end a debt, and reports it once" {
  var world = owing_after([])
  for _ in 0..2 {
    expect world.send("cancel ann") == "ok step=none {fresh} owes=B3"
  }

  expect world.send("reports")
    == "ok count=1\nreport=1 time=0 kind=unreturned rider=ann locker=1 battery=B3"
}

// ## Returning an owed battery

test "a return is refused to a rider who's at a locker, and then to one who owes nothing" {
  var world = full_cabinet_after([])
  expect world.send("return ann") == "err nothing_owed"
  for line in ["trade ann 40", "open ann 1", "remove ann 1", "insert ann 1"] {
    world.play([line])
    expect world.send("return ann") == "err in_progress"
  }

  world.play(["close ann 1"])
  expect world.send("return ann") == "err nothing_owed"
}

test "a jam neither refuses a return nor ends it" {
  ridden = "battery=B1 charge=87 range=70 health=99 temp=29"
  var world = owing_after(["advance 60", "ride ann 10"])
  expect world.send("jam 1") == "ok locker=1 state=awaiting door=jammed charger=off rider=ann"
  expect world.send("return ann")
    == "ok step=return locker=1 door=unlatched seconds=60 {ridden} owes=B3"
  expect world.send("return ann") == "err in_progress"

  if each(false, true) { world.play(["jam 1"]) }
  expect world.at_locker("insert", "ann", 1) == "ok step=none {ridden}"
  expect world.send("reports 2") == "ok count=0"
  expect world.locker_line(1) == "locker=1 state=hot door=jammed charger=off {cooler}"
}

test "each return that ends without the battery is reported again" {
  var world = owing_after(["cancel ann", "return ann", "open ann 1", "close ann 1"])
  world.play(["return ann", "cancel ann", "return ann", "advance 60"])
  expect world.send("reports 1").lines() == [
    "ok count=5",
    "report=2 time=0 kind=abandoned rider=ann locker=1 step=return how=closed_early",
    "report=3 time=0 kind=unreturned rider=ann locker=1 battery=B3",
    "report=4 time=0 kind=unreturned rider=ann locker=1 battery=B3",
    "report=5 time=60 kind=abandoned rider=ann locker=1 step=return how=never_opened",
    "report=6 time=60 kind=unreturned rider=ann locker=1 battery=B3",
  ]
}

// ## Restocking

test "a restock fills the lowest lockers first, and shares its numbers with join" {
  var world = TestWorld(8, 6)
  expect world.send("restock 1").lines() == ["ok count=1", stocked(7, "B7")]
  expect world.send("join ann") == "ok step=none battery=B8 {full}"
  expect world.send("restock 5").lines() == ["ok count=1", stocked(8, "B9")]
  expect world.send("battery B9") == "ok locker=8 battery=B9 {full}"
  expect world.send("battery B10") == "err no_such_battery"
  expect world.send("restock 1") == "ok count=0"
  expect world.send("join bob") == "ok step=none battery=B10 {full}"
  expect world.send("reports") == "ok count=0"
  expect world.send("advance 0") == "ok time=0"
}

test "a restock may fill a bare cabinet, which then trades but can't swap" {
  var world = TestWorld(2, 0)
  world.play(["join ann", "ride ann 60"])
  expect world.send("trade ann 40") == "err no_replacement"
  expect world.send("restock 100").lines() == ["ok count=2", stocked(1, "B2"), stocked(2, "B3")]
  expect world.send("swap ann 40") == "err no_empty_locker"
  expect world.send("trade ann 40")
    == "ok step=trade locker=1 door=unlatched seconds=60 battery=B1 charge=25 range=20 health=99 temp=49"
}

test "a restock passes over a jam, and fills a locker whose charger is broken" {
  var world = TestWorld(3, 0)
  world.play(["jam 1", "break_charger 2"])
  expect world.send("restock 3").lines()
    == ["ok count=2", stocked(2, "B1", charger: "broken"), stocked(3, "B2")]
  world.play(["repair 1"])
  expect world.send("restock 3").lines() == ["ok count=1", stocked(1, "B3")]
}

test "a restock passes over a rider's door, and its battery can finish their swap" {
  var world = TestWorld(3, 1)
  world.play(["join ann", "swap ann 40", "advance 10"])
  expect world.send("restock 5").lines() == ["ok count=1", stocked(3, "B3")]
  expect world.send("status ann")
    == "ok step=deposit locker=2 door=unlatched seconds=50 battery=B2 {full}"
  world.play(["open ann 2"])
  expect world.send("restock 5") == "ok count=0"
  world.play(["set B1 charge 10", "insert ann 2"])
  expect world.send("close ann 2") == "ok step=collect locker=3 door=unlatched seconds=60 held=2"
}

test "a restock passes over a locker that awaits a battery, so its rider can return that" {
  var world = world_after(["trade ann 5", "open ann 1", "remove ann 1"])
  world.play([each("close ann 1", "cancel ann", "advance 60"), each("lockers", "repair 1")])
  expect world.send("restock 3").lines() == ["ok count=2", stocked(4, "B6"), stocked(5, "B7")]
  expect world.locker_line(1) == "locker=1 state=awaiting door=latched charger=off rider=ann"

  world.play(["return ann"])
  expect world.at_locker("insert", "ann", 1) == "ok step=none battery=B1 {full}"
  expect world.send("battery B4") == "ok locker=1 battery=B4 {full}"
}

test "a locker that a rider has emptied is only restocked once its door is latched" {
  var world = world_after(["swap ann 5"])
  _ = world.at_locker("insert", "ann", 4)
  world.play(["open ann 1", "remove ann 1"])
  expect world.send("restock 2").lines() == ["ok count=1", stocked(5, "B6")]
  world.play(["close ann 1"])
  expect world.send("restock 2").lines() == ["ok count=1", stocked(1, "B7")]
}

test "a swap fails if its locker jams after a restock has filled the others" {
  var world = world_after(["swap ann 5", "restock 1", "jam 4"])
  expect world.send("status ann") == "ok step=none battery=B4 {full}"
  expect world.send("reports") == "ok count=1\nreport=1 time=0 kind=failed rider=ann"
}
