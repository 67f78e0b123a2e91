// What the tests of commands share: sending a request, parts of replies, and worlds to start from.
import ./cabinet { LockerCount }
import ./commands
import ./protocol
import ./room { Room, most_room }
import ./world { World }

// ## Sending requests

// A world that's driven by lines of the protocol. Test files can't share methods on World itself.
pub data TestWorld { inner: World }

pub fn TestWorld.new(lockers: LockerCount, batteries: Size, room: Room = most_room) -> TestWorld {
  TestWorld { inner: World(lockers, batteries, room) }
}

// Handles a request as talk.stet does. It needs no draft, since a refusal changes nothing.
pub fn TestWorld.send(edit self, line: Str) -> Text {
  commands.run(edit @inner, protocol.parse(line)) catch refusal { "err {refusal.name}" }
}

pub fn TestWorld.play(edit self, lines: [Str]) {
  for line in lines { expect @send(line).starts_with("ok") }
}

// Opens a locker, does something there and closes it. Returns the last reply.
pub fn TestWorld.at_locker(edit self, command: Str, name: Str, number: Int) -> Text {
  @play(["open {name} {number}", "{command} {name} {number}"])
  @send("close {name} {number}")
}

pub fn TestWorld.locker_line(edit self, number: Int) -> Text {
  copy @send("lockers").lines()[number]
}

// ## Parts of replies

pub const full = "charge=100 range=80 health=100 temp=25"
pub const fresh = "battery=B1 {full}"

// Ann's battery in `full_cabinet_after`, straight after her ride and once it has begun to cool.
pub const spent = "battery=B3 charge=25 range=20 health=99 temp=49"
pub const cooler = "battery=B3 charge=25 range=20 health=99 temp=48"

// The line for a locker that has just been given this battery.
pub fn stocked(number: Int, id: Str, charger: Str = "off") -> Text {
  "locker={number} state=stock door=latched charger={charger} battery={id} {full}"
}

// ## Worlds to start from

// Five lockers, with B1 to B3 in the first three. Ann has B4, and Bo has B5.
pub fn world_after(lines: [Str]) -> TestWorld {
  var world = TestWorld(5, 3)
  world.play(["join ann", "join bo"])
  world.play(lines)
  world
}

// Ann's whole swap, in which she gives B4 for B1.
const anns_swap: List<Text> = [
  "swap ann 5",
  "open ann 4",
  "insert ann 4",
  "close ann 4",
  "open ann 1",
  "remove ann 1",
  "close ann 1",
]

pub fn world_partway(steps: Size) -> TestWorld {
  var world = world_after([])
  for line in anns_swap[..steps] { world.play([line]) }
  world
}

// The only replacement has jammed, and ten seconds ago the rider was sent to take B2 back.
pub fn taking_back_after(lines: [Str]) -> TestWorld {
  var world = TestWorld(2, 1)
  world.play(["join a", "swap a 1", "open a 2", "insert a 2", "jam 1", "close a 2", "advance 10"])
  world.play(lines)
  world
}

// Two lockers, with B1 and B2 in them. Ann has ridden B3 for 60 km.
pub fn full_cabinet_after(lines: [Str]) -> TestWorld {
  var world = TestWorld(2, 2)
  world.play(["join ann", "ride ann 60"])
  world.play(lines)
  world
}

// Ann has taken B1 in a trade, and owes B3 to the open locker.
pub fn owing_after(lines: [Str]) -> TestWorld {
  var world = full_cabinet_after(["trade ann 40", "open ann 1", "remove ann 1"])
  world.play(lines)
  world
}
