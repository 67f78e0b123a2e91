// Three riders and a saboteur act at random, and the cabinet's rules are checked after each
// request. The checks read only the replies, as the fleet's app would.
import sim
import ./fixtures { TestWorld, stocked }

const names: List<Text> = ["ann", "bo", "cem"]
const locker_count = 5

// Which requests a run draws. A narrower mix spends more of its turns on what's left.
table Mix       | has_trades: Bool | has_van: Bool {
  only_swaps    | false            | false
  with_trades   | true             | false
  with_restocks | true             | true
}

test "the rules hold, whatever riders do and whatever breaks" {
  simulate(() => act_at_random(:only_swaps))
}

test "the rules hold when riders trade as well" { simulate(() => act_at_random(:with_trades)) }
test "the rules hold when the van comes as well" { simulate(() => act_at_random(:with_restocks)) }

fn act_at_random(mix: Mix) {
  stock = if mix.has_van { Sim.below(3) } else { 3 }  // The van needs empty lockers to fill.
  var world = TestWorld(locker_count, stock), battery_count = stock + names.size
  var trips = Map<Text, Int>(), last_carried = Map<Text, Text>(), last_report = 0
  for name in names {
    last_carried[name] = field(world.send("join {name}"), "battery")
  }

  var view = look(edit world)
  for turns_taken in 0..200 {
    request = random_request(view.statuses, battery_count, mix)
    reply = world.send(request)
    before = replace(edit view, look(edit world))
    reported = world.send("reports {last_report}")
    last_report += number(reported, "count")
    turn = Turn { request, reply, before, after: view, reported }

    is_accepted = reply.starts_with("ok")
    match request.words().list() {
      ["swap" | "trade", name, km] if is_accepted => trips[name] = whole(km)
      ["restock", count] => battery_count += check_restock(turn, whole(count), battery_count)
      else => {}
    }

    if not is_accepted {
      expect view == before and reported == "ok count=0"
      if turns_taken > 0 { continue }  // This state has been checked already.
    }

    check_offers(view.lockers, trips)
    check_batteries(view, battery_count)
    check_deposits(turn)
    check_quarantine(turn)
    check_quarantine_reports(turn)
    check_failure_reports(turn)
    check_unreturned_reports(turn)
    check_walking_away(world, view.statuses, last_report)
    for at, name in names {
      status = view.statuses[at]
      carried = field(status, "battery")
      if carried != "" { last_carried[name] = carried }
      check_take_back(world, name, last_carried[name])
      check_second_thoughts(world, name, status)
      check_debt(world, name, status)
    }
  }
}

// ## Reading replies

// A line for each locker, and one for each rider in `names`.
data View { lockers: List<Text>, statuses: List<Text> }

// One request, and all that the app can see of what it did.
data Turn { request: Str, reply: Str, before: read View, after: read View, reported: Str }

fn look(edit world: TestWorld) -> View {
  View {
    lockers: locker_lines(edit world),
    statuses: names.map(name => world.send("status {name}")),
  }
}

fn locker_lines(edit world: TestWorld) -> List<Text> {
  world.send("lockers").lines()[1..].map(line => copy line)
}

// The value of a field after the line's first word, or "" if there's none.
fn field(line: Str, key: Str) -> Text {
  rest = line.cut_text(" {key}=").1 else return ""
  copy rest.words().first() else ""
}

fn number(line: Str, key: Str) -> Int { field(line, key).to_int() else panic("no {key} in {line}") }

fn whole(word: Str) -> Int { word.to_int() else panic("{word} isn't a number") }

// ## Drawing a request

fn random_start(name: Str, mix: Mix) -> Text {
  command = if mix.has_trades { sim.one_of(["swap", "trade"]) } else { "swap" }
  "{command} {name} {1 + Sim.below(70)}"
}

// What a rider who follows the cabinet's directions would do next.
fn next_move(name: Str, status: Str, mix: Mix) -> Text {
  step = field(status, "step")
  if step == "none" {
    if field(status, "owes") != "" { return "return {name}" }
    return random_start(name, mix)
  }

  has_battery = field(status, "battery") != ""
  verb = if field(status, "door") != "open" {
    "open"
  } else if step == "deposit" {
    if has_battery { "insert" } else { "close" }
  } else if step == "trade" {
    "remove"
  } else if step == "return" {
    "insert"
  } else {
    if has_battery { "close" } else { "remove" }
  }

  "{verb} {name} {field(status, "locker")}"
}

fn random_request(statuses: [Text], battery_count: Int, mix: Mix) -> Text {
  if mix.has_van and Sim.below(20) == 0 { return "restock {1 + Sim.below(2)}" }

  who = Sim.below(names.size)
  name = names[who]
  (at, id) = (1 + Sim.below(locker_count), 1 + Sim.below(battery_count))
  match Sim.below(32) {
    0..=3 => "{sim.one_of(["open", "insert", "remove", "close"])} {name} {at}"
    4 => "cancel {name}"
    5 => "ride {name} {1 + Sim.below(60)}"
    6 => "advance {sim.one_of([1, 30, 59, 1_000])}"
    7 => "set B{id} {sim.one_of(["charge", "health", "temp"])} {Sim.below(101)}"
    8 => "set B{id} {sim.one_of(["damage wet", "temp 44", "temp 45", "charge 100"])}"
    9 => "{sim.one_of(["jam", "break_charger"])} {at}"
    10 | 11 => "repair {at}"
    12 if mix.has_trades => random_start(name, mix)
    13 if mix.has_trades => "return {name}"
    else => next_move(name, statuses[who], mix)
  }
}

// ## Checking what's there

fn check_offers(lockers: [Text], trips: Map<Text, Int>) {
  for line in lockers {
    if field(line, "state") is not "collect" | "trade" { continue }
    expect field(line, "damage") == "" and number(line, "temp") < 45
    expect number(line, "range") >= trips[field(line, "rider")] * 6 / 5
  }
}

fn check_batteries(view: View, battery_count: Int) {
  shown = (view.lockers + view.statuses).map(line => field(line, "battery"))
  owed = view.statuses.map(line => field(line, "owes"))
  seen = (shown + owed).filter(id => id != "")
  expect seen.sorted() == List.filled_by(battery_count, at => "B{at + 1}").sorted()
}

// ## Checking what a request did

// A rider who has just been sent to deposit is at the first empty locker with the best charger.
fn check_deposits(turn: Turn) {
  before = turn.before.lockers
  for at, line in turn.after.lockers {
    if field(line, "state") != "deposit" or field(before[at], "state") == "deposit" { continue }
    empty = before.filter(each => each.contains(" state=empty door=latched "))
    expect empty.sorted_by(each => field(each, "charger") == "broken").first() == before[at]
  }
}

// Works out from the lockers' lines what a restock should do, and returns how many it adds.
fn check_restock(turn: Turn, count: Int, battery_count: Int) -> Int {
  after = turn.after.lockers
  var filled = List<Text>()
  for at, line in turn.before.lockers {
    if filled.size < count and line.contains(" state=empty door=latched ") {
      filled.push(stocked(at + 1, "B{battery_count + filled.size + 1}", field(line, "charger")))
      expect after[at] == filled.last()
    } else {
      expect after[at] == line
    }
  }

  expect turn.reply == "ok count={filled.size}" + filled.map(line => "\n{line}").join("")
  expect turn.after.statuses == turn.before.statuses and turn.reported == "ok count=0"
  filled.size
}

fn check_quarantine(turn: Turn) {
  after = turn.after.lockers
  for at, line in turn.before.lockers {
    if field(line, "state") != "quarantined" or turn.request == "repair {at + 1}" { continue }
    expect field(after[at], "state") == "quarantined"
    expect field(after[at], "battery") == field(line, "battery")
    expect turn.request.starts_with("set ") or field(after[at], "charge") == field(line, "charge")
  }
}

fn check_quarantine_reports(turn: Turn) {
  before = turn.before.lockers
  var begun = 0
  for at, line in turn.after.lockers {
    if line == before[at] or field(line, "state") != "quarantined" { continue }
    if field(before[at], "state") == "quarantined" { continue }
    begun += 1
    pack = "battery={field(line, "battery")} damage={field(line, "damage")}"
    expect turn.reported.contains(" kind=quarantined locker={at + 1} {pack}")
  }

  expect turn.reported.count(" kind=quarantined ") == begun
}

// A swap or a trade has failed if it ends without a replacement, and its rider didn't cancel or
// abandon it.
fn check_failure_reports(turn: Turn) {
  before = turn.before.statuses
  after = turn.after.statuses
  var failures = 0
  for at, name in names {
    if after[at] != before[at]
        and field(before[at], "step") is "deposit" | "collect" | "trade"
        and field(after[at], "step") is "none" | "take_back"
        and turn.request != "cancel {name}"
        and not turn.reported.contains(" kind=abandoned rider={name} ") {
      failures += 1
      expect turn.reported.contains(" kind=failed rider={name}")
    }
  }

  expect turn.reported.count(" kind=failed ") == failures
}

fn check_unreturned_reports(turn: Turn) {
  before = turn.before.statuses
  after = turn.after.statuses
  var ended = 0
  for at, name in names {
    if field(before[at], "step") != "return" or field(after[at], "step") != "none" { continue }
    ended += 1
    debt = "locker={field(before[at], "locker")} battery={field(before[at], "owes")}"
    expect turn.reported.contains(" kind=unreturned rider={name} {debt}")
  }

  expect turn.reported.count(" kind=unreturned ") == ended
}

// ## Trying what could happen next, on a copy of the world

fn check_take_back(current: TestWorld, name: Str, last_carried: Str) {
  var trial = copy current
  if field(trial.send("battery {last_carried}"), "damage") != "" { return }
  status = trial.send("cancel {name}")
  if field(status, "battery") == "" {
    _ = trial.at_locker("remove", name, number(status, "locker"))
  }

  expect field(trial.send("status {name}"), "battery") == last_carried
}

// Until they open its door, a rider who's sent to take their battery back is answered as they would
// be with it latched. At any other step, they can't begin again.
fn check_second_thoughts(current: TestWorld, name: Str, status: Str) {
  if field(status, "step") == "none" { return }
  var trial = copy current
  for request in ["trade {name} 30", "return {name}"] {
    expect trial.send(request) == "err in_progress"
  }

  reply = trial.send("swap {name} 30")
  if field(status, "step") == "take_back" and field(status, "door") == "unlatched" {
    var latched = copy current
    at = field(status, "locker")
    latched.play(["open {name} {at}", "close {name} {at}"])
    expect reply == latched.send("swap {name} 30")
    if reply.starts_with("ok") { expect trial.send("lockers") == latched.send("lockers") }
  } else {
    expect reply == "err in_progress"
  }
}

fn check_debt(current: TestWorld, name: Str, status: Str) {
  owed = field(status, "owes")
  if owed == "" { return }

  var trial = copy current
  for command in ["swap", "trade"] { expect trial.send("{command} {name} 1").starts_with("err ") }
  visit: Text = if field(status, "step") == "none" { trial.send("return {name}") } else { status }
  at = number(visit, "locker")
  if field(visit, "door") != "open" { trial.play(["open {name} {at}"]) }
  for other in 1..=locker_count {
    expect trial.send("remove {name} {other}") == "err hands_full"
  }

  trial.play(["insert {name} {at}", "close {name} {at}"])
  expect number(trial.send("battery {owed}"), "locker") == at
  expect field(trial.send("status {name}"), "owes") == ""
}

fn check_walking_away(current: TestWorld, statuses: [Text], last_report: Int) {
  var trial = copy current
  trial.play(["advance 60"])
  expect locker_lines(edit trial).all(line => field(line, "door") is "latched" | "jammed")

  reported = trial.send("reports {last_report}")
  for at, status in statuses {
    visits = if field(status, "step") == "none" { 0 } else { 1 }
    expect reported.count("kind=abandoned rider={names[at]} ") == visits
  }
}
