// What the cabinet reports to the fleet.
import shared_state { Queue, Visitor }
import ./battery { BatteryId, Damage }
import ./locker { Step }
import ./refusal { Refusal }
import ./rider { Name }

const page_size = 100

pub type Incident =
  | abandoned(Abandonment)
  | failed(rider: Name)  // A swap or a trade had begun, and the cabinet couldn't finish it.
  | quarantined(locker: Size, battery: BatteryId, damage: Damage)
  | unreturned(rider: Name, locker: Size, battery: BatteryId)  // A visit ended with it still owed.

pub data Abandonment {
  rider: Name,
  locker: Size,
  step: Step,
  how: How,
  held: Size?,  // The locker that still has the rider's battery.
}

pub type How = never_opened | left_open | closed_early

// Reports are numbered from 1.
pub data Report { number: Size, time: Size, incident: Incident }

pub type Reports {
  max_kept: Size,
  latest: Queue<Report> = Queue(),
  count: Size = 0,
  pub readonly history: ProofOnly<List<Incident>> = proof_only([]),  // Even those that aren't kept.
}
  claim @history.size == @count

pub spec fn times_quarantined(incidents: [Incident], at: Int, id: Int) -> Int {
  incidents.count(each => each is :quarantined(locker, pack, _) and locker == at and pack == id)
}

pub spec fn times_abandoned(incidents: [Incident], at: Int, name: Name) -> Int {
  incidents.count(each => each is :abandoned(left) and left.locker == at and left.rider == name)
}

pub fn Reports.new(max_kept: Size) -> Reports { Reports { max_kept } }

pub fn Reports.visit_tables(edit self, edit visitor: Visitor) { @latest.visit(edit visitor) }

pub fn Reports.add(edit self, time: Size, incidents: [Incident]) {
  claim @history == old @history + incidents

  for at, incident in incidents {
    invariant @history == old @history + incidents[..at] and @history.size == @count

    @count += 1
    @history = proof_only(@history + [incident])
    @latest.push_back(Report { number: @count, time, incident })
    if @latest.size() > @max_kept { @latest.pop_front() }
  }
}

// The oldest reports that are still kept, of those with a higher number.
pub fn Reports.page_after(self, number: Size) -> List<Report> {
  // A caller can read on from any number that has been reached, even if that report was dropped.
  // Any other is from before a restart, and an empty page would hide what's new.
  claim succeeds == (number <= @history.size)

  if number > @count { fail Refusal.no_such_report }

  dropped = @count - @latest.size()
  first = max(number - dropped, 0)
  var page = List<Report>()
  for at in first..min(first + page_size, @latest.size()) {
    page.push(@latest.get(at) else panic("the index is in range"))
  }

  page
}
