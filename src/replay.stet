// Replays the reports by date, to find where every part stands.
import time
import ./assembly { Assembly }
import ./evidence { Evidence }
import ./ledger { Entry, Ledger }
import ./names { Serial, Slot }

pub type Replay { pub readonly evidence: Evidence, pub readonly assembly: Assembly }

// Returns the fleet as it stood when `last_day` ended, or after every report if that's none.
pub fn run(ledger: Ledger, last_day: time.Date?) -> Replay {
  var replay = Replay { evidence: Evidence.new(), assembly: Assembly.new() }
  entries = ledger.entries()
  for day in entries.chunks_by(entry => entry.event.date) {
    if last_day is some(last) and day[0].event.date > last { break }
    replay.add_day(day)
  }

  replay
}

fn Replay.add_day(edit self, entries: [Entry]) {
  // A frozen part is never fitted anywhere new.
  claim every part, slot in @assembly.slots {
    if @evidence.frozen.has(part) { (old @assembly.slots).get(part) == slot }
  }

  @evidence.add_day(entries)
  movers =
    Set.of(entries.map(entry => entry.event.part)).filter(part => not @evidence.frozen.has(part))

  // All of them come off before any goes on, so that two can trade places.
  for part in movers { @assembly.remove(part) }
  for part in movers {
    slot = copy @evidence.stays_of(part).first()?.slot else continue
    for blocker in @blockers(part, slot) { @assembly.remove(blocker) }
    if not @assembly.fit(part, slot) { panic("only a frozen part can be in the way") }
  }
}

// Returns the frozen parts that have to give way before `part` can go to `slot`: one that's in
// that position, and any that would leave `part` inside itself.
fn Replay.blockers(self, part: Serial, slot: Slot) -> List<Serial> {
  var blockers = List<Serial>()
  if @assembly.occupants.get(slot) is some(occupant) { blockers.push(occupant) }
  chain = @assembly.enclosing(slot.holder)
  if chain.find(part) is some(end) { blockers.extend(chain[..end]) }
  blockers.filter(blocker => @is_overstaying(blocker))
}

// Whether a part is fitted only because it's frozen, since its reports have taken it off.
fn Replay.is_overstaying(self, part: Serial) -> Bool {
  @assembly.slots.get(part) is some(slot) and @evidence.stay_at(part, slot) is none
}
