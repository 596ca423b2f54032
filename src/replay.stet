// Replays the reports by date, to find where every part stands.
part proofs/replay

import time
import ./assembly { Assembly }
import ./disputes { Inspected }
import ./evidence { Evidence }
import ./ledger { Entry, Inspection, Ledger, has_event }
import ./names { Serial, Slot, links }
import ./reports { Action, Event }

pub type Replay { pub readonly evidence: Evidence, pub readonly assembly: Assembly }

// Whether a part's own reports have it in a slot when `last_day` ends: some day has a fitting there
// and no removal, and no day since has a removal and no fitting.
pub spec fn is_reported_at(ledger: Ledger, part: Serial, slot: Slot, last_day: time.Date?) -> Bool {
  any fitted: time.Date {
    is_by(fitted, last_day)
      and says_only(ledger, Event { date: fitted, part, slot, action: :fit })
      and every date: time.Date {
        if fitted < date and is_by(date, last_day) {
          not says_only(ledger, Event { date, part, slot, action: :remove })
        }
      }
  }
}

spec fn is_by(date: time.Date, last_day: time.Date?) -> Bool {
  if last_day is some(last) { date <= last } else { true }
}

spec fn says_only(ledger: Ledger, event: Event) -> Bool {
  opposite: Action = if event.action is :fit { :remove } else { :fit }
  ledger.says(event) and not ledger.says(Event { ..event, action: opposite })
}

// Returns the fleet as it stood when `last_day` ended, or after every report if that's none.
pub fn run(ledger: Ledger, last_day: time.Date?) -> Replay uses nothing {
  // No reports, however wrong, can stop the replay.
  claim never panics

  // A part that isn't frozen is where its own reports put it, and is loose if that's nowhere.
  claim every part: Serial {
    every slot: Slot {
      result.evidence.frozen.has(part)
        or (result.assembly.slots.get(part) == slot) == is_reported_at(ledger, part, slot, last_day)
    }
  }

  // The stays follow the reports even for a frozen part.
  claim every part: Serial {
    every slot: Slot {
      result.evidence.has_stay(part, slot) == is_reported_at(ledger, part, slot, last_day)
    }
  }

  var replay = Replay { evidence: Evidence.new(), assembly: Assembly.new() }
  (entries, inspections) = (ledger.entries(), ledger.inspections())
  var dates = entries.map(entry => entry.event.date) + inspections.map(it => it.finding.date)
  dates.sort()
  dates.dedup()
  for date in dates {
    if last_day is some(last) and date > last { break }
    replay.add_day(
      dated(entries, date, entry => entry.event.date),
      dated(inspections, date, inspection => inspection.finding.date),
    )
  }

  replay
}

// Returns one day's items from a list that's in order of date.
fn dated<T>(items: [T], date: time.Date, date_of: fn(T) -> time.Date) -> [T] {
  start = items.partition_point(item => date_of(item) < date)
  items[start..items.partition_point(item => date_of(item) <= date)]
}

fn date_of(entry: Entry) -> time.Date { entry.event.date }

// Whether a part is fitted just where its stays have it.
spec fn Replay.follows(self, part: Serial) -> Bool {
  every slot: Slot {
    (@assembly.slots.get(part) == slot) == @evidence.has_stay(part, slot)
  }
}

fn Replay.add_day(edit self, entries: [Entry], inspections: [Inspection]) {
  proved require every entry in entries { @evidence.is_before(entry.event.date) }
  proved require every part: Serial { @evidence.frozen.has(part) or @follows(part) }
  claim every part: Serial { @evidence.frozen.has(part) or @follows(part) }
  claim every later: time.Date {
    if (old @evidence).is_before(later) and every entry in entries { entry.event.date < later } {
      @evidence.is_before(later)
    }
  }

  // A frozen part is never fitted anywhere new.
  claim every part, slot in @assembly.slots {
    if @evidence.frozen.has(part) { (old @assembly.slots).get(part) == slot }
  }

  claim every part: Serial {
    every slot: Slot {
      @evidence.has_stay(part, slot)
        == evidence.is_there_after(entries, part, slot, (old @evidence).has_stay(part, slot))
    }
  }

  @evidence.add_day(entries)
  verdict = disputes.judge(inspections, entries, @evidence)
  @evidence.add_disputes(verdict)
  movers =
    Set.of(entries.map(entry => entry.event.part)).filter(part => not @evidence.frozen.has(part))

  prove every part: Serial {
    @evidence.frozen.has(part) or movers.has(part) or @follows(part)
  }

  prove every part in movers {
    not @evidence.frozen.has(part)
      and every stay in @evidence.stays_of(part) { @evidence.is_undisputed(part, stay.slot) }
  }

  // All of them come off before any goes on, so that two can trade places.
  for part in movers {
    invariant every other: Serial {
      @assembly.slots.get(other)
        == if movers.has(other) and not _rest.has(other) {
          none
        } else {
          (old @assembly.slots).get(other)
        }
    }

    @assembly.remove(part)
  }

  for part in movers {
    invariant every other: Serial {
      if @evidence.frozen.has(other) {
        not @assembly.slots.has(other)
          or @assembly.slots.get(other) == (old @assembly.slots).get(other)
      } else if _rest.has(other) {
        not @assembly.slots.has(other)
      } else {
        @follows(other)
      }
    }

    slot = copy @evidence.stays_of(part).first()?.slot else continue
    @place(part, slot)
  }

  if not verdict.undisputed.is_empty() { @settle(verdict.undisputed) }
}

// Empties each slot that one day's undisputed inspections look at, and puts each part that they see
// where they see it.
fn Replay.settle(edit self, inspections: [Inspection]) {
  @evidence.settle(inspections)
  inspected = Inspected.of(inspections)
  for slot in inspected.slots {
    if copy @assembly.occupants.get(slot) is some(occupant) { @assembly.remove(occupant) }
  }

  for part, _ in inspected.parts { @assembly.remove(part) }
  for part, place in inspected.parts {
    if place is some(slot) { @place(part, slot) }
  }
}

// Fits a loose part where its reports have it. Only parts that their reports have taken off give
// way.
fn Replay.place(edit self, part: Serial, slot: Slot) {
  proved require not @assembly.slots.has(part) and @evidence.is_undisputed(part, slot)
  claim @assembly.slots.get(part) == slot
  claim every other: Serial {
    other == part
      or @assembly.slots.get(other) == (old @assembly.slots).get(other)
      or not @assembly.slots.has(other) and (old self).is_overstaying(other)
  }

  blockers = @blockers(part, slot)
  for at, blocker in blockers {
    invariant every other: Serial {
      @assembly.slots.get(other)
        == if blockers[..at].has(other) { none } else { (old @assembly.slots).get(other) }
    }

    @assembly.remove(blocker)
  }

  if not @assembly.fit(part, slot) { panic("only a frozen part can be in the way") }
}

// Returns the frozen parts that have to give way before `part` can go to `slot`: one that's in
// that position, and any that would leave `part` inside itself.
fn Replay.blockers(self, part: Serial, slot: Slot) -> List<Serial> {
  proved require @evidence.is_undisputed(part, slot)
  claim every blocker in result { @is_overstaying(blocker) }
  claim if @assembly.occupants.get(slot) is some(occupant) {
    occupant == part or result.has(occupant)
  }

  claim every ring: List<Serial> {
    if links(ring, slot.holder, part) and @assembly.is_chain(ring) {
      any i in 0..ring.size - 1 { result.has(ring[i]) }
    }
  }

  var blockers = List<Serial>()
  if @assembly.occupants.get(slot) is some(occupant) { blockers.push(occupant) }
  chain = @assembly.enclosing(slot.holder)
  if chain.find(part) is some(end) {
    prove links(chain[..end + 1], slot.holder, part)
    prove not @evidence.is_chain(chain[..end + 1])
    prove any i in 0..end { @is_overstaying(chain[i]) }
    blockers.extend(chain[..end])
  }

  prove every ring: List<Serial> {
    if links(ring, slot.holder, part) and @assembly.is_chain(ring) { ring.is_prefix_of(chain) }
  } by {
    prove every i in 0..ring.size { i < chain.size and chain[i] == ring[i] }
  }

  blockers.filter(blocker => @is_overstaying(blocker))
}

// Whether a part is fitted only because it's frozen, since its reports have taken it off.
fn Replay.is_overstaying(self, part: Serial) -> Bool {
  @assembly.slots.get(part) is some(slot) and @evidence.stay_at(part, slot) is none
}
