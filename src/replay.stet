// Replays the reports by date, to find where every part stands.
part proofs/replay

import time
import ./assembly { Assembly }
import ./disputes { Inspected }
import ./evidence { Evidence }
import ./ledger { Entry, Inspection, Ledger, has_event }
import ./names { Serial, Slot, links }
import ./reports { Action, Event, Finding }

pub type Replay { pub readonly evidence: Evidence, pub readonly assembly: Assembly }

// Whether the reports have a part in a slot when `last_day` ends. Some day has a fitting there and
// no removal, or an `undisputed` inspection that sees it there. No day since has a removal and no
// fitting, and no undisputed inspection since has ruled it out.
pub spec fn is_reported_at(
  ledger: Ledger,
  undisputed: [Inspection],
  part: Serial,
  slot: Slot,
  last_day: time.Date?,
) -> Bool {
  any since: time.Date {
    is_by(since, last_day)
      and (says_only(ledger, Event { date: since, part, slot, action: :fit })
        or any it in undisputed { it.finding.date == since and it.finding.sees(part, slot) })
      and (every date: time.Date {
        if since < date and is_by(date, last_day) {
          not says_only(ledger, Event { date, part, slot, action: :remove })
        }
      })
      and every it in undisputed {
        it.finding.date < since or not it.finding.rules_out(part, slot)
      }
  }
}

// Whether a finding's part is where it was seen and isn't frozen, and its slot has nothing else.
spec fn Replay.bears_out(self, finding: Finding) -> Bool {
  (if finding.part is some(part) {
    @assembly.slots.get(part) == finding.slot and not @evidence.frozen.has(part)
  } else {
    true
  })
    and if finding.slot is some(slot) {
      @assembly.occupants.get(slot) == finding.part
    } else {
      true
    }
}

spec fn is_by(date: time.Date, last_day: time.Date?) -> Bool {
  if last_day is some(last) { date <= last } else { true }
}

spec fn says_only(ledger: Ledger, event: Event) -> Bool {
  opposite: Action = if event.action is :fit { :remove } else { :fit }
  ledger.says(event) and not ledger.says(Event { ..event, action: opposite })
}

// Returns the fleet as it stood when `last_day` ended, or after every report if that's none.
pub fn run(ledger: Ledger, last_day: time.Date?) -> Replay uses nothing {
  // No reports, however wrong, can stop the replay.
  claim never panics

  // Each undisputed inspection still counts, and none is from after the day.
  claim every it in result.evidence.undisputed {
    ledger.finds(it.finding) and is_by(it.finding.date, last_day)
  }

  // At the end of its day, all is as an undisputed inspection found it.
  claim every it in result.evidence.undisputed {
    it.finding.date != last_day or result.bears_out(it.finding)
  }

  // A part that isn't frozen is where the reports put it, and is loose if that's nowhere.
  claim every part: Serial {
    every slot: Slot {
      result.evidence.frozen.has(part)
        or (result.assembly.slots.get(part) == slot)
          == is_reported_at(ledger, result.evidence.undisputed, part, slot, last_day)
    }
  }

  // The stays follow the reports even for a frozen part.
  claim every part: Serial {
    every slot: Slot {
      result.evidence.has_stay(part, slot)
        == is_reported_at(ledger, result.evidence.undisputed, part, slot, last_day)
    }
  }

  var replay = Replay { evidence: Evidence.new(), assembly: Assembly.new() }
  (entries, inspections) = (ledger.entries(), ledger.inspections())
  dates = dates_of(entries, inspections)
  prove are_days_of(ledger, dates)
  spec var done = 0
  for at, date in dates {
    invariant done == at and (at == 0 or is_by(dates[at - 1], last_day))
    invariant every it in replay.evidence.undisputed {
      ledger.finds(it.finding) and at > 0 and it.finding.date <= dates[at - 1]
    }

    invariant every it in replay.evidence.undisputed {
      it.finding.date != dates.get(at - 1) or replay.bears_out(it.finding)
    }

    invariant every part: Serial {
      every slot: Slot {
        replay.evidence.has_stay(part, slot)
          == was_reported_at(ledger, replay.evidence.undisputed, part, slot, dates.get(at - 1))
      }
    }

    invariant every part: Serial { replay.evidence.frozen.has(part) or replay.follows(part) }
    invariant at == dates.size or replay.evidence.is_before(dates[at])

    if last_day is some(last) and date > last { break }
    work = entries_on(entries, date)
    spec earlier = replay.evidence.undisputed
    undisputed = replay.add_work(work, inspections_on(inspections, date))
    replay.settle(undisputed)
    proof one_more_day(ledger, dates, at, work, earlier, undisputed)
    spec done += 1
  }

  proof no_more_days(ledger, replay.evidence.undisputed, dates, done, last_day)
  replay
}

// Returns each day that has a report, in order.
fn dates_of(entries: [Entry], inspections: [Inspection]) -> List<time.Date> {
  claim every entry in entries { result.has(entry.event.date) }
  claim result.strictly_sorted((a, b) => a < b)

  var dates = entries.map(entry => entry.event.date) + inspections.map(it => it.finding.date)
  dates.sort()
  dates.dedup()
  dates
}

fn entries_on(entries: [Entry], date: time.Date) -> [Entry] {
  proved require every j in 0..entries.size {
    every i in 0..j { entries[i].event.date <= entries[j].event.date }
  }

  claim every entry: Entry {
    result.has(entry) == (entries.has(entry) and entry.event.date == date)
  }

  dated(entries, date, entry => entry.event.date)
}

fn inspections_on(inspections: [Inspection], date: time.Date) -> [Inspection] {
  proved require every j in 0..inspections.size {
    every i in 0..j { inspections[i].finding.date <= inspections[j].finding.date }
  }

  claim every it in result { inspections.has(it) and it.finding.date == date }

  dated(inspections, date, it => it.finding.date)
}

// Returns one day's items from a list that's in order of date.
fn dated<T>(items: [T], date: time.Date, date_of: fn(T) -> time.Date) -> [T] {
  start = items.partition_point(item => date_of(item) < date)
  items[start..items.partition_point(item => date_of(item) <= date)]
}

// Whether a part is fitted just where its stays have it.
spec fn Replay.follows(self, part: Serial) -> Bool {
  every slot: Slot {
    (@assembly.slots.get(part) == slot) == @evidence.has_stay(part, slot)
  }
}

// Follows one day's fittings and removals, and returns its undisputed inspections.
// They're judged first, so that a part that a dispute freezes stays where it was the day before.
fn Replay.add_work(edit self, entries: [Entry], inspections: [Inspection]) -> List<Inspection> {
  proved require every entry in entries { @evidence.is_before(entry.event.date) }
  proved require every part: Serial { @evidence.frozen.has(part) or @follows(part) }
  claim every part: Serial { @evidence.frozen.has(part) or @follows(part) }
  claim every later: time.Date {
    if (old @evidence).is_before(later) and every entry in entries { entry.event.date < later } {
      @evidence.is_before(later)
    }
  }

  claim every inspection in result { inspections.has(inspection) }
  claim disputes.agree(result) and @evidence.has_no_ring_after(result)
  claim identical(@evidence.undisputed, old @evidence.undisputed)

  // A frozen part is never fitted anywhere new.
  claim every part, slot in @assembly.slots {
    if @evidence.frozen.has(part) { (old @assembly.slots).get(part) == slot }
  }

  claim every part: Serial {
    every slot: Slot {
      @evidence.has_stay(part, slot)
        == evidence.is_there_after(entries, part, slot, (old @evidence).has_stay(part, slot))
    }
  }

  @evidence.add_day(entries)
  verdict = disputes.judge(inspections, entries, @evidence)
  @evidence.add_disputes(verdict)
  movers =
    Set.of(entries.map(entry => entry.event.part)).filter(part => not @evidence.frozen.has(part))

  prove every part: Serial {
    @evidence.frozen.has(part) or movers.has(part) or @follows(part)
  }

  prove every part in movers {
    not @evidence.frozen.has(part)
      and every stay in @evidence.stays_of(part) { @evidence.is_uncontradicted(part, stay.slot) }
  }

  // All of them come off before any goes on, so that two can trade places.
  for part in movers {
    invariant every other: Serial {
      @assembly.slots.get(other)
        == if movers.has(other) and not _rest.has(other) {
          none
        } else {
          (old @assembly.slots).get(other)
        }
    }

    @assembly.remove(part)
  }

  for part in movers {
    invariant every other: Serial {
      if @evidence.frozen.has(other) {
        not @assembly.slots.has(other)
          or @assembly.slots.get(other) == (old @assembly.slots).get(other)
      } else if _rest.has(other) {
        not @assembly.slots.has(other)
      } else {
        @follows(other)
      }
    }

    slot = copy @evidence.stays_of(part).first()?.slot else continue
    @place(part, slot)
  }

  verdict.undisputed
}

// Empties each slot that one day's undisputed inspections look at, and puts each part that they see
// where they see it.
fn Replay.settle(edit self, inspections: [Inspection]) {
  proved require disputes.agree(inspections) and @evidence.has_no_ring_after(inspections)
  proved require every part: Serial { @evidence.frozen.has(part) or @follows(part) }
  claim every part: Serial { @evidence.frozen.has(part) or @follows(part) }
  claim every inspection in inspections { @bears_out(inspection.finding) }
  claim @evidence.undisputed == old @evidence.undisputed + inspections
  claim @evidence.follows_from(old @evidence, inspections)

  // A part that's still frozen is never fitted anywhere new.
  claim every part, slot in @assembly.slots {
    if @evidence.frozen.has(part) { (old @assembly.slots).get(part) == slot }
  }

  if inspections.is_empty() { return }
  @evidence.settle(inspections)
  inspected = Inspected.of(inspections)
  proof seen_parts_are_uncontradicted(old @evidence, @evidence, inspections, inspected)
  for slot in inspected.slots {
    invariant every part: Serial {
      @assembly.slots.get(part)
        == if (old @assembly.slots).get(part) is some(was)
            and inspected.slots.has(was)
            and not _rest.has(was) {
              none
            } else {
              (old @assembly.slots).get(part)
            }
    }

    if copy @assembly.occupants.get(slot) is some(occupant) { @assembly.remove(occupant) }
  }

  spec emptied = @assembly.slots
  for part, _ in inspected.parts {
    invariant every other: Serial {
      @assembly.slots.get(other)
        == if inspected.parts.has(other) and not _rest.has(other) {
          none
        } else {
          emptied.get(other)
        }
    }

    @assembly.remove(part)
  }

  for part, place in inspected.parts {
    invariant every other: Serial {
      if @evidence.frozen.has(other) {
        not @assembly.slots.has(other) or @assembly.slots.get(other) == emptied.get(other)
      } else if _rest.has(other) {
        not @assembly.slots.has(other)
      } else {
        @follows(other)
      }
    }

    if place is some(slot) { @place(part, slot) }
  }
}

// Fits a loose part where its reports have it. Only parts that their reports have taken off give
// way.
fn Replay.place(edit self, part: Serial, slot: Slot) {
  proved require not @assembly.slots.has(part) and @evidence.is_uncontradicted(part, slot)
  claim @assembly.slots.get(part) == slot
  claim every other: Serial {
    other == part
      or @assembly.slots.get(other) == (old @assembly.slots).get(other)
      or not @assembly.slots.has(other) and (old self).is_overstaying(other)
  }

  blockers = @blockers(part, slot)
  for at, blocker in blockers {
    invariant every other: Serial {
      @assembly.slots.get(other)
        == if blockers[..at].has(other) { none } else { (old @assembly.slots).get(other) }
    }

    @assembly.remove(blocker)
  }

  if not @assembly.fit(part, slot) { panic("only a frozen part can be in the way") }
}

// Returns the frozen parts that have to give way before `part` can go to `slot`: one that's in
// that position, and any that would leave `part` inside itself.
fn Replay.blockers(self, part: Serial, slot: Slot) -> List<Serial> {
  proved require @evidence.is_uncontradicted(part, slot)
  claim every blocker in result { @is_overstaying(blocker) }
  claim if @assembly.occupants.get(slot) is some(occupant) {
    occupant == part or result.has(occupant)
  }

  claim every ring: List<Serial> {
    if links(ring, slot.holder, part) and @assembly.is_chain(ring) {
      any i in 0..ring.size - 1 { result.has(ring[i]) }
    }
  }

  var blockers = List<Serial>()
  if @assembly.occupants.get(slot) is some(occupant) { blockers.push(occupant) }
  chain = @assembly.enclosing(slot.holder)
  if chain.find(part) is some(end) {
    prove links(chain[..end + 1], slot.holder, part)
    prove not @evidence.is_chain(chain[..end + 1])
    prove any i in 0..end { @is_overstaying(chain[i]) }
    blockers.extend(chain[..end])
  }

  prove every ring: List<Serial> {
    if links(ring, slot.holder, part) and @assembly.is_chain(ring) { ring.is_prefix_of(chain) }
  } by {
    prove every i in 0..ring.size { i < chain.size and chain[i] == ring[i] }
  }

  blockers.filter(blocker => @is_overstaying(blocker))
}

// Whether a part is fitted only because it's frozen, since its reports have taken it off.
fn Replay.is_overstaying(self, part: Serial) -> Bool {
  @assembly.slots.get(part) is some(slot) and @evidence.stay_at(part, slot) is none
}
