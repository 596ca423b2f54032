// Finds the parts that may be wrongly in a sale copy, wrongly left out or short of records.
import time
import ./corrections { LeftBehind }
import ./disputes { Inspected }
import ./evidence { Contradiction }
import ./ledger { Entry, Inspection, Ledger }
import ./names { Serial, Slot }
import ./replay
import ./reports { Finding }
import ./sale { Sale }

// Returns the parts that are in doubt, in order of serial number, each with its reason.
pub fn find(sale: Sale, ledger: Ledger, left: LeftBehind) -> List<(Serial, Text)> {
  settled = Inspected.of(sale.then.evidence.undisputed.filter(it => it.finding.date == sale.day))
  var doubts = Clues { sale, settled }.reported_doubts(ledger)
  for part, correction in left.by_new_part {
    if sale.paths.has(:part(part)) and not doubts.has(part) {
      doubts[part] = correction.new_part_warning()
    }
  }

  doubts.map((part, reason) => (part, reason)).sorted()
}

data Clues {
  sale: read Sale,
  // What the undisputed inspections of the day itself looked at.
  settled: Inspected,
}

// Returns the parts that the reports put in doubt, each with its reason.
fn Clues.reported_doubts(self, ledger: Ledger) -> Map<Serial, Text> {
  day = @sale.day
  now = replay.run(ledger, none).evidence
  frozen = now.freezes_beyond(day)
  looks =
    @looks_at(ledger.inspections().filter(it => it.finding.date > day), Set.of(now.undisputed))
  suspects = Set.of(frozen.keys() + looks.moved.keys()).filter(part => not @settled.parts.has(part))
  later = entries_about(suspects, ledger)
    .filter(entry => entry.event.date > day)
    .group_by(entry => entry.event.part)
  guesses = @sale.then.evidence.open_guesses()
    .filter(guess => @sale.paths.has(guess.slot.holder))
    .group_by(guess => guess.part)
  var doubts = Map<Serial, Text>()
  for part in suspects {
    changes = next_changes(later.get(part) else [])
    if frozen.get(part) is some(first)
        and @doubt_about(part, first, changes, looks) is some(reason) {
      doubts[part] = "{reason}"
    } else if guesses.get(part) is some(aboard) {
      doubts[part] = "{aboard[0].reason}"
    } else if looks.moved.get(part) is some(look)
        and changes.all(entry => look.finding.date < entry.event.date) {
      doubts[part] =
        "{look.report} shows on {look.finding.date} that it has moved, and no report says when"
    }
  }

  doubts
}

// What the inspections after the day of the sale say of each part.
data Looks {
  // The first that takes it from its place aboard, or sees it aboard where no report had it.
  moved: Map<Serial, Inspection> = Map(),
  // When an undisputed one first sees it.
  seen: Map<Serial, time.Date> = Map(),
}

// A disputed inspection moves nothing and accounts for nothing, but what it saw aboard may be true.
fn Clues.looks_at(self, later: [Inspection], undisputed: Set<Inspection>) -> Looks {
  var looks = Looks {}
  for inspection in later {
    finding = inspection.finding
    if (finding.part, finding.slot) is (some(part), some(slot))
        and not looks.seen.has(part)
        and @may_lack(part, slot) {
      _ = looks.moved.get_or_insert(part, inspection)
    }

    if not undisputed.has(inspection) { continue }
    for part in @taken_off_by(finding) { _ = looks.moved.get_or_insert(part, inspection) }
    if finding.part is some(part) { _ = looks.seen.get_or_insert(part, finding.date) }
  }

  looks
}

// Returns the parts aboard that can't be in their places if a finding is right.
fn Clues.taken_off_by(self, finding: Finding) -> List<Serial> {
  var parts = List<Serial>()
  if finding.part is some(part) and @sale.then.assembly.slots.get(part) != finding.slot {
    parts.push(part)
  }

  if finding.slot is some(slot)
      and @sale.then.assembly.occupants.get(slot) is some(occupant)
      and occupant != finding.part {
    parts.push(occupant)
  }

  parts.filter(part => @sale.paths.has(:part(part)))
}

// Whether the copy may lack a part that turns up in this slot later, with no fitting.
fn Clues.may_lack(self, part: Serial, slot: Slot) -> Bool {
  @sale.paths.has(slot.holder)
    and not @settled.slots.has(slot)
    and @sale.then.evidence.stay_at(part, slot) is none
}

// Returns the entries of each report that has ever named one of the parts. That's far quicker than
// sorting the whole ledger's.
fn entries_about(parts: Set<Serial>, ledger: Ledger) -> List<Entry> {
  var ids = Set<Text>(), relevant = Ledger.new()
  for report in ledger.reports {
    if report.part() is some(part) and parts.has(part) { ids.add(report.id) }
  }

  relevant.add(ledger.reports.filter(report => ids.has(report.id)))
  relevant.entries()
}

// Takes one part's entries in order of date, and returns the earliest that would move it. A fitting
// and a removal at one slot on one day don't count, since they make sense whether or not the part
// was there before.
fn next_changes(entries: [Entry]) -> List<Entry> {
  for day in entries.chunks_by(entry => entry.event.date) {
    changes = day
      .group_by(entry => entry.event.slot)
      .values()
      .filter(group => group.all(entry => entry.event.action == group[0].event.action))
    if not changes.is_empty() { return changes.map(group => group[0]) }
  }

  []
}

// Says why a part may be wrongly in the copy, or wrongly left out. `first` is what froze it, before
// or after the day of the sale, and `changes` are its next ones after that day.
fn Clues.doubt_about(
  self,
  part: Serial,
  first: Contradiction,
  changes: [Entry],
  looks: Looks,
) -> Contradiction? {
  then = @sale.then.evidence
  removals = changes.filter(entry => entry.event.action is :remove)

  // If it freezes before it's taken off, a removal may be missing from any day since its fitting.
  // An inspection comes after anything else on its day.
  seems_aboard = @sale.paths.has(:part(part))
    or then.stays_of(part).any(stay => @sale.paths.has(stay.slot.holder))
  leaves_first = looks.moved.get(part) is some(look) and look.finding.date < first.date()
    or removals.any(entry => {
      then.stay_at(part, entry.event.slot) is not none and entry.event.date <= first.date()
    })

  if seems_aboard and not leaves_first { return first }

  // If it next comes off a slot that no report has it in, the fitting may be missing from any day.
  entry = try removals.first_where(entry => @may_lack(part, entry.event.slot))
  if looks.seen.get(part) is some(date) and date < entry.event.date { return none }
  :work(entry, :not_fitted)
}
