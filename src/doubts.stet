// Finds the parts that may be wrongly in a sale copy, wrongly left out or short of records.
import time
import ./corrections { Correction, LeftBehind }
import ./disputes { Inspected }
import ./evidence { Contradiction, Guess }
import ./ledger { Entry, Inspection, Ledger }
import ./names { Serial, Slot }
import ./replay
import ./reports { Finding }
import ./sale { Sale }

// The reasons in "What a copy flags" in NOTES.md, in the same order. A part has the first that
// fits.
type Doubt =
  | frozen_aboard(Contradiction)
  | missing_fitting(removal: Entry)
  | unclear_report(Contradiction)
  | unreported_move(Inspection)
  | left_behind(Correction)

Doubt is Shown {
  fn text(self) -> Text {
    match self {
      :frozen_aboard(reason) | :unclear_report(reason) => "{reason}"
      :missing_fitting(removal) => "{Contradiction.work(removal, :not_fitted)}"
      :unreported_move(look) =>
        "{look.report} shows on {look.finding.date} that it has moved, and no report says when"
      :left_behind(correction) => correction.new_part_warning()
    }
  }
}

// Returns the parts that are in doubt, in order of serial number, each with its reason.
pub fn find(sale: Sale, ledger: Ledger, left: LeftBehind) -> List<(Serial, Text)> {
  clues = Clues.of(sale, ledger)
  suspects = clues.suspects()
  later = entries_about(suspects, ledger)
    .filter(entry => entry.event.date > sale.day)
    .group_by(entry => entry.event.part)
  var doubts = Map<Serial, Doubt>()
  for part in suspects {
    changes = next_changes(later.get(part) else [])
    doubts[part] = clues.frozen_aboard(part, changes)
      else clues.missing_fitting(part, changes)
      else clues.unclear_report(part)
      else clues.unreported_move(part, changes)
      else continue
  }

  for part, correction in left.by_new_part {
    if sale.paths.has(:part(part)) { _ = doubts.get_or_insert(part, :left_behind(correction)) }
  }

  doubts.map((part, doubt) => (part, "{doubt}")).sorted()
}

// Each of the first four reasons involves a freeze or a later inspection, and none of them holds
// for a part that was seen on the day.
fn Clues.suspects(self) -> Set<Serial> {
  Set.of(@freezes.keys() + @moved.keys()).filter(part => not @settled.parts.has(part))
}

// If a part freezes before it's taken off, a removal may be missing from any day since its fitting.
// Here and below, `changes` are the part's next ones after the day of the sale.
fn Clues.frozen_aboard(self, part: Serial, changes: [Entry]) -> Doubt? {
  freeze = try @freezes.get(part)
  then = @sale.then.evidence
  seems_aboard = @sale.paths.has(:part(part))
    or then.stays_of(part).any(stay => @sale.paths.has(stay.slot.holder))

  // An inspection comes after anything else on its day.
  leaves_first = @moved.get(part) is some(look) and look.finding.date < freeze.date()
    or changes.any(entry => {
      entry.event.action is :remove
        and then.stay_at(part, entry.event.slot) is not none
        and entry.event.date <= freeze.date()
    })

  if seems_aboard and not leaves_first { :frozen_aboard(freeze) } else { none }
}

// If a part next comes off a slot that no report has it in, the fitting may be missing from any
// day.
fn Clues.missing_fitting(self, part: Serial, changes: [Entry]) -> Doubt? {
  removal = try changes.first_where(entry => {
    entry.event.action is :remove and @may_lack(part, entry.event.slot)
  })

  if @first_seen.get(part) is some(date) and date < removal.event.date { return none }
  :missing_fitting(removal)
}

// If a report could be taken another way, whether its part was aboard is only a guess.
fn Clues.unclear_report(self, part: Serial) -> Doubt? {
  guesses = try @guesses.get(part)
  :unclear_report(guesses[0].reason)
}

// If an inspection is the first to tell that a part has moved, it may have moved on any day.
fn Clues.unreported_move(self, part: Serial, changes: [Entry]) -> Doubt? {
  look = try @moved.get(part)
  if changes.any(entry => entry.event.date <= look.finding.date) { return none }
  :unreported_move(look)
}

// What the reports say that bears on a sale.
data Clues {
  sale: read Sale,
  // What the undisputed inspections of the day itself looked at.
  settled: Inspected,
  // Each part's first freeze that hadn't ended by the day. It may have begun later, and the part
  // may have thawed since.
  freezes: Map<Serial, Contradiction>,
  // The guesses about positions aboard that were still open on the day.
  guesses: Map<Serial, List<Guess>>,
  // The first later inspection that takes a part from its place aboard, or sees it aboard where no
  // report had it.
  moved: Map<Serial, Inspection> = Map(),
  // When an undisputed one first sees it.
  first_seen: Map<Serial, time.Date> = Map(),
}

fn Clues.of(sale: Sale, ledger: Ledger) -> Clues {
  then = sale.then.evidence
  now = replay.run(ledger, none).evidence
  var clues = Clues {
    sale,
    settled: Inspected.of(then.undisputed.filter(it => it.finding.date == sale.day)),
    freezes: now.freezes_beyond(sale.day),
    guesses: then.open_guesses()
      .filter(guess => sale.paths.has(guess.slot.holder))
      .group_by(guess => guess.part),
  }

  undisputed = Set.of(now.undisputed)
  for inspection in ledger.inspections() {
    if inspection.finding.date > sale.day { clues.note(inspection, undisputed.has(inspection)) }
  }

  clues
}

// Takes the later inspections in order. A disputed one moves nothing and accounts for nothing, but
// what it saw aboard may be true.
fn Clues.note(edit self, inspection: Inspection, is_undisputed: Bool) {
  finding = inspection.finding
  if (finding.part, finding.slot) is (some(part), some(slot))
      and not @first_seen.has(part)
      and @may_lack(part, slot) {
    _ = @moved.get_or_insert(part, inspection)
  }

  if not is_undisputed { return }
  for part in @taken_off_by(finding) { _ = @moved.get_or_insert(part, inspection) }
  if finding.part is some(part) { _ = @first_seen.get_or_insert(part, finding.date) }
}

// Returns the parts aboard that can't be in their places if a finding is right.
fn Clues.taken_off_by(self, finding: Finding) -> List<Serial> {
  var parts = List<Serial>()
  if finding.part is some(part) and @sale.then.assembly.slots.get(part) != finding.slot {
    parts.push(part)
  }

  if finding.slot is some(slot)
      and @sale.then.assembly.occupants.get(slot) is some(occupant)
      and occupant != finding.part {
    parts.push(occupant)
  }

  parts.filter(part => @sale.paths.has(:part(part)))
}

// Whether the copy may lack a part that turns up in this slot later, with no fitting.
fn Clues.may_lack(self, part: Serial, slot: Slot) -> Bool {
  @sale.paths.has(slot.holder)
    and not @settled.slots.has(slot)
    and @sale.then.evidence.stay_at(part, slot) is none
}

// Returns the entries of each report that has ever named one of the parts. That's far quicker than
// sorting the whole ledger's.
fn entries_about(parts: Set<Serial>, ledger: Ledger) -> List<Entry> {
  var ids = Set<Text>(), relevant = Ledger.new()
  for report in ledger.reports {
    if report.part() is some(part) and parts.has(part) { ids.add(report.id) }
  }

  relevant.add(ledger.reports.filter(report => ids.has(report.id)))
  relevant.entries()
}

// Takes one part's entries in order of date, and returns the earliest that would move it. A fitting
// and a removal at one slot on one day don't count, since they make sense whether or not the part
// was there before.
fn next_changes(entries: [Entry]) -> List<Entry> {
  for day in entries.chunks_by(entry => entry.event.date) {
    changes = day
      .group_by(entry => entry.event.slot)
      .values()
      .filter(group => group.all(entry => entry.event.action == group[0].event.action))
    if not changes.is_empty() { return changes.map(group => group[0]) }
  }

  []
}
