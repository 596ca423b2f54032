// Which parts belong in a sale copy, and how sure the reports are of each.
import csv
import time
import ./corrections { LeftBehind }
import ./disputes { Inspected }
import ./evidence { Contradiction, Evidence }
import ./layout
import ./ledger { Entry, Ledger }
import ./names { Holder, Registration, Serial, Slot }
import ./replay { Replay }

pub type Sale {
  then: Replay,
  // The aircraft and each part aboard, with its path in the copy. Holders come before their parts.
  pub readonly paths: Map<Holder, Text>,
  // The parts that may be wrongly in the copy, wrongly left out or short of records, and why.
  pub readonly doubts: List<(Serial, Text)>,
}

pub fn Sale.of(
  ledger: Ledger,
  aircraft: Registration,
  day: time.Date,
  left: LeftBehind = LeftBehind {},
) -> Sale {
  then = replay.run(ledger, day)
  paths = paths_aboard(then, aircraft)
  settled = Inspected.of(then.evidence.undisputed.filter(it => it.finding.date == day))
  frozen = replay.run(ledger, none).evidence.freezes_beyond(day)
  later = entries_about(frozen, ledger)
    .filter(entry => entry.event.date > day)
    .group_by(entry => entry.event.part)
  guesses = then.evidence.guesses
    .filter(guess => paths.has(guess.slot.holder))
    .group_by(guess => guess.part)
  var doubts = Map<Serial, Text>()
  for part, first in frozen {
    if settled.parts.has(part) { continue }
    changes = next_changes(later.get(part) else [])
    if doubt_about(part, first, changes, paths, settled.slots, then.evidence) is some(reason) {
      doubts[part] = "{reason}"
    } else if guesses.get(part) is some(aboard) {
      doubts[part] = "{aboard[0].reason}"
    }
  }

  for part, reason in left.successors {
    if paths.has(:part(part)) and not doubts.has(part) { doubts[part] = reason }
  }

  Sale { then, paths, doubts: doubts.map((part, reason) => (part, reason)).sorted() }
}

fn paths_aboard(then: Replay, aircraft: Registration) -> Map<Holder, Text> {
  parts_on = then.assembly.slots.keys().group_by(part => then.assembly.slots[part].holder)
  var paths = Map<Holder, Text>(), waiting: List<(Holder, Text)> = [(:aircraft(aircraft), aircraft)]
  while waiting.pop() is some((holder, path)) {
    for part in parts_on.get(holder) else [] {
      waiting.push((:part(part), "{path}/{layout.fitted_name(part, then.assembly.slots[part])}"))
    }

    paths[holder] = path
  }

  paths
}

// Returns the entries of each report that has ever named a frozen part. That's far quicker than
// sorting the whole ledger's.
fn entries_about(frozen: Map<Serial, Contradiction>, ledger: Ledger) -> List<Entry> {
  var ids = Set<Text>(), relevant = Ledger.new()
  for report in ledger.reports {
    if report.part() is some(part) and frozen.has(part) { ids.add(report.id) }
  }

  relevant.add(ledger.reports.filter(report => ids.has(report.id)))
  relevant.entries()
}

// Takes one part's entries in order of date, and returns the earliest that would move it. A fitting
// and a removal at one slot on one day don't count, since they make sense whether or not the part
// was there before.
fn next_changes(entries: [Entry]) -> List<Entry> {
  for day in entries.chunks_by(entry => entry.event.date) {
    changes = day
      .group_by(entry => entry.event.slot)
      .values()
      .filter(group => group.all(entry => entry.event.action == group[0].event.action))
    if not changes.is_empty() { return changes.map(group => group[0]) }
  }

  []
}

// Says why a part may be wrongly in the copy, or wrongly left out. `first` is what froze it, before
// or after the day of the sale, and `changes` are its next ones after that day.
fn doubt_about(
  part: Serial,
  first: Contradiction,
  changes: [Entry],
  paths: Map<Holder, Text>,
  settled: Set<Slot>,
  then: Evidence,
) -> Contradiction? {
  removals = changes.filter(entry => entry.event.action is :remove)

  // If it freezes before it's taken off, a removal may be missing from any day since its fitting.
  seems_aboard =
    paths.has(:part(part)) or then.stays_of(part).any(stay => paths.has(stay.slot.holder))
  leaves_first = removals.any(entry => {
    then.stay_at(part, entry.event.slot) is not none and entry.event.date <= first.date()
  })

  if seems_aboard and not leaves_first { return first }

  // If it next comes off a slot that no report has it in, the fitting may be missing from any day.
  entry = try removals.first_where(entry => {
    paths.has(entry.event.slot.holder)
      and not settled.has(entry.event.slot)
      and then.stay_at(part, entry.event.slot) is none
  })

  :work(entry, :not_fitted)
}

// Lists the parts aboard in order of path, and then any that are in doubt and were left out.
pub fn Sale.manifest(self) -> Text {
  var writer = csv.Writer.for_people(',', line_ending: :lf)
  writer.write_row(["folder", "part", "fitted", "report", "doubt"])
  doubts = Map.of_pairs(@doubts)
  for entry in @paths.entry_list().sorted_by(entry => entry.value[..]) {
    :part(part) = entry.key else continue

    // A frozen part that its reports have taken off has no fitting to show.
    (fitted, report) = match @then.evidence.stay_at(part, @then.assembly.slots[part]) {
      some(stay) => (if stay.has_fitting { "{stay.since}" } else { "" }, stay.report)
      none => ("", "")
    }

    writer.write_row([entry.value, part, fitted, report, doubts.get(part) else ""])
  }

  for part, doubt in doubts {
    if not @paths.has(:part(part)) { writer.write_row(["", part, "", "", doubt]) }
  }

  writer.take_text()
}
