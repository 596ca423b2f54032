// Which parts belong in a sale copy, and how sure the reports are of each.
import csv
import time
import ./evidence { Contradiction }
import ./layout
import ./ledger { Ledger }
import ./names { Holder, Registration, Serial }
import ./replay { Replay }

pub type Sale {
  then: Replay,
  // The aircraft and each part aboard, with its path in the copy. Holders come before their parts.
  pub readonly paths: Map<Holder, Text>,
  // The parts that may be wrongly in the copy, or wrongly left out.
  pub readonly doubts: List<(Serial, Contradiction)>,
}

pub fn Sale.of(ledger: Ledger, aircraft: Registration, day: time.Date) -> Sale {
  then = replay.run(ledger, day)
  paths = paths_aboard(then, aircraft)
  latest = replay.run(ledger, none)
  var doubts = List<(Serial, Contradiction)>()
  for part, contradiction in latest.evidence.frozen {
    if is_in_doubt(part, paths, then, latest) { doubts.push((part, contradiction)) }
  }

  doubts.sort_by(((part, _)) => part[..])
  Sale { then, paths, doubts }
}

fn paths_aboard(then: Replay, aircraft: Registration) -> Map<Holder, Text> {
  parts_on = then.assembly.slots.keys().group_by(part => then.assembly.slots[part].holder)
  var paths = Map<Holder, Text>(), waiting: List<(Holder, Text)> = [(:aircraft(aircraft), aircraft)]
  while waiting.pop() is some((holder, path)) {
    for part in parts_on.get(holder) else [] {
      waiting.push((:part(part), "{path}/{layout.fitted_name(part, then.assembly.slots[part])}"))
    }

    paths[holder] = path
  }

  paths
}

// `part` is frozen by the latest reports, though it may not have been yet on the day of the sale.
fn is_in_doubt(part: Serial, paths: Map<Holder, Text>, then: Replay, latest: Replay) -> Bool {
  is_aboard = paths.has(:part(part))
  stays = then.evidence.stays_of(part)
  if then.evidence.frozen.has(part) {
    return is_aboard or stays.any(stay => paths.has(stay.slot.holder))
  }

  // A later contradiction can mean a lost report, whose date may be before the day: either the
  // removal of a part that seems to be aboard, or the fitting of one that seems to be loose.
  if stays.first() is some(stay) {
    return is_aboard and latest.evidence.stays_of(part).has(stay)
  }

  contradiction = latest.evidence.frozen[part]
  contradiction.problem is :not_fitted and paths.has(contradiction.entry.event.slot.holder)
}

// Lists the parts aboard in order of path, and then any that are in doubt and were left out.
pub fn Sale.manifest(self) -> Text {
  var writer = csv.Writer.for_people(',', line_ending: :lf)
  writer.write_row(["folder", "part", "fitted", "report", "doubt"])
  doubts = Map.of(@doubts, ((part, contradiction)) => (part, "{contradiction}"))
  for entry in @paths.entry_list().sorted_by(entry => entry.value[..]) {
    :part(part) = entry.key else continue

    // A frozen part that its reports have taken off has no fitting to show.
    (fitted, report) = match @then.evidence.stay_at(part, @then.assembly.slots[part]) {
      some(stay) => ("{stay.since}", stay.report)
      none => ("", "")
    }

    writer.write_row([entry.value, part, fitted, report, doubts.get(part) else ""])
  }

  for part, doubt in doubts {
    if not @paths.has(:part(part)) { writer.write_row(["", part, "", "", doubt]) }
  }

  writer.take_text()
}
