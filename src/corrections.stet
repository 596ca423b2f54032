// Finds the records and the parts that a corrected serial number may have parted from their part.
// Records are only moved if the user asks, since the old number may be a real part's.
import ./layout
import ./ledger { Ledger, Revisions }
import ./names { Serial }
import ./reports { ReportId }

// Each part has the first of its reasons in text order, by report and then by serial number.
pub data LeftBehind {
  parts: Map<Serial, Text> = Map(),
  // The parts that the corrections name instead, whose records or parts those may be.
  successors: Map<Serial, Text> = Map(),
}

// `has_contents` says whether a part's folder has anything in it.
pub fn left_behind<E>(ledger: Ledger, has_contents: fn(Serial) -> Bool fails E) -> LeftBehind {
  by_report = ledger.by_report()
  revised = by_report.filter(revisions => not revisions.earlier.is_empty())
  var abandoned = Set.of(revised.flat_map(revisions => revisions.once_named()))
  for revisions in by_report {
    for report in revisions.highest {
      if report.part() is some(part) { _ = abandoned.swap_remove(part) }
    }
  }

  with_contents = abandoned.filter(part => has_contents(part))
  still_named = first_reports_on(abandoned.difference(with_contents), by_report)
  var found = LeftBehind {}
  for revisions in revised {
    was = revisions.once_named().filter(part => with_contents.has(part) or still_named.has(part))
    now = revisions.now_named()
    if was.is_empty() or now.is_empty() { continue }

    id = revisions.id()
    for part in was {
      ending = still_named.get(part).map(other => ", and {other} still names {part}") else ""
      _ = found.parts.get_or_insert(part, "{id} now names {now[0]}{ending}")
    }

    remains = still_named.get(was[0]).map(other => "{other} still does")
      else "{layout.home(:part(was[0]))} isn't empty"
    for part in now {
      _ = found.successors.get_or_insert(part, "{id} once named {was[0]}, and {remains}")
    }
  }

  found
}

// Returns those of the parts that a report that counts has as its holder, each with the first such.
fn first_reports_on(parts: Set<Serial>, by_report: [Revisions]) -> Map<Serial, ReportId> {
  var first = Map<Serial, ReportId>()
  for revisions in by_report {
    for report in revisions.highest {
      if report.slot()?.holder is some(:part(part)) and parts.has(part) {
        _ = first.get_or_insert(part, report.id)
      }
    }
  }

  first
}

// Returns the parts that the reports that once named `was` now name, in text order.
pub fn successors_of(ledger: Ledger, was: Serial) -> List<Serial> {
  var successors = Set<Serial>()
  for revisions in ledger.by_report() {
    if revisions.once_named().has(was) { successors.extend(revisions.now_named()) }
  }

  successors.keys().sorted()
}
