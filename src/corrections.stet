// Finds the records that a corrected serial number may have parted from their part. They're only
// moved if the user asks, since the old number may be a real part's.
import ./layout
import ./ledger { Ledger, split }
import ./names { Serial }
import ./reports { Report }

// Each part has the first of its reasons in text order, by report and then by serial number.
pub data LeftBehind {
  parts: Map<Serial, Text> = Map(),
  // The parts that the corrections name instead, whose records those may be.
  successors: Map<Serial, Text> = Map(),
}

// `has_contents` says whether a part's folder has anything in it.
pub fn left_behind<E>(ledger: Ledger, has_contents: fn(Serial) -> Bool fails E) -> LeftBehind {
  by_report = ledger.reports.chunks_by(report => report.id[..])
  revised =
    by_report.filter(revisions => revisions[0].revision < revisions[revisions.size - 1].revision)
  var abandoned = Set.of(revised.flat_map(revisions => parts_in(split(revisions).0)))
  for revisions in by_report {
    for report in split(revisions).1 {
      if report.part() is some(part) { _ = abandoned.swap_remove(part) }
    }
  }

  stranded = abandoned.filter(part => has_contents(part))
  var found = LeftBehind {}
  for revisions in revised {
    (earlier, highest) = split(revisions)
    (was, now) = (parts_in(earlier).filter(part => stranded.has(part)), parts_in(highest))
    if was.is_empty() or now.is_empty() { continue }

    (id, folder) = (revisions[0].id, layout.home(:part(was[0])))
    for part in was {
      _ = found.parts.get_or_insert(part, "{id} now names {now[0]}")
    }

    for part in now {
      _ = found.successors.get_or_insert(part, "{id} once named {was[0]}, and {folder} isn't empty")
    }
  }

  found
}

// Whether a report that once named `was` now names `now`.
pub fn is_corrected(ledger: Ledger, was: Serial, now: Serial) -> Bool {
  ledger.reports.chunks_by(report => report.id[..]).any(revisions => {
    (earlier, highest) = split(revisions)
    parts_in(earlier).has(was) and parts_in(highest).has(now)
  })
}

// Returns the parts that are fitted, removed or seen, in text order.
fn parts_in(reports: [Report]) -> List<Serial> {
  reports.filter_map(report => report.part().map(part => Text(part))).sorted()
}
