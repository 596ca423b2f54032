// Finds the records and the parts that a corrected serial number may have parted from their part.
// Records are only moved if the user asks, since the old number may be a real part's.
import ./layout
import ./ledger { Ledger, Revisions }
import ./names { Serial }
import ./reports { ReportId }

// A report that `was` about a part that's left behind, and is `now` about another.
pub data Correction { report: ReportId, was: Serial, now: Serial, remains: Remains }

// Why the old part is left behind. If both reasons fit, it's the first.
pub type Remains =
  | contents             // its folder has something in it
  | holder_in(ReportId)  // this is the first report that counts and has it as its holder

// Words the warning about the old part, for the commands that list what needs attention.
pub fn Correction.old_part_warning(self) -> Text {
  match @remains {
    :contents => "{@report} now names {@now}"
    :holder_in(other) => "{@report} now names {@now}, and {other} still names {@was}"
  }
}

// Words the warning about the new part, for a copy that has it aboard.
pub fn Correction.new_part_warning(self) -> Text {
  match @remains {
    :contents => "{@report} once named {@was}, and {layout.home(:part(@was))} isn't empty"
    :holder_in(other) => "{@report} once named {@was}, and {other} still does"
  }
}

// Each part has the first of its corrections in text order, by report and then by serial number.
pub data LeftBehind {
  by_old_part: Map<Serial, Correction> = Map(),
  by_new_part: Map<Serial, Correction> = Map(),
}

// `has_contents` says whether a part's folder has anything in it.
pub fn left_behind<E>(ledger: Ledger, has_contents: fn(Serial) -> Bool fails E) -> LeftBehind {
  by_report = ledger.by_report()
  revised = by_report.filter(revisions => not revisions.earlier.is_empty())
  remains = remains_of(abandoned_parts(revised, by_report), by_report, has_contents)
  var found = LeftBehind {}
  for revisions in revised {
    old_parts = revisions.once_named().filter(part => remains.has(part))
    new_parts = revisions.now_named()
    if old_parts.is_empty() or new_parts.is_empty() { continue }

    (report, was, now) = (revisions.id(), old_parts[0], new_parts[0])
    for part in old_parts {
      correction = Correction { report, was: part, now, remains: remains[part] }
      _ = found.by_old_part.get_or_insert(part, correction)
    }

    for part in new_parts {
      correction = Correction { report, was, now: part, remains: remains[was] }
      _ = found.by_new_part.get_or_insert(part, correction)
    }
  }

  found
}

// Returns the parts that some report once named, and that no report names now.
fn abandoned_parts(revised: [Revisions], by_report: [Revisions]) -> Set<Str> {
  var abandoned = Set.of(revised.flat_map(revisions => revisions.once_named()))
  for revisions in by_report {
    if abandoned.is_empty() { break }
    for report in revisions.highest {
      if report.part() is some(part) { _ = abandoned.swap_remove(part) }
    }
  }

  abandoned
}

// Says what remains with each of the abandoned parts, and leaves out those that have nothing.
fn remains_of<E>(
  abandoned: Set<Str>,
  by_report: [Revisions],
  has_contents: fn(Serial) -> Bool fails E,
) -> Map<Serial, Remains> {
  var remains = Map<Serial, Remains>()
  if abandoned.is_empty() { return remains }
  for part in abandoned {
    if has_contents(part) { remains[part] = :contents }
  }

  for revisions in by_report {
    for report in revisions.highest {
      if report.slot()?.holder is some(:part(part)) and abandoned.has(part) {
        _ = remains.get_or_insert(part, :holder_in(report.id))
      }
    }
  }

  remains
}

// Returns the parts that the reports that once named `was` now name, in text order.
pub fn successors_of(ledger: Ledger, was: Serial) -> List<Serial> {
  var successors = Set<Serial>()
  for revisions in ledger.by_report() {
    if not revisions.once_named().has(was) { continue }
    for part in revisions.now_named() { successors.add(part) }
  }

  successors.keys().sorted()
}
