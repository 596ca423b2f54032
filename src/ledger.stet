// Every report that has ever arrived, in a form that forgets the order of arrival. All else is
// worked out from a Ledger, so nothing else can depend on that order.
import ./names { Slot }
import ./reports { Content, Event, Finding, Report, ReportId }

pub type Ledger { pub readonly reports: List<Report> = [] }
  claim @reports.strictly_sorted((a, b) => sort_key(a) < sort_key(b))

// An event from the highest revision of its report. That revision is disputed if it has also
// arrived with other contents.
pub data Entry { report: ReportId, event: Event, has_disputed_revision: Bool }

// The same for a finding.
pub data Inspection { report: ReportId, finding: Finding, has_disputed_revision: Bool }

pub fn Ledger.new() -> Ledger { Ledger {} }

pub fn Ledger.add(edit self, take arrived: List<Report>) {
  // No report is lost, and none is made up.
  claim every report: Report {
    @reports.has(report) == ((old @reports).has(report) or (old arrived).has(report))
  }

  prove every a: Report {
    every b: Report { sort_key(a) != sort_key(b) or a == b }
  }

  var all = @reports + arrived
  all.sort_by(report => sort_key(report))
  all.dedup()
  @reports = all
}

// The order, grouping and repetition of the calls to `add` leave no trace.
pub proof fn same_reports_give_same_ledger(a: Ledger, b: Ledger) {
  require every report: Report { a.reports.has(report) == b.reports.has(report) }
  claim identical(a, b)

  same_members_sorted(a.reports, b.reports, (x, y) => sort_key(x) < sort_key(y))
}

// Whether an event is in a report that no higher revision has corrected or canceled.
pub spec fn Ledger.says(self, event: Event) -> Bool {
  any report in @reports {
    report.content == Content.event(event) and is_latest(report, @reports)
  }
}

// The same for a finding.
pub spec fn Ledger.finds(self, finding: Finding) -> Bool {
  any report in @reports {
    report.content == Content.finding(finding) and is_latest(report, @reports)
  }
}

spec fn is_latest(report: Report, all: [Report]) -> Bool {
  every other in all { other.id != report.id or other.revision <= report.revision }
}

pub spec fn has_event(entries: [Entry], event: Event) -> Bool {
  any entry in entries { entry.event == event }
}

// Returns the events that haven't been corrected or canceled, in order of date.
pub fn Ledger.entries(self) -> List<Entry> {
  claim every event: Event { has_event(result, event) == @says(event) }
  claim every j in 0..result.size {
    every i in 0..j { result[i].event.date <= result[j].event.date }
  }

  var entries = List<Entry>()
  runs = @reports.chunks_by(id_of)
  proof runs_have_every_revision(@reports)
  for at, revisions in runs {
    invariant every entry in entries { @says(entry.event) }
    invariant every run in runs[..at] {
      every report in run {
        if is_latest(report, @reports) { is_entered(report, entries) }
      }
    }

    versions = split(revisions).highest
    spec earlier = entries
    for index, version in versions {
      invariant every entry in entries { @says(entry.event) }
      invariant every entry in earlier { entries.has(entry) }
      invariant every report in versions[..index] { is_entered(report, entries) }

      :event(event) = version.content else continue
      entries.push(Entry { report: version.id, event, has_disputed_revision: versions.size > 1 })
    }
  }

  entries.sort_by(entry => entry.event.date)
  entries
}

// Returns the inspections that haven't been corrected or canceled, by date and then in text order.
pub fn Ledger.inspections(self) -> List<Inspection> {
  claim every inspection in result { @finds(inspection.finding) }
  claim every j in 0..result.size {
    every i in 0..j { result[i].finding.date <= result[j].finding.date }
  }

  var inspections = List<Inspection>()
  proof runs_have_every_revision(@reports)
  for revisions in @reports.chunks_by(id_of) {
    invariant every inspection in inspections { @finds(inspection.finding) }

    versions = split(revisions).highest
    for version in versions {
      invariant every inspection in inspections { @finds(inspection.finding) }

      :finding(finding) = version.content else continue
      inspections.push(Inspection {
        report: version.id,
        finding,
        has_disputed_revision: versions.size > 1,
      })
    }
  }

  inspections.sort_by(inspection => inspection.finding.date)
  inspections
}

// All that has arrived under one report's number. Only the highest revision counts, and it has
// several versions if it's disputed.
pub data Revisions { earlier: [Report], highest: [Report] }

// Returns each report's revisions, in text order by report.
pub fn Ledger.by_report(self) -> List<Revisions> { @reports.chunks_by(id_of).map(split) }

pub fn Revisions.id(self) -> Str { @highest[0].id }

// Both of these return the parts that are fitted, removed or seen, in text order.
pub fn Revisions.once_named(self) -> List<Str> { parts_in(@earlier) }
pub fn Revisions.now_named(self) -> List<Str> { parts_in(@highest) }

fn parts_in(reports: [Report]) -> List<Str> { reports.filter_map(report => report.part()).sorted() }

fn split(revisions: [Report]) -> Revisions {
  claim if is_rising(revisions) {
    every report: Report {
      result.highest.has(report)
        == (revisions.has(report) and report.revision == revisions[revisions.size - 1].revision)
    }
  }

  highest = revisions[revisions.size - 1].revision
  at = revisions.partition_point(report => report.revision < highest)
  Revisions { earlier: revisions[..at], highest: revisions[at..] }
}

spec fn is_rising(revisions: [Report]) -> Bool {
  every j in 0..revisions.size {
    every i in 0..j { revisions[i].revision <= revisions[j].revision }
  }
}

fn id_of(report: Report) -> Str { report.id }

spec fn is_entered(report: Report, entries: [Entry]) -> Bool {
  if report.content is :event(event) { has_event(entries, event) } else { true }
}

// Each run has all of one report's revisions, with the highest last.
proof fn runs_have_every_revision(all: [Report]) {
  require all.strictly_sorted((a, b) => sort_key(a) < sort_key(b))
  claim every report in all {
    any run in all.chunks_by(id_of) { run.has(report) }
  }

  claim every run in all.chunks_by(id_of) {
    every report in run {
      all.has(report) and is_latest(report, all) == (report.revision == run[run.size - 1].revision)
    }
  }

  claim every run in all.chunks_by(id_of) { is_rising(run) }
  decreases all.size

  if all.chunks_by(id_of).first() is some(run) {
    rest = all[run.size..]
    prove identical(all.chunks_by(id_of), [run] + rest.chunks_by(id_of))
    prove identical(run, all[..run.size])
    prove every report in run { report.id == all[0].id }
    prove every report in rest { report.id != all[0].id }
    prove every report in run { report.revision <= run[run.size - 1].revision }
    prove every report in run {
      is_latest(report, all) == (report.revision == run[run.size - 1].revision)
    }

    prove is_rising(run)
    runs_have_every_revision(rest)
  }
}

// Two reports have the same key only if they're the same in every field.
fn sort_key(report: Report) -> (Str, Int, Int, Int, Str, (Int, Str, Str)) {
  (id, revision) = (report.id[..], report.revision)
  match report.content {
    :cancel => (id, revision, -1, 0, "", (0, "", ""))
    :event(event) =>
      (id, revision, Int(event.action), event.date.day_number(), event.part, slot_key(event.slot))
    :finding(finding) => {
      (kind, part) = if finding.part is some(serial) { (2, serial[..]) } else { (3, "") }
      place = if finding.slot is some(slot) { slot_key(slot) } else { (0, "", "") }
      (id, revision, kind, finding.date.day_number(), part, place)
    }
  }
}

fn slot_key(slot: Slot) -> (Int, Str, Str) {
  match slot.holder {
    :aircraft(registration) => (1, registration, slot.position)
    :part(serial) => (2, serial, slot.position)
  }
}
