// Every report that has ever arrived, in a form that forgets the order of arrival. All else is
// worked out from a Ledger, so nothing else can depend on that order.
import ./reports { Event, Report, ReportId }

pub type Ledger { pub readonly reports: List<Report> = [] }
  claim @reports.strictly_sorted((a, b) => sort_key(a) < sort_key(b))

// An event from the highest revision of its report. It's contested if that revision has also
// arrived with other contents.
pub data Entry { report: ReportId, event: Event, is_contested: Bool }

pub fn Ledger.new() -> Ledger { Ledger {} }

pub fn Ledger.add(edit self, take arrived: List<Report>) {
  // No report is lost, and none is made up.
  claim every report: Report {
    @reports.has(report) == ((old @reports).has(report) or (old arrived).has(report))
  }

  var all = @reports + arrived
  all.sort_by(report => sort_key(report))
  all.dedup()
  @reports = all
}

// The order, grouping and repetition of the calls to `add` leave no trace.
pub proof fn same_reports_give_same_ledger(a: Ledger, b: Ledger) {
  require every report: Report { a.reports.has(report) == b.reports.has(report) }
  claim identical(a, b)

  same_members_sorted(a.reports, b.reports, (x, y) => sort_key(x) < sort_key(y))
}

// Whether an event is in a report that no higher revision has corrected or canceled.
pub spec fn Ledger.says(self, event: Event) -> Bool {
  any report in @reports { report.event == event and is_latest(report, @reports) }
}

spec fn is_latest(report: Report, all: [Report]) -> Bool {
  every other in all { other.id != report.id or other.revision <= report.revision }
}

pub spec fn has_event(entries: [Entry], event: Event) -> Bool {
  any entry in entries { entry.event == event }
}

// Returns the events that haven't been corrected or canceled, in order of date.
pub fn Ledger.entries(self) -> List<Entry> {
  claim every event: Event { has_event(result, event) == @says(event) }
  claim every j in 0..result.size {
    every i in 0..j { result[i].event.date <= result[j].event.date }
  }

  var entries = List<Entry>()
  runs = @reports.chunks_by(id_of)
  proof runs_have_every_revision(@reports)
  for at, revisions in runs {
    invariant every entry in entries { @says(entry.event) }
    invariant every run in runs[..at] {
      every report in run {
        if is_latest(report, @reports) { is_entered(report, entries) }
      }
    }

    highest = revisions[revisions.size - 1].revision
    versions = revisions.filter(report => report.revision == highest)
    spec earlier = entries
    for index, version in versions {
      invariant every entry in entries { @says(entry.event) }
      invariant every entry in earlier { entries.has(entry) }
      invariant every report in versions[..index] { is_entered(report, entries) }

      event = version.event else continue
      entries.push(Entry { report: version.id, event, is_contested: versions.size > 1 })
    }
  }

  entries.sort_by(entry => entry.event.date)
  entries
}

fn id_of(report: Report) -> Str { report.id }

spec fn is_entered(report: Report, entries: [Entry]) -> Bool {
  if report.event is some(event) { has_event(entries, event) } else { true }
}

// Each run has all of one report's revisions, with the highest last.
proof fn runs_have_every_revision(all: [Report]) {
  require all.strictly_sorted((a, b) => sort_key(a) < sort_key(b))
  claim every report in all {
    any run in all.chunks_by(id_of) { run.has(report) }
  }

  claim every run in all.chunks_by(id_of) {
    every report in run {
      all.has(report) and is_latest(report, all) == (report.revision == run[run.size - 1].revision)
    }
  }

  decreases all.size

  if all.chunks_by(id_of).first() is some(run) {
    rest = all[run.size..]
    prove identical(all.chunks_by(id_of), [run] + rest.chunks_by(id_of))
    prove identical(run, all[..run.size])
    prove every report in run { report.id == all[0].id }
    prove every report in rest { report.id != all[0].id }
    prove every report in run { report.revision <= run[run.size - 1].revision }
    prove every report in run {
      is_latest(report, all) == (report.revision == run[run.size - 1].revision)
    }

    runs_have_every_revision(rest)
  }
}

// Two reports have the same key only if they're the same in every field.
fn sort_key(report: Report) -> (Str, Int, Int, Int, Str, Bool, Str, Str) {
  event = report.event else return (report.id, report.revision, -1, 0, "", false, "", "")
  (
    report.id,
    report.revision,
    Int(event.action),
    event.date.day_number(),
    event.part,
    event.slot.holder is :part(_),
    event.slot.holder.label(),
    event.slot.position,
  )
}
