// Every report that has ever arrived, in a form that forgets the order of arrival. All else is
// worked out from a Ledger, so nothing else can depend on that order.
import ./reports { Event, Report, ReportId }

pub type Ledger { pub readonly reports: List<Report> = [] }
  claim @reports.strictly_sorted((a, b) => sort_key(a) < sort_key(b))

// An event from the highest revision of its report. It's contested if that revision has also
// arrived with other contents.
pub data Entry { report: ReportId, event: Event, is_contested: Bool }

pub fn Ledger.new() -> Ledger { Ledger {} }

pub fn Ledger.add(edit self, take arrived: List<Report>) {
  // No report is lost, and none is made up.
  claim every report: Report {
    @reports.has(report) == ((old @reports).has(report) or (old arrived).has(report))
  }

  var all = @reports + arrived
  all.sort_by(report => sort_key(report))
  all.dedup()
  @reports = all
}

// The order, grouping and repetition of the calls to `add` leave no trace.
pub proof fn same_reports_give_same_ledger(a: Ledger, b: Ledger) {
  require every report: Report { a.reports.has(report) == b.reports.has(report) }
  claim identical(a, b)

  same_members_sorted(a.reports, b.reports, (x, y) => sort_key(x) < sort_key(y))
}

// Returns the events that haven't been corrected or canceled, in order of date.
pub fn Ledger.entries(self) -> List<Entry> {
  var entries = List<Entry>()
  for revisions in @reports.chunks_by(report => report.id[..]) {
    highest = revisions[revisions.size - 1].revision
    versions = revisions.filter(report => report.revision == highest)
    for version in versions {
      event = version.event else continue
      entries.push(Entry { report: version.id, event, is_contested: versions.size > 1 })
    }
  }

  entries.sort_by(entry => entry.event.date)
  entries
}

// Two reports have the same key only if they're the same in every field.
fn sort_key(report: Report) -> (Str, Int, Int, Int, Str, Bool, Str, Str) {
  event = report.event else return (report.id, report.revision, -1, 0, "", false, "", "")
  (
    report.id,
    report.revision,
    Int(event.action),
    event.date.day_number(),
    event.part,
    event.slot.holder is :part(_),
    event.slot.holder.label(),
    event.slot.position,
  )
}
