// Reports of fittings, removals and inspections, and the CSV that they're written in.
import csv
import time
import ./names { Holder, Serial, Slot }

pub type ReportId = Text  // in capitals
pub type Action = fit | remove

// What a report says happened.
pub data Event { date: time.Date, part: Serial, slot: Slot, action: Action }

// What an inspection says was so when its day ended. With no part, the slot was empty, and with no
// slot, the part was fitted to nothing.
pub data Finding { date: time.Date, part: Serial?, slot: Slot? }
  where part is not none or slot is not none

pub spec fn Finding.sees(self, part: Serial, slot: Slot) -> Bool { @part == part and @slot == slot }

// Whether it has the part anywhere else, or has the slot without the part.
pub spec fn Finding.rules_out(self, part: Serial, slot: Slot) -> Bool {
  (@part == part) != (@slot == slot)
}

pub Finding is Shown {
  fn text(self) -> Text {
    part = @part else "nothing"
    if @slot is some(slot) { "{part} at {slot}" } else { "{part} fitted to nothing" }
  }
}

pub type Content = event(Event) | finding(Finding) | cancel

// One revision of a report.
pub data Report { id: ReportId, revision: Int, content: Content }

// Returns the part that's fitted, removed or seen.
pub fn Report.part(self) -> Str? {
  match @content {
    :event(event) => event.part
    :finding(finding) => try finding.part
    :cancel => none
  }
}

pub fn Report.slot(self) -> read Slot? {
  match @content {
    :event(event) => event.slot
    :finding(finding) => try finding.slot
    :cancel => none
  }
}

pub data BadLine { line: Int, problem: Text }

const columns: List<Text> = [
  "report", "revision", "date", "action", "part", "on_aircraft", "on_part", "position",
]

// Reads every report in a CSV file, or fails at the first line that's wrong.
pub fn parse(text: Str) -> List<Report> {
  read_rows(text) catch csv.ParseError(e) {
    fail BadLine { line: e.line, problem: "{e.kind.message()}" }
  }
}

// Whether a file may have columns that `parse` passes over.
pub fn has_other_columns(text: Str) -> Bool {
  reader = csv.named_reader(text, ',') catch _ { return true }
  reader.names.size > columns.size
}

fn read_rows(text: Str) -> List<Report> {
  var reader = csv.named_reader(text, ','), reports = List<Report>()
  reader.rename_columns(name => name.trim().lower_ascii())
  if columns.first_where(column => not reader.names.has(column)) is some(missing) {
    fail BadLine { line: 1, problem: "there's no {missing} column" }
  }

  while reader.next() {
    // A spreadsheet often saves rows of empty cells after the last real one.
    if not reader.row.all(cell => cell.is_blank()) { reports.push(read_report(reader)) }
  }

  reports
}

fn read_report(row: csv.Reader) -> Report {
  id = read_name(row, "report").upper_ascii()
  revision = cell(row, "revision").to_int() else 0
  if revision < 1 {
    fail bad_line(row, "revision has to be a whole number from 1 up")
  }

  Report { id, revision, content: read_content(row) }
}

fn read_content(row: csv.Reader) -> Content {
  match cell(row, "action").lower_ascii() {
    "cancel" => :cancel
    "seen" => {
      (date, part) = (read_date(row), read_part(row))
      is_loose = ["on_aircraft", "on_part", "position"].all(column => cell(row, column).is_empty())
      :finding(Finding { date, part, slot: if is_loose { none } else { read_slot(row) } })
    }
    "empty" => {
      if not cell(row, "part").is_empty() {
        fail bad_line(row, "part has to be left blank when the action is empty")
      }

      :finding(Finding { date: read_date(row), part: none, slot: read_slot(row) })
    }
    word => {
      action = Action.from_name(word)
        else fail bad_line(row, "action has to be fit, remove, seen, empty or cancel")
      :event(Event { date: read_date(row), part: read_part(row), slot: read_slot(row), action })
    }
  }
}

fn read_date(row: csv.Reader) -> time.Date {
  time.Date.parse(cell(row, "date"))
    else fail bad_line(row, "date has to be a real day, written as 2026-03-31")
}

fn read_part(row: csv.Reader) -> Serial { read_name(row, "part").upper_ascii() }

fn read_slot(row: csv.Reader) -> Slot {
  Slot { holder: read_holder(row), position: read_name(row, "position").lower_ascii() }
}

fn read_holder(row: csv.Reader) -> Holder {
  match (cell(row, "on_aircraft").is_empty(), cell(row, "on_part").is_empty()) {
    (false, true) => :aircraft(read_name(row, "on_aircraft").upper_ascii())
    (true, false) => :part(read_name(row, "on_part").upper_ascii())
    else => fail bad_line(row, "exactly one of on_aircraft and on_part has to be filled in")
  }
}

fn read_name(row: csv.Reader, column: Str) -> Text {
  name = cell(row, column)
  if not names.is_name(name) { fail bad_line(row, "{column} {names.name_rule}") }
  name
}

fn cell(row: csv.Reader, column: Str) -> Text {
  (row.get(column) else panic("the header was checked for every column")).trim()
}

fn bad_line(row: csv.Reader, problem: Str) -> BadLine { BadLine { line: row.line, problem } }

// Writes reports in the form that `parse` reads.
pub fn format(reports: [Report]) -> Text {
  var writer = csv.Writer.for_programs(',', line_ending: :lf)
  writer.write_row(columns)
  for report in reports { writer.write_row(cells(report)) }
  writer.take_text()
}

fn cells(report: Report) -> List<Text> {
  (date, action) = match report.content {
    :event(event) => ("{event.date}", event.action.name)
    :finding(finding) => ("{finding.date}", if finding.part is none { "empty" } else { "seen" })
    :cancel => ("", "cancel")
  }

  (on_aircraft, on_part, position) = match report.slot() {
    some(Slot { holder: :aircraft(registration), position }) => (registration, "", position)
    some(Slot { holder: :part(serial), position }) => ("", serial, position)
    none => ("", "", "")
  }

  part = report.part() else ""
  [report.id, "{report.revision}", date, action, part, on_aircraft, on_part, position]
}
