// Reports of fittings and removals, and the CSV that they're written in.
import csv
import time
import ./names { Holder, Serial, Slot }

pub type ReportId = Text  // in capitals
pub type Action = fit | remove

// What a report says happened.
pub data Event { date: time.Date, part: Serial, slot: Slot, action: Action }

// One revision of a report. A revision with no event cancels the report.
pub data Report { id: ReportId, revision: Int, event: Event? }

pub data BadLine { line: Int, problem: Text }

const columns: List<Text> = [
  "report", "revision", "date", "action", "part", "on_aircraft", "on_part", "position",
]

// Reads every report in a CSV file, or fails at the first line that's wrong.
pub fn parse(text: Str) -> List<Report> {
  read_rows(text) catch csv.ParseError(e) {
    fail BadLine { line: e.line, problem: "{e.kind.message()}" }
  }
}

// Whether a file may have columns that `parse` passes over.
pub fn has_other_columns(text: Str) -> Bool {
  reader = csv.named_reader(text, ',') catch _ { return true }
  reader.names.size > columns.size
}

fn read_rows(text: Str) -> List<Report> {
  var reader = csv.named_reader(text, ','), reports = List<Report>()
  reader.rename_columns(name => name.trim().lower_ascii())
  if columns.first_where(column => not reader.names.has(column)) is some(missing) {
    fail BadLine { line: 1, problem: "there's no {missing} column" }
  }

  while reader.next() {
    // A spreadsheet often saves rows of empty cells after the last real one.
    if not reader.row.all(cell => cell.is_blank()) { reports.push(read_report(reader)) }
  }

  reports
}

fn read_report(row: csv.Reader) -> Report {
  id = read_name(row, "report").upper_ascii()
  revision = cell(row, "revision").to_int() else 0
  if revision < 1 {
    fail bad_line(row, "revision has to be a whole number from 1 up")
  }

  word = cell(row, "action").lower_ascii()
  if word == "cancel" { return Report { id, revision, event: none } }
  action = Action.from_name(word) else fail bad_line(row, "action has to be fit, remove or cancel")
  date = time.Date.parse(cell(row, "date"))
    else fail bad_line(row, "date has to be a real day, written as 2026-03-31")
  part = read_name(row, "part").upper_ascii()
  slot = Slot { holder: read_holder(row), position: read_name(row, "position").lower_ascii() }
  Report { id, revision, event: Event { date, part, slot, action } }
}

fn read_holder(row: csv.Reader) -> Holder {
  match (cell(row, "on_aircraft").is_empty(), cell(row, "on_part").is_empty()) {
    (false, true) => :aircraft(read_name(row, "on_aircraft").upper_ascii())
    (true, false) => :part(read_name(row, "on_part").upper_ascii())
    else => fail bad_line(row, "exactly one of on_aircraft and on_part has to be filled in")
  }
}

fn read_name(row: csv.Reader, column: Str) -> Text {
  name = cell(row, column)
  if not names.is_name(name) { fail bad_line(row, "{column} {names.name_rule}") }
  name
}

fn cell(row: csv.Reader, column: Str) -> Text {
  (row.get(column) else panic("the header was checked for every column")).trim()
}

fn bad_line(row: csv.Reader, problem: Str) -> BadLine { BadLine { line: row.line, problem } }

// Writes reports in the form that `parse` reads.
pub fn format(reports: [Report]) -> Text {
  var writer = csv.Writer.for_programs(',', line_ending: :lf)
  writer.write_row(columns)
  for report in reports { writer.write_row(cells(report)) }
  writer.take_text()
}

fn cells(report: Report) -> List<Text> {
  event = report.event else return [report.id, "{report.revision}", "", "cancel", "", "", "", ""]
  (on_aircraft, on_part) = match event.slot.holder {
    :aircraft(registration) => (registration, "")
    :part(serial) => ("", serial)
  }

  [
    report.id,
    "{report.revision}",
    "{event.date}",
    event.action.name,
    event.part,
    on_aircraft,
    on_part,
    event.slot.position,
  ]
}
