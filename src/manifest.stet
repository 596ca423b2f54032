// The list of parts that goes with a sale copy.
import csv
import ./names { Serial }
import ./sale { Sale }

// Lists the parts aboard in order of path, and then any that are in doubt and were left out.
pub fn text(sale: Sale, in_doubt: [(Serial, Text)]) -> Text {
  var writer = csv.Writer.for_people(',', line_ending: :lf)
  writer.write_row(["folder", "part", "fitted", "report", "doubt"])
  doubts = Map.of_pairs(in_doubt)
  for entry in sale.paths.entry_list().sorted_by(entry => entry.value[..]) {
    :part(part) = entry.key else continue

    // A frozen part that its reports have taken off has no fitting to show.
    (fitted, report) = match sale.then.evidence.stay_at(part, sale.then.assembly.slots[part]) {
      some(stay) => (if stay.has_fitting { "{stay.since}" } else { "" }, stay.report)
      none => ("", "")
    }

    writer.write_row([entry.value, part, fitted, report, doubts.get(part) else ""])
  }

  for part, doubt in doubts {
    if not sale.paths.has(:part(part)) { writer.write_row(["", part, "", "", doubt]) }
  }

  writer.take_text()
}
