// Says which parts of the fleet on the simulated disk are left behind, by the slow model.
import server/scenarios { CommandResult }
import ../machine { files_in, folders_in }
import ../model { Model }
import ../names { Serial }

fn has_contents(part: Serial) -> Bool {
  (folders_in("f") + files_in("f")).any(path => path.contains("={part}/"))
}

// Returns the changes of serial number whose old part has something in its folder, or is a holder.
pub fn left_behind(lines: [Text]) -> List<(Text, Serial, Serial)> {
  model.serial_changes(lines)
    .filter(((_, was, _)) => has_contents(was) or model.first_on(was, lines) is not none)
}

// Returns the report that a warning has to give, if it's all that leaves a part behind.
pub fn still_naming(part: Serial, lines: [Text]) -> Text? {
  if has_contents(part) { none } else { model.first_on(part, lines) }
}

pub fn expect_warnings(ran: CommandResult, lines: [Text]) {
  var by_part = left_behind(lines).sorted_by(((_, was, _)) => was[..])
  by_part.dedup_by(((_, was, _)) => was[..])
  warnings = by_part.map(((id, was, now)) => {
    ending = still_naming(was, lines).map(other => ", and {other} still names {was}") else ""
    "left behind loose/part={was}: {id} now names {now}{ending}\n"
  })

  expect ran.stdout.ends_with(warnings.join(""))
    and ran.stdout.count("left behind") == warnings.size

  frozen = Model.of(lines).frozen_after(9)
  expect ran.stdout.count("frozen ") == frozen.size and ran.stderr == ""
  expect ran.exit_code == if warnings.is_empty() and frozen.is_empty() { 0 } else { 1 }
}
