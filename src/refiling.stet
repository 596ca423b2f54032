// Works out what `refile` moves from the folder of a corrected serial number to the new part's, or
// why it's refused.
import io
import ./corrections
import ./fleet { Fleet, Refusal }
import ./layout { Roster, Survey }
import ./names { Serial }
import ./standing { Standing }

// Each of the `records` is in the folder `from`, and keeps its name in `to`.
pub data Refiling { from: Text, to: Text, records: List<io.Entry> }

// Returns what has to move, or fails with the first reason to refuse. It changes nothing.
pub fn prepare(opened: Fleet, standing: Standing, old_part: Serial, new_part: Serial) -> Refiling {
  if obstacle_between(old_part, new_part, opened, standing) is some(message) {
    fail Refusal { message }
  }

  from = layout.home(:part(old_part))
  to = layout.path_of(standing.now.assembly, :part(new_part))
  planned = Refiling.of(from, to, opened.folder.list(from), standing.survey)
  taken = Set.of(opened.folder.list_names(to))
  part_names = layout.fitted_names(standing.ledger, :part(new_part))
  if planned.obstacle(taken, part_names, standing.survey, standing.roster) is some(message) {
    fail Refusal { message }
  }

  planned
}

// Says why nothing can be refiled from one part to the other, whatever the records are.
fn obstacle_between(
  old_part: Serial,
  new_part: Serial,
  opened: Fleet,
  standing: Standing,
) -> Text? {
  if not standing.pending().is_empty() {
    return "{old_part} can't be refiled while there are folders to create or move. Run sync"
  }

  left = opened.left_behind(standing.ledger, standing.survey, :as_surveyed)
  if not left.by_old_part.has(old_part) { return "{old_part} isn't left behind" }

  successors = corrections.successors_of(standing.ledger, old_part)
  if successors.size > 1 {
    return "the reports that once named {old_part} now name {successors.join(", ")}. "
      + "Divide its records by hand"
  }

  if successors != [new_part] {
    return "no report that once named {old_part} now names {new_part}"
  }

  none
}

// `entries` is what `from` has in it. The folders of parts that are fitted there stay.
fn Refiling.of(from: Str, to: Str, entries: [io.Entry], survey: Survey) -> Refiling {
  claim every entry: io.Entry {
    result.records.has(entry)
      == (entries.has(entry) and not survey.owners.has("{from}/{entry.name}"))
  }

  records = entries.filter(entry => not survey.owners.has("{from}/{entry.name}"))
  Refiling { from, to, records }
}

// Says why the records can't go to their new folder, if they can't. `taken` has the names that are
// in it now, and `part_names` those that parts' folders have there on any day.
fn Refiling.obstacle(
  self,
  taken: Set<Text>,
  part_names: Set<Text>,
  survey: Survey,
  roster: Roster,
) -> Text? {
  claim if result is none {
    every record in @records {
      not taken.has(record.name) and not part_names.has(record.name)
    }
  }

  clashes = @records.map(record => record.name).filter(name => taken.has(name))
  if not clashes.is_empty() {
    return "{@from} and {@to} both have {clashes.join(", ")}. Rename or merge them by hand"
  }

  // `sync` would carry off such a folder, and such a file would be in a part's way in a copy.
  like_part = try @records.first_where(record => {
    part_names.has(record.name)
      or (record.stat.kind is :folder and survey.would_own("{@to}/{record.name}", roster))
  })

  "{@from}/{like_part.name} would be named like a part's folder in {@to}. Rename it"
}
