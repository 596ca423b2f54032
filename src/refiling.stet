// Works out what `refile` moves from the folder of a corrected serial number to the new part's.
import io
import ./layout { Roster, Survey }

// Each of the `records` is in the folder `from`, and keeps its name in `to`.
pub data Refiling { from: Text, to: Text, records: List<io.Entry> }

// `entries` is what `from` has in it. The folders of parts that are fitted there stay.
pub fn Refiling.of(from: Str, to: Str, entries: [io.Entry], survey: Survey) -> Refiling {
  claim every entry: io.Entry {
    result.records.has(entry)
      == (entries.has(entry) and not survey.owners.has("{from}/{entry.name}"))
  }

  records = entries.filter(entry => not survey.owners.has("{from}/{entry.name}"))
  Refiling { from, to, records }
}

// Says why the records can't go to their new folder, if they can't. `taken` has the names that are
// in it now, and `part_names` those that parts' folders have there on any day.
pub fn Refiling.obstacle(
  self,
  taken: Set<Text>,
  part_names: Set<Text>,
  survey: Survey,
  roster: Roster,
) -> Text? {
  claim if result is none {
    every record in @records {
      not taken.has(record.name) and not part_names.has(record.name)
    }
  }

  clashes = @records.map(record => record.name).filter(name => taken.has(name))
  if not clashes.is_empty() {
    return "{@from} and {@to} both have {clashes.join(", ")}. Rename or merge them by hand"
  }

  // `sync` would carry off such a folder, and such a file would be in a part's way in a copy.
  like_part = try @records.first_where(record => {
    part_names.has(record.name)
      or (record.stat.kind is :folder and survey.would_own("{@to}/{record.name}", roster))
  })

  "{@from}/{like_part.name} would be named like a part's folder in {@to}. Rename it"
}
