// Works out what `refile` moves from the folder of a corrected serial number to the new part's.
import io
import ./layout { Survey }

// Each of the `records` is a name in the folder `from`, and keeps that name in `to`.
pub data Refiling { from: Text, to: Text, records: List<Text> }

// `entries` is what `from` has in it. The folders of parts that are fitted there stay.
pub fn Refiling.of(from: Str, to: Str, entries: [io.Entry], survey: Survey) -> Refiling {
  records = entries.filter(entry => not survey.owners.has("{from}/{entry.name}"))
  Refiling { from, to, records: records.map(record => record.name) }
}
