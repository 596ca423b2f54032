// Writes a sale copy: the manifest, and each part's records in the place that it had on the day.
import file_details
import file_trees
import io
import system { EntryMetadata, UnpackStep }
import unix { ProcessControl }
import ./fleet { Refusal }
import ./layout { Survey }
import ./sale { Sale }

const manifest_file = "manifest.csv"
const chunk_bytes = 1 << 20

// A file or a folder, with its path in the fleet and its path in the copy.
data Item { from: Text, to: Text, is_folder: Bool }

// Makes the new folder `to`, which appears whole or not at all, and which only its owner can enter.
pub fn save(source: io.Folder, survey: Survey, sale: Sale, to: Path) {
  // Everything is made private, whatever the user's umask. That stays so for the top folder, while
  // each entry inside it is then given its own mode.
  umask = ProcessControl.umask(0o077)
  var copier = Copier { manifest: sale.manifest(), items: list_items(source, survey, sale), umask }

  options = system.TreeOptions {
    max_total_bytes: Size.largest(),
    max_entries: Size.largest(),
    max_name_bytes: Size.largest(),
    max_depth: Size.largest(),
    allow_control_chars: true,
    mode: 0o600,  // which is 0o700 for a folder
  }

  keep = file_trees.Preserve { times: true, modes: true }
  _ = file_trees.save_tree_preserving(to, options, keep, none, (_, edit bytes) => {
    copier.next_step(source, edit bytes)
  })
}

// Lists each folder before what's in it. The parts that are now in a part's folder are passed over,
// since those that were there on the day are listed in their own right.
fn list_items(source: io.Folder, survey: Survey, sale: Sale) -> Deque<Item> {
  var items = Deque<Item>()
  for holder, to in sale.paths {
    from = survey.paths.get(holder)
      else fail Refusal { message: "{holder} has no folder yet. Run sync" }
    items.push_back(Item { from, to, is_folder: true })
    for entry in source.walk(from, below => not survey.owners.has("{from}/{below}")) {
      path = "{from}/{entry.name}"
      if survey.owners.has(path) { continue }

      // A link would be broken in the copy, and following it could hand over anybody's files.
      if entry.stat.kind is not :file | :folder {
        fail Refusal {
          message: "{source.name_of(path)} is a {entry.stat.kind}, so it can't be copied",
        }
      }

      items.push_back(Item {
        from: path,
        to: "{to}/{entry.name}",
        is_folder: entry.stat.kind is :folder,
      })
    }
  }

  items
}

type Copier { manifest: Text?, items: Deque<Item>, umask: Int, reading: Reading? = none }
type Reading { file: io.File, at_start: io.Stat, copied: Size = 0 }

fn Copier.next_step(edit self, source: io.Folder, edit bytes: List<u8>) -> UnpackStep {
  if @manifest.take() is some(text) {
    bytes.extend(text)
    return :file(manifest_file, EntryMetadata { mode: 0o666 & ~@umask })
  }

  if edit @reading is some(reading) and reading.add_chunk(edit bytes) { return :bytes }
  @reading = none
  item = @items.pop_front() else return :done
  if item.is_folder {
    details =
      file_details.metadata_in(source, item.from) else fail source.error(item.from, :missing)
    return :folder(item.to, kept(details, 0o777 & ~@umask))
  }

  // The mode and the date come from the open file, since its name may be another's by now.
  file = source.open(item.from)
  at_start = file.stat()
  details = file_details.metadata_of(file)
  @reading = Reading { file, at_start }
  :file(item.to, kept(details, 0o666 & ~@umask))
}

// A copy has the mode of any new file or folder, except that a group or others who can't read the
// original get no more than they have there.
fn kept(details: unix.Metadata, new_mode: Int) -> EntryMetadata {
  var allowed = details.mode | 0o700
  if (allowed & 0o040) != 0 { allowed |= 0o070 }
  if (allowed & 0o004) != 0 { allowed |= 0o007 }
  EntryMetadata { mode: new_mode & allowed, modified: details.modified.seconds }
}

// Returns false at the end of the file. It fails if someone wrote to the file meanwhile.
fn Reading.add_chunk(edit self, edit bytes: List<u8>) -> Bool {
  size = min(@at_start.size - @copied, chunk_bytes)
  if size == 0 {
    if @file.stat() != @at_start { fail @file.error(:changed) }
    return false
  }

  bytes.append(@file.read_exact(@copied, size) else fail @file.error(:changed))
  @copied += size
  true
}
