// Writes a sale copy: the manifest, and each part's records in the place that it had on the day.
//
// People don't take the lock, and can move things at any time. But if no folder that's copied
// changes between the survey and its listing, the listings show them all as they were when the
// survey ended. The copy then has just those files, or it fails.
import file_details
import file_trees
import io
import system { EntryMetadata, UnpackStep }
import unix { ProcessControl }
import ./fleet { Refusal }
import ./layout { Survey }
import ./sale { Sale }

const manifest_file = "manifest.csv"
const chunk_bytes = 1 << 20

// `from` is a path in the fleet, and `to` is one in the copy.
type Item = folder(to: Text, details: EntryMetadata) | file(from: Text, to: Text, listed: io.Stat)

// Makes the new folder `to`, which appears whole or not at all, and which only its owner can enter.
pub fn save(source: io.Folder, survey: Survey, sale: Sale, take manifest: Text, to: Path) {
  // Everything is made private, whatever the user's umask. That stays so for the top folder, while
  // each entry inside it is then given its own mode.
  umask = ProcessControl.umask(0o077)
  var copier = Copier { manifest, items: list_items(source, survey, sale, umask), umask }

  options = system.TreeOptions {
    max_total_bytes: Size.largest(),
    max_entries: Size.largest(),
    max_name_bytes: Size.largest(),
    max_depth: Size.largest(),
    allow_control_chars: true,
    mode: 0o600,  // which is 0o700 for a folder
  }

  keep = file_trees.Preserve { times: true, modes: true }
  _ = file_trees.save_tree_preserving(to, options, keep, none, (_, edit bytes) => {
    copier.next_step(source, edit bytes)
  })
}

// Lists each folder before what's in it. The parts that are now in a part's folder are passed over,
// since those that were there on the day are listed in their own right.
fn list_items(source: io.Folder, survey: Survey, sale: Sale, umask: Int) -> Deque<Item> {
  var items = Deque<Item>()
  for holder, to in sale.paths {
    from = survey.paths.get(holder)
      else fail Refusal { message: "{holder} has no folder yet. Run sync" }

    // Each folder is checked after it's listed, so that no change can come in between.
    entries = source.walk(from, below => not survey.owners.has("{from}/{below}"))
    items.push_back(:folder(to, kept(unchanged_folder(source, from, survey), 0o777 & ~umask)))
    for entry in entries {
      path = "{from}/{entry.name}"
      if survey.owners.has(path) { continue }
      items.push_back(match entry.stat.kind {
        :file => :file(path, "{to}/{entry.name}", entry.stat)
        :folder =>
          :folder("{to}/{entry.name}", kept(unchanged_folder(source, path, survey), 0o777 & ~umask))

        // A link would be broken in the copy, and following it could hand over anybody's files.
        else => fail Refusal {
          message: "{source.name_of(path)} is a {entry.stat.kind}, so it can't be copied",
        }
      })
    }
  }

  items
}

// Returns a folder's details, and fails unless it's just as the survey found it.
fn unchanged_folder(source: io.Folder, path: Str, survey: Survey) -> unix.Metadata {
  details = file_details.metadata_in(source, path) else fail source.error(path, :missing)
  if not survey.stamps.is_unchanged(details) { fail source.error(path, :changed) }
  details
}

type Copier { manifest: Text?, items: Deque<Item>, umask: Int, reading: Reading? = none }
type Reading { file: io.File, at_start: io.Stat, copied: Size = 0 }

fn Copier.next_step(edit self, source: io.Folder, edit bytes: List<u8>) -> UnpackStep {
  if @manifest.take() is some(text) {
    bytes.extend(text)
    return :file(manifest_file, EntryMetadata { mode: 0o666 & ~@umask })
  }

  if edit @reading is some(reading) and reading.add_chunk(edit bytes) { return :bytes }
  @reading = none
  match @items.pop_front() {
    none => :done
    some(:folder(to, details)) => :folder(to, details)
    some(:file(from, to, listed)) => {
      file = source.open(from)
      at_start = file.stat()
      if not at_start.is_same_file(listed) { fail file.error(:changed) }

      // The mode and the date come from the open file, since its name may be another's by now.
      details = file_details.metadata_of(file)
      @reading = Reading { file, at_start }
      :file(to, kept(details, 0o666 & ~@umask))
    }
  }
}

// A copy has the mode of any new file or folder, except that a group or others who can't read the
// original get no more than they have there.
fn kept(details: unix.Metadata, new_mode: Int) -> EntryMetadata {
  var allowed = details.mode | 0o700
  if (allowed & 0o040) != 0 { allowed |= 0o070 }
  if (allowed & 0o004) != 0 { allowed |= 0o007 }
  EntryMetadata { mode: new_mode & allowed, modified: details.modified.seconds }
}

// Returns false at the end of the file. It fails if someone wrote to the file meanwhile.
fn Reading.add_chunk(edit self, edit bytes: List<u8>) -> Bool {
  size = min(@at_start.size - @copied, chunk_bytes)
  if size == 0 {
    if @file.stat() != @at_start { fail @file.error(:changed) }
    return false
  }

  bytes.append(@file.read_exact(@copied, size) else fail @file.error(:changed))
  @copied += size
  true
}
