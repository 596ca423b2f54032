// A fleet's folder on disk. Everything goes through one open handle, so no link is followed and no
// name from a report can lead outside.
import file_trees
import io
import system
import ./layout
import ./ledger { Ledger }
import ./plan { Step }
import ./reports

const ledger_file = "reports.csv"

// A failure that's already worded for the user.
pub data Refusal { message: Text }

// An open fleet. Other runs wait until it's dropped, unless both only read.
pub type Fleet { pub readonly folder: io.Folder, lock: io.Lock }

// Makes an empty fleet, and leaves alone one that's already there.
pub fn create(path: Path) {
  folder = io.Folder.open_or_create(path)
  _lock = folder.lock()
  make_top_folders(folder)
  if not folder.exists(ledger_file) { folder.save_new(ledger_file, reports.format([])) }
  folder.sync()
}

pub fn open_to_edit(path: Path) -> Fleet {
  folder = io.Folder.open_to_edit(path)
  lock = folder.lock()
  Fleet { folder, lock }
}

pub fn open_to_read(path: Path) -> Fleet {
  folder = io.Folder.open_to_read(path)
  lock = folder.lock(shared: true)
  Fleet { folder, lock }
}

pub fn Fleet.load(self) -> Ledger {
  text = @folder.read_text(ledger_file) catch io.Error { reason: :missing, .. } {
    fail Refusal { message: "{@folder.name} has no {ledger_file}, so it isn't a fleet (see init)" }
  }

  var all = Ledger.new()
  all.add(parse_file(@folder.name_of(ledger_file), text))
  all
}

pub fn parse_file(name: Str, text: Str) -> List<reports.Report> {
  reports.parse(text) catch e {
    fail Refusal { message: "{name}: line {e.line}: {e.problem}" }
  }
}

pub fn Fleet.save(self, all: Ledger) {
  // The file may be someone's own, from before `init`, or they may have added notes to it.
  if reports.has_other_columns(@folder.read_text(ledger_file)) {
    fail Refusal {
      message: "{@folder.name_of(ledger_file)} has other columns, which would be lost. "
        + "Keep a copy, and take them out",
    }
  }

  @folder.save(ledger_file, reports.format(all.reports))
}

// Finds every part's folder. A folder that can't be read is a failure, since it may hold one.
pub fn Fleet.survey(self, roster: layout.Roster) -> layout.Survey {
  var folders = List<Text>()
  file_trees.walk_in(@folder, entry => {
    // What the system keeps at the top of a disk, such as its snapshots, isn't the fleet's. It may
    // well be unreadable, so this comes first.
    if entry.relative_path.starts_with(".") or entry.relative_path == "lost+found".bytes {
      return :skip
    }

    if entry.event is :failed(reason) {
      fail @folder.error(system.decode_file_name(entry.relative_path), reason)
    }

    if entry.event is :found(:folder) { folders.push(system.decode_file_name(entry.relative_path)) }
    :enter
  })

  layout.Survey.of(folders, roster) catch e { fail Refusal { message: e.message() } }
}

// Takes the steps in order, and makes them durable. Each one that changed something is added to
// `done`, even if a later one fails.
pub fn Fleet.apply(self, steps: [Step], edit done: List<Step>) {
  make_top_folders(@folder)

  // Records mustn't move into a folder that a power cut could take away, and a run that was killed
  // may have left some of those.
  var is_synced = false
  for step in steps {
    match step {
      :create(path) => {
        (parent, some(name)) = path.cut_last('/') else panic("a part isn't at the fleet's top")
        @folder.subfolder(parent).make_folders(name, durable: false)
        is_synced = false
      }
      :move(from, to) => {
        if not is_synced { @folder.sync_tree() }
        is_synced = true
        @folder.rename_new(from, to)
      }
      :remove_if_empty(path) => if not @folder.remove_folder_if_empty(path) { continue }
    }

    done.push(step)
  }

  @folder.sync_tree()
}

fn make_top_folders(folder: io.Folder) {
  folder.make_folders(layout.aircraft_folder)
  folder.make_folders(layout.loose_folder)
}
