// A fleet's folder on disk. Everything goes through one open handle, so no link is followed and no
// name from a report can lead outside.
import file_trees
import io
import system
import ./corrections { LeftBehind }
import ./layout { Muddle, Roster, Survey, new_folders }
import ./ledger { Ledger }
import ./names { Serial }
import ./plan { Step }
import ./refiling { Refiling }
import ./reports
import ./stamps { Stamps }

const ledger_file = "reports.csv"

// A failure that's already worded for the user.
pub data Refusal { message: Text }

// An open fleet. Other runs wait until it's dropped, unless both only read.
pub type Fleet { pub readonly folder: io.Folder, lock: io.Lock }

// Makes an empty fleet, and leaves alone one that's already there.
pub fn create(path: Path) {
  folder = io.Folder.open_or_create(path)
  _lock = folder.lock()
  is_new = not folder.exists(ledger_file)
  if is_new { check_has_no_parts(folder) }
  make_top_folders(folder)
  if is_new { folder.save_new(ledger_file, reports.format([])) }
  folder.sync()
}

// Fails if a folder with no ledger is a fleet that has lost it. With an empty one, its parts'
// folders would pass for records.
fn check_has_no_parts(folder: io.Folder) {
  places = subfolders(folder, layout.aircraft_folder) + [layout.loose_folder]
  parts = places.flat_map(place => {
    subfolders(folder, place).filter(path => path[place.size..].contains("="))
  })

  first = parts.min() else return
  fail Refusal {
    message: "{folder.name} has no {ledger_file}, but has the part's folder {first}. "
      + "Put {ledger_file} back",
  }
}

pub fn open_to_edit(path: Path) -> Fleet {
  folder = io.Folder.open_to_edit(path)
  lock = folder.lock()
  Fleet { folder, lock }
}

pub fn open_to_read(path: Path) -> Fleet {
  folder = io.Folder.open_to_read(path)
  lock = folder.lock(shared: true)
  Fleet { folder, lock }
}

pub fn Fleet.load(self) -> Ledger {
  text = @folder.read_text(ledger_file) catch io.Error { reason: :missing, .. } {
    check_has_no_parts(@folder)
    fail Refusal { message: "{@folder.name} has no {ledger_file}, so it isn't a fleet (see init)" }
  }

  var all = Ledger.new()
  all.add(parse_file(@folder.name_of(ledger_file), text))
  all
}

pub fn parse_file(name: Str, text: Str) -> List<reports.Report> {
  reports.parse(text) catch e {
    fail Refusal { message: "{name}: line {e.line}: {e.problem}" }
  }
}

// Fails if `save` would lose something. The file may be someone's own, from before `init`, or they
// may have added notes to it.
pub fn Fleet.check_columns(self) {
  if reports.has_other_columns(@folder.read_text(ledger_file)) {
    fail Refusal {
      message: "{@folder.name_of(ledger_file)} has other columns, which would be lost. "
        + "Keep a copy, and take them out",
    }
  }
}

pub fn Fleet.save(self, all: Ledger) { @folder.save(ledger_file, reports.format(all.reports)) }

// Finds every part's folder. A folder that can't be read is a failure, since it may hold one.
pub fn Fleet.survey(self, roster: Roster, allow_lost: Bool = false) -> Survey {
  var folders = List<Text>(), stamps = Stamps.new()
  file_trees.walk_in(@folder, entry => {
    // What the system keeps at the top of a disk, such as its snapshots, isn't the fleet's. It may
    // well be unreadable, so this comes first.
    if entry.relative_path.starts_with(".") or entry.relative_path == "lost+found".bytes {
      return :skip
    }

    if entry.event is :failed(reason) {
      fail @folder.error(system.decode_file_name(entry.relative_path), reason)
    }

    if entry.event is :found(:folder) and file_trees.metadata_of(entry) is some(details) {
      folders.push(system.decode_file_name(entry.relative_path))
      stamps.note(details)
    }

    :enter
  })

  waiting = Set.of(names_in(@folder, new_folders))
  survey = Survey.of(folders, roster, waiting, stamps) catch e {
    fail Refusal { message: e.message() }
  }

  if not allow_lost and not survey.lost.is_empty() {
    fail Refusal { message: Muddle.lost(survey.lost).message() }
  }

  survey
}

// How to look in the folder of a part that may be left behind.
pub table Look | is_at_home: Bool | may_be_gone: Bool {
  // The folder is where the survey found it. A refiling may have removed it since.
  as_surveyed  | false            | true
  // The moves have put it in loose/, and removed it if it was empty and no longer needed.
  after_moves  | true             | true
  // If it's gone, someone has moved it by hand, and a copy mustn't take it for an empty one.
  for_copy     | false            | false
}

pub fn Fleet.left_behind(self, ledger: Ledger, survey: Survey, look: Look) -> LeftBehind {
  corrections.left_behind(ledger, part => @has_contents(part, survey, look))
}

fn Fleet.has_contents(self, part: Serial, survey: Survey, look: Look) -> Bool {
  path = if look.is_at_home {
    layout.home(:part(part))
  } else {
    survey.paths.get(:part(part)) else return false
  }

  if look.may_be_gone and @folder.stat(path)?.kind is not some(:folder) { return false }
  not @folder.list_names(path).is_empty()
}

// Makes sure that all that the reports name have a folder that will outlast a power cut, even if
// it's only waiting. One rename puts such a folder in place, so it can't be given out twice.
pub fn Fleet.make_new_folders(self, roster: Roster, survey: Survey) {
  is_settled =
    roster.current.all(holder => roster.expected.has(holder) and survey.paths.has(holder))
  if is_settled and survey.waiting.is_empty() { return }

  @folder.make_folders(new_folders, durable: false)
  waiting_room = @folder.subfolder(new_folders)
  for holder in roster.current {
    if survey.paths.has(holder) { continue }
    waiting_room.make_folders(layout.new_name(holder), durable: false)
  }

  @folder.sync_tree()

  // If someone has brought in a folder meanwhile, the one that's waiting would hide its loss.
  for holder, _ in survey.paths {
    name = layout.new_name(holder)
    if survey.waiting.has(name) { _ = waiting_room.remove_folder_if_empty(name) }
  }
}

// Takes the steps in order, and makes them durable. Each one that changed something is added to
// `done`, even if a later one fails.
pub fn Fleet.apply(self, steps: [Step], edit done: List<Step>) {
  make_top_folders(@folder)

  // Records mustn't move into a folder that a power cut could take away, and a run that was killed
  // may have left some of those.
  var is_synced = false

  // A round needs those before it to be durable. Its own steps can share one wait for the disk.
  for round in plan.rounds(steps) {
    if round[0] is :move(_, _) and not is_synced {
      @folder.sync_tree()
      is_synced = true
    }

    // These are the folders that the round puts a name in, and those that it takes one out of.
    var gaining = Set<Text>(), losing = Set<Text>()
    for step in round {
      match step {
        :create(holder, path) => {
          @folder.rename_new("{new_folders}/{layout.new_name(holder)}", path, durable: false)
          gaining.add(parent_of(path))
          losing.add(new_folders)
        }
        :move(from, to) => {
          @folder.rename_new(from, to, durable: false)
          gaining.add(parent_of(to))
          losing.add(parent_of(from))
        }
        :remove_if_empty(path) => {
          if not @folder.remove_folder_if_empty(path, durable: false) { continue }
          losing.add(parent_of(path))
        }
      }

      done.push(step)
    }

    // New names are synced before old ones, so that no folder is ever without one.
    @folder.sync_all(gaining.keys() + losing.difference(gaining).keys())
  }

  @folder.sync_tree()

  // Any that still wait were for reports that were never saved, or have been withdrawn since.
  for name in names_in(@folder, new_folders) {
    _ = @folder.remove_folder_if_empty("{new_folders}/{name}", durable: false)
  }

  _ = @folder.remove_folder_if_empty(new_folders)
}

// Moves the records, and then removes their old folder if it's empty and `may_remove`. If that
// fails, the records are put back. `done` ends up with the changes that stand.
pub fn Fleet.refile(self, planned: Refiling, may_remove: Bool, edit done: List<Step>) {
  @move_records(planned, may_remove, edit done) catch e {
    @put_back(planned, edit done) catch undoing {
      fail Refusal { message: "{e.unquoted()}. Undoing the moves failed too: {undoing.unquoted()}" }
    }

    fail e
  }
}

fn Fleet.move_records(self, planned: Refiling, may_remove: Bool, edit done: List<Step>) {
  // As in `apply`, records mustn't move into a folder that a power cut could take away.
  @folder.sync_tree()
  for record in planned.records {
    (from, to) = ("{planned.from}/{record.name}", "{planned.to}/{record.name}")
    @folder.rename_new(from, to, durable: false)
    done.push(:move(from, to))
  }

  @folder.sync_all([planned.to, planned.from])
  if may_remove and @folder.remove_folder_if_empty(planned.from) {
    done.push(:remove_if_empty(planned.from))
  }
}

// Undoes the moves of a refiling that failed, and leaves in `done` any that it can't.
fn Fleet.put_back(self, planned: Refiling, edit done: List<Step>) {
  while done.last() is some(:move(from, to)) {
    @folder.rename_new(to, from, durable: false)
    _ = done.pop()
  }

  @folder.sync_all([planned.from, planned.to])
}

fn parent_of(path: Str) -> Str { path.cut_last('/').0 }

// A folder that isn't there has no names in it.
fn names_in(folder: io.Folder, path: Str) -> List<Text> {
  folder.list_names(path) catch io.Error { reason: :missing, .. } { [] }
}

// Returns the paths of the folders that are directly in `path`, if that's a folder.
fn subfolders(folder: io.Folder, path: Str) -> List<Text> {
  if folder.stat(path)?.kind is not some(:folder) { return [] }
  folder.list(path).filter(entry => entry.stat.kind is :folder).map(entry => "{path}/{entry.name}")
}

fn make_top_folders(folder: io.Folder) {
  folder.make_folders(layout.aircraft_folder)
  folder.make_folders(layout.loose_folder)
}
