// Helpers for tests that run the whole program on a simulated machine, with a fleet named f.
import file_details
import random
import server/scenarios {
  CommandResult, main_host, read_file, remove_file, run_command, write_file,
}
import ./main { with_machine }
import ./names { Holder }
import ./reports { Report }
import ./samples { reports_of }

pub fn write_reports(name: Str, lines: [Text]) {
  write_file(name, reports.format(reports_of(lines)))
}

// Runs a command that has to go well, and returns what it printed.
pub fn succeed(arguments: Str) -> Text {
  ran = run_command(arguments)
  expect ran.stderr == "" and ran.exit_code == 0
  ran.stdout
}

// Runs a command that has to be refused, and to change nothing on the disk. Returns its message.
pub fn refusal(arguments: Str) -> Text {
  before = whole_disk()
  ran = run_command(arguments)
  message = ran.stderr.trim_prefix("records: ").trim_suffix("\n")
  expect ran == failure(message) and message != ""
  expect whole_disk() == before
  message
}

pub fn failure(message: Str) -> CommandResult {
  CommandResult { exit_code: 2, stderr: "records: {message}\n" }
}

pub fn needs_attention(lines: [Text]) -> CommandResult {
  CommandResult { exit_code: 1, stdout: "{lines.join("\n")}\n" }
}

fn whole_disk() -> (Map<Text, List<u8>>, Map<Text, Bool>) {
  main_host().edit_disk(disk => (disk.files, disk.folders))
}

// Lists the files below a folder, each with its text, apart from the ledger.
pub fn files_in(top: Str) -> List<Text> {
  main_host()
    .edit_disk(disk => disk.files.keys())
    .filter(path => path.starts_with("{top}/") and path != "{top}/reports.csv")
    .map(path => "{path[top.size + 1..]}: {read_file(path) else ""}")
    .sorted()
}

// The same for a sale copy, apart from its manifest.
pub fn records_in(sale: Str) -> List<Text> {
  files_in(sale).filter(line => not line.starts_with("manifest.csv: "))
}

// Everything in the fleet, to show that a command changed nothing.
pub data FleetState { files: List<Text>, folders: List<Text>, reports: Text? }

pub fn fleet_state() -> FleetState {
  FleetState { files: files_in("f"), folders: folders_in("f"), reports: read_file("f/reports.csv") }
}

pub fn is_folder(path: Str) -> Bool { main_host().edit_disk(disk => disk.is_folder(path)) }

pub fn make_folder(path: Str) {
  write_file("{path}/file", "")
  remove_file("{path}/file")
}

pub fn path_in(top: Path, below: Str) -> Path { top.inside(below) else panic("not a path") }

pub fn move_by_hand(from: Path, to: Path) {
  main_host().edit_disk(disk => {
    with Fs = edit disk { expect Fs.rename(:path(from), :path(to)) is :done }
  })
}

pub fn move_in_fleet(from: Str, to: Str) { move_by_hand(path_in("f", from), path_in("f", to)) }

// `remove_file` empties a file even for a program that has it open, and Linux doesn't.
pub fn move_to_trash(path: Path) { move_by_hand(path, "trash") }

// Puts a new file in an old one's place, which only its owner can read.
pub fn replace_privately(path: Path, contents: [u8]) {
  move_to_trash(path)
  write_file(path.display(), contents)
  set_mode(path, 0o600)
}

pub fn set_mode(path: Path, mode: Int) {
  main_host().edit_disk(disk => {
    with Fs, Disk, FileInfo, FileControl = edit disk { file_details.chmod(path, mode) }
  })
}

pub fn mode_of(path: Path) -> Int? {
  main_host().edit_disk(disk => {
    with Fs, Disk, FileInfo, FileControl = edit disk {
      file_details.metadata(path, false).map(details => details.mode & 0o7777)
    }
  })
}

pub fn is_private(path: Path) -> Bool { mode_of(path) is some(mode) and (mode & 0o077) == 0 }

// Two aircraft, each with an engine and a record in every folder, and the reports of a later swap.
pub fn with_fleet(scene: fn()) {
  with_machine(() => {
    _ = succeed("init f")
    write_reports("first.csv", ["1 fit E1 N1/left", "1 fit P E1/pump", "1 fit E2 N2/left"])
    _ = succeed("add f first.csv")
    write_file("f/aircraft/N1/log", "n1")
    write_file("f/aircraft/N1/left=E1/scans/log", "e1")
    write_file("f/aircraft/N1/left=E1/pump=P/log", "p")
    write_file("f/aircraft/N2/left=E2/log", "e2")
    write_reports("swap.csv", [
      "S1.1 5 remove E1 N1/left",
      "S2.1 5 remove E2 N2/left",
      "S3.1 5 fit E1 N2/left",
      "S4.1 5 fit E2 N1/left",
    ])
    scene()
  })
}

pub const before_swap: List<Text> = [
  "aircraft/N1/left=E1/pump=P/log: p",
  "aircraft/N1/left=E1/scans/log: e1",
  "aircraft/N1/log: n1",
  "aircraft/N2/left=E2/log: e2",
]

pub const after_swap: List<Text> = [
  "aircraft/N1/left=E2/log: e2",
  "aircraft/N1/log: n1",
  "aircraft/N2/left=E1/pump=P/log: p",
  "aircraft/N2/left=E1/scans/log: e1",
]

pub const sale_before_swap: List<Text> = [
  "N1/left=E1/pump=P/log: p",
  "N1/left=E1/scans/log: e1",
  "N1/log: n1",
]

// After the swap, the pump goes to a new engine on a new aircraft.
pub fn write_long_batch() {
  write_reports("more.csv", [
    "T1.1 6 fit E3 N3/left",
    "T2.1 6 remove P E1/pump",
    "T3.1 6 fit P E3/pump",
  ])
}

pub const after_long_batch: List<Text> = [
  "aircraft/N1/left=E2/log: e2",
  "aircraft/N1/log: n1",
  "aircraft/N2/left=E1/scans/log: e1",
  "aircraft/N3/left=E3/pump=P/log: p",
]

// A command of each kind for that fleet. Only the last has new reports.
pub const commands_on_fleet: List<Text> = [
  "status f",
  "copy f N1 --on 2026-01-04 --to sale",
  "sync f",
  "add f swap.csv",
]

// Begins a fleet by hand, with no init.
pub fn with_own_reports(lines: [Text], scene: fn()) {
  with_machine(() => {
    write_reports("f/reports.csv", lines)
    scene()
  })
}

// Puts a record in each of these folders of the fleet.
pub fn write_logs(folders: [Text]) {
  for folder in folders { write_file("f/{folder}/log.txt", folder) }
}

pub fn folders_in(top: Str) -> List<Text> {
  main_host()
    .edit_disk(disk => disk.folders.keys())
    .filter(path => path.starts_with("{top}/"))
    .map(path => "{path[top.size + 1..]}")
    .sorted()
}

pub fn expect_one_folder_and_one_part_each(top: Str) {
  parts = folders_in(top).filter(path => (path.cut_last('/').1 else "").contains("="))
  expect parts.size >= 3
  expect Set.of(parts.map(path => path.cut_last('=').1 else "")).size == parts.size
  positions = parts.map(path => path.cut_last('=').0).filter(position => position != "loose/part")
  expect Set.of(positions).size == positions.size
}

// Shuffles the reports, and splits them into about four batches.
pub fn shuffled_batches(lines: [Text], seed: u64) -> List<List<Report>> {
  var shuffled = reports_of(lines), rng = random.new(seed)
  rng.shuffle(edit shuffled)
  shuffled.chunks(shuffled.size / 4 + 1).map(batch => copy batch)
}

// Returns the serial number or the registration in a folder's path, if it's a part's or an
// aircraft's.
pub fn owner_of(folder: Str) -> Str? {
  (parent, some(name)) = folder.cut_last('/') else return none
  if parent == "aircraft" { name } else { name.cut('=').1 }
}

// Returns those of the holders that have no folder with their name on it.
pub fn without_folders(holders: Set<Holder>) -> Set<Holder> {
  owners = Set.of(folders_in("f").filter_map(folder => owner_of(folder).map(it => "{it}")))
  holders.filter(holder => not owners.has(holder.label()))
}

// Each record says whose it is.
pub fn write_records(folder: Str, owner: Str) {
  write_file("{folder}/log", owner)
  write_file("{folder}/scans/year=2024/page", owner)
}

// Returns what `files_in` shows of those records.
pub fn records_at(folder: Str, owner: Str) -> List<Text> {
  ["{folder}/log: {owner}", "{folder}/scans/year=2024/page: {owner}"]
}

// Adds the batches in turn. Each of the `owners` gets its records once, when its folder appears.
pub fn add_with_records(fleet: Str, batches: [List<Report>], take owners: List<Text>) {
  for batch in batches {
    write_file("batch.csv", reports.format(batch))
    added = run_command("add {fleet} batch.csv")
    has_warning = added.stdout.contains("frozen") or added.stdout.contains("left behind")
    expect added.stderr == "" and added.exit_code == if has_warning { 1 } else { 0 }
    for folder in folders_in(fleet) {
      owner = owner_of(folder) else continue
      index = owners.find(owner) else continue
      write_records("{fleet}/{folder}", owners.remove(index))
    }
  }
}
