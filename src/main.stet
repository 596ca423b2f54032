// The command line.
import cli
import error
import file_trees
import io
import system
import time
import ./commands { Outcome }
import ./fleet { Refusal }
import ./printout { Printout }

// Keeps each part's records inside the folder of whatever it's fitted to. Exits with 0 if all is in
// order, 1 if the work is done but something needs attention, and 2 if it failed.
type Command =
  | init(fleet: cli.File)  // make a folder for a fleet
  | add(fleet: cli.File, reports: Files)  // record CSV files of reports, and move the folders
  | sync(fleet: cli.File, SyncOptions)  // move the folders to match the recorded reports
  | status(fleet: cli.File)  // list what needs attention, and what sync would do
  | refile(fleet: cli.File, old: Text, new: Text)  // move a corrected serial number's records
  | copy_out(fleet: cli.File, aircraft: Text, CopyOptions)  // copy an aircraft as it stood on a day

data SyncOptions {
  create_missing: Bool,  // give an empty folder to each part or aircraft that has none
}

data CopyOptions {
  on: time.Date,  // the day, as 2026-03-31
  to: cli.File,   // a new folder for the copy
}

type Files = List<cli.File> where it.size > 0, "name at least one file"

Command is cli.Cli { copy_out as "copy" }
SyncOptions is cli.Cli { create_missing as "--create-missing" }
CopyOptions is cli.Cli { on as "--on DATE", to as "--to FOLDER" }

// Nothing here can delete a record or write over one. The only file that's ever replaced is the
// ledger, and the only folders that are removed are empty.
claim never uses files except [
  files.read,
  io.Folder.open_or_create,
  io.Folder.open_to_edit,
  io.Folder.lock,
  io.Folder.sync,
  io.Folder.sync_all,
  io.Folder.sync_tree,
  io.Folder.make_folders,
  io.Folder.rename_new,
  io.Folder.save_new,
  io.Folder.remove_folder_if_empty,
  io.Folder.save,
  file_trees.save_tree_preserving,
]

claim before io.Folder.save(_, name, _, _, _) { name == "reports.csv" }

// Reports are only saved once the old file has been checked, and their new folders have been made.
claim before fleet.Fleet.save(_, _) {
  fleet.Fleet.check_columns returned _ and fleet.Fleet.make_new_folders returned _
}

// A copy is a new folder that's asked to be private, and has no links in it.
claim before file_trees.save_tree_preserving(_, options, _, _, _) {
  not options.replace_target and options.mode == 0o600 and options.special_files is :reject
}

fn run(command: Command, edit output: Printout) -> Outcome {
  match command {
    :init(folder) => {
      fleet.create(folder.path())
      :in_order
    }
    :add(folder, files) => {
      arrived = files.flat_map(file => commands.read_reports(file.path(), file.text()))
      commands.update(folder.path(), arrived, create_missing: false, edit output)
    }
    :sync(folder, options) =>
      commands.update(folder.path(), [], options.create_missing, edit output)
    :status(folder) => commands.status(folder.path(), edit output)
    :refile(folder, was, now) =>
      commands.refile(folder.path(), was.upper_ascii(), now.upper_ascii(), edit output)
    :copy_out(folder, aircraft, options) =>
      commands.copy_out(folder.path(), aircraft, options.on, options.to.path(), edit output)
  }
}

fn main() -> u8 {
  command = cli.read<Command>("records") catch e { return cli.report(e) }
  var output = Printout.new()
  exit_code = run(command, edit output).exit_code catch e {
    report_failure(match e {
      Refusal(refusal) => refusal.message
      io.Error(failure) => failure.unquoted()
      error.Error(failure) => "the copy failed: {failure.detail()}"
    })
  }

  io.write_stdout(output.text()) catch e { return report_failure("the output was lost: {e}") }
  exit_code
}

fn report_failure(message: Str) -> u8 { io.report(2, "records: {system.unquoted_line(message)}") }
