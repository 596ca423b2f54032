// What each command does.
import file_trees
import io
import time
import ./copying
import ./corrections { LeftBehind }
import ./doubts
import ./fleet { Fleet, Refusal }
import ./layout { Roster, Survey }
import ./ledger { Ledger }
import ./manifest
import ./names { Serial }
import ./printout { Printout }
import ./refiling { Refiling }
import ./replay { Replay }
import ./reports { Report }
import ./sale { Sale }
import ./standing { Standing }

pub table Outcome | exit_code: u8 {
  in_order        | 0
  needs_attention | 1
}

pub fn read_reports(path: Path, name: Str) -> List<Report> {
  fleet.parse_file(name, io.read_text(path))
}

// Records the new reports, if there are any, and moves the folders to match all that are known.
pub fn update(
  path: Path,
  take arrived: List<Report>,
  create_missing: Bool,
  edit output: Printout,
) -> Outcome {
  opened = fleet.open_to_edit(path)
  var ledger = opened.load()
  has_news = not arrived.is_empty()
  if has_news { opened.check_columns() }
  expected = layout.current_holders(ledger)
  ledger.add(arrived)
  standing = Standing.of(opened, ledger, expected, allow_lost: create_missing)

  // The reports are saved before anything moves, so that `sync` can finish whatever is cut short.
  // The new folders are made before that, so that a folder can only be missing if it was lost.
  opened.make_new_folders(standing.roster, standing.survey)
  if has_news { opened.save(standing.ledger) }
  opened.apply(standing.steps, edit output.done) catch e {
    fail Refusal { message: "{e.unquoted()}. The reports are saved, so mend that and run sync" }
  }

  left = opened.left_behind(standing.ledger, standing.survey, :after_moves)
  list_warnings(standing.now, left, edit output)
}

// Lists what `sync` would create or move, and the parts that are frozen or left behind.
pub fn status(path: Path, edit output: Printout) -> Outcome {
  claim never uses files except [files.read, fleet.open_to_read]

  opened = fleet.open_to_read(path)
  standing = Standing.of(opened, opened.load())
  left = opened.left_behind(standing.ledger, standing.survey, :as_surveyed)
  pending = standing.pending()
  for step in pending { output.add_line("pending: {step}") }
  outcome = list_warnings(standing.now, left, edit output)
  if pending.is_empty() { outcome } else { :needs_attention }
}

// Moves the records that a corrected serial number left behind to the part that took its place.
pub fn refile(path: Path, old_part: Serial, new_part: Serial, edit output: Printout) -> Outcome {
  // It saves no report, and makes no file or folder.
  claim never uses files except [
    files.read,
    fleet.open_to_edit,
    io.Folder.rename_new,
    io.Folder.remove_folder_if_empty,
    io.Folder.sync_all,
    io.Folder.sync_tree,
  ]

  // No record moves unless the corrections name just the new part, and nothing stands in the way.
  claim before io.Folder.rename_new(_, _, _, _, _) {
    (any corrections.successors_of(_, was) returned parts {
      was == old_part and parts == [new_part]
    }) and Refiling.obstacle returned none
  }

  // A refusal changes nothing, unless it's the one that says that moves couldn't be undone.
  claim if fails Refusal {
    (io.Folder.rename_new never called and io.Folder.remove_folder_if_empty never called)
      or Fleet.put_back failed _
  }

  opened = fleet.open_to_edit(path)
  standing = Standing.of(opened, opened.load())
  planned = refiling.prepare(opened, standing, old_part, new_part)
  may_remove = standing.steps.has(:remove_if_empty(planned.from))
  opened.refile(planned, may_remove, edit output.done)
  left = opened.left_behind(standing.ledger, standing.survey, :as_surveyed)
  list_warnings(standing.now, left, edit output)
}

// Copies out an aircraft as it stood when `day` ended.
pub fn copy_out(path: Path, name: Str, day: time.Date, to: Path, edit output: Printout) -> Outcome {
  claim never uses files except [files.read, fleet.open_to_read, file_trees.save_tree_preserving]

  // A copy inside the fleet would give each of its parts a second folder.
  if io.is_within(to, path) {
    fail Refusal { message: "the copy has to go outside the fleet" }
  }

  opened = fleet.open_to_read(path)
  ledger = opened.load()
  roster = Roster.of(ledger)
  aircraft = name.upper_ascii()
  if not roster.current.has(:aircraft(aircraft)) {
    fail Refusal { message: "no report names aircraft {aircraft}" }
  }

  (survey, left) = survey_for_copy(opened, ledger, roster)
  sale = Sale.of(ledger, aircraft, day)
  in_doubt = doubts.find(sale, ledger, left)
  listing = manifest.text(sale, in_doubt)
  copying.save(opened.folder, survey, sale, listing, to) catch io.Error(failure) {
    if failure.reason is not :missing | :not_folder | :changed { fail failure }
    fail Refusal { message: "{failure.path} changed while it was being copied. Try again" }
  }

  parts = (sale.paths.size - 1).with_noun("part", "parts")
  output.add_line("copied {aircraft} as it stood on {day}, with {parts}")
  for (part, reason) in in_doubt {
    place = if sale.paths.has(:part(part)) { "copied" } else { "left out" }
    output.add_line("in doubt {part} ({place}): {reason}")
  }

  if in_doubt.is_empty() { :in_order } else { :needs_attention }
}

// A folder that's moved meanwhile can be met twice or not at all, even if the copy doesn't take it.
// So a failure only stands if the next try ends the same way.
fn survey_for_copy(opened: Fleet, ledger: Ledger, roster: Roster) -> (Survey, LeftBehind) {
  var last_failure: Text? = none
  loop {
    {
      survey = opened.survey(roster)
      return (survey, opened.left_behind(ledger, survey, :for_copy))
    } catch e {
      message = match e {
        Refusal(refusal) => refusal.message
        io.Error(failure) => failure.unquoted()
      }

      if last_failure == message { fail Refusal { message } }
      last_failure = message
    }
  }
}

fn list_warnings(now: Replay, left: LeftBehind, edit output: Printout) -> Outcome {
  for part in now.evidence.frozen.keys().sorted() {
    path = layout.path_of(now.assembly, :part(part))
    output.add_line("frozen {path}: {now.evidence.frozen[part]}")
  }

  for part in left.by_old_part.keys().sorted() {
    warning = left.by_old_part[part].old_part_warning()
    output.add_line("left behind {layout.home(:part(part))}: {warning}")
  }

  if now.evidence.frozen.is_empty() and left.by_old_part.is_empty() {
    :in_order
  } else {
    :needs_attention
  }
}
