// Runs of `add` and `sync` that are killed, lose power, meet a failing disk or overlap with another
// command, and what it costs to outlast that.
import random
import sim
import server/scenarios {
  check_concurrent, main_host, power_loss, read_file, run_command, write_file,
}
import ../layout
import ../machine {
  add_with_records, after_long_batch, expect_one_folder_and_one_part_each, files_in, fleet_state,
  folders_in, is_folder, make_folder, move_by_hand, move_to_trash, owner_of, path_in, refusal,
  shuffled_batches, succeed, with_fleet, with_own_reports, write_long_batch, write_reports,
}
import ../main { with_machine }
import ../model { Model }
import ../reports
import ../samples { Step, lines_of, nearly_right, reports_of }

test "whatever fails, each record stays in its part's one folder" with scenarios {
  set_time_limit(120s)
  with_fleet(() => {
    write_long_batch()
    first = simulate(() => run_command("add f swap.csv more.csv"))
    if first.exit_code == 0 { power_loss() }

    // What's left of each path is the part's name, the record's name and its text.
    records = files_in("f")
      .filter(line => not line.starts_with("."))
      .map(line => line.cut_last('=').1 else line)
    expect records.sorted() == ["E1/scans/log: e1", "E2/log: e2", "P/log: p", "aircraft/N1/log: n1"]
    expect_one_folder_and_one_part_each("f")

    if first.exit_code != 0 { _ = succeed("add f swap.csv more.csv") }
    power_loss()
    expect files_in("f") == after_long_batch and succeed("status f") == ""
  })
}

test "whatever fails, plain sync finishes the run, and still misses a lost folder" with scenarios {
  set_time_limit(120s)
  with_machine(() => {
    _ = succeed("init f")
    add_with_records("f", [reports_of(["1 fit TYPO N1/left"])], [])
    write_reports("more.csv", ["R1.2 1 fit E1 N2/left", "R2.1 1 fit P E1/pump"])
    before = fleet_state()
    _ = simulate(() => run_command("add f more.csv"))
    made: List<Text> = ["aircraft/N2", "aircraft/N2/left=E1", "aircraft/N2/left=E1/pump=P"]

    // Each run loses one folder at most, since a later power cut could undo a move by hand.
    if made.get(each(0..=3)) is some(folder) and is_folder("f/{folder}") {
      move_to_trash(path_in("f", folder))
      expect run_command("sync f").stderr.contains("--create-missing")
      return
    }

    _ = succeed("sync f")
    power_loss()
    is_saved = read_file("f/reports.csv") != before.reports
    expect folders_in("f")
      == if is_saved { ["aircraft"] + made + ["loose"] } else { before.folders }
  })
}

test "once sync --create-missing has made a folder, plain sync finishes it" with scenarios {
  with_own_reports(["1 fit E1 N1/left", "1 fit P E1/pump"], () => {
    _ = simulate(() => run_command("sync f --create-missing"))
    if not is_folder("f/aircraft") { _ = succeed("sync f --create-missing") }
    _ = succeed("sync f")
    expect folders_in("f")
      == ["aircraft", "aircraft/N1", "aircraft/N1/left=E1", "aircraft/N1/left=E1/pump=P", "loose"]
  })
}

// Takes away each folder that should be there, in turn, to see that it's missed.
fn expect_each_loss_is_noticed() {
  recorded = reports.parse(read_file("f/reports.csv") else "").map(it => samples.line_of(it))
  named = Model.of(recorded).holders().map(holder => "{holder.label()}")
  for folder in folders_in("f") {
    if folder.starts_with(".") or not named.has(owner_of(folder) else "") { continue }
    move_to_trash(path_in("f", folder))
    expect refusal("sync f").contains("--create-missing")
    move_by_hand("trash", path_in("f", folder))
  }
}

test "a folder that a killed run made doesn't hide the loss of one that's brought in"
    with scenarios {
  with_machine(() => {
    _ = succeed("init f")
    write_reports("first.csv", ["1 fit E1 N1/left"])
    make_folder("f/{layout.new_folders}/part=E1")  // As a run that was killed leaves it.
    write_file("f/loose/part=E1/log", "e1")
    operation = each(1..=400)
    (_, killed) = sim.pause_at_file_operation(
      operation,
      1m,
      () => run_command("add f first.csv"),
      _ => scenarios.kill(),
    )
    expect operation < 400 or killed is none  // So no operation was left out.
    expect_each_loss_is_noticed()
    _ = succeed("sync f")
    expect not is_folder("f/{layout.new_folders}")
  })
}

// A small batch takes some 330 file operations.
type Operation = Int where 1 <= it <= 450

// Each batch's run is cut short at one of its file operations, and the next batch comes straight
// after. The fleet has to end up like one that got the same reports in peace.
fn check_cuts(steps: [Step], seed: u64, cuts: [(Operation, Bool)]) {
  _ = succeed("init f")
  for index, batch in shuffled_batches(lines_of(steps), seed) {
    (operation, is_power_cut) = cuts[index]
    write_file("batch.csv", reports.format(batch))
    (added, _) = sim.pause_at_file_operation(
      operation,
      1m,
      () => run_command("add f batch.csv"),
      _ => if is_power_cut { power_loss() } else { scenarios.kill() },
    )

    expect added.stderr == "" and run_command("status f").stderr == ""
    expect_each_loss_is_noticed()
  }

  expect run_command("sync f").stderr == ""
  _ = succeed("init calm")
  expect run_command("add calm f/reports.csv").stderr == ""
  expect folders_in("f") == folders_in("calm")
}

test "runs that are cut short never need --create-missing, and never hide a loss" (
  steps: List<Step>,
  seed: u64,
  cuts: [(Operation, Bool); 4],
) with scenarios {
  with_machine(() => check_cuts(steps, seed, cuts))
}

test "runs that are cut short are finished in histories that are nearly right" with scenarios {
  with_machine(() => {
    seed = each(0..150)
    var rng = random.new(u64(seed))
    cuts: List<(Operation, Bool)> = List.filled_by(4, _ => (rng.below(450) + 1, rng.below(2) == 0))
    check_cuts(nearly_right(seed), u64(seed), cuts)
  })
}

test "two commands at once act as if one ran after the other" with scenarios {
  set_time_limit(120s)
  with_fleet(() => {
    write_reports("more.csv", ["T1.1 6 remove P E1/pump", "T2.1 6 fit P N1/apu"])
    (first, second) = each(
      ("add f swap.csv", "add f more.csv"),
      ("add f swap.csv", "status f"),
      ("status f", "add f swap.csv"),
      ("copy f N1 --on 2026-01-09 --to sale", "add f swap.csv"),
    )
    check_concurrent(first, second)
  })
}

// Returns how many times `add` waits for the disk, for one batch with these reports of each part.
fn syncs_to_add(fleet: Str, parts: Int, forms: [Str]) -> Int {
  lines = List.filled_by(parts, n => forms.map(form => form.replace("#", "{n}"))).flat_map(it => it)
  write_reports("batch.csv", lines)
  main_host().edit_disk(disk => { disk.syncs_before_failure = 1000 })
  expect run_command("add {fleet} batch.csv").stderr == ""
  1000 - (main_host().edit_disk(disk => disk.syncs_before_failure.take()) else 0)
}

test "a run waits for the disk no more often for having more folders to change" with scenarios {
  with_machine(() => {
    (engine, pump) = each(
      ("E#.1 1 fit E# N1/other#", "P#.1 1 fit P# E#/other"),
      ("E#.2 1 fit E# N2/other#", "P#.2 1 fit P# E#/other"),
      ("E#.2 1 fit NEW# N1/left#", "P#.2 1 fit P# NEW#/pump"),
      ("E#.2 cancel", "P#.2 cancel"),
    )
    syncs = [40, 80].map(parts => {
      _ = succeed("init f{parts}")
      for n in 0..parts { write_file("f{parts}/loose/P{n}/log", "brought in") }
      first = syncs_to_add("f{parts}", parts, ["E#.1 1 fit E# N1/left#", "P#.1 1 fit P# E#/pump"])
      (first, syncs_to_add("f{parts}", parts, [engine, pump]))
    })

    expect syncs[0] == syncs[1]
  })
}
