// These tests run the real main on a simulated machine.
import csv
import server/scenarios { read_file, remove_file, run_command, write_file }
import ./machine {
  add_with_records, after_swap, before_swap, files_in, folders_in, needs_attention, records_at,
  refusal, shuffled_batches, succeed, with_fleet, with_own_reports, write_logs, write_records,
  write_reports,
}
import ./model { Model }
import ./replay
import ./reports
import ./samples { Part, Step, ledger_of, lines_of, nearly_right, reports_of }

// Runs a scene on a machine whose disk is empty.
pub fn with_machine(scene: fn()) { scenarios.run(main, autostart: false, scene) }

test "two engines trade places, with their records and their parts" with scenarios {
  with_fleet(() => {
    expect succeed("add f swap.csv")
      == "move aircraft/N1/left=E1 -> loose/part=E1\n"
        + "move aircraft/N2/left=E2 -> loose/part=E2\n"
        + "move loose/part=E2 -> aircraft/N1/left=E2\n"
        + "move loose/part=E1 -> aircraft/N2/left=E1\n"
    expect succeed(each("add f swap.csv first.csv", "sync f", "init f")) == ""
    expect succeed("sync f") == "" and files_in("f") == after_swap
  })
}

test "a fitting that comes before its removal freezes the part until that arrives" with scenarios {
  with_fleet(() => {
    write_reports("early.csv", ["S3.1 5 fit E1 N3/left"])
    expect run_command("add f early.csv") == needs_attention([
      "create aircraft/N3",
      "frozen aircraft/N1/left=E1: S3 fits E1 to left on aircraft N3 on 2026-01-05, "
        + "but R1 has had it at left on aircraft N1 since 2026-01-01",
    ])

    expect files_in("f") == before_swap

    write_reports("late.csv", ["S1.1 4 remove E1 N1/left"])
    _ = succeed("add f late.csv")
    expect read_file("f/aircraft/N3/left=E1/pump=P/log") == "p"
  })
}

test "a bad file or a second folder refuses the whole batch" with scenarios {
  with_fleet(() => {
    write_file("bad.csv", "report\n")
    expect refusal("add f swap.csv bad.csv") == "bad.csv: line 1: there's no revision column"
    expect refusal("add f swap.csv gone.csv") == "gone.csv: no such file or folder"

    write_file("f/loose/P/log", "another p")
    expect refusal("add f swap.csv")
      == "P has two folders, aircraft/N1/left=E1/pump=P and loose/P. Merge them by hand"
  })
}

test "someone's own reports.csv in the fleet doesn't lose its other columns" with scenarios {
  with_machine(() => {
    text = "report,revision,date,action,part,on_aircraft,on_part,position,{each("remarks", "")}\n"
      + "R1,1,2026-01-05,fit,E1,N1,,left,signed by Jo\n"
    write_file("f/reports.csv", text)
    _ = succeed("init f")
    expect refusal("add f f/reports.csv")
      == "f/reports.csv has other columns, which would be lost. Keep a copy, and take them out"
    expect read_file("f/reports.csv") == text and folders_in("f") == ["aircraft", "loose"]
  })
}

test "no command loses a column that someone has added to the ledger" (added: List<(u8, Bool)>)
    with scenarios {
  with_fleet(() => {
    var rows = csv.rows(read_file("f/reports.csv") else "", ',')
    for index, (at, has_name) in added {
      column = Int(at) % (rows[0].size + 1)
      rows[0].insert(column, if has_name { "note{index}" } else { "" })
      for edit row in rows[1..] { row.insert(column, "remark {index}") }
    }

    write_file("f/reports.csv", rows.map(row => row.join(",")).join("\r\n"))
    for command in ["init f", "sync f", "copy f N1 --on 2026-01-04 --to sale", "add f swap.csv"] {
      exit_code = run_command(command).exit_code
      kept = Set.of(csv.rows(read_file("f/reports.csv") else "", ',').flat_map(row => row))
      expect rows.all(row => row.all(cell => kept.has(cell)))
      expect exit_code == if command.starts_with("add") and not added.is_empty() { 2 } else { 0 }
    }

    expect files_in("f") == if added.is_empty() { after_swap } else { before_swap }
  })
}

test "a file in a folder's way is never replaced" with scenarios {
  with_fleet(() => {
    write_file("f/aircraft/N2/left=E1", "a file")
    blocked = run_command("add f swap.csv")
    expect blocked.exit_code == 2 and blocked.stderr.contains("aircraft/N2/left=E1")
    expect read_file("f/aircraft/N2/left=E1") == "a file"

    remove_file("f/aircraft/N2/left=E1")
    _ = succeed("sync f")
    expect files_in("f") == after_swap
  })
}

test "status lists what's pending and what's frozen, and changes nothing" with scenarios {
  with_fleet(() => {
    expect succeed("status f") == ""

    write_file("f/loose/part=X/right=E3/log", "e3")
    write_reports("more.csv", ["T1.1 5 remove E3 N1/right"])
    expect run_command("add f more.csv").exit_code == 1
    write_file("f/aircraft/N1/left=Y/log", "y")
    expect run_command("status f") == needs_attention([
      "pending: move aircraft/N1/left=Y -> loose/part=Y",
      "frozen loose/part=E3: T1 removes E3 from right on aircraft N1 on 2026-01-05, "
        + "but no report has it there",
    ])

    expect read_file("f/aircraft/N1/left=Y/log") == "y"
  })
}

test "what an inspection names gets its folder, until it's canceled" with scenarios {
  with_fleet(() => {
    write_reports("look.csv", [
      "I1.1 3 seen S loose",
      "I2.1 3 empty N3/left",
      "I3.1 3 empty X/pump",
    ])
    expect succeed("add f look.csv")
      == "create aircraft/N3\ncreate loose/part=S\ncreate loose/part=X\n"
    expect succeed("status f") == ""

    write_reports("look.csv", ["I1.2 cancel"])
    expect succeed("add f look.csv") == "remove empty loose/part=S\n"
  })
}

test "a bad inspection refuses the whole batch" with scenarios {
  with_fleet(() => {
    write_file(
      "look.csv",
      reports.format([]) + "I1,1,2026-03-01,seen,E2,N1,,right\nI2,1,2026-03-01,empty,E1,N1,,left\n",
    )
    expect refusal("add f look.csv")
      == "look.csv: line 3: part has to be left blank when the action is empty"
  })
}

test "inspections end a freeze, and the reports carry on from there" with scenarios {
  lines: List<Text> = [
    "R1.1 5 fit E1 N1/left",
    "R2.1 5 fit P1 E1/pump",
    "R3.1 2026-02-01 fit E2 N1/left",
  ]
  with_own_reports(lines, () => {
    write_logs(["aircraft/N1/left=E1/pump=P1", "loose/part=E2"])
    reason = "R3 fits E2 to left on aircraft N1 on 2026-02-01, "
      + "but R1 has had E1 there since 2026-01-05"
    write_reports("look.csv", ["I1.1 2026-03-01 seen E2 N1/left"])
    expect run_command("add f look.csv") == needs_attention([
      "move aircraft/N1/left=E1 -> loose/part=E1",
      "move loose/part=E2 -> aircraft/N1/left=E2",
      "frozen loose/part=E1: {reason}",
    ])

    write_reports("shop.csv", ["I2.1 2026-03-02 seen E1 loose", "R4.1 2026-04-01 fit E1 N2/right"])
    expect succeed("add f shop.csv")
      == "create aircraft/N2\nmove loose/part=E1 -> aircraft/N2/right=E1\n"
    expect read_file("f/aircraft/N2/right=E1/pump=P1/log.txt") == "aircraft/N1/left=E1/pump=P1"

    expect run_command("copy f N1 --on 2026-02-15 --to before") == needs_attention([
      "copied N1 as it stood on 2026-02-15, with 2 parts",
      "in doubt E1 (copied): {reason}",
      "in doubt E2 (left out): {reason}",
    ])
    expect succeed("copy f N1 --on 2026-03-01 --to after")
      == "copied N1 as it stood on 2026-03-01, with 1 part\n"
  })
}

test "a copy flags the parts that a later inspection shows to have moved" with scenarios {
  lines: List<Text> = [
    "I1.1 2026-03-01 seen E2 N1/left",
    "I2.1 2026-03-01 empty N1/tail",
    "I3.1 2026-03-01 seen G1 N1/nose",
    "R1.1 5 fit E1 N1/left",
    "R2.1 5 fit A1 N1/tail",
    "R3.1 5 fit G1 N1/nose",
  ]
  with_own_reports(lines, () => {
    write_logs(["aircraft/N1/left=E2", "aircraft/N1/nose=G1", "loose/part=E1", "loose/part=A1"])
    moved = "shows on 2026-03-01 that it has moved, and no report says when"
    expect run_command("copy f N1 --on 2026-02-01 --to sale") == needs_attention([
      "copied N1 as it stood on 2026-02-01, with 3 parts",
      "in doubt A1 (copied): I2 {moved}",
      "in doubt E1 (copied): I1 {moved}",
      "in doubt E2 (left out): I1 {moved}",
    ])
  })
}

test "inspections that disagree freeze their parts, and move nothing" with scenarios {
  with_own_reports(["R1.1 5 fit E1 N1/left"], () => {
    write_logs(["aircraft/N1/left=E1"])
    write_reports("look.csv", [
      "I2.1 2026-03-01 seen E3 N1/left",
      "I1.1 2026-03-01 seen E2 N1/left",
    ])
    expect run_command("add f look.csv") == needs_attention([
      "create loose/part=E2",
      "create loose/part=E3",
      "frozen aircraft/N1/left=E1: I1 and I2 disagree about 2026-03-01",
      "frozen loose/part=E2: I1 and I2 disagree about 2026-03-01",
      "frozen loose/part=E3: I1 and I2 disagree about 2026-03-01",
    ])
  })
}

test "inspections account for a real spare, and for a part that was bought fitted" with scenarios {
  lines: List<Text> = [
    "R1.1 5 fit E1 N1/left",
    "R1.2 5 fit E7 N1/left",
    "R5.1 2026-02-01 remove B1 N1/tail",
  ]
  with_own_reports(lines, () => {
    write_logs(["aircraft/N1/left=E7", "loose/part=E1", "loose/part=B1"])
    write_reports("look.csv", ["I1.1 2026-03-01 seen E1 loose", "I2.1 10 seen B1 N1/tail"])
    expect succeed("add f look.csv") == ""
  })
}

// Runs a history on two fleets, in order and shuffled. The `brought` parts have records from the
// start, and the others that the reports end up naming get theirs on the way.
fn check_order_of_arrival(steps: [Step], seed: u64, brought: Set<Part>) {
  lines = lines_of(steps)
  named = Model.of(lines).holders()
  serials = brought.map(part => part.serial())
  owners = named.map(holder => "{holder.label()}").filter(owner => not serials.has(owner))
  for fleet in ["a", "b"] {
    _ = succeed("init {fleet}")
    write_file("{fleet}/aircraft/N1/left=UNREPORTED/log", "unreported")
    for serial in serials { write_records("{fleet}/loose/{serial}", serial) }
  }

  add_with_records("a", [reports_of(lines)], owners)
  add_with_records("b", shuffled_batches(lines, seed), owners)
  expect read_file("a/reports.csv") == read_file("b/reports.csv")
  expect folders_in("a") == folders_in("b") and files_in("a") == files_in("b")
  expect run_command("status a") == run_command("status b")

  // No record has gone, and each is in the folder that the replay gives its owner.
  records = files_in("b")
  expect records.size == 2 * (owners.size + serials.size) + 1
  slots = replay.run(ledger_of(lines), none).assembly.slots
  for holder in named {
    expect records_at(model.folder_of(holder, slots), holder.label()).all(it => records.has(it))
  }
}

test "the same reports give the same tree in any order, with each record in the same place" (
  steps: List<Step>,
  seed: u64,
  brought: Set<Part>,
) with scenarios {
  with_machine(() => check_order_of_arrival(steps, seed, brought))
}

test "the order of arrival doesn't matter in histories that are nearly right" with scenarios {
  with_machine(() => {
    seed = each(0..100)
    check_order_of_arrival(nearly_right(seed), u64(seed), Set.of(Part.all[..seed % 5]))
  })
}

test "the order of arrival doesn't matter in histories with many inspections" with scenarios {
  with_machine(() => {
    seed = each(0..60)
    check_order_of_arrival(samples.much_inspected(seed), u64(seed), Set.of(Part.all[..seed % 5]))
  })
}
