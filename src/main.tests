// These tests run the real main on a simulated machine. They cover adding reports and `status`, and
// each other subject has a file in scenes/. The helpers that they share are in machine.tests.
import csv
import server/scenarios { read_file, remove_file, run_command, write_file }
import ./machine {
  after_swap, before_swap, files_in, folders_in, needs_attention, refusal, succeed, with_fleet,
  with_own_reports, write_reports,
}

// Runs a scene on a machine whose disk is empty.
pub fn with_machine(scene: fn()) { scenarios.run(main, autostart: false, scene) }

test "two engines trade places, with their records and their parts" with scenarios {
  with_fleet(() => {
    expect succeed("add f swap.csv")
      == "move aircraft/N1/left=E1 -> loose/part=E1\n"
        + "move aircraft/N2/left=E2 -> loose/part=E2\n"
        + "move loose/part=E2 -> aircraft/N1/left=E2\n"
        + "move loose/part=E1 -> aircraft/N2/left=E1\n"
    expect succeed(each("add f swap.csv first.csv", "sync f", "init f")) == ""
    expect succeed("sync f") == "" and files_in("f") == after_swap
  })
}

test "a fitting that comes before its removal freezes the part until that arrives" with scenarios {
  with_fleet(() => {
    write_reports("early.csv", ["S3.1 5 fit E1 N3/left"])
    expect run_command("add f early.csv") == needs_attention([
      "create aircraft/N3",
      "frozen aircraft/N1/left=E1: S3 fits E1 to left on aircraft N3 on 2026-01-05, "
        + "but R1 has had it at left on aircraft N1 since 2026-01-01",
    ])

    expect files_in("f") == before_swap

    write_reports("late.csv", ["S1.1 4 remove E1 N1/left"])
    _ = succeed("add f late.csv")
    expect read_file("f/aircraft/N3/left=E1/pump=P/log") == "p"
  })
}

test "a spreadsheet's batch brings in a part's records, which then follow it" with scenarios {
  with_own_reports([], () => {
    write_file("f/loose/e1/log.txt", "overhauled")
    write_file(
      "a.csv",
      "Date,Report,Revision,Action,Part,On_Aircraft,On_Part,Position,Notes\r\n"
        + "2026-01-05,r1,1,Fit, e1 ,n1,,LEFT,\"new, from stores\"\r\n,,,,,,,,\r\n",
    )
    expect succeed("add f a.csv")
      == "move loose/e1 -> loose/part=E1\n"
        + "create aircraft/N1\n"
        + "move loose/part=E1 -> aircraft/N1/left=E1\n"

    write_reports("early.csv", ["R3.1 2026-03-02 fit E1 N2/right"])
    expect run_command("add f early.csv") == needs_attention([
      "create aircraft/N2",
      "frozen aircraft/N1/left=E1: R3 fits E1 to right on aircraft N2 on 2026-03-02, "
        + "but R1 has had it at left on aircraft N1 since 2026-01-05",
    ])

    write_reports("late.csv", ["R2.1 2026-03-01 remove E1 N1/left"])
    expect succeed("add f late.csv")
      == "move aircraft/N1/left=E1 -> loose/part=E1\nmove loose/part=E1 -> aircraft/N2/right=E1\n"
    expect files_in("f") == ["aircraft/N2/right=E1/log.txt: overhauled"]
    expect succeed("copy f n1 --on 2026-03-01 --to sale")
      == "copied N1 as it stood on 2026-03-01, with 0 parts\n"
  })
}

test "two parts that are fitted to each other freeze as they were the day before" with scenarios {
  with_own_reports([], () => {
    write_reports("ring.csv", ["R2.1 6 fit B A/y", "R1.1 5 fit A B/x"])
    reason = "R2 fits B to y on A on 2026-01-06, but that has it inside itself"
    expect run_command("add f ring.csv") == needs_attention([
      "create loose/part=B",
      "create loose/part=B/x=A",
      "frozen loose/part=B/x=A: {reason}",
      "frozen loose/part=B: {reason}",
    ])
  })
}

test "a bad file or a second folder refuses the whole batch" with scenarios {
  with_fleet(() => {
    write_file("bad.csv", "report\n")
    expect refusal("add f swap.csv bad.csv") == "bad.csv: line 1: there's no revision column"
    expect refusal("add f swap.csv gone.csv") == "gone.csv: no such file or folder"

    write_file("f/loose/P/log", "another p")
    expect refusal("add f swap.csv")
      == "P has two folders, aircraft/N1/left=E1/pump=P and loose/P. Merge them by hand"
  })
}

test "someone's own reports.csv in the fleet doesn't lose its other columns" with scenarios {
  with_machine(() => {
    text = "report,revision,date,action,part,on_aircraft,on_part,position,{each("remarks", "")}\n"
      + "R1,1,2026-01-05,fit,E1,N1,,left,signed by Jo\n"
    write_file("f/reports.csv", text)
    _ = succeed("init f")
    expect refusal("add f f/reports.csv")
      == "f/reports.csv has other columns, which would be lost. Keep a copy, and take them out"
    expect read_file("f/reports.csv") == text and folders_in("f") == ["aircraft", "loose"]
  })
}

test "no command loses a column that someone has added to the ledger" (added: List<(u8, Bool)>)
    with scenarios {
  with_fleet(() => {
    var rows = csv.rows(read_file("f/reports.csv") else "", ',')
    for index, (at, has_name) in added {
      column = Int(at) % (rows[0].size + 1)
      rows[0].insert(column, if has_name { "note{index}" } else { "" })
      for edit row in rows[1..] { row.insert(column, "remark {index}") }
    }

    write_file("f/reports.csv", rows.map(row => row.join(",")).join("\r\n"))
    for command in ["init f", "sync f", "copy f N1 --on 2026-01-04 --to sale", "add f swap.csv"] {
      exit_code = run_command(command).exit_code
      kept = Set.of(csv.rows(read_file("f/reports.csv") else "", ',').flat_map(row => row))
      expect rows.all(row => row.all(cell => kept.has(cell)))
      expect exit_code == if command.starts_with("add") and not added.is_empty() { 2 } else { 0 }
    }

    expect files_in("f") == if added.is_empty() { after_swap } else { before_swap }
  })
}

test "a file in a folder's way is never replaced" with scenarios {
  with_fleet(() => {
    write_file("f/aircraft/N2/left=E1", "a file")
    blocked = run_command("add f swap.csv")
    expect blocked.exit_code == 2 and blocked.stderr.contains("aircraft/N2/left=E1")
    expect read_file("f/aircraft/N2/left=E1") == "a file"

    remove_file("f/aircraft/N2/left=E1")
    _ = succeed("sync f")
    expect files_in("f") == after_swap
  })
}

test "status lists what's pending and what's frozen, and changes nothing" with scenarios {
  with_fleet(() => {
    expect succeed("status f") == ""

    write_file("f/loose/part=X/right=E3/log", "e3")
    write_reports("more.csv", ["T1.1 5 remove E3 N1/right"])
    expect run_command("add f more.csv").exit_code == 1
    write_file("f/aircraft/N1/left=Y/log", "y")
    expect run_command("status f") == needs_attention([
      "pending: move aircraft/N1/left=Y -> loose/part=Y",
      "frozen loose/part=E3: T1 removes E3 from right on aircraft N1 on 2026-01-05, "
        + "but no report has it there",
    ])

    expect read_file("f/aircraft/N1/left=Y/log") == "y"
  })
}

test "status lists both of the moves that would put a misplaced part back" with scenarios {
  with_own_reports(["5 fit E1 N1/left", "5 fit P1 E1/pump"], () => {
    write_file("f/aircraft/N1/left=E1/log.txt", "overhauled")
    write_file("f/aircraft/N1/pump=P1/tag.txt", "serviceable")
    expect run_command("status f") == needs_attention([
      "pending: move aircraft/N1/pump=P1 -> loose/part=P1",
      "pending: move loose/part=P1 -> aircraft/N1/left=E1/pump=P1",
    ])
    expect refusal("copy f N1 --on 2026-02-01 --to f/loose/sale")
      == "the copy has to go outside the fleet"
  })
}
