// What inspections do to the folders and to copies.
import server/scenarios { read_file, run_command, write_file }
import ../machine {
  needs_attention, refusal, succeed, with_fleet, with_own_reports, write_logs, write_reports,
}
import ../reports

test "what an inspection names gets its folder, until it's canceled" with scenarios {
  with_fleet(() => {
    write_reports("look.csv", [
      "I1.1 3 seen S loose",
      "I2.1 3 empty N3/left",
      "I3.1 3 empty X/pump",
    ])
    expect succeed("add f look.csv")
      == "create aircraft/N3\ncreate loose/part=S\ncreate loose/part=X\n"
    expect succeed("status f") == ""

    write_reports("look.csv", ["I1.2 cancel"])
    expect succeed("add f look.csv") == "remove empty loose/part=S\n"
  })
}

test "a bad inspection refuses the whole batch" with scenarios {
  with_fleet(() => {
    write_file(
      "look.csv",
      reports.format([]) + "I1,1,2026-03-01,seen,E2,N1,,right\nI2,1,2026-03-01,empty,E1,N1,,left\n",
    )
    expect refusal("add f look.csv")
      == "look.csv: line 3: part has to be left blank when the action is empty"
  })
}

test "inspections end a freeze, and the reports carry on from there" with scenarios {
  lines: List<Text> = [
    "R1.1 5 fit E1 N1/left",
    "R2.1 5 fit P1 E1/pump",
    "R3.1 2026-02-01 fit E2 N1/left",
  ]
  with_own_reports(lines, () => {
    write_logs(["aircraft/N1/left=E1/pump=P1", "loose/part=E2"])
    reason = "R3 fits E2 to left on aircraft N1 on 2026-02-01, "
      + "but R1 has had E1 there since 2026-01-05"
    write_reports("look.csv", ["I1.1 2026-03-01 seen E2 N1/left"])
    expect run_command("add f look.csv") == needs_attention([
      "move aircraft/N1/left=E1 -> loose/part=E1",
      "move loose/part=E2 -> aircraft/N1/left=E2",
      "frozen loose/part=E1: {reason}",
    ])

    write_reports("shop.csv", ["I2.1 2026-03-02 seen E1 loose", "R4.1 2026-04-01 fit E1 N2/right"])
    expect succeed("add f shop.csv")
      == "create aircraft/N2\nmove loose/part=E1 -> aircraft/N2/right=E1\n"
    expect read_file("f/aircraft/N2/right=E1/pump=P1/log.txt") == "aircraft/N1/left=E1/pump=P1"

    expect run_command("copy f N1 --on 2026-02-15 --to before") == needs_attention([
      "copied N1 as it stood on 2026-02-15, with 2 parts",
      "in doubt E1 (copied): {reason}",
      "in doubt E2 (left out): {reason}",
    ])
    expect succeed("copy f N1 --on 2026-03-01 --to after")
      == "copied N1 as it stood on 2026-03-01, with 1 part\n"
  })
}

test "inspections that disagree freeze their parts, and move nothing" with scenarios {
  with_own_reports(["R1.1 5 fit E1 N1/left"], () => {
    write_logs(["aircraft/N1/left=E1"])
    write_reports("look.csv", [
      "I2.1 2026-03-01 seen E3 N1/left",
      "I1.1 2026-03-01 seen E2 N1/left",
    ])
    expect run_command("add f look.csv") == needs_attention([
      "create loose/part=E2",
      "create loose/part=E3",
      "frozen aircraft/N1/left=E1: I1 and I2 disagree about 2026-03-01",
      "frozen loose/part=E2: I1 and I2 disagree about 2026-03-01",
      "frozen loose/part=E3: I1 and I2 disagree about 2026-03-01",
    ])
  })
}

test "inspections account for a real spare, and for a part that was bought fitted" with scenarios {
  lines: List<Text> = [
    "R1.1 5 fit E1 N1/left",
    "R1.2 5 fit E7 N1/left",
    "R5.1 2026-02-01 remove B1 N1/tail",
  ]
  with_own_reports(lines, () => {
    write_logs(["aircraft/N1/left=E7", "loose/part=E1", "loose/part=B1"])
    write_reports("look.csv", ["I1.1 2026-03-01 seen E1 loose", "I2.1 10 seen B1 N1/tail"])
    expect succeed("add f look.csv") == ""
  })
}

test "a copy flags the parts that a later inspection shows to have moved" with scenarios {
  lines: List<Text> = [
    "I1.1 2026-03-01 seen E2 N1/left",
    "I2.1 2026-03-01 empty N1/tail",
    "I3.1 2026-03-01 seen G1 N1/nose",
    "R1.1 5 fit E1 N1/left",
    "R2.1 5 fit A1 N1/tail",
    "R3.1 5 fit G1 N1/nose",
  ]
  with_own_reports(lines, () => {
    write_logs(["aircraft/N1/left=E2", "aircraft/N1/nose=G1", "loose/part=E1", "loose/part=A1"])
    moved = "shows on 2026-03-01 that it has moved, and no report says when"
    expect run_command("copy f N1 --on 2026-02-01 --to sale") == needs_attention([
      "copied N1 as it stood on 2026-02-01, with 3 parts",
      "in doubt A1 (copied): I2 {moved}",
      "in doubt E1 (copied): I1 {moved}",
      "in doubt E2 (left out): I1 {moved}",
    ])
  })
}
