// The parts that a corrected serial number leaves behind, and the warnings about them.
import csv
import server/scenarios { read_file, run_command, write_file }
import ../doubts
import ../machine {
  add_with_records, before_swap, files_in, folders_in, is_folder, move_by_hand, needs_attention,
  owner_of, succeed, with_fleet, with_own_reports, write_logs, write_reports,
}
import ../main { with_machine }
import ../reports
import ../sale { Sale }
import ../samples { apu_fitting, day, ledger_of, reports_of, revised_serials }
import ./warnings { expect_warnings, left_behind, still_naming }

test "a corrected serial number keeps its folder only if it has records" with scenarios {
  with_fleet(() => {
    write_reports("fix.csv", ["R2.2 1 fit Q E1/pump"])
    expect run_command("add f fix.csv").exit_code == 1
    expect read_file("f/loose/part=P/log") == "p" and is_folder("f/aircraft/N1/left=E1/pump=Q")

    write_reports("fix.csv", ["R2.3 1 fit P E1/pump"])
    expect succeed("add f fix.csv").ends_with("remove empty loose/part=Q\n")
    expect files_in("f") == before_swap and not is_folder("f/loose/part=Q")
  })
}

test "records that a corrected serial number left behind are flagged until they're moved"
    with scenarios {
  with_own_reports(["5 fit E1 N1/left"], () => {
    write_file("f/aircraft/N1/left=E1/log.txt", "engine")
    write_reports("fix.csv", ["R1.2 5 fit E7 N1/left"])
    warning = "left behind loose/part=E1: R1 now names E7"
    expect run_command("add f fix.csv") == needs_attention([
      "move aircraft/N1/left=E1 -> loose/part=E1",
      "create aircraft/N1/left=E7",
      warning,
    ])
    expect run_command(each("sync f", "status f")) == needs_attention([warning])

    doubt = "R1 once named E1, and loose/part=E1 isn't empty"
    expect run_command("copy f N1 --on 2026-03-01 --to sale") == needs_attention([
      "copied N1 as it stood on 2026-03-01, with 1 part",
      "in doubt E7 (copied): {doubt}",
    ])
    expect csv.rows(read_file("sale/manifest.csv") else "", ',')[1].join("|")
      == "N1/left=E7|E7|2026-01-05|R1|{doubt}"

    move_by_hand("f/loose/part=E1/log.txt", "f/aircraft/N1/left=E7/log.txt")
    expect succeed("status f") == ""
    _ = succeed("copy f N1 --on 2026-03-01 --to second")
    expect succeed("sync f") == "remove empty loose/part=E1\n"
  })
}

test "a part is left behind with just a part in it, but not if another report fits it"
    with scenarios {
  lines: List<Text> = [
    "R1.1 5 fit E1 N1/left",
    "R1.2 5 fit E7 N1/left",
    "R2.1 5 fit P1 E1/pump",
    "R5.1 6 fit A1 N1/tail",
    "R5.2 6 fit A2 N1/tail",
    "R6.1 7 fit A1 N2/tail",
  ]
  with_own_reports(lines, () => {
    write_logs([
      "aircraft/N1/left=E7", "loose/part=E1/pump=P1", "aircraft/N1/tail=A2", "aircraft/N2/tail=A1",
    ])
    expect run_command("status f")
      == needs_attention(["left behind loose/part=E1: R1 now names E7"])
  })
}

test "a corrected inspection can leave a part behind, and seeing the part ends that"
    with scenarios {
  with_own_reports(["I1.1 5 seen E1 loose"], () => {
    write_file("f/loose/part=E1/log.txt", "spare")
    write_reports("fix.csv", ["I1.2 5 seen E7 loose"])
    expect run_command("add f fix.csv")
      == needs_attention(["create loose/part=E7", "left behind loose/part=E1: I1 now names E7"])

    write_reports("look.csv", ["I2.1 6 seen E1 loose"])
    expect succeed("add f look.csv") == ""
  })
}

test "a pump that's still reported on the old number is flagged until its reports are corrected"
    with scenarios {
  lines: List<Text> = [
    "R1.1 5 fit E1 N1/left",
    "R1.2 5 fit E7 N1/left",
    "R2.1 5 fit P1 E1/pump",
    "R3.1 2026-03-01 remove P1 E1/pump",
  ]
  with_own_reports(lines, () => {
    write_logs(["loose/part=E1", "loose/part=P1"])
    write_file("f/aircraft/N1/left=E7/note.txt", "serial corrected")
    warning = "left behind loose/part=E1: R1 now names E7, and R2 still names E1"
    expect run_command("refile f E1 E7")
      == needs_attention(["move loose/part=E1/log.txt -> aircraft/N1/left=E7/log.txt", warning])
    expect run_command(each("status f", "sync f", "refile f E1 E7")) == needs_attention([warning])
    expect run_command("copy f N1 --on 2026-02-01 --to before") == needs_attention([
      "copied N1 as it stood on 2026-02-01, with 1 part",
      "in doubt E7 (copied): R1 once named E1, and R2 still does",
    ])

    write_reports("b.csv", ["R2.2 5 fit P1 E7/pump", "R3.2 2026-03-01 remove P1 E7/pump"])
    expect succeed("add f b.csv") == "remove empty loose/part=E1\n"
    expect succeed("copy f N1 --on 2026-02-01 --to after")
      == "copied N1 as it stood on 2026-02-01, with 2 parts\n"
  })
}

test "just the parts that are left behind are flagged, each for its first reason" with scenarios {
  with_machine(() => {
    seed = each(0..400)
    var lines = [apu_fitting] + samples.much_revised(seed)
    for index in 1..lines.size {
      if seed >= 300 and (seed + index) % 3 > 0 {
        lines[index] = lines[index].replace("fit", "seen")
      }
    }

    (earlier, last) = (lines[..lines.size - 2], lines[lines.size - 2..])
    _ = succeed("init f")
    owners: List<Text> = if seed % 2 == 0 { revised_serials } else { ["A", "E9"] }
    add_with_records("f", reports_of(earlier).chunks(1).map(batch => copy batch), owners)
    write_reports("last.csv", last)
    for command in ["add f last.csv", "sync f", "status f"] {
      expect_warnings(run_command(command), lines)
    }

    // A reason that the reports alone give comes first.
    copied = run_command("copy f N1 --on {day(2)} --to sale")
    by_reports = doubts.sell(ledger_of(lines), 2)
    var reasons = Map.of_pairs(by_reports.doubts)
    for (id, was, now) in left_behind(lines) {
      if by_reports.sale.paths.has(:part(now)) and not reasons.has(now) {
        ending = still_naming(was, lines).map(other => "{other} still does")
          else "loose/part={was} isn't empty"
        reasons[now] = "{id} once named {was}, and {ending}"
      }
    }

    expect copied.stdout.lines()[1..].map(line => "{line}") == reasons.keys().sorted().map(part => {
      place = if by_reports.sale.paths.has(:part(part)) { "copied" } else { "left out" }
      "in doubt {part} ({place}): {reasons[part]}"
    })

    expect copied.exit_code == if reasons.is_empty() { 0 } else { 1 }
    rows = csv.rows(read_file("sale/manifest.csv") else "", ',')[1..].filter(row => row[4] != "")
    expect Map.of(rows, row => (row[1], row[4])) == reasons
  })
}

// The last two tests don't use the rule for which parts are left behind, so they can't share a
// mistake in it. Here every report of a true history had one serial number wrong, and that part's
// records were filed under it.
test "a copy that lacks a part's records after a correction never passes as sound" with scenarios {
  with_machine(() => {
    seed = each(0..40)
    truth = samples.true_history(seed).lines + ["1 fit APU N1/tail"]
    part = "P{seed % 12}"
    mistyped = truth.map(line => line.replace(" {part} ", " TYPO ").replace(" {part}/", " TYPO/"))
    corrections = reports_of(truth).map(report => reports.Report { ..report, revision: 2 })
    _ = succeed("init f")
    add_with_records("f", [reports_of(mistyped)], ["TYPO"])
    add_with_records("f", [corrections], [])
    for date in 1..=9 {
      sale = "sale{date}"
      copied = run_command("copy f N1 --on {day(date)} --to {sale}")
      is_aboard = folders_in(sale).any(folder => owner_of(folder) == part)
      expect copied.exit_code == if is_aboard { 1 } else { 0 }
      expect copied.stdout.contains("in doubt {part} ") == is_aboard
    }
  })
}

// Only the part's own reports are corrected, and not those of the parts on it. Its records, if it
// has any, are then refiled.
test "a copy that lacks a part after a correction never passes as sound" with scenarios {
  with_machine(() => {
    seed = each(0..40)
    truth = samples.true_history(seed).lines + ["1 fit APU N1/tail"]
    part = "P{seed % 12}"
    half_right = truth.map(line => line.replace(" {part}/", " TYPO/"))
    mistyped = half_right.map(line => line.replace(" {part} ", " TYPO "))
    corrections = reports_of(half_right).map(report => reports.Report { ..report, revision: 2 })
    _ = succeed("init f")
    add_with_records("f", [reports_of(mistyped)], if seed % 2 == 0 { ["TYPO"] } else { [] })
    add_with_records("f", [corrections], [])
    _ = run_command("refile f TYPO {part}")
    for date in 1..=9 {
      sale = "sale{date}"
      copied = run_command("copy f N1 --on {day(date)} --to {sale}")
      aboard = Sale.of(ledger_of(truth), "N1", day(date)).paths
      is_whole = aboard.values().all(path => is_folder("{sale}/{path}"))
      expect is_whole or copied.exit_code == 1
      expect copied.stdout.contains("in doubt {part} ")
        == (aboard.has(:part(part)) and half_right != truth)
    }
  })
}
