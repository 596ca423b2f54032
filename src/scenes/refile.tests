// Refiling the records of a corrected serial number: what moves, what's refused, and what's left
// when it fails.
import server/scenarios {
  check_concurrent, main_host, power_loss, read_file, remove_file, run_command, write_file,
}
import ../layout
import ../machine {
  add_with_records, files_in, fleet_state, folders_in, is_folder, make_folder, move_by_hand,
  move_in_fleet, move_to_trash, needs_attention, owner_of, path_in, records_in, refusal, set_mode,
  succeed, with_own_reports, write_logs, write_reports,
}
import ../main { with_machine }
import ../samples { apu_fitting, day, reports_of, revised_serials }
import ./warnings { expect_warnings, left_behind }

// E1 has been corrected to E7, and is left behind with a folder and a file. `lines` are any other
// reports.
fn with_correction(lines: [Text], scene: fn()) {
  with_machine(() => {
    _ = succeed("init f")
    add_with_records("f", [reports_of(["R1.1 1 fit E1 N1/left"])], [])
    write_file("f/aircraft/N1/left=E1/certs/release", "released")
    write_file("f/aircraft/N1/left=E1/log", "overhauled")
    add_with_records("f", [reports_of(["R1.2 1 fit E7 N1/left"] + lines)], [])
    scene()
  })
}

const refiling_moves: List<Text> = [
  "move loose/part=E1/certs -> aircraft/N1/left=E7/certs",
  "move loose/part=E1/log -> aircraft/N1/left=E7/log",
]

const after_refiling: List<Text> = [
  "aircraft/N1/left=E7/certs/release: released",
  "aircraft/N1/left=E7/log: overhauled",
]

test "the records of two corrected serial numbers are refiled, and are then in a copy"
    with scenarios {
  with_machine(() => {
    _ = succeed("init f")
    write_reports("a.csv", ["R1.1 5 fit E1 N1/left", "R2.1 5 fit P1 E1/pump"])
    expect succeed("add f a.csv")
      == "create aircraft/N1\ncreate aircraft/N1/left=E1\ncreate aircraft/N1/left=E1/pump=P1\n"
    write_file("f/aircraft/N1/left=E1/log.txt", "overhauled")
    write_file("f/aircraft/N1/left=E1/certs/release.txt", "released")
    write_file("f/aircraft/N1/left=E1/certs/test-run.txt", "passed")
    write_file("f/aircraft/N1/left=E1/pump=P1/tag.txt", "serviceable")
    write_reports("b.csv", ["R1.2 5 fit E7 N1/left", "R2.2 5 fit P7 E7/pump"])
    expect run_command("add f b.csv") == needs_attention([
      "move aircraft/N1/left=E1/pump=P1 -> loose/part=P1",
      "move aircraft/N1/left=E1 -> loose/part=E1",
      "create aircraft/N1/left=E7",
      "create aircraft/N1/left=E7/pump=P7",
      "left behind loose/part=E1: R1 now names E7",
      "left behind loose/part=P1: R2 now names P7",
    ])

    ledger = read_file("f/reports.csv")
    expect refusal("refile f E1 P7") == "no report that once named E1 now names P7"
    expect run_command("refile f E1 E7") == needs_attention([
      "move loose/part=E1/certs -> aircraft/N1/left=E7/certs",
      "move loose/part=E1/log.txt -> aircraft/N1/left=E7/log.txt",
      "remove empty loose/part=E1",
      "left behind loose/part=P1: R2 now names P7",
    ])
    expect refusal("refile f E1 E7") == "E1 isn't left behind"
    expect succeed("refile f p1 p7")
      == "move loose/part=P1/tag.txt -> aircraft/N1/left=E7/pump=P7/tag.txt\n"
        + "remove empty loose/part=P1\n"
    expect read_file("f/reports.csv") == ledger

    expect succeed("copy f N1 --on 2026-02-01 --to sale")
      == "copied N1 as it stood on 2026-02-01, with 2 parts\n"
    expect records_in("sale") == [
      "N1/left=E7/certs/release.txt: released",
      "N1/left=E7/certs/test-run.txt: passed",
      "N1/left=E7/log.txt: overhauled",
      "N1/left=E7/pump=P7/tag.txt: serviceable",
    ]
  })
}

test "a part that's still fitted to the old number isn't refiled with its records" with scenarios {
  with_correction(["R2.1 1 fit P E1/pump"], () => {
    write_file("f/loose/part=E1/pump=P/log", "p")
    warning = "left behind loose/part=E1: R1 now names E7"
    expect run_command("refile f E1 E7") == needs_attention(refiling_moves + [warning])
    expect run_command("refile f E1 E7") == needs_attention([warning])
    expect files_in("f") == after_refiling + ["loose/part=E1/pump=P/log: p"]
  })
}

test "refiling keeps an empty folder that the reports still need" with scenarios {
  lines: List<Text> =
    each(["R9.1 1 fit P E1/pump", "R10.1 2 remove P E1/pump"], ["R10.1 2 empty E1/pump"])
  with_correction(lines, () => {
    warning = "left behind loose/part=E1: R1 now names E7, and R10 still names E1"
    expect run_command("refile f E1 E7") == needs_attention(refiling_moves + [warning])
    expect is_folder("f/loose/part=E1")
    expect run_command("sync f") == needs_attention([warning])
  })
}

test "refiling leaves other empty folders to sync, and lists what's frozen" with scenarios {
  with_correction(["R2.1 1 fit X N1/apu", "R2.2 cancel", "R3.1 2 remove E7 N1/right"], () => {
    make_folder("f/loose/part=X")
    rest: List<Text> = [
      "remove empty loose/part=E1",
      "frozen aircraft/N1/left=E7: R3 removes E7 from right on aircraft N1 on 2026-01-02, "
        + "but no report has it there",
    ]
    expect run_command("refile f E1 E7") == needs_attention(refiling_moves + rest)

    expect is_folder("f/loose/part=X")
  })
}

test "refiling is refused while sync has folders to create or move" with scenarios {
  with_correction([], () => {
    (from, to) = each(
      ("aircraft/N1/left=E7", ".new-folders/part=E7"),
      ("aircraft/N1/left=E7", "loose/part=E7"),
      ("loose/part=E1", "loose/e1"),
    )
    make_folder("f/{layout.new_folders}")
    move_in_fleet(from, to)
    expect refusal("refile f E1 E7")
      == "E1 can't be refiled while there are folders to create or move. Run sync"

    expect run_command("sync f").exit_code == 1
    _ = succeed("refile f E1 E7")
    expect files_in("f") == after_refiling
  })
}

test "refiling is refused wherever status is, for the same reason" with scenarios {
  with_correction(["R2.1 1 fit A N2/apu"], () => {
    match each(0..5) {
      0 => move_to_trash("f/aircraft/N2/apu=A")
      1 => make_folder("f/loose/part=A")
      2 => set_mode("f/aircraft/N2", 0)
      3 => write_file("f/reports.csv", "report\n")
      else => remove_file("f/reports.csv")
    }

    expect refusal("status f") == refusal("refile f E1 E7")
  })
}

test "the records of a number that stood for two parts have to be divided by hand" with scenarios {
  lines: List<Text> = [
    "R1.1 5 fit E1 N1/left",
    "R1.2 5 fit E7 N1/left",
    "R2.1 5 fit E1 N2/left",
    "R2.2 5 fit E8 N2/left",
  ]
  with_own_reports(lines, () => {
    write_logs(["aircraft/N1/left=E7", "aircraft/N2/left=E8"])
    write_file("f/loose/part=E1/first-log.txt", "on N1")
    write_file("f/loose/part=E1/second-log.txt", "on N2")
    expect refusal("refile f E1 {each("E7", "E8", "E9")}")
      == "the reports that once named E1 now name E7, E8. Divide its records by hand"
    expect run_command("copy f N2 --on 2026-02-01 --to sale") == needs_attention([
      "copied N2 as it stood on 2026-02-01, with 1 part",
      "in doubt E8 (copied): R2 once named E1, and loose/part=E1 isn't empty",
    ])

    move_by_hand("f/loose/part=E1/first-log.txt", "f/aircraft/N1/left=E7/first-log.txt")
    move_by_hand("f/loose/part=E1/second-log.txt", "f/aircraft/N2/left=E8/second-log.txt")
    expect succeed("sync f") == "remove empty loose/part=E1\n"
  })
}

test "a name that's in both folders refuses the whole refiling" with scenarios {
  with_correction([], () => {
    (theirs, names) = each(
      (["log"], "log"),
      (["log/page"], "log"),
      (["certs/other"], "certs"),
      (["certs", "log"], "certs, log"),
    )
    for name in theirs { write_file("f/aircraft/N1/left=E7/{name}", "overhauled") }
    expect refusal("refile f E1 E7")
      == "loose/part=E1 and aircraft/N1/left=E7 both have {names}. Rename or merge them by hand"
  })
}

test "a name that's taken refuses even the records that come before it" with scenarios {
  with_own_reports(["R1.1 5 fit E1 N1/left", "R1.2 5 fit E7 N1/left"], () => {
    write_logs(["aircraft/N1/left=E7", "loose/part=E1"])
    write_file("f/loose/part=E1/cert.txt", "released")
    expect refusal("refile f E1 E7")
      == "loose/part=E1 and aircraft/N1/left=E7 both have log.txt. Rename or merge them by hand"
  })
}

const pump_on_new_part: List<Text> = ["R2.1 1 fit P E7/pump", "R3.1 3 remove P E7/pump"]

test "a record that would pass for a part's folder refuses the whole refiling" with scenarios {
  with_correction(pump_on_new_part, () => {
    record = each("pump=X/page", "Pump=manual/page", "pump=P")
    write_file("f/loose/part=E1/{record}", "e1")
    expect refusal("refile f E1 E7")
      == "loose/part=E1/{record.cut('/').0} would be named like a part's folder in "
        + "aircraft/N1/left=E7. Rename it"
  })
}

test "any other record is refiled and sold, whatever it's called" with scenarios {
  with_correction(pump_on_new_part, () => {
    record = each("year=2024/page", "scans/pump=X/page", "pump=X", "seal=P", "P/page", ".hidden")
    write_file("f/loose/part=E1/{record}", "e1")
    _ = succeed("refile f E1 E7")
    expect succeed("sync f") == ""
    _ = succeed("copy f N1 --on 2026-01-02 --to sale")
    expect read_file("sale/N1/left=E7/{record}") == "e1"
  })
}

test "a refiling that's stopped partway puts back what it has moved" with scenarios {
  with_correction([], () => {
    write_file("f/loose/part=E1/scans/page", "e1")
    locked = path_in("f", each("loose/part=E1/scans", "aircraft/N1/left=E7", "loose"))
    set_mode(locked, 0o555)
    expect refusal("refile f E1 E7").ends_with("access is denied")

    set_mode(locked, 0o755)
    _ = succeed("refile f E1 E7")
    expect files_in("f") == after_refiling + ["aircraft/N1/left=E7/scans/page: e1"]
  })
}

test "whichever calls fail, a refiling prints just the moves that it leaves done" with scenarios {
  with_correction([], () => {
    before = files_in("f")
    calls = each(0..=200)
    main_host().edit_disk(disk => { disk.failing_calls = [calls] + each([], [0], [6], [12]) })
    ran = run_command("refile f E1 E7")
    unmet = main_host().edit_disk(disk => replace(edit disk.failing_calls, []))
    expect ran.exit_code == if ran.stderr == "" { 0 } else { 2 }

    moved = ran.stdout.count("move loose")
    expect ran.stdout.starts_with(refiling_moves[..moved].join("\n"))
    expect files_in("f") == after_refiling[..moved] + before[moved..]
    expect calls < 200 or unmet.first() is some(left) and left > 0  // So no call was left out.
  })
}

// Each record has to be in one of the two folders, and a copy has to say if it lacks any.
fn expect_refiling_can_be_finished() {
  // Until this, a power cut can still undo the moves of a run that was killed.
  expect run_command("sync f").stderr == ""

  // A power cut can leave a file that was moving with both names. The program deletes no file.
  if read_file("f/loose/part=E1/log") is some(text)
      and read_file("f/aircraft/N1/left=E7/log") == text {
    expect refusal("refile f E1 E7")
      == "loose/part=E1 and aircraft/N1/left=E7 both have log. Rename or merge them by hand"
    remove_file("f/loose/part=E1/log")
    expect run_command("sync f").stderr == ""
  }

  records = files_in("f").map(line => line.replace("loose/part=E1", "aircraft/N1/left=E7"))
  expect records.sorted() == after_refiling

  is_moved = files_in("f") == after_refiling
  copied = run_command("copy f N1 --on 2026-01-04 --to sale")
  expect copied.exit_code == if is_moved { 0 } else { 1 }

  if not is_moved { _ = succeed("refile f E1 E7") }
  power_loss()
  expect files_in("f") == after_refiling and not is_folder("f/loose/part=E1")
}

test "whatever fails, a refiling loses no record, and can be finished" with scenarios {
  set_time_limit(120s)
  with_correction([], () => {
    first = simulate(() => run_command("refile f E1 E7"))
    if each(false, true) { power_loss() }
    if first.exit_code == 0 {
      expect files_in("f") == after_refiling and not is_folder("f/loose/part=E1")
    }

    expect_refiling_can_be_finished()
  })
}

test "whatever fails in the sync after a refiling is killed, no record is lost" with scenarios {
  set_time_limit(120s)
  with_correction([], () => {
    // A run that's killed after its last move leaves this, with nothing synced.
    for name in ["certs", "log"] {
      move_by_hand("f/loose/part=E1/{name}", "f/aircraft/N1/left=E7/{name}")
    }

    _ = simulate(() => run_command("sync f"))
    expect_refiling_can_be_finished()
  })
}

test "a refiling and another command at once act as if one ran after the other" with scenarios {
  set_time_limit(120s)
  with_correction([], () => {
    write_reports("move.csv", ["T1.1 5 remove E7 N1/left"])
    (first, second) = each(
      ("refile f E1 E7", "refile f E1 E7"),
      ("refile f E1 E7", "add f move.csv"),
      ("refile f E1 E7", "copy f N1 --on 2026-01-04 --to sale"),
    )
    check_concurrent(first, second)
  })
}

// Returns the part or the aircraft whose folder each record is in, by the record's text.
fn keepers(top: Str) -> Map<Text, Text> {
  Map.of(files_in(top).filter(line => not line.starts_with("manifest.csv")), line => {
    (path, some(text)) = line.cut_text(": ") else panic("not a record")
    owner = path.split('/').list().reversed().filter_map(name => name.cut('=').1).first()
    ("{text}", "{owner else "nobody"}")
  })
}

// Adds the reports one at a time. Each part gets two records of its own, when its folder appears.
fn add_with_distinct_records(lines: [Text]) {
  var owners = Set.of(revised_serials)
  for report in reports_of(lines) {
    add_with_records("f", [[report]], [])
    for folder in folders_in("f") {
      owner = owner_of(folder) else continue
      if not owners.has(owner) { continue }
      _ = owners.swap_remove(owner)
      write_file("f/{folder}/log of {owner}", "{owner}'s log")
      write_file("f/{folder}/scans of {owner}/page", "{owner}'s page")
    }
  }
}

test "on drawn histories, just the right refilings are done, and the records follow the new part"
    with scenarios {
  set_time_limit(120s)
  with_machine(() => {
    seed = each(0..100)
    lines = [apu_fitting] + samples.much_revised(seed)
    _ = succeed("init f")
    add_with_distinct_records(lines)
    ledger = read_file("f/reports.csv")
    var expected = keepers("f"), receivers = Set<Text>()
    for was in revised_serials {
      for now in revised_serials {
        named = Set.of(left_behind(lines).filter(change => change.1 == was).map(it => it.2))
        command = "refile f {was.lower_ascii()} {now}"
        if named != Set.of([now]) {
          message = refusal(command)
          expect " {message}".contains(" {was} ")
          expect named.size < 2 or message.contains(" {named.keys().sorted().join(", ")}.")
          continue
        }

        ran = run_command(command)
        moving = expected.filter((_, keeper) => keeper == was).keys()
        for record in moving { expected[record] = now }
        receivers.add(now)
        expect ran.stdout.count(" -> ") == moving.size and keepers("f") == expected
        expect_warnings(ran, lines)
      }
    }

    // The reports are as they were, and sync has nothing to add.
    refiled = fleet_state()
    expect run_command("sync f").stderr == ""
      and fleet_state() == refiled
      and refiled.reports == ledger

    // Each new part then turns up on another aircraft, which is sold.
    for part in receivers {
      add_with_records("f", [reports_of(["I{part}.1 9 seen {part} N{part}/sold"])], [])
      expect run_command("copy f N{part} --on {day(9)} --to sale{part}").stderr == ""
      expect keepers("f") == expected
      expect keepers("sale{part}").filter((_, keeper) => keeper == part)
        == expected.filter((_, keeper) => keeper == part)
    }
  })
}

// This doesn't use the rule for which refilings are refused. Each engine's log says whose it really
// is. Some of the engines were reported under one wrong number, and every refiling is tried after
// each of the corrections.
test "no refiling gives a part another's records, or lets it be sold without its own unflagged"
    with scenarios {
  with_machine(() => {
    mistyped = List.filled_by(each(1..=3), index => index + 1)
    action = each("fit", "seen")
    order = if each(false, true) { mistyped } else { mistyped.reversed() }
    _ = succeed("init f")
    for n in mistyped { write_file("f/loose/TYPO/log{n}", "E{n}") }
    add_with_records("f", [reports_of(mistyped.map(n => "R{n}.1 1 {action} TYPO N{n}/left"))], [])
    for corrected in order {
      correction = "R{corrected}.2 1 {action} E{corrected} N{corrected}/left"
      add_with_records("f", [reports_of([correction])], [])
      for n in order { _ = run_command("refile f TYPO E{n}") }
      expect keepers("f").all((owner, keeper) => keeper == owner or keeper == "TYPO")
    }

    for n in mistyped {
      copied = run_command("copy f N{n} --on {day(2)} --to sale{n}")
      is_right = records_in("sale{n}") == ["N{n}/left=E{n}/log{n}: E{n}"]
      expect copied.exit_code == if is_right { 0 } else { 1 }
      expect is_right or mistyped.size > 1
    }
  })
}
