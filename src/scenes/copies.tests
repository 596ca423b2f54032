// What's in a sale copy, and who can read it.
import csv
import server/scenarios { main_host, power_loss, read_file, run_command, write_file }
import ../layout
import ../machine {
  add_with_records, before_swap, files_in, fleet_state, folders_in, is_folder, is_private,
  make_folder, mode_of, needs_attention, owner_of, records_at, records_in, refusal,
  sale_before_swap, set_mode, shuffled_batches, succeed, with_fleet, without_folders,
  write_long_batch, write_reports,
}
import ../main { with_machine }
import ../model { Model }
import ../names { Holder }
import ../replay
import ../reports
import ../samples { Step, apu_fitting, day, every_owner, ledger_of, lines_of, nearly_right }
import ./warnings { left_behind }

test "a copy has the parts of its day, wherever they are now" with scenarios {
  with_fleet(() => {
    write_long_batch()
    _ = succeed("add f swap.csv more.csv")
    write_file("f/aircraft/N2/left=E1/pump=NEW/log", "not reported yet")
    fleet_before = files_in("f")
    expect succeed("copy f n1 --on 2026-01-04 --to sale")
      == "copied N1 as it stood on 2026-01-04, with 2 parts\n"
    expect records_in("sale") == sale_before_swap
    expect (read_file("sale/manifest.csv") else "").lines().size == 3
    expect files_in("f") == fleet_before
  })
}

test "a copy names the parts that are in doubt" with scenarios {
  with_fleet(() => {
    write_reports("more.csv", ["T1.1 3 fit Q E1/pump"])
    expect run_command("add f more.csv").exit_code == 1
    reason = "T1 fits Q to pump on E1 on 2026-01-03, but R2 has had P there since 2026-01-01"
    expect run_command("copy f N1 --on 2026-01-04 --to sale") == needs_attention([
      "copied N1 as it stood on 2026-01-04, with 2 parts",
      "in doubt P (copied): {reason}",
      "in doubt Q (left out): {reason}",
    ])

    _ = succeed("copy f N2 --on 2026-01-04 --to other")
  })
}

test "a copy that can't be right isn't made" with scenarios {
  with_fleet(() => {
    expect refusal("copy f N9 --on 2026-01-04 --to sale") == "no report names aircraft N9"
    expect refusal("copy f N1 --on 2026-01-04 --to f/loose/sale")
      == "the copy has to go outside the fleet"
    expect run_command("copy f N1 --on 2026-02-30 --to sale").exit_code == 2
    expect not is_folder("sale")

    write_file("sale/contract", "signed")
    _ = refusal("copy f N1 --on 2026-01-04 --to sale")
  })
}

test "whatever fails, a copy is whole or absent" with scenarios {
  set_time_limit(120s)
  with_fleet(() => {
    copied = simulate(() => run_command("copy f N1 --on 2026-01-04 --to sale"))
    power_loss()
    if copied.exit_code != 0 and not is_folder("sale") {
      _ = succeed("copy f N1 --on 2026-01-04 --to sale")
    }

    expect records_in("sale") == sale_before_swap
    expect (read_file("sale/manifest.csv") else "").lines().size == 3
    expect mode_of("sale") == 0o700
    expect files_in("f") == before_swap
  })
}

test "a private folder stays private in a copy" with scenarios {
  with_fleet(() => {
    set_mode("f/aircraft/N1/left=E1", 0o700)
    set_mode("f/aircraft/N1/left=E1/scans", 0o700)
    _ = succeed("copy f N1 --on 2026-01-04 --to sale")
    expect is_private("sale/N1/left=E1") and is_private("sale/N1/left=E1/scans")
    expect not is_private("sale/N1") and records_in("sale") == sale_before_swap
  })
}

test "a group or others get no more in a copy if they can't read the original" with scenarios {
  with_fleet(() => {
    (original, of_file, of_folder) = each(
      (0o444, 0o666, 0o777),
      (0o740, 0o660, 0o770),
      (0o704, 0o606, 0o707),
      (0o731, 0o620, 0o731),
    )
    main_host().edit_disk(disk => { disk.default_umask = 0 })
    set_mode("f/aircraft/N1/log", original)
    set_mode("f/aircraft/N1/left=E1", original | 0o100)
    _ = succeed("copy f N1 --on 2026-01-04 --to sale")
    expect mode_of("sale/N1/log") == of_file
    expect mode_of("sale/N1/left=E1") == of_folder
  })
}

test "a copy of a private fleet is private" with scenarios {
  with_fleet(() => {
    set_mode("f", 0o700)
    _ = succeed("copy f N1 --on 2026-01-04 --to sale")
    expect mode_of("sale") == 0o700
  })
}

fn check_copy(sale: Str, aboard: Map<Holder, Text>, doubts: Set<Text>) {
  expect records_in(sale)
    == aboard.entry_list().flat_map(it => records_at(it.value, it.key.label())).sorted()
  expect folders_in(sale)
    == aboard.values().flat_map(it => [it, "{it}/scans", "{it}/scans/year=2024"]).sorted()

  rows = csv.rows(read_file("{sale}/manifest.csv") else "", ',')[1..]
  expect rows.filter(row => row[0] != "").map(row => row[0]) == aboard.values().sorted()[1..]
  expect Set.of(rows.filter(row => row[4] != "").map(row => row[1])) == doubts
}

// Gives every folder records, and then copies N1 as it stood on each day. If the fleet `is_behind`,
// its last batch is recorded, but the run was cut short before any folder moved.
fn check_copies(steps: [Step], seed: u64, is_behind: Bool) {
  lines = lines_of(steps) + [apu_fitting]
  all = ledger_of(lines)
  slow = Model.of(lines)
  var batches = shuffled_batches(lines, seed)
  if is_behind { _ = batches.pop() }
  _ = succeed("init f")
  add_with_records("f", batches, every_owner())
  if is_behind {
    for holder in without_folders(slow.holders()) {
      make_folder("f/{layout.new_folders}/{layout.new_name(holder)}")
    }

    write_file("f/reports.csv", reports.format(all.reports))
  }

  fleet_before = fleet_state()
  in_fleet = folders_in("f").filter(folder => not folder.starts_with("."))

  for date in 1..=9 {
    sale = "sale{date}"
    command = "copy f N1 --on {day(date)} --to {sale}"
    aboard = slow.folders_aboard("N1", replay.run(all, day(date)).assembly.slots)
    if aboard.any((holder, _) => not in_fleet.any(it => owner_of(it) == holder.label())) {
      expect is_behind and refusal(command).contains("has no folder")
    } else {
      var doubts = slow.doubts(Set.of(aboard.keys()), date)
      for (_, _, now) in left_behind(lines) {
        if aboard.has(:part(now)) { doubts.add(now) }
      }

      copied = run_command(command)
      expect copied.stderr == "" and copied.exit_code == if doubts.is_empty() { 0 } else { 1 }
      check_copy(sale, aboard, doubts)
    }
  }

  expect fleet_state() == fleet_before
}

test "a copy has all of its parts' records, and nobody else's" (
  steps: List<Step>,
  seed: u64,
  is_behind: Bool,
) with scenarios {
  with_machine(() => check_copies(steps, seed, is_behind))
}

test "a copy has just its parts' records in histories that are nearly right" with scenarios {
  with_machine(() => {
    seed = each(0..60)
    check_copies(nearly_right(seed), u64(seed), is_behind: seed % 3 == 0)
  })
}

test "a copy has just its parts' records in histories with many inspections" with scenarios {
  with_machine(() => {
    seed = each(0..36)
    check_copies(samples.much_inspected(seed), u64(seed), is_behind: seed % 5 == 1)
  })
}
