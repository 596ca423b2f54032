// Which folders are looked at, and which of them are taken for a part's.
import server/scenarios { main_host, run_command, write_file }
import ../machine {
  add_with_records, after_swap, files_in, folders_in, is_folder, move_in_fleet, records_in, refusal,
  sale_before_swap, shuffled_batches, succeed, with_fleet, write_reports,
}
import ../main { with_machine }
import ../model { Model }
import ../reports
import ../samples { Part, Step, apu_fitting, every_owner, lines_of, reports_of }

test "a folder that can't be read stops the moves, since a part may be in it" with scenarios {
  with_fleet(() => {
    main_host().edit_disk(disk => { disk.denied = ["f/aircraft/N1/left=E1/scans"] })
    expect refusal("add f swap.csv") == "f/aircraft/N1/left=E1/scans: access is denied"
  })
}

test "a read that fails is never taken for an empty folder" with scenarios {
  with_fleet(() => {
    calls = each(0..=100)
    main_host().edit_disk(disk => { disk.failing_calls = [calls] })
    ran = run_command("status f")
    expect ran.stdout == "" and ran.exit_code == if ran.stderr == "" { 0 } else { 2 }

    // So no call was left out.
    if calls == 100 {
      expect not main_host().edit_disk(disk => disk.failing_calls.is_empty())
    }
  })
}

test "hidden folders and lost+found at the fleet's top aren't looked at" with scenarios {
  with_fleet(() => {
    name = each(".snapshot", "lost+found")
    top = "f/{name}"
    write_file("{top}/aircraft/N1/left=E1/log", "an old e1")
    if each(false, true) {
      main_host().edit_disk(disk => { disk.denied = [top] })
    }

    _ = succeed("add f swap.csv")
    expect succeed("status f") == ""
    _ = succeed("copy f N1 --on 2026-01-04 --to sale")

    main_host().edit_disk(disk => { disk.denied = [] })
    expect files_in(top) == ["aircraft/N1/left=E1/log: an old e1"]
    expect files_in("f").filter(line => not line.ends_with("an old e1")) == after_swap
    expect records_in("sale") == sale_before_swap
  })
}

test "any other folder is looked at, even a hidden one further down" with scenarios {
  with_fleet(() => {
    folder = each("attic", "lost+found.old", "aircraft/N1/.old", "aircraft/N1/lost+found")
    write_file("f/{folder}/note", "kept")
    _ = succeed("copy f N1 --on 2026-01-04 --to sale")
    expect files_in("sale").any(line => line.ends_with("note: kept")) == folder.contains("N1")

    write_file("f/{folder}/pump=P/log", "another p")
    command = each("sync f", "status f", "copy f N1 --on 2026-01-04 --to second")
    expect refusal(command).contains("P has two folders")
  })
}

test "a new part doesn't take a folder of records that ends with its serial number" with scenarios {
  with_fleet(() => {
    write_file("f/aircraft/N1/left=E1/scans/year=2024/page", "e1")
    write_reports("more.csv", ["T1.1 5 fit 2024 N2/apu"])
    expect refusal("add f more.csv")
      == "aircraft/N1/left=E1/scans/year=2024 is named like the folder of the new part 2024. "
        + "If it is, move it to loose/2024, and if not, rename it"
  })
}

// What a folder of records may be called, by chance.
type LookAlike = year(Part) | serial(Part) | registration

// Before one of the batches, the APU gets a folder of records with a misleading name.
fn check_look_alike(steps: [Step], seed: u64, look_alike: LookAlike, when: u8) {
  name = match look_alike {
    :year(part) => "year={part.serial()}"
    :serial(part) => part.serial()
    :registration => "N2"
  }

  folder = "aircraft/N1/tail=APU/{name}"
  lines = lines_of(steps)
  batches = shuffled_batches(lines, seed)
  _ = succeed("init f")
  add_with_records("f", [reports_of([apu_fitting])], [])
  var arrived = List<Text>()
  for index, batch in batches {
    named_before = Model.of(arrived).holders()
    arrived += batch.map(report => samples.line_of(report))
    if index < Int(when) % batches.size {
      add_with_records("f", [copy batch], [])
      continue
    }

    write_file("f/{folder}/page", "apu")
    write_file("batch.csv", reports.format(batch))

    // Only a person can tell it from the folder of a part that's in use.
    named = named_before.union(Model.of(arrived).holders())
    is_ambiguous = look_alike is :year(part) and named.has(:part(part.serial()))
    if is_ambiguous {
      expect refusal("add f batch.csv").contains(folder)
    } else {
      expect run_command("add f batch.csv").exit_code != 2
    }

    expect files_in("f") == ["{folder}/page: apu"]
    if is_ambiguous { return }
  }
}

test "a folder of records stays with its part, whatever it's called" (
  steps: List<Step>,
  seed: u64,
  look_alike: LookAlike,
  when: u8,
) with scenarios {
  with_machine(() => check_look_alike(steps, seed, look_alike, when))
}

test "whichever folders are dragged elsewhere, sync puts every record back or changes nothing" (
  steps: List<Step>,
  drags: List<(u8, u8)>,
) with scenarios {
  with_machine(() => {
    lines = lines_of(steps) + [apu_fitting]
    _ = succeed("init f")
    add_with_records("f", [reports_of(lines)], every_owner())
    write_file("f/attic/note", "kept")
    in_order = files_in("f")
    aircraft = folders_in("f").filter(folder => folder is "aircraft/N1" | "aircraft/N2")

    for (which, destination) in drags {
      folders = folders_in("f").filter(folder => not folder.contains("scans"))
      movable = folders.filter(folder => not ["aircraft", "loose", "attic"].has(folder))
      from = movable[Int(which) % movable.size]
      to = "{folders[Int(destination) % folders.size]}/{from.cut_last('/').1 else ""}"
      if "{to}/".starts_with("{from}/") { continue }
      move_in_fleet(from, to)
    }

    if aircraft.any(folder => not is_folder("f/{folder}")) {
      _ = refusal("sync f")
    } else {
      expect run_command("sync f").exit_code != 2 and files_in("f") == in_order
    }
  })
}
