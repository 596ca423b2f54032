// A folder that has no reports.csv, and may be a fleet that has lost it.
import server/scenarios { main_host, remove_file, run_command, write_file }
import ../machine {
  add_with_records, commands_on_fleet, fleet_state, move_by_hand, refusal, shuffled_batches,
  succeed, with_fleet, write_reports,
}
import ../main { with_machine }
import ../samples { Step, apu_fitting, every_owner, lines_of }

test "a folder that isn't a fleet is refused" with scenarios {
  with_fleet(() => {
    expect refusal("sync f/loose") == "f/loose has no reports.csv, so it isn't a fleet (see init)"
    expect refusal("sync g") == "g: no such file or folder"
  })
}

fn lost_reports_message(folder: Str) -> Text {
  "f has no reports.csv, but has the part's folder {folder}. Put reports.csv back"
}

test "a fleet that has lost its reports.csv is told to put it back, and init refuses it"
    with scenarios {
  with_machine(() => {
    write_file("f/aircraft/N2/left=E1/log.txt", "overhauled")
    write_file("f/loose/part=P1/tag.txt", "serviceable")
    write_reports("swap.csv", ["1 fit A N2/apu"])
    command = each(["init f", "sync f --create-missing", "refile f E1 E7"] + commands_on_fleet)
    expect refusal(command) == lost_reports_message("aircraft/N2/left=E1")
  })
}

test "records that are waiting to be brought in don't stop init" with scenarios {
  with_machine(() => {
    write_file("f/aircraft/N1/manuals/airframe.txt", "airframe")
    write_file("f/loose/E1/year=2024/log.txt", "overhauled")
    expect succeed("init f") == "" and succeed("status f") == ""
  })
}

test "only a folder with = in its name, in loose/ or in an aircraft's, stops init" with scenarios {
  with_machine(() => {
    (paths, first) = each(
      ("loose/part=B/log loose/=/log", "loose/="),
      ("aircraft/N1/year=2024/log loose/part=A/log", "aircraft/N1/year=2024"),
      ("aircraft/N1/a=A/log aircraft/N1-B/z=Z/log aircraft/N10/a=B/log", "aircraft/N1-B/z=Z"),
      ("loose/a=file aircraft/N1/a=file aircraft/a=file", ""),
      ("aircraft/a=A/log aircraft/N1/scans/a=A/log attic/a=A/log a=A/log", ""),
    )
    for path in paths.words() { write_file("f/{path}", "kept") }
    if first == "" {
      expect refusal("status f") == "f has no reports.csv, so it isn't a fleet (see init)"
      expect succeed("init f") == ""
    } else {
      expect refusal(each("status f", "init f")) == lost_reports_message(first)
    }
  })
}

test "a read that fails never lets init hide a lost reports.csv" with scenarios {
  with_machine(() => {
    write_file("f/{each("aircraft/N1/left=E1", "loose/part=E1")}/log", "e1")
    calls = each(0..=40)
    main_host().edit_disk(disk => { disk.failing_calls = [calls] })
    _ = refusal("init f")
    unmet = main_host().edit_disk(disk => replace(edit disk.failing_calls, []))
    expect calls < 40 or not unmet.is_empty()  // So no call was left out.
  })
}

// This doesn't use the rule for which folders show that a fleet has lost its reports. It ends with
// the way to start again that README.md gives.
test "no command makes a fleet that has lost its reports look in order, until they're back" (
  steps: List<Step>,
  seed: u64,
) with scenarios {
  with_machine(() => {
    lines = lines_of(steps) + [apu_fitting]
    _ = succeed("init f")
    add_with_records("f", shuffled_batches(lines, seed), every_owner())
    write_reports("swap.csv", lines)
    (before, in_order) = (fleet_state(), run_command("status f"))
    remove_file("f/reports.csv")
    for command in ["init f", "sync f --create-missing", "refile f A B"] + commands_on_fleet {
      expect not refusal(command).contains("init")
    }

    _ = succeed("init spare")
    expect run_command("add spare swap.csv").stderr == ""
    move_by_hand("spare/reports.csv", "f/reports.csv")
    expect run_command("status f") == in_order and fleet_state() == before
  })
}
