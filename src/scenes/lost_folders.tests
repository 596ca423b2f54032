// A part or an aircraft whose folder has been renamed or deleted.
import server/scenarios { run_command, write_file }
import ../machine {
  add_with_records, commands_on_fleet, files_in, folders_in, move_by_hand, move_in_fleet,
  move_to_trash, owner_of, path_in, records_in, refusal, sale_before_swap, shuffled_batches,
  succeed, with_fleet, with_own_reports, without_folders, write_reports,
}
import ../main { with_machine }
import ../model { Model }
import ../names { Holder }
import ../reports
import ../samples { Step, apu_fitting, every_owner, lines_of, reports_of }

fn no_folder_message(name: Str) -> Text {
  "{name} has no folder. Put it back, or run sync --create-missing to give it an empty one"
}

test "a folder that was renamed stops everything until it's back" with scenarios {
  with_fleet(() => {
    (name, from, to) = each(
      ("E1", "aircraft/N1/left=E1", "aircraft/N1/left=E1 (old)"),
      ("E1", "aircraft/N1/left=E1", "aircraft/N1/engine"),
      ("aircraft N1", "aircraft/N1", "aircraft/N1 sold"),
    )
    move_in_fleet(from, to)
    command = each(commands_on_fleet)
    expect refusal(command) == no_folder_message(name)

    move_in_fleet(to, from)
    _ = succeed(command)
  })
}

test "an aircraft's folder that was moved by hand stops everything until it's back" with scenarios {
  with_fleet(() => {
    move_by_hand("f/aircraft/N1", "f/aircraft/N2/N1")
    command = each("sync f", "add f swap.csv", "status f", "copy f N2 --on 2026-01-04 --to sale")
    expect refusal(command)
      == "aircraft N1 has lost its folder, and aircraft/N2/N1 may be it. "
        + "If it is, move it to aircraft/N1, and if not, make that folder"

    move_by_hand("f/aircraft/N2/N1", "f/aircraft/N1")
    _ = succeed(command)
  })
}

test "every missing folder is named, even if an aircraft's may have strayed" with scenarios {
  with_fleet(() => {
    move_to_trash("f/aircraft/N1")
    expect refusal("status f")
      == "E1, P, aircraft N1 have no folders. "
        + "Put them back, or run sync --create-missing to give them empty ones"

    write_file("f/attic/N1/log", "n1")
    expect refusal(each("sync f", "sync f --create-missing"))
      == "aircraft N1 has lost its folder, and attic/N1 may be it. "
        + "If it is, move it to aircraft/N1, and if not, make that folder. "
        + "Also, E1, P have no folders. "
        + "Put them back, or run sync --create-missing to give them empty ones"
  })
}

test "a renamed folder isn't sold with an aircraft that its part has left" with scenarios {
  with_own_reports(["5 fit E1 N1/left", "6 remove E1 N1/left"], () => {
    write_file("f/aircraft/N1/{each("engine", "left=E1 (old)")}/log.txt", "engine")
    expect refusal(each("copy f N1 --on 2026-03-01 --to sale", "sync f")) == no_folder_message("E1")
  })
}

test "a part whose folder was lost stops any copy, until it's given a new one" with scenarios {
  with_fleet(() => {
    move_to_trash("f/aircraft/N1/left=E1/pump=P")
    expect refusal("copy f {each("N1", "N2")} --on 2026-01-04 --to sale") == no_folder_message("P")

    expect succeed("sync f --create-missing") == "create aircraft/N1/left=E1/pump=P\n"
    _ = succeed("copy f N1 --on 2026-01-04 --to sale")
    expect records_in("sale") == sale_before_swap[1..]
  })
}

test "sync makes a lost folder anew only when it's asked to" with scenarios {
  with_own_reports(["5 fit E1 N1/left"], () => {
    write_file("f/aircraft/N1 sold/airframe.txt", "airframe")
    write_file("f/aircraft/N1 sold/left=E1/log.txt", "engine")
    write_reports("move.csv", ["R3.1 6 remove E1 N1/left", "R4.1 7 fit E1 N2/left"])
    _ = refusal("add f move.csv")
    expect succeed("sync f --create-missing")
      == "move aircraft/N1 sold/left=E1 -> loose/part=E1\n"
        + "create aircraft/N1\n"
        + "move loose/part=E1 -> aircraft/N1/left=E1\n"
  })
}

test "a folder can be renamed ahead of the correction of its name" with scenarios {
  with_own_reports(["5 fit E1 N1/left"], () => {
    (folder, correction) =
      each(("N1/left=E7", "R1.2 5 fit E7 N1/left"), ("N7/left=E1", "R1.2 5 fit E1 N7/left"))
    write_file("f/aircraft/{folder}/log.txt", "engine")
    write_reports("fix.csv", [correction])
    expect succeed("add f fix.csv") == ""
    expect files_in("f") == ["aircraft/{folder}/log.txt: engine"]
  })
}

test "a correction doesn't excuse a lost folder that the reports still need" with scenarios {
  with_fleet(() => {
    move_to_trash("f/aircraft/N2/left=E2")
    write_reports(
      "fix.csv",
      each(["R3.2 2 fit E2 N2/left", "X.1 cancel"], ["R3.2 cancel", "X.1 1 fit E2 N2/left"]),
    )
    expect refusal("add f fix.csv") == no_folder_message("E2")
  })
}

// How a folder comes to be missing.
type Loss = suffix | new_name | deletion

// Whether a refusal says that these have lost their folders, and names no others.
fn names_as_lost(message: Str, lost: Set<Holder>) -> Bool {
  words = Set.of(message.replace(",", " ").words().map(word => "{word}"))
  owners = Set.of(lost.map(holder => "{holder.label()}"))
  message.contains("--create-missing")
    and words.has_all(owners)
    and every_owner().all(owner => words.has(owner) == owners.has(owner))
}

// Folders go missing before the last batch, which may correct or cancel the reports that name them.
fn check_losses(steps: [Step], seed: u64, losses: [(u8, Loss)]) {
  lines = lines_of(steps) + [apu_fitting]
  batches = [reports_of([apu_fitting])] + shuffled_batches(lines, seed)
  earlier = batches[..batches.size - 1]
  _ = succeed("init f")
  add_with_records("f", earlier, every_owner())
  write_file("last.csv", reports.format(batches[earlier.size]))
  for index, (which, loss) in losses {
    owned = folders_in("f").filter(it => owner_of(it) is some(owner) and every_owner().has(owner))
    if owned.is_empty() { break }
    from = "f/{owned[Int(which) % owned.size]}"
    to = match loss {
      :suffix => "{from}-old"
      :new_name => "{from.cut_last('/').0}/folder{index}"
      :deletion => "trash{index}"
    }

    move_by_hand(path_in(".", from), path_in(".", to))
  }

  recorded = Model.of(earlier.flat_map(batch => batch.map(it => samples.line_of(it)))).holders()
  lost = without_folders(recorded)
  if not lost.is_empty() {
    for command in commands_on_fleet[..3] { expect names_as_lost(refusal(command), lost) }
  }

  named = Model.of(lines).holders()
  if named.has_any(lost) {
    expect names_as_lost(refusal("add f last.csv"), named.intersection(lost))
    expect run_command("sync f --create-missing").stderr == ""
    expect without_folders(recorded).is_empty()
  }

  expect run_command("add f last.csv").stderr == "" and without_folders(named).is_empty()
}

test "whichever folders go missing, each is named, and none is made anew unasked" (
  steps: List<Step>,
  seed: u64,
  losses: List<(u8, Loss)>,
) with scenarios {
  with_machine(() => check_losses(steps, seed, losses))
}
