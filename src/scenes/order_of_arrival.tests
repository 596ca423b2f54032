// The same reports give the same tree, in whatever order they arrive.
import server/scenarios { read_file, run_command, write_file }
import ../machine {
  add_with_records, files_in, folders_in, records_at, shuffled_batches, succeed, write_records,
}
import ../main { with_machine }
import ../model { Model }
import ../replay
import ../samples { Part, Step, ledger_of, lines_of, nearly_right, reports_of }

// Runs a history on two fleets, in order and shuffled. The `brought` parts have records from the
// start, and the others that the reports end up naming get theirs on the way.
fn check_order_of_arrival(steps: [Step], seed: u64, brought: Set<Part>) {
  lines = lines_of(steps)
  named = Model.of(lines).holders()
  serials = brought.map(part => part.serial())
  owners = named.map(holder => "{holder.label()}").filter(owner => not serials.has(owner))
  for fleet in ["a", "b"] {
    _ = succeed("init {fleet}")
    write_file("{fleet}/aircraft/N1/left=UNREPORTED/log", "unreported")
    for serial in serials { write_records("{fleet}/loose/{serial}", serial) }
  }

  add_with_records("a", [reports_of(lines)], owners)
  add_with_records("b", shuffled_batches(lines, seed), owners)
  expect read_file("a/reports.csv") == read_file("b/reports.csv")
  expect folders_in("a") == folders_in("b") and files_in("a") == files_in("b")
  expect run_command("status a") == run_command("status b")

  // No record has gone, and each is in the folder that the replay gives its owner.
  records = files_in("b")
  expect records.size == 2 * (owners.size + serials.size) + 1
  slots = replay.run(ledger_of(lines), none).assembly.slots
  for holder in named {
    expect records_at(model.folder_of(holder, slots), holder.label()).all(it => records.has(it))
  }
}

test "the same reports give the same tree in any order, with each record in the same place" (
  steps: List<Step>,
  seed: u64,
  brought: Set<Part>,
) with scenarios {
  with_machine(() => check_order_of_arrival(steps, seed, brought))
}

test "the order of arrival doesn't matter in histories that are nearly right" with scenarios {
  with_machine(() => {
    seed = each(0..100)
    check_order_of_arrival(nearly_right(seed), u64(seed), Set.of(Part.all[..seed % 5]))
  })
}

test "the order of arrival doesn't matter in histories with many inspections" with scenarios {
  with_machine(() => {
    seed = each(0..60)
    check_order_of_arrival(samples.much_inspected(seed), u64(seed), Set.of(Part.all[..seed % 5]))
  })
}
