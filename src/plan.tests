import random
import ./replay
import ./samples { ledger_of, lines_of }

fn plan_for(lines: [Text], folders: [Text]) -> List<Step> {
  all = ledger_of(lines)
  roster = Roster.of(all)
  steps(replay.run(all, none).assembly, roster, Survey.of(folders.sorted(), roster))
}

test "an engine's parts travel with it" {
  lines: List<Text> = ["1 fit E N1/a", "1 fit P E/p", "2 remove E N1/a", "2 fit E N2/b"]
  expect plan_for(lines, ["aircraft/N1", "aircraft/N1/a=E", "aircraft/N1/a=E/p=P"]) == [
    :move("aircraft/N1/a=E", "loose/part=E"),
    :create(:aircraft("N2"), "aircraft/N2"),
    :move("loose/part=E", "aircraft/N2/b=E"),
  ]
}

test "a name that was a mistake loses its empty folder" {
  expect plan_for(["1 fit X N1/a", "R1.2 1 fit E N1/a"], ["aircraft/N1", "aircraft/N1/a=X"]) == [
    :move("aircraft/N1/a=X", "loose/part=X"),
    :create(:part("E"), "aircraft/N1/a=E"),
    :remove_if_empty("loose/part=X"),
  ]
}

fn parent(path: Str) -> Str { path.cut_last('/').0 }

// Takes a step on a list of folders, and fails the test where a disk would refuse it.
fn take_step(edit folders: List<Text>, step: Step) {
  if step is :create(_, to) | :move(_, to) {
    expect not folders.has(to) and (folders.has(parent(to)) or not parent(to).contains("/"))
  }

  match step {
    :create(_, path) => folders.push(path)
    :move(from, to) => {
      expect folders.has(from) and not to.starts_with("{from}/")
      for edit path in folders {
        if path == from or path.starts_with("{from}/") { path = to + path[from.size..] }
      }
    }
    :remove_if_empty(path) => {
      expect folders.has(path) and not folders.any(other => parent(other) == path)
      folders.retain(other => other != path)
    }
  }

  parts = folders.filter(path => path.contains("="))
  expect Set.of(parts.map(path => path.cut_last('=').1 else "")).size == parts.size
  fitted = parts.filter(path => parent(path) != "loose")
  expect Set.of(fitted.map(path => path.cut_last('=').0)).size == fitted.size
}

test "every step keeps the rules, and runs that were cut short don't change the end" (
  history: List<samples.Step>,
  runs: List<(u8, u8)>,
) {
  lines = lines_of(history)
  var folders = List<Text>(), arrived = 0
  for (batch, steps_taken) in runs {
    arrived = min(arrived + batch % 8, lines.size)
    for step in plan_for(lines[..arrived], folders).first_items(steps_taken % 16) {
      take_step(edit folders, step)
    }
  }

  for step in plan_for(lines, folders) { take_step(edit folders, step) }

  all = ledger_of(lines)
  fleet = replay.run(all, none).assembly
  expect folders.sorted() == Roster.of(all).current.map(it => layout.path_of(fleet, it)).sorted()
  expect plan_for(lines, folders).is_empty()
}

fn check_rounds(lines: [Text], seed: u64) {
  var folders = List<Text>(), rng = random.new(seed)
  for count in [lines.size / 2, lines.size] {
    for round in rounds(plan_for(lines[..count], folders)) {
      var shuffled = copy round
      rng.shuffle(edit shuffled)
      for step in shuffled { take_step(edit folders, step) }
    }

    expect plan_for(lines[..count], folders).is_empty()
  }
}

test "the steps of a round keep the rules in any order" (history: List<samples.Step>, seed: u64) {
  check_rounds(lines_of(history), seed)
  check_rounds(samples.true_history(Int(seed % 1000)).lines, seed)
}

test "folders that were moved by hand are put back, and none is made anew" (
  history: List<samples.Step>,
  moves: List<(u8, u8)>,
) {
  lines = lines_of(history)
  var folders = List<Text>()
  for step in plan_for(lines, folders) { take_step(edit folders, step) }
  tidy_folders = folders.sorted()

  for index, (which, destination) in moves {
    parts = folders.filter(path => path.contains("="))
    if parts.is_empty() { break }
    from = parts[Int(which) % parts.size]
    outer = folders[Int(destination) % folders.size]
    if "{outer}/".starts_with("{from}/") { continue }
    serial = (from.cut_last('=').1 else "").lower_ascii()
    take_step(edit folders, :move(from, "{outer}/misplaced-{index}={serial}"))
  }

  for step in plan_for(lines, folders) {
    expect step is :move(_, _)
    take_step(edit folders, step)
  }

  expect folders.sorted() == tidy_folders
}
