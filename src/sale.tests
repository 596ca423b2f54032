import ./samples { Day, Part, Sight, Step, day, ledger_of, lines_of, nearly_right, numbered }

fn check_earlier_copies(steps: [Step], sights: [(Day, Sight)]) {
  lines = numbered(lines_of(steps))
  looks = lines_of(sights.map(((date, sight)) => Step.inspect(date, sight)))
  for date in 1..=8 {
    var with_later = copy lines
    for index, look in looks {
      if sights[index].0 > date { with_later.push("I{index / 2}.1 {look}") }
    }

    expect Sale.of(ledger_of(with_later), "N1", day(date)).paths
      == Sale.of(ledger_of(lines), "N1", day(date)).paths
  }
}

test "an inspection never changes which parts are in a copy of an earlier day" (
  steps: List<Step>,
  seed: u16,
  sights: List<(Day, Sight)>,
) {
  check_earlier_copies(steps, sights)
  check_earlier_copies(nearly_right(seed), sights)
}

test "a copy is arranged as the fleet's folders were when that day ended" (
  steps: List<Step>,
  date: Day,
) {
  all = ledger_of(lines_of(steps))
  paths = Sale.of(all, "N1", day(date)).paths
  then = replay.run(all, day(date)).assembly
  for part in Part.all {
    holder = Holder.part(part.serial())
    below = layout.path_of(then, holder).strip_prefix("aircraft/N1/").map(rest => "N1/{rest}")
    expect paths.get(holder) == below
  }
}
