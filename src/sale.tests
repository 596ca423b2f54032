import ./samples { Day, Part, Step, day, ledger_of, lines_of }

// Lists the parts in doubt on N1, with a + on each one that's in the copy.
fn doubts_on(date: Int, lines: [Text]) -> Text {
  sale = Sale.of(ledger_of(lines), "N1", day(date))
  sale.doubts
    .map(((part, _)) => if sale.paths.has(:part(part)) { "{part}+" } else { part })
    .join(" ")
}

test "the manifest lists what's aboard, and what was left out in doubt" {
  all = ledger_of([
    "1 fit E N1/a", "2 fit P E/p", "3 fit Q E/p", "1 fit OTHER N2/a", "9 fit L N1/b",
  ])
  doubt = "R3 fits Q to p on E on 2026-01-03, but R2 has had P there since 2026-01-02"
  expect csv.rows(Sale.of(all, "N1", day(3)).manifest(), ',').map(row => row.join("|")) == [
    "folder|part|fitted|report|doubt",
    "N1/a=E|E|2026-01-01|R1|",
    "N1/a=E/p=P|P|2026-01-02|R2|{doubt}",
    "|Q|||{doubt}",
  ]
}

test "another aircraft's contradictions cast no doubt" {
  expect doubts_on(9, ["1 fit A N1/a", "1 fit B N2/a", "2 fit C N2/a", "3 remove D N2/b"]) == ""
}

test "a later contradiction casts doubt only if a lost report could change the day" {
  expect doubts_on(3, ["1 fit A N1/a", "5 fit B N1/a"]) == "A+"
  expect doubts_on(3, ["1 fit A N1/a", "5 fit A N2/a"]) == "A+"
  expect doubts_on(3, ["5 remove A N1/a"]) == "A"
  expect doubts_on(3, ["2 remove A N1/a"]) == ""
  expect doubts_on(3, ["4 fit A N1/a", "5 fit B N1/a"]) == ""
  expect doubts_on(3, ["1 fit A N1/a", "4 remove A N1/a", "5 remove A N2/a"]) == ""
}

test "a copy is arranged as the fleet's folders were when that day ended" (
  steps: List<Step>,
  date: Day,
) {
  all = ledger_of(lines_of(steps))
  paths = Sale.of(all, "N1", day(date)).paths
  then = replay.run(all, day(date)).assembly
  for part in Part.all {
    holder = Holder.part(part.serial())
    below = layout.path_of(then, holder).strip_prefix("aircraft/N1/").map(rest => "N1/{rest}")
    expect paths.get(holder) == below
  }
}
