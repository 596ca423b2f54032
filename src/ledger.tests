import random
import ./samples { ledger_of }

fn entries_of(lines: [Text]) -> List<Text> {
  ledger_of(lines).entries().map(entry => {
    "{entry.report} {entry.event.part}{if entry.has_disputed_revision { "?" } else { "" }}"
  })
}

test "entries come in order of date" {
  expect entries_of(["9 fit A N1/a", "2 fit B N1/b"]) == ["R2 B", "R1 A"]
  expect entries_of([]).is_empty()
}

test "only the highest revision counts" {
  expect entries_of(["1 fit A N1/a", "R1.10 1 fit C N1/a", "R1.9 1 fit B N1/a"]) == ["R1 C"]
  expect entries_of(["1 fit A N1/a", "R1.2 cancel"]).is_empty()
  expect entries_of(["1 fit A N1/a", "R1.2 cancel", "R1.3 1 fit B N1/a"]) == ["R1 B"]
}

test "a revision is disputed only if it arrives with two different contents" {
  expect entries_of(["1 fit A N1/a", "R1.1 1 fit A N1/a"]) == ["R1 A"]
  expect entries_of(["1 fit A N1/a", "R1.1 1 fit B N1/a"]) == ["R1 A?", "R1 B?"]
  expect entries_of(["1 fit A N1/a", "R1.1 cancel"]) == ["R1 A?"]
  expect entries_of(["1 fit A N1/a", "R1.1 1 fit B N1/a", "R1.2 1 fit B N1/a"]) == ["R1 B"]
}

test "inspections are corrected, canceled and have disputed revisions like other reports" {
  inspections = ledger_of([
    "9 seen A N1/a", "2 empty N1/b", "2 fit C N1/c", "2 seen D loose", "2 seen E N1/e",
    "R3.2 2 seen C N1/c", "R4.2 cancel", "R5.1 2 fit E N1/e",
  ]).inspections()
  expect inspections.map(it => "{it.report}{if it.has_disputed_revision { "?" } else { "" }}")
    == ["R2", "R3", "R5?", "R1"]
}

test "the order of arrival leaves no trace" (arrivals: List<Report>, seed: u64) {
  var at_once = Ledger.new(), one_by_one = Ledger.new(), rng = random.new(seed)
  at_once.add(arrivals)
  var shuffled = arrivals + arrivals
  rng.shuffle(edit shuffled)
  for report in shuffled { one_by_one.add([report]) }
  expect one_by_one.reports == at_once.reports
}
