import ./samples { ledger_of }

fn evidence_of(lines: [Text]) -> Evidence {
  var evidence = Evidence.new()
  entries = ledger_of(lines).entries()
  for day in entries.chunks_by(entry => entry.event.date) { evidence.add_day(day) }
  evidence
}

fn frozen_by(lines: [Text]) -> Text { evidence_of(lines).frozen.keys().sorted().join(" ") }

test "reports that can all be true freeze nothing" {
  // A swap, a trade of places, a trial, a part that goes back, and one event reported twice.
  expect frozen_by(["1 fit A N1/a", "2 fit B N1/a", "2 remove A N1/a"]) == ""
  expect frozen_by([
    "1 fit A N1/a", "1 fit B N1/b", "2 fit A N1/b", "2 fit B N1/a", "2 remove A N1/a",
    "2 remove B N1/b",
  ]) == ""
  expect frozen_by(["1 remove A N1/a", "1 fit B N1/a", "1 fit A N1/a"]) == ""
  expect frozen_by(["1 fit A N1/a", "2 fit A N1/a", "2 remove A N1/a", "3 remove A N1/a"]) == ""
  expect frozen_by(["1 fit A N1/a", "1 fit A N1/a"]) == ""
}

test "each kind of contradiction freezes its parts, and says why" {
  (line, parts, reason) = each(
    ("2 fit C N1/a", "A C", "R3 fits C to a on aircraft N1 on 2026-01-02, but R1 has had A there"),
    ("2 fit A N2/a", "A", "but R1 has had it at a on aircraft N1 since 2026-01-01"),
    ("2 fit A N1/a", "A", "but R1 has had it at a on aircraft N1 since 2026-01-01"),
    ("2 remove A N2/a", "A", "R3 removes A from a on aircraft N2 on 2026-01-02, but no report"),
    ("2 remove C N1/a", "A C", "but R1 has had A there since 2026-01-01"),
    ("R1.1 cancel", "A", "but that revision of R1 has also arrived with other contents"),
  )
  lines: List<Text> = ["1 fit A N1/a", "1 fit B A/b", line]
  expect frozen_by(lines) == parts
  expect "{evidence_of(lines).frozen["A"]}".contains(reason)
}

test "a part freezes if a day's reports may be of two jobs, or of one that was told twice" {
  refitted: List<Text> = ["1 fit A N1/a", "1 remove A N1/a", "1 fit A N1/a"]
  taken_off_again: List<Text> = [
    "1 fit A N1/a", "2 remove A N1/a", "2 fit A N1/a", "2 remove A N1/a",
  ]
  lines = each(refitted, taken_off_again)
  expect frozen_by(lines) == "A"
  expect "{evidence_of(lines).frozen["A"]}".ends_with("may be one event or several")

  // Canceling the repeat settles it, and so does canceling the two that undo each other.
  expect frozen_by(lines + ["R{lines.size}.2 cancel"]) == ""
  expect frozen_by(lines + ["R{lines.size}.2 cancel", "R{lines.size - 1}.2 cancel"]) == ""
}

test "a ring freezes the parts on it, and not those that hang from it" {
  expect frozen_by(["1 fit B A/a", "1 fit C B/a", "1 fit D C/b", "2 fit A C/a"]) == "A B C"
  expect frozen_by(["1 fit A A/a"]) == "A"
  expect frozen_by(["1 fit B A/a", "2 fit A B/a", "2 remove B A/a"]) == ""
}

test "a freeze doesn't spread to a position's later parts" {
  expect frozen_by(["1 fit A N1/a", "2 fit A N2/a", "3 remove A N1/a", "3 fit B N1/a"]) == "A"
}

test "a late report or a correction thaws the parts" {
  mend = each("2 remove A N1/a", "R2.2 3 fit B N1/b", "R1.2 cancel")
  expect frozen_by(["1 fit A N1/a", "3 fit B N1/a", mend]) == ""
}
