import ./replay
import ./samples { ledger_of }

// Lists each frozen part with its reason.
fn reasons(lines: [Text]) -> List<Text> {
  replay.run(ledger_of(lines), none).evidence.frozen.map((part, why) => "{part}: {why}").sorted()
}

fn frozen_by(lines: [Text]) -> Text { reasons(lines).map(line => line.cut(':').0).join(" ") }

test "a clash freezes the parts that are named and those in the position, and names the pair" {
  (first, second, parts) = each(
    ("2 seen B N1/a", "2 seen C N1/a", "A B C"),
    ("2 seen B N1/a", "2 empty N1/a", "A B"),
    ("2 seen B N1/a", "2 seen B N1/b", "A B"),
    ("2 seen B N1/b", "2 seen B loose", "B"),
    ("2 fit B N1/b", "2 seen B loose", "B"),
    ("2 fit B N1/b", "2 seen B N1/a", "A B"),
    ("2 seen C N1/b", "2 fit B N1/b", "B C"),
    ("2 empty N1/b", "2 fit B N1/b", "B"),
    ("2 remove A N1/a", "2 seen A N1/a", "A"),
  )
  expect reasons(["1 fit A N1/a", "1 fit P A/p", first, second])
    == parts.words().map(part => "{part}: R3 and R4 disagree about 2026-01-02")
}

test "inspections that agree with the rest of their day freeze nothing" {
  day: List<Text> = each(
    ["2 seen B N1/a", "2 seen B N1/a", "2 seen B N1/a"],
    ["2 seen A loose", "2 seen B loose", "2 empty N1/a", "2 empty N1/b"],
    ["2 remove A N1/a", "2 fit B N1/a", "2 seen B N1/a", "2 seen A N2/a"],
    ["2 remove A N1/a", "2 fit A N1/a", "2 seen A N1/a"],
    ["2 remove A N1/a", "2 fit A N1/a", "2 empty N1/a"],
    ["2 fit B N1/b", "2 remove B N1/b", "2 seen B N1/b"],
    ["2 seen B N1/a", "3 seen C N1/a"],
  )
  expect frozen_by(["1 fit A N1/a"] + day) == ""
}

test "each part's reason is the first pair in text order that concerns it" {
  lines: List<Text> = [
    "1 fit A N1/a",
    "I9.1 2 seen B N1/a",
    "I8.1 2 seen C N1/a",
    "I10.1 2 seen D N1/a",
    "Z.1 2 fit E N2/a",
    "I7.1 2 seen E loose",
    "G.1 2 fit E N2/a",
  ]
  expect reasons(lines).map(line => line.cut_text(" disagree").0)
    == ["A: I10 and I8", "B: I10 and I9", "C: I10 and I8", "D: I10 and I8", "E: G and I7"]
}

test "a part that's already frozen keeps its reason" {
  expect reasons(["1 remove A N1/a", "2 seen A loose", "2 seen A N1/b"])[0].starts_with("A: R1 ")
}

test "an inspection whose revision has two contents is disputed" {
  lines: List<Text> = ["1 fit A N1/a", "I.1 2 seen B N1/a"]
  expect frozen_by(lines + ["I.1 2 seen C N1/a"]) == "A B C"
  expect reasons(lines + [each("I.1 cancel", "I.1 2 empty N1/a")]).all(line => {
    line.ends_with("but that revision of I has also arrived with other contents")
  })

  // It can still clash with another report, even one that agrees with its other version.
  expect reasons(lines + ["I.1 2 seen C N1/a", "J.1 2 seen C N1/a"])
    == ["A", "B", "C"].map(part => "{part}: I and J disagree about 2026-01-02")
}

test "a dispute doesn't freeze a part that an undisputed inspection sees that day" {
  expect frozen_by(["1 fit A N1/a", "2 seen B N1/a", "2 empty N1/a", "2 seen A loose"]) == "B"
  expect frozen_by(["I.1 2 seen B N1/a", "I.1 cancel", "2 seen B N1/a"]) == ""
}

test "an inspection that would put a part inside itself is disputed" {
  expect reasons(["1 fit B A/a", "2 seen A B/b"])
    == ["A: R2 finds A at b on B on 2026-01-02, but that has it inside itself"]
  expect frozen_by(["2 seen A A/a"]) == "A"
  expect frozen_by(["2 seen A B/a", "2 seen B A/a", "2 seen C A/c"]) == "A B"
}

test "another inspection of that day can break the ring, unless it's disputed" {
  lines: List<Text> = ["1 fit B A/a", "2 seen A B/b"]
  expect frozen_by(lines + [each("2 seen B loose", "2 empty A/a", "2 seen C A/a")]) == ""
  expect frozen_by(lines + ["2 seen B loose", "2 seen B N1/a"]) == "A B"
  expect frozen_by(lines + ["2 seen B C/a", "2 seen C B/c"]) == "A B C"
}
