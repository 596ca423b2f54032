import random
import ./manifest
import ./model { Model }
import ./samples { Step, day, ledger_of, lines_of, nearly_right, numbered }

// A copy of N1, and the parts that it flags.
pub data Sold { sale: Sale, doubts: List<(Serial, Text)> }

// Nothing is left behind, unless the test says so.
pub fn sell(ledger: Ledger, date: Int, left: LeftBehind = LeftBehind {}) -> Sold {
  sale = Sale.of(ledger, "N1", day(date))
  doubts = find(sale, ledger, left)
  Sold { sale, doubts }
}

pub fn Sold.manifest(self) -> Text { manifest.text(@sale, @doubts) }

// Lists the parts in doubt on N1, with a + on each one that's in the copy.
fn doubts_on(date: Int, lines: [Text]) -> Text {
  sold = sell(ledger_of(lines), date)
  sold.doubts
    .map(((part, _)) => if sold.sale.paths.has(:part(part)) { "{part}+" } else { part })
    .join(" ")
}

test "another aircraft's contradictions cast no doubt" {
  expect doubts_on(9, ["1 fit A N1/a", "1 fit B N2/a", "2 fit C N2/a", "3 remove D N2/b"]) == ""
}

test "a later contradiction casts doubt only if a lost report could change the day" {
  expect doubts_on(3, ["1 fit A N1/a", "5 fit B N1/a"]) == "A+"
  expect doubts_on(3, ["1 fit A N1/a", "5 fit A N2/a"]) == "A+"
  expect doubts_on(3, ["5 remove A N1/a"]) == "A"
  expect doubts_on(3, ["2 remove A N1/a"]) == ""
  expect doubts_on(3, ["4 fit A N1/a", "5 fit B N1/a"]) == ""
  expect doubts_on(3, ["1 fit A N1/a", "4 remove A N1/a", "5 remove A N2/a"]) == ""
}

test "a lost removal casts doubt, even if the part is removed again later" {
  expect doubts_on(3, ["1 fit A N1/a", "5 fit A N1/a", "8 remove A N1/a"]) == "A+"
  expect doubts_on(3, ["1 fit A N1/a", "5 fit B N1/a", "8 remove A N1/a"]) == "A+"
}

test "a lost fitting casts doubt, whatever else is wrong with the part" {
  expect doubts_on(3, ["1 fit A N2/a", "5 remove A N1/a"]) == "A"
  expect doubts_on(3, ["1 remove A N2/a", "5 remove A N1/a"]) == "A"
  expect doubts_on(3, ["5 remove A N2/a", "5 remove A N1/a"]) == "A"
  expect doubts_on(3, ["5 remove A N1/a", "R1.1 6 remove A N1/a"]) == "A"

  // The reason that's given is the one that concerns this aircraft.
  sold = sell(ledger_of(["1 remove A N2/a", "5 remove A N1/a"]), 3)
  expect sold.doubts[0].1.starts_with("R2 removes A from a on aircraft N1")
}

test "a fitting and a removal on one day don't show where the part was before" {
  expect doubts_on(3, ["1 fit A N1/a", "4 fit A N1/a", "4 remove A N1/a", "5 fit A N2/a"]) == "A+"
  expect doubts_on(3, ["4 fit A N1/a", "4 remove A N1/a", "5 remove A N1/a"]) == "A"
}

test "a lost fitting casts no doubt on the days before the part was last reported" {
  expect doubts_on(3, ["4 fit A N2/a", "5 remove A N2/a", "6 remove A N1/a"]) == ""
}

test "a later report that was canceled or corrected casts no doubt, and lifts none" {
  withdrawal = each("R2.2 cancel", "R2.2 4 fit B N2/b")
  expect doubts_on(3, ["1 remove A N2/a", "4 remove A N1/a", withdrawal]) == ""
  expect doubts_on(3, ["5 remove A N1/a", "4 fit A N2/a", withdrawal]) == "A"
}

test "a removal that has also arrived with other contents casts doubt on the part that it took off" {
  lines: List<Text> = ["2 fit A N1/a", "2 remove A N1/a", "R2.1 cancel"]
  expect doubts_on(each(2, 9), lines) == "A"
  expect doubts_on(1, lines) == ""
}

// Lists the parts in doubt on N1, each with the report that its reason begins with.
fn reasons_on(date: Int, lines: [Text]) -> Text {
  sell(ledger_of(lines), date).doubts
    .map(((part, reason)) => "{part} {reason.cut(' ').0}")
    .join(", ")
}

test "a freeze casts doubt until the day that it ends, and the next one has its own reason" {
  lines: List<Text> = ["1 fit A N1/a", "3 fit A N2/a", "5 seen A N1/a"]
  expect reasons_on(each(1, 3, 4), lines) == "A R2"
  expect reasons_on(each(5, 6), lines) == ""

  twice = lines + ["7 fit A N2/b", "8 seen A N1/a"]
  expect List.filled_by(5, index => reasons_on(index + 4, twice))
    == ["A R2", "", "A R4", "A R4", ""]
}

test "a freeze that ends on the day that it began still casts doubt on earlier days" {
  expect reasons_on(3, ["1 fit A N1/a", "5 fit A N2/a", "5 seen A N2/a"]) == "A R2"
  expect reasons_on(3, ["5 remove A N1/a", "5 seen A loose"]) == "A R1"
}

test "a disputed inspection casts doubt on its part, until its part or its position is settled" {
  lines: List<Text> = ["1 fit A N1/a", "3 seen B N1/a", "3 seen C N1/a"]
  expect doubts_on(each(3, 9), lines) == "A+ B C"
  expect doubts_on(each(5, 9), lines + ["5 seen B loose"]) == "A+ C"
  expect doubts_on(9, lines + ["5 seen B loose", "6 remove B N2/a"]) == "A+ C"
  expect doubts_on(4, lines + ["5 seen B N1/a"]) == "A+ B C"
  expect doubts_on(each(5, 9), lines + [each("5 seen B N1/a", "5 empty N1/a")]) == ""
}

test "an inspection on the chosen day settles its part and its position, whatever comes later" {
  lines: List<Text> = ["1 fit A N1/a", "5 fit A N2/a", "5 remove B N1/a", "5 remove C N1/c"]
  expect doubts_on(3, lines + ["2 seen A N1/a"]) == "A+ B C"
  expect doubts_on(3, lines + ["3 seen A N1/a"]) == "C"
  expect doubts_on(3, lines + [each("3 seen C loose", "3 empty N1/c")]) == "A+ B"
  expect doubts_on(3, lines + ["3 seen A N1/a", "R5.1 cancel"]) == "A+ B C"
}

// A's records were left behind under another serial number.
fn left_for_a() -> LeftBehind {
  corrections.left_behind(ledger_of(["C.1 1 seen TYPO loose", "C.2 1 seen A loose"]), _ => true)
}

test "a part that's seen on the chosen day is still flagged if its records were left behind" {
  expect sell(ledger_of(["3 seen A N1/a"]), 3, left_for_a()).doubts
    == [("A", "C once named TYPO, and loose/part=TYPO isn't empty")]
}

test "a part aboard is flagged if an inspection takes it off before a removal does" {
  look = each("5 empty N1/a", "5 seen A loose", "5 seen A N2/a")
  expect reasons_on(3, ["1 fit A N1/a", look, "1 fit P A/p"]) == "A R2"
  expect reasons_on(3, ["1 fit A N1/a", look, "4 remove A N1/a", "4 fit A N1/a"]) == "A R2"
  expect reasons_on(3, ["1 fit A N1/a", look, "4 seen A N1/a"]) == "A R2"
  expect reasons_on(3, ["1 fit A N1/a", look, "6 remove A {each("N1/a", "N2/b")}"]) == "A R2"
  expect reasons_on(3, ["1 fit A N1/a", look, "{each(4, 5)} remove A N1/a"]) == ""
  expect reasons_on(3, ["1 fit A N1/a", look, "3 seen A N1/a"]) == ""
  expect reasons_on(3, ["4 fit A N1/a", look]) == ""
}

test "a part is flagged if its next report sees it aboard, where no report had it" {
  expect doubts_on(3, ["5 seen A N1/a"]) == "A"
  expect doubts_on(3, ["1 fit E N1/a", "1 fit A N2/a", "4 empty N2/a", "5 seen A E/p"]) == "A"
  expect reasons_on(3, ["5 seen A N1/a", "6 remove A N1/a", "7 remove A N2/a"]) == "A R1"
  expect doubts_on(3, [
    "5 seen A N1/a",
    each("1 fit A N1/a", "4 fit A N1/a", "5 fit A N1/a", "4 seen A loose", "3 empty N1/a"),
  ]) == ""
  expect doubts_on(3, ["1 fit A N2/a", "5 remove A N2/a", "5 seen A N1/a"]) == ""
}

test "a lost fitting casts no doubt on the days before the part was seen elsewhere" {
  expect doubts_on(3, ["4 seen A loose", "5 remove A N1/a"]) == ""
}

test "a later inspection that's disputed can raise a doubt, but can't lift one" {
  expect doubts_on(3, ["5 seen A N1/a", "5 seen B N1/a"]) == "A B"
  expect doubts_on(3, ["4 seen A loose", "4 seen A N2/a", "5 remove A N1/a"]) == "A"
  expect reasons_on(3, ["4 seen A loose", "4 seen A N2/a", "5 seen A N1/a"]) == "A R3"
  expect doubts_on(3, ["1 fit A N1/a", "5 empty N1/a", "R2.1 cancel"]) == "A+"
}

test "the earliest inspection is named, and then the first in text order" {
  lines: List<Text> = [
    "1 fit A N1/a",
    "I1.1 6 seen A loose",
    "I9.1 5 empty N1/a",
    "I10.1 5 seen A N1/b",
  ]
  expect reasons_on(3, lines) == "A I10"
  expect reasons_on(3, lines + ["H.1 5 empty N1/a"]) == "A H"

  expect sell(ledger_of(lines), 3, left_for_a()).doubts[0].1.starts_with("I10 shows")
}

fn check_doubts(steps: [Step]) {
  lines = lines_of(steps)
  all = ledger_of(lines)
  slow = Model.of(lines)
  for date in 1..=9 {
    sold = sell(all, date)
    expected = slow.doubts(Set.of(sold.sale.paths.keys()), date).keys().sorted()
    expect sold.doubts.map(((part, _)) => part) == expected
  }
}

test "the same parts are in doubt as in a slow model" (steps: List<Step>) { check_doubts(steps) }

test "the doubts agree with the model on histories that are nearly right" {
  check_doubts(nearly_right(each(0..300)))
}

test "the doubts agree with the model on histories with many inspections" {
  check_doubts(samples.much_inspected(each(0..600)))
}

fn sound_history(seed: Int) -> List<Text> {
  var lines = lines_of(nearly_right(seed).filter(step => step is not :stray(_, _, _, _)))
  while not Model.of(lines).frozen_after(9).is_empty() { _ = lines.pop() }
  lines
}

// From here on, the tests don't use the rule for what a copy flags, so they can't share a mistake
// in it. This one starts from what really happened, and asks what a buyer would get. A lost report
// that contradicts nothing is left out, since no program could know of it.
test "a copy that a lost report has made wrong never passes as sound" {
  lines = sound_history(each(0..300))
  truths = List.filled_by(9, index => sell(ledger_of(lines), index + 1))
  expect truths.all(truth => truth.doubts.is_empty())
  for lost in lines {
    known = ledger_of(lines.filter(line => line != lost))
    if replay.run(known, none).evidence.frozen.is_empty() { continue }
    for index, truth in truths {
      sold = sell(known, index + 1)
      expect sold.sale.paths == truth.sale.paths or not sold.doubts.is_empty()
    }
  }
}

// A report about any part and position of the history arrives with the number and revision of a
// true one, or of one that was canceled.
test "a copy that a disputed report has made wrong never passes as sound" {
  seed = each(0..60)
  lines = sound_history(seed) + ["X.1 cancel"]
  id = if seed % 2 == 0 or lines.size == 1 { "X" } else { "R{seed % (lines.size - 1) + 1}" }
  truths = List.filled_by(9, index => sell(ledger_of(lines), index + 1).sale.paths)
  for fact in Model.of(lines).facts {
    place = "{fact.slot.holder.label()}/{fact.slot.position}"
    for date in 1..=9 {
      for action in ["fit", "remove"] {
        known = ledger_of(lines + ["{id}.1 {date} {action} {fact.part} {place}"])
        for index, truth in truths {
          sold = sell(known, index + 1)
          expect sold.sale.paths == truth or not sold.doubts.is_empty()
        }
      }
    }
  }
}

// Every report is true, and all of them may have been sent in twice. So may a single one, unless
// work was repeated too: a fitting, a removal told twice and another fitting are just the reports
// of a part that was tried twice, so no program could tell.
test "however often parts move in a day, one that's in the wrong place is frozen and in doubt" {
  seed = each(0..1000)
  days = samples.busy_history(seed)
  var lines = copy days[2].lines
  if seed % 3 == 1 {
    lines += days[2].lines
  } else if seed % 3 == 2 and not lines.is_empty() and Set.of(lines).size == lines.size {
    lines.push(lines[seed / 3 % lines.size])
  }

  all = ledger_of(lines)
  for index, truth in days {
    sold = sell(all, index + 1)
    var aboard = Model.of(lines).folders_aboard("N1", truth.slots)
    aboard[:aircraft("N1")] = "N1"  // The model leaves it out if no report names it.
    expect sold.sale.paths == aboard or not sold.doubts.is_empty()

    frozen = sold.sale.then.evidence.frozen
    for part in ["A", "B", "C"] {
      expect frozen.has(part) or sold.sale.then.assembly.slots.get(part) == truth.slots.get(part)
    }

    expect frozen.is_empty() or Set.of(lines).size < lines.size
  }
}

// Returns the reports of a true history, and the copy of N1 that each of its days should give.
fn true_sales(seed: Int) -> (List<Text>, List<Sold>) {
  lines = numbered(samples.true_history(seed).lines)
  (lines, List.filled_by(9, index => sell(ledger_of(lines), index + 1)))
}

test "true inspections of a true history change no copy, and raise no doubt" {
  (lines, truths) = true_sales(each(0..40))
  var all = lines
  for index, truth in truths {
    all += samples.true_inspections(truth.sale.then.assembly.slots, index + 1)
  }

  known = ledger_of(all)
  for index, truth in truths {
    sold = sell(known, index + 1)
    expect sold.manifest() == truth.manifest() and sold.doubts.is_empty()
  }
}

test "however many earlier reports were lost, inspecting everything makes the copies right" {
  seed = each(0..200)
  (lines, truths) = true_sales(seed)
  var rng = random.new(u64(seed))
  date = seed % 9 + 1
  kept = lines.filter(line => (line.words().get(1)?.to_int() else 0) >= date or rng.below(3) > 0)
  inspections = samples.true_inspections(truths[date - 1].sale.then.assembly.slots, date)
  known = ledger_of(kept + inspections)
  for later in date..=9 {
    sold = sell(known, later)
    expect sold.sale.paths == truths[later - 1].sale.paths and sold.doubts.is_empty()
  }
}

test "true inspections never let a wrong copy pass as sound, if it was flagged without them" {
  seed = each(0..150)
  (lines, truths) = true_sales(seed)
  var rng = random.new(u64(seed))
  for _ in 0..4 {
    lost = lines[rng.below(lines.size)]
    kept = lines.filter(line => line != lost)
    var inspected = copy kept
    for index, truth in truths {
      inspected += samples.true_inspections(truth.sale.then.assembly.slots, index + 1)
        .filter(_ => rng.below(8) == 0)
    }

    for index, truth in truths {
      if sell(ledger_of(kept), index + 1).doubts.is_empty() { continue }
      sold = sell(ledger_of(inspected), index + 1)
      expect sold.sale.paths == truth.sale.paths or not sold.doubts.is_empty()
    }
  }
}
