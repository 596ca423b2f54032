import random
import ./model { Fact, Model }
import ./samples { Step, day, ledger_of, lines_of, nearly_right, true_history }

// Lists the fitted parts, with a * on each one that's frozen.
fn standing(lines: [Text], last_day: Int = 31) -> Text {
  replay = run(ledger_of(lines), day(last_day))
  replay.assembly.slots
    .map((part, slot) => {
      mark = if replay.evidence.frozen.has(part) { "*" } else { "" }
      "{part}{mark} {slot.holder.label()}/{slot.position}"
    })
    .sorted()
    .join(", ")
}

test "a day's own reports count, and later ones don't" {
  lines: List<Text> = ["5 fit E N2/a", "2 fit E N1/a", "2 fit P E/p", "5 remove E N1/a"]
  expect standing(lines, 1) == ""
  expect standing(lines, each(2, 4)) == "E N1/a, P E/p"
  expect standing(lines, 5) == "E N2/a, P E/p"
}

test "a frozen part stays put, while the parts on it and around it move" {
  lines: List<Text> = [
    "1 fit E N1/a", "1 fit P E/p", "2 fit E N2/a", "3 remove E N1/a", "4 remove P E/p",
    "4 fit Q E/p", "4 fit P N1/b",
  ]
  expect standing(lines, 1) == "E N1/a, P E/p"
  expect standing(lines) == "E* N1/a, P N1/b, Q E/p"
}

test "neither of two parts gets a position that both claim from the same day" {
  expect standing(["1 fit A N1/a", "1 fit B N1/a"]) == ""
}

test "a frozen part that was taken off gives way to a sound fitting" {
  expect standing(["1 fit A N1/a", "2 fit A N2/a", "3 remove A N1/a", "4 fit B N1/a"]) == "B N1/a"
  expect standing(["1 fit A B/a", "2 fit A N2/a", "3 remove A B/a", "4 fit B A/a"]) == "B A/a"
}

test "a part that's seen goes there with its own parts, and any other goes loose with its own" {
  lines: List<Text> = ["1 fit E N1/a", "1 fit P E/p", "1 fit F N2/a", "1 fit Q F/p"]
  expect standing(lines + ["3 seen E N2/a"]) == "E N2/a, P E/p, Q F/p"
  expect standing(lines + ["3 seen E N2/a"], 2) == standing(lines)
  expect standing(lines + [each("3 seen E loose", "3 empty N1/a")]) == "F N2/a, P E/p, Q F/p"
  expect standing(lines + ["3 seen E N2/a", "3 seen F N1/a"]) == "E N2/a, F N1/a, P E/p, Q F/p"
  expect standing(lines + ["3 seen E P/e", "3 seen P N1/a"]) == "E P/e, F N2/a, P N1/a, Q F/p"
}

test "a part that's seen thaws, but not its own parts, or one that it displaces" {
  lines: List<Text> = [
    "1 fit A N1/a", "1 fit P B/p", "2 fit B N1/a", "2 remove P N2/p", "3 seen B N1/a",
  ]
  expect standing(lines, 2) == "A* N1/a, P* B/p"
  expect standing(lines) == "B N1/a, P* B/p"
  expect run(ledger_of(lines), none).evidence.frozen.keys().sorted() == ["A", "P"]
}

test "later reports carry on from an inspection, and can freeze the part again" {
  lines: List<Text> = ["1 fit A N1/a", "2 fit A N2/a", "3 seen A N1/b"]
  expect standing(lines + ["4 remove A N1/b", "4 fit A N2/b", "4 fit B N2/a"]) == "A N2/b, B N2/a"
  expect standing(lines + [each("4 remove A N1/a", "4 fit A N2/a")]) == "A* N1/b"
  expect "{run(ledger_of(lines + ["4 fit A N2/a"]), none).evidence.frozen["A"]}".ends_with(
    "but R3 has had it at b on aircraft N1 since 2026-01-03"
  )
}

test "an inspection clears its position of frozen parts, and of the reports that put them there" {
  expect standing(["1 fit A N1/a", "2 fit A N2/a", "3 remove A N1/a", "4 empty N1/a"]) == ""
  expect standing(["1 fit A N1/a", "2 fit A N2/a", "3 empty N2/a", "4 fit B N2/a"])
    == "A* N1/a, B N2/a"
}

test "a frozen part that was taken off gives way to one that's seen on it" {
  expect standing(["1 fit A B/a", "2 fit A N2/a", "3 remove A B/a", "4 seen B A/a"]) == "B A/a"
}

test "a disputed inspection settles nothing, and keeps its parts where they were the day before" {
  expect standing(["1 fit A N1/a", "2 seen B N1/a", "2 empty N1/a"]) == "A* N1/a"
  expect standing(["1 fit A N1/a", "2 remove A N1/a", "2 fit A N2/a", "2 empty N2/a"]) == "A* N1/a"
}

fn check_against_model(lines: [Text]) {
  all = ledger_of(lines)
  slow = Model.of(lines)
  var before = Map<Serial, Slot>()
  for date in 1..=9 {
    replay = run(all, day(date))
    slots = replay.assembly.slots
    frozen = slow.frozen_after(date)
    expect Set.of(replay.evidence.frozen.keys()) == frozen

    for finding in slow.undisputed_on(date) {
      if finding.part is some(part) {
        expect slots.get(part) == finding.slot and not frozen.has(part)
      }

      if finding.slot is some(slot) { expect replay.assembly.occupants.get(slot) == finding.part }
    }

    for part in Set.of(slow.facts.map(fact => fact.part) + slots.keys()) {
      if not frozen.has(part) {
        reported = slow.facts_after(date).first_where(fact => fact.part == part)
        expect slots.get(part) == reported?.slot
      } else if slots.get(part) != before.get(part) {
        // Unless its place is inspected, a frozen part only ever gives way, after its removal, to a
        // part that's fitted that day, or to one that it was inside and that's seen inside it.
        slot = before.get(part) else panic("a frozen part was fitted")
        expect not slots.has(part) and not slow.holds_after(Fact { part, slot }, date)
        is_seen_inside = slow.undisputed_on(date).any(finding => {
          finding.part is some(seen)
            and slot.holder is :part(_)
            and replay.assembly.enclosing(:part(seen)).has(part)
        })

        if slow.is_inspected(slot, date) or is_seen_inside { continue }
        expect slow.events.any(event => {
          event.date == day(date)
            and event.action is :fit
            and not frozen.has(event.part)
            and (event.slot == slot or event.slot.holder is :part(_))
        })
      }
    }

    before = slots
  }
}

test "the same parts freeze as in a slow model, and the rest follow their reports" (
  steps: List<Step>,
) {
  check_against_model(lines_of(steps))
}

test "the model agrees on histories that are nearly right" {
  check_against_model(lines_of(nearly_right(each(0..300))))
}

test "the model agrees on histories with many inspections" {
  check_against_model(lines_of(samples.much_inspected(each(0..600))))
}

// The proofs would pass if every part froze, so this checks the other side, without the model.
test "the reports of what really happened freeze nothing" {
  history = true_history(each(0..200))
  replay = run(ledger_of(history.lines), none)
  expect replay.evidence.frozen.is_empty() and replay.assembly.slots == history.slots
}

test "the model agrees on a larger fleet, with long rings" {
  seed = each(0..200)
  var lines = true_history(seed).lines, rng = random.new(u64(seed))
  position = if seed % 2 == 0 { "a" } else { "spare" }
  for _ in 0..=seed % 4 {
    lines.push("{rng.below(9) + 1} fit P{rng.below(12)} P{rng.below(12)}/{position}")
  }

  check_against_model(lines)
}

test "the model agrees on a larger fleet, with inspections that make and break long rings" {
  seed = each(0..200)
  var lines = true_history(seed).lines, rng = random.new(u64(seed))
  for _ in 0..=seed % 10 {
    lines.push(
      "{seed % 9 + 1} seen P{rng.below(12)} P{rng.below(12)}/{["a", "spare"][rng.below(2)]}"
    )
  }

  check_against_model(lines)
}

// This doesn't use the model. The earlier reports may say anything, and arrive after the
// inspection.
test "a part is where an inspection saw it, whatever the earlier reports say" (
  steps: List<Step>,
  part: samples.Part,
) {
  place = each("N1/left", "N2/left", "SPARE/mount", "loose")
  var all = ledger_of(["I.1 10 seen {part.serial()} {place}"])
  all.add(samples.reports_of(lines_of(steps)))
  replay = run(all, day(10))
  expect not replay.evidence.frozen.has(part.serial())
  expect replay.assembly.slots.get(part.serial())
    == if place == "loose" { none } else { samples.slot(place) }
}

test "a report dated in the future takes effect at once" {
  var report = samples.reports_of(["1 fit A N1/a"])[0], all = Ledger.new()
  if edit report.content is :event(event) {
    event.date = time.Date { year: 9999, month: 12, day: 31 }
  }

  all.add([report])
  expect run(all, none).assembly.slots.has("A")
}
