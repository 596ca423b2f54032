import random
import ./model { Fact, Model }
import ./samples { Step, day, ledger_of, lines_of, nearly_right, true_history }

// Lists the fitted parts, with a * on each one that's frozen.
fn standing(lines: [Text], last_day: Int = 31) -> Text {
  replay = run(ledger_of(lines), day(last_day))
  replay.assembly.slots
    .map((part, slot) => {
      mark = if replay.evidence.frozen.has(part) { "*" } else { "" }
      "{part}{mark} {slot.holder.label()}/{slot.position}"
    })
    .sorted()
    .join(", ")
}

test "a day's own reports count, and later ones don't" {
  lines: List<Text> = ["5 fit E N2/a", "2 fit E N1/a", "2 fit P E/p", "5 remove E N1/a"]
  expect standing(lines, 1) == ""
  expect standing(lines, each(2, 4)) == "E N1/a, P E/p"
  expect standing(lines, 5) == "E N2/a, P E/p"
}

test "a frozen part stays put, while the parts on it and around it move" {
  lines: List<Text> = [
    "1 fit E N1/a", "1 fit P E/p", "2 fit E N2/a", "3 remove E N1/a", "4 remove P E/p",
    "4 fit Q E/p", "4 fit P N1/b",
  ]
  expect standing(lines, 1) == "E N1/a, P E/p"
  expect standing(lines) == "E* N1/a, P N1/b, Q E/p"
}

test "neither of two parts gets a position that both claim from the same day" {
  expect standing(["1 fit A N1/a", "1 fit B N1/a"]) == ""
}

test "a frozen part that was taken off gives way to a sound fitting" {
  expect standing(["1 fit A N1/a", "2 fit A N2/a", "3 remove A N1/a", "4 fit B N1/a"]) == "B N1/a"
  expect standing(["1 fit A B/a", "2 fit A N2/a", "3 remove A B/a", "4 fit B A/a"]) == "B A/a"
}

fn check_against_model(lines: [Text]) {
  all = ledger_of(lines)
  slow = Model.of(lines)
  var before = Map<Serial, Slot>()
  for date in 1..=9 {
    replay = run(all, day(date))
    slots = replay.assembly.slots
    frozen = slow.frozen_after(date)
    expect Set.of(replay.evidence.frozen.keys()) == frozen

    for part in Set.of(slow.facts.map(fact => fact.part) + slots.keys()) {
      if not frozen.has(part) {
        reported = slow.facts_after(date).first_where(fact => fact.part == part)
        expect slots.get(part) == reported?.slot
      } else if slots.get(part) != before.get(part) {
        // A frozen part only ever gives way, after its removal, to a part that's fitted that day.
        slot = before.get(part) else panic("a frozen part was fitted")
        expect not slots.has(part) and not slow.holds_after(Fact { part, slot }, date)
        expect slow.events.any(event => {
          event.date == day(date)
            and event.action is :fit
            and not frozen.has(event.part)
            and (event.slot == slot or event.slot.holder is :part(_))
        })
      }
    }

    before = slots
  }
}

test "the same parts freeze as in a slow model, and the rest follow their reports" (
  steps: List<Step>,
) {
  check_against_model(lines_of(steps))
}

test "the model agrees on histories that are nearly right" {
  check_against_model(lines_of(nearly_right(each(0..300))))
}

// The proofs would pass if every part froze, so this checks the other side, without the model.
test "the reports of what really happened freeze nothing" {
  history = true_history(each(0..200))
  replay = run(ledger_of(history.lines), none)
  expect replay.evidence.frozen.is_empty() and replay.assembly.slots == history.slots
}

test "the model agrees on a larger fleet, with long rings" {
  seed = each(0..200)
  var lines = true_history(seed).lines, rng = random.new(u64(seed))
  position = if seed % 2 == 0 { "a" } else { "spare" }
  for _ in 0..=seed % 4 {
    lines.push("{rng.below(9) + 1} fit P{rng.below(12)} P{rng.below(12)}/{position}")
  }

  check_against_model(lines)
}

test "a report dated in the future takes effect at once" {
  var report = samples.reports_of(["1 fit A N1/a"])[0], all = Ledger.new()
  if edit report.content is :event(event) {
    event.date = time.Date { year: 9999, month: 12, day: 31 }
  }

  all.add([report])
  expect run(all, none).assembly.slots.has("A")
}
