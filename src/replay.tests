import random
import ./names { Holder }
import ./reports { Action, Event }
import ./samples { Part, Step, day, ledger_of, lines_of, reports_of }

// Lists the fitted parts, with a * on each one that's frozen.
fn standing(lines: [Text], last_day: Int = 31) -> Text {
  replay = run(ledger_of(lines), day(last_day))
  replay.assembly.slots
    .map((part, slot) => {
      mark = if replay.evidence.frozen.has(part) { "*" } else { "" }
      "{part}{mark} {slot.holder.label()}/{slot.position}"
    })
    .sorted()
    .join(", ")
}

test "a day's own reports count, and later ones don't" {
  lines: List<Text> = ["5 fit E N2/a", "2 fit E N1/a", "2 fit P E/p", "5 remove E N1/a"]
  expect standing(lines, 1) == ""
  expect standing(lines, each(2, 4)) == "E N1/a, P E/p"
  expect standing(lines, 5) == "E N2/a, P E/p"
}

test "a frozen part stays put, while the parts on it and around it move" {
  lines: List<Text> = [
    "1 fit E N1/a", "1 fit P E/p", "2 fit E N2/a", "3 remove E N1/a", "4 remove P E/p",
    "4 fit Q E/p", "4 fit P N1/b",
  ]
  expect standing(lines, 1) == "E N1/a, P E/p"
  expect standing(lines) == "E* N1/a, P N1/b, Q E/p"
}

test "neither of two parts gets a position that both claim from the same day" {
  expect standing(["1 fit A N1/a", "1 fit B N1/a"]) == ""
}

test "a frozen part that was taken off gives way to a sound fitting" {
  expect standing(["1 fit A N1/a", "2 fit A N2/a", "3 remove A N1/a", "4 fit B N1/a"]) == "B N1/a"
  expect standing(["1 fit A B/a", "2 fit A N2/a", "3 remove A B/a", "4 fit B A/a"]) == "B A/a"
}

// The model compares every report with every other, and keeps nothing from day to day.
data Fact { part: Serial, slot: Slot }

fn is_reported(events: [Event], fact: Fact, action: Action, date: Int) -> Bool {
  events.has(Event { date: day(date), part: fact.part, slot: fact.slot, action })
}

fn holds_after(events: [Event], fact: Fact, date: Int) -> Bool {
  if date == 0 { return false }
  fitted = is_reported(events, fact, :fit, date)
  if fitted == is_reported(events, fact, :remove, date) {
    holds_after(events, fact, date - 1)
  } else {
    fitted
  }
}

fn is_inside(facts: [Fact], inner: Holder, outer: Serial, steps: Int = 4) -> Bool {
  inner == Holder.part(outer)
    or steps > 0 and facts.any(fact => {
      inner == Holder.part(fact.part) and is_inside(facts, fact.slot.holder, outer, steps - 1)
    })
}

// Returns the parts involved, if `fact` can't be true at the same time as all the others.
fn parts_at_odds(fact: Fact, others: [Fact]) -> List<Serial> {
  var parts = List<Serial>()
  for other in others {
    if (other.part == fact.part) != (other.slot == fact.slot) { parts += [fact.part, other.part] }
  }

  if is_inside(others, fact.slot.holder, fact.part) {
    parts += Part.all.map(part => part.serial()).filter(part => {
      is_inside(others, fact.slot.holder, part) and is_inside(others, :part(part), fact.part)
    })
  }

  parts
}

fn involved_on(events: [Event], facts: [Fact], date: Int) -> List<Serial> {
  at_end = facts.filter(fact => holds_after(events, fact, date))
  all_day = facts.filter(fact => {
    holds_after(events, fact, date - 1) and not is_reported(events, fact, :remove, date)
  })

  var parts = at_end.flat_map(fact => parts_at_odds(fact, at_end))
  for fact in facts {
    fitted = is_reported(events, fact, :fit, date)
    removed = is_reported(events, fact, :remove, date)
    if fitted or removed { parts += parts_at_odds(fact, all_day) }
    if fitted != removed and fitted == holds_after(events, fact, date - 1) { parts.push(fact.part) }
  }

  parts
}

fn check_against_model(steps: [Step]) {
  all = ledger_of(lines_of(steps))
  arrived = reports_of(lines_of(steps))
  latest = arrived.filter(a => not arrived.any(b => b.id == a.id and b.revision > a.revision))
  events = latest.filter_map(report => report.event)
  contested = latest.filter(a => latest.any(b => b.id == a.id and b != a)).filter_map(a => a.event)
  facts = Set.of(events.map(event => Fact { part: event.part, slot: event.slot })).keys()
  var frozen = Set<Serial>(), before = Map<Serial, Slot>()
  for date in 1..=9 {
    replay = run(all, day(date))
    slots = replay.assembly.slots
    frozen.extend(involved_on(events, facts, date))
    frozen.extend(contested.filter(event => event.date == day(date)).map(event => event.part))
    expect Set.of(replay.evidence.frozen.keys()) == frozen

    for part in Part.all.map(each_part => each_part.serial()) {
      if not frozen.has(part) {
        reported = facts.first_where(fact => fact.part == part and holds_after(events, fact, date))
        expect slots.get(part) == reported?.slot
      } else if slots.get(part) != before.get(part) {
        // A frozen part only ever gives way, after its removal, to a part that's fitted that day.
        slot = before.get(part) else panic("a frozen part was fitted")
        expect not slots.has(part) and not holds_after(events, Fact { part, slot }, date)
        expect events.any(event => {
          event.date == day(date)
            and event.action is :fit
            and not frozen.has(event.part)
            and (event.slot == slot or event.slot.holder is :part(_))
        })
      }
    }

    before = slots
  }
}

test "the same parts freeze as in a slow model, and the rest follow their reports" (
  steps: List<Step>,
) {
  check_against_model(steps)
}

// Generated lists are mostly short or full of strays, so these are long, with few wrong reports.
test "the model agrees on histories that are nearly right" {
  var rng = random.new(each(0..300))
  steps = List.filled_by(14, _ => {
    part = Part.all[rng.below(4)]
    place: samples.Place = match rng.below(7) {
      0 => :left
      1 => :right
      2 => :other_aircraft
      other => :on(Part.all[other - 3])
    }

    match rng.below(12) {
      0 => Step.stray(rng.below(9) + 1, Action.all[rng.below(2)], part, place)
      1..=4 => Step.take_off(part)
      _ if place == :on(part) => Step.next_day
      else => Step.move(part, place)
    }
  })

  check_against_model(steps)
}
