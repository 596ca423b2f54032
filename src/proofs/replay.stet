// Lemmas for the claims in replay.stet.
part of replay

// `done` is the last day that has been replayed, or none before the first.
spec fn is_done(date: time.Date, done: time.Date?) -> Bool { done is some(last) and date <= last }

spec fn was_reported_at(
  ledger: Ledger,
  undisputed: [Inspection],
  part: Serial,
  slot: Slot,
  done: time.Date?,
) -> Bool {
  done is not none and is_reported_at(ledger, undisputed, part, slot, done)
}

spec fn are_days_of(ledger: Ledger, dates: [time.Date]) -> Bool {
  (every j in 0..dates.size {
    every i in 0..j { dates[i] < dates[j] }
  }) and every event: Event { not ledger.says(event) or dates.has(event.date) }
}

// Going through the days one at a time gives the same answer as looking at them all.
proof fn one_more_day(
  ledger: Ledger,
  dates: [time.Date],
  at: Int,
  work: [Entry],
  earlier: [Inspection],
  undisputed: [Inspection],
) {
  require are_days_of(ledger, dates), 0 <= at < dates.size
  require every event: Event {
    has_event(work, event) == (ledger.says(event) and event.date == dates[at])
  }

  require every it in earlier { is_done(it.finding.date, dates.get(at - 1)) }
  require every it in undisputed { it.finding.date == dates[at] }
  claim every part: Serial {
    every slot: Slot {
      was_reported_at(ledger, earlier + undisputed, part, slot, dates[at]) == evidence.is_left_by(
        undisputed,
        part,
        slot,
        evidence.is_there_after(
          work,
          part,
          slot,
          was_reported_at(ledger, earlier, part, slot, dates.get(at - 1)),
        ),
      )
    }
  }

  today = dates[at]
  prove not is_done(today, dates.get(at - 1))
  prove every event: Event {
    if ledger.says(event) {
      is_done(event.date, dates.get(at - 1)) or today <= event.date
    }
  }
}

// Days with no reports change nothing.
proof fn no_more_days(
  ledger: Ledger,
  undisputed: [Inspection],
  dates: [time.Date],
  count: Int,
  last_day: time.Date?,
) {
  require are_days_of(ledger, dates), 0 <= count <= dates.size
  require count == 0 or is_by(dates[count - 1], last_day)
  require count == dates.size or not is_by(dates[count], last_day)
  require every it in undisputed { is_done(it.finding.date, dates.get(count - 1)) }
  claim every part: Serial {
    every slot: Slot {
      is_reported_at(ledger, undisputed, part, slot, last_day)
        == was_reported_at(ledger, undisputed, part, slot, dates.get(count - 1))
    }
  }

  prove every event: Event {
    if ledger.says(event) {
      is_done(event.date, dates.get(count - 1)) == is_by(event.date, last_day)
    }
  }
}

// After the inspections, each part that they see has just that stay, and can be fitted.
proof fn seen_parts_are_uncontradicted(
  before: Evidence,
  after: Evidence,
  inspections: [Inspection],
  inspected: Inspected,
) {
  require disputes.agree(inspections), before.has_no_ring_after(inspections)
  require after.follows_from(before, inspections), inspected.lists(inspections)
  claim every part: Serial {
    after.frozen.has(part) == (before.frozen.has(part) and not inspected.parts.has(part))
  }

  claim every part: Serial {
    every slot: Slot {
      after.has_stay(part, slot)
        == if inspected.parts.get(part) is some(place) {
          place == slot
        } else {
          before.has_stay(part, slot) and not inspected.slots.has(slot)
        }
    }
  }

  claim every part, place in inspected.parts {
    if place is some(slot) { after.is_uncontradicted(part, slot) } else { true }
  }

  prove every chain: List<Serial> {
    not after.is_chain(chain) or before.is_chain_after(inspections, chain)
  }
}
