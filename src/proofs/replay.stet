// Lemmas for the claims in replay.stet.
part of replay

// `done` is the last day that has been replayed, or none before the first.
spec fn is_done(date: time.Date, done: time.Date?) -> Bool { done is some(last) and date <= last }

spec fn was_reported_at(ledger: Ledger, part: Serial, slot: Slot, done: time.Date?) -> Bool {
  done is not none and is_reported_at(ledger, part, slot, done)
}

// Each run of entries is one whole day, and is later than the run before it.
proof fn days_are_in_order(entries: [Entry]) {
  require every j in 0..entries.size {
    every i in 0..j { entries[i].event.date <= entries[j].event.date }
  }

  claim every entry in entries {
    any day in entries.chunks_by(date_of) { day.has(entry) }
  }

  claim every day in entries.chunks_by(date_of) {
    every entry in day { entries.has(entry) and entry.event.date == day[0].event.date }
  }

  claim entries.chunks_by(date_of)
    .strictly_sorted((a, b) => a.size > 0 and b.size > 0 and a[0].event.date < b[0].event.date)
  decreases entries.size

  if entries.chunks_by(date_of).first() is some(day) {
    rest = entries[day.size..]
    prove identical(entries.chunks_by(date_of), [day] + rest.chunks_by(date_of))
    prove identical(day, entries[..day.size])
    prove every entry in day { entry.event.date == entries[0].event.date }
    prove rest.size == 0 or rest[0].event.date != entries[0].event.date
    days_are_in_order(rest)
  }
}

spec fn are_days_of(ledger: Ledger, days: [List<Entry>]) -> Bool {
  (every day in days {
    day.size > 0 and every entry in day { entry.event.date == day[0].event.date }
  })
    and (every j in 0..days.size {
      every i in 0..j { days[i][0].event.date < days[j][0].event.date }
    })
    and every event: Event {
      ledger.says(event) == any day in days { has_event(day, event) }
    }
}

// The date of the last of the first `count` days.
spec fn latest(days: [List<Entry>], count: Int) -> time.Date? {
  days.get(count - 1)?.first()?.event.date
}

// Going through the days one at a time gives the same answer as looking at them all.
proof fn one_more_day(ledger: Ledger, days: [List<Entry>], at: Int) {
  require are_days_of(ledger, days), 0 <= at < days.size
  claim every part: Serial {
    every slot: Slot {
      was_reported_at(ledger, part, slot, latest(days, at + 1)) == evidence.is_there_after(
        days[at],
        part,
        slot,
        was_reported_at(ledger, part, slot, latest(days, at)),
      )
    }
  }

  today = days[at][0].event.date
  prove latest(days, at + 1) == today
  prove not is_done(today, latest(days, at))
  prove every event: Event {
    if ledger.says(event) { is_done(event.date, latest(days, at)) or today <= event.date }
  }

  prove every event: Event {
    has_event(days[at], event) == (ledger.says(event) and event.date == today)
  }
}

// Days with no reports change nothing.
proof fn no_more_days(ledger: Ledger, days: [List<Entry>], count: Int, last_day: time.Date?) {
  require are_days_of(ledger, days), 0 <= count <= days.size
  require count == 0 or is_by(days[count - 1][0].event.date, last_day)
  require count == days.size or not is_by(days[count][0].event.date, last_day)
  claim every part: Serial {
    every slot: Slot {
      is_reported_at(ledger, part, slot, last_day)
        == was_reported_at(ledger, part, slot, latest(days, count))
    }
  }

  prove every event: Event {
    if ledger.says(event) {
      is_done(event.date, latest(days, count)) == is_by(event.date, last_day)
    }
  }
}
