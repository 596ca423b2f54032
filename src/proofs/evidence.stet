// Terms for the proofs in evidence.stet.
part of evidence

// Whether each stay was there `earlier`, or began with one of the entries.
spec fn Evidence.comes_from(self, earlier: Evidence, entries: [Entry]) -> Bool {
  every part: Serial {
    every stay in @stays_of(part) {
      earlier.stays_of(part).has(stay) or any entry in entries {
        entry.event.part == part
          and entry.event.slot == stay.slot
          and entry.event.date == stay.since
      }
    }
  }
}

// What `find_clashes` makes sure of. If the part didn't stay in the event's slot, any stay that it
// has began that day, so that stay's own entry is checked too.
spec fn Evidence.is_checked(self, event: Event) -> Bool {
  @frozen.has(event.part)
    or if @has_stay(event.part, event.slot) {
      @is_uncontradicted(event.part, event.slot)
    } else {
      every stay in @stays_of(event.part) { stay.since >= event.date }
    }
}

// Whether a search that began at `holder` only lists parts that it has reached, and `part`.
spec fn is_search(
  reached_from: Map<Serial, List<Serial>>,
  waiting: [Serial],
  part: Serial,
  holder: Serial,
) -> Bool {
  reached_from.has(holder)
    and (every next in waiting { reached_from.has(next) })
    and every _, sources in reached_from {
      every source in sources { source == part or reached_from.has(source) }
    }
}

// Whether a search has followed the stays of every part that it has reached, unless that's waiting.
spec fn Evidence.has_followed(self, reached: Map<Serial, List<Serial>>, waiting: [Serial]) -> Bool {
  every part, _ in reached { waiting.has(part) or leads_within(@stays_of(part), reached) }
}

spec fn leads_within(stays: [Stay], reached: Map<Serial, List<Serial>>) -> Bool {
  every stay in stays {
    if stay.slot.holder is :part(outer) { reached.has(outer) } else { true }
  }
}

// Whether this is what some inspections that agree make of what was known `earlier`.
pub spec fn Evidence.follows_from(self, earlier: Evidence, inspections: [Inspection]) -> Bool {
  (every part: Serial {
    every slot: Slot {
      @has_stay(part, slot) == is_left_by(inspections, part, slot, earlier.has_stay(part, slot))
    }
  })
    and (every part: Serial {
      @frozen.has(part)
        == (earlier.frozen.has(part) and every it in inspections { it.finding.part != part })
    })
    and every part: Serial {
      every stay in @stays_of(part) {
        earlier.stays_of(part).has(stay) or any it in inspections { stay.since == it.finding.date }
      }
    }
}

// Whether this has all the stays that there were `earlier`, but for those that have `ended`.
spec fn Evidence.lacks_just(self, earlier: Evidence, ended: [Stay]) -> Bool {
  every part: Serial {
    every stay: Stay {
      @stays_of(part).has(stay)
        == (earlier.stays_of(part).has(stay)
          and every other in ended { other.part != part or other.slot != stay.slot })
    }
  }
}
