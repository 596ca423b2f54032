// A slow model of the rules, for the histories in samples.tests. It compares every report with
// every other, keeps nothing from day to day, and calls none of the program's functions.
import ./names { Holder, Serial, Slot }
import ./reports { Action, Event, Report }
import ./samples { day, reports_of }

// That a part is in a slot.
pub data Fact { part: Serial, slot: Slot }

pub data Model { events: List<Event>, contested: List<Event>, facts: List<Fact> }

pub fn Model.of(lines: [Text]) -> Model {
  arrived = reports_of(lines)
  latest = arrived.filter(a => not arrived.any(b => b.id == a.id and b.revision > a.revision))
  events = latest.filter_map(event_in)
  contested = latest.filter(a => latest.any(b => b.id == a.id and b != a)).filter_map(event_in)
  facts = Set.of(events.map(event => Fact { part: event.part, slot: event.slot })).keys()
  Model { events, contested, facts }
}

fn event_in(report: Report) -> Event? {
  if report.content is :event(event) { event } else { none }
}

fn part_in(report: Report) -> Serial? {
  if report.content is :finding(finding) { finding.part } else { event_in(report)?.part }
}

// Returns the parts and the aircraft that have to have a folder.
pub fn Model.holders(self) -> Set<Holder> {
  Set.of(@facts.map(fact => Holder.part(fact.part)) + @facts.map(fact => fact.slot.holder))
}

// Returns each report, old serial number and new one that leave a part behind if its folder has
// anything in it, in text order.
pub fn serial_changes(lines: [Text]) -> List<(Text, Serial, Serial)> {
  arrived = reports_of(lines)
  latest = arrived.filter(a => not arrived.any(b => b.id == a.id and b.revision > a.revision))
  var changes = List<(Text, Serial, Serial)>()
  for earlier in arrived {
    for highest in latest {
      if earlier.id == highest.id
          and earlier.revision < highest.revision
          and part_in(earlier) is some(was)
          and part_in(highest) is some(now)
          and was != now
          and not latest.any(report => part_in(report) == was) {
        changes.push((earlier.id, was, now))
      }
    }
  }

  changes.sorted()
}

// Returns the path that README.md gives a folder, if the parts are in these slots.
pub fn folder_of(holder: Holder, slots: Map<Serial, Slot>) -> Text {
  match holder {
    :aircraft(registration) => "aircraft/{registration}"
    :part(part) => {
      slot = slots.get(part) else return "loose/part={part}"
      "{folder_of(slot.holder, slots)}/{slot.position}={part}"
    }
  }
}

// Returns an aircraft and the parts on it, each with the path that it has in a copy.
pub fn Model.folders_aboard(self, aircraft: Str, slots: Map<Serial, Slot>) -> Map<Holder, Text> {
  var aboard = Map<Holder, Text>()
  for holder in @holders() {
    folder = folder_of(holder, slots)
    path = folder.strip_prefix("aircraft/") else continue
    if path.cut('/').0 == aircraft { aboard[holder] = path }
  }

  aboard
}

fn Model.is_reported(self, fact: Fact, action: Action, date: Int) -> Bool {
  @events.has(Event { date: day(date), part: fact.part, slot: fact.slot, action })
}

pub fn Model.holds_after(self, fact: Fact, date: Int) -> Bool {
  if date == 0 { return false }
  fitted = @is_reported(fact, :fit, date)
  if fitted == @is_reported(fact, :remove, date) { @holds_after(fact, date - 1) } else { fitted }
}

pub fn Model.facts_after(self, date: Int) -> List<Fact> {
  @facts.filter(fact => @holds_after(fact, date))
}

pub fn Model.frozen_after(self, date: Int) -> Set<Serial> {
  var frozen = Set<Serial>()
  for earlier in 1..=date {
    frozen.extend(@involved_on(earlier))
    frozen.extend(@unclear_on(earlier).map(fact => fact.part))
    frozen.extend(@contested.filter(event => event.date == day(earlier)).map(event => event.part))
  }

  frozen
}

// Returns the facts that would end a day differently if no report of that day were a repeat.
fn Model.unclear_on(self, date: Int) -> List<Fact> {
  @facts.filter(fact => {
    times = Action.all.map(action => {
      @events.count(it => it == Event { date: day(date), part: fact.part, slot: fact.slot, action })
    })

    (fittings, removals) = (times[0], times[1])
    fittings > 0
      and removals > 0
      and fittings != removals
      and (fittings > removals) != @holds_after(fact, date)
  })
}

// Returns the parts that a copy has to flag, given the aircraft and the parts that are in it.
pub fn Model.doubts(self, aboard: Set<Holder>, date: Int) -> Set<Serial> {
  frozen_by_day = List.filled_by(10, last => @frozen_after(last))
  var doubts = frozen_by_day[date].filter(part => aboard.has(:part(part)))
  for event in @contested {
    if event.date <= day(date) and aboard.has(event.slot.holder) { doubts.add(event.part) }
  }

  for fact in @facts.filter(fact => aboard.has(fact.slot.holder)) {
    if any earlier in 1..=date { @unclear_on(earlier).has(fact) } { doubts.add(fact.part) }
    for later in date..=9 {
      is_still_reported = every between in date..=later { @holds_after(fact, between) }
      if is_still_reported and frozen_by_day[later].has(fact.part) { doubts.add(fact.part) }
    }

    for later in date + 1..=9 {
      lacks_fitting = @changes(fact, :remove, later) and not @holds_after(fact, later - 1)
      has_news = any between in date + 1..later { @has_change(fact.part, between) }
      if lacks_fitting and not has_news { doubts.add(fact.part) }
    }
  }

  doubts
}

// Whether a fitting or a removal is reported on a day, and isn't undone on that day.
fn Model.changes(self, fact: Fact, action: Action, date: Int) -> Bool {
  Action.all.filter(either => @is_reported(fact, either, date)) == [action]
}

fn Model.has_change(self, part: Serial, date: Int) -> Bool {
  @facts.any(fact => fact.part == part and Action.all.any(action => @changes(fact, action, date)))
}

fn Model.involved_on(self, date: Int) -> List<Serial> {
  at_end = @facts_after(date)
  all_day = @facts_after(date - 1).filter(fact => not @is_reported(fact, :remove, date))
  var parts = at_end.flat_map(fact => parts_at_odds(fact, at_end))
  for fact in @facts {
    fitted = @is_reported(fact, :fit, date)
    removed = @is_reported(fact, :remove, date)
    if fitted or removed { parts += parts_at_odds(fact, all_day) }
    if fitted != removed and fitted == @holds_after(fact, date - 1) { parts.push(fact.part) }
  }

  parts
}

// Returns the parts involved, if `fact` can't be true at the same time as all the others.
fn parts_at_odds(fact: Fact, others: [Fact]) -> List<Serial> {
  var parts = List<Serial>()
  for other in others {
    if (other.part == fact.part) != (other.slot == fact.slot) { parts += [fact.part, other.part] }
  }

  around = enclosing(others, fact.slot.holder)
  if around.has(fact.part) {
    parts += around.filter(part => enclosing(others, :part(part)).has(fact.part)).keys()
  }

  parts
}

// Returns the holder, if it's a part, and every part that the facts put it inside.
fn enclosing(facts: [Fact], holder: Holder) -> Set<Serial> {
  :part(first) = holder else return Set()
  var found = Set.of([first])
  loop {
    size = found.size
    for fact in facts {
      if found.has(fact.part) and fact.slot.holder is :part(outer) { found.add(outer) }
    }

    if found.size == size { return found }
  }
}
