// A slow model of the rules, for the histories in samples.tests. It compares every report with
// every other, keeps nothing from day to day but which inspections are disputed, and calls none of
// the program's functions.
import ./names { Holder, Serial, Slot }
import ./reports { Action, Event, Finding, Report }
import ./samples { day, reports_of }

// That a part is in a slot.
pub data Fact { part: Serial, slot: Slot }

pub data Model {
  events: List<Event>,
  disputed_versions: List<Event>,  // the events whose revision is disputed
  facts: List<Fact>,
  undisputed: List<Finding> = [],
  disputed: List<Finding> = [],
}

pub fn Model.of(lines: [Text]) -> Model {
  arrived = reports_of(lines)
  latest = arrived.filter(a => not arrived.any(b => b.id == a.id and b.revision > a.revision))
  versions = latest.filter(a => latest.any(b => b.id == a.id and b != a))
  (events, findings) = (latest.filter_map(event_in), latest.filter_map(finding_in))
  facts = Set.of(
    events.map(event => Fact { part: event.part, slot: event.slot }) + findings.filter_map(fact_in)
  ).keys()
  var model = Model { events, disputed_versions: versions.filter_map(event_in), facts }
  for date in 1..=9 {
    today = latest.filter(report => finding_in(report)?.date == day(date))
    all = today.filter_map(finding_in)
    var undisputed = today
      .filter(report => not versions.has(report))
      .filter_map(finding_in)
      .filter(it => not all.any(other => contradicts(it, other)) and not model.undoes(it, date))
    loop {
      at_end =
        facts.filter(fact => holds_despite(undisputed, fact, model.holds_after_work(fact, date)))
      sound = undisputed.filter(it => {
        not (fact_in(it) is some(fact) and enclosing(at_end, fact.slot.holder).has(fact.part))
      })

      if sound == undisputed { break }
      undisputed = sound
    }

    model.undisputed += undisputed
    model.disputed += today
      .filter(report => versions.has(report) or not undisputed.any(it => finding_in(report) == it))
      .filter_map(finding_in)
  }

  model
}

fn contradicts(a: Finding, b: Finding) -> Bool {
  fact_in(a) is some(fact) and rules_out(b, fact)
    or fact_in(b) is some(other) and rules_out(a, other)
}

fn rules_out(finding: Finding, fact: Fact) -> Bool {
  (finding.part == fact.part) != (finding.slot == fact.slot)
}

fn Model.undoes(self, finding: Finding, date: Int) -> Bool {
  @facts.any(fact => {
    @changes(fact, :fit, date) and rules_out(finding, fact)
      or @changes(fact, :remove, date) and fact_in(finding) == fact
  })
}

// Whether a fact holds after some findings, given whether it `held` before.
fn holds_despite(findings: [Finding], fact: Fact, held: Bool) -> Bool {
  findings.any(it => it.part == fact.part and it.slot == fact.slot)
    or held and not findings.any(it => rules_out(it, fact))
}

pub fn Model.undisputed_on(self, date: Int) -> List<Finding> {
  @undisputed.filter(finding => finding.date.day == date)
}

fn Model.is_seen(self, part: Serial, date: Int) -> Bool {
  @undisputed_on(date).any(finding => finding.part == part)
}

pub fn Model.is_inspected(self, slot: Slot, date: Int) -> Bool {
  @undisputed_on(date).any(finding => finding.slot == slot)
}

fn finding_in(report: Report) -> Finding? {
  if report.content is :finding(finding) { finding } else { none }
}

fn fact_in(finding: Finding) -> Fact? { Fact { part: try finding.part, slot: try finding.slot } }

fn event_in(report: Report) -> Event? {
  if report.content is :event(event) { event } else { none }
}

fn part_in(report: Report) -> Serial? {
  if report.content is :finding(finding) { finding.part } else { event_in(report)?.part }
}

// Returns the parts and the aircraft that have to have a folder.
pub fn Model.holders(self) -> Set<Holder> {
  findings = @undisputed + @disputed
  parts = @facts.map(fact => fact.part) + findings.filter_map(finding => finding.part)
  slots = @facts.map(fact => fact.slot) + findings.filter_map(finding => finding.slot)
  Set.of(parts.map(part => Holder.part(part)) + slots.map(slot => slot.holder))
}

// Returns each report, old serial number and new one that leave a part behind if its folder has
// anything in it or it's still a holder, in text order.
pub fn serial_changes(lines: [Text]) -> List<(Text, Serial, Serial)> {
  arrived = reports_of(lines)
  latest = arrived.filter(a => not arrived.any(b => b.id == a.id and b.revision > a.revision))
  var changes = List<(Text, Serial, Serial)>()
  for earlier in arrived {
    for highest in latest {
      if earlier.id == highest.id
          and earlier.revision < highest.revision
          and part_in(earlier) is some(was)
          and part_in(highest) is some(now)
          and was != now
          and not latest.any(report => part_in(report) == was) {
        changes.push((earlier.id, was, now))
      }
    }
  }

  changes.sorted()
}

// Returns the first report in text order that counts, and has a part as its holder.
pub fn first_on(part: Serial, lines: [Text]) -> Text? {
  arrived = reports_of(lines)
  arrived
    .filter(a => not arrived.any(b => b.id == a.id and b.revision > a.revision))
    .filter(it => (event_in(it)?.slot else finding_in(it)?.slot)?.holder == Holder.part(part))
    .map(report => report.id)
    .min()
}

// Returns the path that README.md gives a folder, if the parts are in these slots.
pub fn folder_of(holder: Holder, slots: Map<Serial, Slot>) -> Text {
  match holder {
    :aircraft(registration) => "aircraft/{registration}"
    :part(part) => {
      slot = slots.get(part) else return "loose/part={part}"
      "{folder_of(slot.holder, slots)}/{slot.position}={part}"
    }
  }
}

// Returns an aircraft and the parts on it, each with the path that it has in a copy.
pub fn Model.folders_aboard(self, aircraft: Str, slots: Map<Serial, Slot>) -> Map<Holder, Text> {
  var aboard = Map<Holder, Text>()
  for holder in @holders() {
    folder = folder_of(holder, slots)
    path = folder.strip_prefix("aircraft/") else continue
    if path.cut('/').0 == aircraft { aboard[holder] = path }
  }

  aboard
}

fn Model.is_reported(self, fact: Fact, action: Action, date: Int) -> Bool {
  @events.has(Event { date: day(date), part: fact.part, slot: fact.slot, action })
}

pub fn Model.holds_after(self, fact: Fact, date: Int) -> Bool {
  date > 0 and holds_despite(@undisputed_on(date), fact, @holds_after_work(fact, date))
}

// The same, but before that day's inspections.
fn Model.holds_after_work(self, fact: Fact, date: Int) -> Bool {
  fitted = @is_reported(fact, :fit, date)
  if fitted == @is_reported(fact, :remove, date) { @holds_after(fact, date - 1) } else { fitted }
}

pub fn Model.facts_after(self, date: Int) -> List<Fact> {
  @facts.filter(fact => @holds_after(fact, date))
}

pub fn Model.frozen_after(self, date: Int) -> Set<Serial> {
  var frozen = Set<Serial>()
  for earlier in 1..=date {
    frozen.extend(@freezes_on(earlier))
    frozen.retain(part => not @is_seen(part, earlier))
  }

  frozen
}

// Returns the parts that a day's reports freeze, even if they're seen when it ends.
fn Model.freezes_on(self, date: Int) -> List<Serial> {
  var in_dispute = List<Serial>()
  for finding in @disputed.filter(finding => finding.date == day(date)) {
    if finding.part is some(part) { in_dispute.push(part) }
    for fact in @facts {
      if fact.slot == finding.slot and @holds_after_work(fact, date) { in_dispute.push(fact.part) }
    }
  }

  @involved_on(date)
    + @unclear_on(date).map(fact => fact.part)
    + @disputed_versions.filter(event => event.date == day(date)).map(event => event.part)
    + in_dispute.filter(part => not @is_seen(part, date))
}

// Returns the facts that a day's disputed or unclear reports are about.
fn Model.guesses_on(self, date: Int) -> List<Fact> {
  @unclear_on(date)
    + @disputed_versions
      .filter(it => it.date == day(date))
      .map(it => Fact { part: it.part, slot: it.slot })
    + @disputed.filter(it => it.date == day(date)).filter_map(fact_in)
}

// Returns the facts that would end a day differently if no report of that day were a repeat.
fn Model.unclear_on(self, date: Int) -> List<Fact> {
  @facts.filter(fact => {
    times = Action.all.map(action => {
      @events.count(it => it == Event { date: day(date), part: fact.part, slot: fact.slot, action })
    })

    (fittings, removals) = (times[0], times[1])
    fittings > 0
      and removals > 0
      and fittings != removals
      and (fittings > removals) != @holds_after_work(fact, date)
  })
}

// Returns the parts that a copy has to flag, given the aircraft and the parts that are in it.
pub fn Model.doubts(self, aboard: Set<Holder>, date: Int) -> Set<Serial> {
  // A freeze that ends after `date` counts as if it hadn't.
  var frozen = @frozen_after(date)
  var doubts = frozen.filter(part => aboard.has(:part(part)))
  for earlier in 1..=date {
    for fact in @guesses_on(earlier) {
      is_overruled = any since in earlier..=date {
        @is_seen(fact.part, since) or @is_inspected(fact.slot, since)
      }

      if aboard.has(fact.slot.holder) and not is_overruled { doubts.add(fact.part) }
    }
  }

  facts = @facts.filter(fact => aboard.has(fact.slot.holder) and not @is_inspected(fact.slot, date))
  for fact in facts {
    if @holds_after(fact, date) and frozen.has(fact.part) { doubts.add(fact.part) }
  }

  for later in date + 1..=9 {
    frozen.extend(@freezes_on(later))
    for fact in facts {
      is_still_reported = @holds_after_work(fact, later)
        and every between in date..later { @holds_after(fact, between) }
      if is_still_reported and (frozen.has(fact.part) or not @holds_after(fact, later)) {
        doubts.add(fact.part)
      }

      lacks_fitting = @changes(fact, :remove, later) and not @holds_after(fact, later - 1)
      turns_up = (@undisputed + @disputed).any(it => it.date == day(later) and fact_in(it) == fact)
        and not @holds_after(fact, date)
        and not @has_change(fact.part, later)
      if (lacks_fitting or turns_up) and every between in date + 1..later {
        not @has_change(fact.part, between) and not @is_seen(fact.part, between)
      } {
        doubts.add(fact.part)
      }
    }
  }

  doubts.filter(part => not @is_seen(part, date))
}

// Whether a fitting or a removal is reported on a day, and isn't undone on that day.
fn Model.changes(self, fact: Fact, action: Action, date: Int) -> Bool {
  Action.all.filter(either => @is_reported(fact, either, date)) == [action]
}

fn Model.has_change(self, part: Serial, date: Int) -> Bool {
  @facts.any(fact => fact.part == part and Action.all.any(action => @changes(fact, action, date)))
}

fn Model.involved_on(self, date: Int) -> List<Serial> {
  at_end = @facts.filter(fact => @holds_after_work(fact, date))
  all_day = @facts_after(date - 1).filter(fact => not @is_reported(fact, :remove, date))
  var parts = at_end.flat_map(fact => parts_at_odds(fact, at_end))
  for fact in @facts {
    fitted = @is_reported(fact, :fit, date)
    removed = @is_reported(fact, :remove, date)
    if fitted or removed { parts += parts_at_odds(fact, all_day) }
    if fitted != removed and fitted == @holds_after(fact, date - 1) { parts.push(fact.part) }
  }

  parts
}

// Returns the parts involved, if `fact` can't be true at the same time as all the others.
fn parts_at_odds(fact: Fact, others: [Fact]) -> List<Serial> {
  var parts = List<Serial>()
  for other in others {
    if (other.part == fact.part) != (other.slot == fact.slot) { parts += [fact.part, other.part] }
  }

  around = enclosing(others, fact.slot.holder)
  if around.has(fact.part) {
    parts += around.filter(part => enclosing(others, :part(part)).has(fact.part)).keys()
  }

  parts
}

// Returns the holder, if it's a part, and every part that the facts put it inside.
fn enclosing(facts: [Fact], holder: Holder) -> Set<Serial> {
  :part(first) = holder else return Set()
  var found = Set.of([first])
  loop {
    size = found.size
    for fact in facts {
      if found.has(fact.part) and fact.slot.holder is :part(outer) { found.add(outer) }
    }

    if found.size == size { return found }
  }
}
