// Short ways to write reports in tests.
import random
import time
import ./ledger { Ledger }
import ./names { Holder, Serial, Slot }
import ./reports { Action, Content, Event, Finding, Report }

pub fn day(number: Int) -> time.Date { time.Date.of(2026, 1, number) else panic("not a day") }

// A name that starts with N is an aircraft's.
pub fn holder(name: Str) -> Holder {
  if name.starts_with("N") { :aircraft(name) } else { :part(name) }
}

// Reads a slot such as "N1/left".
pub fn slot(text: Str) -> Slot {
  (name, some(position)) = text.cut('/') else panic("not a slot")
  Slot { holder: holder(name), position }
}

// Reads lines such as "5 fit A N1/left", where 5 is the day. The reports are R1, R2 and so on,
// unless a line names an earlier one and a revision, as in "R1.2 6 fit A N1/left" or "R1.2 cancel".
// An inspection is "5 seen A N1/left", "5 seen A loose" or "5 empty N1/left". A day that isn't in
// January 2026 is written in full, as 2026-03-01.
pub fn reports_of(lines: [Text]) -> List<Report> {
  var found = List<Report>()
  for index, line in lines {
    words = line.words().list()
    found.push(
      if words[0].cut('.') is (id, some(revision)) {
        Report { id, revision: number(revision), content: content_of(words[1..]) }
      } else {
        Report { id: "R{index + 1}", revision: 1, content: content_of(words) }
      }
    )
  }

  found
}

// Writes a report of January 2026 as a line for `reports_of`.
pub fn line_of(report: Report) -> Text {
  part = report.part() else ""
  place = report.slot().map(it => "{it.holder.label()}/{it.position}") else "loose"
  "{report.id}.{report.revision} " + match report.content {
    :event(event) => "{event.date.day} {event.action.name} {part} {place}"
    :finding(finding) if finding.part is none => "{finding.date.day} empty {place}"
    :finding(finding) => "{finding.date.day} seen {part} {place}"
    :cancel => "cancel"
  }
}

// Gives each line its report's number, so that taking some out renames none.
pub fn numbered(lines: [Text]) -> List<Text> { reports_of(lines).map(report => line_of(report)) }

pub fn ledger_of(lines: [Text]) -> Ledger {
  var all = Ledger.new()
  all.add(reports_of(lines))
  all
}

fn content_of(words: [Str]) -> Content {
  if words == ["cancel"] { return :cancel }
  date = time.Date.parse(words[0]) else day(number(words[0]))
  match words[1..] {
    ["empty", place] => :finding(Finding { date, part: none, slot: slot(place) })
    ["seen", part, "loose"] => :finding(Finding { date, part, slot: none })
    ["seen", part, place] => :finding(Finding { date, part, slot: slot(place) })
    [word, part, place] => {
      action = Action.from_name(word) else panic("not an action")
      :event(Event { date, part, slot: slot(place), action })
    }
    else => panic("not a report")
  }
}

fn number(text: Str) -> Int { text.to_int() else panic("not a number") }

// Generated reports use few names and days, so that they often meet.
pub type Part = a | b | c | d
pub type Place = left | right | other_aircraft | on(Part)
pub type Day = Int where 1 <= it <= 9

pub type Step =
  | move(Part, Place)  // the reports of a proper move, on the current day
  | take_off(Part)
  | next_day
  | stray(Day, Action, Part, Place)       // a report that's probably wrong
  | lose(u8)                              // an earlier report is canceled
  | revise(u8, Day, Action, Part, Place)  // or corrected, perhaps in two ways at once
  | inspect(Day, Sight)
  | reinspect(u8, Day, Sight)  // an earlier report is corrected to an inspection

pub type Sight = at(Part, Place) | loose(Part) | empty(Place)

fn Sight.words(self) -> Text {
  match self {
    :at(part, place) => "seen {part.serial()} {place.slot_text()}"
    :loose(part) => "seen {part.serial()} loose"
    :empty(place) => "empty {place.slot_text()}"
  }
}

pub fn Part.serial(self) -> Text { @name.upper_ascii() }

// A report to add to a generated history, so that N1 is always known and has a part.
pub const apu_fitting = "APU.1 1 fit APU N1/tail"

// Returns all that can have a folder in such a history.
pub fn every_owner() -> List<Text> { Part.all.map(part => part.serial()) + ["APU", "N1", "N2"] }

fn Place.slot_text(self) -> Text {
  match self {
    :left => "N1/left"
    :right => "N1/right"
    :other_aircraft => "N2/left"
    :on(part) => "{part.serial()}/mount"
  }
}

// Returns lines for `reports_of`.
pub fn lines_of(steps: [Step]) -> List<Text> {
  var lines = List<Text>(), places = Map<Part, Place>(), today = 1
  for step in steps {
    match step {
      :move(part, place) => {
        for other, held in copy places {
          if other == part or held == place {
            lines.push("{today} remove {other.serial()} {held.slot_text()}")
            _ = places.swap_remove(other)
          }
        }

        lines.push("{today} fit {part.serial()} {place.slot_text()}")
        places[part] = place
        today = min(today + 1, 9)
      }
      :take_off(part) => if places.swap_remove(part) is some(place) {
        lines.push("{today} remove {part.serial()} {place.slot_text()}")
      }
      :next_day => today = min(today + 1, 9)
      :stray(date, action, part, place) =>
        lines.push("{date} {action.name} {part.serial()} {place.slot_text()}")
      :lose(index) => lines.push("R{index % 8 + 1}.2 cancel")
      :revise(index, date, action, part, place) =>
        lines.push("R{index % 8 + 1}.2 {date} {action.name} {part.serial()} {place.slot_text()}")
      :inspect(date, sight) => lines.push("{date} {sight.words()}")
      :reinspect(index, date, sight) => lines.push("R{index % 8 + 1}.2 {date} {sight.words()}")
    }
  }

  lines
}

// Generated lists are mostly short or full of strays, so this one is long, with few wrong reports.
pub fn nearly_right(seed: Int) -> List<Step> {
  var rng = random.new(u64.wrap(seed))
  List.filled_by(14, _ => {
    (part, place) = (Part.all[rng.below(4)], draw_place(edit rng))
    match rng.below(12) {
      0 => Step.stray(rng.below(9) + 1, Action.all[rng.below(2)], part, place)
      1..=4 => Step.take_off(part)
      _ if place == :on(part) => Step.next_day
      else => Step.move(part, place)
    }
  })
}

fn draw_place(edit rng: random.Rng) -> Place {
  match rng.below(7) {
    0 => :left
    1 => :right
    2 => :other_aircraft
    other => :on(Part.all[other - 3])
  }
}

// A history that's nearly right, with up to twelve inspections that may say anything. For some
// seeds they're crowded into a few days.
pub fn much_inspected(seed: Int) -> List<Step> {
  var rng = random.new(u64.wrap(seed) +% 1000)
  nearly_right(seed) + List.filled_by(seed % 12 + 1, _ => {
    (part, place) = (Part.all[rng.below(4)], draw_place(edit rng))
    date: Day = if seed % 5 == 0 { rng.below(3) * 3 + 2 } else { rng.below(9) + 1 }
    sight: Sight = match rng.below(5) {
      0 => :loose(part)
      1 => :empty(place)
      else => :at(part, place)
    }

    if rng.below(6) == 0 {
      Step.reinspect(u8(rng.below(2)), date, sight)
    } else {
      :inspect(date, sight)
    }
  })
}

pub const revised_serials: List<Text> = ["A", "B", "C", "D", "E10", "E9"]

// Returns a few reports that are often revised, to other parts too, and sometimes in two ways at
// once. R10 comes before R9 as text.
pub fn much_revised(seed: Int) -> List<Text> {
  var rng = random.new(u64.wrap(seed))
  List.filled_by(3 + seed % 8, _ => {
    number = rng.below(3) + 9
    report = "R{number}.{rng.below(4) + 1}"
    action = if rng.below(6) == 0 { "remove" } else { "fit" }
    on = if rng.below(4) == 0 { revised_serials[rng.below(6)] } else { "N1" }
    event = "{rng.below(3) + 1} {action} {revised_serials[rng.below(6)]} {on}/p{number}"
    "{report} {if rng.below(8) == 0 { "cancel" } else { event }}"
  })
}

// The reports of some work, and where it left the parts.
pub data History { lines: List<Text>, slots: Map<Serial, Slot> }

// Does real work on twelve parts, P0 to P11, which tend to end up deep inside each other. A part
// moves at most once a day, and may go back where it was.
pub fn true_history(seed: Int) -> History {
  var history = History { lines: [], slots: Map() }, rng = random.new(u64.wrap(seed))
  for today in 1..=9 {
    for number in 0..12 {
      if today > 1 and rng.below(3) > 0 { continue }
      part = "P{number}"
      if history.slots.swap_remove(part) is some(from) {
        history.lines.push("{today} remove {part} {from.holder.label()}/{from.position}")
      }

      on = if rng.below(6) == 0 { "N{rng.below(2) + 1}" } else { "P{rng.below(12)}" }
      place = "{on}/{if rng.below(4) == 0 { "b" } else { "a" }}"
      var outer: Holder? = holder(on)
      while copy outer is some(:part(serial)) and serial != part {
        outer = history.slots.get(serial)?.holder
      }

      if outer == Holder.part(part) or history.slots.values().has(slot(place)) { continue }
      history.lines.push("{today} fit {part} {place}")
      history.slots[part] = slot(place)
    }
  }

  history
}

// Returns what an inspector would find on a day, of each of twelve parts and each position that
// `true_history` uses.
pub fn true_inspections(slots: Map<Serial, Slot>, date: Int) -> List<Text> {
  parts = List.filled_by(12, number => "P{number}")
  places = (parts + ["N1", "N2"]).flat_map(on => ["{on}/a", "{on}/b"])
  seen = parts.map(part => {
    place = slots.get(part).map(it => "{it.holder.label()}/{it.position}") else "loose"
    "I{date}-{part}.1 {date} seen {part} {place}"
  })

  empty = places.filter(place => not slots.values().has(slot(place)))
  seen + empty.map(place => "I{date}-{place.replace("/", "")}.1 {date} empty {place}")
}

// Does real work on three parts, each of which may come off and go back several times in a day.
// Returns the history as it stood after each of three days.
pub fn busy_history(seed: Int) -> List<History> {
  var history = History { lines: [], slots: Map() }, days = List<History>()
  var rng = random.new(u64.wrap(seed))
  for today in 1..=3 {
    for _ in 0..rng.below(8) {
      (part, place) =
        [("A", "N1/a"), ("A", "N2/a"), ("B", "N1/a"), ("C", "A/c"), ("C", "N1/c")][rng.below(5)]
      if history.slots.swap_remove(part) is some(from) {
        history.lines.push("{today} remove {part} {from.holder.label()}/{from.position}")
      } else if not history.slots.values().has(slot(place)) {
        history.lines.push("{today} fit {part} {place}")
        history.slots[part] = slot(place)
      }
    }

    days.push(history)
  }

  days
}
