// How folders are named, and which folder is whose. Paths are relative to the fleet's folder.
//
//     aircraft/N101/engine-1=ESN-77/fuel-pump=P-9
//     loose/part=P-3
import ./assembly { Assembly }
import ./ledger { Ledger }
import ./names { Holder, Position, Serial, Slot }
import ./stamps { Stamps }

pub const aircraft_folder = "aircraft"
pub const loose_folder = "loose"

// New folders wait here, from before their reports are saved until they're put in place.
pub const new_folders = ".new-folders"

// The name that a folder has while it waits.
pub fn new_name(holder: Holder) -> Text {
  match holder {
    :aircraft(registration) => "aircraft={registration}"
    :part(serial) => "part={serial}"
  }
}

// Where an aircraft's folder is, or a part's while it's fitted to nothing.
pub fn home(holder: Holder) -> Text {
  match holder {
    :aircraft(registration) => "{aircraft_folder}/{registration}"
    :part(serial) => "{loose_folder}/part={serial}"
  }
}

pub fn fitted_name(part: Serial, slot: Slot) -> Text { "{slot.position}={part}" }

// Returns the name of each folder that a report has put in a holder's, on any day.
pub fn fitted_names(ledger: Ledger, holder: Holder) -> Set<Text> {
  var found = Set<Text>()
  for report in ledger.reports {
    if report.part() is some(part) and report.slot() is some(slot) and slot.holder == holder {
      found.add(fitted_name(part, slot))
    }
  }

  found
}

// Returns the path that a folder should have.
pub fn path_of(assembly: Assembly, holder: Holder) -> Text {
  var outermost = holder, steps = List<Text>()
  for part in assembly.enclosing(holder) {
    slot = assembly.slots.get(part) else break
    steps.push(fitted_name(part, slot))
    outermost = slot.holder
  }

  steps.push(home(outermost))
  steps.reversed().join("/")
}

// What the reports name.
pub data Roster {
  current: Set<Holder>,  // by a report that hasn't been corrected or canceled
  ever: Set<Holder>,
  slots: Set<Slot>,
  positions: Set<Position>,
  // Those that were current before this run's reports arrived, and so should have a folder.
  expected: Set<Holder>,
}

// `expected` is none if no reports have arrived.
pub fn Roster.of(ledger: Ledger, take expected: Set<Holder>? = none) -> Roster {
  var ever = Set<Holder>(), slots = Set<Slot>()
  for report in ledger.reports {
    add_holders(edit ever, report.part(), report.slot())
    if report.slot() is some(slot) { slots.add(slot) }
  }

  current = current_holders(ledger)
  positions = Set.of(slots.map(slot => slot.position))
  Roster { current, ever, slots, positions, expected: expected else current }
}

pub fn current_holders(ledger: Ledger) -> Set<Holder> {
  var holders = Set<Holder>()
  for entry in ledger.entries() {
    add_holders(edit holders, entry.event.part, entry.event.slot)
  }

  for inspection in ledger.inspections() {
    add_holders(edit holders, inspection.finding.part, inspection.finding.slot)
  }

  holders
}

fn add_holders(edit holders: Set<Holder>, part: Str?, slot: read Slot?) {
  if part is some(serial) { holders.add(:part(serial)) }
  if slot is some(place) { holders.add(place.holder) }
}

// Where the folders are now.
pub type Survey {
  pub readonly paths: Map<Holder, Text> = Map(),
  pub readonly owners: Map<Text, Holder> = Map(),
  // The names in `new_folders`, which a run that was cut short has left there.
  pub readonly waiting: Set<Text>,
  // Those that should have a folder and still need one, but have none, not even one that's waiting.
  pub readonly lost: List<Holder> = [],
  // Every folder as the survey found it, including those of records.
  pub readonly stamps: Stamps,
}

// Something on the disk that only a person can sort out.
pub type Muddle =
  | two_folders(holder: Holder, first: Text, second: Text)
  | like_new_part(part: Serial, path: Text)
  | lost(holders: List<Holder>)
  | like_lost_aircraft(aircraft: Holder, path: Text, also_lost: List<Holder>)

pub fn Muddle.message(self) -> Text {
  match self {
    :two_folders(holder, first, second) =>
      "{holder} has two folders, {first} and {second}. Merge them by hand"
    :like_new_part(part, path) => "{path} is named like the folder of the new part {part}. "
      + "If it is, move it to {loose_folder}/{part}, and if not, rename it"
    :lost(holders) => lost_message(holders)
    :like_lost_aircraft(
      aircraft, path, also_lost,
    ) => "{aircraft} has lost its folder, and {path} may be it. "
      + "If it is, move it to {home(aircraft)}, and if not, make that folder"
      + if also_lost.is_empty() { "" } else { ". Also, {lost_message(also_lost)}" }
  }
}

fn lost_message(holders: [Holder]) -> Text {
  listed = holders.map(holder => "{holder}").sorted().join(", ")
  if holders.size == 1 {
    "{listed} has no folder. Put it back, or run sync --create-missing to give it an empty one"
  } else {
    "{listed} have no folders. Put them back, or run sync --create-missing to give them empty ones"
  }
}

// Finds the parts' and aircraft's folders in a list that has each folder before those in it.
pub fn Survey.of(
  folders: [Text],
  roster: Roster,
  take waiting: Set<Text> = Set(),
  take stamps: Stamps = Stamps.new(),
) -> Survey {
  var survey = Survey { waiting, stamps }
  for path in folders {
    holder = survey.owner_of(path, roster) else continue
    if survey.paths.get(holder) is some(first) { fail Muddle.two_folders(holder, first, path) }
    survey.paths[holder] = path
    survey.owners[path] = holder
  }

  lost = roster.expected.filter(holder => {
    roster.current.has(holder)
      and not survey.paths.has(holder)
      and not survey.waiting.has(new_name(holder))
  })

  // Folders of records are often named after an aircraft, so one that has strayed can't be put back
  // by its name. But a new, empty folder would leave its records behind.
  for path in folders {
    aircraft = Holder.aircraft(parent_and_name(path).1.upper_ascii())
    if lost.has(aircraft) {
      fail Muddle.like_lost_aircraft(aircraft, path, lost.keys().filter(other => other != aircraft))
    }
  }

  survey.lost = lost.keys()
  survey
}

// Whether a folder at `path` would be taken for anything but records.
pub fn Survey.would_own(self, path: Str, roster: Roster) -> Bool {
  owner = @owner_of(path, roster) catch _ { return true }
  owner is not none
}

// Returns none for an ordinary folder of records.
fn Survey.owner_of(self, path: Str, roster: Roster) -> Holder? {
  (parent, name) = parent_and_name(path)
  if parent == aircraft_folder and roster.ever.has(:aircraft(name.upper_ascii())) {
    return :aircraft(name.upper_ascii())
  }

  (position, some(serial)) = name.cut('=') else {
    part = Holder.part(name.upper_ascii())
    return if parent == loose_folder and roster.ever.has(part) { part } else { none }
  }

  if not names.is_name(position) or not names.is_name(serial) { return none }

  // A part that should have a folder is found wherever someone has put it. Any other needs more
  // than its serial number, so that records in a folder such as year=2024 aren't carried off.
  part = Holder.part(serial.upper_ascii())
  if roster.expected.has(part) { return part }
  if roster.ever.has(part) {
    if parent == loose_folder or roster.positions.has(position.lower_ascii()) { return part }
    if roster.current.has(part) { fail Muddle.like_new_part(part.label(), path) }
  }

  is_in_slot = @owners.get(parent) is some(holder)
    and roster.slots.has(Slot { holder, position: position.lower_ascii() })
  if is_in_slot or path == home(part) { part } else { none }
}

fn parent_and_name(path: Str) -> (Str, Str) {
  match path.cut_last('/') {
    (parent, some(name)) => (parent, name)
    (whole, none) => ("", whole)
  }
}
