// Takes each report at its word, a day at a time, and finds the parts that the reports can't all be
// right about. Reports are only compared with each other, and never with where a frozen part was
// left, so a freeze doesn't spread.
part proofs/evidence

import time
import ./disputes { Dispute, Inspected, Verdict }
import ./ledger { Entry, Inspection }
import ./names { Holder, Serial, Slot, links }
import ./reports { Action, Event, Finding, ReportId }

// A part's time in a slot, which nothing has ended yet. An inspection began it if it has no
// fitting.
pub data Stay { part: Serial, slot: Slot, since: time.Date, report: ReportId, has_fitting: Bool }

pub type Problem =
  | disputed_revision
  | repeated
  | not_fitted
  | already_fitted(Stay)
  | position_taken(Stay)
  | ring

pub type Contradiction = work(Entry, Problem) | inspection(Dispute)

pub fn Contradiction.date(self) -> time.Date {
  match self {
    :work(entry, _) => entry.event.date
    :inspection(dispute) => dispute.inspection.finding.date
  }
}

pub Contradiction is Shown {
  fn text(self) -> Text {
    match self {
      :work(entry, problem) => describe(entry, problem)
      :inspection(dispute) => "{dispute}"
    }
  }
}

fn describe(entry: Entry, problem: Problem) -> Text {
  event = entry.event
  verb = if event.action is :fit { "fits {event.part} to" } else { "removes {event.part} from" }
  objection = match problem {
    :disputed_revision => "that revision of {entry.report} has also arrived with other contents"
    :repeated => "so does another report, and another undoes it that day, "
      + "so they may be one event or several"
    :not_fitted => "no report has it there"
    :already_fitted(stay) => "{stay.report} has had it at {stay.slot} since {stay.since}"
    :position_taken(stay) => "{stay.report} has had {stay.part} there since {stay.since}"
    :ring => "that has it inside itself"
  }

  "{entry.report} {verb} {event.slot} on {event.date}, but {objection}"
}

// A report that could be taken another way, so that whether its part is in its slot is only a
// guess.
pub data Guess { part: Serial, slot: Slot, reason: Contradiction }

// A freeze that an inspection has ended.
data Thaw { part: Serial, date: time.Date, reason: Contradiction }

pub type Evidence {
  // Both list the same stays, oldest first.
  by_part: Map<Serial, List<Stay>> = Map(),
  by_slot: Map<Slot, List<Stay>> = Map(),
  // Each frozen part, with the first contradiction that involved it since it was last seen.
  pub readonly frozen: Map<Serial, Contradiction> = Map(),
  // These include any that an inspection has since settled, so that no day has to go through them.
  guesses: List<Guess> = [],
  // Both are in order of date.
  pub readonly undisputed: List<Inspection> = [],
  thaws: List<Thaw> = [],
}
  claim every part, stays in @by_part {
    every stay in stays {
      stay.part == part and (@by_slot.get(stay.slot) else []).has(stay)
    }
  }

  claim every slot, stays in @by_slot {
    every stay in stays { stay.slot == slot and @by_part.has(stay.part) }
  }

pub fn Evidence.new() -> Evidence { Evidence {} }

// Returns the places where the reports have this part. Only a frozen part has more than one.
pub fn Evidence.stays_of(self, part: Serial) -> [Stay] { @by_part.get(part) else [] }

fn Evidence.stays_at(self, slot: Slot) -> [Stay] { @by_slot.get(slot) else [] }

pub fn Evidence.stay_at(self, part: Serial, slot: Slot) -> read Stay? {
  @stays_of(part).first_where(stay => stay.slot == slot)
}

// Returns each part with its first freeze that hadn't ended by `day`, and may have begun after it.
pub fn Evidence.freezes_beyond(self, day: time.Date) -> Map<Serial, Contradiction> {
  var freezes = @frozen
  for thaw in reverse @thaws {
    if thaw.date > day { freezes[thaw.part] = thaw.reason }
  }

  freezes
}

// Returns the guesses whose part and slot have had no undisputed inspection, on their day or since.
pub fn Evidence.open_guesses(self) -> List<Guess> {
  var last_seen = Map<Serial, time.Date>(), last_inspected = Map<Slot, time.Date>()
  for inspection in @undisputed {
    finding = inspection.finding
    if finding.part is some(part) { last_seen[part] = finding.date }
    if finding.slot is some(slot) { last_inspected[slot] = finding.date }
  }

  @guesses.filter(guess => {
    made = guess.reason.date()
    not (last_seen.get(guess.part) is some(date) and date >= made)
      and not (last_inspected.get(guess.slot) is some(date) and date >= made)
  })
}

pub spec fn Evidence.has_stay(self, part: Serial, slot: Slot) -> Bool {
  any stay in @stays_of(part) { stay.slot == slot }
}

// Whether a part is in a slot after one day's entries, given whether it `was_there` before.
pub spec fn is_there_after(entries: [Entry], part: Serial, slot: Slot, was_there: Bool) -> Bool {
  is_fitted = has_action(entries, part, slot, :fit)
  if is_fitted == has_action(entries, part, slot, :remove) { was_there } else { is_fitted }
}

pub spec fn has_action(entries: [Entry], part: Serial, slot: Slot, action: Action) -> Bool {
  any entry in entries {
    entry.event.part == part and entry.event.slot == slot and entry.event.action == action
  }
}

// Whether no stay contradicts a part's being in a slot: none has the part elsewhere, or has another
// part there, or puts the slot inside the part.
pub spec fn Evidence.is_uncontradicted(self, part: Serial, slot: Slot) -> Bool {
  (every stay in @stays_of(part) { stay.slot == slot })
    and (every other: Serial { other == part or not @has_stay(other, slot) })
    and every chain: List<Serial> { not (links(chain, slot.holder, part) and @is_chain(chain)) }
}

// Whether each part has a stay on the next.
pub spec fn Evidence.is_chain(self, chain: [Serial]) -> Bool {
  every i in 1..chain.size {
    any stay in @stays_of(chain[i - 1]) { stay.slot.holder == Holder.part(chain[i]) }
  }
}

// Whether a part is in a slot after some inspections, given whether it `was_there` before.
pub spec fn is_left_by(
  inspections: [Inspection],
  part: Serial,
  slot: Slot,
  was_there: Bool,
) -> Bool {
  (was_there or any inspection in inspections { inspection.finding.sees(part, slot) })
    and every inspection in inspections { not inspection.finding.rules_out(part, slot) }
}

// Whether no part that these inspections see would be inside itself afterward.
pub spec fn Evidence.has_no_ring_after(self, inspections: [Inspection]) -> Bool {
  every inspection in inspections {
    if inspection.finding.part is some(part) and inspection.finding.slot is some(slot) {
      every chain: List<Serial> {
        not (links(chain, slot.holder, part) and @is_chain_after(inspections, chain))
      }
    } else {
      true
    }
  }
}

pub spec fn Evidence.is_chain_after(self, inspections: [Inspection], chain: [Serial]) -> Bool {
  every i in 1..chain.size {
    any slot: Slot {
      slot.holder == Holder.part(chain[i])
        and is_left_by(inspections, chain[i - 1], slot, @has_stay(chain[i - 1], slot))
    }
  }
}

// Whether every stay began before this day.
pub spec fn Evidence.is_before(self, day: time.Date) -> Bool {
  every part: Serial {
    every stay in @stays_of(part) { stay.since < day }
  }
}

// Adds all the entries of one day, which has to be later than those before.
pub fn Evidence.add_day(edit self, entries: [Entry]) {
  proved require every entry in entries { @is_before(entry.event.date) }
  claim every later: time.Date {
    if (old self).is_before(later) and every entry in entries { entry.event.date < later } {
      @is_before(later)
    }
  }

  claim every part, _ in old @frozen { @frozen.has(part) }
  claim identical(@undisputed, old @undisputed)

  // No contradiction is missed.
  claim every entry in entries {
    every stay in @stays_of(entry.event.part) {
      @frozen.has(entry.event.part) or @is_uncontradicted(entry.event.part, stay.slot)
    }
  }

  claim every part: Serial {
    every slot: Slot {
      @has_stay(part, slot) == is_there_after(entries, part, slot, (old self).has_stay(part, slot))
    }
  }

  for entry in entries {
    if entry.has_disputed_revision { @note_guess(entry, :disputed_revision) }
  }

  groups = entries.group_by(entry => (entry.event.part, entry.event.slot))
  for key, group in groups {
    invariant @comes_from(old self, entries)
    invariant every part, _ in old @frozen { @frozen.has(part) }
    invariant every part: Serial {
      every slot: Slot {
        @has_stay(part, slot)
          == if _rest.has((part, slot)) {
            (old self).has_stay(part, slot)
          } else {
            is_there_after(entries, part, slot, (old self).has_stay(part, slot))
          }
      }
    }

    prove every entry in group {
      entries.has(entry) and (entry.event.part, entry.event.slot) == key
    }

    prove every entry in entries {
      (entry.event.part, entry.event.slot) != key or group.has(entry)
    }

    @follow(group)
  }

  for at, entry in entries {
    invariant every part, _ in old @frozen { @frozen.has(part) }
    invariant every earlier in entries[..at] { @is_checked(earlier.event) }

    @find_clashes(entry)
  }
}

// Follows one day's entries about one part and one slot. Several may tell of the same event. They
// have no times, so a fitting and a removal are taken in the order that makes sense: a part that
// was there came off and went back, and one that wasn't was tried and taken off again.
fn Evidence.follow(edit self, group: [Entry]) {
  proved require group.size > 0
  proved require every entry in group {
    entry.event.part == group[0].event.part and entry.event.slot == group[0].event.slot
  }

  claim every part: Serial {
    every slot: Slot {
      @has_stay(part, slot) == is_there_after(group, part, slot, (old self).has_stay(part, slot))
    }
  }

  claim @comes_from(old self, group)
  claim every part, _ in old @frozen { @frozen.has(part) }

  event = group[0].event
  current = copy @stay_at(event.part, event.slot)
  fitting = group.first_where(entry => entry.event.action is :fit)
  removal = group.first_where(entry => entry.event.action is :remove)
  match (current, fitting, removal) {
    (some(stay), _, some(_)) => {
      @end_stay(stay)
      if fitting is some(entry) { @begin_stay(stay_from(entry)) }
    }
    (some(stay), _, none) => @freeze(event.part, :work(group[0], :already_fitted(stay)))
    (none, some(entry), none) => @begin_stay(stay_from(entry))
    (none, some(_), some(_)) => {}
    (none, none, _) => @freeze(event.part, :work(group[0], :not_fitted))
  }

  // If the move was reported more often than it was undone, it may really have been made again.
  move: Action = if current is none { :fit } else { :remove }
  moves = group.filter(entry => entry.event.action == move)
  if 0 < group.size - moves.size < moves.size { @note_guess(moves[1], :repeated) }
}

fn stay_from(fitting: Entry) -> Stay {
  Event { date, part, slot, .. } = fitting.event
  Stay { part, slot, since: date, report: fitting.report, has_fitting: true }
}

fn Evidence.begin_stay(edit self, stay: Stay) {
  @by_part.get_or_insert(stay.part, []).push(stay)
  @by_slot.get_or_insert(stay.slot, []).push(stay)
}

fn Evidence.end_stay(edit self, stay: Stay) {
  @by_part[stay.part].retain(other => other.slot != stay.slot)
  @by_slot[stay.slot].retain(other => other.part != stay.part)
}

// An entry says that its part was in its slot at some time that day. This freezes the parts of
// the stays that leave no such time.
fn Evidence.find_clashes(edit self, entry: Entry) {
  claim @is_checked(entry.event)
  claim every part, _ in old @frozen { @frozen.has(part) }

  event = entry.event
  presence = Presence { day: event.date, lasts: @stay_at(event.part, event.slot) is not none }

  elsewhere =
    @stays_of(event.part).first_where(stay => stay.slot != event.slot and presence.overlaps(stay))
  if copy elsewhere is some(stay) { @freeze(event.part, :work(entry, :already_fitted(stay))) }

  prove presence.lasts == @has_stay(event.part, event.slot)

  // The oldest rival is enough. Any other began today and gets its own turn, or is frozen already.
  rival =
    @stays_at(event.slot).first_where(stay => stay.part != event.part and presence.overlaps(stay))
  if copy rival is some(stay) {
    @freeze(event.part, :work(entry, :position_taken(stay)))
    @freeze(stay.part, :work(entry, :position_taken(stay)))
  }

  prove every other: Serial {
    @frozen.has(event.part)
      or not presence.lasts
      or other == event.part
      or not @has_stay(other, event.slot)
  }

  if event.slot.holder is :part(holder) {
    ring = @ring_through(event.part, holder, presence)
    prove @is_checked(event) or ring.has(event.part)
    for part in ring {
      invariant @is_checked(event) or _rest.has(event.part)

      @freeze(part, :work(entry, :ring))
    }
  }
}

// A part's being in a slot on some day. It `lasts` if the part is still there when the day ends.
data Presence { day: time.Date, lasts: Bool }

fn Presence.overlaps(self, stay: Stay) -> Bool { @lasts or stay.since < @day }

// Returns the parts that are inside themselves if `part` is on `holder`.
fn Evidence.ring_through(self, part: Serial, holder: Serial, presence: Presence) -> Set<Serial> {
  claim every chain: List<Serial> {
    if presence.lasts and links(chain, :part(holder), part) and @is_chain(chain) {
      result.has(part)
    }
  }

  // Go outward from the holder, and note for each part that's reached which ones led to it.
  var reached_from = Map<Serial, List<Serial>>(), waiting: List<Serial> = [holder]
  reached_from[holder] = [part]
  while waiting.pop() is some(inner) {
    invariant is_search(reached_from, waiting, part, holder)
    invariant not presence.lasts or @has_followed(reached_from, waiting)

    for at, stay in @stays_of(inner) {
      invariant is_search(reached_from, waiting, part, holder) and reached_from.has(inner)
      invariant not presence.lasts or @has_followed(reached_from, waiting + [inner])
      invariant not presence.lasts or leads_within(@stays_of(inner)[..at], reached_from)

      :part(outer) = stay.slot.holder else continue
      if not presence.overlaps(stay) { continue }
      if not reached_from.has(outer) { waiting.push(outer) }
      reached_from.get_or_insert(outer, []).push(inner)
    }
  }

  prove every chain: List<Serial> {
    if presence.lasts and links(chain, :part(holder), part) and @is_chain(chain) {
      reached_from.has(part)
    }
  } by {
    prove every i in 0..chain.size { reached_from.has(chain[i]) }
  }

  // If that came to the part, every way back from it is on a ring.
  var ring = Set<Serial>()
  if reached_from.has(part) { waiting.push(part) }
  while waiting.pop() is some(member) {
    invariant not reached_from.has(part) or ring.has(part) or waiting.has(part)
    invariant waiting.is_empty() or reached_from.has(part)
    invariant every next in waiting { reached_from.has(next) }

    if ring.has(member) { continue }
    waiting.extend(reached_from[member])
    ring.add(member)
  }

  ring
}

// Freezes the part that each disputed inspection names, and those that the reports have in its
// slot, unless an undisputed one sees them.
pub fn Evidence.add_disputes(edit self, verdict: Verdict) {
  claim every part, _ in old @frozen { @frozen.has(part) }
  claim every chain: List<Serial> { @is_chain(chain) == (old self).is_chain(chain) }
  claim identical(self, Evidence { ..old self, frozen: @frozen, guesses: @guesses })

  seen = Inspected.of(verdict.undisputed).parts
  var disputed_slots = Set<Slot>()
  for dispute in verdict.disputes {
    (finding, reason) = (dispute.inspection.finding, Contradiction.inspection(dispute))
    if finding.part is some(part) and not seen.has(part) {
      @freeze(part, reason)
      if finding.slot is some(slot) { @guesses.push(Guess { part, slot, reason }) }
    }

    slot = finding.slot else continue
    if disputed_slots.has(slot) { continue }
    disputed_slots.add(slot)
    for stay in copy @stays_at(slot) {
      if not seen.has(stay.part) { @freeze(stay.part, reason) }
    }
  }
}

// Takes one day's undisputed inspections over all that was reported of their parts and their slots.
pub fn Evidence.settle(edit self, inspections: [Inspection]) {
  proved require disputes.agree(inspections)
  claim @undisputed == old @undisputed + inspections
  claim @follows_from(old self, inspections)

  for at, inspection in inspections {
    invariant @follows_from(old self, inspections[..at])

    @overrule(inspection)
  }

  @undisputed.extend(inspections)
}

fn Evidence.overrule(edit self, inspection: Inspection) {
  claim every part: Serial {
    every slot: Slot {
      @has_stay(part, slot)
        == (inspection.finding.sees(part, slot)
          or (old self).has_stay(part, slot) and not inspection.finding.rules_out(part, slot))
    }
  }

  claim every part: Serial {
    @frozen.has(part) == ((old @frozen).has(part) and inspection.finding.part != part)
  }

  claim every part: Serial {
    every stay in @stays_of(part) {
      (old self).stays_of(part).has(stay) or stay.since == inspection.finding.date
    }
  }

  finding = inspection.finding
  @end_stays(@stays_against(finding))
  part = finding.part else return
  if finding.slot is some(slot) and @stay_at(part, slot) is none {
    @begin_stay(Stay {
      part,
      slot,
      since: finding.date,
      report: inspection.report,
      has_fitting: false,
    })
  }

  if @frozen.swap_remove(part) is some(reason) {
    @thaws.push(Thaw { part, date: finding.date, reason })
  }
}

// Returns the stays that a finding rules out.
fn Evidence.stays_against(self, finding: Finding) -> List<Stay> {
  claim every stay in result {
    finding.rules_out(stay.part, stay.slot) and @by_part.has(stay.part) and @by_slot.has(stay.slot)
  }

  claim every part: Serial {
    every stay in @stays_of(part) { not finding.rules_out(part, stay.slot) or result.has(stay) }
  }

  var stays = List<Stay>()
  if finding.slot is some(slot) {
    stays += @stays_at(slot).filter(it => it.part != finding.part)
  }

  if finding.part is some(part) {
    stays += @stays_of(part).filter(it => it.slot != finding.slot)
  }

  stays
}

fn Evidence.end_stays(edit self, stays: [Stay]) {
  proved require every stay in stays { @by_part.has(stay.part) and @by_slot.has(stay.slot) }
  claim @lacks_just(old self, stays)

  for at, stay in stays {
    invariant every other in stays { @by_part.has(other.part) and @by_slot.has(other.slot) }
    invariant @lacks_just(old self, stays[..at])

    @end_stay(stay)
  }
}

fn Evidence.note_guess(edit self, entry: Entry, problem: Problem) {
  reason = Contradiction.work(entry, problem)
  @guesses.push(Guess { part: entry.event.part, slot: entry.event.slot, reason })
  @freeze(entry.event.part, reason)
}

fn Evidence.freeze(edit self, part: Serial, take reason: Contradiction) {
  if not @frozen.has(part) { @frozen[part] = reason }
}
