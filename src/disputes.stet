// Decides which of one day's inspections are disputed.
part proofs/disputes

import ./evidence { Evidence }
import ./ledger { Entry, Inspection }
import ./names { Holder, Serial, Slot, links }
import ./reports { Finding, ReportId }

pub type Objection = clash(first: ReportId, second: ReportId) | disputed_revision | ring

pub data Dispute { inspection: Inspection, objection: Objection }

pub Dispute is Shown {
  fn text(self) -> Text {
    (report, finding) = (@inspection.report, @inspection.finding)
    opening = "{report} finds {finding} on {finding.date}, but"
    match @objection {
      :clash(first, second) => "{first} and {second} disagree about {finding.date}"
      :disputed_revision =>
        "{opening} that revision of {report} has also arrived with other contents"
      :ring => "{opening} that has it inside itself"
    }
  }
}

// The disputes begin with the clashes, in text order.
pub data Verdict { undisputed: List<Inspection> = [], disputes: List<Dispute> = [] }

// Whether no two inspections put a part in two places, or find different things in one slot.
pub spec fn agree(inspections: [Inspection]) -> Bool {
  every a in inspections {
    every b in inspections { not contradicts(a.finding, b.finding) }
  }
}

spec fn contradicts(a: Finding, b: Finding) -> Bool {
  a.part is not none and a.part == b.part and a.slot != b.slot
    or a.slot is not none and a.slot == b.slot and a.part != b.part
}

// `entries` are the fittings and removals of the same day, which `evidence` already has.
pub fn judge(inspections: [Inspection], entries: [Entry], evidence: Evidence) -> Verdict {
  claim every inspection in result.undisputed { inspections.has(inspection) }
  claim agree(result.undisputed) and evidence.has_no_ring_after(result.undisputed)

  if inspections.is_empty() { return Verdict {} }

  testimony = Testimony.of(inspections, entries)
  var undisputed = List<Inspection>(), disputes = List<Dispute>()
  for inspection in inspections {
    invariant every a in undisputed {
      inspections.has(a) and every b in inspections { not contradicts(a.finding, b.finding) }
    }

    if testimony.first_rival(inspection) is some(rival) {
      objection = Objection.clash(min(inspection.report, rival), max(inspection.report, rival))
      disputes.push(Dispute { inspection, objection })
    } else if inspection.has_disputed_revision {
      disputes.push(Dispute { inspection, objection: :disputed_revision })
    } else {
      undisputed.push(inspection)
    }
  }

  // One inspection can break the ring that another would make, so they're tried together. Doubting
  // one leaves its part where it was, which can make a new ring.
  loop {
    inspected = Inspected.of(undisputed)
    on_rings = undisputed.filter(inspection => inspected.makes_ring(inspection.finding, evidence))
    proof chains_are_the_same(inspected, undisputed, evidence)
    if on_rings.is_empty() { break }
    undisputed.retain(inspection => not inspected.makes_ring(inspection.finding, evidence))
    for inspection in on_rings { disputes.push(Dispute { inspection, objection: :ring }) }
  }

  disputes.sort_by(rank)
  Verdict { undisputed, disputes }
}

fn rank(dispute: Dispute) -> (Bool, Str, Str) {
  :clash(first, second) = dispute.objection else return (true, "", "")
  (false, first, second)
}

// What an inspection or a fitting says of the end of its day.
data Statement { report: ReportId, finding: Finding }

// All that one day's reports say of its end. Each list is in text order.
data Testimony {
  by_part: Map<Serial?, List<Statement>>,
  by_slot: Map<Slot?, List<Statement>>,
  removals: Map<(Serial?, Slot?), List<Entry>>,
}

fn Testimony.of(inspections: [Inspection], entries: [Entry]) -> Testimony {
  claim every inspection in inspections { result.has(inspection.finding) }

  var statements = inspections.map(it => Statement { report: it.report, finding: it.finding })
  var removals = Map<(Serial?, Slot?), List<Entry>>()
  for (part, slot), group in entries.group_by(entry => (entry.event.part, entry.event.slot)) {
    invariant every inspection in inspections { states(statements, inspection.finding) }

    // A fitting and a removal at one slot could have come in either order, so they say nothing.
    if group.all(entry => entry.event.action is :remove) {
      removals[(part, slot)] = group
    } else if group.all(entry => entry.event.action is :fit) {
      finding = Finding { date: group[0].event.date, part, slot }
      statements += group.map(entry => Statement { report: entry.report, finding })
    }
  }

  statements.sort_by(statement => statement.report[..])
  distinct = without_repeats(statements)
  Testimony {
    by_part: distinct.group_by(statement => statement.finding.part),
    by_slot: distinct.group_by(statement => statement.finding.slot),
    removals,
  }
}

// Of statements that agree, only the first is ever named, or the second if the first is the
// asker's.
fn without_repeats(statements: [Statement]) -> List<Statement> {
  claim every statement in statements { states(result, statement.finding) }

  var told = Map<Finding, Int>(), kept = List<Statement>()
  for statement in statements {
    invariant every finding, _ in told { states(kept, finding) }

    times = told.get(statement.finding) else 0
    if times >= 2 { continue }
    told[statement.finding] = times + 1
    kept.push(statement)
  }

  kept
}

// Returns the first report in text order that can't be right if this inspection is.
fn Testimony.first_rival(self, inspection: Inspection) -> ReportId? {
  claim if result is none and not inspection.has_disputed_revision {
    every other: Finding { not (@has(other) and contradicts(inspection.finding, other)) }
  }

  finding = inspection.finding
  var rivals = List<ReportId>()
  if finding.part is not none {
    rivals.extend(first_against(inspection, @by_part.get(finding.part) else []))
  }

  if finding.slot is not none {
    rivals.extend(first_against(inspection, @by_slot.get(finding.slot) else []))
  }

  for removal in @removals.get((finding.part, finding.slot)) else [] {
    if not is_own_version(inspection, removal.report) { rivals.push(removal.report) }
  }

  rivals.min()
}

// Each of the statements has the inspection's part or its slot, so any difference is a clash.
fn first_against(inspection: Inspection, statements: [Statement]) -> List<ReportId> {
  rival = statements.first_where(statement => {
    statement.finding != inspection.finding and not is_own_version(inspection, statement.report)
  }) else return []

  [rival.report]
}

// The versions of a disputed revision aren't two reports.
fn is_own_version(inspection: Inspection, report: ReportId) -> Bool {
  inspection.has_disputed_revision and report == inspection.report
}

// The parts that some inspections see, each with its place, and the slots that they look at.
pub data Inspected { parts: Map<Serial, Slot?>, slots: Set<Slot> }

pub fn Inspected.of(inspections: [Inspection]) -> Inspected {
  claim result.lists(inspections)

  var parts = Map<Serial, Slot?>(), slots = Set<Slot>()
  for at, inspection in inspections {
    invariant Inspected { parts, slots }.lists(inspections[..at])

    if inspection.finding.part is some(part) { parts[part] = inspection.finding.slot }
    if inspection.finding.slot is some(slot) { slots.add(slot) }
  }

  Inspected { parts, slots }
}

// Whether the finding's part would be inside itself, if all of these inspections were right.
fn Inspected.makes_ring(self, finding: Finding, evidence: Evidence) -> Bool {
  claim if not result and finding.part is some(part) and finding.slot is some(slot) {
    every chain: List<Serial> {
      not (links(chain, slot.holder, part) and @is_chain(chain, evidence))
    }
  }

  (some(part), some(slot)) = (finding.part, finding.slot) else return false
  var reached = Set<Serial>(), waiting: List<Holder> = [slot.holder]
  while waiting.pop() is some(holder) {
    invariant is_found(slot.holder, reached, waiting)
    invariant every inner in reached {
      every next: Holder {
        not @is_on(inner, next, evidence) or is_found(next, reached, waiting)
      }
    }

    :part(outer) = holder else continue
    if reached.has(outer) { continue }
    reached.add(outer)
    waiting.extend(@holders_of(outer, evidence))
  }

  prove every chain: List<Serial> {
    if links(chain, slot.holder, part) and @is_chain(chain, evidence) { reached.has(part) }
  } by {
    prove every i in 0..chain.size { reached.has(chain[i]) }
  }

  reached.has(part)
}

// Returns what the reports would have a part on, if all of these inspections were right.
fn Inspected.holders_of(self, part: Serial, evidence: Evidence) -> List<Holder> {
  claim every holder: Holder { not @is_on(part, holder, evidence) or result.has(holder) }

  match @parts.get(part) {
    some(some(slot)) => [slot.holder]
    some(none) => []
    none =>
      evidence.stays_of(part).filter(stay => not @slots.has(stay.slot)).map(it => it.slot.holder)
  }
}
