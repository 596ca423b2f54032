// Terms for the proofs in disputes.stet.
part of disputes

spec fn states(statements: [Statement], finding: Finding) -> Bool {
  any statement in statements { statement.finding == finding }
}

// Whether a finding is listed under both its part and its slot.
spec fn Testimony.has(self, finding: Finding) -> Bool {
  states(@by_part.get(finding.part) else [], finding)
    and states(@by_slot.get(finding.slot) else [], finding)
}

// Whether this has just what the inspections see and look at.
pub spec fn Inspected.lists(self, inspections: [Inspection]) -> Bool {
  (every inspection in inspections {
    (if inspection.finding.part is some(part) { @parts.has(part) } else { true })
      and if inspection.finding.slot is some(slot) { @slots.has(slot) } else { true }
  })
    and (every part, slot in @parts {
      any inspection in inspections {
        inspection.finding.part == part and inspection.finding.slot == slot
      }
    })
    and every slot in @slots {
      any inspection in inspections { inspection.finding.slot == slot }
    }
}

// Whether the reports would have a part on a holder, if all of these inspections were right.
spec fn Inspected.is_on(self, part: Serial, holder: Holder, evidence: Evidence) -> Bool {
  if @parts.get(part) is some(place) {
    place is some(slot) and slot.holder == holder
  } else {
    any stay in evidence.stays_of(part) { stay.slot.holder == holder and not @slots.has(stay.slot) }
  }
}

spec fn Inspected.is_chain(self, chain: [Serial], evidence: Evidence) -> Bool {
  every i in 1..chain.size { @is_on(chain[i - 1], :part(chain[i]), evidence) }
}

spec fn is_found(holder: Holder, reached: Set<Serial>, waiting: [Holder]) -> Bool {
  if holder is :part(part) { reached.has(part) or waiting.has(holder) } else { true }
}

proof fn chains_are_the_same(inspected: Inspected, inspections: [Inspection], known: Evidence) {
  require inspected.lists(inspections)
  claim every chain: List<Serial> {
    not known.is_chain_after(inspections, chain) or inspected.is_chain(chain, known)
  }
}
