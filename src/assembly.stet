// What is fitted where at one moment. A part that isn't listed is loose.
import ./names { Holder, Serial, Slot, links }

pub type Assembly {
  pub readonly slots: Map<Serial, Slot> = Map(),
  pub readonly occupants: Map<Slot, Serial> = Map(),
  // For each fitting so far, the parts that it was inside. Only `level` reads this.
  fittings: ProofOnly<List<List<Serial>>> = proof_only([]),
}
  // The two maps agree, so a part has one position and a position has one part.
  claim every part, slot in @slots { @occupants.get(slot) == part }
  claim every slot, part in @occupants { @slots.get(part) == slot }

  // A part is at a deeper level than its holder, so none is inside itself.
  claim every part, slot in @slots {
    if slot.holder is :part(holder) { level(@fittings, holder) < level(@fittings, part) }
  }

pub fn Assembly.new() -> Assembly { Assembly {} }

// Whether each part is fitted to the next.
pub spec fn Assembly.is_chain(self, chain: [Serial]) -> Bool {
  every i in 1..chain.size { @slots.get(chain[i - 1])?.holder == Holder.part(chain[i]) }
}

// Returns the holder, if it's a part, and then each part that it's inside, from the nearest out.
pub fn Assembly.enclosing(self, holder: Holder) -> List<Serial> {
  claim if holder is :part(part) { result.has(part) }
  claim every part in result {
    if @slots.get(part)?.holder is some(:part(outer)) { result.has(outer) }
  }

  claim @is_chain(result) and (result.is_empty() or holder == Holder.part(result[0]))
  claim if result.last() is some(last) { @slots.get(last)?.holder is not some(:part(_)) }

  var chain = List<Serial>(), next: Holder? = holder
  while next is some(:part(part)) {
    invariant if holder is :part(first) { chain.has(first) or next == holder }
    invariant if chain.last() is some(last) {
      next == @slots.get(last)?.holder
    } else {
      next == holder
    }

    chain.push(part)
    next = @slots.get(part)?.holder
  }

  chain
}

// Fits a loose part to an empty position that isn't inside it. Otherwise it returns false.
pub fn Assembly.fit(edit self, part: Serial, slot: Slot) -> Bool {
  claim @slots.get(part) == if result { slot } else { (old @slots).get(part) }
  claim every other: Serial {
    other == part or @slots.get(other) == (old @slots).get(other)
  }

  claim result or (old @slots).has(part) or (old @occupants).has(slot) or any chain: List<Serial> {
    links(chain, slot.holder, part) and (old self).is_chain(chain)
  }

  chain = @enclosing(slot.holder)
  prove if chain.find(part) is some(end) {
    links(chain[..end + 1], slot.holder, part) and @is_chain(chain[..end + 1])
  }

  if @slots.has(part) or @occupants.has(slot) or chain.has(part) { return false }
  @slots[part] = slot
  @occupants[slot] = part
  @fittings = proof_only(@fittings + [chain])
  true
}

// Makes a part loose. Its own parts stay on it.
pub fn Assembly.remove(edit self, part: Serial) {
  claim not @slots.has(part)
  claim every other: Serial {
    other == part or @slots.get(other) == (old @slots).get(other)
  }

  slot = @slots.swap_remove(part) else return
  _ = @occupants.swap_remove(slot)
}

// Each fitting pushes every part that it wasn't inside below all those that it was.
spec fn level(fittings: [List<Serial>], part: Serial) -> Int {
  claim 0 <= result < level_count(fittings.size)

  latest = fittings.last() else return 0
  earlier = fittings[..fittings.size - 1]
  level(earlier, part) + if latest.has(part) { 0 } else { level_count(earlier.size) }
}

spec fn level_count(fittings: Int) -> Int {
  claim result >= 1

  if fittings <= 0 { 1 } else { 2 * level_count(fittings - 1) }
}
