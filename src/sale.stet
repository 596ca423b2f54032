// Which parts belong in a sale copy, and where.
import time
import ./layout
import ./ledger { Ledger }
import ./names { Holder, Registration }
import ./replay { Replay }

pub type Sale {
  pub readonly day: time.Date,
  // The whole fleet, as it stood when that day ended.
  pub readonly then: Replay,
  // The aircraft and each part aboard, with its path in the copy. Holders come before their parts.
  pub readonly paths: Map<Holder, Text>,
}

pub fn Sale.of(ledger: Ledger, aircraft: Registration, day: time.Date) -> Sale {
  then = replay.run(ledger, day)
  paths = paths_aboard(then, aircraft)
  Sale { day, then, paths }
}

fn paths_aboard(then: Replay, aircraft: Registration) -> Map<Holder, Text> {
  parts_on = then.assembly.slots.keys().group_by(part => then.assembly.slots[part].holder)
  var paths = Map<Holder, Text>(), waiting: List<(Holder, Text)> = [(:aircraft(aircraft), aircraft)]
  while waiting.pop() is some((holder, path)) {
    for part in parts_on.get(holder) else [] {
      waiting.push((:part(part), "{path}/{layout.fitted_name(part, then.assembly.slots[part])}"))
    }

    paths[holder] = path
  }

  paths
}
