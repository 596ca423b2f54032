// How a fleet stands when a command has read it, and before the command changes anything.
import ./fleet { Fleet }
import ./layout { Roster, Survey }
import ./ledger { Ledger }
import ./names { Holder }
import ./plan { Step }
import ./replay { Replay }

pub data Standing {
  ledger: Ledger,
  roster: Roster,
  now: Replay,        // where the reports put the parts
  survey: Survey,     // where their folders are
  steps: List<Step>,  // what would bring the folders into line
}

// `expected` is for `Roster.of`, and `allow_lost` for `Fleet.survey`.
pub fn Standing.of(
  opened: Fleet,
  take ledger: Ledger,
  take expected: Set<Holder>? = none,
  allow_lost: Bool = false,
) -> Standing {
  roster = Roster.of(ledger, expected)
  now = replay.run(ledger, none)
  survey = opened.survey(roster, allow_lost)
  steps = plan.steps(now.assembly, roster, survey)
  Standing { ledger, roster, now, survey, steps }
}

// Returns the steps that create or move a folder. A removal isn't pending, since it's planned even
// for a folder that has records in it, and so stays.
pub fn Standing.pending(self) -> List<Step> {
  @steps.filter(step => step is not :remove_if_empty(_))
}
