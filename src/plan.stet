// Works out the steps that bring the folders into line with the reports.
//
// Each step is one system call, and after any of them no part has two folders and no position has
// gained a second part. So a run that's cut short needs no journal: the next one plans afresh.
import ./assembly { Assembly }
import ./layout { Roster, Survey }
import ./names { Holder }

pub type Step =
  | create(holder: Holder, path: Text)  // puts a folder from layout.new_folders in its place
  | move(from: Text, to: Text)
  | remove_if_empty(path: Text)  // for a name that only corrected or canceled reports have

pub Step is Shown {
  fn text(self) -> Text {
    match self {
      :create(_, path) => "create {path}"
      :move(from, to) => "move {from} -> {to}"
      :remove_if_empty(path) => "remove empty {path}"
    }
  }
}

pub fn steps(assembly: Assembly, roster: Roster, survey: Survey) -> List<Step> {
  take_off(assembly, survey) + put_on(assembly, roster, survey) + tidy(roster, survey)
}

// Neighboring steps are in one round if they have the same one of these.
type Round =
  // Folders at one depth aren't inside each other, and their holders were placed earlier.
  | creating(depth: Int)
  // None of these is inside another, before or after. Every move is to or from a folder's own home,
  // and one round never has both kinds, so none takes a place that another has to leave first.
  | moving(from_depth: Int, to_depth: Int)
  // Each of these is at its home, so none is inside another.
  | removing

// Splits a plan into rounds. The steps of one round don't depend on each other, so a power cut may
// keep any of them and undo the rest.
pub fn rounds(planned: [Step]) -> List<[Step]> { planned.chunks_by(round_of) }

fn round_of(step: Step) -> Round {
  match step {
    :create(_, path) => :creating(depth(path))
    :move(from, to) => :moving(depth(from), depth(to))
    :remove_if_empty(_) => :removing
  }
}

// Sends each misplaced folder home, which empties every position that's about to be filled. The
// innermost go first, while the surveyed paths to them still hold.
fn take_off(assembly: Assembly, survey: Survey) -> List<Step> {
  var moves = List<(Text, Text)>()
  for holder, path in survey.paths {
    home = layout.home(holder)
    if path != home and not is_fitted_rightly(holder, assembly, survey) { moves.push((path, home)) }
  }

  moves.sort_by(((from, _)) => (-depth(from), from[..]))
  moves.map(((from, to)) => Step.move(from, to))
}

// Fills the positions from the outermost in, so that each holder has reached its place. At each
// depth the new folders come first, which lets one sync cover them all.
fn put_on(assembly: Assembly, roster: Roster, survey: Survey) -> List<Step> {
  var arrivals = List<(Text, Step)>()
  for holder in roster.current {
    if not survey.paths.has(holder) {
      to = layout.path_of(assembly, holder)
      arrivals.push((to, :create(holder, to)))
    } else if holder is :part(part)
        and assembly.slots.has(part)
        and not is_fitted_rightly(holder, assembly, survey) {
      to = layout.path_of(assembly, holder)
      arrivals.push((to, :move(layout.home(holder), to)))
    }
  }

  arrivals.sort_by(((to, step)) => (depth(to), step is :move(_, _), to[..]))
  arrivals.map(((_, step)) => step)
}

fn tidy(roster: Roster, survey: Survey) -> List<Step> {
  survey.paths.keys()
    .filter(holder => roster.ever.has(holder) and not roster.current.has(holder))
    .map(holder => Step.remove_if_empty(layout.home(holder)))
}

// Whether a folder is directly in its holder's, under the right name. If so it's never touched,
// and travels with that folder.
fn is_fitted_rightly(holder: Holder, assembly: Assembly, survey: Survey) -> Bool {
  holder is :part(part)
    and assembly.slots.get(part) is some(slot)
    and survey.paths.get(slot.holder) is some(outer)
    and survey.paths.get(holder) == "{outer}/{layout.fitted_name(part, slot)}"
}

fn depth(path: Str) -> Int { path.count("/") }
