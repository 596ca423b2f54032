# Notes

## Rules that must always hold
1. No record is lost, changed or parted from its part, even if the program is killed or the power
   fails.
2. Each part has exactly one folder, and it's inside the folder of whatever the part is fitted to.
3. No position holds two parts at once, and no part ends up inside itself.
4. Contradictory reports freeze only the parts involved. Every other part is where its own reports
   put it, unless an inspection has since found its position without it.
5. The same reports give the same tree, in whatever order they arrive.
6. A sale copy has the parts that were on the aircraft that day, with all their records and nobody
   else's, even if someone moves things while it's made. It appears whole or not at all, and making
   it changes nothing in the fleet.
7. A part or an aircraft that has lost its folder never gets an empty one unless the user asks.
8. Being killed at any moment never makes the program ask for `--create-missing`.
9. A copy's top folder has mode 700 from the moment it appears.
10. At the end of its day, a part is where an undisputed inspection saw it, and isn't frozen,
    whatever the earlier reports say and whenever they arrive.
11. An inspection never changes which parts are in a copy of an earlier day, unless it reuses a
    report's number, and so corrects that report or disputes its revision.
12. Records that were refiled go wherever the new part goes, and are in its sale copies.
13. A refiling that's refused changes nothing.
14. While a correction leaves parts reported on the old serial number, a copy with the new one
    aboard says so. The exception is an old number that another report fits, removes or sees. That
    is a real part, and those reported on it count as its own.
15. `init` never makes a fleet that has lost its reports look in order. The exception is one where
    no part has a folder in loose/ or on an aircraft, which can't be told from a new fleet.

## Other rules
A report *counts* unless a higher revision corrects or cancels it. A *disputed revision* is one that
has arrived with different contents, and each of its versions counts.

### Reports
- A batch with a bad line is refused whole. Other columns are allowed, but aren't kept, and a
  `cancel` needs only its report and revision. So `add` is refused while the fleet's own reports.csv
  has other columns.
- Reports have no time of day, so one day's are taken in whichever order makes them true. Two
  reports of the same event agree, and count once. A day with as many fittings as removals of a part
  at one position leaves the part as it was. If it freezes for a possible repeat, cancel the repeat,
  or the two reports that undo each other.
- A frozen part stays where the reports had it on the day before its first contradiction. Unless an
  inspection moves it, it gives way, and goes to loose/, only when its own reports have since taken
  it off and a part that isn't frozen needs the place. Its own parts aren't frozen, and can still be
  swapped.

### Inspections
- An inspection comes after its day's fittings and removals. If those freeze a part, it keeps that
  reason. A fitting and a removal at one position that day count as neither, so they dispute no
  inspection.
- Whether an inspection puts a part inside itself goes by the reports and by that day's other
  undisputed inspections, and not by where a frozen part was left. Each one on the ring is disputed.
- Of inspections that agree, the first in text order is named. A part that several disputed ones
  freeze has the first pair that any of them is in, in text order too. A pair may be an inspection
  and the fitting or removal that it would undo.

### What a copy flags
A copy flags a part for the first of these reasons that fits.

1. **Frozen aboard.** The part is aboard or is reported aboard, and it's frozen on the chosen day,
   or freezes later, before a removal or an inspection has taken it off. A freeze counts unless it
   has ended by the chosen day, even one that an inspection ends on the day that it began.
2. **Missing fitting.** Its next report takes it off a position aboard where no report had it.
3. **Unclear report.** A report about it, at a position aboard and by the chosen day, is a disputed
   revision, may be either repeated work or a repeated report, or is a disputed inspection. That
   ends once an undisputed inspection settles the part or the position, even if the part stays
   frozen.
4. **Unreported move.** It's aboard, and a later inspection takes it from its position before a
   removal does. Or its next report sees it in a position aboard where no report had it.
5. **Left behind.** It's aboard, and a report that now names it once named a part that's left
   behind.

In these, a fitting and a removal at one position on one day count as neither, and an undisputed
inspection counts as a report. A disputed one can see a part aboard, and so raise a doubt, but never
lifts one. An undisputed inspection on the chosen day clears its part and its position of the first
four reasons, for that day alone.

### Folders
- If a part or an aircraft has two folders, or a folder can't be read, nothing is recorded, moved or
  copied until someone mends that. Hidden folders and lost+found at the fleet's top aren't looked
  at, and no link inside the fleet is followed.
- A known part's folder is found anywhere in the fleet. So while there's a part 2024, any
  `year=2024` is a second folder, and one fleet can't be kept inside another. A `POSITION=SERIAL`
  folder that no report names goes to loose/ if reports use that position on that holder, and
  otherwise counts as records.
- A new part takes a `NAME=SERIAL` folder only if it's directly in loose/, or NAME is a position
  that reports use. If there's any other, such as year=2024 for part 2024, the batch is refused. If
  only corrected or canceled reports name the part, such a folder counts as records.
- A part that only corrected or canceled reports name goes to loose/. Its folder, or such an
  aircraft's, is removed once it's empty.
- A batch excuses a lost folder only if, with the batch, no report that counts names its owner. So
  one that corrects just a date, or that also fits the old serial number elsewhere, is refused.
- If an aircraft has lost its folder, and a folder elsewhere in the fleet has its registration as
  its name, even `--create-missing` is refused, until someone moves that back or makes a new one.
- With no reports.csv, any folder directly in aircraft/ counts as an aircraft's. The part's folder
  that's named is the first by its whole path. `init` also refuses if it can't look in one of them.

### Runs that are cut short
- New folders are made in `.new-folders` at the fleet's top, and renamed into place, so any group or
  ACL that they inherit is the top's. A run that's cut short before it has made them all has
  recorded and moved nothing, and has to be given again, even `sync --create-missing`. The next
  `add` or `sync` places or removes any that are left there, and until then a copy that needs one is
  refused.
- A part passes through loose/ when it moves, and may be left there. A power cut can undo some of
  the latest moves and keep others, and `sync` finishes them.
- A copy that's killed leaves a private `.partial-tree-of-NAME` beside its folder, which the next
  copy to that name removes.

### Corrected serial numbers
- Parts that are left behind are listed after the frozen ones, in order of serial number, each with
  its first reason in text order, by report and then by serial number. Any report that counts keeps
  its holder left behind, even a removal or an `empty`, and whatever the day of the copy. The first
  such report is named only if the holder's folder is empty. While moves are pending, `status` and
  `copy` go by what the folder has in it now, and name it by the place that `sync` will give it, as
  for a frozen part.
- `refile` goes by every report that once named OLD, and not just the one that a `left behind` line
  gives. A report names the part that it fits, removes or sees, and not that part's holder, and one
  that's now canceled names no part. A name that's in both folders refuses the refiling even for two
  folders or two equal files. So does a folder such as `pump=X`, if reports use `pump` on NEW, or a
  file with the very name that they give a part's folder there. The folders of parts that are fitted
  to OLD aren't its records, so they stay. No folder but OLD's is removed, and even that is kept
  while a report that counts has OLD as a holder.
- A refiling that fails partway prints a line only for each record that it can't put back. One
  that's killed leaves each record in one of the two folders. A power cut can leave a file in both,
  and `refile` is then refused until someone deletes the one in OLD's.

### The files in a copy
- A copy is refused if its folder exists, or if the records have a link, a pipe or a device. It can
  also be refused if, as it runs, a file that it takes is replaced, as many editors do to save it,
  or a folder that it takes gets a new mode or owner, or gains or loses a part that isn't copied.
- A copy keeps files' dates to the second, unless they're centuries away, and keeps private ones
  private. Otherwise its files and folders have the usual mode for new ones, less the umask, even
  where a default ACL would allow more. They have the group of any new file, and not the original's.
