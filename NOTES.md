# Notes

## Open questions
The ticket on wrong sale copies left these open, so they were decided here.

- **Is a part left behind as a holder if another report fits, removes or sees it?** No. The ticket
  keeps the other conditions, so it's then a real part, and those reported on it count as its own.
- **What if a fleet loses its reports.csv while no part has a folder in loose/ or on an aircraft?**
  It can't be told from records that are waiting to be brought in, so `init` accepts it.
- **Is a move that comes just after `copy` starts a move during the copy?** Not until the copy has
  looked at the folders concerned. Before that it's like any earlier move, so a record that's put in
  an aircraft's folder then is that aircraft's.
- **Can moving a part that isn't copied stop a copy?** Yes, if it goes into or out of a folder that
  is copied, since that looks like any other change to the folder.

The ticket on refiling left these open, and the owner has let them stand.

- **What if NEW's folder already has something with a record's name?** The whole refiling is
  refused, even for two folders or two equal files. Nothing is replaced, merged or renamed.
- **What if parts are still fitted to OLD?** Their folders aren't OLD's records, so they stay. The
  records move, if there are any, and OLD is left behind until those parts' reports are corrected.
- **What if a record would pass for a part's folder once it's in NEW's?** The refiling is refused,
  since the record wouldn't stay with NEW or be in its copies. That's a folder such as `pump=X`, if
  reports use `pump` on NEW, or a file with the very name that they give a part's folder there.

The ticket on inspections left these open, and the owner has let them stand.

- **Does an inspection undo a fitting and a removal at one position on its own day?** No. The two
  count as neither, as they do for copies, so the inspection is believed whatever it found.
- **Does a disputed report still put its part in doubt once its position has been inspected?** No,
  since the inspection overrules it. The part stays frozen, and is flagged if it's aboard.
- **Does a disputed inspection cast doubt on earlier days?** Yes. If it's the next report about a
  part, and sees it in a position aboard where no report had it, the copy flags the part. It never
  lifts a doubt.
- **Does seeing a part in its place clear the days before?** No, only that day. If the part freezes
  or is found gone afterward, with no removal, copies of all the other days still flag it.
- **Can an inspection change an earlier copy by reusing a report's number?** Yes, as any report can.
  It then corrects that report or disputes its revision, and it's the loss of that report that
  shows.

SPEC.md is a short brief, so these were decided here too, and the owner has let them stand.

1. **Does a sale copy leave out records written after the chosen day?** Not now. The day chooses
   which parts are copied and where they sit, and each brings all the records that it has today.
   Files have no trustworthy date, so someone should look through a copy before it goes to a buyer.
2. **Where does a frozen part stay?** Where the reports had it on the day before its first
   contradiction, and not wherever its folder happened to be, which would depend on the order of
   arrival. Unless an inspection moves it, it gives way, and goes to loose/, only when its own
   reports have since taken it off and a part that isn't frozen needs the place. Otherwise one bad
   report would freeze every part that used the position later.
3. **Is a second fitting without a removal a swap, or a contradiction?** A contradiction. The
   program doesn't guess a removal, and the parts thaw when its report arrives, or each when
   it's seen.
4. **Should a frozen part stop a sale copy?** Not now. The copy is made, says which parts are in
   doubt, and the exit code is 1.
5. **Can a folder of records be named like a part's?** Not now. While there's a part 2024, any
   `year=2024` stops every command until it's renamed. Ignoring it would also hide a real second
   folder, such as `Copy of left=E1`. For the same reason, one fleet can't be kept inside another:
   the outer one takes the folders of the parts that it knows.
6. **Is fit, remove, fit on one day a refit, or a repeated report?** The part freezes. Times of day
   in the reports would settle it. Without them, a refit whose removal is also reported twice looks
   like two trials, and leaves the part loose with no warning.
7. **Should a report that looks mistyped be refused?** Not now. One dated 2062 takes effect at once,
   and a file that's cut off in its last cell is accepted, with `engi` for `engine-1`.
8. **Are there parts with no serial number?** They aren't supported. A stand-in such as NSN is one
   frozen part, and 100,000 fittings of it made `add` take 18 seconds, which grows as their square.

## Rules that must always hold
1. No record is lost, changed or parted from its part, even if the program is killed or the power
   fails.
2. Each part has exactly one folder, and it's inside the folder of whatever the part is fitted to.
3. No position holds two parts at once, and no part ends up inside itself.
4. Contradictory reports freeze only the parts involved. Every other part is where its own reports
   put it, unless an inspection has since found its position without it.
5. The same reports give the same tree, in whatever order they arrive.
6. A sale copy has the parts that were on the aircraft that day, with all their records and nobody
   else's, even if someone moves things while it's made. It appears whole or not at all, and making
   it changes nothing in the fleet.
7. A part or an aircraft that has lost its folder never gets an empty one unless the user asks.
8. Being killed at any moment never makes the program ask for `--create-missing`.
9. A copy's top folder has mode 700 from the moment it appears.
10. At the end of its day, a part is where an undisputed inspection saw it, and isn't frozen,
    whatever the earlier reports say and whenever they arrive.
11. An inspection never changes which parts are in a copy of an earlier day.
12. Records that were refiled go wherever the new part goes, and are in its sale copies.
13. A refiling that's refused changes nothing.
14. While a correction leaves parts reported on the old serial number, a copy with the new one
    aboard says so.
15. `init` never makes a fleet that has lost its reports look in order.

## Other rules
- Reports have no time of day, so one day's are taken in whichever order makes them true. A part can
  come off and go back, or be tried and taken off again, on the same day.
- Two reports of the same event on the same day agree, and count once. But a part freezes if one
  day's reports fit it, remove it and fit it again at one position, or the reverse, since that may
  be repeated work or a repeated report. Cancel the repeat, or the two that undo each other. A day
  with as many fittings as removals there leaves the part as it was.
- Today's date plays no part, so a report dated in the future takes effect at once.
- A part whose first report is a removal is frozen until its fitting is reported, or it's seen.
- A frozen part's own parts aren't frozen, and can still be swapped.
- An inspection comes after its day's fittings and removals. If those freeze a part, it keeps that
  reason, and a freeze that the inspection ends that evening still casts doubt on earlier days.
- Whether an inspection puts a part inside itself goes by the reports and by that day's other
  undisputed inspections, and not by where a frozen part was left. Each one on the ring is disputed.
- A part that several disputed inspections freeze has the first pair that any of them is in, in text
  order. A pair may be an inspection and the fitting or removal that it would undo. Every version of
  a disputed revision can clash with another report.
- Of inspections that agree, the first in text order is the one that's named.
- A batch with a bad line is refused whole. Other columns are allowed, but aren't kept, and a
  `cancel` needs only its report and revision. So `add` is refused while the fleet's own reports.csv
  has other columns.
- If a part or an aircraft has two folders, or a folder can't be read, nothing is recorded, moved or
  copied until someone mends that. Hidden folders and lost+found at the fleet's top aren't looked at.
- With no reports.csv, any folder directly in aircraft/ counts as an aircraft's. The folder that's
  named is the first by its whole path. `init` also refuses if it can't look in one of them.
- A batch excuses a lost folder only if, with the batch, no report that counts names its owner. So
  one that corrects just a date, or that also fits the old serial number elsewhere, is refused.
- If an aircraft has lost its folder, and a folder elsewhere in the fleet has its registration as its
  name, even `--create-missing` is refused, until someone moves that back or makes a new one.
- New folders are made in `.new-folders` at the fleet's top, and renamed into place, so any group or
  ACL that they inherit is the top's. A run that's cut short may leave some there. The next `add` or
  `sync` places or removes them, and until then a copy that needs one is refused.
- A run that's cut short before it has made all of its new folders has recorded and moved nothing,
  and has to be given again. That goes for `sync --create-missing` too.
- A known part's folder is found anywhere in the fleet. A `POSITION=SERIAL` folder that no report
  names goes to loose/ if reports use that position on that holder, and otherwise counts as records.
- A new part takes a `NAME=SERIAL` folder only if it's directly in loose/, or NAME is a position that
  reports use. If there's any other, such as year=2024 for part 2024, the batch is refused. If only
  corrected or canceled reports name the part, such a folder counts as records.
- A part that only corrected or canceled reports name goes to loose/. Its folder, or such an
  aircraft's, is removed once it's empty.
- Parts that are left behind are listed after the frozen ones, in order of serial number. A line
  gives the first reason that fits, in text order by report and then by serial number, but a part
  that the reports put in doubt keeps that reason. Every version of a disputed revision counts.
- Any report that counts keeps its holder left behind, even a removal or an `empty`, and whatever
  the day of the copy. The first in text order is named, and only if the holder's folder is empty.
- While moves are pending, `status` and `copy` go by what a left-behind folder has in it now, and
  name it by the place that `sync` will give it, as for a frozen part.
- For `refile`, a report names the part that it fits, removes or sees, and not that part's holder.
  Every report counts, and not just the one that a `left behind` line gives. So does each version of
  a disputed revision, but a report that's now canceled names no part.
- `refile` removes no folder but OLD's, and keeps even that while a report that counts has OLD as a
  holder.
- If a refiling fails partway, what it has moved is put back, and it prints a line only for what
  can't be. One that's killed leaves each record in one of the two folders. Run it again, or run
  `sync` if OLD's is already empty. A power cut can leave a file in both, and `refile` is then
  refused until someone deletes the one in OLD's.
- A refiled record keeps its own mode, but is no longer shielded by the mode of OLD's folder.
- A part passes through loose/ when it moves, and may be left there by a run that's cut short. A
  power cut can undo some of the latest moves and keep others, and `sync` finishes them.
- A copy flags the frozen parts that are aboard or are reported aboard. It also flags a part whose
  missing removal or fitting could have been before the chosen day: one that's aboard and freezes
  before a report takes it off, or one whose next report takes it off a position aboard where no
  report had it. A fitting and a removal at one position on one day count as neither. An undisputed
  inspection counts as a report here. A freeze counts unless it has ended by the chosen day.
- A copy also flags a part if a report about it, at a position aboard and by the chosen day, has one
  revision with two different contents, may be either repeated work or a repeated report, or is a
  disputed inspection. That ends once an undisputed inspection settles the part or the position.
- A copy also flags a part that's aboard if a later inspection takes it from its position before a
  removal does, and one whose next report sees it in a position aboard where no report had it.
- A part that's seen on the chosen day is only flagged on account of one that's left behind, and no
  part is flagged on account of a position that's inspected that day. Disputed ones don't count.
- A copy keeps files' dates to the second, unless they're centuries away, and keeps private ones
  private. It's refused if the records have a link, a pipe or a device, if a file changes as it's
  read, or if its folder exists or is inside the fleet.
- A copy can also be refused if, as it runs, a file that it takes is replaced, as many editors do to
  save it, or such a folder's mode or owner changes.
- Inside a copy, files and folders have the usual mode for new ones, less the umask, even where a
  default ACL would allow more. They have the group of any new file, and not the original's.
- A copy that's killed leaves a private `.partial-tree-of-NAME` beside its folder, which the next
  copy to that name removes.
- Links aren't followed inside the fleet, so a link at `loose/SERIAL` brings in no records.
