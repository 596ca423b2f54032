# records

`records` is a Linux command for a firm that leases out aircraft. It keeps each part's records in a
folder of their own, inside the folder of whatever the part is fitted to, such as a pump's inside
its engine's. You give it reports of fittings, removals and inspections, in any order, and it moves
the folders to match. When an aircraft is sold, it copies out the records of the parts that were on
it on a day that you choose.

## An example
Build the program with `stet release -o out/records`, and put out/ on your PATH. Then run these
commands in an empty folder. Each group is followed by what it prints.

Start a fleet, and report an engine on aircraft N101, with a pump on it. Whatever you put in a
part's folder is that part's records.

```sh
records init fleet
cat > january.csv <<END
report,revision,date,action,part,on_aircraft,on_part,position
R1,1,2026-01-05,fit,ESN-77,N101,,engine-1
R2,1,2026-01-05,fit,P-9,,ESN-77,fuel-pump
END
records add fleet january.csv
echo overhauled > fleet/aircraft/N101/engine-1=ESN-77/fuel-pump=P-9/log.txt
```
```text
create aircraft/N101
create aircraft/N101/engine-1=ESN-77
create aircraft/N101/engine-1=ESN-77/fuel-pump=P-9
```

The engine is then reported on another aircraft, but not off the first. The reports contradict each
other, so the engine is *frozen*, which means that its folder stays where it is.

```sh
cat > march.csv <<END
report,revision,date,action,part,on_aircraft,on_part,position
R4,1,2026-03-02,fit,ESN-77,N202,,engine-2
END
records add fleet march.csv
```
```text
create aircraft/N202
frozen aircraft/N101/engine-1=ESN-77: R4 fits ESN-77 to engine-2 on aircraft N202 on 2026-03-02, but R1 has had it at engine-1 on aircraft N101 since 2026-01-05
```

The removal arrives late. The engine's folder now moves, and takes the pump's with it. On the way it
passes through loose/, where the parts that are fitted to nothing are kept.

```sh
cat > late.csv <<END
report,revision,date,action,part,on_aircraft,on_part,position
R3,1,2026-03-01,remove,ESN-77,N101,,engine-1
END
records add fleet late.csv
```
```text
move aircraft/N101/engine-1=ESN-77 -> loose/part=ESN-77
move loose/part=ESN-77 -> aircraft/N202/engine-2=ESN-77
```

N101 is sold as it stood on February 14, when it still had the engine. The copy comes with a
manifest, which lists its parts, and flags any that the reports leave in doubt.

```sh
records copy fleet N101 --on 2026-02-14 --to sale
cat sale/manifest.csv sale/N101/engine-1=ESN-77/fuel-pump=P-9/log.txt
```
```text
copied N101 as it stood on 2026-02-14, with 2 parts
folder,part,fitted,report,doubt
"N101/engine-1=ESN-77","ESN-77","2026-01-05","R1",""
"N101/engine-1=ESN-77/fuel-pump=P-9","P-9","2026-01-05","R2",""
overhauled
```

## What's proved, and what's only tested
A rule that's *proved* has been checked by the compiler for every possible input. One that's only
*tested* has been tried on many examples. `stet prove --thorough` checks the proofs, and
`stet test --thorough --scripts` runs the tests.

### Proved
The *replay* works out from the reports where each part is on a given day. These rules are proved of
its answer, as long as time and memory don't run out:

- The same reports give the same answer, in whatever order they arrive. Merging a new batch with the
  old reports loses none, and makes none up.
- A part that isn't frozen is where its own reports and the undisputed inspections put it, on any
  day, and is loose if that's nowhere. Only each report's highest revision counts, and a fitting and
  a removal at one position on one day cancel out, however many there are of each.
- At the end of its day, a part is where an undisputed inspection saw it, and isn't frozen, and the
  position has nothing else in it.
- No position holds two parts, no part has two positions, and no part is inside itself. A part is
  never fitted anywhere new while it's frozen.
- No reports, however wrong, can crash the replay.

These rules are proved of what the program does on disk. They limit the kinds of change that it can
make, and don't show that a change is the right one.

- It deletes no record, and overwrites no file unless it's named reports.csv. Otherwise it only
  makes new files and folders, renames to a free name, and removes empty folders.
- `status` changes nothing. `copy` only makes a new folder, and clears away what a killed copy to
  that name left.
- `add` makes new folders before it saves the reports, and saves none if that fails.
- `refile` saves no report, and makes no file or folder. When it refuses, it has moved and removed
  nothing. That doesn't cover a run that fails on a disk error.

### Checked on every run
- Nothing is recorded, moved or copied if a part or an aircraft has two folders, or has lost its
  one.
- A copy is refused if it would be inside the fleet, or if a file or a folder that it takes is seen
  to change while it's made.

### Only tested
Everything else is only tested, including the points below. Many of the tests make up histories of
reports at random, and compare the program's answers with what really happened in them, or with a
second, simpler version of the rules.

- The right parts are frozen or reported as left behind, and the right inspections are disputed.
- Reports are read and saved correctly, and the folders on disk follow the replay, so that each
  record stays with its part.
- A sale copy has all of its parts' records and nobody else's, flags the right parts, and is
  private. It's either right or refused if someone moves things while it's made.
- `refile` moves the right records, refuses when it should, and puts them back if one can't be
  moved.
- A lost folder or a lost reports.csv is noticed.
- No record is lost if a command is killed, the power or the disk fails, or two commands run at
  once. The power cuts and the disk failures are simulated.

## Limits that a seller needs to know
Look through a copy before it goes to a buyer. Unless a point below says otherwise, the program
gives no warning of it, and exits with 0. The commands and the terms are explained in the sections
after this one.

### What's in a copy
- **A copy has records that were written after its day,** such as a later lessee's papers. The day
  only chooses the parts and where they sit, and each part brings all the records that it has today.
- A folder is known only by its name, so one that was emptied by hand isn't noticed.
- A folder of records that's named like a part's, such as `pump=manuals` on an engine that has a
  `pump` position, is left out. The next `sync` moves it to loose/.
- A link at `loose/SERIAL`, or a folder with a space after that name, brings in nothing. The part
  gets an empty folder, and is sold with no records.
- A record whose name begins with `.partial-tree-of-` stops a copy, with the message "the path or
  the operation is invalid". Rename the record.

### Reports that are wrong
- A lost or wrong report that contradicts nothing can't be seen. One dated 2062 takes effect at
  once, and a file that's cut off in its last cell is accepted, with `engi` for `engine-1`. If
  reports.csv loses its last lines, `status` may list pending moves, but `copy` goes by what's left.
- A holder in the wrong column makes a second holder. A pump with its engine E1 in `on_aircraft`
  goes to a new aircraft/E1, and is missing from the copy of the real aircraft.
- A bare `"` in a notes column, such as a ditto mark, can swallow rows. Everything up to the next
  one is read as a single note, so those reports aren't recorded.
- If a part is fitted, removed and fitted again at one position on one day, and the removal is
  reported twice, the part is left loose.
- Every part needs its own serial number, and a position holds one part. A stand-in number such as
  NSN, or one position used as a shelf, freezes its parts, which the program does say. It also gets
  slow: an `add` of 100,000 fittings of one number took a minute, and one that put 50,000 parts on
  a shelf and took them off again took 16 seconds.

### Records that stay behind
The program flags the records that most corrected serial numbers leave behind. In the cases below it
doesn't, and `refile` is refused, so move the records by hand. Until then, a copy lacks them.

- A correction is canceled afterward, or a report is canceled and sent again under a new name.
- An inspection has a mistyped serial number or position. It's taken as true, so `seen` with E11 for
  E1 sends E1 and its parts to loose/, and later copies have an empty E11. Here, just correct or
  cancel the inspection.
- A serial number was only wrong in `on_part`, or it's an aircraft's registration that's corrected.
- Another report fits, removes or sees the old serial number. So two serial numbers that were mixed
  up keep each other's records, even once the reports are corrected.

Records that are refiled keep their own modes, but lose the shield of the old folder's mode. If only
that folder kept them private, others may now be able to read them.

### Changes while a copy is made
A copy has the files and folders that its parts had at one moment of its run. If someone adds,
removes, renames or moves something in a folder that it takes, the copy is either right for that
moment, or is refused and leaves nothing. Work on other records doesn't stop it.

    records: fleet/aircraft/N101 changed while it was being copied. Try again

That has these limits:

- A move that's made before the copy first looks at the folders concerned is like one made before
  the command. A record then belongs to whichever folder it's in.
- A change to a folder is seen by its change time. It can be missed if it comes within one tick of
  the disk's clock after the one before, which is a few milliseconds, or 2 seconds on FAT. A network
  disk that caches those times can hide it for longer.
- A change to a file isn't seen if it keeps both the file's size and its modification time.
- If a left-behind part's own folder is moved while the fleet is being searched, the copy can miss
  its warning.
- If other parts' folders are moved over and over, one can seem lost or doubled in two searches in a
  row. The copy is then refused.

## Commands
| Command | What it does |
|-|-|
| `init FLEET` | Makes a folder for a fleet, unless it's one that has lost its reports.csv |
| `add FLEET FILE...` | Records the reports in FLEET/reports.csv, and moves the folders |
| `sync FLEET` | Finishes a run that was cut short, and puts back parts' folders that were moved by hand |
| `sync FLEET --create-missing` | Does that, and gives an empty folder to each part or aircraft that has none |
| `status FLEET` | Lists the parts that are frozen or left behind and why, and what `sync` would create or move |
| `refile FLEET OLD NEW` | Moves the records that a corrected serial number left behind into the new part's folder |
| `copy FLEET AIRCRAFT --on DATE --to NEW` | Copies the aircraft as it stood at the end of that day, with a manifest, to a folder of mode 700 |

The exit code is 0 if all is in order, and 2 for a failure. It's 1 if the command did its work, but
parts are frozen, left behind or in doubt, or `status` found moves pending. So a frozen part doesn't
stop a copy. Commands can run at the same time.

## Reports
- `action` is `fit`, `remove`, `seen`, `empty` or `cancel`. A position's holder goes in either
  `on_aircraft` or `on_part`.
- To correct a report, send it again with a higher `revision`. To withdraw it, do that with `cancel`.
- Names are printable ASCII, up to 127 characters, with no `/` or `=` and no dot at the start. Their
  case doesn't matter.

Reports contradict each other if they put a part in two places or inside itself, put two parts in
one position, fit a part that's already there or remove one that isn't, or give one revision two
different contents. The parts involved freeze until a late report, a correction or an inspection
settles it. So does a part that's fitted, removed and fitted at one position on one day, or the
reverse, since one of those reports may be a repeat.

## Inspections
If a lost report never turns up, go and look. `seen` says that a part was in a position, or with no
holder and no position, that it was fitted to nothing. `empty` has a holder and a position but no
part, and says that nothing was there. This carries on from the example above:

```sh
# A new pump is fitted, and the old one's removal is lost. Both freeze.
cat > april.csv <<END
report,revision,date,action,part,on_aircraft,on_part,position
R5,1,2026-04-01,fit,P-10,,ESN-77,fuel-pump
END
records add fleet april.csv

# Someone finds the new one on the engine, and the old one on a shelf. Both thaw.
cat > look.csv <<END
report,revision,date,action,part,on_aircraft,on_part,position
I1,1,2026-05-01,seen,P-10,,ESN-77,fuel-pump
I2,1,2026-05-01,seen,P-9,,,
END
records add fleet look.csv
cat fleet/loose/part=P-9/log.txt
```
```text
create loose/part=P-10
frozen loose/part=P-10: R5 fits P-10 to fuel-pump on ESN-77 on 2026-04-01, but R2 has had P-9 there since 2026-01-05
frozen aircraft/N202/engine-2=ESN-77/fuel-pump=P-9: R5 fits P-10 to fuel-pump on ESN-77 on 2026-04-01, but R2 has had P-9 there since 2026-01-05
move aircraft/N202/engine-2=ESN-77/fuel-pump=P-9 -> loose/part=P-9
move loose/part=P-10 -> aircraft/N202/engine-2=ESN-77/fuel-pump=P-10
overhauled
```

An inspection speaks of the end of its day, and overrules all earlier reports about its part and its
position. The part goes there with its own parts, and thaws, though they don't. Any other part in
that position goes to loose/, and neither freezes nor thaws. Later reports carry on from there.

An inspection is taken as true even if it's wrong, so correct or cancel it like any other report.
It's only *disputed* if another of that day contradicts it, if it would undo that day's fitting or
removal, if it would put a part inside itself, or if its revision has two contents. It then settles
nothing, and freezes the part that it names and any that the reports have in its position, unless an
undisputed inspection sees them that day:

    frozen loose/part=E2: I1 and I2 disagree about 2026-03-01

An inspection doesn't say when a part moved. So copies of earlier days keep their parts and the
doubts of a freeze that hadn't ended, and flag a part that turned out to have left or come aboard:

    in doubt E1 (copied): I1 shows on 2026-03-01 that it has moved, and no report says when

An undisputed inspection on the day of the copy settles its part and its position. In the manifest,
a part that only an inspection put in its place has that as its `report`, and an empty `fitted`.

## Folders
An aircraft is at `aircraft/REGISTRATION`, a fitted part at `POSITION=SERIAL` inside its holder, and
any other part at `loose/part=SERIAL`. Everything else in those folders is their records. A part's
folder is known by its name, so keep the `=SERIAL`. To bring in a part's existing records, put them
in `loose/SERIAL` before its first report is added. Don't end the name of a folder of records with
`=` and a serial number, and don't move or rename an aircraft's folder.

If a part or an aircraft that the recorded reports name has no folder, `add`, `sync`, `status` and
`copy` name it and refuse. Put the folder back, or run `sync FLEET --create-missing`, which also
starts a fleet from a reports.csv of your own. Corrected and canceled reports don't count, so you can
rename `left=E1` to `left=E7` and then add the correction. Once a run has recorded or moved anything,
plain `sync` or the next `add` finishes it, however it was cut short.

## If reports.csv is lost
Put it back, from a backup if you have one. Until then every command refuses the fleet, even `init`,
if a folder with `=` in its name is directly in loose/ or in an aircraft's folder. If that's only a
folder of records in a new fleet, rename it.

To start again from the original report files, add all of them to a spare fleet, corrections and
inspections too, and take its reports.csv:

```sh
records init spare
records add spare january.csv march.csv late.csv april.csv look.csv
cp spare/reports.csv fleet/
rm -r spare
records status fleet
```

If `status` lists moves as pending, a file may be missing, so look for it before you `add` or
`sync`. But a clean `status` doesn't show that you have them all.

## Corrected serial numbers
A correction alone moves no records, since the old serial number may be a real part's. A part is
*left behind* if a report once fitted, removed or saw it and now names another, no report's highest
revision fits, removes or sees it, and its folder has anything in it, even another part's folder.
`add`, `sync`, `refile` and `status` list it, and a copy flags the new part if that's aboard:

    left behind loose/part=E1: R1 now names E7
    in doubt E7 (copied): R1 once named E1, and loose/part=E1 isn't empty

Nothing freezes. If the old number is a real spare's, report it as `seen`. Otherwise move its
records with `records refile fleet E1 E7`:

    move loose/part=E1/certs -> aircraft/N1/left=E7/certs
    move loose/part=E1/log.txt -> aircraft/N1/left=E7/log.txt
    remove empty loose/part=E1

Parts that are reported on the old number don't go with the new one, so correct their reports too.
Even with an empty folder, the old number is left behind while a report that counts has it as its
holder:

    left behind loose/part=E1: R1 now names E7, and R2 still names E1
    in doubt E7 (copied): R1 once named E1, and R2 still does

A refiling is refused, and changes nothing, if:

- OLD isn't left behind, or no report that once named it now names NEW.
- The reports that once named OLD now name more than one part. Only you can tell whose each record
  is, so divide them by hand among those parts' folders, and then run `sync`.
- `sync` has folders to create or move, or `status` would refuse.
- NEW's folder already has something with a record's name, or a record would pass for a part's folder
  there. Nothing is replaced or merged, so rename it first.

If a record can't be moved, the others are put back. If the run is killed, give it again, or run
`sync` if the old folder is already empty.

## How long it takes
These were timed on a machine with four cores and a local disk, for a fleet of 300 aircraft and
150,000 parts. To repeat one, run its script in an empty folder, with the program's path in
`PROGRAM`.

| What was timed | Seconds | Script in test/ |
|-|-|-|
| The first `add`, which makes every part's folder | 9 | `large_history.py 300` |
| An `add` of 720,000 more reports, which makes 870,000 in all | 9 | the same |
| `status`, or a `sync` after a killed run, with those reports | 5 | the same |
| A `copy` of an aircraft with 500 parts, which needs 760 MB of memory | 6 | the same |
| A `copy` once every part has been inspected too, which needs 1 GB | 9 | `large_inspection.py 300` |
| A `refile` of 150,000 records in that fleet | 7 | `large_refiling.py 300` |
| An `add` that disputes every fitting, after an inspection a day for 20 years | 6 | `resent.py` |
| `status` or `copy` after that `add` | 3 | the same |
