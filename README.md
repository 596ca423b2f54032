# records

Keeps each aircraft part's records inside the folder of whatever it's fitted to. Give it reports of
fittings, removals and inspections in any order, and it replays them by date and moves the folders
to match. For a sale, it copies out one aircraft as it stood on a chosen day. It runs on Linux.

Build it with `stet release -o out/records`, and put out/ on your PATH.

## An example
```sh
records init fleet

cat > january.csv <<END
report,revision,date,action,part,on_aircraft,on_part,position
R1,1,2026-01-05,fit,ESN-77,N101,,engine-1
R2,1,2026-01-05,fit,P-9,,ESN-77,fuel-pump
END
records add fleet january.csv
echo overhauled > fleet/aircraft/N101/engine-1=ESN-77/fuel-pump=P-9/log.txt

# The engine is reported on another aircraft, but not off the first. So it's frozen where it is.
cat > march.csv <<END
report,revision,date,action,part,on_aircraft,on_part,position
R4,1,2026-03-02,fit,ESN-77,N202,,engine-2
END
records add fleet march.csv

# The removal arrives late, and the engine moves, with its pump.
cat > late.csv <<END
report,revision,date,action,part,on_aircraft,on_part,position
R3,1,2026-03-01,remove,ESN-77,N101,,engine-1
END
records add fleet late.csv
cat fleet/aircraft/N202/engine-2=ESN-77/fuel-pump=P-9/log.txt

records copy fleet N101 --on 2026-02-14 --to sale
cat sale/manifest.csv sale/N101/engine-1=ESN-77/fuel-pump=P-9/log.txt
```

## Commands
| Command | What it does |
|-|-|
| `init FLEET` | Makes a folder for a fleet, unless it's one that has lost its reports.csv |
| `add FLEET FILE...` | Records the reports in FLEET/reports.csv, and moves the folders |
| `sync FLEET` | Finishes a run that was cut short, and puts back parts' folders that were moved by hand |
| `sync FLEET --create-missing` | Does that, and gives an empty folder to each part or aircraft that has none |
| `status FLEET` | Lists the parts that are frozen or left behind and why, and what `sync` would create or move |
| `refile FLEET OLD NEW` | Moves the records that a corrected serial number left behind into the new part's folder |
| `copy FLEET AIRCRAFT --on DATE --to NEW` | Copies the aircraft as it stood at the end of that day, with a manifest, to a folder of mode 700 |

The exit code is 0 if all is in order, and 2 for a failure. It's 1 if the command did its work, but
parts are frozen, left behind or in doubt, or `status` found moves pending. Commands can run at the
same time.

## Reports
- `action` is `fit`, `remove`, `seen`, `empty` or `cancel`. A position's holder goes in either
  `on_aircraft` or `on_part`.
- To correct a report, send it again with a higher `revision`. To withdraw it, do that with `cancel`.
- Names are printable ASCII, up to 127 characters, with no `/` or `=` and no dot at the start. Their
  case doesn't matter.

Reports contradict each other if they put a part in two places or inside itself, put two parts in
one position, fit a part that's already there or remove one that isn't, or give one revision two
different contents. The parts involved freeze until a late report, a correction or an inspection
settles it. So does a part that's fitted, removed and fitted at one position on one day, or the
reverse, since one of those reports may be a repeat.

## Inspections
If a lost report never turns up, go and look. `seen` says that a part was in a position, or with no
holder and no position, that it was fitted to nothing. `empty` has a holder and a position but no
part, and says that nothing was there. This carries on from the example above:

```sh
# A new pump is fitted, and the old one's removal is lost. Both freeze.
cat > april.csv <<END
report,revision,date,action,part,on_aircraft,on_part,position
R5,1,2026-04-01,fit,P-10,,ESN-77,fuel-pump
END
records add fleet april.csv

# Someone finds the new one on the engine, and the old one on a shelf. Both thaw.
cat > look.csv <<END
report,revision,date,action,part,on_aircraft,on_part,position
I1,1,2026-05-01,seen,P-10,,ESN-77,fuel-pump
I2,1,2026-05-01,seen,P-9,,,
END
records add fleet look.csv
cat fleet/loose/part=P-9/log.txt
```

An inspection speaks of the end of its day, and overrules all earlier reports about its part and its
position. The part goes there with its own parts, and thaws, though they don't. Any other part in
that position goes to loose/, and neither freezes nor thaws. Later reports carry on from there.

**An inspection is believed even if it's wrong.** One with a mistyped serial number or position
moves folders and ends a freeze, and a copy of its day won't flag the part. Correct or cancel it
like any other report.

It's only *disputed* if another of that day contradicts it, if it would undo that day's fitting or
removal, if it would put a part inside itself, or if its revision has two contents. It then settles
nothing, and freezes the part that it names and any that the reports have in its position, unless an
undisputed inspection sees them that day:

    frozen loose/part=E2: I1 and I2 disagree about 2026-03-01

An inspection doesn't say when a part moved. So copies of earlier days keep their parts and the
doubts of a freeze that hadn't ended, and flag a part that turned out to have left or come aboard:

    in doubt E1 (copied): I1 shows on 2026-03-01 that it has moved, and no report says when

An undisputed inspection on the day of the copy settles its part and its position. In the manifest,
a part that only an inspection put in its place has that as its `report`, and an empty `fitted`.

## Folders
An aircraft is at `aircraft/REGISTRATION`, a fitted part at `POSITION=SERIAL` inside its holder, and
any other part at `loose/part=SERIAL`. Everything else in those folders is their records. A part's
folder is known by its name, so keep the `=SERIAL`. To bring in a part's existing records, put them
in `loose/SERIAL` before its first report is added. Don't end the name of a folder of records with
`=` and a serial number, and don't move or rename an aircraft's folder.

If a part or an aircraft that the recorded reports name has no folder, `add`, `sync`, `status` and
`copy` name it and refuse. Put the folder back, or run `sync FLEET --create-missing`, which also
starts a fleet from a reports.csv of your own. Corrected and canceled reports don't count, so you can
rename `left=E1` to `left=E7` and then add the correction. Once a run has recorded or moved anything,
plain `sync` or the next `add` finishes it, however it was cut short.

## Moves by hand during a copy
A copy has the files and folders that its parts had at one moment of its run. If someone adds,
removes, renames or moves something in a folder that it takes, the copy is either right for that
moment, or is refused and leaves nothing. Work on other records doesn't stop it.

    records: fleet/aircraft/N101 changed while it was being copied. Try again

These are the limits:

- A move that's made before the copy first looks at the folders concerned is like one made before
  the command. A record then belongs to whichever folder it's in.
- A change to a folder is seen by its change time. It can be missed if it comes within one tick of
  the disk's clock after the one before, which is a few milliseconds, or 2 seconds on FAT. A network
  disk that caches those times can hide it for longer.
- If a left-behind part's own folder is moved while the fleet is being searched, the copy can miss
  its warning.
- If other parts' folders are moved over and over, one can seem lost or doubled in two searches in a
  row. The copy is then refused.

## If reports.csv is lost
Put it back, from a backup if you have one. Until then every command refuses the fleet, even `init`,
if a folder with `=` in its name is directly in loose/ or in an aircraft's folder. If that's only a
folder of records in a new fleet, rename it.

To start again from the original report files, add all of them to a spare fleet, corrections and
inspections too, and take its reports.csv:

```sh
records init spare
records add spare january.csv march.csv late.csv april.csv look.csv
cp spare/reports.csv fleet/
rm -r spare
records status fleet
```

If `status` lists moves as pending, a file may be missing, so look for it before you `add` or
`sync`. But a clean `status` doesn't show that you have them all.

## Corrected serial numbers
A correction alone moves no records, since the old serial number may be a real part's. A part is
*left behind* if a report once fitted, removed or saw it and now names another, no report's highest
revision fits, removes or sees it, and its folder has anything in it, even another part's folder.
`add`, `sync`, `refile` and `status` list it, and a copy flags the new part if that's aboard:

    left behind loose/part=E1: R1 now names E7
    in doubt E7 (copied): R1 once named E1, and loose/part=E1 isn't empty

Nothing freezes. If the old number is a real spare's, report it as `seen`. Otherwise move its
records with `records refile fleet E1 E7`:

    move loose/part=E1/certs -> aircraft/N1/left=E7/certs
    move loose/part=E1/log.txt -> aircraft/N1/left=E7/log.txt
    remove empty loose/part=E1

Parts that are reported on the old number don't go with the new one, so correct their reports too.
Even with an empty folder, the old number is left behind while a report that counts has it as its
holder:

    left behind loose/part=E1: R1 now names E7, and R2 still names E1
    in doubt E7 (copied): R1 once named E1, and R2 still does

A refiling is refused, and changes nothing, if:

- OLD isn't left behind, or no report that once named it now names NEW.
- The reports that once named OLD now name more than one part. Only you can tell whose each record
  is, so divide them by hand among those parts' folders, and then run `sync`.
- `sync` has folders to create or move, or `status` would refuse.
- NEW's folder already has something with a record's name, or a record would pass for a part's folder
  there. Nothing is replaced or merged, so rename it first.

If a record can't be moved, the others are put back. If the run is killed, give it again, or run
`sync` if the old folder is already empty.

Nothing is noticed if the old number is fitted, removed or seen by another report, if the report was
canceled and sent under a new name, or if it's the registration that was corrected. `refile` then
refuses too.

## What's proved
The *replay* works out from the reports where each part is on a given day. These rules are proved of
its answer, as long as time and memory don't run out:

- The same reports give the same answer, in whatever order they arrive. Merging a new batch with the
  old reports loses none, and makes none up.
- A part that isn't frozen is where its own reports and the undisputed inspections put it, on any
  day, and is loose if that's nowhere. Only each report's highest revision counts, and a fitting and
  a removal at one position on one day cancel out, however many there are of each.
- At the end of its day, a part is where an undisputed inspection saw it, and isn't frozen, and the
  position has nothing else in it.
- No position holds two parts, no part has two positions, and no part is inside itself. A part is
  never fitted anywhere new while it's frozen.
- No reports, however wrong, can crash the replay.

Which parts freeze, which inspections count as undisputed, and how long the replay takes are only
tested. So are reading and writing reports.csv, and that the folders and sale copies match the
replay's answer.

These rules are proved of what the program does on disk:

- It deletes no record, and overwrites no file unless it's named reports.csv. Otherwise it only
  makes new files and folders, renames to a free name, and removes empty folders.
- `status` changes nothing. `copy` only makes a new folder, and clears away what a killed copy to
  that name left.
- `add` makes new folders before it saves the reports, and saves none if that fails.
- `refile` saves no report, and makes no file or folder. When it refuses, it has moved and removed
  nothing. That doesn't cover a run that fails on a disk error.

Those limit the kinds of change, and don't show that a change is the right one. It's only tested
that records go to the right folder, that the right folders are made, that a new reports.csv has all
that the old one had, and that all this outlasts a power cut. It's also only tested that `refile`
refuses when it should, and puts the records back if one can't be moved.

## What's checked as it runs
- That no part or aircraft has two folders or has lost its one, before anything is recorded, moved or
  copied. A folder is known only by its name, so one that was emptied by hand isn't noticed.
- That a copy is outside the fleet, and that no file changed while it was read. A change that keeps
  both the file's size and its modification time isn't seen.
- That no folder that a copy takes has changed between the search of the fleet and its listing, and
  that each file is still the one that was listed.

## What's only tested
- Which inspections are disputed, which parts freeze, and when a frozen one gives way, against a
  slow model with up to twelve parts. The reports of a true history freeze nothing, unless an event
  is repeated within a day. Which report a reason names is only tested on examples.
- That adding inspections never changes which parts are in a copy of an earlier day, on drawn
  histories. True inspections raise no doubt about a true history, and hide none that a wrong copy
  needs. However many earlier reports were lost, inspecting everything makes later copies right.
- That the folders on disk follow the replay, with one for each part, and that every record ends up
  in the same place in any order of arrival, on drawn histories. Drawn moves by hand are undone
  or refused, and a folder of records that's named like a part's isn't carried off.
- A simulated kill, power cut or disk failure at each file operation, and two commands at once, on a
  fleet built by hand.
- That each folder that's renamed or deleted is missed, and that runs which are killed or lose power
  never need `--create-missing` and never hide a loss, on drawn histories.
- That a sale copy has all of its parts' records and nobody else's, on disk and on drawn histories.
  It appears whole or not at all, even if a record changes at any of its file operations, and its
  folder has mode 700 at each of them.
- That a copy is right or refused if a part, a record or a folder of records is moved at any of its
  file operations, and that moves elsewhere make no difference, on a fleet built by hand. A script
  also moves things back and forth on a real disk.
- Which parts a copy flags, against a model of the rule in NOTES.md. If one lost report, or one with
  two contents, makes a copy wrong and leaves a contradiction, the copy flags a part. A lost or wrong
  report that contradicts nothing can't be seen, so an exit code of 0 doesn't rule one out.
- Which parts are left behind, against a model of the rule. If one serial number was wrong throughout
  a true history and is then corrected, every copy with that part aboard flags it, until its records
  are refiled and the reports of the parts on it are corrected too.
- That just the right refilings are done, and that the records then go with the new part and are in
  its copy, on drawn histories. No record is lost to a simulated kill, power cut or disk failure,
  though a power cut can leave a file in both folders.
- That every command refuses a fleet that has lost its reports.csv, and that starting again from the
  original reports restores it, on drawn histories.
- Reading and writing the CSV, and which folders are looked at.
- Size: with 150,000 parts and 870,000 reports, a command took 3 to 15 seconds, and `copy` 750 MB.
  With an inspection of every part as well, `copy` took 930 MB. Refiling 150,000 records there took
  6 seconds. With all 150,000 fittings disputed, and an inspection a day for 20 years, `status` and
  `copy` took 5 seconds at most, and the `add` that moved nearly every folder took 10.
