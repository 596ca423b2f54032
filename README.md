# records

Keeps each aircraft part's records inside the folder of whatever it's fitted to. Give it reports of
fittings and removals in any order, and it replays them by date and moves the folders to match. For
a sale, it copies out one aircraft as it stood on a chosen day. It runs on Linux.

Build it with `stet release -o out/records`, and put out/ on your PATH.

## An example
```sh
records init fleet

cat > january.csv <<END
report,revision,date,action,part,on_aircraft,on_part,position
R1,1,2026-01-05,fit,ESN-77,N101,,engine-1
R2,1,2026-01-05,fit,P-9,,ESN-77,fuel-pump
END
records add fleet january.csv
echo overhauled > fleet/aircraft/N101/engine-1=ESN-77/fuel-pump=P-9/log.txt

# The engine is reported on another aircraft, but not off the first. So it's frozen where it is.
cat > march.csv <<END
report,revision,date,action,part,on_aircraft,on_part,position
R4,1,2026-03-02,fit,ESN-77,N202,,engine-2
END
records add fleet march.csv

# The removal arrives late, and the engine moves, with its pump.
cat > late.csv <<END
report,revision,date,action,part,on_aircraft,on_part,position
R3,1,2026-03-01,remove,ESN-77,N101,,engine-1
END
records add fleet late.csv
cat fleet/aircraft/N202/engine-2=ESN-77/fuel-pump=P-9/log.txt

records copy fleet N101 --on 2026-02-14 --to sale
cat sale/manifest.csv sale/N101/engine-1=ESN-77/fuel-pump=P-9/log.txt
```

## Commands
| Command | What it does |
|-|-|
| `init FLEET` | Makes a folder for a fleet |
| `add FLEET FILE...` | Records the reports in FLEET/reports.csv, and moves the folders |
| `sync FLEET` | Finishes a run that was cut short, and puts back parts' folders that were moved by hand |
| `sync FLEET --create-missing` | Does that, and gives an empty folder to each part or aircraft that has none |
| `status FLEET` | Lists the parts that are frozen or left behind and why, and what `sync` would create or move |
| `copy FLEET AIRCRAFT --on DATE --to NEW` | Copies the aircraft as it stood at the end of that day, with a manifest, to a folder of mode 700 |

The exit code is 0 if all is in order, and 2 for a failure. It's 1 if the command did its work, but
parts are frozen, left behind or in doubt, or `status` found moves pending. Commands can run at the
same time.

## Reports
- `action` is `fit`, `remove` or `cancel`. A fitting or a removal fills in either `on_aircraft` or
  `on_part`.
- To correct a report, send it again with a higher `revision`. To withdraw it, do that with `cancel`.
- Names are printable ASCII, up to 127 characters, with no `/` or `=` and no dot at the start. Their
  case doesn't matter.

Reports contradict each other if they put a part in two places or inside itself, put two parts in
one position, fit a part that's already there or remove one that isn't, or give one revision two
different contents. The parts involved freeze until a late report or a correction settles it. So
does a part that's fitted, removed and fitted at one position on one day, or the reverse, since one
of those reports may be a repeat.

## Folders
An aircraft is at `aircraft/REGISTRATION`, a fitted part at `POSITION=SERIAL` inside its holder, and
any other part at `loose/part=SERIAL`. Everything else in those folders is their records. A part's
folder is known by its name, so keep the `=SERIAL`. To bring in a part's existing records, put them
in `loose/SERIAL` before its first report is added. Don't end the name of a folder of records with
`=` and a serial number, and don't move or rename an aircraft's folder.

If a part or an aircraft that the recorded reports name has no folder, `add`, `sync`, `status` and
`copy` name it and refuse. Put the folder back, or run `sync FLEET --create-missing`, which also
starts a fleet from a reports.csv of your own. Corrected and canceled reports don't count, so you can
rename `left=E1` to `left=E7` and then add the correction. Once a run has recorded or moved anything,
plain `sync` or the next `add` finishes it, however it was cut short.

## Corrected serial numbers
Records don't follow a corrected serial number, since the old one may be a real part's. A part is
*left behind* if a report once fitted or removed it and now fits or removes another, no report's
highest revision fits or removes it, and its folder has anything in it, even another part's folder.
`add`, `sync` and `status` list it, and a copy flags the new part if that's aboard:

    left behind loose/part=E1: R1 now names E7
    in doubt E7 (copied): R1 once named E1, and loose/part=E1 isn't empty

Nothing freezes, and the warnings end once the folder is empty. Move the records by hand, and correct
the reports of any parts that are fitted to the old number. Nothing is noticed if the old number is
fitted or removed by another report, if the report was canceled and sent under a new name, or if it's
the registration that was corrected.

## What's proved
The proofs about reports begin once the CSV has been read, and end with the replay's answer to where
each part is. They don't reach the folders or what goes into a sale copy, and they assume that time
and memory don't run out.

- The ledger in memory has exactly the reports that it was given, and the same reports give the same
  ledger in any order. The replay reads nothing but that and the chosen day.
- A part that isn't frozen is where its own reports put it, on any day, and is loose if that's
  nowhere. Only each report's highest revision counts, and a fitting and a removal at one position
  on one day cancel out, however many there are of each. Which parts freeze is only tested.
- In the replay, no position holds two parts, no part has two positions, and no part is inside
  itself. A frozen part is never fitted anywhere new.
- No reports, however wrong, can make the replay panic, so it can always make a sound fitting. That
  it finishes, and how soon, is only tested.
- The program replaces no file unless it's named reports.csv. Its other changes are to make new
  files and folders, to rename to a free name, and to remove empty folders. `status` changes
  nothing, and `copy` only makes a new folder. That the new reports.csv has all that the old one had
  is only tested.
- Reports are only saved after the step that makes their new folders has succeeded. That it makes
  the right ones, and that they outlast a power cut, is only tested.

## What's checked as it runs
- That no part or aircraft has two folders or has lost its one, before anything is recorded, moved or
  copied. A folder is known only by its name, so one that was emptied by hand isn't noticed.
- That a copy is outside the fleet, and that no file changed while it was read. A change that keeps
  both the file's size and its modification time isn't seen.

## What's only tested
- Which parts freeze, and when a frozen one gives way, against a slow model with up to twelve parts.
  The reports of a true history freeze nothing, unless an event is repeated within a day.
- That the folders on disk follow the replay, with one for each part, and that every record ends up
  in the same place in any order of arrival, on drawn histories. Drawn moves by hand are undone
  or refused, and a folder of records that's named like a part's isn't carried off.
- A simulated kill, power cut or disk failure at each file operation, and two commands at once, on a
  fleet built by hand.
- That each folder that's renamed or deleted is missed, and that runs which are killed or lose power
  never need `--create-missing` and never hide a loss, on drawn histories.
- That a sale copy has all of its parts' records and nobody else's, on disk and on drawn histories.
  It appears whole or not at all, even if a record changes at any of its file operations, and its
  folder has mode 700 at each of them.
- Which parts a copy flags, against a model of the rule in NOTES.md. If one lost report, or one with
  two contents, makes a copy wrong and leaves a contradiction, the copy flags a part. A lost or wrong
  report that contradicts nothing can't be seen, so an exit code of 0 doesn't rule one out.
- Which parts are left behind, against a model of the rule. If one serial number was wrong throughout
  a true history and is then corrected, every copy with that part aboard flags it.
- Reading and writing the CSV, and which folders are looked at.
- Size: with 150,000 parts and 870,000 reports, a command took 4 to 15 seconds, and `copy` 730 MB.
