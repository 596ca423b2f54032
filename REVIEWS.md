# Reviews

## 2027-01-09, at e35b1c7
Two bugs were found. Both make a wrong sale copy, with exit code 0, when someone moves things by hand
while `copy` runs. No record was lost from a fleet. The review below this one still stands, since no
code has changed.

**Tried,** with the built program, where that review hadn't looked:
- 5,249 runs of `add`, `copy`, `refile` and `status`, with strace failing one file call after another
  (a full disk, an I/O error, access denied) or killing the run there. Where a run failed, giving it
  again, with a `sync` after `refile`, left the right tree. The others gave the right answer, though a
  few copies left their `.partial-tree-of-NAME` behind.
- 1,314 copies, each paused at a different point while a record was moved, renamed or saved again.
- Unreadable and read-only files and folders, without root's right to ignore modes. A system with no
  `openat2`, no locks or no `RENAME_NOREPLACE`. Limits on file size and open files, a 4 GB record,
  and folders 3,000 deep.
- CSV with CR line ends, short rows, quotes and formula characters in names, and the largest revision
  and dates. A lost reports.csv, and 150,000 parts with all their removals missing.
- A real power cut, a network disk and a second user still weren't tried.

### Bug 1: a copy can include another aircraft's part, and all its records
This uses the 150,000 parts in fit.csv, from the review below. Someone drags a part's folder from N1
to N0 while N0 is being copied:

```sh
records init f && records add f fit.csv
echo private > f/aircraft/N1/p0=S500/log.txt
(sleep 1; mv f/aircraft/N1/p0=S500 f/aircraft/N0) &
records copy f N0 --on 2026-02-01 --to s
```

**The right answer** is a copy without S500, or a refusal. No report ever had it on N0, and rule 6 in
NOTES.md allows "nobody else's" records. If the same `mv` comes before the copy, S500 is left out.

**The program** printed `copied N0 as it stood on 2026-02-01, with 500 parts` and exited with 0. The
copy has `N0/p0=S500/log.txt`, and the manifest doesn't mention S500. That happened in all 7 runs
with a sleep of 0.3 to 2 seconds.

### Bug 2: a copy can lack a record that was aboard the whole time
Someone moves a misfiled record from the engine's folder to the aircraft's during a copy:

```sh
records init f
printf '%s\n' report,revision,date,action,part,on_aircraft,on_part,position \
  R1,1,2026-01-05,fit,E1,N1,,left > a.csv
records add f a.csv
n=f/aircraft/N1
mkdir $n/scans && echo overhauled > $n/left=E1/log.txt
for i in $(seq 100000); do : > $n/scans/$i; done
(sleep 0.2; mv $n/left=E1/log.txt $n) &
records copy f N1 --on 2026-02-01 --to s
```

**The right answer** is a copy with log.txt in one of the two folders, or a refusal, which a sleep of
0.4 gives. Rule 6 promises all of the records, and README.md says that a copy "appears whole or not
at all, even if a record changes at any of its file operations".

**The program** printed `copied N1 as it stood on 2026-02-01, with 1 part` and exited with 0, and
log.txt is nowhere in the copy. That happened in all 5 runs with a sleep of 0.1 to 0.3 seconds. The
scans only give more time: with a paused copy it happened among 8 files. Renaming a folder of records
in place also left it out, but only at 2 of the 219 points where the copy was paused.

### For the owner to decide
These could hurt a user, but an owner might accept them. Each was seen, and ends with exit code 0 and
no warning. They're numbered on from the review below.

10. **`init` hides the loss of reports.csv.** Without that file, `status` says "it isn't a fleet (see
    init)". After `init`, `status` is clean, though no report names any of the folders. Once a new
    report names N2, a copy of N2 "with 0 parts" has the engine and pump that are on it now, even for
    a day before they were fitted. Should `init` refuse if aircraft/ or loose/ has folders in it?
11. **A holder in the wrong column makes a second holder.** With E1 fitted to N1, a pump with E1 in
    `on_aircraft` goes to a new `aircraft/E1`, and an APU with N1 in `on_part` goes to a new
    `loose/part=N1`. A copy of N1 lacks both. Should a name that's used both ways be listed?
12. **Ditto marks swallow reports.** In a hand-typed file with a notes column, two rows whose note is
    a bare `"` are read as one, as CSV has it. The second report, and any between, isn't recorded.
13. **Records that were meant to be brought in can stay behind.** If `loose/E1` is a link to the old
    archive, or its name ends with a space, E1 gets an empty folder, and is sold with no records.
14. **Refiling opens up private records.** If OLD's folder has mode 700, its files of mode 644 end up
    in a folder of mode 755, where anyone can read them. NOTES.md says so, but README.md doesn't.
15. **Moving most of a large fleet takes minutes,** where README.md gives 3 to 15 seconds. Adding
    fit.csv took 10 s, but 95 s with each part's records waiting in `loose/SERIAL`. Correcting every
    position in a fleet of that size took 143 s. Most of that is waiting for the disk.

## 2027-01-09, at c1afb47
One bug was found, and it's about speed. No record was lost, and no answer broke a written rule.

**Tried,** with the built program on a real disk:
- 5,600 drawn histories with corrections, disputed revisions and inspections, with 7,900 refilings,
  2,800 refusals and 20,000 copies. Each record stayed with its part, just the right refilings were
  done, a refusal changed nothing, and another order of arrival put the parts in the same places.
- Refiling after two corrections, a disputed one and one that was taken back, into a part inside
  OLD, twice at once, past a file that can't be moved, and with SIGINT, SIGTERM or SIGKILL partway.
- Four copies at once to one name, killed copies, and targets that are links or inside the fleet.
- Odd names for parts and records, odd dates, hard links and sparse files. CSV with a byte-order
  mark, repeated columns or stray quotes, and reports.csv cut short, linked, or piped back in.
- Fleets of 50,000 to 150,000 parts, with many frozen. Power cuts, a full disk and a second user
  weren't tried.

### Bug: commands take minutes once a large batch is disputed, if inspections span many days
A fleet of README.md's size has one inspection a day for 20 years. Someone sends its fittings again
with the positions spelled another way, and forgets to raise the revision. This makes the files:

```python
from datetime import date, timedelta
def write(name, rows):
    head = "report,revision,date,action,part,on_aircraft,on_part,position\n"
    open(name, "w").write(head + "".join(rows))
day = lambda n: date(2000, 1, 1) + timedelta(n)
at = lambda i, p: f"S{i},N{i // 500},,{p}{i % 500}\n"
write("fit.csv", (f"R{i},1,{day(0)},fit,{at(i, 'p')}" for i in range(150000)))
write("seen.csv", (f"I{i},1,{day(i)},seen,{at(i, 'p')}" for i in range(1, 7301)))
write("again.csv", (f"R{i},1,{day(0)},fit,{at(i, 'pos')}" for i in range(150000)))
```

| Command, after `records init f` | Took |
|-|-|
| `records add f fit.csv seen.csv` | 10 s |
| `records status f` | 2 s |
| `records add f again.csv` | 111 s |
| `records status f` | 64 s, and 84 s in another run |
| `records copy f N20 --on 2019-06-01 --to s` | 206 s |

**The right answer** is the same output in seconds. These are 307,300 reports, and README.md gives 3
to 15 seconds for 870,000. With the same 7,300 inspections all dated on one day, `status` took 7 s,
and with them canceled, 3 s. Every command stays slow until the reports are corrected.

### For the owner to decide
These follow the written rules, but could hurt a user. Each was seen, and ends with exit code 0 and
no warning. The first two aren't spelled out in README.md or NOTES.md.

1. **A refiling can end the only warning that a copy lacks a part.** P1 is fitted to E1 on January 5
   and removed on March 1. E1's fitting is corrected to E7, but P1's reports still say E1. After
   `refile f E1 E7`, `status` is clean, and a copy of February 1 has E7 without P1. Before the
   correction it had P1. Should E1 be listed while reports that count still have it as a holder?
2. **Canceling a corrected report ends the warning too.** R2 is corrected from P1 to P7, an
   inspection sees P7, and R2 is canceled. P1's records stay in loose/, the copy has an empty P7, and
   `refile f P1 P7` is refused.
3. **Other corrections leave records behind unflagged,** and `refile` can't help. One is a report
   that's canceled and sent under a new name. Others are a corrected registration, whose copy lacks
   the aircraft's own records, and a serial number that was only wrong in `on_part`. If two serial
   numbers were mixed up with each other, whatever was filed under each goes to the other aircraft.
4. **If OLD was corrected to two parts,** the first refiling takes all the records, and the other
   part is then sold with none.
5. **A mistyped inspection empties a sale copy.** `seen` with E11 for E1 sends E1 and its pump to
   loose/, and later copies have just an empty E11.
6. **A copy has records from after its day,** such as a later lessee's papers in an engine's folder.
7. **A folder of records named `pump=manuals`,** on an engine with a `pump` position, is left out of
   a copy. The next `sync` moves it to `loose/part=MANUALS`.
8. **Damaged reports are believed.** A file that's cut off in its last cell makes `engi=E1`, and a
   removal dated 2062 takes effect now. If reports.csv loses its last lines, `status` shows pending
   moves, but `copy` sells an engine with the aircraft that it has left.
9. **A refit whose removal is reported twice** (fit, remove, remove, fit on one day) leaves the part
   loose.

Two smaller things do give a warning. A record whose name begins with `.partial-tree-of-` stops a
copy, with "the path or the operation is invalid". And using one position as a store shelf freezes
all that's on it, and with 50,000 parts made `add` take 30 seconds.
