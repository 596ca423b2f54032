# Reviews

## 2027-01-09, at c1afb47
One bug was found, and it's about speed. No record was lost, and no answer broke a written rule.

**Tried,** with the built program on a real disk:
- 5,600 drawn histories with corrections, disputed revisions and inspections, with 7,900 refilings,
  2,800 refusals and 20,000 copies. Each record stayed with its part, just the right refilings were
  done, a refusal changed nothing, and another order of arrival put the parts in the same places.
- Refiling after two corrections, a disputed one and one that was taken back, into a part inside
  OLD, twice at once, past a file that can't be moved, and with SIGINT, SIGTERM or SIGKILL partway.
- Four copies at once to one name, killed copies, and targets that are links or inside the fleet.
- Odd names for parts and records, odd dates, hard links and sparse files. CSV with a byte-order
  mark, repeated columns or stray quotes, and reports.csv cut short, linked, or piped back in.
- Fleets of 50,000 to 150,000 parts, with many frozen. Power cuts, a full disk and a second user
  weren't tried.

### Bug: commands take minutes once a large batch is disputed, if inspections span many days
A fleet of README.md's size has one inspection a day for 20 years. Someone sends its fittings again
with the positions spelled another way, and forgets to raise the revision. This makes the files:

```python
from datetime import date, timedelta
def write(name, rows):
    head = "report,revision,date,action,part,on_aircraft,on_part,position\n"
    open(name, "w").write(head + "".join(rows))
day = lambda n: date(2000, 1, 1) + timedelta(n)
at = lambda i, p: f"S{i},N{i // 500},,{p}{i % 500}\n"
write("fit.csv", (f"R{i},1,{day(0)},fit,{at(i, 'p')}" for i in range(150000)))
write("seen.csv", (f"I{i},1,{day(i)},seen,{at(i, 'p')}" for i in range(1, 7301)))
write("again.csv", (f"R{i},1,{day(0)},fit,{at(i, 'pos')}" for i in range(150000)))
```

| Command, after `records init f` | Took |
|-|-|
| `records add f fit.csv seen.csv` | 10 s |
| `records status f` | 2 s |
| `records add f again.csv` | 111 s |
| `records status f` | 64 s, and 84 s in another run |
| `records copy f N20 --on 2019-06-01 --to s` | 206 s |

**The right answer** is the same output in seconds. These are 307,300 reports, and README.md gives 3
to 15 seconds for 870,000. With the same 7,300 inspections all dated on one day, `status` took 7 s,
and with them canceled, 3 s. Every command stays slow until the reports are corrected.

### For the owner to decide
These follow the written rules, but could hurt a user. Each was seen, and ends with exit code 0 and
no warning. The first two aren't spelled out in README.md or NOTES.md.

1. **A refiling can end the only warning that a copy lacks a part.** P1 is fitted to E1 on January 5
   and removed on March 1. E1's fitting is corrected to E7, but P1's reports still say E1. After
   `refile f E1 E7`, `status` is clean, and a copy of February 1 has E7 without P1. Before the
   correction it had P1. Should E1 be listed while reports that count still have it as a holder?
2. **Canceling a corrected report ends the warning too.** R2 is corrected from P1 to P7, an
   inspection sees P7, and R2 is canceled. P1's records stay in loose/, the copy has an empty P7, and
   `refile f P1 P7` is refused.
3. **Other corrections leave records behind unflagged,** and `refile` can't help. One is a report
   that's canceled and sent under a new name. Others are a corrected registration, whose copy lacks
   the aircraft's own records, and a serial number that was only wrong in `on_part`. If two serial
   numbers were mixed up with each other, whatever was filed under each goes to the other aircraft.
4. **If OLD was corrected to two parts,** the first refiling takes all the records, and the other
   part is then sold with none.
5. **A mistyped inspection empties a sale copy.** `seen` with E11 for E1 sends E1 and its pump to
   loose/, and later copies have just an empty E11.
6. **A copy has records from after its day,** such as a later lessee's papers in an engine's folder.
7. **A folder of records named `pump=manuals`,** on an engine with a `pump` position, is left out of
   a copy. The next `sync` moves it to `loose/part=MANUALS`.
8. **Damaged reports are believed.** A file that's cut off in its last cell makes `engi=E1`, and a
   removal dated 2062 takes effect now. If reports.csv loses its last lines, `status` shows pending
   moves, but `copy` sells an engine with the aircraft that it has left.
9. **A refit whose removal is reported twice** (fit, remove, remove, fit on one day) leaves the part
   loose.

Two smaller things do give a warning. A record whose name begins with `.partial-tree-of-` stops a
copy, with "the path or the operation is invalid". And using one position as a store shelf freezes
all that's on it, and with 50,000 parts made `add` take 30 seconds.
