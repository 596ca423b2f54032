# Notes

## Open questions
SPEC.md is a short brief, so these were decided here. The owner may want otherwise.

1. **Does a sale copy leave out records written after the chosen day?** Not now. The day chooses
   which parts are copied and where they sit, and each brings all the records that it has today.
   Files have no trustworthy date, so someone should look through a copy before it goes to a buyer.
2. **Where does a frozen part stay?** Where the reports had it on the day before its first
   contradiction, and not wherever its folder happened to be, which would depend on the order of
   arrival. It gives way, and goes to loose/, only when its own reports have since taken it off and
   a part that isn't frozen needs the place. Otherwise one bad report would freeze every part that
   used the position later.
3. **Is a second fitting without a removal a swap, or a contradiction?** A contradiction. The
   program doesn't guess a removal, and the parts thaw when its report arrives.
4. **Should a frozen part stop a sale copy?** Not now. The copy is made, says which parts are in
   doubt, and the exit code is 1.

## Rules that must always hold
1. No record is lost, changed or parted from its part, even if the program is killed or the power
   fails.
2. Each part has exactly one folder, and it's inside the folder of whatever the part is fitted to.
3. No position holds two parts at once, and no part ends up inside itself.
4. Contradictory reports freeze only the parts involved. Every other part is where its own reports
   put it.
5. The same reports give the same tree, in whatever order they arrive.
6. A sale copy has the parts that were on the aircraft that day, with all their records and nobody
   else's. It appears whole or not at all, and making it changes nothing in the fleet.
