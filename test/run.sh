#!/bin/sh
# Tries the built program, $PROGRAM, on a real disk. It runs in an empty folder.
set -eu
umask 022

# Runs the program, saves what it prints in the files out and err, and checks its exit code.
expect_exit() {
  expected=$1
  shift
  code=0
  "$PROGRAM" "$@" > out 2> err || code=$?
  [ "$code" = "$expected" ] || { echo "$*: exit code $code, not $expected: $(cat err)"; exit 1; }
}

header=report,revision,date,action,part,on_aircraft,on_part,position
cat > first.csv <<END
$header
R1,1,2026-01-05,fit,ESN-77,N101,,engine-1
R2,1,2026-01-05,fit,P-9,,ESN-77,fuel-pump
END
cat > swap.csv <<END
$header
R3,1,2026-03-01,remove,ESN-77,N101,,engine-1
R4,1,2026-03-02,fit,ESN-77,N202,,engine-2
END

expect_exit 0 init fleet
expect_exit 0 add fleet first.csv

echo "Records of every kind keep their inode when they move."
pump=fleet/aircraft/N101/engine-1=ESN-77/fuel-pump=P-9
mkdir "$pump/empty"
head -c 5000000 /dev/urandom > "$pump/scan"
head -c 3000000 /dev/zero > "$pump/blank"
: > "$pump/nothing"
echo odd > "$pump/$(printf 'a\nb\377')"
echo secret > "$pump/private"
chmod 600 "$pump/private"
touch -d 2020-02-03 "$pump/private"
cp -a fleet/aircraft/N101 before
inode=$(stat -c %i "$pump/scan")
expect_exit 0 add fleet swap.csv
pump=fleet/aircraft/N202/engine-2=ESN-77/fuel-pump=P-9
[ "$(stat -c %i "$pump/scan")" = "$inode" ]

echo "A copy has the same bytes and dates, and a private record stays private."
expect_exit 0 copy fleet N101 --on 2026-02-28 --to sale
diff -r before sale/N101
[ "$(stat -c %a sale) $(stat -c %a sale/N101)" = "700 755" ]
private=engine-1=ESN-77/fuel-pump=P-9/private
[ "$(stat -c '%a %Y' "sale/N101/$private")" = "$(stat -c '%a %Y' "before/$private")" ]

echo "A copy's own folder has mode 700 under any umask."
for mask in 000 277; do
  (umask $mask; expect_exit 0 copy fleet N101 --on 2026-02-28 --to "sale$mask")
  [ "$(stat -c %a "sale$mask")" = 700 ]
done

echo "A link or a pipe among the records stops a copy, and so does a lost folder."
ln -s ../../../../reports.csv "$pump/link"
expect_exit 2 copy fleet N101 --on 2026-02-28 --to refused
grep -q 'link is a link' err
rm "$pump/link"
mkfifo "$pump/fifo"
expect_exit 2 copy fleet N101 --on 2026-02-28 --to refused
grep -q 'fifo is a pipe' err
rm "$pump/fifo"
mv "$pump" lost
expect_exit 2 copy fleet N101 --on 2026-02-28 --to refused
grep -q 'P-9 has no folder' err
[ ! -e refused ]
expect_exit 2 sync fleet
grep -q -e --create-missing err

echo "A folder that was put back in the wrong place is found."
mv lost fleet/aircraft/N101/somewhere=P-9
expect_exit 1 status fleet
expect_exit 0 sync fleet
[ "$(stat -c %i "$pump/scan")" = "$inode" ]

echo "A link can't lead folders out of the fleet, or a copy into it."
mkdir outside
ln -s ../../outside fleet/aircraft/N303
printf '%s\nR5,1,2026-04-01,fit,APU-1,N303,,apu\n' "$header" > apu.csv
expect_exit 2 add fleet apu.csv
[ -z "$(ls outside)" ]
rm fleet/aircraft/N303
expect_exit 0 sync fleet
ln -s fleet/loose shortcut
expect_exit 2 copy fleet N101 --on 2026-02-28 --to shortcut/sale
grep -q 'outside the fleet' err

echo "Records of every kind are refiled as they are, and a link isn't followed."
printf '%s\nR2,2,2026-01-05,fit,P-10,,ESN-77,fuel-pump\n' "$header" > fix.csv
expect_exit 1 add fleet fix.csv
old=fleet/loose/part=P-9
pump=fleet/aircraft/N202/engine-2=ESN-77/fuel-pump=P-10
mkfifo "$old/fifo"
ln -s ../../../outside "$old/link"
describe() { (cd "$1" && stat -c '%n %i %a %Y %F' -- *); }
describe "$old" > records
ln -s nowhere "$pump/scan"
expect_exit 2 refile fleet P-9 P-10
grep -q 'both have scan' err
describe "$old" | cmp - records
rm "$pump/scan"
expect_exit 0 refile fleet P-9 P-10
describe "$pump" | cmp - records
[ "$(wc -l < out)" = 9 ]
[ ! -e "$old" ]
