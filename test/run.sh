#!/bin/sh
# Runs the built program, $PROGRAM, on ordinary input and on the largest. It starts in an empty folder.
set -eu

expect_line() {
  grep -q -- "$1" out || { echo "expected '$1', but the output ends: $(tail -5 out)"; exit 1; }
}

printf '195.0877 15000\n217.0700 900\n' > run.txt
printf ':load run.txt\ncaff\n1\n' | "$PROGRAM" > out
expect_line '^\[M+H\]+ *C8H11N4O2 *195.08765$'
expect_line '^\[M+Na\]+ *C8H10N4NaO2 *217.06960 *217.07000 *+1.86 *900  no$'

# Lost output exits with 3, even if it's only the line about the peak list.
for line in '' zzz caffeine; do
  status=0
  echo "$line" | "$PROGRAM" --peaks run.txt > /dev/full 2> out || status=$?
  [ "$status" = 3 ] || { echo "a full disk gave $status for '$line': $(cat out)"; exit 1; }
done

for option in --help -h; do
  status=0
  "$PROGRAM" "$option" > /dev/full 2> out || status=$?
  [ "$status" = 3 ] || { echo "a full disk gave $status for $option: $(cat out)"; exit 1; }
done

# The heaviest compound that's allowed, at the highest charge and the widest tolerance.
printf 'name,formula\nHeavy,U10000000\n' > heavy.csv
echo 9000000000 > heavy.txt
echo heavy | "$PROGRAM" --catalog heavy.csv --peaks heavy.txt --charge 100 --ppm 1000000 > out
expect_line '^\[3M+H\]+ *HU30000000 *7141523653.00728 *9000000000.00000 *+260235.27  *n/a$'

# A catalog and a peak list of a million rows each.
awk 'BEGIN { print "name,formula"; for (i = 1; i <= 1000000; i++) print "Compound " i ",C8H10N4O2" }' > large.csv
awk 'BEGIN { for (i = 1000000; i > 0; i--) printf "%.3f\n", i / 1000 }' > large.txt
printf 'comp\ncompound 999999\n' | "$PROGRAM" --catalog large.csv --peaks large.txt > out
expect_line 'to see the other 999,990\.$'
expect_line '^\[M+H\]+ *C8H11N4O2 *195.08765 *195.08800 *+1.78  *yes$'
expect_line '^Loaded 1,000,000 peaks '

# A match is offered even if it's the last of them.
printf 'Dioxygen,O2\n' >> large.csv
echo diox | "$PROGRAM" --catalog large.csv > out
expect_line '^1  Dioxygen  O2$'

# The same peaks, with a bare CR after each.
tr '\n' '\r' < large.txt > mac.txt
"$PROGRAM" --peaks mac.txt < /dev/null > out
expect_line '^Loaded 1,000,000 peaks '

# The same peaks again, with every other one under the floor.
awk '{ print $1, NR % 2 ? "1.5e3" : "999.9" }' large.txt > noisy.txt
printf 'caffeine\n:annotate\n:floor 2000\n:floor off\n' |
  timeout 60 "$PROGRAM" --peaks noisy.txt --floor 1000 > out
expect_line '^\[M+H\]+ *C8H11N4O2 *195.08765 *195.08800 *+1.78 *1.5e3  no$'
expect_line ' of 500,000 peaks explained .*, ignoring 500,000 peaks under 1000$'
expect_line '^0 hits within 5 ppm in noisy.txt, ignoring 1,000,000 peaks under 2000$'
expect_line '^\[M+H\]+ *C8H11N4O2 *195.08765 *195.08800 *+1.78 *1.5e3  yes$'

# 5,000 compounds against 20,000 peaks, which are the [M+H]+ and the M+1 of each, twice over.
awk 'BEGIN {
  print "name,formula" > "many.csv"
  for (i = 0; i < 5000; i++) {
    c = 5 + i % 25; h = 8 + int(i / 25) % 20; o = 1 + int(i / 500)
    print "Compound " i ",C" c "H" h "NO" o > "many.csv"
    mz = 12 * c + 1.007825 * h + 14.003074 + 15.994915 * o + 1.007276
    printf "%.4f\n%.4f\n%.4f\n%.4f\n", mz, mz + 1.003355, mz, mz + 1.003355 > "many.txt"
  }
}'
echo :annotate | timeout 60 "$PROGRAM" --catalog many.csv --peaks many.txt > out
expect_line '^20000 .* Compound 4999  *\[M+H\]+  *C29H28NO10 .* M+1$'
expect_line '^20,000 of 20,000 peaks explained within 5 ppm in many.txt, 20,000 with 13C$'

# The saved file has the same rows, since every peak is explained.
sed '1d;$d' out | wc -l > shown
echo ':save saved.csv' | timeout 60 "$PROGRAM" --catalog many.csv --peaks many.txt > out
wc -l < saved.csv | cmp - shown

# Nothing that exists is written to or through, and a write that fails partway leaves nothing.
mkdir place place/folder
echo mine > place/file
ln -s file place/link
ln -s nowhere place/dangling
mkfifo place/pipe
ls -lAR place > before
for name in folder file link dangling pipe; do
  echo ":save place/$name" | "$PROGRAM" --peaks run.txt > out 2>&1 && { echo "saved $name"; exit 1; }
  expect_line 'exists'
done

(ulimit -f 1; echo ':save place/new.csv' | "$PROGRAM" --peaks many.txt > out 2>&1) && exit 1
expect_line '^adducts: place/new.csv: .*too large'
ls -lAR place | cmp - before
