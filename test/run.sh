#!/bin/sh
# Runs the built program on files from the old Go encoder.
set -e

root=$(dirname "$0")/..
here=$PWD
(cd "$root" && GOCACHE="$here/go-cache" go build -buildvcs=false -o "$here/histpack" ./legacy/cmd/histpack)

# Runs the program, saves what it prints in the files out and err, and checks its exit code.
expect_exit() {
  expected=$1
  shift
  code=0
  "$PROGRAM" "$@" > out 2> err || code=$?
  [ "$code" = "$expected" ] || { echo "$*: exit code $code, not $expected: $(cat err)"; exit 1; }
}

# The example in README.md.
./histpack < "$root/example/timings.txt" > day.lh
expect_exit 1 --targets "$root/example/targets.txt" day.lh
diff "$root/example/report.txt" out

# A report that couldn't be written isn't a success.
echo '* p50 1h' > lax.txt
expect_exit 0 --targets lax.txt day.lh
code=0
"$PROGRAM" --targets lax.txt day.lh > /dev/full 2> err || code=$?
[ "$code" = 2 ] || { echo "a full disk gave exit code $code, not 2"; exit 1; }

# A link doesn't get a file counted twice.
ln day.lh hard.lh
ln -s day.lh soft.lh
for link in hard.lh soft.lh; do
  expect_exit 2 day.lh $link
  grep -q "$link: this file was already given" err
done

# A pipe can be named like a file.
cat day.lh | expect_exit 1 --targets "$root/example/targets.txt" /dev/stdin
diff "$root/example/report.txt" out

# A mistake in the timings doesn't spoil the file that they were to be added to.
cp day.lh appended.lh
if { yes 'f 1 10ms*1' | head -n 200; echo 'f 1 oops'; } | ./histpack >> appended.lh 2> err; then
  echo "histpack accepted a mistake"; exit 1
fi
cmp day.lh appended.lh

# A large input gives the same report backwards, and has every request in it.
awk 'BEGIN {
  for (i = 0; i < 100000; i++) {
    printf "f%d %d", i % 1000, 1 + i % 3
    for (j = 1; j <= 10; j++) printf " %dus*%d", exp(rand() * 21), j
    print ""
  }
}' > timings
./histpack < timings > forward.lh
expect_exit 3 --buckets forward.lh
mv out forward
tac timings | ./histpack | expect_exit 3 --buckets
cmp forward out
for label in requests bucket; do
  total=$(tr -d , < out | awk -v label=$label '$1 == label { sum += $NF } END { printf "%d", sum }')
  [ "$total" = 5500000 ] || { echo "the $label rows add up to $total"; exit 1; }
done

# --explain only adds lines to that report, and they're the same backwards too.
printf '* p50 10ms\n* p90 1m\n* p100 1h\n' > several.txt
expect_exit 1 --targets several.txt forward.lh
mv out plain
expect_exit 1 --explain --targets several.txt forward.lh
mv out explained
grep -v -e '^    ' -e '^targets in doubt: ' explained | cmp plain -
[ "$(grep -c '^    left ' explained)" = 3000 ] || { echo "a target wasn't explained"; exit 1; }
tac timings | ./histpack | expect_exit 1 --explain --targets several.txt
cmp explained out

# --problems only removes the sections of the functions that were met, unless they're saturated.
printf '* p50 50ms\nbusy p50 1h\n' > mixed.txt
echo 'busy 1 1ms*70000' | ./histpack > busy.lh
expect_exit 1 --buckets --explain --targets mixed.txt forward.lh busy.lh
awk -v RS= '!/^[^\n]*: met\n/ || /SATURATED/ { printf "%s%s\n", gap, $0; gap = "\n" }' out > problems
[ "$(grep -c '^[^ ]*: met$' out)" -gt 1 ] || { echo "there's nothing to leave out"; exit 1; }
expect_exit 1 --problems --buckets --explain --targets mixed.txt forward.lh busy.lh
cmp problems out
[ "$(grep '^[^ ]*: met$' out)" = 'busy: met' ] || { echo "busy wasn't the only one met"; exit 1; }

# One stray byte at the end is enough to withhold the report.
printf L >> forward.lh
expect_exit 2 forward.lh
grep -q 'cut short' err
[ ! -s out ]
