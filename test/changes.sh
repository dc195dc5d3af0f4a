#!/bin/sh
# Changes real files while the built program reads them.
set -e

root=$(dirname "$0")/..
here=$PWD
(cd "$root" && GOCACHE="$here/go-cache" go build -buildvcs=false -o "$here/histpack" ./legacy/cmd/histpack)

echo '* p90 100ms' > targets
echo 'f 1 20ms*100' | ./histpack > fast
echo 'f 1 2s*15' | ./histpack > slow
"$PROGRAM" -t targets fast slow > missed || [ $? = 1 ]
grep -q 'requests   115$' missed

# The program waits at each of these pipes until a change has been made.
mkfifo big big2

# Runs the program on the files in $1. It does $2 while big is read, and $3 while big2 is.
run_while() {
  (eval "$2" 3> big; eval "$3" 3> big2) &
  changer=$!
  code=0
  "$PROGRAM" -t targets $1 > out 2> err || code=$?
  kill $changer 2> /dev/null || true
  wait $changer 2> /dev/null || true
}

is_missed() { [ $code = 1 ] && cmp -s missed out; }
is_refused() { [ $code = 2 ] && [ ! -s out ] && grep -q "^latency: $1" err; }

failed=0
wrong() {
  echo "$1: exit code $code: $(head -n 2 out) $(cat err)"
  failed=1
}

cp fast hour; cp slow day
run_while 'hour big day' 'cat hour >> day; rm hour'
is_missed || wrong 'an hour is joined to its day'

# hour has been read by then, so only the last look at each file can notice these.
for change in ': > hour' 'cp day copy; mv copy hour'; do
  cp fast hour; cp slow day
  run_while 'hour big day' "$change"
  is_refused 'hour: this file was replaced or shortened during the run$' || wrong "$change"
done

# On ext4, a new file often gets the inode of the one that was just removed.
mkdir new; cp slow new/a; cp fast new/b; touch -d 2020-01-01 new/a new/b; tar cf new.tar -C new a b
for change in \
  'rm a; cp slow a; rm b; cp fast b' \
  'tar xf new.tar' \
  'cp slow a; cp fast b' \
  'cp slow a; : > b; cat fast fast >> b'
do
  cp fast a; cp slow b; touch -d 2020-01-01 a b
  run_while 'a big b' "$change"
  is_missed || is_refused '[ab]: ' || wrong "$change"
done

cp fast log; cp slow log.1
run_while 'log big log.1 big2' 'mv log.1 log.2; mv log log.1' 'gzip log.1'
is_missed || is_refused 'log.1: ' || wrong 'a log is rotated and then compressed'

mkdir v1 v2; cp fast v1/a; cp slow v1/b; cp slow v2/a; cp fast v2/b; ln -s v1 cur
run_while 'cur/a big cur/b big2' 'ln -sfn v2 cur' 'ln -sfn v1 cur'
is_missed || is_refused 'cur/b: ' || wrong 'a link is switched and switched back'

# The run begins while a writer is partway through a record.
start_live() { { cat fast slow; head -c 20 fast; } > live; }

for files in 'live big' 'big live'; do
  start_live
  run_while "$files" 'tail -c +21 fast >> live'
  is_missed || wrong "a record is finished during a run on $files"

  start_live
  run_while "$files" 'tail -c +21 fast | head -c 5 >> live'
  is_refused 'live: byte 78: the record is cut short' || wrong "a record stays cut short in $files"
done

cp fast a; cp slow b
run_while 'a big b' 'touch a b; chmod 600 a b'
is_missed || wrong 'only times and modes are changed'

cp slow day; : > hour
run_while 'fast big hour day' 'cat fast >> hour; cat fast >> day'
is_missed || wrong 'an empty file and a full one gain records'

if [ -f /proc/version ]; then
  run_while 'fast slow /proc/version' :
  is_refused "/proc/version: byte 0: this isn't" || wrong 'a file with no size is taken for empty'
fi

# There are more files than can be open at once.
mkdir many
for n in $(seq 300); do : > many/$n; done
ulimit -n 100
run_while 'fast many/* slow' :
is_missed || wrong 'many files'

exit $failed
