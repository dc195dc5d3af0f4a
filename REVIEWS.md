# Reviews

## 2027-01-08, at c2b4010
Two bugs, both when the files change during a run. I found none with files that stay as they are.

### What I tried
- 2,500 random runs against a model written from the documents, with limits on and beside the edges, saturated counters, ties, odd names and every mix of `-b`, `-e` and `-p`. Every line and exit code agreed.
- 4,000 mutated records with right checksums, with long varints, counts over the limit and the largest body, and a file cut at each byte. Each was read or refused as FORMAT.md says, and the decoders never disagreed.
- Odd times, percentiles and encodings in the targets file, and odd command lines. Pipes, folders, closed and full outputs, the report as input, signals, a killed or missing old decoder, and histpack at the edges.
- A million records (5 s and 50 MB, or 129 MB with `-b -e`), 500,000 functions (4 s), 100,000 targets and 30,000 files.
- Files that were appended to, renamed, emptied, removed or replaced during a run.

### Bugs
Both use these files. `big` and `big2` only stand for other input that takes a few seconds to read.

    go build -o histpack ./legacy/cmd/histpack
    echo '* p100 100ms' > t
    echo 'f 1 20ms*100' | ./histpack > fast
    echo 'f 1 2s*7' | ./histpack > slow
    yes 'g 2 20ms*1' | head -n 1000000 | ./histpack > big; cp big big2

**1. A file that's removed and made again during a run isn't noticed, and a miss is reported as met.**

    cp fast a; cp slow b
    (sleep 1; rm a; cp slow a; rm b; cp fast b) &
    tmp/main -t t a big b

- Right: no report, and exit code 2. NOTES.md says so of a named file that "has been replaced", and README.md says that a report doesn't mix old files with new. Both before and after the change, `f` has 107 requests and missed its target.
- Seen: `f: met`, `requests 200` and exit code 0, with no warning, three times out of three on ext4. Unpacking the new `a` and `b` with `tar xf` does the same. It's refused if the new `b` is shorter than the old one.

**2. A log that's rotated and then compressed during a run is counted twice, and the older log is lost.** This takes closer timing, and nothing may have made a new `log` yet.

    cp fast log; cp slow log.1
    tmp/main -t t log big log.1 big2 &
    sleep 1; mv log.1 log.2; mv log log.1
    # Once the program has opened big2:
    gzip log.1

- Right: no report, and exit code 2, by the same rule, since `log.1` was replaced before it was read. As they were named, the files have 107 requests of `f`, which missed its target.
- Seen: `f: met`, `requests 200` and exit code 0, with no warning. Without the `gzip`, the run is refused.

### For the owner to decide
The documents allow these, but each gave exit code 0 and no warning where `f` had missed its target.

- **Rotating by copying and emptying.** Start with `cp slow log; cp fast log.1`, and run `tmp/main -t t log.1 big log`. Meanwhile, do `cp log log.1; : > log; cat fast >> log`. The new `log` is as long as the old one, so the run isn't refused, and the slow requests are never read. README.md warns of a file that's "rewritten in place", but also says that rotation gives no mixed report. This is what logrotate's `copytruncate` does.
- **An empty file, or one cut between records,** passes for a whole one. So does a named pipe whose writer failed, as in `<(zcat missing.gz)`. Should an empty input among others get a warning?
- **A copy of a file counts twice.** With `* p90 100ms`, 100 fast requests and 15 slow ones miss, and a second copy of the fast file makes them meet it. The format is fixed, but two files with the very same bytes could get a warning.
- **Piped input is ignored if a file is named,** so `cat slow | tmp/main -t t fast` says met. That's usual for a command.
- **A function's own line turns off every `*` line,** even for other percentiles. With `* p99 1ms` and `f p50 1s`, `f` is met at 20 ms.

## 2027-01-08, a second review, at fa88295
Three more bugs, all when the files change during a run. I found none with files that stay as they are. The code hasn't changed since the review above, so its two bugs are still open.

### What I tried
- Records that are moved between files or appended during a run, links that are switched, and a targets file that's cut or replaced.
- Standard input as a pipe that gives a byte at a time, a non-blocking pipe, a socket that's reset, a terminal that hangs up, and a file that's partly read or emptied. Named pipes with early and late writers, and a slow, non-blocking output.
- `..` after a link, a file name that isn't UTF-8, a deleted file through `/dev/fd`, archives, and a record inside another's counters.
- The program run through a link, with no environment, on one core, on a busy machine, 16 at once, and stopped and resumed.
- 30,000 random times in the targets file, against exact fractions. None was rounded up. Some with several units and a fraction of a nanosecond came out 1 µs low, which no real target has.
- Exactly 2⁶³ − 1 requests, in 23 million records and 13 GB (6 minutes). The count, `slow`, `allowed` and `left` were exact.
- 100,000 percentiles for one function (0.5 s), and 200,000 names of 255 bytes (1.4 s). A million records with all 94 buckets filled take 15 s, where README.md says five to ten.

### Bugs
These use `histpack`, `t`, `fast`, `slow`, `big` and `big2` from the review above.

**1. Records that are moved to another named file during a run are counted twice, and a miss is reported as met.** This is how an hour's file would be joined to the day's. It needs no close timing: any moment after `hour` is opened and before `day` is will do.

    echo '* p90 100ms' > t90
    cp fast hour; echo 'f 1 2s*15' | ./histpack > day
    (sleep 1; cat hour >> day; rm hour) &
    tmp/main -t t90 hour big day

- Right: `f: missed` with 115 requests, or no report and exit code 2. Both before and after the move, `f` has 115 requests and missed its target. SPEC.md says that merging keeps the exact number of requests, and FORMAT.md lets files be joined with `cat`. No copy is left for the user to find.
- Seen: `f: met`, `requests 215` and exit code 0, with no warning, three times out of three. It's refused if `hour` is emptied and not removed, or if `day` is named first.

**2. A link that's switched and switched back during a run gives a mixed report, and a miss is reported as met.** This takes two changes, such as a release and its rollback.

    mkdir v1 v2; cp fast v1/a; cp slow v1/b; cp slow v2/a; cp fast v2/b; ln -s v1 cur
    tmp/main -t t cur/a big cur/b big2 &
    sleep 1; ln -sfn v2 cur
    # Once the program has opened big2:
    ln -sfn v1 cur

- Right: `f: missed` with 107 requests, as either folder gives, or no report and exit code 2. `cur/b` had been replaced when it was read.
- Seen: `f: met`, `requests 200` and exit code 0, with no warning, three times out of three. Without the switch back, the run is refused.

**3. A sound file that's being appended to is sometimes refused as damaged.**

    yes 'f 1 20ms*1' | head -n 1000 > batch
    for try in $(seq 500); do
      cp fast live
      (for n in 1 2 3 4 5 6 7 8; do ./histpack < batch >> live; done) &
      tmp/main -t t live > /dev/null
      wait
    done

- Right: a report every time. histpack adds whole records in one write, and NOTES.md leaves records that are appended after a file is opened for the next run. src/main.tests also says that "a file that the platform is still adding to has to get its report".
- Seen: `latency: live: byte N: the record is cut short`, exit code 2 and no report, in 8 runs of 1,500 on ext4. Each time, the same file got its report a moment later. No verdict is wrong, but the message is the one for real damage, so it could lead someone to cut or discard a good file.

### For the owner to decide
The first two gave exit code 0 and no warning where `f` had missed the target that was meant.

- **A targets file that's cut short can pass for a whole one.** If `f p99 250ms` loses its `s`, by a cut or a typo, it means 250 minutes, and requests of 2 s meet it. Only the row `p99 within 4h10m0s` shows it, and `--problems` leaves that out. README.md doesn't say that `m` is a unit. Should minutes have to be written `min`?
- **A targets file that's replaced during a run isn't noticed,** and the report uses the old targets. NOTES.md's rule on "a named file" and README.md's exit code 2 can be read to cover it. Should they, or should they say "a file of records"?
- **histpack ignores its arguments.** From a job with no standard input, `histpack timings.txt >> day` adds nothing and exits 0, so those timings never reach a report.
