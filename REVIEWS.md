# Reviews

## 2027-01-08, at c2b4010
Two bugs, both when the files change during a run. I found none with files that stay as they are.

### What I tried
- 2,500 random runs against a model written from the documents, with limits on and beside the edges, saturated counters, ties, odd names and every mix of `-b`, `-e` and `-p`. Every line and exit code agreed.
- 4,000 mutated records with right checksums, with long varints, counts over the limit and the largest body, and a file cut at each byte. Each was read or refused as FORMAT.md says, and the decoders never disagreed.
- Odd times, percentiles and encodings in the targets file, and odd command lines. Pipes, folders, closed and full outputs, the report as input, signals, a killed or missing old decoder, and histpack at the edges.
- A million records (5 s and 50 MB, or 129 MB with `-b -e`), 500,000 functions (4 s), 100,000 targets and 30,000 files.
- Files that were appended to, renamed, emptied, removed or replaced during a run.

### Bugs
Both use these files. `big` and `big2` only stand for other input that takes a few seconds to read.

    go build -o histpack ./legacy/cmd/histpack
    echo '* p100 100ms' > t
    echo 'f 1 20ms*100' | ./histpack > fast
    echo 'f 1 2s*7' | ./histpack > slow
    yes 'g 2 20ms*1' | head -n 1000000 | ./histpack > big; cp big big2

**1. A file that's removed and made again during a run isn't noticed, and a miss is reported as met.**

    cp fast a; cp slow b
    (sleep 1; rm a; cp slow a; rm b; cp fast b) &
    tmp/main -t t a big b

- Right: no report, and exit code 2. NOTES.md says so of a named file that "has been replaced", and README.md says that a report doesn't mix old files with new. Both before and after the change, `f` has 107 requests and missed its target.
- Seen: `f: met`, `requests 200` and exit code 0, with no warning, three times out of three on ext4. Unpacking the new `a` and `b` with `tar xf` does the same. It's refused if the new `b` is shorter than the old one.

**2. A log that's rotated and then compressed during a run is counted twice, and the older log is lost.** This takes closer timing, and nothing may have made a new `log` yet.

    cp fast log; cp slow log.1
    tmp/main -t t log big log.1 big2 &
    sleep 1; mv log.1 log.2; mv log log.1
    # Once the program has opened big2:
    gzip log.1

- Right: no report, and exit code 2, by the same rule, since `log.1` was replaced before it was read. As they were named, the files have 107 requests of `f`, which missed its target.
- Seen: `f: met`, `requests 200` and exit code 0, with no warning. Without the `gzip`, the run is refused.

### For the owner to decide
The documents allow these, but each gave exit code 0 and no warning where `f` had missed its target.

- **Rotating by copying and emptying.** Start with `cp slow log; cp fast log.1`, and run `tmp/main -t t log.1 big log`. Meanwhile, do `cp log log.1; : > log; cat fast >> log`. The new `log` is as long as the old one, so the run isn't refused, and the slow requests are never read. README.md warns of a file that's "rewritten in place", but also says that rotation gives no mixed report. This is what logrotate's `copytruncate` does.
- **An empty file, or one cut between records,** passes for a whole one. So does a named pipe whose writer failed, as in `<(zcat missing.gz)`. Should an empty input among others get a warning?
- **A copy of a file counts twice.** With `* p90 100ms`, 100 fast requests and 15 slow ones miss, and a second copy of the fast file makes them meet it. The format is fixed, but two files with the very same bytes could get a warning.
- **Piped input is ignored if a file is named,** so `cat slow | tmp/main -t t fast` says met. That's usual for a command.
- **A function's own line turns off every `*` line,** even for other percentiles. With `* p99 1ms` and `f p50 1s`, `f` is met at 20 ms.
