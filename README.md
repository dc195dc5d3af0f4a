# latency
This command tells you whether each function of a serverless platform was as fast as it should be.

The platform doesn't keep the time of each request. It divides time into *buckets*, such as 5 to 10 ms, and packs a count for each into a *record* of one function's requests. This program merges such records, and gives a lower and an upper bound for each percentile. It then says whether each function met its targets, missed one or can't be judged. A target is only called met if it holds wherever the requests fell within their buckets.

Two things can widen the bounds:

- The buckets' edges have changed over the years. Each layout of them is a *generation*, and there are three, numbered 1 to 3. A function's records may be of any mix of them.
- A bucket's counter stops at a limit, which is only 65,535 in generation 1. A counter that has reached its limit is *saturated*. It may have missed any number of requests, so the report always flags it.

The program takes over from the old Go decoder in legacy/, and has that decoder, in a sandbox, confirm every record that it reads. FORMAT.md describes the records.

## Running it
You need Stet, Go and a C compiler. Run these in the project's top folder:

    stet build
    go run ./legacy/cmd/histpack < example/timings.txt > tmp/day.lh
    tmp/main --targets example/targets.txt tmp/day.lh

The first line builds the program as tmp/main. If you move it, keep the folder main.foreign beside it. The second line packs some timings into records. The third prints this report, and exits with 1 because `search` missed its target:

    checkout: met
      requests   16,479
      p50        10.001ms to 15.999ms
      p90        12.288ms to 25ms
      p99        163.84ms to 196.607ms
      p99.9      163.84ms to 250ms
      target     p99 within 250ms: met

    resize: can't be judged
      requests   at least 9,065,535
      p50        32.768ms to 511.999ms
      p90        32.768ms to 511.999ms
      p99        32.768ms to 511.999ms
      p99.9      256ms to 511.999ms
      target     p99 within 100ms: can't be judged
      SATURATED  a counter for 256ms to 511.999ms hit its limit

    search: missed
      requests   1,000
      p50        50.001ms to 100ms
      p90        50.001ms to 100ms
      p99        2.500001s to 5s
      p99.9      2.500001s to 5s
      target     p99 within 1s: missed

    1 met, 1 missed, 1 can't be judged

The row `p99` gives the bounds on the time that 99% of the requests stayed within. `resize` can't be judged, although over 99% of its counted requests were fast, because a slow bucket's counter is saturated.

You can name any number of files. If you name none, the program reads standard input. Standard input is ignored once a file is named.

**Check that the files are the right ones, and whole.** The format has no record ids or end marker. So a copied file counts twice, and one that's empty, cut between records or half rewritten when the run begins can look complete. Any of these can turn a miss into exit code 0, with no warning.

| Exit code | Meaning |
|-|-|
| 0 | Every function met its targets |
| 1 | A function missed a target |
| 2 | The arguments or the input are wrong, a file of records was replaced, shortened or rewritten during the run, or the report couldn't be written |
| 3 | Nothing was missed, but a function can't be judged, or there are no functions |
| 4 | The two decoders disagree, so there's no report |
| 101 or 102 | The program or the old decoder crashed, or memory ran out |
| 141 | Whatever was reading the report stopped early, as `head` does |

A million ordinary records take five to ten seconds, and a million with all 94 of generation 3's buckets filled take about 25 seconds. Memory grows with the number of functions and not of records. It's about 50 MB for 10,000 functions, and can be about 130 MB with `--buckets --explain`.

## The targets file
`--targets FILE`, or `-t FILE`, names the file of targets. This is the example's:

    # Function, percentile and time limit. * stands for each function with no line of its own.
    checkout p99 250ms
    resize   p99 100ms
    *        p99 1s

The line `checkout p99 250ms` means that at least 99% of checkout's requests should take 250 ms or less. A function may have several lines, and has to meet them all. A `#` starts a comment. A function can't be judged if it has no target or no requests, and one that only this file names is listed too.

`*` stands for each function with no line of its own. **A function's own line turns off every `*` line for it,** even those for other percentiles. So with `* p99 1ms` and `f p50 1s`, `f` is judged on its p50 alone.

A time needs a unit, unless it's 0. The units are `ns`, `us` or `µs`, `ms`, `s`, `m` for minutes, `h`, `d`, `w` and `y`, and you can write `1.5s` or `1m30s`. **`250m` is 250 minutes,** so take care not to drop the `s` of `250ms`.

## Options
You can combine any of these, and `--help` lists them.

### Listing the buckets
`--buckets`, or `-b`, adds a row for each of a function's merged buckets, with its times and its count.

### Listing only the problems
`--problems`, or `-p`, leaves out the section of each function that met its targets. A function that missed a target or can't be judged is still listed, whole and in the usual order. **So is one that met its targets but has a saturated counter,** since such a counter is always flagged.

The summary and the line `targets in doubt` still count every function, and the exit code is the same. If no section is left, the output starts with the summary:

    2 met, 0 missed, 0 can't be judged

`--buckets` and `--explain` add their rows to the sections that are listed.

### Explaining a verdict
`--explain`, or `-e`, adds rows under each target of a function that has requests:

      target     p99 within 50ms: can't be judged
        slow     30 to 250
        allowed  100
        left     -150 to 70
        within   97.5% to 99.7%
        doubt    32ms to 63.999ms: 220 (generation 1)

| Row | Meaning |
|-|-|
| `slow` | How many requests took longer than the target's time |
| `allowed` | The most that could be slow with the target still holding |
| `left` | The number allowed less the number slow. The target is met if this can't be negative, and missed if it must be |
| `within` | The share of requests that weren't slow, rounded outward to six decimals |
| `doubt` | A merged bucket that covers both slow times and others |

The first four give the least and the greatest value that the records permit. A saturated counter may have missed any number of requests, so a count can read `A or more`, `B or less` or `unknown`, and a share can reach 0% or 100%.

One more line follows the summary:

    targets in doubt: 72 by generation 1, 52 by generation 2, 62 by generation 3, 0 by saturation

Each target that can't be judged counts once for each generation among its `doubt` rows, and once for saturation if its function has a saturated counter.

## Making records with histpack
histpack is the old Go encoder's command, which the example uses. It turns each line of timings into one record, and writes the records to standard output. A line holds a function's name, a generation, and any number of `TIME*REQUESTS`:

    checkout 1 12ms*4000 90ms*150

That makes a record of generation 1, in which 4,000 of checkout's requests took 12 ms and 150 took 90 ms. A time has to be a whole number of microseconds.

**histpack reads only standard input, and ignores its arguments.** So write `histpack < timings.txt`, since `histpack timings.txt` never reads that file.

## Files that change during a run
A report counts the records that the named files held when the run began. Anything that's appended later is left for the next run. The targets file is read once, just before that moment, and later changes to it are ignored.

**A file may grow, but it has to keep the bytes that it had.** The program first notes each file's identity and size, and then takes a checksum of that many bytes. When a file's turn comes, it reads just those. If the file is gone by then, is another file or has other bytes, there's no report, the exit code is 2, and the message names the file. The same goes for one that has been replaced or is shorter by the time that all are read. Removing a file that has been read does no harm.

A last record that was unfinished when the run began is left for the next run too, if it's whole and sound by the time that all are read. Otherwise it's refused like any damage.

These are the limits:

- **A writer that stalls gets a quarter of a second more** once all are read. After that, its record is refused as cut short, even if it's finished later. A file that had an unfinished record also has to be there still.
- **Until a file's checksum is taken, it's judged by its size and its time of change.** That lasts as long as a plain read of the files, which is a small part of the run. A file that's rewritten or made again in that time passes for an append if it keeps its inode and ends up longer. So does one that's rewritten within a tick of the disk's clock after its last change. One that's only touched in that time, as by `chmod`, is refused unless it grows.
- **A job that's half done when the run begins is counted as it stands.** Between `cat hour >> day` and `rm hour`, both files hold the hour, so it can count twice. The sizes are noted one after another, a few microseconds apart, and an append in that time may or may not count.
- **Pipes and standard input have no checksum,** and are read to their end. An unfinished record there is always refused, so name a file that's growing, and don't pass it with `<`.

## What's proved
Stet's compiler proves a rule for every input, while a test only tries some. `stet prove --thorough` checks the proofs, and `stet test --thorough --scripts` runs the tests.

The proofs cover the way from the files to the printed report and the exit code, with these gaps:

- Decoding a record, and reading a line of the targets file, are only tested. The proofs start from what those give.
- They assume that all reads of a name agree on what its file holds, and they start from the size that the program noted for it. Noting that size as the run begins, and noticing that a file has changed, are only tested.
- They rely on the claims of Stet's own libraries, and say nothing of a run that crashes, runs out of memory, or is ended by a signal or a closed pipe.

Within those limits, these rules are proved:

- **Reading.** If there's a report, each record that lies wholly within a named file's noted size was merged exactly once, and no others. Any bytes left over within that size are the start of a record that was later read whole and sound. From a pipe or standard input, every record was merged exactly once, and no byte was left over.
- **Merging** keeps the exact number of requests, in all and in each bucket. A record only counts toward its own function. The same records in any order give the same buckets and the same report.
- **Targets.** A function is judged on all of its own lines in the targets file, or if it has none, on all those for `*`, and on no others.
- **Bounds and verdicts.** The true percentile is within its bounds, a target that's judged met holds, and one that's judged missed doesn't. That's so wherever the requests fell within their buckets, and however many a saturated counter missed. If there are requests, a target is judged whenever its best and worst cases agree.
- **The report** has one section for each function that has a record or is named in the targets file. It gives the function's exact count, the bounds of its percentiles if it has requests, and each target's verdict. A function is called met exactly when it has targets and met them all, and missed exactly when it missed one.
- **Saturation.** A decoded counter is called saturated exactly when it's at its generation's limit. A bucket has a SATURATED row exactly when one of its counters is saturated, and the function's count says "at least" exactly when it has such a row.
- **Explanations.** `--explain` explains each target of a function that has requests, and changes neither the other rows nor the exit code. The true value is never outside a range, and no range could be narrower, except for the rounding of shares. A target is met exactly when `left` can't be negative, and missed exactly when it must be. Its doubts are just the buckets that have requests and cover both slow times and others, with their exact counts.
- **What's listed.** Without `--problems`, every section is. With it, a section is left out exactly when its function met all of its targets and has no saturated counter. So a function that's left out has requests and targets, and kept each target wherever the requests fell. The option doesn't change the remaining sections, their order, the tallies or the report's exit code.
- **Printing.** Each listed section is printed with its exact number of requests, its unrounded bounds, each target's verdict and its SATURATED rows. The summary follows, with the right tallies. For the rows that `--buckets` and `--explain` add, the values are proved, but printing them is only tested. So is the counting in the line `targets in doubt`.
- **The exit code.** After a report, it's 0 exactly when there are functions and each met all of its targets, 1 exactly when one missed a target, and otherwise 3. If a valid command line asks for a report and it isn't printed in full, the exit code is 2 or 4.

## What's checked at run time
The old decoder has to read the same name, counts, bucket ends and saturation from every record. It's proved that no record is merged without passing that check. A whole record that the new decoder refuses is put to the old one too, and is only called damaged if both refuse it. Input that's cut short or doesn't start with `LH` is refused without asking.

## What's only tested
The whole output and the exit code are compared with a plain model's (src/model.tests), on generated records and targets, shuffled and split between files. The following rest on that and the other tests:

- Valid input gets a report. A program that refused everything would still keep the proved rules.
- Decoding a record, the layouts and the counters' limits follow FORMAT.md. They're compared with the Go code, on valid and damaged records.
- The targets file is split into the right lines, the name, the percentile and the time are read from each, and a comment can't hide the next line.
- A run whose files change gives the report for the files as it found them, or is refused, and files that only grow get their report. These are tested with generated changes on a simulated disk, and with a few on a real one (test/changes.sh).
- A percentile's bounds can't be narrowed. The test tries every placement of a few requests.
- The right percentiles are always shown, a section's rows are in order, and none is repeated.
- A verdict, a percentile's name and a target's goal are worded rightly. So are the rows of `--buckets`, which leaves out no bucket.
- The rows of `--explain` are worded rightly, its doubts are in order with none repeated, and a target is counted under the right causes. A doubt's generation is found from its bucket's times, so a test also checks that every decoded bucket is in just one layout.
- `--explain` and `--problems` change no error.
- The command line is read rightly, a file that's named twice is refused, and each error has the right message and the right one of the exit codes 2 and 4.
- The Go code works. None of it is proved.
