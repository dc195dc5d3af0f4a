# latency
Reads a serverless platform's packed timing histograms, merges three generations of bucket layouts, and gives a lower and an upper bound for each percentile. It says whether each function met its target, missed it or can't be judged.

It takes over from the Go decoder in legacy/, and has that decoder, in a sandbox, confirm every record that it reads. FORMAT.md describes the format.

## Running it
Building needs Stet, Go and a C compiler. Keep the folder main.foreign beside the program.

    stet build
    go run ./legacy/cmd/histpack < example/timings.txt > tmp/day.lh
    tmp/main --targets example/targets.txt tmp/day.lh

The second line packs some timings with the old encoder. The third prints example/report.txt, which includes:

    resize: can't be judged
      requests   at least 9,065,535
      p50        32.768ms to 511.999ms
      p90        32.768ms to 511.999ms
      p99        32.768ms to 511.999ms
      p99.9      256ms to 511.999ms
      target     p99 within 100ms: can't be judged
      SATURATED  a counter for 256ms to 511.999ms hit its limit

Over 99% of the counted requests were fast, but a slow bucket's counter stopped, and may hide any number more.

Name any number of files, or none to read standard input. `--buckets` also lists the merged counts.

**Check that the files are the right ones, and whole.** The format has no record ids or end marker. So a copied file counts twice, and one that's empty, cut between records or half rewritten when the run begins can look complete. Any of these can turn a miss into exit code 0.

A line of the targets file, such as `checkout p99 250ms`, means that at least 99% of checkout's requests take 250 ms or less. A function may have several lines, and has to meet them all. `*` stands for each function with no line of its own, and `#` starts a comment.

| Exit code | Meaning |
|-|-|
| 0 | Every function met its targets |
| 1 | A function missed a target |
| 2 | The arguments or the input are wrong, a file of records was replaced, shortened or rewritten during the run, or the report couldn't be written |
| 3 | Nothing was missed, but a function can't be judged, or there are no functions |
| 4 | The two decoders disagree, so there's no report |
| 101 or 102 | The program or the old decoder crashed, or memory ran out |
| 141 | Whatever was reading the report stopped early, as `head` does |

A million records take five to ten seconds. Memory grows with the number of functions and not of records, and is about 50 MB for 10,000 functions.

## Files that change during a run
A report counts the records that the named files held when the run began. Anything that's appended later is left for the next run. The targets file is read once, just before that moment, and later changes to it are ignored.

**A file may grow, but it has to keep the bytes that it had.** The program first notes each file's identity and size, and then takes a checksum of that many bytes. When a file's turn comes, it reads just those. If the file is gone by then, is another file or has other bytes, there's no report, the exit code is 2, and the message names the file. The same goes for one that has been replaced or is shorter by the time that all are read. Removing a file that has been read does no harm.

A last record that was unfinished when the run began is left for the next run too, if it's whole and sound by the time that all are read. Otherwise it's refused like any damage.

These are the limits:

- **A writer that stalls gets a quarter of a second more** once all are read. After that, its record is refused as cut short, even if it's finished later. A file that had an unfinished record also has to be there still.
- **Until a file's checksum is taken, it's judged by its size and its time of change.** That lasts as long as a plain read of the files, which is a small part of the run. A file that's rewritten or made again in that time passes for an append if it keeps its inode and ends up longer. So does one that's rewritten within a tick of the disk's clock after its last change. One that's only touched in that time, as by `chmod`, is refused unless it grows.
- **A job that's half done when the run begins is counted as it stands.** Between `cat hour >> day` and `rm hour`, both files hold the hour, so it can count twice. The sizes are noted one after another, a few microseconds apart, and an append in that time may or may not count.
- **Pipes and standard input have no checksum,** and are read to their end. An unfinished record there is always refused, so name a file that's growing, and don't pass it with `<`.

## Listing only the problems
`--problems`, or `-p`, leaves out the section of each function that met its targets. A function that missed a target or can't be judged is still listed, whole and in the usual order. **So is one that met its targets but has a saturated counter,** since such a counter is always flagged.

The summary and the line `targets in doubt` still count every function, and the exit code is the same. If no section is left, the output starts with the summary:

    2 met, 0 missed, 0 can't be judged

`--buckets` and `--explain` add their rows to the sections that are listed.

## Explaining a verdict
`--explain`, or `-e`, adds rows under each target of a function that has requests:

      target     p99 within 50ms: can't be judged
        slow     30 to 250
        allowed  100
        left     -150 to 70
        within   97.5% to 99.7%
        doubt    32ms to 63.999ms: 220 (generation 1)

| Row | Meaning |
|-|-|
| `slow` | How many requests took longer than the target's time |
| `allowed` | The most that could be slow with the target still holding |
| `left` | The number allowed less the number slow. The target is met if this can't be negative, and missed if it must be |
| `within` | The share of requests that weren't slow, rounded outward to six decimals |
| `doubt` | A merged bucket that covers both slow times and others |

The first four give the least and the greatest value that the records permit. A saturated counter may have missed any number of requests, so a count can read `A or more`, `B or less` or `unknown`, and a share can reach 0% or 100%.

One more line follows the summary:

    targets in doubt: 72 by generation 1, 52 by generation 2, 62 by generation 3, 0 by saturation

Each target that can't be judged counts once for each generation among its `doubt` rows, and once for saturation if its function has a saturated counter.

## What's proved
The proofs cover the way from the files to the printed report and the exit code, with these gaps:

- Decoding a record, and reading a line of the targets file, are only tested. The proofs start from what those give.
- They assume that all reads of a name agree on what its file holds, and they start from the size that the program noted for it. Noting that size as the run begins, and noticing that a file has changed, are only tested.
- They rely on the claims of Stet's own libraries, and say nothing of a run that crashes, runs out of memory, or is ended by a signal or a closed pipe.

Within those limits, these rules are proved:

- **Reading.** If there's a report, each record that lies wholly within a named file's noted size was merged exactly once, and no others. Any bytes left over within that size are the start of a record that was later read whole and sound. From a pipe or standard input, every record was merged exactly once, and no byte was left over.
- **Merging** keeps the exact number of requests, in all and in each bucket. A record only counts toward its own function. The same records in any order give the same buckets and the same report.
- **Targets.** A function is judged on all of its own lines in the targets file, or if it has none, on all those for `*`, and on no others.
- **Bounds and verdicts.** The true percentile is within its bounds, a target that's judged met holds, and one that's judged missed doesn't. That's so wherever the requests fell within their buckets, and however many a saturated counter missed. If there are requests, a target is judged whenever its best and worst cases agree.
- **The report** has one section for each function that has a record or is named in the targets file. It gives the function's exact count, the bounds of its percentiles if it has requests, and each target's verdict. A function is called met exactly when it has targets and met them all, and missed exactly when it missed one.
- **Saturation.** A decoded counter is called saturated exactly when it's at its generation's limit. A bucket has a SATURATED row exactly when one of its counters is saturated, and the function's count says "at least" exactly when it has such a row.
- **Explanations.** `--explain` explains each target of a function that has requests, and changes neither the other rows nor the exit code. The true value is never outside a range, and no range could be narrower, except for the rounding of shares. A target is met exactly when `left` can't be negative, and missed exactly when it must be. Its doubts are just the buckets that have requests and cover both slow times and others, with their exact counts.
- **What's listed.** Without `--problems`, every section is. With it, a section is left out exactly when its function met all of its targets and has no saturated counter. So a function that's left out has requests and targets, and kept each target wherever the requests fell. The option doesn't change the remaining sections, their order, the tallies or the report's exit code.
- **Printing.** Each listed section is printed with its exact number of requests, its unrounded bounds, each target's verdict and its SATURATED rows. The summary follows, with the right tallies. For the rows that `--buckets` and `--explain` add, the values are proved, but printing them is only tested. So is the counting in the line `targets in doubt`.
- **The exit code.** After a report, it's 0 exactly when there are functions and each met all of its targets, 1 exactly when one missed a target, and otherwise 3. If a valid command line asks for a report and it isn't printed in full, the exit code is 2 or 4.

## What's checked at run time
The old decoder has to read the same name, counts, bucket ends and saturation from every record. It's proved that no record is merged without passing that check. A whole record that the new decoder refuses is put to the old one too, and is only called damaged if both refuse it. Input that's cut short or doesn't start with `LH` is refused without asking.

## What's only tested
The whole output and the exit code are compared with a plain model's (src/model.tests), on generated records and targets, shuffled and split between files. These rest on that and the other tests:

- That valid input gets a report. A program that refused everything would keep the rules above.
- That decoding a record, the layouts and the counters' limits follow FORMAT.md. They're compared with the Go code, on valid and damaged records.
- Splitting the targets file into lines, reading the name, the percentile and the time from each, and that a comment can't hide the next line.
- That a run whose files change gives the report for the files as it found them, or is refused, and that files that only grow get their report. These are tested with generated changes on a simulated disk, and with a few on a real one (test/changes.sh).
- That a percentile's bounds can't be narrowed, by trying every placement of a few requests.
- Which percentiles are always shown, the order of a section's rows, and that none is repeated.
- The words for a verdict, a percentile's name and a target's goal. For `--buckets`, the words and numbers as they're written, and that it leaves out no bucket.
- For `--explain`, the words and numbers as they're written in its rows, the order of the doubts and that none is repeated, and which causes a target is counted under. A doubt's generation is found from its bucket's times, and that every decoded bucket is in just one layout is tested too.
- That `--explain` and `--problems` change no error.
- The command line, refusing a file that's named twice, the error messages, and which errors give 2 and which 4.
- All of the Go code.
