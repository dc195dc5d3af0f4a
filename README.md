# latency
Reads a serverless platform's packed timing histograms, merges three generations of bucket layouts, and gives a lower and an upper bound for each percentile. It says whether each function met its target, missed it or can't be judged.

It takes over from the Go decoder in legacy/, and has that decoder, in a sandbox, confirm every record that it reads. FORMAT.md describes the format.

## Running it
Building needs Stet, Go and a C compiler. Keep the folder main.foreign beside the program.

    stet build
    go run ./legacy/cmd/histpack < example/timings.txt > tmp/day.lh
    tmp/main --targets example/targets.txt tmp/day.lh

The second line packs some timings with the old encoder. The third prints example/report.txt, which includes:

    resize: can't be judged
      requests   at least 9,065,535
      p50        32.768ms to 511.999ms
      p90        32.768ms to 511.999ms
      p99        32.768ms to 511.999ms
      p99.9      256ms to 511.999ms
      target     p99 within 100ms: can't be judged
      SATURATED  a counter for 256ms to 511.999ms hit its limit

Over 99% of the counted requests were fast, but a slow bucket's counter stopped, and may hide any number more.

Name any number of files, or none to read standard input. `--buckets` also lists the merged counts.

A line of the targets file, such as `checkout p99 250ms`, means that at least 99% of checkout's requests take 250 ms or less. A function may have several lines, and has to meet them all. `*` stands for each function with no line of its own, and `#` starts a comment.

| Exit code | Meaning |
|-|-|
| 0 | Every function met its targets |
| 1 | A function missed a target |
| 2 | The arguments or the input are wrong, or the report couldn't be written |
| 3 | Nothing was missed, but a function can't be judged, or there are no functions |
| 4 | The two decoders disagree, so there's no report |

A million records take about five seconds. Memory grows with the number of functions and not of records, and is about 50 MB for 10,000 functions.

## What's proved
- Merging keeps the exact number of requests, in all and in each bucket, and gives the same buckets in any order. A record only counts toward its own function.
- Wherever the requests fell within the decoded buckets, and however many a saturated counter missed, the true percentile is within the bounds, a target that's judged met holds, and one that's judged missed doesn't.
- If there are requests, a target is judged whenever its best and worst cases agree.
- A decoded counter is marked as saturated exactly when it's at its generation's limit, and each marked counter gets a row in its function's part of the report.
- A record is merged only if the old decoder read the same name, counts, bucket ends and saturation. That comparison is made at run time, on every record.

## What's only tested
- That decoding, the layouts and the counters' limits follow FORMAT.md. They're compared with the Go code, on valid and damaged records.
- That the bounds can't be narrowed, by trying every placement of a few requests.
- Reading the files and the targets, wording and printing the report, and the exit codes.
- All of the Go code.
