# Notes

## Open questions
None.

## Rules that must always hold
1. Merging never loses or invents a request.
2. The same records give the same report in any order, whatever the options.
3. A target is called met only if it holds wherever the requests fell within their buckets, and missed only if it fails wherever they fell.
4. The true value is never outside a percentile's bounds, or a range that `--explain` shows. No such range is wider than the records and the rounding require.
5. A target with requests is met exactly when `left` can't be negative, and missed exactly when it must be.
6. Whatever the options, a counter that hit its limit is always flagged, and a function that missed a target or can't be judged is always listed.
7. `--explain` only adds lines, and `--problems` only removes whole sections. Neither changes another line, an error or the exit code.
8. No count goes into a report unless the old decoder read the same count.
9. Within README.md's limits, a report counts each record that the files held when the run began exactly once, and no others, and a file that only gains whole records gets its report.
10. A record that stays damaged or cut short always stops the run.

## Other rules
- A percentile is the shortest time that at least that share of requests stayed within. Nothing is interpolated, and both bounds are included.
- Functions are listed by the bytes of their names. Each shows p50, p90, p99, p99.9 and the percentiles of its targets.
- The targets file is UTF-8, and its lines end with LF or CR LF. Any other line break between words is refused, even in a comment.
- A target's percentile is above 0 and at most 100, with up to six decimals. Any fraction of a microsecond is dropped from its time.
- A saturated counter only stops a verdict that the requests that it missed could overturn.
- Saturated counters of one function that cover the same times share one SATURATED row. Saturation only changes the exit code by changing a verdict.
- In `--explain`, requests that a saturated counter missed raise the number allowed too.
- A range of `--explain` is one number if both ends read the same. Counts have commas, and a share has no trailing zeros.
- Only a bucket that has requests gets a `doubt` row, and those rows are in order of generation.
- The line `targets in doubt` is printed even if it's all zeros. A target that's listed twice has two rows, so it counts twice there.
- A section that `--problems` leaves out takes the blank line after it too.
- A damaged or disputed record stops the run, with its file and byte offset and no report. So does a function with more than 2⁶³ − 1 requests.
- `--targets` is refused if it's given twice, so that a second targets file can't silently replace the first. Repeating `--buckets`, `--explain` or `--problems` changes nothing.
- A file that's named twice is refused, even under another name.
- Every file of records is looked up, and each but a pipe is opened, before any is decoded. So one that's missing or can't be opened is reported ahead of another's damage.
- The Go command histpack holds its records until all of its input is read, and writes none if a line is wrong. A full disk or a kill can still cut its output short.
