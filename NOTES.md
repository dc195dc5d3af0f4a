# Notes

## Open questions
None.

## Rules that must always hold
1. Merging never loses or invents a request.
2. The same records give the same result in any order.
3. A target is called met only if it holds wherever the requests fell within their buckets, and missed only if it fails wherever they fell.
4. The true percentile is never outside the bounds that are shown.
5. A counter that hit its limit is always flagged, even with `--problems`.
6. No count goes into a report unless the old decoder read the same count.
7. The true value is never outside a range that `--explain` shows, and no range is wider than the records and the rounding require.
8. A target with requests is met exactly when `left` can't be negative, and missed exactly when it must be.
9. `--explain` only adds lines, and they're the same for the same records in any order. Every other line, error and exit code is as it is without it.
10. A function that missed a target or can't be judged is never left out.
11. `--problems` only removes whole sections. Each section that's listed, the summary, the line `targets in doubt`, the errors and the exit code are as they are without it.
12. Within README.md's limits, a report counts each record that the files held when the run began exactly once, and no others.
13. A file that only gains whole records gets its report, within those limits too.
14. A record that stays damaged or cut short always stops the run.

## Other rules
- The format in FORMAT.md is fixed, and gains no record ids or end marker.
- A percentile is the shortest time that at least that share of requests stayed within. Nothing is interpolated, and both bounds are included.
- Functions are listed by the bytes of their names. Each shows p50, p90, p99, p99.9 and the percentiles of its targets.
- A function can't be judged if it has no target or no requests. One that only the targets file names is listed too.
- The targets file is UTF-8, and its lines end with LF or CR LF. Any other line break between words is refused, even in a comment.
- A target's percentile is above 0 and at most 100, with up to six decimals. Its time needs a unit unless it's 0, and any fraction of a microsecond is dropped.
- A saturated counter stands for its limit or any number more, and only stops a verdict that such a number could overturn.
- Saturated counters of one function that cover the same times share one SATURATED row. Saturation only changes the exit code by changing a verdict.
- `--explain` adds `slow`, `allowed`, `left` and `within` under each target of a function that has requests, whatever the verdict. Requests that a saturated counter missed raise the number allowed too.
- A range reads `A to B`, `A` if both ends read the same, `A or more`, `B or less` or `unknown`. Counts have commas. A share has up to six decimals and no trailing zeros, with its least rounded down and its greatest up.
- A `doubt` row follows for each merged bucket that has requests and covers both slow times and others, in order of generation.
- The line `targets in doubt` follows the summary, even if it's all zeros. Each target row that can't be judged counts once for each generation among its `doubt` rows, and once for saturation if its function has any saturated counter. A target that's listed twice has two rows, so it counts twice.
- `--problems` leaves out the section of each function that met its targets and has no saturated counter, and the blank line after it. If no section is left, the output starts with the summary.
- A damaged or disputed record stops the run, with its file and byte offset and no report. So does a function with more than 2⁶³ − 1 requests.
- `--targets` is refused if it's given twice, so that a second targets file can't silently replace the first. Repeating `--buckets`, `--explain` or `--problems` changes nothing.
- A file that's named twice is refused, even under another name.
- Empty files and copies get no warning.
- Every file of records is looked up, and each but a pipe is opened, before any is decoded. So one that's missing or can't be opened is reported ahead of another's damage.
- The Go command histpack holds its records until all of its input is read, and writes none if a line is wrong. A full disk or a kill can still cut its output short.
