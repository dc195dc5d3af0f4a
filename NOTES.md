# Notes

## Open questions
- SPEC.md doesn't give the packed format or its bucket layouts. FORMAT.md defines three generations, and the Go code in legacy/ is their reference. Are there real files that it has to match?
- Should a counter that hit its limit always stop a verdict? Today it stands for that many requests or any number more, and a verdict is still given if no such number could change it.
- Should the records before a damaged one still be reported? Today they aren't, since the lost ones could be the slow ones.
- Can the format gain record ids and an end marker? Without them, a copy of a file is counted again, and a file that's empty or cut exactly between two records looks complete. Either can turn a miss into exit code 0. So can a file that's rewritten in place during a run, if it ends up no shorter.
- Should a closed pipe, as after `| head`, give an error and exit code 2? Today the program ends quietly with 141, as most commands do.

## Rules that must always hold
1. Merging never loses or invents a request.
2. The same records give the same result in any order.
3. A target is called met only if it holds wherever the requests fell within their buckets, and missed only if it fails wherever they fell.
4. The true percentile is never outside the bounds that are shown.
5. A counter that hit its limit is always flagged.
6. No count goes into a report unless the old decoder read the same count.

## Other rules
- A percentile is the shortest time that at least that share of requests stayed within. Nothing is interpolated, and both bounds are included.
- Functions are listed by the bytes of their names. Each shows p50, p90, p99, p99.9 and the percentiles of its targets.
- A function can't be judged if it has no target or no requests. One that only the targets file names is listed too.
- The targets file is UTF-8, and its lines end with LF or CR LF. Any other line break between words is refused, even in a comment.
- A target's percentile is above 0 and at most 100, with up to six decimals. Its time needs a unit unless it's 0, and any fraction of a microsecond is dropped.
- Saturated counters of one function that cover the same times share one SATURATED row. Saturation only changes the exit code by changing a verdict.
- A damaged or disputed record stops the run, with its file and byte offset and no report. So does a function with more than 2⁶³ − 1 requests.
- An option that's given twice is refused, so that a second targets file can't silently replace the first.
- A file that's named twice is refused, even under another name.
- If a named file has been replaced or is shorter by the time that all are read, as when logs are rotated, there's no report. Records that are appended after a file is opened are left for the next run.
- The Go command histpack holds its records until all of its input is read, and writes none if a line is wrong. A full disk or a kill can still cut its output short.
