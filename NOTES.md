# Notes

## Open questions
- SPEC.md doesn't give the packed format or its bucket layouts. FORMAT.md defines three generations, and the Go code in legacy/ is their reference. Are there real files that it has to match?
- Should a counter that hit its limit always stop a verdict? Today it stands for that many requests or any number more, and a verdict is still given if no such number could change it.
- Should the records before a damaged one still be reported? Today they aren't, since the lost ones could be the slow ones.

## Rules that must always hold
1. Merging never loses or invents a request.
2. The same records give the same result in any order.
3. A target is called met only if it holds wherever the requests fell within their buckets, and missed only if it fails wherever they fell.
4. The true percentile is never outside the bounds that are shown.
5. A counter that hit its limit is always flagged.
6. No count goes into a report unless the old decoder read the same count.
