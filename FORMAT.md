# The packed format
A file is any number of records, one after another, so files can be appended to or joined with `cat`.
A record counts some requests of one function. Times are whole microseconds.

| Bytes | Field |
|-|-|
| 2 | `LH` |
| 1 | The generation: 1, 2 or 3 |
| 2 | The size of the body |
| that many | The body: one byte for the size of the function's name, the name, and then the counters |
| 4 | The CRC-32 (IEEE) of all of the above |

Fixed-size numbers are big-endian. A varint is unsigned LEB128, of at most ten bytes.
A name is 1 to 255 ASCII letters, digits or any of `-_./:`.

## Generations
A generation's edges divide time into buckets. The first bucket starts at 0, and the last has no end.

| | 1 | 2 | 3 |
|-|-|-|-|
| Edges | 1 ms, doubling up to 4.096 s | 5, 10, 25, 50, 100, 250 and 500 ms, then 1, 2.5, 5, 10, 30 and 60 s | 128, 160, 192, 224, 256, 320 µs and so on: four equal steps to each doubling, up to 2³⁰ µs |
| Buckets | 14 | 14 | 94 |
| A time exactly on an edge goes in | the bucket above | the bucket **below** | the bucket above |
| Counters | Two bytes for each bucket | A varint for each bucket. Empty buckets at the end may be left out | Two varints for each bucket that isn't empty: how many buckets were skipped, and the count |
| A counter's limit | 65,535 | 2,147,483,647 | 4,294,967,295 |

A counter stops at its limit, and nothing records how many requests it missed after that.
So a counter at its limit is *saturated*, and means "at least this many". A count above the limit is invalid.
