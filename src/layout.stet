// The bucket layouts of FORMAT.md.
import ./bucket { Bucket, Span, unbounded }

pub table Generation | number: u8 | counter_limit: Int {
  first              | 1          | 65_535
  second             | 2          | 2_147_483_647
  third              | 3          | 4_294_967_295
}

// `starts` has the shortest time of each bucket but the first.
fn spans_from(starts: [Int]) -> List<Span> {
  var spans = List<Span>(), low = 0
  for start in starts {
    if start <= low { panic("a layout's edges rise") }
    spans.push(Span { low, high: start - 1 })
    low = start
  }

  spans + [Span { low, high: unbounded }]
}

const first_spans = spans_from(List.filled_by(13, doublings => 1000 << doublings))

// Only this generation counts a time that's exactly on an edge in the bucket below.
const second_edges_ms = [5, 10, 25, 50, 100, 250, 500, 1000, 2500, 5000, 10_000, 30_000, 60_000]
const second_spans = spans_from(second_edges_ms.map(edge => edge * 1000 + 1))

const third_spans = spans_from(List.filled_by(93, step => (128 + 32 * (step % 4)) << (step / 4)))

pub table Generation.spans(self) -> [Span] {
  :first  => first_spans
  :second => second_spans
  :third  => third_spans
}
