checkout: met
  requests   16,479
  p50        10.001ms to 15.999ms
  p90        12.288ms to 25ms
  p99        163.84ms to 196.607ms
  p99.9      163.84ms to 250ms
  target     p99 within 250ms: met

resize: can't be judged
  requests   at least 9,065,535
  p50        32.768ms to 511.999ms
  p90        32.768ms to 511.999ms
  p99        32.768ms to 511.999ms
  p99.9      256ms to 511.999ms
  target     p99 within 100ms: can't be judged
  SATURATED  a counter for 256ms to 511.999ms hit its limit

search: missed
  requests   1,000
  p50        50.001ms to 100ms
  p90        50.001ms to 100ms
  p99        2.500001s to 5s
  p99.9      2.500001s to 5s
  target     p99 within 1s: missed

1 met, 1 missed, 1 can't be judged
