module latency

go 1.23
