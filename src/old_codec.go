// The Go side of old_codec.stet.
package main

import "latency/legacy/histpack"

func Decode(packed []byte) ([]OldRecord, error) {
	var records []OldRecord
	for len(packed) > 0 {
		record, rest, err := histpack.Decode(packed)
		if err != nil {
			return nil, err
		}
		layout, err := histpack.LayoutOf(record.Generation)
		if err != nil {
			return nil, err
		}
		records = append(records, OldRecord{Function: record.Function, Buckets: usedBuckets(layout, record.Counts)})
		packed = rest
	}
	return records, nil
}

func usedBuckets(layout histpack.Layout, counts []uint32) []OldBucket {
	var buckets []OldBucket
	for index, count := range counts {
		if count > 0 {
			low, high := layout.Span(index)
			buckets = append(buckets, OldBucket{Low: Int(low), High: Int(high), Count: Int(count), IsAtLimit: count == layout.CounterLimit})
		}
	}
	return buckets
}

func Encode(function string, generation byte, timings []Timing) ([]byte, error) {
	record, err := histpack.NewRecord(function, generation)
	if err != nil {
		return nil, err
	}
	for _, timing := range timings {
		if err := record.Observe(int64(timing.Micros), timing.Requests); err != nil {
			return nil, err
		}
	}
	return histpack.Encode(record)
}
