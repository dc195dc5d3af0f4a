package histpack

import (
	"encoding/hex"
	"math"
	"testing"
)

// Three requests of 300 µs and 200 of 10 ms, in each generation.
var golden = map[uint8]string{
	1: "4c4801001e0166000300000000000000c80000000000000000000000000000000000002f9b673e",
	2: "4c48020005016603c80145e1ea6f",
	3: "4c480300070166050313c8010b0ec13a",
}

func goldenRecord(generation uint8) Record {
	record, _ := NewRecord("f", generation)
	record.Observe(300, 3)
	record.Observe(10_000, 200)
	return record
}

func TestEncode(t *testing.T) {
	for generation, want := range golden {
		got, err := Encode(goldenRecord(generation))
		if err != nil || hex.EncodeToString(got) != want {
			t.Errorf("generation %d: got %x, %v", generation, got, err)
		}
	}
}

func TestEncodeRefusesInvalidRecords(t *testing.T) {
	for want, record := range map[error]Record{
		ErrGeneration: {"f", 4, nil},
		ErrName:       {"a b", 1, make([]uint32, 14)},
		ErrCounters:   {"f", 1, append(make([]uint32, 13), 65536)},
	} {
		if _, err := Encode(record); err != want {
			t.Errorf("got %v, want %v", err, want)
		}
	}
}

func TestSpansCoverEveryTimeOnce(t *testing.T) {
	for generation, layout := range layouts {
		last := int64(-1)
		for index := range layout.Buckets() {
			low, high := layout.Span(index)
			if low != last+1 || layout.Index(low) != index || layout.Index(high) != index {
				t.Errorf("generation %d, bucket %d: %d to %d", generation, index, low, high)
			}
			last = high
		}
		if last != Unbounded {
			t.Errorf("generation %d ends at %d", generation, last)
		}
	}
}

func TestCountersStopAtTheirLimit(t *testing.T) {
	for generation, layout := range layouts {
		record, _ := NewRecord("f", generation)
		record.Observe(0, 1)
		record.Observe(0, math.MaxUint64)
		if record.Counts[0] != layout.CounterLimit {
			t.Errorf("generation %d: got %d", generation, record.Counts[0])
		}
	}
}
