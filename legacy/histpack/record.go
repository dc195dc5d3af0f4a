package histpack

import (
	"errors"
	"strings"
)

// The reasons for which a record is refused.
var (
	ErrTruncated  = errors.New("histpack: truncated record")
	ErrMagic      = errors.New("histpack: not a record")
	ErrChecksum   = errors.New("histpack: wrong checksum")
	ErrGeneration = errors.New("histpack: unknown generation")
	ErrName       = errors.New("histpack: invalid function name")
	ErrCounters   = errors.New("histpack: invalid counters")
	ErrNegative   = errors.New("histpack: negative time")
)

// A Record counts some requests of one function.
type Record struct {
	Function   string
	Generation uint8
	Counts     []uint32 // One for each bucket of the generation's layout.
}

// NewRecord returns a record with no requests.
func NewRecord(function string, generation uint8) (Record, error) {
	layout, err := LayoutOf(generation)
	if err != nil {
		return Record{}, err
	}
	if !validName(function) {
		return Record{}, ErrName
	}
	return Record{function, generation, make([]uint32, layout.Buckets())}, nil
}

// Observe counts requests that each took the given time. Any beyond the counter's limit are lost.
func (r *Record) Observe(micros int64, requests uint64) error {
	layout, err := LayoutOf(r.Generation)
	if err != nil {
		return err
	}
	if micros < 0 {
		return ErrNegative
	}
	counter := &r.Counts[layout.Index(micros)]
	*counter += uint32(min(requests, uint64(layout.CounterLimit-*counter)))
	return nil
}

func validName(name string) bool {
	for _, c := range name {
		alphanumeric := 'a' <= c && c <= 'z' || 'A' <= c && c <= 'Z' || '0' <= c && c <= '9'
		if !alphanumeric && !strings.ContainsRune("-_./:", c) {
			return false
		}
	}
	return 1 <= len(name) && len(name) <= 255
}
