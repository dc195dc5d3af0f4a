// Package histpack is the platform's original encoder and decoder of packed latency histograms.
// FORMAT.md describes the format.
package histpack

import (
	"math"
	"sort"
)

// Unbounded is the upper end of a layout's last bucket.
const Unbounded = math.MaxInt64

// A Layout is one generation's way of dividing time into buckets. Times are in microseconds.
type Layout struct {
	// CounterLimit is the value at which a counter stops.
	CounterLimit uint32

	edges         []int64
	edgeGoesBelow bool // A time exactly on an edge is counted in the lower bucket.
}

var layouts = map[uint8]Layout{
	1: {CounterLimit: math.MaxUint16, edges: millis(1, 2, 4, 8, 16, 32, 64, 128, 256, 512, 1024, 2048, 4096)},
	2: {
		CounterLimit:  math.MaxInt32,
		edges:         millis(5, 10, 25, 50, 100, 250, 500, 1000, 2500, 5000, 10000, 30000, 60000),
		edgeGoesBelow: true,
	},
	3: {CounterLimit: math.MaxUint32, edges: logLinear()},
}

func millis(values ...int64) []int64 {
	edges := make([]int64, len(values))
	for i, value := range values {
		edges[i] = value * 1000
	}
	return edges
}

func logLinear() []int64 {
	var edges []int64
	for base := int64(128); base < 1<<30; base *= 2 {
		for edge := base; edge < 2*base; edge += base / 4 {
			edges = append(edges, edge)
		}
	}
	return append(edges, 1<<30)
}

// LayoutOf returns the layout of a generation.
func LayoutOf(generation uint8) (Layout, error) {
	layout, ok := layouts[generation]
	if !ok {
		return Layout{}, ErrGeneration
	}
	return layout, nil
}

// Buckets returns the number of buckets.
func (l Layout) Buckets() int { return len(l.edges) + 1 }

// Index returns the bucket that counts a request which took this long.
func (l Layout) Index(micros int64) int {
	return sort.Search(len(l.edges), func(i int) bool {
		return micros < l.edges[i] || (l.edgeGoesBelow && micros == l.edges[i])
	})
}

// Span returns the shortest and the longest time that a bucket counts.
func (l Layout) Span(index int) (low, high int64) {
	var shift int64
	if l.edgeGoesBelow {
		shift = 1
	}
	low, high = 0, Unbounded
	if index > 0 {
		low = l.edges[index-1] + shift
	}
	if index < len(l.edges) {
		high = l.edges[index] + shift - 1
	}
	return low, high
}
