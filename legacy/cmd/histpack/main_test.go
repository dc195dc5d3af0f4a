package main

import (
	"io"
	"slices"
	"strings"
	"testing"
	"testing/iotest"
)

const (
	goodLine   = "f 1 10ms*100\n"
	recordSize = 39
)

// writeSizes notes how many bytes each write had.
type writeSizes []int

func (sizes *writeSizes) Write(data []byte) (int, error) {
	*sizes = append(*sizes, len(data))
	return len(data), nil
}

func TestAFailedRunWritesNothing(t *testing.T) {
	for _, lines := range []int{0, 1, 100, 1000, 100_000} {
		for fault, rest := range map[string]io.Reader{
			"a bad name":       strings.NewReader("f! 1\n" + goodLine),
			"a bad generation": strings.NewReader("f 4\n" + goodLine),
			"a bad timing":     strings.NewReader("f 1 oops\n" + goodLine),
			"a failed read":    io.MultiReader(strings.NewReader("f 1 10ms*1"), iotest.ErrReader(io.ErrUnexpectedEOF)),
		} {
			var sizes writeSizes
			err := run(io.MultiReader(strings.NewReader(strings.Repeat(goodLine, lines)), rest), &sizes)
			if err == nil || len(sizes) > 0 {
				t.Errorf("%s after %d lines: %d writes, and error %v", fault, lines, len(sizes), err)
			}
		}
	}
}

// Another run that appends to the same file could get in between two writes.
func TestAllRecordsGoInOneWrite(t *testing.T) {
	for _, lines := range []int{1, 1000, 100_000} {
		var sizes writeSizes
		err := run(strings.NewReader(strings.Repeat(goodLine, lines)), &sizes)
		if err != nil || !slices.Equal(sizes, writeSizes{lines * recordSize}) {
			t.Errorf("%d lines: %d writes, and error %v", lines, len(sizes), err)
		}
	}
}
