// Command histpack turns timings into packed records, as the platform's recorder does.
//
// Each line of standard input becomes one record on standard output. A line has a function, a
// generation, and any number of TIME*REQUESTS:
//
//	checkout 2 12ms*9000 180ms*40
package main

import (
	"bufio"
	"errors"
	"fmt"
	"io"
	"math"
	"os"
	"strconv"
	"strings"
	"time"

	"latency/legacy/histpack"
)

func observe(record *histpack.Record, timing string) error {
	timeText, requestsText, _ := strings.Cut(timing, "*")
	took, timeErr := time.ParseDuration(timeText)
	requests, requestsErr := strconv.ParseUint(requestsText, 10, 64)
	if timeErr != nil || requestsErr != nil || took%time.Microsecond != 0 {
		return fmt.Errorf("expected TIME*REQUESTS in whole microseconds, but got %q", timing)
	}
	return record.Observe(took.Microseconds(), requests)
}

func pack(fields []string) ([]byte, error) {
	if len(fields) < 2 {
		return nil, errors.New("expected a function and a generation")
	}
	generation, err := strconv.ParseUint(fields[1], 10, 8)
	if err != nil {
		return nil, histpack.ErrGeneration
	}
	record, err := histpack.NewRecord(fields[0], uint8(generation))
	if err != nil {
		return nil, err
	}
	for _, timing := range fields[2:] {
		if err := observe(&record, timing); err != nil {
			return nil, err
		}
	}
	return histpack.Encode(record)
}

// The records go in one write, so that a mistake in the input or another run that appends to the
// same file can't leave part of one there.
func run(input io.Reader, output io.Writer) error {
	var records []byte
	lines := bufio.NewScanner(input)
	lines.Buffer(nil, math.MaxInt)
	for number := 1; lines.Scan(); number++ {
		fields := strings.Fields(lines.Text())
		if len(fields) == 0 {
			continue
		}
		packed, err := pack(fields)
		if err != nil {
			return fmt.Errorf("line %d: %w", number, err)
		}
		records = append(records, packed...)
	}
	if err := lines.Err(); err != nil {
		return err
	}
	_, err := output.Write(records)
	return err
}

func main() {
	if err := run(os.Stdin, os.Stdout); err != nil {
		fmt.Fprintln(os.Stderr, err)
		os.Exit(1)
	}
}
