package histpack

import (
	"encoding/binary"
	"hash/crc32"
)

// Decode unpacks the record at the start of data, and returns the bytes after it.
func Decode(data []byte) (Record, []byte, error) {
	if len(data) < headerSize {
		return Record{}, nil, ErrTruncated
	}
	if string(data[:2]) != magic {
		return Record{}, nil, ErrMagic
	}
	end := headerSize + int(binary.BigEndian.Uint16(data[3:]))
	if len(data) < end+checksumSize {
		return Record{}, nil, ErrTruncated
	}
	if crc32.ChecksumIEEE(data[:end]) != binary.BigEndian.Uint32(data[end:]) {
		return Record{}, nil, ErrChecksum
	}
	record, err := decodeBody(data[2], data[headerSize:end])
	if err != nil {
		return Record{}, nil, err
	}
	return record, data[end+checksumSize:], nil
}

func decodeBody(generation uint8, body []byte) (Record, error) {
	layout, err := LayoutOf(generation)
	if err != nil {
		return Record{}, err
	}
	if len(body) == 0 || len(body) <= int(body[0]) {
		return Record{}, ErrName
	}
	nameEnd := 1 + int(body[0])
	record, err := NewRecord(string(body[1:nameEnd]), generation)
	if err != nil {
		return Record{}, err
	}

	switch generation {
	case 1:
		err = readFixed(body[nameEnd:], record.Counts)
	case 2:
		err = readDense(body[nameEnd:], record.Counts, layout.CounterLimit)
	case 3:
		err = readSparse(body[nameEnd:], record.Counts, layout.CounterLimit)
	}
	return record, err
}

func readFixed(data []byte, counts []uint32) error {
	if len(data) != 2*len(counts) {
		return ErrCounters
	}
	for index := range counts {
		counts[index] = uint32(binary.BigEndian.Uint16(data[2*index:]))
	}
	return nil
}

func readDense(data []byte, counts []uint32, limit uint32) error {
	for index := 0; len(data) > 0; index++ {
		count, size := binary.Uvarint(data)
		if size <= 0 || index == len(counts) || count > uint64(limit) {
			return ErrCounters
		}
		counts[index], data = uint32(count), data[size:]
	}
	return nil
}

func readSparse(data []byte, counts []uint32, limit uint32) error {
	for len(data) > 0 {
		skipped, size := binary.Uvarint(data)
		if size <= 0 || skipped >= uint64(len(counts)) {
			return ErrCounters
		}
		data = data[size:]
		count, size := binary.Uvarint(data)
		if size <= 0 || count == 0 || count > uint64(limit) {
			return ErrCounters
		}
		counts[skipped] = uint32(count)
		counts, data = counts[skipped+1:], data[size:]
	}
	return nil
}
