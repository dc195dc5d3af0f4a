package histpack

import (
	"encoding/binary"
	"hash/crc32"
	"slices"
)

const (
	magic        = "LH"
	headerSize   = 5
	checksumSize = 4
)

// Encode packs one record.
func Encode(r Record) ([]byte, error) {
	layout, err := LayoutOf(r.Generation)
	if err != nil {
		return nil, err
	}
	if !validName(r.Function) {
		return nil, ErrName
	}
	if len(r.Counts) != layout.Buckets() || slices.Max(r.Counts) > layout.CounterLimit {
		return nil, ErrCounters
	}

	body := append([]byte{byte(len(r.Function))}, r.Function...)
	switch r.Generation {
	case 1:
		body = appendFixed(body, r.Counts)
	case 2:
		body = appendDense(body, r.Counts)
	case 3:
		body = appendSparse(body, r.Counts)
	}

	out := append([]byte(magic), r.Generation)
	out = binary.BigEndian.AppendUint16(out, uint16(len(body)))
	out = append(out, body...)
	return binary.BigEndian.AppendUint32(out, crc32.ChecksumIEEE(out)), nil
}

func appendFixed(out []byte, counts []uint32) []byte {
	for _, count := range counts {
		out = binary.BigEndian.AppendUint16(out, uint16(count))
	}
	return out
}

func appendDense(out []byte, counts []uint32) []byte {
	for len(counts) > 0 && counts[len(counts)-1] == 0 {
		counts = counts[:len(counts)-1]
	}
	for _, count := range counts {
		out = binary.AppendUvarint(out, uint64(count))
	}
	return out
}

func appendSparse(out []byte, counts []uint32) []byte {
	next := 0
	for index, count := range counts {
		if count > 0 {
			out = binary.AppendUvarint(out, uint64(index-next))
			out = binary.AppendUvarint(out, uint64(count))
			next = index + 1
		}
	}
	return out
}
