package histpack

import (
	"encoding/hex"
	"reflect"
	"testing"
)

func TestDecode(t *testing.T) {
	for generation, packed := range golden {
		data, _ := hex.DecodeString(packed)
		record, rest, err := Decode(append(data, "next"...))
		if err != nil || string(rest) != "next" || !reflect.DeepEqual(record, goldenRecord(generation)) {
			t.Errorf("generation %d: got %v, %q, %v", generation, record, rest, err)
		}
	}
}

func TestDecodeRefusesDamage(t *testing.T) {
	for generation, packed := range golden {
		for at := range len(packed) / 2 {
			data, _ := hex.DecodeString(packed)
			if _, _, err := Decode(data[:at]); err != ErrTruncated {
				t.Errorf("generation %d, cut at %d: got %v", generation, at, err)
			}
			data[at] ^= 1
			if _, _, err := Decode(data); err == nil {
				t.Errorf("generation %d: a change at %d was accepted", generation, at)
			}
		}
	}
}
