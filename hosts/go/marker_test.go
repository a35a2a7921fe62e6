package joiner

import (
	"errors"
	"strings"
	"testing"
)

func TestTheMarkerStartsAnEntry(t *testing.T) {
	for _, marker := range []string{"audit:", "job ", "é", "not\xffUTF-8", strings.Repeat("a", 64)} {
		j := must(New(Options{Marker: marker}))
		must(j.Push("app", []byte("INFO one\nINFO two\nINFO three\n"), start))
		expectEvents(t, must(j.Push("app", []byte(marker+"ran\nmore\n"), start)),
			Event{Source: "app", ID: 3, Piece: 1, Arrived: start, Bytes: []byte("INFO three\n"), Ending: NextEntry})
		expectEvents(t, must(j.Close()),
			Event{Source: "app", ID: 4, Piece: 1, Arrived: start, Bytes: []byte(marker + "ran\nmore\n"), Ending: Closed})
	}
}

func TestARefusedMarkerMakesNoJoiner(t *testing.T) {
	for _, marker := range []string{strings.Repeat("a", 65), " job", "job\n", "\t", "job\x00", "job\x7f"} {
		if j, err := New(Options{Marker: marker}); j != nil || !errors.Is(err, ErrMarker) {
			t.Errorf("%q: got %v, with error %v", marker, j, err)
		}
	}
}
