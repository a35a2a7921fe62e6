package main

import (
	"errors"
	"os"
	"strings"
	"testing"

	"joiner"
)

func TestEveryFileIsUnwrapped(t *testing.T) {
	t.Chdir(t.TempDir())
	appendTo(t, "a", "2027-1 stderr F failed\n2027-2 stdout F served\n2027-3 stderr F \tat one\n")
	appendTo(t, "b", "odd\n2027-4 stdout F no newline")

	var output strings.Builder
	check(t, run(t.Context(), config{paths: []string{"a", "b"}, wrapping: joiner.CRI}, &output))
	want := `{"source":"a","stream":"stdout","stamp":"2027-2","id":2,"piece":1,"ending":"closed","text":"served\n"}
{"source":"a","stream":"stderr","stamp":"2027-1","id":1,"piece":1,"ending":"closed","text":"failed\n\tat one\n"}
{"source":"b","id":3,"piece":1,"ending":"closed","text":"odd\n"}
{"source":"b","stream":"stdout","stamp":"2027-4","id":4,"piece":1,"ending":"closed","text":"no newline"}
`
	if output.String() != want {
		t.Fatalf("got\n%s", &output)
	}
}

func TestAnUnknownWrappingIsReported(t *testing.T) {
	var output strings.Builder
	err := run(t.Context(), config{paths: []string{newLog(t, "one\n")}, wrapping: "xml"}, &output)
	if !errors.Is(err, joiner.ErrUnknownWrapping) || output.Len() > 0 {
		t.Fatalf("printed %q, with error %v", &output, err)
	}
}

func TestTheWrappingOutlastsRotations(t *testing.T) {
	t.Parallel()
	path := newLog(t, "2027-1 h p: the first and longest\n")
	s, _ := startCommand(t, os.Interrupt, "-follow", "-quiet", "10ms", "-wrapping", "syslog", path)
	expect := func(id int64, stamp, text string) {
		t.Helper()
		want := printedEvent{Source: path, Stream: "h p", Stamp: stamp, ID: id, Piece: 1, Ending: joiner.Quiet, Text: text}
		if got := s.next(); got != want {
			t.Fatalf("got %#v\nwant %#v", got, want)
		}
	}
	expect(1, "2027-1", "the first and longest\n")

	check(t, os.Truncate(path, 0))
	appendTo(t, path, "2027-2 h p: emptied\n")
	expect(2, "2027-2", "emptied\n")

	check(t, os.Rename(newLog(t, "2027-3 h p: replaced\n"), path))
	expect(3, "2027-3", "replaced\n")
	s.interrupt()
	s.expectEnd()
}
