package main

import (
	"errors"
	"os"
	"os/exec"
	"strings"
	"testing"

	"joiner"
)

func TestTheMarkerOutlastsRotations(t *testing.T) {
	t.Parallel()
	const log = "INFO one\nINFO two\nINFO three\njob 7\n"
	path := newLog(t, log)
	s, _ := startCommand(t, os.Interrupt, "-follow", "-quiet", "10ms", "-marker", "job ", path)
	expect := func(id int64) {
		t.Helper()
		s.expect(path, id, joiner.NextEntry, "INFO one\n")
		s.expect(path, id+1, joiner.NextEntry, "INFO two\n")
		s.expect(path, id+2, joiner.NextEntry, "INFO three\n")
		s.expect(path, id+3, joiner.Quiet, "job 7\n")
	}
	expect(1)

	check(t, os.Rename(newLog(t, log), path))
	expect(5)
	s.interrupt()
	s.expectEnd()
}

func TestARefusedMarkerEndsTheRun(t *testing.T) {
	t.Parallel()
	for _, marker := range []string{strings.Repeat("a", 65), " job", "job\n", "\t"} {
		s, _ := startCommand(t, os.Interrupt, "-marker", marker, newLog(t, "one\n"))
		var exit *exec.ExitError
		if err := s.end(); !errors.As(err, &exit) || exit.ExitCode() != 1 {
			t.Errorf("%q ended the run with %v", marker, err)
		}
	}
}
