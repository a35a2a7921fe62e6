package main

import (
	"os"
	"strings"
	"testing"

	"joiner"
)

func TestFilesAreReadToTheirEnds(t *testing.T) {
	t.Chdir(t.TempDir())
	appendTo(t, "a", "failed\n\tat one\n\tat two\n")
	appendTo(t, "b", "no newline")

	var output strings.Builder
	if err := run(t.Context(), config{paths: []string{"a", "b"}, options: joiner.Options{SizeLimit: 16}}, &output); err != nil {
		t.Fatal(err)
	}
	want := `{"source":"a","id":1,"piece":1,"ending":"size_limit","text":"failed\n\tat one\n"}
{"source":"a","id":1,"piece":2,"ending":"closed","text":"\tat two\n"}
{"source":"b","id":2,"piece":1,"ending":"closed","text":"no newline"}
`
	if output.String() != want {
		t.Fatalf("got\n%s", &output)
	}
}

func TestTheSampleLogs(t *testing.T) {
	t.Chdir("../..")
	const api, worker = "testdata/api.log", "testdata/worker.log"
	lines := func(path string, first, last int) string {
		return strings.Join(strings.SplitAfter(textOf(t, path), "\n")[first-1:last], "")
	}

	s, _ := startCommand(t, os.Interrupt, api, worker)
	s.expect(api, 1, joiner.NextEntry, lines(api, 1, 1))
	s.expect(api, 2, joiner.NextEntry, lines(api, 2, 2))
	s.expect(api, 3, joiner.NextEntry, lines(api, 3, 7))
	s.expect(worker, 5, joiner.NextEntry, lines(worker, 1, 1))
	s.expect(api, 4, joiner.Closed, lines(api, 8, 10))
	s.expect(worker, 6, joiner.NextEntry, lines(worker, 2, 10))
	s.expect(worker, 7, joiner.Closed, lines(worker, 11, 11))
	s.expectEnd()
}

func TestWhatTheCommandPrintsAndItsStatus(t *testing.T) {
	t.Chdir(t.TempDir())
	appendTo(t, "empty.log", "")
	appendTo(t, "l1.log", "caf\xe9 <b> & co\r\n")
	for _, want := range []struct {
		args, stdout, firstError string
		status                   int
	}{
		{args: "", firstError: "usage: joinlogs [flags] FILE...", status: 2},
		{args: "-size-limit -1 l1.log", firstError: "joinlogs: joiner: an option is negative", status: 1},
		{args: "-quiet -1s l1.log", firstError: "joinlogs: joiner: an option is negative", status: 1},
		{args: "empty.log"},
		{args: "l1.log", stdout: `{"source":"l1.log","id":1,"piece":1,"ending":"closed","text":"caf\ufffd <b> & co\r\n"}` + "\n"},
	} {
		status, stderr := startInto(t, "output", os.O_TRUNC, strings.Fields(want.args)...)()
		firstError, _, _ := strings.Cut(stderr, "\n")
		if stdout := textOf(t, "output"); status != want.status || stdout != want.stdout || firstError != want.firstError {
			t.Errorf("%q printed %q and %q, with status %d", want.args, stdout, stderr, status)
		}
	}
}

func TestBadFilesAreReported(t *testing.T) {
	t.Chdir(t.TempDir())
	appendTo(t, "a", "kept\n")
	for second, printed := range map[string]int{"missing": 0, "a": 0, ".": 1} {
		var output strings.Builder
		err := run(t.Context(), config{paths: []string{"a", second}}, &output)
		if err == nil || strings.Count(output.String(), "kept") != printed {
			t.Errorf("%s: printed %q, with error %v", second, &output, err)
		}
	}
}
