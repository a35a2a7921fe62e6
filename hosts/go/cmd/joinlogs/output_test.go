package main

import (
	"context"
	"os"
	"strings"
	"testing"
	"time"
)

// startInto starts the command as a shell would with `> output`, or with `>>` if the mode is O_APPEND.
// Its result waits for the exit status and the standard error. A run that writes without end is killed.
func startInto(t *testing.T, output string, mode int, args ...string) func() (int, string) {
	t.Helper()
	file, err := os.OpenFile(output, os.O_WRONLY|os.O_CREATE|mode, 0o600)
	check(t, err)
	t.Cleanup(func() { file.Close() })

	ctx, kill := context.WithTimeout(t.Context(), patience)
	t.Cleanup(kill)
	go func() {
		for ctx.Err() == nil {
			if info, err := file.Stat(); err == nil && info.Size() > 1<<20 {
				kill()
			}
			time.Sleep(time.Millisecond)
		}
	}()

	var stderr strings.Builder
	command := newCommand(t, ctx, args...)
	command.Stdout, command.Stderr = file, &stderr
	check(t, command.Start())
	return func() (int, string) {
		defer kill()
		command.Wait()
		return command.ProcessState.ExitCode(), stderr.String()
	}
}

func textOf(t *testing.T, path string) string {
	t.Helper()
	text, err := os.ReadFile(path)
	check(t, err)
	return string(text)
}

func TestTheOutputIsRefusedAsAnInput(t *testing.T) {
	t.Chdir(t.TempDir())
	appendTo(t, "api.log", "INFO one\nINFO two\nINFO three\n")
	status, stderr := startInto(t, "joined.log", os.O_TRUNC, "api.log")()
	events := textOf(t, "joined.log")
	if status != 0 || strings.Count(events, "\n") != 3 {
		t.Fatalf("the first run printed %q and %q, with status %d", events, stderr, status)
	}

	expectRefused := func(mode int, left string, args ...string) {
		t.Helper()
		status, stderr := startInto(t, "joined.log", mode, args...)()
		if text := textOf(t, "joined.log"); status != 1 || text != left || !strings.Contains(stderr, args[len(args)-1]) {
			t.Fatalf("%q left %d bytes and printed %q, with status %d", args, len(text), stderr, status)
		}
	}
	check(t, os.Symlink("joined.log", "link.log"))
	expectRefused(os.O_APPEND, events, "api.log", "joined.log")
	expectRefused(os.O_TRUNC, "", "api.log", "joined.log")
	expectRefused(os.O_TRUNC, "", "-follow", "api.log", "joined.log")
	expectRefused(os.O_TRUNC, "", "api.log", "link.log")
}
