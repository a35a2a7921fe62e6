package main

import (
	"fmt"
	"os"
	"syscall"
	"testing"
	"time"

	"joiner"
)

func TestOneSignalPrintsWhatIsHeld(t *testing.T) {
	for _, follow := range []string{"-follow=true", "-follow=false"} {
		for _, signal := range []os.Signal{os.Interrupt, syscall.SIGTERM} {
			t.Run(fmt.Sprint(follow, " ", signal, " with a silent pipe"), func(t *testing.T) {
				t.Parallel()
				s, pipe := startCommand(t, signal, follow, "-quiet=1h", "/dev/stdin")
				write(t, pipe, "INFO one\nERROR two\n  half")
				s.expectHeldAtSignal("/dev/stdin")
			})
			t.Run(fmt.Sprint(follow, " ", signal, " with no writer"), func(t *testing.T) {
				t.Parallel()
				path := newLog(t, "INFO one\nERROR two\n  half")
				s, _ := startCommand(t, signal, follow, "-quiet=1h", path, newNamedPipe(t))
				s.expectHeldAtSignal(path)
			})
		}
	}
}

func (s session) expectHeldAtSignal(source string) {
	s.t.Helper()
	s.expect(source, 1, joiner.NextEntry, "INFO one\n")
	time.Sleep(2 * pollInterval) // This lets the collector begin to wait.
	s.interrupt()
	s.expect(source, 2, joiner.Closed, "ERROR two\n  half")
	s.expectEnd()
}
