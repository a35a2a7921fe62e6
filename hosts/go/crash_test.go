package joiner

import (
	"bytes"
	"context"
	"errors"
	"os"
	"os/exec"
	"runtime/debug"
	"slices"
	"strings"
	"sync"
	"syscall"
	"testing"
	"time"
	"unsafe"
)

var crashes = map[string]func(){
	"panic":        func() { panic("gone") },
	"long message": func() { panic(errors.Join(errors.New("one"), errors.New("two"))) },
	"second panic": func() { defer func() { panic("again") }(); panic("gone") },
	"deep stack":   func() { panicBelow(200) },
	"overflow":     func() { debug.SetMaxStack(1 << 16); panicBelow(1 << 20) },
	"fatal error":  func() { new(sync.Mutex).Unlock() },
	"nil pointer":  func() { *(*int)(nil) = 1 },
	"nil in defer": func() { defer func() { *(*int)(nil) = 1 }(); panic("gone") },
	"fault":        writeToReadOnlyMemory,
	"SIGABRT":      raise(syscall.SIGABRT),
	"SIGBUS":       raise(syscall.SIGBUS),
	"SIGFPE":       raise(syscall.SIGFPE),
	"SIGILL":       raise(syscall.SIGILL),
	"SIGQUIT":      raise(syscall.SIGQUIT),
	"SIGSEGV":      raise(syscall.SIGSEGV),
	"SIGSYS":       raise(syscall.SIGSYS),
	"SIGTRAP":      raise(syscall.SIGTRAP),
}

func panicBelow(depth int) {
	if depth == 0 {
		panic("gone")
	}
	panicBelow(depth - 1)
}

func writeToReadOnlyMemory() { *unsafe.StringData("constant") = 0 }

func raise(signal syscall.Signal) func() {
	return func() { syscall.Kill(os.Getpid(), signal) }
}

// The test's own program crashes if it's started with this variable set to the name of a crash.
const crashVariable = "JOINER_TEST_CRASH"

func TestMain(m *testing.M) {
	if crash, ok := crashes[os.Getenv(crashVariable)]; ok {
		go crash()
		time.Sleep(time.Minute)
		return
	}
	m.Run()
}

// The crashes come from the real runtime, so this also notices if a new Go prints them differently.
func TestEachCrashOfGoIsOneEvent(t *testing.T) {
	for name := range crashes {
		for _, setting := range []string{"GOTRACEBACK=single", "GOTRACEBACK=system", "GODEBUG=tracebackancestors=2"} {
			t.Run(name+" "+setting, func(t *testing.T) {
				ctx, cancel := context.WithTimeout(t.Context(), time.Minute)
				defer cancel()
				child := exec.CommandContext(ctx, must(os.Executable()))
				child.Env = []string{crashVariable + "=" + name, setting}
				dump, _ := child.CombinedOutput()
				if !bytes.Contains(dump, []byte("\ngoroutine ")) {
					t.Fatalf("it didn't crash, and printed %q", dump)
				}

				// A panic's signal has this marker, and stays with the panic all the same.
				marker := ""
				if bytes.HasPrefix(dump, []byte("panic: ")) && setting == "GOTRACEBACK=single" {
					marker = "["
				}

				// Only the second of these sources has a habit.
				for _, entry := range []string{"working\n", "2027/01/06 10:00:00 working\n"} {
					want := []string{entry, entry, entry, string(dump), entry}
					j := must(New(Options{Marker: marker}))
					var got []string
					for _, event := range append(must(j.Push("app", []byte(strings.Join(want, "")), start)), must(j.Close())...) {
						got = append(got, string(event.Bytes))
					}
					if !slices.Equal(got, want) {
						t.Errorf("after %q there are %d events, which begin %.40q", entry, len(got), got)
					}
				}
			})
		}
	}
}
