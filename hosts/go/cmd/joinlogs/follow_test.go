package main

import (
	"fmt"
	"maps"
	"math/rand/v2"
	"os"
	"path/filepath"
	"slices"
	"strings"
	"sync"
	"testing"
	"time"

	"joiner"
)

func TestFollowing(t *testing.T) {
	t.Chdir(t.TempDir())
	appendTo(t, "a", "failed\n")
	s := startFollowing(t, time.Millisecond, "a")
	s.expectLine(`{"source":"a","id":1,"piece":1,"ending":"quiet","text":"failed\n"}`)
	appendTo(t, "a", "Caused by: late\nhalf")
	s.expectLine(`{"source":"a","id":2,"piece":1,"ending":"quiet","continues":1,"text":"Caused by: late\n"}`)
	s.interrupt()
	s.expectLine(`{"source":"a","id":3,"piece":1,"ending":"closed","text":"half"}`)
	s.expectEnd()
}

func TestAFileWithNoSizeIsReadOnce(t *testing.T) {
	t.Parallel()
	const path = "/proc/version"
	text, err := os.ReadFile(path)
	if err != nil {
		t.Skip(err)
	}
	s := startFollowing(t, 10*time.Millisecond, path)
	s.expect(path, 1, joiner.Quiet, string(text))
	s.interrupt()
	s.expectEnd()
}

func TestASlowReaderDoesNotSplitAnError(t *testing.T) {
	t.Chdir(t.TempDir())
	const quiet = 200 * time.Millisecond

	// The first chunk that's read ends inside a message.
	want := slices.Repeat([]string{"Error: lost\nsecond line\nCaused by: gone\n"}, 2000)
	appendTo(t, "a", strings.Join(want, ""))

	s := startStalling(t, quiet, sync.OnceFunc(func() { time.Sleep(quiet) }), "a")
	s.expectTexts(map[string][]string{"a": want})
	s.interrupt()
	s.expectEnd()
}

// These files are written before they're followed, so no timing may change what comes out.
func TestStallsDoNotChangeTheEvents(t *testing.T) {
	for seed := range uint64(8) {
		t.Run(fmt.Sprint("seed ", seed), func(t *testing.T) {
			t.Parallel()
			random := rand.New(rand.NewPCG(seed, 0))
			quiet := time.Duration(10<<random.IntN(12)) * time.Microsecond

			written := map[string][]string{}
			for range 3 {
				path := filepath.Join(t.TempDir(), "log")
				for n := range 1 + random.IntN(2000) {
					message := strings.Repeat("more\n", random.IntN(20))
					frames := strings.Repeat("\tat f (a.js:1:1)\n", random.IntN(10))
					written[path] = append(written[path], fmt.Sprintf("Error: %d\n%s%sCaused by: gone\n", n, message, frames))
				}
				appendTo(t, path, strings.Join(written[path], ""))
			}

			stall := func() {
				if random.IntN(10) == 0 {
					time.Sleep(2 * quiet)
				}
			}
			s := startStalling(t, quiet, stall, slices.Sorted(maps.Keys(written))...)
			s.expectTexts(written)
			s.interrupt()
			s.expectEnd()
		})
	}
}
